// Every gauge by its due date, and how many of them need attention.
import fields
import icons { Icon }
import time { Date, YearMonth }
import extra/data_table { DataTable, FilterOption, Query, column }
import ../charts/sparkline { Sparkline }
import ../charts/workload { Workload }
import ../forms/gauge_form { NewGaugeForm }
import ../layout { Layout }
import ../links
import ../parts/badges { GaugeLink, HealthStatus }
import ../plant
import ../rules/fleet { Health, Outlook, Timing }
import ../words

data Row {
  tag: Text,
  service: Text,
  system: Text,
  model: Text,
  months: Int,
  proposed: Int?,
  due: Date?,
  timing: Timing,
  countdown: Text,
  exit: Date?,
  exit_text: Text,
  health: Health,
  failures: Size,
}

Row is fields.Fields

fn row_of(outlook: Outlook) -> Row {
  // A proposal is shown beside the interval and the due date that are in force, and not as them.
  claim result.tag == outlook.gauge.tag and result.proposed == outlook.waiting_proposal()
  claim result.months == outlook.gauge.months() and result.due == outlook.gauge.due()
  claim result.timing == outlook.timing()
  claim result.failures == outlook.waiting_failures.size
  claim if result.proposed is some(months) and months > result.months { result.timing != :overdue }

  gauge = outlook.gauge
  Row {
    tag: gauge.tag,
    service: gauge.description.service,
    system: gauge.description.system,
    model: outlook.model.name,
    months: gauge.months(),
    proposed: outlook.waiting_proposal(),
    due: gauge.due(),
    timing: outlook.timing(),
    countdown: words.countdown(outlook),
    exit: if gauge.is_retired { none } else { outlook.forecast.earliest_exit },
    exit_text: words.earliest_exit(outlook),
    health: outlook.health(),
    failures: outlook.waiting_failures.size,
  }
}

fn columns() -> List<data_table.Column> {
  timings = Timing.all.map(it => FilterOption { value: it.name, label: words.timing(it) })
  healths = Health.all.map(it => FilterOption { value: it.name, label: words.health(it) })
  [
    column("tag", "Gauge", also_shows: ["service"]),
    column("system", "System", filter: true, cell_class: "wide-only"),
    column("model", "Model", filter: true, cell_class: "wide-only"),
    column("months", "Interval", searchable: false),
    column("due", "Due", searchable: false),
    column("timing", "When", options: timings, hidden: true),
    column("history", "Drift history", has_data: false),
    column("exit", "Could be out by", searchable: false),
    column("health", "Outlook", options: healths),
  ]
}

view Schedule(
  edit search: Text = "",
  edit filter: Text = "",
  edit sort: Text = "",
  edit page: Int = 1,
  edit page_size: Int = 25,
) at "/" in Layout {
  var is_adding = false
  live rows = plant.survey.outlooks.map(row_of)
  live query = Query {
    search: @search,
    filter: @filter,
    sort: @sort,
    page: @page,
    page_size: @page_size,
  }

  live month = YearMonth.parse(@query.filter_value("month"))
  live table = data_table.table(
    @rows.filter(row => @month is none or row.due?.year_month() == @month),
    row => row.tag,
    columns(),
    @query,
    default_sort: "due",
    own_filters: ["month"],
    on.query: (@search, @filter, @sort, @page, @page_size) = value.parts(),
  )

  <title>"Schedule · Instrument Drift History"</title>
  <header>
    <hgroup>
      <h1>"Calibration schedule"</h1>
      in_service = words.gauges(@rows.count(row => row.timing != :retired))
      <p>"{in_service} in service on {words.day(plant.today)}"</p>
    </hgroup>
    <button class="primary" on.click={@is_adding = true}>
      <Icon name={icons.plus}/>"Add a gauge"
    </button>
  </header>
  if @is_adding { <NewGaugeForm on.close={@is_adding = false}/> }
  if @rows.is_empty() {
    <div class="empty">
      <h2>"No gauges yet"</h2>
      <p>"Add a gauge and log how it was found and left. Its second check will show its drift."</p>
      <a class="button" href="/data">"Import a spreadsheet"</a>
    </div>
  } else {
    <div class="overview">
      <Totals rows={@rows}/>
      <Workload
        due_dates={@rows.filter_map(row => row.due)}
        chosen={@month}
        on.choose={@table.show(
          @query.unfiltered().with_filter_value("month", value?.text() else "")
        )}
      />
    </div>
    <DataTable table={@table} label="Gauges">
      view cell(row, field) { <Cell row={row} field={field}/> }
    </DataTable>
  }
}

view Totals(rows: [Row]) {
  live unchecked = rows.count(row => row.timing == :never_checked)
  live left_out = rows.count(row => row.health == :left_out)
  live failures = rows.sum(row => row.failures)

  <div class="totals">
    <Total
      label="Overdue"
      count={rows.count(row => row.timing == :overdue)}
      tone="bad"
      to="/?filter=timing:overdue"
    />
    <Total
      label="Due in 30 days"
      count={rows.count(row => row.timing == :due_soon)}
      to="/?filter=timing:due_soon"
    />
    <Total
      label="At risk before the next check"
      count={rows.count(row => row.health == :at_risk)}
      tone="wary"
      to="/?filter=health:at_risk"
    />
    <Total
      label="Awaiting review"
      count={rows.count(row => row.proposed is not none)}
      to="/reviews"
    />
    if @failures > 0 {
      label = if @failures == 1 { "Failure waiting" } else { "Failures waiting" }
      <Total label={label} count={@failures} tone="bad" to="/reviews"/>
    }
    if @left_out > 0 {
      <Total
        label="Left out of tolerance"
        count={@left_out}
        tone="bad"
        to="/?filter=health:left_out"
      />
    }
    if @unchecked > 0 {
      <Total
        label="Never checked"
        count={@unchecked}
        tone="wary"
        to="/?filter=timing:never_checked"
      />
    }
  </div>
}

view Total(label: Str, count: Size, to: Href, tone: Literal = "calm") {
  <a class="total {tone}" class.zero={count == 0} href={to}><strong>"{count} "</strong>{label}</a>
}

view Cell(row: Row, field: Str) {
  match field {
    "tag" => <GaugeLink tag={row.tag} service={row.service} to={links.gauge(row.tag)}/>
    "system" => "{row.system}"
    "model" => "{row.model}"
    "months" => <div class="two-lines">
      {words.months(row.months)}
      if row.proposed is some(months) { <small class="primary">"{months} proposed"</small> }
    </div>
    "due" => <div class="two-lines">
      {words.day(row.due)}
      <small class.danger={row.timing == :overdue}>{row.countdown}</small>
    </div>
    "timing" => "{words.timing(row.timing)}"
    "history" => if plant.gauges.get(row.tag) is some(gauge) { <Sparkline gauge={gauge}/> }
    "exit" => "{row.exit_text}"
    else => <div class="two-lines">
      <HealthStatus health={row.health}/>
      if row.failures > 0 {
        <small class="danger">{words.waiting_failures(row.failures)}</small>
      }
    </div>
  }
}
