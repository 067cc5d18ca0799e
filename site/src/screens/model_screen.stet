// The gauges of one model, compared with each other.
import fields
import unicode
import extra/data_table { DataTable, column }
import ../charts/peer_charts { Ranking }
import ../layout { Layout, NotFound }
import ../links
import ../parts/badges { GaugeLink, HealthStatus }
import ../plant
import ../rules/check { Percent }
import ../rules/fleet { Health, Model, Outlook }
import ../words

data Row {
  tag: Text,
  service: Text,
  months: Int,
  checks: Int,
  failures: Int,
  rate: Percent?,
  stands_out: Bool,
  health: Health,
}

Row is fields.Fields

fn row_of(outlook: Outlook) -> Row {
  gauge = outlook.gauge
  Row {
    tag: gauge.tag,
    service: gauge.description.service,
    months: gauge.months(),
    checks: gauge.history.checks.size,
    failures: gauge.failure_count(),
    rate: outlook.average_rate,
    stands_out: outlook.stands_out(),
    health: outlook.health(plant.today),
  }
}

view ModelScreen(name: Text) at "/models/{name}" in Layout {
  live wanted = unicode.name_key(links.name_in(name))
  live found = plant.survey.models.first_where(it => unicode.name_key(it.name) == @wanted)

  if @found is some(model) { <Comparison model={model}/> } else { <NotFound what="model"/> }
}

view Comparison(model: Model) {
  live rows = plant.survey.of_model(model.name).map(outlook => row_of(outlook))
  live columns = [
    column("tag", "Gauge", also_shows: ["service"]),
    column("months", "Interval"),
    column("failures", "Out of tolerance at"),
    column("rate", "Average drift"),
    column("health", "Outlook"),
  ]
  live table = data_table.table(@rows, row => row.tag, @columns, default_sort: "-rate")

  <title>"{model.name} · Instrument Drift History"</title>
  <header><h1>{model.name}</h1></header>
  <dl class="stats">
    <div><dt>"Gauges"</dt><dd>"{model.gauge_count}"</dd></div>
    <div><dt>"Runs measured"</dt><dd>"{model.run_count}"</dd></div>
    <div><dt>"Median drift"</dt><dd>{words.rate(model.median_rate)}</dd></div>
    <div><dt>"9 in 10 runs within"</dt><dd>{words.rate(model.high_rate)}</dd></div>
  </dl>
  <section>
    <h2>"From the steadiest to the fastest"</h2>
    if model.run_count == 0 {
      <p class="muted">"None of these gauges has been checked twice."</p>
    }
    <Ranking model={model}/>
  </section>
  <section>
    <DataTable table={@table} label="Gauges of this model">
      view cell(row, field) {
        match field {
          "tag" => <GaugeLink tag={row.tag} service={row.service} to={links.gauge(row.tag)}/>
          "months" => "{words.months(row.months)}"
          "failures" => "{row.failures} of {words.checks(row.checks)}"
          "rate" => <span>
            if row.stands_out { <span class="badge warning">"Stands out"</span> }
            " {words.rate(row.rate)}"
          </span>
          else => <HealthStatus health={row.health}/>
        }
      }
    </DataTable>
  </section>
}
