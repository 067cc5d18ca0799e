// The gauges of one model, compared with each other.
import fields
import time { Date }
import unicode
import extra/data_table { DataTable, column }
import ../charts/peer_charts { Ranking }
import ../layout { Layout, NotFound }
import ../links
import ../parts/badges { GaugeLink, HealthStatus }
import ../plant
import ../rules/check { Percent }
import ../rules/fleet { Fleet, Health, Model, Outlook }
import ../rules/units { Unit }
import ../words

// A unit that has been removed has no interval and no outlook.
data Row {
  id: Text,
  tag: Text,
  service: Text,
  months: Int?,
  checks: Int,
  found_out: Int,
  rate: Percent?,
  stands_out: Bool,
  health: Health?,
  removed: Date?,
}

Row is fields.Fields

fn rows_of(fleet: Fleet, model: Model) -> List<Row> {
  var places = Map<Text, Size>()
  for place, outlook in fleet.outlooks { places[outlook.gauge.tag] = place }
  fleet.units_of(model).map(unit => {
    row_of(unit, model, fleet.outlooks[places.get(unit.tag) else panic("every unit has a gauge")])
  })
}

fn row_of(unit: Unit, model: Model, outlook: Outlook) -> Row {
  is_present = unit.removed is none
  Row {
    id: unit.id(),
    tag: unit.tag,
    service: outlook.gauge.description.service,
    months: if is_present { outlook.gauge.months() } else { none },
    checks: unit.check_count,
    found_out: unit.found_out_count,
    rate: unit.average_rate(),
    stands_out: model.is_outlier(unit.average_rate()),
    health: if is_present { outlook.health() } else { none },
    removed: unit.removed,
  }
}

view ModelScreen(name: Text) at "/models/{name}" in Layout {
  live wanted = unicode.name_key(links.name_in(name))
  live found = plant.survey.models.first_where(it => unicode.name_key(it.name) == @wanted)

  if @found is some(model) { <Comparison model={model}/> } else { <NotFound what="model"/> }
}

view Comparison(model: Model) {
  live rows = rows_of(plant.survey, model)
  live columns = [
    column("tag", "Gauge", also_shows: ["service"]),
    column("months", "Interval"),
    column("found_out", "Out of tolerance at"),
    column("rate", "Average drift"),
    column("health", "Outlook"),
  ]
  live table = data_table.table(@rows, row => row.id, @columns, default_sort: "-rate")

  <title>"{model.name} · Instrument Drift History"</title>
  <header><h1>{model.name}</h1></header>
  <dl class="stats">
    <div><dt>"Gauges"</dt><dd>"{model.unit_count}"</dd></div>
    <div><dt>"Runs measured"</dt><dd>"{model.run_count}"</dd></div>
    <div><dt>"Median drift"</dt><dd>{words.rate(model.median_rate)}</dd></div>
    <div><dt>"9 in 10 runs within"</dt><dd>{words.rate(model.high_rate)}</dd></div>
  </dl>
  <section>
    <h2>"From the steadiest to the fastest"</h2>
    if model.run_count == 0 {
      <p class="muted">"None of these gauges has been checked twice."</p>
    }
    <Ranking model={model}/>
  </section>
  <section>
    <DataTable table={@table} label="Gauges of this model">
      view cell(row, field) {
        match field {
          "tag" => <GaugeLink tag={row.tag} service={row.service} to={links.gauge(row.tag)}/>
          "months" => if row.months is some(months) { {words.months(months)} } else { "—" }
          "found_out" => "{row.found_out} of {words.checks(row.checks)}"
          "rate" => <span>
            if row.stands_out { <span class="badge warning">"Stands out"</span> }
            " {words.rate(row.rate)}"
          </span>
          else => if row.health is some(health) {
            <HealthStatus health={health}/>
          } else {
            <span class="status muted">"Replaced {words.day(row.removed)}"</span>
          }
        }
      }
    </DataTable>
  </section>
}
