// The models side by side.
import fields
import extra/data_table { column }
import ../charts/peer_charts { PeerLegend, Strip }
import ../layout { Layout }
import ../links
import ../plant
import ../rules/fleet { Model }
import ../words

data Row { model: Model }
Row is fields.Fields

view Models() at "/models" in Layout {
  live fastest = plant.survey.models
      .flat_map(model => plant.survey.units_of(model).filter_map(unit => unit.average_rate()))
      .max()
    else 0
  live rows = plant.survey.models.map(model => Row { model })
  live columns = [
    column("model.name", "Model"),
    column("model.unit_count", "Gauges"),
    column("spread", "Drift, 0 to {words.rate(@fastest)}", has_data: false),
    column("model.median_rate", "Median"),
    column("model.high_rate", "9 in 10 runs within"),
    column("model.found_out_count", "Out of tolerance at"),
  ]
  live table =
    data_table.table(@rows, row => row.model.name, @columns, default_sort: "-model.median_rate")

  <title>"Models · Instrument Drift History"</title>
  <header>
    <hgroup>
      <h1>"Models"</h1>
      <p>
        "How fast each model drifts, in percent of span. A run is the time from one check to the next."
      </p>
    </hgroup>
  </header>
  <data_table.Table table={@table} label="Models" empty="Models are listed once you add gauges.">
    view cell(row, field) {
      model = row.model
      match field {
        "model.name" => <a href={links.model(model.name)}><strong>{model.name}</strong></a>
        "model.unit_count" => "{model.unit_count}"
        "spread" => <Strip model={model} fastest={@fastest}/>
        "model.median_rate" => "{words.rate(model.median_rate)}"
        "model.high_rate" => "{words.rate(model.high_rate)}"
        else => "{model.found_out_count} of {words.checks(model.check_count)}"
      }
    }
  </data_table.Table>
  if @table.page_count > 1 { <data_table.Footer table={@table}/> }
  <PeerLegend/>
}
