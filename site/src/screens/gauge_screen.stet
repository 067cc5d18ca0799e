// One gauge: where it stands, how it has drifted, and every check that it has had.
import icons { Icon }
import ../charts/drift_chart { DriftChart }
import ../forms/check_form { CheckForm }
import ../layout { Layout, NotFound }
import ../parts/checks_table { ChecksTable }
import ../parts/facts { Facts }
import ../plant
import ../rules/fleet { Outlook }

view GaugeScreen(tag: Text) at "/gauges/{tag}" in Layout {
  if plant.survey.find(tag) is some(outlook) {
    <Record outlook={outlook}/>
  } else {
    <NotFound what="gauge"/>
  }
}

view Record(outlook: Outlook) {
  var is_logging = false
  live gauge = outlook.gauge

  <title>"{@gauge.tag} · Instrument Drift History"</title>
  <header>
    <hgroup>
      <h1><span class="tag">{@gauge.tag}</span>" {@gauge.description.service}"</h1>
      <p>
        "{@gauge.description.system} · {outlook.model.name} · Tolerance ±{@gauge.tolerance}% of span"
      </p>
    </hgroup>
    <button class="primary" on.click={@is_logging = true}>
      <Icon name={icons.plus}/>"Log a check"
    </button>
  </header>
  if @is_logging {
    <CheckForm gauge={@gauge} on.close={@is_logging = false}/>
  }
  <Facts outlook={outlook}/>
  <DriftChart outlook={outlook}/>
  <section>
    <hgroup>
      <h2>"Checks"</h2>
      <p>"Drift is the error that was found, less the error that was left at the check before."</p>
    </hgroup>
    <ChecksTable gauge={@gauge}/>
  </section>
}
