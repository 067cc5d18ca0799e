// One gauge: where it stands, how it has drifted, and every check that it has had.
import icons { Icon }
import widgets/menus
import ../charts/drift_chart { DriftChart }
import ../charts/peer_charts { AmongPeers }
import ../findings
import ../forms/check_form { CheckForm, StrikeForm }
import ../layout { Layout, NotFound }
import ../links
import ../parts/checks_table { ChecksTable }
import ../parts/facts { Facts }
import ../parts/gauge_menu { GaugeMenu }
import ../parts/signed_entries { SignedEntries }
import ../plant
import ../rules/check { Check }
import ../rules/fleet { Outlook }
import ../rules/gauge { Gauge }
import ../words

view GaugeScreen(tag: Text) at "/gauges/{tag}" in Layout {
  if plant.survey.find(links.name_in(tag)) is some(outlook) {
    // A restore may change the test points, by which the chart and the forms keep their state.
    <Record outlook={outlook} key={outlook.gauge.history.pattern.name}/>
  } else {
    <NotFound what="gauge"/>
  }
}

view Record(outlook: Outlook) {
  var is_logging = false
  live gauge = outlook.gauge

  <title>"{@gauge.tag} · Instrument Drift History"</title>
  <header>
    <hgroup>
      <h1><span class="tag">{@gauge.tag}</span>" {@gauge.description.service}"</h1>
      <p>{words.particulars(outlook)}</p>
    </hgroup>
    <button class="primary" on.click={@is_logging = true}>
      <Icon name={icons.plus}/>"Log a check"
    </button>
    <GaugeMenu gauge={@gauge}/>
  </header>
  if @is_logging {
    <CheckForm gauge={@gauge} on.close={@is_logging = false}/>
  }
  if not outlook.waiting_failures.is_empty() {
    <p class="alert danger waiting">
      <span>
        "{words.waiting_failures(outlook.waiting_failures.size)} for an engineer's signature. "
        <a href={links.review(@gauge.tag)}>"Open the review"</a>
      </span>
    </p>
  }
  <Facts outlook={outlook}/>
  <Advice outlook={outlook}/>
  <DriftChart outlook={outlook}/>
  <Checks gauge={@gauge}/>
  <SignedEntries gauge={@gauge}/>
  <AmongPeers model={outlook.model} tag={@gauge.tag}/>
}

view Advice(outlook: Outlook) {
  <div class="card row">
    if outlook.awaits_review() {
      <span class="badge primary">"Proposed"</span>
    } else if outlook.advice.proposed() is not none {
      <span class="badge">"Declined"</span>
    }
    <strong class.danger={outlook.advice == :repair}>{findings.headline(outlook)}</strong>
    <a class="end" href={links.review(outlook.gauge.tag)}>"See the evidence"</a>
  </div>
}

view Checks(gauge: Gauge) {
  var correcting: Check? = none
  var striking: Check? = none

  <section tabindex="-1">
    <hgroup>
      <h2>"Checks"</h2>
      <p>"Drift is the error that was found, less the error that was left at the check before."</p>
    </hgroup>
    <ChecksTable gauge={gauge}>
      view actions(check) {
        <menus.Menu class="ghost icon" aria-label="Change the check of {words.day(check.day)}">
          view label() { <Icon name={icons.ellipsis}/> }
          <menus.MenuItem on.click={@correcting = check}>"Correct"</menus.MenuItem>
          <menus.MenuItem on.click={@striking = check}>"Strike out"</menus.MenuItem>
        </menus.Menu>
      }
    </ChecksTable>
  </section>
  if @correcting is some(check) {
    <CheckForm gauge={gauge} mistaken={check} on.close={@correcting = none}/>
  }
  if @striking is some(check) {
    <StrikeForm gauge={gauge} mistaken={check} on.close={@striking = none}/>
  }
}
