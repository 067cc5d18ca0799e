// All that an engineer needs to review a gauge's interval, on a sheet that can be printed.
import icons { Icon }
import ../charts/drift_chart { DriftChart }
import ../charts/peer_charts { AmongPeers }
import ../findings
import ../forms/decision_form { DecisionForm }
import ../layout { Layout, NotFound }
import ../links
import ../parts/badges { FailureBadges }
import ../parts/checks_table { ChecksTable }
import ../parts/signed_entries { SignedEntries }
import ../plant
import ../rules/check { Check, Tolerance }
import ../rules/fleet { Outlook }
import ../rules/limits
import ../words

view Evidence(tag: Text) at "/reviews/{tag}" in Layout {
  if plant.survey.find(links.name_in(tag)) is some(outlook) {
    <Sheet outlook={outlook}/>
  } else {
    <NotFound what="gauge"/>
  }
}

view Sheet(outlook: Outlook) {
  live gauge = outlook.gauge

  <title>"Interval review of {@gauge.tag}"</title>
  <header>
    <hgroup>
      <h1>"Interval review of "<a class="tag" href={links.gauge(@gauge.tag)}>{@gauge.tag}</a></h1>
      <p>
        {words.dotted([
          @gauge.description.service,
          words.particulars(outlook),
          "As of {words.day(outlook.as_of)}",
        ])}
      </p>
    </hgroup>
    <button class="screen-only" on.click={Window.print()}>
      <Icon name={icons.printer}/>"Print"
    </button>
  </header>
  <WaitingFailures outlook={outlook}/>
  <div class="case">
    <Case outlook={outlook}/>
    // A reason that was typed for one proposal or failure mustn't be signed for another.
    waiting = words.failures(outlook.waiting_failures, @gauge, @gauge.revision())
    subject = "{findings.headline(outlook)} {waiting}"
    <DecisionForm outlook={outlook} key="{subject} {@gauge.decisions.size}"/>
  </div>

  // A restore may change the test points, and the chart keeps the one that was chosen.
  <DriftChart outlook={outlook} key={@gauge.history.pattern.name}/>
  <AmongPeers model={outlook.model} tag={@gauge.tag}/>
  <section>
    <h2>"Checks"</h2>
    <ChecksTable gauge={@gauge}/>
  </section>
  <SignedEntries gauge={@gauge}/>
}

view WaitingFailures(outlook: Outlook) {
  if outlook.waiting_failures.is_empty() { return }
  <div class="card stack failures">
    <hgroup>
      <h2 class="danger">{words.waiting_failures(outlook.waiting_failures.size)}</h2>
      <p>"The plant may have relied on wrong readings."</p>
    </hgroup>
    <ul class="list">
      for failure in outlook.waiting_failures key failure.day {
        limit = limits.of_check(outlook.gauge, failure)
        <li>
          <div>
            <strong>{words.day(failure.day)}</strong>
            <small>{failure_detail(failure, limit)}</small>
            if words.earlier_tolerance(outlook.gauge, failure) is some(remark) {
              <small>{remark}</small>
            }
          </div>
          <FailureBadges check={failure} limit={limit}/>
        </li>
      }
    </ul>
  </div>
}

fn failure_detail(failure: Check, limit: Tolerance) -> Text {
  unread = "The old unit was replaced without being read, so it may have been wrong."
  error = words.worst_error(failure, limit) else return unread
  if failure.was_read() { return "Its worst error was {error}." }
  "{unread} The new one was left at {error}."
}

view Case(outlook: Outlook) {
  live gauge = outlook.gauge

  <div class="card stack">
    <hgroup>
      <h2>{findings.headline(outlook)}</h2>
      if outlook.proposed_due() is some(day) {
        <p>
          "It stays due on {words.day(@gauge.due())}, unless an approval moves that to {words.day(day)}."
        </p>
      } else if @gauge.due() is some(day) {
        <p>"It's due on {words.day(day)}."</p>
      }
    </hgroup>
    if @gauge.history.last_replacement() is some(fitting) {
      <p class="unit">
        "The present unit, {outlook.model.name}, went in on {words.day(fitting.day)}. "
        "Its drift is measured from then."
      </p>
    }
    <ul class="findings">
      for finding in findings.all(outlook) {
        <li class.good={finding.is_good}>
          if finding.is_good {
            <Icon name={icons.circle_check}/>
          } else {
            <Icon name={icons.circle_x}/>
          }
          <strong>{finding.title}</strong>
          <p>{finding.detail}</p>
        </li>
      }
    </ul>
    if @gauge.struck.any(struck => struck.check.has_failed(limits.of_check(@gauge, struck.check))) {
      <p class="alert warning">
        "An entry that showed a failure was corrected or struck out. It's listed below."
      </p>
    }
  </div>
}
