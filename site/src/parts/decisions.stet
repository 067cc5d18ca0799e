import ../rules/gauge { Decision, Gauge, Verdict }
import ../words

pub view Decisions(gauge: Gauge) {
  if gauge.decisions.is_empty() { return }
  <section>
    <h2>"Decisions"</h2>
    <ul class="list decisions">
      for i, decision in gauge.decisions.reversed() key i {
        signature = decision.signature
        <li>
          <div>
            <strong>{words.change(decision.from, decision.to)}</strong>
            <small>"{signature.name}, {words.day(signature.day)}: {signature.reason}"</small>
            <small>{grounds(decision)}</small>
          </div>
          <VerdictBadge verdict={decision.verdict}/>
        </li>
      }
    </ul>
  </section>
}

fn grounds(decision: Decision) -> Text {
  seen = decision.grounds
  checks = "Decided on {words.checks(seen.checks)}"
  if seen.own_rate is none { return "{checks}." }
  rates =
    "at {words.rate(seen.own_rate)} for the gauge and {words.rate(seen.model_rate)} for its model"
  "{checks} up to {words.day(seen.last_checked)}, {rates}."
}

pub view VerdictBadge(verdict: Verdict) {
  match verdict {
    :approved => <span class="badge success">"Approved"</span>
    :declined => <span class="badge">"Declined"</span>
  }
}
