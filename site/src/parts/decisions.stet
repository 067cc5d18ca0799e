import ../rules/gauge { Gauge }
import ../rules/record { Decision, Verdict }
import ../words

pub view Decisions(gauge: Gauge) {
  if gauge.decisions.is_empty() { return }
  <section>
    <h2>"Decisions"</h2>
    <ul class="list decisions">
      for i, decision in gauge.decisions.reversed() key i {
        signature = decision.signature
        <li>
          <div>
            <strong>{words.change(decision.from, decision.to)}</strong>
            <small>"{signature.name}, {words.day(signature.day)}: {signature.reason}"</small>
            <small>{grounds(decision)}</small>
            if decision.signed_for is some(failures) and not failures.is_empty() {
              <small>
                "Also signed for: {words.failures(failures, gauge, decision.grounds.revision)}"
              </small>
            }
          </div>
          <VerdictBadge verdict={decision.verdict}/>
        </li>
      }
    </ul>
  </section>
}

pub view SignOffs(gauge: Gauge) {
  if gauge.sign_offs.is_empty() { return }
  <section>
    <h2>"Signatures for failures"</h2>
    <ul class="list sign-offs">
      for i, sign_off in gauge.sign_offs.reversed() key i {
        signature = sign_off.signature
        <li>
          <div>
            <strong>{words.failures(sign_off.failures, gauge, sign_off.revision)}</strong>
            <small>"{signature.name}, {words.day(signature.day)}: {signature.reason}"</small>
          </div>
          <SignedBadge/>
        </li>
      }
    </ul>
  </section>
}

pub view SignedBadge() { <span class="badge primary">"Signed"</span> }

fn grounds(decision: Decision) -> Text {
  seen = decision.grounds
  checks = "Decided on {words.checks(seen.checks)}"
  if seen.own_rate is none { return "{checks}." }
  rates =
    "at {words.rate(seen.own_rate)} for the gauge and {words.rate(seen.model_rate)} for its model"
  "{checks} up to {words.day(seen.last_checked)}, {rates}."
}

pub view VerdictBadge(verdict: Verdict) {
  match verdict {
    :approved => <span class="badge success">"Approved"</span>
    :declined => <span class="badge">"Declined"</span>
  }
}
