// What has been signed on a gauge's record. A section is left out until it has something in it.
import ../rules/gauge { Gauge }
import ../rules/limits
import ../rules/record { Decision, Signature }
import ../words
import ./badges { SignedBadge, VerdictBadge }

pub view SignedEntries(gauge: Gauge) {
  <StruckChecks gauge={gauge}/>
  <ToleranceChanges gauge={gauge}/>
  <Decisions gauge={gauge}/>
  <SignOffs gauge={gauge}/>
}

view SignatureLine(signature: Signature) {
  <small>"{signature.name}, {words.day(signature.day)}: {signature.reason}"</small>
}

// The entries that were corrected or struck out. A failure among them is pointed out, since taking
// one away may be what let a longer interval be proposed.
view StruckChecks(gauge: Gauge) {
  if gauge.struck.is_empty() { return }
  <section>
    <h2>"Entries that no longer count"</h2>
    <ul class="list struck">
      for i, struck in gauge.struck key i {
        check = struck.check
        found = if check.was_read() {
          "found {check.readings.map(it => words.signed_or_dash(it.found)).join(", ")}"
        } else {
          "not read"
        }

        left = check.readings.map(it => words.signed(it.left)).join(", ")
        replaced = if check.new_model is some(model) { "; replaced by {model}" } else { "" }
        <li>
          <div>
            <del>"{words.day(check.day)}: {found}; left {left}{replaced}"</del>
            <SignatureLine signature={struck.signature}/>
          </div>
          if check.has_failed(limits.of_check(gauge, check)) {
            <span class="badge warning">"Showed a failure"</span>
          }
        </li>
      }
    </ul>
  </section>
}

view ToleranceChanges(gauge: Gauge) {
  if gauge.tolerance_changes.is_empty() { return }
  <section>
    <h2>"Changes of tolerance"</h2>
    <ul class="list tolerance-changes">
      for i, change in gauge.tolerance_changes.reversed() key i {
        <li>
          <div>
            <strong>"±{change.from} → ±{change.to}% of span"</strong>
            <SignatureLine signature={change.signature}/>
          </div>
        </li>
      }
    </ul>
  </section>
}

view Decisions(gauge: Gauge) {
  if gauge.decisions.is_empty() { return }
  <section>
    <h2>"Decisions"</h2>
    <ul class="list decisions">
      for i, decision in gauge.decisions.reversed() key i {
        <li>
          <div>
            <strong>{words.change(decision.from, decision.to)}</strong>
            <SignatureLine signature={decision.signature}/>
            <small>{grounds(decision)}</small>
            if decision.signed_for is some(failures) and not failures.is_empty() {
              <small>
                "Also signed for: {words.failures(failures, gauge, decision.grounds.revision)}"
              </small>
            }
          </div>
          <VerdictBadge verdict={decision.verdict}/>
        </li>
      }
    </ul>
  </section>
}

view SignOffs(gauge: Gauge) {
  if gauge.sign_offs.is_empty() { return }
  <section>
    <h2>"Signatures for failures"</h2>
    <ul class="list sign-offs">
      for i, sign_off in gauge.sign_offs.reversed() key i {
        <li>
          <div>
            <strong>{words.failures(sign_off.failures, gauge, sign_off.revision)}</strong>
            <SignatureLine signature={sign_off.signature}/>
          </div>
          <SignedBadge/>
        </li>
      }
    </ul>
  </section>
}

fn grounds(decision: Decision) -> Text {
  seen = decision.grounds
  checks = "Decided on {words.checks(seen.checks)}"
  if seen.own_rate is none { return "{checks}." }
  rates =
    "at {words.rate(seen.own_rate)} for the gauge and {words.rate(seen.model_rate)} for its model"
  "{checks} up to {words.day(seen.last_checked)}, {rates}."
}
