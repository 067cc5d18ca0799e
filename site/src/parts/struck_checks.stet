// The entries that were corrected or struck out. A failure among them is pointed out, since taking
// one away may be what let a longer interval be proposed.
import ../rules/gauge { Gauge }
import ../rules/limits
import ../words

pub view StruckChecks(gauge: Gauge) {
  if gauge.struck.is_empty() { return }
  <section>
    <h2>"Entries that no longer count"</h2>
    <ul class="list struck">
      for i, struck in gauge.struck key i {
        (check, signature) = (struck.check, struck.signature)
        found = if check.was_read() {
          "found {check.readings.map(it => words.signed_or_dash(it.found)).join(", ")}"
        } else {
          "not read"
        }

        left = check.readings.map(it => words.signed(it.left)).join(", ")
        replaced = if check.new_model is some(model) { "; replaced by {model}" } else { "" }
        <li>
          <div>
            <del>"{words.day(check.day)}: {found}; left {left}{replaced}"</del>
            <small>"{signature.name}, {words.day(signature.day)}: {signature.reason}"</small>
          </div>
          if check.has_failed(limits.of_check(gauge, check)) {
            <span class="badge warning">"Showed a failure"</span>
          }
        </li>
      }
    </ul>
  </section>
}
