import ../rules/gauge { Gauge }
import ../words

pub view ToleranceChanges(gauge: Gauge) {
  if gauge.tolerance_changes.is_empty() { return }
  <section>
    <h2>"Changes of tolerance"</h2>
    <ul class="list tolerance-changes">
      for i, change in gauge.tolerance_changes.reversed() key i {
        signature = change.signature
        <li>
          <div>
            <strong>"±{change.from} → ±{change.to}% of span"</strong>
            <small>"{signature.name}, {words.day(signature.day)}: {signature.reason}"</small>
          </div>
        </li>
      }
    </ul>
  </section>
}
