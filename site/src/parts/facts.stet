// The main things to know about one gauge.
import ../rules/fleet { Outlook }
import ../words
import ./badges { HealthStatus }

pub view Facts(outlook: Outlook) {
  live gauge = outlook.gauge

  <dl class="stats">
    <div>
      <dt>"Next due"</dt>
      <dd>{words.day(@gauge.due())}</dd>
      <dd class.danger={outlook.timing() == :overdue}>{words.countdown(outlook)}</dd>
    </div>
    <div>
      <dt>"Interval"</dt>
      <dd>{words.months(@gauge.months())}</dd>
      <dd>
        if @gauge.last_approval() is some(approval) {
          "Approved by {approval.signature.name}"
        } else {
          "As first set"
        }
      </dd>
    </div>
    <div>
      <dt>"Could be out by"</dt>
      <dd>{words.earliest_exit(outlook)}</dd>
      <dd><HealthStatus health={outlook.health()}/></dd>
    </div>
    <div>
      <dt>"Average drift"</dt>
      <dd>{words.rate(outlook.average_rate)}</dd>
      if outlook.stands_out() {
        <dd class="warning">"Over twice its model's {words.rate(outlook.model.median_rate)}"</dd>
      } else if outlook.model.median_rate is some(median) {
        <dd>"Its model's median is {words.rate(median)}"</dd>
      }
    </div>
  </dl>
}
