import ../rules/check { Check, Tolerance }
import ../rules/fleet { Health }
import ../rules/record { Verdict }
import ../words

table tone(health: Health) -> Literal {
  :left_out => "danger"
  :at_risk  => "warning"
  :holding  => "success"
  :unknown  => "muted"
}

pub view HealthStatus(health: Health) {
  <span class="status {tone(health)}">{words.health(health)}</span>
}

// A check that didn't fail has none.
pub view FailureBadges(check: Check, limit: Tolerance) {
  if not check.was_read() { <span class="badge danger">{words.not_read}</span> }
  if check.was_found_out(limit) { <span class="badge danger">"Found out"</span> }
  if check.was_left_out(limit) { <span class="badge danger">"Left out"</span> }
}

// The first cell of a gauge's row in a table.
pub view GaugeLink(tag: Str, service: Str, to: Href) {
  <div class="two-lines">
    <a class="tag row-link" href={to}>{tag}</a>
    <small>{service}</small>
  </div>
}

pub view SignedBadge() { <span class="badge primary">"Signed"</span> }

pub view VerdictBadge(verdict: Verdict) {
  match verdict {
    :approved => <span class="badge success">"Approved"</span>
    :declined => <span class="badge">"Declined"</span>
  }
}
