import ../rules/fleet { Health }
import ../words

table tone(health: Health) -> Literal {
  :left_out => "danger"
  :at_risk  => "warning"
  :holding  => "success"
  :unknown  => "muted"
}

pub view HealthStatus(health: Health) {
  <span class="status {tone(health)}">{words.health(health)}</span>
}

// The first cell of a gauge's row in a table.
pub view GaugeLink(tag: Str, service: Str, to: Href) {
  <div class="two-lines">
    <a class="tag row-link" href={to}>{tag}</a>
    <small>{service}</small>
  </div>
}
