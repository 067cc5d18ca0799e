import ../rules/fleet { Health }
import ../words

table tone(health: Health) -> Literal {
  :left_out => "danger"
  :at_risk  => "warning"
  :holding  => "success"
  :unknown  => "muted"
}

pub view HealthStatus(health: Health) {
  <span class="status {tone(health)}">{words.health(health)}</span>
}
