// A gauge's history in a table's cell: its worst test point, on a band that is its tolerance.
import ../rules/check { is_outside }
import ../rules/gauge { Gauge }
import ../rules/limits
import ./sawtooth

pub view Sparkline(gauge: Gauge) {
  frame = sawtooth.frame_until(gauge, gauge.last_checked() else return) else return
  point = sawtooth.worst_point(gauge.history)
  top = frame.y(gauge.tolerance)

  <svg class="sparkline" aria-hidden="true">
    <rect y="{top}%" width="100%" height="{100.0 - 2.0 * top}%" rx="3"/>
    for i, check in gauge.history.checks if check.is_replacement() key i {
      x = frame.x(check.day)
      <line class="replacement" x1="{x}%" x2="{x}%" y2="100%"/>
    }
    for i, run in frame.drifts(gauge.history.checks, point) key i {
      <line x1="{run.from.x}%" y1="{run.from.y}%" x2="{run.to.x}%" y2="{run.to.y}%"/>
    }
    for i, check in gauge.history.checks key i {
      found = check.readings[point].found else continue
      <circle
        class.out={is_outside(found, limits.of_check(gauge, check))}
        cx="{frame.x(check.day)}%"
        cy="{frame.y(found)}%"
        r="2"
      />
    }
  </svg>
}
