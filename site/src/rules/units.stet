// The physical instruments that have served under a gauge's tag, each with its share of the record.
import time { Date }
import ./check { Percent }
import ./drift { Run }
import ./gauge { Gauge }
import ./peers

pub data Unit {
  tag: Text,
  model: Text,
  // The first unit has no day on which it went in, and the present one none on which it came out.
  fitted: Date? = none,
  removed: Date? = none,
  runs: List<Run> = [],
  check_count: Int = 0,
  failure_count: Int = 0,
}

// They're oldest first, so the last is the one in place.
pub fn of(gauge: Gauge) -> List<Unit> {
  var earlier = List<Unit>(), unit = Unit { tag: gauge.tag, model: gauge.description.model }
  for place, check in gauge.history.checks {
    // What a replacement found was the old unit's.
    if check.was_read() { unit.check_count += 1 }
    if check.was_found_out(gauge.tolerance) { unit.failure_count += 1 }
    if drift.run_to(gauge.history, place) is some(run) { unit.runs.push(run) }

    if check.new_model is some(model) {
      unit.removed = check.day
      earlier.push(replace(edit unit, Unit { tag: gauge.tag, model, fitted: check.day }))
    }
  }

  earlier.push(unit)
  earlier
}

pub fn Unit.average_rate(self) -> Percent? { peers.average_rate(@runs) }

// This tells a unit from any other in the plant.
pub fn Unit.id(self) -> Text {
  if @removed is some(day) { "{day} {@tag}" } else { "now {@tag}" }
}
