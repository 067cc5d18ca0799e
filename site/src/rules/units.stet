// The physical instruments that have served under a gauge's tag, each with its share of the record.
import time { Date }
import ./check { Percent }
import ./drift { Run }
import ./gauge { Gauge }
import ./limits
import ./peers

pub data Unit {
  tag: Text,
  model: Text,
  // The first unit has no day on which it went in, and the present one none on which it came out.
  fitted: Date? = none,
  removed: Date? = none,
  runs: List<Run> = [],
  check_count: Int = 0,
  found_out_count: Int = 0,
}

// They're oldest first, so the last is the one in place.
pub fn of(gauge: Gauge) -> List<Unit> {
  spec checks = gauge.history.checks
  claim result.size == 1 + checks.count(check => check.new_model is not none)

  // Every check that read a unit is counted once, and so is every one that found it out.
  claim result.sum(unit => unit.check_count) == checks.count(check => check.was_read())
  claim result.sum(unit => unit.found_out_count) == gauge.found_out_count()

  // A unit is credited with no run from before it went in, or after it came out.
  claim every unit in result { unit.ran_only_while_in_place() }

  var earlier = List<Unit>(), unit = Unit { tag: gauge.tag, model: gauge.description.model }
  for place, check in gauge.history.checks {
    invariant earlier.sum(it => it.found_out_count) + unit.found_out_count
      == checks[..place].count(it => it.was_found_out(limits.of_check(gauge, it)))
    invariant every done in earlier { done.ran_only_while_in_place() }
    invariant unit.removed is none and unit.ran_only_while_in_place()
    invariant if unit.fitted is some(day) {
      place > 0 and day.day_number() <= checks[place - 1].day.day_number()
    }

    invariant every run in unit.runs {
      place > 0 and run.to.day_number() <= checks[place - 1].day.day_number()
    }

    // What a replacement found was the old unit's.
    if check.was_read() { unit.check_count += 1 }
    if check.was_found_out(limits.of_check(gauge, check)) { unit.found_out_count += 1 }
    if drift.run_to(gauge.history, place) is some(run) { unit.runs.push(run) }

    if check.new_model is some(model) {
      unit.removed = check.day
      earlier.push(replace(edit unit, Unit { tag: gauge.tag, model, fitted: check.day }))
    }
  }

  earlier.push(unit)
  earlier
}

spec fn Unit.ran_only_while_in_place(self) -> Bool {
  every run in @runs {
    (if @fitted is some(day) { day.day_number() <= run.from.day_number() })
      and (if @removed is some(day) { run.to.day_number() <= day.day_number() })
  }
}

pub fn Unit.average_rate(self) -> Percent? { peers.average_rate(@runs) }

// This tells a unit from any other in the plant.
pub fn Unit.id(self) -> Text {
  if @removed is some(day) { "{day} {@tag}" } else { "now {@tag}" }
}
