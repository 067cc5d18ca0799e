// A gauge has one *tolerance* at a time. A check's *limit* is the tightest of the three that it has
// to meet: the present one, the one that it was logged under and the one of its day.
import time { Date }
import ./assurances { came_before, limit_after }
import ./check { Check, Tolerance }
import ./gauge { Gauge }

pub fn of_check(gauge: Gauge, check: Check) -> Tolerance {
  of_check_as_of(gauge, check, gauge.revision())
}

// The limit as it stood at an earlier revision, such as when an engineer signed.
pub fn of_check_as_of(gauge: Gauge, check: Check, revision: Size) -> Tolerance {
  claim if revision <= gauge.tolerance_changes.size {
    result == limit_after(gauge, check, revision)
  }

  tightest(gauge, check.day, check.revision, revision)
}

// The limit that a check on this day will have, once it's saved under this revision.
pub fn of_unsaved_check(gauge: Gauge, day: Date, logged_under: Size) -> Tolerance {
  tightest(gauge, day, logged_under, gauge.revision())
}

fn tightest(gauge: Gauge, day: Date, logged_under: Size, as_of: Size) -> Tolerance {
  of_its_day = past_tolerance(gauge, min(revision_on(gauge, day, logged_under), as_of))
  min(min(past_tolerance(gauge, logged_under), of_its_day), past_tolerance(gauge, as_of))
}

// The gauge's tolerance when it had been changed this many times.
pub fn past_tolerance(gauge: Gauge, revision: Size) -> Tolerance {
  gauge.tolerance_changes.get(revision)?.from else gauge.tolerance
}

// The revision that was in force when a check was made. A change on its own day counts only if that
// was recorded first.
pub fn revision_on(gauge: Gauge, day: Date, logged_under: Size) -> Size {
  claim result <= gauge.tolerance_changes.size and not came_before(gauge, result, day, logged_under)
  claim every place in 0..result { came_before(gauge, place, day, logged_under) }

  for i, change in gauge.tolerance_changes {
    changed = change.signature.day
    if changed > day or (changed == day and i >= logged_under) { return i }
  }

  gauge.revision()
}
