// What the advice and the list of failures promise, in terms of a gauge's raw record. These are
// used only in claims and proofs, and never run.
import time { Date }
import ./check { Check, Percent, Tolerance }
import ./drift { Run }
import ./gauge { Gauge }
import ./history { History }
import ./limits
import ./projection
import ./record { Decision, Months }

// The check at this place is recent, and didn't read a point, or found or left one outside the
// present tolerance, the one that it was logged under or the one of its day. This shares no code or
// constant with the functions it judges.
pub spec fn is_recent_failure(gauge: Gauge, place: Int) -> Bool {
  check = gauge.history.checks.get(place) else return false
  is_recent(gauge, place)
    and breaks(check, limit_after(gauge, check, gauge.tolerance_changes.size).units)
}

// The tightest of the tolerances that a check had to meet after this many changes.
pub spec fn limit_after(gauge: Gauge, check: Check, count: Size) -> Tolerance {
  its_own = min(tolerance_after(gauge, check.revision), tolerance_of_day(gauge, check, count))
  min(its_own, tolerance_after(gauge, count))
}

// It's one of the last three checks, or in the two years before the latest, whichever units those
// were of.
spec fn is_recent(gauge: Gauge, place: Int) -> Bool {
  checks = gauge.history.checks
  check = checks.get(place) else return false
  days_since = checks[checks.size - 1].day.day_number() - check.day.day_number()
  place >= checks.size - 3 or days_since <= 731
}

spec fn breaks(check: Check, limit: Int) -> Bool {
  any reading in check.readings {
    reading.found is none
      or (reading.found is some(found) and found.units.abs() > limit)
      or reading.left.units.abs() > limit
  }
}

// Of the first `count` changes, take the first that came after the check was made. This is the
// tolerance from just before that.
spec fn tolerance_of_day(gauge: Gauge, check: Check, count: Size) -> Tolerance {
  later = range_list(0, count)
    .find_where(place => not came_before(gauge, place, check.day, check.revision))
  tolerance_after(gauge, later else count)
}

// A change came before a check if it's dated earlier, or on the same day and was recorded first.
pub spec fn came_before(gauge: Gauge, place: Int, day: Date, logged_under: Size) -> Bool {
  change = gauge.tolerance_changes.get(place) else return false
  change.signature.day < day or (change.signature.day == day and place < logged_under)
}

// Each recent check met whichever tolerance was in force all through its day. This goes by dates
// alone, so it's the same however late a check was entered.
pub spec fn met_tolerances_of_the_day(gauge: Gauge) -> Bool {
  changes = gauge.tolerance_changes
  every place, check in gauge.history.checks {
    every count in 0..=changes.size {
      was_in_force = every i, change in changes {
        if i < count { change.signature.day < check.day } else { change.signature.day > check.day }
      }

      if was_in_force and is_recent(gauge, place) {
        not breaks(check, tolerance_after(gauge, count).units)
      }
    }
  }
}

// The tolerance that was in force after this many changes.
spec fn tolerance_after(gauge: Gauge, count: Size) -> Tolerance {
  changes = gauge.tolerance_changes
  if count >= changes.size { return gauge.tolerance }
  if count == 0 { changes[0].from } else { changes[count - 1].to }
}

pub spec fn has_clean_recent_record(gauge: Gauge) -> Bool {
  every place in 0..gauge.history.checks.size { not is_recent_failure(gauge, place) }
}

// Somebody has put their name to a list that has this very entry, which has stood ever since. Of an
// older decision, which has no list, this says only that it went by checks up to that day or later,
// and that the entry was found outside the tolerance of the time.
pub spec fn was_signed_for(gauge: Gauge, check: Check) -> Bool {
  is_signed_off = any sign_off in gauge.sign_offs {
    not sign_off.signature.name.is_blank()
      and sign_off.failures.has(check)
      and has_stood_since(gauge, check, sign_off.struck)
  }

  is_signed_off or any decision in gauge.decisions {
    is_listed = if decision.signed_for is some(listed) {
      listed.has(check)
    } else {
      decision.grounds.last_checked is some(latest)
        and check.day <= latest
        and showed_failure(gauge, check, decision)
    }

    not decision.signature.name.is_blank()
      and is_listed
      and has_stood_since(gauge, check, decision.grounds.struck)
  }
}

spec fn has_stood_since(gauge: Gauge, check: Check, struck: Size) -> Bool {
  every later in struck..gauge.struck.size { gauge.struck[later].check.day != check.day }
}

// The gauge's due date isn't before this day.
pub spec fn is_on_time(gauge: Gauge, today: Date) -> Bool {
  due = gauge.due() else return true
  due.day_number() >= today.day_number()
}

// The last two checks are of one unit, so the unit that's in place has had a run.
pub spec fn has_own_run(history: History) -> Bool {
  history.checks.size >= 2 and history.checks[history.checks.size - 1].new_model is none
}

// At least once since the present unit went in, 21 days or more went by between one check and the
// next.
pub spec fn has_had_long_run(history: History) -> Bool {
  checks = history.checks
  any i in history.present_from() + 1..checks.size {
    checks[i].day.day_number() - checks[i - 1].day.day_number() >= 21
  }
}

// A check found the present unit out of tolerance. What a replacement found was the old unit's.
pub spec fn has_unit_failed(gauge: Gauge) -> Bool {
  checks = gauge.history.checks
  any place, check in checks {
    check.was_found_out(limits.of_check(gauge, check))
      and every later in place..checks.size { checks[later].new_model is none }
  }
}

// Four runs of 21 days or more have followed the one at this place. Shorter ones count for nothing.
pub spec fn is_superseded(runs: [Run], place: Size) -> Bool {
  count_long(runs[min(place + 1, runs.size)..]) >= 4
}

pub spec fn count_long(runs: [Run]) -> Int {
  runs.count(run => run.to.day_number() - run.from.day_number() >= 21)
}

// Three times or more since the present unit went in, 21 days or more went by between one check and
// the next.
pub spec fn has_three_long_runs(gauge: Gauge) -> Bool {
  checks = gauge.history.checks[gauge.history.present_from()..]
  range_list(0, checks.size - 1)
      .count(i => checks[i + 1].day.day_number() - checks[i].day.day_number() >= 21)
    >= 3
}

// At every test point, the latest drift, kept up for this many months, fits in the margin that was
// left. Both sides are multiplied out, so nothing is rounded.
pub spec fn would_last_at_latest_pace(gauge: Gauge, months: Months) -> Bool {
  checks = gauge.history.checks
  if checks.size < 2 { return false }
  (previous, last) = (checks[checks.size - 2], checks[checks.size - 1])
  days = max(last.day.day_number() - previous.day.day_number(), 30)
  every point, reading in last.readings {
    margin = gauge.tolerance.units - reading.left.units.abs()
    reading.found is some(found)
      and (found.units - previous.readings[point].left.units).abs() * 365 * months
        <= margin * 12 * days
  }
}

// The latest approval shortened the interval, and went by the latest check. The entry that the
// engineer saw showed a failure by the tolerances of the time, even if it has been corrected since.
pub spec fn is_shortened_for_latest_failure(gauge: Gauge) -> Bool {
  approval = gauge.last_approval() else return false
  last = gauge.history.checks.last() else return false
  approval.to < approval.from
    and approval.grounds.last_checked == last.day
    and (if has_stood_since(gauge, last, approval.grounds.struck) {
      showed_failure(gauge, last, approval)
    })
    and every i in approval.grounds.struck..gauge.struck.size {
      is_first = every earlier in approval.grounds.struck..i {
        gauge.struck[earlier].check.day != last.day
      }

      entry = gauge.struck[i].check
      if entry.day == last.day and is_first { showed_failure(gauge, entry, approval) }
    }
}

spec fn showed_failure(gauge: Gauge, entry: Check, decision: Decision) -> Bool {
  entry.was_found_out(limit_after(gauge, entry, decision.grounds.revision))
}

pub proof fn rate_means_lasting(gauge: Gauge, rate: Percent, months: Months) {
  require projection.covers_latest_run(gauge.history, rate)
  require every reading in gauge.history.checks[gauge.history.checks.size - 1].readings {
    rate.units * months <= (gauge.tolerance.units - reading.left.units.abs()) * 12
  }

  claim would_last_at_latest_pace(gauge, months)
}
