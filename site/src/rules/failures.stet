// The checks that found or left a gauge out of tolerance, or replaced it unread, and that an
// engineer has to hear of.
import time { Date }
import ./assurances { is_recent_failure, was_signed_for }
import ./check { Check }
import ./gauge { Gauge }
import ./limits
import ./record { Decision, Grounds, SignOff, Signature }

const recent_checks = 3
const recent_days = 731

// They're oldest first. Time is counted back from the latest check and not from today, so only good
// checks clear a failure, and waiting can't.
pub fn recent(gauge: Gauge) -> List<Check> {
  spec all = gauge.history.checks
  claim every place, check in all { result.has(check) == is_recent_failure(gauge, place) }
  claim every failure in result { all.has(failure) }

  checks = gauge.history.checks
  latest = checks.last() else return []
  first_of_last_few = checks[max(checks.size - recent_checks, 0)]
  checks.filter(
    check => check.has_failed(limits.of_check(gauge, check))
      and (check.day >= first_of_last_few.day
        or time.days_between(check.day, latest.day) <= recent_days)
  )
}

// The recent failures that no engineer has signed for, oldest first.
pub fn waiting(gauge: Gauge) -> List<Check> {
  // A recent failure either waits, or was shown to an engineer who signed for it.
  claim every place, check in gauge.history.checks {
    if is_recent_failure(gauge, place) { result.has(check) or was_signed_for(gauge, check) }
  }

  claim every failure in result { recent(gauge).has(failure) }

  recent(gauge).filter(failure => not is_covered(gauge, failure))
}

pub proof fn signing_clears(was: Gauge, now: Gauge, signature: Signature) {
  require signature.is_named()
  require now.history == was.history and now.tolerance == was.tolerance
  require now.tolerance_changes == was.tolerance_changes
  require now.struck == was.struck and now.decisions == was.decisions
  require now.sign_offs
    == was.sign_offs + [
      SignOff {
        signature,
        failures: waiting(was),
        struck: was.struck.size,
        revision: was.revision(),
      },
    ]
  claim waiting(now).is_empty()

  prove every failure in waiting(was) {
    sign_off_covers(now, now.sign_offs[was.sign_offs.size], failure)
  }

  prove every failure in recent(was) {
    if is_covered(was, failure) { is_covered(now, failure) }
  }
}

// A check that failed when it was logged goes on waiting, whatever the tolerance becomes.
pub proof fn change_clears_none(was: Gauge, now: Gauge) {
  require now.history == was.history and now.struck == was.struck
  require now.decisions == was.decisions and now.sign_offs == was.sign_offs
  require was.revision() <= now.revision()
  require was.tolerance_changes == now.tolerance_changes[..was.revision()]
  require every revision in 0..=was.revision() {
    limits.past_tolerance(now, revision) == limits.past_tolerance(was, revision)
  }

  claim every failure in waiting(was) {
    if failure.has_failed(limits.of_check_as_of(was, failure, failure.revision)) {
      waiting(now).has(failure)
    }
  }

  prove every failure in recent(was) {
    every revision in 0..=was.revision() {
      limits.of_check_as_of(now, failure, revision) == limits.of_check_as_of(was, failure, revision)
    }
  } by {
    change_keeps_limits(was, now, failure)
  }

  prove every failure in recent(was) {
    limits.of_check(now, failure) <= limits.of_check_as_of(was, failure, failure.revision)
  } by {
    change_keeps_limits(was, now, failure)
  }

  prove every failure in recent(was) {
    if failure.has_failed(limits.of_check_as_of(was, failure, failure.revision)) {
      recent(now).has(failure)
    }
  }

  prove every failure in recent(was) { is_covered(now, failure) == is_covered(was, failure) }
}

// What a check had to meet at an earlier revision stays as it was, and it still has to meet what it
// did when it was logged.
proof fn change_keeps_limits(was: Gauge, now: Gauge, check: Check) {
  require check.revision <= was.revision() <= now.revision()
  require was.tolerance_changes == now.tolerance_changes[..was.revision()]
  require limits.past_tolerance(now, was.revision()) == was.tolerance
  claim every revision in 0..=was.revision() {
    limits.of_check_as_of(now, check, revision) == limits.of_check_as_of(was, check, revision)
  }

  claim limits.of_check(now, check) <= limits.of_check_as_of(was, check, check.revision)

  before = limits.revision_on(was, check.day, check.revision)
  after = limits.revision_on(now, check.day, check.revision)
  prove before == min(after, was.revision())
}

// An entry that was struck out and then made again is a new one, even if it reads the same.
fn is_covered(gauge: Gauge, failure: Check) -> Bool {
  gauge.sign_offs.any(sign_off => sign_off_covers(gauge, sign_off, failure))
    or gauge.decisions.any(decision => decision_covers(gauge, decision, failure))
}

fn sign_off_covers(gauge: Gauge, sign_off: SignOff, failure: Check) -> Bool {
  sign_off.signature.is_named()
    and sign_off.failures.has(failure)
    and not is_struck_since(gauge, sign_off.struck, failure.day)
}

fn decision_covers(gauge: Gauge, decision: Decision, failure: Check) -> Bool {
  if not decision.signature.is_named() { return false }
  if is_struck_since(gauge, decision.grounds.struck, failure.day) { return false }
  listed = decision.signed_for else return went_by(gauge, decision.grounds, failure)
  listed.has(failure)
}

// Whether an older decision's grounds show that a failure on this day was put before its engineer.
// The sheet of that time didn't call it one if the gauge was only left out of tolerance.
fn went_by(gauge: Gauge, grounds: Grounds, failure: Check) -> Bool {
  latest = grounds.last_checked else return false
  limit = limits.of_check_as_of(gauge, failure, grounds.revision)
  if failure.day > latest or not failure.was_found_out(limit) { return false }
  if failure.day == latest { return true }

  // If none of the days up to then has lost its check, and there are no more, they're the same
  // days.
  days = gauge.history.checks.map(check => check.day).filter(day => day <= latest)
  lost =
    gauge.struck.map(struck => struck.check.day).filter(day => day <= latest and not days.has(day))
  days.size == grounds.checks and not lost.any(day => is_struck_since(gauge, grounds.struck, day))
}

// Whether an entry for this day has been corrected or struck out since the first `count` were.
fn is_struck_since(gauge: Gauge, count: Size, day: Date) -> Bool {
  gauge.struck.find_last_where(struck => struck.check.day == day) is some(place) and place >= count
}
