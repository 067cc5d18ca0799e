// What a gauge's record says about its interval. Advice is worked out afresh from the record, and
// is never saved, so it can't outlive the evidence for it.
import time { Date }
import ./assurances {
  has_clean_recent_record, has_had_long_run, has_own_run, has_three_long_runs, is_on_time,
  is_shortened_for_latest_failure, met_tolerances_of_the_day, rate_means_lasting,
  would_last_at_latest_pace,
}
import ./check { Check, Percent }
import ./drift
import ./failures
import ./gauge { Gauge }
import ./limits
import ./projection
import ./record { Decision, Months }

// The intervals that can be proposed, in months.
pub const ladder: List<Months> = [1, 2, 3, 4, 6, 9, 12, 18, 24, 36, 48]

// A longer interval needs this many long runs.
pub const least_runs = 3

// A longer interval has to leave room for a check that's this much late.
pub const grace_percent = 25

// Why an interval is too long. It's `unearned` if it was lengthened for an earlier unit.
pub type Cause = found_out | fast_drift | unearned

pub type Advice = shorten(Months, Cause) | lengthen(Months) | keep | repair

pub fn Advice.proposed(self) -> Months? {
  claim if self is :shorten(months, _) | :lengthen(months) {
    result == months
  } else {
    result is none
  }

  match self {
    :shorten(months, _) | :lengthen(months) => months
    :keep | :repair => none
  }
}

// A longer interval is proposed only if the gauge meets all of these.
pub type Condition = in_tolerance | on_time | enough_runs | interval_tried | room_to_drift

// `model_rate` is the rate that nine in ten runs of the same model kept to.
pub fn advise(gauge: Gauge, model_rate: Percent, today: Date) -> Advice {
  spec checks = gauge.history.checks

  // A gauge that's overdue, or was recently found or left out of tolerance, is never proposed for a
  // longer interval.
  claim if result.proposed() is some(months) and months > gauge.months() {
    has_clean_recent_record(gauge) and is_on_time(gauge, today)
  }

  // Nor is one that was outside the tolerance of the day, however late that check was entered.
  claim if result.proposed() is some(months) and months > gauge.months() {
    met_tolerances_of_the_day(gauge)
  }

  claim if result is :shorten(months, _) { months < gauge.months() }
  claim if result is :lengthen(months) { gauge.months() < months <= 2 * gauge.months() }
  claim if result is :lengthen(_) { checks.size >= 4 and has_three_long_runs(gauge) }

  // Somebody has been to the gauge since its interval was last changed.
  claim if result is :lengthen(_) and gauge.last_approval() is some(approval) {
    checks.last() is some(visit) and visit.day >= approval.signature.day
  }

  // A gauge that goes on drifting as it just did isn't left to leave its tolerance unseen.
  claim if result is :lengthen(months) { would_last_at_latest_pace(gauge, months) }

  // Repair is advised for just those gauges in service that were last left out of tolerance.
  spec is_left_out = checks.last() is some(latest) and latest.was_left_out(gauge.tolerance)
  claim (result == :repair) == (is_left_out and not gauge.is_retired)

  // A new unit with no run is proposed for just one change, which is back to the first interval
  // from a longer one. How the old unit was found makes no difference.
  spec is_new = checks.last() is some(latest) and latest.new_model is not none
  claim if is_new and not is_left_out and not gauge.is_retired {
    if gauge.months() > gauge.first_months {
      result == :shorten(gauge.first_months, :unearned)
    } else {
      result == :keep
    }
  }

  // No quick recheck lets it keep an interval that an earlier unit earned.
  spec is_untried =
    checks.any(it => it.new_model is not none) and not has_had_long_run(gauge.history)
  claim if is_untried and not is_left_out and not gauge.is_retired {
    gauge.months() <= gauge.first_months
      or (result is :shorten(months, _) and months <= gauge.first_months)
  }

  // A gauge in service that has just failed keeps its interval only if its unit has no drift to go
  // by, if there's no shorter one, or if it would last one that was shortened for that failure.
  spec has_just_failed = checks.last() is some(latest) and latest.was_found_out(gauge.tolerance)
  claim if has_just_failed and not gauge.is_retired and result is not (:shorten(_, _) | :repair) {
    not has_own_run(gauge.history)
      or gauge.months() == 1
      or (is_shortened_for_latest_failure(gauge)
        and would_last_at_latest_pace(gauge, gauge.months()))
  }

  // Whether or not it has failed, a gauge isn't left at an interval that it wouldn't last.
  spec has_run = has_own_run(gauge.history)
  claim if result == :keep and not gauge.is_retired and has_run and gauge.months() > 1 {
    would_last_at_latest_pace(gauge, gauge.months())
  }

  claim if result is :shorten(months, _) and not is_new {
    months == 1 or would_last_at_latest_pace(gauge, months)
  }

  last = gauge.history.checks.last() else return :keep
  if gauge.is_retired { return :keep }
  if last.was_left_out(gauge.tolerance) { return :repair }

  is_unearned = has_unearned_interval(gauge)
  if cause_to_shorten(gauge) is some(cause)
      and shorter_interval(gauge) is some(months)
      and (months <= gauge.first_months or not is_unearned) {
    return :shorten(months, cause)
  }

  if is_unearned { return :shorten(gauge.first_months, :unearned) }

  longer = next_longer(gauge.months()) else return :keep
  if Condition.all.all(condition => meets(gauge, condition, model_rate, today)) {
    spec rate = max(projection.fastest_rate(gauge.history) else 0, model_rate)
    proof rate_means_lasting(gauge, rate, longer)
    :lengthen(longer)
  } else {
    :keep
  }
}

// A lengthened interval was earned by an earlier unit, and the new one has yet to be tried.
fn has_unearned_interval(gauge: Gauge) -> Bool {
  gauge.months() > gauge.first_months
    and gauge.history.last_replacement() is not none
    and not drift.has_long_run(gauge.history)
}

pub fn meets(gauge: Gauge, condition: Condition, model_rate: Percent, today: Date) -> Bool {
  match condition {
    :in_tolerance => recent_failure(gauge) is none
    :on_time => not gauge.is_overdue(today)
    :enough_runs => counted_runs(gauge) >= least_runs
    :interval_tried => has_tried_interval(gauge)
    :room_to_drift => error_if_longer(gauge, model_rate) is some(error) and error <= gauge.tolerance
  }
}

pub fn recent_failure(gauge: Gauge) -> Check? {
  claim (result is none) == has_clean_recent_record(gauge)

  failures.recent(gauge).last()
}

pub fn counted_runs(gauge: Gauge) -> Size {
  claim (result >= 3) == has_three_long_runs(gauge)

  drift.runs(gauge.history).count(run => run.is_long())
}

// Checks are often made a little early, so nine tenths of the interval counts as all of it.
pub fn trial_days(months: Months) -> Int { months * drift.days_a_year * 9 / (12 * 10) }

fn has_tried_interval(gauge: Gauge) -> Bool {
  if is_unchecked_since_approval(gauge) { return false }
  projection.recent_runs(gauge.history).any(run => run.days() >= trial_days(gauge.months()))
}

// A check that's entered late, or given a new date, doesn't count if it's dated before the
// approval.
pub fn is_unchecked_since_approval(gauge: Gauge) -> Bool {
  approval = gauge.last_approval() else return false
  latest = gauge.last_checked() else return true
  if latest < approval.signature.day { return true }
  approval.grounds.last_checked is some(seen) and latest <= seen
}

pub fn next_longer(months: Months) -> Months? { ladder.first_where(step => step > months) }

// The error at the end of the next longer interval and its grace, at the faster of the gauge's own
// rate and its model's.
pub fn error_if_longer(gauge: Gauge, model_rate: Percent) -> Percent? {
  rate = max(try projection.fastest_rate(gauge.history), model_rate)
  error_after(try gauge.history.checks.last(), rate, try next_longer(gauge.months()), grace_percent)
}

// The error at the end of an interval, at the gauge's own fastest recent rate.
pub fn error_at(gauge: Gauge, months: Months) -> Percent? {
  error_after(
    try gauge.history.checks.last(),
    try projection.fastest_rate(gauge.history),
    months,
    0,
  )
}

fn error_after(last: Check, rate: Percent, months: Months, percent_late: Size) -> Percent {
  claim if rate >= 0 {
    every reading in last.readings {
      rate.units * months <= (result.units - reading.left.units.abs()) * 12
    }
  }

  last.worst_left() + Percent.units((rate.units * months * (100 + percent_late)).ceil_div(1200))
}

// What the present unit's own checks have against its interval, if anything.
pub fn cause_to_shorten(gauge: Gauge) -> Cause? {
  // What a replacement found was the old unit's.
  if gauge.history.checks.size < 2 or gauge.history.is_just_replaced() { return none }
  if has_unanswered_failure(gauge) { return :found_out }
  if lasts(gauge, gauge.months()) { none } else { :fast_drift }
}

// The longest shorter interval that the gauge would last, or else the shortest that there is.
pub fn shorter_interval(gauge: Gauge) -> Months? {
  claim if result is some(months) {
    months < gauge.months() and ladder.has(months) and (months == 1 or lasts(gauge, months))
  }

  claim if result is some(months) {
    every step in ladder {
      if months < step < gauge.months() { not lasts(gauge, step) }
    }
  }

  shorter = ladder.filter(step => step < gauge.months())
  shorter.last_where(step => lasts(gauge, step)) else try shorter.first()
}

pub fn lasts(gauge: Gauge, months: Months) -> Bool {
  claim if result { would_last_at_latest_pace(gauge, months) }

  error_at(gauge, months) is some(error) and error <= gauge.tolerance
}

// A latest check that was found outside the present tolerance calls for a shorter interval, but
// only once.
pub fn has_unanswered_failure(gauge: Gauge) -> Bool {
  claim if gauge.history.checks.last() is some(latest) and latest.was_found_out(gauge.tolerance) {
    result or is_shortened_for_latest_failure(gauge)
  }

  if gauge.last_approval() is some(change)
      and change.to < change.from
      and saw_latest_failure(gauge, change) {
    return false
  }

  gauge.history.checks.last() is some(last) and last.was_found_out(gauge.tolerance)
}

// Whether the latest check is the one that this decision went by, and showed a failure even then.
fn saw_latest_failure(gauge: Gauge, decision: Decision) -> Bool {
  latest = gauge.history.checks.last() else return false
  grounds = decision.grounds
  if grounds.last_checked != latest.day { return false }

  // If that check has been corrected since, the first entry to be struck out is the one it saw.
  for i, struck in gauge.struck {
    if i >= grounds.struck and struck.check.day == latest.day {
      return struck.check.was_found_out(
        limits.of_check_as_of(gauge, struck.check, grounds.revision)
      )
    }
  }

  latest.was_found_out(limits.of_check_as_of(gauge, latest, grounds.revision))
}
