// An earlier unit's readings don't reach the present one's projection or advice. This compares two
// records that may differ in all that came before the present unit went in, and never runs.
import time { Date }
import ./advice { Condition }
import ./assurances { has_clean_recent_record }
import ./check { Percent, Tolerance }
import ./drift
import ./gauge { Gauge }
import ./history { History }
import ./projection
import ./record { Months }

// A unit went in on the same day in both, was left the same, and has had the same checks since.
spec fn have_same_new_unit(one: History, other: History) -> Bool {
  (ours, theirs) = (one.checks[one.present_from()..], other.checks[other.present_from()..])
  fitting = ours.first() else return false
  ours.size == theirs.size
    and fitting.new_model is not none
    and theirs[0].new_model is not none
    and fitting.day == theirs[0].day
    and fitting.readings.size == theirs[0].readings.size
    and (every point, reading in fitting.readings {
      reading.left == theirs[0].readings[point].left
    })
    and every later in 1..ours.size { ours[later] == theirs[later] }
}

pub proof fn same_unit_has_same_runs(one: History, other: History) {
  require have_same_new_unit(one, other)
  claim drift.runs(one) == drift.runs(other)
  claim projection.fastest_rate(one) == projection.fastest_rate(other)
}

// `rate` is the unit's own, or may be its model's until it has a long run.
pub proof fn same_unit_has_same_projection(
  one: History,
  other: History,
  tolerance: Tolerance,
  rate: Percent,
  today: Date,
) {
  require have_same_new_unit(one, other) and rate >= 0

  spec last = one.checks[one.checks.size - 1]
  spec their_last = other.checks[other.checks.size - 1]
  claim projection.earliest_exit(last, tolerance, rate, today)
    == projection.earliest_exit(their_last, tolerance, rate, today)
  claim projection.likely_exit(one, tolerance, today)
    == projection.likely_exit(other, tolerance, today)

  same_unit_has_same_runs(one, other)
  prove last.readings.map(reading => reading.left)
    == their_last.readings.map(reading => reading.left)
  prove projection.recent_runs(one) == projection.recent_runs(other)
}

// All that an earlier unit can change is the model's rate, and whether there's a recent failure.
pub proof fn same_unit_has_same_advice(one: Gauge, other: Gauge, model_rate: Percent, today: Date) {
  require have_same_new_unit(one.history, other.history)
  require (one.tolerance, one.first_months) == (other.tolerance, other.first_months)
  require one.tolerance_changes == other.tolerance_changes
  require one.is_retired == other.is_retired
  require one.decisions == other.decisions and one.struck == other.struck
  require has_clean_recent_record(one) == has_clean_recent_record(other)
  claim advice.advise(one, model_rate, today) == advice.advise(other, model_rate, today)

  same_unit_has_same_runs(one.history, other.history)
  (ours, theirs) = (one.history.checks, other.history.checks)
  (last, their_last) = (ours[ours.size - 1], theirs[theirs.size - 1])
  prove one.months() == other.months() and one.last_approval() == other.last_approval()
  prove last.was_left_out(one.tolerance) == their_last.was_left_out(other.tolerance)
  prove last.is_replacement() == their_last.is_replacement()
  if not last.is_replacement() {
    prove last == their_last and ours.size >= 2 and theirs.size >= 2

    prove every months: Months { advice.lasts(one, months) == advice.lasts(other, months) }
    prove advice.has_unanswered_failure(one) == advice.has_unanswered_failure(other)
    prove advice.cause_to_shorten(one) == advice.cause_to_shorten(other)
    prove (advice.shorter_interval(one) is none) == (advice.shorter_interval(other) is none)
    if advice.shorter_interval(one) is some(our_step)
        and advice.shorter_interval(other) is some(their_step) {
      prove advice.lasts(one, their_step) == advice.lasts(other, their_step)
      prove advice.lasts(one, our_step) == advice.lasts(other, our_step)
      prove our_step >= their_step
      prove our_step <= their_step
    }

    prove advice.shorter_interval(one) == advice.shorter_interval(other)
    prove advice.counted_runs(one) == advice.counted_runs(other)
    prove every condition: Condition {
      advice.meets(one, condition, model_rate, today)
        == advice.meets(other, condition, model_rate, today)
    }
  }
}
