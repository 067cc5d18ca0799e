// When a gauge might leave its tolerance, supposing that it drifts in a straight line.
import time { Date }
import ./assurances { has_own_run, is_superseded }
import ./check { Check, Percent, Tolerance }
import ./drift { Run, days_a_year }
import ./history { History }

// A gauge changes as it ages, so only the runs since its last few long ones began say what it will
// do next.
const long_runs_projected_from = 4

// A straight line says nothing useful beyond ten years from today.
const horizon_days = 3653

pub fn recent_runs(history: History) -> List<Run> {
  // No run of under 21 days pushes another out.
  spec all = drift.runs(history)
  claim result.size <= all.size and result == all[all.size - result.size..]
  claim every place in 0..all.size {
    (place < all.size - result.size) == is_superseded(all, place)
  }

  runs = drift.runs(history)
  runs[first_recent(runs)..]
}

fn first_recent(runs: [Run]) -> Size {
  claim result <= runs.size
  claim every place in 0..runs.size { (place < result) == is_superseded(runs, place) }

  var long_runs = 0
  for place, run in reverse runs {
    invariant long_runs == assurances.count_long(runs[place..]) and long_runs < 4

    if run.is_long() { long_runs += 1 }
    if long_runs == long_runs_projected_from { return place }
  }

  0
}

pub fn fastest_rate(history: History) -> Percent? {
  claim if has_own_run(history) { result is some(rate) and covers_latest_run(history, rate) }
  claim (result is none) == not has_own_run(history)

  // However many quick rechecks follow a run, the gauge is taken to drift at least that fast.
  spec all = drift.runs(history)
  claim every place, run in all {
    is_superseded(all, place) or (result is some(rate) and rate >= run.rate())
  }

  runs = recent_runs(history)
  fastest = try runs.map(run => run.rate()).max()
  spec latest = runs[runs.size - 1]
  proof higher_rate_covers(latest, fastest)
  fastest
}

proof fn higher_rate_covers(run: Run, rate: Percent) {
  require rate >= run.rate()
  claim every moved in run.drift { moved.units.abs() * 365 <= rate.units * run.rated_days() }
}

// No test point moved faster than `rate` between the last two checks.
pub spec fn covers_latest_run(history: History, rate: Percent) -> Bool {
  checks = history.checks
  if checks.size < 2 { return false }
  (previous, last) = (checks[checks.size - 2], checks[checks.size - 1])
  days = max(last.day.day_number() - previous.day.day_number(), 30)
  rate >= 0 and every point, reading in last.readings {
    reading.found is some(found)
      and (found.units - previous.readings[point].left.units).abs() * 365 <= rate.units * days
  }
}

// The average drift a year at one test point, with its sign.
pub fn trend(runs: [Run], point: Size) -> Percent {
  days = runs.sum(run => run.rated_days())
  if days <= 0 { return 0 }
  (runs.sum(run => run.drift[point]) * days_a_year).div(days, :half_even)
}

// Returns how many whole days a margin lasts at this rate, or none if it lasts `horizon` or more.
fn days_covered(margin: Percent, rate: Percent, horizon: Int) -> Size? {
  require margin >= 0 and rate >= 0
  spec allowance = margin.units * 365
  claim if result is some(days) { rate.units * days <= allowance < rate.units * (days + 1) }
  claim (result is none) == (rate.units * horizon <= allowance)

  if rate == 0 { return none }
  days = margin.units * days_a_year / rate.units
  if days < horizon { days } else { none }
}

// The day on which a margin that was left on `from` is used up, unless that's beyond the horizon.
fn exit_day(from: Date, margin: Percent, rate: Percent, today: Date) -> Date? {
  from.plus_days(try days_covered(margin, rate, time.days_between(from, today) + horizon_days))
}

// The cautious date. The point that was left nearest to a limit heads straight for it at `rate`.
pub fn earliest_exit(last: Check, tolerance: Tolerance, rate: Percent, today: Date) -> Date? {
  if last.was_left_out(tolerance) { return last.day }
  exit_day(last.day, tolerance - last.worst_left(), rate, today)
}

// The likely date. Each point follows its own trend, until the first of them reaches a limit.
pub fn likely_exit(history: History, tolerance: Tolerance, today: Date) -> Date? {
  last = try history.checks.last()
  if last.was_left_out(tolerance) { return last.day }

  runs = recent_runs(history)
  exits =
    List.filled_by(last.readings.size, point => point_exit(last, runs, point, tolerance, today))
  exits.filter_map(exit => exit).min()
}

// When one point's trend takes it to a limit. It has to have been left in tolerance.
pub fn point_exit(
  last: Check,
  runs: [Run],
  point: Size,
  tolerance: Tolerance,
  today: Date,
) -> Date? {
  (rate, left) = (trend(runs, point), last.readings[point].left)
  margin = if rate > 0 { tolerance - left } else { tolerance + left }
  exit_day(last.day, margin, rate.abs(), today)
}
