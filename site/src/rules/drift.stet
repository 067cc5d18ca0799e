// How far a gauge moved while nobody was touching it.
import time { Date }
import ./assurances { has_had_long_run }
import ./check { Check, Percent, largest }
import ./history { History }

pub const days_a_year = 365

// A recheck after a few days would turn a flicker in the last digit into an alarming yearly rate,
// so a run is rated as if it had lasted at least this long.
pub const least_rated_days = 30

// A run is *long* if it lasts this many days. A quicker recheck says too little about drift.
pub const long_run_days = 21

// The time from one visit to the next, with the drift at each test point.
pub data Run { from: Date, to: Date, drift: List<Percent> }

// Drift goes from the previous visit's final reading to this visit's first. Both are of one unit,
// even if either visit was a replacement.
pub spec fn is_run_between(run: Run, previous: Check, next: Check) -> Bool {
  run.from == previous.day
    and run.to == next.day
    and run.drift.size == next.readings.size
    and run.drift.size == previous.readings.size
    and every point, drift in run.drift {
      next.readings[point].found is some(found) and previous.readings[point].left + drift == found
    }
}

// The present unit's runs, which are all that say what the gauge will do next.
pub fn runs(history: History) -> List<Run> {
  spec checks = history.checks
  spec from = history.present_from()
  claim result.size == max(checks.size - 1 - from, 0)
  claim every i, run in result { is_run_between(run, checks[from + i], checks[from + i + 1]) }

  // No adjustment can hide inside a run and be taken for drift, or cancel it.
  claim every run in result {
    every check in checks {
      not (run.from.day_number() < check.day.day_number() < run.to.day_number())
    }
  }

  // None of them is an earlier unit's.
  claim every run in result {
    every check in checks {
      if check.new_model is not none { check.day.day_number() <= run.from.day_number() }
    }
  }

  first = history.present_from()
  List.filled_by(
    max(history.checks.size - 1 - first, 0),
    i => run_between(history.checks[first + i], history.checks[first + i + 1]),
  )
}

pub fn has_long_run(history: History) -> Bool {
  claim result == has_had_long_run(history)

  runs(history).any(run => run.is_long())
}

// The run that ended at the check in this place, whichever unit's it was. There's none at the first
// check, or if the unit was replaced without being read.
pub fn run_to(history: History, place: Size) -> Run? {
  require place < history.checks.size
  spec checks = history.checks
  claim (result is none)
    == (place == 0 or any reading in checks[place].readings { reading.found is none })
  claim if result is some(run) { is_run_between(run, checks[place - 1], checks[place]) }

  if place == 0 or not history.checks[place].was_read() { return none }
  run_between(history.checks[place - 1], history.checks[place])
}

fn run_between(previous: Check, next: Check) -> Run {
  require previous.readings.size == next.readings.size
  require next.was_read()

  drift = List.filled_by(next.readings.size, point => {
    since(previous, point, next.readings[point].found else panic("the unit was read"))
  })

  Run { from: previous.day, to: next.day, drift }
}

// The drift at a test point that's now found with this error.
pub fn since(previous: Check, point: Size, found: Percent) -> Percent {
  require point < previous.readings.size
  claim previous.readings[point].left + result == found

  found - previous.readings[point].left
}

pub fn Run.days(self) -> Int { time.days_between(@from, @to) }

pub fn Run.is_long(self) -> Bool { @days() >= long_run_days }

pub fn Run.rated_days(self) -> Int { max(@days(), least_rated_days) }

// The drift at the test point that moved most.
pub fn Run.worst(self) -> Percent { largest(@drift) }

// How fast that point moved, in percent a year. It's rounded up, so it never flatters a gauge.
pub fn Run.rate(self) -> Percent {
  claim result >= 0
  claim every drift in @drift { result.units * @rated_days() >= drift.units.abs() * 365 }

  Percent.units((@worst().units.abs() * days_a_year).ceil_div(@rated_days()))
}
