// How far a gauge moved while nobody was touching it.
import time { Date }
import ./check { Check, Percent, largest }
import ./history { History }

pub const days_a_year = 365

// A recheck after a few days would turn a flicker in the last digit into an alarming yearly rate,
// so a run is rated as if it had lasted at least this long.
pub const least_rated_days = 30

// The time from one visit to the next, with the drift at each test point.
pub data Run { from: Date, to: Date, drift: List<Percent> }

pub fn runs(history: History) -> List<Run> {
  spec checks = history.checks
  claim result.size == max(checks.size - 1, 0)

  // Drift goes from the previous visit's final reading to this visit's first.
  claim every i, run in result {
    run.from == checks[i].day
      and run.to == checks[i + 1].day
      and run.drift.size == history.pattern.count
      and every point, drift in run.drift {
        checks[i].readings[point].left + drift == checks[i + 1].readings[point].found
      }
  }

  // No adjustment can hide inside a run and be taken for drift, or cancel it.
  claim every run in result {
    every check in checks {
      not (run.from.day_number() < check.day.day_number() < run.to.day_number())
    }
  }

  List.filled_by(
    max(history.checks.size - 1, 0),
    i => run_between(history.checks[i], history.checks[i + 1]),
  )
}

fn run_between(previous: Check, next: Check) -> Run {
  require previous.readings.size == next.readings.size

  drift =
    List.filled_by(next.readings.size, point => since(previous, point, next.readings[point].found))
  Run { from: previous.day, to: next.day, drift }
}

// The drift at a test point that's now found with this error.
pub fn since(previous: Check, point: Size, found: Percent) -> Percent {
  require point < previous.readings.size
  claim previous.readings[point].left + result == found

  found - previous.readings[point].left
}

pub fn Run.days(self) -> Int { time.days_between(@from, @to) }

pub fn Run.rated_days(self) -> Int { max(@days(), least_rated_days) }

// The drift at the test point that moved most.
pub fn Run.worst(self) -> Percent { largest(@drift) }

// How fast that point moved, in percent a year. It's rounded up, so it never flatters a gauge.
pub fn Run.rate(self) -> Percent {
  claim result >= 0
  claim every drift in @drift { result.units * @rated_days() >= drift.units.abs() * 365 }

  Percent.units((@worst().units.abs() * days_a_year).ceil_div(@rated_days()))
}
