// What has to be true of any gauge that's proposed for a longer interval, in terms of its raw
// readings. These are used only in claims and proofs, and never run.
import ./advice { meets, next_longer }
import ./check { Percent }
import ./gauge { Gauge, Months }
import ./projection

// None of the last three checks found any point out of tolerance, and nor did any check in the two
// years before the latest. This shares no code and no constant with the functions that it judges.
pub spec fn has_clean_recent_record(gauge: Gauge) -> Bool {
  checks = gauge.history.checks
  every i, check in checks {
    if i >= checks.size - 3
        or checks[checks.size - 1].day.day_number() - check.day.day_number() <= 731 {
      every reading in check.readings { reading.found.units.abs() <= gauge.tolerance.units }
    }
  }
}

// At every test point, the latest drift, kept up for this many months, fits in the margin that was
// left. Both sides are multiplied out, so nothing is rounded.
pub spec fn would_last_at_latest_pace(gauge: Gauge, months: Months) -> Bool {
  checks = gauge.history.checks
  if checks.size < 2 { return false }
  (previous, last) = (checks[checks.size - 2], checks[checks.size - 1])
  days = max(last.day.day_number() - previous.day.day_number(), 30)
  every point, reading in last.readings {
    moved = (reading.found.units - previous.readings[point].left.units).abs()
    margin = gauge.tolerance.units - reading.left.units.abs()
    moved * 365 * months <= margin * 12 * days
  }
}

pub proof fn room_means_lasting(gauge: Gauge, model_rate: Percent, months: Months) {
  require gauge.history.checks.size >= 2 and next_longer(gauge.months()) == months
  require meets(gauge, :room_to_drift, model_rate)
  claim would_last_at_latest_pace(gauge, months)

  checks = gauge.history.checks
  (previous, last) = (checks[checks.size - 2], checks[checks.size - 1])
  days = max(last.day.day_number() - previous.day.day_number(), 30)
  rate = max(projection.fastest_rate(gauge.history) else 0, model_rate).units
  prove every point, reading in last.readings {
    moved = (reading.found.units - previous.readings[point].left.units).abs()
    moved * 365 * months <= (gauge.tolerance.units - reading.left.units.abs()) * 12 * days
  } by {
    moved = (reading.found.units - previous.readings[point].left.units).abs()
    rate_cancels(moved, days, rate, months, gauge.tolerance.units - reading.left.units.abs())
  }
}

proof fn rate_cancels(moved: Int, days: Int, rate: Int, months: Months, margin: Int) {
  require days > 0 and moved * 365 <= rate * days and rate * months <= margin * 12
  claim moved * 365 * months <= margin * 12 * days
}
