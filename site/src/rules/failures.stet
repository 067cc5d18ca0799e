// The checks that found or left a gauge out of tolerance, and that an engineer has to hear of.
import time
import ./assurances { is_recent_failure }
import ./check { Check }
import ./gauge { Gauge }

const recent_checks = 3
const recent_days = 731

// They're oldest first. Time is counted back from the latest check and not from today, so only good
// checks clear a failure, and waiting can't.
pub fn recent(gauge: Gauge) -> List<Check> {
  spec all = gauge.history.checks
  claim every place, check in all { result.has(check) == is_recent_failure(gauge, place) }
  claim every failure in result { all.has(failure) }

  checks = gauge.history.checks
  latest = checks.last() else return []
  first_of_last_few = checks[max(checks.size - recent_checks, 0)]
  checks.filter(
    check => check.has_failed(gauge.tolerance)
      and (check.day >= first_of_last_few.day
        or time.days_between(check.day, latest.day) <= recent_days)
  )
}
