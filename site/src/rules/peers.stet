// How gauges of the same model compare.
import ./check { Percent }
import ./drift { Run, days_a_year }

// With fewer gauges than this, there's no telling which is the odd one.
pub const least_peers = 5

// Returns the lowest rate that at least `percent` of the rates are at or under.
pub fn percentile(rates: [Percent], percent: Int) -> Percent? {
  require 1 <= percent <= 100

  if rates.is_empty() { return none }
  rates.sorted()[(rates.size * percent).ceil_div(100) - 1]
}

// Of an even number of rates, it's halfway between the middle two, rounded up.
pub fn median(rates: [Percent]) -> Percent? {
  if rates.is_empty() { return none }
  sorted = rates.sorted()
  Percent.units((sorted[(rates.size - 1) / 2] + sorted[rates.size / 2]).units.ceil_div(2))
}

// The rate that nine in ten of a model's runs kept to.
pub fn model_rate(runs: [Run]) -> Percent? { percentile(runs.map(run => run.rate()), 90) }

// One gauge's rate over all of its runs, in which a long run counts for more than a short one.
pub fn average_rate(runs: [Run]) -> Percent? {
  days = runs.sum(run => run.rated_days())
  if days <= 0 { return none }
  Percent.units((runs.sum(run => run.worst().abs()).units * days_a_year).ceil_div(days))
}

// A gauge stands out if its average rate is over this, which is twice its model's median.
pub fn outlier_limit(averages: [Percent]) -> Percent? {
  if averages.size < least_peers { return none }
  (try median(averages)) * 2
}
