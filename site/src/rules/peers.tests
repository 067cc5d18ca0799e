import ./examples { history_of, yearly, zeroed }

test "a percentile is the lowest rate that enough of them are at or under" (units: List<u8>) {
  rates = units.map(count => Percent.units(count))
  for percent in [50, 90] {
    enough = rates.filter(rate => rates.count(other => other <= rate) * 100 >= rates.size * percent)
    expect percentile(rates, percent) == enough.min()
  }
}

test "drift in opposite directions doesn't cancel in an average, and long runs weigh more" {
  checks = [zeroed("2024-03-01", 0), zeroed("2025-03-01", 0.6), zeroed("2027-03-01", -0.3)]
  expect average_rate(drift.runs(history_of(checks))) == some(0.3)
  expect average_rate([]) is none
}

test "it takes five gauges for one to stand out" {
  expect outlier_limit([0.1, 0.9, 0.2, 0.3]) is none
  expect outlier_limit([0.1, 0.9, 0.2, 0.3, 0.25]) == some(0.5)
}

test "a model's rate leaves out the fastest run in ten" {
  checks = yearly([0, 5, 0.1, 0.1, 0.1, 0.1, 0.1, 0.1, 0.1, 0.2, 0.3])
  expect model_rate(drift.runs(history_of(checks))) == some(0.3)
}
