import ./check { Deviation }
import ./examples { date, gauge_of, today, yearly, zeroed }

fn alone(gauge: Gauge) -> Outlook { survey([gauge], today).outlooks[0] }

test "a fast gauge holds back others of its model, however the name is typed, and no others" {
  steady = yearly([0, 0.1, 0.1, 0.1])
  fleet = survey(
    [
      gauge_of(steady, tag: "A", model: "Acme"),
      gauge_of(yearly([0, 0.9]), tag: "B", model: "ACME "),
      gauge_of(steady, tag: "C", model: "Other"),
    ],
    today,
  )

  expect fleet.models.map(model => (model.name, model.run_count)) == [("Acme", 4), ("Other", 3)]
  expect fleet.outlooks.map(outlook => outlook.advice) == [:keep, :keep, :lengthen(18)]
}

test "a gauge with one check is projected at its model's rate" {
  fleet = survey([gauge_of(yearly([0]), tag: "A"), gauge_of(yearly([0, 2]), tag: "B")], today)
  expect fleet.outlooks[0].earliest_exit == date("2026-11-30")
  expect alone(gauge_of(yearly([0]))).health(today) == :unknown
}

test "a gauge is overdue from the day after it's due, and due soon for 30 days before" {
  days = ["2026-02-28", "2026-03-01", "2026-03-31", "2026-04-01"]
  timings = days.map(day => alone(gauge_of([zeroed(day, 0)])).timing(today))
  expect timings == [:overdue, :due_soon, :due_soon, :later]
}

test "a gauge that would have lasted its interval is at risk once it's left too long" {
  outlook = alone(gauge_of(yearly([0, 0.8])))
  expect outlook.health(today) == :holding
  expect outlook.health(date("2027-09-15")) == :at_risk
}

test "the median of an even number of gauges is halfway between the middle two" {
  rates: List<Deviation> = [0.1, 0.1, 0.1, 0.3, 0.3, 0.3]
  fleet = survey(List.filled_by(6, i => gauge_of(yearly([0, rates[i]]), tag: "PI-{i}")), today)
  expect fleet.models[0].median_rate == some(0.2)
  expect not fleet.outlooks.any(outlook => outlook.stands_out())
}

test "a median is the middle rate, counted from either end and rounded up" (units: List<u8>) {
  gauges =
    List.filled_by(units.size, i => gauge_of(yearly([0, Percent.units(units[i])]), tag: "PI-{i}"))

  var middle = units.sorted()
  while middle.size > 2 { middle = copy middle[1..middle.size - 1] }
  for model in survey(gauges, today).models {
    median = Percent.units(middle.sum(it => Int(it)).ceil_div(middle.size))
    expect model.median_rate == median
    expect model.outlier_limit == if units.size >= 5 { some(median * 2) } else { none }
  }
}
