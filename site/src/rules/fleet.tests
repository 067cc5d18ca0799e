import ./check { Deviation }
import ./description { Description }
import ./examples {
  burst_then, check_on, date, gauge_of, left_out_then_unread, replacing, signed, today, yearly,
  zeroed,
}

fn alone(gauge: Gauge) -> Outlook { survey([gauge], today).outlooks[0] }

test "a fast gauge holds back others of its model, however the name is typed, and no others" {
  steady = yearly([0, 0.1, 0.1, 0.1])
  fleet = survey(
    [
      gauge_of(steady, tag: "A", model: "Acme"),
      gauge_of(yearly([0, 0.9]), tag: "B", model: "ACME "),
      gauge_of(steady, tag: "C", model: "Other"),
    ],
    today,
  )

  expect fleet.models.map(model => (model.name, model.run_count)) == [("Acme", 4), ("Other", 3)]
  expect fleet.outlooks.map(outlook => outlook.advice) == [:keep, :keep, :lengthen(18)]
}

test "a gauge with one check is projected at its model's rate" {
  fleet = survey([gauge_of(yearly([0]), tag: "A"), gauge_of(yearly([0, 2]), tag: "B")], today)
  expect fleet.outlooks[0].forecast.earliest_exit == date("2026-11-30")
  expect alone(gauge_of(yearly([0]))).health() == :unknown
}

test "a unit that was found out is still at risk, and its predecessor's failure isn't its own" {
  failure = zeroed("2027-01-15", 5)
  cases: List<(Check, Deviation, Health)> = [
    (failure, 0.1, :unknown),
    (failure, 2, :at_risk),
    (replacing(failure, "Acme"), 0.1, :holding),
  ]

  for (check, model_rate, expected) in cases {
    fleet = survey([gauge_of([check]), gauge_of(yearly([0, model_rate]), tag: "PI-2")], today)
    expect fleet.outlooks[0].health() == expected
  }
}

test "a gauge is overdue from the day after it's due, and due soon for 30 days before" {
  days = ["2026-02-28", "2026-03-01", "2026-03-31", "2026-04-01"]
  timings = days.map(day => alone(gauge_of([zeroed(day, 0)])).timing())
  expect timings == [:overdue, :due_soon, :due_soon, :later]
}

test "a gauge that would have lasted its interval is at risk once it's left too long" {
  gauge = gauge_of(yearly([0, 0.8]))
  expect alone(gauge).health() == :holding
  expect survey([gauge], date("2027-09-15")).outlooks[0].health() == :at_risk
}

test "the median of an even number of gauges is halfway between the middle two" {
  rates: List<Deviation> = [0.1, 0.1, 0.1, 0.3, 0.3, 0.3]
  fleet = survey(List.filled_by(6, i => gauge_of(yearly([0, rates[i]]), tag: "PI-{i}")), today)
  expect fleet.models[0].median_rate == some(0.2)
  expect not fleet.outlooks.any(outlook => outlook.stands_out())
}

test "a median is the middle rate, counted from either end and rounded up" (units: List<u8>) {
  gauges =
    List.filled_by(units.size, i => gauge_of(yearly([0, Percent.units(units[i])]), tag: "PI-{i}"))

  var middle = units.sorted()
  while middle.size > 2 { middle = copy middle[1..middle.size - 1] }
  for model in survey(gauges, today).models {
    median = Percent.units(middle.sum(it => Int(it)).ceil_div(middle.size))
    expect model.median_rate == median
    expect model.outlier_limit == if units.size >= 5 { some(median * 2) } else { none }
  }
}

// Each model's rate, and how many of its checks found it out.
fn models_of(gauge: Gauge) -> List<Text> {
  survey([gauge], today).models.map(model => {
    rate = if model.high_rate is some(known) { "{known}" } else { "no rate" }
    "{model.name}: {rate}, {model.found_out_count} of {model.check_count}"
  })
}

test "a burst unit counts against its own model, and reaches its successor only through that" {
  (bolt, acme) = (gauge_of(burst_then("Bolt")), gauge_of(burst_then("ACME")))
  expect models_of(bolt) == ["Acme: 15.00, 1 of 2", "Bolt: 0.10, 0 of 3"]
  expect models_of(acme) == ["Acme: 15.00, 1 of 5"]
  expect (alone(bolt).advice, alone(acme).advice) == (:lengthen(18), :keep)
  for outlook in [alone(bolt), alone(acme)] {
    expect outlook.forecast.earliest_exit == date("2036-05-29")
      and outlook.likely_exit == date("2036-05-29")
    expect outlook.average_rate == some(0.1) and outlook.waiting_failures == []
  }
}

test "a replacement that wasn't read is a check of neither model" {
  gauge = gauge_of(left_out_then_unread())
  expect models_of(gauge) == ["Acme: 3.00, 1 of 2", "Bolt: no rate, 0 of 0"]
  expect alone(gauge).model.name == "Bolt" and alone(gauge).health() == :unknown
}

test "a correction can add the mark of a replacement, and take it away" {
  checks = yearly([0.1, 0.1, 0.1, 0.1, 0.1])
  var gauge = gauge_of(checks)
  expect alone(gauge).advice == :lengthen(18)

  marked = replacing(checks[4], "Acme")
  gauge.correct(checks[4], marked, signed("Bo"))
  expect alone(gauge).advice == :keep and alone(gauge).average_rate is none
  expect alone(gauge).forecast.earliest_exit == date("2036-05-29")

  left_out = replacing(check_on("2026-06-01", [0, 0, 0.1], [0, 0, 1.5]), "Acme")
  gauge.correct(marked, left_out, signed("Bo"))
  expect alone(gauge).advice == :repair and alone(gauge).waiting_failures == [left_out]

  gauge.correct(left_out, checks[4], signed("Bo"))
  expect alone(gauge).advice == :lengthen(18)
}

test "a replacement that's entered late divides the checks by date, until it's struck out" {
  var gauge = gauge_of([zeroed("2024-06-01", 0), zeroed("2026-06-01", 0.6)])
  late = replacing(check_on("2025-06-01", [0, 0, 0.2], [0, 0, 0.1]), "Bolt")
  gauge.log(late, today)
  expect models_of(gauge) == ["Acme: 0.20, 0 of 2", "Bolt: 0.50, 0 of 1"]
  expect alone(gauge).model.name == "Bolt" and gauge.due() == date("2027-06-01")
  expect alone(gauge).forecast.earliest_exit == date("2028-05-31")

  gauge.strike(late, signed("Bo"))
  expect models_of(gauge) == ["Acme: 0.30, 0 of 2"] and alone(gauge).model.run_count == 1
}

test "editing the description mends only the first unit's model" {
  var gauge = gauge_of(burst_then("Bolt"))
  gauge.describe(Description { ..gauge.description, model: "Crux" })
  expect models_of(gauge) == ["Crux: 15.00, 1 of 2", "Bolt: 0.10, 0 of 3"]
}

test "each projected date is given until it's ten years from today, however old the last check" (
  hundredths: u8,
  days_before: u16,
) {
  rate = Int(hundredths) % 30 + 1
  gauge = gauge_of(yearly([0, Percent.units(rate)]))
  exit = date("2026-06-01").plus_days(100 * 365 / rate) else panic("it's within a century")
  for days in [Int(days_before), 3652, 3653] {
    outlook = survey([gauge], exit.plus_days(-days) else panic("it's in range")).outlooks[0]
    expected: Date? = if days < 3653 { exit } else { none }
    expect (outlook.forecast.earliest_exit, outlook.likely_exit) == (expected, expected)
  }
}
