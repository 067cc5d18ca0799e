import test_tabs { css }
import ../rules/examples { check_on, gauge_of, once_left_out, signed, steady_gauge, yearly, zeroed }
import ./setup { figure_and_remark, figures, open_with, small_plant }
import ./steps { approve }

with test_tabs

test "the case for a longer interval shows its working" {
  tab = open_with(small_plant(), address: "/gauges/PI-1")
  tab.click("See the evidence")
  expect tab.is_visible("Lengthen the interval from 12 to 18 months")
  expect tab.is_visible(
    "It stays due on Jun 1, 2027, unless an approval moves that to Dec 1, 2027."
  )
  expect tab.count(css(".findings .good")) == 5
  expect tab.texts(css(".findings p"))[1..] == [
    "Its next check is due in 92 days.",
    "Drift has been measured over 3 runs of 21 days or more, and 3 are needed.",
    "Its longest recent run was 366 days, and 328 are needed.",
    "It was left with an error of up to 0.00%. At the faster of its own 0.20%/yr and its model's "
      + "0.20%/yr, over 18 months plus 25% for a late check, that grows to 0.38%.",
  ]
}

test "a quick recheck isn't counted in the history" {
  gauge = gauge_of(yearly([0, 0.1]) + [zeroed("2026-06-22", 0), zeroed("2026-07-12", 0)])
  expect open_with([gauge], address: "/reviews/PI-1").texts(css(".findings li:not(.good)")) == [
    "It has too little history "
      + "Drift has been measured over 2 runs of 21 days or more, and 3 are needed.",
  ]
}

test "the case for a shorter interval compares it with the present one" {
  tab = open_with(small_plant(), address: "/reviews/PI-2")
  start = "It was left with an error of up to 0.00%. At 2.00%/yr, that grows to"
  expect tab.texts(css(".findings li")) == [
    "It was found out of tolerance That was at its latest check, on Jun 1, 2026.",
    "It may not last 12 months {start} 2.00%.",
    "It should last 6 months {start} 1.00%.",
  ]
}

test "a recent failure is named, and correcting it away doesn't hide it from the reviewer" {
  failure = zeroed("2024-06-01", 1.1)
  var gauge = gauge_of([failure, zeroed("2024-07-01", 0)] + yearly([0, 0]))
  before = open_with([gauge], address: "/reviews/PI-1")
  expect before.is_visible("Keep the interval at 12 months")
  expect before.texts(css(".findings li:not(.good) strong"))
    == ["It was recently found out of tolerance"]

  gauge.correct(failure, zeroed("2024-06-01", 0.11), signed("Bo"))
  after = open_with([gauge], address: "/reviews/PI-1", browser: "other")
  expect after.is_visible("Lengthen the interval from 12 to 18 months")
  expect after.has_text(css(".case .alert"), "An entry that showed a failure")
}

test "so is a check that only left the gauge out of tolerance" {
  var gauge = gauge_of(once_left_out())
  before = open_with([gauge], address: "/reviews/PI-1")
  expect before.is_visible("Keep the interval at 12 months")
  expect before.texts(css(".findings li:not(.good)")) == [
    "It was recently left out of tolerance That was on Jun 1, 2025. "
      + "It takes three good checks, over more than two years, to clear.",
  ]

  mended = check_on("2025-06-01", [0, 0, 0.98], [0, 0, 0.95])
  gauge.correct(once_left_out()[2], mended, signed("Bo"))
  after = open_with([gauge], address: "/reviews/PI-1", browser: "other")
  expect after.is_visible("Lengthen the interval from 12 to 18 months")
  expect after.has_text(css(".case .alert"), "An entry that showed a failure")
  expect after.texts(css(".struck .badge")) == ["Showed a failure"]
}

test "a gauge's average rate, its fastest and its model's are never mixed up" {
  last = check_on("2026-06-01", [0, 0, 0.2], [0, -0.15, 0.05])
  gauge = gauge_of(yearly([0, 0.1, 0.3, 0])[..3] + [last])
  tab = open_with([gauge, gauge_of(yearly([0, 0.4]), tag: "PI-2")], address: "/reviews/PI-1")
  expect tab.has_text(css(".findings"), "up to 0.15%. At the faster of its own 0.30%/yr")
  expect tab.has_text(css(".findings"), "its model's 0.40%/yr")
  expect tab.has_text(css(".findings"), "grows to 0.90%.")

  approve(tab)
  expect tab.has_text(css(".decisions"), "0.30%/yr for the gauge and 0.40%/yr for its model")
  tab.visit("/gauges/PI-1")
  expect figures(tab) == [
    "Next due Dec 1, 2027",
    "Interval 18 months",
    "Could be out by Mar 31, 2029",
    "Average drift 0.20%/yr",
  ]
}

test "an interval that has just been approved has to be run before a longer one" {
  set_time_limit(120s)
  tab = open_with([steady_gauge()], address: "/reviews/PI-1")
  approve(tab)
  expect tab.texts(css(".findings li:not(.good)")) == [
    "It has yet to run its present interval It hasn't been checked since its interval was changed.",
  ]

  tab.visit("/gauges/PI-1")
  expect figure_and_remark(tab, "Interval") == "18 months Approved by Eve"
}

test "nothing is proposed beyond the longest step" {
  checks = [2014, 2018, 2022, 2026].map(year => zeroed("{year}-06-01", 0))
  tab = open_with([gauge_of(checks, months: 48)], address: "/reviews/PI-1")
  expect tab.texts(css(".findings li:not(.good)"))
    == ["There's no room for a longer interval No longer interval is ever proposed."]
}
