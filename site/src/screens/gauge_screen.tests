import json
import test_tabs { css }
import ../rules/check { Check, Reading }
import ../rules/examples { check_on, gauge_of, today, yearly }
import ../rules/gauge { Gauge }
import ../rules/history { Pattern }
import ./setup { open_with, rows, small_plant }

with test_tabs

test "a gauge's screen is reached from the schedule, and gives its figures" {
  tab = open_with(small_plant())
  tab.click("PI-2")
  expect tab.texts(css(".stats > div")) == [
    "Next due Jun 1, 2027 in 92 days",
    "Interval 12 months As first set",
    "Could be out by Nov 30, 2026 At risk",
    "Average drift 2.00%/yr Its model's median is 1.25%/yr",
  ]
}

test "each check shows what was found and left, and the drift since the check before" {
  gauge = gauge_of([
    check_on("2026-01-01", [0.9, 0.8, 0.7], [0.1, 0, -0.1]),
    check_on("2026-03-15", [0.3, -0.4, 1.1], [0.05, 0, 0.2]),
  ])

  tab = open_with([gauge], address: "/gauges/PI-1")
  expect tab.texts(css("tbody .readings:not(.muted)")) == [
    "+0.30 +0.05 +0.20", "−0.40 0.00 −0.40", "+1.10 +0.20 +1.20",
    "+0.90 +0.10 —", "+0.80 0.00 —", "+0.70 −0.10 —",
  ]

  expect rows(tab)[0].contains("6.00%/yr +1.20 in 73 days Found out")
  expect rows(tab)[1].contains("First check In tolerance")
  expect tab.texts(css("tbody .out")) == ["+1.10"]
}

test "a long history is shown whole" {
  tab = open_with([gauge_of(yearly([0; 40]))], address: "/gauges/PI-1")
  expect rows(tab).size == 40
}

test "a gauge with no checks, or an unknown tag, gets a sentence" {
  tab = open_with([gauge_of([])], address: "/gauges/PI-1")
  expect tab.is_visible("No checks have been logged.") and tab.is_visible("Needs a first check")
  tab.visit("/gauges/PI-9")
  expect tab.is_visible("There's no such gauge")
}

test "a gauge and its evidence can be opened, whatever its tag has that's special in an address" {
  tag = each("PI-1/.", "../A", "%2E", "A?B#C", "~41")
  tab = open_with([gauge_of(yearly([0, 2]), tag: tag)])
  for link in [css("tbody .tag"), "See the evidence", css("h1 .tag"), css(".bar")] {
    tab.click(link)
    expect tab.texts(css("h1 .tag")) == [tag]
  }

  for list in [css(".failures .tag"), css(".proposals .tag")] {
    tab.click("Reviews")
    tab.click(list)
    tab.reload()
    expect tab.texts(css("h1 .tag")) == [tag]
  }
}

test "a check's form closes if another tab restores its gauge with more test points" {
  gauge = gauge_of(yearly([0]))
  tab = open_with([gauge], address: "/gauges/PI-1")
  tab.click("Log a check")
  restored = Gauge("PI-1", gauge.description, 1, :round_trip, 12)
  tab.store_file("gauges/PI-1", json.encode(restored).bytes)
  expect tab.count(css("dialog")) == 0 and tab.is_visible("No checks have been logged.")
}

fn checked_once(pattern: Pattern) -> Gauge {
  var gauge = Gauge("PI-1", gauge_of([]).description, 1, pattern, 12)
  readings = List.filled(pattern.count, Reading { found: 0, left: 0 })
  gauge.log(Check { day: today, readings }, today)
  gauge
}

test "a screen shows a gauge that's restored with other test points just as a reload would" {
  address = each("/gauges/PI-1", "/reviews/PI-1")
  restored = checked_once(each(Pattern.three, Pattern.round_trip))
  tab = open_with([checked_once(:five)], address: address)
  tab.click(css(".segmented button:last-child"))
  tab.store_file("gauges/PI-1", json.encode(restored).bytes)
  shown = tab.screen()
  tab.reload()
  expect shown == tab.screen()
}
