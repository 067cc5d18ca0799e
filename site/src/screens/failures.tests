// A failure waits in Reviews until an engineer signs for it.
import test_tabs { css }
import ../rules/examples { check_on, gauge_of, once_left_out, yearly, zeroed }
import ../rules/gauge { Gauge }
import ./setup { open_with, rows, waiting_failures }

with test_tabs

fn monthly_failure() -> Gauge {
  gauge_of([zeroed("2027-01-15", 0), zeroed("2027-02-15", 5)], months: 1)
}

fn rechecked_failure(tag: Str = "PI-1") -> Gauge {
  gauge_of([zeroed("2025-01-15", 0), zeroed("2026-07-15", 1.2), zeroed("2026-08-15", 0)], tag: tag)
}

test "failures that lead to no proposal wait in Reviews, oldest first" {
  tab = open_with([
    monthly_failure(),
    rechecked_failure(tag: "RECHECKED"),
    gauge_of(yearly([-5]), tag: "FIRST"),
    gauge_of(once_left_out(), tag: "WAS-LEFT"),
  ])

  expect waiting_failures(tab) == [
    "WAS-LEFT Pump discharge Jun 1, 2025 +1.05% Left out",
    "FIRST Pump discharge Jun 1, 2026 −5.00% Found out",
    "RECHECKED Pump discharge Jul 15, 2026 +1.20% Found out",
    "PI-1 Pump discharge Feb 15, 2027 +5.00% Found out",
  ]

  expect tab.is_visible("No proposal is waiting.")
  tab.click("FIRST")
  expect tab.texts(css("h1")) == ["Interval review of FIRST"]
}

test "whatever is advised, a failure of either kind waits just while it's recent" {
  set_time_limit(120s)
  place = each(0..4)
  var checks = yearly([0, 0, 0, 0])
  day = "{checks[place].day}"
  checks[place] = if each(true, false) {
    zeroed(day, 1.01)
  } else {
    check_on(day, [0, 0, 0], [-1.01, 0, 0])
  }

  var retired = gauge_of(checks, tag: "RETIRED")
  retired.set_retired(true)
  tab = open_with([gauge_of(checks), gauge_of(checks, months: 1, tag: "MONTHLY"), retired])
  expect waiting_failures(tab).size == if place == 0 { 0 } else { 3 }
}

test "a gauge's row, its screen and its evidence all say that its failures are waiting" {
  both = check_on("2026-06-01", [0, 1.5, 0], [0, 0, -2])
  tab = open_with([gauge_of([zeroed("2025-06-01", 1.2), both]), gauge_of(yearly([0]), tag: "PI-2")])
  expect rows(tab).map(row => row.contains("waiting")) == [true, false]
  expect rows(tab)[0].ends_with(" 2 failures waiting") and tab.is_visible("2 Failures waiting")
  tab.click("PI-1")
  expect tab.has_text(css(".alert"), "2 failures waiting for an engineer's signature.")
  tab.click("Open the review")
  expect tab.texts(css(".failures :is(h2, strong, small, .badge)")) == [
    "2 failures waiting",
    "Jun 1, 2025", "Its worst error was +1.20%.", "Found out",
    "Jun 1, 2026", "Its worst error was −2.00%.", "Found out", "Left out",
  ]

  for address in ["/gauges/PI-2", "/reviews/PI-2"] {
    tab.visit(address)
    expect not tab.screen().contains("waiting")
  }
}
