import test_tabs { css, wait }
import ../rules/examples { check_on, gauge_of, yearly, zeroed }
import ./setup { figures, open_with, rows, small_plant }
import ./steps { decline }

with test_tabs

test "proposals are listed with the shorter first, and with what they'd do to the workload" {
  tab = open_with(small_plant())
  tab.click("2 Awaiting review")
  expect figures(tab) == [
    "Failures waiting 1",
    "To shorten 1",
    "To lengthen 1",
    "Checks a year now 5.0",
    "If all are approved 5.7",
  ]
  expect tab.texts(css(".proposals tbody tr")) == [
    "PI-2 Pump discharge Bolt Shorter 12 → 6 months Jun 1, 2027 Dec 1, 2026",
    "PI-1 Pump discharge Acme Longer 12 → 18 months Jun 1, 2027 Dec 1, 2027",
  ]

  tab.click("Decided")
  expect tab.is_visible("No decision has been recorded.")
}

test "a declined proposal moves to the register" {
  tab = open_with(small_plant(), address: "/reviews")
  tab.click("PI-1")
  decline(tab)
  tab.back()
  expect figures(tab) == [
    "Failures waiting 1",
    "To shorten 1",
    "To lengthen 0",
    "Checks a year now 5.0",
    "If all are approved 6.0",
  ]
  expect tab.texts(css(".proposals tbody .tag")) == ["PI-2"]
  tab.click("Decided")
  expect rows(tab) == ["PI-1 Pump discharge Mar 1, 2027 Declined 12 → 18 months Eve Reviewed"]
}

test "the list is still filtered after a look at one gauge" {
  tab = open_with(small_plant(), address: "/reviews")
  tab.type("Search", "Acme")
  wait(1s)
  tab.click("PI-1")
  tab.back()
  expect tab.texts(css(".proposals tbody .tag")) == ["PI-1"]
}

test "after years without drift, one recent failure keeps a longer interval off every screen" {
  steady = yearly([0; 9])

  // Both have only crept over the limit, so their rates are low enough for a longer interval.
  near_limit = check_on("2025-06-01", [0, 0, 0], [0, 0, 1])
  failed = steady[..7] + [near_limit, zeroed("2026-06-01", 1.01), zeroed("2027-01-01", 0)]
  broken = steady[..7] + [near_limit, check_on("2026-06-01", [0, 0, 1.01], [0, 0, 1.01])]
  tab = open_with([
    gauge_of(steady, tag: "STEADY"),
    gauge_of(failed, tag: "FAILED"),
    gauge_of(broken, tag: "BROKEN"),
  ])

  expect tab.texts(css("tbody .tag")) == ["BROKEN", "STEADY", "FAILED"]
  expect rows(tab).map(row => row.contains("proposed")) == [false, true, false]
  tab.click("1 Awaiting review")
  expect tab.texts(css(".proposals tbody .tag")) == ["STEADY"]
  expect tab.texts(css(".failures .tag")) == ["BROKEN", "FAILED"]
  for (tag, headline, longest) in [
    ("STEADY", "Lengthen the interval from 12 to 18 months", "18"),
    ("FAILED", "Keep the interval at 12 months", "9"),
    ("BROKEN", "Repair or replace this gauge", "9"),
  ] {
    tab.visit("/gauges/{tag}")
    expect tab.is_visible(headline)
    tab.click("See the evidence")
    expect tab.is_visible(headline)
    expect tab.attribute(css("option:last-child"), "value") == longest
  }
}
