// A replacement is logged in the form for a check, and followed through the screens.
import test_tabs { BrowserTab, css, role }
import ../rules/examples {
  check_on, date, gauge_of, left_out_then_unread, lengthened_then, replacing, signed, today, unread,
  yearly, zeroed,
}
import ../rules/gauge { Gauge }
import ../rules/record { Signature }
import ./setup { figure, open_with, rows, waiting_failures }
import ./steps {
  approve, correct_check, restore_in_another_browser, sign_as_eve, start_replacement, type_errors,
  type_readings,
}

with test_tabs

fn expect_unread_bolt(tab: BrowserTab, failures: Size) {
  tab.click("Schedule")
  expect rows(tab)[0].contains("Cooling Bolt 12 months Jun 3, 2027 in 94 days — No projection")
  tab.click("PI-1")
  expect tab.is_visible("Keep the interval at 12 months")
  tab.click("Models")
  expect rows(tab) == ["Acme 1 3.00%/yr 3.00%/yr 1 of 2 checks", "Bolt 1 — — 0 of 0 checks"]
  both: List<Text> = [
    "PI-1 Pump discharge Jun 1, 2026 +3.00% Found out Left out",
    "PI-1 Pump discharge Jun 3, 2026 — Not read",
  ]
  expect waiting_failures(tab) == both[..failures]
  expect tab.is_visible("No proposal is waiting.")
}

test "a unit that's replaced unread leaves two failures and no drift, after a reload or a restore" {
  set_time_limit(120s)
  tab = open_with([gauge_of(left_out_then_unread()[..2])], address: "/gauges/PI-1")
  start_replacement(tab, " Bolt ", "2026-06-03")
  type_errors(tab, "Left", ["0", "0", "0"])
  expect tab.has_text(css("dialog .alert"), "this will be logged as a failure")
  tab.click("Save check")
  expect_unread_bolt(tab, 2)
  tab.reload()
  expect_unread_bolt(tab, 2)

  tab.visit("/reviews/PI-1")
  sign_as_eve(tab)
  tab.click("Sign for the failures")
  expect waiting_failures(tab) == []
  tab.reload()
  expect_unread_bolt(tab, 0)

  there = restore_in_another_browser(tab)
  expect_unread_bolt(there, 0)
}

test "a new unit keeps a lengthened interval until an engineer approves going back to the first" {
  set_time_limit(120s)
  tab = open_with([lengthened_then([])], address: "/gauges/PI-1")
  start_replacement(tab, "Bolt", "2027-03-01")
  type_readings(tab, "1.2")
  tab.click("Save check")
  expect figure(tab, "Next due") == "Sep 1, 2028" and figure(tab, "Interval") == "18 months"
  expect waiting_failures(tab) == ["PI-1 Pump discharge Mar 1, 2027 +1.20% Found out"]

  tab.click(css(".proposals .tag"))
  expect tab.is_visible("Shorten the interval from 18 to 12 months")
  expect tab.texts(css(".findings strong")) == ["Its longer interval was earned by an earlier unit"]
  approve(tab)
  expect tab.is_visible("It's due on Mar 1, 2028.")
  expect waiting_failures(tab) == [] and tab.is_visible("No proposal is waiting.")
}

test "a first interval that isn't one of the usual steps can be chosen for a new unit" {
  var gauge = gauge_of(yearly([0.1, 0.1, 0.1, 0.1]), months: 10)
  gauge.approve(12, Signature { name: "Eve", day: date("2026-07-01") }, 0.1)
  gauge.log(unread("2027-03-01", "Bolt"), today)
  tab = open_with([gauge], address: "/reviews/PI-1")
  expect tab.texts(css("option"))[6..] == ["9 months", "10 months"]
  expect tab.value("New interval") == "10"
  approve(tab)
  expect tab.is_visible("It's due on Jan 1, 2028.")
}

test "the form refuses a replacement that's incomplete, or on a day that has a check" {
  set_time_limit(120s)
  tab = open_with([gauge_of(yearly([0]))], address: "/gauges/PI-1")
  start_replacement(tab, "Bolt", "2027-03-01")
  (zeros, blanks) = (["0", "0", "0"], ["", "", ""])
  for (day, model, found, left, problem) in [
    ("2027-03-01", "Bolt", ["0", "", "0"], zeros, "at every one or at none"),
    ("2026-06-01", "Bolt", zeros, zeros, "already has a check"),
    ("2027-03-01", "Bolt", zeros, blanks, "the new unit's error at every test point"),
    ("2027-03-01", " ", blanks, zeros, "needs the new unit's model"),
  ] {
    tab.type("New unit's model", model)
    tab.type("Date", day)
    type_errors(tab, "Found", found)
    type_errors(tab, "Left", left)
    tab.click("Save check")
    expect tab.has_text(role(:alert), problem)
  }

  for control in ["The gauge was replaced", "Save check"] { tab.click(control) }
  expect tab.has_text(role(:alert), "found and left at every test point")
  tab.click("Cancel")
  expect rows(tab).size == 1
}

test "a Found that can't be read as an error isn't taken for a blank one" {
  set_time_limit(120s)
  tab = open_with([gauge_of(yearly([0]))], address: "/gauges/PI-1")
  start_replacement(tab, "Bolt", "2027-03-01")
  type_errors(tab, "Left", ["0", "0", "0"])
  for typed in ["abc", "0.125", "101"] {
    type_errors(tab, "Found", [typed, typed, typed])
    tab.click("Save check")
  }

  tab.click("Cancel")
  expect rows(tab).size == 1
}

test "a new unit isn't left as the old one was found, though that was ticked first" {
  set_time_limit(120s)
  tab = open_with([gauge_of(yearly([0]))], address: "/gauges/PI-1")
  for control in ["Log a check", "Not adjusted, so left as found", "The gauge was replaced"] {
    tab.click(control)
  }

  tab.type("New unit's model", "Bolt")
  type_errors(tab, "Found", ["0.5", "0.5", "0.5"])
  type_errors(tab, "Left", ["0", "0", "0.1"])
  tab.click("Save check")
  expect tab.texts(css("tbody .readings:not(.muted)"))[2] == "+0.50 +0.10 +0.50"
}

test "a correction adds the mark of a replacement, mends its model and removes it" {
  set_time_limit(120s)
  tab = open_with([gauge_of(yearly([0.1, 0.1, 0.1, 0.1, 0.1]))], address: "/gauges/PI-1")
  correct_check(tab, "Jun 1, 2026", () => {
    tab.click("The gauge was replaced")
    tab.type("New unit's model", "Acme")
  })

  expect tab.is_visible("Keep the interval at 12 months") and tab.is_visible("May 29, 2036")

  correct_check(tab, "Jun 1, 2026", () => {
    expect tab.value("New unit's model") == "Acme"
    tab.type("New unit's model", "Bolt")
  })

  expect tab.is_visible("Cooling · Bolt · Tolerance ±1.00% of span")

  correct_check(tab, "Jun 1, 2026", () => tab.click("The gauge was replaced"))
  expect tab.is_visible("Cooling · Acme · Tolerance ±1.00% of span")
  expect tab.is_visible("Lengthen the interval from 12 to 18 months")
}

test "the sheet says when the present unit went in, and its table names both models each time" {
  second = replacing(zeroed("2026-12-01", 0.2), "Crux")
  tab = open_with([gauge_of(left_out_then_unread() + [second])], address: "/reviews/PI-1")
  expect tab.has_text(css(".unit"), "The present unit, Crux, went in on Dec 1, 2026.")
  expect rows(tab)[0].ends_with("+0.20 in 181 days In tolerance Replacement Bolt replaced by Crux")
  expect rows(tab)[1].ends_with("— 0.00 — — Not read Replacement Acme replaced by Bolt")
  expect rows(tab)[2].ends_with("3.00%/yr +3.00 in 365 days Found out Left out")
  expect tab.texts(css(".findings li:not(.good)"))[..3] == [
    "It was recently replaced without being read That was on Jun 3, 2026. "
      + "It takes three good checks, over more than two years, to clear.",
    "It has too little history "
      + "Drift has been measured over 0 runs of 21 days or more, and 3 are needed.",
    "It has yet to run its present interval The new unit hasn't been checked since it went in.",
  ]
}

test "a struck entry still shows its replacement, and one that wasn't read showed a failure" {
  late = replacing(check_on("2025-06-01", [0, 0, 0.2], [0, 0, 0.1]), "Bolt")
  mistaken = [late, unread("2026-07-01", "Crux")]
  var gauge = gauge_of([zeroed("2024-06-01", 0), zeroed("2026-06-01", 0.6)] + mistaken)
  for check in mistaken { gauge.strike(check, signed("Bo")) }
  tab = open_with([gauge], address: "/reviews/PI-1")
  expect tab.texts(css(".struck :is(del, .badge)")) == [
    "Jun 1, 2025: found 0.00, 0.00, +0.20; left 0.00, 0.00, +0.10; replaced by Bolt",
    "Jul 1, 2026: not read; left 0.00, 0.00, 0.00; replaced by Crux",
    "Showed a failure",
  ]

  expect tab.count(css(".unit, .replacement")) == 0 and tab.has_text(css("hgroup:has(h1)"), "Acme")
}
