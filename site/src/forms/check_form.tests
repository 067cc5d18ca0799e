import test_tabs { BrowserTab, css, open_tab, role }
import ../rules/examples { check_on, gauge_of }
import ../screens/setup { figure, open_with, rows, small_plant }
import ../screens/steps { start_correction, start_strike, type_errors, type_signature }

with test_tabs

// The form for a check, opened on a gauge that has had two.
fn blank_third_check() -> BrowserTab {
  gauge = gauge_of([
    check_on("2025-03-01", [0, 0, 0], [0.2, 0.2, 0.2]),
    check_on("2026-03-01", [0.5, 0.6, 0.7], [0.1, 0, -0.1]),
  ])

  tab = open_with([gauge], address: "/gauges/PI-1")
  tab.click("Log a check")
  tab
}

test "a check shows its drift as it's typed, is saved, and moves the due date" {
  tab = blank_third_check()
  type_errors(tab, "Found", ["+0.3", "-0.25", "1.1"])
  expect tab.texts(css("dialog .drift")) == ["+0.20", "−0.25", "+1.20"]
  expect tab.is_visible("This will be logged as found out of tolerance.")
  type_errors(tab, "Left", ["0", ".05", "0"])
  tab.click("Save check")
  tab.reload()
  expect rows(tab)[0].contains("+0.30 0.00 +0.20 −0.25 +0.05 −0.25 +1.10 0.00 +1.20 1.20%/yr")
  expect figure(tab, "Next due") == "Mar 1, 2028"
}

test "a check that's entered late is measured from the one before it, and the next from it" {
  tab = blank_third_check()
  tab.type("Date", "2025-09-01")
  type_errors(tab, "Left", ["0.9", "0.9", "0.9"])
  tab.click("Not adjusted, so left as found")
  type_errors(tab, "Found", ["0.3", "0.3", "0.3"])
  expect tab.texts(css("dialog .drift")) == ["+0.10", "+0.10", "+0.10"]
  tab.click("Save check")
  expect tab.texts(css("tbody .drift"))[..6]
    == ["+0.20", "+0.30", "+0.40", "+0.10", "+0.10", "+0.10"]
}

test "a half-filled form or a wrong date is refused, and keeps what was typed" {
  tab = blank_third_check()
  type_errors(tab, "Found", ["0.1", "0.2", "0.3"])
  tab.click("Save check")
  expect tab.has_text(role(:alert), "at every test point")

  tab.click("Not adjusted, so left as found")
  for (day, problem) in [
    ("2027-03-02", "after today"),
    ("2026-03-01", "already has a check"),
    ("1026-03-01", "Check the year"),
    ("", "Give the date"),
  ] {
    tab.type("Date", day)
    tab.click("Save check")
    expect tab.has_text(role(:alert), problem)
  }

  expect tab.value("Found at 50%").starts_with("0.2")
  tab.click("Cancel")
  expect rows(tab).size == 2
}

test "a reading that isn't a number, or is too fine or too large, isn't saved" {
  typed = each("abc", "0.125", "101")
  tab = blank_third_check()
  tab.click("Not adjusted, so left as found")
  type_errors(tab, "Found", ["0", "0", typed])
  tab.click("Save check")
  tab.click("Cancel")
  expect rows(tab).size == 2
}

test "a correction needs a reason, and the first entry stays in view" {
  tab = open_with(small_plant(), address: "/gauges/PI-2")
  start_correction(tab, "Jun 1, 2026")
  type_signature(tab, reason: "")
  tab.type("Found at 100%", "-0.2")
  tab.click("Save check")
  expect tab.has_text(role(:alert), "your reason")
  tab.type("Reason", "Slipped a decimal")
  tab.click("Save check")
  expect rows(tab).size == 2 and rows(tab)[0].contains("−0.20 in 365 days In tolerance")
  expect tab.texts(css(".struck :is(del, small, .badge)")) == [
    "Jun 1, 2026: found 0.00, 0.00, −2.00; left 0.00, 0.00, 0.00",
    "Bo, Mar 1, 2027: Slipped a decimal",
    "Showed a failure",
  ]
}

test "two tabs that strike out the same check do it once" {
  first = open_with(small_plant(), address: "/gauges/PI-2")
  second = open_tab("/gauges/PI-2")
  for tab in [first, second] {
    start_strike(tab, "Jun 1, 2026")
    type_signature(tab, reason: "Wrong gauge")
  }

  for tab in [first, second] { tab.click("Strike it out") }
  expect second.has_text(role(:alert), "has since been corrected or struck out")
  expect first.count(css(".struck li")) == 1
  expect figure(first, "Next due") == "Jun 1, 2026"
}

test "a check that's moved to a later day doesn't drift from its own first entry" {
  tab = blank_third_check()
  tab.click("Cancel")
  start_correction(tab, "Mar 1, 2026")
  tab.type("Date", "2026-04-01")
  expect tab.texts(css("dialog .drift")) == ["+0.30", "+0.40", "+0.50"]
}

test "readings that have been typed aren't thrown away by a stray Escape" {
  tab = blank_third_check()
  type_errors(tab, "Found", ["0.1", "0.2", "0.3"])
  tab.press("escape")
  expect tab.is_visible("Discard what you've entered?")
  tab.click("Keep editing")
  expect tab.value("Found at 100%").starts_with("0.3")

  // A second Escape answers the question, and leaves the form open.
  for _ in 0..4 { tab.press("escape") }
  expect tab.value("Found at 100%").starts_with("0.3")

  tab.press("escape")
  tab.click("Discard")
  expect tab.count(css("dialog")) == 0 and rows(tab).size == 2
}
