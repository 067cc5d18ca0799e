// A change of tolerance is followed through the screens.
import test_tabs { BrowserTab, css, open_tab, role }
import ../rules/check { Deviation, Tolerance }
import ../rules/examples {
  check_on, date, gauge_of, revised, revising, signed, steady_gauge, today, unread, yearly, zeroed,
}
import ../rules/gauge { Gauge }
import ../rules/record { Signature }
import ./setup { figure, figures, open_with, rows, waiting_failures }
import ./steps {
  choose_from_menu, decline, download_backup, restore_in_another_browser, start_approval,
  start_check, start_correction, start_restore, type_signature,
}

with test_tabs

fn four_years_at(found: Deviation) -> Gauge { gauge_of(yearly([found, found, found, found])) }

fn fill_in(
  tab: BrowserTab,
  tolerance: Str,
  name: Str = "Eve",
  reason: Str = "Calculation revised",
) {
  tab.type("New tolerance, ± % of span", tolerance)
  type_signature(tab, name: name, reason: reason)
}

fn change_to(tab: BrowserTab, tolerance: Str) {
  tab.visit("/gauges/PI-1")
  choose_from_menu(tab, "Change tolerance")
  fill_in(tab, tolerance)
  tab.click("Record change")
}

fn changes(tab: BrowserTab) -> List<Text> { tab.texts(css(".tolerance-changes strong")) }

fn expect_eves_change(tab: BrowserTab) {
  expect figures(tab) == [
    "Next due Jun 1, 2027",
    "Interval 12 months",
    "Could be out by Sep 29, 2029",
    "Average drift 0.60%/yr",
  ]
  for _ in ["screen", "sheet"] {
    expect tab.has_text(css("hgroup:has(h1)"), "Tolerance ±2.00% of span")
    expect tab.is_visible("Lengthen the interval from 12 to 18 months")
    expect tab.texts(css(".tolerance-changes :is(strong, small)"))
      == ["±1.00 → ±2.00% of span", "Eve, Mar 1, 2027: Calculation revised"]

    // The limit is now at 2.00 of the chart's 2.50, so an error of 0.60 is 38% of the way down.
    expect tab.count(css("line.limit[y1='10%']")) == 1
      and tab.count(css("circle.found[cy='38%']")) == 4
    tab.visit("/reviews/PI-1")
  }

  tab.visit("/gauges/PI-1")
}

test "a wider tolerance moves the projection and the proposal, after a reload or a restore too" {
  set_time_limit(120s)
  tab = open_with([four_years_at(0.6)], address: "/gauges/PI-1")
  expect figures(tab) == [
    "Next due Jun 1, 2027",
    "Interval 12 months",
    "Could be out by Jan 30, 2028",
    "Average drift 0.60%/yr",
  ]
  expect tab.is_visible("Keep the interval at 12 months") and changes(tab) == []
  change_to(tab, "2.00")
  expect_eves_change(tab)
  tab.reload()
  expect_eves_change(tab)

  there = restore_in_another_browser(tab)
  there.visit("/gauges/PI-1")
  expect_eves_change(there)
}

test "a check that's logged after a change goes by the new tolerance" {
  set_time_limit(120s)
  tab = open_with([revised(four_years_at(0.6), [2])], address: "/gauges/PI-1")
  start_check(tab, "1.5")
  expect tab.count(css("dialog :is(.out, .alert)")) == 0
  tab.click("Save check")
  expect tab.texts(css(".result"))[0] == "In tolerance" and figure(tab, "Next due") == "Mar 1, 2028"
  expect waiting_failures(tab) == []
}

test "a tighter tolerance makes failures of the checks that are outside it, and not at it" {
  set_time_limit(120s)
  tab = open_with([four_years_at(0.4)], address: "/gauges/PI-1")
  expect tab.is_visible("Lengthen the interval from 12 to 18 months")
  change_to(tab, "0.40")
  expect figure(tab, "Could be out by") == "Jun 1, 2027"
  expect waiting_failures(tab) == [] and tab.is_visible("No proposal is waiting.")

  change_to(tab, "0.30")
  expect figure(tab, "Next due") == "Jun 1, 2027"
    and tab.is_visible("Shorten the interval from 12 to 9 months")
  expect changes(tab) == ["±0.40 → ±0.30% of span", "±1.00 → ±0.40% of span"]
  expect waiting_failures(tab)
    == [2024, 2025, 2026].map(year => "PI-1 Pump discharge Jun 1, {year} +0.40% Found out")
  tab.click("Models")
  expect rows(tab) == ["Acme 1 0.40%/yr 0.40%/yr 4 of 4 checks"]
}

test "a gauge that was left outside a tighter tolerance fails, and needs repair unless it's retired" {
  set_time_limit(120s)
  var gauge = gauge_of([check_on("2026-06-01", [0, 0, 0.8], [0, 0, 0.8])])
  gauge.set_retired(each(false, true))
  tab = open_with([gauge])
  change_to(tab, "0.50")
  expect tab.is_visible("Repair or replace this gauge") == not gauge.is_retired
  expect waiting_failures(tab) == ["PI-1 Pump discharge Jun 1, 2026 +0.80% Found out Left out"]
}

test "a declined proposal waits again after a change, and the decline stays on the record" {
  set_time_limit(120s)
  tab = open_with([four_years_at(0.4)], address: "/reviews/PI-1")
  decline(tab)
  tab.click("Reviews")
  expect tab.is_visible("No proposal is waiting.")
  change_to(tab, "2.00")
  expect tab.texts(css(".decisions :is(strong, .badge)")) == ["12 → 18 months", "Declined"]
  tab.click("Reviews")
  expect tab.texts(css(".proposals tbody tr"))
    == ["PI-1 Pump discharge Acme Longer 12 → 18 months Jun 1, 2027 Dec 1, 2027"]
}

test "the form refuses a tolerance that's out of range or unchanged, and a blank name or reason" {
  set_time_limit(120s)
  tab = open_with([four_years_at(0.6)], address: "/gauges/PI-1")
  choose_from_menu(tab, "Change tolerance")
  for typed in ["0", "100.01", "0.125"] {
    fill_in(tab, typed)
    tab.click("Record change")
    expect tab.count(css("dialog input:invalid")) == 1
  }

  for (typed, name, reason, problem) in [
    ("", "Eve", "Revised", "Give the new tolerance."),
    ("2.00", " ", "Revised", "Give your name and your reason"),
    ("1.00", "Eve", "Revised", "That is already this gauge's tolerance."),
    ("2.00", "Eve", " ", "Give your name and your reason"),
  ] {
    fill_in(tab, typed, name: name, reason: reason)
    tab.click("Record change")
    expect tab.has_text(role(:alert), problem)
  }

  tab.click("Cancel")
  expect changes(tab) == [] and tab.is_visible("Cooling · Acme · Tolerance ±1.00% of span")
}

test "Escape asks before it throws away a tolerance that has been typed" {
  set_time_limit(120s)
  tab = open_with([steady_gauge()], address: "/gauges/PI-1")
  choose_from_menu(tab, "Change tolerance")
  field = "New tolerance, ± % of span"
  tab.type(field, "2")
  tab.press("escape")
  expect tab.is_visible("Discard what you've entered?")
  tab.click("Keep editing")
  expect tab.value(field) == "2"

  tab.press("escape")
  tab.click("Discard")
  expect tab.count(css("dialog")) == 0
  expect changes(tab) == [] and tab.is_visible("Cooling · Acme · Tolerance ±1.00% of span")
}

test "changes from two tabs are both kept, and stop an approval that's half made in a third" {
  set_time_limit(120s)
  engineer = open_with([four_years_at(0.4)], address: "/reviews/PI-1")
  start_approval(engineer)

  (first, second) = (open_tab("/gauges/PI-1"), open_tab("/gauges/PI-1"))
  for (tab, typed) in [(first, "2"), (second, "3")] {
    choose_from_menu(tab, "Change tolerance")
    fill_in(tab, typed)
  }

  first.click("Record change")
  expect second.has_text(css("dialog"), "It's now ±2.00% of span.")
  second.click("Record change")
  engineer.click("Record approval")
  expect engineer.has_text(css(".toast"), "The evidence has changed")

  first.reload()
  expect changes(first) == ["±2.00 → ±3.00% of span", "±1.00 → ±2.00% of span"]
  expect figure(first, "Next due") == "Jun 1, 2027" and figure(first, "Interval") == "12 months"
}

test "a failure still shows on every screen under a wider tolerance, with the one that it broke" {
  set_time_limit(120s)
  var gauge = revised(gauge_of(yearly([0.1, 0.1, 0.1, 1.2])), [5])
  gauge.log(zeroed("2027-03-01", 1.2), today)
  tab = open_with([gauge])
  expect tab.count(css(".sparkline .out")) == 1
  tab.click("Models")
  expect rows(tab)[0].ends_with("1 of 5 checks")
  expect waiting_failures(tab) == ["PI-1 Pump discharge Jun 1, 2026 +1.20% Found out"]
  expect tab.is_visible("No proposal is waiting.")

  tab.click("PI-1")
  remark = "It was logged under a tolerance of ±1.00%."
  expect tab.texts(css(".failures :is(small, .badge)"))
    == ["Its worst error was +1.20%.", remark, "Found out"]
  expect tab.texts(css(".findings li:not(.good)")) == [
    "It was recently found out of tolerance That was on Jun 1, 2026. {remark} "
      + "It takes three good checks, over more than two years, to clear.",
  ]

  expect tab.texts(css(".result"))[..3] == ["In tolerance", "Found out {remark}", "In tolerance"]
  expect tab.texts(css(".checks .out")) == ["+1.20"] and tab.count(css("circle.out")) == 1
}

test "a check is corrected under its own tolerance, and a struck failure still shows as one" {
  set_time_limit(120s)
  var gauge = gauge_of([])
  gauge.change_tolerance(2, Signature { ..revising, day: date("2026-05-01") })
  gauge.log(zeroed("2026-06-01", 2.5), today)
  tab = open_with([revised(gauge, [3])], address: "/gauges/PI-1")
  start_correction(tab, "Jun 1, 2026")
  expect tab.texts(css("legend")) == ["Error in % of span, with a tolerance of ±2.00"]
  expect tab.is_visible("This will be logged as found out of tolerance.")
  tab.click("Save check")
  expect tab.has_text(role(:alert), "Nothing has been changed.")
  tab.type("Note", "Bent")
  type_signature(tab)
  tab.click("Save check")
  expect tab.texts(css(".struck .badge")) == ["Showed a failure"]
  expect waiting_failures(tab) == ["PI-1 Pump discharge Jun 1, 2026 +2.50% Found out"]
  tab.click("PI-1")
  expect tab.has_text(css(".alert.warning"), "An entry that showed a failure")
}

test "a signature reads as it did, whatever the tolerance becomes" {
  cases: List<(Tolerance, Tolerance, Text)> = [
    (0.5, 2, "Failure of Jun 1, 2026 (Not read, and left at +0.80%)"),
    (2, 0.5, "Failure of Jun 1, 2026 (Not read)"),
  ]

  (first, second, text) = cases[each(0, 1)]
  var gauge = revised(gauge_of([unread("2026-06-01", "Bolt", left: 0.8)]), [first])
  if each(true, false) { gauge.sign_off(signed("Eve")) } else { gauge.approve(9, signed("Eve"), 0) }
  tab = open_with([revised(gauge, [second])], address: "/gauges/PI-1")
  expect tab.has_text(css(".decisions, .sign-offs"), text)
  for button in ["Reviews", "Decided"] { tab.click(button) }
  expect rows(tab)[0].contains(text)
}

test "a backup with an unnamed change is refused, and the log is as it was" {
  set_time_limit(120s)
  tab = open_with([revised(four_years_at(0.6), [2])], address: "/data")
  start_restore(tab, download_backup(tab).replace("Eve", ""))
  expect tab.count(css("dialog")) == 0
  expect tab.has_text(css(".toast"), "PI-1 has a change of tolerance with no name.")
  tab.visit("/gauges/PI-1")
  expect_eves_change(tab)
}
