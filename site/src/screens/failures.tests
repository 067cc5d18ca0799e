// A failure waits in Reviews until an engineer signs for it.
import test_tabs { BrowserTab, css, open_tab, role }
import ../rules/examples {
  check_on, gauge_of, left_out_then_unread, once_left_out, unread, yearly, zeroed,
}
import ../rules/gauge { Gauge }
import ./setup { figure, open_with, rows, waiting_failures }
import ./steps {
  choose_from_menu, correct_check, decline, import_csv, log_check, restore_in_another_browser,
  sign_as_eve,
}

with test_tabs

fn monthly_failure() -> Gauge {
  gauge_of([zeroed("2027-01-15", 0), zeroed("2027-02-15", 5)], months: 1)
}

fn rechecked_failure(tag: Str = "PI-1") -> Gauge {
  gauge_of([zeroed("2025-01-15", 0), zeroed("2026-07-15", 1.2), zeroed("2026-08-15", 0)], tag: tag)
}

test "failures that lead to no proposal wait in Reviews, oldest first" {
  tab = open_with([
    monthly_failure(),
    rechecked_failure(tag: "RECHECKED"),
    gauge_of(yearly([-5]), tag: "FIRST"),
    gauge_of(once_left_out(), tag: "WAS-LEFT"),
  ])

  expect waiting_failures(tab) == [
    "WAS-LEFT Pump discharge Jun 1, 2025 +1.05% Left out",
    "FIRST Pump discharge Jun 1, 2026 −5.00% Found out",
    "RECHECKED Pump discharge Jul 15, 2026 +1.20% Found out",
    "PI-1 Pump discharge Feb 15, 2027 +5.00% Found out",
  ]

  expect tab.is_visible("No proposal is waiting.")
  tab.click("FIRST")
  expect tab.texts(css("h1")) == ["Interval review of FIRST"]
}

test "whatever is advised, a failure of either kind waits just while it's recent" {
  set_time_limit(120s)
  place = each(0..4)
  var checks = yearly([0, 0, 0, 0])
  day = "{checks[place].day}"
  checks[place] = if each(true, false) {
    zeroed(day, 1.01)
  } else {
    check_on(day, [0, 0, 0], [-1.01, 0, 0])
  }

  var retired = gauge_of(checks, tag: "RETIRED")
  retired.set_retired(true)
  tab = open_with([gauge_of(checks), gauge_of(checks, months: 1, tag: "MONTHLY"), retired])
  expect waiting_failures(tab).size == if place == 0 { 0 } else { 3 }
}

test "a gauge's row, its screen and its evidence all say that its failures are waiting" {
  both = check_on("2026-06-01", [0, 1.5, 0], [0, 0, -2])
  tab = open_with([gauge_of([zeroed("2025-06-01", 1.2), both]), gauge_of(yearly([0]), tag: "PI-2")])
  expect rows(tab).map(row => row.contains("waiting")) == [true, false]
  expect rows(tab)[0].ends_with(" 2 failures waiting") and tab.is_visible("2 Failures waiting")
  tab.click("PI-1")
  expect tab.has_text(css(".alert"), "2 failures waiting for an engineer's signature.")
  tab.click("Open the review")
  expect tab.texts(css(".failures :is(h2, strong, small, .badge)")) == [
    "2 failures waiting",
    "Jun 1, 2025", "Its worst error was +1.20%.", "Found out",
    "Jun 1, 2026", "Its worst error was −2.00%.", "Found out", "Left out",
  ]

  for address in ["/gauges/PI-2", "/reviews/PI-2"] {
    tab.visit(address)
    expect not tab.screen().contains("waiting")
  }
}

fn expect_eves_signature(tab: BrowserTab) {
  expect waiting_failures(tab) == []
  tab.click("Decided")
  expect rows(tab)
    == ["PI-1 Pump discharge Mar 1, 2027 Signed Failure of Feb 15, 2027 (+5.00%) Eve Reviewed"]
  tab.click("PI-1")
  expect tab.texts(css(".sign-offs :is(strong, small)"))
    == ["Failure of Feb 15, 2027 (+5.00%)", "Eve, Mar 1, 2027: Reviewed"]
  expect tab.is_visible("It's due on Mar 15, 2027.") and not tab.is_visible("Sign for the failure")
}

test "a signature needs a name and a reason, moves nothing, and outlasts a reload and a restore" {
  set_time_limit(120s)
  tab = open_with([monthly_failure()], address: "/reviews/PI-1")
  for (name, reason) in [(" ", "Reviewed"), ("Eve", " ")] {
    tab.type("Engineer", name)
    tab.type("Reason", reason)
    tab.click("Sign for the failure")
    expect tab.has_text(role(:alert), "Give your name and your reason")
  }

  sign_as_eve(tab)
  tab.click("Sign for the failure")
  expect_eves_signature(tab)
  tab.reload()
  expect_eves_signature(tab)

  there = restore_in_another_browser(tab)
  expect_eves_signature(there)
}

test "declining signs for the failure on the sheet, but not for one that's imported later" {
  set_time_limit(120s)
  tab = open_with([gauge_of(yearly([0, 1.1]))])
  expect waiting_failures(tab) == ["PI-1 Pump discharge Jun 1, 2026 +1.10% Found out"]
  tab.click(css(".proposals .tag"))
  decline(tab)
  expect tab.has_text(css(".decisions"), "Also signed for: Failure of Jun 1, 2026 (+1.10%)")
  expect waiting_failures(tab) == [] and tab.is_visible("No proposal is waiting.")
  tab.click("Decided")
  expect rows(tab)[0].contains("Declined 12 → 9 months Failure of Jun 1, 2026 (+1.10%) Eve")

  tab.click("Data")
  heading = "tag,date,found_1,found_2,found_3,left_1,left_2,left_3"
  import_csv(tab, "{heading}\nPI-1,2025-01-10,0,0,1.5,0,0,0")
  expect waiting_failures(tab) == ["PI-1 Pump discharge Jan 10, 2025 +1.50% Found out"]

  tab.visit("/gauges/PI-1")
  correct_check(tab, "Jan 10, 2025", () => tab.type("Found at 100%", "0.5"))
  expect waiting_failures(tab) == []
}

test "a reason that was typed for one failure isn't signed for another that a second tab logs" {
  engineer = open_with([monthly_failure()], address: "/reviews/PI-1")
  sign_as_eve(engineer)

  planner = open_tab("/gauges/PI-1")
  log_check(planner, "2")

  engineer.click("Sign for the failures")
  expect engineer.has_text(role(:alert), "Give your name")
  expect waiting_failures(planner).size == 2

  sign_as_eve(engineer)
  engineer.click("Sign for the failures")
  expect waiting_failures(planner) == []
}

test "retiring asks first, and a retired gauge's failure still waits" {
  tab = open_with([rechecked_failure()], address: "/gauges/PI-1")
  expect tab.is_visible("Keep the interval at 12 months")
  for (answer, due) in [("Cancel", "Aug 15, 2027"), ("Retire it", "—")] {
    choose_from_menu(tab, "Retire")
    expect tab.has_text(css("dialog"), "It will no longer come due")
    tab.click(answer)
    expect figure(tab, "Next due") == due
  }

  expect tab.is_visible("Retired") and tab.has_text(css(".alert"), "1 failure waiting")
  expect waiting_failures(tab) == ["PI-1 Pump discharge Jul 15, 2026 +1.20% Found out"]
  tab.click("PI-1")
  sign_as_eve(tab)
  tab.click("Sign for the failure")
  expect waiting_failures(tab) == []
}

test "a unit that wasn't read is shown as that, and not by a good new unit's errors" {
  left_out = gauge_of([unread("2026-07-01", "Bolt", left: -1.5)], tag: "PI-2")
  tab = open_with([gauge_of(left_out_then_unread()), left_out])
  expect waiting_failures(tab) == [
    "PI-1 Pump discharge Jun 1, 2026 +3.00% Found out Left out",
    "PI-1 Pump discharge Jun 3, 2026 — Not read",
    "PI-2 Pump discharge Jul 1, 2026 −1.50% Not read Left out",
  ]

  for (tag, detail, signed_for) in [
    (
      "PI-1",
      "so it may have been wrong.",
      "Failures of Jun 1, 2026 (+3.00%); Jun 3, 2026 (Not read)",
    ),
    (
      "PI-2",
      "The new one was left at −1.50%.",
      "Failure of Jul 1, 2026 (Not read, and left at −1.50%)",
    ),
  ] {
    tab.visit("/reviews/{tag}")
    expect tab.texts(css(".failures li:last-child small"))[0].ends_with(detail)
    sign_as_eve(tab)
    tab.click(css("[aria-label=Decision] button:last-child"))
    expect tab.texts(css(".sign-offs strong")) == [signed_for]
  }
}
