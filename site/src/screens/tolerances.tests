// A change of tolerance is followed through the screens.
import test_tabs { BrowserTab, css, open_tab, role }
import ../rules/check { Tolerance }
import ../rules/examples {
  check_on, gauge_of, revised, revising, signed, today, unread, yearly, zeroed,
}
import ./setup { open_with, rows, sign_as, waiting_failures }

with test_tabs

test "a failure still shows on every screen under a wider tolerance, with the one that it broke" {
  set_time_limit(120s)
  var gauge = revised(gauge_of(yearly([0.1, 0.1, 0.1, 1.2])), [5])
  gauge.log(zeroed("2027-01-01", 1.2), today)
  tab = open_with([gauge])
  expect tab.count(css(".sparkline .out")) == 1
  tab.click("Models")
  expect rows(tab)[0].ends_with("1 of 5 checks")
  expect waiting_failures(tab) == ["PI-1 Pump discharge Jun 1, 2026 +1.20% Found out"]
  expect tab.is_visible("No proposal is waiting.")

  tab.click("PI-1")
  remark = "It was logged under a tolerance of ±1.00%."
  expect tab.texts(css(".failures :is(small, .badge)"))
    == ["Its worst error was +1.20%.", remark, "Found out"]
  expect tab.texts(css(".findings li:not(.good)")) == [
    "It was recently found out of tolerance That was on Jun 1, 2026. {remark} "
      + "It takes three good checks, over more than two years, to clear.",
  ]

  expect tab.texts(css(".result"))[..3] == ["In tolerance", "Found out {remark}", "In tolerance"]
  expect tab.texts(css(".checks .out")) == ["+1.20"] and tab.count(css("circle.out")) == 1
}

test "a check is corrected under its own tolerance, and a struck failure still shows as one" {
  set_time_limit(120s)
  var gauge = revised(gauge_of([]), [2])
  gauge.log(zeroed("2026-06-01", 2.5), today)
  tab = open_with([revised(gauge, [3])], address: "/gauges/PI-1")
  for button in ["Change the check of Jun 1, 2026", "Correct"] { tab.click(button) }
  expect tab.texts(css("legend")) == ["Error in % of span, with a tolerance of ±2.00"]
  expect tab.is_visible("This will be logged as found out of tolerance.")
  tab.click("Save check")
  expect tab.has_text(role(:alert), "Nothing has been changed.")
  for field in ["Note", "Your name", "Reason"] { tab.type(field, "Bo") }
  tab.click("Save check")
  expect tab.texts(css(".struck .badge")) == ["Showed a failure"]
  expect waiting_failures(tab) == ["PI-1 Pump discharge Jun 1, 2026 +2.50% Found out"]
  tab.click("PI-1")
  expect tab.has_text(css(".alert.warning"), "An entry that showed a failure")
}

test "a signature reads as it did, whatever the tolerance becomes" {
  cases: List<(Tolerance, Tolerance, Text)> = [
    (0.5, 2, "Failure of Jun 1, 2026 (Not read, and left at +0.80%)"),
    (2, 0.5, "Failure of Jun 1, 2026 (Not read)"),
  ]

  (first, second, text) = cases[each(0, 1)]
  var gauge = revised(gauge_of([unread("2026-06-01", "Bolt", left: 0.8)]), [first])
  if each(true, false) { gauge.sign_off(signed("Eve")) } else { gauge.approve(9, signed("Eve"), 0) }
  tab = open_with([revised(gauge, [second])], address: "/gauges/PI-1")
  expect tab.has_text(css(".decisions, .sign-offs"), text)
  for button in ["Reviews", "Decided"] { tab.click(button) }
  expect rows(tab)[0].contains(text)
}
