import test_tabs { css, wait }
import ./setup { open_with, rows, sign_as, small_plant }

with test_tabs

test "proposals are listed with the shorter first, and with what they'd do to the workload" {
  tab = open_with(small_plant())
  tab.click("2 Awaiting review")
  expect tab.texts(css(".stats dd")) == ["1", "1", "5.0", "5.7"]
  expect rows(tab) == [
    "PI-2 Pump discharge Bolt Shorter 12 → 6 months Jun 1, 2027 Dec 1, 2026",
    "PI-1 Pump discharge Acme Longer 12 → 18 months Jun 1, 2027 Dec 1, 2027",
  ]

  tab.click("Decided")
  expect tab.is_visible("No decision has been recorded.")
}

test "a declined proposal moves to the register" {
  tab = open_with(small_plant(), address: "/reviews")
  tab.click("PI-1")
  sign_as(tab, "Eve")
  tab.click("Decline the proposal")
  tab.back()
  expect tab.texts(css(".stats dd")) == ["1", "0", "5.0", "6.0"]
  expect tab.texts(css("tbody .tag")) == ["PI-2"]
  tab.click("Decided")
  expect rows(tab) == ["PI-1 Pump discharge Mar 1, 2027 Declined 12 → 18 months Eve Reviewed"]
}

test "the list is still filtered after a look at one gauge" {
  tab = open_with(small_plant(), address: "/reviews")
  tab.type("Search", "Acme")
  wait(1s)
  tab.click("PI-1")
  tab.back()
  expect tab.texts(css("tbody .tag")) == ["PI-1"]
}
