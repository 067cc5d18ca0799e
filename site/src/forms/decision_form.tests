import test_tabs { BrowserTab, css, open_tab, role, wait }
import ../rules/examples { gauge_of, steady_on }
import ../screens/setup { figure, open_with, small_plant }
import ../screens/steps { approve, log_check, sign_as_eve, start_approval }

with test_tabs

fn due_date(tab: BrowserTab, tag: Str) -> Text {
  tab.visit("/gauges/{tag}")
  figure(tab, "Next due")
}

test "a recorded approval moves the due date, and keeps its grounds" {
  tab = open_with(small_plant(), address: "/reviews/PI-1")
  start_approval(tab)
  expect tab.has_text(css("dialog"), "from Jun 1, 2027 to Dec 1, 2027")
  tab.click("Record approval")
  expect tab.is_visible("Keep the interval at 18 months") and tab.value("Engineer") == ""
  expect due_date(tab, "PI-1") == "Dec 1, 2027"
  expect tab.texts(css(".decisions :is(strong, small, .badge)")) == [
    "12 → 18 months",
    "Eve, Mar 1, 2027: Reviewed",
    "Decided on 4 checks up to Jun 1, 2026, at 0.20%/yr for the gauge and 0.20%/yr for its model.",
    "Approved",
  ]
}

test "an approval that's unsigned or canceled moves nothing, and nor does declining" {
  tab = open_with(small_plant(), address: "/reviews/PI-2")
  tab.click("Approve")
  expect tab.has_text(role(:alert), "Give your name")
  start_approval(tab)
  tab.click("Cancel")
  tab.click("Decline the proposal")
  expect not tab.is_visible("Decline the proposal")
  expect due_date(tab, "PI-2") == "Jun 1, 2027"
  expect tab.texts(css(".decisions .badge")) == ["Declined"]
}

test "an engineer can shorten an interval unprompted, and is offered no longer one" {
  tab = open_with(small_plant(), address: "/reviews/TI-4")
  expect tab.count(css("option")) == 5
  start_approval(tab)
  expect tab.has_text(role(:alert), "Choose the new interval.")
  approve(tab, interval: "4 months")
  expect due_date(tab, "TI-4") == "Jan 11, 2027"
}

test "a failure that's logged in another tab stops an approval that's half made" {
  engineer = open_with(small_plant(), address: "/reviews/PI-1")
  start_approval(engineer)

  planner = open_tab("/gauges/PI-1")
  log_check(planner, "1.01")

  engineer.click("Record approval")
  expect engineer.has_text(css(".toast"), "The evidence has changed")
  expect due_date(engineer, "PI-1") == "Mar 1, 2028"
}

test "an approval isn't recorded as going by a failure that its engineer never saw" {
  engineer = open_with(small_plant(), address: "/reviews/PI-1")
  start_approval(engineer, interval: "6 months")
  expect engineer.has_text(css("dialog"), "from Jun 1, 2027 to Dec 1, 2026")

  planner = open_tab("/gauges/PI-1")
  log_check(planner, "1.1")

  engineer.click("Record approval")
  expect engineer.has_text(css(".toast"), "nothing was recorded")
  expect planner.texts(css(".decisions small")) == []
  expect planner.is_visible("Shorten the interval from 12 to 6 months")
}

test "an approval is refused if the model's rate changes while its question is open" {
  engineer = open_with(small_plant(), address: "/reviews/PI-2")
  start_approval(engineer)

  peer = open_tab("/gauges/TI-3")
  log_check(peer, "5")

  engineer.click("Record approval")
  expect engineer.has_text(css(".toast"), "nothing was recorded")
  expect engineer.value("Reason") == "Reviewed"
  expect due_date(engineer, "PI-2") == "Jun 1, 2027"
}

test "a reason that has been typed isn't lost by following a link in the evidence" {
  tab = open_with(small_plant(), address: "/reviews/PI-1")
  sign_as_eve(tab)
  tab.click("Acme")
  expect tab.address() == "/reviews/PI-1" and tab.value("Reason") == "Reviewed"
}

test "an overdue gauge can't be given a longer interval until it has been checked" {
  tab = open_with([gauge_of(steady_on("02-01"))], address: "/gauges/PI-1")
  expect tab.is_visible("28 days overdue") and tab.is_visible("Keep the interval at 12 months")
  tab.click("See the evidence")
  expect tab.attribute(css("option:last-child"), "value") == "9"
  expect tab.texts(css(".findings li:not(.good)"))
    == ["It's overdue It was due on Feb 1, 2027, and has to be checked first."]

  tab.back()
  log_check(tab, "0.1")
  expect tab.is_visible("Lengthen the interval from 12 to 18 months")
}

test "a gauge that's due today is proposed for a longer interval, but not tomorrow" {
  tab = open_with([gauge_of(steady_on("03-01"))], address: "/reviews/PI-1")
  expect tab.is_visible("Lengthen the interval from 12 to 18 months")
  wait(16h)
  expect tab.is_visible("Keep the interval at 12 months")
  tab.click("Reviews")
  expect tab.is_visible("No proposal is waiting.")
}

test "a longer interval is refused if the gauge falls overdue while the question is open" {
  tab = open_with([gauge_of(steady_on("03-01"))], address: "/reviews/PI-1")

  // The page now reads the clock at half past each minute, so it's late to notice midnight.
  wait(30s)
  tab.reload()
  start_approval(tab)
  wait(each(15h - 20s, 16h))
  tab.click("Record approval")
  expect tab.has_text(css(".toast"), "no longer proposed")
  expect due_date(tab, "PI-1") == "Mar 1, 2027"
}
