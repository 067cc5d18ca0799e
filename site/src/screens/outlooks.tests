// What the screens say of a gauge that has little to go by, or has been left for a long time.
import test_tabs { BrowserTab, css }
import ../rules/check { Deviation }
import ../rules/examples {
  check_on, gauge_of, lengthened_then, replacing, signed, steady_gauge, steady_on, yearly, zeroed,
}
import ../rules/gauge { Gauge }
import ../rules/record { Months }
import ./setup { figure, figure_and_remark, open_with, rows, waiting_failures }

with test_tabs

// The day that the gauge could be out by, and its outlook.
fn outlook(tab: BrowserTab) -> Text { figure_and_remark(tab, "Could be out by") }

fn under_chart(tab: BrowserTab) -> List<Text> { tab.texts(css(".projection")) }

fn advice(tab: BrowserTab) -> Text { tab.texts(css(".card.row strong"))[0] }

test "daily rechecks don't hide the drift that came before them" {
  set_time_limit(120s)
  rechecks = [2, 3, 4, 5].map(day => zeroed("2026-06-0{day}", 0))
  tab = open_with([gauge_of(yearly([0.1, 0.1, 0.1, 1.9]) + rechecks)], address: "/gauges/PI-1")
  expect outlook(tab) == "Dec 14, 2026 At risk"
  expect advice(tab) == "Shorten the interval from 12 to 6 months"
  expect figure(tab, "Next due") == "Jun 5, 2027"
  expect waiting_failures(tab).size == 1
}

const bolt_fitted = replacing(zeroed("2027-02-08", 0.1), "Bolt")

test "a new unit is still proposed to go back to the first interval after a quick recheck" {
  set_time_limit(120s)
  tab = open_with(
    [lengthened_then([bolt_fitted, zeroed("2027-02-28", 0)])],
    address: "/reviews/PI-1",
  )
  expect tab.is_visible("Shorten the interval from 18 to 12 months")
  expect tab.texts(css(".findings :is(strong, p)")) == [
    "Its longer interval was earned by an earlier unit",
    "The new unit has no run of 21 days or more yet, and the gauge's first interval was 12 months.",
  ]
}

test "it isn't if the recheck calls for a shorter one, or comes after 21 days" {
  set_time_limit(120s)
  tab = open_with(
    [lengthened_then([bolt_fitted, zeroed("2027-02-28", 0.2)])],
    address: "/gauges/PI-1",
  )
  expect outlook(tab) == "Jul 27, 2027 At risk"
  expect advice(tab) == "Shorten the interval from 18 to 4 months"
  tab.click("See the evidence")
  expect tab.texts(css(".findings strong"))
    == ["It may not last 18 months", "It should last 4 months"]

  later = open_with(
    [lengthened_then([bolt_fitted, zeroed("2027-03-01", 0)])],
    address: "/gauges/PI-1",
    browser: "other",
  )
  expect outlook(later) == "Over 10 years Holding"
  expect advice(later) == "Keep the interval at 18 months"
}

test "the sheet blames the earlier unit only if the recheck alone wouldn't go back as far" {
  set_time_limit(120s)
  start = "It was left with an error of up to 0.00%. At 0.98%/yr, that grows to"
  cases: List<(Deviation, List<Text>)> = [
    (
      0.05,
      [
        "Its longer interval was earned by an earlier unit The new unit has no run of 21 days or "
          + "more yet, and the gauge's first interval was 12 months.",
      ],
    ),
    (0.08, ["It may not last 18 months {start} 1.47%.", "It should last 12 months {start} 0.98%."]),
  ]

  (found, findings) = cases[each(0, 1)]
  gauge = lengthened_then([bolt_fitted, zeroed("2027-02-28", found)])
  tab = open_with([gauge], address: "/reviews/PI-1")
  expect tab.is_visible("Shorten the interval from 18 to 12 months")
  expect tab.texts(css(".findings li")) == findings
}

test "a unit with only a quick recheck is projected at its model's rate, if that's faster" {
  set_time_limit(120s)
  rechecked = gauge_of([zeroed("2027-01-01", 0), zeroed("2027-01-02", 0.01)])
  tab = open_with([rechecked, gauge_of(yearly([0, 2]), tag: "PI-2")], address: "/gauges/PI-1")
  expect outlook(tab) == "Jul 3, 2027 At risk"
  expect advice(tab) == "Keep the interval at 12 months"
  expect tab.has_text(
    css(".projection"),
    "It has no run of 21 days or more yet. At its model's rate, 2.00%/yr, it could be out",
  )

  tab.click("See the evidence")
  expect tab.has_text(css(".findings"), "the faster of its own 0.13%/yr and its model's 2.00%/yr")
}

fn beside_a_steady_acme(gauge: Gauge) -> BrowserTab {
  open_with([gauge, steady_gauge(tag: "PI-2")], address: "/gauges/PI-1")
}

fn expect_no_projection(tab: BrowserTab, why: Str) {
  expect outlook(tab) == "— No projection"
  expect under_chart(tab)
    == ["{why}, so nothing is projected until it has a run of 21 days or more."]
  expect tab.count(css(".cone:not(.key), line.trend")) == 0
  tab.click("Schedule")
  expect rows(tab).any(row => row.starts_with("PI-1") and row.contains("— No projection"))
}

test "a gauge that has only ever failed has no projection, even once that's signed for" {
  set_time_limit(120s)
  var gauge = gauge_of([zeroed("2027-01-15", 5)])
  if each(false, true) { gauge.sign_off(signed("Eve")) }
  tab = beside_a_steady_acme(gauge)
  expect figure(tab, "Next due") == "Jan 15, 2028"
  expect_no_projection(tab, "This unit was found out of tolerance")
}

test "one whose only check passed goes by its model" {
  tab = beside_a_steady_acme(gauge_of([zeroed("2027-01-15", 0.5)]))
  expect outlook(tab) == "Jan 12, 2037 Holding"
  expect tab.count(css(".cone:not(.key)")) == 1
  expect under_chart(tab) == [
    "It has had only one check. At its model's rate, 0.10%/yr, it could be out of tolerance by Jan 12, 2037.",
  ]
}

test "a model's only unit has no projection until it has been checked again" {
  set_time_limit(120s)
  (checks, sentence) = each(
    (List.filled(1, zeroed("2027-01-15", 0.5)), "A second check will show how it drifts."),
    (
      steady_on("06-01") + [replacing(zeroed("2027-01-15", 0.1), "Bolt")],
      "Its next check will show how the new unit drifts.",
    ),
  )

  tab = open_with([gauge_of(checks)], address: "/gauges/PI-1")
  expect outlook(tab) == "— No projection" and under_chart(tab) == [sentence]
}

test "a quick recheck of a model's only unit gives no projection" {
  set_time_limit(120s)
  tab = open_with(
    [lengthened_then([bolt_fitted, zeroed("2027-02-28", 0)])],
    address: "/gauges/PI-1",
  )
  expect_no_projection(tab, "Its model has had only quick rechecks")
}

// It drifted by 0.09 in the year up to this day, so its tolerance lasts a little over 11 years.
fn last_checked(year: Int, day: Str, months: Months = 12) -> Gauge {
  gauge_of([zeroed("{year - 1}-{day}", 0), zeroed("{year}-{day}", 0.09)], months: months)
}

test "a gauge whose date has passed is at risk, however long ago it was checked" {
  set_time_limit(120s)
  tab = open_with([last_checked(2015, "06-01")], address: "/gauges/PI-1")
  expect outlook(tab) == "Jul 8, 2026 At risk"
  expect tab.has_text(
    css(".projection"),
    "by Jul 8, 2026. On its trend, it would reach a limit around Jul",
  )

  // The trend ends on its last whole day inside the limit, and doesn't run on to today.
  expect tab.attribute(css("line.trend"), "y2") == "10.01%"
  tab.click("Schedule")
  expect tab.texts(css(".total")).has("1 At risk before the next check")
}

test "ten years are counted from today" {
  (gauge, expected) = each(
    (last_checked(2017, "04-01", months: 120), "May 8, 2028"),
    (last_checked(2026, "06-01"), "Over 10 years"),
  )

  tab = open_with([gauge], address: "/gauges/PI-1")
  expect outlook(tab) == "{expected} Holding"
}

test "a gauge that has never drifted would stay in tolerance" {
  tab = open_with([gauge_of(yearly([0, 0]))], address: "/gauges/PI-1")
  expect under_chart(tab) == [
    "At its fastest recent rate, 0.00%/yr, it would stay in tolerance for over 10 years. "
      + "On its trend, it would reach no limit in 10 years.",
  ]
}

test "nothing is projected or proposed for a retired gauge" {
  var gauge = gauge_of(yearly([0, 0]))
  gauge.set_retired(true)
  tab = open_with([gauge], address: "/gauges/PI-1")
  expect under_chart(tab) == ["Nothing is projected for a retired gauge."]
  tab.click("See the evidence")
  expect tab.is_visible("Nothing is proposed for a retired gauge")
  expect tab.count(css(".findings li")) == 0
}

test "a gauge that was left out of tolerance is said to be out already" {
  checks = [zeroed("2025-06-01", 0), check_on("2026-06-01", [0, 0, 1.5], [0, 0, 1.5])]
  tab = open_with([gauge_of(checks)], address: "/gauges/PI-1")
  expect under_chart(tab) == ["It was already out of tolerance when it was last left."]
}
