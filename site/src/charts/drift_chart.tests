import test_tabs { BrowserTab, css }
import ../rules/examples { check_on, gauge_of, yearly }
import ../screens/setup { open_with }

with test_tabs

// The chart covers 730 days and a margin of 4% on each side, and errors from 1.25 down to -1.25.
fn open_chart() -> BrowserTab {
  gauge = gauge_of([
    check_on("2025-06-01", [0.3, 0, 0.2], [0.25, 0, -0.25]),
    check_on("2026-06-01", [-0.25, 0, 0.5], [0, 0, 0.25]),
  ])

  open_with([gauge], address: "/gauges/PI-1")
}

fn ends(tab: BrowserTab, line: Str) -> List<Text> {
  ["x1", "y1", "x2", "y2"].map(name => tab.attribute(css(line), name) else "")
}

test "a run is drawn from where its point was left to where it was next found" {
  tab = open_chart()
  expect ends(tab, "line.run") == ["3.7%", "60%", "50%", "30%"]
  expect ends(tab, "line.trend") == ["50%", "40%", "96.3%", "10%"]
  expect tab.attribute(css("circle.found[cx='50%']"), "cy") == "30%"
  expect tab.attribute(css("circle.left[cx='50%']"), "cy") == "40%"
  tab.click("0%")
  expect ends(tab, "line.run") == ["3.7%", "40%", "50%", "60%"]
  expect ends(tab, "line.trend") == ["50%", "50%", "96.3%", "70%"]
}

test "the cautious projection meets the limit on the day that the page names" {
  tab = open_chart()
  expect tab.attribute(css("polygon"), "points") == "50,40 96.3,10 96.3,80 50,50"
  expect tab.attribute(css(".due line"), "x1") == "96.3%"
  expect tab.attribute(css(".today line"), "x1") == "84.63%"
  expect tab.has_text(css(".projection"), "0.75%/yr, it could be out of tolerance by Jun 1, 2027")
}

test "the likely date is told apart from the cautious one" {
  tab = open_with([gauge_of(yearly([0, 0.8, 0.2]))], address: "/gauges/PI-1")
  expect tab.has_text(
    css(".projection"),
    "by Aug 31, 2027. On its trend, it would reach a limit around May 2028.",
  )
}

test "a proposed due date is drawn apart from the one in force" {
  // December 1 is day 548 of the chart's 730.
  tab = open_with([gauge_of(yearly([0, -2]))], address: "/gauges/PI-1")
  expect tab.attribute(css(".proposed line"), "x1") == "73.21%"
  expect tab.attribute(css(".due line"), "x1") == "96.3%"
}
