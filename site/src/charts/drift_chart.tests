import test_tabs { BrowserTab, css }
import ../rules/examples { check_on, gauge_of, replacing, unread, yearly, zeroed }
import ../screens/setup { open_with }

with test_tabs

// The chart covers 730 days and a margin of 4% on each side, and errors from 1.25 down to -1.25.
fn open_chart() -> BrowserTab {
  gauge = gauge_of([
    check_on("2025-06-01", [0.3, 0, 0.2], [0.25, 0, -0.25]),
    check_on("2026-06-01", [-0.25, 0, 0.5], [0, 0, 0.25]),
  ])

  open_with([gauge], address: "/gauges/PI-1")
}

fn ends(tab: BrowserTab, line: Str) -> List<Text> {
  ["x1", "y1", "x2", "y2"].map(name => tab.attribute(css(line), name) else "")
}

test "a run is drawn from where its point was left to where it was next found" {
  tab = open_chart()
  expect ends(tab, "line.run") == ["3.7%", "60%", "50%", "30%"]
  expect ends(tab, "line.trend") == ["50%", "40%", "96.3%", "10%"]
  expect tab.attribute(css("circle.found[cx='50%']"), "cy") == "30%"
  expect tab.attribute(css("circle.left[cx='50%']"), "cy") == "40%"
  tab.click("0%")
  expect ends(tab, "line.run") == ["3.7%", "40%", "50%", "60%"]
  expect ends(tab, "line.trend") == ["50%", "50%", "96.3%", "70%"]
}

test "the cautious projection meets the limit on the day that the page names" {
  tab = open_chart()
  expect tab.attribute(css("polygon"), "points") == "50,40 96.3,10 96.3,80 50,50"
  expect tab.attribute(css(".due line"), "x1") == "96.3%"
  expect tab.attribute(css(".today line"), "x1") == "84.63%"
  expect tab.has_text(css(".projection"), "0.75%/yr, it could be out of tolerance by Jun 1, 2027")
}

test "the likely date is told apart from the cautious one" {
  tab = open_with([gauge_of(yearly([0, 0.8, 0.2]))], address: "/gauges/PI-1")
  expect tab.has_text(
    css(".projection"),
    "by Aug 31, 2027. On its trend, it would reach a limit around May 2028.",
  )
}

test "a proposed due date is drawn apart from the one in force" {
  // December 1 is day 548 of the chart's 730.
  tab = open_with([gauge_of(yearly([0, -2]))], address: "/gauges/PI-1")
  expect tab.attribute(css(".proposed line"), "x1") == "73.21%"
  expect tab.attribute(css(".due line"), "x1") == "96.3%"
}

test "both charts mark a replacement, and join no reading of one unit to another's" {
  was_read = each(true, false)
  swap = if was_read {
    replacing(check_on("2025-06-01", [0, 0, 0.5], [0, 0, -0.25]), "Bolt")
  } else {
    unread("2025-06-01", "Bolt", left: -0.25)
  }

  // A retired gauge's chart ends at its last check, as the small one does.
  var gauge = gauge_of([zeroed("2024-06-01", 0), swap, zeroed("2026-06-01", 0.25)])
  gauge.set_retired(true)
  tab = open_with([gauge])
  for run in [".sparkline line:not(.replacement)", "line.run"] {
    expect ends(tab, "line.replacement") == ["50%", "", "50%", "100%"]
    expect tab.count(css(run)) == if was_read { 2 } else { 1 }
    if was_read {
      expect ends(tab, "{run}[x2='50%']") == ["3.7%", "50%", "50%", "30%"]
    }

    expect ends(tab, "{run}[x1='50%']") == ["50%", "60%", "96.3%", "40%"]
    expect tab.count(css("circle:not(.left)[cx='50%']")) == if was_read { 1 } else { 0 }
    tab.visit("/gauges/PI-1")
  }

  expect tab.count(css(".adjustment")) == 2 and tab.count(css(".adjustment[x1='50%']")) == 0
  expect tab.attribute(css("line.replacement"), "data-tip") == "Jun 1, 2025: Acme replaced by Bolt"
}

test "a new unit has no trend, and is projected at its model's rate" {
  gauge = gauge_of([zeroed("2025-06-01", 0), replacing(zeroed("2026-06-01", 0.5), "Acme")])
  tab = open_with([gauge], address: "/gauges/PI-1")
  expect tab.count(css("line.trend")) == 0
  expect tab.texts(css(".projection")) == [
    "The new unit has no run yet. At its model's rate, 0.50%/yr, it could be out of tolerance by May 31, 2028.",
  ]
}
