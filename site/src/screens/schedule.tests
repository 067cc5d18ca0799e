import test_tabs { css, wait }
import ../rules/examples { check_on, gauge_of, yearly }
import ./setup { figure, open_with, rows, small_plant }

with test_tabs

test "gauges are listed by due date, which proposals don't move" {
  tab = open_with(small_plant())
  expect rows(tab) == [
    "TI-3 Pump discharge Cooling Bolt 12 months Feb 20, 2027 9 days overdue Feb 20, 2028 Holding",
    "TI-4 Pump discharge Cooling Crux 6 months Mar 11, 2027 in 10 days — No projection",
    "PI-1 Pump discharge Cooling Acme 12 months 18 proposed Jun 1, 2027 in 92 days May 31, 2031 Holding",
    "PI-2 Pump discharge Cooling Bolt 12 months 6 proposed Jun 1, 2027 in 92 days Nov 30, 2026 At risk 1 failure waiting",
  ]
}

test "each total leads to the gauges that it counts" {
  broken = gauge_of([check_on("2027-01-01", [0, 0, 3], [0, 0, 2])], tag: "PI-5")
  tab = open_with(small_plant() + [broken, gauge_of([], tag: "PI-6")])
  for (total, tag) in [
    ("1 Overdue", "TI-3"),
    ("1 Due in 30 days", "TI-4"),
    ("1 At risk before the next check", "PI-2"),
    ("1 Left out of tolerance", "PI-5"),
    ("1 Never checked", "PI-6"),
  ] {
    tab.click(total)
    expect tab.texts(css("tbody .tag")) == [tag]
  }
}

test "a tab that's left open overnight counts from the new day" {
  tab = open_with(small_plant())
  wait(16h)
  expect tab.is_visible("10 days overdue")
}

test "the workload counts due dates by month, and a bar picks out its gauges" {
  tab = open_with(small_plant())
  expect tab.texts(css(".months strong")).join(" ") == "1 0 0 2 0 0 0 0 0 0 0 0"
  tab.click("June 2027: 2 due")
  expect tab.texts(css("tbody .tag")) == ["PI-1", "PI-2"]
  tab.click("June 2027: 2 due")
  expect rows(tab).size == 4
}

test "a row's small chart is of its own gauge" {
  tab = open_with(small_plant(), address: "/?search=PI-2")
  expect tab.attribute(css(".sparkline line"), "y1") == "50%"
  expect tab.attribute(css(".sparkline circle.out"), "cy") == "90%"
  expect tab.attribute(css(".sparkline rect"), "height") == "40%"
}

test "gauges sort by the cautious date that's shown, and not by their trend" {
  erratic = gauge_of(yearly([0, 0.9, -0.8]), tag: "B")
  tab = open_with([gauge_of(yearly([0, 0.5, 0.5]), tag: "A"), erratic])
  tab.click("Could be out by")
  expect tab.texts(css("tbody .tag")) == ["B", "A"]
}

test "a retired gauge is listed, but isn't counted as work" {
  var gauges = small_plant()
  gauges[2].set_retired(true)
  tab = open_with(gauges)
  expect tab.is_visible("3 gauges in service on Mar 1, 2027") and tab.is_visible("0 Overdue")
  expect rows(tab).size == 4
  tab.click("Reviews")
  expect figure(tab, "Checks a year now") == "4.0"
}
