import test_tabs { css }
import ../rules/examples { burst_then, gauge_of, yearly }
import ../rules/gauge { Gauge }
import ./setup { figures, open_with, rows }

with test_tabs

fn two_models() -> List<Gauge> {
  [
    gauge_of(yearly([0, 0.3]), tag: "A"),
    gauge_of(yearly([0, -2]), tag: "B"),
    gauge_of(yearly([0, 0.1]), tag: "C"),
    gauge_of(yearly([0, 0.22, 0.62]), tag: "D"),
    gauge_of(yearly([0, 0.84]), tag: "E"),
    gauge_of(yearly([0]), tag: "F", model: "Bolt 1/2"),
  ]
}

test "models are compared by their drift and their failures" {
  tab = open_with(two_models(), address: "/models")
  expect rows(tab) == ["Acme 5 0.42%/yr 2.00%/yr 1 of 11 checks", "Bolt 1/2 1 — — 0 of 1 check"]
  expect tab.attribute(css("line.median"), "x1") == "20%"
  expect tab.attribute(css("circle.outlier"), "cx") == "95.24%"
  tab.click("Bolt 1/2")
  expect tab.is_visible("None of these gauges has been checked twice.")
}

test "a model's gauges are ranked, and only one that's over twice the median stands out" {
  tab = open_with(two_models(), address: "/models/Acme")
  expect figures(tab)
    == ["Gauges 5", "Runs measured 6", "Median drift 0.42%/yr", "9 in 10 runs within 2.00%/yr"]
  expect tab.texts(css("tbody .tag")) == ["B", "E", "D", "A", "C"]
  expect rows(tab)[..2] == [
    "B Pump discharge 12 months 1 of 2 checks Stands out 2.00%/yr At risk",
    "E Pump discharge 12 months 0 of 2 checks 0.84%/yr Holding",
  ]

  expect (tab.attribute("E: 0.84%/yr", "style") else "").contains("height: 40%")
  tab.click("E: 0.84%/yr")
  expect tab.attribute(css(".bar.marked"), "aria-label") == "E: 0.84%/yr"
  expect tab.texts(css(".bar-tag")) == ["E"]
}

test "an empty log has no models" {
  expect open_with([], address: "/models").is_visible("Models are listed once you add gauges.")
}

test "a model that's entered as a dot, for want of its name, can be opened" {
  tab = open_with([gauge_of(yearly([0, 0.1]), model: ".")], address: "/models")
  tab.click(css("tbody a"))
  expect tab.texts(css("h1")) == ["."]
}

test "both links to a model open it, whatever its name has that's special in an address" {
  name = each("..", "...", "/", "./.", "%2E", "100%", "a?b#c", "a\\b")
  tab = open_with([gauge_of(yearly([0, 0.1]), model: name)], address: "/models")
  tab.click(css("tbody a"))
  expect tab.texts(css("h1")) == [name]

  tab.click("PI-1")
  tab.click(css(".among-peers h2 a"))
  tab.reload()
  expect tab.texts(css("h1")) == [name]
}

test "a removed unit is compared under its own model, and the schedule shows the present one" {
  tab = open_with([gauge_of(burst_then("Bolt"))], address: "/models")
  expect rows(tab)
    == ["Acme 1 15.00%/yr 15.00%/yr 1 of 2 checks", "Bolt 1 0.10%/yr 0.10%/yr 0 of 3 checks"]
  expect tab.is_visible("Drift, 0 to 15.00%/yr")
  tab.click("Acme")
  expect rows(tab) == ["PI-1 Pump discharge — 1 of 2 checks 15.00%/yr Replaced Jun 1, 2023"]
  tab.click("Schedule")
  expect rows(tab)[0]
    .contains("Cooling Bolt 12 months 18 proposed Jun 1, 2027 in 92 days May 29, 2036")
  tab.click("Reviews")
  expect tab.texts(css(".proposals tbody tr"))[0].starts_with("PI-1 Pump discharge Bolt Longer")
}

test "two units of one model under one tag are told apart, and only the present one is marked" {
  tab = open_with([gauge_of(burst_then("Acme"))], address: "/models/Acme")
  expect figures(tab)
    == ["Gauges 2", "Runs measured 4", "Median drift 7.55%/yr", "9 in 10 runs within 15.00%/yr"]
  expect rows(tab) == [
    "PI-1 Pump discharge — 1 of 2 checks 15.00%/yr Replaced Jun 1, 2023",
    "PI-1 Pump discharge 12 months 0 of 3 checks 0.10%/yr Holding",
  ]

  tab.click("PI-1, until Jun 1, 2023: 15.00%/yr")
  expect tab.count(css(".bar")) == 2 and tab.count(css(".bar.marked")) == 1
  expect tab.attribute(css(".bar.marked"), "aria-label") == "PI-1: 0.10%/yr"
}
