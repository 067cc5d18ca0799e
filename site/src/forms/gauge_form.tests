import test_tabs { BrowserTab, css, open_tab, role }
import ../screens/setup { figure_and_remark, open_with, rows, small_plant }
import ../screens/steps { choose_from_menu }

with test_tabs

fn add_gauge(tab: BrowserTab, tag: Str, model: Str = "Acme") {
  tab.click("Add a gauge")
  tab.type("Tag", tag)
  tab.type("System", "Cooling")
  tab.type("Model", model)
  tab.type("Tolerance, ± % of span", "0.5")
  tab.type("Interval in months", "18")
  tab.click("Add gauge")
}

test "a new gauge opens, ready for its first check, even if its tag has a slash" {
  tab = open_with([])
  add_gauge(tab, " pi-7/a #2 ")
  tab.reload()
  expect tab.texts(css("h1")) == ["PI-7/A #2"]
  expect tab.is_visible("Cooling · Acme · Tolerance ±0.50% of span")
  expect tab.is_visible("18 months") and tab.is_visible("Needs a first check")
}

test "a gauge needs a model and a tag of its own" {
  set_time_limit(120s)
  tab = open_with(small_plant())
  for (tag, model, problem) in [
    ("pi-1", "Acme", "Another gauge"), (" ", "Acme", "a tag"), ("..", "Acme", "a tag"),
    ("PI-9", " ", "its model"),
  ] {
    add_gauge(tab, tag, model: model)
    expect tab.has_text(role(:alert), problem)
    tab.click("Cancel")
  }

  expect rows(tab).size == 4
}

test "removing the sample keeps a gauge that was added beside it" {
  set_time_limit(120s)
  tab = open_tab("/")
  add_gauge(tab, "MINE-1")
  tab.click("Start your own log")
  tab.click("Remove")
  expect tab.texts(css("tbody .tag")) == ["MINE-1"]
}

test "a gauge whose model is corrected is compared with that model" {
  tab = open_with(small_plant(), address: "/gauges/PI-1")
  choose_from_menu(tab, "Edit description")
  tab.type("Model", "Bolt")
  tab.click("Save")
  expect tab.is_visible("Its model's median is 0.50%/yr")
}

test "a retired gauge isn't due until it's back in service" {
  tab = open_with(small_plant(), address: "/gauges/TI-3")
  choose_from_menu(tab, "Retire")
  tab.click("Retire it")
  expect figure_and_remark(tab, "Next due") == "— Retired"
  choose_from_menu(tab, "Return to service")
  expect tab.is_visible("9 days overdue")
}

test "a gauge is deleted only after a yes" {
  tab = open_with(small_plant(), address: "/gauges/TI-3")
  choose_from_menu(tab, "Delete gauge")
  tab.click("Cancel")
  choose_from_menu(tab, "Delete gauge")
  tab.click("Delete")
  expect tab.texts(css("tbody .tag")) == ["TI-4", "PI-1", "PI-2"]
}

test "a description isn't saved over one that another tab has changed meanwhile" {
  set_time_limit(120s)
  first = open_with(small_plant(), address: "/gauges/PI-1")
  second = open_tab("/gauges/PI-1")
  for tab in [first, second] { choose_from_menu(tab, "Edit description") }
  first.type("Model", "Bolt")
  first.click("Save")
  second.type("What it measures", "Pump suction")
  second.click("Save")
  expect first.is_visible("Cooling · Bolt · Tolerance ±1.00% of span")
  expect second.has_text(role(:alert), "Another tab has changed")
}
