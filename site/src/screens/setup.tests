// Opens the page on a log that a test has made, and reads what it shows.
import json
import test_tabs { BrowserTab, css, open_blank_tab }
import ../rules/examples { gauge_of, yearly, zeroed }
import ../rules/gauge { Gauge }

pub fn open_with(gauges: [Gauge], address: Str = "/", browser: Str = "tab") -> BrowserTab {
  tab = open_blank_tab(browser)
  tab.store(:local, "has_visited", "true")
  tab.visit(address)
  for gauge in gauges {
    tab.store_file("gauges/{gauge.tag}", json.encode(gauge).bytes)
  }

  tab.reload()
  tab
}

pub fn rows(tab: BrowserTab) -> List<Text> { tab.texts(css("tbody tr")) }

// The figures at the top of a screen, each after its label, as in "Interval 12 months".
pub fn figures(tab: BrowserTab) -> List<Text> {
  tab.texts(css(".stats dt")).map(label => "{label} {figure(tab, label)}")
}

pub fn figure(tab: BrowserTab, label: Str) -> Text {
  tab.texts(css(".stats dt + dd"))[place_of(tab, label)]
}

// A gauge's figure and the remark under it, as in "12 months As first set".
pub fn figure_and_remark(tab: BrowserTab, label: Str) -> Text {
  tab.texts(css(".stats > div"))[place_of(tab, label)][label.size + 1..]
}

fn place_of(tab: BrowserTab, label: Str) -> Size {
  tab.texts(css(".stats dt")).find(label) else panic("no figure has that label")
}

// Goes to Reviews, and reads its list of failures, which has to agree with its count.
pub fn waiting_failures(tab: BrowserTab) -> List<Text> {
  tab.click("Reviews")
  listed = tab.texts(css(".failures tbody tr:has(.tag)"))
  expect figure(tab, "Failures waiting") == "{listed.size}"
  listed
}

// PI-1 has earned a longer interval, PI-2 has just failed, TI-3 is overdue and TI-4 is nearly due.
pub fn small_plant() -> List<Gauge> {
  [
    gauge_of(yearly([0, 0.1, 0.2, 0.1]), tag: "PI-1", model: "Acme"),
    gauge_of(yearly([0, -2]), tag: "PI-2", model: "Bolt"),
    gauge_of([zeroed("2025-02-20", 0), zeroed("2026-02-20", 0.5)], tag: "TI-3", model: "Bolt"),
    gauge_of([zeroed("2026-09-11", 0)], months: 6, tag: "TI-4", model: "Crux"),
  ]
}

pub const one_new_gauge = """
  tag,system,model,tolerance,months,date,found_1,found_2,found_3,left_1,left_2,left_3
  A,Cooling,Acme,1,48,2027-01-01,0,0,0,0,0,0
  """
