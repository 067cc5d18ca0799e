// A spreadsheet's cell can have several lines, though the fields that edit it have one.
import json
import test_tabs { BrowserTab, css, role }
import ../rules/check { Check }
import ../rules/description { Description }
import ../rules/examples { gauge_of, today, zeroed }
import ../rules/gauge { Gauge }
import ../screens/setup { open_with }
import ../screens/steps { choose_from_menu, correct_check, import_csv, start_correction }

with test_tabs

fn open_imported() -> BrowserTab {
  text = """
    tag,service,system,model,tolerance,months,date,note,found_1,found_2,found_3,left_1,left_2,left_3
    PI-1,"Pump 1
    2 discharge",Cooling,Acme,1,12,2026-06-01,"Lifted lead 1
    2 turns on zero screw",0,0,0.1,0,0,0
    """

  tab = open_with([], address: "/data")
  import_csv(tab, text)
  tab.visit("/gauges/PI-1")
  tab
}

fn add_full_stop(tab: BrowserTab, field: Str) { tab.type(field, "{tab.value(field)}.") }

fn expect_on_sheet_and_in_export(tab: BrowserTab, text: Str) {
  expect tab.has_text(css("main"), text)
  tab.click("See the evidence")
  expect tab.has_text(css("main"), text)
  for button in ["Data", "Export every check"] { tab.click(button) }
  expect tab.downloads()[0].text().contains(text)
}

test "correcting a note doesn't run its lines together" {
  set_time_limit(120s)
  tab = open_imported()
  correct_check(tab, "Jun 1, 2026", () => add_full_stop(tab, "Note"))
  expect_on_sheet_and_in_export(tab, "Lifted lead 1 2 turns on zero screw.")
}

test "nor does editing a description" {
  set_time_limit(120s)
  tab = open_imported()
  choose_from_menu(tab, "Edit description")
  add_full_stop(tab, "What it measures")
  tab.click("Save")
  expect_on_sheet_and_in_export(tab, "Pump 1 2 discharge.")
}

// Every text that the gauge has is this one.
fn gauge_full_of(text: Str) -> Gauge {
  var gauge = gauge_of([])
  gauge.describe(Description { service: text, system: text, model: text })
  gauge.log(
    Check { ..zeroed("2026-06-01", 0), technician: text, note: text, new_model: text },
    today,
  )
  gauge
}

// Adds a full stop to each field that starts with the gauge's text, whichever those are.
fn edit_every_text(tab: BrowserTab) {
  for label in tab.texts(css("dialog label:has(input:not([type]), input[type=text], textarea)")) {
    if tab.value(label).starts_with("one") { add_full_stop(tab, label) }
  }
}

fn saved(tab: BrowserTab) -> Gauge {
  json.decode<Gauge>(tab.stored_file("gauges/PI-1")?.text() else panic("the gauge is saved"))
}

test "every field of every form keeps a text's lines apart, however they end" {
  set_time_limit(120s)
  tab = open_with(
    [gauge_full_of("one{each("\n", "\r\n", "\r")}two\nthree")],
    address: "/gauges/PI-1",
  )
  choose_from_menu(tab, "Edit description")
  edit_every_text(tab)
  tab.click("Save")
  correct_check(tab, "Jun 1, 2026", () => edit_every_text(tab))

  expected = gauge_full_of("one two three.")
  expect (saved(tab).description, saved(tab).history) == (expected.description, expected.history)
}

test "so does a suggestion that's picked, and a text that's left alone stays as it was" {
  set_time_limit(120s)
  gauge = gauge_full_of("one\r\ntwo")
  tab = open_with([gauge], address: "/gauges/PI-1")
  start_correction(tab, "Jun 1, 2026")
  tab.click("Save check")
  expect tab.has_text(role(:alert), "Nothing has been changed.")

  tab.click("Cancel")
  choose_from_menu(tab, "Edit description")
  tab.type("Model", "on")
  for key in ["down", "enter"] { tab.press_in("Model", key) }
  expect tab.value("Model") == "one two"
  tab.click("Save")
  expect tab.count(css("dialog")) == 0 and saved(tab) == gauge
}
