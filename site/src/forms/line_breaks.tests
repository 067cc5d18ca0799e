// A spreadsheet's cell can have several lines, though the fields that edit it have one.
import test_tabs { BrowserTab, css }
import ../screens/setup { choose_file, open_with }

with test_tabs

fn open_imported() -> BrowserTab {
  text = """
    tag,service,system,model,tolerance,months,date,note,found_1,found_2,found_3,left_1,left_2,left_3
    PI-1,"Pump 1
    2 discharge",Cooling,Acme,1,12,2026-06-01,"Lifted lead 1
    2 turns on zero screw",0,0,0.1,0,0,0
    """

  tab = open_with([], address: "/data")
  choose_file(tab, "csv", text)
  tab.click("Import")
  tab.visit("/gauges/PI-1")
  tab
}

fn add_full_stop(tab: BrowserTab, field: Str) { tab.type(field, "{tab.value(field)}.") }

fn expect_on_sheet_and_in_export(tab: BrowserTab, text: Str) {
  expect tab.has_text(css("main"), text)
  tab.click("See the evidence")
  expect tab.has_text(css("main"), text)
  for button in ["Data", "Export every check"] { tab.click(button) }
  expect tab.downloads()[0].text().contains(text)
}

test "correcting a note doesn't run its lines together" {
  set_time_limit(120s)
  tab = open_imported()
  for button in ["Change the check of Jun 1, 2026", "Correct"] { tab.click(button) }
  add_full_stop(tab, "Note")
  for field in ["Your name", "Reason"] { tab.type(field, "Bo") }
  tab.click("Save check")
  expect_on_sheet_and_in_export(tab, "Lifted lead 1 2 turns on zero screw.")
}

test "nor does editing a description" {
  set_time_limit(120s)
  tab = open_imported()
  for button in ["More", "Edit description"] { tab.click(button) }
  add_full_stop(tab, "What it measures")
  tab.click("Save")
  expect_on_sheet_and_in_export(tab, "Pump 1 2 discharge.")
}
