// No form lets go of what has been typed without asking, unless its Cancel is pressed.
import test_tabs { BrowserTab, css }
import ../screens/setup { open_with, small_plant }

with test_tabs

table Form | field: Str {
  add      | "Tag"
  describe | "What it measures"
  log      | "Note"
  correct  | "Reason"
  strike   | "Reason"
  decide   | "Reason"
}

fn open_form(form: Form) -> BrowserTab {
  clicks: List<Text> = match form {
    :add => ["Add a gauge"]
    :describe => ["PI-1", "More", "Edit description"]
    :log => ["PI-1", "Log a check"]
    :correct => ["PI-1", "Change the check of Jun 1, 2026", "Correct"]
    :strike => ["PI-1", "Change the check of Jun 1, 2026", "Strike out"]
    :decide => ["PI-1", "See the evidence"]
  }

  tab = open_with(small_plant(), address: "/data")
  tab.click("Schedule")
  for target in clicks { tab.click(target) }
  tab
}

test "what's typed in any form outlasts Escape and Back, and a reload asks first" {
  set_time_limit(120s)
  form = Form.all[each(0..Form.all.size)]
  tab = open_form(form)
  tab.type(form.field, "Typed")
  tab.press("escape")
  if form != :decide { tab.click("Keep editing") }
  expect tab.value(form.field) == "Typed"

  tab.back()
  expect tab.value(form.field) == "Typed"
  tab.reload()
  expect tab.browser_messages() == ["Leave without saving what you've entered?", "Leave site?"]
}

test "a form in which nothing has been typed is left with no question" {
  tab = open_form(each(Form.log, Form.decide))
  tab.press("escape")
  expect tab.count(css("dialog")) == 0
  tab.back()
  expect tab.browser_messages().is_empty()
}
