// No form lets go of what has been typed without asking, unless its Cancel is pressed.
import test_tabs { BrowserTab, css }
import ../screens/setup { open_with, small_plant }
import ../screens/steps { choose_from_menu, start_correction, start_strike }

with test_tabs

table Form | field: Str {
  add      | "Tag"
  describe | "What it measures"
  log      | "Note"
  correct  | "Reason"
  strike   | "Reason"
  decide   | "Reason"
}

// The form is reached by links, so that Back has somewhere to go.
fn navigate_to(form: Form) -> BrowserTab {
  tab = open_with(small_plant(), address: "/data")
  tab.click("Schedule")
  if form != :add { tab.click("PI-1") }
  match form {
    :add => tab.click("Add a gauge")
    :describe => choose_from_menu(tab, "Edit description")
    :log => tab.click("Log a check")
    :correct => start_correction(tab, "Jun 1, 2026")
    :strike => start_strike(tab, "Jun 1, 2026")
    :decide => tab.click("See the evidence")
  }

  tab
}

test "what's typed in any form outlasts Escape and Back, and a reload asks first" {
  set_time_limit(120s)
  form = Form.all[each(0..Form.all.size)]
  tab = navigate_to(form)
  tab.type(form.field, "Typed")
  tab.press("escape")
  if form != :decide { tab.click("Keep editing") }
  expect tab.value(form.field) == "Typed"

  tab.back()
  expect tab.value(form.field) == "Typed"
  tab.reload()
  expect tab.browser_messages() == ["Leave without saving what you've entered?", "Leave site?"]
}

test "a form in which nothing has been typed is left with no question" {
  tab = navigate_to(each(Form.log, Form.decide))
  tab.press("escape")
  expect tab.count(css("dialog")) == 0
  tab.back()
  expect tab.browser_messages().is_empty()
}
