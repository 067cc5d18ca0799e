// What a person does on the page. A step that begins with `start_` leaves its form open.
import test_tabs { BrowserTab }

// On a gauge's screen.

pub fn choose_from_menu(tab: BrowserTab, item: Str) {
  for button in ["More", item] { tab.click(button) }
}

// `side` is "Found" or "Left".
pub fn type_errors(tab: BrowserTab, side: Str, errors: [Str]) {
  for i, point in ["0%", "50%", "100%"] { tab.type("{side} at {point}", errors[i]) }
}

// Only the 100% point has an error.
pub fn type_readings(tab: BrowserTab, found: Str, left: Str = "0") {
  type_errors(tab, "Found", ["0", "0", found])
  type_errors(tab, "Left", ["0", "0", left])
}

// With no `day`, the check keeps the form's own date, which is today.
pub fn start_check(tab: BrowserTab, found: Str, left: Str = "0", day: Str? = none) {
  tab.click("Log a check")
  if day is some(typed) { tab.type("Date", typed) }
  type_readings(tab, found, left: left)
}

pub fn log_check(tab: BrowserTab, found: Str, day: Str? = none) {
  start_check(tab, found, day: day)
  tab.click("Save check")
}

pub fn start_replacement(tab: BrowserTab, model: Str, day: Str) {
  for control in ["Log a check", "The gauge was replaced"] { tab.click(control) }
  tab.type("New unit's model", model)
  tab.type("Date", day)
}

// `day` is as the table of checks shows it, such as "Jun 1, 2026".
fn choose_for_check(tab: BrowserTab, day: Str, item: Str) {
  for button in ["Change the check of {day}", item] { tab.click(button) }
}

pub fn start_correction(tab: BrowserTab, day: Str) { choose_for_check(tab, day, "Correct") }

pub fn start_strike(tab: BrowserTab, day: Str) { choose_for_check(tab, day, "Strike out") }

pub fn type_signature(tab: BrowserTab, name: Str = "Bo", reason: Str = "Mistyped") {
  tab.type("Your name", name)
  tab.type("Reason", reason)
}

// `change` edits the form, which Bo then signs and saves.
pub fn correct_check(tab: BrowserTab, day: Str, change: fn()) {
  start_correction(tab, day)
  change()
  type_signature(tab)
  tab.click("Save check")
}
