// What a person does on the page. A step that begins with `start_` leaves its form or question
// open.
import test_tabs { BrowserTab }
import ./setup { open_with }

// On a gauge's screen.

pub fn choose_from_menu(tab: BrowserTab, item: Str) {
  for button in ["More", item] { tab.click(button) }
}

// `side` is "Found" or "Left".
pub fn type_errors(tab: BrowserTab, side: Str, errors: [Str]) {
  for i, point in ["0%", "50%", "100%"] { tab.type("{side} at {point}", errors[i]) }
}

// Only the 100% point has an error.
pub fn type_readings(tab: BrowserTab, found: Str, left: Str = "0") {
  type_errors(tab, "Found", ["0", "0", found])
  type_errors(tab, "Left", ["0", "0", left])
}

// With no `day`, the check keeps the form's own date, which is today.
pub fn start_check(tab: BrowserTab, found: Str, left: Str = "0", day: Str? = none) {
  tab.click("Log a check")
  if day is some(typed) { tab.type("Date", typed) }
  type_readings(tab, found, left: left)
}

pub fn log_check(tab: BrowserTab, found: Str, day: Str? = none) {
  start_check(tab, found, day: day)
  tab.click("Save check")
}

pub fn start_replacement(tab: BrowserTab, model: Str, day: Str) {
  for control in ["Log a check", "The gauge was replaced"] { tab.click(control) }
  tab.type("New unit's model", model)
  tab.type("Date", day)
}

// `day` is as the table of checks shows it, such as "Jun 1, 2026".
fn choose_for_check(tab: BrowserTab, day: Str, item: Str) {
  for button in ["Change the check of {day}", item] { tab.click(button) }
}

pub fn start_correction(tab: BrowserTab, day: Str) { choose_for_check(tab, day, "Correct") }

pub fn start_strike(tab: BrowserTab, day: Str) { choose_for_check(tab, day, "Strike out") }

pub fn type_signature(tab: BrowserTab, name: Str = "Bo", reason: Str = "Mistyped") {
  tab.type("Your name", name)
  tab.type("Reason", reason)
}

// `change` edits the form, which Bo then signs and saves.
pub fn correct_check(tab: BrowserTab, day: Str, change: fn()) {
  start_correction(tab, day)
  change()
  type_signature(tab)
  tab.click("Save check")
}

// On a gauge's sheet of evidence.

pub fn sign_as_eve(tab: BrowserTab) {
  tab.type("Engineer", "Eve")
  tab.type("Reason", "Reviewed")
}

// With no `interval`, it's for the one that's proposed.
pub fn start_approval(tab: BrowserTab, interval: Str? = none) {
  sign_as_eve(tab)
  if interval is some(chosen) { tab.type("New interval", chosen) }
  tab.click("Approve")
}

pub fn approve(tab: BrowserTab, interval: Str? = none) {
  start_approval(tab, interval: interval)
  tab.click("Record approval")
}

pub fn decline(tab: BrowserTab) {
  sign_as_eve(tab)
  tab.click("Decline the proposal")
}

// On the Data screen.

pub fn start_import(tab: BrowserTab, text: Str) {
  tab.add_file("log.csv", "text/plain", text.bytes)
  tab.type("Choose a CSV file", "log.csv")
}

pub fn import_csv(tab: BrowserTab, text: Str) {
  start_import(tab, text)
  tab.click("Import")
}

pub fn download_backup(tab: BrowserTab) -> Text {
  tab.click("Download a backup")
  tab.downloads().last()?.text() else panic("nothing was downloaded")
}

pub fn start_restore(tab: BrowserTab, backup: Str) {
  // A person has to press the button, and the dialog asks nothing on a screen that's untouched.
  tab.click("Restore a backup")
  tab.add_file("log.json", "text/plain", backup.bytes)
  tab.type("Restore a backup", "log.json")
}

pub fn restore_backup(tab: BrowserTab, backup: Str) {
  start_restore(tab, backup)
  tab.click("Replace")
}

// From any screen. Returns the other browser's tab, whose log was empty.
pub fn restore_in_another_browser(tab: BrowserTab) -> BrowserTab {
  tab.click("Data")
  backup = download_backup(tab)
  there = open_with([], address: "/data", browser: "other")
  restore_backup(there, backup)
  there
}
