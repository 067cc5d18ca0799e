import test_tabs { BrowserTab, css, open_tab }
import ../files/backup
import ../rules/examples { today }
import ../screens/setup { figure, one_new_gauge, open_with, rows, small_plant }
import ../screens/steps {
  approve, decline, download_backup, import_csv, log_check, restore_backup, sign_as_eve,
}

with test_tabs

// `tag` is a gauge that the change saves or removes.
table Change  | tag: Str | address: Str    | message: Str {
  log         | "PI-1"   | "/gauges/PI-1"  | "Check saved for PI-1."
  approve     | "PI-2"   | "/reviews/PI-2" | "Approval recorded."
  decline     | "PI-2"   | "/reviews/PI-2" | "Declined. The due date is unchanged."
  sign_off    | "PI-2"   | "/reviews/PI-2" | "Signature recorded. The due date is unchanged."
  import_file | "A"      | "/data"         | "Imported 1 check."
  restore     | "PI-2"   | "/data"         | "Backup restored."
}

fn make(tab: BrowserTab, change: Change) {
  match change {
    :log => log_check(tab, "0")
    :approve => approve(tab)
    :decline => decline(tab)
    :sign_off => {
      sign_as_eve(tab)
      tab.click("Sign for the failure")
    }
    :import_file => import_csv(tab, one_new_gauge)
    :restore => restore_backup(tab, backup.write(small_plant().filter(it => it.tag != change.tag)))
  }
}

fn schedule(tab: BrowserTab) -> List<Text> {
  tab.click("Schedule")
  rows(tab)
}

test "a change is called saved only if it outlasts a reload, and a refused one leaves the log whole" {
  set_time_limit(120s)
  change = Change.all[each(0..Change.all.size)]
  is_full = each(false, true)
  tab = open_with(small_plant())
  original = rows(tab)
  tab.visit(change.address)
  tab.set_storage_full(is_full)
  make(tab, change)
  expect tab.is_visible(change.message) == not is_full

  changed = schedule(tab)
  expect changed != original
  expect tab.is_visible(css(".unsaved")) == is_full
  tab.reload()
  expect rows(tab) == if is_full { original } else { changed }
}

test "a check that the browser refused is in a backup, and is saved with the next change" {
  tab = open_with(small_plant(), address: Change.log.address)
  tab.set_storage_full(true)
  make(tab, :log)
  tab.click("Make a backup")
  kept = backup.read(download_backup(tab), today)
  expect kept.filter(gauge => gauge.last_checked() == today).map(gauge => gauge.tag) == ["PI-1"]

  tab.set_storage_full(false)
  make(tab, :import_file)
  expect tab.is_visible(Change.log.message) and not tab.is_visible(css(".unsaved"))
  tab.reload()
  expect schedule(tab).any(row => row.starts_with("PI-1") and row.contains("Mar 1, 2028"))
}

test "a change that the browser refused isn't saved later over another tab's" {
  stale = open_with(small_plant(), address: "/reviews/PI-1")
  stale.set_storage_full(true)
  make(stale, :approve)
  stale.set_storage_full(false)

  planner = open_tab("/gauges/PI-1")
  log_check(planner, "1.5")
  expect planner.is_visible("Check saved for PI-1.")

  stale.click("Data")
  make(stale, :import_file)
  expect stale.has_text(css(".toast"), "This tab is out of date")
  expect stale.has_text(css(".unsaved"), "Another tab has changed the log")
  planner.reload()
  expect planner.texts(css("tbody .out")) == ["+1.50"]
  expect figure(planner, "Interval") == "12 months"
}

fn import_failure(tab: BrowserTab, tag: Str) {
  heading = "tag,system,model,tolerance,months,date,found_1,found_2,found_3,left_1,left_2,left_3"
  model = small_plant().first_where(it => it.tag == tag)?.model() else "Acme"
  tab.click("Data")
  import_csv(tab, "{heading}\n{tag},Cooling,{model},1,12,2027-02-01,0,0,1.5,0,0,0")
}

// Each of these reaches the browser's storage by another of the archive's functions.
type LaterChange = retire | shorten | delete | import_file

fn change_another_gauge(tab: BrowserTab, change: LaterChange) {
  tab.click("Schedule")
  tab.click("TI-3")
  match change {
    :retire => for button in ["More", "Retire", "Retire it"] { tab.click(button) }
    :delete => for button in ["More", "Delete gauge", "Delete"] { tab.click(button) }
    :import_file => import_failure(tab, "TI-3")
    :shorten => {
      tab.click("See the evidence")
      approve(tab, interval: "6 months")
    }
  }
}

test "a check that one tab has saved outlasts whatever another was refused, and does next" {
  set_time_limit(120s)
  turn = each(0..Change.all.size)
  (refused, later) = (Change.all[turn], LaterChange.all[turn % LaterChange.all.size])
  stale = open_with(small_plant(), address: refused.address)
  stale.set_storage_full(true)
  make(stale, refused)
  stale.set_storage_full(false)

  planner = open_tab("/")
  import_failure(planner, refused.tag)
  expect planner.is_visible("Imported 1 check.")

  change_another_gauge(stale, later)
  planner.visit("/gauges/{refused.tag}")
  expect planner.texts(css("tbody tr:first-child .out")) == ["+1.50"]
}

test "a refused change is still tried again if the other tab saved before it was made" {
  tab = open_with(small_plant(), address: "/reviews/PI-2")
  log_check(open_tab("/gauges/PI-1"), "1.5")
  tab.set_storage_full(true)
  make(tab, :decline)
  tab.set_storage_full(false)
  change_another_gauge(tab, :retire)
  expect tab.is_visible(Change.decline.message)
}
