// A check that's entered after a change of tolerance, but was made before it.
import test_tabs { BrowserTab, css }
import ../rules/examples { gauge_of, revised, signed, today, yearly, zeroed }
import ../rules/gauge { Gauge }
import ./setup { figure, figure_and_remark, open_with, waiting_failures }
import ./steps { correct_check, import_csv, log_check, restore_backup, start_check }

with test_tabs

// Its check of 2026 hadn't been entered when Eve widened its tolerance.
fn widened() -> Gauge { revised(gauge_of(yearly([0.1, 0.1, 0.1, 0])[..3]), [3]) }

fn expect_late_failure(tab: BrowserTab) {
  expect waiting_failures(tab) == ["PI-1 Pump discharge Jun 1, 2026 +1.20% Found out"]
  expect tab.is_visible("No proposal is waiting.")
  tab.visit("/gauges/PI-1")
  expect figure(tab, "Could be out by") == "Nov 29, 2028"
  expect tab.texts(css(".result"))[0] == "Found out The tolerance on its day was ±1.00%."
}

test "a failure that's logged late waits, even if it was once struck out" {
  set_time_limit(120s)
  var gauge = widened()
  if each(false, true) {
    gauge = revised(gauge_of(yearly([0.1, 0.1, 0.1, 1.2])), [3])
    gauge.strike(zeroed("2026-06-01", 1.2), signed("Bo"))
  }

  tab = open_with([gauge], address: "/gauges/PI-1")
  log_check(tab, "1.2", day: "2026-06-01")
  expect_late_failure(tab)
}

test "a failure that's imported late waits" {
  set_time_limit(120s)
  tab = open_with([widened()], address: "/data")
  heading = "tag,date,found_1,found_2,found_3,left_1,left_2,left_3"
  import_csv(tab, "{heading}\nPI-1,2026-06-01,0,0,1.2,0,0,0")
  expect_late_failure(tab)
}

test "a check that's corrected to a day before the change goes by that day's tolerance" {
  set_time_limit(120s)
  var gauge = widened()
  gauge.log(zeroed("2027-03-01", 1.2), today)
  tab = open_with([gauge], address: "/gauges/PI-1")
  correct_check(tab, "Mar 1, 2027", () => tab.type("Date", "2026-06-01"))
  expect_late_failure(tab)
}

// The release that held a late check only to the wider tolerance wrote this.
const older_backup = `{"gauges":[{"tag":"PI-1",`
  + `"description":{"service":"Pump discharge","system":"Cooling","model":"Acme"},`
  + `"tolerance":3.00,"first_months":12,"history":{"pattern":"three","checks":[`
  + `{"day":"2023-06-01","readings":[{"found":0.00,"left":0.00},{"found":0.00,"left":0.00},`
  + `{"found":0.10,"left":0.00}],"technician":"Ana","note":"","revision":0},`
  + `{"day":"2024-06-01","readings":[{"found":0.00,"left":0.00},{"found":0.00,"left":0.00},`
  + `{"found":0.10,"left":0.00}],"technician":"Ana","note":"","revision":0},`
  + `{"day":"2025-06-01","readings":[{"found":0.00,"left":0.00},{"found":0.00,"left":0.00},`
  + `{"found":0.10,"left":0.00}],"technician":"Ana","note":"","revision":0},`
  + `{"day":"2026-06-01","readings":[{"found":0.00,"left":0.00},{"found":0.00,"left":0.00},`
  + `{"found":1.20,"left":0.00}],"technician":"Ana","note":"","revision":1}]},`
  + `"struck":[],"decisions":[],"sign_offs":[],"tolerance_changes":[{"from":1.00,"to":3.00,`
  + `"signature":{"name":"Eve","day":"2027-03-01","reason":"Calculation revised"}}],`
  + `"is_retired":false,"is_sample":false}]}`

test "a late failure in an older backup waits" {
  set_time_limit(120s)
  tab = open_with([], address: "/data")
  restore_backup(tab, older_backup)
  expect_late_failure(tab)
}

test "a late check at its day's limit is in tolerance" {
  set_time_limit(120s)
  tab = open_with([widened()], address: "/gauges/PI-1")
  log_check(tab, "1", day: "2026-06-01")
  expect tab.is_visible("Lengthen the interval from 12 to 18 months")
  expect waiting_failures(tab) == []
}

test "the form goes by the tolerance of the date that's typed" {
  set_time_limit(120s)
  tab = open_with([widened()], address: "/gauges/PI-1")
  start_check(tab, "1.5", day: "2027-02-28")
  expect tab.texts(css("legend")) == ["Error in % of span, with a tolerance of ±1.00"]
  expect tab.is_visible("This will be logged as found out of tolerance.")
  tab.type("Date", "2027-03-01")
  expect tab.texts(css("legend")) == ["Error in % of span, with a tolerance of ±3.00"]
  expect tab.count(css("dialog :is(.out, .alert)")) == 0
}

test "a late check that was left outside its day's tolerance waits, but calls for no repair" {
  set_time_limit(120s)
  tab = open_with([widened()], address: "/gauges/PI-1")
  start_check(tab, "0.50", left: "1.20", day: "2026-06-01")
  expect tab.texts(css("legend")) == ["Error in % of span, with a tolerance of ±1.00"]
  expect tab.is_visible("This leaves the gauge out of tolerance.")
  tab.click("Save check")
  expect figure_and_remark(tab, "Could be out by") == "Jan 5, 2030 Holding"
  expect tab.is_visible("Keep the interval at 12 months")

  expect waiting_failures(tab) == ["PI-1 Pump discharge Jun 1, 2026 +1.20% Left out"]
  tab.click("PI-1")
  expect tab.texts(css(".failures :is(small, .badge)"))
    == ["Its worst error was +1.20%.", "The tolerance on its day was ±1.00%.", "Left out"]
}
