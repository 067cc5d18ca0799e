// Short ways to write the data for a test.
import json
import time { Date }
import ./check { Check, Deviation, Reading, Tolerance }
import ./description { Description }
import ./gauge { Gauge }
import ./history { History }
import ./record { Months, Signature }

// This is also the day on which a page test's clock starts.
pub const today = Date { year: 2027, month: 3, day: 1 }

pub fn date(text: Str) -> Date { Date.parse(text) else panic("that isn't a date") }

pub fn check_on(day: Str, found: [Deviation], left: [Deviation]) -> Check {
  readings = List.filled_by(found.size, i => Reading { found: found[i], left: left[i] })
  Check { day: date(day), readings, technician: "Ana" }
}

// A check of three points that finds an error only at the top one, and takes it all out.
pub fn zeroed(day: Str, found: Deviation) -> Check { check_on(day, [0, 0, found], [0, 0, 0]) }

// The same check, at which a unit of this model went in.
pub fn replacing(check: Check, model: Str) -> Check { Check { ..check, new_model: model } }

// A replacement whose old unit wasn't read. The new one has an error only at the top point.
pub fn unread(day: Str, model: Str, left: Deviation = 0) -> Check {
  var check = replacing(check_on(day, [0, 0, 0], [0, 0, left]), model)
  for edit reading in check.readings { reading.found = none }
  check
}

// An Acme that was left far out, and replaced by a Bolt two days later without being read.
pub fn left_out_then_unread() -> List<Check> {
  [
    zeroed("2025-06-01", 0.1),
    check_on("2026-06-01", [0, 0, 3], [0, 0, 3]),
    unread("2026-06-03", "Bolt"),
  ]
}

pub fn history_of(checks: [Check]) -> History {
  var made = History(:three)
  for check in checks {
    made.add(check, today) catch _ { panic("the check was refused") }
  }

  made
}

pub fn signed(name: Str) -> Signature { Signature { name, day: today } }

// A gauge with a tolerance of 1%.
pub fn gauge_of(
  checks: [Check],
  months: Months = 12,
  tag: Str = "PI-1",
  model: Str = "Acme",
) -> Gauge {
  description = Description { service: "Pump discharge", system: "Cooling", model }
  var made = Gauge(tag, description, 1, :three, months)
  for check in checks {
    made.log(check, today) catch _ { panic("the check was refused") }
  }

  made
}

pub const revising = Signature { name: "Eve", day: today, reason: "Calculation revised" }

// The gauge after Eve has changed its tolerance to each of these in turn.
pub fn revised(take gauge: Gauge, tolerances: [Tolerance]) -> Gauge {
  for tolerance in tolerances {
    gauge.change_tolerance(tolerance, revising) catch _ { panic("the change was refused") }
  }

  gauge
}

// The gauge as it reads if its decisions were saved before they listed their failures.
pub fn with_older_decisions(gauge: Gauge) -> Gauge {
  saved = json.encode(gauge).replace("\"signed_for\"", "\"unknown\"")
  json.try_decode<Gauge>(saved) else panic("an older gauge can be read")
}

// It was left out of tolerance in 2025, and found just inside it a year later.
pub fn once_left_out() -> List<Check> {
  [
    check_on("2023-06-01", [0, 0, 0.1], [0, 0, 0.9]),
    check_on("2024-06-01", [0, 0, 0.95], [0, 0, 0.95]),
    check_on("2025-06-01", [0, 0, 0.98], [0, 0, 1.05]),
    zeroed("2026-06-01", 0.98),
  ]
}

// Four good checks, on this day of each year from 2023 to 2026, as in "02-01".
pub fn steady_on(day: Str) -> List<Check> {
  List.filled_by(4, i => zeroed("{2023 + i}-{day}", 0.1))
}

// An Acme that burst in 2023, and three good years of the unit that replaced it.
pub fn burst_then(model: Str) -> List<Check> {
  [zeroed("2022-06-01", 0.1), replacing(zeroed("2023-06-01", 15), model)] + yearly([0.1, 0.1, 0.1])
}

// A check on each June 1 up to 2026, which finds these errors in turn.
pub fn yearly(found: [Deviation]) -> List<Check> {
  List.filled_by(found.size, i => zeroed("{2027 - found.size + i}-06-01", found[i]))
}

// It was found at 0.10 on each June 1 from 2023 to 2026.
pub fn steady_gauge(tag: Str = "PI-1") -> Gauge { gauge_of(steady_on("06-01"), tag: tag) }

// A steady gauge that Eve has approved for 18 months, with these checks logged afterwards.
pub fn lengthened_then(checks: [Check]) -> Gauge {
  var gauge = steady_gauge()
  gauge.approve(18, signed("Eve"), 0.1) catch _ { panic("the approval was refused") }
  for check in checks {
    gauge.log(check, today) catch _ { panic("the check was refused") }
  }

  gauge
}
