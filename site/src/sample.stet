// A made-up plant for a first visit. Its gauges drift from a fixed seed, and everything that the
// page says about them is worked out from their checks.
import random { Rng }
import time { Date }
import ./rules/advice
import ./rules/check { Check, Deviation, Percent, Reading, Tolerance }
import ./rules/description { Description }
import ./rules/fleet
import ./rules/gauge { Gauge }
import ./rules/history { Pattern }
import ./rules/record { Months, Signature }

// `wear` is how much of its tolerance a typical gauge of this make drifts in a year.
table Make | model: Str | count: Size | pattern: Pattern | limit: Tolerance | months: Months
    | wear: F64 {
  bourdon | "Halden B40"   | 52 | :five       | 1   | 12 | 0.36
  precise | "Corvane 700"  | 22 | :round_trip | 0.5 | 12 | 0.2
  bellows | "Tessel DP-2"  | 34 | :five       | 1.5 | 18 | 0.25
  bimetal | "Norwick T5"   | 44 | :three      | 2   | 24 | 0.19
  float   | "Aldous VA-12" | 26 | :five       | 2   | 12 | 0.52
  sealed  | "Brandt 88S"   | 24 | :five       | 1   | 18 | 0.29
  gas     | "Kestrel GX"   | 14 | :three      | 1   | 18 | 0.1
}

// The letters that a tag begins with, and what they stand for.
table purpose(make: Make) -> (Str, Str) {
  :bourdon or :precise or :sealed => ("PI", "pressure")
  :bellows                        => ("PDI", "pressure drop")
  :bimetal or :gas                => ("TI", "temperature")
  :float                          => ("FI", "flow")
}

const systems: List<Text> = [
  "Service water", "Component cooling", "Condensate", "Instrument air", "Turbine lube oil",
  "Chilled water",
]

const places: List<Text> = ["supply", "return", "filter", "cooler inlet", "cooler outlet", "bypass"]
const trains: List<Text> = ["A", "B", "C", "D"]
const technicians: List<Text> = ["M. Okafor", "J. Lindqvist", "R. Tanaka", "S. Duarte", "P. Novak"]

pub fn plant(today: Date) -> List<Gauge> {
  var rng = random.new(11), gauges = List<Gauge>()
  for make in Make.all {
    for _ in 0..make.count {
      var gauge = install(make, gauges.size + 1, edit rng)
      age(edit gauge, make, today, edit rng) catch _ { panic("a sample check was refused") }
      gauges.push(gauge)
    }
  }

  var reviewed = review_some(gauges, today) catch _ { panic("a sample decision was refused") }
  replace_two(edit reviewed, today) catch _ { panic("a sample replacement was refused") }
  reviewed
}

fn install(make: Make, number: Int, edit rng: Rng) -> Gauge {
  (letters, measured) = purpose(make)
  system = rng.below(systems.size)
  train = pick(trains, edit rng)
  service = "Train {train} {pick(places, edit rng)} {measured}"
  description = Description { service, system: systems[system], model: make.model }
  tag = "{letters}-{system + 1}{number.zero_pad(3)}"
  Gauge(tag, description, make.limit, make.pattern, make.months, is_sample: true)
}

// Gives a gauge some years of checks. One gauge in twenty is much worse than its make. One that's
// found out at its third check is replaced by another of the same make.
fn age(edit gauge: Gauge, make: Make, today: Date, edit rng: Rng) {
  limit = F64(make.limit)
  severity = if rng.chance(0.05) { 2.6 } else { 0.55 + 0.7 * rng.float() }
  direction = if rng.chance(0.65) { 1.0 } else { -1.0 }
  daily_drift = direction * severity * make.wear * limit / 365.0
  zero_share = rng.float()

  var errors = List.filled(make.pattern.count, 0.0)
  for day in visit_days(make.months, today, edit rng) {
    days = if gauge.last_checked() is some(last) { time.days_between(last, day) } else { 200 }
    moved = daily_drift * F64(days) * (1.0 + 0.25 * rng.normal())
    for point in 0..errors.size {
      share = zero_share + (1.0 - zero_share) * height(make.pattern, point)
      errors[point] += moved * share + 0.025 * limit * rng.normal()
    }

    var check = visit(day, errors, limit, edit rng)
    if gauge.history.checks.size == 2 and check.was_found_out(make.limit) {
      check.new_model = make.model
    }

    errors = check.readings.map(reading => F64(reading.left))
    gauge.log(check, today)
  }
}

// How far up the scale a test point is, from 0 to 1.
fn height(pattern: Pattern, point: Size) -> F64 {
  along = F64(point) / F64(pattern.count - 1)
  if pattern == :round_trip { 1.0 - (2.0 * along - 1.0).abs() } else { along }
}

fn visit_days(months: Months, today: Date, edit rng: Rng) -> List<Date> {
  interval = months * 365 / 12
  count = if rng.chance(0.15) { 1 + rng.below(3) } else { 5 + rng.below(3) }
  var ago = 3 + rng.below(interval * 102 / 100), days = List<Date>()
  for _ in 0..count {
    days.push(today.plus_days(-ago) else break)
    ago += interval - 25 + rng.below(45)
  }

  days.reversed()
}

// The technician adjusts a gauge once it has used two fifths of its tolerance.
fn visit(day: Date, errors: [F64], limit: F64, edit rng: Rng) -> Check {
  is_adjusted = errors.any(error => error.abs() > 0.4 * limit)
  var readings = List<Reading>()
  for error in errors {
    left = if is_adjusted { 0.04 * limit * rng.normal() } else { error }
    readings.push(Reading { found: rounded(error), left: rounded(left) })
  }

  is_out = errors.any(error => F64(rounded(error)).abs() > limit)
  note = if is_out { "Condition report raised." } else { "" }
  Check { day, readings, technician: pick(technicians, edit rng), note }
}

// Decides a few proposals, each on the day of its gauge's latest check, so that there are decisions
// to look at.
fn review_some(gauges: [Gauge], today: Date) -> List<Gauge> {
  var reviewed = List<Gauge>(), seen = 0
  for outlook in fleet.survey(gauges, today).outlooks {
    var gauge = outlook.gauge
    rate = outlook.model.rate_for_advice()
    if gauge.last_checked() is some(day)
        and advice.advise(gauge, rate, day).proposed() is some(months) {
      seen += 1
      if seen % 5 == 0 {
        reason = "The record supports it."
        gauge.approve(months, Signature { name: "E. Marsh", day, reason }, rate)
      } else if seen % 13 == 0 {
        reason = "To be replaced at the next outage."
        gauge.decline(months, Signature { name: "K. Adeyemi", day, reason }, rate)
      }
    }

    reviewed.push(gauge)
  }

  reviewed
}

// Yesterday two Bourdon gauges gave way to sealed ones. One had earned a longer interval, and the
// other was past reading.
fn replace_two(edit gauges: List<Gauge>, today: Date) {
  day = today.plus_days(-1) else return
  if gauges.find_where(it => is_bourdon(it) and it.months() > it.first_months) is some(place) {
    gauges[place].log(replacement(gauges[place], day, some(0.1), "Cracked window."), today)
  }

  if gauges.find_where(it => is_bourdon(it) and it.decisions.is_empty()) is some(place) {
    gauges[place].log(replacement(gauges[place], day, none, "Pointer had come off."), today)
  }
}

fn is_bourdon(gauge: Gauge) -> Bool { gauge.model() == Make.bourdon.model }

fn replacement(gauge: Gauge, day: Date, found: Deviation?, note: Str) -> Check {
  readings = List.filled(gauge.history.pattern.count, Reading { found, left: 0.02 })
  Check { day, readings, technician: technicians[0], note, new_model: Make.sealed.model }
}

fn rounded(error: F64) -> Deviation {
  Percent.units((error * 100.0).round().to_int_clamped(-10_000, 10_000))
}

fn pick(choices: [Text], edit rng: Rng) -> Text { choices[rng.below(choices.size)] }
