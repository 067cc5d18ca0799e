// The log as CSV, with a row for each check.
import csv { Reader }
import time { Date }
import unicode
import ../rules/check { Check, Deviation, Percent, Reading, Tolerance }
import ../rules/gauge { Description, Gauge, Months, read_tag }
import ../rules/history { Pattern }
import ../rules/keeping { only_adds_checks }

const most_points = Pattern.round_trip.count

fn header() -> List<Text> {
  names: List<Text> = [
    "tag", "service", "system", "model", "tolerance", "months", "date", "technician", "note",
  ]
  names
    + List.filled_by(most_points, i => "found_{i + 1}")
    + List.filled_by(most_points, i => "left_{i + 1}")
}

// The sample is left out, since its rows would import as real gauges.
pub fn write(gauges: [Gauge]) -> Text {
  var out = csv.Writer.for_people(',')
  out.write_row(header())
  for gauge in gauges {
    if gauge.is_sample { continue }
    for check in gauge.history.checks { out.write_row(cells(gauge, check)) }
  }

  // Excel needs this mark to read the file as UTF-8.
  "\u{feff}{out.take_text()}"
}

fn cells(gauge: Gauge, check: Check) -> List<Text> {
  about = gauge.description
  first: List<Text> = [
    gauge.tag,
    about.service,
    about.system,
    about.model,
    "{gauge.tolerance}",
    "{gauge.months()}",
    "{check.day}",
    check.technician,
    check.note,
  ]
  blanks = List.filled<Text>(most_points - check.readings.size, "")
  found = check.readings.map(reading => if reading.found is some(error) { "{error}" } else { "" })
  left = check.readings.map(reading => "{reading.left}")
  first + found + blanks + left + blanks
}

// What importing a file would do. If it has any `problems`, nothing is `changed`.
pub data Import {
  changed: Map<Text, Gauge> = Map(),
  new_gauges: Int = 0,
  new_checks: Int = 0,
  repeats: Int = 0,
  problems: List<Text> = [],
}

data BadRow { message: Text }

// An import adds gauges and checks, and leaves all else as it is.
spec fn only_adds(plan: Import, known: Map<Text, Gauge>, unreadable: [Text]) -> Bool {
  every tag, gauge in plan.changed {
    only_adds_checks(known.get(tag), gauge) and not unreadable.has(tag)
  }
}

// `unreadable` has the tags of the gauges that are saved, but are missing from `known`.
pub fn read(text: Str, known: Map<Text, Gauge>, today: Date, unreadable: [Text] = []) -> Import {
  claim only_adds(result, known, unreadable)
  claim result.problems.is_empty() or result.changed.is_empty()

  var plan = Import {}
  plan.add_rows(text, known, unreadable, today) catch error {
    plan.problems.push("This isn't CSV: {error}")
  }

  if plan.problems.is_empty() { plan } else { Import { problems: plan.problems } }
}

fn Import.add_rows(edit self, text: Str, known: Map<Text, Gauge>, unreadable: [Text], today: Date) {
  proved require only_adds(self, known, unreadable)
  claim only_adds(self, known, unreadable)

  var row = csv.named_reader(text, csv.guess_separator(text))
  row.rename_columns(name => name.trim().lower_ascii())
  while row.next() {
    if row.row.all(it => it.is_blank()) { continue }
    @add_row(row, known, unreadable, today) catch bad {
      @problems.push("Line {row.line}: {bad.message}")
    }
  }
}

fn Import.add_row(
  edit self,
  row: Reader,
  known: Map<Text, Gauge>,
  unreadable: [Text],
  today: Date,
) {
  proved require only_adds(self, known, unreadable)
  claim only_adds(self, known, unreadable)

  tag = read_tag(cell(row, "tag")) else fail BadRow { message: "It has no tag." }
  if unreadable.has(tag) {
    fail BadRow { message: "{tag} is saved here but can't be read, so nothing can be added to it." }
  }

  check = read_check(row)
  var gauge: Gauge =
    copy @changed.get(tag) else known.get(tag) else read_gauge(row, tag, check.readings.size)
  if has_seen(gauge, check) {
    @repeats += 1
    return
  }

  refuse_conflicts(row, gauge, is_new: not known.has(tag))
  gauge.log(check, today) catch refusal { fail BadRow { message: "{refusal}" } }
  if not known.has(tag) and not @changed.has(tag) { @new_gauges += 1 }
  @new_checks += 1
  @changed[tag] = gauge
}

// A check that was struck out counts too, or importing the same file again would bring it back.
fn has_seen(gauge: Gauge, check: Check) -> Bool {
  entered = gauge.history.checks + gauge.struck.map(struck => struck.check)
  entered.any(other => other.day == check.day and other.readings == check.readings)
}

// The interval of a gauge that's already in the log is never read, since only an approval sets it.
fn refuse_conflicts(row: Reader, gauge: Gauge, is_new: Bool = false) {
  if gauge.is_sample {
    fail BadRow { message: "{gauge.tag} is a sample gauge. Remove the sample first." }
  }

  if not cell(row, "tolerance").is_empty() and percent(row, "tolerance") != gauge.tolerance {
    fail BadRow { message: "{gauge.tag} already has a tolerance of {gauge.tolerance}." }
  }

  months = cell(row, "months")
  if is_new and not months.is_empty() and months.to_int() != gauge.months() {
    fail BadRow { message: "An earlier line gives {gauge.tag} a different interval." }
  }
}

fn read_gauge(row: Reader, tag: Str, points: Size) -> Gauge {
  typed = Description {
    service: cell(row, "service"),
    system: cell(row, "system"),
    model: cell(row, "model"),
  }

  description = typed.tidied()
    else fail BadRow { message: "A new gauge needs a system and a model." }
  tolerance = Tolerance.of(percent(row, "tolerance"))
    else fail BadRow { message: "tolerance must be above 0, and at most 100." }
  months = Months.of(cell(row, "months").to_int() else 0)
    else fail BadRow { message: "months must be a whole number from 1 to 120." }
  pattern = Pattern.all.first_where(it => it.count == points)
    else fail BadRow { message: "A gauge has 3, 5 or 9 test points." }
  Gauge(tag, description, tolerance, pattern, months)
}

fn read_check(row: Reader) -> Check {
  day = Date.parse(cell(row, "date")) else fail BadRow { message: "date must be like 2026-03-31." }
  var count = 0
  for n in 1..=row.names.size {
    if not (cell(row, "found_{n}") + cell(row, "left_{n}")).is_empty() { count = n }
  }

  var readings = List<Reading>()
  for n in 1..=count {
    readings.push(Reading { found: deviation(row, "found_{n}"), left: deviation(row, "left_{n}") })
  }

  Check { day, readings, technician: cell(row, "technician"), note: cell(row, "note") }
}

fn deviation(row: Reader, name: Str) -> Deviation {
  Deviation.of(percent(row, name)) else fail BadRow { message: "{name} must be from -100 to 100." }
}

fn percent(row: Reader, name: Str) -> Percent {
  Percent.read(cell(row, name).replace(",", "."))
    else fail BadRow { message: "{name} must be a number with at most two decimals." }
}

fn cell(row: Reader, name: Str) -> Text {
  unicode.trim(csv.unescape_formula(row.get(name) else ""))
}
