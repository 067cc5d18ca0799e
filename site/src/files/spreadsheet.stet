// The log as CSV, with a row for each check.
import csv { Reader }
import time { Date }
import unicode
import ../rules/check { Check, Deviation, Percent, Reading, Tolerance }
import ../rules/description { Description, read_tag }
import ../rules/gauge { Gauge }
import ../rules/history { Pattern }
import ../rules/keeping { only_adds_checks }
import ../rules/record { Months }
import ../words

const most_points = Pattern.round_trip.count

fn header() -> List<Text> {
  names: List<Text> = [
    "tag", "service", "system", "model", "tolerance", "months", "date", "technician", "note",
  ]
  names
    + List.filled_by(most_points, i => "found_{i + 1}")
    + List.filled_by(most_points, i => "left_{i + 1}")
    + ["new_model"]
}

// The sample is left out, since its rows would import as real gauges.
pub fn write(gauges: [Gauge]) -> Text {
  var out = csv.Writer.for_people(',')
  out.write_row(header())
  for gauge in gauges {
    if gauge.is_sample { continue }
    for check in gauge.history.checks { out.write_row(cells(gauge, check)) }
  }

  // Excel needs this mark to read the file as UTF-8.
  "\u{feff}{out.take_text()}"
}

fn cells(gauge: Gauge, check: Check) -> List<Text> {
  about = gauge.description
  first: List<Text> = [
    gauge.tag,
    about.service,
    about.system,
    gauge.model_before(check.day),
    "{gauge.tolerance}",
    "{gauge.months()}",
    "{check.day}",
    check.technician,
    check.note,
  ]
  blanks = List.filled<Text>(most_points - check.readings.size, "")
  found = check.readings.map(reading => if reading.found is some(error) { "{error}" } else { "" })
  left = check.readings.map(reading => "{reading.left}")
  first + found + blanks + left + blanks + [check.new_model else ""]
}

// What importing a file would do. If it has any `problems`, nothing is `changed`.
pub data Import {
  changed: Map<Text, Gauge> = Map(),
  new_gauges: Int = 0,
  new_checks: Int = 0,
  repeats: Int = 0,
  problems: List<Text> = [],
  ignored_columns: List<Text> = [],
}

data BadRow { message: Text }

const undescribed = "A new gauge needs a system and a model."

// A row that the log hasn't had, and the model that it gives, if any.
data Visit { line: Size, tag: Text, day: Date, model: Text }

// A column that an export doesn't have, with its heading as it was typed.
data UnknownColumn { place: Size, heading: Text, is_filled: Bool = false }

fn column_key(heading: Str) -> Text { unicode.trim(heading).lower_ascii() }

fn unknown_columns(headings: [Text]) -> List<UnknownColumn> {
  names = header()
  List
    .filled_by(headings.size, place => UnknownColumn { place, heading: headings[place] })
    .filter(column => not names.has(column_key(column.heading)))
}

// To ignore such a column could lose a failure or a replacement.
fn UnknownColumn.may_matter(self) -> Bool {
  ["found", "left", "new"].any(start => column_key(@heading).starts_with(start))
}

fn UnknownColumn.name(self) -> Text {
  if @heading.is_blank() { "{@place + 1} (no heading)" } else { "\"{unicode.trim(@heading)}\"" }
}

// Rows come in any order, so their models can only be judged once all of them have been read.
data Notes {
  visits: List<Visit> = [],
  bad_lines: List<(Size, Text)> = [],
  // A replacement of each of these gauges was refused, so there's no telling what its units are.
  unsure_tags: Set<Text> = Set(),
  unknown_columns: List<UnknownColumn> = [],
}

fn Notes.ignored_columns(self) -> List<Text> {
  @unknown_columns.filter(it => it.is_filled and not it.may_matter()).map(it => it.name())
}

// The refused columns are one problem, which comes first, since a preview shows only so many.
fn Notes.problems(self) -> List<Text> {
  lines = @bad_lines.sorted_by(bad => bad.0).map(((line, message)) => "Line {line}: {message}")
  refused = @unknown_columns.filter(it => it.is_filled and it.may_matter()).map(it => it.name())
  if refused.is_empty() { return lines }

  known = "found_1 to found_{most_points}, left_1 to left_{most_points} and new_model"
  ["{words.columns(refused)} can't be read. Use {known}."] + lines
}

// An import adds gauges and checks, and leaves all else as it is.
spec fn only_adds(plan: Import, known: Map<Text, Gauge>, unreadable: [Text]) -> Bool {
  every tag, gauge in plan.changed {
    only_adds_checks(known.get(tag), gauge) and not unreadable.has(tag)
  }
}

// `unreadable` has the tags of the gauges that are saved, but are missing from `known`.
pub fn read(text: Str, known: Map<Text, Gauge>, today: Date, unreadable: [Text] = []) -> Import {
  claim only_adds(result, known, unreadable)
  claim result.problems.is_empty() or result.changed.is_empty()

  var plan = Import {}, notes = Notes {}
  plan.add_rows(text, known, unreadable, today, edit notes) catch error {
    problems = notes.problems() + ["This isn't CSV: {error}"]
    return Import { problems, ignored_columns: notes.ignored_columns() }
  }

  plan.name_first_units(notes.visits, known, unreadable)
  for visit in notes.visits {
    if notes.unsure_tags.has(visit.tag) { continue }
    gauge = plan.changed.get(visit.tag) else panic("a new row was logged")
    if model_problem(visit, gauge) is some(message) { notes.bad_lines.push((visit.line, message)) }
  }

  (problems, ignored_columns) = (notes.problems(), notes.ignored_columns())
  if not problems.is_empty() { return Import { problems, ignored_columns } }
  Import { ..plan, ignored_columns }
}

// A new gauge's first unit takes its model from the earliest of its rows that gives one.
fn Import.name_first_units(
  edit self,
  visits: [Visit],
  known: Map<Text, Gauge>,
  unreadable: [Text],
) {
  proved require only_adds(self, known, unreadable)
  claim only_adds(self, known, unreadable)

  for visit in visits.sorted_by(it => it.day) {
    if not known.has(visit.tag)
        and edit @changed.get(visit.tag) is some(gauge)
        and gauge.model_before(visit.day).is_empty() {
      gauge.describe(Description { ..gauge.description, model: visit.model })
    }
  }
}

fn model_problem(visit: Visit, gauge: Gauge) -> Text? {
  in_place = gauge.model_before(visit.day)
  if in_place.is_empty() { return undescribed }
  if visit.model.is_empty() or is_same_model(visit.model, in_place) { return none }
  "{gauge.tag}'s model was {in_place} as this visit began, and not {visit.model}. "
    + "A replacement gives the new unit's model under new_model."
}

fn is_same_model(one: Str, other: Str) -> Bool { unicode.name_key(one) == unicode.name_key(other) }

const separators: List<csv.Separator> = [',', ';', '\t', '|']

// Only the header can be trusted to show the separator, since a note may be full of any of them.
fn separator_of(text: Str) -> csv.Separator {
  best =
    separators.filter(it => known_headings(text, it) > 0).max_by(it => known_headings(text, it))
  best else csv.guess_separator(text)
}

fn known_headings(text: Str, separator: csv.Separator) -> Size {
  var first = csv.reader(text, separator)
  _ = first.next() catch _ { return 0 }
  first.row.size - unknown_columns(first.row).size
}

fn Import.add_rows(
  edit self,
  text: Str,
  known: Map<Text, Gauge>,
  unreadable: [Text],
  today: Date,
  edit notes: Notes,
) {
  proved require only_adds(self, known, unreadable)
  claim only_adds(self, known, unreadable)

  var row = csv.named_reader(text, separator_of(text))
  notes.unknown_columns = unknown_columns(row.names)
  row.rename_columns(column_key)
  while row.next() {
    if row.row.all(it => it.is_blank()) { continue }
    for edit column in notes.unknown_columns {
      if not row.row[column.place].is_blank() { column.is_filled = true }
    }

    @add_row(row, known, unreadable, today, edit notes) catch bad {
      notes.bad_lines.push((row.line, bad.message))
      if not cell(row, "new_model").is_empty() and read_tag(cell(row, "tag")) is some(tag) {
        notes.unsure_tags.add(tag)
      }
    }
  }
}

fn Import.add_row(
  edit self,
  row: Reader,
  known: Map<Text, Gauge>,
  unreadable: [Text],
  today: Date,
  edit notes: Notes,
) {
  proved require only_adds(self, known, unreadable)
  claim only_adds(self, known, unreadable)

  tag = read_tag(cell(row, "tag")) else fail BadRow { message: "It has no tag." }
  if unreadable.has(tag) {
    fail BadRow { message: "{tag} is saved here but can't be read, so nothing can be added to it." }
  }

  check = read_check(row)
  var gauge: Gauge =
    copy @changed.get(tag) else known.get(tag) else read_gauge(row, tag, check.readings.size)
  visit = Visit { line: row.line, tag, day: check.day, model: cell(row, "model") }
  if has_seen(gauge, check) {
    // If it only repeats an earlier line, its model still has to be right.
    if not (known.get(tag) is some(saved) and has_seen(saved, check)) { notes.visits.push(visit) }
    @repeats += 1
    return
  }

  refuse_conflicts(row, gauge, is_new: not known.has(tag))
  gauge.log(check, today) catch refusal { fail BadRow { message: "{refusal}" } }
  if not known.has(tag) and not @changed.has(tag) { @new_gauges += 1 }
  @new_checks += 1
  @changed[tag] = gauge
  notes.visits.push(visit)
}

// A check that was struck out counts too, or importing the same file again would bring it back.
fn has_seen(gauge: Gauge, check: Check) -> Bool {
  entered = gauge.history.checks + gauge.struck.map(struck => struck.check)
  entered.any(
    other => other.day == check.day
      and other.readings == check.readings
      and is_same_model(other.new_model else "", check.new_model else "")
  )
}

// The interval of a gauge that's already in the log is never read, since only an approval sets it.
fn refuse_conflicts(row: Reader, gauge: Gauge, is_new: Bool = false) {
  if gauge.is_sample {
    fail BadRow { message: "{gauge.tag} is a sample gauge. Remove the sample first." }
  }

  if not cell(row, "tolerance").is_empty() and percent(row, "tolerance") != gauge.tolerance {
    fail BadRow { message: "{gauge.tag} already has a tolerance of {gauge.tolerance}." }
  }

  months = cell(row, "months")
  if is_new and not months.is_empty() and months.to_int() != gauge.months() {
    fail BadRow { message: "An earlier line gives {gauge.tag} a different interval." }
  }
}

// Its model is left blank for `name_first_units`, since this row may be of a later unit.
fn read_gauge(row: Reader, tag: Str, points: Size) -> Gauge {
  description = Description {
    service: cell(row, "service"),
    system: cell(row, "system"),
    model: "",
  }

  if description.system.is_empty() { fail BadRow { message: undescribed } }
  tolerance = Tolerance.of(percent(row, "tolerance"))
    else fail BadRow { message: "tolerance must be above 0, and at most 100." }
  months = Months.of(cell(row, "months").to_int() else 0)
    else fail BadRow { message: "months must be a whole number from 1 to 120." }
  pattern = Pattern.all.first_where(it => it.count == points)
    else fail BadRow { message: "A gauge has 3, 5 or 9 test points." }
  Gauge(tag, description, tolerance, pattern, months)
}

fn read_check(row: Reader) -> Check {
  day = Date.parse(cell(row, "date")) else fail BadRow { message: "date must be like 2026-03-31." }
  var count = 0, has_found = false
  for n in 1..=most_points {
    is_found = not cell(row, "found_{n}").is_empty()
    if is_found { has_found = true }
    if is_found or not cell(row, "left_{n}").is_empty() { count = n }
  }

  model = cell(row, "new_model")
  new_model: Text? = if model.is_empty() { none } else { model }
  is_unread = new_model is not none and not has_found
  var readings = List<Reading>()
  for n in 1..=count {
    found: Deviation? = if is_unread { none } else { deviation(row, "found_{n}") }
    readings.push(Reading { found, left: deviation(row, "left_{n}") })
  }

  Check { day, readings, technician: cell(row, "technician"), note: cell(row, "note"), new_model }
}

fn deviation(row: Reader, name: Str) -> Deviation {
  Deviation.of(percent(row, name)) else fail BadRow { message: "{name} must be from -100 to 100." }
}

fn percent(row: Reader, name: Str) -> Percent {
  Percent.read(cell(row, name).replace(",", "."))
    else fail BadRow { message: "{name} must be a number with at most two decimals." }
}

fn cell(row: Reader, name: Str) -> Text {
  unicode.trim(csv.unescape_formula(row.get(name) else ""))
}
