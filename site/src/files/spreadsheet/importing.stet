// Works out what importing a CSV file would do to the log.
import csv { Reader }
import time { Date }
import unicode
import ../../rules/check { Check }
import ../../rules/description { Description, read_tag }
import ../../rules/gauge { Gauge }
import ../../rules/keeping { only_adds_checks }
import ./columns { UnknownColumns }
import ./rows { BadRow, cell, percent, read_check, read_gauge, undescribed }
import ./separator

// What importing a file would do. If it has any `problems`, nothing is `changed`.
pub data Import {
  changed: Map<Text, Gauge> = Map(),
  new_gauges: Int = 0,
  new_checks: Int = 0,
  repeats: Int = 0,
  problems: List<Text> = [],
  ignored_columns: List<Text> = [],
}

// A row that the log hasn't had, and the model that it gives, if any.
data Visit { line: Size, tag: Text, day: Date, model: Text }

// Rows come in any order, so their models can only be judged once all of them have been read.
data Notes {
  visits: List<Visit> = [],
  bad_lines: List<(Size, Text)> = [],
  // A replacement of each of these gauges was refused, so there's no telling what its units are.
  unsure_tags: Set<Text> = Set(),
  unknown_columns: UnknownColumns = UnknownColumns([]),
}

// The refused columns are one problem, which comes first, since a preview shows only so many.
fn Notes.problems(self) -> List<Text> {
  lines = @bad_lines.sorted_by(bad => bad.0).map(((line, message)) => "Line {line}: {message}")
  if @unknown_columns.problem() is some(first) { [first] + lines } else { lines }
}

// An import adds gauges and checks, and leaves all else as it is.
spec fn only_adds(plan: Import, known: Map<Text, Gauge>, unreadable: [Text]) -> Bool {
  every tag, gauge in plan.changed {
    only_adds_checks(known.get(tag), gauge) and not unreadable.has(tag)
  }
}

// `unreadable` has the tags of the gauges that are saved, but are missing from `known`.
pub fn read(text: Str, known: Map<Text, Gauge>, today: Date, unreadable: [Text] = []) -> Import {
  claim only_adds(result, known, unreadable)
  claim result.problems.is_empty() or result.changed.is_empty()

  var plan = Import {}, notes = Notes {}
  plan.add_rows(text, known, unreadable, today, edit notes) catch error {
    problems = notes.problems() + ["This isn't CSV: {error}"]
    return Import { problems, ignored_columns: notes.unknown_columns.ignored() }
  }

  plan.name_first_units(notes.visits, known, unreadable)
  for visit in notes.visits {
    if notes.unsure_tags.has(visit.tag) { continue }
    gauge = plan.changed.get(visit.tag) else panic("a new row was logged")
    if model_problem(visit, gauge) is some(message) { notes.bad_lines.push((visit.line, message)) }
  }

  (problems, ignored_columns) = (notes.problems(), notes.unknown_columns.ignored())
  if not problems.is_empty() { return Import { problems, ignored_columns } }
  Import { ..plan, ignored_columns }
}

// A new gauge's first unit takes its model from the earliest of its rows that gives one.
fn Import.name_first_units(
  edit self,
  visits: [Visit],
  known: Map<Text, Gauge>,
  unreadable: [Text],
) {
  proved require only_adds(self, known, unreadable)
  claim only_adds(self, known, unreadable)

  for visit in visits.sorted_by(it => it.day) {
    if not known.has(visit.tag)
        and edit @changed.get(visit.tag) is some(gauge)
        and gauge.model_before(visit.day).is_empty() {
      gauge.describe(Description { ..gauge.description, model: visit.model })
    }
  }
}

fn model_problem(visit: Visit, gauge: Gauge) -> Text? {
  in_place = gauge.model_before(visit.day)
  if in_place.is_empty() { return undescribed }
  if visit.model.is_empty() or is_same_model(visit.model, in_place) { return none }
  "{gauge.tag}'s model was {in_place} as this visit began, and not {visit.model}. "
    + "A replacement gives the new unit's model under new_model."
}

fn is_same_model(one: Str, other: Str) -> Bool { unicode.name_key(one) == unicode.name_key(other) }

fn Import.add_rows(
  edit self,
  text: Str,
  known: Map<Text, Gauge>,
  unreadable: [Text],
  today: Date,
  edit notes: Notes,
) {
  proved require only_adds(self, known, unreadable)
  claim only_adds(self, known, unreadable)

  var row = csv.named_reader(text, separator.of(text))
  notes.unknown_columns = UnknownColumns(row.names)
  row.rename_columns(columns.name_of)
  while row.next() {
    if row.row.all(it => it.is_blank()) { continue }
    notes.unknown_columns.look_at(row.row)
    @add_row(row, known, unreadable, today, edit notes) catch bad {
      notes.bad_lines.push((row.line, bad.message))
      if not cell(row, "new_model").is_empty() and read_tag(cell(row, "tag")) is some(tag) {
        notes.unsure_tags.add(tag)
      }
    }
  }
}

fn Import.add_row(
  edit self,
  row: Reader,
  known: Map<Text, Gauge>,
  unreadable: [Text],
  today: Date,
  edit notes: Notes,
) {
  proved require only_adds(self, known, unreadable)
  claim only_adds(self, known, unreadable)

  tag = read_tag(cell(row, "tag")) else fail BadRow { message: "It has no tag." }
  if unreadable.has(tag) {
    fail BadRow { message: "{tag} is saved here but can't be read, so nothing can be added to it." }
  }

  check = read_check(row)
  var gauge: Gauge =
    copy @changed.get(tag) else known.get(tag) else read_gauge(row, tag, check.readings.size)
  visit = Visit { line: row.line, tag, day: check.day, model: cell(row, "model") }
  if has_seen(gauge, check) {
    // If it only repeats an earlier line, its model still has to be right.
    if not (known.get(tag) is some(saved) and has_seen(saved, check)) { notes.visits.push(visit) }
    @repeats += 1
    return
  }

  refuse_conflicts(row, gauge, is_new: not known.has(tag))
  gauge.log(check, today) catch refusal { fail BadRow { message: "{refusal}" } }
  if not known.has(tag) and not @changed.has(tag) { @new_gauges += 1 }
  @new_checks += 1
  @changed[tag] = gauge
  notes.visits.push(visit)
}

// A check that was struck out counts too, or importing the same file again would bring it back.
fn has_seen(gauge: Gauge, check: Check) -> Bool {
  entered = gauge.history.checks + gauge.struck.map(struck => struck.check)
  entered.any(
    other => other.day == check.day
      and other.readings == check.readings
      and is_same_model(other.new_model else "", check.new_model else "")
  )
}

// The interval of a gauge that's already in the log is never read, since only an approval sets it.
fn refuse_conflicts(row: Reader, gauge: Gauge, is_new: Bool = false) {
  if gauge.is_sample {
    fail BadRow { message: "{gauge.tag} is a sample gauge. Remove the sample first." }
  }

  if not cell(row, "tolerance").is_empty() and percent(row, "tolerance") != gauge.tolerance {
    fail BadRow { message: "{gauge.tag} already has a tolerance of {gauge.tolerance}." }
  }

  months = cell(row, "months")
  if is_new and not months.is_empty() and months.to_int() != gauge.months() {
    fail BadRow { message: "An earlier line gives {gauge.tag} a different interval." }
  }
}
