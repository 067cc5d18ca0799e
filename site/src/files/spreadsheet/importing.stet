// Works out what importing a CSV file would do to the log.
import csv { Reader }
import time { Date }
import unicode
import ../../rules/check { Check, Tolerance }
import ../../rules/description { Description }
import ../../rules/gauge { Gauge }
import ../../rules/history { CheckRefusal, History }
import ../../rules/keeping { has_no_signatures, only_adds_checks }
import ./columns { UnknownColumns }
import ./rows { BadRow, Setup, filled, percent, read_check, read_setup, tag_of, undescribed }
import ./separator

// What importing a file would do. If it has any `problems`, nothing is `changed`.
pub data Import {
  changed: Map<Text, Gauge> = Map(),
  new_gauges: Int = 0,
  new_checks: Int = 0,
  repeats: Int = 0,
  problems: List<Text> = [],
  ignored_columns: List<Text> = [],
}

// `unreadable` has the tags of the gauges that are saved, but are missing from `known`.
pub fn read(text: Str, known: Map<Text, Gauge>, today: Date, unreadable: [Text] = []) -> Import {
  claim only_adds(result.changed, known, unreadable)
  claim result.problems.is_empty() or result.changed.is_empty()

  var planner = Planner { known, unreadable, today }, bad_ending = List<Text>()
  planner.add_file(text) catch error { bad_ending.push("This isn't CSV: {error}") }

  (problems, ignored_columns) = (planner.problems() + bad_ending, planner.columns.ignored())
  if not problems.is_empty() { return Import { problems, ignored_columns } }
  Import {
    new_gauges: planner.newcomers.size,
    new_checks: planner.new_checks,
    repeats: planner.repeats,
    ignored_columns,
    changed: planner.changed(),
  }
}

// An import adds gauges and checks, and leaves all else as it is.
spec fn only_adds(changed: Map<Text, Gauge>, known: Map<Text, Gauge>, unreadable: [Text]) -> Bool {
  every tag, gauge in changed {
    only_adds_checks(known.get(tag), gauge) and not unreadable.has(tag)
  }
}

// A row that the log hasn't had, and the model that it gives.
data Visit { line: Size, tag: Text, day: Date, model: Text? }

// A gauge that's new to the log. Any row of its first unit may be the one that gives the model, so
// it becomes a Gauge only when the whole file has been read.
data Newcomer { setup: Setup, history: History, first_model: Text? = none }

// The log that a file is read against, and what the rows so far have come to.
type Planner {
  known: read Map<Text, Gauge>,
  unreadable: [Text],
  today: Date,
  // The known gauges that have been given more checks.
  extended: Map<Text, Gauge> = Map(),
  newcomers: Map<Text, Newcomer> = Map(),
  new_checks: Int = 0,
  repeats: Int = 0,
  visits: List<Visit> = [],
  bad_lines: List<(Size, Text)> = [],
  // A replacement of each of these gauges was refused, so there's no telling what its units are.
  unsure_tags: Set<Text> = Set(),
  columns: UnknownColumns = UnknownColumns([]),
}
  claim only_adds(@extended, @known, @unreadable)
  claim every tag, _ in @newcomers { not @known.has(tag) and not @unreadable.has(tag) }
  claim every method {
    identical(@known, old @known) and @unreadable == old @unreadable
  }

// Fails at the first row that isn't CSV.
fn Planner.add_file(edit self, text: Str) {
  var row = csv.named_reader(text, separator.of(text))
  @columns = UnknownColumns(row.names)
  row.rename_columns(columns.name_of)
  while row.next() {
    if row.row.all(it => it.is_blank()) { continue }
    @columns.look_at(row.row)
    @add_row(row) catch bad {
      @bad_lines.push((row.line, bad.message))
      if filled(row, "new_model") is not none and tag_of(row) is some(tag) { @unsure_tags.add(tag) }
    }
  }

  // Rows come in any order, so their models can only be judged once all of them have been read.
  @find_first_models()
  @judge_models()
}

fn Planner.add_row(edit self, row: Reader) {
  tag = tag_of(row) else fail BadRow { message: "It has no tag." }
  if @unreadable.has(tag) {
    fail BadRow { message: "{tag} is saved here but can't be read, so nothing can be added to it." }
  }

  check = read_check(row)
  if @known.get(tag) is some(saved) and has_had(saved, check) {
    @repeats += 1
    return
  }

  if @repeats_a_line(tag, check) {
    @repeats += 1
  } else {
    @add_check(row, tag, check) catch CheckRefusal(refusal) { fail BadRow { message: "{refusal}" } }
    @new_checks += 1
  }

  // If it only repeats an earlier line, its model still has to be right.
  @visits.push(Visit { line: row.line, tag, day: check.day, model: filled(row, "model") })
}

// A check that was struck out counts too, or importing the same file again would bring it back.
fn has_had(gauge: Gauge, check: Check) -> Bool {
  gauge.history.checks.any(other => is_same_check(other, check))
    or gauge.struck.any(struck => is_same_check(struck.check, check))
}

fn Planner.repeats_a_line(self, tag: Str, check: Check) -> Bool {
  if @extended.get(tag) is some(gauge) { return has_had(gauge, check) }
  @newcomers.get(tag) is some(new) and new.history.checks.any(other => is_same_check(other, check))
}

fn is_same_check(one: Check, other: Check) -> Bool {
  one.day == other.day
    and one.readings == other.readings
    and is_same_model(one.new_model else "", other.new_model else "")
}

fn is_same_model(one: Str, other: Str) -> Bool { unicode.name_key(one) == unicode.name_key(other) }

fn Planner.add_check(edit self, row: Reader, tag: Str, check: Check) {
  proved require not @unreadable.has(tag)

  saved = @known.get(tag) else return @add_to_newcomer(row, tag, check)
  if saved.is_sample {
    fail BadRow { message: "{tag} is a sample gauge. Remove the sample first." }
  }

  // Its interval is never read from a file, since only an approval sets that.
  refuse_other_tolerance(row, tag, saved.tolerance)
  var gauge: Gauge = copy @extended.get(tag) else saved
  gauge.log(check, @today)
  @extended[tag] = gauge
}

fn Planner.add_to_newcomer(edit self, row: Reader, tag: Str, check: Check) {
  proved require not @known.has(tag) and not @unreadable.has(tag)

  if edit @newcomers.get(tag) is some(new) {
    refuse_other_tolerance(row, tag, new.setup.tolerance)
    if filled(row, "months") is some(months) and months.to_int() != new.setup.months {
      fail BadRow { message: "An earlier line gives {tag} a different interval." }
    }

    new.history.add(check, @today)
  } else {
    setup = read_setup(row, check.readings.size)
    var history = History(setup.pattern)
    history.add(check, @today)
    @newcomers[tag] = Newcomer { setup, history }
  }
}

fn refuse_other_tolerance(row: Reader, tag: Str, tolerance: Tolerance) {
  if filled(row, "tolerance") is not none and percent(row, "tolerance") != tolerance {
    fail BadRow { message: "{tag} already has a tolerance of {tolerance}." }
  }
}

// A new gauge's first unit takes its model from the earliest of its rows that gives one.
fn Planner.find_first_models(edit self) {
  for visit in @visits.sorted_by(it => it.day) {
    if edit @newcomers.get(visit.tag) is some(new)
        and new.first_model is none
        and new.history.model_fitted_before(visit.day) is none {
      new.first_model = visit.model
    }
  }
}

fn Planner.judge_models(edit self) {
  for visit in @visits {
    if not @unsure_tags.has(visit.tag)
        and model_problem(visit, @model_in_place(visit)) is some(message) {
      @bad_lines.push((visit.line, message))
    }
  }
}

// It's none for a new gauge's first unit, if no row gives that a model.
fn Planner.model_in_place(self, visit: Visit) -> Text? {
  if @extended.get(visit.tag) is some(gauge) { return gauge.model_before(visit.day) }
  new = @newcomers.get(visit.tag) else panic("a new row was logged")
  new.history.model_fitted_before(visit.day) else try new.first_model
}

fn model_problem(visit: Visit, model_in_place: Text?) -> Text? {
  in_place = model_in_place else return undescribed
  given = try visit.model
  if is_same_model(given, in_place) { return none }
  "{visit.tag}'s model was {in_place} as this visit began, and not {given}. "
    + "A replacement gives the new unit's model under new_model."
}

// The columns' problem comes first, since a preview shows only so many.
fn Planner.problems(self) -> List<Text> {
  lines = @bad_lines.sorted_by(bad => bad.0).map(((line, message)) => "Line {line}: {message}")
  if @columns.problem() is some(first) { [first] + lines } else { lines }
}

// Call this only if there are no problems.
fn Planner.changed(take self) -> Map<Text, Gauge> {
  claim only_adds(result, @known, @unreadable)

  var changed = @extended
  for tag, new in @newcomers { changed[tag] = new.gauge(tag, @today) }
  changed
}

fn Newcomer.gauge(self, tag: Str, today: Date) -> Gauge {
  claim has_no_signatures(result)

  model = @first_model else panic("a gauge with no model is a problem")
  description = Description { service: @setup.service, system: @setup.system, model }
  var gauge = Gauge(tag, description, @setup.tolerance, @setup.pattern, @setup.months)
  for check in @history.checks {
    gauge.log(check, today) catch _ { panic("its history took these checks") }
  }

  gauge
}
