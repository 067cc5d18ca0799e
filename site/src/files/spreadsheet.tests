// Exports and imports whole files.
import csv
import json
import ../rules/check { Check }
import ../rules/description { Description }
import ../rules/examples {
  burst_then, check_on, gauge_of, left_out_then_unread, replacing, revised, signed, today, unread,
  yearly, zeroed,
}
import ../rules/gauge { Gauge }
import ../sample
import ./spreadsheet/exporting { write }
import ./spreadsheet/importing { Import, read }

const heading =
  "Tag,system,model,tolerance,months,date,found_1,found_2,found_3,left_1,left_2,left_3\n"

fn log_of(gauge: Gauge) -> Map<Text, Gauge> { Map.of([gauge], it => (it.tag, it)) }

test "a whole plant's checks read back as they were written" {
  as_real = json.encode(sample.plant(today)).replace(`"is_sample":true`, `"is_sample":false`)
  gauges = json.decode<List<Gauge>>(as_real)
  plan = read(write(gauges), Map(), today)
  expect plan.problems.is_empty() and plan.new_gauges == gauges.size
  expect plan.changed.values().map(it => it.history) == gauges.map(it => it.history)
}

test "a note reads back whole, and can't run as a formula" {
  check = Check { ..check_on("2026-01-01", [-1, 0, 1], [0, 0, 0]), note: "=1+1, \"bent\"\npointer" }
  text = write([gauge_of([check])])
  expect text.contains("'=1+1")
  expect read(text, Map(), today).changed == log_of(gauge_of([check]))
}

test "an import adds checks to a gauge, and leaves its interval alone" {
  plan = read(
    "{heading}pi-1,,,,48,2027-01-01,0,0,+.5,0,0,0\n,,,,,,,,,,,",
    log_of(gauge_of(yearly([0]))),
    today,
  )
  expect (plan.new_gauges, plan.new_checks) == (0, 1)
  expect plan.changed.values().map(it => (it.months(), it.history.checks.size)) == [(12, 2)]
}

test "importing a file again adds nothing, not even a check that has since been struck out" {
  checks = yearly([0, 0.1])
  var gauge = gauge_of(checks)
  text = write([gauge])
  gauge.strike(checks[1], signed("Bo"))
  expect read(text, log_of(gauge), today) == Import { repeats: 2 }
}

test "semicolons and decimal commas are read" {
  text = heading.replace(",", ";") + "A;S;M;0,5;12;2026-01-01;0;0;-0,25;0;0;0"
  expect read(text, Map(), today).changed.values()[0].history.checks[0].readings[2].found == -0.25
}

test "every bad line is named, and then nothing is imported" {
  lines = """
    A,S,M,1,12,2026-01-01,0,0,0,0,0,0
    A,S,M,1,12,2026-01-01,0,0,1,0,0,0
    A,S,M,2,12,2026-02-01,0,0,0,0,0,0
    A,S,M,1,18,2026-02-01,0,0,0,0,0,0
    A,S,M,1,12,2028-01-01,0,0,0,0,0,0
    A,S,M,1,12,1/2/2026,0,0,0,0,0,0
    A,S,M,1,12,2026-03-01,0,0,0,0,,0
    B,S,M,1,12,2026-01-01,0,0,,0,0,
    B,S,M,1,0,2026-01-01,0,0,0,0,0,0
    """

  expect read(heading + lines, Map(), today) == Import {
    problems: [
      "Line 3: This gauge already has a check on that day. Correct that one instead.",
      "Line 4: A already has a tolerance of 1.00.",
      "Line 5: An earlier line gives A a different interval.",
      "Line 6: A check can't be dated after today.",
      "Line 7: date must be like 2026-03-31.",
      "Line 8: left_2 must be a number with at most two decimals.",
      "Line 9: A gauge has 3, 5 or 9 test points.",
      "Line 10: months must be a whole number from 1 to 120.",
    ],
  }
}

test "the bad lines before one that isn't CSV are still named, and come first" {
  text = """
    tag,system,model,tolerance,months,date,found_1,found_2,found_3,left_1,left_2,left_3,new_model
    ,S,Acme,1,12,2026-06-01,0,0,0,0,0,0,
    B,S,Acme,0,12,2026-06-01,0,0,0,0,0,0,
    C,S,Acme,1,12,2026-06-01,0,0,101,0,0,0,
    D,S,Acme,1,12,2026-06-01,0,0,"0,0,0,0,
    """

  expect read(text, Map(), today) == Import {
    problems: [
      "Line 2: It has no tag.",
      "Line 3: tolerance must be above 0, and at most 100.",
      "Line 4: found_3 must be from -100 to 100.",
      "This isn't CSV: a quote isn't closed, on line 5",
    ],
  }
}

test "any text is read without a panic" (text: Text) {
  expect read(heading + text, Map(), today).new_checks == 0
  expect read(text, Map(), today).new_checks == 0
}

test "real checks aren't added to a sample gauge, where they'd be removed with it" {
  made_up = sample.plant(today)[0]
  plan = read("{heading}{made_up.tag},,,,,2027-03-01,0,0,0,0,0,0", log_of(made_up), today)
  expect plan.problems == ["Line 2: {made_up.tag} is a sample gauge. Remove the sample first."]
}

test "an export imports as just the real gauges, wherever the made-up ones are" (
  are_samples: List<Bool>,
) {
  var gauges = List<Gauge>()
  for i, is_sample in are_samples {
    var gauge = Gauge("PI-{i}", gauge_of([]).description, 1, :three, 12, is_sample: is_sample)
    for check in yearly([0, 0.1]) { gauge.log(check, today) }
    gauges.push(gauge)
  }

  imported = read(write(gauges), Map(), today).changed.values()
  expect imported == gauges.filter(gauge => not gauge.is_sample)
}

// The header of an export, and then its rows.
fn burst_lines() -> List<Text> {
  write([gauge_of(burst_then("Bolt"))]).lines().map(line => "{line}")
}

test "an export gives the unit in place as each visit began, and the new model at a replacement" {
  cells = burst_lines().map(line => line.split(',').list().map(it => "{it}"))
  expect cells.map(row => row[3]) == ["model", "Acme", "Acme", "Bolt", "Bolt", "Bolt"]
  expect cells.map(row => row[row.size - 1]) == ["new_model", "", "Bolt", "", "", ""]
}

test "it imports as the same units, in either order and in any case, and only once" {
  log = log_of(gauge_of(burst_then("Bolt")))
  var lines = burst_lines()
  shouted = each(2..6)
  lines[shouted] = lines[shouted].replace("Bolt", "BOLT")
  if each(false, true) { lines[1..].reverse() }

  text = lines.join("\n")
  expect read(text, Map(), today).changed
    == if shouted == 2 { log_of(gauge_of(burst_then("BOLT"))) } else { log }
  expect read(text, log, today) == Import { repeats: 5 }
}

fn bad_lines(lines: [Text], log: Map<Text, Gauge> = Map()) -> List<Text> {
  plan = read(lines.join("\n"), log, today)
  expect plan == Import { problems: plan.problems }
  plan.problems.map(problem => "{problem.cut(':').0}")
}

test "a model that changes with no replacement is refused, and so is a replacement's lost mark" {
  var lines = burst_lines()
  lines[2] = lines[2].replace("Bolt", "")
  expect bad_lines(lines) == ["Line 4", "Line 5", "Line 6"]
  expect read(lines.join("\n"), Map(), today).problems[0]
    .starts_with("Line 4: PI-1's model was Acme as this visit began, and not Bolt.")
  expect bad_lines(lines, log: log_of(gauge_of(burst_then("Bolt")))) == ["Line 3"]

  lines[1..].reverse()
  expect bad_lines(lines) == ["Line 2", "Line 3", "Line 4"]
}

test "a row whose new_model isn't the logged check's is refused, unless it repeats a struck entry" {
  checks = burst_then("Bolt")
  var gauge = gauge_of(checks)
  mended = Check { ..checks[1], new_model: each(none, some("Crux")) }
  expect bad_lines(burst_lines(), log: log_of(gauge_of([checks[0], mended] + checks[2..])))
    == ["Line 3"]
  gauge.correct(checks[1], mended, signed("Bo"))
  expect read(burst_lines().join("\n"), log_of(gauge), today) == Import { repeats: 5 }
}

const swaps =
  "tag,system,model,tolerance,months,date,found_1,found_2,found_3,left_1,left_2,left_3,new_model"

test "a replacement that's incomplete or on a day that's taken is refused, as is a blank Found" {
  (row, problem) = each(
    ("2027-01-01,0,,0,0,0,0,Bolt", "found_2 must be a number"),
    ("2027-01-01,0,0,,0,0,0,Bolt", "found_3 must be a number"),
    ("2027-01-01,0,0,0,,,,Bolt", "left_1 must be a number"),
    ("2027-01-01,,,,,,,Bolt", "A check needs a reading"),
    ("2027-01-01,,,,0,0,0,", "found_1 must be a number"),
    ("2026-06-01,0,0,0,0,0,0,Bolt", "This gauge already has a check on that day"),
  )

  plan = read("{swaps}\nPI-1,,,,,{row}", log_of(gauge_of(yearly([0]))), today)
  expect plan.changed.is_empty() and plan.problems.size == 1
  expect plan.problems[0].starts_with("Line 2: {problem}")
}

test "a new row is compared with the units in the log, and with those later in the file" {
  log = log_of(gauge_of(left_out_then_unread()))
  rows: List<Text> = [
    swaps,
    "PI-1,,Crux,,,2027-01-01,0,0,0,0,0,0,",
    "PI-1,,Acme,,,2026-06-02,0,0,0,0,0,0,",
    "PI-1,,bolt,,,2026-12-01,,,,0,0,0,Crux",
  ]

  expect read(rows.join("\n"), log, today).changed.values().map(it => it.model()) == ["Crux"]
  expect bad_lines(rows[..3], log: log) == ["Line 2"]
  expect bad_lines(rows + [rows[1].replace("Crux", "Acme"), "PI-1,,,,,today,,,,,,,"], log: log)
    == ["Line 5", "Line 6"]

  // The rows of a unit whose replacement is refused aren't blamed too.
  expect bad_lines(rows[..3] + [rows[3].replace("0,0,0", "0,x,0")], log: log) == ["Line 4"]
}

test "a new gauge's first model can be on any row of that unit, but not on a later unit's" {
  rows: List<Text> = [
    swaps,
    "A,S,Bolt,1,12,2026-01-01,0,0,0,0,0,0,",
    "A,S,,1,12,2025-01-01,0,0,0,0,0,0,Bolt",
    "A,S,Acme,1,12,2024-01-01,0,0,0,0,0,0,",
    "A,S,,1,12,2023-01-01,0,0,0,0,0,0,",
  ]

  expect read(rows.join("\n"), Map(), today).changed.values()[0].description.model == "Acme"
  expect read(rows[..3].join("\n"), Map(), today).problems
    == ["Line 3: A new gauge needs a system and a model."]
}

type Kind = ordinary | by_acme | by_bolt | by_formula_unread

test "any gauge's export imports as that gauge, in any order" (visits: [(Kind, u8); 6]) {
  var checks = List<Check>()
  for i, (kind, _) in visits {
    day = "{2020 + i}-06-01"
    checks.push(match kind {
      :ordinary => zeroed(day, 0.1)
      :by_acme => replacing(zeroed(day, 2), "Acme")
      :by_bolt => replacing(zeroed(day, 0), "Bolt, 2\"")
      :by_formula_unread => unread(day, "=Crux")
    })
  }

  gauge = gauge_of(checks)
  text = write([gauge])
  lines = text.lines()
  shuffled = List.filled_by(6, i => i).sorted_by(i => visits[i].1).map(i => lines[i + 1])
  expect read("{lines[0]}\n{shuffled.join("\n")}", Map(), today).changed == log_of(gauge)
}

test "an export gives the present tolerance, and adds nothing whether it's from before or after" {
  original = gauge_of(yearly([0.6, 0.6, 0.6, 0.6]))
  gauge = revised(original, [2])
  expect write([gauge]).lines()[1..].map(line => "{line.split(',').list()[4]}")
    == ["2.00", "2.00", "2.00", "2.00"]
  expect read(write([each(original, gauge)]), log_of(gauge), today) == Import { repeats: 4 }
}

test "a new row gives the present tolerance or none, and has to meet that of its day too" {
  gauge = revised(gauge_of(yearly([0.6, 0.6, 0.6, 0.6])), [2])
  readings = "2027-01-01,0,0,1.5,0,0,0"
  expect read("{heading}PI-1,,,1.00,,{readings}", log_of(gauge), today)
    == Import { problems: ["Line 2: PI-1 already has a tolerance of 2.00."] }

  added =
    read("{heading}PI-1,,,{each("2.00", "")},,{readings}", log_of(gauge), today).changed.values()[0]
  expect (added.history.checks.size, added.found_out_count()) == (5, 1)
  expect added.tolerance == 2 and added.tolerance_changes == gauge.tolerance_changes
}

// Only the first three may be readings or a replacement, and the last two are the page's own.
const headings = ["found_0", "left", "New Model", "work order", "renewed", "", "Note", "technician"]

// A good file of two rows, with one more column at `place` that's blank but for one cell.
fn two_rows_with(place: Size, name: Str, row: Size, cell: Str) -> Text {
  var out = csv.Writer.for_programs(',')
  for i, line in [
    heading.trim(), "A,S,M,1,12,2025-01-01,0,0,0,0,0,0", "A,,,,,2026-01-01,0,0,0,0,0,0",
  ] {
    var cells = line.split(',').list().map(it => "{it}")
    cells.insert(place, if i == 0 { name } else if i == row { cell } else { "" })
    out.write_row(cells)
  }

  out.take_text()
}

test "no filled cell is dropped without a word, wherever it is and whatever its heading" (
  pick: u8,
  ending: Text,
  is_shouted: Bool,
  place: u8,
  is_in_last_row: Bool,
  cell: Text,
) {
  kind = pick % headings.size
  typed = "{headings[kind]}{if ending.is_empty() { "" } else { " ({ending})" }}"
  name = if is_shouted { " {typed.upper_ascii()}" } else { typed }
  row = if is_in_last_row { 2 } else { 1 }
  blank = read(two_rows_with(place % 13, name, row, ""), Map(), today)
  expect blank == Import { changed: blank.changed, new_gauges: 1, new_checks: 2 }

  filled = read(two_rows_with(place % 13, name, row, "x{cell}"), Map(), today)
  expect filled != blank
  expect filled.problems.any(problem => problem.contains(name.trim())) == (kind < 3)
  expect filled.new_checks == if kind < 3 { 0 } else { 2 }
  is_known = kind >= 6 and ending.is_empty()
  expect filled.ignored_columns.count(it => it.contains(name.trim()))
    == if kind < 3 or is_known { 0 } else { 1 }
}

test "unknown columns are named though the rows are bad, or have been had before" {
  log = log_of(gauge_of(yearly([0])))
  text = "{heading.trim()},,shift,,\nPI-1,,,,,2026-06-01,0,0,0,0,0,0,,late,WO-7,"
  ignored_columns: List<Text> = [`"shift"`, "15 (no heading)"]
  expect read(text, log, today) == Import { repeats: 1, ignored_columns }

  refused = read(each(text.replace("2026-06-01", "June"), "{text}\n\""), log, today)
  expect refused.problems.size == 1 and refused.ignored_columns == ignored_columns
}

test "a reading at any test point is read or refused, however few columns the file has" {
  name = "{each("found", "left")}_{each(4..=11)}"
  text = "tag,date,new_model,left_1,left_2,left_3,{name}\nPI-1,2027-01-01,Bolt,0,0,0,3"
  expect read(text, log_of(gauge_of(yearly([0]))), today).problems.size == 1
}

// What makes a cell hard to tell from its neighbors, or from a formula.
table Mark        | text: Str {
  comma           | ","
  semicolon       | ";"
  tab             | "\t"
  bar             | "|"
  quote           | "\""
  apostrophe      | "'"
  formula         | "=-"
  carriage_return | "\r"
}

data Prose { words: Text, lines: List<List<Mark>> }

// The page trims what it's given, so this starts and ends with a letter.
fn Prose.text(self) -> Text {
  lines = @lines.map(marks => "a{marks.map(mark => "{mark.text}").join("")}tag")
  (lines + ["a{@words}z"]).join("\n")
}

test "an export reads back whatever its texts say, and so does one with another separator" (
  texts: [Prose; 3],
  notes: List<Prose>,
) {
  var gauge = gauge_of([], tag: "PI-1", model: texts[0].text())
  gauge.describe(Description { ..gauge.description, service: texts[1].text() })
  for i, note in [texts[2]] + notes[..min(notes.size, 30)] {
    check = zeroed("{1990 + i}-06-01", -0.1)
    gauge.log(Check { ..check, technician: texts[2].text(), note: note.text() }, today)
  }

  export = write([gauge])
  expect read(export, Map(), today).changed == log_of(gauge)
  expect read(export, log_of(gauge), today) == Import { repeats: gauge.history.checks.size }

  var out = csv.Writer.for_programs(each(',', ';', '\t', '|'))
  for row in csv.rows(export, ',') { out.write_row(row) }
  expect read("\n{out.take_text()}", Map(), today).changed == log_of(gauge)
}
