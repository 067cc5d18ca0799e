// Reads one row of a file, with no regard to the log or to any other row.
import csv { Reader }
import time { Date }
import unicode
import ../../rules/check { Check, Deviation, Percent, Reading, Tolerance }
import ../../rules/description { read_tag }
import ../../rules/history { Pattern }
import ../../rules/record { Months }
import ./columns { most_points }

pub data BadRow { message: Text }

pub const undescribed = "A new gauge needs a system and a model."

// What a gauge that's new to the log takes from its first line. That doesn't include its model,
// since the line may be of a later unit.
pub data Setup {
  service: Text,
  system: Text,
  tolerance: Tolerance,
  months: Months,
  pattern: Pattern,
}

pub fn read_setup(row: Reader, points: Size) -> Setup {
  system = filled(row, "system") else fail BadRow { message: undescribed }
  tolerance = Tolerance.of(percent(row, "tolerance"))
    else fail BadRow { message: "tolerance must be above 0, and at most 100." }
  months = Months.of(cell(row, "months").to_int() else 0)
    else fail BadRow { message: "months must be a whole number from 1 to 120." }
  pattern = Pattern.all.first_where(it => it.count == points)
    else fail BadRow { message: "A gauge has 3, 5 or 9 test points." }
  Setup { service: cell(row, "service"), system, tolerance, months, pattern }
}

pub fn read_check(row: Reader) -> Check {
  day = Date.parse(cell(row, "date")) else fail BadRow { message: "date must be like 2026-03-31." }
  var count = 0, has_found = false
  for n in 1..=most_points {
    is_found = not cell(row, "found_{n}").is_empty()
    if is_found { has_found = true }
    if is_found or not cell(row, "left_{n}").is_empty() { count = n }
  }

  new_model = filled(row, "new_model")
  is_unread = new_model is not none and not has_found
  var readings = List<Reading>()
  for n in 1..=count {
    found: Deviation? = if is_unread { none } else { deviation(row, "found_{n}") }
    readings.push(Reading { found, left: deviation(row, "left_{n}") })
  }

  Check { day, readings, technician: cell(row, "technician"), note: cell(row, "note"), new_model }
}

fn deviation(row: Reader, name: Str) -> Deviation {
  Deviation.of(percent(row, name)) else fail BadRow { message: "{name} must be from -100 to 100." }
}

pub fn percent(row: Reader, name: Str) -> Percent {
  Percent.read(cell(row, name).replace(",", "."))
    else fail BadRow { message: "{name} must be a number with at most two decimals." }
}

// Returns none if the cell is blank, or the file has no such column.
pub fn filled(row: Reader, name: Str) -> Text? {
  text = cell(row, name)
  if text.is_empty() { none } else { text }
}

pub fn tag_of(row: Reader) -> Text? { read_tag(cell(row, "tag")) }

fn cell(row: Reader, name: Str) -> Text {
  unicode.trim(csv.unescape_formula(row.get(name) else ""))
}
