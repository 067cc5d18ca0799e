// The columns that the page knows, and what becomes of any others.
import unicode
import ../../rules/history { Pattern }
import ../../words

pub const most_points = Pattern.round_trip.count

pub fn header() -> List<Text> {
  names: List<Text> = [
    "tag", "service", "system", "model", "tolerance", "months", "date", "technician", "note",
  ]
  names
    + List.filled_by(most_points, i => "found_{i + 1}")
    + List.filled_by(most_points, i => "left_{i + 1}")
    + ["new_model"]
}

// A heading is read whatever its capitals, and any spaces around it.
pub fn name_of(heading: Str) -> Text { unicode.trim(heading).lower_ascii() }

// A column that an export doesn't have, with its heading as it was typed.
data Column { place: Size, heading: Text, is_filled: Bool = false }

// To ignore such a column could lose a failure or a replacement.
fn Column.may_matter(self) -> Bool {
  ["found", "left", "new"].any(start => name_of(@heading).starts_with(start))
}

fn Column.label(self) -> Text {
  if @heading.is_blank() { "{@place + 1} (no heading)" } else { "\"{unicode.trim(@heading)}\"" }
}

// Nothing is said of an unknown column unless some row has something in it.
pub type UnknownColumns { columns: List<Column> }

pub fn UnknownColumns.new(headings: [Text]) -> UnknownColumns {
  known = header()
  columns = List
    .filled_by(headings.size, place => Column { place, heading: headings[place] })
    .filter(column => not known.has(name_of(column.heading)))
  UnknownColumns { columns }
}

pub fn UnknownColumns.count(self) -> Size { @columns.size }

pub fn UnknownColumns.look_at(edit self, cells: [Text]) {
  for edit column in @columns {
    if not cells[column.place].is_blank() { column.is_filled = true }
  }
}

pub fn UnknownColumns.ignored(self) -> List<Text> {
  @columns.filter(it => it.is_filled and not it.may_matter()).map(it => it.label())
}

// The columns that are refused make one problem between them.
pub fn UnknownColumns.problem(self) -> Text? {
  refused = @columns.filter(it => it.is_filled and it.may_matter()).map(it => it.label())
  if refused.is_empty() { return none }

  known = "found_1 to found_{most_points}, left_1 to left_{most_points} and new_model"
  "{words.columns(refused)} can't be read. Use {known}."
}
