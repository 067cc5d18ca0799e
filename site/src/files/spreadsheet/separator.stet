// Finds what separates a file's cells.
import csv
import ./columns { UnknownColumns }

const separators: List<csv.Separator> = [',', ';', '\t', '|']

// Only the header can be trusted to show the separator, since a note may be full of any of them.
pub fn of(text: Str) -> csv.Separator {
  best =
    separators.filter(it => known_headings(text, it) > 0).max_by(it => known_headings(text, it))
  best else csv.guess_separator(text)
}

fn known_headings(text: Str, separator: csv.Separator) -> Size {
  var first = csv.reader(text, separator)
  _ = first.next() catch _ { return 0 }
  first.row.size - UnknownColumns(first.row).count()
}
