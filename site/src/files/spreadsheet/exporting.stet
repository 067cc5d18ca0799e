// Writes the log as CSV, with a row for each check.
import csv
import ../../rules/check { Check }
import ../../rules/gauge { Gauge }
import ./columns { header, most_points }

// The sample is left out, since its rows would import as real gauges.
pub fn write(gauges: [Gauge]) -> Text {
  var out = csv.Writer.for_people(',')
  out.write_row(header())
  for gauge in gauges {
    if gauge.is_sample { continue }
    for check in gauge.history.checks { out.write_row(cells(gauge, check)) }
  }

  // Excel needs this mark to read the file as UTF-8.
  "\u{feff}{out.take_text()}"
}

fn cells(gauge: Gauge, check: Check) -> List<Text> {
  about = gauge.description
  first: List<Text> = [
    gauge.tag,
    about.service,
    about.system,
    gauge.model_before(check.day),
    "{gauge.tolerance}",
    "{gauge.months()}",
    "{check.day}",
    check.technician,
    check.note,
  ]
  blanks = List.filled<Text>(most_points - check.readings.size, "")
  found = check.readings.map(reading => if reading.found is some(error) { "{error}" } else { "" })
  left = check.readings.map(reading => "{reading.left}")
  first + found + blanks + left + blanks + [check.new_model else ""]
}
