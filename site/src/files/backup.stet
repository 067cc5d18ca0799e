// The whole log in one file, with its decisions and its struck entries.
import json { Json }
import time { Date }
import ../rules/gauge { Gauge, read_tag }

data Backup { gauges: List<Gauge> }
Backup is Json { is_saved = true }

pub fn write(gauges: [Gauge]) -> Text { json.encode(Backup { gauges }) }

// Returns none unless the text is a log that the page can show, with no check after today. Its
// decisions are taken on trust.
pub fn read(text: Str, today: Date) -> List<Gauge>? {
  gauges = (try json.try_decode<Backup>(text)).gauges
  if Set.of(gauges.map(gauge => gauge.tag)).size != gauges.size { return none }
  for gauge in gauges {
    if read_tag(gauge.tag) != gauge.tag or gauge.description.tidied() is none { return none }
    if gauge.last_checked() is some(day) and day > today { return none }
  }

  gauges
}
