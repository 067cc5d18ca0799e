// The whole log in one file, with its decisions, its changes of tolerance and its struck entries.
import json { Json }
import time { Date }
import ../rules/description { read_tag }
import ../rules/gauge { Gauge }
import ../rules/keeping { is_signed_throughout }

data Backup { gauges: List<Gauge> }
Backup is Json { is_saved = true }

pub fn write(gauges: [Gauge]) -> Text { json.encode(Backup { gauges }) }

pub type Refusal =
  | unusable
  | unsigned(tag: Text)
  | unnamed_change(tag: Text)
  | after_today(tag: Text, day: Date)

// Fails unless the text is a log that the page can show, with a name on every decision and every
// change of tolerance, and no check after today. The names are taken on trust.
pub fn read(text: Str, today: Date) -> List<Gauge> {
  claim if succeeds {
    every gauge in result { is_signed_throughout(gauge) }
  }

  gauges = (json.try_decode<Backup>(text) else fail Refusal.unusable).gauges
  if Set.of(gauges.map(gauge => gauge.tag)).size != gauges.size { fail Refusal.unusable }
  for gauge in gauges {
    if read_tag(gauge.tag) != gauge.tag or gauge.description.tidied() is none {
      fail Refusal.unusable
    }

    if not is_signed(gauge) { fail Refusal.unsigned(gauge.tag) }
    if not gauge.tolerance_changes.all(it => it.signature.is_named()) {
      fail Refusal.unnamed_change(gauge.tag)
    }

    if gauge.last_checked() is some(day) and day > today {
      fail Refusal.after_today(gauge.tag, day)
    }
  }

  gauges
}

fn is_signed(gauge: Gauge) -> Bool {
  gauge.decisions.all(it => it.signature.is_named())
    and gauge.sign_offs.all(it => it.signature.is_named())
}
