// The gauges as they're saved in the browser, under their tags. No other file can write them, and
// a caller has to prove that what it saves keeps the record.
import storage
import ./rules/assurances { has_clean_recent_record }
import ./rules/gauge { Gauge }
import ./rules/keeping { keeps_record, needs_no_approval }

live records = storage.records<Gauge>("gauges")

pub live gauges = @records.all
pub live unreadable_tags = @records.unreadable
pub live is_loading = @records.is_loading
pub live is_unavailable = @records.is_unavailable

// A change shows at once, and reaches the disk later. If the browser refuses it, it stays in this
// tab, and the next save tries it again.
pub live is_saved = @records.is_saved
pub live has_failed_to_save = @records.has_failed

pub fn save(tag: Str, gauge: Gauge) {
  proved require needs_no_approval(@gauges.get(tag), gauge)
  proved require @gauges.has(tag) or not @unreadable_tags.has(tag)

  @records.set(tag, gauge)
}

pub fn save_all(changed: Map<Text, Gauge>) {
  proved require every tag, gauge in changed {
    needs_no_approval(@gauges.get(tag), gauge) and not @unreadable_tags.has(tag)
  }

  for tag, gauge in changed { @records.set(tag, gauge) }
}

// The rest can change an interval or erase a record, so app.stet says when they may be called.

pub fn save_approved(tag: Str, gauge: Gauge) {
  proved require @gauges.get(tag) is some(was)
    and keeps_record(was, gauge)
    and (gauge.months() <= was.months() or has_clean_recent_record(was))

  @records.set(tag, gauge)
}

pub fn delete(tag: Str) { @records.remove(tag) }

pub fn replace_all(restored: [Gauge]) {
  for tag in @gauges.keys() { @records.remove(tag) }
  for gauge in restored { @records.set(gauge.tag, gauge) }
}
