// The gauges as they're saved in the browser, under their tags. No other file can write them, and
// a caller has to prove that what it saves keeps the record.
import storage
import ./rules/assurances { has_clean_recent_record }
import ./rules/gauge { Gauge }
import ./rules/keeping { is_signed_throughout, keeps_record, needs_no_approval }

live records = storage.records<Gauge>("gauges")

pub live gauges = @records.all
pub live unreadable_tags = @records.unreadable
pub live is_loading = @records.is_loading
pub live is_unavailable = @records.is_unavailable

// A change shows at once, and reaches the disk later. If the browser refuses it, it stays in this
// tab, and the next save tries it again.
pub live is_saved = @records.is_saved
pub live has_failed_to_save = @records.has_failed

// Whether another tab has saved since this one last had nothing waiting to be saved.
var is_overtaken = false

live other_tabs = storage.watch("gauges/", on.outside_change: notice_other_tab())

fn notice_other_tab() {
  if not @is_saved { @is_overtaken = true }
}

// Trying a refused change again would now put it over the other tab's, so this tab saves no more.
pub live is_outdated = @has_failed_to_save and @is_overtaken

pub data Outdated {}

pub Outdated is Shown {
  fn text(self) -> LogLine {
    "This tab is out of date, and can't save until it's reloaded."
  }
}

// Every write goes through here. A gauge that's none is removed.
fn write(tag: Str, take gauge: Gauge?) {
  if @is_outdated { fail Outdated {} }
  if @is_saved { @is_overtaken = false }
  if gauge is some(kept) { @records.set(tag, kept) } else { @records.remove(tag) }
}

pub fn save(tag: Str, gauge: Gauge) {
  proved require needs_no_approval(@gauges.get(tag), gauge)
  proved require @gauges.has(tag) or not @unreadable_tags.has(tag)

  write(tag, gauge)
}

pub fn save_all(changed: Map<Text, Gauge>) {
  proved require every tag, gauge in changed {
    needs_no_approval(@gauges.get(tag), gauge) and not @unreadable_tags.has(tag)
  }

  for tag, gauge in changed { write(tag, gauge) }
}

// The rest can change an interval or erase a record, so app.stet says when they may be called.

pub fn save_approved(tag: Str, gauge: Gauge) {
  proved require @gauges.get(tag) is some(was)
    and keeps_record(was, gauge)
    and (gauge.months() <= was.months() or has_clean_recent_record(was))

  write(tag, gauge)
}

pub fn delete(tag: Str) { write(tag, none) }

pub fn replace_all(restored: [Gauge]) {
  proved require every gauge in restored { is_signed_throughout(gauge) }

  for tag in @gauges.keys() { write(tag, none) }
  for gauge in restored { write(gauge.tag, gauge) }
}
