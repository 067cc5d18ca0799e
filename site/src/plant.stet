// The plant's gauges, and all that the screens can do to them.
import locale
import storage
import time { Date }
import ./archive
import ./files/spreadsheet/importing { Import }
import ./rules/assurances { is_on_time }
import ./rules/check { Check, Percent, Tolerance }
import ./rules/description { Description }
import ./rules/fleet { Outlook }
import ./rules/gauge { Gauge }
import ./rules/keeping { has_no_signatures, is_signed_throughout }
import ./rules/record { Months, Signature }
import ./sample

// What another tab can do to a gauge while a form or a question is open.
pub table Conflict | message: LogLine {
  deleted          | "This gauge has been deleted."
  evidence_changed | "The evidence has changed, so nothing was recorded. Review it again."
  redescribed      | "Another tab has changed this description. Cancel, and edit it again."
}

pub Conflict is Shown {
  fn text(self) -> LogLine { @message }
}

live has_visited = storage.slot("has_visited", false)

pub var today = local_today()

pub live is_loading = archive.is_loading
pub live is_unavailable = archive.is_unavailable
pub live is_saved = archive.is_saved
pub live has_failed_to_save = archive.has_failed_to_save
pub live is_outdated = archive.is_outdated
pub live unreadable_tags = archive.unreadable_tags
pub live gauges = archive.gauges
pub live survey = fleet.survey(@gauges.values(), @today)
pub live has_sample = @gauges.any((_, gauge) => gauge.is_sample)

fn local_today() -> Date { locale.local_date(Clock.now()) else time.date(Clock.now()) }

pub fn catch_up_with_the_date() {
  if local_today() != @today { @today = local_today() }
}

// A planner's tab may stay open for days.
task follow_the_date {
  loop {
    await sleep(1m)
    catch_up_with_the_date()
  }
}

task greet_first_visit {
  run while not @is_loading and not @has_visited.value

  if @gauges.is_empty() { add_sample() }
  @has_visited.set(true)
}

// A record that can't be read keeps its tag, so that nothing is saved over it.
pub fn is_taken(tag: Str) -> Bool { @gauges.has(tag) or @unreadable_tags.has(tag) }

pub fn plan_import(text: Str) -> Import {
  importing.read(text, @gauges, @today, unreadable: @unreadable_tags)
}

// The file is read again, so that it can't save over anything that has changed since its preview.
pub fn import_checks(text: Str) { archive.save_all(plan_import(text).changed) }

pub fn replace_all(restored: [Gauge]) {
  proved require every gauge in restored { is_signed_throughout(gauge) }

  archive.replace_all(restored)
}

pub fn add_sample() {
  made_up = sample.plant(@today).filter(gauge => gauge.is_sample and not is_taken(gauge.tag))
  archive.save_all(Map.of(made_up, gauge => (gauge.tag, gauge)))
}

pub fn remove_sample() {
  spec saved = old @gauges
  claim before archive.delete(tag) { saved.get(tag)?.is_sample == true }

  for tag, gauge in copy @gauges {
    if gauge.is_sample { archive.delete(tag) }
  }
}

pub fn add(gauge: Gauge) {
  proved require has_no_signatures(gauge)

  if is_taken(gauge.tag) { panic("a new gauge would replace another") }
  archive.save(gauge.tag, gauge)
}

pub fn delete(tag: Str) { archive.delete(tag) }

pub fn describe(tag: Str, replaced: Description, description: Description) {
  // A description replaces only the one that its author started from.
  spec saved = old @gauges
  claim before archive.save(saved_tag, _) { saved.get(saved_tag)?.description == replaced }

  var gauge = copy @gauges.get(tag) else fail Conflict.deleted
  if gauge.description != replaced { fail Conflict.redescribed }
  gauge.describe(description)
  archive.save(tag, gauge)
}

pub fn set_retired(tag: Str, is_retired: Bool) {
  var gauge = copy @gauges.get(tag) else fail Conflict.deleted
  gauge.set_retired(is_retired)
  archive.save(tag, gauge)
}

pub fn change_tolerance(tag: Str, tolerance: Tolerance, signature: Signature) {
  // What's saved has the new tolerance, and the same readings, interval and due date.
  spec saved = old @gauges
  claim before archive.save(saved_tag, changed) {
    saved.get(saved_tag) is some(was)
      and changed.tolerance == tolerance
      and changed.history == was.history
      and (changed.months(), changed.due()) == (was.months(), was.due())
  }

  var gauge = copy @gauges.get(tag) else fail Conflict.deleted
  gauge.change_tolerance(tolerance, signature)
  archive.save(tag, gauge)
}

pub fn log(tag: Str, check: Check) {
  var gauge = copy @gauges.get(tag) else fail Conflict.deleted
  gauge.log(check, @today)
  archive.save(tag, gauge)
}

pub fn correct(tag: Str, mistaken: Check, corrected: Check, signature: Signature) {
  var gauge = copy @gauges.get(tag) else fail Conflict.deleted
  gauge.correct(mistaken, corrected, signature)
  archive.save(tag, gauge)
}

pub fn strike(tag: Str, mistaken: Check, signature: Signature) {
  var gauge = copy @gauges.get(tag) else fail Conflict.deleted
  gauge.strike(mistaken, signature)
  archive.save(tag, gauge)
}

// `reviewed` is what the engineer had in front of them when they were asked.
pub fn approve(reviewed: Outlook, months: Months, signature: Signature) {
  // An approval goes by just the record and the model's rate that its engineer saw.
  spec saved = old @gauges
  claim before archive.save_approved(saved_tag, approved) {
    saved.get(saved_tag) == reviewed.gauge
      and approved.last_approval()?.grounds.model_rate == reviewed.model.rate_for_advice()
  }

  // It never makes a missed check vanish, however long its question was open.
  claim before archive.save_approved(_, approved) {
    approved.months() <= reviewed.gauge.months() or is_on_time(reviewed.gauge, @today)
  }

  tag = reviewed.gauge.tag
  var gauge = copy @gauges.get(tag) else fail Conflict.deleted
  rate = reviewed.model.rate_for_advice()
  if gauge != reviewed.gauge or model_rate(tag) != rate { fail Conflict.evidence_changed }

  gauge.approve(months, Signature { ..signature, day: @today }, rate)
  archive.save_approved(tag, gauge)
}

// This signs for failures too, so the record has to be the one that its engineer saw.
pub fn decline(reviewed: Gauge, months: Months, signature: Signature) {
  spec saved = old @gauges
  claim before archive.save(saved_tag, _) { saved.get(saved_tag) == reviewed }

  var gauge = copy @gauges.get(reviewed.tag) else fail Conflict.deleted
  if gauge != reviewed { fail Conflict.evidence_changed }
  gauge.decline(months, signature, model_rate(reviewed.tag))
  archive.save(reviewed.tag, gauge)
}

pub fn sign_off(reviewed: Gauge, signature: Signature) {
  // A signature is for just the record that its engineer saw, and moves no due date.
  spec saved = old @gauges
  claim before archive.save(saved_tag, signed) {
    saved.get(saved_tag) == reviewed and signed.due() == reviewed.due()
  }

  var gauge = copy @gauges.get(reviewed.tag) else fail Conflict.deleted
  if gauge != reviewed { fail Conflict.evidence_changed }
  gauge.sign_off(signature)
  archive.save(reviewed.tag, gauge)
}

fn model_rate(tag: Str) -> Percent {
  outlook = @survey.find(tag) else fail Conflict.deleted
  outlook.model.rate_for_advice()
}
