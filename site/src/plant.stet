// The plant's gauges, which are saved in the browser under their tags. Other files can read them,
// and can change them only through the functions here.
import locale
import storage
import time { Date }
import ./rules/check { Check, Percent }
import ./rules/fleet
import ./rules/gauge { DecisionRefusal, Description, Gauge, Months, Signature }
import ./sample

live records = storage.records<Gauge>("gauges")
live has_visited = storage.slot("has_visited", false)

pub var today = local_today()

pub live is_loading = @records.is_loading
pub live is_unavailable = @records.is_unavailable
pub live unreadable_tags = @records.unreadable
pub live gauges = @records.all
pub live survey = fleet.survey(@gauges.values())
pub live has_sample = @gauges.any((_, gauge) => gauge.is_sample)

fn local_today() -> Date { locale.local_date(Clock.now()) else time.date(Clock.now()) }

// A planner's tab may stay open for days.
task follow_the_date {
  loop {
    await sleep(1m)
    if local_today() != @today { @today = local_today() }
  }
}

task greet_first_visit {
  run while not @is_loading and not @has_visited.value

  if @gauges.is_empty() { add_sample() }
  @has_visited.set(true)
}

// A record that can't be read keeps its tag, so that nothing is saved over it.
pub fn is_taken(tag: Str) -> Bool { @gauges.has(tag) or @unreadable_tags.has(tag) }

pub fn save_all(changed: [Gauge]) {
  for gauge in changed { @records.set(gauge.tag, gauge) }
}

pub fn replace_all(restored: [Gauge]) {
  for tag in @gauges.keys() { @records.remove(tag) }
  save_all(restored)
}

pub fn add_sample() {
  save_all(sample.plant(@today).filter(gauge => not is_taken(gauge.tag)))
}

pub fn remove_sample() {
  for gauge in @gauges.values() {
    if gauge.is_sample { @records.remove(gauge.tag) }
  }
}

pub fn add(gauge: Gauge) {
  if is_taken(gauge.tag) { panic("a new gauge would replace another") }
  @records.set(gauge.tag, gauge)
}

pub fn delete(tag: Str) { @records.remove(tag) }

pub fn describe(tag: Str, description: Description) {
  @records.change(tag, gauge => gauge.describe(description))
}

pub fn set_retired(tag: Str, is_retired: Bool) {
  @records.change(tag, gauge => gauge.set_retired(is_retired))
}

pub fn log(tag: Str, check: Check) {
  day = @today
  @records.change(tag, gauge => gauge.log(check, day))
}

pub fn correct(tag: Str, mistaken: Check, corrected: Check, signature: Signature) {
  @records.change(tag, gauge => gauge.correct(mistaken, corrected, signature))
}

pub fn strike(tag: Str, mistaken: Check, signature: Signature) {
  @records.change(tag, gauge => gauge.strike(mistaken, signature))
}

pub fn approve(tag: Str, months: Months, signature: Signature) {
  rate = model_rate(tag)
  @records.change(tag, gauge => gauge.approve(months, signature, rate))
}

pub fn decline(tag: Str, months: Months, signature: Signature) {
  rate = model_rate(tag)
  @records.change(tag, gauge => gauge.decline(months, signature, rate))
}

fn model_rate(tag: Str) -> Percent {
  outlook = @survey.find(tag) else fail DecisionRefusal.deleted
  outlook.model.rate_for_advice()
}
