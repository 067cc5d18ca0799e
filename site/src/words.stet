// How the page words its figures and its findings.
import locale
import time { Date }
import ./rules/check { Check, Percent, Tolerance, is_outside }
import ./rules/drift { long_run_days }
import ./rules/fleet { Health, Outlook, Timing }
import ./rules/gauge { Gauge }

pub fn months(count: Int) -> Text { count.with_noun("month", "months") }

pub fn change(from: Int, to: Int) -> Text { "{from} → {months(to)}" }

pub fn day(date: Date?) -> Text {
  if date is some(known) { locale.date(known) } else { "—" }
}

pub fn days(count: Int) -> Text { count.with_noun("day", "days") }

pub fn checks(count: Int) -> Text { count.with_noun("check", "checks") }

pub fn gauges(count: Int) -> Text { count.with_noun("gauge", "gauges") }

pub fn columns(names: [Text]) -> Text {
  "The {if names.size == 1 { "column" } else { "columns" }} {names.join(", ")}"
}

pub fn waiting_failures(count: Int) -> Text { "{count.with_noun("failure", "failures")} waiting" }

// A signature's failures read as they did at its `revision`, whatever the tolerance is now.
pub fn failures(checks: [Check], gauge: Gauge, revision: Size) -> Text {
  noun = if checks.size == 1 { "Failure" } else { "Failures" }
  listed =
    checks.map(check => "{day(check.day)} ({failure(check, gauge.limit_at(check, revision))})")
  "{noun} of {listed.join("; ")}"
}

fn failure(check: Check, tolerance: Tolerance) -> Text {
  error = worst_error(check, tolerance) else return not_read
  if check.was_read() { error } else { "{not_read}, and left at {error}" }
}

// This explains a check that's out by a tighter tolerance than the one in its gauge's heading.
pub fn earlier_tolerance(gauge: Gauge, check: Check) -> Text? {
  limit = gauge.limit_for(check)
  if limit == gauge.tolerance or not is_outside(check.worst_error(), limit) { return none }
  if limit < gauge.tolerance_at(check.revision) { return "The tolerance on its day was ±{limit}%." }
  "It was logged under a tolerance of ±{limit}%."
}

pub const not_read = "Not read"

pub const long_run: Text = "run of {long_run_days} days or more"

pub fn signed(value: Percent) -> Text {
  if value > 0 { "+{value}" } else if value < 0 { "−{value.abs()}" } else { "{value}" }
}

pub fn signed_or_dash(value: Percent?) -> Text {
  if value is some(known) { signed(known) } else { "—" }
}

// A good new unit's errors say nothing of how wrong an unread one was, so that failure has none.
pub fn worst_error(check: Check, tolerance: Tolerance) -> Text? {
  if not check.was_read() and not check.was_left_out(tolerance) { return none }
  "{signed(check.worst_error())}%"
}

pub fn rate(a_year: Percent?) -> Text {
  if a_year is some(known) { "{known}%/yr" } else { "—" }
}

pub fn dotted(parts: [Text]) -> Text { parts.filter(part => not part.is_empty()).join(" · ") }

pub fn replacement(old_model: Str, new_model: Str) -> Text { "{old_model} replaced by {new_model}" }

pub fn particulars(outlook: Outlook) -> Text {
  gauge = outlook.gauge
  dotted([gauge.description.system, outlook.model.name, "Tolerance ±{gauge.tolerance}% of span"])
}

pub fn countdown(outlook: Outlook, today: Date) -> Text {
  due = outlook.gauge.due() else return timing(outlook.timing(today))
  left = time.days_between(today, due)
  if left < 0 { "{days(-left)} overdue" } else if left == 0 { "today" } else { "in {days(left)}" }
}

pub fn earliest_exit(outlook: Outlook) -> Text {
  if outlook.gauge.is_retired { return "—" }
  if outlook.earliest_exit is some(date) { return locale.date(date) }
  if outlook.cautious_rate is none or outlook.gauge.due() is none { "—" } else { "Over 10 years" }
}

pub fn projection(outlook: Outlook) -> Text {
  if outlook.gauge.is_retired { return "Nothing is projected for a retired gauge." }
  if outlook.advice == :repair {
    return "It was already out of tolerance when it was last left."
  }

  is_new = outlook.gauge.history.is_just_replaced()
  cautious = outlook.cautious_rate else return why_unprojected(outlook)
  fate = if outlook.earliest_exit is some(date) {
    "could be out of tolerance by {day(date)}"
  } else {
    "would stay in tolerance for over 10 years"
  }

  if outlook.average_rate is none {
    why = if is_new { "The new unit has no run yet." } else { "It has had only one check." }
    return "{why} At its model's rate, {rate(cautious)}, it {fate}."
  }

  likely = if outlook.likely_exit is some(date) {
    "reach a limit around {locale.date(date, :month_and_year)}"
  } else {
    "reach no limit in 10 years"
  }

  basis = if cautious == outlook.own_rate {
    "At its fastest recent rate"
  } else {
    "It has no {long_run} yet. At its model's rate"
  }

  "{basis}, {rate(cautious)}, it {fate}. On its trend, it would {likely}."
}

fn why_unprojected(outlook: Outlook) -> Text {
  if outlook.model.run_count > 0 {
    why = if outlook.gauge.was_unit_found_out() {
      "This unit was found out of tolerance"
    } else {
      "Its model has had only quick rechecks"
    }

    return "{why}, so nothing is projected until it has a {long_run}."
  }

  if outlook.gauge.history.is_just_replaced() {
    return "Its next check will show how the new unit drifts."
  }

  "A second check will show how it drifts."
}

pub table timing(of: Timing) -> Str {
  :overdue       => "Overdue"
  :due_soon      => "Due in 30 days"
  :later         => "Due later"
  :never_checked => "Needs a first check"
  :retired       => "Retired"
}

pub table health(of: Health) -> Str {
  :left_out => "Left out of tolerance"
  :at_risk  => "At risk"
  :holding  => "Holding"
  :unknown  => "No projection"
}
