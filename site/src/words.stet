// How the page words its figures and its findings.
import locale
import time { Date }
import ./rules/check { Check, Percent, Tolerance, is_outside }
import ./rules/drift { long_run_days }
import ./rules/fleet { Health, Outlook, Timing }
import ./rules/gauge { Gauge }
import ./rules/limits

pub fn months(count: Int) -> Text { count.with_noun("month", "months") }

pub fn change(from: Int, to: Int) -> Text { "{from} → {months(to)}" }

pub fn day(date: Date?) -> Text {
  if date is some(known) { locale.date(known) } else { "—" }
}

pub fn days(count: Int) -> Text { count.with_noun("day", "days") }

pub fn checks(count: Int) -> Text { count.with_noun("check", "checks") }

pub fn gauges(count: Int) -> Text { count.with_noun("gauge", "gauges") }

pub fn columns(names: [Text]) -> Text {
  "The {if names.size == 1 { "column" } else { "columns" }} {names.join(", ")}"
}

pub fn waiting_failures(count: Int) -> Text { "{count.with_noun("failure", "failures")} waiting" }

// A signature's failures read as they did at its `revision`, whatever the tolerance is now.
pub fn failures(checks: [Check], gauge: Gauge, revision: Size) -> Text {
  noun = if checks.size == 1 { "Failure" } else { "Failures" }
  listed = checks.map(
    check => "{day(check.day)} ({failure(check, limits.of_check_as_of(gauge, check, revision))})"
  )
  "{noun} of {listed.join("; ")}"
}

fn failure(check: Check, limit: Tolerance) -> Text {
  error = worst_error(check, limit) else return not_read
  if check.was_read() { error } else { "{not_read}, and left at {error}" }
}

// This explains a check that's out by a tighter tolerance than the one in its gauge's heading.
pub fn earlier_tolerance(gauge: Gauge, check: Check) -> Text? {
  limit = limits.of_check(gauge, check)
  if limit == gauge.tolerance or not is_outside(check.worst_error(), limit) { return none }
  if limit < limits.past_tolerance(gauge, check.revision) {
    return "The tolerance on its day was ±{limit}%."
  }

  "It was logged under a tolerance of ±{limit}%."
}

pub const not_read = "Not read"

pub const long_run: Text = "run of {long_run_days} days or more"

pub fn signed(value: Percent) -> Text {
  if value > 0 { "+{value}" } else if value < 0 { "−{value.abs()}" } else { "{value}" }
}

pub fn signed_or_dash(value: Percent?) -> Text {
  if value is some(known) { signed(known) } else { "—" }
}

// A good new unit's errors say nothing of how wrong an unread one was, so that failure has none.
pub fn worst_error(check: Check, limit: Tolerance) -> Text? {
  if not check.was_read() and not check.was_left_out(limit) { return none }
  "{signed(check.worst_error())}%"
}

pub fn rate(a_year: Percent?) -> Text {
  if a_year is some(known) { "{known}%/yr" } else { "—" }
}

pub fn dotted(parts: [Text]) -> Text { parts.filter(part => not part.is_empty()).join(" · ") }

pub fn replacement(old_model: Str, new_model: Str) -> Text { "{old_model} replaced by {new_model}" }

pub fn particulars(outlook: Outlook) -> Text {
  gauge = outlook.gauge
  dotted([gauge.description.system, outlook.model.name, "Tolerance ±{gauge.tolerance}% of span"])
}

pub fn countdown(outlook: Outlook) -> Text {
  due = outlook.gauge.due() else return timing(outlook.timing())
  left = time.days_between(outlook.as_of, due)
  if left < 0 { "{days(-left)} overdue" } else if left == 0 { "today" } else { "in {days(left)}" }
}

pub fn earliest_exit(outlook: Outlook) -> Text {
  forecast = outlook.forecast
  if outlook.gauge.is_retired { return "—" }
  if forecast.earliest_exit is some(date) { return locale.date(date) }
  if forecast.basis.rate() is none or outlook.gauge.due() is none { "—" } else { "Over 10 years" }
}

pub fn projection(outlook: Outlook) -> Text {
  if outlook.gauge.is_retired { return "Nothing is projected for a retired gauge." }
  if outlook.advice == :repair {
    return "It was already out of tolerance when it was last left."
  }

  fate = if outlook.forecast.earliest_exit is some(date) {
    "it could be out of tolerance by {day(date)}."
  } else {
    "it would stay in tolerance for over 10 years."
  }

  match outlook.forecast.basis {
    :own_rate(own) => "At its fastest recent rate, {rate(own)}, {fate} {trend(outlook)}"
    :faster_model(model) => "It has no {long_run} yet. {at_model(model)}, {fate} {trend(outlook)}"
    :only_model(model, :original) => "It has had only one check. {at_model(model)}, {fate}"
    :only_model(model, :replacement) => "The new unit has no run yet. {at_model(model)}, {fate}"
    :no_runs(:original) => "A second check will show how it drifts."
    :no_runs(:replacement) => "Its next check will show how the new unit drifts."
    :found_out => "This unit was found out of tolerance, {so_unprojected}."
    :untried_model => "Its model has had only quick rechecks, {so_unprojected}."
  }
}

const so_unprojected: Text = "so nothing is projected until it has a {long_run}"

fn at_model(a_year: Percent) -> Text { "At its model's rate, {rate(a_year)}" }

fn trend(outlook: Outlook) -> Text {
  exit = outlook.likely_exit else return "On its trend, it would reach no limit in 10 years."
  "On its trend, it would reach a limit around {locale.date(exit, :month_and_year)}."
}

pub table timing(of: Timing) -> Str {
  :overdue       => "Overdue"
  :due_soon      => "Due in 30 days"
  :later         => "Due later"
  :never_checked => "Needs a first check"
  :retired       => "Retired"
}

pub table health(of: Health) -> Str {
  :left_out => "Left out of tolerance"
  :at_risk  => "At risk"
  :holding  => "Holding"
  :unknown  => "No projection"
}
