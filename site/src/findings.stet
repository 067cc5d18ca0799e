// The case for a gauge's interval, in sentences whose figures an engineer can check by hand.
import ./rules/advice { Cause, Condition }
import ./rules/drift
import ./rules/fleet { Outlook }
import ./rules/gauge { Gauge }
import ./rules/limits
import ./rules/projection
import ./rules/record { Months }
import ./words

pub data Finding { key title: Text, detail: Text, is_good: Bool = false }

pub fn headline(outlook: Outlook) -> Text {
  now = outlook.gauge.months()
  match outlook.advice {
    :shorten(months, _) => "Shorten the interval from {now} to {words.months(months)}"
    :lengthen(months) => "Lengthen the interval from {now} to {words.months(months)}"
    :keep if outlook.gauge.is_retired => "Nothing is proposed for a retired gauge"
    :keep => "Keep the interval at {words.months(now)}"
    :repair => "Repair or replace this gauge"
  }
}

pub fn all(outlook: Outlook) -> List<Finding> {
  match outlook.advice {
    :shorten(months, cause) => for_shortening(outlook, months, cause)
    :keep if outlook.gauge.is_retired => []
    :lengthen(_) | :keep => Condition.all.map(condition => for_lengthening(outlook, condition))
    :repair => [
      Finding {
        title: "It was left out of tolerance",
        detail: "No interval is safe until a check leaves it within its limits.",
      },
    ]
  }
}

fn for_shortening(outlook: Outlook, months: Months, cause: Cause) -> List<Finding> {
  gauge = outlook.gauge
  match cause {
    :found_out => [
      Finding {
        title: "It was found out of tolerance",
        detail: "That was at its latest check, on {words.day(gauge.last_checked())}.",
      },
      would_it_last(outlook, gauge.months()),
      would_it_last(outlook, months),
    ]
    :fast_drift => [would_it_last(outlook, gauge.months()), would_it_last(outlook, months)]
    :unearned => [
      Finding {
        title: "Its longer interval was earned by an earlier unit",
        detail: "The new unit has no {words.long_run} yet, and the gauge's first interval was {words.months(months)}.",
      },
    ]
  }
}

fn would_it_last(outlook: Outlook, months: Months) -> Finding {
  gauge = outlook.gauge
  error = advice.error_at(gauge, months) else panic("a shorter interval needs a run")
  is_good = error <= gauge.tolerance
  Finding {
    title: "It {if is_good { "should" } else { "may not" }} last {words.months(months)}",
    detail: "{starting_error(gauge)} At {words.rate(outlook.own_rate)}, that grows to {error}%.",
    is_good,
  }
}

fn starting_error(gauge: Gauge) -> Text {
  last = gauge.history.checks.last() else panic("a forecast needs a check")
  "It was left with an error of up to {last.worst_left()}%."
}

fn for_lengthening(outlook: Outlook, condition: Condition) -> Finding {
  gauge = outlook.gauge
  is_good = advice.meets(gauge, condition, outlook.model.rate_for_advice(), outlook.as_of)
  (title, detail) = match condition {
    :in_tolerance => about_failures(gauge)
    :on_time => about_due_date(outlook, is_good)
    :enough_runs if is_good => ("It has enough history", runs_detail(gauge))
    :enough_runs => ("It has too little history", runs_detail(gauge))
    :interval_tried if is_good => ("It has run its present interval", trial_detail(gauge))
    :interval_tried => ("It has yet to run its present interval", trial_detail(gauge))
    :room_to_drift if is_good => ("It has room to drift for longer", room_detail(outlook))
    :room_to_drift => ("There's no room for a longer interval", room_detail(outlook))
  }

  Finding { title, detail, is_good }
}

fn about_failures(gauge: Gauge) -> (Str, Text) {
  failure = advice.recent_failure(gauge)
    else return (
      "It has had no recent failure",
      "There was none at its last three checks, or in the two years up to the latest.",
    )

  earlier = if words.earlier_tolerance(gauge, failure) is some(remark) { " {remark}" } else { "" }
  (
    failure_title(failure.was_found_out(limits.of_check(gauge, failure)), failure.was_read()),
    "That was on {words.day(failure.day)}.{earlier} It takes three good checks, over more than two years, to clear.",
  )
}

table failure_title(was_found_out: Bool, was_read: Bool) -> Str {
  true  | _     => "It was recently found out of tolerance"
  false | true  => "It was recently left out of tolerance"
  false | false => "It was recently replaced without being read"
}

fn about_due_date(outlook: Outlook, is_on_time: Bool) -> (Str, Text) {
  if is_on_time { return ("It isn't overdue", due_detail(outlook)) }
  ("It's overdue", "It was due on {words.day(outlook.gauge.due())}, and has to be checked first.")
}

fn due_detail(outlook: Outlook) -> Text {
  if outlook.gauge.due() is none { return "It has no due date until its first check." }
  "Its next check is due {words.countdown(outlook)}."
}

fn runs_detail(gauge: Gauge) -> Text {
  runs = advice.counted_runs(gauge).with_noun("run", "runs")
  "Drift has been measured over {runs} of {drift.long_run_days} days or more, and {advice.least_runs} are needed."
}

fn trial_detail(gauge: Gauge) -> Text {
  if advice.is_unchecked_since_approval(gauge) {
    return "It hasn't been checked since its interval was changed."
  }

  if gauge.history.is_just_replaced() {
    return "The new unit hasn't been checked since it went in."
  }

  longest = projection.recent_runs(gauge.history).map(run => run.days()).max()
    else return "It hasn't been checked twice."
  "Its longest recent run was {words.days(longest)}, and {advice.trial_days(gauge.months())} are needed."
}

fn room_detail(outlook: Outlook) -> Text {
  (gauge, model_rate) = (outlook.gauge, outlook.model.rate_for_advice())
  months = advice.next_longer(gauge.months()) else return "No longer interval is ever proposed."
  error = advice.error_if_longer(gauge, model_rate) else return "It has no drift to project from."
  rates =
    "the faster of its own {words.rate(outlook.own_rate)} and its model's {words.rate(model_rate)}"
  span = "{words.months(months)} plus {advice.grace_percent}% for a late check"
  "{starting_error(gauge)} At {rates}, over {span}, that grows to {error}%."
}
