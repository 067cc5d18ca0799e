// A gauge, and the changes that can be made to it. Other files can't write its tolerance, its
// interval or its checks, so they can only be changed by the methods here.
import json { Json }
import time { Date }
import ./advice
import ./assurances
import ./check { Check, Percent, Tolerance }
import ./description { Description }
import ./drift
import ./failures
import ./history { History, Pattern }
import ./limits
import ./projection
import ./record {
  Decision, Grounds, Months, SignOff, Signature, StruckCheck, ToleranceChange, Verdict,
}

pub table DecisionRefusal | message: LogLine {
  unsigned                | "A decision needs the name of the engineer who made it."
  unchanged               | "That is already this gauge's interval."
  not_proposed            | "The evidence has changed, and that interval is no longer proposed."
  already_declined        | "This proposal has already been declined."
  nothing_waiting         | "No failure of this gauge is waiting."
}

pub DecisionRefusal is Shown {
  fn text(self) -> LogLine { @message }
}

pub table ToleranceRefusal | message: LogLine {
  unsigned                 | "A change of tolerance needs a name and a reason."
  unchanged                | "That is already this gauge's tolerance."
}

pub ToleranceRefusal is Shown {
  fn text(self) -> LogLine { @message }
}

pub type Gauge {
  pub readonly tag: Text,
  pub readonly description: Description,
  pub readonly tolerance: Tolerance,
  pub readonly first_months: Months,
  pub readonly history: History,
  pub readonly struck: List<StruckCheck> = [],
  pub readonly decisions: List<Decision> = [],
  pub readonly sign_offs: List<SignOff> = [],
  pub readonly tolerance_changes: List<ToleranceChange> = [],
  pub readonly is_retired: Bool = false,
  pub readonly is_sample: Bool = false,
}
  // Nothing but an approval changes the interval, and that includes any method that's added later.
  claim every method except [approve] { @months() == (old self).months() }
  claim every method except [approve] { @last_approval() == (old self).last_approval() }
  // Each change of tolerance leads to the next, and the last to the one that's in force.
  claim every i, change in @tolerance_changes {
    change.to == (@tolerance_changes.get(i + 1)?.from else @tolerance)
  }
  claim every check in @history.checks { check.revision <= @tolerance_changes.size }
  claim every decision in @decisions { decision.grounds.revision <= @tolerance_changes.size }
  claim every method except [change_tolerance] {
    @tolerance == old @tolerance and @tolerance_changes == old @tolerance_changes
  }
  // A gauge can't take another's place, or become a sample and be removed with the rest.
  claim every method { @tag == old @tag and @is_sample == old @is_sample }
  // Each part of the record is changed only by the methods that are named, which claim just how.
  claim every method except [log, strike, correct] { @history == old @history }
  claim every method except [strike, correct] { @struck == old @struck }
  claim every method except [approve, decline] { @decisions == old @decisions }
  claim every method except [sign_off] { @sign_offs == old @sign_offs }
  claim every method except [set_retired] { @is_retired == old @is_retired }
  claim every method except [describe] { @description == old @description }

pub Gauge is Json

pub fn Gauge.new(
  tag: Str,
  description: Description,
  tolerance: Tolerance,
  pattern: Pattern,
  months: Months,
  is_sample: Bool = false,
) -> Gauge {
  claim result.tag == tag and result.tolerance == tolerance and result.months() == months
  claim result.history.checks.is_empty()
    and result.decisions.is_empty()
    and result.sign_offs.is_empty()
    and result.tolerance_changes.is_empty()

  Gauge { tag, description, tolerance, first_months: months, history: History(pattern), is_sample }
}

pub fn Gauge.last_approval(self) -> Decision? {
  @decisions.last_where(decision => decision.verdict == :approved)
}

// The interval in force. It's read from the approvals, so it can't change without one on record.
pub fn Gauge.months(self) -> Months {
  claim if @decisions.all(it => it.verdict == :declined) { result == @first_months }
  claim every i, decision in @decisions {
    is_latest = every later in i + 1..@decisions.size { @decisions[later].verdict == :declined }
    if decision.verdict == :approved and is_latest { result == decision.to }
  }

  @last_approval()?.to else @first_months
}

// How many times the tolerance has been changed. An entry in the record keeps the revision that it
// was made under, since a date can't tell apart several changes in a day.
pub fn Gauge.revision(self) -> Size { @tolerance_changes.size }

// The model of the unit that's in place.
pub fn Gauge.model(self) -> Text {
  @history.last_replacement()?.new_model else @description.model
}

// The model of the unit that was in place as a visit on this day began.
pub fn Gauge.model_before(self, day: Date) -> Text {
  @history.model_fitted_before(day) else @description.model
}

pub fn Gauge.last_checked(self) -> Date? { @history.checks.last()?.day }

// A gauge that's retired, or has never been checked, has no due date.
pub fn Gauge.due(self) -> Date? {
  claim if not @is_retired and @history.checks.last() is some(last) {
    result == last.day.plus_months(@months())
  } else {
    result is none
  }

  @due_after(@months())
}

pub fn Gauge.due_after(self, months: Months) -> Date? {
  if @is_retired { return none }
  (try @last_checked()).plus_months(months)
}

pub fn Gauge.is_overdue(self, today: Date) -> Bool {
  @due() is some(due) and time.days_between(today, due) < 0
}

pub fn Gauge.found_out_count(self) -> Size {
  @history.checks.count(check => check.was_found_out(limits.of_check(self, check)))
}

pub fn Gauge.describe(edit self, description: Description) { @description = description }

pub fn Gauge.set_retired(edit self, is_retired: Bool) { @is_retired = is_retired }

pub fn Gauge.change_tolerance(edit self, tolerance: Tolerance, signature: Signature) {
  spec was = old self
  claim succeeds
    == (not signature.name.is_blank()
      and not signature.reason.is_blank()
      and tolerance != was.tolerance)
  claim if fails { identical(self, was) }
  claim if succeeds {
    @tolerance == tolerance
      and @tolerance_changes
        == was.tolerance_changes
          + [ToleranceChange { from: was.tolerance, to: tolerance, signature }]
  }

  claim @due() == was.due() and drift.runs(@history) == drift.runs(was.history)

  // The tolerance can't be widened to do away with a check that failed when it was logged.
  claim every check in @history.checks {
    limits.past_tolerance(self, check.revision) == limits.past_tolerance(was, check.revision)
  }

  claim every failure in failures.waiting(was) {
    if failure.has_failed(limits.of_check_as_of(was, failure, failure.revision)) {
      failures.waiting(self).has(failure)
    }
  }

  if not signature.is_named() or signature.reason.is_blank() { fail ToleranceRefusal.unsigned }
  if tolerance == @tolerance { fail ToleranceRefusal.unchanged }

  @tolerance_changes.push(ToleranceChange { from: @tolerance, to: tolerance, signature })
  @tolerance = tolerance
  proof failures.change_clears_none(was, self)
}

// A check is logged under the present tolerance. If it's late, its day's counts too.
pub fn Gauge.log(edit self, check: Check, today: Date) {
  claim if fails { identical(self, old self) }
  claim if succeeds {
    is_permutation(
      @history.checks,
      old @history.checks + [Check { ..check, revision: @tolerance_changes.size }],
    )
  }

  @history.add(Check { ..check, revision: @revision() }, today)
}

pub fn Gauge.strike(edit self, mistaken: Check, signature: Signature) {
  claim succeeds == (old @history.checks).has(mistaken)
  claim if fails { identical(self, old self) }
  claim if succeeds {
    is_permutation(@history.checks + [mistaken], old @history.checks)
  }

  claim if succeeds {
    @struck == old @struck + [StruckCheck { check: mistaken, signature }]
  }

  @history.remove(mistaken)
  @struck.push(StruckCheck { check: mistaken, signature })
}

// The new entry keeps the old one's tolerance, or mending a note could clear a failure.
pub fn Gauge.correct(edit self, mistaken: Check, corrected: Check, signature: Signature) {
  claim if fails { identical(self, old self) }
  claim if succeeds {
    is_permutation(
      @history.checks + [mistaken],
      old @history.checks + [Check { ..corrected, revision: mistaken.revision }],
    )
  }

  claim if succeeds {
    @struck == old @struck + [StruckCheck { check: mistaken, signature }]
  }

  var revised = @history
  revised.remove(mistaken)
  revised.add(Check { ..corrected, revision: mistaken.revision }, signature.day)
  @history = revised
  @struck.push(StruckCheck { check: mistaken, signature })
}

// An engineer may always shorten an interval, but may lengthen it only as far as is proposed on
// the day of the signature.
pub fn Gauge.approve(edit self, months: Months, signature: Signature, model_rate: Percent) {
  spec was = old self
  spec is_proposed = advice.advise(was, model_rate, signature.day) is :lengthen(most)
    and was.months() < months <= most
  claim succeeds == (not signature.name.is_blank() and (months < was.months() or is_proposed))
  claim if fails { identical(self, was) }
  claim if succeeds {
    @months() == months and @last_approval()?.signature == signature
  }

  claim if succeeds { adds_decision(was, self, :approved, months, signature) }
  claim if @months() > was.months() { assurances.has_clean_recent_record(was) }
  claim if @months() > was.months() { assurances.is_on_time(was, signature.day) }

  if not signature.is_named() { fail DecisionRefusal.unsigned }
  if months == @months() { fail DecisionRefusal.unchanged }
  if months > @longest_allowed(model_rate, signature.day) { fail DecisionRefusal.not_proposed }

  @decisions.push(@decision(:approved, months, signature, model_rate))
}

fn Gauge.decision(
  self,
  verdict: Verdict,
  to: Months,
  signature: Signature,
  model_rate: Percent,
) -> Decision {
  (grounds, signed_for) = (@grounds(model_rate), failures.waiting(self))
  Decision { verdict, from: @months(), to, signature, grounds, signed_for }
}

// The record has one more decision, which is this one, and the earlier ones are as they were.
spec fn adds_decision(
  was: Gauge,
  now: Gauge,
  verdict: Verdict,
  months: Months,
  signature: Signature,
) -> Bool {
  latest = now.decisions.last() else return false
  now.decisions == was.decisions + [latest]
    and (latest.verdict, latest.signature) == (verdict, signature)
    and (latest.from, latest.to) == (was.months(), months)
    and (latest.grounds.checks, latest.grounds.struck) == (was.history.checks.size, was.struck.size)
    and latest.grounds.last_checked == was.history.checks.last()?.day
    and latest.grounds.revision == was.tolerance_changes.size
    and latest.signed_for == failures.waiting(was)
}

pub fn Gauge.longest_allowed(self, model_rate: Percent, today: Date) -> Months {
  claim if result > @months() {
    assurances.has_clean_recent_record(self) and assurances.is_on_time(self, today)
  }

  if advice.advise(self, model_rate, today) is :lengthen(months) { months } else { @months() }
}

pub fn Gauge.decline(edit self, months: Months, signature: Signature, model_rate: Percent) {
  claim @due() == (old self).due()
  claim if fails { identical(self, old self) }
  claim if succeeds { adds_decision(old self, self, :declined, months, signature) }
  claim if succeeds { not signature.name.is_blank() }

  if not signature.is_named() { fail DecisionRefusal.unsigned }
  if advice.advise(self, model_rate, signature.day).proposed() != months {
    fail DecisionRefusal.not_proposed
  }

  if @has_declined(months) { fail DecisionRefusal.already_declined }

  @decisions.push(@decision(:declined, months, signature, model_rate))
}

// Signs for all of the failures that are waiting.
pub fn Gauge.sign_off(edit self, signature: Signature) {
  spec waiting = failures.waiting(old self)
  claim succeeds == (not signature.name.is_blank() and not waiting.is_empty())
  claim if fails { identical(self, old self) }
  claim if succeeds {
    @sign_offs
      == old @sign_offs
        + [SignOff { signature, failures: waiting, struck: @struck.size, revision: @revision() }]
  }

  claim if succeeds { failures.waiting(self).is_empty() }

  // It never moves a due date, or opens the way to a longer interval.
  claim @due() == (old self).due()
  claim every rate: Percent {
    every day: Date {
      advice.advise(self, rate, day) == advice.advise(old self, rate, day)
    }
  }

  claim if succeeds { not assurances.has_clean_recent_record(self) }

  shown = failures.waiting(self)
  if not signature.is_named() { fail DecisionRefusal.unsigned }
  if shown.is_empty() { fail DecisionRefusal.nothing_waiting }

  @sign_offs.push(SignOff {
    signature,
    failures: shown,
    struck: @struck.size,
    revision: @revision(),
  })

  proof failures.signing_clears(old self, self, signature)
}

// A proposal that was declined stays declined until the gauge's own evidence changes, whether by a
// new check, one that's entered late, a correction or a change of tolerance.
pub fn Gauge.has_declined(self, months: Months) -> Bool {
  latest = @decisions.last() else return false

  // An earlier version may have worked out another rate from the same checks.
  seen = latest.grounds
  has_same_grounds = seen == Grounds { ..@grounds(seen.model_rate), own_rate: seen.own_rate }
  latest.verdict == :declined and latest.to == months and has_same_grounds
}

fn Gauge.grounds(self, model_rate: Percent) -> Grounds {
  Grounds {
    checks: @history.checks.size,
    failures: @found_out_count(),
    last_checked: @last_checked(),
    own_rate: projection.fastest_rate(@history),
    model_rate,
    struck: @struck.size,
    revision: @revision(),
  }
}
