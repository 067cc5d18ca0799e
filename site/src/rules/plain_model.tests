// Compares the rules with a plain version of README.md's method, through a gauge's whole life. It
// counts in days and hundredths of a percent, and mustn't share any code with the rules.
import time { Date }
import ./advice { Advice }
import ./check { Check, Percent, Reading }
import ./examples { gauge_of, signed, today, with_older_decisions, yearly }
import ./failures
import ./fleet
import ./gauge { Gauge, Months, Signature }

const tolerance = 100
const first_day = Date { year: 1951, month: 1, day: 31 }
const steps: List<Months> = [1, 2, 3, 4, 6, 9, 12, 18, 24, 36, 48]

// Another gauge of the same model has had one run, at this rate.
const peer_rate = 30

// Only one test point ever has an error.
data Visit { day: Date, found: i8, left: i8, is_signed_for: Bool = false }
data Approval { was_shorter: Bool, day: Date, latest_visit: Visit? }

data Plain {
  months: Months,
  visits: List<Visit> = [],
  approval: Approval? = none,
  declined: Months? = none,
  is_retired: Bool = false,
  // It's this many days after the latest visit, so a week's recheck is entered late.
  idle_days: Int = 30,
}

fn Visit.was_found_out(self) -> Bool { Int(@found).abs() > tolerance }
fn Visit.has_failed(self) -> Bool { @was_found_out() or Int(@left).abs() > tolerance }

fn gap(from: Visit, to: Visit) -> Int { time.days_between(from.day, to.day) }

// The days that each run lasted and its rate, latest first.
fn Plain.runs(self) -> List<(Int, Int)> {
  var runs = List<(Int, Int)>()
  for i in reverse 1..max(@visits.size, 1) {
    days = gap(@visits[i - 1], @visits[i])
    moved = (Int(@visits[i].found) - @visits[i - 1].left).abs()
    runs.push((days, (moved * 365).ceil_div(max(days, 30))))
  }

  runs
}

fn Plain.model_rate(self) -> Int {
  rates = @runs().map(run => run.1) + [peer_rate]
  rates.filter(rate => rates.count(other => other <= rate) * 10 >= rates.size * 9).min() else 0
}

fn Plain.due(self) -> Date? {
  if @is_retired { none } else { (try @visits.last()).day.plus_months(@months) }
}

fn Plain.now(self) -> Date {
  latest = @visits.last()?.day else first_day
  latest.plus_days(@idle_days) else panic("the day is in range")
}

fn Plain.recent_failures(self) -> List<Visit> {
  last = @visits.last() else return []
  var failures = List<Visit>()
  for age, visit in @visits.reversed() {
    if visit.has_failed() and (age < 3 or gap(visit, last) <= 731) { failures.insert(0, visit) }
  }

  failures
}

fn Plain.waiting_failures(self) -> List<Visit> {
  @recent_failures().filter(visit => not visit.is_signed_for)
}

fn Plain.sign(edit self) {
  shown = @waiting_failures()
  for edit visit in @visits {
    if shown.has(visit) { visit.is_signed_for = true }
  }
}

fn Plain.advice(self) -> Advice {
  last = @visits.last() else return :keep
  margin = tolerance - Int(last.left).abs()
  if @is_retired { return :keep }
  if margin < 0 { return :repair }

  runs = @runs()
  recent = runs[..min(runs.size, 4)]
  rate = recent.map(run => run.1).max() else return :keep
  is_just_approved = @approval is some(approval) and last.day < approval.day
  is_answered = @approval?.was_shorter == true
    and @approval?.latest_visit is some(seen)
    and seen.day == last.day
    and seen.was_found_out()
  if @months > 1 and (rate * @months > margin * 12 or (last.was_found_out() and not is_answered)) {
    return :shorten(steps.last_where(step => step < @months and rate * step <= margin * 12) else 1)
  }

  if not @recent_failures().is_empty() { return :keep }
  if @due() is some(due) and due < @now() { return :keep }

  longer = steps.first_where(step => step > @months) else return :keep
  is_tried = not is_just_approved and recent.any(run => run.0 >= @months * 365 * 9 / 120)
  has_room = max(rate, @model_rate()) * longer * 5 <= margin * 12 * 4
  has_history = runs.count(run => run.0 >= 21) >= 3
  if has_history and is_tried and has_room { :lengthen(longer) } else { :keep }
}

fn Plain.waiting(self) -> Months? {
  if @advice().proposed() == @declined { none } else { @advice().proposed() }
}

// These errors are steady, at the limit or just past it, so that every kind of advice comes up.
table Outcome | found: i8 | left: i8 {
  steady      | 0         | 0
  slow        | 8         | -5
  fast        | -60       | 0
  at_limit    | 100       | 100
  just_out    | 101       | 0
  far_out     | -127      | 10
  left_out    | 0         | -101
}

table Wait     | days: Int {
  week         | 7
  twenty_days  | 20
  three_weeks  | 21
  half_year    | 182
  year         | 365
  two_years    | 731
  entered_late | -100
}

type Step =
  | log(Wait, Outcome)
  | steady_years
  | wait_until_due(and_a_day: Bool)
  | correct(place: u8, Outcome)
  | strike(place: u8)
  | approve_proposal
  | approve(Months)
  | decline
  | sign_off
  | retire_or_return

type Steps = List<Step> where it.size <= 24

fn check_of(visit: Visit) -> Check {
  exact = Reading { found: 0, left: 0 }
  off = Reading { found: Percent.units(visit.found), left: Percent.units(visit.left) }
  Check { day: visit.day, readings: [exact, off, exact] }
}

data Pair { gauge: Gauge, plain: Plain }

fn Pair.log(edit self, wait: Wait, outcome: Outcome) {
  latest = @plain.visits.last()?.day else first_day
  day = latest.plus_days(wait.days) else panic("the day is in range")
  visit = Visit { day, found: outcome.found, left: outcome.left }
  if day > today or @plain.visits.any(other => other.day == day) {
    expect @gauge.log(check_of(visit), today) fails _
    return
  }

  expect @gauge.log(check_of(visit), today) succeeds
  @plain.declined = none
  @plain.idle_days = 30
  @plain.visits.push(visit)
  @plain.visits.sort_by(it => it.day)
}

fn Pair.approve(edit self, months: Months) {
  is_proposed = @plain.advice() is :lengthen(most) and @plain.months < months <= most
  rate = Percent.units(@plain.model_rate())
  day = @plain.now()
  if months >= @plain.months and not is_proposed {
    expect @gauge.approve(months, Signature { name: "Eve", day }, rate) fails _
    return
  }

  expect @gauge.approve(months, Signature { name: "Eve", day }, rate) succeeds
  @plain.approval = Approval {
    was_shorter: months < @plain.months,
    day,
    latest_visit: @plain.visits.last(),
  }

  @plain.declined = none
  @plain.months = months
  @plain.sign()
}

fn Pair.apply(edit self, step: Step) {
  match step {
    :log(wait, outcome) => @log(wait, outcome)
    :steady_years => for _ in 0..3 { @log(:year, :steady) }
    :wait_until_due(and_a_day) => if @plain.visits.last() is some(last)
        and @plain.due() is some(due) {
      @plain.idle_days = time.days_between(last.day, due) + if and_a_day { 1 } else { 0 }
    }
    :correct(place, outcome) => if not @plain.visits.is_empty() {
      @plain.declined = none
      edit visit = @plain.visits[place % @plain.visits.size]
      mistaken = check_of(visit)
      (visit.found, visit.left, visit.is_signed_for) = (outcome.found, outcome.left, false)
      @gauge.correct(mistaken, check_of(visit), signed("Bo"))
    }
    :strike(place) => if not @plain.visits.is_empty() {
      @plain.declined = none
      mistaken = @plain.visits.remove(place % @plain.visits.size)
      @gauge.strike(check_of(mistaken), signed("Bo"))
    }
    :approve_proposal => if @plain.advice().proposed() is some(months) { @approve(months) }
    :approve(months) => @approve(months)
    :decline => if @plain.waiting() is some(months) {
      @plain.declined = months
      @plain.sign()
      signature = Signature { name: "Eve", day: @plain.now() }
      @gauge.decline(months, signature, Percent.units(@plain.model_rate()))
    }
    :sign_off => if not @plain.waiting_failures().is_empty() {
      @plain.sign()
      @gauge.sign_off(signed("Eve"))
    }
    :retire_or_return => {
      @plain.is_retired = not @plain.is_retired
      @gauge.set_retired(@plain.is_retired)
    }
  }
}

test "a gauge's advice, due date and failures follow the plain method" (first: u8, life: Steps) {
  months = steps[first % steps.size]
  peer = gauge_of(yearly([0, Percent.units(peer_rate)]), tag: "PI-2")
  var pair = Pair { gauge: gauge_of([], months: months), plain: Plain { months } }
  for step in life {
    pair.apply(step)
    outlook = fleet.survey([pair.gauge, peer], pair.plain.now()).outlooks[0]
    expect outlook.gauge.history.checks == pair.plain.visits.map(check_of)
    expect outlook.model.rate_for_advice().units == pair.plain.model_rate()
    expect (outlook.advice, outlook.gauge.due()) == (pair.plain.advice(), pair.plain.due())
    expect outlook.waiting_proposal() == pair.plain.waiting()
    expect outlook.waiting_failures == pair.plain.waiting_failures().map(check_of)

    // Decisions that didn't list their failures may cover fewer, but never more.
    if not outlook.waiting_failures.is_empty() {
      still_waiting = failures.waiting(with_older_decisions(pair.gauge))
      expect outlook.waiting_failures.all(failure => still_waiting.has(failure))
    }
  }
}
