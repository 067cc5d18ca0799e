// Compares the rules with a plain version of README.md's method, through a gauge's whole life. It
// counts in days and hundredths of a percent, and mustn't share any code with the rules.
import time { Date }
import ./advice { Advice }
import ./check { Check, Percent, Reading }
import ./examples { gauge_of, revising, signed, today, with_older_decisions, yearly }
import ./failures
import ./fleet { Health }
import ./gauge { Gauge }
import ./record { Months, Signature }

const first_day = Date { year: 1951, month: 1, day: 31 }
const steps: List<Months> = [1, 2, 3, 4, 6, 9, 12, 18, 24, 36, 48]

// Another gauge has had one run, at this rate. It's an Acme, as this one is at first.
const peer_rate = 30

table Make | model: Str {
  acme     | "Acme"
  bolt     | "Bolt"
}

// Only one test point ever has an error. A visit keeps the tolerance that it was logged under, and
// the one that was in force when it was made.
data Visit {
  day: Date,
  found: i8?,
  left: i8,
  new_unit: Make?,
  tolerance: Int,
  tolerance_of_day: Int,
  revision: Size,
  is_signed_for: Bool = false,
}

// A run's rate, and which unit had it, counting from 0.
data Run { days: Int, rate: Int, unit: Int, make: Make }

data Approval { was_shorter: Bool, day: Date, latest_visit: Visit?, tolerance: Int }

data Change { day: Date, to: Int }

data Plain {
  first_months: Months,
  months: Months,
  tolerance: Int = 100,
  changes: List<Change> = [],
  visits: List<Visit> = [],
  approval: Approval? = none,
  declined: Months? = none,
  is_retired: Bool = false,
  // It's this many days after the latest visit, so a week's recheck is entered late.
  idle_days: Int = 30,
}

fn is_over(error: i8?, tolerance: Int) -> Bool {
  error is some(known) and Int(known).abs() > tolerance
}

fn Visit.breaks_any(self, error: i8?, present: Int) -> Bool {
  [present, @tolerance, @tolerance_of_day].any(tolerance => is_over(error, tolerance))
}

fn Visit.was_found_out(self, present: Int) -> Bool { @breaks_any(@found, present) }

fn Visit.has_failed(self, present: Int) -> Bool {
  @found is none or @was_found_out(present) or @breaks_any(@left, present)
}

fn gap(from: Visit, to: Visit) -> Int { time.days_between(from.day, to.day) }

// The make of each unit that the first `count` visits knew.
fn Plain.units(self, count: Size) -> List<Make> {
  var makes: List<Make> = [:acme]
  makes + @visits[..count].filter_map(visit => visit.new_unit)
}

fn Plain.make(self) -> Make {
  @units(@visits.size).last() else panic("there's a first unit")
}

// Every unit's runs, latest first.
fn Plain.runs(self) -> List<Run> {
  var runs = List<Run>()
  for i in reverse 1..max(@visits.size, 1) {
    days = gap(@visits[i - 1], @visits[i])
    moved = (Int(@visits[i].found else continue) - @visits[i - 1].left).abs()
    unit = @units(i).size - 1
    runs.push(Run {
      days,
      rate: (moved * 365).ceil_div(max(days, 30)),
      unit,
      make: @units(i)[unit],
    })
  }

  runs
}

fn Plain.own_runs(self) -> List<Run> {
  @runs().filter(run => run.unit == @units(@visits.size).size - 1)
}

// A model's runs, its checks, and how many of those found it out.
fn Plain.tally(self, make: Make) -> (Int, Int, Int) {
  var checks = if make == :acme { 2 } else { 0 }, failures = 0
  for i, visit in @visits {
    if @units(i).last() != make or visit.found is none { continue }
    checks += 1
    if visit.was_found_out(@tolerance) { failures += 1 }
  }

  (@rates(make).size, checks, failures)
}

fn Plain.rates(self, make: Make) -> List<Int> {
  var rates = @runs().filter(run => run.make == make).map(run => run.rate)
  if make == :acme { rates.push(peer_rate) }
  rates
}

fn Plain.has_long_run(self) -> Bool { @own_runs().any(run => run.days >= 21) }

fn Plain.recent_runs(self) -> List<Run> {
  var recent = List<Run>()
  for run in @own_runs() {
    if recent.count(later => later.days >= 21) < 4 { recent.push(run) }
  }

  recent
}

fn Plain.cautious_rate(self) -> Int? {
  var rates = @recent_runs().map(run => run.rate)
  if not @has_long_run() and not @rates(@make()).is_empty() { rates.push(@model_rate()) }
  rates.max()
}

fn Plain.exit(self) -> Date? {
  last = try @visits.last()
  margin = @tolerance - Int(last.left).abs()
  if margin < 0 { return last.day }

  rate = try @cautious_rate()
  if rate == 0 or margin * 365 / rate - @idle_days >= 3653 { return none }
  last.day.plus_days(margin * 365 / rate)
}

fn Plain.was_unit_found_out(self) -> Bool {
  for visit in @visits.reversed() {
    if visit.new_unit is not none { return false }
    if visit.was_found_out(@tolerance) { return true }
  }

  false
}

fn Plain.health(self) -> Health {
  due = @due() else return :unknown
  if @advice() == :repair { return :left_out }
  if @exit() is some(exit) and (exit < due or exit < @now()) { return :at_risk }
  if @has_long_run() { return :holding }

  is_model_tried = @make() == :acme or @runs().any(run => run.make == @make() and run.days >= 21)
  if is_model_tried and not @was_unit_found_out() { :holding } else { :unknown }
}

fn Plain.model_rate(self) -> Int {
  rates = @rates(@make())
  rates.filter(rate => rates.count(other => other <= rate) * 10 >= rates.size * 9).min() else 0
}

fn Plain.due(self) -> Date? {
  if @is_retired { none } else { (try @visits.last()).day.plus_months(@months) }
}

fn Plain.now(self) -> Date {
  latest = @visits.last()?.day else first_day
  latest.plus_days(@idle_days) else panic("the day is in range")
}

fn Plain.recent_failures(self) -> List<Visit> {
  last = @visits.last() else return []
  var failures = List<Visit>()
  for age, visit in @visits.reversed() {
    if visit.has_failed(@tolerance) and (age < 3 or gap(visit, last) <= 731) {
      failures.insert(0, visit)
    }
  }

  failures
}

fn Plain.waiting_failures(self) -> List<Visit> {
  @recent_failures().filter(visit => not visit.is_signed_for)
}

fn Plain.sign(edit self) {
  shown = @waiting_failures()
  for edit visit in @visits {
    if shown.has(visit) { visit.is_signed_for = true }
  }
}

fn Plain.advice(self) -> Advice {
  last = @visits.last() else return :keep
  margin = @tolerance - Int(last.left).abs()
  if @is_retired { return :keep }
  if margin < 0 { return :repair }

  runs = @own_runs()
  is_new = @units(@visits.size).size > 1
  goes_back = is_new and not @has_long_run() and @months > @first_months
  if goes_back and runs.is_empty() { return :shorten(@first_months, :unearned) }

  recent = @recent_runs()
  rate = recent.map(run => run.rate).max() else return :keep
  is_just_approved = @approval is some(approval)
    and (last.day < approval.day or last.day == approval.latest_visit?.day)
  is_answered = @approval is some(change)
    and change.was_shorter
    and change.latest_visit is some(seen)
    and seen.day == last.day
    and seen.was_found_out(change.tolerance)
  has_just_failed = is_over(last.found, @tolerance) and not is_answered
  if @months > 1 and (rate * @months > margin * 12 or has_just_failed) {
    own = steps.last_where(step => step < @months and rate * step <= margin * 12) else 1
    if not goes_back or own <= @first_months {
      return :shorten(own, if has_just_failed { :found_out } else { :fast_drift })
    }
  }

  if goes_back { return :shorten(@first_months, :unearned) }
  if not @recent_failures().is_empty() { return :keep }
  if @due() is some(due) and due < @now() { return :keep }

  longer = steps.first_where(step => step > @months) else return :keep
  is_tried = not is_just_approved and recent.any(run => run.days >= @months * 365 * 9 / 120)
  has_room = max(rate, @model_rate()) * longer * 5 <= margin * 12 * 4
  has_history = runs.count(run => run.days >= 21) >= 3
  if has_history and is_tried and has_room { :lengthen(longer) } else { :keep }
}

fn Plain.waiting(self) -> Months? {
  if @advice().proposed() == @declined { none } else { @advice().proposed() }
}

// These errors are steady, at the limit or just past it, so that every kind of advice comes up.
table Outcome | found: i8 | left: i8 {
  steady      | 0         | 0
  slow        | 8         | -5
  fast        | -60       | 0
  at_limit    | 100       | 100
  just_out    | 101       | 0
  far_out     | -127      | 10
  left_out    | 0         | -101
}

table Wait     | days: Int {
  week         | 7
  twenty_days  | 20
  three_weeks  | 21
  half_year    | 182
  year         | 365
  two_years    | 731
  entered_late | -100
}

table Limit    | hundredths: Int {
  tight        | 7
  just_tighter | 99
  first        | 100
  just_wider   | 101
  wide         | 300
}

data Swap { make: Make, is_read: Bool }

// `revision` is how many changes had been recorded when the visit was first entered.
fn Plain.visit_of(self, day: Date, outcome: Outcome, swap: Swap?, revision: Size) -> Visit {
  Visit {
    day,
    found: if swap?.is_read == false { none } else { outcome.found },
    left: outcome.left,
    new_unit: swap?.make,
    tolerance: @changes[..revision].last()?.to else 100,
    tolerance_of_day: @tolerance_on(day, revision),
    revision,
  }
}

fn Plain.tolerance_on(self, day: Date, revision: Size) -> Int {
  var tolerance = 100
  for i, change in @changes {
    if change.day < day or (change.day == day and i < revision) { tolerance = change.to }
  }

  tolerance
}

fn Plain.can_take(self, day: Date) -> Bool {
  day.year >= 1950 and day <= today and not @visits.any(other => other.day == day)
}

// The day that's this long after the latest visit, or that day itself.
fn Plain.after(self, wait: Wait?) -> Date {
  latest = @visits.last()?.day else first_day
  latest.plus_days(wait?.days else 0) else panic("the day is in range")
}

type Step =
  | log(Wait, Outcome)
  | replace(Wait, Outcome, Swap)
  | steady_years
  | steady_weeks
  | wait_until_due(and_a_day: Bool)
  | wait_for_years(u8)
  | correct(place: u8, Outcome, Swap?)
  | redate(place: u8, Wait)
  | strike(place: u8)
  | approve_proposal
  | approve(Months)
  | decline
  | sign_off
  | change_tolerance(Limit, Wait?)
  | retire_or_return

type Steps = List<Step> where it.size <= 24

fn check_of(visit: Visit) -> Check {
  var exact = Reading { found: none, left: 0 }
  var off = Reading { found: none, left: Percent.units(visit.left) }
  if visit.found is some(error) {
    (exact.found, off.found) = (some(0), some(Percent.units(error)))
  }

  Check {
    day: visit.day,
    readings: [exact, off, exact],
    new_model: visit.new_unit.map(make => "{make.model}"),
    revision: visit.revision,
  }
}

data Pair { gauge: Gauge, plain: Plain }

fn Pair.log(edit self, wait: Wait, outcome: Outcome, swap: Swap? = none) {
  day = @plain.after(wait)
  visit = @plain.visit_of(day, outcome, swap, @plain.changes.size)
  if not @plain.can_take(day) {
    expect @gauge.log(check_of(visit), today) fails _
    return
  }

  expect @gauge.log(Check { ..check_of(visit), revision: 0 }, today) succeeds
  @plain.declined = none
  @plain.idle_days = 30
  @plain.visits.push(visit)
  @plain.visits.sort_by(it => it.day)
}

fn Pair.correct(edit self, mistaken: Visit, mended: Visit) {
  @plain.declined = none
  @plain.visits.retain(visit => visit != mistaken)
  @plain.visits.push(mended)
  @plain.visits.sort_by(it => it.day)
  @gauge.correct(check_of(mistaken), Check { ..check_of(mended), revision: 0 }, signed("Bo"))
}

// A change is never dated before a visit or a change that's already on the record.
fn Pair.change_tolerance(edit self, limit: Limit, wait: Wait?) {
  day = max(max(@plain.after(wait), @plain.after(none)), @plain.changes.last()?.day else first_day)
  @plain.declined = none
  @plain.tolerance = limit.hundredths
  @plain.changes.push(Change { day, to: limit.hundredths })
  @gauge.change_tolerance(Percent.units(limit.hundredths), Signature { ..revising, day })
}

fn Pair.approve(edit self, months: Months) {
  is_proposed = @plain.advice() is :lengthen(most) and @plain.months < months <= most
  rate = Percent.units(@plain.model_rate())
  day = @plain.now()
  if months >= @plain.months and not is_proposed {
    expect @gauge.approve(months, Signature { name: "Eve", day }, rate) fails _
    return
  }

  expect @gauge.approve(months, Signature { name: "Eve", day }, rate) succeeds
  @plain.approval = Approval {
    was_shorter: months < @plain.months,
    day,
    latest_visit: @plain.visits.last(),
    tolerance: @plain.tolerance,
  }

  @plain.declined = none
  @plain.months = months
  @plain.sign()
}

fn Pair.apply(edit self, step: Step) {
  match step {
    :log(wait, outcome) => @log(wait, outcome)
    :replace(wait, outcome, swap) => @log(wait, outcome, swap: swap)
    :steady_years => for _ in 0..3 { @log(:year, :steady) }
    :steady_weeks => for _ in 0..4 { @log(:week, :steady) }
    :wait_until_due(and_a_day) => if @plain.visits.last() is some(last)
        and @plain.due() is some(due) {
      @plain.idle_days = time.days_between(last.day, due) + if and_a_day { 1 } else { 0 }
    }
    :wait_for_years(years) => @plain.idle_days = 365 * Int(years % 16)
    :correct(place, outcome, swap) => if not @plain.visits.is_empty() {
      visit = copy @plain.visits[place % @plain.visits.size]
      @correct(visit, @plain.visit_of(visit.day, outcome, swap, visit.revision))
    }
    :redate(place, wait) => if not @plain.visits.is_empty() {
      visit = copy @plain.visits[place % @plain.visits.size]
      day = @plain.after(wait)
      if not @plain.can_take(day) { return }
      tolerance_of_day = @plain.tolerance_on(day, visit.revision)
      @correct(visit, Visit { ..visit, day, tolerance_of_day, is_signed_for: false })
    }
    :strike(place) => if not @plain.visits.is_empty() {
      @plain.declined = none
      mistaken = @plain.visits.remove(place % @plain.visits.size)
      @gauge.strike(check_of(mistaken), signed("Bo"))
    }
    :approve_proposal => if @plain.advice().proposed() is some(months) { @approve(months) }
    :approve(months) => @approve(months)
    :decline => if @plain.waiting() is some(months) {
      @plain.declined = months
      @plain.sign()
      signature = Signature { name: "Eve", day: @plain.now() }
      @gauge.decline(months, signature, Percent.units(@plain.model_rate()))
    }
    :sign_off => if not @plain.waiting_failures().is_empty() {
      @plain.sign()
      @gauge.sign_off(signed("Eve"))
    }
    :change_tolerance(limit, wait) => if limit.hundredths != @plain.tolerance {
      @change_tolerance(limit, wait)
    }
    :retire_or_return => {
      @plain.is_retired = not @plain.is_retired
      @gauge.set_retired(@plain.is_retired)
    }
  }
}

test "a gauge's advice, due date, outlook and failures follow the plain method" (
  first: u8,
  life: Steps,
) {
  months = steps[first % steps.size]
  peer = gauge_of(yearly([0, Percent.units(peer_rate)]), tag: "PI-2")
  var pair = Pair {
    gauge: gauge_of([], months: months),
    plain: Plain { first_months: months, months },
  }

  for step in life {
    pair.apply(step)
    plant = fleet.survey([pair.gauge, peer], pair.plain.now())
    outlook = plant.find("PI-1") else panic("the gauge is there")
    expect outlook.gauge.history.checks == pair.plain.visits.map(check_of)
    expect outlook.model.rate_for_advice().units == pair.plain.model_rate()
    expect (outlook.advice, outlook.gauge.due()) == (pair.plain.advice(), pair.plain.due())
    expect outlook.model.name == pair.plain.make().model
    expect outlook.health() == pair.plain.health()
    projected = (outlook.forecast.basis.rate()?.units, outlook.forecast.earliest_exit)
    if pair.plain.due() is not none and pair.plain.health() == :unknown {
      expect projected == (none, none)
    } else {
      expect projected == (pair.plain.cautious_rate(), pair.plain.exit())
    }

    for make in Make.all {
      model = plant.models.first_where(it => it.name == make.model)
      tally = (model?.run_count else 0, model?.check_count else 0, model?.found_out_count else 0)
      expect tally == pair.plain.tally(make)
    }

    expect outlook.waiting_proposal() == pair.plain.waiting()
    expect outlook.waiting_failures == pair.plain.waiting_failures().map(check_of)

    // Decisions that didn't list their failures may cover fewer, but never more.
    if not outlook.waiting_failures.is_empty() {
      still_waiting = failures.waiting(with_older_decisions(pair.gauge))
      expect outlook.waiting_failures.all(failure => still_waiting.has(failure))
    }
  }
}
