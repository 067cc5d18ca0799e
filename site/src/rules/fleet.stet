// All that the page works out about a plant's gauges, each seen beside the others of its model.
import time { Date }
import unicode
import ./advice { Advice }
import ./assurances { has_clean_recent_record, has_had_long_run, has_unit_failed, is_on_time }
import ./check { Check, Percent }
import ./drift
import ./failures
import ./forecast { Forecast }
import ./gauge { Gauge }
import ./peers
import ./projection
import ./record { Months }
import ./units { Unit }

pub const soon_days = 30

pub type Timing = overdue | due_soon | later | never_checked | retired

pub type Health = left_out | at_risk | holding | unknown

pub data Model {
  name: Text,
  unit_count: Size,
  run_count: Size,
  has_long_run: Bool,
  check_count: Int,
  found_out_count: Int,
  median_rate: Percent?,
  high_rate: Percent?,
  outlier_limit: Percent?,
}

pub type Outlook {
  pub readonly gauge: Gauge,
  pub readonly model: Model,
  pub readonly as_of: Date,
  pub readonly average_rate: Percent?,
  pub readonly own_rate: Percent?,
  pub readonly forecast: Forecast,
  pub readonly likely_exit: Date?,
  pub readonly advice: Advice,
  pub readonly waiting_failures: List<Check>,
}
  // The screens read their advice from here, so the rules have to hold of it here too.
  claim @advice == advice.advise(@gauge, @model.rate_for_advice(), @as_of)
  claim @own_rate == projection.fastest_rate(@gauge.history)
  claim @forecast == forecast.of(@gauge, @model, @as_of)
  claim @average_rate == peers.average_rate(drift.runs(@gauge.history))
  claim @likely_exit == projection.likely_exit(@gauge.history, @gauge.tolerance, @as_of)
  claim @waiting_failures == failures.waiting(@gauge)
  claim if @advice is :shorten(months, _) { months < @gauge.months() }
  claim if @advice is :lengthen(months) {
    months > @gauge.months() and has_clean_recent_record(@gauge) and is_on_time(@gauge, @as_of)
  }
  // A unit that nothing speaks for is projected only to warn that it's at risk.
  claim if not has_had_long_run(@gauge.history)
      and (has_unit_failed(@gauge) or not @model.has_long_run) {
        @forecast.basis.rate() is none or @forecast.is_at_risk or @gauge.due() is none
      }

// `units` has every unit that has served, under the key of its model's name.
pub data Fleet { models: List<Model>, units: Map<Text, List<Unit>>, outlooks: List<Outlook> }

pub fn survey(gauges: [Gauge], today: Date) -> Fleet {
  // No gauge is left off the schedule, and none is shown as anything but what was saved.
  claim every gauge in gauges {
    any outlook in result.outlooks { outlook.gauge == gauge }
  }

  claim every outlook in result.outlooks { gauges.has(outlook.gauge) and outlook.as_of == today }

  sorted = gauges.sorted_by(it => it.tag)
  served = units_by_model(sorted)
  var models = Map<Text, Model>()
  for key, family in served { models[key] = summarize(family) }

  Fleet { models: models.values(), outlooks: outlooks_of(sorted, models, today), units: served }
}

fn outlooks_of(gauges: [Gauge], models: Map<Text, Model>, today: Date) -> List<Outlook> {
  claim every gauge in gauges {
    any outlook in result { outlook.gauge == gauge }
  }

  claim every outlook in result { gauges.has(outlook.gauge) and outlook.as_of == today }

  families = by_model(gauges)
  var outlooks = List<Outlook>()
  for i, family in families {
    invariant outlooks.map(outlook => outlook.gauge) == families[..i].flat_map(it => it)

    model = models.get(model_key(family[0])) else panic("a gauge's present unit has a model")
    outlooks.append(family.map(gauge => outlook_of(gauge, model, today)))
  }

  outlooks
}

fn by_model(gauges: [Gauge]) -> List<List<Gauge>> {
  claim every gauge in gauges {
    any family in result { family.has(gauge) }
  }

  claim every family in result {
    every gauge in family { gauges.has(gauge) }
  }

  var families = Map<Text, List<Gauge>>()
  for i, gauge in gauges {
    invariant every done in gauges[..i] {
      families.get(model_key(done)) is some(family) and family.has(done)
    }

    invariant every _, family in families {
      every member in family { gauges.has(member) }
    }

    families.get_or_insert(model_key(gauge), []).push(gauge)
  }

  families.values()
}

fn model_key(gauge: Gauge) -> Text { unicode.name_key(gauge.model()) }

// A removed unit counts under its own model, as a retired gauge does.
fn units_by_model(gauges: [Gauge]) -> Map<Text, List<Unit>> {
  var families = Map<Text, List<Unit>>()
  for unit in take gauges.flat_map(units.of) {
    families.get_or_insert(unicode.name_key(unit.model), []).push(unit)
  }

  families
}

fn summarize(family: [Unit]) -> Model {
  runs = family.flat_map(unit => unit.runs)
  averages = family.filter_map(unit => unit.average_rate())
  Model {
    name: family[0].model,
    unit_count: family.size,
    run_count: runs.size,
    has_long_run: runs.any(run => run.is_long()),
    check_count: family.sum(unit => unit.check_count),
    found_out_count: family.sum(unit => unit.found_out_count),
    median_rate: peers.median(averages),
    high_rate: peers.model_rate(runs),
    outlier_limit: peers.outlier_limit(averages),
  }
}

fn outlook_of(gauge: Gauge, model: Model, today: Date) -> Outlook {
  Outlook {
    gauge,
    model,
    as_of: today,
    average_rate: peers.average_rate(drift.runs(gauge.history)),
    own_rate: projection.fastest_rate(gauge.history),
    forecast: forecast.of(gauge, model, today),
    likely_exit: projection.likely_exit(gauge.history, gauge.tolerance, today),
    advice: advice.advise(gauge, model.rate_for_advice(), today),
    waiting_failures: failures.waiting(gauge),
  }
}

// A model with no runs has no gauge that could be lengthened, so its rate makes no difference.
pub fn Model.rate_for_advice(self) -> Percent { @high_rate else 0 }

pub fn Outlook.timing(self) -> Timing {
  // A proposal that's waiting neither excuses a late check nor makes one late.
  claim (result == :overdue)
    == (@gauge.due() is some(due) and due.day_number() < @as_of.day_number())

  if @gauge.is_retired { return :retired }
  days = time.days_between(@as_of, @gauge.due() else return :never_checked)
  if days < 0 { :overdue } else if days <= soon_days { :due_soon } else { :later }
}

pub fn Outlook.health(self) -> Health {
  // Until it has had a long run, a unit is said to hold only if its model has had one, and it has
  // never been found out of tolerance.
  claim if result == :holding and not has_had_long_run(@gauge.history) {
    @model.has_long_run and not has_unit_failed(@gauge)
  }

  if @gauge.due() is none { return :unknown }
  if @advice == :repair { return :left_out }
  if @forecast.basis.rate() is none { return :unknown }
  if @forecast.is_at_risk { :at_risk } else { :holding }
}

pub fn Outlook.waiting_proposal(self) -> Months? {
  // A gauge that's overdue, or has recently failed, is never listed for a longer interval.
  claim if result is some(months) and months > @gauge.months() {
    has_clean_recent_record(@gauge) and is_on_time(@gauge, @as_of)
  }

  // It's just what is advised, unless that was declined, with nothing logged or struck out since,
  // and no change of tolerance.
  spec is_declined = @gauge.decisions.last() is some(latest)
    and latest.verdict == :declined
    and latest.to == @advice.proposed()
    and latest.grounds.checks == @gauge.history.checks.size
    and latest.grounds.struck == @gauge.struck.size
    and latest.grounds.revision == @gauge.tolerance_changes.size
    and latest.grounds.last_checked == @gauge.last_checked()
    and latest.grounds.failures == @gauge.found_out_count()
  claim result == @advice.proposed() or (result is none and is_declined)

  months = try @advice.proposed()
  if @gauge.has_declined(months) { none } else { months }
}

pub fn Outlook.awaits_review(self) -> Bool { @waiting_proposal() is not none }

// What the due date would become if the proposal were approved.
pub fn Outlook.proposed_due(self) -> Date? {
  claim if result is not none {
    @advice.proposed() is some(months)
      and @gauge.history.checks.last() is some(last)
      and result == last.day.plus_months(months)
  }

  @gauge.due_after(try @advice.proposed())
}

pub fn Model.is_outlier(self, average_rate: Percent?) -> Bool {
  average_rate is some(rate) and @outlier_limit is some(limit) and rate > limit
}

pub fn Outlook.stands_out(self) -> Bool { @model.is_outlier(@average_rate) }

pub fn Fleet.find(self, tag: Str) -> read Outlook? {
  claim if result is some(found) {
    found.gauge.tag == tag and @outlooks.has(found)
  } else {
    every outlook in @outlooks { outlook.gauge.tag != tag }
  }

  @outlooks.first_where(it => it.gauge.tag == tag)
}

pub fn Fleet.units_of(self, model: Model) -> [Unit] {
  @units.get(unicode.name_key(model.name)) else []
}

pub fn Fleet.checks_a_year(self, with_proposals: Bool = false) -> F64 {
  var total = 0.0
  for outlook in @outlooks {
    if outlook.gauge.is_retired { continue }
    proposed = if with_proposals { outlook.waiting_proposal() } else { none }
    total += 12.0 / F64(proposed else outlook.gauge.months())
  }

  total
}
