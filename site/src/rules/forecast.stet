// Which rate a gauge is projected at, or why it isn't, and what follows from that.
import time { Date }
import ./assurances { has_had_long_run, has_unit_failed }
import ./check { Percent }
import ./drift
import ./fleet { Model }
import ./gauge { Gauge }
import ./history { History }
import ./limits
import ./projection

// How the present unit came to be in place.
pub type Origin = original | replacement

pub type Basis =
  // The unit's fastest recent rate.
  | own_rate(Percent)
  // The unit has had only quick rechecks, and its model's rate is faster than those.
  | faster_model(Percent)
  // The unit has had no run, so there's only its model's rate.
  | only_model(Percent, Origin)
  // The rest give no projection. In the first, neither the unit nor its model has had a run.
  | no_runs(Origin)
  | found_out
  | untried_model

pub data Forecast {
  basis: Basis,
  earliest_exit: Date? = none,
  // The gauge might leave its tolerance before anyone looks at it again.
  is_at_risk: Bool = false,
}

// The rate that the gauge is projected at. It's none if there's no projection.
pub fn Basis.rate(self) -> Percent? {
  match self {
    :own_rate(rate) | :faster_model(rate) | :only_model(rate, _) => rate
    :no_runs(_) | :found_out | :untried_model => none
  }
}

pub fn of(gauge: Gauge, model: Model, today: Date) -> Forecast {
  // It goes by the gauge's fastest recent rate. Until its unit has a long run, it goes by its
  // model's if that's faster, and may have no projection if nothing speaks for the unit.
  spec own = projection.fastest_rate(gauge.history)
  spec is_doubtful = has_unit_failed(gauge) or not model.has_long_run
  spec rate = result.basis.rate()
  claim if has_had_long_run(gauge.history) {
    rate == own
  } else {
    rate == faster(own, model.high_rate) or (rate is none and is_doubtful)
  }

  claim result.earliest_exit == earliest_exit(gauge, rate, today)

  if drift.has_long_run(gauge.history) {
    return going_by(fastest_basis(gauge.history, none), gauge, today)
  }

  forecast = going_by(fastest_basis(gauge.history, model.high_rate), gauge, today)

  // A warning is always given, but a unit that's in doubt isn't said to be holding.
  is_reassuring =
    forecast.basis.rate() is not none and gauge.due() is not none and not forecast.is_at_risk
  if is_reassuring and was_unit_found_out(gauge) { return Forecast { basis: :found_out } }
  if is_reassuring and not model.has_long_run { return Forecast { basis: :untried_model } }
  forecast
}

spec fn faster(one: Percent?, other: Percent?) -> Percent? {
  first = one else return other
  second = other else return one
  max(first, second)
}

// The faster of the unit's own rate and this one.
fn fastest_basis(history: History, model_rate: Percent?) -> Basis {
  if projection.fastest_rate(history) is some(own) {
    return if model_rate is some(rate) and rate > own {
      :faster_model(rate)
    } else {
      :own_rate(own)
    }
  }

  origin: Origin = if history.is_just_replaced() { :replacement } else { :original }
  if model_rate is some(rate) { :only_model(rate, origin) } else { :no_runs(origin) }
}

fn going_by(basis: Basis, gauge: Gauge, today: Date) -> Forecast {
  exit = earliest_exit(gauge, basis.rate(), today)

  // An overdue gauge won't be looked at before today.
  is_at_risk = exit is some(day) and gauge.due() is some(due) and day < max(due, today)
  Forecast { basis, earliest_exit: exit, is_at_risk }
}

fn earliest_exit(gauge: Gauge, rate: Percent?, today: Date) -> Date? {
  // With no rate to go by, there's a date only if the gauge was left out of tolerance.
  projection.earliest_exit(try gauge.history.checks.last(), gauge.tolerance, rate else 0, today)
}

// What a replacement found was the old unit's.
fn was_unit_found_out(gauge: Gauge) -> Bool {
  claim result == has_unit_failed(gauge)

  checks = gauge.history.checks
  failure = checks.find_last_where(check => check.was_found_out(limits.of_check(gauge, check)))
    else return false
  not checks[failure..].any(check => check.is_replacement())
}
