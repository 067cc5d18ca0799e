// A gauge's checks, in the order of their dates, whatever order they were entered in.
import json { Json }
import time { Date }
import ./check { Check }

// The test points, in percent of span. A round trip reads them going up and then coming down.
pub table Pattern | label: Str                   | count: Size {
  three           | "3 points: 0, 50 and 100%"   | 3
  five            | "5 points: every 25%"        | 5
  round_trip      | "9 points: up and back down" | 9
}

pub fn Pattern.points(self) -> List<Text> {
  claim result.size == @count

  match self {
    :three => ["0%", "50%", "100%"]
    :five => ["0%", "25%", "50%", "75%", "100%"]
    :round_trip => ["0%↑", "25%↑", "50%↑", "75%↑", "100%", "75%↓", "50%↓", "25%↓", "0%↓"]
  }
}

// No plant is older than this, so an earlier date is a slip, such as 0026 for 2026.
const first_year = 1950

pub table CheckRefusal | message: LogLine {
  in_the_future        | "A check can't be dated after today."
  too_old              | "That date is too long ago. Check the year."
  day_taken            | "This gauge already has a check on that day. Correct that one instead."
  wrong_points         | "A check needs a reading at each of the gauge's test points, and at no others."
  no_model             | "A replacement needs the new unit's model."
  not_found            | "Enter the error found at every test point, or at none if the gauge was replaced without being read."
  not_there            | "That check has since been corrected or struck out."
}

pub CheckRefusal is Shown {
  fn text(self) -> LogLine { @message }
}

pub type History { pub readonly pattern: Pattern, pub readonly checks: List<Check> }
  // allow(slow-guard): A gauge is checked some dozens of times in its life.
  claim every later in 0..@checks.size {
    every earlier in 0..later {
      @checks[earlier].day.day_number() < @checks[later].day.day_number()
    }
  }
  claim every check in @checks { check.readings.size == @pattern.count }
  claim every check in @checks { check.has_usable_found() and not check.lacks_model() }

pub History is Json

pub fn History.new(pattern: Pattern) -> History { History { pattern, checks: [] } }

// The place of the first check that left the present unit in service. A *unit* is one physical
// instrument that has served under the gauge's tag.
pub fn History.present_from(self) -> Size {
  claim result == 0 or (result < @checks.size and @checks[result].new_model is not none)
  claim every later in result + 1..@checks.size { @checks[later].new_model is none }

  @checks.find_last_where(check => check.is_replacement()) else 0
}

// The check at which the present unit went in, unless it's the first unit.
pub fn History.last_replacement(self) -> read Check? {
  @checks.last_where(check => check.is_replacement())
}

// The model of the unit that was in place as a visit on this day began, unless it was the first.
pub fn History.model_fitted_before(self, day: Date) -> Text? {
  fitting: read Check? = @checks.last_where(check => check.is_replacement() and check.day < day)
  fitting?.new_model
}

// Whether a new unit has gone in, and hasn't been checked since.
pub fn History.is_just_replaced(self) -> Bool {
  @checks.last() is some(latest) and latest.is_replacement()
}

// The visit that a check on this day drifts from, leaving out any entry that it's to replace.
pub fn History.check_before(self, day: Date, replaced: Check?) -> Check? {
  claim if result is some(found) { @checks.has(found) and found != replaced and found.day < day }
  claim every check in @checks {
    if check != replaced and check.day < day {
      result is some(found) and check.day.day_number() <= found.day.day_number()
    }
  }

  @checks.last_where(check => check != replaced and check.day < day)
}

pub fn History.add(edit self, check: Check, today: Date) {
  spec is_day_free = every other in old @checks { other.day.day_number() != check.day.day_number() }
  spec is_day_possible = check.day.year >= first_year and check.day <= today
  spec is_complete = check.readings.size == (old @pattern).count
    and check.has_usable_found()
    and not check.lacks_model()
  claim succeeds == (is_day_possible and is_day_free and is_complete)
  claim if fails {
    identical(self, old self)
  } else {
    is_permutation(@checks, old @checks + [check])
  }

  day = check.day.day_number()
  if check.day > today { fail CheckRefusal.in_the_future }
  if check.day.year < first_year { fail CheckRefusal.too_old }
  if check.readings.size != @pattern.count { fail CheckRefusal.wrong_points }
  if check.lacks_model() { fail CheckRefusal.no_model }
  if not check.has_usable_found() { fail CheckRefusal.not_found }
  if @checks.any(other => other.day.day_number() == day) { fail CheckRefusal.day_taken }

  place = @checks.find_where(other => other.day.day_number() > day) else @checks.size
  @checks.insert(place, check)
}

pub fn History.remove(edit self, check: Check) {
  claim succeeds == (old @checks).has(check)
  claim if fails {
    identical(self, old self)
  } else {
    is_permutation(@checks + [check], old @checks)
  }

  place = @checks.find(check) else fail CheckRefusal.not_there
  _ = @checks.remove(place)
}
