// A gauge and its record. Other files can't write its tolerance, its interval or its checks, so
// they can only be changed by the methods here.
import json { Json }
import time { Date }
import ./check { Check, Tolerance }
import ./history { History, Pattern }

pub type Months = Int where 1 <= it <= 120, "must be from 1 to 120 months"

pub data Description { service: Text, system: Text, model: Text }

// Who did something to the record, when and why.
pub data Signature { name: Text, day: Date, reason: Text = "" }

// A mistaken entry no longer counts, but it stays in the record for a reviewer to see.
pub data StruckCheck { check: Check, signature: Signature }

pub type Gauge {
  pub readonly tag: Text,
  pub description: Description,
  pub readonly tolerance: Tolerance,
  pub readonly first_months: Months,
  pub readonly history: History,
  pub readonly struck: List<StruckCheck> = [],
  pub is_retired: Bool = false,
}

pub Gauge is Json

pub fn Gauge.new(
  tag: Str,
  description: Description,
  tolerance: Tolerance,
  pattern: Pattern,
  months: Months,
) -> Gauge {
  Gauge { tag, description, tolerance, first_months: months, history: History(pattern) }
}

pub fn Gauge.months(self) -> Months { @first_months }

pub fn Gauge.last_checked(self) -> Date? { @history.checks.last()?.day }

// A gauge that's retired, or has never been checked, has no due date.
pub fn Gauge.due(self) -> Date? {
  if @is_retired { return none }
  (try @last_checked()).plus_months(@months())
}

pub fn Gauge.log(edit self, check: Check, today: Date) { @history.add(check, today) }

pub fn Gauge.strike(edit self, mistaken: Check, signature: Signature) {
  claim if fails { identical(self, old self) }
  claim if succeeds {
    @struck == old @struck + [StruckCheck { check: mistaken, signature }]
  }

  @history.remove(mistaken)
  @struck.push(StruckCheck { check: mistaken, signature })
}

pub fn Gauge.correct(edit self, mistaken: Check, corrected: Check, signature: Signature) {
  claim if fails { identical(self, old self) }
  claim if succeeds {
    @struck == old @struck + [StruckCheck { check: mistaken, signature }]
  }

  var revised = @history
  revised.remove(mistaken)
  revised.add(corrected, signature.day)
  @history = revised
  @struck.push(StruckCheck { check: mistaken, signature })
}
