// The signed entries in a gauge's record, as they're saved.
import time { Date }
import ./check { Check, Percent, Tolerance }

pub type Months = Int where 1 <= it <= 120, "must be from 1 to 120 months"

// Who did something to the record, when and why.
pub data Signature { name: Text, day: Date, reason: Text = "" }

pub fn Signature.is_named(self) -> Bool { not @name.is_blank() }

// A mistaken entry no longer counts, but it stays in the record for a reviewer to see.
pub data StruckCheck { check: Check, signature: Signature }

// What the record showed when a decision was made, since later checks will change that.
pub data Grounds {
  checks: Size,
  // Only the checks that found the gauge out are counted here.
  failures: Size,
  last_checked: Date?,
  own_rate: Percent?,
  model_rate: Percent,
  // How many entries had been struck out. Decisions that were saved without this read as 0.
  struck: Size = 0,
  revision: Size = 0,
}

pub type Verdict = approved | declined

pub data Decision {
  verdict: Verdict,
  from: Months,
  to: Months,
  signature: Signature,
  grounds: Grounds,
  // The failures that were waiting. It's none if the decision was saved before these were listed.
  signed_for: List<Check>? = none,
}

// An engineer's signature for some failures. `struck` is how many entries had been struck out then.
pub data SignOff { signature: Signature, failures: List<Check>, struck: Size, revision: Size = 0 }

pub data ToleranceChange { from: Tolerance, to: Tolerance, signature: Signature }
