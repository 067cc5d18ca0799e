// What a change to the log has to keep. These compare a gauge with what was saved under its tag,
// and are used only in claims.
import ./gauge { Gauge }

// It's the same gauge, and nothing has gone from its record. A check that no longer counts has been
// added to the struck entries.
pub spec fn keeps_record(was: Gauge, now: Gauge) -> Bool {
  (now.tag, now.is_sample) == (was.tag, was.is_sample)
    and accounts_for_tolerance(was, now)
    and was.decisions.size <= now.decisions.size
    and was.decisions == now.decisions[..was.decisions.size]
    and was.sign_offs.size <= now.sign_offs.size
    and was.sign_offs == now.sign_offs[..was.sign_offs.size]
    and was.struck.size <= now.struck.size
    and was.struck == now.struck[..was.struck.size]
    and every check in was.history.checks {
      now.history.checks.has(check)
        or any struck in now.struck[was.struck.size..] { struck.check == check }
    }
}

// The earlier changes of tolerance are all there. Any new ones have names, and start from the
// tolerance that was saved. With none, that's still the tolerance.
spec fn accounts_for_tolerance(was: Gauge, now: Gauge) -> Bool {
  count = was.tolerance_changes.size
  count <= now.tolerance_changes.size
    and was.tolerance_changes == now.tolerance_changes[..count]
    and was.tolerance == (now.tolerance_changes.get(count)?.from else now.tolerance)
    and every change in now.tolerance_changes[count..] { not change.signature.name.is_blank() }
}

pub spec fn has_no_signatures(gauge: Gauge) -> Bool {
  gauge.decisions.is_empty() and gauge.sign_offs.is_empty() and gauge.tolerance_changes.is_empty()
}

pub spec fn is_signed_throughout(gauge: Gauge) -> Bool {
  gauge.decisions.all(decision => not decision.signature.name.is_blank())
    and gauge.sign_offs.all(sign_off => not sign_off.signature.name.is_blank())
    and gauge.tolerance_changes.all(change => not change.signature.name.is_blank())
}

// What may be saved with nobody approving. Nobody has signed for a new gauge, unless it's made up.
pub spec fn needs_no_approval(saved: Gauge?, now: Gauge) -> Bool {
  was = saved else return has_no_signatures(now) or now.is_sample
  keeps_record(was, now)
    and now.months() == was.months()
    and now.last_approval() == was.last_approval()
}

// The gauge is new and has no signatures, or it differs from the saved one only by having more
// checks.
pub spec fn only_adds_checks(saved: Gauge?, now: Gauge) -> Bool {
  was = saved else return has_no_signatures(now)
  (now.tag, now.description, now.tolerance) == (was.tag, was.description, was.tolerance)
    and (now.is_retired, now.is_sample) == (was.is_retired, was.is_sample)
    and now.months() == was.months()
    and now.decisions == was.decisions
    and now.sign_offs == was.sign_offs
    and now.tolerance_changes == was.tolerance_changes
    and now.struck == was.struck
    and every check in was.history.checks { now.history.checks.has(check) }
}
