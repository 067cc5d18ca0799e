import ./drift
import ./examples {
  check_on, date, gauge_of, revised, revising, signed, steady_on, today, yearly, zeroed,
}

test "a gauge is due one interval after its latest check, or at the end of a shorter month" {
  expect gauge_of(yearly([0, 0])).due() == date("2027-06-01")
  expect gauge_of([zeroed("2026-08-31", 0)], months: 6).due() == date("2027-02-28")
  expect gauge_of([]).due() is none
}

test "a correction changes the drift, and keeps what was first entered" {
  checks = yearly([0, 3, 0.2])
  var gauge = gauge_of(checks)
  gauge.correct(checks[1], zeroed("2025-06-01", 0.3), signed("Bo"))
  expect drift.runs(gauge.history).map(run => run.worst()) == [0.3, 0.2]
  expect gauge.struck.map(struck => struck.check) == [checks[1]]
}

test "a correction that's refused leaves the check in place" {
  checks = yearly([0, 3])
  var gauge = gauge_of(checks)
  expect gauge.correct(checks[1], zeroed("2025-06-01", 0.3), signed("Bo")) fails :day_taken
  expect gauge == gauge_of(checks)
}

test "a check can be struck out only once" {
  checks = yearly([0, 0.1])
  var gauge = gauge_of(checks)
  gauge.strike(checks[1], signed("Bo"))
  expect gauge.due() == date("2026-06-01")
  expect gauge.strike(checks[1], signed("Bo")) fails :not_there
}

test "a proposal moves the due date only once it's approved" {
  var gauge = gauge_of(yearly([0, 0.1, 0.1, 0.1]))
  expect advice.advise(gauge, 0.1, today) == :lengthen(18) and gauge.due() == date("2027-06-01")
  expect gauge.approve(18, signed("  "), 0.1) fails :unsigned
  expect gauge.approve(24, signed("Bo"), 0.1) fails :not_proposed
  gauge.approve(18, signed("Bo"), 0.1)
  expect gauge.due() == date("2027-12-01")
  expect gauge.approve(18, signed("Bo"), 0.1) fails :unchanged
}

test "the same checks can't lengthen an interval twice" {
  var gauge = gauge_of(yearly([0, 0, 0, 0]), months: 6)
  gauge.approve(9, Signature { name: "Bo", day: date("2026-07-01") }, 0)
  expect advice.advise(gauge, 0, today) == :keep
}

test "nor can they if it's approved on the day of the latest" {
  var gauge = gauge_of(steady_on("06-01") + [zeroed("2027-03-01", 0)], months: 6)
  gauge.approve(9, signed("Bo"), 0)
  expect advice.advise(gauge, 0, today) == :keep
}

test "the same failure doesn't shorten an interval twice" {
  var gauge = gauge_of(yearly([0, 1.2]))
  gauge.approve(9, signed("Bo"), 0)
  expect advice.advise(gauge, 0, today) == :keep
}

test "a failure withdraws a proposal that was waiting" {
  var gauge = gauge_of(yearly([0, 0.1, 0.1, 0.1]))
  gauge.log(zeroed("2027-03-01", 1.1), today)
  expect gauge.approve(18, signed("Bo"), 0.1) fails :not_proposed
  expect gauge.decline(18, signed("Bo"), 0.1) fails :not_proposed
}

test "an overdue gauge can be shortened, but not lengthened" {
  var gauge = gauge_of(steady_on("02-01"))
  expect gauge.approve(18, signed("Eve"), 0.1) fails :not_proposed
  expect gauge.approve(9, signed("Eve"), 0.1) succeeds
}

test "a proposal stays declined until the next check" {
  var gauge = gauge_of(yearly([0, 0.1, 0.1, 0.1]))
  gauge.decline(18, signed("Bo"), 0.1)
  expect gauge.has_declined(18) and gauge.months() == 12
  expect gauge.decline(18, signed("Bo"), 0.1) fails :already_declined
  gauge.log(zeroed("2027-03-01", 0.1), today)
  expect not gauge.has_declined(18)
}

test "a declined proposal comes back if a correction shows a failure" {
  checks = yearly([0, 0.8])
  var gauge = gauge_of(checks, months: 18)
  gauge.decline(12, signed("Bo"), 0)
  gauge.correct(checks[0], zeroed("2025-06-01", 3), signed("Bo"))
  expect advice.advise(gauge, 0, today) == :shorten(12, :fast_drift) and not gauge.has_declined(12)
}

test "a declined proposal comes back if a correction shows that the gauge was left worse" {
  checks = yearly([0, 1.05])
  var gauge = gauge_of(checks)
  gauge.decline(9, signed("Eve"), 0)
  gauge.correct(checks[1], check_on("2026-06-01", [0, 0, 1.05], [0, 0, 0.2]), signed("Bo"))
  expect advice.advise(gauge, 0, today) == :shorten(9, :found_out) and not gauge.has_declined(9)
}

test "mending the date of the latest check doesn't earn a second longer interval" {
  checks = yearly([0, 0, 0, 0])
  var gauge = gauge_of(checks, months: 6)
  gauge.approve(9, Signature { name: "Eve", day: date("2026-07-01") }, 0)
  gauge.correct(checks[3], zeroed("2026-06-02", 0), signed("Bo"))
  expect advice.advise(gauge, 0, today) == :keep

  gauge.log(zeroed("2027-03-01", 0), today)
  expect advice.advise(gauge, 0, today) == :lengthen(12)
}

test "each change of tolerance is kept, and moves no reading or due date" {
  checks = yearly([0.4, 0.4, 0.4, 0.4])
  gauge = revised(gauge_of(checks), [100, 0.01, 1])
  expect gauge.tolerance_changes.map(it => "{it.from} {it.to} {it.signature.name}")
    == ["1.00 100.00 Eve", "100.00 0.01 Eve", "0.01 1.00 Eve"]
  expect [0, 1, 2, 3].map(revision => limits.past_tolerance(gauge, revision).units)
    == [100, 10_000, 1, 100]
  expect gauge.history.checks == checks and gauge.due() == date("2027-06-01")
}

test "a change of tolerance needs a new value, a name and a reason" {
  var gauge = gauge_of([])
  blank = each("", " ", "\u{a0}\u{200b}")
  expect gauge.change_tolerance(1, revising) fails :unchanged
  expect gauge.change_tolerance(2, Signature { ..revising, name: blank }) fails :unsigned
  expect gauge.change_tolerance(2, Signature { ..revising, reason: blank }) fails :unsigned
  expect gauge == gauge_of([])
}

test "a declined proposal comes back after a change of tolerance, even one that's undone" {
  var gauge = gauge_of(yearly([0.4, 0.4, 0.4, 0.4]))
  gauge.decline(18, signed("Eve"), 0.4)
  for tolerance in [2, 1] {
    gauge.change_tolerance(Percent(tolerance), revising)
    expect advice.advise(gauge, 0.4, today) == :lengthen(18) and not gauge.has_declined(18)
  }

  gauge.decline(18, signed("Eve"), 0.4)
  expect gauge.has_declined(18) and gauge.decisions.size == 2
}
