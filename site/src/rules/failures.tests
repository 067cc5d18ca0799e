import json
import ./advice
import ./check { Tolerance }
import ./examples {
  check_on, date, gauge_of, once_left_out, revised, revising, signed, today, unread,
  with_older_decisions, yearly, zeroed,
}

test "a failure that's no longer recent doesn't wait" {
  gauge = gauge_of(yearly([1.2, 0.1, 0.1, 0.1, 0.1]))
  expect waiting(gauge) == [] and advice.advise(gauge, 0.1, today) == :lengthen(18)
}

test "a failure waits for 731 days, however many good checks follow" {
  good = ["2026-04-01", "2026-05-01", "2026-06-01"].map(day => zeroed(day, 0))
  (older, newer) = (zeroed("2024-05-30", 2), zeroed("2024-05-31", 2))
  expect waiting(gauge_of([older, newer] + good)) == [newer]
}

test "signing takes a name and a failure that waits, and doesn't earn a longer interval" {
  var gauge = gauge_of(once_left_out())
  expect waiting(gauge).map(it => (it.day, it.worst_error())) == [(date("2025-06-01"), 1.05)]
  expect gauge.sign_off(signed(" ")) fails :unsigned
  gauge.sign_off(signed("Eve"))
  expect waiting(gauge) == [] and advice.advise(gauge, 0.07, today) == :keep
  expect gauge.sign_off(signed("Eve")) fails :nothing_waiting
}

test "signing leaves a proposal waiting, and the due date where it was" {
  var gauge = gauge_of(yearly([0, 1.1]))
  gauge.sign_off(signed("Eve"))
  expect advice.advise(gauge, 0, today) == :shorten(9, :found_out) and not gauge.has_declined(9)
  expect gauge.due() == date("2027-06-01")
}

test "a failure that's entered after a signature waits, whatever its date" {
  var gauge = gauge_of(yearly([0, 1.1]))
  gauge.sign_off(signed("Eve"))
  late = [zeroed("2025-03-10", 1.5), zeroed("2027-03-01", 1.1)]
  for failure in late { gauge.log(failure, today) }
  expect waiting(gauge) == late
}

test "a signed failure waits again once it's corrected, even back to what was signed for" {
  checks = yearly([2, 1.1])
  var gauge = gauge_of(checks)
  gauge.sign_off(signed("Eve"))
  worse = check_on("2026-06-01", [0, 0, 1.1], [0, 0, 3])
  gauge.correct(checks[1], worse, signed("Bo"))
  expect waiting(gauge) == [worse]
  gauge.correct(worse, checks[1], signed("Bo"))
  expect waiting(gauge) == [checks[1]]
  gauge.sign_off(signed("Eve"))
  expect waiting(gauge) == []
}

test "a failure that was too old to be signed for waits if a strike makes it recent" {
  checks = yearly([2, 0, 0, 1.1])
  var gauge = gauge_of(checks)
  gauge.sign_off(signed("Eve"))
  gauge.strike(checks[1], signed("Bo"))
  expect waiting(gauge) == [checks[0]]
}

test "approving or declining signs for the failures that were waiting, and no later one" {
  var gauge = gauge_of(yearly([0, 1.1]))
  if each(true, false) {
    gauge.approve(9, signed("Eve"), 0)
  } else {
    gauge.decline(9, signed("Eve"), 0)
  }

  expect waiting(gauge) == []

  earlier = zeroed("2025-01-10", 1.5)
  gauge.log(earlier, today)
  expect waiting(gauge) == [earlier]
  gauge.correct(earlier, zeroed("2025-01-10", 0.5), signed("Bo"))
  expect waiting(gauge) == []
}

// Eve declined nine months after these checks, in a release that didn't list what she signed for.
fn declined_long_ago(checks: [Check]) -> Gauge {
  var gauge = gauge_of(checks)
  gauge.decline(9, signed("Eve"), 0)
  with_older_decisions(gauge)
}

test "an older decision covers the failures that it went by, and no later one" {
  var gauge = declined_long_ago(yearly([1.1, 1.1]))
  expect gauge.decisions[0].signed_for is none and waiting(gauge) == []
  later = zeroed("2026-07-01", 2)
  gauge.log(later, today)
  expect waiting(gauge) == [later]
}

test "an older decision can't tell a check that was entered late from an earlier one that it saw" {
  checks = yearly([1.1, 1.1])
  var gauge = declined_long_ago(checks)
  late = zeroed("2025-01-10", 1.5)
  gauge.log(late, today)
  expect waiting(gauge) == [late, checks[0]]

  // There are now as many checks and failures as it went by.
  gauge.strike(checks[0], signed("Bo"))
  expect waiting(gauge) == [late]
}

test "a correction takes just that entry out from under an older decision" {
  checks = yearly([1.1, 1.1])
  place = each(0, 1)
  var gauge = declined_long_ago(checks)
  corrected = zeroed("{checks[place].day}", 1.2)
  gauge.correct(checks[place], corrected, signed("Bo"))
  expect waiting(gauge) == [corrected]
}

test "an older decision doesn't cover a check that only left the gauge out" {
  left_out = check_on("2025-06-01", [0, 0, 0], [0, 0, 1.05])
  expect waiting(declined_long_ago([left_out, zeroed("2026-06-01", 1.1)])) == [left_out]
}

test "a saved decision with no name covers nothing" {
  saved = json.encode(declined_long_ago(yearly([0, 1.1]))).replace("Eve", "")
  expect waiting(json.decode<Gauge>(saved)).size == 1
}

test "an old unit that wasn't read is a failure, which bars a longer interval while it's recent" {
  failure = unread("2026-06-01", "Bolt")
  good = ["2026-07-01", "2026-08-01", "2027-02-15"].map(day => zeroed(day, 0))
  var gauge = gauge_of([failure] + good, months: 1)
  expect waiting(gauge) == [failure] and advice.advise(gauge, 0, today) == :keep
  gauge.correct(failure, Check { ..zeroed("2026-06-01", 0), new_model: "Bolt" }, signed("Bo"))
  expect waiting(gauge) == [] and advice.advise(gauge, 0, today) == :lengthen(2)
}

test "a tighter tolerance makes failures of earlier checks, until it's changed back" {
  checks = yearly([0.4, 0.4, 0.4, 0.4])
  expect waiting(revised(gauge_of(checks), [0.4])) == []
  expect waiting(revised(gauge_of(checks), [0.4, 0.3])) == checks[1..]

  mended = revised(gauge_of(checks), [0.1, 1])
  expect waiting(mended) == [] and advice.advise(mended, 0.4, today) == :lengthen(18)
}

test "a wider tolerance leaves a failure waiting, and barring a longer interval" {
  checks = each(yearly([0.1, 0.1, 0.1, 1.2]), once_left_out())
  var gauge = revised(gauge_of(checks), [100])
  expect waiting(gauge).size == 1 and waiting(gauge) == waiting(gauge_of(checks))
  expect gauge.found_out_count() == gauge_of(checks).found_out_count()
  gauge.sign_off(signed("Eve"))
  expect waiting(gauge) == [] and advice.advise(gauge, 0.1, today) == :keep
  expect gauge.approve(18, signed("Eve"), 0.1) fails :not_proposed
}

fn change_on(edit gauge: Gauge, day: Str, tolerance: Tolerance) {
  gauge.change_tolerance(tolerance, Signature { ..revising, day: date(day) })
}

test "a late check goes by the tolerance of its day, even a mistyped one, and by no earlier one" {
  var gauge = gauge_of([])
  change_on(edit gauge, "2026-12-01", 0.1)
  change_on(edit gauge, "2027-01-01", 2)
  change_on(edit gauge, "2027-02-01", 3)
  days = ["2026-11-30", "2026-12-01", "2026-12-31", "2027-01-01", "2027-01-31", "2027-02-01"]
  for day in days { gauge.log(zeroed(day, 2.5), today) }
  expect gauge.history.checks.map(it => limits.of_check(gauge, it)) == [1, 0.1, 0.1, 2, 2, 3]
  expect waiting(gauge).map(it => "{it.day}") == days[..5].map(day => "{day}")
}

test "a late check has to meet the tolerance that it was logged under too" {
  var gauge = revised(gauge_of([]), [0.5])
  gauge.log(zeroed("2027-01-01", 0.8), today)
  expect waiting(revised(gauge, [3])).size == 1
}

test "a change that's recorded after a check of the same day doesn't stay with that check" {
  check = zeroed("2027-01-01", 0.8)
  var gauge = gauge_of([check])
  change_on(edit gauge, "2027-01-01", 0.1)
  change_on(edit gauge, "2027-01-02", 1)
  expect waiting(gauge) == []
  gauge.correct(check, Check { ..check, note: "Bent" }, signed("Bo"))
  expect waiting(gauge) == []
}

test "a check that's corrected to a later day goes by the tolerance of that day" {
  check = zeroed("2026-01-15", 0.8)
  var gauge = gauge_of([check])
  change_on(edit gauge, "2027-01-01", 0.5)
  change_on(edit gauge, "2027-02-01", 3)
  gauge.correct(check, zeroed("2027-01-15", 0.8), signed("Bo"))
  expect waiting(gauge) == [zeroed("2027-01-15", 0.8)]
}

test "after a wider tolerance, correcting a failure's note or date doesn't clear it" {
  failure = zeroed("2026-06-01", 1.5)
  var gauge = revised(gauge_of([failure]), [2])
  corrected = each(Check { ..failure, note: "Bent" }, zeroed("2027-03-01", 1.5))
  gauge.correct(failure, Check { ..corrected, revision: 1 }, signed("Bo"))
  expect waiting(gauge) == [corrected]
  gauge.correct(corrected, zeroed("2026-06-01", 0.15), signed("Bo"))
  expect waiting(gauge) == []
}

test "a decision of either age covers the failure that it saw, and none that a change makes" {
  checks = yearly([0.8, 1.1])
  var gauge = gauge_of(checks)
  gauge.decline(9, signed("Eve"), 0)
  if each(true, false) { gauge = with_older_decisions(gauge) }
  expect waiting(revised(gauge, [2])) == []
  expect waiting(revised(gauge, [0.5])) == [checks[0]]
  expect waiting(revised(declined_long_ago(yearly([1.1, 1.1])), [2, 0.5])) == []
}
