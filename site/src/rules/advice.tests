import ./check { Deviation }
import ./examples {
  burst_then, check_on, date, gauge_of, lengthened_then, once_left_out, replacing, revised, signed,
  today, yearly, zeroed,
}
import ./record { Signature }

test "a steady gauge is proposed for the next longer interval, once it has three runs" {
  expect advise(gauge_of(yearly([0, 0.1, 0.1, 0.1])), 0.1, today) == :lengthen(18)
  expect advise(gauge_of(yearly([0, 0.1, 0.1])), 0.1, today) == :keep
  expect advise(gauge_of([]), 0, today) == :keep
}

test "a longer interval needs room for a late check, at the gauge's rate and at its model's" {
  // Eighteen months and a quarter more is 1.875 years, in which 0.53 a year is just under 1.
  expect advise(gauge_of(yearly([0, 0.1, 0.53, 0.1])), 0.53, today) == :lengthen(18)
  expect advise(gauge_of(yearly([0, 0.1, 0.54, 0.1])), 0.1, today) == :keep
  expect advise(gauge_of(yearly([0, 0.1, 0.1, 0.1])), 0.54, today) == :keep
}

test "the error that a gauge was left with counts against its room" {
  checks = yearly([0, 0.1, 0.1, 0.1]) + [check_on("2027-02-01", [0, 0, 0], [-0.82, 0, 0])]
  expect error_if_longer(gauge_of(checks), 0) == some(1.01)
  expect advise(gauge_of(checks), 0, today) == :keep
}

test "a failure blocks a longer interval for two years, however many good checks follow" {
  good = ["2025-06-01", "2026-04-01", "2026-05-01", "2026-06-01"].map(day => zeroed(day, 0))
  expect advise(gauge_of([zeroed("2024-05-31", -1.2)] + good), 0, today) == :keep
  expect advise(gauge_of([zeroed("2024-05-30", -1.2)] + good), 0, today) == :lengthen(18)
}

test "a failure is recent until three good checks follow, however long ago it was" {
  checks = [zeroed("2010-01-01", 1.2), zeroed("2015-01-01", 0), zeroed("2020-01-01", 0)]
  expect recent_failure(gauge_of(checks))?.day == date("2010-01-01")
  expect recent_failure(gauge_of(checks + [zeroed("2021-01-01", 0)])) is none
}

test "a gauge that was left out of tolerance, and next found just in, isn't lengthened" {
  var gauge = gauge_of(once_left_out())
  expect advise(gauge, 0.07, today) == :keep
  expect gauge.approve(18, signed("Eve"), 0.07) fails :not_proposed
}

test "a run counts toward the three that are needed only if it lasted 21 days" {
  for (day, expected) in [("2026-07-12", Advice.keep), ("2026-07-13", Advice.lengthen(18))] {
    checks = yearly([0, 0.1]) + [zeroed("2026-06-22", 0), zeroed(day, 0)]
    expect advise(gauge_of(checks), 0.1, today) == expected
  }
}

test "yearly checks are no evidence for going beyond two years" {
  expect advise(gauge_of(yearly([0, 0, 0, 0]), months: 24), 0, today) == :keep
}

test "a gauge that drifts too fast is proposed for the longest interval that it would last" {
  expect advise(gauge_of(yearly([0, 1])), 0, today) == :keep
  expect advise(gauge_of(yearly([0, 0.7]), months: 24), 0, today) == :shorten(12, :fast_drift)
  expect advise(gauge_of(yearly([0, -2])), 0, today) == :shorten(6, :found_out)
  expect advise(gauge_of(yearly([0, 50])), 0, today) == :shorten(1, :found_out)
  expect advise(gauge_of(yearly([0, 50]), months: 1), 0, today) == :keep
}

test "a gauge that has just been found out is proposed for a shorter interval, even if it's slow" {
  checks = [check_on("2025-06-01", [0, 0, 0.9], [0, 0, 0.9]), zeroed("2026-06-01", 1.1)]
  expect advise(gauge_of(checks), 0, today) == :shorten(9, :found_out)
}

test "a first check says nothing about the interval, even if it finds the gauge out" {
  expect advise(gauge_of(yearly([5])), 0, today) == :keep
}

test "a monthly gauge that's found out keeps its interval, unless it's left out too" {
  expect advise(gauge_of(yearly([0, 5]), months: 1), 0, today) == :keep
  left_out = check_on("2027-01-01", [0, 0, 5], [0, 0, 5])
  expect advise(gauge_of(yearly([0]) + [left_out], months: 1), 0, today) == :repair
  expect advise(gauge_of([left_out]), 0, today) == :repair
}

fn shortened_to_nine_months() -> Gauge {
  var gauge = gauge_of(yearly([0, 0.5]))
  gauge.approve(9, signed("Eve"), 0)
  gauge
}

test "a check that's corrected into a failure isn't answered by an earlier approval" {
  var gauge = shortened_to_nine_months()
  gauge.correct(zeroed("2026-06-01", 0.5), zeroed("2026-06-01", 1.1), signed("Bo"))
  expect advise(gauge, 0, today) == :shorten(6, :found_out)
}

test "nor is a failure that's dated before a check that has since been struck out" {
  var gauge = shortened_to_nine_months()
  gauge.strike(zeroed("2026-06-01", 0.5), signed("Bo"))
  gauge.log(zeroed("2026-05-20", 1.1), today)
  expect advise(gauge, 0, today) == :shorten(6, :found_out)
}

test "a failure that was answered, and is then corrected, comes back only if it wouldn't last" {
  // At 1.33 a year, nine months use just under the whole tolerance.
  cases: List<(Deviation, Advice)> = [(1.33, :keep), (1.34, :shorten(6, :fast_drift))]
  for (found, expected) in cases {
    var gauge = gauge_of(yearly([0, 1.1]))
    gauge.approve(9, signed("Eve"), 0)
    gauge.correct(zeroed("2026-06-01", 1.1), zeroed("2026-06-01", found), signed("Bo"))
    expect advise(gauge, 0, today) == expected
  }
}

test "a new failure shortens an interval again, however slowly the gauge drifts" {
  var gauge = shortened_to_nine_months()
  gauge.log(check_on("2026-09-01", [0, 0, 0], [0, 0, 1]), today)
  gauge.log(zeroed("2027-03-01", 1.01), today)
  expect advise(gauge, 0, today) == :shorten(6, :found_out)
}

test "a lengthened gauge is put up for a shorter interval if a correction shows a failure" {
  var gauge = gauge_of(yearly([0, 0, 0, 0]))
  gauge.approve(18, signed("Eve"), 0)
  gauge.correct(zeroed("2026-06-01", 0), zeroed("2026-06-01", 1.2), signed("Bo"))
  expect advise(gauge, 0, today) == :shorten(9, :found_out)
}

test "no interval suits a gauge that was left out of tolerance" {
  checks = yearly([0, 0, 0, 0]) + [check_on("2027-01-01", [0, 0, 0], [0, 1.01, 0])]
  expect advise(gauge_of(checks), 0, today) == :repair
}

test "nothing is proposed for a retired gauge" {
  var retired = gauge_of(yearly([0, 2]))
  retired.set_retired(true)
  expect advise(retired, 0, today) == :keep
}

test "a new unit earns a longer interval by three runs of its own, whatever the old one did" {
  expect advise(gauge_of(burst_then("Bolt")), 0.1, today) == :lengthen(18)

  var checks = yearly([0.1, 0.1, 0.1, 0.1, 0.1])
  place = each(2..5)
  checks[place] = replacing(checks[place], "Acme")
  expect counted_runs(gauge_of(checks)) == 4 - place
  expect advise(gauge_of(checks), 0.1, today) == :keep
}

test "the old unit's long runs don't show that the new one has run its interval" {
  quick = ["2026-07-01", "2026-08-01", "2026-09-01"].map(day => zeroed(day, 0))
  gauge = gauge_of([zeroed("2025-06-01", 0), replacing(zeroed("2026-06-01", 0), "Bolt")] + quick)
  expect counted_runs(gauge) == 3 and advise(gauge, 0, today) == :keep
}

test "an old unit's failure proposes nothing for the new one, but still bars a longer interval" {
  failure = replacing(zeroed("2026-10-15", 1.2), "Bolt")
  expect advise(gauge_of(yearly([0, 0]) + [failure]), 1.2, today) == :keep

  good = ["2026-11-15", "2026-12-15", "2027-01-15", "2027-02-15"].map(day => zeroed(day, 0))
  var gauge = gauge_of([zeroed("2026-09-15", 0), failure] + good, months: 1)
  expect failures.waiting(gauge) == [failure] and advise(gauge, 0, today) == :keep
  gauge.sign_off(signed("Eve"))
  expect failures.waiting(gauge) == [] and advise(gauge, 0, today) == :keep
}

test "a lengthened interval is proposed to go back to the first, and stays until that's approved" {
  var gauge = lengthened_then([replacing(zeroed("2027-03-01", 1.2), "Bolt")])
  expect gauge.due() == date("2028-09-01") and advise(gauge, 0, today) == :shorten(12, :unearned)
  expect failures.waiting(gauge).size == 1
  gauge.approve(12, signed("Eve"), 0)
  expect gauge.due() == date("2028-03-01") and advise(gauge, 0, today) == :keep
  expect failures.waiting(gauge) == []
}

test "it isn't once the new unit has a long run, or if the gauge is retired or needs repair" {
  var checked = lengthened_then([replacing(zeroed("2027-01-01", 0), "Bolt")]), retired = checked
  checked.log(zeroed("2027-02-01", 0), today)
  retired.set_retired(true)
  left_out = lengthened_then([replacing(check_on("2027-01-01", [0, 0, 0], [0, 0, 1.5]), "Bolt")])
  expect [checked, retired, left_out].map(it => advise(it, 0, today)) == [:keep, :keep, :repair]
}

test "it goes back no further than the first, and no less far, unless a recheck calls for less" {
  // At 0.61 a year the gauge would last 18 months, at 0.98 it would last 12, and at 1.10 only 9.
  cases: List<(Deviation, Advice)> = [
    (0, :shorten(12, :unearned)),
    (0.05, :shorten(12, :unearned)),
    (0.08, :shorten(12, :fast_drift)),
    (0.09, :shorten(9, :fast_drift)),
  ]

  for (found, expected) in cases {
    var gauge = gauge_of(List.filled_by(4, i => zeroed("{2019 + 2 * i}-12-01", 0)))
    for (months, day) in [(Months(18), "2026-01-01"), (24, "2026-02-01")] {
      gauge.approve(months, Signature { name: "Eve", day: date(day) }, 0)
      gauge.log(zeroed(day, 0), today)
    }

    gauge.log(replacing(zeroed("2027-02-08", 0), "Bolt"), today)
    gauge.log(zeroed("2027-02-28", found), today)
    expect advise(gauge, 0, today) == expected
  }
}

test "a shortened interval isn't proposed to go back up for a new unit" {
  var gauge = shortened_to_nine_months()
  gauge.log(replacing(zeroed("2027-03-01", 0), "Bolt"), today)
  expect advise(gauge, 0, today) == :keep
}

test "an approval doesn't answer a check that only a later tolerance made a failure" {
  // At 0.50 a year, nine months use 0.38, so the gauge would last them.
  var gauge = revised(shortened_to_nine_months(), [0.45])
  expect advise(gauge, 0, today) == :shorten(6, :found_out)

  gauge = revised(gauge_of(yearly([0, 0.5])), [0.45])
  gauge.approve(9, signed("Eve"), 0)
  expect advise(revised(gauge, [0.4]), 0, today) == :keep
}

test "repair and a shorter interval go by the present tolerance" {
  left_out = gauge_of([check_on("2026-06-01", [0, 0, 1.5], [0, 0, 1.5])])
  expect advise(revised(left_out, [1.5]), 0, today) == :keep
  expect advise(revised(left_out, [2, 1.49]), 0, today) == :repair
  expect advise(revised(gauge_of(yearly([0, 1.2])), [1.2]), 0, today) == :keep
  expect advise(revised(gauge_of(yearly([0, 1.2])), [1.19]), 0, today) == :shorten(9, :found_out)
}
