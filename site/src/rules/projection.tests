import ./check { Deviation, Reading }
import ./examples { check_on, date, history_of, today, zeroed }

test "the earliest exit uses up the smallest margin, on either side" {
  last = check_on("2026-01-01", [0, 0, 0], [0.1, -0.4, 0.2])
  expect earliest_exit(last, 1, 0.6, today) == date("2027-01-01")
  expect earliest_exit(last, 1, 0.05, today) is none
  expect earliest_exit(last, 1, 0, today) is none
}

test "the likely exit follows each point in its own direction" {
  // The first point has 1.5 to fall at 0.5 a year, and the second has 0.4 to rise at 0.2 a year.
  history =
    history_of([zeroed("2024-06-01", 0), check_on("2025-06-01", [-0.5, 0.2, 0], [0.5, 0.6, 0])])

  expect likely_exit(history, 1, today) == date("2027-06-01")
}

test "a gauge that was left out of tolerance is out from that day, even if it never drifts" {
  last = check_on("2026-01-01", [0, 0, 1.2], [0, 0, 1.1])
  expect earliest_exit(last, 1, 0, today) == last.day
  expect likely_exit(history_of([last]), 1, today) == last.day
}

test "only the last four long runs are projected from" {
  found: List<Deviation> = [0, 0.9, 0.3, 0.1, 0.2, 0.1]
  checks = List.filled_by(6, i => zeroed("{2020 + i}-06-01", found[i]))
  expect fastest_rate(history_of(checks)) == some(0.3)
  expect fastest_rate(history_of(checks[..5])) == some(0.9)
  expect fastest_rate(history_of(checks[..1])) is none
}

test "a quick recheck counts from the fourth-latest long run on, and pushes none out" {
  days = [
    "2026-01-01", "2026-01-21", "2026-02-11", "2026-02-12", "2026-04-01", "2026-05-01",
    "2026-06-01",
  ]
  checks = days.map(day => zeroed(day, 0))
  expect recent_runs(history_of(checks)).map(run => run.days()) == [21, 1, 48, 30, 31]
  expect recent_runs(history_of(checks[..6])).map(run => run.days()) == [20, 21, 1, 48, 30]
}

fn hundredths(count: i8) -> Deviation { Percent.units(count) }

test "the earliest exit never comes after the likely one" (visits: [(u8, [(i8, i8); 3]); 6]) {
  var day = date("2000-01-01"), checks = List<Check>()
  for (gap, errors) in visits {
    day = day.plus_days(Int(gap) * 3 + 1) else panic("the day is in this century")
    readings =
      errors.map(((found, left)) => Reading { found: hundredths(found), left: hundredths(left) })
    checks.push(Check { day, readings })
  }

  history = history_of(checks)
  rate = fastest_rate(history) else panic("there are five runs")
  if likely_exit(history, 1.2, today) is some(likely) {
    expect earliest_exit(checks[5], 1.2, rate, today) is some(earliest) and earliest <= likely
  }
}
