import ./examples { check_on, history_of, left_out_then_unread, replacing, zeroed }

test "drift goes from how a gauge was left to how it was next found" {
  measured = runs(history_of([
    check_on("2025-01-01", [0.9, 0.8, 0.7], [0.1, 0, -0.1]),
    check_on("2026-01-01", [0.3, -0.4, 0.2], [0.05, 0.05, 0.05]),
    check_on("2026-07-01", [0.05, 0.1, 0.15], [0, 0, 0]),
  ]))

  expect measured.map(run => run.drift) == [[0.2, -0.4, 0.3], [0, 0.05, 0.1]]
  expect measured.map(run => run.days()) == [365, 181]
  expect measured.map(run => run.worst()) == [-0.4, 0.1]
  expect measured.map(run => run.rate()) == [0.4, 0.21]
}

test "it takes two checks to measure any drift" {
  expect runs(history_of([])).is_empty()
  expect runs(history_of([zeroed("2026-01-01", 0.4)])).is_empty()
}

test "a recheck on the next day is rated over 30 days" {
  expect runs(history_of([zeroed("2026-01-01", 0), zeroed("2026-01-02", 0.03)]))[0].rate() == 0.37
}

test "the run that ends at a replacement is the old unit's, and the next is the new unit's" {
  swap = replacing(check_on("2025-06-01", [0, 0, 0.2], [0, 0, 0.1]), "Bolt")
  history = history_of([zeroed("2024-06-01", 0), zeroed("2026-06-01", 0.6), swap])
  expect [0, 1, 2].map(place => run_to(history, place)?.worst()) == [none, some(0.2), some(0.5)]
  expect runs(history).map(run => run.rate()) == [0.5]
}

test "no run ends at a unit that wasn't read" {
  history = history_of(left_out_then_unread())
  expect [0, 1, 2].map(place => run_to(history, place)?.rate()) == [none, some(3), none]
  expect runs(history).is_empty()
}
