import json
import ./examples { check_on, history_of, replacing, today, unread, zeroed }

test "a check that's entered late takes its place by date" {
  made = history_of([zeroed("2026-01-01", 0), zeroed("2024-01-01", 0), zeroed("2025-01-01", 0)])
  expect made.checks.map(check => check.day.year) == [2024, 2025, 2026]
}

test "a check is refused for an impossible day, for one that is taken, or with a point missing" {
  var made = history_of([zeroed("2027-03-01", 0)])
  expect made.add(zeroed("2027-03-02", 0), today) fails :in_the_future
  expect made.add(zeroed("0026-03-01", 0), today) fails :too_old
  expect made.add(zeroed("2027-03-01", 0.5), today) fails :day_taken
  expect made.add(check_on("2027-01-01", [0, 0], [0, 0]), today) fails :wrong_points
}

test "saved checks that are out of order aren't loaded" {
  saved = json.encode(history_of([zeroed("2024-01-01", 0), zeroed("2025-01-01", 0)]))
  expect json.try_decode<History>(saved) is not none
  expect json.try_decode<History>(saved.replace("2024", "2026")) is none
}

test "an error at the limit is in tolerance, and one past it on either side is out" {
  expect not zeroed("2026-01-01", 0.5).was_found_out(0.5)
  expect not zeroed("2026-01-01", -0.5).was_found_out(0.5)
  expect zeroed("2026-01-01", 0.51).was_found_out(0.5)
  expect zeroed("2026-01-01", -0.51).was_found_out(0.5)
}

test "a replacement needs a model and a day of its own, and isn't loaded without a model" {
  var made = history_of([replacing(zeroed("2026-01-01", 0), "Bolt")])
  expect made.add(replacing(zeroed("2026-02-01", 0), " "), today) fails :no_model
  expect made.add(replacing(zeroed("2026-01-01", 0), "Crux"), today) fails :day_taken
  expect json.try_decode<History>(json.encode(made)) == made
  expect json.try_decode<History>(json.encode(made).replace("Bolt", " ")) is none
}

test "Found may be blank only in a replacement, and only wholly" {
  blank = unread("2026-01-01", "Bolt")
  var partial = copy blank, made = history_of([])
  partial.readings[each(0..3)].found = some(0)
  expect made.add(partial, today) fails :not_found
  expect made.add(Check { ..blank, new_model: none }, today) fails :not_found
  made.add(blank, today)

  saved = json.encode(made)
  expect json.try_decode<History>(saved) == made
  expect json.try_decode<History>(saved.replace("new_model", "unknown")) is none
}
