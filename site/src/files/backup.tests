import ../rules/examples { date, gauge_of, today, yearly }
import ../sample

test "a backup reads back as the same gauges" {
  gauges = sample.plant(today)
  expect read(write(gauges), today) == gauges
}

test "a backup with a tag twice, a blank tag or a check in the future is refused" {
  gauge = gauge_of(yearly([0]))
  expect read(write([gauge, gauge]), today) is none
  expect read(write([gauge_of([], tag: "")]), today) is none
  expect read(write([gauge]), date("2026-05-31")) is none
}
