import ../rules/examples { date, gauge_of, signed, today, yearly }
import ../sample

test "a backup reads back as the same gauges" {
  gauges = sample.plant(today)
  expect read(write(gauges), today) == gauges
}

test "a backup with a tag twice, a blank tag or a check in the future is refused" {
  gauge = gauge_of(yearly([0]))
  expect read(write([gauge, gauge]), today) is none
  expect read(write([gauge_of([], tag: "")]), today) is none
  expect read(write([gauge]), date("2026-05-31")) is none
}

test "a decision that was saved with no count of struck entries still stands" {
  var gauge = gauge_of(yearly([0, 1.1]))
  gauge.decline(9, signed("Eve"), 0)
  older = write([gauge]).replace(",\"struck\":0", "")
  expect older != write([gauge]) and read(older, today) == [gauge]
}
