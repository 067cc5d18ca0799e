import ../rules/examples { date, gauge_of, revised, signed, today, yearly }
import ../rules/failures
import ../sample

test "a backup reads back as the same gauges" {
  gauges = sample.plant(today)
  expect read(write(gauges), today) == gauges
}

test "a backup with a tag twice, a blank tag or a check in the future is refused" {
  gauge = gauge_of(yearly([0]))
  expect read(write([gauge, gauge]), today) fails :unusable
  expect read(write([gauge_of([], tag: "")]), today) fails :unusable
  expect read(write([gauge]), date("2026-05-31")) fails :after_today("PI-1", _)
  expect read(write([gauge]), date("2026-06-01")) == [gauge]
}

test "a backup is refused if any approval, decline or signature for a failure has a blank name" {
  var gauge = gauge_of(yearly([0, 1.1]), tag: "PI-2")
  gauge.sign_off(signed("Sam"))
  gauge.decline(9, signed("Dee"), 0)
  gauge.approve(9, signed("Eve"), 0)
  text = write([gauge_of([]), gauge])
  expect read(text, today).size == 2

  blanked = text.replace(each("Sam", "Dee", "Eve"), each("", " ", "\u{a0}\u{200b}"))
  expect read(blanked, today) fails :unsigned("PI-2")
}

test "a backup keeps the changes of tolerance, and is refused if one has no name" {
  gauge = revised(gauge_of(yearly([0.6])), [3, 2])
  text = write([gauge])
  expect read(text, today) == [gauge]

  blanked = text.replace("Eve", each("", " ", "\u{a0}\u{200b}"))
  expect read(blanked, today) fails :unnamed_change("PI-1")
}

test "a backup is refused if its changes don't lead to its tolerance" {
  text = write([revised(gauge_of(yearly([0.6])), [3, 2])])
  (from, to) = each((`"tolerance":2.00`, `"tolerance":5.00`), (`"to":3.00`, `"to":5.00`))
  expect read(text.replace(from, to), today) fails :unusable
}

test "a backup is refused if a check was logged under a change that isn't there" {
  text = write([gauge_of(yearly([0.6]))])
  expect read(text.replace(`"revision":0`, `"revision":1`), today) fails :unusable
}

test "a decision that was saved with no count of struck entries still stands" {
  var gauge = gauge_of(yearly([0, 1.1]))
  gauge.decline(9, signed("Eve"), 0)
  older = write([gauge]).replace(",\"struck\":0", "")
  expect older != write([gauge]) and read(older, today) == [gauge]
}

test "a proposal stays declined though an earlier version gave the same checks another rate" {
  var gauge = gauge_of(yearly([0, 1.1]))
  gauge.decline(9, signed("Eve"), 0)
  older = write([gauge]).replace(`"own_rate":1.10`, `"own_rate":0.00`)
  expect older != write([gauge]) and read(older, today)[0].has_declined(9)
}

// The release before failures were signed for wrote this.
const older_backup = `{"gauges":[{"tag":"PI-1",`
  + `"description":{"service":"Pump discharge","system":"Cooling","model":"Acme"},`
  + `"tolerance":1.00,"first_months":12,"history":{"pattern":"three","checks":[`
  + `{"day":"2025-06-01","readings":[{"found":0.00,"left":0.00},{"found":0.00,"left":0.00},`
  + `{"found":0.00,"left":0.00}],"technician":"Ana","note":""},`
  + `{"day":"2026-06-01","readings":[{"found":0.00,"left":0.00},{"found":0.00,"left":0.00},`
  + `{"found":1.10,"left":0.00}],"technician":"Ana","note":""}]},"struck":[],`
  + `"decisions":[{"verdict":"declined","from":12,"to":9,`
  + `"signature":{"name":"Eve","day":"2027-03-01","reason":""},"grounds":{"checks":2,"failures":1,`
  + `"last_checked":"2026-06-01","own_rate":1.10,"model_rate":0.00,"struck":0}}],`
  + `"is_retired":false,"is_sample":false}]}`

test "an older backup opens, and its decision still stands and covers its failure" {
  gauge = read(older_backup, today)[0]
  expect gauge.has_declined(9) and failures.waiting(gauge) == []
}
