import ./rules/examples { today }

test "the sample plant has something of everything to show" {
  outlooks = fleet.survey(plant(today), today).outlooks
  expect Set.of(outlooks.map(it => it.gauge.tag)).size == 216
  expect outlooks.all(it => it.gauge.is_sample)
  expect outlooks.any(it => it.timing(today) == :overdue)
  expect outlooks.any(it => it.health(today) == :at_risk)
  expect outlooks.any(it => it.stands_out())
  expect outlooks.any(it => it.advice is :lengthen(_))
  expect outlooks.any(it => it.advice is :shorten(_))
  expect outlooks.any(it => it.gauge.last_approval() is not none)
}
