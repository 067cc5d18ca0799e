import ./rules/examples { today }

test "the sample plant has something of everything to show" {
  outlooks = fleet.survey(plant(today), today).outlooks
  expect Set.of(outlooks.map(it => it.gauge.tag)).size == 216
  expect outlooks.all(it => it.gauge.is_sample)
  expect outlooks.any(it => it.timing() == :overdue)
  expect outlooks.any(it => it.health() == :at_risk)
  expect outlooks.any(it => it.stands_out())
  expect outlooks.any(it => it.advice is :lengthen(_))
  expect outlooks.any(it => it.advice is :shorten(_, _))
  expect outlooks.any(it => it.gauge.last_approval() is not none)
}

test "it has a few replacements, of each kind" {
  replaced = plant(today).filter(it => it.history.last_replacement() is not none)
  expect 3 <= replaced.size <= 10
  expect replaced.any(it => it.model() != it.description.model)
  expect replaced.any(it => it.history.checks.any(check => not check.was_read()))
  expect replaced.any(it => not it.history.is_just_replaced())
  expect replaced.any(it => advice.advise(it, 0, today) == :shorten(it.first_months, :unearned))
}
