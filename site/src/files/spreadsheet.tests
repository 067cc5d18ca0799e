import json
import ../rules/examples { check_on, gauge_of, signed, today, yearly }
import ../sample

const heading =
  "Tag,system,model,tolerance,months,date,found_1,found_2,found_3,left_1,left_2,left_3\n"

fn log_of(gauge: Gauge) -> Map<Text, Gauge> { Map.of([gauge], it => (it.tag, it)) }

test "a whole plant's checks read back as they were written" {
  as_real = json.encode(sample.plant(today)).replace(`"is_sample":true`, `"is_sample":false`)
  gauges = json.decode<List<Gauge>>(as_real)
  plan = read(write(gauges), Map(), today)
  expect plan.problems.is_empty() and plan.new_gauges == gauges.size
  expect plan.changed.values().map(it => it.history) == gauges.map(it => it.history)
}

test "a note reads back whole, and can't run as a formula" {
  check = Check { ..check_on("2026-01-01", [-1, 0, 1], [0, 0, 0]), note: "=1+1, \"bent\"\npointer" }
  text = write([gauge_of([check])])
  expect text.contains("'=1+1")
  expect read(text, Map(), today).changed == log_of(gauge_of([check]))
}

test "an import adds checks to a gauge, and leaves its interval alone" {
  plan = read(
    "{heading}pi-1,,,,48,2027-01-01,0,0,+.5,0,0,0\n,,,,,,,,,,,",
    log_of(gauge_of(yearly([0]))),
    today,
  )
  expect (plan.new_gauges, plan.new_checks) == (0, 1)
  expect plan.changed.values().map(it => (it.months(), it.history.checks.size)) == [(12, 2)]
}

test "importing a file again adds nothing, not even a check that has since been struck out" {
  checks = yearly([0, 0.1])
  var gauge = gauge_of(checks)
  text = write([gauge])
  gauge.strike(checks[1], signed("Bo"))
  expect read(text, log_of(gauge), today) == Import { repeats: 2 }
}

test "semicolons and decimal commas are read" {
  text = heading.replace(",", ";") + "A;S;M;0,5;12;2026-01-01;0;0;-0,25;0;0;0"
  expect read(text, Map(), today).changed.values()[0].history.checks[0].readings[2].found == -0.25
}

test "every bad line is named, and then nothing is imported" {
  lines = """
    A,S,M,1,12,2026-01-01,0,0,0,0,0,0
    A,S,M,1,12,2026-01-01,0,0,1,0,0,0
    A,S,M,2,12,2026-02-01,0,0,0,0,0,0
    A,S,M,1,18,2026-02-01,0,0,0,0,0,0
    A,S,M,1,12,2028-01-01,0,0,0,0,0,0
    A,S,M,1,12,1/2/2026,0,0,0,0,0,0
    A,S,M,1,12,2026-03-01,0,0,0,0,,0
    B,S,M,1,12,2026-01-01,0,0,,0,0,
    B,S,M,1,0,2026-01-01,0,0,0,0,0,0
    """

  expect read(heading + lines, Map(), today) == Import {
    problems: [
      "Line 3: This gauge already has a check on that day. Correct that one instead.",
      "Line 4: A already has a tolerance of 1.00.",
      "Line 5: An earlier line gives A a different interval.",
      "Line 6: A check can't be dated after today.",
      "Line 7: date must be like 2026-03-31.",
      "Line 8: left_2 must be a number with at most two decimals.",
      "Line 9: A gauge has 3, 5 or 9 test points.",
      "Line 10: months must be a whole number from 1 to 120.",
    ],
  }
}

test "any text is read without a panic" (text: Text) {
  expect read(heading + text, Map(), today).new_checks == 0
  expect read(text, Map(), today).new_checks == 0
}

test "real checks aren't added to a sample gauge, where they'd be removed with it" {
  made_up = sample.plant(today)[0]
  plan = read("{heading}{made_up.tag},,,,,2027-03-01,0,0,0,0,0,0", log_of(made_up), today)
  expect plan.problems == ["Line 2: {made_up.tag} is a sample gauge. Remove the sample first."]
}

test "an export imports as just the real gauges, wherever the made-up ones are" (
  are_samples: List<Bool>,
) {
  var gauges = List<Gauge>()
  for i, is_sample in are_samples {
    var gauge = Gauge("PI-{i}", gauge_of([]).description, 1, :three, 12, is_sample: is_sample)
    for check in yearly([0, 0.1]) { gauge.log(check, today) }
    gauges.push(gauge)
  }

  imported = read(write(gauges), Map(), today).changed.values()
  expect imported == gauges.filter(gauge => not gauge.is_sample)
}
