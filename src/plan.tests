const example_bytes: [u8] = embed "../examples/plan.json"

fn edited(from: Str, to: Str) -> List<u8> { example_bytes.replace(from, to) }

// Returns the example, with one more field for its probe "door". The value is JSON.
pub fn door_with(field: Str, value: Str) -> List<u8> {
  edited(`"down"`, "\"down\", \"{field}\": {value}")
}

fn refusal(source: [u8]) -> Text {
  _ = parse(source) catch e { return "{e}" }
  "accepted"
}

test "each setting reaches the rule that uses it" {
  plan = parse(example_bytes)
  expect plan.criteria() == Criteria {
    constant: 10_000,
    mkt: Band { low: 3, high: 7 },
    storage: Band { low: 2, high: 8 },
    max_warm_seconds: 900,
    max_cold_seconds: 0,
    allowance: Allowance { max_seconds: 1800, max_gap_seconds: 1200 },
  }

  expect plan.evidence(plan.probes[0], []) == Evidence {
    run_length: 7200,
    probe: Probe { accuracy: 0.3, resolution: 0.1, rounding: :nearest },
    interval: 600,
    missing_limits: Band { low: 2, high: 15 },
    readings: [],
  }
}

test "the run's length allows for offsets from UTC" {
  expect parse(edited("10:00:00Z", "10:00:00-01:00")).run_length() == 10_800
}

test "the longest run that timestamps can name fits" {
  earliest = edited("2027-01-04T08:00:00Z", "0000-01-01T00:00:00Z")
  plan = parse(earliest.replace("2027-01-04T10:00:00Z", "9999-12-31T23:59:59Z"))
  expect plan.run_length() == 315_569_519_999
}

test "a plan that makes no sense is refused, with the reason" {
  expect refusal(edited("10:00:00Z", "08:00:00Z")) == `the run must end after it starts`
  expect refusal(edited("10:00:00Z", "10:00:00.5Z")) == `"end": must be a whole second`
  expect refusal(edited("10:00:00Z", "10:00:00"))
    == `"end": must be a date and time, such as 2026-01-02T03:04:05Z`
  expect refusal(edited(`"low": 3`, `"low": 7.1`)) == `"mkt_celsius": low must not be above high`
  expect refusal(edited("0.3", "-0.3")) == `"probes[0].accuracy_celsius": must be 0 to 25`
  expect refusal(edited("0.3", "0.3000001"))
    == `"probes[0].accuracy_celsius": must have at most 6 digits after the point`
  expect refusal(edited("max_gap_seconds", "max_gap_second"))
    == `"missing": line 12: max_gap_second isn't allowed here. Did you mean max_gap_seconds?`
  expect refusal(edited(`"max_cold_seconds": 0,`, "")) == `"max_cold_seconds": is needed`
  expect refusal(edited(`"door"`, `"top"`)) == `"probes": has two probes with one name`
  expect refusal(edited(`"door"`, `"time"`))
    == `"probes[1].name": can't be the name of the time column`
  expect refusal(edited(`"down"`, `"even"`))
    == `"probes[1].rounding": must be nearest, down, up or toward_zero`
}

test "an interval is from 1 to 7200, and a refusal gives that range" {
  expect refusal(edited(": 600", each(": 1", ": 7200"))) == "accepted"
  interval = each("0", "-1", "7201", "400000000001", "99999999999999999999", "1.2e6", "0.5")
  expect refusal(edited(": 600", ": {interval}"))
    == `"probes[0].interval_seconds": must be 1 to 7200, `
      + "in whole seconds with no point or exponent"
}

test "the constant is from 1000 to 50000, and a refusal says what unit it's in" {
  expect refusal(edited("10000", each("1000", "50000"))) == "accepted"
  expect refusal(edited("10000", each("0", "999.999999", "50000.000001", "83.14462618", "1e30")))
    == `"mkt_constant_kelvin": must be 1000 to 50000 (83.144 kJ/mol is 10000), `
      + "and must have at most 6 digits after the point"
  expect refusal(edited(`"mkt_constant_kelvin": 10000,`, "")) == `"mkt_constant_kelvin": is needed`
}

test "a limit on change reaches only its own probe" {
  plan = parse(door_with("max_celsius_per_minute", `{ "rise": 100, "fall": 0.000001 }`))
  expect plan.evidence(plan.probes[0], []).change_limit is none
  expect plan.evidence(plan.probes[1], []).change_limit == ChangeLimit { rise: 100, fall: 0.000001 }
}

test "a limit on change that makes no sense is refused by name" {
  limit = each(
    `{ "rise": 0.6 }`,
    `{ "fall": 0.3 }`,
    `{ "rise": 0, "fall": 0.3 }`,
    `{ "rise": 0.6, "fall": -0.3 }`,
    `{ "rise": 100.000001, "fall": 0.3 }`,
    `{ "rise": 0.6, "fall": 0.3000001 }`,
    `{ "rise": 0.6, "fall": null }`,
    `{ "rise": 1e30, "fall": 0.3 }`,
    `{ "rise": 0.6, "fall": 0.3, "drift": 1 }`,
    "0.6",
  )
  expect refusal(door_with("max_celsius_per_minute", limit))
    .starts_with(`"probes[1].max_celsius_per_minute`)
}

test "a run with a limit on change lasts 100 days at most" {
  limited = door_with("max_celsius_per_minute", `{ "rise": 0.6, "fall": 0.3 }`)
  expect refusal(limited.replace("2027-01-04T10:00:00Z", "2027-04-14T08:00:00Z")) == "accepted"
  expect refusal(limited.replace("2027-01-04T10:00:00Z", "2027-04-14T08:00:01Z"))
    == "a run may last 100 days at most if a probe has max_celsius_per_minute"
}

test "a correction reaches only its own probe" (correction: Correction) {
  plan = parse(door_with("correction_celsius", "{correction}"))
  expect plan.evidence(plan.probes[0], []).probe.correction == 0
  expect plan.evidence(plan.probes[1], []).probe.correction == correction
}

test "a correction that makes no sense is refused by name" {
  correction = each(
    "25.000001",
    "-25.000001",
    "0.4000001",
    "1e-7",
    "1e30",
    "true",
    `"warm"`,
    `""`,
    "[1]",
    "\{}",
  )
  expect refusal(door_with("correction_celsius", correction))
    .starts_with(`"probes[1].correction_celsius": `)
}

test "a readable range that makes no sense is refused by name" {
  range = each(
    `{ "low": 60, "high": -40 }`,
    `{ "low": -40 }`,
    `{ "low": -200.000001, "high": 60 }`,
    `{ "low": -40, "high": 60.0000001 }`,
    `{ "low": -40, "high": 60, "step": 1 }`,
    "60",
  )
  expect refusal(door_with("readable_celsius", range)).starts_with(`"probes[1].readable_celsius`)
}
