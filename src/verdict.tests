import ./change { ChangeLimit }
import ./probe { Probe }
import ./temperature { Stated }
import ./timeline { Elapsed, Reading }

const any_missing = Allowance { max_seconds: timeline.max_seconds }

const criteria = Criteria {
  constant: 10_000,
  mkt: Band { low: 3, high: 7 },
  storage: Band { low: 2, high: 8 },
  max_warm_seconds: 10,
  max_cold_seconds: 0,
  allowance: any_missing,
}

// Each reading stands for 10 seconds, give or take half a degree.
fn evidence_of(readings: [Stated?]) -> Evidence {
  var logged = List<Reading>()
  for index, reading in readings {
    if reading is some(shown) { logged.push(Reading { at: 10 * index, shown }) }
  }

  Evidence {
    run_length: 10 * readings.size,
    probe: Probe { accuracy: 0.5, resolution: 0, rounding: :nearest },
    interval: 10,
    missing_limits: Band { low: 2, high: 12 },
    readings: logged,
  }
}

fn verdict_of(readings: [Stated?]) -> Verdict {
  assess(evidence_of(readings), criteria).verdict(criteria)
}

test "an MKT that's exactly on a limit passes" {
  expect verdict_of([6.5]) == :passed
  expect verdict_of([6.500001]) == :retest
  expect verdict_of([7.5]) == :retest
  expect verdict_of([7.500001]) == :failed
  expect verdict_of([3.5]) == :passed
  expect verdict_of([3.499999]) == :retest
}

test "an MKT that's surely too low fails" {
  found = assess(evidence_of([2.499999]), criteria)
  expect found.mkt_verdict(criteria) == :failed
}

test "warm time may use up its allowance, but not pass it" {
  expect verdict_of([4, 4, 4, 4, 9]) == :passed
  expect verdict_of([4, 4, 4, 8, 9]) == :retest
  expect verdict_of([4, 4, 4, 9, 9]) == :failed
}

test "cold time has its own allowance" {
  expect verdict_of([5, 5, 2]) == :retest
  expect verdict_of([5, 5, 1]) == :failed
}

// The probe senses -0.9, which is cut to 0, and then a calibration adds 0.3. The truth is -0.6 °C.
test "frost that's rounded toward zero and then shifted doesn't pass" {
  probe = Probe { accuracy: 0.1, resolution: 1, rounding: :toward_zero }
  evidence = Evidence { ..evidence_of([5.3, 5.3, 0.3]), probe }
  no_frost = Criteria { ..criteria, storage: Band { low: 0, high: 8 } }
  expect assess(evidence, no_frost).verdict(no_frost) == :retest
}

// The probe senses -0.9, which is cut to 0. With its correction, the truth is 1.1 °C.
test "cold that's rounded toward zero and then corrected by whole steps doesn't pass" {
  probe = Probe { accuracy: 0, resolution: 1, rounding: :toward_zero, correction: 2 }
  evidence = Evidence { ..evidence_of([3, 3, 0]), probe }
  expect assess(evidence, criteria).verdict(criteria) == :retest
}

// 13 was cut from 13 to 14, so with its correction it's at least 12.4 °C.
test "a gap doesn't pass next to an outlier that's corrected to between two steps" {
  probe = Probe { accuracy: 0, resolution: 1, rounding: :toward_zero, correction: -0.6 }
  found = assess(Evidence { ..evidence_of([13, none]), probe }, criteria)
  expect found.gaps.doubts(criteria.allowance) == [:missing_limits_contradicted]
}

test "a gap passes only if the worst that it could hide would" {
  expect verdict_of([4, 4, 4, 4, 4, none]) == :passed
  expect verdict_of([4, 4, 4, 4, none, none]) == :retest
  expect verdict_of([6, 6, none]) == :retest
}

test "a sure failure outranks a doubt" {
  expect verdict_of([1, none, none]) == :failed
  expect worst([:passed, :retest, :passed]) == :retest
  expect worst([:retest, :failed, :passed]) == :failed
}

// Whatever the gaps hide, these criteria accept it, so only a doubt can hold back a pass.
fn doubts_about(readings: [Stated?], allowance: Allowance = any_missing) -> List<gaps.Doubt> {
  anything = Band { low: -200, high: 1000 }
  lenient = Criteria { ..criteria, mkt: anything, storage: anything, allowance }
  found = assess(evidence_of(readings), lenient)
  doubts = found.gaps.doubts(allowance)
  expect found.verdict(lenient) == if doubts.is_empty() { :passed } else { :retest }
  doubts
}

test "a probe with no readings can't pass" { expect doubts_about([none, none]) == [:no_readings] }

test "missing time is limited in all, and in one stretch" {
  readings: List<Stated?> = [none, 5, none, none, 5, none]
  expect doubts_about(readings) == []
  expect doubts_about(readings, Allowance { max_seconds: 40, max_gap_seconds: 20 }) == []
  expect doubts_about(readings, Allowance { max_seconds: 39 }) == [:too_much_missing]
  expect doubts_about(readings, Allowance { ..any_missing, max_gap_seconds: 19 }) == [:gap_too_long]
}

test "limits for missing readings aren't trusted once the cabinet has left them" {
  expect doubts_about([12.5, 1.5, none]) == []
  expect doubts_about([12.500001, none]) == [:missing_limits_contradicted]
  expect doubts_about([none, 1.499999]) == [:missing_limits_contradicted]
  expect doubts_about([30, -30]) == []  // Nothing is missing, so they aren't relied on.
}

test "only contradicted missing limits, or no readings, let a gap be any temperature" {
  strict = Criteria { ..criteria, allowance: Allowance { max_seconds: 0, max_gap_seconds: 0 } }
  expect assess(evidence_of([12.5, none]), strict).excursions.cold.most == 0
  expect assess(evidence_of([12.500001, none]), strict).excursions.cold.most == 10
  expect assess(evidence_of([none]), strict).mkt == Band { low: -200, high: 1000 }
}

// The run lasts 30 seconds, and each reading is given with its time.
fn is_contradicted(readings: [(Elapsed, Stated)]) -> Bool {
  evidence = Evidence {
    ..evidence_of([none, none, none]),
    readings: readings.map(((at, shown)) => Reading { at, shown }),
  }

  assess(evidence, criteria).gaps.are_missing_limits_contradicted
}

test "the readings next to a gap count, however far outside the run they are" {
  expect is_contradicted([(-10, 12.500001), (1, 5)])
  expect is_contradicted([(19, 5), (30, 1.499999)])
  expect is_contradicted([(-timeline.max_seconds, 25), (20, 5)])
  expect is_contradicted([(0, 5), (timeline.max_seconds, 25)])
  expect is_contradicted([(-99, 5), (99, 25)])
  expect not is_contradicted([(-10, 12.5), (30, 1.5)])  // These may be inside the limits.
}

test "other readings outside the run don't count" {
  expect not is_contradicted([(-99, 25), (0, 5), (20, 5), (99, 25)])
  expect not is_contradicted([(-2, 25), (-1, 5), (29, 5), (30, 25)])
  expect not is_contradicted([(-99, 25), (-98, 5), (98, 5), (99, 25)])
  expect not is_contradicted([(-1, 25), (0, 5), (99, 5)])
  expect not is_contradicted([(-99, 5), (20, 5), (30, 25)])
}

// It rises or falls by up to 0.1 °C a second, which is 1 °C from one reading to the next.
const gentle = ChangeLimit { rise: 6, fall: 6 }

fn assess_limited(readings: [Stated?], change_limit: ChangeLimit = gentle) -> Assessment {
  assess(Evidence { ..evidence_of(readings), change_limit }, criteria)
}

test "a limit on change lets a short gap pass" {
  expect verdict_of([6, 6, none, 6]) == :retest
  expect assess_limited([6, 6, none, 6], ChangeLimit { rise: 3, fall: 3 }).verdict(criteria)
    == :passed
}

test "a limit on change counts the swings between readings" {
  expect verdict_of([5, 5, 5]) == :passed
  expect assess_limited([5, 5, 5], ChangeLimit { rise: 60, fall: 60 }).verdict(criteria) == :retest
}

test "a contradicted limit on change alters nothing, except that the probe can't pass" (
  others: List<Stated?>,
) {
  readings: List<Stated?> = [4, 6.000001] + others
  found = assess_limited(readings)
  expect found == Assessment { ..assess(evidence_of(readings), criteria), too_fast_at: 10 }
  expect found.verdict(criteria) == if verdict_of(readings) == :failed { :failed } else { :retest }
}

test "a limit on change isn't used if no reading covers any of the run" {
  evidence = Evidence { ..evidence_of([none]), readings: [Reading { at: 10, shown: 5 }] }
  expect assess(Evidence { ..evidence, change_limit: gentle }, criteria)
    == assess(evidence, criteria)
}

test "a gap whose limits are contradicted keeps to the limit on change, and to -200 to 1000 °C" {
  expect assess_limited([13, none]).excursions.warm == SecondsRange { least: 20, most: 20 }

  // The reading allows up to 1000.5 °C, which has to be down to 1000 when the gap begins.
  evidence = Evidence { ..evidence_of([1000, none]), change_limit: gentle }
  oven = Criteria { ..criteria, storage: Band { low: -200, high: 1000 } }
  expect assess(evidence, oven).excursions.warm == SecondsRange { least: 0, most: 10 }
}
