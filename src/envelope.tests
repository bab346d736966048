import ./probe { Probe }
import ./temperature { Band, Celsius, Stated }

// It rises by up to 1 °C a second, and falls by up to 0.5.
const brisk = ChangeLimit { rise: 60, fall: 30 }

// A 5-second run on a perfect probe, whose gaps are assumed to be 4 to 6 °C.
fn evidence_of(readings: [(Elapsed, Stated)], interval: timeline.Length = 9999) -> Evidence {
  Evidence {
    run_length: 5,
    probe: Probe { accuracy: 0, resolution: 0, rounding: :nearest },
    interval,
    missing_limits: Band { low: 4, high: 6 },
    readings: readings.map(((at, shown)) => Reading { at, shown }),
    change_limit: brisk,
  }
}

fn bands_of(evidence: Evidence) -> List<(Celsius, Celsius)> {
  narrowed(Timeline.of(evidence), evidence, brisk).spans
    .map(span => (span.band.low, span.band.high))
}

test "the temperature may swing between readings, and drift after the last" {
  expect bands_of(evidence_of([(0, 5), (3, 5)])) == [(5, 5), (4.5, 6), (4, 5.5), (5, 5), (4.5, 6)]
}

test "the nearest reading on each side of the run narrows it, and no others do" {
  expect bands_of(evidence_of([(-3, 99), (-2, 5), (6, 5), (7, 99)]))
    == [(4, 7), (3.5, 7.5), (3, 7), (2.5, 6.5), (3, 6)]
}

test "a gap keeps to its limits, which narrows the seconds near it" {
  expect bands_of(evidence_of([(0, 6)], interval: 3))
    == [(6, 6), (5.5, 7), (5, 6.5), (4.5, 6), (4, 6)]
}

test "the temperature stays within -250 to 1050 °C" {
  expect bands_of(evidence_of([(-5000, 5)]))[0] == (-250, 1050)
}

test "only the readings that count can be too fast" {
  expect first_too_fast(evidence_of([])) is none
  expect first_too_fast(evidence_of([(-1, 99), (0, 5), (5, 5), (6, 99)])) is none
  expect first_too_fast(evidence_of([(-1, 99), (1, 5), (2, 99)])) == 1
  expect first_too_fast(evidence_of([(4, 5), (6, 99)])) == 6
  expect first_too_fast(evidence_of([(-2, 5), (-1, 99)])) is none
  expect first_too_fast(evidence_of([(5, 5), (6, 99)])) is none
}

fn is_out_of_reach(readings: [(Elapsed, Stated)]) -> Bool {
  evidence = evidence_of(readings, interval: 2)
  are_gaps_out_of_reach(Timeline.of(evidence), evidence, first_too_fast(evidence) is not none)
}

test "a gap is out of reach only if the readings themselves aren't" {
  expect not is_out_of_reach([(0, 7)])
  expect is_out_of_reach([(0, 7.000001)])
  expect not is_out_of_reach([(0, 7.000001), (4, 99)])
}

test "seconds outside the run needn't keep to the limits for missing readings" {
  expect not is_out_of_reach([(3, 5), (100, 25)])
}
