const unknown = Band { low: -10, high: 30 }

// A 100-second run, on a perfect probe whose readings stand for 30 seconds.
fn spans_of(readings: [(Elapsed, Stated)]) -> List<Span> {
  evidence = Evidence {
    run_length: 100,
    probe: Probe { accuracy: 0, resolution: 0, rounding: :nearest },
    interval: 30,
    missing_limits: unknown,
    readings: readings.map(((at, shown)) => Reading { at, shown }),
  }

  Timeline.of(evidence).spans
}

fn logged(from: Seconds, to: Seconds, shown: Stated) -> Span {
  Span { from, to, band: Band { low: shown, high: shown }, is_missing: false }
}

fn gap(from: Seconds, to: Seconds) -> Span { Span { from, to, band: unknown, is_missing: true } }

test "a run with no readings is one gap" { expect spans_of([]) == [gap(0, 100)] }

test "a reading stands until the next one, or until its interval is over" {
  expect spans_of([(5, 4), (15, 5), (45, 6)])
    == [gap(0, 5), logged(5, 15, 4), logged(15, 45, 5), logged(45, 75, 6), gap(75, 100)]
}

test "readings are cut to the run" {
  expect spans_of([(-25, 3), (-10, 4), (90, 5), (100, 6), (110, 7)])
    == [logged(0, 20, 4), gap(20, 90), logged(90, 100, 5)]
}

test "readings far from the run leave one whole gap" {
  expect spans_of([(-max_seconds, 3), (-30, 4), (max_seconds, 5)]) == [gap(0, 100)]
}
