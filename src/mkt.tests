import ./probe { Probe, Tolerance }
import ./temperature { Stated }
import ./timeline { Evidence, Length, Reading, max_seconds }

// A run with no gaps, in which each temperature lasts for so many seconds.
fn run_of(stretches: [(Length, Stated)], accuracy: Tolerance = 0) -> Timeline {
  var readings = List<Reading>(), at = 0
  for (seconds, shown) in stretches {
    readings.push(Reading { at, shown })
    at += seconds
  }

  Timeline.of(Evidence {
    run_length: at,
    probe: Probe { accuracy, resolution: 0, rounding: :nearest },
    interval: max_seconds,
    missing_limits: Band { low: 0, high: 0 },
    readings,
  })
}

test "a steady temperature is its own MKT, exactly" (shown: Stated, constant: Constant) {
  expect bounds(run_of([(60, shown), (5, shown)]), constant) == Band { low: shown, high: shown }
}

// The exact values in these tests are from 60-digit arithmetic.
test "warm time counts for more than cold time" {
  // The MKT is 5.536424509 °C.
  expect bounds(run_of([(3600, 2), (3600, 8)]), 10_000) == Band { low: 5.536424, high: 5.536425 }
}

test "one hot second in the longest run, with the largest constant" {
  // The MKT is 484.570407172 °C.
  band = bounds(run_of([(1, 1000), (max_seconds - 1, -200)]), 50_000)
  expect band.low <= 484.570407 and 484.570408 <= band.high
  expect band.high - band.low <= 0.00001
}

// The textbook formula, in floats.
fn float_mkt(stretches: [(Length, Stated)], shift: F64, constant: F64) -> F64 {
  var weight = 0.0, length = 0.0
  for (seconds, shown) in stretches {
    weight += F64(seconds) * (-constant / (F64(shown) + shift + 273.15)).exp()
    length += F64(seconds)
  }

  -constant / (weight / length).ln() - 273.15
}

// A float's weights would vanish with a larger constant.
type FloatConstant = Degrees where 1000 <= it <= 30_000
type ShortLength = Int where 1 <= it <= 1_000_000

test "the bounds closely enclose the textbook formula" (
  first: (ShortLength, Stated),
  others: List<(ShortLength, Stated)>,
  accuracy: Tolerance,
  constant: FloatConstant,
) {
  var stretches: List<(Length, Stated)> = [(first.0, first.1)]
  for (seconds, shown) in others { stretches.push((seconds, shown)) }

  band = bounds(run_of(stretches, accuracy), constant)
  float_error = 1e-10
  slack_below = float_mkt(stretches, -F64(accuracy), F64(constant)) - F64(band.low)
  slack_above = F64(band.high) - float_mkt(stretches, F64(accuracy), F64(constant))
  expect -float_error <= slack_below <= 0.0001
  expect -float_error <= slack_above <= 0.0001
}
