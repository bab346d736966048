fn ratio(numerator: i128, denominator: Int) -> Exponent { Exponent { numerator, denominator } }

test "exp(0) is exact" {
  expect lower(ratio(0, 7)) == one
  expect upper(ratio(0, 7)) == one
}

// The exact values are exp(-x) * 2^62, rounded down, from 60-digit arithmetic.
test "known values are enclosed" {
  (x, exact) = each(
    (ratio(1, 1), 1_696_544_475_317_221_318),
    (ratio(1, 1_000_000_000_000), 4_611_686_018_422_776_217),
    (ratio(22, 7), 199_037_183_086_024_619),
    (ratio(40, 1), 19),
  )

  expect lower(x) <= exact < upper(x)
}

test "a value too small to hold is between 0 and the least fraction" {
  x = each(ratio(50, 1), ratio(steps, 1), ratio(1 << 80, 1 << 50))
  expect lower(x) == 0
  expect upper(x) == 1
}

type Millionths = Int where 0 <= it <= 30_000_000

test "the bounds closely enclose the float exponential" (millionths: Millionths) {
  x = ratio(millionths, 1_000_000)
  exact = (-F64(millionths) / 1e6).exp() * F64(one)
  float_error = exact * 1e-14
  expect F64(lower(x)) <= exact + float_error
  expect F64(upper(x)) >= exact - float_error
  expect upper(x) - lower(x) <= one / 1_000_000_000
}
