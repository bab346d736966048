// Bounds exp(-x) from below and above, in whole numbers only.
//
// Since 1 + y <= exp(y) for every y, any n >= x has
//
//     (1 - x/n)^n  <=  exp(-x)  <=  1 / (1 + x/n)^n
//
// With n = 2^30, each side takes 30 squarings, and each of those is rounded away from exp(-x).
// That n balances the formula's own error, of about x² / 2n, against the rounding that the
// squarings multiply by n. So for a small x the bounds are within about one part in a billion.

pub const one = 1 << 62
pub const squarings = 30
pub const steps = 1 << squarings

// A number from 0 to 1, in units of 1 / `one`.
pub type Fraction = Int where 0 <= it <= one

// The x of exp(-x), as an exact ratio.
pub data Exponent { numerator: i128, denominator: Int }
  where 0 <= numerator <= 1 << 80, denominator > 0, numerator <= i128(denominator) * steps

// `base` to the power 2^times.
pub spec fn squared(base: Int, times: Int) -> Int {
  claim result >= 0 or base < 0
  claim result > 0 or base <= 0

  if times <= 0 { base } else { squared(base, times - 1) * squared(base, times - 1) }
}

// Whether part / whole <= (top / bottom)^(2^times).
pub spec fn is_at_most_power(part: Int, whole: Int, top: Int, bottom: Int, times: Int) -> Bool {
  part * squared(bottom, times) <= whole * squared(top, times)
}

// Whether part / whole >= (top / bottom)^(2^times).
pub spec fn is_at_least_power(part: Int, whole: Int, top: Int, bottom: Int, times: Int) -> Bool {
  part * squared(bottom, times) >= whole * squared(top, times)
}

// Returns a number that's at most exp(-x).
pub fn lower(x: Exponent) -> Fraction {
  claim never panics
  claim terminates
  spec scaled_n = x.denominator * steps
  claim is_at_most_power(result, one, scaled_n - x.numerator, scaled_n, squarings)

  var value: Fraction = one - Int(divide_up(x.numerator * (one / steps), x.denominator))
  for done in 0..squarings {
    // The value is at most (1 - x/n)^(2^done).
    invariant is_at_most_power(value, one, scaled_n - x.numerator, scaled_n, done)

    next = Int(i128(value) * value / one)
    proof square_from_below(value, next, scaled_n - x.numerator, scaled_n, done)
    value = next
  }

  value
}

// Returns a number that's at least exp(-x).
pub fn upper(x: Exponent) -> Fraction {
  claim never panics
  claim terminates
  spec scaled_n = x.denominator * steps
  claim is_at_least_power(result, one, scaled_n, scaled_n + x.numerator, squarings)

  step = x.numerator * (one / steps) / x.denominator
  var value: Fraction = Int(divide_up(i128(one) * one, one + step))
  proof ratios_chain(scaled_n, scaled_n + x.numerator, one, one + step, value, one)
  for done in 0..squarings {
    // The value is at least 1 / (1 + x/n)^(2^done).
    invariant is_at_least_power(value, one, scaled_n, scaled_n + x.numerator, done)

    next = Int(divide_up(i128(value) * value, one))
    proof square_from_above(value, next, scaled_n, scaled_n + x.numerator, done)
    value = next
  }

  value
}

inline fn divide_up(dividend: i128, divisor: i128) -> i128 { (dividend + divisor - 1) / divisor }

// If a/b <= c/d and c/d <= e/f, then a/b <= e/f.
pub proof fn ratios_chain(a: Int, b: Int, c: Int, d: Int, e: Int, f: Int) {
  require b >= 0, d > 0, f >= 0, a * d <= b * c, c * f <= d * e

  claim a * f <= b * e
}

// If a/b <= c/d, the same goes for their squares.
pub proof fn ratios_square(a: Int, b: Int, c: Int, d: Int) {
  require a >= 0, d >= 0, a * d <= b * c

  claim (a * a) * (d * d) <= (b * b) * (c * c)
}

proof fn square_from_below(value: Int, next: Int, top: Int, bottom: Int, times: Int) {
  require value >= 0, top >= 0, bottom > 0, times >= 0, next * one <= value * value
  require is_at_most_power(value, one, top, bottom, times)

  claim is_at_most_power(next, one, top, bottom, times + 1)

  ratios_square(value, one, squared(top, times), squared(bottom, times))
}

proof fn square_from_above(value: Int, next: Int, top: Int, bottom: Int, times: Int) {
  require value >= 0, top >= 0, bottom > 0, times >= 0, next * one >= value * value
  require is_at_least_power(value, one, top, bottom, times)

  claim is_at_least_power(next, one, top, bottom, times + 1)

  ratios_square(squared(top, times), squared(bottom, times), value, one)
}
