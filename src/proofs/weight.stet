// Builds a weight that meets `is_exponential`, so that what's proved of every such weight is never
// true just because there is none.
//
// Write n for `steps`, and x for constant / cooler - constant / warmer. The weight is the nth power
// of a root that shrinks by exactly 1 - x/n from each temperature to the next cooler one. The x of
// a longer way is the sum of its steps' x, and a product of such factors lies between 1 - x/n and
// 1 / (1 + x/n) for that sum.
//
// All of the numbers below are in millionths of a kelvin.
part of mkt

const coldest = 23_150_000
const warmest = 1_323_150_000

pub spec fn sample_weight(constant: Constant, temperature: Celsius) -> Int {
  decay.squared(root(constant.units, temperature.units + 273_150_000), squarings)
}

pub proof fn some_weight_is_exponential(constant: Constant) {
  claim is_exponential(temperature => sample_weight(constant, temperature), constant)

  prove every cooler: Celsius {
    every warmer: Celsius {
      if cooler <= warmer {
        is_exponential_step(
          sample_weight(constant, cooler),
          sample_weight(constant, warmer),
          cooler,
          warmer,
          constant,
        )
      }
    }
  } by {
    sample_step_is_exponential(constant, cooler, warmer)
  }
}

// From kelvins + 1 down to `kelvins`, x/n is the constant over this.
spec fn divisor(kelvins: Int) -> Int { kelvins * (kelvins + 1) * steps }

// To keep it whole, the root is multiplied by the divisors of all the steps.
spec fn root(constant: Int, kelvins: Int) -> Int {
  product_below(kelvins) * product_above(constant, kelvins)
}

spec fn product_below(kelvins: Int) -> Int {
  decreases kelvins
  claim result > 0

  if kelvins <= coldest { 1 } else { product_below(kelvins - 1) * divisor(kelvins - 1) }
}

spec fn product_above(constant: Int, kelvins: Int) -> Int {
  decreases warmest - kelvins
  claim if constant <= 1_000_000_000_000 and kelvins >= coldest { result > 0 }

  if kelvins >= warmest {
    1
  } else {
    product_above(constant, kelvins + 1) * (divisor(kelvins) - constant)
  }
}

// Whether 1 - x/n <= light / heavy <= 1 / (1 + x/n).
spec fn is_near(light: Int, heavy: Int, x: Int, n: Int) -> Bool {
  0 <= x <= n and n > 0 and heavy * (n - x) <= light * n and light * (n + x) <= heavy * n
}

spec fn are_roots_near(constant: Int, cooler: Int, warmer: Int) -> Bool {
  x = constant * (warmer - cooler)
  is_near(root(constant, cooler), root(constant, warmer), x, cooler * warmer * steps)
}

proof fn roots_are_near(constant: Int, cooler: Int, warmer: Int) {
  require 0 < constant <= 1_000_000_000_000, coldest <= cooler <= warmer <= warmest
  decreases warmer - cooler

  claim are_roots_near(constant, cooler, warmer)

  if cooler < warmer {
    middle = warmer - 1
    roots_are_near(constant, cooler, middle)
    neighbors_are_near(constant, middle)
    nearness_adds(
      root(constant, cooler),
      root(constant, middle),
      root(constant, warmer),
      constant * (middle - cooler),
      cooler * middle * steps,
      constant,
      divisor(middle),
      constant * (warmer - cooler),
      cooler * warmer * steps,
    )
  }
}

proof fn neighbors_are_near(constant: Int, kelvins: Int) {
  require 0 < constant <= 1_000_000_000_000, coldest <= kelvins < warmest

  claim is_near(root(constant, kelvins), root(constant, kelvins + 1), constant, divisor(kelvins))

  // The two roots differ in just one factor.
  prove root(constant, kelvins) * divisor(kelvins)
    == root(constant, kelvins + 1) * (divisor(kelvins) - constant)
}

// Two steps in a row are near the sum of their exponents, x/n = x1/n1 + x2/n2.
proof fn nearness_adds(
  light: Int,
  middle: Int,
  heavy: Int,
  x1: Int,
  n1: Int,
  x2: Int,
  n2: Int,
  x: Int,
  n: Int,
) {
  require light > 0, middle > 0, heavy > 0, 0 <= x <= n, n > 0
  require is_near(light, middle, x1, n1), is_near(middle, heavy, x2, n2)
  require x * n1 * n2 == n * (x1 * n2 + x2 * n1)

  claim is_near(light, heavy, x, n)

  // (1 - x1/n1) (1 - x2/n2) is at least 1 - x/n.
  ratios_multiply(n1 - x1, n1, light, middle, n2 - x2, n2, middle, heavy)
  decay.ratios_chain(n - x, n, (n1 - x1) * (n2 - x2), n1 * n2, light * middle, middle * heavy)

  // (1 + x1/n1) (1 + x2/n2) is at least 1 + x/n.
  ratios_multiply(n1 + x1, n1, middle, light, n2 + x2, n2, heavy, middle)
  decay.ratios_chain(n + x, n, (n1 + x1) * (n2 + x2), n1 * n2, middle * heavy, light * middle)
}

// If a/b <= c/d and e/f <= g/h, the same goes for their products.
proof fn ratios_multiply(a: Int, b: Int, c: Int, d: Int, e: Int, f: Int, g: Int, h: Int) {
  require a >= 0, d >= 0, e >= 0, h >= 0, a * d <= b * c, e * h <= f * g

  claim (a * e) * (d * h) <= (b * f) * (c * g)
}

proof fn near_is_lighter(light: Int, heavy: Int, x: Int, n: Int) {
  require light > 0, x > 0, is_near(light, heavy, x, n)

  claim light < heavy
}

proof fn powers_keep_order(a: Int, b: Int, c: Int, d: Int, times: Int) {
  require a >= 0, b >= 0, c >= 0, d >= 0, a * b <= c * d
  decreases times

  claim decay.squared(a, times) * decay.squared(b, times)
    <= decay.squared(c, times) * decay.squared(d, times)

  if times > 0 {
    powers_keep_order(a, b, c, d, times - 1)
    decay.ratios_square(
      decay.squared(a, times - 1),
      decay.squared(c, times - 1),
      decay.squared(d, times - 1),
      decay.squared(b, times - 1),
    )
  }
}

proof fn powers_rise(a: Int, b: Int, times: Int) {
  require 0 <= a < b
  decreases times

  claim decay.squared(a, times) < decay.squared(b, times)
}

proof fn sample_step_is_exponential(constant: Constant, cooler: Celsius, warmer: Celsius) {
  require cooler <= warmer

  claim is_exponential_step(
    sample_weight(constant, cooler),
    sample_weight(constant, warmer),
    cooler,
    warmer,
    constant,
  )

  from = cooler.units + 273_150_000
  to = warmer.units + 273_150_000
  x = constant.units * (to - from)
  n = from * to * steps
  light = root(constant.units, from)
  heavy = root(constant.units, to)
  roots_are_near(constant.units, from, to)
  powers_keep_order(heavy, n - x, light, n, squarings)
  powers_keep_order(light, n + x, heavy, n, squarings)
  if cooler < warmer {
    near_is_lighter(light, heavy, x, n)
    powers_rise(light, heavy, squarings)
  }
}
