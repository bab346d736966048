// Bounds the mean kinetic temperature (MKT) of every history that a timeline allows.
//
// A temperature T, in kelvins, has the weight exp(-constant / T), and a history's MKT is the one
// temperature whose weight is the history's mean weight. Weights rise with temperature, so the
// bounds come from the history that's always at the top of its band, and the one at the bottom.
part proofs/mkt, proofs/weight

import ./decay { Exponent, Fraction, is_at_least_power, is_at_most_power, one, squarings, steps }
import ./temperature { Band, Celsius, Degrees }
import ./timeline { Span, Timeline, end_of, stays_within, tiles }

// The activation energy over the gas constant, in kelvins. Pharmacopoeias use 10,000. The range
// leaves out 83.144 and 83,144, which are their activation energy in kJ/mol and in J/mol.
pub type Constant = Degrees where 1000 <= it <= 50_000

const absolute_zero: Degrees = -273.15

// These proofs use whole numbers, so they say "for every `weight` that behaves like
// exp(-constant / T)". That is, it rises, and with x = constant / cooler - constant / warmer,
//
//     (1 - x/n)^n  <=  weight(cooler) / weight(warmer)  <=  1 / (1 + x/n)^n
//
// A weight here is a whole number of any size, so it can be as near as you like to a multiple of
// the true exponential, and multiplying all weights alike doesn't change an MKT.
// `some_weight_is_exponential` proves that there is such a weight.
pub spec fn is_exponential(weight: fn(Celsius) -> Int, constant: Constant) -> Bool {
  every cooler: Celsius {
    every warmer: Celsius {
      if cooler <= warmer {
        is_exponential_step(weight(cooler), weight(warmer), cooler, warmer, constant)
      }
    }
  }
}

pub spec fn is_exponential_step(
  light: Int,
  heavy: Int,
  cooler: Celsius,
  warmer: Celsius,
  constant: Constant,
) -> Bool {
  // Both of these are multiplied by the product of the two temperatures, to keep them whole.
  x = constant.units * (warmer.units - cooler.units)
  n = (cooler.units + 273_150_000) * (warmer.units + 273_150_000) * steps
  0 < light <= heavy
    and (cooler == warmer or light < heavy)
    and is_at_least_power(light, heavy, n - x, n, squarings)
    and is_at_most_power(light, heavy, n, n + x, squarings)
}

// Whether a history's MKT is in a band: its mean weight is between the weights of the band's ends.
pub spec fn mkt_is_in(history: [Celsius], weight: fn(Celsius) -> Int, band: Band) -> Bool {
  total = history.sum(temperature => weight(temperature))
  history.size * weight(band.low) <= total <= history.size * weight(band.high)
}

pub fn bounds(timeline: Timeline, constant: Constant) -> Band {
  claim never panics
  claim terminates

  // `bounds_hold_every_history` shows that every history's MKT is in such a band.
  claim is_confirmed(result, timeline, constant)

  low = lower_bound(timeline, constant)
  high = upper_bound(timeline, constant)
  proof bounds_are_in_order(low, high, timeline, constant)
  Band { low, high }
}

// Weights are held as fractions of the weight of `reference`, the warmest temperature in play. So
// however cold the run or large the constant, its mean weight isn't too small to hold.
data Scale { constant: Constant, reference: Celsius }

// Returns constant / temperature - constant / reference, exactly.
fn Scale.exponent(self, temperature: Celsius) -> Exponent {
  require temperature <= @reference

  Exponent {
    numerator: i128(@constant.units) * (@reference - temperature).units,
    denominator: (temperature - absolute_zero).units * (@reference - absolute_zero).units,
  }
}

fn Scale.least_weight(self, temperature: Celsius) -> Fraction {
  require temperature <= @reference
  claim never panics
  claim terminates

  decay.lower(@exponent(temperature))
}

fn Scale.most_weight(self, temperature: Celsius) -> Fraction {
  require temperature <= @reference
  claim never panics
  claim terminates

  decay.upper(@exponent(temperature))
}

// Adds up the weights of the history that's always at the bottom of its band, rounding down.
fn Scale.add_least_weights(self, timeline: Timeline) -> i128 {
  proved require every span in timeline.spans { span.band.low <= @reference }
  claim never panics
  claim terminates
  claim result == @least_total(timeline.spans)

  var total: i128 = 0
  for index, span in timeline.spans {
    // No second weighs more than `one`, so the total so far fits.
    invariant total == @least_total(timeline.spans[..index])
    invariant 0 <= total <= end_of(timeline.spans, index) * one

    total += i128(span.seconds()) * @least_weight(span.band.low)
  }

  total
}

// Adds up the weights of the history that's always at the top of its band, rounding up.
fn Scale.add_most_weights(self, timeline: Timeline) -> i128 {
  proved require every span in timeline.spans { span.band.high <= @reference }
  claim never panics
  claim terminates
  claim result == @most_total(timeline.spans)

  var total: i128 = 0
  for index, span in timeline.spans {
    // No second weighs more than `one`, so the total so far fits.
    invariant total == @most_total(timeline.spans[..index])
    invariant 0 <= total <= end_of(timeline.spans, index) * one

    total += i128(span.seconds()) * @most_weight(span.band.high)
  }

  total
}

fn upper_bound(timeline: Timeline, constant: Constant) -> Celsius {
  claim never panics
  claim terminates
  claim any reference: Celsius {
    Scale { constant, reference }.confirms_upper(timeline, result)
  }

  extremes = extremes_of(timeline.spans.map(span => span.band.high))
  scale = Scale { constant, reference: extremes.high }
  total = scale.add_most_weights(timeline)
  bound = tighten(extremes.high, toward: extremes.low, is_bound: candidate => {
    // Without this step, the proof that nothing panics searches for many minutes.
    prove candidate <= scale.reference
    total <= i128(timeline.length) * scale.least_weight(candidate)
  })

  bound
}

fn lower_bound(timeline: Timeline, constant: Constant) -> Celsius {
  claim never panics
  claim terminates
  claim any reference: Celsius {
    Scale { constant, reference }.confirms_lower(timeline, result)
  }

  extremes = extremes_of(timeline.spans.map(span => span.band.low))
  scale = Scale { constant, reference: extremes.high }
  total = scale.add_least_weights(timeline)
  bound = tighten(extremes.low, toward: extremes.high, is_bound: candidate => {
    prove candidate <= scale.reference  // As in `upper_bound`, this keeps the proof quick.
    i128(timeline.length) * scale.most_weight(candidate) <= total
  })

  bound
}

fn extremes_of(temperatures: [Celsius]) -> Band {
  require temperatures.size > 0
  claim every temperature in temperatures { result.has(temperature) }

  low = temperatures.min() else panic("a timeline has at least one span")
  high = temperatures.max() else panic("a timeline has at least one span")
  Band { low, high }
}

// Moves a known bound toward a temperature by bisection, for as long as it stays a bound. This is
// how the logarithm in the usual MKT formula is taken, and why it's rounded outward: the answer is
// always one that the outward-rounded exponential has confirmed.
fn tighten(known: Celsius, toward: Celsius, is_bound: pure fn(Celsius) -> Bool) -> Celsius {
  claim result == known or is_bound(result)
  claim min(known, toward) <= result <= max(known, toward)

  var bound = known, beyond = toward
  while (bound - beyond).units.abs() > 1 {
    invariant known <= bound <= beyond <= toward or toward <= beyond <= bound <= known

    middle: Celsius = (bound + beyond).div(2, :floor)
    if is_bound(middle) { bound = middle } else { beyond = middle }
  }

  bound
}
