// Why the MKT of every history that stays within a timeline is within that timeline's bounds.
part of mkt

// Whether each end of the band passed the test that `lower_bound` or `upper_bound` puts it to.
pub spec fn is_confirmed(band: Band, timeline: Timeline, constant: Constant) -> Bool {
  are_confirmed(band.low, band.high, timeline, constant)
}

spec fn are_confirmed(low: Celsius, high: Celsius, timeline: Timeline, constant: Constant) -> Bool {
  (any reference: Celsius { Scale { constant, reference }.confirms_lower(timeline, low) })
    and (any reference: Celsius { Scale { constant, reference }.confirms_upper(timeline, high) })
}

spec fn Scale.most_total(self, spans: [Span]) -> Int {
  spans.sum(span => if span.band.high <= @reference {
    span.seconds() * @most_weight(span.band.high)
  } else {
    0
  })
}

spec fn Scale.least_total(self, spans: [Span]) -> Int {
  spans.sum(span => if span.band.low <= @reference {
    span.seconds() * @least_weight(span.band.low)
  } else {
    0
  })
}

spec fn Scale.confirms_upper(self, timeline: Timeline, bound: Celsius) -> Bool {
  bound <= @reference
    and (every span in timeline.spans { span.band.high <= @reference })
    and ((every span in timeline.spans { span.band.high <= bound })
      or @most_total(timeline.spans) <= timeline.length * @least_weight(bound))
}

spec fn Scale.confirms_lower(self, timeline: Timeline, bound: Celsius) -> Bool {
  bound <= @reference
    and (every span in timeline.spans { span.band.low <= @reference })
    and ((every span in timeline.spans { bound <= span.band.low })
      or timeline.length * @most_weight(bound) <= @least_total(timeline.spans))
}

pub proof fn bounds_hold_every_history(
  band: Band,
  timeline: Timeline,
  constant: Constant,
  history: [Celsius],
  weight: fn(Celsius) -> Int,
) {
  require is_confirmed(band, timeline, constant), is_exponential(weight, constant)
  require history.size == timeline.length, stays_within(history, timeline.spans)

  claim mkt_is_in(history, weight, band)

  extremes_enclose_history(timeline.spans, timeline.spans.size, constant, history, weight)
  bounds_enclose_totals(band.low, band.high, timeline, constant, weight)
}

// The two searches are separate, but can't cross, since each answer is on its own side of an MKT.
proof fn bounds_are_in_order(low: Celsius, high: Celsius, timeline: Timeline, constant: Constant) {
  require are_confirmed(low, high, timeline, constant)

  claim low <= high

  some_weight_is_exponential(constant)
  weights_keep_bounds_in_order(
    low,
    high,
    timeline,
    constant,
    temperature => sample_weight(constant, temperature),
  )
}

proof fn weights_keep_bounds_in_order(
  low: Celsius,
  high: Celsius,
  timeline: Timeline,
  constant: Constant,
  weight: fn(Celsius) -> Int,
) {
  require are_confirmed(low, high, timeline, constant)
  require is_exponential(weight, constant)

  claim low <= high

  bounds_enclose_totals(low, high, timeline, constant, weight)
  prove every span in timeline.spans {
    (span.to - span.from) * weight(span.band.low) <= (span.to - span.from) * weight(span.band.high)
  } by {
    mul_monotonic(weight(span.band.low), weight(span.band.high), span.to - span.from)
  }

  prove bottom_total(timeline.spans, weight) <= top_total(timeline.spans, weight)
  scaling_keeps_order(weight(low), weight(high), timeline.length)
}

proof fn bounds_enclose_totals(
  low: Celsius,
  high: Celsius,
  timeline: Timeline,
  constant: Constant,
  weight: fn(Celsius) -> Int,
) {
  require are_confirmed(low, high, timeline, constant), is_exponential(weight, constant)

  claim timeline.length * weight(low) <= bottom_total(timeline.spans, weight)
  claim top_total(timeline.spans, weight) <= timeline.length * weight(high)

  prove every reference: Celsius {
    if Scale { constant, reference }.confirms_upper(timeline, high) {
      top_total(timeline.spans, weight) <= timeline.length * weight(high)
    }
  } by {
    upper_bound_holds(Scale { constant, reference }, timeline, high, weight)
  }

  prove every reference: Celsius {
    if Scale { constant, reference }.confirms_lower(timeline, low) {
      timeline.length * weight(low) <= bottom_total(timeline.spans, weight)
    }
  } by {
    lower_bound_holds(Scale { constant, reference }, timeline, low, weight)
  }
}

spec fn top_total(spans: [Span], weight: fn(Celsius) -> Int) -> Int {
  spans.sum(span => (span.to - span.from) * weight(span.band.high))
}

spec fn bottom_total(spans: [Span], weight: fn(Celsius) -> Int) -> Int {
  spans.sum(span => (span.to - span.from) * weight(span.band.low))
}

// A history weighs no less than the bottoms of its bands, and no more than their tops.
proof fn extremes_enclose_history(
  spans: [Span],
  count: Int,
  constant: Constant,
  history: [Celsius],
  weight: fn(Celsius) -> Int,
) {
  require is_exponential(weight, constant), 0 <= count <= spans.size
  require tiles(spans, history.size), stays_within(history, spans)
  decreases count

  claim bottom_total(spans[..count], weight)
    <= history[..end_of(spans, count)].sum(temperature => weight(temperature))
    <= top_total(spans[..count], weight)

  if count > 0 {
    span = spans[count - 1]
    extremes_enclose_history(spans, count - 1, constant, history, weight)
    band_encloses_stretch(history[span.from..span.to], span.band, constant, weight)
  }
}

proof fn band_encloses_stretch(
  stretch: [Celsius],
  band: Band,
  constant: Constant,
  weight: fn(Celsius) -> Int,
) {
  require is_exponential(weight, constant), every temperature in stretch { band.has(temperature) }

  claim mkt_is_in(stretch, weight, band)
}

// The weights that the code works out enclose the true one.
proof fn weights_enclose(scale: Scale, temperature: Celsius, weight: fn(Celsius) -> Int) {
  require is_exponential(weight, scale.constant), temperature <= scale.reference

  claim scale.least_weight(temperature) * weight(scale.reference) <= one * weight(temperature)
  claim one * weight(temperature) <= scale.most_weight(temperature) * weight(scale.reference)

  x = scale.exponent(temperature).numerator
  n = scale.exponent(temperature).denominator * steps
  light = weight(temperature)
  heavy = weight(scale.reference)
  decay.ratios_chain(
    scale.least_weight(temperature),
    one,
    decay.squared(n - x, squarings),
    decay.squared(n, squarings),
    light,
    heavy,
  )
  decay.ratios_chain(
    light,
    heavy,
    decay.squared(n, squarings),
    decay.squared(n + x, squarings),
    scale.most_weight(temperature),
    one,
  )
}

proof fn most_total_is_enough(scale: Scale, spans: [Span], weight: fn(Celsius) -> Int) {
  require is_exponential(weight, scale.constant)
  require every span in spans { span.band.high <= scale.reference }
  decreases spans.size

  claim one * top_total(spans, weight) <= scale.most_total(spans) * weight(scale.reference)

  if spans.last() is some(span) {
    most_total_is_enough(scale, spans[..spans.size - 1], weight)
    weights_enclose(scale, span.band.high, weight)
    mul_monotonic(
      one * weight(span.band.high),
      scale.most_weight(span.band.high) * weight(scale.reference),
      span.seconds(),
    )
  }
}

proof fn least_total_is_no_more(scale: Scale, spans: [Span], weight: fn(Celsius) -> Int) {
  require is_exponential(weight, scale.constant)
  require every span in spans { span.band.low <= scale.reference }
  decreases spans.size

  claim scale.least_total(spans) * weight(scale.reference) <= one * bottom_total(spans, weight)

  if spans.last() is some(span) {
    least_total_is_no_more(scale, spans[..spans.size - 1], weight)
    weights_enclose(scale, span.band.low, weight)
    mul_monotonic(
      scale.least_weight(span.band.low) * weight(scale.reference),
      one * weight(span.band.low),
      span.seconds(),
    )
  }
}

proof fn totals_are_within_extremes(
  spans: [Span],
  bound: Celsius,
  constant: Constant,
  weight: fn(Celsius) -> Int,
) {
  require is_exponential(weight, constant)
  decreases spans.size

  claim if every span in spans { span.band.high <= bound } {
    top_total(spans, weight) <= spans.sum(span => span.seconds()) * weight(bound)
  }

  claim if every span in spans { bound <= span.band.low } {
    spans.sum(span => span.seconds()) * weight(bound) <= bottom_total(spans, weight)
  }

  if spans.last() is some(span) {
    totals_are_within_extremes(spans[..spans.size - 1], bound, constant, weight)
    if span.band.high <= bound {
      mul_monotonic(weight(span.band.high), weight(bound), span.seconds())
    }

    if bound <= span.band.low {
      mul_monotonic(weight(bound), weight(span.band.low), span.seconds())
    }
  }
}

proof fn upper_bound_holds(
  scale: Scale,
  timeline: Timeline,
  bound: Celsius,
  weight: fn(Celsius) -> Int,
) {
  require is_exponential(weight, scale.constant), scale.confirms_upper(timeline, bound)

  claim top_total(timeline.spans, weight) <= timeline.length * weight(bound)

  totals_are_within_extremes(timeline.spans, bound, scale.constant, weight)
  if scale.most_total(timeline.spans) <= timeline.length * scale.least_weight(bound) {
    most_total_is_enough(scale, timeline.spans, weight)
    weights_enclose(scale, bound, weight)
    mul_monotonic(
      scale.most_total(timeline.spans),
      timeline.length * scale.least_weight(bound),
      weight(scale.reference),
    )
    mul_monotonic(
      scale.least_weight(bound) * weight(scale.reference),
      one * weight(bound),
      timeline.length,
    )
  }
}

proof fn lower_bound_holds(
  scale: Scale,
  timeline: Timeline,
  bound: Celsius,
  weight: fn(Celsius) -> Int,
) {
  require is_exponential(weight, scale.constant), scale.confirms_lower(timeline, bound)

  claim timeline.length * weight(bound) <= bottom_total(timeline.spans, weight)

  totals_are_within_extremes(timeline.spans, bound, scale.constant, weight)
  if timeline.length * scale.most_weight(bound) <= scale.least_total(timeline.spans) {
    least_total_is_no_more(scale, timeline.spans, weight)
    weights_enclose(scale, bound, weight)
    mul_monotonic(
      timeline.length * scale.most_weight(bound),
      scale.least_total(timeline.spans),
      weight(scale.reference),
    )
    mul_monotonic(
      one * weight(bound),
      scale.most_weight(bound) * weight(scale.reference),
      timeline.length,
    )
  }
}

// An MKT that's in one band is in any that contains it, and in none that's apart from it.
pub proof fn bands_agree_on_mkt(
  band: Band,
  other: Band,
  constant: Constant,
  history: [Celsius],
  weight: fn(Celsius) -> Int,
) {
  require is_exponential(weight, constant), history.size > 0, mkt_is_in(history, weight, band)

  claim if other.contains(band) { mkt_is_in(history, weight, other) }
  claim if not other.overlaps(band) { not mkt_is_in(history, weight, other) }

  prove if other.high < band.low { weight(other.high) < weight(band.low) }
  prove if band.high < other.low { weight(band.high) < weight(other.low) }
}
