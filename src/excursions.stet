// Bounds the time that a cabinet spent outside its storage range.
import ./temperature { Band, Celsius }
import ./timeline { Seconds, Span, Timeline, end_of, stays_within }

pub data SecondsRange { least: Seconds, most: Seconds }

pub data Excursions {
  inside: Seconds,     // In the storage range, in every history.
  outside: Seconds,    // Out of it, in every history.
  uncertain: Seconds,  // In it in some histories, and out of it in others.
  warm: SecondsRange,
  cold: SecondsRange,
}

// The spec's "too warm" and "too cold". The ends of the storage range are inside it.
pub spec fn warm_seconds(history: [Celsius], storage: Band) -> Int {
  history.count(temperature => temperature > storage.high)
}

pub spec fn cold_seconds(history: [Celsius], storage: Band) -> Int {
  history.count(temperature => temperature < storage.low)
}

pub spec fn Excursions.enclose(self, history: [Celsius], storage: Band) -> Bool {
  warm = warm_seconds(history, storage)
  cold = cold_seconds(history, storage)
  @warm.least <= warm <= @warm.most
    and @cold.least <= cold <= @cold.most
    and @outside <= warm + cold <= @outside + @uncertain
}

pub spec fn Excursions.enclose_all(self, timeline: Timeline, storage: Band) -> Bool {
  every history: List<Celsius> {
    if history.size == timeline.length and stays_within(history, timeline.spans) {
      @enclose(history, storage)
    }
  }
}

pub fn tally(timeline: Timeline, storage: Band) -> Excursions {
  claim never panics
  claim terminates
  claim result.inside + result.outside + result.uncertain == timeline.length
  claim result.outside == result.warm.least + result.cold.least
  claim result.enclose_all(timeline, storage)

  spans = timeline.spans
  var counts = Excursions {
    inside: 0,
    outside: 0,
    uncertain: 0,
    warm: SecondsRange { least: 0, most: 0 },
    cold: SecondsRange { least: 0, most: 0 },
  }

  for index, span in spans {
    invariant counts.inside + counts.outside + counts.uncertain == end_of(spans, index)
    invariant counts.outside == counts.warm.least + counts.cold.least
    invariant max(counts.warm.most, counts.cold.most) <= end_of(spans, index)
    invariant every history: List<Celsius> {
      if history.size == timeline.length and stays_within(history, spans) {
        counts.enclose(history[..end_of(spans, index)], storage)
      }
    }

    counts.add(span, storage)
  }

  counts
}

fn Excursions.add(edit self, span: Span, storage: Band) {
  seconds = span.seconds()
  if storage.contains(span.band) {
    @inside += seconds
  } else if storage.overlaps(span.band) {
    @uncertain += seconds
  } else {
    @outside += seconds
  }

  if span.band.low > storage.high { @warm.least += seconds }
  if span.band.high > storage.high { @warm.most += seconds }
  if span.band.high < storage.low { @cold.least += seconds }
  if span.band.low < storage.low { @cold.most += seconds }
}
