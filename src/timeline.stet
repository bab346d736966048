// Cuts a run into spans of time, each with the temperatures that a probe's log allows during it.
part proofs/timeline

import ./change { ChangeLimit, Course }
import ./probe { Probe }
import ./temperature { Band, Celsius, Degrees, Stated, any_stated }

// More than the years 0 to 9999, which is all that a timestamp can name.
pub const max_seconds = 400_000_000_000

pub type Seconds = Int where 0 <= it <= max_seconds
pub type Length = Int where 1 <= it <= max_seconds

// Seconds since the run's start, which are negative before it.
pub type Elapsed = Int where -max_seconds <= it <= max_seconds

// `shown` is as it was logged, without the probe's correction.
pub data Reading { at: Elapsed, shown: Stated }

// All that's known of one probe's temperature during a run.
pub data Evidence {
  run_length: Length,
  probe: Probe,
  interval: Length,      // The longest that one reading can stand for.
  missing_limits: Band,  // The temperatures that are assumed when no reading stands.
  readings: List<Reading>,
  change_limit: ChangeLimit? = none,
}
  where any_stated.contains(missing_limits),
    every i in 1..readings.size { readings[i - 1].at < readings[i].at },
    every reading in readings { probe.can_correct(reading.shown) }

// A reading stands from its own time until the next one, or until its interval is over.
pub spec fn Evidence.stands(self, index: Int, second: Int) -> Bool {
  0 <= index < @readings.size
    and @readings[index].at <= second < @readings[index].at + @interval
    and (index + 1 == @readings.size or second < @readings[index + 1].at)
}

pub spec fn Evidence.is_missing(self, second: Int) -> Bool {
  every index in 0..@readings.size { not @stands(index, second) }
}

// For a limit on change, the readings that count go from the last at or before the run's start to
// the first at or after its end, or as far as there are any.
pub spec fn Evidence.counts(self, reading: Reading) -> Bool {
  every other in @readings {
    not (reading.at < other.at <= 0) and not (@run_length <= other.at < reading.at)
  }
}

// Whether a course keeps to the limit on change, and agrees with each reading that counts at that
// reading's own second.
pub spec fn Evidence.readings_admit(self, course: Course) -> Bool {
  (if @change_limit is some(limit) { course.keeps_to(limit) }) and @agrees_with(course)
}

pub spec fn Evidence.agrees_with(self, course: Course) -> Bool {
  every reading in @readings {
    if @counts(reading) { @probe.band(reading.shown).has(course.at(reading.at)) }
  }
}

pub spec fn Evidence.gaps_admit(self, course: Course) -> Bool {
  every second in 0..@run_length {
    if @is_missing(second) { @missing_limits.has(course.at(second)) }
  }
}

pub spec fn Evidence.admits(self, course: Course) -> Bool {
  @readings_admit(course) and @gaps_admit(course)
}

// Whether the cabinet could have had this history, which has a temperature for each second.
pub spec fn Evidence.allows(self, history: [Celsius]) -> Bool {
  if @change_limit is not none {
    return any course: Course { @admits(course) and history == course.during(@run_length) }
  }

  history.size == @run_length and every second, temperature in history {
    (if @is_missing(second) { @missing_limits.has(temperature) })
      and every index, reading in @readings {
        if @stands(index, second) { @probe.band(reading.shown).has(temperature) }
      }
  }
}

// The same readings, with other limits for the time when none stands.
pub spec fn Evidence.assuming(self, missing_limits: Band) -> Evidence {
  require any_stated.contains(missing_limits)

  Evidence { ..self, missing_limits }
}

pub spec fn Evidence.without_change_limit(self) -> Evidence {
  Evidence { ..self, change_limit: none }
}

// The seconds from `from` up to, but not including, `to`.
pub data Span { from: Seconds, to: Seconds, band: Band, is_missing: Bool } where from < to

pub fn Span.seconds(self) -> Length { @to - @from }

// The second at which the first `count` spans end.
pub spec fn end_of(spans: [Span], count: Int) -> Int {
  if 0 < count <= spans.size { spans[count - 1].to } else { 0 }
}

// Whether the spans cover the seconds before `end`, in order and once each.
pub spec fn tiles(spans: [Span], end: Int) -> Bool {
  end_of(spans, spans.size) == end
    and every index, span in spans { span.from == end_of(spans, index) and span.to <= end }
}

// Whether each gap is one span, so that cutting it up can't make it look shorter.
pub spec fn are_gaps_whole(spans: [Span]) -> Bool {
  every index in 1..spans.size {
    not (spans[index - 1].is_missing and spans[index].is_missing)
  }
}

pub type Timeline {
  pub readonly length: Length,
  pub readonly spans: List<Span>,
  pub readonly missing_limits: Band,  // The evidence's own, until the gaps are widened.
}
  claim any_stated.contains(@missing_limits)
  claim tiles(@spans, @length)
  claim @spans.sum(span => span.seconds()) == @length

pub spec fn stays_within(history: [Celsius], spans: [Span]) -> Bool {
  every span in spans {
    span.to <= history.size
      and every second in span.from..span.to { span.band.has(history[second]) }
  }
}

// Whether a span says just what the evidence does about each of its seconds.
pub spec fn Evidence.supports(self, span: Span) -> Bool {
  span.to <= @run_length
    and if span.is_missing {
      span.band == @missing_limits and every second in span.from..span.to { @is_missing(second) }
    } else {
      any index, reading in @readings {
        span.band == @probe.band(reading.shown)
          and @stands(index, span.from)
          and @stands(index, span.to - 1)
      }
    }
}

// Whether these are the evidence's spans, before any limit on change is applied to them.
pub spec fn Timeline.is_of(self, evidence: Evidence) -> Bool {
  @length == evidence.run_length
    and @missing_limits == evidence.missing_limits
    and are_gaps_whole(@spans)
    and every span in @spans { evidence.supports(span) }
}

pub fn Timeline.of(evidence: Evidence) -> Timeline {
  claim never panics
  claim terminates
  claim result.is_of(evidence)

  length = evidence.run_length
  var spans = List<Span>(), done: Seconds = 0
  for index, reading in evidence.readings {
    invariant tiles(spans, done), done <= length
    invariant spans.sum(span => span.seconds()) == done
    invariant are_gaps_whole(spans), spans.is_empty() or not spans[spans.size - 1].is_missing

    // The evidence backs each span so far, and no earlier reading stands after them.
    invariant every span in spans { evidence.supports(span) }
    invariant index == evidence.readings.size or done <= max(evidence.readings[index].at, 0)
    invariant every earlier in 0..index {
      every second in done..length { not evidence.stands(earlier, second) }
    }

    from = max(reading.at, 0)
    var to = min(reading.at + evidence.interval, length)
    if evidence.readings.get(index + 1) is some(next) { to = min(to, next.at) }
    if from >= to { continue }  // It stands for no part of the run.

    if done < from { spans.push(evidence.gap(done, from)) }
    spans.push(Span { from, to, band: evidence.probe.band(reading.shown), is_missing: false })
    done = to
  }

  if done < length { spans.push(evidence.gap(done, length)) }
  Timeline { length, spans, missing_limits: evidence.missing_limits }
}

// Lets the missing seconds have any temperature.
pub fn Timeline.widen_gaps(edit self) {
  claim never panics
  claim terminates
  claim every evidence: Evidence {
    if (old self).is_of(evidence) { @is_of(evidence.assuming(any_stated)) }
  }

  @missing_limits = any_stated
  for edit span in @spans {
    if span.is_missing { span.band = any_stated }
  }
}

// Returns the same run with a span for each second, whose band is given by `band_at`.
pub fn Timeline.by_second(self, band_at: pure fn(Seconds) -> Band) -> Timeline {
  claim result.length == @length and result.spans.size == @length
  claim every second, span in result.spans {
    span.from == second and span.to == second + 1 and span.band == band_at(span.from)
  }

  var spans = List<Span>()
  spans.reserve(@length)
  for index, span in @spans {
    invariant spans.size == end_of(@spans, index), spans.sum(each => each.seconds()) == spans.size

    for second in span.from..span.to {
      invariant every at, each in spans {
        each.from == at and each.to == at + 1 and each.band == band_at(each.from)
      }

      spans.push(Span { ..span, from: second, to: second + 1, band: band_at(second) })
    }
  }

  Timeline { length: @length, spans, missing_limits: @missing_limits }
}

fn Evidence.gap(self, from: Seconds, to: Seconds) -> Span {
  require from < to

  Span { from, to, band: @missing_limits, is_missing: true }
}
