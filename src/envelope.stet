// Finds the coldest and warmest that each second can be, for a probe with a limit on how fast its
// temperature changes. Such a probe's readings tell the temperature at their own seconds only.
part proofs/envelope

import ./change { ChangeLimit, Course }
import ./reach { Point }
import ./temperature { Celsius, any_celsius, any_stated }
import ./timeline {
  Elapsed, Evidence, Reading, Timeline, end_of, readings_are_in_order, span_is_uniform,
  stays_within,
}

pub spec fn contradicts_change_limit(evidence: Evidence) -> Bool {
  evidence.change_limit is not none and not any course: Course { evidence.readings_admit(course) }
}

pub spec fn has_course(evidence: Evidence) -> Bool {
  any course: Course { evidence.admits(course) }
}

// Whether the readings keep to the limit, but can't if the gaps keep to their own limits too.
pub spec fn has_gaps_out_of_reach(evidence: Evidence) -> Bool {
  evidence.change_limit is not none
    and not contradicts_change_limit(evidence)
    and not has_course(evidence)
}

pub spec fn holds_every_course(timeline: Timeline, evidence: Evidence) -> Bool {
  timeline.length == evidence.run_length and every course: Course {
    if evidence.admits(course) {
      every span in timeline.spans {
        span.to == span.from + 1 and span.band.has(course.at(span.from))
      }
    }
  }
}

// Returns the time of the first reading that counts and can't be reached from those before it.
pub fn first_too_fast(evidence: Evidence) -> Elapsed? {
  claim never panics
  claim terminates
  claim (result is not none) == contradicts_change_limit(evidence)

  limit = try evidence.change_limit
  var points = reading_points(evidence)
  index = try reach.narrow_forward(edit points, limit)
  points[index].at
}

pub fn are_gaps_out_of_reach(timeline: Timeline, evidence: Evidence, is_too_fast: Bool) -> Bool {
  proved require timeline.is_of(evidence), is_too_fast == contradicts_change_limit(evidence)
  claim never panics
  claim terminates
  claim result == has_gaps_out_of_reach(evidence)

  limit = evidence.change_limit else return false
  if is_too_fast { return false }
  var points = second_points(timeline, evidence)
  reach.narrow_forward(edit points, limit) is not none
}

// The evidence with the timeline's missing limits, which may have been widened.
pub spec fn with_gaps_of(timeline: Timeline, evidence: Evidence) -> Evidence {
  evidence.assuming(timeline.missing_limits)
}

// Returns a timeline with a span for each second.
pub fn narrowed(timeline: Timeline, evidence: Evidence, limit: ChangeLimit) -> Timeline {
  proved require timeline.is_of(with_gaps_of(timeline, evidence))
  proved require evidence.change_limit == limit, has_course(with_gaps_of(timeline, evidence))
  claim never panics
  claim terminates
  claim holds_every_course(result, with_gaps_of(timeline, evidence))

  var points = second_points(timeline, evidence)
  if reach.narrow_forward(edit points, limit) is not none { panic("some history fits") }
  reach.narrow_backward(edit points, limit)
  timeline.by_second(second => points[second + 1].band)
}

// Returns a point for each reading that counts.
fn reading_points(evidence: Evidence) -> List<Point> {
  claim never panics
  claim terminates
  claim every later, point in result {
    every earlier in 0..later { result[earlier].at < point.at }
  }

  claim every index, point in result {
    (index == 0 or point.at > 0) and (index == result.size - 1 or point.at < evidence.run_length)
  }

  claim every point in result { not evidence.is_missing(point.at) }
  claim every course: Course {
    reach.goes_through(course, result) == evidence.agrees_with(course)
  }

  proof readings_are_in_order(evidence)
  readings = evidence.readings
  first = max(readings.partition_point(reading => reading.at <= 0) - 1, 0)
  end = min(
    readings.partition_point(reading => reading.at < evidence.run_length) + 1,
    readings.size,
  )

  // The two searches find just the readings that count.
  prove every index, reading in readings { evidence.counts(reading) == (first <= index < end) }
  readings[first..end].map(reading => point_of(evidence, reading))
}

fn point_of(evidence: Evidence, reading: Reading) -> Point {
  Point { at: reading.at, band: evidence.probe.band(reading.shown) }
}

// Returns a point for each second of the run, with one before them and one after. Those two hold
// the readings that count from outside the run, if there are any.
fn second_points(timeline: Timeline, evidence: Evidence) -> List<Point> {
  proved require timeline.is_of(with_gaps_of(timeline, evidence))
  claim never panics
  claim terminates
  claim are_by_second(result, timeline.length), reach.are_in_order(result)
  claim every course: Course {
    reach.goes_through(course, result)
      == (evidence.agrees_with(course) and with_gaps_of(timeline, evidence).gaps_admit(course))
  }

  var points = gap_points(timeline, evidence)
  spec gaps = points
  counted = reading_points(evidence)
  for point in counted { points[point.at.clamp(-1, timeline.length) + 1] = point }

  proof placing_loses_nothing(with_gaps_of(timeline, evidence), points, gaps, counted)
  points
}

// The same points, with only what's assumed of the gaps.
fn gap_points(timeline: Timeline, evidence: Evidence) -> List<Point> {
  proved require timeline.is_of(with_gaps_of(timeline, evidence))
  claim never panics
  claim terminates
  claim have_gaps_before(result, with_gaps_of(timeline, evidence), evidence.run_length)

  spec judged = with_gaps_of(timeline, evidence)
  var points =
    List.filled_by(timeline.length + 2, index => Point { at: index - 1, band: any_celsius })
  for index, span in timeline.spans {
    invariant have_gaps_before(points, judged, end_of(timeline.spans, index))

    proof span_is_uniform(judged, span)
    if not span.is_missing { continue }
    for second in span.from..span.to {
      invariant have_gaps_before(points, judged, second)

      points[second + 1].band = timeline.missing_limits
    }
  }

  points
}
