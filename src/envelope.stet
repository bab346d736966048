// Finds the coldest and warmest that each second can be, for a probe with a limit on how fast its
// temperature changes. Such a probe's readings tell the temperature at their own seconds only.
import ./change { ChangeLimit }
import ./reach { Point }
import ./temperature { any_celsius }
import ./timeline { Elapsed, Evidence, Reading, Timeline }

// Returns the time of the first reading that counts and can't be reached from those before it.
pub fn first_too_fast(evidence: Evidence) -> Elapsed? {
  limit = try evidence.change_limit
  var points = reading_points(evidence)
  index = try reach.narrow_forward(edit points, limit)
  points[index].at
}

// Whether the readings keep to the limit, but can't if the gaps keep to their own limits too.
pub fn are_gaps_out_of_reach(timeline: Timeline, evidence: Evidence) -> Bool {
  limit = evidence.change_limit else return false
  if first_too_fast(evidence) is not none { return false }
  var points = second_points(timeline, evidence)
  reach.narrow_forward(edit points, limit) is not none
}

// Returns a timeline with a span for each second. The readings and gaps have to be within reach.
pub fn narrowed(timeline: Timeline, evidence: Evidence, limit: ChangeLimit) -> Timeline {
  var points = second_points(timeline, evidence)
  if reach.narrow_forward(edit points, limit) is not none { panic("some history fits") }
  reach.narrow_backward(edit points, limit)
  timeline.by_second(second => points[second + 1].band)
}

// The readings that count go from the last at or before the run's start to the first at or after
// its end, or as far as there are any.
fn reading_points(evidence: Evidence) -> List<Point> {
  readings = evidence.readings
  first = max(readings.partition_point(reading => reading.at <= 0) - 1, 0)
  end = min(
    readings.partition_point(reading => reading.at < evidence.run_length) + 1,
    readings.size,
  )
  readings[first..end].map(reading => point_of(evidence, reading))
}

fn point_of(evidence: Evidence, reading: Reading) -> Point {
  Point { at: reading.at, band: evidence.probe.band(reading.shown) }
}

// Returns a point for each second of the run, with one before them and one after. Those two hold
// the readings that count from outside the run, if there are any.
fn second_points(timeline: Timeline, evidence: Evidence) -> List<Point> {
  var points =
    List.filled_by(timeline.length + 2, index => Point { at: index - 1, band: any_celsius })
  for span in timeline.spans {
    if span.is_missing {
      for second in span.from..span.to { points[second + 1].band = span.band }
    }
  }

  for point in reading_points(evidence) { points[point.at.clamp(-1, timeline.length) + 1] = point }
  points
}
