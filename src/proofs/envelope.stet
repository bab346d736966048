// Why the points for each second say just what the readings and the gaps' limits do.
part of envelope

spec fn are_by_second(points: [Point], length: Int) -> Bool {
  points.size == length + 2 and every index, point in points { slot(point, points.size) == index }
}

// Where a point belongs, in a list that has one for each second and one on each side of the run.
spec fn slot(point: Point, size: Int) -> Int { min(max(point.at + 1, 0), size - 1) }

spec fn have_gaps_before(points: [Point], evidence: Evidence, end: Int) -> Bool {
  points.size == evidence.run_length + 2 and every index, point in points {
    is_gap = 0 <= point.at < end and evidence.is_missing(point.at)
    point.at == index - 1
      and point.band == if is_gap { evidence.missing_limits } else { any_celsius }
  }
}

// Whether `points` is `gaps`, with each of `counted` put in its slot.
spec fn are_placed(points: [Point], gaps: [Point], counted: [Point]) -> Bool {
  0 < points.size == gaps.size
    and (every point in counted { points[slot(point, points.size)] == point })
    and every index, point in points { point == gaps[index] or counted.has(point) }
}

proof fn placing_loses_nothing(
  evidence: Evidence,
  points: [Point],
  gaps: [Point],
  counted: [Point],
) {
  require have_gaps_before(gaps, evidence, evidence.run_length)
  require are_by_second(points, evidence.run_length), are_placed(points, gaps, counted)
  require every point in counted { not evidence.is_missing(point.at) }

  claim every course: Course {
    reach.goes_through(course, points)
      == (reach.goes_through(course, counted) and evidence.gaps_admit(course))
  }

  // A reading's own second isn't missing, so no gap's point is overwritten.
  prove every second in 0..evidence.run_length {
    if evidence.is_missing(second) {
      points[second + 1].at == second and points[second + 1].band == evidence.missing_limits
    }
  }
}

// Every reading allows its corrected value, which is from -200 to 1000 °C. So a course that's cut
// off at those temperatures still fits the readings, and it fits the widened gaps too.
pub proof fn widened_gaps_are_within_reach(evidence: Evidence) {
  require evidence.change_limit is not none, not contradicts_change_limit(evidence)

  spec widened = evidence.assuming(any_stated)

  claim has_course(widened)

  prove every course: Course {
    if evidence.readings_admit(course) { has_course(widened) }
  } by {
    cut = Course {
      ..course,
      temperatures: course.temperatures.map(each => any_stated.nearest(each)),
    }

    prove every second: Int { cut.at(second) == any_stated.nearest(course.at(second)) }
    prove if evidence.change_limit is some(limit) { cut.keeps_to(limit) }
    prove widened.agrees_with(cut)
    prove widened.admits(cut)
  }
}

pub proof fn seconds_hold_every_history(
  evidence: Evidence,
  timeline: Timeline,
  history: [Celsius],
) {
  require evidence.change_limit is not none, evidence.allows(history)
  require holds_every_course(timeline, evidence)

  claim history.size == timeline.length and stays_within(history, timeline.spans)
}
