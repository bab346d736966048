// Narrows what's known of the temperature at some seconds, by how fast it can change between them.
part proofs/reach

import ./change { ChangeLimit, Course, steps_add_up }
import ./temperature { Band, Celsius, Degrees }
import ./timeline { Elapsed }

// The temperature was in this band at this second.
pub data Point { at: Elapsed, band: Band }

pub spec fn are_in_order(points: [Point]) -> Bool {
  every index in 1..points.size { points[index - 1].at < points[index].at }
}

pub spec fn goes_through(course: Course, points: [Point]) -> Bool {
  every point in points { point.band.has(course.at(point.at)) }
}

// Whether `narrow` has the times of `wide`, and leaves out only temperatures that the limit rules
// out.
pub spec fn is_narrowing(narrow: [Point], wide: [Point], limit: ChangeLimit) -> Bool {
  narrow.size == wide.size
    and (every index, point in narrow {
      point.at == wide[index].at and wide[index].band.contains(point.band)
    })
    and every course: Course {
      if course.keeps_to(limit) and goes_through(course, wide) { goes_through(course, narrow) }
    }
}

// Whether each of `later`'s temperatures can be reached from one of `earlier`'s.
pub spec fn is_reached(earlier: Point, later: Point, limit: ChangeLimit) -> Bool {
  seconds = later.at - earlier.at
  seconds > 0
    and later.band.low.units >= earlier.band.low.units - limit.most_fall(seconds)
    and later.band.high.units <= earlier.band.high.units + limit.most_rise(seconds)
}

pub spec fn are_reached(points: [Point], limit: ChangeLimit) -> Bool {
  every index in 1..points.size { is_reached(points[index - 1], points[index], limit) }
}

// Narrows each point to what can be reached from those before it. If nothing can, it stops there
// and returns that point's index.
pub fn narrow_forward(edit points: List<Point>, limit: ChangeLimit) -> Size? {
  proved require are_in_order(points)
  claim never panics
  claim terminates
  claim is_narrowing(points, old points, limit)
  claim if result is some(index) { index < points.size } else { are_reached(points, limit) }
  claim (result is none)
    == any course: Course { course.keeps_to(limit) and goes_through(course, old points) }

  (rise, fall) = (limit.rise_per_second(), limit.fall_per_second())
  for index in 1..points.size {
    // No course has been lost, and each point so far can be reached from the one before it.
    invariant is_narrowing(points, old points, limit)
    invariant every done in 1..min(index, points.size) {
      is_reached(points[done - 1], points[done], limit)
    }

    (earlier, later) = (points[index - 1], points[index])
    seconds = later.at - earlier.at
    proof every_course_is_limited(limit, earlier.at, later.at)
    points[index].band =
      part_near(later.band, earlier.band, fall * seconds, rise * seconds) else return index
  }

  proof some_course_goes_through(points, old points, limit)
  none
}

// After `narrow_forward` has reached every point, narrows each to what can reach those after it.
pub fn narrow_backward(edit points: List<Point>, limit: ChangeLimit) {
  proved require are_reached(points, limit)
  claim never panics
  claim terminates
  claim is_narrowing(points, old points, limit)

  (rise, fall) = (limit.rise_per_second(), limit.fall_per_second())
  for index in reverse 1..points.size {
    // Narrowing a point leaves it within reach of the one before it, so that one is never emptied.
    invariant is_narrowing(points, old points, limit)
    invariant every left in 1..index { is_reached(points[left - 1], points[left], limit) }

    (earlier, later) = (points[index - 1], points[index])
    seconds = later.at - earlier.at
    proof every_course_is_limited(limit, earlier.at, later.at)
    points[index - 1].band = part_near(earlier.band, later.band, rise * seconds, fall * seconds)
      else panic("each point was reached from the one before it")
  }
}

// Returns the part of `band` that's at most `below` under `other`, and at most `above` over it.
fn part_near(band: Band, other: Band, below: Degrees, above: Degrees) -> Band? {
  low = max(other.low - below, band.low)
  high = min(other.high + above, band.high)
  if low <= high { Band { low, high } } else { none }
}
