// Why narrowing loses no course, and why some course goes through points that were all reached.
part of reach

proof fn every_course_is_limited(limit: ChangeLimit, from: Int, to: Int) {
  require from <= to

  claim every course: Course {
    if course.keeps_to(limit) { limit.permits(course.at(from), course.at(to), to - from) }
  } by {
    steps_add_up(course, limit, from, to)
  }
}

// The temperature after going from `start` toward `goal` for some seconds, as fast as it may.
spec fn approach(limit: ChangeLimit, start: Celsius, goal: Celsius, seconds: Int) -> Celsius {
  require seconds >= 0

  lowest = start.units - limit.most_fall(seconds)
  highest = start.units + limit.most_rise(seconds)
  Degrees.units(min(max(goal.units, lowest), highest))
}

// One second's temperature on a route that goes through each point up to `last`, where it's `goal`.
spec fn route(
  points: [Point],
  limit: ChangeLimit,
  last: Int,
  goal: Celsius,
  second: Int,
) -> Celsius {
  decreases last

  if not (0 < last < points.size) or second >= points[last].at { return goal }
  earlier = points[last - 1]
  start = earlier.band.nearest(goal)
  if second <= earlier.at {
    route(points, limit, last - 1, start, second)
  } else {
    approach(limit, start, goal, second - earlier.at)
  }
}

proof fn route_keeps_to_limit(
  points: [Point],
  limit: ChangeLimit,
  last: Int,
  goal: Celsius,
  second: Int,
) {
  require are_reached(points, limit), 0 <= last < points.size, points[last].band.has(goal)
  decreases last

  claim limit.permits(
    route(points, limit, last, goal, second - 1),
    route(points, limit, last, goal, second),
    1,
  )

  if last > 0 {
    earlier = points[last - 1]
    start = earlier.band.nearest(goal)
    route_keeps_to_limit(points, limit, last - 1, start, second)
  }
}

proof fn route_goes_through(
  points: [Point],
  limit: ChangeLimit,
  last: Int,
  goal: Celsius,
  index: Int,
) {
  require are_reached(points, limit), 0 <= index <= last < points.size, points[last].band.has(goal)
  decreases last

  claim points[0].at <= points[index].at <= points[last].at
  claim points[index].band.has(route(points, limit, last, goal, points[index].at))

  if last > 0 {
    start = points[last - 1].band.nearest(goal)
    route_goes_through(points, limit, last - 1, start, min(index, last - 1))
  }
}

proof fn some_course_goes_through(points: [Point], wide: [Point], limit: ChangeLimit) {
  require are_reached(points, limit), is_narrowing(points, wide, limit)

  claim any course: Course { course.keeps_to(limit) and goes_through(course, wide) }

  if not points.is_empty() {
    last = points.size - 1
    goal = points[last].band.low
    from = points[0].at
    temperatures =
      range_list(from, points[last].at + 1).map(second => route(points, limit, last, goal, second))
    found = Course { from, temperatures }
    prove every index in 1..temperatures.size {
      limit.permits(temperatures[index - 1], temperatures[index], 1)
    } by {
      route_keeps_to_limit(points, limit, last, goal, from + index)
    }

    prove every index, point in wide { point.band.has(found.at(point.at)) } by {
      route_goes_through(points, limit, last, goal, index)
    }
  }
}
