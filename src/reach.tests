import ./temperature { Celsius }

// It rises by up to 1 °C a second, and falls by up to 0.5.
const brisk = ChangeLimit { rise: 60, fall: 30 }

fn point(at: Elapsed, low: Celsius, high: Celsius) -> Point {
  Point { at, band: Band { low, high } }
}

fn first_unreached(take points: List<Point>, limit: ChangeLimit = brisk) -> Size? {
  narrow_forward(edit points, limit)
}

test "a point is narrowed by those before it, and then by those after it" {
  var points: List<Point> = [point(0, 4, 5), point(2, -99, 99), point(3, 5, 5)]
  expect narrow_forward(edit points, brisk) is none
  expect points == [point(0, 4, 5), point(2, 3, 7), point(3, 5, 5)]
  narrow_backward(edit points, brisk)
  expect points == [point(0, 4, 5), point(2, 4, 5.5), point(3, 5, 5)]
}

test "a change that just fits is reached" {
  expect first_unreached([point(0, 4, 5), point(2, 7, 8)]) is none
  expect first_unreached([point(0, 4, 5), point(2, 7.000001, 8)]) == 1
  expect first_unreached([point(0, 4, 5), point(2, 2, 3)]) is none
  expect first_unreached([point(0, 4, 5), point(2, 2, 2.999999)]) == 1
}

test "it may take points that aren't neighbors to show that one can't be reached" {
  points: List<Point> = [point(0, 0, 1), point(1, 2, 3), point(2, 4, 5), point(3, 99, 99)]
  expect first_unreached(points) == 2
  expect first_unreached(points[1..3]) is none
}

test "each second's change is rounded up" {
  slow = ChangeLimit { rise: 0.000001, fall: 0.000061 }
  expect first_unreached([point(0, 0, 0), point(60, 0.00006, 1)], slow) is none
  expect first_unreached([point(0, 0, 0), point(60, 0.000061, 1)], slow) == 1
  expect first_unreached([point(0, 0, 0), point(60, -1, -0.00012)], slow) is none
  expect first_unreached([point(0, 0, 0), point(60, -1, -0.000121)], slow) == 1
}

test "the fastest change over the longest time fits" {
  ends: List<Point> = [
    point(-timeline.max_seconds, -250, -250),
    point(timeline.max_seconds, 1050, 1050),
  ]
  expect first_unreached(ends, ChangeLimit { rise: 100, fall: 100 }) is none
}
