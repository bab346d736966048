// Narrows what's known of the temperature at some seconds, by how fast it can change between them.
import ./change { ChangeLimit }
import ./temperature { Band, Degrees }
import ./timeline { Elapsed }

// The temperature was in this band at this second.
pub data Point { at: Elapsed, band: Band }

pub spec fn are_in_order(points: [Point]) -> Bool {
  every index in 1..points.size { points[index - 1].at < points[index].at }
}

// Narrows each point to what can be reached from those before it. If nothing can, it stops there
// and returns that point's index.
pub fn narrow_forward(edit points: List<Point>, limit: ChangeLimit) -> Size? {
  proved require are_in_order(points)

  (rise, fall) = (limit.rise_per_second(), limit.fall_per_second())
  for index in 1..points.size {
    (earlier, later) = (points[index - 1], points[index])
    seconds = later.at - earlier.at
    points[index].band =
      part_near(later.band, earlier.band, fall * seconds, rise * seconds) else return index
  }

  none
}

// After `narrow_forward` has reached every point, narrows each to what can reach those after it.
pub fn narrow_backward(edit points: List<Point>, limit: ChangeLimit) {
  proved require are_in_order(points)

  (rise, fall) = (limit.rise_per_second(), limit.fall_per_second())
  for index in reverse 1..points.size {
    (earlier, later) = (points[index - 1], points[index])
    seconds = later.at - earlier.at
    points[index - 1].band = part_near(earlier.band, later.band, rise * seconds, fall * seconds)
      else panic("each point was reached from the one before it")
  }
}

// Returns the part of `band` that's at most `below` under `other`, and at most `above` over it.
fn part_near(band: Band, other: Band, below: Degrees, above: Degrees) -> Band? {
  low = max(other.low - below, band.low)
  high = min(other.high + above, band.high)
  if low <= high { Band { low, high } } else { none }
}
