import ./plan { door_with }
import ./temperature { Stated }

test "a reading has to be from -200 to 1000 once it's corrected, even outside the run" {
  at: Elapsed = each(-86_400, 0, 86_400)
  (correction, edge, beyond): (Str, Stated, Stated) =
    each(("25", 975, 975.000001), ("-0.4", -199.6, -199.600001))
  parsed = plan.parse(door_with("correction_celsius", correction))
  (top, door) = (parsed.probes[0], parsed.probes[1])
  expect check(parsed, door, [Reading { at, shown: edge }]) succeeds
  expect check(parsed, door, [Reading { at, shown: beyond }]) fails Invalid { .. }
  expect check(parsed, top, [Reading { at, shown: beyond }]) succeeds
}
