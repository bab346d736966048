fn half_degree(rounding: Rounding) -> Probe { Probe { accuracy: 0.1, resolution: 0.5, rounding } }

test "a band is the rounding step, widened by the accuracy" {
  expect half_degree(:nearest).band(5) == Band { low: 4.65, high: 5.35 }
  expect half_degree(:down).band(5) == Band { low: 4.9, high: 5.6 }
  expect half_degree(:up).band(5) == Band { low: 4.4, high: 5.1 }
}

test "rounding toward zero depends on the sign, and zero hides a step on each side" {
  expect half_degree(:toward_zero).band(5) == Band { low: 4.9, high: 5.6 }
  expect half_degree(:toward_zero).band(-5) == Band { low: -5.6, high: -4.9 }
  expect half_degree(:toward_zero).band(0) == Band { low: -0.6, high: 0.6 }
}

test "a shifted reading may have been rounded toward zero from either side" {
  expect half_degree(:toward_zero).band(0.2) == Band { low: -0.4, high: 0.8 }
  expect half_degree(:toward_zero).band(-5.2) == Band { low: -5.8, high: -4.6 }
  expect half_degree(:down).band(0.2) == Band { low: 0.1, high: 0.8 }
}

test "a correction moves the whole band" {
  expect Probe { ..half_degree(:nearest), correction: -0.4 }.band(5)
    == Band { low: 4.25, high: 4.95 }
  expect Probe { ..half_degree(:down), correction: 1.25 }.band(5) == Band { low: 6.15, high: 6.85 }
  expect Probe { ..half_degree(:up), correction: 1 }.band(5) == Band { low: 5.4, high: 6.1 }
}

test "a correction doesn't change the side that a reading was rounded toward zero from" {
  probe = Probe { ..half_degree(:toward_zero), correction: 1 }
  expect probe.band(-0.5) == Band { low: -0.1, high: 0.6 }
  expect probe.band(-1) == Band { low: -0.6, high: 0.1 }
  expect probe.band(0) == Band { low: 0.4, high: 1.6 }
  expect Probe { ..probe, correction: -1 }.band(0.5) == Band { low: -0.6, high: 0.1 }

  // Nor does it matter whether the corrected reading is a multiple of the resolution.
  expect Probe { ..probe, correction: -0.4 }.band(5) == Band { low: 4.5, high: 5.2 }
  expect Probe { ..probe, correction: -0.2 }.band(5.2) == Band { low: 4.4, high: 5.6 }
}

test "half of an odd step is rounded outward" {
  probe = Probe { accuracy: 0, resolution: 0.000003, rounding: :nearest }
  expect probe.band(0) == Band { low: -0.000002, high: 0.000002 }
}

test "the widest errors fit at both ends of the scale" {
  probe = Probe { accuracy: 25, resolution: 25, rounding: :toward_zero }
  expect probe.band(-200).low == -250
  expect probe.band(1000).high == 1050
  expect Probe { ..probe, correction: -25 }.band(-175).low == -250
  expect Probe { ..probe, correction: 25 }.band(975).high == 1050
}
