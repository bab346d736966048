import ./probe { Probe }
import ./temperature { Stated }
import ./timeline { Evidence, Reading }

// Each reading stands for 10 seconds, give or take half a degree, and the range is 2 to 8 °C.
fn tally_of(readings: [Stated?]) -> Excursions {
  var logged = List<Reading>()
  for index, reading in readings {
    if reading is some(shown) { logged.push(Reading { at: 10 * index, shown }) }
  }

  evidence = Evidence {
    run_length: 10 * readings.size,
    probe: Probe { accuracy: 0.5, resolution: 0, rounding: :nearest },
    interval: 10,
    missing_limits: Band { low: 0, high: 15 },
    readings: logged,
  }

  tally(Timeline.of(evidence), Band { low: 2, high: 8 })
}

test "each kind of second is counted" {
  expect tally_of([5, 5, 5, 9, 9, 8, 1, 2, 2, none]) == Excursions {
    inside: 30,
    outside: 30,
    uncertain: 40,
    warm: SecondsRange { least: 20, most: 40 },
    cold: SecondsRange { least: 10, most: 40 },
  }
}

test "the ends of the storage range are inside it" {
  expect tally_of([2.5, 7.5]).inside == 20
  expect tally_of([2.499999, 7.500001]).uncertain == 20
  expect tally_of([1.5, 8.5]).uncertain == 20
  expect tally_of([1.499999, 8.500001]).outside == 20
}
