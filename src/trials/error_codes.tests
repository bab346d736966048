// Runs whose probes have a readable range, which keeps out a broken probe's error codes.
import server/scenarios
import ../main { refusal }
import ./trial { Probe, Range, Trial, log }

const top = Probe { readable: (-40, 60) }

fn unreadable(shown: Str, time: Str) -> Text {
  "the probe \"top\" reads {shown} at 2027-01-04T{time}:00Z, but its readable_celsius is -40 to 60"
}

test "a broken probe's error code neither passes a run nor fails it" with scenarios {
  code = each("-127", "85")
  trial = Trial {
    logs: [log("top", ["08:00 7", "08:20 {code}", "08:40 7"])],
    probes: [top],
    mkt: (2, 6),
    max_cold_seconds: 1200,
  }

  expect trial.run() == refusal(unreadable(code, "08:20"))
}

test "a code that's beyond any temperature is refused with its time too" with scenarios {
  code = each("-999", "9999")
  logged = each(log("top", ["08:20 {code}"]), log("top", ["08:00 5", "08:20 {code}", "08:40 5"]))
  trial = Trial { logs: [logged], probes: [top] }
  expect trial.run() == refusal("log0: {unreadable(code, "08:20")}")
}

test "a cell is refused by its line if it's no number, or if its own probe has no range"
    with scenarios {
  (cells, column, cell) = each(("ERR,5", "top", "ERR"), ("5,-999", "door", "-999"))
  trial = Trial {
    logs: [log("top,door", ["08:20 {cells}"])],
    probes: [top, Probe { name: "door" }],
  }

  expect trial.run() == refusal(
    "log0: line 2, column \"{column}\": \"{cell}\" must be empty, or a temperature from -200 to 1000"
      + " with at most 6 decimal places"
  )
}

test "a readable range includes its ends, and holds as logged, even outside the run"
    with scenarios {
  time = each("07:00", "08:20", "10:00")
  (edge, beyond) = each(("-40", "-40.000001"), ("60", "60.000001"))
  correction = each("-1", "0", "1")
  plain = Trial { logs: [log("top", ["{time} {edge}"])], probes: [Probe { correction }] }
  ranged = Trial { ..plain, probes: [Probe { ..top, correction }] }
  expect ranged.run().exit_code != 2 and ranged.run() == plain.run()
  expect Trial { ..ranged, logs: [log("top", ["{time} {beyond}"])] }.run()
    == refusal(unreadable(beyond, time))
}

test "a readable range applies to its own probe alone, and changes no bounds" with scenarios {
  no_range: Range?? = each(none, some(none))
  trial = Trial {
    logs: [log("top,door", ["08:00 0,5", "08:20 0,", "08:40 0,5"])],
    probes: [
      Probe {
        accuracy: 0,
        resolution: 1,
        rounding: "toward_zero",
        correction: "2",
        readable: (-40, 0),
      },
      Probe { name: "door", readable: no_range },
    ],
    max_missing_seconds: "3600",
  }

  report = """
    Run from 2027-01-04T08:00:00Z to 2027-01-04T09:00:00Z, 3600 s, MKT constant 10000 K

    Probe top: RETEST
      Mean kinetic temperature  1.000000 to 3.000000 °C  allowed 2 to 8 °C  RETEST
      Too warm                  0 to 0 s                 allowed 0 s        PASS
      Too cold                  0 to 3600 s              allowed 0 s        RETEST
      Missing                   0 s, longest gap 0 s     allowed 3600 s     PASS
      Seconds against 2 to 8 °C: 0 inside, 0 outside, 3600 uncertain
      Readings corrected by +2 °C

    Probe door: PASS
      Mean kinetic temperature  3.749279 to 6.419644 °C     allowed 2 to 8 °C  PASS
      Too warm                  0 to 0 s                    allowed 0 s        PASS
      Too cold                  0 to 0 s                    allowed 0 s        PASS
      Missing                   1200 s, longest gap 1200 s  allowed 3600 s     PASS
      Seconds against 2 to 8 °C: 3600 inside, 0 outside, 0 uncertain

    Run: RETEST
    """
  trial.expect_report(3, report)
}
