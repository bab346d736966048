// Runs whose probes have a correction from a calibration certificate.
import server/scenarios { CommandResult, run_command, write_file }
import ../main { example_report, refusal, with_example }
import ../plan { door_with }
import ./trial { Probe, Trial, log }

const half_past = "2027-01-04T08:30:00Z"

// Two probes that read in tenths of a degree, every ten minutes.
const top = Probe { accuracy: 0.3, resolution: 0.1, interval: 600 }
const door = Probe { ..top, name: "door" }

test "a correction applies to its own probe alone" with scenarios {
  trial = Trial {
    logs: [log("top,door", ["08:00 7.8,7.8", "08:10 7.8,7.8", "08:20 7.8,7.8"])],
    probes: [Probe { ..top, correction: "-0.4" }, door],
    end: half_past,
  }

  report = """
    Run from 2027-01-04T08:00:00Z to 2027-01-04T08:30:00Z, 1800 s, MKT constant 10000 K

    Probe top: PASS
      Mean kinetic temperature  7.050000 to 7.750000 °C  allowed 2 to 8 °C  PASS
      Too warm                  0 to 0 s                 allowed 0 s        PASS
      Too cold                  0 to 0 s                 allowed 0 s        PASS
      Missing                   0 s, longest gap 0 s     allowed 180 s      PASS
      Seconds against 2 to 8 °C: 1800 inside, 0 outside, 0 uncertain
      Readings corrected by -0.4 °C

    Probe door: RETEST
      Mean kinetic temperature  7.450000 to 8.150000 °C  allowed 2 to 8 °C  RETEST
      Too warm                  0 to 1800 s              allowed 0 s        RETEST
      Too cold                  0 to 0 s                 allowed 0 s        PASS
      Missing                   0 s, longest gap 0 s     allowed 180 s      PASS
      Seconds against 2 to 8 °C: 0 inside, 0 outside, 1800 uncertain

    Run: RETEST
    """
  trial.expect_report(3, report)
}

test "a correction can make a probe fail" with scenarios {
  trial = Trial {
    logs: [log("top", ["08:00 5.0", "08:10 7.0", "08:20 6.0"])],
    probes: [
      Probe { ..top, accuracy: 0.1, resolution: 0.5, rounding: "down", correction: "1.250" },
    ],
    end: half_past,
  }

  report = """
    Run from 2027-01-04T08:00:00Z to 2027-01-04T08:30:00Z, 1800 s, MKT constant 10000 K

    Probe top: FAIL
      Mean kinetic temperature  7.189991 to 7.889787 °C  allowed 2 to 8 °C  PASS
      Too warm                  600 to 600 s             allowed 0 s        FAIL
      Too cold                  0 to 0 s                 allowed 0 s        PASS
      Missing                   0 s, longest gap 0 s     allowed 180 s      PASS
      Seconds against 2 to 8 °C: 1200 inside, 600 outside, 0 uncertain
      Readings corrected by +1.25 °C

    Run: FAIL
    """
  trial.expect_report(1, report)
}

test "the corrected readings decide whether the limits for missing ones are contradicted"
    with scenarios {
  trial = Trial {
    logs: [log("top,door", ["08:00 8.5,7.5", "08:10 ,", "08:20 8.5,5.0"])],
    probes: [Probe { ..top, correction: "-1" }, Probe { ..door, correction: "1" }],
    end: half_past,
    max_missing_seconds: "600",
  }

  report = """
    Run from 2027-01-04T08:00:00Z to 2027-01-04T08:30:00Z, 1800 s, MKT constant 10000 K

    Probe top: PASS
      Mean kinetic temperature  5.764728 to 7.900300 °C   allowed 2 to 8 °C  PASS
      Too warm                  0 to 0 s                  allowed 0 s        PASS
      Too cold                  0 to 0 s                  allowed 0 s        PASS
      Missing                   600 s, longest gap 600 s  allowed 600 s      PASS
      Seconds against 2 to 8 °C: 1800 inside, 0 outside, 0 uncertain
      Readings corrected by -1 °C

    Probe door: FAIL
      Mean kinetic temperature  3.847280 to 843.775788 °C  allowed 2 to 8 °C  RETEST
      Too warm                  600 to 1200 s              allowed 0 s        FAIL
      Too cold                  0 to 600 s                 allowed 0 s        RETEST
      Missing                   600 s, longest gap 600 s   allowed 600 s      RETEST
      Seconds against 2 to 8 °C: 600 inside, 600 outside, 600 uncertain
      Readings corrected by +1 °C
      A reading is outside the limits for missing readings, so a gap may be too.

    Run: FAIL
    """
  trial.expect_report(1, report)
}

test "a reading that's in two logs is corrected once, and its limit on change goes by that"
    with scenarios {
  trial = Trial {
    logs: [
      log("top", ["07:55 4.6", "08:05 4.9", "08:15 5.3"]),
      log("top", ["08:15 5.3", "08:25 5.1", "08:35 4.7"]),
    ],
    probes: [Probe { ..top, change_limit: (0.3, 0.15), correction: "0.13" }],
    end: half_past,
  }

  report = """
    Run from 2027-01-04T08:00:00Z to 2027-01-04T08:30:00Z, 1800 s, MKT constant 10000 K

    Probe top: PASS
      Mean kinetic temperature  4.370849 to 6.061450 °C  allowed 2 to 8 °C               PASS
      Too warm                  0 to 0 s                 allowed 0 s                     PASS
      Too cold                  0 to 0 s                 allowed 0 s                     PASS
      Missing                   0 s, longest gap 0 s     allowed 180 s                   PASS
      Change per minute         none too fast            allowed rise 0.3, fall 0.15 °C  PASS
      Seconds against 2 to 8 °C: 1800 inside, 0 outside, 0 uncertain
      Readings corrected by +0.13 °C

    Run: PASS
    """
  trial.expect_report(0, report)
}

// A logged 0 is anything from -1 to 1. A reading of 2 in the log itself would be 2 to 3, and pass.
test "a correction doesn't hide the side that a reading was rounded toward zero from"
    with scenarios {
  trial = Trial {
    logs: [log("top", ["08:00 0", "08:10 0", "08:20 0"])],
    probes: [Probe { ..top, accuracy: 0, resolution: 1, rounding: "toward_zero", correction: "2" }],
    end: half_past,
  }

  report = """
    Run from 2027-01-04T08:00:00Z to 2027-01-04T08:30:00Z, 1800 s, MKT constant 10000 K

    Probe top: RETEST
      Mean kinetic temperature  1.000000 to 3.000000 °C  allowed 2 to 8 °C  RETEST
      Too warm                  0 to 0 s                 allowed 0 s        PASS
      Too cold                  0 to 1800 s              allowed 0 s        RETEST
      Missing                   0 s, longest gap 0 s     allowed 180 s      PASS
      Seconds against 2 to 8 °C: 0 inside, 0 outside, 1800 uncertain
      Readings corrected by +2 °C

    Run: RETEST
    """
  trial.expect_report(3, report)
}

// Runs the example with a correction for its probe "door".
fn run_example_with(correction: Str) -> CommandResult {
  write_file("plan", door_with("correction_celsius", correction))
  run_command("plan log")
}

test "a correction is shown with its sign and no trailing zeros" with scenarios {
  (correction, shown) =
    each(("-0.40", "-0.4"), ("10", "+10"), ("-20.0", "-20"), ("1e-6", "+0.000001"))
  with_example(() => {
    sections = run_example_with(correction).stdout.split_text("\n\n").list()
    expect sections[1] == example_report.utf8_lossy().split_text("\n\n").list()[1]
    expect sections[2].lines()[6] == "  Readings corrected by {shown} °C"
  })
}

test "0 and null both mean no correction" with scenarios {
  zero = each("null", "0", "-0", "0.000")
  trial = Trial {
    logs: [log("top,door", ["08:00 5,4", "08:10 5,4", "08:20 5,4"])],
    probes: [Probe { ..top, correction: zero }, Probe { ..door, correction: "null" }],
    end: half_past,
  }

  report = """
    Run from 2027-01-04T08:00:00Z to 2027-01-04T08:30:00Z, 1800 s, MKT constant 10000 K

    Probe top: PASS
      Mean kinetic temperature  4.650000 to 5.350000 °C  allowed 2 to 8 °C  PASS
      Too warm                  0 to 0 s                 allowed 0 s        PASS
      Too cold                  0 to 0 s                 allowed 0 s        PASS
      Missing                   0 s, longest gap 0 s     allowed 180 s      PASS
      Seconds against 2 to 8 °C: 1800 inside, 0 outside, 0 uncertain

    Probe door: PASS
      Mean kinetic temperature  3.650000 to 4.350000 °C  allowed 2 to 8 °C  PASS
      Too warm                  0 to 0 s                 allowed 0 s        PASS
      Too cold                  0 to 0 s                 allowed 0 s        PASS
      Missing                   0 s, longest gap 0 s     allowed 180 s      PASS
      Seconds against 2 to 8 °C: 1800 inside, 0 outside, 0 uncertain

    Run: PASS
    """
  trial.expect_report(0, report)

  // Nor does it change a report with gaps and a retest.
  with_example(() => {
    expect run_example_with(zero)
      == CommandResult { exit_code: 3, stdout: example_report.utf8_lossy() }
  })
}

test "the largest corrections may take readings to the ends of the scale" with scenarios {
  trial = Trial {
    logs: [log("top,door", ["07:00 975,-175", "08:00 -20,30", "08:10 -20,30", "08:20 -20,30"])],
    probes: [Probe { ..top, correction: "25" }, Probe { ..door, correction: "-25" }],
    end: half_past,
  }

  report = """
    Run from 2027-01-04T08:00:00Z to 2027-01-04T08:30:00Z, 1800 s, MKT constant 10000 K

    Probe top: PASS
      Mean kinetic temperature  4.650000 to 5.350000 °C  allowed 2 to 8 °C  PASS
      Too warm                  0 to 0 s                 allowed 0 s        PASS
      Too cold                  0 to 0 s                 allowed 0 s        PASS
      Missing                   0 s, longest gap 0 s     allowed 180 s      PASS
      Seconds against 2 to 8 °C: 1800 inside, 0 outside, 0 uncertain
      Readings corrected by +25 °C

    Probe door: PASS
      Mean kinetic temperature  4.650000 to 5.350000 °C  allowed 2 to 8 °C  PASS
      Too warm                  0 to 0 s                 allowed 0 s        PASS
      Too cold                  0 to 0 s                 allowed 0 s        PASS
      Missing                   0 s, longest gap 0 s     allowed 180 s      PASS
      Seconds against 2 to 8 °C: 1800 inside, 0 outside, 0 uncertain
      Readings corrected by -25 °C

    Run: PASS
    """
  trial.expect_report(0, report)
}

test "a correction above 25 gets no verdict" with scenarios {
  trial = Trial {
    logs: [log("top", ["08:00 5", "08:10 5", "08:20 5"])],
    probes: [Probe { ..top, correction: "25.000001" }],
    end: half_past,
  }

  expect trial.run() == refusal(`plan: "probes[0].correction_celsius": must be -25 to 25`)
}

test "a reading that's corrected to below -200 gets no verdict, even outside the run"
    with scenarios {
  trial = Trial {
    logs: [log("top,door", ["08:00 5,5", "08:10 5,5", "08:20 5,5", "10:00 5,-199.7"])],
    probes: [top, Probe { ..door, correction: "-0.4" }],
    end: half_past,
  }

  expect trial.run() == refusal(
    `the probe "door" reads -199.7 at 2027-01-04T10:00:00Z, which is corrected to -200.1,`
      + " but must be from -200 to 1000"
  )
}

test "a correction doesn't bring a logged reading into range" with scenarios {
  with_example(() => {
    write_file("log", "time,top,door\n2027-01-04T07:00:00Z,5,1000.1\n")
    expect run_example_with("-0.4") == refusal(
      `log: line 2, column "door": "1000.1" must be empty, or a temperature from -200 to 1000`
        + " with at most 6 decimal places"
    )
  })
}
