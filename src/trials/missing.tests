// Runs with missing time: how much of it may pass, and what the cabinet is assumed to do in it.
import server/scenarios { run_command, write_file }
import ../main { example_log, example_plan, with_example }
import ./trial { Probe, Trial, log }

// Judges the example's probe "top", whose one gap lasts 600 s, with other limits on what's missing.
// Returns its heading, its row "Missing" without the padding, and its reasons for a retest.
fn top_lines(limits: Str) -> List<Text> {
  stated = ",\n    \"max_seconds\": 1800,\n    \"max_gap_seconds\": 1200"
  write_file("plan", example_plan.replace(stated, limits))
  section = run_command("plan log").stdout.split_text("\n\n").list()[1].lines()
  [section[0], section[4]].map(line => line.words().list().join(" "))
    + section[6..].map(line => copy line.trim())
}

test "the report gives the limits on missing time, and each one that's broken" with scenarios {
  with_example(() => {
    row = "Missing 600 s, longest gap 600 s allowed"
    too_much = "More time is missing than the plan allows."
    too_long = "A gap is longer than the plan allows."
    expect top_lines("") == ["Probe top: PASS", "{row} 720 s PASS"]
    expect top_lines(`, "max_seconds": 600`) == ["Probe top: PASS", "{row} 600 s PASS"]
    expect top_lines(`, "max_gap_seconds": 600`)
      == ["Probe top: PASS", "{row} 720 s, gap 600 s PASS"]
    expect top_lines(`, "max_seconds": 599`)
      == ["Probe top: RETEST", "{row} 599 s RETEST", too_much]
    expect top_lines(`, "max_gap_seconds": 599`)
      == ["Probe top: RETEST", "{row} 720 s, gap 599 s RETEST", too_long]
    expect top_lines(`, "max_seconds": 0, "max_gap_seconds": 0`)
      == ["Probe top: RETEST", "{row} 0 s, gap 0 s RETEST", too_much, too_long]
  })
}

test "a gap may be as long as the plan allows, and not a second longer" with scenarios {
  trial = Trial {
    logs: [log("top,door", ["08:00 5,5", "08:20 5,5", "08:40 5,5"])],
    probes: [Probe { interval: 900 }, Probe { name: "door", interval: 899 }],
    missing: (4.5, 5.5),
    max_missing_seconds: "1200",
    max_gap_seconds: 300,
  }

  report = """
    Run from 2027-01-04T08:00:00Z to 2027-01-04T09:00:00Z, 3600 s, MKT constant 10000 K

    Probe top: PASS
      Mean kinetic temperature  4.500000 to 5.500000 °C   allowed 2 to 8 °C          PASS
      Too warm                  0 to 0 s                  allowed 0 s                PASS
      Too cold                  0 to 0 s                  allowed 0 s                PASS
      Missing                   900 s, longest gap 300 s  allowed 1200 s, gap 300 s  PASS
      Seconds against 2 to 8 °C: 3600 inside, 0 outside, 0 uncertain

    Probe door: RETEST
      Mean kinetic temperature  4.500000 to 5.500000 °C   allowed 2 to 8 °C          PASS
      Too warm                  0 to 0 s                  allowed 0 s                PASS
      Too cold                  0 to 0 s                  allowed 0 s                PASS
      Missing                   903 s, longest gap 301 s  allowed 1200 s, gap 300 s  RETEST
      Seconds against 2 to 8 °C: 3600 inside, 0 outside, 0 uncertain
      A gap is longer than the plan allows.

    Run: RETEST
    """
  trial.expect_report(3, report)
}

test "one reading doesn't pass a run of 30 days" with scenarios {
  trial = Trial { logs: [log("top", ["08:00 5"])], end: "2027-02-03T08:00:00Z" }

  report = """
    Run from 2027-01-04T08:00:00Z to 2027-02-03T08:00:00Z, 2592000 s, MKT constant 10000 K

    Probe top: RETEST
      Mean kinetic temperature  2.001356 to 7.999001 °C           allowed 2 to 8 °C  PASS
      Too warm                  0 to 0 s                          allowed 0 s        PASS
      Too cold                  0 to 0 s                          allowed 0 s        PASS
      Missing                   2590800 s, longest gap 2590800 s  allowed 259200 s   RETEST
      Seconds against 2 to 8 °C: 2592000 inside, 0 outside, 0 uncertain
      More time is missing than the plan allows.

    Run: RETEST
    """
  trial.expect_report(3, report)
}

test "losing a hot reading doesn't turn a failure into a pass" with scenarios {
  expect Trial { logs: [log("top", ["08:00 5", "08:20 25", "08:40 5"])] }.run().exit_code == 1
  expect Trial { logs: [log("top", ["08:00 5", "08:40 5"])] }.run().exit_code == 3
}

test "a tenth of the run may be missing, rounded down" with scenarios {
  trial = Trial {
    logs: [log("top,door,back", ["08:00 5,5,5"])],
    probes: [
      Probe { interval: 3249 },
      Probe { name: "door", interval: 3248 },
      Probe { name: "back", interval: 7200 },
    ],
    end: "2027-01-04T09:00:09Z",
  }

  report = """
    Run from 2027-01-04T08:00:00Z to 2027-01-04T09:00:09Z, 3609 s, MKT constant 10000 K

    Probe top: PASS
      Mean kinetic temperature  4.282511 to 5.786115 °C   allowed 2 to 8 °C  PASS
      Too warm                  0 to 0 s                  allowed 0 s        PASS
      Too cold                  0 to 0 s                  allowed 0 s        PASS
      Missing                   360 s, longest gap 360 s  allowed 360 s      PASS
      Seconds against 2 to 8 °C: 3609 inside, 0 outside, 0 uncertain

    Probe door: RETEST
      Mean kinetic temperature  4.281899 to 5.786896 °C   allowed 2 to 8 °C  PASS
      Too warm                  0 to 0 s                  allowed 0 s        PASS
      Too cold                  0 to 0 s                  allowed 0 s        PASS
      Missing                   361 s, longest gap 361 s  allowed 360 s      RETEST
      Seconds against 2 to 8 °C: 3609 inside, 0 outside, 0 uncertain
      More time is missing than the plan allows.

    Probe back: PASS
      Mean kinetic temperature  4.500000 to 5.500000 °C  allowed 2 to 8 °C  PASS
      Too warm                  0 to 0 s                 allowed 0 s        PASS
      Too cold                  0 to 0 s                 allowed 0 s        PASS
      Missing                   0 s, longest gap 0 s     allowed 360 s      PASS
      Seconds against 2 to 8 °C: 3609 inside, 0 outside, 0 uncertain

    Run: RETEST
    """
  trial.expect_report(3, report)
}

type Minute = Int where 0 <= it < 60

test "a limit on missing time that's left out or null is as if a tenth were given" (
  minutes: Minute,
  seconds: Minute,
) with scenarios {
  length = 60 * minutes + seconds
  if length == 0 { return }
  trial = Trial {
    logs: [log("top", ["08:00 5", "08:20 5"])],
    end: "2027-01-04T08:{minutes.zero_pad(2)}:{seconds.zero_pad(2)}Z",
  }

  given = Trial { ..trial, max_missing_seconds: "{length / 10}" }.run()
  expect given.exit_code == if length - 2400 > length / 10 { 3 } else { 0 }
  expect trial.run() == given
  expect Trial { ..trial, max_missing_seconds: "null" }.run() == given
}

test "a limit on missing time that the plan gives is used, however large" with scenarios {
  result = Trial { logs: [log("top", ["08:00 5"])], max_missing_seconds: "400000000000" }.run()
  expect result.exit_code == 0 and result.stdout.contains("  allowed 400000000000 s  PASS\n")
}

test "a gap at the run's edge doesn't pass next to a reading of 25 °C" with scenarios {
  logged = each(
    log("top", ["08:00 5", "08:20 5", "09:00 25"]),
    log("top", ["07:00 25", "08:20 5", "08:40 5"]),
  )
  trial = Trial { logs: [logged], max_missing_seconds: "3600" }

  report = """
    Run from 2027-01-04T08:00:00Z to 2027-01-04T09:00:00Z, 3600 s, MKT constant 10000 K

    Probe top: RETEST
      Mean kinetic temperature  1.409085 to 843.775788 °C   allowed 2 to 8 °C  RETEST
      Too warm                  0 to 1200 s                 allowed 0 s        RETEST
      Too cold                  0 to 1200 s                 allowed 0 s        RETEST
      Missing                   1200 s, longest gap 1200 s  allowed 3600 s     RETEST
      Seconds against 2 to 8 °C: 2400 inside, 0 outside, 1200 uncertain
      A reading is outside the limits for missing readings, so a gap may be too.

    Run: RETEST
    """
  trial.expect_report(3, report)
}

test "a gap isn't doubted for another probe's reading, or one beyond a logged edge" with scenarios {
  trial = Trial {
    logs: [log("top,door", ["07:40 25,25", "08:00 5,4", "08:20 ,10", "08:40 5,4", "09:00 25,25"])],
    probes: [Probe {}, Probe { name: "door" }],
    constant: "9999.75",
    max_warm_seconds: 1200,
    max_missing_seconds: "3600",
  }

  report = """
    Run from 2027-01-04T08:00:00Z to 2027-01-04T09:00:00Z, 3600 s, MKT constant 9999.75 K

    Probe top: PASS
      Mean kinetic temperature  3.749277 to 6.419642 °C     allowed 2 to 8 °C  PASS
      Too warm                  0 to 0 s                    allowed 1200 s     PASS
      Too cold                  0 to 0 s                    allowed 0 s        PASS
      Missing                   1200 s, longest gap 1200 s  allowed 3600 s     PASS
      Seconds against 2 to 8 °C: 3600 inside, 0 outside, 0 uncertain

    Probe door: PASS
      Mean kinetic temperature  6.013466 to 7.009564 °C  allowed 2 to 8 °C  PASS
      Too warm                  1200 to 1200 s           allowed 1200 s     PASS
      Too cold                  0 to 0 s                 allowed 0 s        PASS
      Missing                   0 s, longest gap 0 s     allowed 3600 s     PASS
      Seconds against 2 to 8 °C: 2400 inside, 1200 outside, 0 uncertain

    Run: PASS
    """
  trial.expect_report(0, report)
}

test "a good freezer doesn't fail on limits for missing readings that it contradicts"
    with scenarios {
  trial = Trial {
    logs: [log("top", ["08:00 -20", "08:40 -20"])],
    mkt: (-25, -15),
    storage: (-25, -15),
    max_missing_seconds: "3600",
  }

  report = """
    Run from 2027-01-04T08:00:00Z to 2027-01-04T09:00:00Z, 3600 s, MKT constant 10000 K

    Probe top: RETEST
      Mean kinetic temperature  -23.061922 to 843.775788 °C  allowed -25 to -15 °C  RETEST
      Too warm                  0 to 1200 s                  allowed 0 s            RETEST
      Too cold                  0 to 1200 s                  allowed 0 s            RETEST
      Missing                   1200 s, longest gap 1200 s   allowed 3600 s         RETEST
      Seconds against -25 to -15 °C: 2400 inside, 0 outside, 1200 uncertain
      A reading is outside the limits for missing readings, so a gap may be too.

    Run: RETEST
    """
  trial.expect_report(3, report)
}

test "a probe with no readings doesn't fail on the limits for missing ones" with scenarios {
  trial = Trial {
    logs: [log("top", [])],
    constant: "1000",
    mkt: (-25, -15),
    storage: (-25, -15),
    max_missing_seconds: "3600",
  }

  report = """
    Run from 2027-01-04T08:00:00Z to 2027-01-04T09:00:00Z, 3600 s, MKT constant 1000 K

    Probe top: RETEST
      Mean kinetic temperature  -200.000000 to 1000.000000 °C  allowed -25 to -15 °C  RETEST
      Too warm                  0 to 3600 s                    allowed 0 s            RETEST
      Too cold                  0 to 3600 s                    allowed 0 s            RETEST
      Missing                   3600 s, longest gap 3600 s     allowed 3600 s         RETEST
      Seconds against -25 to -15 °C: 0 inside, 0 outside, 3600 uncertain
      No reading covers any of the run.

    Run: RETEST
    """
  trial.expect_report(3, report)
}

test "a log from another day proves nothing" with scenarios {
  with_example(() => {
    write_file("log", example_log.replace("01-04", "01-05"))
    result = run_command("plan log")
    expect result.exit_code == 3
    expect result.stdout.count("  No reading covers any of the run.\n") == 2
    expect result.stdout.count("0 inside, 0 outside, 7200 uncertain\n") == 2
  })
}

test "a probe still fails if it would whatever happened in its gaps" with scenarios {
  trial = Trial {
    logs: [log("top", ["08:00 14", "08:40 14"])],
    constant: "50000",
    max_missing_seconds: "3600",
  }

  report = """
    Run from 2027-01-04T08:00:00Z to 2027-01-04T09:00:00Z, 3600 s, MKT constant 50000 K

    Probe top: FAIL
      Mean kinetic temperature  12.835218 to 965.354130 °C  allowed 2 to 8 °C  FAIL
      Too warm                  2400 to 3600 s              allowed 0 s        FAIL
      Too cold                  0 to 1200 s                 allowed 0 s        RETEST
      Missing                   1200 s, longest gap 1200 s  allowed 3600 s     RETEST
      Seconds against 2 to 8 °C: 0 inside, 2400 outside, 1200 uncertain
      A reading is outside the limits for missing readings, so a gap may be too.

    Run: FAIL
    """
  trial.expect_report(1, report)
}
