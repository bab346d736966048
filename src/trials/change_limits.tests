// Runs whose probes have a limit on how fast they can warm and cool.
import server/scenarios { CommandResult, run_command, write_file }
import ../main { refusal, with_example }
import ./trial { Probe, Range, Trial, log }

const limited_plan: [u8] = embed "../../examples/limited_plan.json"
const limited_report: [u8] = embed "../../examples/limited_report.txt"

// Two probes that are read every ten minutes.
const top = Probe { interval: 600 }
const door = Probe { ..top, name: "door" }

// Only a limit on change can keep a gap in the storage range, if it may be anywhere in this one.
const wide: Range = (-5, 43)

test "limits on change narrow one of the example's probes, and widen the other" with scenarios {
  with_example(() => {
    write_file("plan", limited_plan)
    expect run_command("plan log")
      == CommandResult { exit_code: 3, stdout: limited_report.utf8_lossy() }
  })
}

test "a change that's too fast is reported in UTC, whatever the plan's offset" with scenarios {
  with_example(() => {
    slow_plan = limited_plan.replace(`"rise": 0.6`, `"rise": 0.04`)
    write_file("plan", slow_plan.replace("08:00:00Z", "13:30:00+05:30"))
    expect run_command("plan log").stdout
      .contains("too fast at 2027-01-04T08:30:00Z  allowed rise 0.04, fall 0.3 °C  RETEST\n")
  })
}

test "a lost reading needn't stop a probe with a limit on change from passing" with scenarios {
  trial = Trial {
    logs: [log("top", ["08:00 5", "08:10 5", "08:20 5", "08:40 5", "08:50 5", "09:00 5"])],
    probes: [Probe { ..top, change_limit: (0.3, 0.15) }],
    missing: wide,
    max_missing_seconds: "600",
    max_gap_seconds: 600,
  }

  report = """
    Run from 2027-01-04T08:00:00Z to 2027-01-04T09:00:00Z, 3600 s, MKT constant 10000 K

    Probe top: PASS
      Mean kinetic temperature  3.846793 to 6.180324 °C   allowed 2 to 8 °C               PASS
      Too warm                  0 to 0 s                  allowed 0 s                     PASS
      Too cold                  0 to 0 s                  allowed 0 s                     PASS
      Missing                   600 s, longest gap 600 s  allowed 600 s, gap 600 s        PASS
      Change per minute         none too fast             allowed rise 0.3, fall 0.15 °C  PASS
      Seconds against 2 to 8 °C: 3600 inside, 0 outside, 0 uncertain

    Run: PASS
    """
  trial.expect_report(0, report)
}

test "a peak between readings is counted only for the probe with a limit on change" with scenarios {
  rows: List<Str> = [
    "08:00 5,5", "08:10 5,5", "08:20 7,7", "08:30 7,7", "08:40 5,5", "08:50 5,5", "09:00 5,5",
  ]
  trial = Trial {
    logs: [log("top,door", rows)],
    probes: [Probe { ..top, change_limit: (0.6, 0.3) }, door],
    missing: wide,
  }

  report = """
    Run from 2027-01-04T08:00:00Z to 2027-01-04T09:00:00Z, 3600 s, MKT constant 10000 K

    Probe top: RETEST
      Mean kinetic temperature  4.310381 to 7.154619 °C  allowed 2 to 8 °C              PASS
      Too warm                  0 to 747 s               allowed 0 s                    RETEST
      Too cold                  0 to 0 s                 allowed 0 s                    PASS
      Missing                   0 s, longest gap 0 s     allowed 360 s                  PASS
      Change per minute         none too fast            allowed rise 0.6, fall 0.3 °C  PASS
      Seconds against 2 to 8 °C: 2853 inside, 0 outside, 747 uncertain

    Probe door: PASS
      Mean kinetic temperature  5.222116 to 6.221700 °C  allowed 2 to 8 °C  PASS
      Too warm                  0 to 0 s                 allowed 0 s        PASS
      Too cold                  0 to 0 s                 allowed 0 s        PASS
      Missing                   0 s, longest gap 0 s     allowed 360 s      PASS
      Seconds against 2 to 8 °C: 3600 inside, 0 outside, 0 uncertain

    Run: RETEST
    """
  trial.expect_report(3, report)
}

test "a probe with a limit on change fails if every history is too warm for too long"
    with scenarios {
  trial = Trial {
    logs: [log("top", ["08:00 5", "08:10 5", "08:20 9", "08:30 11", "08:40 9", "08:50 5"])],
    probes: [Probe { ..top, change_limit: (0.5, 0.4) }],
    max_warm_seconds: 600,
    missing: wide,
  }

  report = """
    Run from 2027-01-04T08:00:00Z to 2027-01-04T09:00:00Z, 3600 s, MKT constant 10000 K

    Probe top: FAIL
      Mean kinetic temperature  6.333372 to 9.091768 °C  allowed 2 to 8 °C              RETEST
      Too warm                  942 to 2026 s            allowed 600 s                  FAIL
      Too cold                  0 to 225 s               allowed 0 s                    RETEST
      Missing                   0 s, longest gap 0 s     allowed 360 s                  PASS
      Change per minute         none too fast            allowed rise 0.5, fall 0.4 °C  PASS
      Seconds against 2 to 8 °C: 1574 inside, 942 outside, 1084 uncertain

    Run: FAIL
    """
  trial.expect_report(1, report)
}

test "readings that aren't neighbors can be too fast, and a change that just fits isn't"
    with scenarios {
  rows: List<Str> = [
    "08:00 4,3", "08:10 5,7", "08:20 6,7", "08:30 7,7", "08:40 7,7", "08:50 7,7", "09:00 7,7",
  ]
  trial = Trial {
    logs: [log("top,door", rows)],
    probes: [
      Probe { ..top, change_limit: (0.06, 0.3) },
      Probe { ..door, change_limit: (0.3, 0.06) },
    ],
    missing: wide,
  }

  report = """
    Run from 2027-01-04T08:00:00Z to 2027-01-04T09:00:00Z, 3600 s, MKT constant 10000 K

    Probe top: RETEST
      Mean kinetic temperature  5.578582 to 6.578026 °C           allowed 2 to 8 °C               PASS
      Too warm                  0 to 0 s                          allowed 0 s                     PASS
      Too cold                  0 to 0 s                          allowed 0 s                     PASS
      Missing                   0 s, longest gap 0 s              allowed 360 s                   PASS
      Change per minute         too fast at 2027-01-04T08:30:00Z  allowed rise 0.06, fall 0.3 °C  RETEST
      Seconds against 2 to 8 °C: 3600 inside, 0 outside, 0 uncertain

    Probe door: PASS
      Mean kinetic temperature  6.061820 to 7.305325 °C  allowed 2 to 8 °C               PASS
      Too warm                  0 to 0 s                 allowed 0 s                     PASS
      Too cold                  0 to 0 s                 allowed 0 s                     PASS
      Missing                   0 s, longest gap 0 s     allowed 360 s                   PASS
      Change per minute         none too fast            allowed rise 0.3, fall 0.06 °C  PASS
      Seconds against 2 to 8 °C: 3600 inside, 0 outside, 0 uncertain

    Run: RETEST
    """
  trial.expect_report(3, report)
}

test "only the nearest reading on each side of the run counts for the limit on change"
    with scenarios {
  rows: List<Str> = [
    "07:45 25,5", "07:55 8,5", "08:05 5,5", "08:15 5,5", "08:25 5,5", "08:35 5,5", "08:45 5,5",
    "08:55 5,5", "09:05 8.5,25", "09:15 25,25",
  ]
  trial = Trial {
    logs: [log("top,door", rows)],
    probes: [Probe { ..top, change_limit: (0.3, 0.3) }, Probe { ..door, change_limit: (0.3, 0.3) }],
    missing: wide,
  }

  report = """
    Run from 2027-01-04T08:00:00Z to 2027-01-04T09:00:00Z, 3600 s, MKT constant 10000 K

    Probe top: PASS
      Mean kinetic temperature  4.125495 to 6.261335 °C  allowed 2 to 8 °C              PASS
      Too warm                  0 to 0 s                 allowed 0 s                    PASS
      Too cold                  0 to 0 s                 allowed 0 s                    PASS
      Missing                   0 s, longest gap 0 s     allowed 360 s                  PASS
      Change per minute         none too fast            allowed rise 0.3, fall 0.3 °C  PASS
      Seconds against 2 to 8 °C: 3600 inside, 0 outside, 0 uncertain

    Probe door: RETEST
      Mean kinetic temperature  4.500000 to 5.500000 °C           allowed 2 to 8 °C              PASS
      Too warm                  0 to 0 s                          allowed 0 s                    PASS
      Too cold                  0 to 0 s                          allowed 0 s                    PASS
      Missing                   0 s, longest gap 0 s              allowed 360 s                  PASS
      Change per minute         too fast at 2027-01-04T09:05:00Z  allowed rise 0.3, fall 0.3 °C  RETEST
      Seconds against 2 to 8 °C: 3600 inside, 0 outside, 0 uncertain

    Run: RETEST
    """
  trial.expect_report(3, report)
}

test "a gap keeps to the limit on change, whether or not its own limits are contradicted"
    with scenarios {
  trial = Trial {
    logs: [log("top,door", ["08:00 5,5", "08:10 5,10", "08:40 ,12", "08:50 5,10", "09:00 5,8"])],
    probes: [Probe { ..top, change_limit: (0.6, 0.6) }, Probe { ..door, change_limit: (0.6, 0.3) }],
    max_warm_seconds: 1800,
    max_cold_seconds: 600,
    max_missing_seconds: "3600",
  }

  report = """
    Run from 2027-01-04T08:00:00Z to 2027-01-04T09:00:00Z, 3600 s, MKT constant 10000 K

    Probe top: PASS
      Mean kinetic temperature  2.472244 to 7.624715 °C     allowed 2 to 8 °C              PASS
      Too warm                  0 to 547 s                  allowed 1800 s                 PASS
      Too cold                  0 to 547 s                  allowed 600 s                  PASS
      Missing                   1800 s, longest gap 1800 s  allowed 3600 s                 PASS
      Change per minute         none too fast               allowed rise 0.6, fall 0.6 °C  PASS
      Seconds against 2 to 8 °C: 3053 inside, 0 outside, 547 uncertain

    Probe door: RETEST
      Mean kinetic temperature  7.947974 to 12.935396 °C    allowed 2 to 8 °C              RETEST
      Too warm                  1698 to 3349 s              allowed 1800 s                 RETEST
      Too cold                  0 to 0 s                    allowed 600 s                  PASS
      Missing                   1200 s, longest gap 1200 s  allowed 3600 s                 RETEST
      Change per minute         none too fast               allowed rise 0.6, fall 0.3 °C  PASS
      Seconds against 2 to 8 °C: 251 inside, 1698 outside, 1651 uncertain
      A reading is outside the limits for missing readings, so a gap may be too.

    Run: RETEST
    """
  trial.expect_report(3, report)
}

test "a gap's limits can be out of reach, and a probe that covers nothing doesn't use its limit"
    with scenarios {
  rows: List<Str> = [
    "07:50 ,12", "08:00 8,", "08:10 8,", "08:20 8,", "08:30 8,", "08:50 8.5,", "09:00 9.5,12",
  ]
  trial = Trial {
    logs: [log("top,door", rows)],
    probes: [
      Probe { ..top, change_limit: (0.03, 0.03) },
      Probe { ..door, change_limit: (0.03, 0.03) },
    ],
    max_warm_seconds: 3600,
    max_missing_seconds: "3600",
  }

  report = """
    Run from 2027-01-04T08:00:00Z to 2027-01-04T09:00:00Z, 3600 s, MKT constant 10000 K

    Probe top: FAIL
      Mean kinetic temperature  8.127285 to 8.747570 °C   allowed 2 to 8 °C                FAIL
      Too warm                  1999 to 3600 s            allowed 3600 s                   PASS
      Too cold                  0 to 0 s                  allowed 0 s                      PASS
      Missing                   600 s, longest gap 600 s  allowed 3600 s                   RETEST
      Change per minute         none too fast             allowed rise 0.03, fall 0.03 °C  PASS
      Seconds against 2 to 8 °C: 0 inside, 1999 outside, 1601 uncertain
      A reading is outside the limits for missing readings, so a gap may be too.

    Probe door: RETEST
      Mean kinetic temperature  -200.000000 to 1000.000000 °C  allowed 2 to 8 °C                RETEST
      Too warm                  0 to 3600 s                    allowed 3600 s                   PASS
      Too cold                  0 to 3600 s                    allowed 0 s                      RETEST
      Missing                   3600 s, longest gap 3600 s     allowed 3600 s                   RETEST
      Change per minute         none too fast                  allowed rise 0.03, fall 0.03 °C  PASS
      Seconds against 2 to 8 °C: 0 inside, 0 outside, 3600 uncertain
      No reading covers any of the run.
      A reading is outside the limits for missing readings, so a gap may be too.

    Run: FAIL
    """
  trial.expect_report(1, report)
}

test "a limit on change of zero gets no verdict" with scenarios {
  trial = Trial {
    logs: [
      log("top", ["08:00 5", "08:10 5", "08:20 5", "08:30 5", "08:40 5", "08:50 5", "09:00 5"]),
    ],
    probes: [Probe { ..top, change_limit: (0.3, 0) }],
    missing: wide,
  }

  message = `plan: "probes[0].max_celsius_per_minute.fall": must be more than 0 and at most 100`
  expect trial.run() == refusal(message)
}
