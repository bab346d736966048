// Runs that try what a log may hold, and which logs may be given together.
import server/scenarios { CommandResult, run_command, write_file }
import ../main { refusal, with_example }
import ./trial { Probe, Trial, log }

test "a log may have a spreadsheet's marks, any offsets, and rows in any order" with scenarios {
  lines: List<Str> = [
    "\u{feff} top ,\"time\"",
    `"5.0",2027-01-04T03:40:00-05:00`,
    " 5 ,2027-01-04 08:00:00Z",
    "5,2027-01-04T09:20:00+01:00",
    "5.00,2027-01-04T08:20:00Z",
    ",",
    "",
  ]
  trial = Trial {
    logs: [lines.join("\r\n") + "\r\n"],
    start: "2027-01-04T13:30:00+05:30",
    end: "2027-01-04T14:30:00+05:30",
    max_missing_seconds: "0",
  }

  report = """
    Run from 2027-01-04T08:00:00Z to 2027-01-04T09:00:00Z, 3600 s, MKT constant 10000 K

    Probe top: PASS
      Mean kinetic temperature  4.500000 to 5.500000 °C  allowed 2 to 8 °C  PASS
      Too warm                  0 to 0 s                 allowed 0 s        PASS
      Too cold                  0 to 0 s                 allowed 0 s        PASS
      Missing                   0 s, longest gap 0 s     allowed 0 s        PASS
      Seconds against 2 to 8 °C: 3600 inside, 0 outside, 0 uncertain

    Run: PASS
    """
  trial.expect_report(0, report)
}

test "a column that isn't in the plan gets no verdict" with scenarios {
  trial = Trial { logs: [log("top,evaporator", ["08:00 5,25", "08:20 5,25", "08:40 5,25"])] }
  expect trial.run() == refusal(`log0: the column "evaporator" isn't a probe in the plan`)
}

test "a log with no line break at its end gets no verdict" with scenarios {
  cut_short = log("top", ["08:00 5", "08:20 5"]) + "2027-01-04T08:40:00Z,4"
  expect Trial { logs: [cut_short] }.run() == refusal(
    "log0: the last line has no line break, so it may be cut short. If it's whole, add one."
  )
}

test "a hot reading that's cut short doesn't make a pass" with scenarios {
  with_example(() => {
    write_file("more", "time,door\n2027-01-04T09:00:00Z,5\n2027-01-04T09:10:00Z,41.5\n")
    expect run_command("plan log more").exit_code == 1

    write_file("more", "time,door\n2027-01-04T09:00:00Z,5\n2027-01-04T09:10:00Z,4")
    expect run_command("plan log more") == refusal(
      "more: the last line has no line break, so it may be cut short. If it's whole, add one."
    )
  })
}

test "two different readings at one time get no verdict, even outside the run" with scenarios {
  trial = Trial {
    logs: [
      log("top", ["07:40 5", "08:00 5", "08:20 5", "08:40 5"]),
      "time,top\n2027-01-04T08:40:00+01:00,5.50\n",
    ],
  }

  expect trial.run() == refusal(`the probe "top" reads both 5 and 5.5 at 2027-01-04T07:40:00Z`)
}

fn overlap_refusal(first: Str, second: Str) -> CommandResult {
  refusal(
    "{first} and {second} overlap for the probe \"top\", but share none of its reading times, "
      + "so one may be another cabinet's log"
  )
}

test "another cabinet's log doesn't turn a failure into a pass" with scenarios {
  ours = log("top", ["08:00 25", "08:20 25", "08:40 25"])
  theirs = log("top", ["08:00:10 5", "08:20:10 5", "08:40:10 5"])
  expect Trial { logs: [ours], max_warm_seconds: 60 }.run().exit_code == 1
  expect Trial { logs: [ours, theirs], max_warm_seconds: 60 }.run()
    == overlap_refusal("log0", "log1")
}

test "logs that overlap must share a reading of that probe, wherever they overlap" with scenarios {
  probes: List<Probe> = [Probe {}, Probe { name: "door" }]
  ours = log("top,door", ["07:00 5,5", "07:20 ,5", "08:00 5,5", "08:20 5,5", "08:40 5,5"])
  theirs = each(
    log("top,door", ["08:10 5,"]),
    log("top,door", ["07:10 5,", "07:30 5,"]),  // Before the run.
    log("top,door", ["08:50 5,", "08:39:59 5,"]),
    log("top,door", ["07:20 5,5"]),  // Our cell is empty, and only door's reading is shared.
    log("top,door", ["08:10 5,", "08:20 ,5"]),
  )
  expect Trial { logs: [ours, theirs], probes }.run() == overlap_refusal("log0", "log1")
  expect Trial { logs: [theirs, ours], probes }.run() == overlap_refusal("log1", "log0")
}

test "a third log doesn't vouch for two that share no reading" with scenarios {
  trial = Trial {
    logs: [
      log("top,door", ["08:00 5,", "08:40 5,"]),
      log("top,door", ["08:00 5,", "08:20 5,"]),
      log("top,door", ["08:20 5,", "08:50 5,"]),
    ],
    probes: [Probe {}, Probe { name: "door" }],
  }

  expect trial.run() == overlap_refusal("log0", "log2")
}

test "logs may follow one another, share a reading, or overlap only in empty cells" with scenarios {
  trial = Trial {
    logs: [
      log("top", ["08:00 5", "08:10 5", "08:30 5"]),
      log("top", ["08:10 5", "08:20 5"]),
      log("top", ["08:40 5", "08:50 5"]),
      log("top,door", ["07:59:50 ,4", "08:19:50 ,4", "08:39:50 ,4", "08:59:50 ,4"]),
    ],
    probes: [Probe { interval: 600 }, Probe { name: "door" }],
  }

  report = """
    Run from 2027-01-04T08:00:00Z to 2027-01-04T09:00:00Z, 3600 s, MKT constant 10000 K

    Probe top: PASS
      Mean kinetic temperature  4.500000 to 5.500000 °C  allowed 2 to 8 °C  PASS
      Too warm                  0 to 0 s                 allowed 0 s        PASS
      Too cold                  0 to 0 s                 allowed 0 s        PASS
      Missing                   0 s, longest gap 0 s     allowed 360 s      PASS
      Seconds against 2 to 8 °C: 3600 inside, 0 outside, 0 uncertain

    Probe door: PASS
      Mean kinetic temperature  3.500000 to 4.500000 °C  allowed 2 to 8 °C  PASS
      Too warm                  0 to 0 s                 allowed 0 s        PASS
      Too cold                  0 to 0 s                 allowed 0 s        PASS
      Missing                   0 s, longest gap 0 s     allowed 360 s      PASS
      Seconds against 2 to 8 °C: 3600 inside, 0 outside, 0 uncertain

    Run: PASS
    """
  trial.expect_report(0, report)
}
