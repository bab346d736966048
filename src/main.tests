// These tests run the real main on a simulated machine.
import server/scenarios { CommandResult, run_command, start_command, write_file }
import ./temperature { Degrees }

pub const example_plan: [u8] = embed "../examples/plan.json"
pub const example_log: [u8] = embed "../examples/log.csv"
pub const example_report: [u8] = embed "../examples/report.txt"
const limited_plan: [u8] = embed "../examples/limited_plan.json"
const limited_report: [u8] = embed "../examples/limited_report.txt"

pub fn with_example(scene: fn()) {
  scenarios.run(main, autostart: false, () => {
    write_file("plan", example_plan)
    write_file("log", example_log)
    scene()
  })
}

// Runs main on a machine that has just these files. Their names are its arguments, in order.
pub fn run_on_files(files: [(Text, Text)]) -> CommandResult {
  var result: CommandResult? = none
  scenarios.run(main, autostart: false, () => {
    for (name, contents) in files { write_file(name, contents) }
    result = run_command(files.map(((name, _)) => name).join(" "))
  })

  result else panic("the scene has run")
}

pub fn refusal(message: Str) -> CommandResult {
  CommandResult { exit_code: 2, stderr: "fridge-bounds: {message}\n" }
}

test "the example needs a retest" with scenarios {
  with_example(() => {
    expect run_command("plan log")
      == CommandResult { exit_code: 3, stdout: example_report.utf8_lossy() }
  })
}

test "limits on change narrow one of the example's probes, and widen the other" with scenarios {
  with_example(() => {
    write_file("plan", limited_plan)
    expect run_command("plan log")
      == CommandResult { exit_code: 3, stdout: limited_report.utf8_lossy() }
  })
}

test "a change that's too fast is reported in UTC, whatever the plan's offset" with scenarios {
  with_example(() => {
    slow_plan = limited_plan.replace(`"rise": 0.6`, `"rise": 0.04`)
    write_file("plan", slow_plan.replace("08:00:00Z", "13:30:00+05:30"))
    expect run_command("plan log").stdout
      .contains("too fast at 2027-01-04T08:30:00Z  allowed rise 0.04, fall 0.3 °C  RETEST\n")
  })
}

test "a second log that fills the gap makes it a pass" with scenarios {
  with_example(() => {
    write_file("more", "time,door\n2027-01-04T09:00:00Z,5\n2027-01-04T09:10:00Z,5\n")
    result = run_command("plan log more")
    expect result.exit_code == 0 and result.stdout.ends_with("\nRun: PASS\n")
  })
}

test "one failing probe fails the run" with scenarios {
  with_example(() => {
    write_file("more", "time,top\n2027-01-04T08:59:59Z,1.6\n2027-01-04T09:00:00Z,4.4\n")
    result = run_command("plan log more")
    expect result.exit_code == 1 and result.stdout.ends_with("\nRun: FAIL\n")
    expect result.stdout.contains("Probe top: FAIL\n")
    expect result.stdout.contains("Probe door: RETEST\n")
    expect result.stdout.contains("  A reading is outside the limits for missing readings")
  })
}

test "the largest numbers that a plan and a log may have get a verdict" with scenarios {
  constant = each(1000, 50_000)
  with_example(() => {
    widest = `{ "low": -200, "high": 1000 }`
    write_file(
      "plan",
      """
        \{
          "start": "0000-01-01T00:00:00Z", "end": "9999-12-31T23:59:59Z",
          "mkt_constant_kelvin": {constant}, "mkt_celsius": {widest}, "storage_celsius": {widest},
          "max_warm_seconds": 400000000000, "max_cold_seconds": 400000000000,
          "missing": \{ "celsius": {widest} },
          "probes": [\{ "name": "top", "accuracy_celsius": 25, "resolution_celsius": 25,
            "rounding": "toward_zero", "interval_seconds": 7200 }]
        }
        """,
    )
    write_file("log", "time,top\n0000-01-01T00:00:01Z,1000\n9999-12-31T23:59:58Z,-200\n")
    result = run_command("plan log")
    expect result.exit_code == 3 and result.stderr == ""
    expect result.stdout.contains(": 315569512798 inside, 0 outside, 7201 uncertain\n")
  })
}

test "input that can't be used gets no verdict" with scenarios {
  with_example(() => {
    write_file("other", "time,top\n2027-01-04T08:00:00Z,4.7\n")
    expect run_command("absent log") == refusal("absent: no such file or folder")
    expect run_command("plan log absent") == refusal("absent: no such file or folder")
    expect run_command("log plan") == refusal("log: must be JSON, but has a syntax error at byte 0")
    expect run_command("plan plan") == refusal(`plan: the first line must name a column "time"`)
    expect run_command("plan other") == refusal(`no log has a column for the probe "door"`)
    expect run_command("plan log other")
      == refusal(`the probe "top" reads both 4.6 and 4.7 at 2027-01-04T08:00:00Z`)
    expect run_command("plan").exit_code == 2
  })
}

test "a report that's lost gives no verdict" with scenarios {
  with_example(() => {
    process = start_command("plan log")
    process.close_output()
    expect process.wait_for_exit(1m) == 2
  })
}

// Changes one byte of the plan or the log, or cuts it off there.
test "damaged input gets a whole report or a refusal" (is_plan: Bool, position: u16, new_byte: u8?)
    with scenarios {
  var damaged = copy (if is_plan { example_plan } else { example_log })
  index = Int(position) % damaged.size
  if new_byte is some(byte) { damaged[index] = byte } else { damaged.truncate(index) }
  with_example(() => {
    write_file(if is_plan { "plan" } else { "log" }, damaged)
    result = run_command("plan log")
    if result.exit_code == 2 {
      expect result.stdout == "" and result.stderr != ""
    } else {
      verdicts: List<(u8, Str)> = [(0, "PASS"), (1, "FAIL"), (3, "RETEST")]
      expect verdicts.any(((code, word)) => {
        result.exit_code == code and result.stdout.ends_with("\nRun: {word}\n")
      })
    }
  })
}

// A run from 08:00 to 09:00. `limits` are those of both the MKT and storage, and each row is like
// "08:20 5". The first probes have the `change_limits`, as rise and fall, and the rest have none.
data Hour {
  rows: List<Text>,
  constant: Text = "10000",
  limits: (Int, Int) = (2, 8),
  max_warm_seconds: Int = 0,
  max_cold_seconds: Int = 0,
  missing: Text = `{ "celsius": { "low": 2, "high": 8 }, "max_seconds": 3600 }`,
  probes: List<Text> = ["top"],
  interval: Int = 1200,
  change_limits: List<(Degrees, Degrees)> = [],
}

fn Hour.probe_json(self, index: Size) -> Text {
  change_limit = @change_limits.get(index)
    .map(((rise, fall)) => ", \"max_celsius_per_minute\": \{ \"rise\": {rise}, \"fall\": {fall} }")
  """
    \{ "name": "{@probes[index]}", "accuracy_celsius": 0.25, "resolution_celsius": 0.5,
      "rounding": "nearest", "interval_seconds": {@interval}{change_limit else ""} }
    """
}

fn Hour.run(self) -> CommandResult {
  limits = "\{ \"low\": {@limits.0}, \"high\": {@limits.1} }"
  probes = List.filled_by(@probes.size, index => @probe_json(index))
  write_file(
    "plan",
    """
      \{
        "start": "2027-01-04T08:00:00Z", "end": "2027-01-04T09:00:00Z",
        "mkt_constant_kelvin": {@constant}, "mkt_celsius": {limits}, "storage_celsius": {limits},
        "max_warm_seconds": {@max_warm_seconds}, "max_cold_seconds": {@max_cold_seconds},
        "missing": {@missing}, "probes": [{probes.join(", ")}]
      }
      """,
  )
  rows = @rows.map(row => "2027-01-04T{row.replace(" ", ":00Z,")}\n")
  write_file("log", "time,{@probes.join(",")}\n{rows.join("")}")
  run_command("plan log")
}

fn expect_report(hour: Hour, exit_code: u8, report: Str) {
  with_example(() => {
    expect hour.run() == CommandResult { exit_code, stdout: "{report}\n" }
  })
}

const constant_refusal = `plan: "mkt_constant_kelvin": must be 1000 to 50000 `
  + "(83.144 kJ/mol is 10000), and must have at most 6 digits after the point"

// With 10000, the first of these runs fails and the second passes.
test "a constant in kJ/mol or J/mol gets no verdict" with scenarios {
  hour = each(
    Hour { rows: ["08:00 4", "08:20 14", "08:40 4"], constant: "83.144", max_warm_seconds: 1200 },
    Hour { rows: ["08:00 4", "08:20 10", "08:40 4"], constant: "83144", max_warm_seconds: 1200 },
  )
  with_example(() => { expect hour.run() == refusal(constant_refusal) })
}

fn run_with_constant(constant: Str) -> CommandResult {
  Hour { rows: ["08:00 5", "08:20 5", "08:40 5"], constant }.run()
}

type Kelvins = Degrees where 1000 <= it <= 50_000

test "a constant from 1000 to 50000 gets a verdict that shows it" (constant: Kelvins)
    with scenarios {
  with_example(() => {
    result = run_with_constant("{constant}")
    shown = constant.text().without_trailing_zeros()
    expect result.exit_code == 0
    expect result.stdout.lines()[0].ends_with(", 3600 s, MKT constant {shown} K")
  })
}

// The exponent takes a number past the digits that a constant can hold, at either end.
test "any other constant is refused, with the range and the unit" (digits: Int, exponent: i8)
    with scenarios {
  constant = "{digits}e{exponent}"
  if constant.to_float() is some(number) and 1000.0 <= number <= 50_000.0 { return }
  with_example(() => {
    expect run_with_constant(constant) == refusal(constant_refusal)
  })
}

const wide_gaps = `{ "celsius": { "low": -5, "high": 43 } }`

test "a lost reading needn't stop a probe with a limit on change from passing" with scenarios {
  hour = Hour {
    rows: ["08:00 5", "08:10 5", "08:20 5", "08:40 5", "08:50 5", "09:00 5"],
    missing: `{ "celsius": { "low": -5, "high": 43 }, "max_seconds": 600, "max_gap_seconds": 600 }`,
    interval: 600,
    change_limits: [(0.3, 0.15)],
  }

  report = """
    Run from 2027-01-04T08:00:00Z to 2027-01-04T09:00:00Z, 3600 s, MKT constant 10000 K

    Probe top: PASS
      Mean kinetic temperature  3.846793 to 6.180324 °C   allowed 2 to 8 °C               PASS
      Too warm                  0 to 0 s                  allowed 0 s                     PASS
      Too cold                  0 to 0 s                  allowed 0 s                     PASS
      Missing                   600 s, longest gap 600 s  allowed 600 s, gap 600 s        PASS
      Change per minute         none too fast             allowed rise 0.3, fall 0.15 °C  PASS
      Seconds against 2 to 8 °C: 3600 inside, 0 outside, 0 uncertain

    Run: PASS
    """
  expect_report(hour, 0, report)
}

test "a peak between readings is counted only for the probe with a limit on change" with scenarios {
  hour = Hour {
    rows: [
      "08:00 5,5", "08:10 5,5", "08:20 7,7", "08:30 7,7", "08:40 5,5", "08:50 5,5", "09:00 5,5",
    ],
    missing: wide_gaps,
    probes: ["top", "door"],
    interval: 600,
    change_limits: [(0.6, 0.3)],
  }

  report = """
    Run from 2027-01-04T08:00:00Z to 2027-01-04T09:00:00Z, 3600 s, MKT constant 10000 K

    Probe top: RETEST
      Mean kinetic temperature  4.310381 to 7.154619 °C  allowed 2 to 8 °C              PASS
      Too warm                  0 to 747 s               allowed 0 s                    RETEST
      Too cold                  0 to 0 s                 allowed 0 s                    PASS
      Missing                   0 s, longest gap 0 s     allowed 360 s                  PASS
      Change per minute         none too fast            allowed rise 0.6, fall 0.3 °C  PASS
      Seconds against 2 to 8 °C: 2853 inside, 0 outside, 747 uncertain

    Probe door: PASS
      Mean kinetic temperature  5.222116 to 6.221700 °C  allowed 2 to 8 °C  PASS
      Too warm                  0 to 0 s                 allowed 0 s        PASS
      Too cold                  0 to 0 s                 allowed 0 s        PASS
      Missing                   0 s, longest gap 0 s     allowed 360 s      PASS
      Seconds against 2 to 8 °C: 3600 inside, 0 outside, 0 uncertain

    Run: RETEST
    """
  expect_report(hour, 3, report)
}

test "a probe with a limit on change fails if every history is too warm for too long"
    with scenarios {
  hour = Hour {
    rows: ["08:00 5", "08:10 5", "08:20 9", "08:30 11", "08:40 9", "08:50 5"],
    max_warm_seconds: 600,
    missing: wide_gaps,
    interval: 600,
    change_limits: [(0.5, 0.4)],
  }

  report = """
    Run from 2027-01-04T08:00:00Z to 2027-01-04T09:00:00Z, 3600 s, MKT constant 10000 K

    Probe top: FAIL
      Mean kinetic temperature  6.333372 to 9.091768 °C  allowed 2 to 8 °C              RETEST
      Too warm                  942 to 2026 s            allowed 600 s                  FAIL
      Too cold                  0 to 225 s               allowed 0 s                    RETEST
      Missing                   0 s, longest gap 0 s     allowed 360 s                  PASS
      Change per minute         none too fast            allowed rise 0.5, fall 0.4 °C  PASS
      Seconds against 2 to 8 °C: 1574 inside, 942 outside, 1084 uncertain

    Run: FAIL
    """
  expect_report(hour, 1, report)
}

test "readings that aren't neighbors can be too fast, and a change that just fits isn't"
    with scenarios {
  hour = Hour {
    rows: [
      "08:00 4,3", "08:10 5,7", "08:20 6,7", "08:30 7,7", "08:40 7,7", "08:50 7,7", "09:00 7,7",
    ],
    missing: wide_gaps,
    probes: ["top", "door"],
    interval: 600,
    change_limits: [(0.06, 0.3), (0.3, 0.06)],
  }

  report = """
    Run from 2027-01-04T08:00:00Z to 2027-01-04T09:00:00Z, 3600 s, MKT constant 10000 K

    Probe top: RETEST
      Mean kinetic temperature  5.578582 to 6.578026 °C           allowed 2 to 8 °C               PASS
      Too warm                  0 to 0 s                          allowed 0 s                     PASS
      Too cold                  0 to 0 s                          allowed 0 s                     PASS
      Missing                   0 s, longest gap 0 s              allowed 360 s                   PASS
      Change per minute         too fast at 2027-01-04T08:30:00Z  allowed rise 0.06, fall 0.3 °C  RETEST
      Seconds against 2 to 8 °C: 3600 inside, 0 outside, 0 uncertain

    Probe door: PASS
      Mean kinetic temperature  6.061820 to 7.305325 °C  allowed 2 to 8 °C               PASS
      Too warm                  0 to 0 s                 allowed 0 s                     PASS
      Too cold                  0 to 0 s                 allowed 0 s                     PASS
      Missing                   0 s, longest gap 0 s     allowed 360 s                   PASS
      Change per minute         none too fast            allowed rise 0.3, fall 0.06 °C  PASS
      Seconds against 2 to 8 °C: 3600 inside, 0 outside, 0 uncertain

    Run: RETEST
    """
  expect_report(hour, 3, report)
}

test "only the nearest reading on each side of the run counts for the limit on change"
    with scenarios {
  hour = Hour {
    rows: [
      "07:45 25,5", "07:55 8,5", "08:05 5,5", "08:15 5,5", "08:25 5,5", "08:35 5,5", "08:45 5,5",
      "08:55 5,5", "09:05 8.5,25", "09:15 25,25",
    ],
    missing: wide_gaps,
    probes: ["top", "door"],
    interval: 600,
    change_limits: [(0.3, 0.3), (0.3, 0.3)],
  }

  report = """
    Run from 2027-01-04T08:00:00Z to 2027-01-04T09:00:00Z, 3600 s, MKT constant 10000 K

    Probe top: PASS
      Mean kinetic temperature  4.125495 to 6.261335 °C  allowed 2 to 8 °C              PASS
      Too warm                  0 to 0 s                 allowed 0 s                    PASS
      Too cold                  0 to 0 s                 allowed 0 s                    PASS
      Missing                   0 s, longest gap 0 s     allowed 360 s                  PASS
      Change per minute         none too fast            allowed rise 0.3, fall 0.3 °C  PASS
      Seconds against 2 to 8 °C: 3600 inside, 0 outside, 0 uncertain

    Probe door: RETEST
      Mean kinetic temperature  4.500000 to 5.500000 °C           allowed 2 to 8 °C              PASS
      Too warm                  0 to 0 s                          allowed 0 s                    PASS
      Too cold                  0 to 0 s                          allowed 0 s                    PASS
      Missing                   0 s, longest gap 0 s              allowed 360 s                  PASS
      Change per minute         too fast at 2027-01-04T09:05:00Z  allowed rise 0.3, fall 0.3 °C  RETEST
      Seconds against 2 to 8 °C: 3600 inside, 0 outside, 0 uncertain

    Run: RETEST
    """
  expect_report(hour, 3, report)
}

test "a gap keeps to the limit on change, whether or not its own limits are contradicted"
    with scenarios {
  hour = Hour {
    rows: ["08:00 5,5", "08:10 5,10", "08:40 ,12", "08:50 5,10", "09:00 5,8"],
    max_warm_seconds: 1800,
    max_cold_seconds: 600,
    probes: ["top", "door"],
    interval: 600,
    change_limits: [(0.6, 0.6), (0.6, 0.3)],
  }

  report = """
    Run from 2027-01-04T08:00:00Z to 2027-01-04T09:00:00Z, 3600 s, MKT constant 10000 K

    Probe top: PASS
      Mean kinetic temperature  2.472244 to 7.624715 °C     allowed 2 to 8 °C              PASS
      Too warm                  0 to 547 s                  allowed 1800 s                 PASS
      Too cold                  0 to 547 s                  allowed 600 s                  PASS
      Missing                   1800 s, longest gap 1800 s  allowed 3600 s                 PASS
      Change per minute         none too fast               allowed rise 0.6, fall 0.6 °C  PASS
      Seconds against 2 to 8 °C: 3053 inside, 0 outside, 547 uncertain

    Probe door: RETEST
      Mean kinetic temperature  7.947974 to 12.935396 °C    allowed 2 to 8 °C              RETEST
      Too warm                  1698 to 3349 s              allowed 1800 s                 RETEST
      Too cold                  0 to 0 s                    allowed 600 s                  PASS
      Missing                   1200 s, longest gap 1200 s  allowed 3600 s                 RETEST
      Change per minute         none too fast               allowed rise 0.6, fall 0.3 °C  PASS
      Seconds against 2 to 8 °C: 251 inside, 1698 outside, 1651 uncertain
      A reading is outside the limits for missing readings, so a gap may be too.

    Run: RETEST
    """
  expect_report(hour, 3, report)
}

test "a gap's limits can be out of reach, and a probe that covers nothing doesn't use its limit"
    with scenarios {
  hour = Hour {
    rows: [
      "07:50 ,12", "08:00 8,", "08:10 8,", "08:20 8,", "08:30 8,", "08:50 8.5,", "09:00 9.5,12",
    ],
    max_warm_seconds: 3600,
    probes: ["top", "door"],
    interval: 600,
    change_limits: [(0.03, 0.03), (0.03, 0.03)],
  }

  report = """
    Run from 2027-01-04T08:00:00Z to 2027-01-04T09:00:00Z, 3600 s, MKT constant 10000 K

    Probe top: FAIL
      Mean kinetic temperature  8.127285 to 8.747570 °C   allowed 2 to 8 °C                FAIL
      Too warm                  1999 to 3600 s            allowed 3600 s                   PASS
      Too cold                  0 to 0 s                  allowed 0 s                      PASS
      Missing                   600 s, longest gap 600 s  allowed 3600 s                   RETEST
      Change per minute         none too fast             allowed rise 0.03, fall 0.03 °C  PASS
      Seconds against 2 to 8 °C: 0 inside, 1999 outside, 1601 uncertain
      A reading is outside the limits for missing readings, so a gap may be too.

    Probe door: RETEST
      Mean kinetic temperature  -200.000000 to 1000.000000 °C  allowed 2 to 8 °C                RETEST
      Too warm                  0 to 3600 s                    allowed 3600 s                   PASS
      Too cold                  0 to 3600 s                    allowed 0 s                      RETEST
      Missing                   3600 s, longest gap 3600 s     allowed 3600 s                   RETEST
      Change per minute         none too fast                  allowed rise 0.03, fall 0.03 °C  PASS
      Seconds against 2 to 8 °C: 0 inside, 0 outside, 3600 uncertain
      No reading covers any of the run.
      A reading is outside the limits for missing readings, so a gap may be too.

    Run: FAIL
    """
  expect_report(hour, 1, report)
}

test "a limit on change of zero gets no verdict" with scenarios {
  hour = Hour {
    rows: ["08:00 5", "08:10 5", "08:20 5", "08:30 5", "08:40 5", "08:50 5", "09:00 5"],
    missing: wide_gaps,
    interval: 600,
    change_limits: [(0.3, 0)],
  }

  message = `plan: "probes[0].max_celsius_per_minute.fall": must be more than 0 and at most 100`
  with_example(() => { expect hour.run() == refusal(message) })
}

const interval_refusal = `plan: "probes[0].interval_seconds": must be 1 to 7200, `
  + "in whole seconds with no point or exponent"

test "an interval in milliseconds doesn't pass a run that has no readings" with scenarios {
  with_example(() => {
    write_file("plan", example_plan.replace(": 600", ": 1200000"))
    write_file("log", "time,top,door\n2026-12-28T08:00:00Z,5,5\n")
    expect run_command("plan log") == refusal(interval_refusal)
  })
}

test "an interval of just over two hours gets no verdict" with scenarios {
  hour = Hour { rows: ["08:00 5", "08:20 5", "08:40 5"], interval: 7201 }
  with_example(() => { expect hour.run() == refusal(interval_refusal) })
}

const spaced_name_refusal = `plan: "probes[0].name": can't begin or end with white space, `
  + "since a log's heading would lose it"

test "a name that begins with a space is the plan's fault, and not the log's" with scenarios {
  hour = Hour { rows: ["08:00 5", "08:20 5", "08:40 5"], probes: [" top"] }
  with_example(() => { expect hour.run() == refusal(spaced_name_refusal) })
}
