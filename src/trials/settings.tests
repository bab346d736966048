// Runs that try the plan's other settings, and the ends of their ranges.
import server/scenarios { run_command, write_file }
import ../main { example_plan, refusal, with_example }
import ../temperature { Degrees }
import ./trial { Probe, Range, Trial, log }

// This passes, unless a test changes it.
const steady = Trial { logs: [log("top", ["08:00 5", "08:20 5", "08:40 5"])] }

test "a freezer's readings may be rounded up or toward zero, and shifted afterward" with scenarios {
  probe = Probe { accuracy: 0.1, resolution: 1, rounding: "toward_zero" }
  rows: List<Str> = ["08:00 -20,-16,-15.7", "08:20 -20,-16,-15.7", "08:40 -20,-16,-15.7"]
  trial = Trial {
    logs: [log("up,cut,shifted", rows)],
    probes: [
      Probe { ..probe, name: "up", rounding: "up" },
      Probe { ..probe, name: "cut" },
      Probe { ..probe, name: "shifted" },
    ],
    mkt: (-25, -15),
    storage: (-25, -15),
    missing: (-25, -15),
  }

  report = """
    Run from 2027-01-04T08:00:00Z to 2027-01-04T09:00:00Z, 3600 s, MKT constant 10000 K

    Probe up: PASS
      Mean kinetic temperature  -21.100000 to -19.900000 °C  allowed -25 to -15 °C  PASS
      Too warm                  0 to 0 s                     allowed 0 s            PASS
      Too cold                  0 to 0 s                     allowed 0 s            PASS
      Missing                   0 s, longest gap 0 s         allowed 360 s          PASS
      Seconds against -25 to -15 °C: 3600 inside, 0 outside, 0 uncertain

    Probe cut: PASS
      Mean kinetic temperature  -17.100000 to -15.900000 °C  allowed -25 to -15 °C  PASS
      Too warm                  0 to 0 s                     allowed 0 s            PASS
      Too cold                  0 to 0 s                     allowed 0 s            PASS
      Missing                   0 s, longest gap 0 s         allowed 360 s          PASS
      Seconds against -25 to -15 °C: 3600 inside, 0 outside, 0 uncertain

    Probe shifted: RETEST
      Mean kinetic temperature  -16.800000 to -14.600000 °C  allowed -25 to -15 °C  RETEST
      Too warm                  0 to 3600 s                  allowed 0 s            RETEST
      Too cold                  0 to 0 s                     allowed 0 s            PASS
      Missing                   0 s, longest gap 0 s         allowed 360 s          PASS
      Seconds against -25 to -15 °C: 0 inside, 0 outside, 3600 uncertain

    Run: RETEST
    """
  trial.expect_report(3, report)
}

test "cold time may use up its allowance, and one second more fails" with scenarios {
  rows: List<Str> = ["08:00 1,1", "08:10 5,", "08:10:01 ,5", "08:30 5,5", "08:50 5,5"]
  trial = Trial {
    logs: [log("top,door", rows)],
    probes: [Probe {}, Probe { name: "door" }],
    max_cold_seconds: 600,
  }

  report = """
    Run from 2027-01-04T08:00:00Z to 2027-01-04T09:00:00Z, 3600 s, MKT constant 10000 K

    Probe top: PASS
      Mean kinetic temperature  3.956378 to 4.955570 °C  allowed 2 to 8 °C  PASS
      Too warm                  0 to 0 s                 allowed 0 s        PASS
      Too cold                  600 to 600 s             allowed 600 s      PASS
      Missing                   0 s, longest gap 0 s     allowed 360 s      PASS
      Seconds against 2 to 8 °C: 3000 inside, 600 outside, 0 uncertain

    Probe door: FAIL
      Mean kinetic temperature  3.955441 to 4.954632 °C  allowed 2 to 8 °C  PASS
      Too warm                  0 to 0 s                 allowed 0 s        PASS
      Too cold                  601 to 601 s             allowed 600 s      FAIL
      Missing                   0 s, longest gap 0 s     allowed 360 s      PASS
      Seconds against 2 to 8 °C: 2999 inside, 601 outside, 0 uncertain

    Run: FAIL
    """
  trial.expect_report(1, report)
}

const constant_refusal = `plan: "mkt_constant_kelvin": must be 1000 to 50000 `
  + "(83.144 kJ/mol is 10000), and must have at most 6 digits after the point"

// With 10000, the first of these runs fails and the second passes.
test "a constant in kJ/mol or J/mol gets no verdict" with scenarios {
  (constant, peak) = each(("83.144", 14), ("83144", 10))
  trial = Trial {
    logs: [log("top", ["08:00 4", "08:20 {peak}", "08:40 4"])],
    constant,
    max_warm_seconds: 1200,
  }

  expect trial.run() == refusal(constant_refusal)
}

type Kelvins = Degrees where 1000 <= it <= 50_000

test "a constant from 1000 to 50000 gets a verdict that shows it" (constant: Kelvins)
    with scenarios {
  result = Trial { ..steady, constant: "{constant}" }.run()
  shown = constant.text().without_trailing_zeros()
  expect result.exit_code == 0
  expect result.stdout.lines()[0].ends_with(", 3600 s, MKT constant {shown} K")
}

// The exponent takes a number past the digits that a constant can hold, at either end.
test "any other constant is refused, with the range and the unit" (digits: Int, exponent: i8)
    with scenarios {
  constant = "{digits}e{exponent}"
  if constant.to_float() is some(number) and 1000.0 <= number <= 50_000.0 { return }
  expect Trial { ..steady, constant }.run() == refusal(constant_refusal)
}

const interval_refusal = `plan: "probes[0].interval_seconds": must be 1 to 7200, `
  + "in whole seconds with no point or exponent"

test "an interval in milliseconds doesn't pass a run that has no readings" with scenarios {
  with_example(() => {
    write_file("plan", example_plan.replace(": 600", ": 1200000"))
    write_file("log", "time,top,door\n2026-12-28T08:00:00Z,5,5\n")
    expect run_command("plan log") == refusal(interval_refusal)
  })
}

test "an interval of just over two hours gets no verdict" with scenarios {
  expect Trial { ..steady, probes: [Probe { interval: 7201 }] }.run() == refusal(interval_refusal)
}

test "a name that begins with a space is the plan's fault, and not the log's" with scenarios {
  trial = Trial {
    logs: [log(" top", ["08:00 5", "08:20 5", "08:40 5"])],
    probes: [Probe { name: " top" }],
  }

  expect trial.run() == refusal(
    `plan: "probes[0].name": can't begin or end with white space, `
      + "since a log's heading would lose it"
  )
}

test "the largest numbers that a plan and a log may have get a verdict" with scenarios {
  widest: Range = (-200, 1000)
  trial = Trial {
    logs: ["time,top\n0000-01-01T00:00:01Z,1000\n9999-12-31T23:59:58Z,-200\n"],
    probes: [Probe { accuracy: 25, resolution: 25, rounding: "toward_zero", interval: 7200 }],
    start: "0000-01-01T00:00:00Z",
    end: "9999-12-31T23:59:59Z",
    constant: each("1000", "50000"),
    mkt: widest,
    storage: widest,
    max_warm_seconds: 400_000_000_000,
    max_cold_seconds: 400_000_000_000,
    missing: widest,
  }

  result = trial.run()
  expect result.exit_code == 3 and result.stderr == ""
  expect result.stdout.contains(": 315569512798 inside, 0 outside, 7201 uncertain\n")
}
