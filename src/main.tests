// These tests run the real main on a simulated machine.
import server/scenarios { CommandResult, run_command, start_command, write_file }
import ./temperature { Degrees }

pub const example_plan: [u8] = embed "../examples/plan.json"
pub const example_log: [u8] = embed "../examples/log.csv"
pub const example_report: [u8] = embed "../examples/report.txt"

pub fn with_example(scene: fn()) {
  scenarios.run(main, autostart: false, () => {
    write_file("plan", example_plan)
    write_file("log", example_log)
    scene()
  })
}

// Runs main on a machine that has just these files. Their names are its arguments, in order.
pub fn run_on_files(files: [(Text, Text)]) -> CommandResult {
  var result: CommandResult? = none
  scenarios.run(main, autostart: false, () => {
    for (name, contents) in files { write_file(name, contents) }
    result = run_command(files.map(((name, _)) => name).join(" "))
  })

  result else panic("the scene has run")
}

pub fn refusal(message: Str) -> CommandResult {
  CommandResult { exit_code: 2, stderr: "fridge-bounds: {message}\n" }
}

test "the example needs a retest" with scenarios {
  with_example(() => {
    expect run_command("plan log")
      == CommandResult { exit_code: 3, stdout: example_report.utf8_lossy() }
  })
}

test "a second log that fills the gap makes it a pass" with scenarios {
  with_example(() => {
    write_file("more", "time,door\n2027-01-04T09:00:00Z,5\n2027-01-04T09:10:00Z,5\n")
    result = run_command("plan log more")
    expect result.exit_code == 0 and result.stdout.ends_with("\nRun: PASS\n")
  })
}

test "one failing probe fails the run" with scenarios {
  with_example(() => {
    write_file("more", "time,top\n2027-01-04T08:59:59Z,1.6\n2027-01-04T09:00:00Z,4.4\n")
    result = run_command("plan log more")
    expect result.exit_code == 1 and result.stdout.ends_with("\nRun: FAIL\n")
    expect result.stdout.contains("Probe top: FAIL\n")
    expect result.stdout.contains("Probe door: RETEST\n")
    expect result.stdout.contains("  A reading is outside the limits for missing readings")
  })
}

test "the largest numbers that a plan and a log may have get a verdict" with scenarios {
  constant = each(1000, 50_000)
  with_example(() => {
    widest = `{ "low": -200, "high": 1000 }`
    write_file(
      "plan",
      """
        \{
          "start": "0000-01-01T00:00:00Z", "end": "9999-12-31T23:59:59Z",
          "mkt_constant_kelvin": {constant}, "mkt_celsius": {widest}, "storage_celsius": {widest},
          "max_warm_seconds": 400000000000, "max_cold_seconds": 400000000000,
          "missing": \{ "celsius": {widest} },
          "probes": [\{ "name": "top", "accuracy_celsius": 25, "resolution_celsius": 25,
            "rounding": "toward_zero", "interval_seconds": 7200 }]
        }
        """,
    )
    write_file("log", "time,top\n0000-01-01T00:00:01Z,1000\n9999-12-31T23:59:58Z,-200\n")
    result = run_command("plan log")
    expect result.exit_code == 3 and result.stderr == ""
    expect result.stdout.contains(": 315569512798 inside, 0 outside, 7201 uncertain\n")
  })
}

test "input that can't be used gets no verdict" with scenarios {
  with_example(() => {
    write_file("other", "time,top\n2027-01-04T08:00:00Z,4.7\n")
    expect run_command("absent log") == refusal("absent: no such file or folder")
    expect run_command("plan log absent") == refusal("absent: no such file or folder")
    expect run_command("log plan") == refusal("log: must be JSON, but has a syntax error at byte 0")
    expect run_command("plan plan") == refusal(`plan: the first line must name a column "time"`)
    expect run_command("plan other") == refusal(`no log has a column for the probe "door"`)
    expect run_command("plan log other")
      == refusal(`the probe "top" reads both 4.6 and 4.7 at 2027-01-04T08:00:00Z`)
    expect run_command("plan").exit_code == 2
  })
}

test "a report that's lost gives no verdict" with scenarios {
  with_example(() => {
    process = start_command("plan log")
    process.close_output()
    expect process.wait_for_exit(1m) == 2
  })
}

// Changes one byte of the plan or the log, or cuts it off there.
test "damaged input gets a whole report or a refusal" (is_plan: Bool, position: u16, new_byte: u8?)
    with scenarios {
  var damaged = copy (if is_plan { example_plan } else { example_log })
  index = Int(position) % damaged.size
  if new_byte is some(byte) { damaged[index] = byte } else { damaged.truncate(index) }
  with_example(() => {
    write_file(if is_plan { "plan" } else { "log" }, damaged)
    result = run_command("plan log")
    if result.exit_code == 2 {
      expect result.stdout == "" and result.stderr != ""
    } else {
      verdicts: List<(u8, Str)> = [(0, "PASS"), (1, "FAIL"), (3, "RETEST")]
      expect verdicts.any(((code, word)) => {
        result.exit_code == code and result.stdout.ends_with("\nRun: {word}\n")
      })
    }
  })
}

// A run from 08:00 to 09:00. `limits` are those of both the MKT and storage, and each row is like
// "08:20 5". The first probes have the `change_limits`, as rise and fall, and the rest have none.
data Hour {
  rows: List<Text>,
  constant: Text = "10000",
  limits: (Int, Int) = (2, 8),
  max_warm_seconds: Int = 0,
  max_cold_seconds: Int = 0,
  missing: Text = `{ "celsius": { "low": 2, "high": 8 }, "max_seconds": 3600 }`,
  probes: List<Text> = ["top"],
  interval: Int = 1200,
  change_limits: List<(Degrees, Degrees)> = [],
}

fn Hour.probe_json(self, index: Size) -> Text {
  change_limit = @change_limits.get(index)
    .map(((rise, fall)) => ", \"max_celsius_per_minute\": \{ \"rise\": {rise}, \"fall\": {fall} }")
  """
    \{ "name": "{@probes[index]}", "accuracy_celsius": 0.25, "resolution_celsius": 0.5,
      "rounding": "nearest", "interval_seconds": {@interval}{change_limit else ""} }
    """
}

fn Hour.run(self) -> CommandResult {
  limits = "\{ \"low\": {@limits.0}, \"high\": {@limits.1} }"
  probes = List.filled_by(@probes.size, index => @probe_json(index))
  write_file(
    "plan",
    """
      \{
        "start": "2027-01-04T08:00:00Z", "end": "2027-01-04T09:00:00Z",
        "mkt_constant_kelvin": {@constant}, "mkt_celsius": {limits}, "storage_celsius": {limits},
        "max_warm_seconds": {@max_warm_seconds}, "max_cold_seconds": {@max_cold_seconds},
        "missing": {@missing}, "probes": [{probes.join(", ")}]
      }
      """,
  )
  rows = @rows.map(row => "2027-01-04T{row.replace(" ", ":00Z,")}\n")
  write_file("log", "time,{@probes.join(",")}\n{rows.join("")}")
  run_command("plan log")
}

const constant_refusal = `plan: "mkt_constant_kelvin": must be 1000 to 50000 `
  + "(83.144 kJ/mol is 10000), and must have at most 6 digits after the point"

// With 10000, the first of these runs fails and the second passes.
test "a constant in kJ/mol or J/mol gets no verdict" with scenarios {
  hour = each(
    Hour { rows: ["08:00 4", "08:20 14", "08:40 4"], constant: "83.144", max_warm_seconds: 1200 },
    Hour { rows: ["08:00 4", "08:20 10", "08:40 4"], constant: "83144", max_warm_seconds: 1200 },
  )
  with_example(() => { expect hour.run() == refusal(constant_refusal) })
}

fn run_with_constant(constant: Str) -> CommandResult {
  Hour { rows: ["08:00 5", "08:20 5", "08:40 5"], constant }.run()
}

type Kelvins = Degrees where 1000 <= it <= 50_000

test "a constant from 1000 to 50000 gets a verdict that shows it" (constant: Kelvins)
    with scenarios {
  with_example(() => {
    result = run_with_constant("{constant}")
    shown = constant.text().without_trailing_zeros()
    expect result.exit_code == 0
    expect result.stdout.lines()[0].ends_with(", 3600 s, MKT constant {shown} K")
  })
}

// The exponent takes a number past the digits that a constant can hold, at either end.
test "any other constant is refused, with the range and the unit" (digits: Int, exponent: i8)
    with scenarios {
  constant = "{digits}e{exponent}"
  if constant.to_float() is some(number) and 1000.0 <= number <= 50_000.0 { return }
  with_example(() => {
    expect run_with_constant(constant) == refusal(constant_refusal)
  })
}

const interval_refusal = `plan: "probes[0].interval_seconds": must be 1 to 7200, `
  + "in whole seconds with no point or exponent"

test "an interval in milliseconds doesn't pass a run that has no readings" with scenarios {
  with_example(() => {
    write_file("plan", example_plan.replace(": 600", ": 1200000"))
    write_file("log", "time,top,door\n2026-12-28T08:00:00Z,5,5\n")
    expect run_command("plan log") == refusal(interval_refusal)
  })
}

test "an interval of just over two hours gets no verdict" with scenarios {
  hour = Hour { rows: ["08:00 5", "08:20 5", "08:40 5"], interval: 7201 }
  with_example(() => { expect hour.run() == refusal(interval_refusal) })
}

const spaced_name_refusal = `plan: "probes[0].name": can't begin or end with white space, `
  + "since a log's heading would lose it"

test "a name that begins with a space is the plan's fault, and not the log's" with scenarios {
  hour = Hour { rows: ["08:00 5", "08:20 5", "08:40 5"], probes: [" top"] }
  with_example(() => { expect hour.run() == refusal(spaced_name_refusal) })
}
