// These tests run the real main on a simulated machine, with the example's files. Those in trials/
// do the same for one rule at a time, and trials/trial.tests says how to write one.
import server/scenarios { CommandResult, run_command, start_command, write_file }

pub const example_plan: [u8] = embed "../examples/plan.json"
pub const example_log: [u8] = embed "../examples/log.csv"
pub const example_report: [u8] = embed "../examples/report.txt"
const recovered_log: [u8] = embed "../examples/recovered.csv"

pub fn with_example(scene: fn()) {
  scenarios.run(main, autostart: false, () => {
    write_file("plan", example_plan)
    write_file("log", example_log)
    scene()
  })
}

// Runs main on a machine that has just these files. Their names are its arguments, in order.
pub fn run_on_files(files: [(Text, Text)]) -> CommandResult {
  var result: CommandResult? = none
  scenarios.run(main, autostart: false, () => {
    for (name, contents) in files { write_file(name, contents) }
    result = run_command(files.map(((name, _)) => name).join(" "))
  })

  result else panic("the scene has run")
}

pub fn refusal(message: Str) -> CommandResult {
  CommandResult { exit_code: 2, stderr: "fridge-bounds: {message}\n" }
}

test "the example needs a retest" with scenarios {
  with_example(() => {
    expect run_command("plan log")
      == CommandResult { exit_code: 3, stdout: example_report.utf8_lossy() }
  })
}

test "a second log that fills the gap makes it a pass" with scenarios {
  with_example(() => {
    write_file("more", recovered_log)
    result = run_command("plan log more")
    expect result.exit_code == 0 and result.stdout.ends_with("\nRun: PASS\n")
  })
}

const readme: [u8] = embed "../README.md"
const example_files = embed "../examples/"

test "README.md shows the example's files as they are" {
  for (name, contents) in example_files {
    if name == "limited_plan.json" { continue }  // It only links to this one.
    indented =
      contents.utf8_lossy().lines().map(line => if line.is_empty() { "" } else { "    {line}" })
    expect readme.contains(indented.join("\n"))
  }
}

test "one failing probe fails the run" with scenarios {
  with_example(() => {
    write_file("more", "time,top\n2027-01-04T08:59:59Z,1.6\n2027-01-04T09:00:00Z,4.4\n")
    result = run_command("plan log more")
    expect result.exit_code == 1 and result.stdout.ends_with("\nRun: FAIL\n")
    expect result.stdout.contains("Probe top: FAIL\n")
    expect result.stdout.contains("Probe door: RETEST\n")
    expect result.stdout.contains("  A reading is outside the limits for missing readings")
  })
}

test "input that can't be used gets no verdict" with scenarios {
  with_example(() => {
    write_file("other", "time,top\n2027-01-04T08:00:00Z,4.7\n")
    expect run_command("absent log") == refusal("absent: no such file or folder")
    expect run_command("plan log absent") == refusal("absent: no such file or folder")
    expect run_command("log plan") == refusal("log: must be JSON, but has a syntax error at byte 0")
    expect run_command("plan plan") == refusal(`plan: the first line must name a column "time"`)
    expect run_command("plan other") == refusal(`no log has a column for the probe "door"`)
    expect run_command("plan log other")
      == refusal(`the probe "top" reads both 4.6 and 4.7 at 2027-01-04T08:00:00Z`)
    expect run_command("plan").exit_code == 2
  })
}

test "a report that's lost gives no verdict" with scenarios {
  with_example(() => {
    process = start_command("plan log")
    process.close_output()
    expect process.wait_for_exit(1m) == 2
  })
}

// Changes one byte of the plan or the log, or cuts it off there.
test "damaged input gets a whole report or a refusal" (is_plan: Bool, position: u16, new_byte: u8?)
    with scenarios {
  var damaged = copy (if is_plan { example_plan } else { example_log })
  index = Int(position) % damaged.size
  if new_byte is some(byte) { damaged[index] = byte } else { damaged.truncate(index) }
  with_example(() => {
    write_file(if is_plan { "plan" } else { "log" }, damaged)
    result = run_command("plan log")
    if result.exit_code == 2 {
      expect result.stdout == "" and result.stderr != ""
    } else {
      verdicts: List<(u8, Str)> = [(0, "PASS"), (1, "FAIL"), (3, "RETEST")]
      expect verdicts.any(((code, word)) => {
        result.exit_code == code and result.stdout.ends_with("\nRun: {word}\n")
      })
    }
  })
}
