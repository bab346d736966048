// fridge-bounds PLAN LOG...
import cli
import io
import system
import ./logs { Logs }
import ./plan { Plan }
import ./report
import ./run
import ./timeline { Evidence }
import ./verdict { Verdict }

// Bounds a refrigerator's mean kinetic temperature and its time too warm or cold, and says whether
// the run proves a pass. Exits with 0 for a pass, 1 for a failure, 3 for a retest, and 2 if the
// input can't be used.
data Options {
  plan: cli.File,  // JSON with the run's times, its limits and its probes
  logs: LogFiles,  // CSV with a column "time", and a column of °C for each probe
}

type LogFiles = List<cli.File> where it.size > 0

Options is cli.Cli { plan as "PLAN", logs as "LOG" }

const no_verdict_code: u8 = 2

table exit_code(verdict: Verdict) -> u8 {
  :passed => 0
  :failed => 1
  :retest => 3
}

type Failure { message: Text }

fn read_plan(file: cli.File) -> Plan {
  source = io.read(file.path()) catch e { fail Failure { message: e.unquoted() } }
  plan.parse(source) catch e { fail Failure { message: "{file.text()}: {e}" } }
}

// Returns the evidence for each of the plan's probes, in order.
fn read_evidence(run_plan: Plan, files: [cli.File]) -> List<Evidence> {
  var gathered = Logs.new()
  for file in files {
    text = io.read_text(file.path()) catch e { fail Failure { message: e.unquoted() } }
    gathered.add(run_plan, text) catch e { fail Failure { message: "{file.text()}: {e.message}" } }
  }

  run_plan.probes.map(
    probe => run_plan.evidence(probe, gathered.readings(run_plan, probe.name))
  ) catch e {
    fail Failure { message: e.message }
  }
}

fn judge_files(options: Options) -> Verdict {
  run_plan = read_plan(options.plan)
  outcome = run.judge(read_evidence(run_plan, options.logs), run_plan.criteria())
  io.write_stdout(report.write(run_plan, outcome)) catch e {
    fail Failure { message: "the report is incomplete: {e}" }
  }

  outcome.verdict
}

fn main() -> u8 {
  options = cli.read<Options>("fridge-bounds") catch e { return cli.report(e) }
  exit_code(judge_files(options)) catch failure {
    io.report(no_verdict_code, "fridge-bounds: {system.unquoted_line(failure.message)}")
  }
}
