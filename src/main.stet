// fridge-bounds PLAN LOG...
must not panic
must terminate
must be proved

import cli
import io
import system
import ./log_format
import ./logs { ParsedLog }
import ./overlaps
import ./plan { Plan, PlannedProbe }
import ./pool
import ./report
import ./run
import ./screening
import ./timeline { Evidence, Reading }
import ./verdict { Verdict }

// Bounds a refrigerator's mean kinetic temperature and its time too warm or cold, and says whether
// the run proves a pass. Exits with 0 for a pass, 1 for a failure, 3 for a retest, and 2 if the
// input can't be used.
data Options {
  plan: cli.File,  // JSON with the run's times, its limits and its probes
  logs: LogFiles,  // CSV with a column "time", and a column of °C for each probe
}

type LogFiles = List<cli.File> where it.size > 0

Options is cli.Cli { plan as "PLAN", logs as "LOG" }

const no_verdict_code: u8 = 2

table exit_code(verdict: Verdict) -> u8 {
  :passed => 0
  :failed => 1
  :retest => 3
}

type Failure { message: Text }

fn read_plan(file: cli.File) -> Plan {
  source = io.read(file.path()) catch e { fail Failure { message: e.unquoted() } }
  plan.parse(source) catch e { fail Failure { message: "{file.text()}: {e}" } }
}

// Whether some log that has been read has this reading for the probe with this name.
spec fn is_logged(run_plan: Plan, name: Str, reading: Reading) -> Bool {
  any io.read_text(_, _) returned text { log_format.gives(text, run_plan, name, reading) }
}

spec fn is_read_and_understood(run_plan: Plan, file: cli.File) -> Bool {
  any io.read_text(path, _) returned text {
    path == file.path() and log_format.is_understood(text, run_plan)
  }
}

// Whether any two logs that have been read, and that overlap for a probe, share a reading of it.
spec fn do_overlaps_share_readings(run_plan: Plan) -> Bool {
  every io.read_text(_, _) returned first {
    every io.read_text(_, _) returned second {
      every probe in run_plan.probes {
        if log_format.overlap(first, second, run_plan, probe.name) {
          log_format.share_a_reading(first, second, run_plan, probe.name)
        }
      }
    }
  }
}

// Whether each reading, as it was logged, is within its own probe's readable range, if it has one.
spec fn are_readings_readable(run_plan: Plan) -> Bool {
  every probe in run_plan.probes {
    every reading: Reading {
      if is_logged(run_plan, probe.name, reading) { probe.can_read(reading.shown) }
    }
  }
}

// Whether each of the plan's probes, in order, has its own settings and just its own readings.
spec fn is_evidence_for(run_plan: Plan, probes: [Evidence]) -> Bool {
  probes.size == run_plan.probes.size and every index, evidence in probes {
    planned = run_plan.probes[index]
    run_plan.is_setup_of(planned, evidence) and every reading: Reading {
      evidence.readings.has(reading) == is_logged(run_plan, planned.name, reading)
    }
  }
}

fn evidence_of(run_plan: Plan, probe: PlannedProbe, gathered: [ParsedLog]) -> Evidence {
  readings = pool.readings(gathered, run_plan, probe.name)
  overlaps.check(gathered, probe.name)
  screening.check(run_plan, probe, readings)
  run_plan.evidence(probe, readings)
}

fn read_evidence(run_plan: Plan, files: [cli.File]) -> List<Evidence> {
  claim before io.read_text(path, _) {
    any file in files { path == file.path() }
  }

  claim if succeeds {
    every file in files { is_read_and_understood(run_plan, file) }
  }

  claim if succeeds { is_evidence_for(run_plan, result) }
  claim if succeeds { do_overlaps_share_readings(run_plan) }
  claim if succeeds { are_readings_readable(run_plan) }

  var gathered = List<ParsedLog>()
  for file in files {
    invariant every io.read_text(_, _) returned text { logs.any_is_from(gathered, text, run_plan) }
    invariant every name: Text {
      every reading: Reading {
        logs.any_has(gathered, name, reading) == is_logged(run_plan, name, reading)
      }
    }

    text = io.read_text(file.path()) catch e { fail Failure { message: e.unquoted() } }
    log = logs.parse(run_plan, file.text(), text) catch e {
      fail Failure { message: "{file.text()}: {e.message}" }
    }

    gathered.push(log)
  }

  var evidence = List<Evidence>()
  for probe in run_plan.probes {
    found = evidence_of(run_plan, probe, gathered) catch e { fail Failure { message: e.message } }
    evidence.push(found)
  }

  proof overlaps.texts_share_readings(gathered, run_plan)
  evidence
}

fn judge_files(options: Options) -> Verdict {
  claim before read_plan(file) { file == options.plan }
  claim before read_evidence(_, files) { files == options.logs }

  // The verdict, and the one report that's printed, come from judging each probe's own evidence.
  claim if succeeds {
    any read_plan(_) returned run_plan {
      any run.judge(probes, criteria) returned outcome {
        is_evidence_for(run_plan, probes)
          and (every file in options.logs { is_read_and_understood(run_plan, file) })
          and do_overlaps_share_readings(run_plan)
          and are_readings_readable(run_plan)
          and criteria == run_plan.criteria()
          and result == outcome.verdict
          and io.printed() == report.write(run_plan, outcome)
      }
    }
  }

  run_plan = read_plan(options.plan)
  outcome = run.judge(read_evidence(run_plan, options.logs), run_plan.criteria())
  io.write_stdout(report.write(run_plan, outcome)) catch e {
    fail Failure { message: "the report is incomplete: {e}" }
  }

  outcome.verdict
}

fn main() -> u8 {
  // Apart from `--help` and a wrong command line, the exit code is the verdict, or 2 for none.
  claim cli.read failed _ or judge_files called
  claim if judge_files failed _ { result == 2 }
  claim every judge_files(_) returned verdict {
    (result == 0) == (verdict == :passed)
      and (result == 1) == (verdict == :failed)
      and (result == 3) == (verdict == :retest)
  }

  options = cli.read<Options>("fridge-bounds") catch e { return cli.report(e) }
  exit_code(judge_files(options)) catch failure {
    io.report(no_verdict_code, "fridge-bounds: {system.unquoted_line(failure.message)}")
  }
}
