// Pools a probe's readings from all of the logs into one series.
import json
import ./logs { ParsedLog, any_has }
import ./plan { Invalid, Plan }
import ./temperature { short_text }
import ./timeline { Reading }

// Whether the logs give this probe one reading at each time.
pub spec fn agree(logs: [ParsedLog], name: Str) -> Bool {
  every first: Reading {
    every second: Reading {
      if any_has(logs, name, first) and any_has(logs, name, second) {
        first.at != second.at or first.shown == second.shown
      }
    }
  }
}

// Returns a probe's readings in order of time. Downloads often overlap, so a reading that's
// repeated exactly counts once.
pub fn readings(logs: [ParsedLog], plan: Plan, name: Str) -> List<Reading> fails Invalid {
  claim succeeds == ((any log in logs { log.by_probe.has(name) }) and agree(logs, name))

  claim if succeeds {
    every i in 1..result.size { result[i - 1].at < result[i].at }
  }

  claim if succeeds {
    every reading: Reading { result.has(reading) == any_has(logs, name, reading) }
  }

  if not logs.any(log => log.by_probe.has(name)) {
    fail Invalid { message: "no log has a column for the probe {json.quote(name)}" }
  }

  var ordered = List<Reading>()
  sorted = all_readings(logs, name)
  for index, reading in sorted {
    // What's kept is just the readings so far, with each time once.
    invariant every later in 0..ordered.size {
      every earlier in 0..later { ordered[earlier].at < ordered[later].at }
    }

    invariant every kept in ordered { sorted[..index].has(kept) }
    invariant every seen in sorted[..index] { ordered.has(seen) }

    if ordered.last() is some(last) and last.at == reading.at {
      if last.shown != reading.shown { fail conflict(plan, name, last, reading) }
    } else {
      ordered.push(reading)
    }
  }

  ordered
}

// Returns every log's readings of a probe, in order of time.
fn all_readings(logs: [ParsedLog], name: Str) -> List<Reading> {
  claim every reading: Reading { result.has(reading) == any_has(logs, name, reading) }
  claim every later in 0..result.size {
    every earlier in 0..later { result[earlier].at <= result[later].at }
  }

  var all = List<Reading>()
  for log in logs {
    if log.by_probe.get(name) is some(logged) { all.extend(logged) }
  }

  all.sort_by(reading => reading.at)
  all
}

fn conflict(plan: Plan, name: Str, first: Reading, second: Reading) -> Invalid {
  Invalid {
    message: "the probe {json.quote(name)} reads both {short_text(first.shown)} and "
      + "{short_text(second.shown)} at {plan.time_at(first.at)}",
  }
}
