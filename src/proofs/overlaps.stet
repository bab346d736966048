// Why the rule on overlaps says the same of schedules, of parsed logs and of their texts.
part of overlaps

spec fn is_schedule_of(schedule: Schedule, log: ParsedLog, name: Str) -> Bool {
  log.by_probe.get(name) is some(logged)
    and (every reading in logged { schedule.times.has(reading.at) })
    and every time in schedule.times {
      any reading in logged { reading.at == time }
    }
}

proof fn schedules_clash_as_logs_do(
  one: ParsedLog,
  other: ParsedLog,
  name: Str,
  ours: Schedule,
  theirs: Schedule,
) {
  require is_schedule_of(ours, one, name), is_schedule_of(theirs, other, name)

  claim logs_clash(one, other, name) == ours.clashes_with(theirs)
}

pub proof fn texts_share_readings(logs: [ParsedLog], plan: Plan) {
  require every probe in plan.probes { agree(logs, probe.name) and not has_clash(logs, probe.name) }

  claim every first: Text {
    every second: Text {
      every probe in plan.probes {
        if any_is_from(logs, first, plan)
            and any_is_from(logs, second, plan)
            and log_format.overlap(first, second, plan, probe.name) {
          log_format.share_a_reading(first, second, plan, probe.name)
        }
      }
    }
  } by {
    prove every one in logs {
      every other in logs {
        if one.is_from(first, plan)
            and other.is_from(second, plan)
            and log_format.overlap(first, second, plan, probe.name) {
          log_format.share_a_reading(first, second, plan, probe.name)
        }
      }
    } by {
      two_share_a_reading(one, other, first, second, plan, probe.name)
    }
  }
}

proof fn two_share_a_reading(
  one: ParsedLog,
  other: ParsedLog,
  first: Str,
  second: Str,
  plan: Plan,
  name: Str,
) {
  require one.is_from(first, plan), other.is_from(second, plan), not logs_clash(one, other, name)
  require every our: Reading {
    every their: Reading {
      if one.has(name, our) and other.has(name, their) and our.at == their.at { our == their }
    }
  }

  claim if log_format.overlap(first, second, plan, name) {
    log_format.share_a_reading(first, second, plan, name)
  }
}
