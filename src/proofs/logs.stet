// What the reader knows of a log's columns, and how logs that agree come to share readings.
part of logs

spec fn are_names_of(names: [Text], header: [List<u8>]) -> Bool {
  names.size == header.size and every column, name in names { name.bytes == header[column].trim() }
}

spec fn is_only_time_column(names: [Text], time_index: Int) -> Bool {
  0 <= time_index < names.size
    and every column, name in names { (name == time_column) == (column == time_index) }
}

spec fn ParsedLog.has_columns(self, plan: Plan, names: [Text]) -> Bool {
  every name in names {
    name == time_column or (@by_probe.has(name) and plan.probes.any(probe => probe.name == name))
  }
}

spec fn ParsedLog.has_schedule(self, name: Str, schedule: Schedule) -> Bool {
  @by_probe.get(name) is some(logged)
    and (every reading in logged { schedule.times.has(reading.at) })
    and every time in schedule.times {
      any reading in logged { reading.at == time }
    }
}

proof fn schedules_clash_as_logs_do(
  one: ParsedLog,
  other: ParsedLog,
  name: Str,
  ours: Schedule,
  theirs: Schedule,
) {
  require one.has_schedule(name, ours), other.has_schedule(name, theirs)

  claim one.clashes_with(other, name) == ours.clashes_with(theirs)
}

pub spec fn any_is_from(logs: [ParsedLog], text: Str, plan: Plan) -> Bool {
  any log in logs { log.is_from(text, plan) }
}

pub proof fn overlaps_share_readings(logs: [ParsedLog], plan: Plan) {
  require every probe in plan.probes { agree(logs, probe.name) }

  claim every first: Text {
    every second: Text {
      every probe in plan.probes {
        if any_is_from(logs, first, plan)
            and any_is_from(logs, second, plan)
            and log_format.overlap(first, second, plan, probe.name) {
          log_format.share_a_reading(first, second, plan, probe.name)
        }
      }
    }
  } by {
    prove every one in logs {
      every other in logs {
        if one.is_from(first, plan)
            and other.is_from(second, plan)
            and log_format.overlap(first, second, plan, probe.name) {
          log_format.share_a_reading(first, second, plan, probe.name)
        }
      }
    } by {
      two_share_a_reading(one, other, first, second, plan, probe.name)
    }
  }
}

proof fn two_share_a_reading(
  one: ParsedLog,
  other: ParsedLog,
  first: Str,
  second: Str,
  plan: Plan,
  name: Str,
) {
  require one.is_from(first, plan), other.is_from(second, plan), not one.clashes_with(other, name)
  require every our: Reading {
    every their: Reading {
      if one.has(name, our) and other.has(name, their) and our.at == their.at { our == their }
    }
  }

  claim if log_format.overlap(first, second, plan, name) {
    log_format.share_a_reading(first, second, plan, name)
  }
}
