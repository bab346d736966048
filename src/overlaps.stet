// Refuses logs that may be from two different loggers. One logger's downloads share readings where
// they overlap. Another's readings would only cut those short, which can hide a failure.
//
// Two logs clash if they overlap for a probe and share none of its reading times. A log takes three
// forms on its way here, so that rule is stated for each, and proofs/overlaps.stet links them:
//
// - For texts, by `log_format.overlap` and `log_format.share_a_reading`. That's what main promises
//   of the user's files, in terms that don't rely on the code that reads them.
// - For parsed logs, by `logs_clash`. The texts are gone by now, so that's what `check` promises.
// - For schedules, by `Schedule.clashes_with`. Their times are sorted, so `find_clash` needn't
//   compare every reading with every other, and that's what it promises.
part proofs/overlaps

import json
import ./log_format
import ./logs { ParsedLog, any_is_from }
import ./plan { Invalid, Plan }
import ./pool { agree }
import ./timeline { Elapsed, Reading }

// Whether each has a reading of this probe that's earlier than the other's last, and they share
// none of its reading times.
spec fn logs_clash(one: ParsedLog, other: ParsedLog, name: Str) -> Bool {
  one.by_probe.get(name) is some(ours)
    and other.by_probe.get(name) is some(theirs)
    and (any our in ours {
      any their in theirs { our.at < their.at }
    })
    and (any our in ours {
      any their in theirs { their.at < our.at }
    })
    and every our in ours {
      every their in theirs { our.at != their.at }
    }
}

pub spec fn has_clash(logs: [ParsedLog], name: Str) -> Bool {
  any one in logs {
    any other in logs { logs_clash(one, other, name) }
  }
}

pub fn check(logs: [ParsedLog], name: Str) fails Invalid {
  claim succeeds != has_clash(logs, name)

  schedules = logs.filter_map(log => schedule_of(log, name))
  if find_clash(schedules) is some((earlier, later)) {
    prove any log in logs { is_schedule_of(earlier, log, name) }
    prove any log in logs { is_schedule_of(later, log, name) }
    prove every one in logs {
      every other in logs {
        if is_schedule_of(earlier, one, name) and is_schedule_of(later, other, name) {
          logs_clash(one, other, name)
        }
      }
    } by {
      schedules_clash_as_logs_do(one, other, name, earlier, later)
    }

    fail Invalid {
      message: "{earlier.file_name} and {later.file_name} overlap for the probe {json.quote(name)}, "
        + "but share none of its reading times, so one may be another cabinet's log",
    }
  }
}

// The times of one probe's readings in one log.
data Schedule { file_name: Str, times: List<Elapsed> } where times.size > 0, times.is_sorted()

fn schedule_of(log: ParsedLog, name: Str) -> Schedule? {
  claim if result is some(found) {
    is_schedule_of(found, log, name)
  } else {
    every reading: Reading { not log.has(name, reading) }
  }

  logged = try log.by_probe.get(name)
  if logged.is_empty() { return none }
  var times = logged.map(reading => reading.at)
  times.sort()
  Schedule { file_name: log.file_name, times }
}

fn Schedule.first(self) -> Elapsed { @times[0] }

fn Schedule.last(self) -> Elapsed { @times[@times.size - 1] }

fn Schedule.has(self, time: Elapsed) -> Bool {
  claim result == @times.has(time)

  @times.get(@times.partition_point(each => each < time)) == time
}

// Whether each has a reading that's earlier than the other's last, and they share no time.
spec fn Schedule.clashes_with(self, other: Schedule) -> Bool {
  @first() < other.last()
    and other.first() < @last()
    and every time in other.times { not @times.has(time) }
}

// Returns two schedules that clash, with the one that begins earlier first.
fn find_clash(schedules: [Schedule]) -> (Schedule, Schedule)? {
  claim (result is none) == every one in schedules {
    every other in schedules { not one.clashes_with(other) }
  }

  claim if result is some((one, other)) {
    schedules.has(one) and schedules.has(other) and one.clashes_with(other)
  }

  // There may be thousands of logs, so each is only compared with those that begin inside it. Two
  // that begin together share that time.
  sorted = schedules.sorted_by(schedule => schedule.first())
  for index, earlier in sorted {
    invariant every done in 0..index { sorted[done].clashes_with_none_after(sorted) }

    if earlier.find_later_clash(sorted) is some(later) { return (earlier, later) }
  }

  prove every one in sorted {
    every other in sorted { not one.clashes_with(other) }
  }

  none
}

spec fn Schedule.clashes_with_none_after(self, schedules: [Schedule]) -> Bool {
  every other in schedules { other.first() <= @first() or not @clashes_with(other) }
}

fn Schedule.find_later_clash(self, sorted: [Schedule]) -> Schedule? {
  proved require every later in 0..sorted.size {
    every earlier in 0..later { sorted[earlier].first() <= sorted[later].first() }
  }

  claim if result is some(other) {
    sorted.has(other) and @clashes_with(other)
  } else {
    @clashes_with_none_after(sorted)
  }

  from = sorted.partition_point(other => other.first() <= @first())
  to = sorted.partition_point(other => other.first() < @last())
  for index in from..to {
    if not sorted[index].times.any(time => @has(time)) { return sorted[index] }
  }

  none
}
