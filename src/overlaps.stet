// Finds logs that may be from two different loggers. One logger's downloads share readings where
// they overlap. Another's readings would only cut those short, which can hide a failure.
import ./timeline { Elapsed }

// The times of one probe's readings in one log.
pub data Schedule { file_name: Str, times: List<Elapsed> } where times.size > 0, times.is_sorted()

fn Schedule.first(self) -> Elapsed { @times[0] }

fn Schedule.last(self) -> Elapsed { @times[@times.size - 1] }

fn Schedule.has(self, time: Elapsed) -> Bool {
  claim result == @times.has(time)

  @times.get(@times.partition_point(each => each < time)) == time
}

// Whether each has a reading that's earlier than the other's last, and they share no time.
pub spec fn Schedule.clashes_with(self, other: Schedule) -> Bool {
  @first() < other.last()
    and other.first() < @last()
    and every time in other.times { not @times.has(time) }
}

// Returns two schedules that clash, with the one that begins earlier first.
pub fn find_clash(schedules: [Schedule]) -> (Schedule, Schedule)? {
  claim (result is none) == every one in schedules {
    every other in schedules { not one.clashes_with(other) }
  }

  claim if result is some((one, other)) {
    schedules.has(one) and schedules.has(other) and one.clashes_with(other)
  }

  // There may be thousands of logs, so each is only compared with those that begin inside it. Two
  // that begin together share that time.
  sorted = schedules.sorted_by(schedule => schedule.first())
  for index, earlier in sorted {
    invariant every done in 0..index { sorted[done].clashes_with_none_after(sorted) }

    if earlier.find_later_clash(sorted) is some(later) { return (earlier, later) }
  }

  prove every one in sorted {
    every other in sorted { not one.clashes_with(other) }
  }

  none
}

spec fn Schedule.clashes_with_none_after(self, schedules: [Schedule]) -> Bool {
  every other in schedules { other.first() <= @first() or not @clashes_with(other) }
}

fn Schedule.find_later_clash(self, sorted: [Schedule]) -> Schedule? {
  proved require every later in 0..sorted.size {
    every earlier in 0..later { sorted[earlier].first() <= sorted[later].first() }
  }

  claim if result is some(other) {
    sorted.has(other) and @clashes_with(other)
  } else {
    @clashes_with_none_after(sorted)
  }

  from = sorted.partition_point(other => other.first() <= @first())
  to = sorted.partition_point(other => other.first() < @last())
  for index in from..to {
    if not sorted[index].times.any(time => @has(time)) { return sorted[index] }
  }

  none
}
