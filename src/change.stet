// How fast a probe's temperature can change.
import ./temperature { Celsius, Degrees }

pub type Rate = Degrees where 0 < it <= 100

// Both are in degrees a minute.
pub data ChangeLimit { rise: Rate, fall: Rate }

pub type Step = Degrees where 0 < it <= 1.666667

pub fn ChangeLimit.rise_per_second(self) -> Step { per_second(@rise) }

pub fn ChangeLimit.fall_per_second(self) -> Step { per_second(@fall) }

fn per_second(rate: Rate) -> Step {
  // It's a sixtieth, rounded up.
  claim 60 * (result.units - 1) < rate.units <= 60 * result.units

  rate.div(60, :ceiling)
}

// A history that may reach outside the run. It has a temperature for each second from `from` on.
pub spec data Course { from: Int, temperatures: List<Celsius> }

// Beyond its ends a course stays as it is, which breaks no limit.
pub spec fn Course.at(self, second: Int) -> Celsius {
  if @temperatures.is_empty() { return 0 }
  @temperatures[min(max(second - @from, 0), @temperatures.size - 1)]
}

// The temperatures of a run that lasts this many seconds.
pub spec fn Course.during(self, length: Int) -> [Celsius] {
  range_list(0, length).map(second => @at(second))
}

pub spec fn Course.keeps_to(self, limit: ChangeLimit) -> Bool {
  every index in 1..@temperatures.size {
    limit.permits(@temperatures[index - 1], @temperatures[index], 1)
  }
}

pub spec fn ChangeLimit.permits(self, earlier: Celsius, later: Celsius, seconds: Int) -> Bool {
  -@most_fall(seconds) <= later.units - earlier.units <= @most_rise(seconds)
}

// These two are in millionths of a degree.
pub spec fn ChangeLimit.most_rise(self, seconds: Int) -> Int { @rise_per_second().units * seconds }

pub spec fn ChangeLimit.most_fall(self, seconds: Int) -> Int { @fall_per_second().units * seconds }

pub proof fn steps_add_up(course: Course, limit: ChangeLimit, from: Int, to: Int) {
  require course.keeps_to(limit), from <= to
  decreases to - from

  claim limit.permits(course.at(from), course.at(to), to - from)

  if from < to { steps_add_up(course, limit, from, to - 1) }
}
