// How fast a probe's temperature can change.
import ./temperature { Degrees }

pub type Rate = Degrees where 0 < it <= 100

// Both are in degrees a minute.
pub data ChangeLimit { rise: Rate, fall: Rate }

pub type Step = Degrees where 0 < it <= 1.666667

pub fn ChangeLimit.rise_per_second(self) -> Step { @rise.div(60, :ceiling) }

pub fn ChangeLimit.fall_per_second(self) -> Step { @fall.div(60, :ceiling) }
