// Temperatures, held exactly as whole millionths of a degree.

pub type Degrees = Decimal(6)

// Writes a number as a person would, such as 4.5 and not 4.500000.
pub fn short_text(degrees: Degrees) -> Text { degrees.text().without_trailing_zeros() }

// A temperature that a log or a plan may give. It reaches from below liquid nitrogen to far above
// any cabinet, and leaves out the -999 and 9999 that loggers write for a broken probe.
pub type Stated = Degrees where -200 <= it <= 1000

// A temperature that the cabinet may have had: a stated one, give or take a probe's errors.
pub type Celsius = Degrees where -250 <= it <= 1050

// All the temperatures from `low` to `high`, including both.
pub data Band { low: Celsius, high: Celsius } where low <= high

// Every temperature that can be stated.
pub const any_stated = Band { low: -200, high: 1000 }

// Every temperature that the cabinet may have had.
pub const any_celsius = Band { low: -250, high: 1050 }

pub fn Band.has(self, temperature: Degrees) -> Bool { @low <= temperature <= @high }

pub fn Band.contains(self, other: Band) -> Bool {
  claim result == (@has(other.low) and @has(other.high))

  @low <= other.low and other.high <= @high
}

pub fn Band.overlaps(self, other: Band) -> Bool {
  claim result == (@has(other.low) or other.has(@low))

  @low <= other.high and other.low <= @high
}

pub spec fn Band.nearest(self, temperature: Celsius) -> Celsius {
  min(max(temperature, @low), @high)
}
