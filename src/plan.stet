// Reads the engineers' plan: when the run was, what passes, and what each probe can tell. It hands
// those settings to the code that judges by them, as Criteria and as each probe's Evidence.
import json { Json }
import time
import ./change { ChangeLimit }
import ./gaps { Allowance, missing_seconds }
import ./mkt
import ./probe { Correction, Probe, Rounding, Tolerance }
import ./temperature { Band, Degrees, Stated }
import ./timeline { Elapsed, Evidence, Length, Reading, Seconds }
import ./verdict { Assessment, Criteria }

// The name of a log's column of timestamps.
pub const time_column = "time"

// A probe with a limit on change is bounded second by second, for 100 days at most.
const max_limited_run_seconds = 100 * 24 * 60 * 60

// A time with an offset from UTC, to the second.
pub type Instant = time.Timestamp where it.to_parts().1 == 0, "must be a whole second"

pub data Plan {
  start: Instant,
  end: Instant,
  mkt_constant_kelvin: mkt.Constant,
  mkt_celsius: Limits,
  storage_celsius: Limits,
  max_warm_seconds: Seconds,
  max_cold_seconds: Seconds,
  missing: Missing,
  probes: Probes,
}
  where start < end, "the run must end after it starts",
    end.to_parts().0 - start.to_parts().0 <= max_limited_run_seconds
      or probes.all(probe => probe.max_celsius_per_minute is none),
    "a run may last 100 days at most if a probe has max_celsius_per_minute"

pub data Limits { low: Stated, high: Stated } where low <= high, "low must not be above high"

pub fn Limits.band(self) -> Band { Band { low: @low, high: @high } }

pub data Missing { celsius: Limits, max_seconds: Seconds? = none, max_gap_seconds: Seconds? = none }

pub data PlannedProbe {
  name: ProbeName,
  accuracy_celsius: Tolerance,
  resolution_celsius: Tolerance,
  rounding: Rounding,
  interval_seconds: Interval,
  max_celsius_per_minute: ChangeLimit? = none,
  correction_celsius: Correction? = none,
  readable_celsius: Limits? = none,
}

pub fn PlannedProbe.correction(self) -> Correction { @correction_celsius else 0 }

pub fn PlannedProbe.probe(self) -> Probe {
  Probe {
    accuracy: @accuracy_celsius,
    resolution: @resolution_celsius,
    rounding: @rounding,
    correction: @correction(),
  }
}

pub spec fn PlannedProbe.can_read(self, shown: Degrees) -> Bool {
  if @readable_celsius is some(range) { range.low <= shown <= range.high } else { true }
}

// The limit keeps out an interval in milliseconds, with which an old reading could cover a run.
pub type Interval = Int where 1 <= it <= 7200

pub type ProbeName = Text
  where not it.is_blank(), "can't be blank",
    it == it.trim(), "can't begin or end with white space, since a log's heading would lose it",
    it != time_column, "can't be the name of the time column"

pub type Probes = List<PlannedProbe>
  where it.size > 0, "needs at least one probe",
    has_distinct_names(it), "has two probes with one name"

Plan is Json

// Why the logs can't be judged by this plan.
pub data Invalid { message: Text }

fn has_distinct_names(probes: [PlannedProbe]) -> Bool {
  Set.of(probes.map(probe => probe.name)).size == probes.size
}

// A misspelled name is refused, since skipping it could drop a limit.
pub fn parse(source: [u8]) -> Plan {
  json.decode_strict<Plan>(source) catch e {
    if e.cause == :invalid and whole_rule(e.path.split('.').list()) is some(reason) {
      fail json.Error { ..e, reason }
    }

    fail e
  }
}

// These fields give their whole rule for any value that's refused. A message on the type wouldn't
// reach 83.14462618 or 1.2e6, which are refused for their digits first.
table whole_rule(path: [Str]) -> LogLine? {
  ["mkt_constant_kelvin"]     =>
    "must be 1000 to 50000 (83.144 kJ/mol is 10000), and must have at most 6 digits after the point"
  [_, .., "interval_seconds"] => "must be 1 to 7200, in whole seconds with no point or exponent"
  else                        => none
}

pub fn Plan.elapsed(self, instant: Instant) -> Elapsed {
  instant.to_parts().0 - @start.to_parts().0
}

pub fn Plan.time_at(self, elapsed: Elapsed) -> time.Timestamp {
  time.Timestamp.of(@start.moment() + Duration.from_seconds(elapsed))
}

pub fn Plan.run_length(self) -> Length { @elapsed(@end) }

pub fn Plan.readable_range(self, probe_name: Str) -> Limits? {
  probe = try @probes.first_where(each => each.name == probe_name)
  probe.readable_celsius
}

pub fn Plan.criteria(self) -> Criteria {
  Criteria {
    constant: @mkt_constant_kelvin,
    mkt: @mkt_celsius.band(),
    storage: @storage_celsius.band(),
    max_warm_seconds: @max_warm_seconds,
    max_cold_seconds: @max_cold_seconds,
    allowance: Allowance {
      max_seconds: @missing.max_seconds else (@run_length() / 10),
      max_gap_seconds: @missing.max_gap_seconds,
    },
  }
}

// Whether the evidence has this run's length and limits, and this probe's own settings.
pub spec fn Plan.is_setup_of(self, planned: PlannedProbe, evidence: Evidence) -> Bool {
  evidence.run_length == @end.to_parts().0 - @start.to_parts().0
    and evidence.probe.accuracy == planned.accuracy_celsius
    and evidence.probe.resolution == planned.resolution_celsius
    and evidence.probe.rounding == planned.rounding
    and evidence.probe.correction == (planned.correction_celsius else 0)
    and evidence.interval == planned.interval_seconds
    and evidence.change_limit == planned.max_celsius_per_minute
    and @missing.celsius.are(evidence.missing_limits)
}

spec fn Limits.are(self, band: Band) -> Bool { band.low == @low and band.high == @high }

// The readings have been through `pool.readings` and `screening.check`.
pub fn Plan.evidence(self, planned: PlannedProbe, take readings: List<Reading>) -> Evidence {
  proved require every i in 1..readings.size { readings[i - 1].at < readings[i].at }
  proved require every reading in readings { planned.probe().can_correct(reading.shown) }
  claim @is_setup_of(planned, result) and result.readings == readings

  Evidence {
    run_length: @run_length(),
    probe: planned.probe(),
    interval: planned.interval_seconds,
    missing_limits: @missing.celsius.band(),
    readings,
    change_limit: planned.max_celsius_per_minute,
  }
}

// A probe never passes with more than a tenth of its run missing, unless the plan gives a number
// that allows it.
pub proof fn no_probe_passes_on_too_little(
  plan: Plan,
  planned: PlannedProbe,
  evidence: Evidence,
  found: Assessment,
) {
  require plan.is_setup_of(planned, evidence), found.follows_from(evidence, plan.criteria())

  claim if found.verdict(plan.criteria()) == :passed {
    if plan.missing.max_seconds is some(limit) {
      missing_seconds(evidence) <= limit
    } else {
      10 * missing_seconds(evidence) <= evidence.run_length
    }
  }
}

// Whatever the plan says, a second is missing unless there's a reading in the two hours up to it.
pub proof fn no_stale_reading_stands(
  plan: Plan,
  planned: PlannedProbe,
  evidence: Evidence,
  second: Int,
) {
  require plan.is_setup_of(planned, evidence)

  claim evidence.is_missing(second)
    or any reading in evidence.readings { second - 2 * 60 * 60 < reading.at <= second }
}
