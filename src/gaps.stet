// Decides whether a log is complete enough for its bounds to count as a pass.
import ./temperature { Band }
import ./timeline { Seconds, Timeline }

// How much may be missing. An amount that's none has no limit.
pub data Allowance { max_seconds: Seconds? = none, max_gap_seconds: Seconds? = none }

pub data Gaps {
  seconds: Seconds,
  longest: Seconds,
  is_whole_run: Bool,
  // A reading proves that the cabinet left the limits that the gaps are assumed to stay within.
  are_limits_contradicted: Bool,
}

pub type Doubt = no_readings | too_much_missing | gap_too_long | limits_contradicted

pub fn measure(timeline: Timeline, missing_limits: Band) -> Gaps {
  missing = timeline.spans.filter(span => span.is_missing).map(span => span.seconds())
  seconds = missing.sum()
  Gaps {
    seconds,
    longest: missing.max() else 0,
    is_whole_run: seconds == timeline.length,
    are_limits_contradicted: seconds > 0
      and timeline.spans.any(span => not span.band.overlaps(missing_limits)),
  }
}

pub fn Gaps.doubts(self, allowance: Allowance) -> List<Doubt> {
  Doubt.all.filter(doubt => match doubt {
    :no_readings => @is_whole_run
    :too_much_missing => allowance.max_seconds is some(limit) and @seconds > limit
    :gap_too_long => allowance.max_gap_seconds is some(limit) and @longest > limit
    :limits_contradicted => @are_limits_contradicted
  })
}
