// Decides whether a log is complete enough for its bounds to count as a pass.
part proofs/gaps

import ./change { Course }
import ./envelope { contradicts_change_limit, has_course, has_gaps_out_of_reach }
import ./temperature { Celsius, any_stated }
import ./timeline {
  Evidence, Reading, Seconds, Span, Timeline, end_of, one_reading_stands, readings_are_in_order,
  span_is_uniform,
}

// How much may be missing. Without `max_gap_seconds`, one gap may take all of that.
pub data Allowance { max_seconds: Seconds, max_gap_seconds: Seconds? = none }

pub data Gaps {
  seconds: Seconds,
  longest: Seconds,
  is_whole_run: Bool,
  // The readings prove that the cabinet left the limits that the gaps are assumed to stay within.
  are_missing_limits_contradicted: Bool,
}

pub type Doubt = no_readings | too_much_missing | gap_too_long | missing_limits_contradicted

// These definitions go second by second over the readings, and know nothing of spans.
pub spec fn missing_seconds(evidence: Evidence) -> Int {
  range_list(0, evidence.run_length).count(second => evidence.is_missing(second))
}

// Whether the run has this many missing seconds in a row.
pub spec fn has_gap(evidence: Evidence, seconds: Int) -> Bool {
  any from in 0..=evidence.run_length { is_gap(evidence, from, from + seconds) }
}

pub spec fn is_gap(evidence: Evidence, from: Int, to: Int) -> Bool {
  0 <= from <= to <= evidence.run_length
    and every second in from..to { evidence.is_missing(second) }
}

// Whether some reading that stands during the run, or is next to one of its gaps, is surely outside
// the limits for missing ones.
pub spec fn leaves_missing_limits(evidence: Evidence) -> Bool {
  any second in 0..evidence.run_length { is_surely_outside(evidence, second) }
}

pub spec fn is_surely_outside(evidence: Evidence, second: Int) -> Bool {
  any index, reading in evidence.readings {
    (evidence.stands(index, second) or borders_gap(evidence, index, second))
      and not evidence.probe.band(reading.shown).overlaps(evidence.missing_limits)
  }
}

// Whether the second is missing, and this is the last reading before it or the first after it.
pub spec fn borders_gap(evidence: Evidence, index: Int, second: Int) -> Bool {
  evidence.is_missing(second)
    and 0 <= index < evidence.readings.size
    and (index == 0 or evidence.readings[index - 1].at < second)
    and (index + 1 == evidence.readings.size or second < evidence.readings[index + 1].at)
}

pub spec fn contradicts_missing_limits(evidence: Evidence) -> Bool {
  (has_gap(evidence, 1) and leaves_missing_limits(evidence)) or has_gaps_out_of_reach(evidence)
}

// A limit on change isn't used if the readings contradict it, or cover none of the run.
pub spec fn without_unused_change_limit(evidence: Evidence) -> Evidence {
  is_unused = contradicts_change_limit(evidence) or is_gap(evidence, 0, evidence.run_length)
  if is_unused { evidence.without_change_limit() } else { evidence }
}

// The evidence that a probe is judged on. It has the plan's limits for missing readings, unless the
// readings contradict those or cover none of the run.
pub spec fn trusted(evidence: Evidence) -> Evidence {
  is_unfounded = is_gap(evidence, 0, evidence.run_length) or contradicts_missing_limits(evidence)
  usable = without_unused_change_limit(evidence)
  if is_unfounded { usable.assuming(any_stated) } else { usable }
}

pub spec fn Gaps.describe(self, evidence: Evidence) -> Bool {
  @seconds == missing_seconds(evidence)
    and has_gap(evidence, @longest)
    and not has_gap(evidence, @longest + 1)
    and @is_whole_run == is_gap(evidence, 0, evidence.run_length)
    and @are_missing_limits_contradicted == contradicts_missing_limits(evidence)
}

pub fn measure(timeline: Timeline, evidence: Evidence, is_too_fast: Bool) -> Gaps {
  proved require timeline.is_of(evidence), is_too_fast == contradicts_change_limit(evidence)
  claim never panics
  claim terminates
  claim result.describe(evidence)

  proof spans_count_missing(timeline, evidence, timeline.spans.size)
  seconds = timeline.spans.sum(span => if span.is_missing { span.seconds() } else { 0 })
  missing = timeline.spans.filter(span => span.is_missing).map(span => span.seconds())
  longest = missing.max() else 0
  proof longest_span_is_longest_gap(timeline, evidence, longest)
  proof count_tells_gaps(evidence)
  proof spans_leave_missing_limits(timeline, evidence)
  proof only_gaps_are_out_of_reach(evidence)
  Gaps {
    seconds,
    longest,
    is_whole_run: seconds == timeline.length,
    are_missing_limits_contradicted: seconds > 0
      and (timeline.spans.any(span => not span.band.overlaps(evidence.missing_limits))
        or has_outlier_beyond_edge(timeline, evidence)
        or envelope.are_gaps_out_of_reach(timeline, evidence, is_too_fast)),
  }
}

// A reading next to a gap has a span of its own, unless the gap reaches the run's start or end.
fn has_outlier_beyond_edge(timeline: Timeline, evidence: Evidence) -> Bool {
  proved require timeline.is_of(evidence)
  claim result == leaves_missing_limits_beyond_edge(evidence)

  proof readings_are_in_order(evidence)
  starts_in_gap = timeline.spans[0].is_missing
  ends_in_gap = timeline.spans[timeline.spans.size - 1].is_missing
  readings = evidence.readings
  before = readings.partition_point(reading => reading.at < 0) - 1
  after = readings.partition_point(reading => reading.at < timeline.length)
  (starts_in_gap and before >= 0 and is_outlier(evidence, readings[before]))
    or (ends_in_gap and after < readings.size and is_outlier(evidence, readings[after]))
}

fn is_outlier(evidence: Evidence, reading: Reading) -> Bool {
  not evidence.probe.band(reading.shown).overlaps(evidence.missing_limits)
}

// Whether the evidence gives this reason for a retest.
pub spec fn Doubt.applies(self, evidence: Evidence, allowance: Allowance) -> Bool {
  match self {
    :no_readings => is_gap(evidence, 0, evidence.run_length)
    :too_much_missing => missing_seconds(evidence) > allowance.max_seconds
    :gap_too_long => allowance.max_gap_seconds is some(limit) and has_gap(evidence, limit + 1)
    :missing_limits_contradicted => contradicts_missing_limits(evidence)
  }
}

pub fn Gaps.doubts(self, allowance: Allowance) -> List<Doubt> {
  Doubt.all.filter(doubt => match doubt {
    :no_readings => @is_whole_run
    :too_much_missing => @seconds > allowance.max_seconds
    :gap_too_long => allowance.max_gap_seconds is some(limit) and @longest > limit
    :missing_limits_contradicted => @are_missing_limits_contradicted
  })
}
