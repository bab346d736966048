// Decides what one probe's evidence proves, and what that means for the run.
//
// The plan makes two assumptions that a probe's readings can contradict. The missing limits are
// `missing.celsius`, the range that gaps stay in. The change limit is `max_celsius_per_minute`.
import ./change { Course }
import ./envelope { contradicts_change_limit, has_gaps_out_of_reach }
import ./excursions { Excursions, SecondsRange, cold_seconds, warm_seconds }
import ./gaps { Allowance, Doubt, Gaps, has_gap, leaves_missing_limits, missing_seconds, trusted }
import ./mkt
import ./temperature { Band, Celsius }
import ./timeline { Elapsed, Evidence, Seconds, Timeline, spans_hold_every_history }

pub type Verdict = passed | retest | failed

pub data Criteria {
  constant: mkt.Constant,
  mkt: Band,
  storage: Band,
  max_warm_seconds: Seconds,
  max_cold_seconds: Seconds,
  allowance: Allowance,
}

// Whether a cabinet would pass, if its history were known exactly.
pub spec fn Criteria.accept(self, history: [Celsius], weight: fn(Celsius) -> Int) -> Bool {
  mkt.mkt_is_in(history, weight, @mkt)
    and warm_seconds(history, @storage) <= @max_warm_seconds
    and cold_seconds(history, @storage) <= @max_cold_seconds
}

pub data Assessment {
  mkt: Band,
  excursions: Excursions,
  gaps: Gaps,
  too_fast_at: Elapsed?,  // When the readings first contradict the probe's limit on change.
}

pub fn assess(evidence: Evidence, criteria: Criteria) -> Assessment {
  claim never panics
  claim terminates
  claim result.excursions.inside + result.excursions.outside + result.excursions.uncertain
    == evidence.run_length
  claim result.follows_from(evidence, criteria)

  var timeline = Timeline.of(evidence)
  too_fast_at = envelope.first_too_fast(evidence)
  is_too_fast = too_fast_at is not none
  measured = gaps.measure(timeline, evidence, is_too_fast)

  // Without missing limits that can be trusted, the gaps may have had any temperature.
  if measured.is_whole_run or measured.are_missing_limits_contradicted { timeline.widen_gaps() }

  // The change limit is used unless the readings contradict it, or cover none of the run.
  if evidence.change_limit is some(limit) and not is_too_fast and not measured.is_whole_run {
    proof gaps.trusted_change_limit_has_course(evidence)
    timeline = envelope.narrowed(timeline, evidence, limit)
  }

  Assessment {
    mkt: mkt.bounds(timeline, criteria.constant),
    excursions: excursions.tally(timeline, criteria.storage),
    gaps: measured,
    too_fast_at,
  }
}

pub fn Assessment.mkt_verdict(self, criteria: Criteria) -> Verdict {
  if criteria.mkt.contains(@mkt) {
    :passed
  } else if criteria.mkt.overlaps(@mkt) {
    :retest
  } else {
    :failed
  }
}

pub fn Assessment.warm_verdict(self, criteria: Criteria) -> Verdict {
  judge_seconds(@excursions.warm, criteria.max_warm_seconds)
}

pub fn Assessment.cold_verdict(self, criteria: Criteria) -> Verdict {
  judge_seconds(@excursions.cold, criteria.max_cold_seconds)
}

fn judge_seconds(seconds: SecondsRange, limit: Seconds) -> Verdict {
  if seconds.most <= limit { :passed } else if seconds.least <= limit { :retest } else { :failed }
}

// Too little evidence is the logger's fault and not the cabinet's, so it never fails a probe.
pub fn Assessment.gaps_verdict(self, criteria: Criteria) -> Verdict {
  if @gaps.doubts(criteria.allowance).is_empty() { :passed } else { :retest }
}

// Readings that change too fast show that the plan or the probe is wrong, and not the cabinet.
pub fn Assessment.change_verdict(self) -> Verdict {
  if @too_fast_at is none { :passed } else { :retest }
}

pub fn Assessment.verdict(self, criteria: Criteria) -> Verdict {
  worst([
    @mkt_verdict(criteria),
    @warm_verdict(criteria),
    @cold_verdict(criteria),
    @gaps_verdict(criteria),
    @change_verdict(),
  ])
}

// Combines a probe's checks, or a run's probes.
pub fn worst(verdicts: [Verdict]) -> Verdict {
  claim (result == :passed) == every verdict in verdicts { verdict == :passed }
  claim (result == :failed) == verdicts.has(:failed)

  if verdicts.has(:failed) { :failed } else if verdicts.has(:retest) { :retest } else { :passed }
}

// What `assess` establishes, and the lemma below starts from.
pub spec fn Assessment.follows_from(self, evidence: Evidence, criteria: Criteria) -> Bool {
  @gaps.describe(evidence)
    and (@too_fast_at is not none) == contradicts_change_limit(evidence)
    and any timeline: Timeline { @follows_through(timeline, trusted(evidence), criteria) }
}

spec fn Assessment.follows_through(
  self,
  timeline: Timeline,
  evidence: Evidence,
  criteria: Criteria,
) -> Bool {
  is_its_timeline = if evidence.change_limit is none {
    timeline.is_of(evidence)
  } else {
    envelope.holds_every_course(timeline, evidence)
  }

  is_its_timeline
    and mkt.is_confirmed(@mkt, timeline, criteria.constant)
    and @excursions.enclose_all(timeline, criteria.storage)
}

// What an assessment promises about each history that its trusted evidence allows.
pub proof fn assessments_hold_for_every_history(
  found: Assessment,
  evidence: Evidence,
  criteria: Criteria,
  history: [Celsius],
  weight: fn(Celsius) -> Int,
) {
  require found.follows_from(evidence, criteria)
  require trusted(evidence).allows(history), mkt.is_exponential(weight, criteria.constant)

  claim mkt.mkt_is_in(history, weight, found.mkt)
  claim found.excursions.enclose(history, criteria.storage)
  claim if found.verdict(criteria) == :passed { criteria.accept(history, weight) }
  claim if found.verdict(criteria) == :failed { not criteria.accept(history, weight) }

  prove every timeline: Timeline {
    if found.follows_through(timeline, trusted(evidence), criteria) {
      mkt.mkt_is_in(history, weight, found.mkt)
        and found.excursions.enclose(history, criteria.storage)
    }
  } by {
    // An allowed history stays within the spans, which is all that the bounds ask of it.
    if trusted(evidence).change_limit is none {
      spans_hold_every_history(trusted(evidence), timeline.spans, history)
    } else {
      envelope.seconds_hold_every_history(trusted(evidence), timeline, history)
    }

    mkt.bounds_hold_every_history(found.mkt, timeline, criteria.constant, history, weight)
  }

  mkt.bands_agree_on_mkt(found.mkt, criteria.mkt, criteria.constant, history, weight)
}

// What an assessment promises about the missing time. A pass never rests on more of it than the
// plan allows, or on no readings at all, and a log is never faulted without a reason.
pub proof fn assessments_judge_gaps(found: Assessment, evidence: Evidence, criteria: Criteria) {
  require found.follows_from(evidence, criteria)

  spec allowance = criteria.allowance

  claim (found.gaps_verdict(criteria) == :passed)
    == every doubt: Doubt { not doubt.applies(evidence, allowance) }
  claim found.gaps_verdict(criteria) != :failed
  claim if found.verdict(criteria) == :passed {
    missing_seconds(evidence) < evidence.run_length
      and missing_seconds(evidence) <= allowance.max_seconds
      and (if allowance.max_gap_seconds is some(limit) { not has_gap(evidence, limit + 1) })
      and (missing_seconds(evidence) == 0 or not leaves_missing_limits(evidence))
      and not has_gaps_out_of_reach(evidence)
  }
}

// A probe never passes with a gap next to a reading that's surely outside the limits for missing
// ones, wherever that reading was taken.
pub proof fn no_gap_passes_next_to_an_outlier(
  found: Assessment,
  evidence: Evidence,
  criteria: Criteria,
  second: Int,
  index: Int,
) {
  require found.follows_from(evidence, criteria)
  require 0 <= second < evidence.run_length, evidence.is_missing(second)
  require 0 <= index < evidence.readings.size

  spec reading = evidence.readings[index]
  spec is_next_to_gap = every other in evidence.readings {
    not (min(reading.at, second) < other.at < max(reading.at, second))
  }

  claim if is_next_to_gap and found.verdict(criteria) == :passed {
    evidence.probe.band(reading.shown).overlaps(evidence.missing_limits)
  }

  prove if is_next_to_gap { gaps.borders_gap(evidence, index, second) }
  prove gaps.is_gap(evidence, second, second + 1)
}

// A probe whose readings contradict the limits for missing ones, or cover none of the run, fails
// only if it would fail whatever happened in its gaps, within its limit on change if that's used.
pub proof fn no_failure_rests_on_unfounded_missing_limits(
  found: Assessment,
  evidence: Evidence,
  criteria: Criteria,
  history: [Celsius],
  weight: fn(Celsius) -> Int,
) {
  require found.follows_from(evidence, criteria), mkt.is_exponential(weight, criteria.constant)
  require leaves_missing_limits(evidence)
    or has_gaps_out_of_reach(evidence)
    or missing_seconds(evidence) == evidence.run_length
  require gaps.without_unused_change_limit(evidence)
    .assuming(Band { low: -200, high: 1000 })
    .allows(history)

  claim if found.verdict(criteria) == :failed { not criteria.accept(history, weight) }

  gaps.count_tells_gaps(evidence)
  assessments_hold_for_every_history(found, evidence, criteria, history, weight)
}

// However the temperature swings between readings, if it keeps to the limit on change and fits the
// readings and the gaps' limits, it's within the bounds and gets no wrong verdict.
pub proof fn no_swing_is_missed(
  found: Assessment,
  evidence: Evidence,
  criteria: Criteria,
  course: Course,
  weight: fn(Celsius) -> Int,
) {
  require found.follows_from(evidence, criteria), mkt.is_exponential(weight, criteria.constant)
  require evidence.change_limit is not none, evidence.admits(course)

  spec history = course.during(evidence.run_length)

  claim mkt.mkt_is_in(history, weight, found.mkt)
  claim found.excursions.enclose(history, criteria.storage)
  claim if found.verdict(criteria) == :passed { criteria.accept(history, weight) }
  claim if found.verdict(criteria) == :failed { not criteria.accept(history, weight) }

  gaps.trust_loses_no_history(evidence, history)
  assessments_hold_for_every_history(found, evidence, criteria, history, weight)
}

// A probe is faulted for changing too fast exactly when its readings contradict its limit on
// change, and then it can't pass.
pub proof fn no_contradicted_change_limit_passes(
  found: Assessment,
  evidence: Evidence,
  criteria: Criteria,
) {
  require found.follows_from(evidence, criteria)

  claim found.change_verdict() == if contradicts_change_limit(evidence) { :retest } else { :passed }
  claim if contradicts_change_limit(evidence) { found.verdict(criteria) != :passed }
}

// Such a probe fails only if every history would that its log allows without the limit on change.
pub proof fn no_failure_rests_on_a_contradicted_change_limit(
  found: Assessment,
  evidence: Evidence,
  criteria: Criteria,
  history: [Celsius],
  weight: fn(Celsius) -> Int,
) {
  require found.follows_from(evidence, criteria), mkt.is_exponential(weight, criteria.constant)
  require contradicts_change_limit(evidence)
  require trusted(evidence.without_change_limit()).allows(history)

  claim if found.verdict(criteria) == :failed { not criteria.accept(history, weight) }

  gaps.contradicted_change_limit_is_ignored(evidence)
  assessments_hold_for_every_history(found, evidence, criteria, history, weight)
}

// The conditions of `assessments_hold_for_every_history` can all be met at once, for any evidence
// and criteria. So behind each pass there's a history that passes, and behind each failure there's
// one that fails.
pub proof fn assessments_hold_for_some_history(
  found: Assessment,
  evidence: Evidence,
  criteria: Criteria,
) {
  require found.follows_from(evidence, criteria)

  claim any history: List<Celsius> { bears_out(history, found, evidence, criteria) }

  gaps.some_history_is_trusted(evidence)
  mkt.some_weight_is_exponential(criteria.constant)
  prove every history: List<Celsius> {
    if trusted(evidence).allows(history) { bears_out(history, found, evidence, criteria) }
  } by {
    assessments_hold_for_every_history(
      found,
      evidence,
      criteria,
      history,
      temperature => mkt.sample_weight(criteria.constant, temperature),
    )
  }
}

spec fn bears_out(
  history: [Celsius],
  found: Assessment,
  evidence: Evidence,
  criteria: Criteria,
) -> Bool {
  is_accepted =
    criteria.accept(history, temperature => mkt.sample_weight(criteria.constant, temperature))
  trusted(evidence).allows(history)
    and (if found.verdict(criteria) == :passed { is_accepted })
    and (if found.verdict(criteria) == :failed { not is_accepted })
}
