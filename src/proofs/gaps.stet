// Why measuring a timeline's spans gives the same answers as going second by second.
part of gaps

// The index of the span that has this second, among the first `count`.
spec fn span_at(spans: [Span], count: Int, second: Int) -> Int {
  decreases count
  claim if 0 < count <= spans.size and 0 <= second < end_of(spans, count) {
    0 <= result < count and end_of(spans, result) <= second < spans[result].to
  }

  if count <= 1 or second >= end_of(spans, count - 1) {
    count - 1
  } else {
    span_at(spans, count - 1, second)
  }
}

proof fn spans_count_missing(timeline: Timeline, evidence: Evidence, count: Int) {
  require timeline.is_of(evidence), 0 <= count <= timeline.spans.size
  decreases count

  claim timeline.spans[..count].sum(span => if span.is_missing { span.to - span.from } else { 0 })
    == range_list(0, end_of(timeline.spans, count)).count(second => evidence.is_missing(second))

  if count > 0 {
    span = timeline.spans[count - 1]
    spans_count_missing(timeline, evidence, count - 1)
    span_is_uniform(evidence, span)
    range_list_join(0, span.from, span.to)
  }
}

pub proof fn count_tells_gaps(evidence: Evidence) {
  claim (missing_seconds(evidence) > 0) == has_gap(evidence, 1)
  claim (missing_seconds(evidence) == evidence.run_length)
    == is_gap(evidence, 0, evidence.run_length)
}

proof fn longest_span_is_longest_gap(timeline: Timeline, evidence: Evidence, longest: Int) {
  require timeline.is_of(evidence)
  require every span in timeline.spans {
    if span.is_missing { span.to - span.from <= longest }
  }

  require longest == 0
    or any span in timeline.spans { span.is_missing and span.to - span.from == longest }

  claim has_gap(evidence, longest)
  claim not has_gap(evidence, longest + 1)

  prove is_gap(evidence, 0, 0)
  prove every span in timeline.spans {
    if span.is_missing { is_gap(evidence, span.from, span.to) }
  }

  prove every from in 0..evidence.run_length { not is_gap(evidence, from, from + longest + 1) } by {
    index = span_at(timeline.spans, timeline.spans.size, from)
    span_is_uniform(evidence, timeline.spans[index])
    if timeline.spans.get(index + 1) is some(next) {
      span_is_uniform(evidence, next)
      prove not (evidence.is_missing(from) and evidence.is_missing(next.from))
    }
  }
}

// Whether a reading outside the run is surely outside the limits, and next to a gap at that edge.
spec fn leaves_missing_limits_beyond_edge(evidence: Evidence) -> Bool {
  any index, reading in evidence.readings {
    not evidence.probe.band(reading.shown).overlaps(evidence.missing_limits)
      and ((reading.at < 0 and borders_gap(evidence, index, 0))
        or (reading.at >= evidence.run_length
          and borders_gap(evidence, index, evidence.run_length - 1)))
  }
}

// A reading next to a gap stands at some second of the run, unless that gap reaches the run's edge.
proof fn neighbor_stands_or_is_beyond_edge(evidence: Evidence, index: Int, second: Int) {
  require 0 <= second < evidence.run_length, borders_gap(evidence, index, second)

  spec at = evidence.readings[index].at

  claim if at < 0 {
    evidence.stands(index, 0) or borders_gap(evidence, index, 0)
  } else if at < evidence.run_length {
    evidence.stands(index, at)
  } else {
    borders_gap(evidence, index, evidence.run_length - 1)
  }
}

proof fn standing_reading_has_span(
  timeline: Timeline,
  evidence: Evidence,
  index: Int,
  second: Int,
) {
  require timeline.is_of(evidence),
    0 <= second < evidence.run_length,
    evidence.stands(index, second)

  claim any span in timeline.spans {
    span.band == evidence.probe.band(evidence.readings[index].shown)
  }

  span = timeline.spans[span_at(timeline.spans, timeline.spans.size, second)]
  one_reading_stands(evidence, second)
  prove span.band == evidence.probe.band(evidence.readings[index].shown)
}

proof fn spans_leave_missing_limits(timeline: Timeline, evidence: Evidence) {
  require timeline.is_of(evidence)

  spec is_found = leaves_missing_limits_beyond_edge(evidence)
    or any span in timeline.spans { not span.band.overlaps(evidence.missing_limits) }

  claim leaves_missing_limits(evidence) == is_found

  prove every second in 0..evidence.run_length {
    if is_surely_outside(evidence, second) { is_found }
  } by {
    prove every index, reading in evidence.readings {
      if (evidence.stands(index, second) or borders_gap(evidence, index, second))
          and not evidence.probe.band(reading.shown).overlaps(evidence.missing_limits) {
        is_found
      }
    } by {
      if evidence.stands(index, second) {
        standing_reading_has_span(timeline, evidence, index, second)
      } else {
        neighbor_stands_or_is_beyond_edge(evidence, index, second)
        first = max(reading.at, 0)
        if first < evidence.run_length and evidence.stands(index, first) {
          standing_reading_has_span(timeline, evidence, index, first)
        }
      }
    }
  }
}

proof fn only_gaps_are_out_of_reach(evidence: Evidence) {
  claim if has_gaps_out_of_reach(evidence) { has_gap(evidence, 1) }
}

// If a probe is judged by its limit on change, some course keeps to that and to all the rest.
pub proof fn trusted_change_limit_has_course(evidence: Evidence) {
  claim if trusted(evidence).change_limit is not none { has_course(trusted(evidence)) }

  if trusted(evidence).change_limit is not none { envelope.widened_gaps_are_within_reach(evidence) }
}

pub proof fn some_history_is_trusted(evidence: Evidence) {
  spec judged = trusted(evidence)

  claim any history: List<Celsius> { judged.allows(history) }

  if judged.change_limit is none {
    timeline.some_history_is_allowed(judged)
  } else {
    trusted_change_limit_has_course(evidence)
    prove every course: Course {
      if judged.admits(course) { judged.allows(course.during(judged.run_length)) }
    }
  }
}

// Setting the plan's limits aside only adds histories, so one that kept to them is still covered.
pub proof fn trust_loses_no_history(evidence: Evidence, history: [Celsius]) {
  claim if evidence.allows(history) { trusted(evidence).allows(history) }
}

// A reason for a retest is given exactly when the evidence bears it out.
pub proof fn doubts_follow_from_evidence(found: Gaps, evidence: Evidence, allowance: Allowance) {
  require found.describe(evidence)

  claim every doubt: Doubt {
    found.doubts(allowance).has(doubt) == doubt.applies(evidence, allowance)
  }
}

pub proof fn contradicted_change_limit_is_ignored(evidence: Evidence) {
  require contradicts_change_limit(evidence)

  spec plain = evidence.without_change_limit()

  claim trusted(evidence) == trusted(plain)

  prove contradicts_missing_limits(evidence) == contradicts_missing_limits(plain)
}
