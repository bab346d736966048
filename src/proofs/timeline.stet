// Which histories a probe's evidence allows: the true one, and so at least one.
part of timeline

pub proof fn spans_hold_every_history(evidence: Evidence, spans: [Span], history: [Celsius]) {
  require evidence.change_limit is none
  require evidence.allows(history), every span in spans { evidence.supports(span) }

  claim stays_within(history, spans)
}

// If the probe, once corrected, is as accurate as the plan says, and the cabinet kept to the limits
// for missing readings, then the history that it really had is allowed. `sensed` is what the probe
// sensed, before any rounding or correction.
pub proof fn the_true_history_is_allowed(
  evidence: Evidence,
  history: [Celsius],
  sensed: [Celsius],
) {
  require evidence.change_limit is none
  require history.size == evidence.run_length, sensed.size == evidence.run_length
  require every second, temperature in history {
    evidence.probe.is_accurate(sensed[second], temperature)
  }

  require every second, temperature in history {
    (if evidence.is_missing(second) { evidence.missing_limits.has(temperature) })
      and every index, reading in evidence.readings {
        if evidence.stands(index, second) { evidence.probe.can_show(sensed[second], reading.shown) }
      }
  }

  claim evidence.allows(history)
}

// The same for a probe with a limit on change, if the cabinet kept to that. The probe has to be
// accurate only at the seconds of the readings that count.
pub proof fn the_true_course_is_allowed(evidence: Evidence, course: Course, sensed: Course) {
  require evidence.change_limit is some(limit) and course.keeps_to(limit)
  require evidence.gaps_admit(course)
  require every reading in evidence.readings {
    if evidence.counts(reading) {
      evidence.probe.is_accurate(sensed.at(reading.at), course.at(reading.at))
        and evidence.probe.can_show(sensed.at(reading.at), reading.shown)
    }
  }

  claim evidence.admits(course) and evidence.allows(course.during(evidence.run_length))
}

// The history in which every corrected reading is exactly right, and each gap is as cold as it may
// be.
pub spec fn Evidence.face_value(self) -> [Celsius] {
  range_list(0, @run_length).map(second => Celsius(@face_value_at(second)))
}

spec fn Evidence.face_value_at(self, second: Int) -> Stated {
  index = range_list(0, @readings.size).find_where(each => @stands(each, second))
    else return @missing_limits.low
  @probe.corrected(@readings[index].shown)
}

spec fn Evidence.sensed_at(self, second: Int) -> Celsius {
  @face_value_at(second) - @probe.correction
}

// So what's proved of every allowed history is never true just because there is none.
pub proof fn some_history_is_allowed(evidence: Evidence) {
  require evidence.change_limit is none

  claim evidence.allows(evidence.face_value())

  history = evidence.face_value()

  // Only one reading stands at a time, so the history agrees with whichever does.
  prove every second in 0..evidence.run_length {
    every index, reading in evidence.readings {
      if evidence.stands(index, second) {
        history[second] == evidence.probe.corrected(reading.shown)
      }
    }
  } by {
    one_reading_stands(evidence, second)
  }

  // A probe that's off by just its correction would log it. This call also shows that the lemma's
  // conditions can be met.
  the_true_history_is_allowed(
    evidence,
    history,
    range_list(0, evidence.run_length).map(second => evidence.sensed_at(second)),
  )
}

pub proof fn one_reading_stands(evidence: Evidence, second: Int) {
  claim every later in 0..evidence.readings.size {
    every earlier in 0..later {
      not (evidence.stands(earlier, second) and evidence.stands(later, second))
    }
  }
}

pub proof fn readings_are_in_order(evidence: Evidence) {
  claim every later, reading in evidence.readings {
    every earlier in 0..later { evidence.readings[earlier].at < reading.at }
  }
}

// A span is missing at all of its seconds, or at none.
pub proof fn span_is_uniform(evidence: Evidence, span: Span) {
  require evidence.supports(span)

  claim every second in span.from..span.to { evidence.is_missing(second) == span.is_missing }
}
