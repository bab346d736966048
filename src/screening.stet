// Refuses a reading that can't be a temperature of its probe's: one that's outside the probe's
// readable range, or that its correction would take off the scale.
import json
import ./plan { Invalid, Limits, Plan, PlannedProbe }
import ./temperature { Degrees, short_text }
import ./timeline { Elapsed, Reading }

pub fn check(plan: Plan, planned: PlannedProbe, readings: [Reading]) fails Invalid {
  claim succeeds == every reading in readings {
    planned.can_read(reading.shown)
      and -200 <= reading.shown + (planned.correction_celsius else 0) <= 1000
  }

  if planned.readable_celsius is some(range)
      and readings.first_where(each => not range.band().has(each.shown)) is some(reading) {
    fail unreadable(plan, planned.name, range, reading.at, reading.shown)
  }

  probe = planned.probe()
  if readings.first_where(each => not probe.can_correct(each.shown)) is some(reading) {
    corrected = short_text(probe.corrected(reading.shown))
    fail Invalid {
      message: describe(plan, planned.name, reading.at, reading.shown)
        + ", which is corrected to {corrected}, but must be from -200 to 1000",
    }
  }
}

// The refusal for a number that's outside its probe's readable range, and so is likely an error
// code.
pub fn unreadable(plan: Plan, name: Str, range: Limits, at: Elapsed, shown: Degrees) -> Invalid {
  proved require shown < range.low or shown > range.high

  Invalid {
    message: describe(plan, name, at, shown)
      + ", but its readable_celsius is {short_text(range.low)} to {short_text(range.high)}",
  }
}

fn describe(plan: Plan, name: Str, at: Elapsed, shown: Degrees) -> Text {
  "the probe {json.quote(name)} reads {short_text(shown)} at {plan.time_at(at)}"
}
