// What one rounded, inexact reading says about the true temperature.
import ./temperature { Band, Degrees, Stated, any_stated }

pub type Tolerance = Degrees where 0 <= it <= 25

// What a calibration certificate says to add to each of a probe's readings.
pub type Correction = Degrees where -25 <= it <= 25

// How a logger turns what its probe senses into a multiple of its resolution.
pub type Rounding = nearest | down | up | toward_zero

pub data Probe {
  accuracy: Tolerance,
  resolution: Tolerance,
  rounding: Rounding,
  correction: Correction = 0,
}

pub fn Probe.corrected(self, shown: Stated) -> Degrees { shown + @correction }

pub fn Probe.can_correct(self, shown: Stated) -> Bool { any_stated.has(@corrected(shown)) }

// Whether what the probe senses, plus its correction, is within its accuracy of the truth.
pub spec fn Probe.is_accurate(self, sensed: Degrees, truth: Degrees) -> Bool {
  (sensed.units + @correction.units - truth.units).abs() <= @accuracy.units
}

// Whether the logger could show `shown` when its probe senses `sensed`. It may add a calibration
// shift after it rounds. A shift by whole steps is left out, since no reading could reveal it.
pub spec fn Probe.can_show(self, sensed: Degrees, shown: Degrees) -> Bool {
  @can_round(sensed.units, shown.units) or any shift: Int {
    rounded = shown.units - shift
    @resolution > 0
      and rounded % @resolution.units == 0
      and shift % @resolution.units != 0
      and @can_round(sensed.units - shift, rounded)
  }
}

// Both numbers are in millionths of a degree. Loggers break ties in different ways, so both ends of
// a step count.
spec fn Probe.can_round(self, exact: Int, rounded: Int) -> Bool {
  lost = exact - rounded
  step = @resolution.units
  match @rounding {
    :nearest => -step <= 2 * lost <= step
    :down => 0 <= lost <= step
    :up => -step <= lost <= 0
    :toward_zero => if exact >= 0 {
      rounded >= 0 and 0 <= lost <= step
    } else {
      rounded <= 0 and -step <= lost <= 0
    }
  }
}

// Returns the true temperatures that could have been logged as `shown`.
pub fn Probe.band(self, shown: Stated) -> Band {
  require @can_correct(shown)
  claim every sensed: Degrees {
    if @can_show(sensed, shown) {
      result.low.units <= sensed.units + @correction.units - @accuracy.units
        and sensed.units + @correction.units + @accuracy.units <= result.high.units
    }
  }

  // The logger rounded before the correction was added, so the side goes by what it showed.
  half_step = @resolution.div(2, :ceiling)
  (below, above): (Degrees, Degrees) = match @rounding {
    :nearest => (half_step, half_step)
    :down => (0, @resolution)
    :up => (@resolution, 0)
    // A shifted reading's sign doesn't tell which side it was rounded from.
    :toward_zero if @is_shifted(shown) => (@resolution, @resolution)
    :toward_zero =>
      (if shown <= 0 { @resolution } else { 0 }, if shown >= 0 { @resolution } else { 0 })
  }

  corrected = @corrected(shown)
  Band { low: corrected - below - @accuracy, high: corrected + above + @accuracy }
}

// A correction is added once, and changes nothing else about what a reading allows.
pub proof fn correction_moves_band(probe: Probe, shown: Stated) {
  require probe.can_correct(shown)

  spec uncorrected = Probe { ..probe, correction: 0 }.band(shown)

  claim probe.band(shown).low == uncorrected.low + probe.correction
  claim probe.band(shown).high == uncorrected.high + probe.correction
}

fn Probe.is_shifted(self, shown: Stated) -> Bool {
  @resolution > 0 and shown.units % @resolution.units != 0
}
