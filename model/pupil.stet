// The pupil's response to light.

import ./delay { Delay }
import ./settings { Settings }

// A pupil closes much faster than it opens.
const constriction_seconds = 0.3
const dilation_seconds = 1.5

pub type Pupil { light: Delay<F64?>, diameter_mm: F64 }

pub fn Pupil.new(settings: Settings) -> Pupil {
  Pupil {
    light: Delay(settings.ticks(settings.pupil_lag_ms), settings.adapted_luminance),
    diameter_mm: settled_diameter_mm(settings.adapted_luminance),
  }
}

// Takes the luminance that's being seen, or none if a blink hid it, and returns the new diameter.
pub fn Pupil.step(edit self, seen: F64?, settings: Settings) -> F64 {
  luminance = @light.pass(seen) else return @diameter_mm
  change = settled_diameter_mm(luminance) - @diameter_mm
  seconds = if change < 0.0 { constriction_seconds } else { dilation_seconds }
  @diameter_mm += change * settings.approach(seconds)
  @diameter_mm
}

// Moon and Spencer's formula (1944). In darkness the logarithm is minus infinity, which gives 7.9.
fn settled_diameter_mm(luminance: F64) -> F64 { 4.9 - 3.0 * (0.4 * luminance.log10()).tanh() }
