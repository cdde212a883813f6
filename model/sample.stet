// What the observer reports for each tick.

import ./geometry { Point }

// What really moved the eye since the sample before.
pub type Movement = drift

pub data Sample {
  // The first sample is tick 0.
  tick: Int,
  // The time since the first sample.
  seconds: F64,
  // Where the eye really points.
  gaze: Point,
  // The pupil's real diameter.
  pupil_mm: F64,
  movement: Movement,
}
