// A video eye tracker. It only looks at the eye, and nothing flows back.

import random { Rng }
import ./geometry { Point }
import ./noise { Source, positive_factor, scatter }
import ./sample { Reading }
import ./settings { GazeNoise, Settings, Share }

// A lid hides the top of the pupil first. So just before a tracker loses the eye, the pupil seems
// to shrink by this share, and gaze to swing down by this many degrees.
const lid_shrinkage = 0.5
const lid_swing = 4.0

pub type Tracker { rng: Rng, gaze_noise: GazeNoise, pupil_noise: Share }

pub fn Tracker.new(settings: Settings) -> Tracker {
  Tracker {
    rng: Source.tracker.stream(settings.seed),
    gaze_noise: settings.gaze_noise,
    pupil_noise: settings.pupil_noise,
  }
}

// `closure` goes from 0 for open lids to 1 for lids that hide the pupil.
pub fn Tracker.measure(edit self, gaze: Point, pupil_mm: F64, closure: F64) -> Reading? {
  if closure >= 1.0 { return none }

  error = scatter(edit @rng, @gaze_noise).plus(Point { x: 0.0, y: -lid_swing * closure })
  scale = positive_factor(edit @rng, @pupil_noise) * (1.0 - lid_shrinkage * closure)
  Reading { gaze: gaze.plus(error), pupil_mm: pupil_mm * scale }
}
