// A target that's in view, and how much the observer wants to look at it.

import ./geometry { Point }
import ./settings { Settings }
import ./track { Track }
import ./urge { Urge }

// Gaze that's this many degrees from a still target is close enough.
pub const close_enough = 0.5

// A moving target may be further off, by as far as it goes in this time.
const tolerated_lag_seconds = 0.05

pub data Candidate {
  track: Track,
  priority: F64,
  urge: Urge,
  // The share that looking at it has taken off its pull.
  boredom: F64 = 0.0,
  seen_at: Size,
}

pub fn Candidate.pull(self) -> F64 { @priority * (1.0 - @boredom) }

pub fn Candidate.is_looked_at(self, gaze: Point, settings: Settings) -> Bool {
  tolerance = close_enough + @track.velocity.length() * tolerated_lag_seconds
  @track.predict(0.0, settings).minus(gaze).length() <= tolerance
}
