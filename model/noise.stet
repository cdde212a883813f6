// The observer's random numbers.

import random { Rng }
import ./geometry { Point }

// Each part of the model draws from a stream of its own, so that a change to one part's settings
// doesn't disturb the others. A new case goes last, or old seeds would give new samples.
pub type Source = drift | urges | landing | blinks | tracker

pub fn Source.stream(self, seed: u64) -> Rng { random.stream(seed, Int(self)) }

// Returns an offset whose axes are each normal, with this standard deviation.
pub fn scatter(edit rng: Rng, deviation: F64) -> Point {
  Point { x: rng.normal(), y: rng.normal() }.times(deviation)
}
