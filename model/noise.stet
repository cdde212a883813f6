// The observer's random numbers.

import random { Rng }
import ./geometry { Point }

// Each part of the model draws from a stream of its own, so that a change to one part's settings
// doesn't disturb the others. A new case goes last, or old seeds would give new samples.
pub type Source = drift | urges | landing | blinks | tracker | lapses

pub fn Source.stream(self, seed: u64) -> Rng { random.stream(seed, Int(self)) }

// Returns a draw from the standard normal distribution. It's cut off at 10, which fewer than one
// draw in 10^22 would pass, so that the rules can hold for every seed.
pub fn normal(edit rng: Rng) -> F64 {
  claim -10.0 <= result <= 10.0

  rng.normal().max_ignoring_nan(-10.0).min_ignoring_nan(10.0)
}

// Returns an offset whose axes are each normal, with this standard deviation.
pub fn scatter(edit rng: Rng, deviation: F64) -> Point {
  Point { x: normal(edit rng), y: normal(edit rng) }.times(deviation)
}

// Returns a factor whose mean is 1, with this standard deviation. It's log-normal, so that it's
// never negative.
pub fn positive_factor(edit rng: Rng, deviation: F64) -> F64 {
  log_variance = (deviation * deviation).log1p()
  (log_variance.sqrt() * normal(edit rng) - log_variance / 2.0).exp()
}
