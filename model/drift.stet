// The slow wander of an eye that's trying to hold still: a random walk with a smooth velocity.

import math { pi }
import random { Rng }
import ./geometry { Point, zero }
import ./noise { Source, scatter }
import ./settings { Settings }

// How long the drift tends to keep one direction.
const persistence_seconds = 0.05

// On each axis, drift is never more than this many times its mean speed. That's over six standard
// deviations, so fewer than one sample in a billion reaches it.
const fastest_drift = 5.0

pub spec fn top_drift(settings: Settings) -> F64 { fastest_drift * settings.drift_speed }

pub type Drift { rng: Rng, pub readonly velocity: Point = zero }
  // No `drift_speed` is over 10.
  claim @velocity.is_within(fastest_drift * 10.0)

pub fn Drift.new(settings: Settings) -> Drift { Drift { rng: Source.drift.stream(settings.seed) } }

// Returns how far the eye drifts in one tick.
pub fn Drift.step(edit self, settings: Settings) -> Point {
  claim @velocity.is_within(top_drift(settings))
  claim identical(result, @velocity.times(settings.seconds(1)))

  // With this deviation on each axis, the mean speed is the one that was asked for.
  deviation = settings.drift_speed / (pi / 2.0).sqrt()
  kept = 1.0 - settings.approach(persistence_seconds)
  push = scatter(edit @rng, deviation * (1.0 - kept * kept).sqrt())
  velocity = @velocity.times(kept).plus(push)
  limit = fastest_drift * settings.drift_speed
  @velocity = Point { x: velocity.x.clamp(-limit, limit), y: velocity.y.clamp(-limit, limit) }
  @velocity.times(settings.seconds(1))
}
