// The slow wander of an eye that's trying to hold still: a random walk with a smooth velocity.

import math { pi }
import random { Rng }
import ./geometry { Point, zero }
import ./noise { Source, scatter }
import ./settings { Settings }

// How long the drift tends to keep one direction.
const persistence_seconds = 0.05

pub type Drift { rng: Rng, pub readonly velocity: Point = zero }

pub fn Drift.new(settings: Settings) -> Drift { Drift { rng: Source.drift.stream(settings.seed) } }

// Returns how far the eye drifts in one tick.
pub fn Drift.step(edit self, settings: Settings) -> Point {
  // With this deviation on each axis, the mean speed is the one that was asked for.
  deviation = settings.drift_speed / (pi / 2.0).sqrt()
  kept = 1.0 - settings.approach(persistence_seconds)
  push = scatter(edit @rng, deviation * (1.0 - kept * kept).sqrt())
  @velocity = @velocity.times(kept).plus(push)
  @velocity.times(settings.seconds(1))
}
