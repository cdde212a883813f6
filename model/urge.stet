// An urge to make one jump. It starts empty, and is full at 1.

import random { Rng }
import ./noise { normal }

// A full urge slows its rivals by this share.
const inhibition = 0.5

// The standard deviation of the logarithm of an urge's speed. It gives latencies their long tail.
const eagerness_spread = 0.35

pub type Urge {
  pub readonly level: F64 = 0.0,
  // Multiplies the speed of the urge. It's drawn again for each contest.
  eagerness: F64,
}

pub fn Urge.new(edit rng: Rng) -> Urge {
  claim result.level == 0.0

  Urge { eagerness: (eagerness_spread * normal(edit rng)).exp() }
}

pub fn Urge.is_full(self) -> Bool { @level >= 1.0 }

pub fn Urge.empty(edit self) { @level = 0.0 }

// Builds the urge for one tick, with nothing to hold it back. `rise` is what a median urge gains.
pub fn Urge.build(edit self, rise: F64) { @level += rise * @eagerness }

// Does the same against the strongest rival's level. A `drive` that's below 0 drains the urge.
pub fn Urge.build_against(edit self, rival: F64, rise: F64, drive: F64) {
  speed = rise * @eagerness * (1.0 - inhibition * min(rival, 1.0))
  @level = max(@level + speed * drive, 0.0)
}
