// What the observer has seen of one target's position and motion.
//
// A display redraws more slowly than a tracker samples, so a moving target stands still for several
// ticks and then hops. Its velocity is therefore measured from one hop to the next.

import ./geometry { Point, zero }
import ./settings { Settings }

// A target that hasn't moved for this long has stopped.
const longest_frame_ms = 50

// Anything faster than this, in degrees per second, looks like a series of steps.
pub const fastest_motion = 100.0

pub type Track {
  position: Point,
  // How many ticks ago the target arrived at `position`.
  age: Size = 0,
  // The velocity of the latest hop, or none if the target is at rest.
  last_hop: Point? = none,
  pub readonly velocity: Point = zero,
}

pub fn Track.new(position: Point) -> Track { Track { position } }

// Notes where the target is seen on this tick.
pub fn Track.see(edit self, position: Point, settings: Settings) {
  @age += 1
  if position == @position {
    if @age >= settings.ticks(longest_frame_ms) { (@last_hop, @velocity) = (none, zero) }
    return
  }

  if @last_hop is some(before) {
    hop = position.minus(@position).times(1.0 / settings.seconds(@age))

    // Believing the slower of two hops keeps a single step from looking like fast motion.
    slower = if hop.length() < before.length() { hop } else { before }
    @velocity = if slower.length() <= fastest_motion { slower } else { zero }
    @last_hop = hop
  } else {
    @last_hop = zero  // There's no telling how long the first hop took.
  }

  (@position, @age) = (position, 0)
}

pub fn Track.is_moving(self) -> Bool { @velocity != zero }

// Returns where the target should be this long after the present, which is a reaction delay later
// than what has been seen.
pub fn Track.predict(self, seconds_ahead: F64, settings: Settings) -> Point {
  seconds_ago =
    settings.seconds(@age) + settings.seconds(settings.ticks(settings.reaction_delay_ms))
  settings.range.nearest(@position.plus(@velocity.times(seconds_ago + seconds_ahead)))
}
