// What the observer has seen of one target's position and motion.

import ./geometry { Point, widest_range, zero }
import ./hops { Hops }
import ./settings { Settings, later }
import ./shake { Shake }

// A target that hasn't moved for this long has stopped.
const longest_frame_seconds = 0.05

// Anything faster than this, in degrees per second, looks like a series of steps.
pub const fastest_motion = 100.0

// That limits a velocity's length, which is rounded. So proofs allow a little more on each axis.
pub const fastest_on_axis = fastest_motion + 0.001

pub type Track {
  // Where the target was last seen.
  pub readonly position: Point,
  // How many ticks ago the target arrived at `position`.
  age: Size = 0,
  hops: Hops = :at_rest,
  shake: Shake = Shake(),
  pub readonly velocity: Point = zero,
}
  claim @position.is_within(widest_range) and @velocity.is_within(fastest_on_axis)

pub fn Track.new(position: Point) -> Track {
  proved require position.is_within(widest_range)

  Track { position }
}

// Notes where the target is seen on this tick.
pub fn Track.see(edit self, position: Point, settings: Settings) {
  proved require position.is_within(widest_range)

  @age = later(@age, 1)
  @shake.see(settings)
  seconds = settings.seconds(@age)
  if position != @position {
    @take_hop(position.minus(@position), seconds)
    (@position, @age) = (position, 0)
  } else if seconds >= longest_frame_seconds {
    (@hops, @velocity) = (:at_rest, zero)
  }
}

// Notes a change of position that came this long after the last.
fn Track.take_hop(edit self, offset: Point, seconds: F64) {
  // Slow steps are never a shake, even at a tick rate that's too low for them to count as stopping.
  is_quick = @hops is not :at_rest and seconds <= longest_frame_seconds
  if is_quick { @shake.carry_on(offset) } else { @shake.set_off(offset) }

  velocity = @hops.add(offset, seconds)
  is_motion = velocity.length() <= fastest_motion and not @shake.is_shaking()
  @velocity = if is_motion { velocity } else { zero }
}

// Lets a tick go by unseen. The target is assumed to carry on as it was.
pub fn Track.miss(edit self) {
  @age = later(@age, 1)
  @shake.miss()

  // Hops only add up to motion if there's no rest between them, and a blink could hide one.
  if not @is_moving() { @hops = :at_rest }
}

pub fn Track.is_moving(self) -> Bool { @velocity != zero }

// Returns where the target should be this long after the present, which is a reaction delay later
// than what has been seen.
pub fn Track.predict(self, seconds_ahead: F64, settings: Settings) -> Point {
  proved require 0.0 <= seconds_ahead <= 1e20
  claim never panics
  claim settings.range.has(result)

  seconds_ago =
    settings.seconds(@age) + settings.seconds(settings.ticks(settings.reaction_delay_ms))
  settings.range.nearest(@position.plus(@velocity.times(seconds_ago + seconds_ahead)))
}
