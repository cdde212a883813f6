// What the observer has seen of one target's position and motion.
//
// A display redraws more slowly than a tracker samples, so a moving target stands still for several
// ticks and then hops. Its velocity is therefore measured from one hop to the next.

import ./geometry { Point, zero }
import ./settings { Settings, later }
import ./shake { Shake }

// A target that hasn't moved for this long has stopped.
const longest_frame_ms = 50

// Anything faster than this, in degrees per second, looks like a series of steps.
const fastest_motion = 100.0

// How much of a steady motion's past is averaged with its latest hop.
const memory_seconds = 0.02

// One hop, or the average of several.
data Motion { velocity: Point, seconds: F64 }

pub type Track {
  // Where the target was last seen.
  pub readonly position: Point,
  // How many ticks ago the target arrived at `position`.
  age: Size = 0,
  // This is none if the target is at rest.
  recent: Motion? = none,
  shake: Shake = Shake(),
  pub readonly velocity: Point = zero,
}
  claim @position.is_within(90.0) and @velocity.is_within(100.001)

pub fn Track.new(position: Point) -> Track {
  proved require position.is_within(90.0)

  Track { position }
}

// Notes where the target is seen on this tick.
pub fn Track.see(edit self, position: Point, settings: Settings) {
  proved require position.is_within(90.0)

  @age = later(@age, 1)
  @shake.see(settings)
  if position == @position {
    if @age >= settings.ticks(longest_frame_ms) { (@recent, @velocity) = (none, zero) }
    return
  }

  seconds = settings.seconds(@age)
  offset = position.minus(@position)

  // Slow steps are never a shake, even at a tick rate that's too low for them to count as stopping.
  is_quick = @recent is not none and seconds <= F64(longest_frame_ms) / 1000.0
  if is_quick { @shake.carry_on(offset) } else { @shake.set_off(offset) }

  if @recent is some(recent) {
    hop = Motion { velocity: offset.times(1.0 / seconds), seconds }
    (velocity, remembered) = combine(recent, hop)
    is_motion = velocity.length() <= fastest_motion and not @shake.is_shaking()
    @velocity = if is_motion { velocity } else { zero }
    @recent = remembered
  } else {
    @recent = Motion { velocity: zero, seconds }  // There's no telling how long the first hop took.
  }

  (@position, @age) = (position, 0)
}

// Returns the velocity to believe, and the motion to compare the next hop with. Frames don't line
// up with ticks, so one hop of a steady motion can seem twice as fast as another, and those are
// averaged. If they differ by more, the faster may have been a step, so the slower is believed.
fn combine(recent: Motion, hop: Motion) -> (Point, Motion) {
  if recent.velocity.length() > 2.5 * hop.velocity.length() { return (hop.velocity, hop) }
  if hop.velocity.length() > 2.5 * recent.velocity.length() { return (recent.velocity, hop) }

  seconds = recent.seconds + hop.seconds
  velocity = recent.velocity.toward(hop.velocity, hop.seconds / seconds)
  (velocity, Motion { velocity, seconds: min(seconds, memory_seconds) })
}

// Lets a tick go by unseen. The target is assumed to carry on as it was.
pub fn Track.miss(edit self) {
  @age = later(@age, 1)
  @shake.miss()

  // Hops only add up to motion if there's no rest between them, and a blink could hide one.
  if not @is_moving() { @recent = none }
}

pub fn Track.is_moving(self) -> Bool { @velocity != zero }

// Returns where the target should be this long after the present, which is a reaction delay later
// than what has been seen.
pub fn Track.predict(self, seconds_ahead: F64, settings: Settings) -> Point {
  proved require 0.0 <= seconds_ahead <= 1e20
  claim never panics
  claim settings.range.has(result)

  seconds_ago =
    settings.seconds(@age) + settings.seconds(settings.ticks(settings.reaction_delay_ms))
  settings.range.nearest(@position.plus(@velocity.times(seconds_ago + seconds_ahead)))
}
