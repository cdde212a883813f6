// Tells a target that shakes from one that moves, by how often it turns back.

import ./geometry { Point, zero }
import ./settings { Settings, later }

// A step backward in the middle of a steady motion makes two turns, and isn't a shake.
const turns_in_shake = 3

// Turns that are further apart than this belong to a swing, which the eye tries to follow.
const longest_gap_ms = 100

pub type Shake {
  // The hop with which the target last set off or turned back. Later hops are compared with this
  // one, and not with their neighbors, so that going round in a circle makes turns too.
  heading: Point = zero,
  // How many turns have come in a row.
  turns: Size = 0,
  // For how many ticks the target has been seen since the last of them.
  gap: Size = 0,
}

pub fn Shake.new() -> Shake { Shake {} }

pub fn Shake.is_shaking(self) -> Bool { @turns >= turns_in_shake }

// Call this on each tick that the target is seen, before noting its hop.
pub fn Shake.see(edit self, settings: Settings) {
  if @turns == 0 { return }

  @gap = later(@gap, 1)
  if @gap > settings.ticks(longest_gap_ms) { @turns = 0 }
}

// Lets a tick go by unseen. A target that was shaking is assumed to have kept on turning.
pub fn Shake.miss(edit self) {
  if @is_shaking() { @gap = 0 }
}

// Notes a hop that follows a rest.
pub fn Shake.set_off(edit self, hop: Point) { @heading = hop }

// Notes a hop that comes soon after another.
pub fn Shake.carry_on(edit self, hop: Point) {
  if hop.dot(@heading) >= 0.0 { return }

  (@heading, @gap) = (hop, 0)
  if not @is_shaking() { @turns += 1 }
}
