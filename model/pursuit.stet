// Smooth pursuit: the eye's velocity approaches that of the chosen target.

import ./geometry { Point, zero }
import ./settings { Settings }

const lag_seconds = 0.06

// Anything slower, in degrees per second, is left to drift and small jumps.
const slowest_pursuit = 0.5

// Pursuit gives up this many degrees short of the edge of the range. Otherwise each bit of drift
// away from the edge would start it again.
const edge_margin = 0.1

// The velocity is zero when the eye isn't pursuing.
pub type Pursuit { pub readonly velocity: Point = zero }

pub fn Pursuit.new() -> Pursuit { Pursuit {} }

pub fn Pursuit.is_active(self) -> Bool { @velocity != zero }

// Updates the velocity for one tick, and returns whether the target is driving it.
pub fn Pursuit.step(edit self, target_velocity: Point, gaze: Point, settings: Settings) -> Bool {
  wanted = unblocked(target_velocity.times(settings.pursuit_gain), gaze, settings)
  @velocity = unblocked(@velocity.toward(wanted, settings.approach(lag_seconds)), gaze, settings)

  is_driven = wanted.length() >= slowest_pursuit
  if not is_driven and @velocity.length() < slowest_pursuit { @velocity = zero }
  is_driven
}

// Leaves out any part of a velocity that pushes against the edge of the range.
fn unblocked(velocity: Point, gaze: Point, settings: Settings) -> Point {
  Point {
    x: unblocked_axis(velocity.x, gaze.x, settings.range.horizontal),
    y: unblocked_axis(velocity.y, gaze.y, settings.range.vertical),
  }
}

fn unblocked_axis(speed: F64, position: F64, limit: F64) -> F64 {
  room = if speed > 0.0 { limit - position } else { limit + position }
  if room < edge_margin { 0.0 } else { speed }
}
