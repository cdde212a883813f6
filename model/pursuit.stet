// Smooth pursuit: the eye's velocity approaches that of the chosen target.

import ./geometry { Point, overshoot, toward_stays_within, zero }
import ./settings { Settings, Share }
import ./track { fastest_on_axis }

const lag_seconds = 0.06

// Anything slower, in degrees per second, is left to drift and small jumps.
const slowest_pursuit = 0.5

// Pursuit gives up this many degrees short of the edge of the range. Otherwise each bit of drift
// away from the edge would start it again.
const edge_margin = 0.1

// The velocity is zero when the eye isn't pursuing.
pub type Pursuit { pub readonly velocity: Point = zero }

pub fn Pursuit.new() -> Pursuit { Pursuit {} }

pub fn Pursuit.is_active(self) -> Bool { @velocity != zero }

// On each axis, pursuit is never faster than its gain's share of the fastest target. The rest is
// room for rounding.
pub spec fn top_pursuit(settings: Settings) -> F64 {
  fastest_on_axis * settings.pursuit_gain + 2.0 * overshoot
}

pub spec fn Pursuit.is_within_gain(self, settings: Settings) -> Bool {
  @velocity.is_within(top_pursuit(settings))
}

// Updates the velocity for one tick, and returns whether the target is driving it.
pub fn Pursuit.step(edit self, target_velocity: Point, gaze: Point, settings: Settings) -> Bool {
  proved require target_velocity.is_within(fastest_on_axis) and @is_within_gain(settings)
  claim @is_within_gain(settings)

  wanted = wanted_velocity(target_velocity, gaze, settings)
  @velocity = @toward(wanted, settings.approach(lag_seconds), gaze, settings)

  is_driven = not is_too_slow(wanted)
  if not is_driven and is_too_slow(@velocity) { @velocity = zero }
  is_driven
}

// Does the same during a jump. There the eye doesn't coast: if the target isn't driving pursuit,
// that ends at once.
pub fn Pursuit.step_in_jump(edit self, target_velocity: Point, gaze: Point, settings: Settings) {
  proved require target_velocity.is_within(fastest_on_axis) and @is_within_gain(settings)
  claim @is_within_gain(settings)

  if not @step(target_velocity, gaze, settings) { @velocity = zero }
}

// Returns the velocity that `step_in_jump` will have left the eye with at a jump's landing, this
// many ticks from now, if its target keeps its own.
pub fn Pursuit.forecast(
  self,
  ticks: Int,
  target_velocity: Point,
  landing: Point,
  settings: Settings,
) -> Point {
  proved require target_velocity.is_within(fastest_on_axis) and @is_within_gain(settings)
  claim result.is_within(top_pursuit(settings))

  wanted = wanted_velocity(target_velocity, landing, settings)
  if is_too_slow(wanted) { return zero }

  // Several ticks go as far as one would with that much less lag.
  @toward(wanted, settings.approach(lag_seconds / F64(ticks)), landing, settings)
}

// Returns the velocity that's this share of the way to the wanted one.
fn Pursuit.toward(self, wanted: Point, share: Share, gaze: Point, settings: Settings) -> Point {
  spec limit = top_pursuit(settings)

  proved require wanted.is_within(limit - overshoot) and @is_within_gain(settings)
  claim result.is_within(limit)

  proof toward_stays_within(@velocity.x, wanted.x, share, limit)
  proof toward_stays_within(@velocity.y, wanted.y, share, limit)
  unblocked(@velocity.toward(wanted, share), gaze, settings)
}

// Returns the velocity that a target would give an eye at `gaze` in the end.
fn wanted_velocity(target_velocity: Point, gaze: Point, settings: Settings) -> Point {
  unblocked(target_velocity.times(settings.pursuit_gain), gaze, settings)
}

fn is_too_slow(velocity: Point) -> Bool { velocity.length() < slowest_pursuit }

// Leaves out any part of a velocity that pushes against the edge of the range.
fn unblocked(velocity: Point, gaze: Point, settings: Settings) -> Point {
  Point {
    x: unblocked_axis(velocity.x, gaze.x, settings.range.horizontal),
    y: unblocked_axis(velocity.y, gaze.y, settings.range.vertical),
  }
}

fn unblocked_axis(speed: F64, position: F64, limit: F64) -> F64 {
  room = if speed > 0.0 { limit - position } else { limit + position }
  if room < edge_margin { 0.0 } else { speed }
}
