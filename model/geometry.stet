// Directions of gaze, and the range that the eye can turn through.

// A direction in degrees from straight ahead, with x to the right and y up. It also serves for an
// offset in degrees, and a velocity in degrees per second.
pub data Point { x: F64, y: F64 }

pub const zero = Point { x: 0.0, y: 0.0 }

pub fn Point.plus(self, other: Point) -> Point { Point { x: @x + other.x, y: @y + other.y } }
pub fn Point.minus(self, other: Point) -> Point { Point { x: @x - other.x, y: @y - other.y } }
pub fn Point.times(self, factor: F64) -> Point { Point { x: @x * factor, y: @y * factor } }
pub fn Point.dot(self, other: Point) -> F64 { @x * other.x + @y * other.y }
pub fn Point.length(self) -> F64 { (@x * @x + @y * @y).sqrt() }
pub fn Point.is_finite(self) -> Bool { @x.is_finite() and @y.is_finite() }

// Neither axis is further from zero than `limit`, or is NaN.
pub spec fn Point.is_within(self, limit: F64) -> Bool {
  -limit <= @x <= limit and -limit <= @y <= limit
}

// Returns the point that's this share of the way to `goal`.
pub fn Point.toward(self, goal: Point, share: F64) -> Point { @plus(goal.minus(self).times(share)) }

// No setting lets the eye turn further than this many degrees from straight ahead, on either axis.
// So it bounds every position in the model, where a proof doesn't have the settings.
pub const widest_range = 90.0

// This spells out `widest_range`, since C's header shows the condition as it's written.
pub type RangeLimit = F64 where 0.0 <= it <= 90.0

// How many degrees the eye can turn to each side of straight ahead.
pub data Range { horizontal: RangeLimit, vertical: RangeLimit }

pub spec fn Range.has(self, point: Point) -> Bool {
  -@horizontal <= point.x <= @horizontal and -@vertical <= point.y <= @vertical
}

// Returns as close to `point` as the eye can turn.
pub fn Range.nearest(self, point: Point) -> Point {
  claim @has(result)
  claim if @has(point) { identical(result, point) }

  if point.x.is_nan() or point.y.is_nan() { panic("the model computed a NaN from finite input") }
  Point { x: point.x.clamp(-@horizontal, @horizontal), y: point.y.clamp(-@vertical, @vertical) }
}

// Rounding can carry `toward` a little past its goal, so a goal has to be this far inside a limit.
pub const overshoot = 0.0005

// On one axis, `toward` stays within a limit. It's stated for limits up to 1,000, which is more
// than any caller needs, and small enough for rounding to be far less than `overshoot`.
pub proof fn toward_stays_within(from: F64, goal: F64, share: F64, limit: F64) {
  require 0.0 <= limit <= 1000.0, 0.0 <= share <= 1.0
  require -limit <= from <= limit, -(limit - overshoot) <= goal <= limit - overshoot
  claim -limit <= from + (goal - from) * share <= limit

  gap = goal - from
  if gap >= 0.0 {
    prove 0.0 <= gap * share <= gap + 1e-9
    prove from <= from + gap * share <= goal + 1e-8
  } else {
    prove gap - 1e-9 <= gap * share <= 0.0
    prove goal - 1e-8 <= from + gap * share <= from
  }
}
