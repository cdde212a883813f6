// Directions of gaze, and the range that the eye can turn through.

// A direction in degrees from straight ahead, with x to the right and y up. It also serves for an
// offset in degrees, and a velocity in degrees per second.
pub data Point { x: F64, y: F64 }

pub const zero = Point { x: 0.0, y: 0.0 }

pub fn Point.plus(self, other: Point) -> Point { Point { x: @x + other.x, y: @y + other.y } }
pub fn Point.minus(self, other: Point) -> Point { Point { x: @x - other.x, y: @y - other.y } }
pub fn Point.times(self, factor: F64) -> Point { Point { x: @x * factor, y: @y * factor } }
pub fn Point.dot(self, other: Point) -> F64 { @x * other.x + @y * other.y }
pub fn Point.length(self) -> F64 { (@x * @x + @y * @y).sqrt() }
pub fn Point.is_finite(self) -> Bool { @x.is_finite() and @y.is_finite() }

// Neither axis is further from zero than `limit`, or is NaN.
pub spec fn Point.is_within(self, limit: F64) -> Bool {
  -limit <= @x <= limit and -limit <= @y <= limit
}

// Returns the point that's this share of the way to `goal`.
pub fn Point.toward(self, goal: Point, share: F64) -> Point { @plus(goal.minus(self).times(share)) }

pub type RangeLimit = F64 where 0.0 <= it <= 90.0

// How many degrees the eye can turn to each side of straight ahead.
pub data Range { horizontal: RangeLimit, vertical: RangeLimit }

pub spec fn Range.has(self, point: Point) -> Bool {
  -@horizontal <= point.x <= @horizontal and -@vertical <= point.y <= @vertical
}

// Returns as close to `point` as the eye can turn.
pub fn Range.nearest(self, point: Point) -> Point {
  claim @has(result)
  claim if @has(point) { identical(result, point) }

  if point.x.is_nan() or point.y.is_nan() { panic("the model computed a NaN from finite input") }
  Point { x: point.x.clamp(-@horizontal, @horizontal), y: point.y.clamp(-@vertical, @vertical) }
}
