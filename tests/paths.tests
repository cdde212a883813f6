// The path of a jump, and how it joins the movement on each side.

import /model/geometry { Point, Range, zero }
import /model/sample { Sample }
import /model/scene { Target }
import /model/settings { Settings }
import ./lab { SeenJump, distance, dot, expect_straight_path, jumps, run, steady }

// Returns the change in true gaze since the sample before, in degrees per second at 1,000 Hz.
fn velocity_at(samples: [Sample], tick: Int) -> Point {
  samples[tick].gaze.minus(samples[tick - 1].gaze).times(1000.0)
}

// Returns the jump that takes exactly these ticks.
fn jump_on(samples: [Sample], first: Int, last: Int) -> SeenJump {
  found = jumps(samples)
  found.first_where(jump => jump.start == first and jump.start + jump.ticks - 1 == last)
    else panic("no such jump in {found}")
}

test "pursuit carries on through a jump to catch up" {
  samples = run(steady(2), 800, tick => [dot(1, 0.03 * F64(max(tick - 500, 0)))])
  jump = jump_on(samples, 716, 747)
  expect jump.reason == :catch_up and distance(jump.to, Point { x: 7.013, y: -0.087 }) < 0.001
  expect distance(velocity_at(samples, 716), Point { x: 25.4, y: 0.0 }) <= 5.0
  expect distance(velocity_at(samples, 747), Point { x: 26.7, y: 0.0 }) <= 5.0
}

test "a jump from pursuit to a still target leaves moving, and lands at rest" {
  samples = run(steady(2), 1500, tick => {
    x = 0.02 * F64(tick)
    if tick < 1000 { [dot(1, x)] } else { [dot(1, x, priority: 0.2), dot(2, 20.0, 10.0)] }
  })

  expect distance(jump_on(samples, 1227, 1270).to, Point { x: 20.298, y: 9.58 }) < 0.001
  expect distance(velocity_at(samples, 1227), Point { x: 19.0, y: 0.0 }) <= 5.0
  expect distance(velocity_at(samples, 1270), zero) <= 5.0

  correction = jump_on(samples, 1423, 1445)
  expect correction.reason == :correction
  expect_straight_path(samples[1422].gaze, samples[1423..=1445], 1000)
}

test "a jump from rest to a moving target leaves at rest, and lands moving" {
  samples = run(steady(2), 800, tick => {
    if tick < 500 { [dot(1, 0.0)] } else { [dot(2, -10.0, 0.02 * F64(tick - 500))] }
  })

  expect distance(jump_on(samples, 686, 730).to, Point { x: -9.755, y: 4.193 }) < 0.001
  expect distance(velocity_at(samples, 686), zero) <= 5.0
  expect distance(velocity_at(samples, 730), Point { x: 0.0, y: 10.2 }) <= 5.0
}

type Degrees = Int where -15 <= it <= 15
type Speed = Int where 0 <= it <= 100
type Heading = Int where 0 <= it < 360
type GainPercent = Int where 10 <= it <= 200

// A target in steady motion, which passes (x, y) at tick 700.
data Glide { x: Degrees, y: Degrees, speed: Speed, heading: Heading }
type Rivals = List<Glide> where it.size <= 2

fn Glide.at(self, tick: Int) -> Point {
  angle = F64(@heading).to_radians()
  degrees = F64(@speed * (tick - 700)) / 1000.0
  Point { x: F64(@x) + degrees * angle.cos(), y: F64(@y) + degrees * angle.sin() }
}

test "velocity changes by at most 5 degrees a second across either end of a jump" (
  seed: u64,
  pursuit_percent: GainPercent,
  jump_percent: GainPercent,
  first: Glide,
  rivals: Rivals,
) {
  settings = Settings {
    ..steady(seed),
    range: Range { horizontal: 90.0, vertical: 90.0 },
    pursuit_gain: F64(pursuit_percent) / 100.0,
    jump_gain: F64(jump_percent) / 100.0,
  }

  glides = [first] + rivals
  samples = run(settings, 1400, tick => {
    List.filled_by(glides.size, id => Target { id, position: glides[id].at(tick) })
  })

  for tick in 2..samples.size {
    if (samples[tick - 1].movement == :jump) == (samples[tick].movement == :jump) { continue }

    // The edge of the range stops the eye, and pursuit gives up a tenth of a degree short of it.
    if samples[tick - 2..=tick].any(it => max(it.gaze.x.abs(), it.gaze.y.abs()) > 89.9) { continue }

    expect distance(velocity_at(samples, tick - 1), velocity_at(samples, tick)) <= 5.0
  }
}
