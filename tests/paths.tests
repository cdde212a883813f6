// The path of a jump, and how it joins the movement on each side.

import /model/geometry { Point, Range, zero }
import /model/sample { Sample }
import /model/scene { Target }
import /model/settings { Settings }
import ./helpers/lab { SeenJump, distance, dot, expect_straight_path, jumps, run, steady }

// Returns the change in true gaze since the sample before, in degrees per second at 1,000 Hz.
fn velocity_at(samples: [Sample], tick: Int) -> Point {
  samples[tick].gaze.minus(samples[tick - 1].gaze).times(1000.0)
}

// Returns how much the velocity at a tick differs from the one before.
fn step_at(samples: [Sample], tick: Int) -> F64 {
  distance(velocity_at(samples, tick - 1), velocity_at(samples, tick))
}

// Returns the jump that takes exactly these ticks.
fn jump_on(samples: [Sample], first: Int, last: Int) -> SeenJump {
  found = jumps(samples)
  found.first_where(jump => jump.start == first and jump.start + jump.ticks - 1 == last)
    else panic("no such jump in {found}")
}

test "pursuit carries on through a jump to catch up" {
  samples = run(steady(2), 800, tick => [dot(1, 0.03 * F64(max(tick - 500, 0)))])
  jump = jump_on(samples, 716, 747)
  expect jump.reason == :catch_up and distance(jump.to, Point { x: 7.013, y: -0.087 }) < 0.001
  expect distance(velocity_at(samples, 716), Point { x: 25.4, y: 0.0 }) <= 5.0
  expect distance(velocity_at(samples, 747), Point { x: 26.7, y: 0.0 }) <= 5.0
}

test "a jump from pursuit to a still target leaves moving, and lands at rest" {
  samples = run(steady(2), 1500, tick => {
    x = 0.02 * F64(tick)
    if tick < 1000 { [dot(1, x)] } else { [dot(1, x, priority: 0.2), dot(2, 20.0, 10.0)] }
  })

  expect distance(jump_on(samples, 1227, 1270).to, Point { x: 20.298, y: 9.58 }) < 0.001
  expect distance(velocity_at(samples, 1227), Point { x: 19.0, y: 0.0 }) <= 5.0
  expect distance(velocity_at(samples, 1270), zero) <= 5.0

  correction = jump_on(samples, 1423, 1445)
  expect correction.reason == :correction
  expect_straight_path(samples[1422].gaze, samples[1423..=1445], 1000)
}

test "a jump from rest to a moving target leaves at rest, and lands moving" {
  samples = run(steady(2), 800, tick => {
    if tick < 500 { [dot(1, 0.0)] } else { [dot(2, -10.0, 0.02 * F64(tick - 500))] }
  })

  expect distance(jump_on(samples, 686, 730).to, Point { x: -9.755, y: 4.193 }) < 0.001
  expect distance(velocity_at(samples, 686), zero) <= 5.0
  expect distance(velocity_at(samples, 730), Point { x: 0.0, y: 10.2 }) <= 5.0
}

type Degrees = Int where -15 <= it <= 15
type Speed = Int where 0 <= it <= 100
type Heading = Int where 0 <= it < 360
type GainPercent = Int where 10 <= it <= 200

// A target in steady motion, which passes (x, y) at tick 700.
data Glide { x: Degrees, y: Degrees, speed: Speed, heading: Heading }
type Rivals = List<Glide> where it.size <= 2

fn Glide.at(self, tick: Int) -> Point {
  angle = F64(@heading).to_radians()
  degrees = F64(@speed * (tick - 700)) / 1000.0
  Point { x: F64(@x) + degrees * angle.cos(), y: F64(@y) + degrees * angle.sin() }
}

test "velocity changes by at most 5 degrees a second across either end of a jump" (
  seed: u64,
  pursuit_percent: GainPercent,
  jump_percent: GainPercent,
  first: Glide,
  rivals: Rivals,
) {
  settings = Settings {
    ..steady(seed),
    range: Range { horizontal: 90.0, vertical: 90.0 },
    pursuit_gain: F64(pursuit_percent) / 100.0,
    jump_gain: F64(jump_percent) / 100.0,
  }

  glides = [first] + rivals
  samples = run(settings, 1400, tick => {
    List.filled_by(glides.size, id => Target { id, position: glides[id].at(tick) })
  })

  for tick in 2..samples.size {
    if (samples[tick - 1].movement == :jump) == (samples[tick].movement == :jump) { continue }

    // The edge of the range stops the eye, and pursuit gives up a tenth of a degree short of it.
    if samples[tick - 2..=tick].any(it => max(it.gaze.x.abs(), it.gaze.y.abs()) > 89.9) { continue }

    // Rounding makes the top speed look like motion that stops and starts. If that's seen on a
    // jump's last tick, it's too late to change the velocity that it lands at.
    before = samples[tick - 1]
    if before.movement == :jump and before.target is some(id) and glides[id].speed == 100 {
      continue
    }

    expect step_at(samples, tick) <= 5.0
  }
}

// Shows a dot that sets off to the right at tick 500, at 30 degrees a second. It draws a jump on
// ticks 716 to 747. From the tick at which that's seen, it has `velocity`, or is gone.
fn change_in_flight(seen_at: Int, velocity: Point?) -> List<Sample> {
  change = seen_at - 80
  run(steady(2), 760, tick => {
    start = Point { x: 0.03 * F64(tick.clamp(500, change) - 500), y: 0.0 }
    if tick < change { return [Target { id: 1, position: start }] }

    onward = velocity else return []
    [Target { id: 1, position: start.plus(onward.times(F64(tick - change) / 1000.0)) }]
  })
}

test "a jump lands at the velocity that it goes on with, if its target turns or goes in mid-flight" {
  velocity: Point? = each(none, Point { x: -30.0, y: 0.0 }, Point { x: 0.0, y: 60.0 })
  seen_at = each(716..747)
  samples = change_in_flight(seen_at, velocity)
  expect distance(jump_on(samples, 716, 747).to, Point { x: 7.013, y: -0.087 }) < 0.001
  expect step_at(samples, 716) <= 5.0 and step_at(samples, 748) <= 5.0

  // The eye isn't thrown onto its new path: its velocity changes by no more than its target's did.
  unchanged = change_in_flight(760, none)
  most = distance(Point { x: 30.0, y: 0.0 }, velocity else zero)
  for tick in 716..=747 {
    expect distance(velocity_at(samples, tick), velocity_at(unchanged, tick)) <= most
  }
}

test "a target that's seen to go on a jump's last tick is too late to slow the landing" {
  samples = change_in_flight(747, none)
  expect samples[..748] == change_in_flight(760, none)[..748]
  expect velocity_at(samples, 748) == zero
}

test "the edge of the range stops a jump's curve, and changes nothing after it" {
  // The eye is going right at 38 degrees a second, and is at 32.6 when it jumps back.
  [wide, narrow] = [45.0, 32.705].map(horizontal => {
    run(Settings { ..steady(2), range: Range { horizontal, vertical: 35.0 } }, 1000, tick => {
      x = 0.04 * F64(tick)
      if tick < 600 { [dot(1, x)] } else { [dot(1, x, priority: 0.2), dot(2, x - 10.0, 10.0)] }
    })
  }) else panic("there are two ranges")

  expect jump_on(narrow, 835, 881) == jump_on(wide, 835, 881)
  expect wide[835..881].any(sample => sample.gaze.x > 32.705)
  expect narrow.map(sample => sample.gaze.x).max() == 32.705
  expect narrow[881..] == wide[881..]
}

test "a jump that lands at the edge lands with only its velocity along that" {
  settings = Settings { ..steady(2), range: Range { horizontal: 20.0, vertical: 35.0 } }
  samples = run(Settings { ..settings, jump_gain: 1.5 }, 300, tick => {
    [dot(1, 12.0 + 0.02 * F64(tick), 0.03 * F64(tick))]
  })

  jump = jumps(samples)[0]
  end = jump.start + jump.ticks
  expect jump.to.x == 20.0 and velocity_at(samples, end).y > 15.0
  expect step_at(samples, end) <= 5.0
}

test "a jump from rest is straight if its target is too slow to pursue, or leads it to the edge" {
  (speed, jump_gain) = each((0.4, 1.0), (20.0, 1.5))
  settings = Settings { ..steady(2), range: Range { horizontal: 20.0, vertical: 35.0 }, jump_gain }
  samples = run(settings, 300, tick => [dot(1, 12.0 + speed * F64(tick) / 1000.0)])
  jump = jumps(samples)[0]
  expect_straight_path(zero, samples[jump.start..jump.start + jump.ticks], 1000)
}

test "a short jump lands at the right velocity while pursuit is turning around at its fastest" {
  // The first target draws the eye to the right, and the second meets it coming the other way.
  start = F64(each(72..80))
  range = Range { horizontal: 90.0, vertical: 90.0 }
  samples = run(Settings { ..steady(2), range, pursuit_gain: 2.0 }, 700, tick => {
    x = 0.099 * F64(tick - 300)
    if tick < 300 { [dot(1, x)] } else { [dot(1, x, priority: 0.1), dot(2, start - x)] }
  })

  jump = jumps(samples).first_where(jump => jump.target == 2) else panic("no jump")
  end = jump.start + jump.ticks
  expect velocity_at(samples, jump.start - 1).x > 150.0 and jump.ticks < 40
  expect step_at(samples, jump.start) <= 5.0 and step_at(samples, end) <= 5.0
}
