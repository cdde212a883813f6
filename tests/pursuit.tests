import math { tau }
import /model/geometry { Point, Range }
import /model/sample { Movement, Sample }
import /model/settings { Settings }
import ./helpers/lab { distance, dot, exact, jumps, mean, run, speeds }

// Shows a dot straight ahead until tick 500, and from then on at `x_at(seconds)`, at 60 frames a
// second.
fn trial(settings: Settings, ticks: Size, x_at: fn(F64) -> F64) -> List<Sample> {
  run(settings, ticks, tick => {
    [dot(1, if tick < 500 { 0.0 } else { x_at(F64((tick - 500) * 60 / 1000) / 60.0) })]
  })
}

// The same, for a dot that moves at a steady velocity in any direction.
fn ramp(settings: Settings, ticks: Size, velocity: Point) -> List<Sample> {
  run(settings, ticks, tick => {
    seconds = F64(max(tick - 500, 0) * 60 / 1000) / 60.0
    [dot(1, velocity.x * seconds, velocity.y * seconds)]
  })
}

fn pursuit_speed(samples: [Sample]) -> F64 {
  every_speed = speeds(samples)
  pursued = samples[1..].filter(sample => sample.movement == :pursuit)
  mean(pursued.map(sample => every_speed[sample.tick - samples[1].tick]))
}

test "a ramp is followed at the pursuit gain, after a jump to catch up" {
  speed = each(8.0, -15.0, 25.0)
  samples = trial(exact(1), 2000, seconds => speed * seconds)
  expect samples.find_where(sample => sample.movement == :pursuit) is some(onset)
    and 580 <= onset <= 640
  expect pursuit_speed(samples[1200..]).is_near(0.95 * speed.abs(), 0.1)

  made = jumps(samples)
  expect 1 <= made.size <= 3 and made.all(jump => jump.reason == :catch_up)
  for sample in samples[1000..] {
    expect sample.gaze.x.is_near(speed * (sample.seconds - 0.5), 0.5 + 0.06 * speed.abs())
    expect sample.movement == :jump or (sample.reason == :following and sample.target == 1)
  }
}

test "a ramp is followed up, down and at a slant" {
  (x, y) = each((0.0, 10.0), (0.0, -10.0), (12.0, 5.0), (-6.0, -8.0))
  samples = ramp(exact(1), 2000, Point { x, y })
  expect samples[1200..].count(sample => sample.movement == :pursuit) > 750
  for sample in samples[1200..] {
    if sample.movement == :jump { continue }

    before = samples[sample.tick - 1].gaze
    expect sample.reason == :following
    expect ((sample.gaze.x - before.x) * 1000.0).is_near(0.95 * x, 0.2)
    expect ((sample.gaze.y - before.y) * 1000.0).is_near(0.95 * y, 0.2)
  }
}

// This is Rashbass's step-ramp (1961).
test "a target that steps back and then heads for the eye is followed without a jump" {
  samples = trial(exact(1), 1200, seconds => 10.0 * seconds - 2.0)
  expect jumps(samples).is_empty()
  expect samples[1199].movement == :pursuit
}

test "the eye coasts to a stop when its target goes" {
  samples = run(exact(1), 1600, tick => if tick < 1000 { [dot(1, F64(tick) / 100.0)] } else { [] })
  expect samples[1079].reason == :following and samples[1080].reason == :coasting
  expect samples[1080].target is none and samples[1599].reason == :idle
}

test "only the chosen target is followed" {
  samples = run(exact(1), 1500, tick => [dot(1, 0.0), dot(2, F64(tick) / 100.0, 5.0, 0.2)])
  expect samples.all(sample => sample.movement == :drift)
}

test "with no pursuit gain, a moving target is tracked by jumps alone" {
  samples = trial(Settings { ..exact(1), pursuit_gain: 0.0 }, 2000, seconds => 10.0 * seconds)
  expect samples.all(sample => sample.movement != :pursuit)

  // It takes about 250 ms to fall a degree behind, plan a jump and make it.
  expect 5 <= jumps(samples).size <= 6
}

test "a swinging target is followed through its turns" {
  samples = trial(exact(1), 5500, seconds => 10.0 * (0.4 * tau * seconds).sin())
  for sample in samples[1000..] {
    expect sample.gaze.x.is_near(10.0 * (0.4 * tau * (sample.seconds - 0.5)).sin(), 3.5)
  }

  expect samples[1000..].count(sample => sample.movement == :pursuit) > 3800
}

test "an eye that's stopped by the edge of its range isn't labeled as pursuing" {
  settings = Settings { ..exact(1), range: Range { horizontal: 10.0, vertical: 10.0 } }
  samples = trial(settings, 2000, seconds => 20.0 * seconds)
  for i, speed in speeds(samples) { expect samples[i + 1].movement != :pursuit or speed > 0.0 }
  expect samples[1999].reason == :fixating and samples[1999].gaze.x > 9.5
}

test "pursuit carries on to each edge of the range, and ends there" {
  range = each(Range { horizontal: 5.0, vertical: 12.0 }, Range { horizontal: 12.0, vertical: 5.0 })
  (x, y) = each((1.0, 0.0), (-1.0, 0.0), (0.0, 1.0), (0.0, -1.0))
  edge = Point { x: x * range.horizontal, y: y * range.vertical }

  // An eye that's faster than its target gets to the edge first, with no help from a jump.
  settings = Settings { ..exact(1), range, pursuit_gain: 1.2 }
  samples = ramp(settings, 3000, Point { x: 8.0 * x, y: 8.0 * y })
  last = samples.last_where(sample => sample.movement == :pursuit) else panic("no pursuit")
  expect distance(last.gaze, edge).is_near(0.1, 0.01)
  expect samples[2999].reason == :fixating
}

test "a jump to a still target ends pursuit" {
  // At full gain, no jump to catch up can be under way when the first target goes.
  samples = run(Settings { ..exact(1), pursuit_gain: 1.0 }, 1600, tick => if tick < 1000 {
    [dot(1, F64(tick) / 40.0)]
  } else {
    [dot(2, 0.0)]
  })

  jump = jumps(samples).last() else panic("no jump")
  expect samples[jump.start - 1].reason == :coasting
  expect samples[jump.start + jump.ticks..].all(sample => sample.reason == :fixating)
}

test "drift makes pursuit a little uneven" {
  samples = trial(Settings { ..exact(1), drift_speed: 0.5 }, 2000, seconds => 10.0 * seconds)
  sideways =
    samples[1000..].filter(sample => sample.movement == :pursuit).map(sample => sample.gaze.y)
  expect sideways[0] != sideways[1] and sideways.all(y => y.abs() < 1.0)
}

test "pursuit is for speeds from half a degree a second to a hundred" {
  (speed, is_pursued) = each((0.5, false), (0.55, true), (98.0, true), (102.0, false))
  settings = Settings { ..exact(1), range: Range { horizontal: 90.0, vertical: 90.0 } }
  samples = run(settings, 800, tick => [dot(1, speed * F64(tick) / 1000.0)])
  expect samples.any(sample => sample.movement == :pursuit) == is_pursued
}

test "a target that moves outside the range is followed as its nearest point is" {
  settings = Settings { ..exact(1), range: Range { horizontal: 10.0, vertical: 10.0 } }
  outside = run(settings, 1500, tick => [dot(1, 40.0 - F64(tick) / 100.0, F64(tick) / 200.0)])
  expect outside == run(settings, 1500, tick => [dot(1, 10.0, F64(tick) / 200.0)])
  expect outside[1499].reason == :following
}

test "at the edge, only a target's motion along it can keep pursuit going" {
  (upward, movement) = each((0.2, Movement.drift), (2.0, Movement.pursuit))
  range = Range { horizontal: 10.0, vertical: 10.0 }
  settings = Settings { ..exact(1), range, pursuit_gain: 1.2 }
  samples = ramp(settings, 2000, Point { x: 8.0, y: upward })

  // The eye is at the edge, and the target is still on its way.
  at_edge = samples.find_where(sample => sample.gaze.x > 9.9) else panic("it never got there")
  expect at_edge < 1750 and samples[at_edge + 1].movement == movement
}

test "drift against the edge doesn't hold back pursuit away from it" {
  range = Range { horizontal: 10.0, vertical: 10.0 }
  var departures = 0
  for seed in 0..20 {
    settings = Settings { ..exact(u64(seed)), range, drift_speed: 2.0 }
    samples = run(settings, 900, tick => [dot(1, 13.0 - F64(tick) / 200.0)])
    for sample in samples[1..] {
      if sample.movement == :pursuit and samples[sample.tick - 1].gaze.x == 10.0 {
        expect sample.gaze.x < 10.0
        departures += 1
      }
    }
  }

  expect departures > 0
}

test "a jump that falls well short doesn't go backward in pursuit" {
  settings = Settings { ..exact(1), jump_gain: 0.2, committed_ms: 200 }
  samples = ramp(settings, 1900, Point { x: 30.0, y: 0.0 })
  made = jumps(samples)
  expect made.size >= 3 and made.all(jump => jump.to.x > samples[jump.start - 1].gaze.x)
}

type Percent = Int where 10 <= it <= 150
type Speed = Int where 15 <= it <= 30
type Heading = Int where 0 <= it < 360
type Wait = Int where 1 <= it <= 200

test "in steady pursuit, a jump goes its gain's share of the way to its target" (
  percent: Percent,
  speed: Speed,
  heading: Heading,
  committed_ms: Wait,
) {
  settings = Settings {
    ..exact(1),
    range: Range { horizontal: 90.0, vertical: 90.0 },
    jump_gain: F64(percent) / 100.0,
    pursuit_gain: 0.7,
    committed_ms,
  }

  angle = F64(heading).to_radians()
  velocity = Point { x: angle.cos(), y: angle.sin() }.times(F64(speed))
  samples = ramp(settings, 2900, velocity)
  steady = jumps(samples).filter(jump => 1200 < jump.start < 2800)
  expect not steady.is_empty()
  for jump in steady {
    from = samples[jump.start - 1].gaze
    at_start = velocity.times(F64(jump.start - 500) / 1000.0)

    // The target moves on for as long as a jump all the way to it would take.
    target = at_start.plus(velocity.times(0.021 + 0.0022 * distance(from, at_start)))
    expect distance(jump.to, from.toward(target, settings.jump_gain)) < 0.01 * F64(speed)
  }
}
