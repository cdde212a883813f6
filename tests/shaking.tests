// A target that shakes isn't one that moves.

import random
import /model/geometry { Point, zero }
import /model/sample { Sample }
import /model/settings { Settings }
import ./helpers/lab { distance, dot, gain, run, steady }

// Goes through -0.1, 0 and 0.1 degrees, and round again.
fn cycle(frame: Int) -> F64 { 0.1 * F64(frame % 3 - 1) }

// Shows a dot where `position_at` puts it for each frame.
fn show(seed: u64, ticks: Size, frame_rate: Int, position_at: fn(Int) -> Point) -> List<Sample> {
  run(Settings { seed }, ticks, tick => {
    position = position_at(tick * frame_rate / 1000)
    [dot(1, position.x, position.y)]
  })
}

fn furthest(samples: [Sample]) -> F64 {
  samples.map(sample => distance(sample.gaze, zero)).max() else panic("no samples")
}

test "gaze stays within a degree of a target that cycles in place" {
  set_time_limit(120s)
  frame_rate = each(60, 240, 1000)
  for seed in 0..100 {
    samples = show(u64(seed), 10_000, frame_rate, frame => Point { x: cycle(frame), y: 0.0 })
    expect furthest(samples) <= 1.0
  }
}

test "gaze stays within a degree of a target whose position is noisy" {
  set_time_limit(120s)
  frame_rate = each(60, 240, 1000)
  var rng = random.new(1)
  for seed in 0..100 {
    noise = List.filled_by(10_000, _ => Point { x: rng.normal(), y: rng.normal() }.times(0.02))
    expect furthest(show(u64(seed), 10_000, frame_rate, frame => noise[frame])) <= 1.0
  }
}

test "a target that shakes and then moves is followed" {
  for seed in 0..100 {
    samples = run(steady(u64(seed)), 4000, tick => {
      frame = tick * 60 / 1000
      [dot(1, if tick < 2000 { cycle(frame) } else { F64(frame - 120) / 6.0 })]
    })

    expect samples[3000..].all(sample => sample.reason is :following | :catch_up)
    expect 0.9 <= gain(samples, 3000, 10.0) <= 1.0
  }
}

test "a target that shakes in a circle isn't followed, though no hop undoes the one before" {
  samples = show(1, 5000, each(240, 1000), frame => {
    Point { x: 0.1 * (0.3 * F64(frame)).cos(), y: 0.1 * (0.3 * F64(frame)).sin() }
  })

  expect furthest(samples) <= 1.0 and samples[1000..].all(sample => sample.movement != :pursuit)
}

test "a target that shakes as it travels is followed by jumps alone, if it keeps turning back" {
  (frame_rate, is_pursued) = each((60, true), (1000, false))
  samples = run(steady(1), 4000, tick => {
    frame = tick * frame_rate / 1000
    [dot(1, 10.0 * F64(frame) / F64(frame_rate) + 0.2 * cycle(frame))]
  })

  expect samples.any(sample => sample.movement == :pursuit) == is_pursued
  expect samples[1000..].all(sample => sample.gaze.x.is_near(10.0 * sample.seconds, 4.0))
}

// In hundredths of a degree.
type Offset = Int where -7 <= it <= 7
type Places = List<(Offset, Offset)> where 2 <= it.size <= 5
type FrameRate = Int where 60 <= it <= 1000

// The first second is left out, since the start of a shake can't be told from motion.
test "the eye holds still on a target that goes round any few places close together" (
  seed: u64,
  places: Places,
  frame_rate: FrameRate,
) {
  samples = run(Settings { seed, blinks_per_minute: 60.0 }, 4000, tick => {
    (x, y) = places[tick * frame_rate / 1000 % places.size]
    [dot(1, F64(x) / 100.0, F64(y) / 100.0)]
  })

  expect furthest(samples[1000..]) <= 1.0
  expect samples[1000..].all(sample => sample.reason is not :following | :catch_up)
}
