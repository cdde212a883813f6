// Answers that may surprise a laboratory. They're meant, and README.md warns of them.

import math { tau }
import /model/geometry { Point, zero }
import /model/sample { Reason, Sample }
import /model/settings { Settings }
import ./helpers/lab { SeenBlink, blinks, distance, dot, exact, jumps, look_at, look_away }
import ./helpers/lab { only_jump, run, run_scenes, seeds, steady }

// Each of `expected` is a jump's reason, and the x and y where it lands.
fn expect_landings(samples: [Sample], expected: [(Reason, F64, F64)]) {
  made = jumps(samples)
  expect made.size == expected.size
  for i, (reason, x, y) in expected {
    expect made[i].reason == reason and distance(made[i].to, Point { x, y }) < 1e-9
  }
}

test "opposite is through straight ahead, and not through the cross" {
  for seed in seeds[..100] {
    samples = run_scenes(Settings { ..exact(seed), unseen_scatter: 0.0 }, 2000, tick => {
      if tick < 1000 { look_at(1, [dot(1, 10.0)]) } else { look_away(2, [dot(2, 5.0)]) }
    })

    expect_landings(samples, [(:new_target, 10.0, 0.0), (:away, -5.0, 0.0)])
  }
}

// Target 2 is shown beside the cross for a while. Then an id is named, 500 ticks before it's shown
// on the other side.
fn name_early(seed: u64, id: Int) -> List<Sample> {
  cross = dot(1, 0.0)
  run_scenes(Settings { ..exact(seed), unseen_scatter: 0.0 }, 3000, tick => match tick {
    500..=999 => look_at(1, [cross, dot(2, 8.0, 6.0)])
    2000..=2499 => look_at(id, [cross])
    2500..=2999 => look_at(id, [cross, dot(id, -8.0)])
    else => look_at(1, [cross])
  })
}

test "an id that's used again sends the eye to its old place, and a new one doesn't" {
  for seed in seeds[..100] {
    expect_landings(name_early(seed, 2), [(:remembered, 8.0, 6.0), (:new_target, -8.0, 0.0)])
    expect_landings(name_early(seed, 3), [(:new_target, -8.0, 0.0)])
  }
}

test "a brief flash or a weak dot draws no lapse, even at a rate of 1" {
  set_time_limit(120s)
  (priority, gone_at) = each((1.0, 550), (0.3, 3000))
  (cross, lure) = (dot(1, 0.0), dot(2, 8.0, 6.0, priority))
  for seed in seeds {
    samples = run_scenes(Settings { ..steady(seed), lapse_rate: 1.0 }, 3000, tick => {
      look_at(1, if 500 <= tick < gone_at { [cross, lure] } else { [cross] })
    })

    expect samples.all(sample => sample.reason != :lapse)
  }
}

test "a dot that's shown a tick before its instruction draws no lapse, even at a rate of 1" {
  set_time_limit(120s)
  for seed in seeds {
    samples = run_scenes(Settings { ..steady(seed), lapse_rate: 1.0 }, 2000, tick => {
      shown = if tick < 1000 { dot(1, 0.0) } else { dot(2, 10.0) }
      if tick <= 1000 { look_at(1, [shown]) } else { look_away(2, [shown]) }
    })

    expect samples.all(sample => sample.reason != :lapse)
  }
}

// Shows seed 10 a dot for ten ticks.
fn flash_at(start: Int) -> List<Sample> {
  run(Settings { seed: 10 }, 8000, tick => if 0 <= tick - start < 10 { [dot(1, 10.0)] } else { [] })
}

test "a flash that's in view as a blink starts is taken to stay through it" {
  samples = flash_at(6954)
  expect blinks(samples).has(SeenBlink { start: 6964, end: 7070 })
  expect only_jump(samples).reason == :new_target and only_jump(samples).start == 7168
  expect jumps(flash_at(6953)).is_empty()
}

test "with no instruction, a flickering target is hardly looked at" {
  set_time_limit(120s)
  lookers = seeds[..200].count(seed => {
    samples =
      run(Settings { seed }, 10_000, tick => if tick % 100 < 50 { [dot(1, 10.0)] } else { [] })
    not jumps(samples).is_empty()
  })

  expect lookers == 61
}

test "gaze overshoots a swinging target" {
  (hertz, expected) = each((0.5, 14.15), (1.0, 21.85))
  samples = run(Settings { seed: 1 }, 20_000, tick => {
    [dot(1, 10.0 * (tau * hertz * F64(tick * 60 / 1000) / 60.0).sin())]
  })

  furthest = samples.map(sample => distance(sample.gaze, zero)).max() else panic("no samples")
  expect furthest.is_near(expected, 0.01)
}
