// A blink hides when a target moved, which mustn't make slow steps look like motion.

import /model/sample { Sample }
import /model/settings { Settings }
import ./helpers/lab { dot, run }

fn is_by_jumps_alone(samples: [Sample]) -> Bool {
  samples.all(sample => sample.movement != :pursuit and sample.reason != :catch_up)
}

test "a target that steps ten times a second is never pursued" {
  set_time_limit(120s)
  for seed in 0..100 {
    expect is_by_jumps_alone(run(Settings { seed: u64(seed) }, 60_000, tick => {
      [dot(1, if tick / 100 % 2 == 1 { 5.0 } else { -5.0 })]
    }))
  }
}

test "motion on a slow display is followed by jumps alone" {
  set_time_limit(120s)
  frame_rate = each(10, 15)
  for seed in 0..100 {
    expect is_by_jumps_alone(run(Settings { seed: u64(seed) }, 60_000, tick => {
      // It goes back and forth between -10 and 10 degrees, at 10 degrees a second.
      seconds = F64(tick * frame_rate / 1000) / F64(frame_rate)
      [dot(1, 10.0 - 10.0 * (seconds % 4.0 - 2.0).abs())]
    }))
  }
}

test "a target that really moves is followed straight after each blink" {
  var blinks = 0
  for seed in 0..100 {
    samples = run(Settings { seed: u64(seed), blinks_per_minute: 60.0 }, 6000, tick => {
      [dot(1, F64(tick * 60 / 1000) / 6.0 - 20.0)]
    })

    for stretch in samples.chunks_by(sample => sample.movement) {
      if stretch[0].movement != :blink or stretch[0].tick <= 1000 { continue }

      next = samples.get(stretch[0].tick + stretch.size) else continue
      expect next.reason == :following
      blinks += 1
    }
  }

  expect blinks > 300
}

type Tenths = Int where -50 <= it <= 50
type Hold = Int where 51 <= it <= 150
type Steps = List<(Tenths, Hold)> where 2 <= it.size <= 6
type BlinkRate = Int where 30 <= it <= 600
type Time = Int where 1 <= it <= 300

test "a target that stands for over 50 ms between steps is never pursued, whenever the eye blinks" (
  seed: u64,
  steps: Steps,
  blink_rate: BlinkRate,
  blink_ms: Time,
  reaction_delay_ms: Time,
) {
  settings = Settings { seed, blinks_per_minute: F64(blink_rate), blink_ms, reaction_delay_ms }
  xs = steps.flat_map(((tenths, hold)) => List.filled(hold, F64(tenths) / 10.0))
  expect is_by_jumps_alone(run(settings, 5000, tick => [dot(1, xs[tick % xs.size])]))
}
