// What a seed decides.

import /model/settings { Settings }
import ./helpers/lab { exact, run_blank }

test "a seed repeats its samples, and another seed doesn't" {
  expect run_blank(Settings { seed: 1 }, 100) == run_blank(Settings { seed: 1 }, 100)
  expect run_blank(Settings { seed: 1 }, 100) != run_blank(Settings { seed: 2 }, 100)
}

// Each source of chance is tried alone, since any other would make two seeds' samples differ.
const still = Settings { ..exact(1), ticks_per_second: 100, gaze_noise: 0.0, pupil_noise: 0.0 }

test "drift, blinks and the tracker's noise each depend on the seed" {
  expect run_blank(still, 500) == run_blank(Settings { ..still, seed: 2 }, 500)

  settings = each(
    Settings { ..still, drift_speed: 0.5 },
    Settings { ..still, blinks_per_minute: 60.0 },
    Settings { ..still, gaze_noise: 0.1 },
    Settings { ..still, pupil_noise: 0.1 },
  )

  expect run_blank(settings, 500) != run_blank(Settings { ..settings, seed: 2 }, 500)
}

test "the tracker's noise has nothing to do with the drift" {
  // Two parts that shared their random numbers would agree on the first sample.
  agreements = List.filled_by(200, seed => {
    settings = Settings { ..still, seed: u64(seed), drift_speed: 0.5, gaze_noise: 0.1 }
    first = run_blank(settings, 1)[0]
    reading = first.tracker else panic("the tracker lost the eye")
    (first.gaze.x > 0.0) == (reading.gaze.x > first.gaze.x)
  })

  expect 75 <= agreements.count(agrees => agrees) <= 125
}
