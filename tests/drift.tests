import /model/geometry { Range }
import /model/settings { Settings }
import ./helpers/lab { mean, run_blank, speeds }

test "samples are numbered and timed from zero" {
  samples = run_blank(Settings { seed: 1, ticks_per_second: 250 }, 251)
  expect samples[0].tick == 0 and samples[0].seconds == 0.0
  expect samples[250].tick == 250 and samples[250].seconds == 1.0
}

test "drift has the speed that was asked for, at any tick rate" {
  rate = each(60, 1000, 2000)
  samples = run_blank(
    Settings { seed: 1, ticks_per_second: rate, drift_speed: 0.8, blinks_per_minute: 0.0 },
    20 * rate,
  )
  expect samples.all(sample => sample.movement == :drift)
  expect mean(speeds(samples)).is_near(0.8, 0.08)
}

test "drift stops at the edge of the range" {
  range = Range { horizontal: 0.02, vertical: 0.01 }
  samples = run_blank(Settings { seed: 1, range }, 5000)
  expect samples.all(sample => sample.gaze.x.abs() <= 0.02 and sample.gaze.y.abs() <= 0.01)
  expect samples.any(sample => sample.gaze.x.abs() == 0.02)
}

test "a seed repeats its samples, and another seed doesn't" {
  expect run_blank(Settings { seed: 1 }, 100) == run_blank(Settings { seed: 1 }, 100)
  expect run_blank(Settings { seed: 1 }, 100) != run_blank(Settings { seed: 2 }, 100)
}
