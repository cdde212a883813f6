import /model/geometry { Range }
import /model/settings { Settings }
import ./helpers/lab { mean, run_blank, speeds }

test "drift has the speed that was asked for, at any tick rate" {
  rate = each(60, 1000, 2000)
  samples = run_blank(
    Settings { seed: 1, ticks_per_second: rate, drift_speed: 0.8, blinks_per_minute: 0.0 },
    20 * rate,
  )
  expect samples.all(sample => sample.movement == :drift)
  expect mean(speeds(samples)).is_near(0.8, 0.08)
}

test "drift stops at the edge of the range" {
  range = Range { horizontal: 0.02, vertical: 0.01 }
  samples = run_blank(Settings { seed: 1, range }, 5000)
  expect samples.all(sample => sample.gaze.x.abs() <= 0.02 and sample.gaze.y.abs() <= 0.01)
  expect samples.any(sample => sample.gaze.x.abs() == 0.02)
}
