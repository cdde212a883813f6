// Times are in seconds and come from the settings. At the typical 1,000 Hz, a tick that's taken for
// a millisecond would go unnoticed, as would a typical time that's used in place of the setting.

import /model/scene { Scene }
import /model/settings { Settings }
import ./helpers/lab { dot, exact, jumps, mean, run, run_blank, run_scenes, speeds }

test "the typical settings are those that README.md gives" {
  typical = Settings.typical(7)
  expect typical.seed == 7 and typical.ticks_per_second == 1000
  expect (typical.reaction_delay_ms, typical.cancelable_ms, typical.committed_ms) == (80, 40, 30)
  expect (typical.jump_gain, typical.pursuit_gain, typical.drift_speed) == (0.95, 0.95, 0.5)
  expect (typical.blinks_per_minute, typical.blink_ms, typical.pupil_lag_ms) == (12.0, 150, 170)
  expect (typical.memory_ms, typical.look_away_ms, typical.unseen_scatter) == (5000, 100, 0.1)
  expect typical.lapse_rate == 0.1
}

test "samples are numbered and timed from zero" {
  samples = run_blank(Settings { seed: 1, ticks_per_second: 250 }, 251)
  expect samples[0].tick == 0 and samples[0].seconds == 0.0
  expect samples[250].tick == 250 and samples[250].seconds == 1.0
}

test "the median urge takes the rise time that was asked for" {
  (rate, rise) = each((500, 20), (200, 300), (2000, 100))
  waits = List.filled_by(61, seed => {
    settings = Settings { ..exact(u64(seed)), ticks_per_second: rate, urge_rise_ms: rise }
    samples = run(settings, (100 + 3 * rise) * rate / 1000, _ => [dot(1, 8.0)])
    samples.first_where(sample => sample.planning == :cancelable)?.seconds else F64.infinity()
  })

  expect ((waits.sorted()[30] - 0.08) * 1000.0 / F64(rise)).is_near(1.0, 0.15)
}

test "a jump lands on a moving target, whatever the rate and the delays" {
  rate = each(250, 1000, 4000)
  (reaction_delay_ms, cancelable_ms, committed_ms) = each((80, 40, 30), (200, 10, 120), (20, 90, 5))
  settings = Settings {
    ..exact(1),
    ticks_per_second: rate,
    reaction_delay_ms,
    cancelable_ms,
    committed_ms,
  }

  // It's redrawn 50 times a second.
  samples = run(settings, rate, tick => [dot(1, 10.0, 0.2 * F64(tick * 50 / rate))])
  jump = jumps(samples)[0]
  expect jump.to.y.is_near(10.0 * F64(jump.start + jump.ticks) / F64(rate), 0.1)
}

test "pursuit gets two thirds of the way to its speed in 65 ms, at any rate" {
  rate = each(200, 1000, 4000)
  samples = run(Settings { ..exact(1), ticks_per_second: rate }, rate, tick => {
    [dot(1, 4.0 * F64(max(tick - rate / 2, 0)) / F64(rate))]
  })

  onset = samples.find_where(sample => sample.movement == :pursuit) else panic("no pursuit")
  expect speeds(samples[onset - 1..])[65 * rate / 1000 - 1].is_near(0.95 * 4.0 * 0.66, 0.05)
}

test "drift keeps its direction for about 50 ms, at any rate" {
  rate = each(100, 1000)
  settings = Settings { ..exact(1), ticks_per_second: rate, drift_speed: 0.5 }
  samples = run_blank(settings, 30 * rate)
  steps = List.filled_by(samples.size - 1, i => samples[i + 1].gaze.y - samples[i].gaze.y)
  lag = rate / 20
  alike = mean(List.filled_by(steps.size - lag, i => steps[i] * steps[i + lag]))
  expect (alike / mean(steps.map(step => step * step))).is_near(0.37, 0.1)
}

test "the eye takes turns among targets at the same pace, at any rate" {
  counts = [200, 2000].map(rate => {
    settings = Settings { ..exact(1), ticks_per_second: rate, urge_rise_ms: 20 }
    jumps(run(settings, 20 * rate, _ => [dot(1, -5.0), dot(2, 5.0, priority: 0.5)])).size
  })

  expect counts[0] > 20 and (F64(counts[0]) / F64(counts[1])).is_near(1.0, 0.1)
}

test "the pupil responds after the delays that were asked for" {
  settings = Settings { seed: 1, ticks_per_second: 500, reaction_delay_ms: 31, pupil_lag_ms: 400 }
  samples = run_scenes(settings, 300, _ => Scene { targets: [], luminance: 0.0 })
  expect samples.find_where(sample => sample.pupil_mm != samples[0].pupil_mm) == 16 + 200
}
