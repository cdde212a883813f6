import /model/sample { Reading, Sample }
import /model/settings { Settings }
import ./helpers/lab { dot, mean, run, run_blank }

fn reading(sample: Sample) -> Reading { sample.tracker else panic("the tracker lost the eye") }

fn root_mean_square(values: [F64]) -> F64 { mean(values.map(value => value * value)).sqrt() }

test "the tracker's noise has the size that was asked for, and no bias" {
  settings = Settings { seed: 1, blinks_per_minute: 0.0, gaze_noise: 0.2, pupil_noise: 0.01 }
  samples = run(settings, 5000, _ => [dot(1, 10.0, -5.0)])
  across = samples.map(sample => reading(sample).gaze.x - sample.gaze.x)
  up = samples.map(sample => reading(sample).gaze.y - sample.gaze.y)
  pupil = samples.map(sample => reading(sample).pupil_mm / sample.pupil_mm - 1.0)
  for (errors, size) in [(across, 0.2), (up, 0.2), (pupil, 0.01)] {
    expect root_mean_square(errors).is_near(size, size / 20.0)
    expect mean(errors).is_near(0.0, size / 20.0)
  }
}

test "the tracker's noise doesn't change the truth" {
  truth = [0.0, 1.0].map(noise => {
    settings = Settings { seed: 1, blinks_per_minute: 60.0, gaze_noise: noise, pupil_noise: noise }
    samples = run(settings, 3000, tick => [dot(1, F64(tick) / 200.0), dot(2, -5.0)])
    samples.map(sample => Sample { ..sample, tracker: none })
  })

  expect truth[0] == truth[1]
}

test "every blink has a dropout, and outside blinks a perfect tracker tells the truth" {
  rate = each(5, 60, 500)
  settings = Settings {
    seed: 1,
    ticks_per_second: rate,
    blinks_per_minute: 60.0,
    gaze_noise: 0.0,
    pupil_noise: 0.0,
  }

  stretches = run_blank(settings, 10 * rate)
  var blinks = 0
  for stretch in stretches.chunks_by(sample => sample.movement) {
    if stretch[0].movement != :blink {
      for sample in stretch {
        expect sample.tracker == Reading { gaze: sample.gaze, pupil_mm: sample.pupil_mm }
      }
    } else if stretch[stretch.size - 1].tick < 10 * rate - 1 {
      expect stretch.count(sample => sample.tracker is none) * 3 >= stretch.size * 2
      blinks += 1
    }
  }

  expect blinks >= 3
}

test "a dropout has a false downward swing and a small pupil on each side" {
  samples = run_blank(Settings { seed: 1, blinks_per_minute: 60.0 }, 4000)
  lost = samples.find_where(sample => sample.tracker is none) else panic("no blink")
  length = samples[lost..].find_where(sample => sample.tracker is not none) else panic("no end")
  for sample in [samples[lost - 1], samples[lost + length]] {
    expect sample.movement == :blink
    expect reading(sample).gaze.y < sample.gaze.y - 3.0
    expect reading(sample).pupil_mm < 0.6 * sample.pupil_mm
  }
}

// Returns each reading's error in the size of the pupil, as a share of the real one.
fn pupil_errors(samples: [Sample]) -> List<F64> {
  samples.map(sample => reading(sample).pupil_mm / sample.pupil_mm - 1.0)
}

test "a very noisy tracker doesn't make the pupil seem larger" {
  samples = run_blank(Settings { seed: 1, blinks_per_minute: 0.0, pupil_noise: 0.5 }, 5000)
  expect mean(pupil_errors(samples)).is_near(0.0, 0.025)
}

type Percent = Int where 1 <= it <= 100

test "noise of any size has the deviation that was asked for, and no bias" (percent: Percent) {
  share = F64(percent) / 100.0
  settings = Settings {
    seed: 1,
    blinks_per_minute: 0.0,
    gaze_noise: 90.0 * share,
    pupil_noise: share,
  }

  samples = run_blank(settings, 10_000)
  across = samples.map(sample => reading(sample).gaze.x - sample.gaze.x)
  up = samples.map(sample => reading(sample).gaze.y - sample.gaze.y)
  for (errors, size) in [
    (across, 90.0 * share),
    (up, 90.0 * share),
    (pupil_errors(samples), share),
  ] {
    expect root_mean_square(errors).is_near(size, size / 20.0)
    expect mean(errors).is_near(0.0, size / 20.0)
  }
}
