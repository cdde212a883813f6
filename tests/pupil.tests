import /model/scene { Scene }
import /model/settings { Settings }
import ./lab { gray, run_scenes }

// Returns the pupil's diameter at each tick, when the luminance changes at tick 10.
fn diameters(settings: Settings, ticks: Size, luminance: F64) -> List<F64> {
  samples = run_scenes(settings, ticks, tick => {
    Scene { targets: [], luminance: if tick < 10 { gray } else { luminance } }
  })

  samples.map(sample => sample.pupil_mm)
}

test "the pupil starts to move after the reaction delay and its own lag" {
  // At 60 Hz, 80 ms rounds up to 5 ticks, and 170 ms to 11.
  (rate, delay) = each((1000, 250), (60, 16))
  sizes = diameters(Settings { seed: 1, ticks_per_second: rate }, 300, each(0.0, 500.0))
  expect sizes.find_where(size => size != sizes[0]) == 10 + delay
}

test "the pupil settles at the size that suits the light" {
  (luminance, expected) = each((0.0, 7.9), (1.0, 4.9), (100.0, 2.908), (F64.max_value(), 1.9))
  sizes = diameters(Settings { seed: 1, ticks_per_second: 100 }, 1500, luminance)
  expect sizes[1499].is_near(expected, 0.01)
}

test "the pupil closes faster than it opens" {
  closing = diameters(Settings { seed: 1 }, 1000, 1000.0)
  opening = diameters(Settings { seed: 1 }, 1000, 1.0)
  expect (closing[0] - closing[999]) / (closing[0] - 2.399) > 0.9
  expect 0.3 < (opening[999] - opening[0]) / (4.9 - opening[0]) < 0.5
}

test "the pupil holds still if the first scene is as bright as what it's adapted to" {
  (luminance, expected) = each((0.0, 7.9), (1.0, 4.9), (100.0, 2.908))
  settings = Settings { seed: 1, adapted_luminance: luminance }
  samples = run_scenes(settings, 500, _ => Scene { targets: [], luminance })
  expect samples[0].pupil_mm.is_near(expected, 0.001)
  expect samples.all(sample => sample.pupil_mm == samples[0].pupil_mm)
}
