import /model/sample { Sample }
import /model/scene { Scene }
import /model/settings { Settings }
import ./helpers/lab { dot, gray, run_scenes }
import ./helpers/trials { expect_known_blink, known_blink }

// Returns the pupil's diameter at each tick, when the luminance changes at tick 10.
fn diameters(settings: Settings, ticks: Size, luminance: F64) -> List<F64> {
  samples = run_scenes(settings, ticks, tick => {
    Scene { targets: [], luminance: if tick < 10 { gray } else { luminance } }
  })

  samples.map(sample => sample.pupil_mm)
}

test "the pupil starts to move after the reaction delay and its own lag" {
  // At 60 Hz, 80 ms rounds up to 5 ticks, and 170 ms to 11.
  (rate, delay) = each((1000, 250), (60, 16))
  sizes = diameters(Settings { seed: 1, ticks_per_second: rate }, 300, each(0.0, 500.0))
  expect sizes.find_where(size => size != sizes[0]) == 10 + delay
}

test "the pupil settles at the size that suits the light" {
  (luminance, expected) = each((0.0, 7.9), (1.0, 4.9), (100.0, 2.908), (F64.max_value(), 1.9))
  sizes = diameters(Settings { seed: 1, ticks_per_second: 100 }, 1500, luminance)
  expect sizes[1499].is_near(expected, 0.01)
}

test "the pupil closes faster than it opens" {
  closing = diameters(Settings { seed: 1 }, 1000, 1000.0)
  opening = diameters(Settings { seed: 1 }, 1000, 1.0)
  expect (closing[0] - closing[999]) / (closing[0] - 2.399) > 0.9
  expect 0.3 < (opening[999] - opening[0]) / (4.9 - opening[0]) < 0.5
}

test "the pupil holds still if the first scene is as bright as what it's adapted to" {
  (luminance, expected) = each((0.0, 7.9), (1.0, 4.9), (100.0, 2.908))
  settings = Settings { seed: 1, adapted_luminance: luminance }
  samples = run_scenes(settings, 500, _ => Scene { targets: [], luminance })
  expect samples[0].pupil_mm.is_near(expected, 0.001)
  expect samples.all(sample => sample.pupil_mm == samples[0].pupil_mm)
}

// The pupil holds still from the last tick on which light from before the blink reaches it, until
// light from after the blink does.
const held_from = known_blink.start - 1 + 250
const held_until = known_blink.end + 250

// Returns the pupil's diameter at each tick, when the luminance differs for a while. `from` and
// `until` are counted from the start of the blink.
fn diameters_around_blink(luminance: F64, from: Int, until: Int) -> List<F64> {
  samples = run_scenes(Settings { seed: 1 }, 5000, tick => {
    Scene {
      targets: [dot(1, 0.0)],
      luminance: if from <= tick - known_blink.start < until { luminance } else { gray },
    }
  })

  expect_known_blink(samples)
  expect samples[0].pupil_mm.is_near(3.1262, 0.0001)
  samples.map(sample => sample.pupil_mm)
}

test "a flash or a dark frame that's on as the lids close doesn't last through the blink" {
  (luminance, furthest) = each((300.0, 3.1003), (0.0, 3.1769))
  sizes = diameters_around_blink(luminance, -16, 0)
  expect sizes.find_max_by(size => (size - sizes[0]).abs()) == held_from
  expect sizes[held_from].is_near(furthest, 0.0001)
  expect sizes[held_from..held_until].all(size => size == sizes[held_from])
}

test "only the part of a flash that comes before a blink moves the pupil" {
  half_hidden = diameters_around_blink(300.0, -8, 8)
  expect half_hidden.min() is some(smallest) and smallest.is_near(3.1131, 0.0001)

  hidden = diameters_around_blink(300.0, 0, known_blink.end - known_blink.start)
  expect hidden.all(size => size == hidden[0])
}

test "a pupil that's closing waits out a blink, and carries on from there" {
  sizes = diameters_around_blink(300.0, -100, 5000)
  expect sizes[held_from..held_until].all(size => size.is_near(2.9847, 0.0001))
  expect sizes[held_until].is_near(2.9835, 0.0001) and sizes[4999].is_near(2.6269, 0.0001)
}

// A plain model of the pupil. It knows the light that was shown on each tick, and takes nothing
// from the samples but which ticks were in a blink.
fn modeled_diameters(settings: Settings, light: [F64], samples: [Sample]) -> List<F64> {
  rate = settings.ticks_per_second
  delay = (settings.reaction_delay_ms * rate).ceil_div(1000)
    + (settings.pupil_lag_ms * rate).ceil_div(1000)

  var size = modeled_rest(settings.adapted_luminance), sizes = List<F64>()
  for tick in 0..light.size {
    shown_at = tick - delay
    if shown_at >= 0 and samples[shown_at].movement != :blink {
      goal = modeled_rest(light[shown_at])
      seconds = if goal < size { 0.3 } else { 1.5 }
      size = goal + (size - goal) * (-1.0 / F64(rate) / seconds).exp()
    }

    sizes.push(size)
  }

  sizes
}

fn modeled_rest(luminance: F64) -> F64 { 4.9 - 3.0 * (0.4 * luminance.log10()).tanh() }

type Rate = Int where 10 <= it <= 2000
type ShortTime = Int where 1 <= it <= 300
type Hold = Int where 1 <= it <= 100

test "the pupil is moved by all the light that the eye saw, and by no other" (
  seed: u64,
  rate: Rate,
  reaction_delay_ms: ShortTime,
  pupil_lag_ms: ShortTime,
  blink_ms: ShortTime,
  frames: List<(u16, Hold)>,
) {
  settings = Settings {
    seed,
    ticks_per_second: rate,
    reaction_delay_ms,
    pupil_lag_ms,
    blink_ms,
    blinks_per_minute: 300.0,
  }

  // Each frame is held for some ticks, and they repeat for two seconds.
  cycle = [0.0] + frames.flat_map(((luminance, ticks)) => List.filled(ticks, F64(luminance)))
  light = List.filled_by(2 * rate, tick => cycle[tick % cycle.size])
  samples = run_scenes(settings, light.size, tick => Scene { targets: [], luminance: light[tick] })
  expect samples.any(sample => sample.movement == :blink)

  for tick, size in modeled_diameters(settings, light, samples) {
    expect samples[tick].pupil_mm.is_near(size, 1e-9)
  }
}
