// Whole sessions of generated scenes, judged from their samples alone, as a laboratory would.

import /model/geometry { Point, Range, zero }
import /model/sample { Movement, Sample }
import /model/scene { Scene, Target }
import /model/settings { Settings }
import ./helpers/lab { distance, dot, expect_straight_path, jumps, run_scenes, straight_path }

// There are only three ids, so that events often concern the same target.
type Id = Int where 1 <= it <= 3
type Degrees = Int where -60 <= it <= 60
type Speed = Int where -150 <= it <= 150
type Quarters = Int where 0 <= it <= 4
type Pause = Int where 1 <= it <= 60
type Event = show(Id, (Degrees, Degrees), (Speed, Speed), Quarters) | hide(Id) | light(u8)
type Script = List<(Event, Pause)> where it.size <= 24

// A draw from the whole range would seldom be slow, and almost never the typical rate.
type Rate = slow(SlowRate) | typical | fast(FastRate)
type SlowRate = Int where 10 <= it <= 500
type FastRate = Int where 500 < it <= 10_000

fn Rate.hertz(self) -> Int {
  match self {
    :slow(rate) => rate
    :typical => 1000
    :fast(rate) => rate
  }
}

// Returns a scene for each tick. A dot is on from the start, and the last scene stays for a while.
// A pause is in ticks up to 500 Hz, and in units of 2 ms or more above that, so that the observer
// has time to react.
fn play(script: Script, rate: Int) -> List<Scene> {
  var shown = Map.of_pairs([(1, (dot(1, 8.0), zero))]), luminance = 50.0, scenes = List<Scene>()
  for (event, pause) in script + [(Event.light(50), 60)] {
    for _ in 0..pause * rate.ceil_div(500) {
      for _, edit entry in shown {
        entry.0.position.x += entry.1.x / F64(rate)
        entry.0.position.y += entry.1.y / F64(rate)
      }

      scenes.push(Scene { targets: shown.map((_, entry) => entry.0), luminance })
    }

    match event {
      :show(id, (x, y), (rightward, upward), quarters) => {
        velocity = Point { x: F64(rightward), y: F64(upward) }
        shown[id] = (dot(id, F64(x), F64(y), F64(quarters) / 4.0), velocity)
      }
      :hide(id) => _ = shown.swap_remove(id)
      :light(level) => luminance = F64(level)
    }
  }

  scenes
}

// Returns ten seconds in which two dots swirl about, at 60 frames a second. They pass the edges of
// the typical range, and each is hidden for a while.
fn swirl(rate: Int) -> List<Scene> {
  List.filled_by(10 * rate, tick => {
    t = F64(tick * 60 / rate) / 60.0
    both = [
      dot(1, 50.0 * (0.7 * t).sin(), 40.0 * (0.9 * t).sin()),
      dot(2, 10.0 * (2.0 * t).cos(), -15.0 * (1.3 * t).sin(), 0.6),
    ]

    Scene { targets: both.filter(it => tick / rate % 5 != 2 * it.id), luminance: 50.0 }
  })
}

pub fn watch(settings: Settings, scenes: [Scene]) -> List<Sample> {
  run_scenes(settings, scenes.size, tick => scenes[tick])
}

fn restless(seed: u64, rate: Int) -> Settings {
  Settings { seed, ticks_per_second: rate, blinks_per_minute: 60.0 }
}

pub fn expect_true_labels(samples: [Sample], rate: Int) {
  var before = zero
  for stretch in samples.chunks_by(sample => sample.movement) {
    last = stretch[stretch.size - 1]
    if last.movement == :jump and last.tick < samples.size - 1 {
      expect_a_jump(before, stretch, rate)
    }

    for sample in stretch {
      speed = distance(sample.gaze, before) * F64(rate)
      expect match sample.movement {
        :blink => speed == 0.0
        :drift => speed < 3.0
        :pursuit => 0.0 < speed <= 100.0
        :jump => speed < 900.0
      }

      before = sample.gaze
    }
  }
}

// A jump moves the eye, and takes the time that suits its size. It strays from the straight path
// by no more than the fastest pursuit goes in half that time.
fn expect_a_jump(from: Point, jump: [Sample], rate: Int) {
  to = jump[jump.size - 1].gaze
  size = distance(from, to)
  expect size > 0.0
  expect -1e-6 < F64(jump.size) - (0.021 + 0.0022 * size) * F64(rate) < 1.0 + 1e-6

  for i, sample in jump {
    expect sample.reason == jump[0].reason and sample.target == jump[0].target
    straight = straight_path(from, to, F64(i + 1) / F64(rate))
    expect distance(sample.gaze, straight) <= 100.0 * F64(jump.size) / F64(rate) / 2.0
  }
}

test "each label fits the speed that the eye really had" (seed: u64, drawn: Rate, script: Script) {
  rate = drawn.hertz()
  expect_true_labels(watch(restless(seed, rate), play(script, rate)), rate)
}

test "a jump from rest to rest goes straight, with the least jerk" (
  seed: u64,
  drawn: Rate,
  script: Script,
) {
  rate = drawn.hertz()
  scenes = play(script, rate)
  for pursuit_gain in [0.0, 0.95] {
    samples = watch(Settings { ..restless(seed, rate), pursuit_gain }, scenes)
    for jump in jumps(samples) {
      before = samples[jump.start - 1]
      end = jump.start + jump.ticks
      if end == samples.size or before.movement == :pursuit { continue }

      shown = scenes[..end].flat_map(scene => scene.targets.filter(it => it.id == jump.target))
      if pursuit_gain == 0.0 or shown.all(it => it.position == shown[0].position) {
        expect_straight_path(before.gaze, samples[jump.start..end], rate)
      }
    }
  }
}

// A long search found this. Drift that pushed into the corner used to cancel the start of pursuit.
test "pursuit out of a corner moves the eye on its first sample" {
  wait = Event.hide(3)
  script: Script = [
    (wait, 44),
    (wait, 3),
    (wait, 60),
    (:show(1, (0, 0), (0, 59), 1), 19),
    (:hide(1), 58),
    (:show(2, (-58, 27), (30, 16), 1), 8),
    (wait, 57),
    (wait, 11),
    (wait, 16),
    (wait, 3),
    (wait, 60),
    (wait, 6),
    (wait, 20),
    (wait, 24),
  ]

  samples = watch(restless(16, 1000), play(script, 1000))
  expect samples[896].gaze == Point { x: -45.0, y: 35.0 } and samples[897].movement == :pursuit
  expect_true_labels(samples, 1000)
}

test "each label fits in a session that has every movement, at the rates of real trackers" {
  rate = each(60, 250, 1000, 2000, 10_000)
  samples = watch(restless(each(1, 2), rate), swirl(rate))
  expect_true_labels(samples, rate)
  expect Movement.all.all(movement => samples.any(sample => sample.movement == movement))
}

test "no jump goes to a target that wasn't shown a reaction delay earlier" (
  seed: u64,
  drawn: Rate,
  script: Script,
) {
  rate = drawn.hertz()
  scenes = play(script, rate)
  shown_at = List.filled_by(4, id => {
    scenes.find_where(scene => scene.targets.any(it => it.id == id and it.priority > 0.0))
  })

  for sample in watch(restless(seed, rate), scenes) {
    id = sample.target else continue
    expect shown_at[id] is some(tick) and (sample.tick - tick) * 1000 >= 80 * rate
  }
}

test "a change shows in no sample before the reaction delay" (
  seed: u64,
  drawn: Rate,
  past: Script,
  future: Script,
) {
  rate = drawn.hertz()
  settings = restless(seed, rate)
  shared = play(past, rate)
  calm = watch(settings, shared + play([], rate))
  changed = watch(settings, shared + [Scene { targets: [], luminance: 0.0 }] + play(future, rate))
  for tick in 0..calm.size {
    if (tick - shared.size) * 1000 < 80 * rate { expect calm[tick] == changed[tick] }
  }
}

test "the same settings and scenes give the same samples" (seed: u64, drawn: Rate, script: Script) {
  rate = drawn.hertz()
  scenes = play(script, rate)
  expect watch(restless(seed, rate), scenes) == watch(restless(seed, rate), scenes)
}

pub fn expect_sane(samples: [Sample], range: Range) {
  for sample in samples {
    expect sample.gaze.x.abs() <= range.horizontal and sample.gaze.y.abs() <= range.vertical
    expect 1.89 < sample.pupil_mm < 7.91
    if sample.tracker is some(reading) {
      expect reading.gaze.is_finite() and reading.pupil_mm.is_finite() and reading.pupil_mm > 0.0
    }
  }
}

type ShortTime = Int where 1 <= it <= 20

test "any settings give sane samples" (
  drawn: Settings,
  delay: ShortTime,
  rise: ShortTime,
  script: Script,
) {
  // Most observers with any delay at all would see nothing before the script ends, so each also
  // runs with short ones.
  quick = Settings {
    ..drawn,
    reaction_delay_ms: delay,
    urge_rise_ms: rise,
    cancelable_ms: delay,
    committed_ms: rise,
  }

  for settings in [drawn, quick] {
    expect_sane(watch(settings, play(script, settings.ticks_per_second)), settings.range)
  }
}

// A target can be half a degree away, and a jump's gain a tenth.
test "an eye that only moves by jumps goes at least 0.05 degrees in each" (
  drawn: Settings,
  committed_ms: Pause,
  script: Script,
) {
  settings = Settings {
    seed: drawn.seed,
    ticks_per_second: 100,
    committed_ms: 5 * committed_ms,
    jump_gain: drawn.jump_gain,
    jump_scatter: drawn.jump_scatter,
    range: drawn.range,
    pursuit_gain: 0.0,
    drift_speed: 0.0,
  }

  samples = watch(settings, play(script, 100))
  for jump in jumps(samples) {
    if jump.start + jump.ticks == samples.size { continue }

    expect distance(samples[jump.start - 1].gaze, jump.to) > 0.05 - 1e-9
  }
}

test "targets that fly between the largest and smallest numbers give sane samples" {
  far = F64.max_value()
  places = [far, -far, 0.0, F64.smallest_normal(), 3.0]
  hold = each(1, 7, 100)
  samples = run_scenes(restless(1, 500), 2000, tick => {
    position = Point { x: places[tick / hold % 5], y: places[tick / hold % 3] }
    targets: List<Target> = [Target { id: Int.min_value(), position }]
    Scene { targets, luminance: position.x.abs() }
  })

  expect_sane(samples, restless(1, 500).range)
}

// These sums were recorded when every jump was straight.
test "the labels, and gaze outside jumps, don't depend on the path that a jump takes" {
  samples = watch(restless(1, 1000), swirl(1000))
  expect samples.sum(sample => sample.tick * Int(sample.reason)) == 163_684_231

  outside = samples.filter(sample => sample.movement != :jump)
  expect outside.sum(sample => sample.gaze.x).is_near(28_192.550319, 1e-6)
  expect outside.sum(sample => sample.gaze.y).is_near(23_652.518193, 1e-6)
}

// Depends on every bit of every sample, since a float is printed with all the digits that it needs.
pub fn checksum(samples: [Sample]) -> u64 {
  var sum: u64 = 0
  for sample in samples {
    for byte in "{sample}".bytes { sum = sum *% 1_000_003 +% u64(byte) }
  }

  sum
}

// These were recorded before there were instructions. A new version of the toolchain may change the
// last digits of a sample, and only then should they be recorded again.
test "a session with no instruction gives the samples that it always did, to the last bit" {
  expect checksum(watch(restless(1, 1000), swirl(1000))) == 0x188_9d03_a70b_b2f8
  expect checksum(watch(restless(2, 250), swirl(250))) == 0x5d6c_1bfc_c7e4_7f86
  expect checksum(watch(restless(3, 60), swirl(60))) == 0x3c4a_31eb_1e26_5c6b
}

test "the settings for instructions do nothing in a session that has none" (
  drawn: Settings,
  script: Script,
) {
  usual = restless(drawn.seed, 250)
  changed = Settings {
    ..usual,
    memory_ms: drawn.memory_ms,
    look_away_ms: drawn.look_away_ms,
    unseen_scatter: drawn.unseen_scatter,
    lapse_rate: drawn.lapse_rate,
  }

  expect watch(changed, play(script, 250)) == watch(usual, play(script, 250))
}
