// Whole sessions of generated scenes, judged from their samples alone, as a laboratory would.

import /model/geometry { Point, zero }
import /model/sample { Movement }
import /model/scene { Scene, Target }
import /model/settings { Settings }
import ./helpers/displays { swirl }
import ./helpers/judges { expect_sane, expect_true_labels }
import ./helpers/lab { distance, dot, expect_straight_path, jumps, restless, run_list, run_scenes }

// There are only three ids, so that events often concern the same target.
type Id = Int where 1 <= it <= 3
type Degrees = Int where -60 <= it <= 60
type Speed = Int where -150 <= it <= 150
type Quarters = Int where 0 <= it <= 4
type Pause = Int where 1 <= it <= 60
type Event = show(Id, (Degrees, Degrees), (Speed, Speed), Quarters) | hide(Id) | light(u8)
type Script = List<(Event, Pause)> where it.size <= 24

// A draw from the whole range would seldom be slow, and almost never the typical rate.
type Rate = slow(SlowRate) | typical | fast(FastRate)
type SlowRate = Int where 10 <= it <= 500
type FastRate = Int where 500 < it <= 10_000

fn Rate.hertz(self) -> Int {
  match self {
    :slow(rate) => rate
    :typical => 1000
    :fast(rate) => rate
  }
}

// Returns a scene for each tick. A dot is on from the start, and the last scene stays for a while.
// A pause is in ticks up to 500 Hz, and in units of 2 ms or more above that, so that the observer
// has time to react.
fn play(script: Script, rate: Int) -> List<Scene> {
  var shown = Map.of_pairs([(1, (dot(1, 8.0), zero))]), luminance = 50.0, scenes = List<Scene>()
  for (event, pause) in script + [(Event.light(50), 60)] {
    for _ in 0..pause * rate.ceil_div(500) {
      for _, edit entry in shown {
        entry.0.position.x += entry.1.x / F64(rate)
        entry.0.position.y += entry.1.y / F64(rate)
      }

      scenes.push(Scene { targets: shown.map((_, entry) => entry.0), luminance })
    }

    match event {
      :show(id, (x, y), (rightward, upward), quarters) => {
        velocity = Point { x: F64(rightward), y: F64(upward) }
        shown[id] = (dot(id, F64(x), F64(y), F64(quarters) / 4.0), velocity)
      }
      :hide(id) => _ = shown.swap_remove(id)
      :light(level) => luminance = F64(level)
    }
  }

  scenes
}

test "each label fits the speed that the eye really had" (seed: u64, drawn: Rate, script: Script) {
  rate = drawn.hertz()
  expect_true_labels(run_list(restless(seed, rate), play(script, rate)), rate)
}

test "a jump from rest to rest goes straight, with the least jerk" (
  seed: u64,
  drawn: Rate,
  script: Script,
) {
  rate = drawn.hertz()
  scenes = play(script, rate)
  for pursuit_gain in [0.0, 0.95] {
    samples = run_list(Settings { ..restless(seed, rate), pursuit_gain }, scenes)
    for jump in jumps(samples) {
      before = samples[jump.start - 1]
      end = jump.start + jump.ticks
      if end == samples.size or before.movement == :pursuit { continue }

      shown = scenes[..end].flat_map(scene => scene.targets.filter(it => it.id == jump.target))
      if pursuit_gain == 0.0 or shown.all(it => it.position == shown[0].position) {
        expect_straight_path(before.gaze, samples[jump.start..end], rate)
      }
    }
  }
}

// A long search found this. Drift that pushed into the corner used to cancel the start of pursuit.
test "pursuit out of a corner moves the eye on its first sample" {
  wait = Event.hide(3)
  script: Script = [
    (wait, 44),
    (wait, 3),
    (wait, 60),
    (:show(1, (0, 0), (0, 59), 1), 19),
    (:hide(1), 58),
    (:show(2, (-58, 27), (30, 16), 1), 8),
    (wait, 57),
    (wait, 11),
    (wait, 16),
    (wait, 3),
    (wait, 60),
    (wait, 6),
    (wait, 20),
    (wait, 24),
  ]

  samples = run_list(restless(16, 1000), play(script, 1000))
  expect samples[896].gaze == Point { x: -45.0, y: 35.0 } and samples[897].movement == :pursuit
  expect_true_labels(samples, 1000)
}

test "each label fits in a session that has every movement, at the rates of real trackers" {
  rate = each(60, 250, 1000, 2000, 10_000)
  samples = run_list(restless(each(1, 2), rate), swirl(rate))
  expect_true_labels(samples, rate)
  expect Movement.all.all(movement => samples.any(sample => sample.movement == movement))
}

test "no jump goes to a target that wasn't shown a reaction delay earlier" (
  seed: u64,
  drawn: Rate,
  script: Script,
) {
  rate = drawn.hertz()
  scenes = play(script, rate)
  shown_at = List.filled_by(4, id => {
    scenes.find_where(scene => scene.targets.any(it => it.id == id and it.priority > 0.0))
  })

  for sample in run_list(restless(seed, rate), scenes) {
    id = sample.target else continue
    expect shown_at[id] is some(tick) and (sample.tick - tick) * 1000 >= 80 * rate
  }
}

test "a change shows in no sample before the reaction delay" (
  seed: u64,
  drawn: Rate,
  past: Script,
  future: Script,
) {
  rate = drawn.hertz()
  settings = restless(seed, rate)
  shared = play(past, rate)
  calm = run_list(settings, shared + play([], rate))
  changed =
    run_list(settings, shared + [Scene { targets: [], luminance: 0.0 }] + play(future, rate))
  for tick in 0..calm.size {
    if (tick - shared.size) * 1000 < 80 * rate { expect calm[tick] == changed[tick] }
  }
}

test "the same settings and scenes give the same samples" (seed: u64, drawn: Rate, script: Script) {
  rate = drawn.hertz()
  scenes = play(script, rate)
  expect run_list(restless(seed, rate), scenes) == run_list(restless(seed, rate), scenes)
}

type ShortTime = Int where 1 <= it <= 20

test "any settings give sane samples" (
  drawn: Settings,
  delay: ShortTime,
  rise: ShortTime,
  script: Script,
) {
  // Most observers with any delay at all would see nothing before the script ends, so each also
  // runs with short ones.
  quick = Settings {
    ..drawn,
    reaction_delay_ms: delay,
    urge_rise_ms: rise,
    cancelable_ms: delay,
    committed_ms: rise,
  }

  for settings in [drawn, quick] {
    expect_sane(run_list(settings, play(script, settings.ticks_per_second)), settings.range)
  }
}

// A target can be half a degree away, and a jump's gain a tenth.
test "an eye that only moves by jumps goes at least 0.05 degrees in each" (
  drawn: Settings,
  committed_ms: Pause,
  script: Script,
) {
  settings = Settings {
    seed: drawn.seed,
    ticks_per_second: 100,
    committed_ms: 5 * committed_ms,
    jump_gain: drawn.jump_gain,
    jump_scatter: drawn.jump_scatter,
    range: drawn.range,
    pursuit_gain: 0.0,
    drift_speed: 0.0,
  }

  samples = run_list(settings, play(script, 100))
  for jump in jumps(samples) {
    if jump.start + jump.ticks == samples.size { continue }

    expect distance(samples[jump.start - 1].gaze, jump.to) > 0.05 - 1e-9
  }
}

test "targets that fly between the largest and smallest numbers give sane samples" {
  far = F64.max_value()
  places = [far, -far, 0.0, F64.smallest_normal(), 3.0]
  hold = each(1, 7, 100)
  samples = run_scenes(restless(1, 500), 2000, tick => {
    position = Point { x: places[tick / hold % 5], y: places[tick / hold % 3] }
    targets: List<Target> = [Target { id: Int.min_value(), position }]
    Scene { targets, luminance: position.x.abs() }
  })

  expect_sane(samples, restless(1, 500).range)
}

test "the settings for instructions do nothing in a session that has none" (
  drawn: Settings,
  script: Script,
) {
  usual = restless(drawn.seed, 250)
  changed = Settings {
    ..usual,
    memory_ms: drawn.memory_ms,
    look_away_ms: drawn.look_away_ms,
    unseen_scatter: drawn.unseen_scatter,
    lapse_rate: drawn.lapse_rate,
  }

  expect run_list(changed, play(script, 250)) == run_list(usual, play(script, 250))
}
