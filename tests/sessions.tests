// Whole sessions of generated scenes, judged from their samples alone, as a laboratory would.

import /model/geometry { Point, Range }
import /model/sample { Sample }
import /model/scene { Scene, Target }
import /model/settings { Settings }
import ./lab { distance, dot, run_scenes }

// There are only three ids, so that events often concern the same target.
type Id = Int where 1 <= it <= 3
type Degrees = Int where -60 <= it <= 60
type Speed = Int where -150 <= it <= 150
type Quarters = Int where 0 <= it <= 4
type Pause = Int where 1 <= it <= 60
type Event = show(Id, Degrees, Degrees, Speed, Quarters) | hide(Id) | light(u8)
type Script = List<(Event, Pause)> where it.size <= 24
type Rate = Int where 10 <= it <= 500

// Returns a scene for each tick. A dot is on from the start, and the last scene stays for a while.
fn play(script: Script, rate: Int) -> List<Scene> {
  var shown = Map.of_pairs([(1, (dot(1, 8.0), 0.0))]), luminance = 50.0, scenes = List<Scene>()
  for (event, pause) in script + [(Event.light(50), 60)] {
    for _ in 0..pause {
      for _, edit entry in shown { entry.0.position.x += entry.1 / F64(rate) }
      scenes.push(Scene { targets: shown.map((_, entry) => entry.0), luminance })
    }

    match event {
      :show(id, x, y, speed, quarters) => {
        shown[id] = (dot(id, F64(x), F64(y), F64(quarters) / 4.0), F64(speed))
      }
      :hide(id) => _ = shown.swap_remove(id)
      :light(level) => luminance = F64(level)
    }
  }

  scenes
}

fn watch(settings: Settings, scenes: [Scene]) -> List<Sample> {
  run_scenes(settings, scenes.size, tick => scenes[tick])
}

fn restless(seed: u64, rate: Int) -> Settings {
  Settings { seed, ticks_per_second: rate, blinks_per_minute: 60.0 }
}

test "each label fits the speed that the eye really had" (seed: u64, rate: Rate, script: Script) {
  var before = Point { x: 0.0, y: 0.0 }
  samples = watch(restless(seed, rate), play(script, rate))
  for sample in samples {
    speed = distance(sample.gaze, before) * F64(rate)
    expect match sample.movement {
      :blink => speed == 0.0
      :drift => speed < 3.0
      :pursuit => 0.0 < speed <= 100.0
      :jump => speed < 900.0
    }

    before = sample.gaze
  }
}

test "no jump goes to a target that wasn't shown a reaction delay earlier" (
  seed: u64,
  rate: Rate,
  script: Script,
) {
  scenes = play(script, rate)
  for sample in watch(restless(seed, rate), scenes) {
    id = sample.target else continue
    shown_at =
      scenes.find_where(scene => scene.targets.any(it => it.id == id and it.priority > 0.0))
    expect shown_at is some(tick) and (sample.tick - tick) * 1000 >= 80 * rate
  }
}

test "a change shows in no sample before the reaction delay" (
  seed: u64,
  rate: Rate,
  past: Script,
  future: Script,
) {
  settings = restless(seed, rate)
  shared = play(past, rate)
  calm = watch(settings, shared + play([], rate))
  changed = watch(settings, shared + [Scene { targets: [], luminance: 0.0 }] + play(future, rate))
  for tick in 0..calm.size {
    if (tick - shared.size) * 1000 < 80 * rate { expect calm[tick] == changed[tick] }
  }
}

test "the same settings and scenes give the same samples" (seed: u64, rate: Rate, script: Script) {
  scenes = play(script, rate)
  expect watch(restless(seed, rate), scenes) == watch(restless(seed, rate), scenes)
}

fn expect_sane(samples: [Sample], range: Range) {
  for sample in samples {
    expect sample.gaze.x.abs() <= range.horizontal and sample.gaze.y.abs() <= range.vertical
    expect 1.89 < sample.pupil_mm < 7.91
    if sample.tracker is some(reading) {
      expect reading.gaze.is_finite() and reading.pupil_mm.is_finite() and reading.pupil_mm > 0.0
    }
  }
}

type ShortTime = Int where 1 <= it <= 20

test "any settings give sane samples" (
  drawn: Settings,
  delay: ShortTime,
  rise: ShortTime,
  script: Script,
) {
  // Most observers with any delay at all would see nothing before the script ends, so each also
  // runs with short ones.
  quick = Settings {
    ..drawn,
    reaction_delay_ms: delay,
    urge_rise_ms: rise,
    cancelable_ms: delay,
    committed_ms: rise,
  }

  for settings in [drawn, quick] {
    expect_sane(watch(settings, play(script, settings.ticks_per_second)), settings.range)
  }
}

test "targets that fly between the largest and smallest numbers give sane samples" {
  far = F64.max_value()
  places = [far, -far, 0.0, F64.smallest_normal(), 3.0]
  hold = each(1, 7, 100)
  samples = run_scenes(restless(1, 500), 2000, tick => {
    position = Point { x: places[tick / hold % 5], y: places[tick / hold % 3] }
    targets: List<Target> = [Target { id: Int.min_value(), position }]
    Scene { targets, luminance: position.x.abs() }
  })

  expect_sane(samples, restless(1, 500).range)
}
