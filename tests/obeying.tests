// Random sessions with instructions, judged from their scenes and samples alone.

import random
import /model/geometry { Point, zero }
import /model/sample { Reason, Sample }
import /model/scene { Scene }
import /model/settings { Settings }
import ./helpers/displays { improvise }
import ./helpers/judges { expect_sane, expect_true_labels }
import ./helpers/lab { SeenJump, distance, dot, jumps, look_at, look_away, run_at_rates, run_list }
import ./helpers/lab { volunteer }

// What an observer can know of one target.
data Known {
  place: Point = zero,
  seen_at: Int = -1_000_000,
  came_at: Int = -1,
  is_in_view: Bool = false,
}

// What it can know at one tick. `told_at` is when the instruction last changed.
data Knowledge { look_at: Int?, look_away: Int?, told_at: Int, targets: [Known; 4] }

fn knowledge(scenes: [Scene], samples: [Sample], settings: Settings) -> List<Knowledge> {
  var known = Knowledge { look_at: none, look_away: none, told_at: 0, targets: [Known {}; 4] }
  List.filled_by(samples.size, tick => {
    shown_at = tick - settings.ticks(settings.reaction_delay_ms)
    if shown_at < 0 or samples[shown_at].movement == :blink { return known }

    scene = scenes[shown_at]
    if (scene.look_at, scene.look_away) != (known.look_at, known.look_away) {
      (known.look_at, known.look_away, known.told_at) = (scene.look_at, scene.look_away, tick)
    }

    for id, edit target in known.targets {
      shown = scene.targets.first_where(it => it.id == id and it.priority > 0.0)
      if shown is some(it) {
        (target.place, target.seen_at) = (it.position, tick)
        if not target.is_in_view { target.came_at = tick }
      }

      target.is_in_view = shown is not none
    }

    known
  })
}

fn is_shown(scene: Scene, id: Int) -> Bool {
  scene.targets.any(it => it.id == id and it.priority > 0.0)
}

// Returns the tick on which a target that's shown at `tick` came onto the display. Going and coming
// back within a blink doesn't count.
fn onset(scenes: [Scene], samples: [Sample], tick: Int, id: Int) -> Int {
  var first = tick
  for earlier in reverse 0..tick {
    if is_shown(scenes[earlier], id) {
      first = earlier
    } else if samples[earlier].movement != :blink {
      break
    }
  }

  first
}

// The observer has to make perfect jumps to unseen places. `rate_at` gives each tick's lapse rate.
fn expect_obedience(
  scenes: [Scene],
  samples: [Sample],
  settings: Settings,
  rate_at: fn(Int) -> F64,
) {
  known = knowledge(scenes, samples, settings)
  delay = settings.ticks(settings.reaction_delay_ms)
  var previous: SeenJump? = none
  for jump in jumps(samples) {
    // This is the last tick before the commitment point.
    fixed_at = jump.start - settings.ticks(settings.committed_ms) - 1
    now = known[fixed_at]
    id = jump.target else panic("a jump names its target")
    target = now.targets[id]
    is_told = now.look_at is not none or now.look_away is not none

    match jump.reason {
      :remembered => expect now.look_at == id and not target.is_in_view
      :away => expect now.look_away == id
      :lapse => {
        expect is_told and now.look_at != id and target.is_in_view

        // No rate of 0 has arrived since the target came onto the display.
        for tick in onset(scenes, samples, target.came_at - delay, id)..=fixed_at - delay {
          expect rate_at(tick) > 0.0
        }

        expect target.came_at >= now.told_at and target.came_at > (previous?.start else -1)
      }
      else => expect (not is_told or now.look_at == id) and target.is_in_view
    }

    if jump.reason is :remembered | :away and jump.start + jump.ticks < samples.size {
      expect target.is_in_view or fixed_at - target.seen_at <= settings.ticks(settings.memory_ms)
      place = target.place.times(if jump.reason == :away { -1.0 } else { 1.0 })
      expect distance(jump.to, Point { ..place, x: place.x.clamp(-45.0, 45.0) }) < 1e-9
      expect samples[jump.start + jump.ticks].target is none

      // It isn't a correction, unless something has happened since the last jump was fixed.
      if previous is some(last) and last.reason != :lapse {
        last_committed = last.start - settings.ticks(settings.committed_ms)
        expect max(now.told_at, target.came_at) >= last_committed
          or samples[last.start..jump.start].any(it => it.reason is :fixating | :following)
      }
    }

    previous = jump
  }

  for sample in samples {
    if sample.planning == :canceled(:countermanded) {
      shown_at = sample.tick - delay
      is_new_zero = rate_at(shown_at) == 0.0 and rate_at(shown_at - 1) > 0.0
      expect known[sample.tick].told_at == sample.tick or is_new_zero
    }
  }
}

type Pause = Int where 2 <= it <= 40
type Time = Int where 1 <= it <= 200

test "every jump obeys what the observer saw, or is a lapse" (
  seed: u64,
  pause: Pause,
  times: [Time; 5],
) {
  scenes = improvise(seed, 3000, pause)
  for lapse_rate in [0.0, 0.5] {
    settings = Settings {
      ..volunteer(seed, lapse_rate),
      reaction_delay_ms: times[0],
      cancelable_ms: times[1],
      committed_ms: times[2],
      look_away_ms: times[3],
      memory_ms: 10 * times[4],
    }

    expect_obedience(scenes, run_list(settings, scenes), settings, _ => lapse_rate)
  }
}

// Returns a lapse rate for each tick. A new one is drawn once in `hold` ticks, on average.
fn draw_rates(seed: u64, ticks: Size, hold: Int = 1) -> List<F64> {
  var rng = random.new(seed), rate = 1.0
  List.filled_by(ticks, _ => {
    if rng.below(hold) == 0 { rate = F64(rng.below(3)) / 2.0 }
    rate
  })
}

fn run_list_at_rates(settings: Settings, scenes: [Scene], rates: [F64]) -> List<Sample> {
  run_at_rates(settings, scenes.size, tick => scenes[tick], tick => [rates[tick]])
}

test "however the rate changes, every jump obeys or is a lapse that its target had a chance of" (
  seed: u64,
  pause: Pause,
  reaction_delay_ms: Time,
) {
  settings = Settings { ..volunteer(seed, 0.0), reaction_delay_ms }
  scenes = improvise(seed, 3000, pause)
  for hold in [1, 15] {
    rates = draw_rates(~seed, 3000, hold)
    expect_obedience(
      scenes,
      run_list_at_rates(settings, scenes, rates),
      settings,
      tick => rates[tick],
    )
  }
}

test "a rate above 0 only counts on a tick when a target comes onto the display" (
  seed: u64,
  pause: Pause,
  reaction_delay_ms: Time,
) {
  settings = Settings { ..volunteer(seed, 0.3), reaction_delay_ms }
  (scenes, others) = (improvise(seed, 3000, pause), draw_rates(~seed, 3000))
  rates = List.filled_by(3000, tick => {
    has_onset = [0, 1, 2].any(id => {
      is_shown(scenes[tick], id) and (tick == 0 or not is_shown(scenes[tick - 1], id))
    })

    if has_onset { 0.3 } else { max(others[tick], 0.001) }
  })

  expect run_list_at_rates(settings, scenes, rates) == run_list(settings, scenes)
}

test "a long session has every reason, and keeps the rules" {
  settings = volunteer(1, 0.5)
  scenes = improvise(1, 60_000, each(5, 30))
  samples = run_list(settings, scenes)
  expect Reason.all.all(reason => samples.any(sample => sample.reason == reason))
  expect_obedience(scenes, samples, settings, _ => 0.5)
  expect_true_labels(samples, 100)
}

test "whatever came before, the eye ends up where the instruction says" (seed: u64, pause: Pause) {
  past = improvise(seed, 300, pause) + List.filled(50, look_at(3, []))
  shown = [dot(0, 12.0, priority: 0.1), dot(1, -20.0), dot(2, 30.0)]
  settings = Settings { ..volunteer(seed, 1.0), drift_speed: 0.0 }
  for (told, x) in [(look_at(0, shown), 12.0), (look_away(0, shown), -12.0)] {
    samples = run_list(settings, past + List.filled(300, told))
    expect distance(samples[649].gaze, Point { x, y: 0.0 }) <= 0.5
  }
}

test "nothing that's shown in a blink changes any sample" (seed: u64, pause: Pause) {
  settings = volunteer(seed, 0.5)
  scenes = improvise(seed, 2000, pause)
  samples = run_list(settings, scenes)
  others = improvise(~seed, 2000, 2)
  swapped = samples.map(it => if it.movement == :blink { others[it.tick] } else { scenes[it.tick] })
  expect run_list(settings, swapped) == samples
}

test "any settings give sane samples under instructions" (drawn: Settings, seed: u64) {
  quick = Settings {
    ..drawn,
    reaction_delay_ms: 1,
    urge_rise_ms: 1,
    cancelable_ms: 1,
    committed_ms: 1,
  }

  for settings in [drawn, quick] {
    expect_sane(run_list(settings, improvise(seed, 2000, 20)), settings.range)
  }
}
