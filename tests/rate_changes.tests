// The caller changes `lapse_rate` while a session runs.

import /eye { Observer }
import /model/sample { Reason, Sample }
import /model/scene { Scene }
import /model/settings { Settings }
import ./helpers/lab { dot, jumps, look_at, look_away, run_at_rates, run_blank, run_scenes, seeds }
import ./helpers/lab { steady }

const trial_ticks = 3000

// In each trial a cross is shown for 1,000 ticks, and then a dot to look away from.
fn trial_scene(tick: Int) -> Scene {
  cross = 2 * (tick / trial_ticks)
  if tick % trial_ticks < 1000 { return look_at(cross, [dot(cross, 0.0)]) }
  look_away(cross + 1, [dot(cross + 1, 10.0)])
}

fn made_with(lapse_rate: F64, seed: u64) -> Settings { Settings { ..steady(seed), lapse_rate } }

// Each change is a rate, and the tick that it's set just before.
fn run_trials(settings: Settings, trials: Size, changes: [(Int, F64)] = []) -> List<Sample> {
  run_at_rates(settings, trials * trial_ticks, trial_scene, tick => {
    changes.filter(change => change.0 == tick).map(change => change.1)
  })
}

fn has_lapse(samples: [Sample]) -> Bool { samples.any(sample => sample.reason == :lapse) }

test "a mistake is brought about on one chosen trial" {
  set_time_limit(120s)
  mistakes = seeds.count(seed => {
    samples = run_trials(made_with(0.0, seed), 5, [(6000, 1.0), (9000, 0.0)])
    expect not has_lapse(samples[..6000]) and not has_lapse(samples[9000..])
    expect samples[..6000] == run_trials(made_with(0.0, seed), 2)
    answers = jumps(samples).filter(jump => 7000 <= jump.start < 9000)
    answers.map(jump => jump.reason) == [Reason.lapse, Reason.away]
  })

  expect mistakes >= 475
}

test "a rate that's set at the last moment counts" {
  set_time_limit(120s)
  lapses = seeds.count(seed => {
    samples = run_trials(made_with(0.0, seed), 2, [(4000, 0.5)])
    expect not has_lapse(samples[..3000])
    has_lapse(samples[3000..])
  })

  expect 210 <= lapses <= 290
}

test "the last rate that's set before the first tick is as good as a setting" {
  set_time_limit(120s)
  for seed in seeds {
    changed = run_trials(made_with(1.0, seed), 5, [(0, 0.7), (0, 0.2)])
    expect changed == run_trials(made_with(0.2, seed), 5)
  }
}

test "setting the same rate before every tick changes nothing" {
  set_time_limit(120s)
  for seed in seeds {
    repeated = run_at_rates(made_with(0.2, seed), 5 * trial_ticks, trial_scene, _ => [0.2])
    expect repeated == run_trials(made_with(0.2, seed), 5)
  }
}

test "raising the rate gives no second chance to a target that's in view" {
  set_time_limit(120s)
  for seed in seeds {
    samples = run_at_rates(
      made_with(0.0, seed),
      3001,
      tick => look_at(1, if tick < 500 { [dot(1, 0.0)] } else { [dot(1, 0.0), dot(2, 10.0)] }),
      tick => if tick == 1000 { [1.0] } else { [] },
    )

    expect jumps(samples).is_empty()
  }
}

test "the rate does nothing in a session with no instruction" {
  set_time_limit(120s)
  scenes = List.filled_by(5 * trial_ticks, tick => look_at(none, trial_scene(tick).targets))
  for seed in seeds {
    settings = made_with(0.1, seed)
    changed = run_at_rates(
      settings,
      scenes.size,
      tick => scenes[tick],
      tick => {
        if tick % 100 != 0 { [] } else if tick % 200 == 0 { [0.3] } else { [1.0] }
      },
    )

    expect changed == run_scenes(settings, scenes.size, tick => scenes[tick])
  }
}

test "a target keeps the rate that it was shown at, though the eye only sees it later" {
  (before, after) = each((0.0, 1.0), (1.0, 0.001))
  changed_at = each(999, 1000, 1001, 1079, 1080, 1081, 1150, 1200)
  samples = run_trials(made_with(before, 1), 1, [(changed_at, after)])
  rate = if changed_at <= 1000 { after } else { before }
  expect samples == run_trials(made_with(rate, 1), 1) and has_lapse(samples) == (rate == 1.0)
}

test "a rate that isn't from 0 to 1 is refused, and the last one that was accepted counts" {
  bad = each(-0.1, 1.5, -F64.smallest_normal(), 1.0 + F64.epsilon(), F64.nan(), F64.infinity())
  accepted = each(0.0, -0.0, 1.0)
  var observer = Observer(made_with(0.5, 1))
  observer.set_lapse_rate(accepted)
  for expected in run_trials(made_with(accepted, 1), 1) {
    expect observer.set_lapse_rate(bad) fails :not_from_0_to_1
    expect observer.tick(trial_scene(expected.tick)) == expected
  }
}

fn blinker(lapse_rate: F64) -> Settings {
  Settings { ..made_with(lapse_rate, 1), blinks_per_minute: 12.0 }
}

// The first tick of that observer's first blink, which lasts for over 100.
const blink =
  run_blank(blinker(0.0), 20_000).find_where(it => it.movement == :blink) else panic("no blink")

// The observer is to look at nothing, and the rate is changed halfway through the blink.
// `priority_at` gives a dot's priority, by the ticks since the blink began.
fn lapses_after_blink(before: F64, after: F64, priority_at: fn(Int) -> F64) -> Bool {
  samples = run_at_rates(
    blinker(before),
    blink + 1000,
    tick => look_at(9, [dot(1, 10.0, priority: priority_at(tick - blink))]),
    tick => if tick == blink + 50 { [after] } else { [] },
  )

  expect samples[blink..blink + 100].all(sample => sample.movement == :blink)
  has_lapse(samples)
}

test "a target that appears in a blink tempts at the rate that it appeared at, or at a later 0" {
  (before, after) = each((0.0, 1.0), (1.0, 0.001), (1.0, 0.0))
  shown_at = each(0, 49, 50, 300)
  rate = if shown_at < 50 and after > 0.0 { before } else { after }
  expect lapses_after_blink(before, after, tick => if tick >= shown_at { 1.0 } else { 0.0 })
    == (rate == 1.0)
}

test "a target that appears in a blink, goes and comes back is new only if the eye was open" {
  (before, after) = each((0.0, 1.0), (1.0, 0.001), (1.0, 0.0))
  (gone_at, is_open) = each((60, false), (190, true))
  rate = if is_open or after == 0.0 { after } else { before }
  expect lapses_after_blink(before, after, tick => if tick < 0 or tick == gone_at {
    0.0
  } else {
    1.0
  }) == (rate == 1.0)
}

test "a target that was seen before a blink gets no second chance from a flicker in it" {
  expect not lapses_after_blink(0.0, 1.0, tick => if tick == 60 { 0.0 } else { 1.0 })
}
