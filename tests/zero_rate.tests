// A lapse rate of 0 ends every temptation when it arrives.

import /model/sample { Sample }
import /model/scene { Scene }
import /model/settings { Settings }
import ./helpers/lab { dot, jumps, look_at, look_away, only_jump, run_at_rates }
import ./helpers/lab { seeds, steady }

// Each change is a rate, and the tick that it's set just before.
fn run_changes(
  settings: Settings,
  changes: [(Int, F64)],
  scene_at: fn(Int) -> Scene,
) -> List<Sample> {
  run_at_rates(settings, 3000, scene_at, tick => {
    changes.filter(change => change.0 == tick).map(change => change.1)
  })
}

fn trial_scene(tick: Int) -> Scene {
  if tick < 1000 { look_at(1, [dot(1, 0.0)]) } else { look_away(2, [dot(2, 10.0)]) }
}

// Runs a look-away trial for an observer who starts out always tempted.
fn trial(seed: u64, changes: [(Int, F64)] = []) -> List<Sample> {
  run_changes(Settings { ..steady(seed), lapse_rate: 1.0 }, changes, trial_scene)
}

test "a rate of 0 ends a temptation for good, and does nothing before it arrives" {
  set_time_limit(120s)
  changes: List<(Int, F64)> = each([(1020, 0.0)], [(1020, 0.0), (1021, 1.0)])
  for seed in seeds {
    samples = trial(seed, changes)
    expect only_jump(samples).reason == :away
    expect samples[..1100] == trial(seed)[..1100]
  }
}

test "lowering the rate to anything above 0 ends nothing" {
  set_time_limit(120s)
  for seed in seeds { expect trial(seed, [(1020, 0.01)]) == trial(seed) }
}

test "a rate of 0 cancels a lapse up to its commitment point, and no later" {
  set_time_limit(120s)
  expect jumps(trial(1))[0].start == 1168
  for seed in seeds {
    unchanged = trial(seed)
    lapse = jumps(unchanged)[0]
    if lapse.reason != :lapse { continue }

    in_time = trial(seed, [(lapse.start - 111, 0.0)])
    expect in_time[lapse.start - 31].planning == :canceled(:countermanded)
    expect in_time[..lapse.start - 31] == unchanged[..lapse.start - 31]
    expect only_jump(in_time).reason == :away
    expect trial(seed, [(lapse.start - 110, 0.0)]) == unchanged
  }
}

// Seed 1's lapse is planned, and a rate of 0 arrives on its last cancelable tick, along with
// `later`.
fn zero_arrives_with(later: Scene) -> List<Sample> {
  run_changes(Settings { ..steady(1), lapse_rate: 1.0 }, [(1057, 0.0)], tick => {
    if tick < 1057 { trial_scene(tick) } else { later }
  })
}

test "a lapse is countermanded even if its target goes on the same tick" {
  expect zero_arrives_with(look_away(2, []))[1137].planning == :canceled(:countermanded)
}

test "a jump goes ahead if an instruction that allows it arrives with the 0" {
  jump = jumps(zero_arrives_with(look_at(each(2, none), [dot(2, 10.0)])))[0]
  expect jump.start == 1168 and jump.reason == :new_target
}

// The observer is to stay on a cross, and blinks on ticks 1775 to 1943. `is_shown` says when a dot
// is beside it. Returns the ticks on which lapses start.
fn lapses_around_blink(
  lapse_rate: F64,
  changes: [(Int, F64)],
  is_shown: fn(Int) -> Bool,
) -> List<Int> {
  samples = run_changes(Settings { seed: 1, drift_speed: 0.0, lapse_rate }, changes, tick => {
    look_at(1, if is_shown(tick) { [dot(1, 0.0), dot(2, 10.0)] } else { [dot(1, 0.0)] })
  })

  expect samples.find_where(sample => sample.movement == :blink) == 1775
  expect samples[1943].movement == :blink and samples[1944].movement != :blink
  jumps(samples).filter(jump => jump.reason == :lapse).map(jump => jump.start)
}

test "no blink hides a rate of 0, and a target that's back before one ends hasn't appeared" {
  (before, after) = each((1.0, 0.0), (0.0, 1.0))
  lapses = lapses_around_blink(before, [(1850, after)], tick => 1760 <= tick < 1800 or tick >= 1900)
  expect lapses.is_empty()
}

test "a target that appears in a blink keeps that rate, unless a 0 has arrived since" {
  expect lapses_around_blink(0.0, [(1850, 1.0)], tick => tick >= 1800).is_empty()
  expect lapses_around_blink(1.0, [(1850, 0.0), (1851, 1.0)], tick => tick >= 1800).is_empty()
  expect lapses_around_blink(1.0, [(1850, 0.01)], tick => tick >= 1800) == [2119]
}
