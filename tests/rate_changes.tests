// The caller changes `lapse_rate` while a session runs. A target keeps the rate that it came onto
// the display at, but a rate of 0 ends every temptation when it arrives.

import /eye { Observer }
import /model/sample { Reason, Sample }
import /model/scene { Scene }
import /model/settings { Settings }
import ./helpers/lab { dot, jumps, look_at, look_away, only_jump, run_at_rates, run_list }
import ./helpers/lab { run_with_changes, seeds, steady }
import ./helpers/trials { expect_known_blink, known_blink, known_blinker, look_away_scene }
import ./helpers/trials { look_away_trials, trial_ticks }

fn made_with(lapse_rate: F64, seed: u64) -> Settings { Settings { ..steady(seed), lapse_rate } }

fn has_lapse(samples: [Sample]) -> Bool { samples.any(sample => sample.reason == :lapse) }

test "a mistake is brought about on one chosen trial" {
  set_time_limit(120s)
  mistakes = seeds.count(seed => {
    samples = look_away_trials(made_with(0.0, seed), 5, [(6000, 1.0), (9000, 0.0)])
    expect not has_lapse(samples[..6000]) and not has_lapse(samples[9000..])
    expect samples[..=6000] == look_away_trials(made_with(0.0, seed), 2)
    answers = jumps(samples).filter(jump => 7000 <= jump.start < 9000)
    answers.map(jump => jump.reason) == [Reason.lapse, Reason.away]
  })

  expect mistakes >= 475
}

test "a rate that's set at the last moment counts" {
  set_time_limit(120s)
  lapses = seeds.count(seed => {
    samples = look_away_trials(made_with(0.0, seed), 2, [(4000, 0.5)])
    expect not has_lapse(samples[..3000])
    has_lapse(samples[3000..])
  })

  expect 210 <= lapses <= 290
}

test "the last rate that's set before the first tick is as good as a setting" {
  set_time_limit(120s)
  for seed in seeds {
    changed = look_away_trials(made_with(1.0, seed), 5, [(0, 0.7), (0, 0.2)])
    expect changed == look_away_trials(made_with(0.2, seed), 5)
  }
}

test "setting the same rate before every tick changes nothing" {
  set_time_limit(120s)
  for seed in seeds {
    settings = made_with(0.2, seed)
    usual = look_away_trials(settings, 5)
    expect run_at_rates(settings, usual.size, tick => look_away_scene(tick), _ => [0.2]) == usual
  }
}

test "raising the rate gives no second chance to a target that's in view" {
  set_time_limit(120s)
  for seed in seeds {
    samples = run_with_changes(made_with(0.0, seed), 3001, [(1000, 1.0)], tick => {
      look_at(1, if tick < 500 { [dot(1, 0.0)] } else { [dot(1, 0.0), dot(2, 10.0)] })
    })

    expect jumps(samples).is_empty()
  }
}

test "the rate does nothing in a session with no instruction" {
  set_time_limit(120s)
  scenes = List.filled_by(5 * trial_ticks, tick => look_at(none, look_away_scene(tick).targets))
  for seed in seeds {
    settings = made_with(0.1, seed)
    changed = run_at_rates(
      settings,
      scenes.size,
      tick => scenes[tick],
      tick => {
        if tick % 100 != 0 { [] } else if tick % 200 == 0 { [0.3] } else { [1.0] }
      },
    )

    expect changed == run_list(settings, scenes)
  }
}

test "a target keeps the rate that it was shown at, though the eye only sees it later" {
  (before, after) = each((0.0, 1.0), (1.0, 0.001))
  changed_at = each(999, 1000, 1001, 1079, 1080, 1081, 1150, 1200)
  samples = look_away_trials(made_with(before, 1), 1, [(changed_at, after)])
  rate = if changed_at <= 1000 { after } else { before }
  expect samples == look_away_trials(made_with(rate, 1), 1) and has_lapse(samples) == (rate == 1.0)
}

test "a rate that isn't from 0 to 1 is refused, and the last one that was accepted counts" {
  bad = each(-0.1, 1.5, -F64.smallest_normal(), 1.0 + F64.epsilon(), F64.nan(), F64.infinity())
  accepted = each(0.0, -0.0, 1.0)
  var observer = Observer(made_with(0.5, 1))
  observer.set_lapse_rate(accepted)
  for expected in look_away_trials(made_with(accepted, 1), 1) {
    expect observer.set_lapse_rate(bad) fails :not_from_0_to_1
    expect observer.tick(look_away_scene(expected.tick)) == expected
  }
}

// Runs a look-away trial for an observer who starts out always tempted.
fn tempted_trial(seed: u64, changes: [(Int, F64)] = []) -> List<Sample> {
  look_away_trials(made_with(1.0, seed), 1, changes)
}

test "a rate of 0 ends a temptation for good, and does nothing before it arrives" {
  set_time_limit(120s)
  changes: List<(Int, F64)> = each([(1020, 0.0)], [(1020, 0.0), (1021, 1.0)])
  for seed in seeds {
    samples = tempted_trial(seed, changes)
    expect only_jump(samples).reason == :away
    expect samples[..1100] == tempted_trial(seed)[..1100]
  }
}

test "lowering the rate to anything above 0 ends nothing" {
  set_time_limit(120s)
  for seed in seeds {
    expect tempted_trial(seed, [(1020, 0.01)]) == tempted_trial(seed)
  }
}

test "a rate of 0 cancels a lapse up to its commitment point, and no later" {
  set_time_limit(120s)
  expect jumps(tempted_trial(1))[0].start == 1168
  for seed in seeds {
    unchanged = tempted_trial(seed)
    lapse = jumps(unchanged)[0]
    if lapse.reason != :lapse { continue }

    in_time = tempted_trial(seed, [(lapse.start - 111, 0.0)])
    expect in_time[lapse.start - 31].planning == :canceled(:countermanded)
    expect in_time[..lapse.start - 31] == unchanged[..lapse.start - 31]
    expect only_jump(in_time).reason == :away
    expect tempted_trial(seed, [(lapse.start - 110, 0.0)]) == unchanged
  }
}

// Seed 1's lapse is planned, and a rate of 0 arrives on its last cancelable tick, along with
// `later`.
fn zero_arrives_with(later: Scene) -> List<Sample> {
  run_with_changes(made_with(1.0, 1), trial_ticks, [(1057, 0.0)], tick => {
    if tick < 1057 { look_away_scene(tick) } else { later }
  })
}

test "a lapse is countermanded even if its target goes on the same tick" {
  expect zero_arrives_with(look_away(2, []))[1137].planning == :canceled(:countermanded)
}

test "a jump goes ahead if an instruction that allows it arrives with the 0" {
  jump = jumps(zero_arrives_with(look_at(each(2, none), [dot(2, 10.0)])))[0]
  expect jump.start == 1168 and jump.reason == :new_target
}

// The observer is to look at nothing, and the rate is changed 50 ticks into a blink.
// `priority_at` gives a dot's priority, by the ticks since the blink began.
fn lapses_after_blink(before: F64, after: F64, priority_at: fn(Int) -> F64) -> Bool {
  start = known_blink.start
  samples = run_with_changes(known_blinker(before), start + 1000, [(start + 50, after)], tick => {
    look_at(9, [dot(1, 10.0, priority: priority_at(tick - start))])
  })

  expect_known_blink(samples)
  has_lapse(samples)
}

test "a target that appears in a blink tempts at the rate that it appeared at, or at a later 0" {
  (before, after) = each((0.0, 1.0), (1.0, 0.001), (1.0, 0.0))
  shown_at = each(0, 49, 50, 300)
  rate = if shown_at < 50 and after > 0.0 { before } else { after }
  expect lapses_after_blink(before, after, tick => if tick >= shown_at { 1.0 } else { 0.0 })
    == (rate == 1.0)
}

test "a target that appears in a blink, goes and comes back is new only if the eye was open" {
  (before, after) = each((0.0, 1.0), (1.0, 0.001), (1.0, 0.0))
  (gone_at, is_open) = each((60, false), (190, true))
  rate = if is_open or after == 0.0 { after } else { before }
  expect lapses_after_blink(before, after, tick => if tick < 0 or tick == gone_at {
    0.0
  } else {
    1.0
  }) == (rate == 1.0)
}

test "a target that was seen before a blink gets no second chance from a flicker in it" {
  expect not lapses_after_blink(0.0, 1.0, tick => if tick == 60 { 0.0 } else { 1.0 })
}

// The observer is to stay on a cross. `is_shown` says when a dot is beside it. Returns the ticks on
// which lapses start. Every tick here is counted from the start of a blink, which lasts for 169.
fn lapses_around_blink(
  lapse_rate: F64,
  changes: [(Int, F64)],
  is_shown: fn(Int) -> Bool,
) -> List<Int> {
  start = known_blink.start
  timed = changes.map(((tick, rate)) => (start + tick, rate))
  samples = run_with_changes(known_blinker(lapse_rate), 3000, timed, tick => {
    look_at(1, if is_shown(tick - start) { [dot(1, 0.0), dot(2, 10.0)] } else { [dot(1, 0.0)] })
  })

  expect_known_blink(samples)
  jumps(samples).filter(jump => jump.reason == :lapse).map(jump => jump.start - start)
}

test "no blink hides a rate of 0, and a target that's back before one ends hasn't appeared" {
  (before, after) = each((1.0, 0.0), (0.0, 1.0))
  lapses = lapses_around_blink(before, [(75, after)], tick => -15 <= tick < 25 or tick >= 125)
  expect lapses.is_empty()
}

test "a target that appears in a blink keeps that rate, unless a 0 has arrived since" {
  expect lapses_around_blink(0.0, [(75, 1.0)], tick => tick >= 25).is_empty()
  expect lapses_around_blink(1.0, [(75, 0.0), (76, 1.0)], tick => tick >= 25).is_empty()
  expect lapses_around_blink(1.0, [(75, 0.01)], tick => tick >= 25) == [344]
}
