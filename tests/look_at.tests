// Telling the observer to look at a target that's in view.

import /model/geometry { Point }
import /model/sample { Sample }
import /model/settings { Settings }
import ./helpers/lab { cancellations, distance, dot, exact, jumps, look_at, median, only_jump, run }
import ./helpers/lab { run_scenes, seeds, steady }
import ./helpers/trials { expect_known_blink, known_blink, known_blinker }

// A faint dot appears beside the cross, and the cue to look at it lasts from tick 2000 to `stop`.
fn delayed_trial(seed: u64, ticks: Size, stop: Int = 10_000) -> List<Sample> {
  run_scenes(steady(seed), ticks, tick => {
    cross = dot(1, 0.0)
    named = if 2000 <= tick < stop { 2 } else { 1 }
    look_at(named, if tick < 500 { [cross] } else { [cross, dot(2, 10.0, priority: 0.1)] })
  })
}

test "a delayed trial waits for its cue, and then has the usual latency" {
  set_time_limit(120s)
  latencies = seeds.map(seed => {
    made = jumps(delayed_trial(seed, 5001))
    expect made[0].start >= 2150 and made[0].reason == :new_target
    expect made.all(jump => jump.target == 2)
    made[0].start - 2000
  })

  expect 190 <= median(latencies) <= 210
}

test "a stop signal cancels a jump only if it arrives before the commitment point" {
  set_time_limit(120s)
  for seed in seeds {
    jump = jumps(delayed_trial(seed, 2500))[0]

    in_time = delayed_trial(seed, 3000, stop: jump.start - 111)
    expect in_time[jump.start - 31].planning == :canceled(:countermanded)
    expect jumps(in_time).is_empty()

    too_late = jumps(delayed_trial(seed, 3000, stop: jump.start - 110))
    expect too_late[0] == jump and too_late[1].reason == :new_target and too_late[1].target == 1
  }
}

test "an instruction that a blink hid does nothing, and the last one seen stands" {
  samples = run_scenes(known_blinker(), 5001, tick => {
    named = if 25 <= tick - known_blink.start < 125 { 2 } else { 1 }
    look_at(named, [dot(1, 0.0), dot(2, 8.0, 6.0)])
  })

  expect_known_blink(samples)
  expect jumps(samples).is_empty() and cancellations(samples).is_empty()
}

test "the named target is pursued past a rival, and the eye coasts to rest when it goes" {
  set_time_limit(120s)
  for seed in seeds {
    samples = run_scenes(steady(seed), 4000, tick => {
      rival = dot(2, 0.0, 10.0)
      look_at(
        1,
        if tick < 2500 { [dot(1, F64(max(tick - 500, 0)) / 100.0), rival] } else { [rival] },
      )
    })

    expect jumps(samples).all(jump => jump.target == 1 and jump.start <= 2610)
    expect samples[1500..2500].all(sample => sample.reason is :following | :catch_up)
    expect samples[2580..].any(sample => sample.reason is :coasting | :catch_up)
    expect samples[3000..].all(sample => sample.reason == :idle)
  }
}

test "a named target draws the very samples that a lone one with a priority of 1 does" (seed: u64) {
  // It steps, glides and then stays, which gives each of the four reasons for a jump.
  place = List.filled_by(4000, tick => {
    if tick < 1000 { 20.0 } else { -10.0 + F64(tick.clamp(2000, 3000) - 2000) / 40.0 }
  })

  alone = run(Settings { seed }, 4000, tick => [dot(1, place[tick])])
  for priority in [1.0, 0.01] {
    told =
      run_scenes(Settings { seed }, 4000, tick => look_at(1, [dot(1, place[tick], 0.0, priority)]))
    expect told == alone
  }
}

test "a named target with a priority of 0 is absent" {
  samples = run_scenes(exact(1), 1000, _ => look_at(1, [dot(1, 9.0, priority: 0.0), dot(2, -9.0)]))
  expect samples.all(sample => sample.reason == :idle and sample.planning == :no_plan)
}

// Shows one dot, and changes the instruction so that the change is seen at a tick.
fn change_seen_at(change: Int, before: Int?, after: Int?) -> List<Sample> {
  run_scenes(exact(1), 700, tick => {
    look_at(if tick < change - 80 { before } else { after }, [dot(1, 10.0)])
  })
}

test "a change of instruction leaves an urge or a plan alone if it allows the same jump" {
  usual = change_seen_at(0, none, none)
  change = only_jump(usual).start - each(31, 69, 80)
  expect change_seen_at(change, none, 1) == usual
  expect change_seen_at(change, 1, none) == usual
}

test "a first instruction countermands a plan too" {
  change = only_jump(change_seen_at(0, none, none)).start - 31
  samples = change_seen_at(change, none, 9)
  expect samples[change].planning == :canceled(:countermanded)
  expect cancellations(samples).size == 1 and jumps(samples).is_empty()
}

test "an urge that was forbidden for one tick has to build again from nothing" {
  start = only_jump(change_seen_at(0, 1, 1)).start
  forbidden = start - each(40, 75) - 80
  samples = run_scenes(exact(1), 700, tick => look_at(if tick == forbidden { 9 } else { 1 }, [
    dot(1, 10.0),
  ]))
  expect only_jump(samples).start == forbidden + 1 + start
}

test "a chosen target that becomes forbidden is still pursued, but draws no jump" {
  samples = run_scenes(Settings { ..exact(1), pursuit_gain: 0.5 }, 3000, tick => {
    look_at(if tick < 1000 { 1 } else { 9 }, [dot(1, F64(tick) / 100.0)])
  })

  expect jumps(samples[1200..]).is_empty()
  expect samples[1200..].all(sample => sample.reason == :following and sample.target == 1)
  expect distance(samples[2999].gaze, Point { x: 30.0, y: 0.0 }) > 5.0
}

test "the targets compete again once there's no instruction" {
  samples = run_scenes(exact(1), 2000, tick => {
    look_at(if tick < 1000 { 1 } else { none }, [dot(1, 0.0), dot(2, 10.0)])
  })

  expect jumps(samples)[0].target == 2 and 1150 <= jumps(samples)[0].start < 1400
}
