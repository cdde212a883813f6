// Telling the observer to look at a target that's out of view.

import /model/geometry { Point }
import /model/sample { Sample }
import /model/settings { Settings }
import ./helpers/lab { cancellations, deviation, distance, dot, exact, jumps, look_at, mean }
import ./helpers/lab { median, only_jump, run_scenes, seeds, steady }
import ./helpers/trials { at_commitment, known_blink, known_blinker, named_dot, short }

const flash = dot(2, 8.0, 6.0)

// A dot flashes beside the cross for 50 ticks, and the cue comes later.
fn memory_trial(settings: Settings, flash_at: Int, cue_at: Int, named: Int = 2) -> List<Sample> {
  run_scenes(settings, cue_at + 3001, tick => {
    cross = dot(1, 0.0)
    is_shown = flash_at <= tick < flash_at + 50
    look_at(if tick < cue_at { 1 } else { named }, if is_shown { [cross, flash] } else { [cross] })
  })
}

test "a remembered target draws one jump, with more scatter, and then the eye rests" {
  set_time_limit(120s)
  landings = seeds.map(seed => {
    samples = memory_trial(steady(seed), 500, 2000)
    jump = only_jump(samples)
    expect jump.reason == :remembered and jump.target == 2
    expect samples[jump.start + jump.ticks..].all(sample => sample.reason == :idle)
    jump.to
  })

  (xs, ys) = (landings.map(it => it.x), landings.map(it => it.y))
  expect distance(Point { x: mean(xs), y: mean(ys) }, Point { x: 7.6, y: 5.7 }) < 0.25
  expect 0.85 <= deviation(xs) <= 1.15 and 0.85 <= deviation(ys) <= 1.15
}

test "an id that's forgotten, or was never shown, draws no jump" {
  set_time_limit(120s)
  (cue_at, named) = each((5600, 2), (2000, 9))
  for seed in seeds {
    expect jumps(memory_trial(steady(seed), 500, cue_at, named)).is_empty()
  }
}

test "a flash is remembered only if some of it was outside a blink" {
  expect jumps(memory_trial(known_blinker(), known_blink.start + 25, 2500)).is_empty()
  expect only_jump(memory_trial(known_blinker(), known_blink.start - 25, 2500)).reason
    == :remembered
}

test "a flickering target is reached as soon as a steady one" {
  set_time_limit(120s)
  latencies = seeds.map(seed => {
    samples = run_scenes(steady(seed), 3001, tick => {
      if tick < 1000 { return look_at(1, [dot(1, 0.0)]) }
      look_at(2, if tick % 100 < 50 { [dot(2, 10.0)] } else { [] })
    })

    expect distance(samples[3000].gaze, Point { x: 10.0, y: 0.0 }) <= 0.5
    jumps(samples)[0].start - 1000
  })

  expect 190 <= median(latencies) <= 210
}

test "however briefly the named target is seen, it draws one jump at the usual time" {
  gone_at = each(81, at_commitment - 20, at_commitment - 1, at_commitment, at_commitment + 40)
  jump = only_jump(named_dot(:at, tick => if tick < gone_at { 10.0 } else { none }))
  expect jump.start == at_commitment + 30 and jump.to.x == 8.0
  expect jump.reason == if gone_at < at_commitment { :remembered } else { :new_target }
}

test "an urge and a plan carry on through a gap of any length" {
  from = each(81, at_commitment - 45, at_commitment - 30)
  to = each(from + 1, at_commitment - 1)
  expect named_dot(:at, tick => if from <= tick < to { none } else { 10.0 })
    == named_dot(:at, _ => 10.0)
}

test "a target that comes back from the commitment point on draws another jump" {
  back_at = at_commitment + each(0, 1, 30, 40, 500)
  made = jumps(named_dot(:at, tick => if tick == 80 {
    10.0
  } else if tick == back_at {
    -2.0
  } else {
    none
  }))

  expect made.map(jump => (jump.reason, jump.to.x)) == [(:remembered, 8.0), (:remembered, 0.0)]
}

test "a moving target is remembered where it was last seen" {
  jump = only_jump(named_dot(:at, tick => if tick <= 100 { F64(tick) / 20.0 } else { none }))
  expect jump.reason == :remembered and jump.to.x == 4.0
}

test "a plan is canceled on the tick when its target is forgotten, at any rate" {
  (rate, ticks) = each((1000, 150), (250, 38))
  settings = Settings { ..short, ticks_per_second: rate, memory_ms: 150, cancelable_ms: 400 }
  samples = named_dot(:at, tick => if tick == 80 { 10.0 } else { none }, settings)
  expect samples[settings.ticks(80) + ticks + 1].planning == :canceled(:target_gone)
  expect cancellations(samples).size == 1 and jumps(samples).is_empty()
}

test "no jump is made to a remembered place within half a degree, and no target is chosen" {
  (x, count) = each((0.49, 0), (0.51, 1))
  samples = run_scenes(short, 1500, tick => {
    if tick < 500 { look_at(1, [dot(1, 0.0), dot(2, x)]) } else { look_at(2, [dot(1, 0.0)]) }
  })

  expect samples[499].reason == :fixating and samples[1499].reason == :idle
  expect jumps(samples).size == count
}

test "an eye that rests at a remembered place doesn't correct its drift" {
  settings = Settings { ..short, drift_speed: 10.0, urge_rise_ms: 1 }
  samples = named_dot(:at, tick => if tick == 80 { 0.0 } else { none }, settings)
  expect jumps(samples).is_empty() and samples.any(sample => sample.gaze.length() > 1.0)
}

test "a plan for the chosen target is canceled if that goes" {
  gone_at = jumps(named_dot(:at, _ => 10.0))[1].start - 31
  samples = named_dot(:at, tick => if tick < gone_at { 10.0 } else { none })
  expect samples[gone_at].planning == :canceled(:target_gone) and jumps(samples).size == 1
}

test "a new instruction sends the eye back to a place that it has been to, or abandoned" {
  gone_at = each(1, 160)
  samples = run_scenes(short, 1500, tick => {
    look_at(if tick == 800 { none } else { 1 }, if tick < gone_at { [dot(1, 10.0)] } else { [] })
  })

  [_, again] = jumps(samples) else panic("expected two jumps")
  expect again.start > 950 and again.reason == :remembered and again.to.x.is_near(9.6, 1e-9)
}

test "a plan for a remembered place is countermanded when there's no instruction" {
  samples = run_scenes(short, 1500, tick => {
    named: Int? = if tick + 80 < at_commitment - 1 { 1 } else { none }
    look_at(named, if tick == 0 { [dot(1, 10.0)] } else { [] })
  })

  expect cancellations(samples) == [:countermanded] and jumps(samples).is_empty()
}

// The eye pursues one dot, until it's told at tick 1000 to look at where another flashed.
fn interrupt_pursuit(flash_x: F64) -> List<Sample> {
  run_scenes(Settings { ..exact(1), urge_rise_ms: 1 }, 1500, tick => {
    glider = dot(1, F64(tick) / 50.0)
    look_at(
      if tick < 1000 { 1 } else { 2 },
      if tick == 0 { [glider, dot(2, flash_x)] } else { [glider] },
    )
  })
}

test "no jump is made to a remembered place that the eye is passing" {
  // This is the last sample before the instruction arrives.
  passing = interrupt_pursuit(0.0)[1079]
  expect passing.reason == :following and passing.planning == :no_plan

  samples = interrupt_pursuit(passing.gaze.x)
  expect jumps(samples[1080..]).is_empty() and samples[1499].reason == :idle
}
