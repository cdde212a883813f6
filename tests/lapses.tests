// A forbidden target that comes into view may tempt the observer.

import /model/sample { Reason, Sample }
import /model/scene { Scene, Target }
import /model/settings { Settings }
import ./helpers/lab { cancellations, dot, exact, jumps, look_at, look_away, only_jump, run_scenes }
import ./helpers/lab { seeds, steady }
import ./helpers/trials { look_away_trials }

fn reasons(samples: [Sample]) -> List<Reason> { jumps(samples).map(jump => jump.reason) }

test "an observer who is always tempted looks at the target first, and then away" {
  set_time_limit(120s)
  lapses = seeds.count(seed => {
    made = jumps(look_away_trials(Settings { ..steady(seed), lapse_rate: 1.0 }))
    last = made[made.size - 1]
    expect last.reason == :away and last.target == 2 and last.to.x < 0.0
    if made.size == 1 { return false }

    expect made.size == 2 and made[0].reason == :lapse and made[0].target == 2
    made[0].to.x > 0.0
  })

  expect lapses >= 475
}

test "the share of trials with a lapse is the rate that was asked for" {
  set_time_limit(120s)
  lapses = seeds.count(seed => {
    reasons(look_away_trials(Settings { ..steady(seed), lapse_rate: 0.2 })).has(:lapse)
  })

  expect 65 <= lapses <= 135
}

test "a lapse while waiting for a cue is followed by a jump back to the cross" {
  set_time_limit(120s)
  for seed in seeds {
    samples = run_scenes(Settings { ..steady(seed), lapse_rate: 1.0 }, 2000, tick => {
      look_at(1, if tick < 500 { [dot(1, 0.0)] } else { [dot(1, 0.0), dot(2, 10.0)] })
    })

    made = jumps(samples)
    expect made[0].reason == :lapse and made[1].reason == :new_target and made[1].target == 1
    expect made[1..].all(jump => jump.target == 1 and jump.reason != :lapse)
  }
}

const weak = Settings { ..exact(1), lapse_rate: 1.0, unseen_scatter: 0.0 }
const cross = dot(1, 0.0)
const lure = dot(2, 10.0)

test "a tempting target competes exactly as it would with no instruction" {
  (cross_priority, priority) = each((1.0, 1.0), (1.0, 0.5), (0.1, 0.2), (1.0, 0.25))
  firsts = [true, false].map(is_told => {
    samples = run_scenes(weak, 3000, tick => {
      held = dot(1, 0.0, priority: cross_priority)
      named: Int? = if is_told and tick >= 1000 { 1 } else { none }
      look_at(named, if tick < 1000 { [held] } else { [held, dot(2, 10.0, priority: priority)] })
    })

    jumps(samples).first()?.start
  })

  expect firsts[0] == firsts[1] and (firsts[0] is none) == (priority == 0.25)
}

test "a target tempts each time that it comes into view, and not for staying there" {
  samples = run_scenes(weak, 4000, tick => {
    look_at(1, if tick < 500 or tick == 2000 { [cross] } else { [cross, lure] })
  })

  expect reasons(samples) == [:lapse, :new_target, :lapse, :new_target]
}

test "a target that was in view before the instruction doesn't tempt" {
  (shown_at, expected) = each((499, 0), (500, 1))
  samples = run_scenes(weak, 2000, tick => {
    look_at(if tick < 500 { none } else { 9 }, if tick < shown_at { [] } else { [lure] })
  })

  expect reasons(samples) == List.filled(expected, :lapse)
}

test "any jump ends a temptation" {
  // The lure is too faint to win before the cross has been reached, and then goes unopposed.
  samples = run_scenes(weak, 3000, tick => {
    faint = dot(2, 10.0, priority: 0.1)
    look_at(1, if tick < 500 { [dot(1, -5.0), faint] } else { [faint] })
  })

  expect reasons(samples) == [:new_target]
}

test "choosing another target without a jump doesn't end a temptation" {
  samples = run_scenes(weak, 3000, _ => look_at(1, [cross, dot(2, 10.0, priority: 0.5)]))
  expect samples[200].reason == :fixating and reasons(samples) == [:lapse, :new_target]
}

test "a tempting target that's chosen without a jump tempts no more" {
  samples =
    run_scenes(weak, 2000, tick => look_at(9, [dot(2, if tick < 500 { 0.0 } else { 10.0 })]))
  expect samples[499].target == 2 and jumps(samples).is_empty()
}

const lapse_commitment = only_jump(run_scenes(weak, 500, _ => look_at(9, [lure]))).start - 30

// A lapse is planned, and `later` is seen from a tick on.
fn interrupt_lapse(change: Int, later: Scene) -> List<Sample> {
  run_scenes(weak, 1000, tick => if tick + 80 < change { look_at(9, [lure]) } else { later })
}

test "a new instruction that allows a lapse's jump changes its reason, until it's committed" {
  later = each(look_at(2, [lure]), look_at(none, [lure]))
  (change, reason) =
    each((lapse_commitment - 1, Reason.new_target), (lapse_commitment, Reason.lapse))
  jump = only_jump(interrupt_lapse(change, later))
  expect jump.start == lapse_commitment + 30 and jump.reason == reason
}

test "any other new instruction countermands a lapse, and ends the temptation" {
  samples = interrupt_lapse(lapse_commitment - 1, look_at(8, [lure]))
  expect cancellations(samples) == [:countermanded] and jumps(samples).is_empty()
}

test "a lapse is canceled if its target goes, even if that's the one to look away from" {
  samples = run_scenes(weak, 1000, tick => {
    look_away(2, if tick + 80 < lapse_commitment - 1 { [lure] } else { [] })
  })

  expect cancellations(samples) == [:target_gone] and reasons(samples) == [:away]
}

test "what an instruction asks for outbids a lapse as if its priority were 1" {
  settings = Settings { ..weak, cancelable_ms: 600 }
  (priority, is_outbid) = each((0.9, true), (1.0, false))
  is_away = each(true, false)
  samples = run_scenes(settings, 2000, tick => {
    tempter = dot(2, 10.0, priority: priority)
    targets: List<Target> = if tick < 200 {
      [tempter]
    } else {
      [tempter, dot(1, -5.0, priority: 0.1)]
    }

    if is_away { look_away(1, targets) } else { look_at(1, targets) }
  })

  expect cancellations(samples).has(:outbid) == is_outbid
  expect (jumps(samples)[0].reason == :lapse) != is_outbid
}

test "a tempting rival doesn't slow the named target's urge" {
  starts = [0.0, 1.0].map(lapse_rate => {
    samples = run_scenes(Settings { ..weak, lapse_rate }, 500, _ => {
      look_at(1, [dot(1, -10.0), dot(2, 10.0, priority: 0.3)])
    })

    only_jump(samples).start
  })

  expect starts[0] == starts[1]
}

test "after a lapse the eye goes back to a remembered place, but not to one that it abandoned" {
  (gone_at, expected) = each((1, "remembered lapse remembered"), (500, "new_target lapse"))
  samples = run_scenes(weak, 2000, tick => {
    look_at(1, if tick < gone_at { [dot(1, -5.0)] } else if tick < 1000 { [] } else { [lure] })
  })

  expect reasons(samples).map(reason => reason.name).join(" ") == expected
}

test "an eye that slips into pursuing a forbidden target obeys again" {
  samples = run_scenes(weak, 3000, tick => {
    glider = dot(2, -5.0 + F64(tick - 1000) / 1000.0)
    look_away(1, if tick == 0 { [dot(1, 5.0)] } else if tick < 1000 { [] } else { [glider] })
  })

  expect samples.any(sample => sample.reason == :following) and not reasons(samples).has(:lapse)
  expect samples[2999].reason == :idle
}

test "a temptation goes with its target, which has a new chance when it comes back" {
  lapses = seeds.count(seed => {
    samples = run_scenes(Settings { ..weak, seed, lapse_rate: 0.5 }, 500, tick => {
      look_at(9, if tick == 1 { [] } else { [lure] })
    })

    reasons(samples).has(:lapse)
  })

  expect 210 <= lapses <= 290
}
