// Telling the observer to look away from a target.

import /model/geometry { Point }
import /model/scene { Target }
import /model/settings { Settings }
import ./helpers/lab { cancellations, deviation, distance, dot, jumps, look_at, look_away, median }
import ./helpers/lab { only_jump, run_scenes, seeds, steady }
import ./helpers/trials { away_commitment, look_away_scene, look_away_trials, named_dot, short }

test "looking away takes one jump, which comes later and has more scatter, and then the eye rests" {
  set_time_limit(120s)
  made = seeds.map(seed => {
    samples = look_away_trials(steady(seed))
    jump = only_jump(samples)
    expect jump.reason == :away and jump.target == 2 and jump.start >= 1250
    expect samples[jump.start + jump.ticks..].all(sample => sample.reason == :idle)
    jump
  })

  expect 290 <= median(made.map(jump => jump.start - 1000)) <= 310
  expect 0.85 <= deviation(made.map(jump => jump.to.x)) <= 1.15
}

test "the jump goes opposite the target, even if that has gone or is out of range" {
  set_time_limit(120s)
  (place, shown_for, landing) = each(
    (Point { x: 10.0, y: 0.0 }, 10_000, Point { x: -9.5, y: 0.0 }),
    (Point { x: 10.0, y: 0.0 }, 50, Point { x: -9.5, y: 0.0 }),
    (Point { x: 60.0, y: -20.0 }, 10_000, Point { x: -42.75, y: 19.0 }),
  )

  for seed in seeds {
    settings = Settings { ..steady(seed), unseen_scatter: 0.0 }
    samples = run_scenes(settings, 3001, tick => look_away_scene(tick, place, shown_for))
    expect distance(only_jump(samples).to, landing) < 1e-9
  }
}

test "the urge starts the time that was asked for later than one to look at the same place" {
  (rate, look_away_ms, wait) = each((1000, 1, 1), (1000, 300, 300), (250, 101, 26))
  settings = Settings { ..short, ticks_per_second: rate, look_away_ms, urge_rise_ms: 1 }
  cue_at = each(0, 600)
  starts = seeds[..20].map(seed => {
    samples = run_scenes(Settings { ..settings, seed }, 1200, tick => {
      targets: List<Target> = if tick == 500 { [dot(1, 10.0)] } else { [] }
      if tick < cue_at { look_at(9, targets) } else { look_away(1, targets) }
    })

    samples.find_where(sample => sample.planning == :cancelable) else panic("no plan")
  })

  // The wait runs from the cue or the flash, whichever is seen last, and the quickest urges are
  // full on their first tick.
  expect starts.min() == max(cue_at, 500) + settings.ticks(80) + wait
}

test "the urge and the plan to look away carry on as the target flickers" {
  period = each(2, 7, 60)
  samples = named_dot(:away, tick => if tick < away_commitment and (tick - 80) % period > 0 {
    none
  } else {
    10.0
  })

  expect jumps(samples)[0] == only_jump(named_dot(:away, _ => 10.0))
}

test "a plan to look away is re-aimed until its commitment point, and is never corrected" {
  (moved_at, landing) = each((away_commitment - 1, 4.0), (away_commitment, -8.0))
  expect only_jump(named_dot(:away, tick => if tick < moved_at { 10.0 } else { -5.0 })).to.x
    == landing
}

test "the eye looks away from where a moving target was seen, and doesn't pursue it" {
  samples = named_dot(:away, tick => F64(tick) / 50.0)
  expect only_jump(samples).to.x.is_near(-0.8 * F64(away_commitment - 1) / 50.0, 1e-9)
  expect samples.all(sample => sample.movement != :pursuit)
}

test "a target that comes into view anew is looked away from again" {
  back_at = away_commitment + each(0, 1, 30, 40, 500)
  made = jumps(named_dot(:away, tick => if tick < back_at - 1 {
    10.0
  } else if tick < back_at {
    none
  } else {
    -2.0
  }))

  expect made.map(jump => (jump.reason, jump.to.x)) == [(:away, -8.0), (:away, 0.0)]
}

test "a target that's forgotten isn't looked away from" {
  (memory_ms, expected) = each((50, 0), (away_commitment - 100, 1))
  samples =
    named_dot(:away, tick => if tick == 80 { 10.0 } else { none }, Settings { ..short, memory_ms })
  expect jumps(samples).is_empty() and cancellations(samples) == List.filled(expected, :target_gone)
}

test "looking away from a target straight ahead takes no jump, and leaves none chosen" {
  samples = run_scenes(short, 1500, tick => {
    if tick < 500 { look_at(1, [dot(1, 0.0)]) } else { look_away(1, [dot(1, 0.0)]) }
  })

  expect jumps(samples).is_empty()
  expect samples[499].reason == :fixating and samples[1499].reason == :idle
}

test "any other instruction countermands a plan to look away, and so does none" {
  targets = [dot(1, 10.0), dot(2, 10.0)]
  later = each(look_at(1, targets), look_at(none, targets), look_away(2, targets))
  planned = only_jump(run_scenes(short, 500, _ => look_away(1, targets))).start - 31
  samples = run_scenes(short, 500, tick => {
    if tick < planned - 80 { look_away(1, targets) } else { later }
  })

  expect samples[planned].planning == :canceled(:countermanded)
  expect jumps(samples).all(jump => jump.start > planned + 70)
}

test "being told to look away countermands a plan to look at the same target" {
  targets = [dot(1, 10.0)]
  before = each(look_at(1, targets), look_at(none, targets))
  planned = jumps(run_scenes(short, 500, _ => before))[0].start - 31
  samples = run_scenes(short, 1000, tick => {
    if tick < planned - 80 { before } else { look_away(1, targets) }
  })

  expect samples[planned].planning == :canceled(:countermanded)
  expect only_jump(samples).reason == :away
}

test "an urge for a remembered place gives no head start to looking away from it" {
  samples = run_scenes(short, 1000, tick => {
    if tick < 20 {
      look_at(1, if tick == 0 { [dot(1, 10.0)] } else { [] })
    } else {
      look_away(1, [])
    }
  })

  expect only_jump(samples).reason == :away and only_jump(samples).start >= 20 + 250
}
