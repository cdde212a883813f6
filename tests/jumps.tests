import /model/geometry { Point, Range, zero }
import /model/sample { Sample }
import /model/settings { JumpGain, Settings, Share }
import ./helpers/lab { deviation, distance, dot, exact, jumps, mean, only_jump, run, speeds }
import ./helpers/lab { steady }

// Shows a dot straight ahead, and at tick 500 another at `x` in its place.
fn step_trial(settings: Settings, x: F64, ticks: Size = 1300) -> List<Sample> {
  run(settings, ticks, tick => if tick < 500 { [dot(1, 0.0)] } else { [dot(2, x)] })
}

test "a dot at the center of gaze is fixated without a jump" {
  samples = run(exact(1), 500, _ => [dot(7, 0.2)])
  expect jumps(samples).is_empty()
  expect samples[0].reason == :idle and samples[0].target is none
  expect samples[499].reason == :fixating and samples[499].target == 7
}

test "a jump is planned, committed to and made, and each stage takes its time" {
  samples = step_trial(exact(1), 10.0)
  jump = only_jump(samples)
  expect jump.reason == :new_target and jump.target == 2
  expect samples[jump.start - 71].planning == :no_plan
  expect samples[jump.start - 70..jump.start - 30].all(sample => sample.planning == :cancelable)
  expect samples[jump.start - 30..jump.start].all(sample => sample.planning == :committed)
  expect jump.to == Point { x: 10.0, y: 0.0 }
  expect samples[1299].reason == :fixating and samples[1299].target == 2
}

test "a jump's duration and peak speed follow the main sequence" {
  (size, ms, peak) =
    each((2.0, 26, 148.0), (9.0, 41, 414.0), (19.0, 63, 567.0), (-41.0, 112, 691.0))
  samples = step_trial(exact(1), size)
  expect only_jump(samples).ticks == ms
  expect speeds(samples).max() is some(fastest) and fastest.is_near(peak, 2.0)
}

test "latencies are about 200 ms, with a long tail, at any tick rate" {
  rate = each(250, 1000)
  latencies = List
    .filled_by(100, seed => {
      samples =
        run(Settings { ..exact(u64(seed)), ticks_per_second: rate }, rate / 2, _ => [dot(1, 8.0)])
      samples[jumps(samples)[0].start].seconds
    })
    .sorted()

  expect mean(latencies).is_near(0.205, 0.01)
  expect latencies[0] > 0.15
  expect latencies[99] - latencies[50] > latencies[50] - latencies[0]
}

test "a jump comes later if the fixation dot stays on" {
  var gone = 0, stays = 0
  for seed in 0..20 {
    gone += jumps(step_trial(exact(u64(seed)), 10.0, 1000))[0].start
    overlap = run(exact(u64(seed)), 1000, tick => {
      if tick < 500 { [dot(1, 0.0)] } else { [dot(1, 0.0), dot(2, 10.0)] }
    })

    stays += jumps(overlap)[0].start
  }

  expect 15 <= (stays - gone) / 20 <= 60
}

test "a jump that falls short is followed by a correction" {
  samples = step_trial(Settings { ..exact(1), jump_gain: 0.9 }, 20.0)
  [first, second] = jumps(samples) else panic("expected two jumps")
  expect first.to.x == 18.0 and second.reason == :correction and second.to.x.is_near(19.8, 1e-9)
}

test "landings scatter in proportion to the distance" {
  errors = List.filled_by(100, seed => {
    samples = run(Settings { ..exact(u64(seed)), jump_scatter: 0.05 }, 450, _ => [dot(1, 10.0)])
    jumps(samples)[0].to.y.powi(2)
  })

  expect mean(errors).sqrt().is_near(0.5, 0.1)
}

test "a jump to a target that moved gives that as its reason" {
  samples = run(exact(1), 1000, tick => [dot(1, if tick < 500 { 0.0 } else { 5.0 })])
  jump = only_jump(samples)
  expect jump.reason == :target_moved and jump.target == 1
}

test "a target out of range draws one jump to the edge" {
  settings = Settings {
    ..exact(1),
    range: Range { horizontal: 20.0, vertical: 10.0 },
    jump_gain: 1.2,
  }

  samples = step_trial(settings, each(21.0, F64.max_value()))
  expect only_jump(samples).to.x == 20.0
}

test "the eye looks around equal targets a few times a second, and visits them all" {
  targets = [dot(1, -10.0), dot(2, 10.0), dot(3, 0.0, 8.0), dot(4, 0.0, -8.0)]
  made = jumps(run(Settings { seed: 1, ticks_per_second: 250 }, 2500, _ => copy targets[..]))
  expect 18 <= made.count(jump => jump.reason == :new_target) <= 40
  for target in targets {
    expect made.any(jump => jump.target == target.id and distance(jump.to, target.position) < 1.0)
  }
}

test "the eye goes by the priority that was last reported for each target" {
  samples = run(exact(1), 4000, tick => {
    (left, right) = if tick < 2000 { (1.0, 0.2) } else { (0.2, 1.0) }
    [dot(1, -10.0, priority: left), dot(2, 10.0, priority: right)]
  })

  [first, second] = jumps(samples) else panic("expected two jumps")
  expect first.target == 1 and second.target == 2
  expect 2000 + 80 + 70 < second.start < 2400
}

test "each reason for a jump is given in any direction" {
  (x, y) = each((-1.0, 0.0), (0.0, 1.0), (0.0, -1.0), (0.6, -0.8))
  samples = run(Settings { ..exact(1), jump_gain: 0.9 }, 2500, tick => {
    degrees = if tick < 1000 { 10.0 } else if tick < 2000 { 13.0 } else { F64(tick - 1350) / 50.0 }
    [dot(1, degrees * x, degrees * y)]
  })

  made = jumps(samples)
  expect made[..4].map(jump => jump.reason) == [:new_target, :correction, :target_moved, :catch_up]
  for i, degrees in [9.0, 9.9, 12.69] {
    expect distance(made[i].to, Point { x: degrees * x, y: degrees * y }) < 1e-9
  }
}

test "a landing's scatter goes by the jump's own length, wherever it starts" {
  (from, to) = each((0.0, 2.0), (25.0, 0.0))
  errors = List.filled_by(100, seed => {
    settings = Settings { ..exact(u64(seed)), ticks_per_second: 100, jump_scatter: 0.05 }
    samples = run(settings, 160, tick => if tick < 100 { [dot(1, from)] } else { [dot(2, to)] })
    jump = jumps(samples).first_where(jump => jump.target == 2) else panic("no jump")
    jump.to.y.powi(2)
  })

  expect (mean(errors).sqrt() / (to - from).abs()).is_near(0.05, 0.01)
}

test "the eye stays on a target if the others have less than 0.3 of its priority" {
  (rival, leaves) = each((0.29, false), (0.35, true))
  samples = run(Settings { ..exact(1), ticks_per_second: 100 }, 2000, tick => {
    if tick < 50 { [dot(1, 0.0)] } else { [dot(1, 0.0), dot(2, 10.0, priority: rival)] }
  })

  expect jumps(samples).is_empty() != leaves
}

test "an eye at the edge makes no jump on the spot for a target that's on its way there" {
  samples = run(Settings { ..exact(1), committed_ms: 100 }, 1500, tick => {
    if tick < 1000 { [dot(1, 45.0)] } else { [dot(2, 39.0 + F64(tick - 1000) / 40.0)] }
  })

  expect jumps(samples).all(jump => jump.to != samples[jump.start - 1].gaze)
  expect samples[1499].reason == :fixating and samples[1499].target == 2
}

test "a jump that scatters into the corner where the eye already is still moves it" {
  settings = Settings { ..exact(u64(each(0..20))), ticks_per_second: 100, jump_gain: 0.5 }
  samples = run(Settings { ..settings, jump_scatter: 1.0 }, 1000, _ => [dot(1, 44.0, 34.0)])
  expect jumps(samples).all(jump => jump.to != samples[jump.start - 1].gaze)
}

// Shows a dot that sets off from `x` toward the eye, at 20 degrees a second.
fn approach_trial(x: F64) -> List<Sample> {
  settings = Settings { ..steady(1), jump_scatter: 0.0, committed_ms: 100 }
  run(settings, 320, tick => [dot(1, x - 0.02 * F64(tick))])
}

test "no jump is made to a target that will be within half a degree when it lands" {
  near = approach_trial(6.4)
  expect near.find_where(sample => sample.target == 1) == 141
  expect jumps(near).is_empty()

  jump = only_jump(approach_trial(6.8))
  expect jump.start == 281 and jump.to.x.is_near(0.67, 0.005)
}

test "the shortest jump to a target that's heading for the eye is aimed half a degree away" {
  aims = List
    .filled_by(100, i => 6.0 + F64(i) / 100.0)
    .flat_map(x => { jumps(approach_trial(x)).map(jump => jump.to.x.abs() / 0.95) })

  expect aims.min() is some(shortest) and 0.5 < shortest < 0.51
}

// Returns where each of 200 observers first lands, when it's shown a still dot at `x`.
fn first_landings(jump_gain: JumpGain, jump_scatter: Share, x: F64) -> List<Point> {
  List.filled_by(200, seed => {
    settings = Settings { ..steady(u64(seed)), jump_gain, jump_scatter }
    jumps(run(settings, 400, _ => [dot(1, x)]))[0].to
  })
}

test "a jump of less than half a degree still scatters" {
  landings = first_landings(0.5, 0.03, 0.8)
  (values, expected) = each((landings.map(it => it.x), 0.4), (landings.map(it => it.y), 0.0))
  expect mean(values).is_near(expected, 0.005)
  expect 0.02 <= deviation(values) <= 0.03
}

test "scatter is left out only if it would leave a jump of under 0.05 degrees" {
  // The jump is 0.06 degrees without its scatter, whose deviation is half of that.
  landings = first_landings(0.1, 0.05, 0.6)
  unscattered = landings.filter(landing => landing.y == 0.0)
  expect not unscattered.is_empty() and unscattered.all(landing => landing.x.is_near(0.06, 1e-9))

  sizes = landings.map(landing => distance(zero, landing))
  expect sizes.min() is some(shortest) and 0.05 <= shortest < 0.051
}
