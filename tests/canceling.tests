import /model/sample { Sample }
import /model/scene { Target }
import /model/settings { Settings }
import ./helpers/lab { cancellations, dot, exact, jumps, only_jump, run }

const delay = 80

// Shows a dot at 10 degrees, and changes to `later` at a tick.
fn change_at(change: Int, later: [Target], first: Target = dot(1, 10.0)) -> List<Sample> {
  run(exact(1), 700, tick => if tick < change { [first] } else { copy later })
}

// Returns the tick at which the observer commits to the dot if nothing changes.
fn commitment(first: Target = dot(1, 10.0)) -> Int {
  change_at(700, [], first).find_where(sample => sample.planning == :committed)
    else panic("the dot drew no jump")
}

test "a jump is canceled if its target is seen to go before the commitment point" {
  seen_at = commitment() - each(1, 20, 39)
  samples = change_at(seen_at - delay, each(List<Target>(), [dot(1, 10.0, priority: 0.0)]))
  expect samples[seen_at].planning == :canceled(:target_gone)
  expect cancellations(samples).size == 1 and jumps(samples).is_empty()
}

test "from the commitment point on, the jump goes to where its target was" {
  seen_at = commitment() + each(0, 1, 29, 30, 40)
  samples = change_at(seen_at - delay, each(List<Target>(), [dot(1, 0.0)], [dot(2, -10.0)]))
  jump = jumps(samples)[0]
  expect cancellations(samples).is_empty()
  expect jump.start == commitment() + 30 and jump.to.x == 10.0 and jump.target == 1
}

test "a second step re-aims the jump only before the commitment point" {
  early = change_at(commitment() - 1 - delay, [dot(1, -5.0)])
  expect only_jump(early).to.x == -5.0

  late = jumps(change_at(commitment() - delay, [dot(1, -5.0)]))
  expect late.map(jump => (jump.to.x, jump.reason)) == [(10.0, :new_target), (-5.0, :target_moved)]
}

test "a jump is canceled if its target comes to the eye" {
  samples = change_at(commitment() - 1 - delay, [dot(1, 0.1)])
  expect cancellations(samples) == [:not_needed] and jumps(samples).is_empty()
  expect samples[699].reason == :fixating
}

test "only a target with a higher priority can outbid a plan" {
  settings = Settings { ..exact(1), cancelable_ms: 400 }
  (priority, expected) = each((1.0, 2), (0.5, 1))
  samples = run(settings, 1000, tick => {
    first = dot(1, 10.0, priority: 0.5)
    if tick < 200 { [first] } else { [first, dot(2, -10.0, priority: priority)] }
  })

  expect cancellations(samples[..700]).has(:outbid) == (expected == 2)
  expect jumps(samples)[0].target == expected
}

test "a rival can't outbid a plan until its own urge is full" {
  // The rival is seen for just the last 15 ms in which the plan could be canceled.
  first = dot(1, 10.0, priority: 0.5)
  samples = change_at(commitment(first) - 15 - delay, [first, dot(2, -10.0)], first)
  expect jumps(samples)[0].target == 1 and jumps(samples)[0].start == commitment(first) + 30
}

test "a plan that's canceled isn't made again from the same urge" {
  // This one isn't needed. When its target steps away again, an urge has to build from nothing.
  back = commitment() - 10 - delay
  samples = run(exact(1), 700, tick => [dot(1, if tick == back { 0.1 } else { 10.0 })])
  expect samples[back + delay].planning == :canceled(:not_needed)
  expect samples[back + delay + 1..back + delay + 15].all(sample => sample.planning == :no_plan)
}

test "the target that outbids a plan gets the next one straight away" {
  settings = Settings { ..exact(each(1, 2, 3)), cancelable_ms: 400 }
  samples = run(settings, 1200, tick => {
    first = dot(1, 10.0, priority: 0.5)
    if tick < 300 { [first] } else { [first, dot(2, -10.0)] }
  })

  outbid = samples.find_where(sample => sample.planning == :canceled(:outbid))
    else panic("the plan wasn't outbid")
  expect jumps(samples)[0].target == 2 and jumps(samples)[0].start == outbid + 1 + 400 + 30
}
