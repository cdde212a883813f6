// A jump to the chosen target says whether that target moved, or the eye did.

import /model/geometry { Point, zero }
import /model/sample { Sample }
import /model/settings { Settings }
import ./helpers/lab { distance, dot, exact, jumps, run }

test "drifting off a target that glided into place long ago leads to a correction" {
  settings = Settings { ..exact(1), drift_speed: 0.5 }
  samples = run(settings, 30_000, tick => [dot(1, F64(min(tick, 2000)) / 1000.0)])
  expect jumps(samples[4000..])[0].reason == :correction
}

test "a small step that takes a target off the line of sight is given as the reason" {
  // The first jump lands 0.4 degrees short, which is close enough until the step.
  settings = Settings { ..exact(1), jump_gain: 0.95 }
  samples = run(settings, 1500, tick => [dot(1, if tick < 1000 { 8.0 } else { 8.3 })])
  expect jumps(samples).map(jump => jump.reason) == [:new_target, :target_moved]
}

const rate = 100

type Hundredths = Int where -150 <= it <= 150
type Ticks = Int where 1 <= it <= 100
type Offset = (Hundredths, Hundredths)

// The target moves evenly by the offset, and then rests. A shift that takes one tick is a step.
data Shift { offset: Offset, ticks: Ticks, rest: Ticks }
type History = List<Shift> where it.size <= 6

fn in_degrees(offset: Offset) -> Point { Point { x: F64(offset.0), y: F64(offset.1) }.times(0.01) }

// Returns where the target is at each tick.
fn path(history: History) -> List<Point> {
  var places = List.filled(rate, zero), at = zero
  for shift in history {
    hop = in_degrees(shift.offset).times(1.0 / F64(shift.ticks))
    for _ in 0..shift.ticks {
      at = at.plus(hop)
      places.push(at)
    }

    places.grow_by(shift.rest, at)
  }

  places
}

// Shows one dot at each of these places in turn, for a tick.
fn run_places(settings: Settings, places: [Point]) -> List<Sample> {
  run(Settings { ..settings, ticks_per_second: rate }, places.size, tick => {
    [dot(1, places[tick].x, places[tick].y)]
  })
}

test "whatever a target did before, once it's still and fixated each jump is a correction" (
  seed: u64,
  history: History,
) {
  past = path(history)
  place = past[past.size - 1]
  settings = Settings { seed, drift_speed: 1.5, blinks_per_minute: 0.0 }
  samples = run_places(settings, past + List.filled(25 * rate, place))

  // It takes the observer 130 ms to see that the target has stopped.
  fixated = samples[past.size + rate / 5..].first_where(sample => {
    sample.reason == :fixating
      and sample.planning == :no_plan
      and distance(sample.gaze, place) < 0.4
  }) else panic("the eye never got to the target")

  made = jumps(samples[fixated.tick..])
  expect not made.is_empty() and made.all(jump => jump.reason == :correction)
}

test "whatever a target did before, a step of any size that draws a jump is given as its reason" (
  seed: u64,
  history: History,
  step: Offset,
) {
  // With no drift, an eye that has settled has no other cause to move.
  past = path(history)
  before = past[past.size - 1]
  after = before.plus(in_degrees(step))
  stepped_at = past.size + 3 * rate
  places = past + List.filled(3 * rate, before) + List.filled(rate, after)
  samples = run_places(Settings { ..exact(seed), jump_gain: 0.8 }, places)
  if jumps(samples[stepped_at..]).first() is some(jump) {
    expect jump.reason == :target_moved
  } else {
    expect distance(samples[stepped_at].gaze, after) < 0.5 + 1e-9
  }
}
