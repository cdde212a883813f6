// A rapid jump of the eye, or saccade. It's first a Plan, then a committed Jump, and then a Flight.

import random { Rng }
import ./geometry { Point }
import ./noise { scatter }
import ./sample { Reason }
import ./settings { Settings, later }

// In degrees. It's the least gain's share of the way to the nearest target that draws a jump.
const shortest_jump = 0.05

// What a jump is for. `aim` is where the target is expected to be when the jump lands.
pub data Goal { target: Int, reason: Reason, aim: Point } where reason.movement == :jump

// `from` is where the eye is expected to be when the jump starts, since pursuit goes on until then.
pub data Plan { goal: Goal, from: Point, commits_at: Size }

pub data Jump { goal: Goal, landing: Point, starts_at: Size }
pub data Flight { jump: Jump, from: Point, lands_at: Size }

// The "main sequence": a longer jump takes longer, by Carpenter's rule (1988).
pub fn flight_seconds(from: Point, to: Point) -> F64 {
  claim if from.is_within(90.0) and to.is_within(90.0) { 0.02 <= result <= 0.6 }

  0.021 + 0.0022 * to.minus(from).length()
}

// Fixes where the jump will land, which is usually a little short and a little off.
pub fn Plan.commit(self, edit rng: Rng, settings: Settings) -> Jump {
  proved require @from.is_within(90.0) and @goal.aim.is_within(90.0)
  claim never panics except [later]

  offset = @goal.aim.minus(@from)
  usual = @from.plus(offset.times(settings.jump_gain))
  error = scatter(edit rng, settings.jump_scatter * offset.length())
  scattered = settings.range.nearest(usual.plus(error))

  // An error can undo the whole jump, above all in a corner of the range, and is then left out.
  is_undone = scattered.minus(@from).length() < shortest_jump
  Jump {
    goal: @goal,
    landing: if is_undone { settings.range.nearest(usual) } else { scattered },
    starts_at: later(@commits_at, settings.ticks(settings.committed_ms)),
  }
}

pub fn Jump.launch(self, from: Point, settings: Settings) -> Flight {
  proved require from.is_within(90.0) and @landing.is_within(90.0)
  claim never panics except [later]

  ticks = (flight_seconds(from, @landing) / settings.seconds(1)).ceil().to_int(1, 10_000)
    else panic("a jump across the whole range takes less than a second")
  Flight { jump: self, from, lands_at: later(@starts_at, ticks - 1) }
}

// The flight has started, and is no longer than `launch` can make one.
pub spec fn Flight.is_under_way(self, now: Int) -> Bool {
  @from.is_within(90.0)
    and @jump.landing.is_within(90.0)
    and @jump.starts_at <= now
    and @lands_at < @jump.starts_at + 10_000
}

// Returns where the eye is at a tick. It goes in a straight line, with the least possible jerk.
pub fn Flight.position(self, now: Size, settings: Settings) -> Point {
  claim if @is_under_way(now) { result.is_within(1e40) }  // This is only to rule out NaN.

  if now >= @lands_at { return @jump.landing }

  t = settings.seconds(now - @jump.starts_at + 1) / flight_seconds(@from, @jump.landing)
  progress = t * t * t * (10.0 - 15.0 * t + 6.0 * t * t)
  prove if @is_under_way(now) { 0.0 <= t <= 1e6 }
  @from.toward(@jump.landing, progress)
}
