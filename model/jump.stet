// A rapid jump of the eye, or saccade. It's first a Plan, then a committed Jump, and then a Flight.

import random { Rng }
import ./geometry { Point, overshoot, toward_stays_within, widest_range }
import ./noise { scatter }
import ./sample { Reason }
import ./settings { Settings, later }
import ./task { Look }
import ./track { fastest_motion }

// In degrees. It's the least gain's share of the way to the nearest target that draws a jump.
const shortest_jump = 0.05

// A flight's velocities are pursuit's, which the highest `pursuit_gain` makes just over twice
// `fastest_motion`. This bound only rules out NaN, so it's simply the next multiple.
const velocity_bound = 3.0 * fastest_motion

// A jump takes less than a second, which is this many ticks at the highest rate.
const most_ticks = 10_000

// What a jump is for. `aim` is where the target is expected to be when the jump lands, unless the
// jump goes to an unseen place.
pub data Goal { target: Int, reason: Reason, aim: Point } where reason.movement == :jump

pub fn Goal.look(self) -> Look {
  if @reason == :away { :away_from(@target) } else { :at(@target) }
}

// `from` is where the eye is expected to be when the jump starts, since pursuit goes on until then.
// `instruction` is the one that stood when the plan was last aimed.
pub data Plan { goal: Goal, from: Point, commits_at: Size, instruction: Look? }

pub data Jump { goal: Goal, landing: Point, starts_at: Size }

// The velocities are those of pursuit. `steer` brings the second to its value by the landing.
pub data Flight {
  jump: Jump,
  from: Point,
  lands_at: Size,
  leaving_velocity: Point,
  landing_velocity: Point,
}

// The "main sequence": a longer jump takes longer, by Carpenter's rule (1988).
pub fn flight_seconds(from: Point, to: Point) -> F64 {
  claim if from.is_within(widest_range) and to.is_within(widest_range) { 0.02 <= result <= 0.6 }

  0.021 + 0.0022 * to.minus(from).length()
}

// Fixes where the jump will land, which is usually a little short and a little off.
pub fn Plan.commit(self, edit rng: Rng, settings: Settings) -> Jump {
  proved require @from.is_within(widest_range) and @goal.aim.is_within(widest_range)
  claim never panics except [later]

  offset = @goal.aim.minus(@from)
  usual = @from.plus(offset.times(settings.jump_gain))
  share = if @goal.reason.is_unseen() { settings.unseen_scatter } else { settings.jump_scatter }
  error = scatter(edit rng, share * offset.length())
  scattered = settings.range.nearest(usual.plus(error))

  // An error can undo the whole jump, above all in a corner of the range, and is then left out.
  is_undone = scattered.minus(@from).length() < shortest_jump
  Jump {
    goal: @goal,
    landing: if is_undone { settings.range.nearest(usual) } else { scattered },
    starts_at: later(@commits_at, settings.ticks(settings.committed_ms)),
  }
}

pub fn Jump.launch(self, from: Point, velocity: Point, settings: Settings) -> Flight {
  proved require from.is_within(widest_range) and @landing.is_within(widest_range)
  claim never panics except [later]

  ticks = (flight_seconds(from, @landing) / settings.seconds(1)).ceil().to_int(1, most_ticks)
    else panic("a jump across the whole range takes less than a second")
  lands_at = later(@starts_at, ticks - 1)
  Flight { jump: self, from, lands_at, leaving_velocity: velocity, landing_velocity: velocity }
}

// The flight has started, and is no longer than `launch` can make one.
pub spec fn Flight.is_under_way(self, now: Int) -> Bool {
  @from.is_within(widest_range)
    and @jump.landing.is_within(widest_range)
    and @leaving_velocity.is_within(velocity_bound)
    and @landing_velocity.is_within(velocity_bound)
    and @jump.starts_at <= now
    and @lands_at < @jump.starts_at + most_ticks
}

// Takes the velocity that the eye is now expected to go on with. A change is spread over the
// ticks that are left, since all at once it would throw the eye onto another path.
pub fn Flight.steer(edit self, velocity: Point, now: Size) {
  proved require velocity.is_within(velocity_bound - overshoot)
    and @landing_velocity.is_within(velocity_bound)
  claim @landing_velocity.is_within(velocity_bound)

  share = 1.0 / F64(max(@lands_at - now, 1))

  // Each axis moves toward a value that's within the limit, so it stays within it.
  proof toward_stays_within(@landing_velocity.x, velocity.x, share, velocity_bound)
  proof toward_stays_within(@landing_velocity.y, velocity.y, share, velocity_bound)
  @landing_velocity = @landing_velocity.toward(velocity, share)
}

// Returns where the eye is at a tick. It crosses over from the glide that it left to the one that
// it will land on, so it has their velocities at its ends.
pub fn Flight.position(self, now: Size, settings: Settings) -> Point {
  claim if @is_under_way(now) { result.is_within(1e40) }  // This is only to rule out NaN.

  if now >= @lands_at { return @jump.landing }

  ticks = now - @jump.starts_at + 1
  leaving = @from.plus(@leaving_velocity.times(settings.seconds(ticks)))
  landing = @jump.landing.minus(@landing_velocity.times(settings.seconds(@lands_at - now)))
  prove if @is_under_way(now) { leaving.is_within(1e7) and landing.is_within(1e7) }
  leaving.toward(landing, @progress(ticks, settings))
}

// Returns where the eye would be just before a tick, if the jump went in a straight line.
pub fn Flight.straight_position_before(self, now: Size, settings: Settings) -> Point {
  @from.toward(@jump.landing, @progress(now - @jump.starts_at, settings))
}

// Returns the share of the way that's done after this many ticks, with the least possible jerk.
fn Flight.progress(self, ticks: Int, settings: Settings) -> F64 {
  claim if @from.is_within(widest_range)
      and @jump.landing.is_within(widest_range)
      and 0 <= ticks <= most_ticks {
    -1e32 <= result <= 1e32
  }

  t = settings.seconds(ticks) / flight_seconds(@from, @jump.landing)
  t * t * t * (10.0 - 15.0 * t + 6.0 * t * t)
}
