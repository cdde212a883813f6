// The rules that each tick keeps, written for claims. `before` and `after` are the body on either
// side of the tick that gave `sample`.

import ./body { Body }
import ./geometry { Point, Range }
import ./jump { Flight, Goal }
import ./sample { Movement, Sample }
import ./scene { Scene, Showing }
import ./settings { Settings }
import ./task { Look }

// The label names the movement that took the eye to its new place, and the reason is one of that
// label's.
pub spec fn is_truly_labeled(sample: Sample, before: Body, after: Body) -> Bool {
  range = after.settings.range
  seconds = after.settings.seconds(1)
  drifted = before.gaze.plus(after.drift.velocity.times(seconds))
  pursued = limit(range, drifted).plus(after.pursuit.velocity.times(seconds))
  is_busy = after.activity is :jumping(_) | :blinking(_)

  sample.reason.movement == sample.movement and match sample.movement {
    :jump => after.activity is :jumping(flight)
      and identical(sample.gaze, limit(range, flight.position(sample.tick, after.settings)))
      and sample.reason == flight.jump.goal.reason
      and sample.target == flight.jump.goal.target
    :blink => after.activity is :blinking(_) and identical(sample.gaze, before.gaze)
    :pursuit =>
      not is_busy and after.pursuit.is_active() and identical(sample.gaze, limit(range, pursued))
    :drift => not is_busy
      and not after.pursuit.is_active()
      and identical(sample.gaze, limit(range, drifted))
  }
}

pub spec fn limit(range: Range, point: Point) -> Point {
  Point {
    x: point.x.clamp(-range.horizontal, range.horizontal),
    y: point.y.clamp(-range.vertical, range.vertical),
  }
}

// The reason and the target agree. Drift is `idle` exactly when no target has been chosen.
pub spec fn has_target_of_reason(sample: Sample) -> Bool {
  match sample.reason {
    :idle | :blink_due => sample.target is none
    :fixating | :following => sample.target is not none
    :new_target | :target_moved | :correction | :catch_up => sample.target is not none
    :remembered | :away | :lapse => sample.target is not none
    :coasting => true
  }
}

// No fast movement hides under the label of a slow one, which would spoil a detector's score. This
// uses nothing of the model's but the gaze of two samples in a row. On each axis, drift is at most
// five times its mean speed, and pursuit adds at most its gain times 100 degrees a second. The odd
// digits are room for rounding. The figures are written out, and not taken from `top_drift` and
// `top_pursuit`, so that a slip in the model can't change the rule too.
pub spec fn has_speed_of_label(
  movement: Movement,
  from: Point,
  to: Point,
  settings: Settings,
) -> Bool {
  drift = 5.0 * settings.drift_speed
  pursuit = 100.001 * settings.pursuit_gain + 0.001
  match movement {
    :blink => to == from
    :drift => is_near(to, from, drift / F64(settings.ticks_per_second) + 1e-9)
    :pursuit => is_near(to, from, (drift + pursuit) / F64(settings.ticks_per_second) + 1e-9)
    :jump => true
  }
}

spec fn is_near(a: Point, b: Point, degrees: F64) -> Bool {
  b.x - degrees <= a.x <= b.x + degrees and b.y - degrees <= a.y <= b.y + degrees
}

// A plan can be canceled only before its commitment point, which never moves. From there on nothing
// about the jump changes, whatever is seen, but for the velocity that it lands at.
pub spec fn keeps_commitment(sample: Sample, before: Body, after: Body) -> Bool {
  now = sample.tick
  settings = before.settings
  match before.activity {
    :free => match after.activity {
      :planning(plan) => sample.planning == :cancelable
        and plan.commits_at == now + settings.ticks(settings.cancelable_ms)
      :free | :blinking(_) => sample.planning == :no_plan
      :committed(_) | :jumping(_) => false
    }
    :planning(plan) if now < plan.commits_at => match after.activity {
      :planning(next) => sample.planning == :cancelable
        and next.commits_at == plan.commits_at
        and next.goal.target == plan.goal.target
      :free => sample.planning is :canceled(_)
      :committed(_) | :jumping(_) | :blinking(_) => false
    }
    :planning(plan) => now == plan.commits_at
      and sample.planning == :committed
      and after.activity is :committed(jump)
      and identical(jump.goal, plan.goal)
      and jump.starts_at == now + settings.ticks(settings.committed_ms)
    :committed(jump) if now < jump.starts_at =>
      sample.planning == :committed and identical(after.activity, before.activity)
    :committed(jump) => now == jump.starts_at
      and sample.planning == :no_plan
      and after.activity is :jumping(flight)
      and identical(flight.jump, jump)
      and identical(flight.from, before.gaze)
      and flight.lands_at >= now
    :jumping(flight) if now <= flight.lands_at => sample.planning == :no_plan
      and after.activity is :jumping(next)
      and identical(next, Flight { ..flight, landing_velocity: next.landing_velocity })
    :jumping(_) => sample.planning == :no_plan and after.activity is :free
    :blinking(_) => sample.planning == :no_plan and after.activity is :free | :blinking(_)
  }
}

// A jump ends exactly where it was committed to.
pub spec fn lands_as_committed(sample: Sample, after: Body) -> Bool {
  if after.activity is :jumping(flight) and sample.tick == flight.lands_at {
    identical(sample.gaze, flight.jump.landing)
  } else {
    true
  }
}

// A jump is labeled `lapse` exactly if it disobeys.
pub spec fn obeys_or_lapses(goal: Goal, instruction: Look?) -> Bool {
  obeys = match instruction {
    none => goal.reason is not :remembered | :away
    some(:at(id)) => goal.target == id and goal.reason != :away
    some(:away_from(id)) => goal.target == id and goal.reason == :away
  }

  if goal.reason == :lapse { not obeys } else { obeys }
}

// The observer's instruction is that of the scene that has just arrived, unless a blink hid it.
pub spec fn takes_instruction(arrived: Scene, before: Body, after: Body) -> Bool {
  instruction = after.attention.task.instruction
  if before.lids.hides_next_scene(before.activity is :blinking(_)) {
    return instruction == before.attention.task.instruction
  }

  match instruction {
    none => arrived.look_at is none and arrived.look_away is none
    some(:at(id)) => arrived.look_at == id
    some(:away_from(id)) => arrived.look_away == id
  }
}

// A plan is judged by that instruction on every tick, up to the last before its commitment point.
// From there `keeps_commitment` and `is_truly_labeled` carry its target and reason to the samples.
pub spec fn follows_instruction(body: Body) -> Bool {
  :planning(plan) = body.activity else return true
  obeys_or_lapses(plan.goal, body.attention.task.instruction)
}

// No lapse is planned at a rate of 0, so none is committed on the next tick.
pub spec fn plans_no_lapse_at_zero(body: Body) -> Bool {
  :planning(plan) = body.activity else return true
  if plan.goal.reason == :lapse { body.attention.temptation.lapse_rate > 0.0 }
}

// This target can't tempt the observer, and no lapse toward it is planned or under way.
pub spec fn resists(body: Body, id: Int) -> Bool {
  is_lapsing = match body.activity {
    :planning(plan) => is_lapse_to(plan.goal, id)
    :committed(jump) => is_lapse_to(jump.goal, id)
    :jumping(flight) => is_lapse_to(flight.jump.goal, id)
    :free | :blinking(_) => false
  }

  not is_lapsing and body.attention.temptation.resists(id)
}

spec fn is_lapse_to(goal: Goal, id: Int) -> Bool { goal.reason == :lapse and goal.target == id }

// The observer resists a target until that comes into view at a `lapse_rate` above 0. One that
// stays on the display doesn't come into view again.
pub spec fn is_tempted_only_by_chance(arrived: Showing, before: Body, after: Body) -> Bool {
  every id: Int {
    is_shown = arrived.scene.shows(id)
    has_chance = is_shown and not before.attention.has_come(id) and arrived.lapse_rate > 0.0
    (if resists(before, id) and not has_chance { resists(after, id) })
      and (if is_shown { after.attention.has_come(id) })
  }
}

// Acting on what has been seen gives no target a new chance.
pub spec fn gives_no_chance(before: Body, after: Body) -> Bool {
  every id: Int {
    (if resists(before, id) { resists(after, id) })
      and (if before.attention.has_come(id) { after.attention.has_come(id) })
  }
}
