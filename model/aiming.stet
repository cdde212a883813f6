// Where the jump for a winning urge goes and why, and whether a plan for it still stands. Nothing
// here changes attention.

import ./attention { Attention }
import ./candidate { close_enough }
import ./geometry { Point, widest_range }
import ./jump { Goal, Plan, flight_seconds }
import ./sample { Reason }
import ./settings { Settings }
import ./task { Look }

// Returns the goal for a jump. The aim leads a moving target that's in view, by the time until the
// jump starts and the time that it takes.
pub fn goal_for(
  look: Look,
  attention: Attention,
  from: Point,
  seconds_to_start: F64,
  settings: Settings,
) -> Goal {
  proved require attention.can_aim(look)
    and from.is_within(widest_range)
    and 0.0 <= seconds_to_start <= 1e19
  claim never panics
  claim result.look() == look and settings.range.has(result.aim)

  if attention.errand_for(look) is some(goal) {
    return Goal { ..goal, aim: settings.range.nearest(goal.aim) }
  }

  :at(id) = look else panic("only an errand looks away")
  track = attention.candidate(id).track
  flight = flight_seconds(from, track.predict(seconds_to_start, settings))
  aim = track.predict(seconds_to_start + flight, settings)
  reason: Reason = if attention.task.forbids(id) {
    :lapse
  } else if id != attention.focus {
    :new_target
  } else if track.is_moving() {
    :catch_up
  } else if aim != attention.focus_position {
    :target_moved
  } else {
    :correction
  }

  Goal { target: id, reason, aim }
}

// A jump isn't needed if the eye is on its target, or if the two are going to meet anyway.
pub fn is_needed(plan: Plan, attention: Attention, gaze: Point, settings: Settings) -> Bool {
  proved require plan.goal.reason.is_unseen() or attention.can_see(plan.goal.target)

  is_there = if plan.goal.reason.is_unseen() {
    plan.goal.aim.minus(gaze).length() <= close_enough
  } else {
    attention.candidate(plan.goal.target).is_looked_at(gaze, settings)
  }

  not is_there and plan.goal.aim.minus(plan.from).length() > close_enough
}

// The observer is no longer told, free or tempted to make this jump.
pub fn is_countermanded(plan: Plan, attention: Attention) -> Bool {
  look = plan.goal.look()
  match attention.task.instruction {
    // Only an instruction sends the eye to an unseen place.
    none => plan.goal.reason.is_unseen() and not attention.can_aim(look)
    some(asked) if asked == look => false
    // Any other jump would be a lapse, and what ends every temptation ends that too.
    some(asked) => plan.instruction != asked or attention.temptation.lapse_rate == 0.0
  }
}
