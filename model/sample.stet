// What the observer reports for each tick.

import ./geometry { Point }

// What really moved the eye since the sample before.
pub type Movement = drift | pursuit | jump | blink

// Why the eye moved as it did. Each reason belongs to one kind of movement.
pub table Reason | movement: Movement {
  // No target has been chosen.
  idle           | :drift
  // The observer is holding gaze on the chosen target.
  fixating       | :drift
  // The chosen target is moving.
  following      | :pursuit
  // The eye is still slowing down, with nothing to follow. Its target has stopped, gone or come to
  // the edge of the range, or a still one has been chosen.
  coasting       | :pursuit
  // The urge for a different target won.
  new_target     | :jump
  // The chosen target isn't where it was when the eye was last on it, or last aimed at it.
  target_moved   | :jump
  // The chosen target stayed put, but the eye landed or drifted off it.
  correction     | :jump
  // The chosen target is moving, and got away from the eye.
  catch_up       | :jump
  // A blink was due. The eye holds still behind its lids.
  blink_due      | :blink
  // The target of `look_at` is out of view, and the eye goes to where it was last seen.
  remembered     | :jump
  // The eye goes to the point opposite where it last saw the target of `look_away`.
  away           | :jump
  // The urge for a target that the instruction forbids won.
  lapse          | :jump
}

// A jump for this reason goes to a place where there's nothing to see.
pub fn Reason.is_unseen(self) -> Bool { self is :remembered | :away }

// These return a case's name, such as "pursuit" or "catch_up", for a log or a data file. The text
// is a constant, and has no zero byte after it.
export fn Movement.word(self) -> Str { @name }
export fn Reason.word(self) -> Str { @name }

// Why a planned jump was given up.
pub type Cancellation =
  // Its target disappeared, or that target's priority fell to 0. If an instruction asked for the
  // jump, its target was forgotten, or went while it was chosen.
  | target_gone
  // Its target came to the line of sight, or would be there by the time that the jump landed.
  | not_needed
  // The urge for a target with a higher priority became full.
  | outbid
  // The instruction changed, and the new one doesn't allow the same jump. Or the jump was a lapse,
  // and a lapse rate of 0 arrived.
  | countermanded

// How far the next jump has got. It's `canceled` for one sample, and `no_plan` again once the jump
// has started.
pub type Planning = no_plan | cancelable | canceled(Cancellation) | committed

// What an eye tracker would report.
pub data Reading { gaze: Point, pupil_mm: F64 }

// `tracker` is for the software under test, and the rest is for checking what that concludes.
pub data Sample {
  // The first sample is tick 0.
  tick: Int,
  // The time since the first sample.
  seconds: F64,
  // This is none while the lids hide the pupil.
  tracker: Reading?,
  // Where the eye really points.
  gaze: Point,
  // The pupil's real diameter.
  pupil_mm: F64,
  movement: Movement,
  reason: Reason,
  // The id of the target that the movement is for, if any.
  target: Int?,
  planning: Planning,
}

// Returns all that a sample says, apart from the tracker's reading.
pub fn Sample.truth(self) -> Sample { Sample { ..self, tracker: none } }
