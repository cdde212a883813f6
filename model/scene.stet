// What the caller reports for each tick.

import ./geometry { Point }
import ./settings { Share }
import ./task { Look }

// Something on the display that the observer might look at.
pub data Target {
  // Any number that stays with this target from tick to tick.
  id: Int,
  position: Point,
  // How much the observer wants to look at it, from 0 to 1. At 0 it's as good as absent.
  priority: F64 = 1.0,
}

pub data Scene {
  targets: List<Target>,
  // The display's brightness, in candelas per square meter.
  luminance: F64,
  // Tells the observer to look at the target with this id, and at no other. An instruction lasts
  // for as long as each scene repeats it.
  look_at: Int? = none,
  // Tells the observer to look at the point opposite the target with this id. A scene may have only
  // one of the two instructions.
  look_away: Int? = none,
}

// A scene has two fields for this and not a variant, because a bad tag from C would end the
// program.
pub fn Scene.instruction(self) -> Look? {
  if @look_at is some(id) { :at(id) } else { :away_from(try @look_away) }
}

// A target with this id is on the display.
pub spec fn Scene.shows(self, id: Int) -> Bool {
  any target in @targets { target.id == id and target.priority > 0.0 }
}

// A scene, and the lapse rate at the time when it was shown. They reach the eye together.
pub data Showing { scene: Scene, lapse_rate: Share }

// Why a scene was refused. A number is the index of the target at fault.
pub type BadScene =
  | bad_luminance
  | bad_position(Size)
  | bad_priority(Size)
  | repeated_id(Size)
  | two_instructions

pub spec fn Scene.is_valid(self) -> Bool {
  has_two_instructions = @look_at is not none and @look_away is not none
  0.0 <= @luminance < F64.infinity() and not has_two_instructions and every i, target in @targets {
    target.position.x.is_finite()
      and target.position.y.is_finite()
      and 0.0 <= target.priority <= 1.0
      and every earlier in 0..i { @targets[earlier].id != target.id }
  }
}

// Fails with the scene's first fault, if it has any.
pub fn Scene.check(self) fails BadScene {
  claim succeeds == @is_valid()

  if not (@luminance.is_finite() and @luminance >= 0.0) { fail :bad_luminance }
  if @look_at is not none and @look_away is not none { fail :two_instructions }

  var ids = Set<Int>()
  for index, target in @targets {
    invariant every id in ids {
      any earlier in 0..index { @targets[earlier].id == id }
    }

    invariant every earlier in 0..index { ids.has(@targets[earlier].id) }

    if not target.position.is_finite() { fail :bad_position(index) }
    if not 0.0 <= target.priority <= 1.0 { fail :bad_priority(index) }
    if ids.has(target.id) { fail :repeated_id(index) }
    ids.add(target.id)
  }
}
