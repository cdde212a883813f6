// What the caller reports for each tick.

import ./geometry { Point }

// Something on the display that the observer might look at.
pub data Target {
  // Any number that stays with this target from tick to tick.
  id: Int,
  position: Point,
  // How much the observer wants to look at it, from 0 to 1. At 0 it's as good as absent.
  priority: F64 = 1.0,
}

pub data Scene {
  targets: List<Target>,
  // The display's brightness, in candelas per square meter.
  luminance: F64,
}

// Why a scene was refused. A number is the index of the target at fault.
pub type BadScene = bad_luminance | bad_position(Size) | bad_priority(Size) | repeated_id(Size)

// Fails with the scene's first fault, if it has any.
pub fn Scene.check(self) fails BadScene {
  if not (@luminance.is_finite() and @luminance >= 0.0) { fail :bad_luminance }

  var ids = Set<Int>()
  for index, target in @targets {
    if not target.position.is_finite() { fail :bad_position(index) }
    if not 0.0 <= target.priority <= 1.0 { fail :bad_priority(index) }
    if ids.has(target.id) { fail :repeated_id(index) }
    ids.add(target.id)
  }
}
