// The eye, and the parts of the brain that move it.

import ./drift { Drift }
import ./geometry { Point, zero }
import ./pupil { Pupil }
import ./sample { Sample }
import ./scene { Scene }
import ./settings { Settings }

pub type Body {
  pub readonly settings: Settings,
  // The number of the next tick.
  pub readonly now: Size = 0,
  pub readonly gaze: Point = zero,
  drift: Drift,
  pupil: Pupil,
}
  // **Range.**
  claim @settings.range.has(@gaze)

pub fn Body.new(settings: Settings) -> Body {
  Body { settings, drift: Drift(settings), pupil: Pupil(settings) }
}

// Lives through one tick. `seen` is the scene from one reaction delay ago.
pub fn Body.step(edit self, seen: Scene) -> Sample {
  claim identical(@settings, old @settings)
  claim identical(result.gaze, @gaze)

  @gaze = @settings.range.nearest(@gaze.plus(@drift.step(@settings)))
  pupil_mm = @pupil.step(seen.luminance, @settings)
  seconds = @settings.seconds(@now)
  sample = Sample { tick: @now, seconds, gaze: @gaze, pupil_mm, movement: :drift }
  @now += 1
  sample
}

// Returns what `step` would leave and return. It's for claims, which can't edit a value.
pub fn Body.after(self, seen: Scene) -> (Body, Sample) {
  var body = copy self
  sample = body.step(seen)
  (body, sample)
}
