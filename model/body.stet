// The eye, and the parts of the brain that move it.

import ./drift { Drift }
import ./geometry { Point, zero }
import ./sample { Sample }
import ./settings { Settings }

pub type Body {
  pub readonly settings: Settings,
  // The number of the next tick.
  pub readonly now: Size = 0,
  pub readonly gaze: Point = zero,
  drift: Drift,
}
  // **Range.**
  claim @settings.range.has(@gaze)

pub fn Body.new(settings: Settings) -> Body { Body { settings, drift: Drift(settings) } }

pub fn Body.step(edit self) -> Sample {
  claim identical(@settings, old @settings)
  claim identical(result.gaze, @gaze)

  @gaze = @settings.range.nearest(@gaze.plus(@drift.step(@settings)))
  seconds = F64(@now) / F64(@settings.ticks_per_second)
  sample = Sample { tick: @now, seconds, gaze: @gaze, movement: :drift }
  @now += 1
  sample
}
