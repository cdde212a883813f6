// Why a tick of drift or pursuit goes no further than its label allows. These are lemmas for the
// body's claims, and none of this is built.

import ./geometry { Point }
import ./pursuit { Pursuit }
import ./rules
import ./settings { Settings }

// That holds of drift alone, and of pursuit on top of it.
pub proof fn glide_is_short(from: Point, drift: Point, pursuit: Pursuit, settings: Settings) {
  spec drifted = from.plus(drift.times(settings.seconds(1)))
  spec stopped = settings.range.nearest(drifted)
  spec pursued = stopped.plus(pursuit.velocity.times(settings.seconds(1)))

  require settings.range.has(from), drift.is_within(5.0 * settings.drift_speed)
  require pursuit.is_within_gain(settings)

  claim drifted.is_within(200.0) and rules.has_speed_of_label(:drift, from, drifted, settings)
  claim pursued.is_within(500.0) and rules.has_speed_of_label(:pursuit, from, pursued, settings)

  drift_is_short(from, drift, settings)
  speeds_add_up(from.x, stopped.x, pursuit.velocity.x, settings)
  speeds_add_up(from.y, stopped.y, pursuit.velocity.y, settings)
}

// A tick of drift goes no further than its top speed allows.
proof fn drift_is_short(from: Point, drift: Point, settings: Settings) {
  spec top_drift = 5.0 * settings.drift_speed
  spec most = top_drift / F64(settings.ticks_per_second) + 1e-10
  spec to = from.plus(drift.times(settings.seconds(1)))

  require from.is_within(90.0), drift.is_within(top_drift)

  claim from.x - most <= to.x <= from.x + most and from.y - most <= to.y <= from.y + most
  claim to.is_within(200.0)
  claim rules.has_speed_of_label(:drift, from, to, settings)
}

// On one axis, a tick of drift and pursuit goes no further than their top speeds allow.
proof fn speeds_add_up(from: F64, drifted: F64, pursuit: F64, settings: Settings) {
  spec top_drift = 5.0 * settings.drift_speed
  spec top_pursuit = 100.001 * settings.pursuit_gain + 0.001
  spec rate = F64(settings.ticks_per_second)
  spec seconds = settings.seconds(1)
  spec most = (top_drift + top_pursuit) / rate + 1e-9

  require -90.0 <= from <= 90.0
  require from - (top_drift / rate + 1e-10) <= drifted <= from + (top_drift / rate + 1e-10)
  require -top_pursuit <= pursuit <= top_pursuit

  claim from - most <= drifted + pursuit * seconds <= from + most
  claim -500.0 <= drifted + pursuit * seconds <= 500.0

  prove (pursuit * seconds).abs() <= top_pursuit / rate + 1e-12
  prove top_drift / rate + top_pursuit / rate <= (top_drift + top_pursuit) / rate + 1e-12
}
