// Why a tick of drift or pursuit goes no further than its label allows. These are lemmas for the
// body's claims, and none of this is built.

import ./drift { top_drift }
import ./geometry { Point, widest_range }
import ./pursuit { Pursuit, top_pursuit }
import ./rules
import ./settings { Settings }

// These only rule out NaN. At one tick a second, drift can go 50 degrees past the widest range, and
// pursuit just over 200 more.
const furthest_drifted = 200.0
const furthest_pursued = 500.0

// That holds of drift alone, and of pursuit on top of it.
pub proof fn glide_is_short(from: Point, drift: Point, pursuit: Pursuit, settings: Settings) {
  spec drifted = from.plus(drift.times(settings.seconds(1)))
  spec stopped = rules.limit(settings.range, drifted)
  spec pursued = stopped.plus(pursuit.velocity.times(settings.seconds(1)))

  require settings.range.has(from), drift.is_within(top_drift(settings))
  require pursuit.is_within_gain(settings)

  claim drifted.is_within(furthest_drifted)
    and rules.has_speed_of_label(:drift, from, drifted, settings)
  claim pursued.is_within(furthest_pursued)
    and rules.has_speed_of_label(:pursuit, from, pursued, settings)

  drift_is_short(from, drift, settings)
  speeds_add_up(from.x, stopped.x, pursuit.velocity.x, settings)
  speeds_add_up(from.y, stopped.y, pursuit.velocity.y, settings)
}

// A tick of drift goes no further than its top speed allows.
proof fn drift_is_short(from: Point, drift: Point, settings: Settings) {
  spec most = top_drift(settings) / F64(settings.ticks_per_second) + 1e-10
  spec to = from.plus(drift.times(settings.seconds(1)))

  require from.is_within(widest_range), drift.is_within(top_drift(settings))

  claim from.x - most <= to.x <= from.x + most and from.y - most <= to.y <= from.y + most
  claim to.is_within(furthest_drifted)
  claim rules.has_speed_of_label(:drift, from, to, settings)
}

// On one axis, a tick of drift and pursuit goes no further than their top speeds allow.
proof fn speeds_add_up(from: F64, drifted: F64, pursuit: F64, settings: Settings) {
  spec drift_limit = top_drift(settings)
  spec pursuit_limit = top_pursuit(settings)
  spec rate = F64(settings.ticks_per_second)
  spec seconds = settings.seconds(1)
  spec most = (drift_limit + pursuit_limit) / rate + 1e-9

  require -widest_range <= from <= widest_range
  require from - (drift_limit / rate + 1e-10) <= drifted <= from + (drift_limit / rate + 1e-10)
  require -pursuit_limit <= pursuit <= pursuit_limit

  claim from - most <= drifted + pursuit * seconds <= from + most
  claim -furthest_pursued <= drifted + pursuit * seconds <= furthest_pursued

  prove (pursuit * seconds).abs() <= pursuit_limit / rate + 1e-12
  prove drift_limit / rate + pursuit_limit / rate <= (drift_limit + pursuit_limit) / rate + 1e-12
}
