// What a caller can choose about an observer.

import ./geometry { Range }

pub type TickRate = Int where 1 <= it <= 10_000
pub type DriftSpeed = F64 where 0.0 <= it <= 10.0

// The defaults describe a healthy adult at a 1,000 Hz video tracker.
pub data Settings {
  // The same seed, settings and scenes always give the same samples.
  seed: u64,
  // Each tick gives one sample, so this is the tracker's rate.
  ticks_per_second: TickRate = 1000,
  // How far the eye can turn.
  range: Range = Range { horizontal: 45.0, vertical: 35.0 },
  // The mean speed of drift, in degrees per second.
  drift_speed: DriftSpeed = 0.5,
}

// Returns the settings of a healthy adult at a 1,000 Hz video tracker. Start from these.
export fn Settings.typical(seed: u64) -> Settings { Settings { seed } }

pub fn Settings.tick_seconds(self) -> F64 { 1.0 / F64(@ticks_per_second) }

// Returns how much of the way to its goal a quantity with this time constant goes in one tick.
pub fn Settings.approach(self, time_constant_seconds: F64) -> F64 {
  1.0 - (-@tick_seconds() / time_constant_seconds).exp()
}
