// What a caller can choose about an observer.

import ./geometry { Range }

pub type TickRate = Int where 1 <= it <= 10_000
pub type Milliseconds = Int where 1 <= it <= 10_000
pub type Luminance = F64 where 0.0 <= it and it.is_finite()
pub type PursuitGain = F64 where 0.0 <= it <= 2.0
pub type JumpGain = F64 where 0.1 <= it <= 2.0
pub type Share = F64 where 0.0 <= it <= 1.0
pub type BlinkRate = F64 where 0.0 <= it <= 600.0
pub type GazeNoise = F64 where 0.0 <= it <= 90.0
pub type DriftSpeed = F64 where 0.0 <= it <= 10.0

// The defaults describe a healthy adult at a 1,000 Hz video tracker.
pub data Settings {
  // The same seed, settings, scenes and changes of `lapse_rate` always give the same samples.
  seed: u64,
  // Each tick gives one sample, so this is the tracker's rate.
  ticks_per_second: TickRate = 1000,
  // Nothing about the eye responds to a change sooner than this. Like the other times, it's rounded
  // up to whole ticks.
  reaction_delay_ms: Milliseconds = 80,
  // The median time that it takes to build an urge to look, at a priority of 1 and with no rival.
  urge_rise_ms: Milliseconds = 50,
  // From a full urge to the commitment point. Until then, a jump can be re-aimed or canceled.
  cancelable_ms: Milliseconds = 40,
  // From the commitment point to the start of the jump.
  committed_ms: Milliseconds = 30,
  // How much of the way to its target a jump goes, on average.
  jump_gain: JumpGain = 0.95,
  // The standard deviation of a landing on each axis, as a share of the distance to the target.
  jump_scatter: Share = 0.03,
  // The eye's speed in steady pursuit, as a share of its target's.
  pursuit_gain: PursuitGain = 0.95,
  // How far the eye can turn.
  range: Range = Range { horizontal: 45.0, vertical: 35.0 },
  // The mean speed of drift, in degrees per second.
  drift_speed: DriftSpeed = 0.5,
  // The mean number of blinks in a minute of open eyes. At 0 there are none.
  blinks_per_minute: BlinkRate = 12.0,
  // The mean length of a blink. Each is within 30% of this.
  blink_ms: Milliseconds = 150,
  // How much longer than the reaction delay the pupil takes to respond.
  pupil_lag_ms: Milliseconds = 170,
  // What the observer was looking at before the first tick, in candelas per square meter.
  adapted_luminance: Luminance = 50.0,
  // The standard deviation of the tracker's gaze on each axis, in degrees.
  gaze_noise: GazeNoise = 0.02,
  // The standard deviation of the tracker's pupil size, as a share of the real one.
  pupil_noise: Share = 0.003,
  // How long the observer remembers where it last saw a target. Only instructions use that.
  memory_ms: Milliseconds = 5000,
  // How much later the urge to look away from a target starts than the urge to look at it would.
  look_away_ms: Milliseconds = 100,
  // Takes the place of `jump_scatter` in a jump to a place where there's nothing to see.
  unseen_scatter: Share = 0.1,
  // The chance that a forbidden target tempts the observer, each time that one comes into view.
  // `Observer.set_lapse_rate` changes it while a session runs.
  lapse_rate: Share = 0.1,
}

// Returns the settings of a healthy adult at a 1,000 Hz video tracker. Start from these.
export fn Settings.typical(seed: u64) -> Settings { Settings { seed } }

// Leaves out what the body mustn't go by. The noise is the tracker's, and a lapse rate comes with
// each scene.
pub fn Settings.for_body(self) -> Settings {
  Settings { ..self, gaze_noise: 0.0, pupil_noise: 0.0, lapse_rate: 0.0 }
}

// Returns the fewest ticks that last at least this long.
pub fn Settings.ticks(self, ms: Milliseconds) -> Size {
  claim (result - 1) * 1000 < ms * @ticks_per_second <= result * 1000
  claim 1 <= result <= 100_000

  (ms * @ticks_per_second).ceil_div(1000)
}

// Returns the number of a later tick. This is the only panic that a tick can reach, so use it for
// nothing but counts of ticks.
pub fn later(tick: Size, ticks: Size) -> Size {
  Size.of(tick + ticks) else panic("2^56 ticks take over 200,000 years at the highest rate")
}

pub fn Settings.seconds(self, ticks: Int) -> F64 { F64(ticks) / F64(@ticks_per_second) }

// Returns how much of the way to its goal a quantity with this time constant goes in one tick.
pub fn Settings.approach(self, time_constant_seconds: F64) -> Share {
  // The limits change nothing, as a test shows for every rate. The prover can't see into `exp`.
  share = 1.0 - (-@seconds(1) / time_constant_seconds).exp()
  share.max_ignoring_nan(0.0).min_ignoring_nan(1.0)
}
