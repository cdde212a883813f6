// A jump to the chosen target says whether that target moved, or the eye did.

import /model/settings { Settings }
import ./lab { dot, exact, jumps, run }

test "drifting off a target that glided into place long ago leads to a correction" {
  settings = Settings { ..exact(1), drift_speed: 0.5 }
  samples = run(settings, 30_000, tick => [dot(1, F64(min(tick, 2000)) / 1000.0)])
  expect jumps(samples[4000..])[0].reason == :correction
}

test "a small step that takes a target off the line of sight is given as the reason" {
  // The first jump lands 0.4 degrees short, which is close enough until the step.
  settings = Settings { ..exact(1), jump_gain: 0.95 }
  samples = run(settings, 1500, tick => [dot(1, if tick < 1000 { 8.0 } else { 8.3 })])
  expect jumps(samples).map(jump => jump.reason) == [:new_target, :target_moved]
}
