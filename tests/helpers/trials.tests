// Trials that the tests of more than one subject run.

import /model/geometry { Point }
import /model/sample { Sample }
import /model/scene { Scene, Target }
import /model/settings { Settings }
import ./lab { SeenBlink, blinks, dot, exact, jumps, look_at, look_away, only_jump, run_scenes }
import ./lab { run_with_changes }

pub const trial_ticks = 3000

// In each look-away trial a cross is shown for 1,000 ticks. Then a dot takes its place, and the
// observer is told to look away from that. Their ids are 1 and 2, then 3 and 4, and so on.
pub fn look_away_scene(
  tick: Int,
  place: Point = Point { x: 10.0, y: 0.0 },
  shown_for: Int = trial_ticks,
) -> Scene {
  (cross, elapsed) = (2 * (tick / trial_ticks) + 1, tick % trial_ticks)
  if elapsed < 1000 { return look_at(cross, [dot(cross, 0.0)]) }

  target = Target { id: cross + 1, position: place }
  look_away(target.id, if elapsed < 1000 + shown_for { [target] } else { [] })
}

// Runs such trials, up to and including the tick on which the next would start.
pub fn look_away_trials(
  settings: Settings,
  trials: Size = 1,
  changes: [(Int, F64)] = [],
) -> List<Sample> {
  run_with_changes(settings, trials * trial_ticks + 1, changes, tick => look_away_scene(tick))
}

// Its jumps fall a fifth short, so one that wasn't corrected shows.
pub const short = Settings { ..exact(1), jump_gain: 0.8, unseen_scatter: 0.0 }

pub type Told = at | away

// One instruction names a dot throughout. `x_at` says where that's seen to be at a tick, which is
// 80 after it's shown. A dot to look away from is faint.
pub fn named_dot(told: Told, x_at: fn(Int) -> F64?, settings: Settings = short) -> List<Sample> {
  run_scenes(settings, 1500, tick => match (told, x_at(tick + 80)) {
    (:at, some(x)) => look_at(1, [dot(1, x)])
    (:at, none) => look_at(1, [])
    (:away, some(x)) => look_away(1, [dot(1, x, priority: 0.1)])
    (:away, none) => look_away(1, [])
  })
}

// The commitment point of that trial's first jump, if the dot stays at 10 degrees.
pub const at_commitment = jumps(named_dot(:at, _ => 10.0))[0].start - 30
pub const away_commitment = only_jump(named_dot(:away, _ => 10.0)).start - 30

// Seed 1's first blink, at the typical rates of ticks and blinks, if no jump holds it up.
pub const known_blink = SeenBlink { start: 1775, end: 1944 }

// An observer who makes that blink, and has no drift.
pub fn known_blinker(lapse_rate: F64 = 0.0) -> Settings {
  Settings { seed: 1, drift_speed: 0.0, lapse_rate }
}

pub fn expect_known_blink(samples: [Sample]) { expect blinks(samples).first() == known_blink }
