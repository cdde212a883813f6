// Helpers for running an observer through a trial.

import /eye { Observer }
import /model/geometry { Point }
import /model/sample { Cancellation, Reason, Sample }
import /model/scene { Scene, Target }
import /model/settings { Settings }

// The luminance that a typical observer is adapted to.
pub const gray = 50.0

// An observer who makes perfect jumps, and otherwise has no random movements.
pub fn exact(seed: u64) -> Settings {
  Settings { ..steady(seed), jump_gain: 1.0, jump_scatter: 0.0 }
}

// A typical observer, but for having no drift, no blinks and no lapses.
pub fn steady(seed: u64) -> Settings {
  Settings { seed, drift_speed: 0.0, blinks_per_minute: 0.0, lapse_rate: 0.0 }
}

// A typical observer at any tick rate, who blinks often.
pub fn restless(seed: u64, rate: Int) -> Settings {
  Settings { seed, ticks_per_second: rate, blinks_per_minute: 60.0 }
}

// A slow tracker's observer, who blinks often, forgets soon and jumps straight to unseen places.
pub fn volunteer(seed: u64, lapse_rate: F64) -> Settings {
  Settings {
    seed,
    ticks_per_second: 100,
    blinks_per_minute: 40.0,
    jump_gain: 1.0,
    memory_ms: 1000,
    unseen_scatter: 0.0,
    lapse_rate,
  }
}

// The seeds that each kind of trial with an instruction is run for.
pub const seeds = List.filled_by(500, seed => u64(seed))

// Runs a new observer, and asks `scene_at` what's on the display at each tick.
pub fn run_scenes(settings: Settings, ticks: Size, scene_at: fn(Int) -> Scene) -> List<Sample> {
  var observer = Observer(settings)
  List.filled_by(ticks, tick => observer.tick(scene_at(tick)))
}

// Does the same for a list that has each tick's scene.
pub fn run_list(settings: Settings, scenes: [Scene]) -> List<Sample> {
  run_scenes(settings, scenes.size, tick => scenes[tick])
}

// Does the same as `run_scenes`, and before each tick sets the lapse rates that `rates_at` gives
// for it, in order.
pub fn run_at_rates(
  settings: Settings,
  ticks: Size,
  scene_at: fn(Int) -> Scene,
  rates_at: fn(Int) -> List<F64>,
) -> List<Sample> {
  var observer = Observer(settings)
  List.filled_by(ticks, tick => {
    for rate in rates_at(tick) { observer.set_lapse_rate(rate) }
    observer.tick(scene_at(tick))
  })
}

// The same again, where each change is a tick and the rate that's set just before it.
pub fn run_with_changes(
  settings: Settings,
  ticks: Size,
  changes: [(Int, F64)],
  scene_at: fn(Int) -> Scene,
) -> List<Sample> {
  run_at_rates(settings, ticks, scene_at, tick => {
    changes.filter(change => change.0 == tick).map(change => change.1)
  })
}

pub fn run(settings: Settings, ticks: Size, targets_at: fn(Int) -> List<Target>) -> List<Sample> {
  run_scenes(settings, ticks, tick => Scene { targets: targets_at(tick), luminance: gray })
}

pub fn run_blank(settings: Settings, ticks: Size) -> List<Sample> {
  run_scenes(settings, ticks, _ => Scene { targets: [], luminance: gray })
}

pub fn look_at(id: Int?, take targets: List<Target>) -> Scene {
  Scene { targets, luminance: gray, look_at: id }
}

pub fn look_away(id: Int, take targets: List<Target>) -> Scene {
  Scene { targets, luminance: gray, look_away: id }
}

pub fn dot(id: Int, x: F64, y: F64 = 0.0, priority: F64 = 1.0) -> Target {
  Target { id, position: Point { x, y }, priority }
}

// Rounds a position as a display with 35 pixels a degree would.
pub fn in_pixels(degrees: F64) -> F64 { (35.0 * degrees).round() / 35.0 }

// A run of samples that are labeled as a jump.
pub data SeenJump { start: Int, ticks: Int, to: Point, reason: Reason, target: Int? }

pub fn jumps(samples: [Sample]) -> List<SeenJump> {
  var found = List<SeenJump>()
  for run in samples.chunks_by(sample => sample.movement) {
    first = run[0]
    if first.movement != :jump { continue }

    to = run[run.size - 1].gaze
    found.push(SeenJump {
      start: first.tick,
      ticks: run.size,
      to,
      reason: first.reason,
      target: first.target,
    })
  }

  found
}

pub fn only_jump(samples: [Sample]) -> SeenJump {
  found = jumps(samples)
  [jump] = found else panic("expected one jump, and got {found}")
  jump
}

// A run of samples that are labeled as a blink. `end` is the first tick after it.
pub data SeenBlink { start: Int, end: Int }

pub fn blinks(samples: [Sample]) -> List<SeenBlink> {
  samples.chunks_by(sample => sample.movement).filter_map(run => {
    if run[0].movement != :blink { return none }
    SeenBlink { start: run[0].tick, end: run[0].tick + run.size }
  })
}

pub fn cancellations(samples: [Sample]) -> List<Cancellation> {
  samples.filter_map(sample => if sample.planning is :canceled(why) { why } else { none })
}

// Returns where a jump from rest to rest is after this long. It goes straight, with the least jerk.
pub fn straight_path(from: Point, to: Point, seconds: F64) -> Point {
  t = min(seconds / (0.021 + 0.0022 * distance(from, to)), 1.0)
  from.toward(to, 10.0 * t.powi(3) - 15.0 * t.powi(4) + 6.0 * t.powi(5))
}

pub fn expect_straight_path(from: Point, jump: [Sample], rate: Int) {
  to = jump[jump.size - 1].gaze
  for i, sample in jump {
    expect distance(sample.gaze, straight_path(from, to, F64(i + 1) / F64(rate))) < 1e-9
  }
}

pub fn distance(a: Point, b: Point) -> F64 { (a.x - b.x).hypot(a.y - b.y) }

// Returns the true speed at each sample but the first, in degrees per second.
pub fn speeds(samples: [Sample]) -> List<F64> {
  List.filled_by(samples.size - 1, i => {
    distance(samples[i + 1].gaze, samples[i].gaze) / (samples[i + 1].seconds - samples[i].seconds)
  })
}

// Returns the mean gain of the `following` samples from a tick on, for a target that goes right.
pub fn gain(samples: [Sample], from: Int, speed: F64) -> F64 {
  mean(samples[from..].filter(sample => sample.reason == :following).map(sample => {
    before = samples[sample.tick - 1]
    (sample.gaze.x - before.gaze.x) / (sample.seconds - before.seconds) / speed
  }))
}

pub fn mean(values: [F64]) -> F64 { values.sum() / F64(values.size) }

pub fn median(values: [Int]) -> Int { values.sorted()[values.size / 2] }

pub fn deviation(values: [F64]) -> F64 {
  middle = mean(values)
  mean(values.map(value => (value - middle).powi(2))).sqrt()
}
