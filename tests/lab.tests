// Helpers for running an observer through a trial.

import /eye { Observer }
import /model/geometry { Point }
import /model/sample { Sample }
import /model/scene { Scene }
import /model/settings { Settings }

// The luminance that a typical observer is adapted to.
pub const gray = 50.0

// Runs a new observer, and asks `scene_at` what's on the display at each tick.
pub fn run_scenes(settings: Settings, ticks: Size, scene_at: fn(Int) -> Scene) -> List<Sample> {
  var observer = Observer(settings)
  List.filled_by(ticks, tick => observer.tick(scene_at(tick)))
}

pub fn run_blank(settings: Settings, ticks: Size) -> List<Sample> {
  run_scenes(settings, ticks, _ => Scene { targets: [], luminance: gray })
}

pub fn distance(a: Point, b: Point) -> F64 { (a.x - b.x).hypot(a.y - b.y) }

// Returns the true speed at each sample but the first, in degrees per second.
pub fn speeds(samples: [Sample]) -> List<F64> {
  List.filled_by(samples.size - 1, i => {
    distance(samples[i + 1].gaze, samples[i].gaze) / (samples[i + 1].seconds - samples[i].seconds)
  })
}

pub fn mean(values: [F64]) -> F64 { values.sum() / F64(values.size) }
