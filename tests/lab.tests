// Helpers for running an observer through a trial.

import /eye { Observer }
import /model/geometry { Point }
import /model/sample { Sample }
import /model/settings { Settings }

pub fn run(settings: Settings, ticks: Size) -> List<Sample> {
  var observer = Observer(settings)
  List.filled_by(ticks, _ => observer.tick())
}

pub fn distance(a: Point, b: Point) -> F64 { (a.x - b.x).hypot(a.y - b.y) }

// Returns the true speed at each sample but the first, in degrees per second.
pub fn speeds(samples: [Sample]) -> List<F64> {
  List.filled_by(samples.size - 1, i => {
    distance(samples[i + 1].gaze, samples[i].gaze) / (samples[i + 1].seconds - samples[i].seconds)
  })
}

pub fn mean(values: [F64]) -> F64 { values.sum() / F64(values.size) }
