// Checks that judge any session from its samples alone, as a laboratory would.

import /model/geometry { Point, Range, zero }
import /model/sample { Sample }
import ./lab { distance, straight_path }

// Each label fits the speed that the eye really had.
pub fn expect_true_labels(samples: [Sample], rate: Int) {
  var before = zero
  for stretch in samples.chunks_by(sample => sample.movement) {
    last = stretch[stretch.size - 1]
    if last.movement == :jump and last.tick < samples.size - 1 {
      expect_a_jump(before, stretch, rate)
    }

    for sample in stretch {
      speed = distance(sample.gaze, before) * F64(rate)
      expect match sample.movement {
        :blink => speed == 0.0
        :drift => speed < 3.0
        :pursuit => 0.0 < speed <= 100.0
        :jump => speed < 900.0
      }

      before = sample.gaze
    }
  }
}

// A jump moves the eye, and takes the time that suits its size. It strays from the straight path
// by no more than the fastest pursuit goes in half that time.
fn expect_a_jump(from: Point, jump: [Sample], rate: Int) {
  to = jump[jump.size - 1].gaze
  size = distance(from, to)
  expect size > 0.0
  expect -1e-6 < F64(jump.size) - (0.021 + 0.0022 * size) * F64(rate) < 1.0 + 1e-6

  for i, sample in jump {
    expect sample.reason == jump[0].reason and sample.target == jump[0].target
    straight = straight_path(from, to, F64(i + 1) / F64(rate))
    expect distance(sample.gaze, straight) <= 100.0 * F64(jump.size) / F64(rate) / 2.0
  }
}

// Gaze is in range, the pupil has a possible size, and every reading is a number.
pub fn expect_sane(samples: [Sample], range: Range) {
  for sample in samples {
    expect sample.gaze.x.abs() <= range.horizontal and sample.gaze.y.abs() <= range.vertical
    expect 1.89 < sample.pupil_mm < 7.91
    if sample.tracker is some(reading) {
      expect reading.gaze.is_finite() and reading.pupil_mm.is_finite() and reading.pupil_mm > 0.0
    }
  }
}
