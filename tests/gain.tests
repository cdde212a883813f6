// The figures that README.md gives for pursuit's gain.

import /model/settings { Settings }
import ./helpers/lab { dot, gain, in_pixels, run, steady }

// A dot goes right from straight ahead for 10 seconds, or as far as 40 degrees. Returns the mean
// gain after the first second.
fn measure(speed: F64, frame_rate: Int, rate: Int, is_in_pixels: Bool) -> F64 {
  ticks = (min(10.0, 40.0 / speed) * F64(rate)).to_int(0, 100_000) else panic("it's too long")
  samples = run(Settings { ..steady(1), ticks_per_second: rate }, ticks, tick => {
    x = speed * F64(tick * frame_rate / rate) / F64(frame_rate)
    [dot(1, if is_in_pixels { in_pixels(x) } else { x })]
  })

  gain(samples, rate, speed)
}

test "whole pixels at a low tick rate can shift the gain a long way" {
  expect measure(4.0, 100, 60, is_in_pixels: true).is_near(0.68, 0.005)
  expect measure(2.0, 90, 120, is_in_pixels: true).is_near(1.08, 0.005)
}

test "the gain is within README.md's figures, for every ramp that it names" {
  set_time_limit(120s)
  (is_in_pixels, rate) = (each(false, true), each(60, 120, 250, 300, 500, 1000, 2000))
  (least, most) = if not is_in_pixels {
    (0.94, 1.0)
  } else if rate >= 1000 {
    (0.94, 1.03)
  } else {
    (0.67, 1.08)
  }

  for frame_rate in [60, 75, 90, 100, 120, 144, 165, 200, 240] {
    for halves in 2..=40 {
      expect least <= measure(F64(halves) / 2.0, frame_rate, rate, is_in_pixels) <= most
    }
  }
}
