// A laboratory may have saved a session's samples, so those of plain displays mustn't change. A new
// version of the toolchain may change their last digits, and only then should they be recorded
// again.

import math { tau }
import /model/geometry { Point }
import /model/sample { Sample }
import /model/scene { Target }
import /model/settings { Settings }
import ./helpers/displays { improvise, swirl }
import ./helpers/lab { in_pixels, restless, run, run_list, volunteer }

// Depends on every bit of every sample, since a float is printed with all the digits that it needs.
fn checksum(samples: [Sample]) -> u64 {
  var sum: u64 = 0
  for sample in samples {
    for byte in "{sample}".bytes { sum = sum *% 1_000_003 +% u64(byte) }
  }

  sum
}

// Returns the checksum of three seconds with no blinks, at each of several rates of ticks and
// frames. `position_at` is given the time of a frame.
fn pin(position_at: fn(F64) -> Point) -> u64 {
  checksum([(1000, 60), (1000, 1000), (250, 144), (10, 60)].flat_map(((rate, frame_rate)) => {
    settings = Settings { seed: 1, ticks_per_second: rate, blinks_per_minute: 0.0 }
    run(settings, 3 * rate, tick => {
      [Target { id: 1, position: position_at(F64(tick * frame_rate / rate) / F64(frame_rate)) }]
    })
  }))
}

test "a target that stands still or steps slowly gives the samples that it always did" {
  expect pin(_ => Point { x: 8.0, y: -3.0 }) == 0x3d71_77d1_8520_9d55
  expect pin(t => Point { x: (t * 10.0).floor() % 2.0, y: 0.0 }) == 0x22a8_dd50_7b6e_2dd7
  expect pin(t => Point { x: (t * 14.0).floor() % 3.0, y: 0.0 }) == 0xcbcf_01ea_30b6_1c4d
}

test "a target that moves steadily one way gives the samples that it always did" {
  expect pin(t => Point { x: 20.0 * t, y: -5.0 * t }) == 0x459d_e9ee_eb39_cb98
  expect pin(t => Point { x: in_pixels(-2.0 * t), y: in_pixels(1.3 * t) }) == 0x191f_8399_3286_0d91
}

test "a target that swings, or steps back as it moves, gives the samples that it always did" {
  expect pin(t => Point { x: 5.0 * (3.0 * tau * t).sin(), y: 0.0 }) == 0x5b42_dc0a_5f40_986e
  expect pin(t => Point { x: 10.0 * (tau * t).cos(), y: 10.0 * (tau * t).sin() })
    == 0x15f1_6de6_c739_73a3
  expect pin(t => Point { x: 10.0 * t - 3.0 * t.floor(), y: 0.0 }) == 0x836c_26fb_ed6c_eab6
}

// These were recorded before there were instructions.
test "a session with no instruction gives the samples that it always did, to the last bit" {
  expect checksum(run_list(restless(1, 1000), swirl(1000))) == 0x188_9d03_a70b_b2f8
  expect checksum(run_list(restless(2, 250), swirl(250))) == 0x5d6c_1bfc_c7e4_7f86
  expect checksum(run_list(restless(3, 60), swirl(60))) == 0x3c4a_31eb_1e26_5c6b
}

// These were recorded before the lapse rate could be changed.
test "a session at one lapse rate gives the samples that it always did, to the last bit" {
  sums =
    [0.0, 0.3, 1.0].map(rate => checksum(run_list(volunteer(1, rate), improvise(1, 10_000, 10))))
  expect sums == [0x62f9_00f7_387b_4da2, 0xc617_b6da_94b4_384e, 0x1a80_3ad8_8ca2_851d]
}

// These sums were recorded when every jump was straight.
test "the labels, and gaze outside jumps, don't depend on the path that a jump takes" {
  samples = run_list(restless(1, 1000), swirl(1000))
  expect samples.sum(sample => sample.tick * Int(sample.reason)) == 163_684_231

  outside = samples.filter(sample => sample.movement != :jump)
  expect outside.sum(sample => sample.gaze.x).is_near(28_192.550319, 1e-6)
  expect outside.sum(sample => sample.gaze.y).is_near(23_652.518193, 1e-6)
}
