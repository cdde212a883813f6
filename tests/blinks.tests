import /model/scene { Scene }
import /model/settings { Settings }
import ./helpers/lab { SeenBlink, blinks, dot, exact, gray, jumps, mean, run, run_blank }
import ./helpers/lab { run_scenes }

const blinker = Settings { ..exact(3), blinks_per_minute: 30.0 }

fn first_blink(settings: Settings = blinker) -> SeenBlink {
  blinks(run_blank(settings, 6 * settings.ticks_per_second))[0]
}

test "blinks come at the rate that was asked for, and last about as long" {
  settings = Settings { seed: 1, ticks_per_second: 50, blinks_per_minute: 20.0, blink_ms: 200 }
  made = blinks(run_blank(settings, 30_000))
  open_minutes = F64(30_000 - made.sum(blink => blink.end - blink.start)) / 3000.0
  expect (F64(made.size) / open_minutes).is_near(20.0, 2.0)
  expect made[..made.size - 1].all(blink => 7 <= blink.end - blink.start <= 13)
}

test "blinks vary in length, and the wait for the next starts when the eye opens" {
  settings = Settings { seed: 1, ticks_per_second: 50, blinks_per_minute: 60.0, blink_ms: 1000 }
  made = blinks(run_blank(settings, 40_000))
  lengths = made[..made.size - 1].map(blink => blink.end - blink.start)
  expect lengths.min() == 35 and lengths.max() == 65

  waits = List.filled_by(made.size - 1, i => F64(made[i + 1].start - made[i].end) / 50.0)
  expect mean(waits).is_near(1.0, 0.1)

  // If blinks came wholly at random, a tenth of the waits would be this short.
  expect waits.count(wait => wait <= 0.1) < waits.size / 20
}

test "the lids take a sixth of a blink to close, and as long to open" {
  blink = first_blink()
  samples = run_blank(blinker, blink.end)
  ramp = (blink.end - blink.start) / 6
  expect samples.find_where(sample => sample.tracker is none) == blink.start + ramp
  expect samples.find_last_where(sample => sample.tracker is none) == blink.end - 1 - ramp
}

test "an observer with no blink rate never blinks" {
  expect blinks(run_blank(Settings { ..exact(1), ticks_per_second: 10 }, 6000)).is_empty()
}

test "a flash is missed if it's shown during a blink, and seen if it's one tick outside" {
  (rate, delay) = each((1000, 80), (250, 80), (2000, 1), (500, 130))
  settings = Settings { ..blinker, ticks_per_second: rate, reaction_delay_ms: delay }
  blink = first_blink(settings)
  (from, to, is_seen) = each(
    (blink.start, blink.end, false),
    (blink.start - 1, blink.start, true),
    (blink.end, blink.end + 1, true),
  )

  samples = run_scenes(settings, blink.end + 400, tick => {
    Scene { targets: [], luminance: if from <= tick < to { 1000.0 } else { gray } }
  })

  expect samples.any(sample => sample.pupil_mm != samples[0].pupil_mm) == is_seen
}

test "the reaction to a target that appears in a blink is timed from the blink's end" {
  blink = first_blink()
  shown_at = each(blink.start, blink.end)
  samples = run(blinker, blink.end + 400, tick => if tick < shown_at { [] } else { [dot(1, 9.0)] })
  expect jumps(samples)[0].start > blink.end + 80 + 70
}

test "a blink waits for a planned jump" {
  due = first_blink().start
  settings = Settings { ..blinker, cancelable_ms: 300 }
  samples = run(settings, due + 600, tick => if tick < due - 250 { [] } else { [dot(1, 9.0)] })
  jump = jumps(samples)[0]
  expect samples[due].planning == :cancelable
  expect blinks(samples)[0].start == jump.start + jump.ticks + 1
}

test "the eye is still in a blink, and picks its pursuit up again afterward" {
  blink = first_blink()
  samples = run(blinker, blink.end + 800, tick => [dot(1, F64(tick) / 200.0)])
  for seen in blinks(samples) {
    expect samples[seen.start..seen.end].all(sample => sample.gaze == samples[seen.start - 1].gaze)
  }

  expect samples[blinks(samples)[0].end].reason == :following
  expect jumps(samples).all(jump => jump.reason is :new_target | :catch_up)
}

test "a moving target is expected to have carried on through a blink" {
  blink = first_blink()
  shown_at = blink.start - 800
  per_tick = each(0.01, -0.02)
  samples = run(blinker, blink.end + 400, tick => {
    if tick < shown_at { [] } else { [dot(1, per_tick * F64(tick - shown_at))] }
  })

  // The urge builds while the scenes that the blink hid are still arriving.
  jump = jumps(samples).first_where(jump => jump.start >= blink.end) else panic("no jump")
  expect jump.reason == :catch_up and jump.start < blink.end + 80 + 70
  expect jump.to.x.is_near(per_tick * F64(jump.start + jump.ticks - shown_at), 0.1)
}
