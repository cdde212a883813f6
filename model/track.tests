const typical = Settings { seed: 1 }

// Returns the track after each tick of a target whose x is given for each tick.
fn tracks_of(ticks: Size, x_at: fn(Int) -> F64, settings: Settings = typical) -> List<Track> {
  var track = Track(Point { x: x_at(0), y: 0.0 })
  List.filled_by(ticks, tick => {
    track.see(Point { x: x_at(tick), y: 0.0 }, settings)
    track
  })
}

// Returns the time of the frame that a display with this rate shows at a tick.
fn frame_seconds(tick: Int, frame_rate: Int) -> F64 {
  F64(tick * frame_rate / 1000) / F64(frame_rate)
}

test "steady motion is measured and predicted, whatever the display's rate" {
  frame_rate = each(30, 60, 144, 1000)
  tracks = tracks_of(500, tick => 20.0 * frame_seconds(tick, frame_rate))
  for tick in 150..500 {
    expect tracks[tick].velocity.x.is_near(20.0, 1.0)
    expect tracks[tick].predict(0.1, typical).x.is_near(20.0 * (F64(tick) / 1000.0 + 0.18), 0.2)
  }
}

test "one step or two isn't motion" {
  gap = each(1, 17, 40, 200)
  tracks =
    tracks_of(500, tick => if tick < 100 { 0.0 } else if tick < 100 + gap { 1.0 } else { 2.0 })
  expect tracks.all(track => not track.is_moving())
}

test "a target is moving from its third hop, or its second if that's too small to have a speed" {
  (hop, hops) = each((0.01, 3), (1e-150, 3), (1e-170, 2))
  expect tracks_of(5, tick => hop * F64(tick)).find_where(track => track.is_moving()) == hops
}

test "a step in the middle of a ramp leaves the velocity alone" {
  tracks =
    tracks_of(400, tick => 10.0 * frame_seconds(tick, 60) + if tick < 200 { 0.0 } else { 1.0 })
  expect tracks[100..].all(track => track.velocity.x.is_near(10.0, 0.5))
}

test "a target that stops is at rest 50 ms later, at any tick rate" {
  (rate, ticks) = each((60, 3), (250, 13), (1000, 50), (2000, 100), (10_000, 500))
  settings = Settings { ..typical, ticks_per_second: rate }
  tracks = tracks_of(800, tick => 10.0 * F64(min(tick, 200)) / F64(rate), settings)
  expect tracks.find_last_where(track => track.is_moving()) == 200 + ticks - 1
}

test "at every tick rate, standing for 50 ms is a stop, and a hop within 50 ms can be a turn" {
  for rate in 1..=10_000 {
    settings = Settings { ..typical, ticks_per_second: rate }
    (fewest, most) = (rate / 20, rate.ceil_div(20))  // The whole ticks on each side of 50 ms.
    gliding = tracks_of(4, tick => F64(tick) / F64(rate), settings)[3]

    var stopping = copy gliding
    for ticks in 1..=most {
      stopping.see(gliding.position, settings)
      expect stopping.is_moving() == (ticks < most)
    }

    // It turns back three times, with this many ticks before each.
    for ticks in max(fewest, 1)..=fewest + 1 {
      var turning = copy gliding
      for x in [-10.0, 10.0, -10.0] {
        for _ in 1..ticks { turning.see(turning.position, settings) }
        turning.see(Point { x, y: 0.0 }, settings)
      }

      expect turning.shake.is_shaking() == (ticks <= fewest)
    }
  }
}

test "a target that's unseen for a while is predicted to carry on, and then keeps its velocity" {
  var track = tracks_of(201, tick => F64(tick) / 100.0)[200]
  for _ in 0..150 { track.miss() }
  expect track.predict(0.0, typical).x.is_near(2.0 + 10.0 * (0.15 + 0.08), 1e-6)

  for tick in 351..360 {
    track.see(Point { x: F64(tick) / 100.0, y: 0.0 }, typical)
    expect track.velocity.x.is_near(10.0, 1e-6)
  }
}

test "motion that's too fast to follow has no velocity" {
  expect tracks_of(100, tick => F64(tick) * 0.2).all(track => not track.is_moving())
}

test "steps that follow a rest aren't taken for the motion before it" {
  tracks = tracks_of(600, tick => F64(min(tick, 200) + max(min(tick, 402) - 400, 0)) / 100.0)
  expect tracks[250..].all(track => not track.is_moving())
}

// Returns the x of a target that goes right at 10 degrees a second, and turns at each given tick.
fn zigzag(tick: Int, turns: [Int]) -> F64 {
  var x = 0.0
  for done in 1..=tick {
    x += if turns.count(turn => turn <= done) % 2 == 0 { 0.01 } else { -0.01 }
  }

  x
}

test "a target is shaking from its third turn in a row, until 100 ms pass without one" {
  tracks = tracks_of(600, tick => zigzag(tick, [100, 200, 300, 400]))
  expect tracks[299].is_moving() and tracks[501..].all(track => track.is_moving())
  expect tracks[300..=500].all(track => not track.is_moving())
}

test "two turns aren't a shake, and nor are any that are over 100 ms apart" {
  turns: List<Int> = each([100, 110], [100, 110, 211, 221], [100, 201, 302, 403])
  expect tracks_of(500, tick => zigzag(tick, turns))[3..].all(track => track.is_moving())
}

test "a blink doesn't end a shake" {
  var track = tracks_of(391, tick => zigzag(tick, [100, 200, 300]))[390]
  for _ in 0..150 { track.miss() }
  for tick in 1..=101 {
    track.see(Point { x: zigzag(540 + tick, [100, 200, 300]), y: 0.0 }, typical)
    expect track.is_moving() == (tick == 101)
  }
}

test "a target that wasn't moving yet needs three changes of position after a blink" {
  hops_before = each(0, 1, 2)
  var track = tracks_of(hops_before + 1, tick => F64(tick) / 100.0)[hops_before]
  for _ in 0..150 { track.miss() }
  for hops in 1..=3 {
    track.see(Point { x: F64(hops_before + 150 + hops) / 100.0, y: 0.0 }, typical)
    expect track.is_moving() == (hops == 3)
  }
}
