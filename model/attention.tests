import /tests/helpers/lab { dot }
import ./scene { Scene }

const straight_ahead = Goal { target: 1, reason: :new_target, aim: zero }

data Win { id: Int, tick: Int }

// Shows the targets for one tick, with no instruction.
fn Attention.show(edit self, targets: [Target], settings: Settings) {
  @take_in(Showing { scene: Scene { targets, luminance: 0.0 }, lapse_rate: 0.0 }, false, settings)
}

// Shows the targets to an eye that looks straight ahead, until one wins or a second has passed.
fn Attention.contest(edit self, targets: [Target]) -> Win? {
  typical = Settings { seed: 0 }
  for tick in 0..1000 {
    @show(targets, typical)
    @compete(zero, typical)
    if @winner() is some(:at(id)) { return Win { id, tick } }
  }

  none
}

// Returns the outcome of a contest for each of 200 observers.
fn contests(targets: [Target]) -> List<Win> {
  List.filled_by(200, seed => {
    var attention = Attention(Settings { seed: u64(seed) })
    attention.contest(targets) else panic("nothing won")
  })
}

fn mean_ticks(wins: [Win]) -> F64 { F64(wins.sum(win => win.tick)) / F64(wins.size) }

test "a lone target wins in about the rise time, and later at a lower priority" {
  expect mean_ticks(contests([dot(1, 10.0)])).is_near(52.0, 5.0)
  expect mean_ticks(contests([dot(1, 10.0, priority: 0.5)])).is_near(105.0, 10.0)
}

test "equal targets win equally often, and a stronger one usually wins" {
  expect 80 <= contests([dot(1, -10.0), dot(2, 10.0)]).count(win => win.id == 2) <= 120
  expect 170
    <= contests([dot(1, -10.0, priority: 0.5), dot(2, 10.0)]).count(win => win.id == 2)
    < 200
}

test "a rival slows the winner down" {
  alone = mean_ticks(contests([dot(1, 10.0)]))
  expect mean_ticks(contests([dot(1, 10.0), dot(2, -10.0, priority: 0.3)])) > alone + 2.0
}

test "a target with no priority never wins" {
  var attention = Attention(Settings { seed: 1 })
  expect attention.contest([dot(1, 10.0, priority: 0.0)]) is none
}

test "the focus holds the eye against a weak rival, until it goes" {
  var attention = Attention(Settings { seed: 1 })
  expect attention.contest([dot(1, 0.0)])?.id == 1
  attention.attend(straight_ahead)
  for _ in 0..5 {
    expect attention.contest([dot(1, 0.0), dot(2, 10.0, priority: 0.25)]) is none
  }

  expect attention.contest([dot(2, 10.0, priority: 0.25)])?.id == 2
  expect attention.focus is none
}

test "the focus builds an urge of its own once it's off the line of sight" {
  var attention = Attention(Settings { seed: 1 })
  _ = attention.contest([dot(1, 0.0)])
  attention.attend(straight_ahead)
  expect attention.contest([dot(1, 0.45)]) is none
  expect attention.contest([dot(1, 0.55)])?.id == 1
}

test "the focus builds its urge at its priority, and loses it on coming back into line" {
  typical = Settings { seed: 1 }
  ticks = [1.0, 0.5].map(priority => {
    var attention = Attention(typical)
    attention.show([dot(1, 10.0, priority: priority)], typical)
    attention.attend(straight_ahead)
    win = attention.contest([dot(1, 10.0, priority: priority)]) else panic("nothing won")
    attention.compete(Point { x: 10.0, y: 0.0 }, typical)
    expect attention.winner() is none
    win.tick
  })

  expect (ticks[1] - 2 * ticks[0]).abs() <= 1
}

test "of two full urges, the stronger wins, whichever was seen first" {
  typical = Settings { seed: 1 }
  targets = [dot(1, 10.0), dot(2, -10.0, priority: 0.1)]
  var attention = Attention(typical)
  attention.show(each(copy targets[..], targets.reversed()), typical)
  for _ in 0..5000 { attention.compete(zero, typical) }
  expect attention.winner() == :at(1)
  attention.give_up(1)
  expect attention.winner() == :at(2)
}

test "the urge to look away slows a tempting target, as any rival's does" {
  settings = Settings { seed: 1, look_away_ms: 1 }
  lure = Scene { targets: [dot(1, 10.0)], luminance: 0.0 }
  urges = [Scene { ..lure, look_away: 1 }, Scene { ..lure, look_at: 9 }].map(scene => {
    var attention = Attention(settings)
    attention.take_in(Showing { scene, lapse_rate: 1.0 }, false, settings)
    for _ in 0..30 { attention.compete(zero, settings) }
    attention.candidate(1).urge.level
  })

  expect 0.0 < urges[0] < 0.95 * urges[1]
}
