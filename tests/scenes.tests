import /eye { Observer }
import /model/geometry { Point }
import /model/scene { BadScene, Scene, Target }
import /model/settings { Settings }
import ./helpers/lab { gray, run_blank }

const good = Target { id: 1, position: Point { x: 1.0, y: 2.0 } }

fn beside_good(target: Target) -> Scene { Scene { targets: [good, target], luminance: gray } }

test "a scene with a bad number, a repeated id or two instructions is refused" {
  var observer = Observer(Settings { seed: 1 })
  bad = each(F64.nan(), F64.infinity(), -F64.infinity())
  position = each(Point { x: bad, y: 0.0 }, Point { x: 0.0, y: bad })
  expect observer.tick(beside_good(Target { id: 2, position })) fails :bad_position(1)
  expect observer.tick(beside_good(good)) fails :repeated_id(1)
  for priority in [bad, -0.1, 1.1] {
    expect observer.tick(beside_good(Target { ..good, id: 2, priority })) fails :bad_priority(1)
  }

  for luminance in [bad, -1.0] {
    expect observer.tick(Scene { targets: [], luminance }) fails :bad_luminance
  }

  both = Scene { targets: [good], luminance: gray, look_at: 1, look_away: 2 }
  expect observer.tick(both) fails :two_instructions

  // It carries on as if those ticks had never been tried.
  for expected in run_blank(Settings { seed: 1 }, 300) {
    expect observer.tick(Scene { targets: [], luminance: gray }) == expected
  }
}

test "a refusal gives the index of the first target at fault" {
  var observer = Observer(Settings { seed: 1 })
  at = each(1, 2, 3)
  (bad, fault) = each(
    (Target { id: 9, position: Point { x: F64.nan(), y: 0.0 } }, BadScene.bad_position(at)),
    (Target { ..good, id: 9, priority: 2.0 }, BadScene.bad_priority(at)),
    (Target { ..good, id: 0 }, BadScene.repeated_id(at)),
  )

  targets = List.filled_by(5, i => if i < at { Target { ..good, id: i } } else { bad })
  var refusal: BadScene? = none
  _ = observer.tick(Scene { targets, luminance: gray }) catch e { refusal = e }
  expect refusal == fault
}
