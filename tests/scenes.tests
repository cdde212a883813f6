import /eye { Observer }
import /model/geometry { Point }
import /model/scene { Scene, Target }
import /model/settings { Settings }
import ./lab { gray, run_blank }

const good = Target { id: 1, position: Point { x: 1.0, y: 2.0 } }

fn beside_good(target: Target) -> Scene { Scene { targets: [good, target], luminance: gray } }

test "a scene with a bad number or a repeated id is refused" {
  var observer = Observer(Settings { seed: 1 })
  bad = each(F64.nan(), F64.infinity(), -F64.infinity())
  position = each(Point { x: bad, y: 0.0 }, Point { x: 0.0, y: bad })
  expect observer.tick(beside_good(Target { id: 2, position })) fails :bad_position(1)
  expect observer.tick(beside_good(good)) fails :repeated_id(1)
  for priority in [bad, -0.1, 1.1] {
    expect observer.tick(beside_good(Target { ..good, id: 2, priority })) fails :bad_priority(1)
  }

  for luminance in [bad, -1.0] {
    expect observer.tick(Scene { targets: [], luminance }) fails :bad_luminance
  }

  // It carries on as if those ticks had never been tried.
  for expected in run_blank(Settings { seed: 1 }, 300) {
    expect observer.tick(Scene { targets: [], luminance: gray }) == expected
  }
}
