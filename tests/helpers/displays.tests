// Busy displays, which give an observer every kind of movement to make.

import random
import /model/scene { Scene }
import ./lab { dot, gray, speeds }

// Returns ten seconds in which two dots swirl about, at 60 frames a second. They pass the edges of
// the typical range, and each is hidden for a while.
pub fn swirl(rate: Int) -> List<Scene> {
  List.filled_by(10 * rate, tick => {
    t = F64(tick * 60 / rate) / 60.0
    both = [
      dot(1, 50.0 * (0.7 * t).sin(), 40.0 * (0.9 * t).sin()),
      dot(2, 10.0 * (2.0 * t).cos(), -15.0 * (1.3 * t).sin(), 0.6),
    ]

    Scene { targets: both.filter(it => tick / rate % 5 != 2 * it.id), luminance: 50.0 }
  })
}

// Three dots come, go, step and glide, and the instruction changes. Each event takes the given
// number of ticks to come, on average. The id 3 is never shown.
pub fn improvise(seed: u64, ticks: Size, pause: Int) -> List<Scene> {
  var rng = random.new(seed), scene = Scene { targets: [], luminance: gray }, speeds = [0.0; 3]
  List.filled_by(ticks, _ => {
    for edit target in scene.targets { target.position.x += speeds[target.id] }
    while rng.below(pause + 1) == 0 {
      id = rng.below(3)
      match rng.below(10) {
        0..=3 => {
          scene.targets.retain(target => target.id != id)
          x = F64(rng.between(-2, 2)).powi(3) * 7.0
          scene.targets.push(dot(id, x, F64(rng.below(2)) * 0.4, F64(rng.below(5)) / 4.0))
          speeds[id] = if rng.below(4) == 0 { 0.05 } else { 0.0 }
        }
        4..=6 => scene.targets.retain(target => target.id != id)
        else => {
          (kind, named) = (rng.below(5), rng.below(4))
          scene.look_at = if kind < 2 { named } else { none }
          scene.look_away = if kind > 2 { named } else { none }
        }
      }
    }

    scene
  })
}
