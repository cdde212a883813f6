// README.md's advice for keeping the eye on one target.

import /eye { Observer }
import /model/sample { Sample }
import /model/scene { Target }
import /model/settings { Settings }
import ./helpers/lab { dot, jumps, look_at, run, run_scenes, seeds }

// Target 0 is straight ahead, and twenty weak ones are in a ring around it.
const display = [dot(0, 0.0)] + List.filled_by(20, i => {
  angle = F64(18 * (i + 1)).to_radians()
  dot(i + 1, 10.0 * angle.cos(), 10.0 * angle.sin(), 0.29)
})

fn is_on_first(sample: Sample) -> Bool { sample.reason == :fixating and sample.target == 0 }

test "once the eye has chosen a target, rivals with less than 0.3 of its priority never take it" {
  set_time_limit(120s)
  for seed in seeds {
    samples = run(Settings { seed }, 5000, _ => display)
    chosen_at = samples.find_where(is_on_first) else panic("it was never chosen")
    expect samples[chosen_at..].all(sample => (sample.target else 0) == 0)
  }
}

test "a weak rival can win the first race, if all appear together" {
  jump = jumps(run(Settings { seed: 9 }, 5000, _ => display))[0]
  expect (jump.start, jump.reason, jump.target) == (214, :new_target, 12)
}

test "rivals that have a priority of 0 until the target is chosen never win" {
  waiting = display.map(it => if it.id == 0 { it } else { Target { ..it, priority: 0.0 } })
  for seed in seeds {
    var observer = Observer(Settings { seed }), is_chosen = false
    for _ in 0..1000 {
      sample = observer.tick(look_at(none, if is_chosen { display } else { waiting }))
      expect (sample.target else 0) == 0
      is_chosen = is_chosen or is_on_first(sample)
    }

    expect is_chosen
  }
}

test "at a lapse rate of 0, rivals never win against a target that `look_at` names" {
  set_time_limit(120s)
  for seed in seeds {
    samples = run_scenes(Settings { seed, lapse_rate: 0.0 }, 2000, _ => look_at(0, display))
    expect samples.all(sample => (sample.target else 0) == 0)
  }
}
