// Rules that take more than one call to state.

import ./eye { Observer }
import ./model/rules
import ./model/sample { Sample }
import ./model/scene { Scene }
import ./model/settings { GazeNoise, Settings, Share, later }

// The eye never responds to a change before its reaction delay has passed. Take an observer with
// any past, and show it two different futures. Every sample that's taken less than a reaction delay
// after they part is the same in both, down to the last bit.
pub fn show_two_futures(observer: Observer, scenes: [(Scene, Scene)]) -> List<(Sample, Sample)> {
  spec settings = observer.body.settings

  claim if succeeds {
    result.size == scenes.size and every tick, pair in result {
      if tick * 1000 < settings.reaction_delay_ms * settings.ticks_per_second {
        identical(pair.0, pair.1)
      }
    }
  }

  spec delay = observer.unseen.items().size
  var one = copy observer, other = copy observer, samples = List<(Sample, Sample)>()
  for tick, pair in scenes {
    invariant samples.size == tick
    invariant if tick <= delay {
      identical((one.body, one.tracker), (other.body, other.tracker))
    }

    invariant every i in 0..delay - tick {
      identical(one.unseen.items()[i], other.unseen.items()[i])
    }

    invariant every i in 0..min(tick, delay) { identical(samples[i].0, samples[i].1) }

    samples.push((one.tick(pair.0), other.tick(pair.1)))
  }

  samples
}

// The rules about labels and commitment, from the side of someone who only has the samples. Take
// any two in a row, whatever was shown.
pub fn take_two_samples(edit observer: Observer, first: Scene, second: Scene) -> (Sample, Sample) {
  // No fast movement has the label of a slow one.
  claim if succeeds {
    rules.has_speed_of_label(
      result.1.movement, result.0.gaze, result.1.gaze, observer.body.settings,
    )
  }

  // A commitment always leads to a jump.
  claim if succeeds and result.0.planning == :committed {
    result.1.planning == :committed or result.1.movement == :jump
  }

  // Only a plan that was cancelable is canceled.
  claim if succeeds and result.1.planning is :canceled(_) { result.0.planning == :cancelable }

  // No jump starts without a commitment, so a canceled one never happens.
  claim if succeeds and result.1.movement == :jump {
    result.0.planning == :committed or result.0.movement == :jump
  }

  // A blink never cuts a jump or a plan short.
  claim if succeeds and result.1.movement == :blink {
    result.0.movement != :jump and result.0.planning is :no_plan | :canceled(_)
  }

  (observer.tick(first), observer.tick(second))
}

// The tracker's noise never changes the truth. Run the same session at two trackers whose noise
// differs, and the samples differ only in their readings.
pub fn run_at_two_trackers(
  settings: Settings,
  gaze_noise: GazeNoise,
  pupil_noise: Share,
  scenes: [Scene],
) -> List<(Sample, Sample)> {
  claim succeeds == every scene in scenes { scene.is_valid() }
  claim if succeeds {
    result.size == scenes.size and every pair in result {
      identical(Sample { ..pair.0, tracker: pair.1.tracker }, pair.1)
    }
  }

  var one = Observer(settings), other = Observer(Settings { ..settings, gaze_noise, pupil_noise })
  var samples = List<(Sample, Sample)>()
  for scene in scenes {
    invariant identical((one.body, one.unseen.items()), (other.body, other.unseen.items()))
    invariant every pair in samples {
      identical(Sample { ..pair.0, tracker: pair.1.tracker }, pair.1)
    }

    samples.push((one.tick(scene), other.tick(scene)))
  }

  samples
}

// A session can be replayed. A new observer with the same settings, who is shown the same scenes,
// gives the same samples down to the last bit.
pub fn run_twice(settings: Settings, scenes: [Scene]) -> List<(Sample, Sample)> {
  claim succeeds == every scene in scenes { scene.is_valid() }
  claim if succeeds {
    result.size == scenes.size and every pair in result { identical(pair.0, pair.1) }
  }

  var one = Observer(settings), other = Observer(settings), samples = List<(Sample, Sample)>()
  for tick, scene in scenes {
    invariant samples.size == tick and identical(one, other)

    samples.push((one.tick(scene), other.tick(scene)))
  }

  samples
}

// A tick's claims let `later` panic. It doesn't until the count passes 2^56.
pub fn count_on(tick: Size, ticks: Size) -> Size {
  require tick + ticks <= 1 << 56
  claim never panics

  later(tick, ticks)
}
