// Rules that take more than one call to state.

import ./eye { Observer }
import ./model/sample { Sample }
import ./model/scene { Scene }

// The eye never responds to a change before its reaction delay has passed. Take an observer with
// any past, and show it two different futures. Every sample that's taken less than a reaction delay
// after they part is the same in both, down to the last bit.
pub fn show_two_futures(observer: Observer, scenes: [(Scene, Scene)]) -> List<(Sample, Sample)> {
  spec settings = observer.body.settings

  claim if succeeds {
    result.size == scenes.size and every tick, pair in result {
      if tick * 1000 < settings.reaction_delay_ms * settings.ticks_per_second {
        identical(pair.0, pair.1)
      }
    }
  }

  spec delay = observer.unseen.items().size
  var one = copy observer, other = copy observer, samples = List<(Sample, Sample)>()
  for tick, pair in scenes {
    invariant samples.size == tick
    invariant if tick <= delay {
      identical((one.body, one.tracker), (other.body, other.tracker))
    }

    invariant every i in 0..delay - tick {
      identical(one.unseen.items()[i], other.unseen.items()[i])
    }

    invariant every i in 0..min(tick, delay) { identical(samples[i].0, samples[i].1) }

    samples.push((one.tick(pair.0), other.tick(pair.1)))
  }

  samples
}

// The same rule about commitment, from the side of someone who only has the samples. Take any two
// in a row, whatever was shown.
pub fn take_two_samples(edit observer: Observer, first: Scene, second: Scene) -> (Sample, Sample) {
  // A commitment always leads to a jump.
  claim if succeeds and result.0.planning == :committed {
    result.1.planning == :committed or result.1.movement == :jump
  }

  // Only a plan that was cancelable is canceled.
  claim if succeeds and result.1.planning is :canceled(_) { result.0.planning == :cancelable }

  // No jump starts without a commitment, so a canceled one never happens.
  claim if succeeds and result.1.movement == :jump {
    result.0.planning == :committed or result.0.movement == :jump
  }

  // A blink never cuts a jump or a plan short.
  claim if succeeds and result.1.movement == :blink {
    result.0.movement != :jump and result.0.planning is :no_plan | :canceled(_)
  }

  (observer.tick(first), observer.tick(second))
}
