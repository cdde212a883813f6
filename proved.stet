// Rules that take more than one call to state.

import ./eye { Observer }
import ./model/rules
import ./model/sample { Sample }
import ./model/scene { Scene, Showing }
import ./model/settings { GazeNoise, Settings, Share, later }

// Sets the lapse rate, and takes a tick. That covers any session, since only the last rate that's
// accepted counts, and setting the one that the observer has changes nothing.
fn show(edit observer: Observer, showing: Showing) -> Sample {
  observer.set_lapse_rate(showing.lapse_rate)
  observer.tick(showing.scene)
}

// The eye never responds to a change before its reaction delay has passed. Take an observer with
// any past, and show it two different futures. Every sample that's taken less than a reaction delay
// after they part is the same in both, down to the last bit.
pub fn show_two_futures(
  observer: Observer,
  showings: [(Showing, Showing)],
) -> List<(Sample, Sample)> {
  spec settings = observer.body.settings

  claim if succeeds {
    result.size == showings.size and every tick, pair in result {
      if tick * 1000 < settings.reaction_delay_ms * settings.ticks_per_second {
        identical(pair.0, pair.1)
      }
    }
  }

  spec delay = observer.unseen.items().size
  var one = copy observer, other = copy observer, samples = List<(Sample, Sample)>()
  for tick, pair in showings {
    invariant samples.size == tick
    invariant if tick <= delay {
      identical((one.body, one.tracker), (other.body, other.tracker))
    }

    invariant every i in 0..delay - tick {
      identical(one.unseen.items()[i], other.unseen.items()[i])
    }

    invariant every i in 0..min(tick, delay) { identical(samples[i].0, samples[i].1) }

    samples.push((show(edit one, pair.0), show(edit other, pair.1)))
  }

  samples
}

// The rules about labels and commitment, from the side of someone who only has the samples. Take
// any two in a row, whatever was shown.
pub fn take_two_samples(edit observer: Observer, first: Scene, second: Scene) -> (Sample, Sample) {
  // No fast movement has the label of a slow one.
  claim if succeeds {
    rules.has_speed_of_label(
      result.1.movement, result.0.gaze, result.1.gaze, observer.body.settings,
    )
  }

  // A commitment always leads to a jump.
  claim if succeeds and result.0.planning == :committed {
    result.1.planning == :committed or result.1.movement == :jump
  }

  // Only a plan that was cancelable is canceled.
  claim if succeeds and result.1.planning is :canceled(_) { result.0.planning == :cancelable }

  // No jump starts without a commitment, so a canceled one never happens.
  claim if succeeds and result.1.movement == :jump {
    result.0.planning == :committed or result.0.movement == :jump
  }

  // A blink never cuts a jump or a plan short.
  claim if succeeds and result.1.movement == :blink {
    result.0.movement != :jump and result.0.planning is :no_plan | :canceled(_)
  }

  (observer.tick(first), observer.tick(second))
}

// The tracker's noise never changes the truth. Run the same session at two trackers whose noise
// differs, and the samples differ only in their readings.
pub fn run_at_two_trackers(
  settings: Settings,
  gaze_noise: GazeNoise,
  pupil_noise: Share,
  showings: [Showing],
) -> List<(Sample, Sample)> {
  claim succeeds == every showing in showings { showing.scene.is_valid() }
  claim if succeeds {
    result.size == showings.size and every pair in result {
      identical(Sample { ..pair.0, tracker: pair.1.tracker }, pair.1)
    }
  }

  var one = Observer(settings), other = Observer(Settings { ..settings, gaze_noise, pupil_noise })
  var samples = List<(Sample, Sample)>()
  for tick, showing in showings {
    invariant every done in showings[..tick] { done.scene.is_valid() }
    invariant identical((one.body, one.unseen.items()), (other.body, other.unseen.items()))
    invariant every pair in samples {
      identical(Sample { ..pair.0, tracker: pair.1.tracker }, pair.1)
    }

    samples.push((show(edit one, showing), show(edit other, showing)))
  }

  samples
}

// A session can be replayed. A new observer with the same settings, who is shown the same scenes
// at the same lapse rates, gives the same samples down to the last bit.
pub fn run_twice(settings: Settings, showings: [Showing]) -> List<(Sample, Sample)> {
  claim succeeds == every showing in showings { showing.scene.is_valid() }
  claim if succeeds {
    result.size == showings.size and every pair in result { identical(pair.0, pair.1) }
  }

  var one = Observer(settings), other = Observer(settings), samples = List<(Sample, Sample)>()
  for tick, showing in showings {
    invariant samples.size == tick and identical(one, other)

    samples.push((show(edit one, showing), show(edit other, showing)))

    // A tick that returns had a valid scene. Saying so keeps the search short.
    prove showing.scene.is_valid()
  }

  samples
}

// At a lapse rate of 0 no jump is a lapse, however the rate changes. A jump goes by the last rate
// that arrived before its commitment point, so a lapse can only start if that one was above 0.
pub fn run_at_changing_rates(settings: Settings, showings: [Showing]) -> List<Sample> {
  spec delay = settings.ticks(settings.reaction_delay_ms)
  spec lead = delay + 1 + settings.ticks(settings.committed_ms)

  claim succeeds == every showing in showings { showing.scene.is_valid() }
  claim if succeeds {
    result.size == showings.size and every tick in 0..result.size {
      if starts_lapse(result, tick) { allows_lapses(showings, tick - lead) }
    }
  }

  var observer = Observer(settings), samples = List<Sample>()
  for tick, showing in showings {
    invariant samples.size == tick and observer.body.now == tick
    invariant observer.unseen.items().size == delay
    invariant observer.body.settings.ticks(observer.body.settings.committed_ms) == lead - delay - 1
    invariant every done in showings[..tick] { done.scene.is_valid() }
    invariant every i, waiting in observer.unseen.items() {
      if waiting.lapse_rate > 0.0 { allows_lapses(showings, tick + i - delay) }
    }

    invariant match observer.body.activity {
      :planning(plan) => if plan.goal.reason == :lapse { allows_lapses(showings, tick - 1 - delay) }
      :committed(jump) => if jump.goal.reason == :lapse {
        allows_lapses(showings, jump.starts_at - lead)
      }
      :jumping(flight) => tick > 0 and samples[tick - 1].reason == flight.jump.goal.reason
      :free | :blinking(_) => true
    }

    invariant every done in 0..tick {
      if starts_lapse(samples, done) { allows_lapses(showings, done - lead) }
    }

    samples.push(show(edit observer, showing))
  }

  samples
}

spec fn starts_lapse(samples: [Sample], tick: Int) -> Bool {
  0 <= tick < samples.size
    and samples[tick].reason == :lapse
    and (tick == 0 or samples[tick - 1].reason != :lapse)
}

spec fn allows_lapses(showings: [Showing], tick: Int) -> Bool {
  0 <= tick < showings.size and showings[tick].lapse_rate > 0.0
}

// A target that only ever comes onto the display at a lapse rate of 0 never draws a lapse, whatever
// the rate is at other times. So a practice block has no mistakes, and there are no second chances.
pub fn run_without_chance(settings: Settings, showings: [Showing], id: Int) -> List<Sample> {
  spec has_no_chance = every tick, showing in showings {
    is_new = showing.scene.shows(id) and (tick == 0 or not showings[tick - 1].scene.shows(id))
    if is_new { showing.lapse_rate == 0.0 }
  }

  claim succeeds == every showing in showings { showing.scene.is_valid() }
  claim if succeeds { result.size == showings.size }
  claim if succeeds and has_no_chance {
    every sample in result { not (sample.reason == :lapse and sample.target == id) }
  }

  var observer = Observer(settings), samples = List<Sample>()
  spec delay = observer.unseen.items().size
  for tick, showing in showings {
    invariant samples.size == tick and observer.unseen.items().size == delay
    invariant every i, waiting in observer.unseen.items() {
      if tick + i < delay {
        waiting.scene.targets.is_empty()
      } else {
        identical(waiting, showings[tick + i - delay])
      }
    }

    invariant if tick > delay and showings[tick - delay - 1].scene.shows(id) {
      observer.body.attention.has_come(id)
    }

    invariant if has_no_chance {
      rules.resists(observer.body, id)
        and every sample in samples { not (sample.reason == :lapse and sample.target == id) }
    }

    samples.push(show(edit observer, showing))
  }

  samples
}

// A tick's claims let `later` panic. It doesn't until the count passes 2^56.
pub fn count_on(tick: Size, ticks: Size) -> Size {
  require tick + ticks <= 1 << 56
  claim never panics

  later(tick, ticks)
}
