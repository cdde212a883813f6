// Which forbidden targets tempt the observer, and so compete although the instruction is against
// them. Each has one chance, as it comes into view, at the lapse rate that it was first shown at.

import random { Rng }
import ./noise { Source }
import ./settings { Settings, Share }

pub type Temptation {
  rng: Rng,
  // The last that arrived.
  pub readonly lapse_rate: Share = 0.0,
  // The ids of the targets that are tempting now. They're all in view.
  tempters: Set<Int> = Set(),
  // The lapse rate at which each target that's new in this blink first came onto the display, or 0
  // if that has arrived since.
  hidden_rates: Map<Int, Share> = Map(),
}
  // At a lapse rate of 0 nothing tempts, and nothing is waiting for a blink to end.
  claim if @lapse_rate == 0.0 {
    every id: Int { @resists(id) }
  }

pub fn Temptation.new(settings: Settings) -> Temptation {
  Temptation { rng: Source.lapses.stream(settings.seed) }
}

pub fn Temptation.tempts(self, id: Int) -> Bool { @tempters.has(id) }

// This target doesn't tempt the observer, and won't when a blink ends.
pub spec fn Temptation.resists(self, id: Int) -> Bool {
  not @tempters.has(id) and (@hidden_rates.get(id) else 0.0) == 0.0
}

// This target came onto the display during the blink that's hiding it.
pub spec fn Temptation.is_hidden(self, id: Int) -> Bool { @hidden_rates.has(id) }

// Takes in the lapse rate that arrives on this tick. A fall to 0 ends every temptation for good,
// and the result says whether that happened.
pub fn Temptation.take_rate(edit self, rate: Share) -> Bool {
  is_ended = rate == 0.0 and @lapse_rate > 0.0
  if is_ended {
    @end_all()
    for _, edit hidden in @hidden_rates { hidden = 0.0 }
  }

  @lapse_rate = rate
  is_ended
}

// Gives a forbidden target that has come into view its chance.
pub fn Temptation.give_chance(edit self, id: Int) {
  if @rng.float() < @rate_at_onset(id) { @tempters.add(id) }
}

// Notes a target that's on the display in a blink, and wasn't seen before it.
pub fn Temptation.note_hidden(edit self, id: Int) { @hidden_rates[id] = @rate_at_onset(id) }

// Notes that a scene has been seen, so any target that a blink hid has had its chance or gone.
pub fn Temptation.forget_hidden(edit self) { @hidden_rates.clear() }

pub fn Temptation.end(edit self, id: Int) { @tempters.swap_remove(id) }

pub fn Temptation.end_all(edit self) { @tempters.clear() }

// Returns the rate at which a target that hasn't been seen yet came onto the display.
fn Temptation.rate_at_onset(self, id: Int) -> Share { @hidden_rates.get(id) else @lapse_rate }
