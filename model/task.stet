// What the observer has been told to do, how far it has got, and what tempts it to slip.

import random { Rng }
import ./noise { Source }
import ./settings { Settings, Share }

// What an instruction can ask for, and what an urge can be for. Each holds a target's id.
pub type Look = at(Int) | away_from(Int)

// Only a jump to an unseen place depends on this. A target that's in view has the usual rules.
type Progress =
  // The instruction still calls for a jump.
  | due
  // The jump has been committed, or wasn't needed.
  | done
  // The target of `look_at` went while it was chosen.
  | abandoned

pub type Task {
  // That of the last scene that was seen.
  pub readonly instruction: Look? = none,
  progress: Progress = :due,
  rng: Rng,
  // The ids of the forbidden targets that compete anyway. They're all in view.
  tempters: Set<Int> = Set(),
}

pub fn Task.new(settings: Settings) -> Task { Task { rng: Source.lapses.stream(settings.seed) } }

pub fn Task.change(edit self, instruction: Look?) {
  (@instruction, @progress) = (instruction, :due)
  @end_temptations()
}

pub fn Task.asks_for(self, look: Look) -> Bool { @instruction == look }

// An instruction forbids jumps to every target, except the one that `look_at` names.
pub fn Task.forbids(self, id: Int) -> Bool { @instruction is not none and not @asks_for(:at(id)) }

pub fn Task.lets_compete(self, id: Int) -> Bool { not @forbids(id) or @tempters.has(id) }

pub spec fn Task.is_tempted_by(self, id: Int) -> Bool { @tempters.has(id) }

pub fn Task.is_due(self) -> Bool { @progress == :due }

// Notes that a target has come into view.
pub fn Task.notice(edit self, id: Int, lapse_rate: Share) {
  if @asks_for(:at(id)) or @asks_for(:away_from(id)) { @progress = :due }
  if @forbids(id) and @rng.float() < lapse_rate { @tempters.add(id) }
}

// Notes that a target has gone.
pub fn Task.lose(edit self, id: Int, was_chosen: Bool) {
  if was_chosen and @asks_for(:at(id)) { @progress = :abandoned }
  @end_temptation(id)
}

// Notes that the eye is doing as it was told.
pub fn Task.finish(edit self) { @progress = :done }

// Notes that the eye is giving in to a target, so it will have to obey again.
pub fn Task.lapse(edit self) {
  if @progress == :done { @progress = :due }
}

pub fn Task.end_temptation(edit self, id: Int) { @tempters.swap_remove(id) }

pub fn Task.end_temptations(edit self) { @tempters.clear() }
