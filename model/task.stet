// What the observer has been told to do, and how far it has got.

// What an instruction can ask for, and what an urge can be for. Each holds a target's id.
pub type Look = at(Int) | away_from(Int)

// Only a jump to an unseen place depends on this. A target that's in view has the usual rules.
type Progress =
  // The instruction still calls for a jump.
  | due
  // The jump has been committed, or wasn't needed.
  | done
  // The target of `look_at` went while it was chosen.
  | abandoned

pub type Task {
  // That of the last scene that was seen.
  pub readonly instruction: Look?,
  progress: Progress = :due,
}

pub fn Task.new(instruction: Look?) -> Task { Task { instruction } }

pub fn Task.asks_for(self, look: Look) -> Bool { @instruction == look }

// An instruction forbids jumps to every target, except the one that `look_at` names.
pub fn Task.forbids(self, id: Int) -> Bool { @instruction is not none and not @asks_for(:at(id)) }

pub fn Task.is_due(self) -> Bool { @progress == :due }

// Notes that a target has come into view.
pub fn Task.notice(edit self, id: Int) {
  if @asks_for(:at(id)) or @asks_for(:away_from(id)) { @progress = :due }
}

// Notes that a target has gone.
pub fn Task.lose(edit self, id: Int, was_chosen: Bool) {
  if was_chosen and @asks_for(:at(id)) { @progress = :abandoned }
}

// Notes that the eye is doing as it was told.
pub fn Task.finish(edit self) { @progress = :done }

// Notes that the eye is giving in to a target, so it will have to obey again.
pub fn Task.lapse(edit self) {
  if @progress == :done { @progress = :due }
}
