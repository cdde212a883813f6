// What the observer has been told to do.

pub type Task {
  // The id in the last `look_at` that was seen, or none if that scene had no instruction.
  pub readonly instruction: Int? = none,
}

pub fn Task.new() -> Task { Task {} }

pub fn Task.change(edit self, instruction: Int?) { @instruction = instruction }

pub fn Task.asks_for(self, id: Int) -> Bool { @instruction == id }

// An instruction forbids jumps to every target, except the one that `look_at` names.
pub fn Task.forbids(self, id: Int) -> Bool { @instruction is not none and not @asks_for(id) }
