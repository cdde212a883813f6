// What the observer wants to look at. Each visible target builds an urge, and the first that's full
// wins. An instruction limits which of them do, and may add an urge for an unseen place.
//
// This file has the state, and what each tick and each choice do to it. The parts work on the same
// map of candidates, so that a tick looks each target up only once.

part attention/sight, attention/errands, attention/contest

import random { Rng }
import ./candidate { Candidate }
import ./geometry { Point, widest_range, zero }
import ./jump { Goal }
import ./memory { Memory }
import ./noise { Source }
import ./scene { Showing, Target }
import ./settings { Settings, Share, later }
import ./task { Look, Task }
import ./temptation { Temptation }
import ./track { Track, fastest_on_axis }
import ./urge { Urge }

pub type Attention {
  rng: Rng,
  // How many scenes have been seen or missed.
  now: Size = 0,
  candidates: Map<Int, Candidate> = Map(),
  // The id of the target that the observer last chose, for as long as it stays visible.
  pub readonly focus: Int? = none,
  // Where the focus was taken to be when the eye was last on it, or last aimed at it.
  pub readonly focus_position: Point = zero,
  pub readonly task: Task = Task(none),
  pub readonly temptation: Temptation,
  memory: Memory = Memory(),
  errand: Errand? = none,
}
  claim if @focus is some(id) { @candidates.has(id) }

  // A forbidden target has no urge, unless it's tempting.
  claim every id, candidate in @candidates {
    may_compete(id, @task, @temptation) or candidate.urge.level == 0.0
  }

  // An errand is always what the instruction asks for.
  claim if @errand is some(errand) {
    @task.asks_for(errand.goal.look())
      and errand.goal.reason.is_unseen()
      and errand.goal.aim.is_within(widest_range)
  }

pub fn Attention.new(settings: Settings) -> Attention {
  Attention { rng: Source.urges.stream(settings.seed), temptation: Temptation(settings) }
}

// Takes in all that arrives on this tick. A blink hides the scene, but not the lapse rate.
pub fn Attention.take_in(edit self, showing: Showing, is_hidden: Bool, settings: Settings) {
  proved require showing.scene.is_valid()

  Showing { scene, lapse_rate } = showing
  @now = later(@now, 1)
  @set_terms(if is_hidden { @task.instruction } else { scene.instruction() }, lapse_rate)
  if is_hidden { @miss(scene.targets) } else { @see(scene.targets, settings) }
  @recall(settings)
}

// Sets the two things that say which targets may compete. They're taken together, since a new
// instruction may allow an urge that a rate of 0 would empty.
fn Attention.set_terms(edit self, instruction: Look?, lapse_rate: Share) {
  is_new_task = instruction != @task.instruction
  if is_new_task {
    (@task, @errand) = (Task(instruction), none)
    @temptation.end_all()
  }

  is_new_zero = @temptation.take_rate(lapse_rate)
  if is_new_task or is_new_zero { empty_forbidden_urges(edit @candidates, @task) }
}

fn empty_forbidden_urges(edit candidates: Map<Int, Candidate>, task: Task) {
  for id, edit candidate in candidates {
    if task.forbids(id) { candidate.urge.empty() }
  }
}

// Notes that a choice is final, because its plan can no longer be canceled or it needs no jump.
pub fn Attention.settle_on(edit self, goal: Goal) {
  if goal.reason == :lapse { @task.lapse() } else { @task.finish() }
}

pub fn Attention.start_jump(edit self, goal: Goal) {
  @attend(goal)
  @temptation.end_all()
}

// Makes a goal's target the focus, unless it has gone or isn't what the eye is aimed at, and starts
// a new contest.
fn Attention.attend(edit self, goal: Goal) {
  @focus_position = goal.aim
  @focus = if @can_see(goal.target) and not goal.reason.is_unseen() { goal.target } else { none }
  @errand = none
  @temptation.end(goal.target)
  for _, edit candidate in @candidates { candidate.urge = Urge(edit @rng) }
}

// Does the same for a goal that needs no jump.
pub fn Attention.attend_in_place(edit self, goal: Goal, settings: Settings) {
  proved require goal.reason.is_unseen() or @can_see(goal.target)
  claim every id: Int {
    (if (old @temptation).resists(id) { @temptation.resists(id) })
      and @has_come(id) == (old self).has_come(id)
  }

  @settle_on(goal)
  if goal.reason.is_unseen() { return @attend(goal) }

  @attend(Goal { ..goal, aim: @candidate(goal.target).track.predict(0.0, settings) })
}

pub fn Attention.focus_velocity(self) -> Point {
  claim result.is_within(fastest_on_axis)

  if @focus is some(id) { @candidate(id).track.velocity } else { zero }
}

pub fn Attention.can_see(self, id: Int) -> Bool { @candidates.has(id) }

// This target has already come into view, though a blink may have hidden that.
pub spec fn Attention.has_come(self, id: Int) -> Bool { @can_see(id) or @temptation.is_hidden(id) }

// The observer knows where such a jump would go.
pub fn Attention.can_aim(self, look: Look) -> Bool {
  (look is :at(id) and @can_see(id)) or @errand_for(look) is not none
}

pub fn Attention.candidate(self, id: Int) -> read Candidate {
  proved require @can_see(id)

  @candidates.get(id) else panic("the focus, a winner and a plan's target are all visible")
}

// An instruction allows this target's urge to build, or it's tempting.
spec fn may_compete(id: Int, task: Task, temptation: Temptation) -> Bool {
  not task.forbids(id) or temptation.tempts(id)
}
