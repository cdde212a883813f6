// The competing urges to look. Each visible target builds an urge, and the first to reach 1 wins.
// An instruction limits which of them do, and may add an urge for a place where nothing is seen.

import random { Rng }
import ./candidate { Candidate }
import ./geometry { Point, zero }
import ./jump { Goal }
import ./memory { Memory }
import ./noise { Source }
import ./scene { Showing, Target }
import ./settings { Settings, Share, later }
import ./task { Look, Task }
import ./temptation { Temptation }
import ./track { Track }
import ./urge { Urge }

// Looking at a target takes up to this share off its pull, which lets its rivals have a turn.
const most_boredom = 0.7
const boredom_seconds = 0.2
const recovery_seconds = 0.8

// The urge for the jump that an instruction asks for, when that goes to an unseen place.
type Errand {
  goal: Goal,
  urge: Urge,
  // How many more ticks of the contest go by before the urge starts.
  wait: Size = 0,
}

pub type Attention {
  rng: Rng,
  // How many scenes have been seen or missed.
  now: Size = 0,
  candidates: Map<Int, Candidate> = Map(),
  // The id of the target that the observer last chose, for as long as it stays visible.
  pub readonly focus: Int? = none,
  // Where the focus was taken to be when the eye was last on it, or last aimed at it.
  pub readonly focus_position: Point = zero,
  pub readonly task: Task = Task(none),
  pub readonly temptation: Temptation,
  memory: Memory = Memory(),
  errand: Errand? = none,
}
  claim if @focus is some(id) { @candidates.has(id) }

  // A forbidden target has no urge, unless it's tempting.
  claim every id, candidate in @candidates {
    may_compete(id, @task, @temptation) or candidate.urge.level == 0.0
  }

  // An errand is always what the instruction asks for.
  claim if @errand is some(errand) {
    @task.asks_for(errand.goal.look())
      and errand.goal.reason.is_unseen()
      and errand.goal.aim.is_within(90.0)
  }

pub fn Attention.new(settings: Settings) -> Attention {
  Attention { rng: Source.urges.stream(settings.seed), temptation: Temptation(settings) }
}

// Takes in all that arrives on this tick. A blink hides the scene, but not the lapse rate.
pub fn Attention.take_in(edit self, showing: Showing, is_hidden: Bool, settings: Settings) {
  proved require showing.scene.is_valid()

  Showing { scene, lapse_rate } = showing
  @now = later(@now, 1)
  @set_terms(if is_hidden { @task.instruction } else { scene.instruction() }, lapse_rate)
  if is_hidden { @miss(scene.targets) } else { @see(scene.targets, settings) }
  @recall(settings)
}

// Sets the two things that say which targets may compete. They're taken together, since a new
// instruction may allow an urge that a rate of 0 would empty.
fn Attention.set_terms(edit self, instruction: Look?, lapse_rate: Share) {
  is_new_task = instruction != @task.instruction
  if is_new_task {
    (@task, @errand) = (Task(instruction), none)
    @temptation.end_all()
  }

  is_new_zero = @temptation.take_rate(lapse_rate)
  if is_new_task or is_new_zero { empty_forbidden_urges(edit @candidates, @task) }
}

fn may_compete(id: Int, task: Task, temptation: Temptation) -> Bool {
  not task.forbids(id) or temptation.tempts(id)
}

fn empty_forbidden_urges(edit candidates: Map<Int, Candidate>, task: Task) {
  for id, edit candidate in candidates {
    if task.forbids(id) { candidate.urge.empty() }
  }
}

// Takes in the targets that are seen on this tick, and keeps only the places of any others.
fn Attention.see(edit self, targets: [Target], settings: Settings) {
  proved require every target in targets { target.position.is_finite() and target.priority >= 0.0 }
  claim never panics except [later]
  claim @task.instruction == old @task.instruction
  claim takes_in(targets, old self, self)

  for index, target in targets {
    invariant every id: Int {
      if (old self).can_see(id) { @can_see(id) }
    }

    invariant every id: Int {
      if (old @temptation).resists(id) and not has_chance(id, targets, old self) {
        @temptation.resists(id)
      }
    }

    invariant every done in targets[..index] {
      if done.priority > 0.0 { @candidates.get(done.id)?.seen_at == @now }
    }

    if target.priority == 0.0 { continue }

    // A target that's out of range draws the eye to the edge.
    position = settings.range.nearest(target.position)
    if edit @candidates.get(target.id) is some(candidate) {
      candidate.track.see(position, settings)
      (candidate.priority, candidate.seen_at) = (target.priority, @now)
    } else {
      @admit(target.id, position, target.priority)
    }
  }

  @temptation.forget_hidden()
  @drop_unseen(settings)
}

// Takes in a target that has come into view.
fn Attention.admit(edit self, id: Int, position: Point, priority: F64) {
  proved require position.is_within(90.0)

  is_named = @task.asks_for(:at(id))
  urge = if is_named and @errand is some(errand) { errand.urge } else { Urge(edit @rng) }
  @candidates[id] = Candidate { track: Track(position), priority, urge, seen_at: @now }
  @task.notice(id)
  if @task.forbids(id) { @temptation.give_chance(id) }
}

// Moves the targets that weren't seen on this tick to memory.
fn Attention.drop_unseen(edit self, settings: Settings) {
  claim every id: Int {
    if @temptation.tempts(id) { (old @temptation).tempts(id) }
  }

  claim every id, candidate in old @candidates {
    if candidate.seen_at == @now { @can_see(id) }
  }

  for id, candidate in @candidates {
    if candidate.seen_at == @now { continue }

    place = candidate.track.position
    @memory.keep(id, place, candidate.seen_at)
    @memory.tidy(@now, settings)
    @task.lose(id, was_chosen: id == @focus)
    @temptation.end(id)
    if @task.asks_for(:at(id)) {
      goal = Goal { target: id, reason: :remembered, aim: place }
      @errand = Errand { goal, urge: candidate.urge }
    }
  }

  @candidates.retain((_, candidate) => candidate.seen_at == @now)
  if @focus is some(id) and not @candidates.has(id) { @focus = none }
}

// Lets a tick go by unseen, and keeps the targets in mind. `hidden` only settles the rate at which
// each of its targets will tempt, if that's still there when the eye opens.
fn Attention.miss(edit self, hidden: [Target]) {
  claim takes_in(hidden, old self, self)

  for index, target in hidden {
    invariant every id: Int {
      if (old self).has_come(id) { @has_come(id) }
    }

    invariant every id: Int {
      if (old @temptation).resists(id) and not has_chance(id, hidden, old self) {
        @temptation.resists(id)
      }
    }

    invariant every done in hidden[..index] {
      if done.priority > 0.0 { @has_come(done.id) }
    }

    if target.priority > 0.0 and not @can_see(target.id) { @temptation.note_hidden(target.id) }
  }

  for _, edit candidate in @candidates { candidate.track.miss() }
}

// Starts, re-aims or ends the errand, by what's known after this tick's scene.
fn Attention.recall(edit self, settings: Settings) {
  goal = @errand_goal(settings) else {
    @errand = none
    return
  }

  if edit @errand is some(errand) {
    errand.goal = goal
  } else {
    wait = if goal.reason == :away { settings.ticks(settings.look_away_ms) } else { 0 }
    @errand = Errand { goal, urge: Urge(edit @rng), wait }
  }
}

// Returns the jump to an unseen place that the instruction calls for, if any.
fn Attention.errand_goal(self, settings: Settings) -> Goal? {
  if not @task.is_due() { return none }

  match try @task.instruction {
    :at(id) if @can_see(id) => none
    :at(id) => Goal { target: id, reason: :remembered, aim: try @last_place(id, settings) }
    :away_from(id) => Goal {
      target: id,
      reason: :away,
      aim: zero.minus(try @last_place(id, settings)),
    }
  }
}

fn Attention.last_place(self, id: Int, settings: Settings) -> Point? {
  @candidates.get(id)?.track.position else @memory.place(id, @now, settings)
}

// Builds the urges for one tick.
pub fn Attention.compete(edit self, gaze: Point, settings: Settings) {
  claim every id: Int { @can_see(id) == (old self).can_see(id) }
  claim every look: Look { @can_aim(look) == (old self).can_aim(look) }

  // A rival only gains while it pulls harder than the focus does. So the eye leaves sooner if what
  // it was looking at has gone.
  var hold = 0.0
  if @focus is some(id) { hold = @candidate(id).pull() }

  (strongest, runner_up) = @two_strongest_urges()
  rise = settings.seconds(1) / (F64(settings.urge_rise_ms) / 1000.0)
  tiring = settings.approach(boredom_seconds)
  recovering = settings.approach(recovery_seconds)

  for id, edit candidate in @candidates {
    is_focus = id == @focus
    if is_focus and candidate.is_looked_at(gaze, settings) {
      candidate.urge.empty()
      @focus_position = candidate.track.predict(0.0, settings)
    } else if @task.asks_for(:at(id)) {
      candidate.urge.build(rise)
    } else if may_compete(id, @task, @temptation) {
      drive = if is_focus { candidate.priority } else { candidate.pull() - hold }
      rival = if candidate.urge.level == strongest { runner_up } else { strongest }
      candidate.urge.build_against(rival, rise, drive)
    }

    if is_focus {
      candidate.boredom += (most_boredom - candidate.boredom) * tiring
    } else {
      candidate.boredom -= candidate.boredom * recovering
    }
  }

  if edit @errand is some(errand) {
    if errand.wait > 0 { errand.wait -= 1 } else { errand.urge.build(rise) }
  }
}

// Returns what the strongest urge is for, if that's full.
pub fn Attention.winner(self) -> Look? {
  claim if result is some(look) { @can_aim(look) }
  claim if result is some(:at(id)) { may_compete(id, @task, @temptation) }

  var winner: Look? = none, strongest = 0.0
  if @errand is some(errand) {
    (winner, strongest) = (errand.goal.look(), errand.urge.level)
  }

  for id, candidate in @candidates {
    if candidate.urge.level > strongest { (winner, strongest) = (:at(id), candidate.urge.level) }
  }

  if strongest >= 1.0 { winner } else { none }
}

// Notes that a goal can no longer be canceled.
pub fn Attention.commit(edit self, goal: Goal) {
  if goal.reason == :lapse { @task.lapse() } else { @task.finish() }
}

pub fn Attention.start_jump(edit self, goal: Goal) {
  @attend(goal)
  @temptation.end_all()
}

// Makes a goal's target the focus, unless it has gone or isn't what the eye is aimed at, and starts
// a new contest.
fn Attention.attend(edit self, goal: Goal) {
  @focus_position = goal.aim
  @focus = if @can_see(goal.target) and not goal.reason.is_unseen() { goal.target } else { none }
  @errand = none
  @temptation.end(goal.target)
  for _, edit candidate in @candidates { candidate.urge = Urge(edit @rng) }
}

// Does the same for a goal that needs no jump.
pub fn Attention.attend_in_place(edit self, goal: Goal, settings: Settings) {
  proved require goal.reason.is_unseen() or @can_see(goal.target)

  @commit(goal)
  if goal.reason.is_unseen() { return @attend(goal) }

  @attend(Goal { ..goal, aim: @candidate(goal.target).track.predict(0.0, settings) })
}

// Empties the urge for a visible target, and leaves the others to carry on.
pub fn Attention.give_up(edit self, id: Int) {
  proved require @can_see(id)

  edit candidate = @candidates.get(id) else panic("only a visible target is outbid")
  candidate.urge.empty()
}

pub fn Attention.is_outbid(self, goal: Goal) -> Bool {
  proved require @can_aim(goal.look())
  claim if result { @can_see(goal.target) }

  // What an instruction asks for has a priority of 1, so nothing outbids it.
  if @task.asks_for(goal.look()) { return false }

  priority = @candidate(goal.target).priority
  if @errand is some(errand) and errand.urge.is_full() and priority < 1.0 { return true }

  @candidates.any((id, rival) => {
    rival.urge.is_full() and (if @task.asks_for(:at(id)) { 1.0 } else { rival.priority }) > priority
  })
}

pub fn Attention.focus_velocity(self) -> Point {
  claim result.is_within(100.001)

  if @focus is some(id) { @candidate(id).track.velocity } else { zero }
}

pub fn Attention.can_see(self, id: Int) -> Bool { @candidates.has(id) }

// This target has already come into view, though a blink may have hidden that.
pub spec fn Attention.has_come(self, id: Int) -> Bool { @can_see(id) or @temptation.is_hidden(id) }

// The observer knows where such a jump would go.
pub fn Attention.can_aim(self, look: Look) -> Bool {
  (look is :at(id) and @can_see(id)) or @errand_for(look) is not none
}

// Returns the goal of such a jump, if that's to an unseen place.
pub fn Attention.errand_for(self, look: Look) -> Goal? {
  if @errand is some(errand) and errand.goal.look() == look { errand.goal } else { none }
}

pub fn Attention.candidate(self, id: Int) -> read Candidate {
  proved require @can_see(id)

  @candidates.get(id) else panic("the focus, a winner and a plan's target are all visible")
}

fn Attention.two_strongest_urges(self) -> (F64, F64) {
  var first = @errand?.urge.level else 0.0, second = 0.0
  for _, candidate in @candidates {
    level = candidate.urge.level
    (first, second) = (max(first, level), max(second, min(first, level)))
  }

  (first, second)
}

// Each of these targets has now come into view, and only one that had a chance may tempt.
spec fn takes_in(targets: [Target], before: Attention, after: Attention) -> Bool {
  (every target in targets {
    if target.priority > 0.0 { after.has_come(target.id) }
  })
    and every id: Int {
      if before.temptation.resists(id) and not has_chance(id, targets, before) {
        after.temptation.resists(id)
      }
    }
}

spec fn has_chance(id: Int, targets: [Target], before: Attention) -> Bool {
  before.temptation.lapse_rate > 0.0
    and not before.has_come(id)
    and any target in targets { target.id == id and target.priority > 0.0 }
}
