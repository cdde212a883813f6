// The competing urges to look. Each visible target builds an urge, and the first to reach 1 wins.

import random { Rng }
import ./geometry { Point, zero }
import ./jump { Goal, Plan, flight_seconds }
import ./noise { Source, normal }
import ./sample { Reason }
import ./scene { Target }
import ./settings { Settings, later }
import ./task { Task }
import ./track { Track }

// Gaze that's this many degrees from a still target is close enough.
const close_enough = 0.5

// A moving target may be further off, by as far as it goes in this time.
const tolerated_lag_seconds = 0.05

// Looking at a target takes up to this share off its pull, which lets its rivals have a turn.
const most_boredom = 0.7
const boredom_seconds = 0.2
const recovery_seconds = 0.8

// A full urge slows its rivals by this share.
const inhibition = 0.5

// The standard deviation of the logarithm of an urge's speed. It gives latencies their long tail.
const eagerness_spread = 0.35

type Candidate {
  track: Track,
  priority: F64,
  // Multiplies the speed of the urge. It's drawn again for each contest.
  eagerness: F64,
  urge: F64 = 0.0,
  boredom: F64 = 0.0,
  is_visible: Bool = true,
}

fn Candidate.pull(self) -> F64 { @priority * (1.0 - @boredom) }

fn Candidate.is_looked_at(self, gaze: Point, settings: Settings) -> Bool {
  tolerance = close_enough + @track.velocity.length() * tolerated_lag_seconds
  @track.predict(0.0, settings).minus(gaze).length() <= tolerance
}

pub type Attention {
  rng: Rng,
  candidates: Map<Int, Candidate> = Map(),
  // The id of the target that the observer last chose, for as long as it stays visible.
  pub readonly focus: Int? = none,
  // Where the focus was taken to be when the eye was last on it, or last aimed at it.
  focus_position: Point = zero,
  pub readonly task: Task = Task(),
}
  claim if @focus is some(id) { @candidates.has(id) }

pub fn Attention.new(settings: Settings) -> Attention {
  Attention { rng: Source.urges.stream(settings.seed) }
}

// Takes in the instruction that's seen on this tick. Call it before `see`.
pub fn Attention.instruct(edit self, instruction: Int?) {
  if instruction == @task.instruction { return }

  @task.change(instruction)
  for id, edit candidate in @candidates {
    if @task.forbids(id) { candidate.urge = 0.0 }
  }
}

// Takes in the targets that are seen on this tick, and forgets any others.
pub fn Attention.see(edit self, targets: [Target], settings: Settings) {
  proved require every target in targets { target.position.is_finite() }
  claim never panics except [later]

  for _, edit candidate in @candidates { candidate.is_visible = false }

  for target in targets {
    if target.priority == 0.0 { continue }

    // A target that's out of range draws the eye to the edge.
    position = settings.range.nearest(target.position)
    if edit @candidates.get(target.id) is some(candidate) {
      candidate.track.see(position, settings)
      (candidate.priority, candidate.is_visible) = (target.priority, true)
    } else {
      eagerness = draw_eagerness(edit @rng)
      @candidates[target.id] = Candidate {
        track: Track(position),
        priority: target.priority,
        eagerness,
      }
    }
  }

  @candidates.retain((_, candidate) => candidate.is_visible)
  if @focus is some(id) and not @candidates.has(id) { @focus = none }
}

// Lets a tick go by unseen, and keeps the targets in mind.
pub fn Attention.miss(edit self) {
  for _, edit candidate in @candidates { candidate.track.miss() }
}

// Builds the urges for one tick.
pub fn Attention.compete(edit self, gaze: Point, settings: Settings) {
  claim every id: Int { @can_see(id) == (old self).can_see(id) }

  // A rival only gains while it pulls harder than the focus does. So the eye leaves sooner if what
  // it was looking at has gone.
  var hold = 0.0
  if @focus is some(id) { hold = @candidate(id).pull() }

  (strongest, runner_up) = @two_strongest_urges()
  rise = settings.seconds(1) / (F64(settings.urge_rise_ms) / 1000.0)
  tiring = settings.approach(boredom_seconds)
  recovering = settings.approach(recovery_seconds)

  for id, edit candidate in @candidates {
    rival = if candidate.urge == strongest { runner_up } else { strongest }
    speed = rise * candidate.eagerness * (1.0 - inhibition * min(rival, 1.0))

    is_focus = id == @focus
    if is_focus and candidate.is_looked_at(gaze, settings) {
      candidate.urge = 0.0
      @focus_position = candidate.track.predict(0.0, settings)
    } else if @task.asks_for(id) {
      candidate.urge += rise * candidate.eagerness
    } else if not @task.forbids(id) {
      drive = if is_focus { candidate.priority } else { candidate.pull() - hold }
      candidate.urge = max(candidate.urge + speed * drive, 0.0)
    }

    if is_focus {
      candidate.boredom += (most_boredom - candidate.boredom) * tiring
    } else {
      candidate.boredom -= candidate.boredom * recovering
    }
  }
}

// Returns the target with the strongest urge, if that's full.
pub fn Attention.winner(self) -> Int? {
  claim if result is some(id) { @can_see(id) }

  var winner: Int? = none, strongest = 0.0
  for id, candidate in @candidates {
    if candidate.urge > strongest { (winner, strongest) = (id, candidate.urge) }
  }

  if strongest >= 1.0 { winner } else { none }
}

// Makes a target the focus, unless it has gone, and starts a new contest.
pub fn Attention.attend(edit self, id: Int, position: Point) {
  @focus_position = position
  @focus = if @candidates.has(id) { id } else { none }
  for _, edit candidate in @candidates {
    (candidate.urge, candidate.eagerness) = (0.0, draw_eagerness(edit @rng))
  }
}

// Does the same for a visible target that needs no jump.
pub fn Attention.attend_in_place(edit self, id: Int, settings: Settings) {
  proved require @can_see(id)

  @attend(id, @candidate(id).track.predict(0.0, settings))
}

// Empties the urge for a visible target, and leaves the others to carry on.
pub fn Attention.give_up(edit self, id: Int) {
  proved require @can_see(id)

  edit candidate = @candidates.get(id) else panic("only a visible target is outbid")
  candidate.urge = 0.0
}

pub fn Attention.is_outbid(self, id: Int) -> Bool {
  proved require @can_see(id)

  priority = @candidate(id).priority
  @candidates.any((_, rival) => rival.urge >= 1.0 and rival.priority > priority)
}

pub fn Attention.focus_velocity(self) -> Point {
  claim result.is_within(100.001)

  if @focus is some(id) { @candidate(id).track.velocity } else { zero }
}

pub fn Attention.can_see(self, id: Int) -> Bool { @candidates.has(id) }

// A jump isn't needed if the eye is on its target, or if the two are going to meet anyway.
pub fn Attention.needs(self, plan: Plan, gaze: Point, settings: Settings) -> Bool {
  proved require @can_see(plan.goal.target)

  not @candidate(plan.goal.target).is_looked_at(gaze, settings)
    and plan.goal.aim.minus(plan.from).length() > close_enough
}

// Returns the goal for a jump to a visible target. The aim leads a moving target, by the time until
// the jump starts and the time that it takes.
pub fn Attention.goal(
  self,
  id: Int,
  from: Point,
  seconds_to_start: F64,
  settings: Settings,
) -> Goal {
  proved require @can_see(id) and from.is_within(90.0) and 0.0 <= seconds_to_start <= 1e19
  claim never panics
  claim result.target == id and settings.range.has(result.aim)

  track = @candidate(id).track
  flight = flight_seconds(from, track.predict(seconds_to_start, settings))
  aim = track.predict(seconds_to_start + flight, settings)
  reason: Reason = if id != @focus {
    :new_target
  } else if track.is_moving() {
    :catch_up
  } else if aim != @focus_position {
    :target_moved
  } else {
    :correction
  }

  Goal { target: id, reason, aim }
}

fn Attention.candidate(self, id: Int) -> read Candidate {
  proved require @can_see(id)

  @candidates.get(id) else panic("the focus, a winner and a plan's target are all visible")
}

fn Attention.two_strongest_urges(self) -> (F64, F64) {
  var first = 0.0, second = 0.0
  for _, candidate in @candidates {
    (first, second) = (max(first, candidate.urge), max(second, min(first, candidate.urge)))
  }

  (first, second)
}

fn draw_eagerness(edit rng: Rng) -> F64 { (eagerness_spread * normal(edit rng)).exp() }
