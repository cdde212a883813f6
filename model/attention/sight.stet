// Keeps the candidates in step with the display, as targets come, move and go.

part of attention

// Takes in the targets that are seen on this tick, and keeps only the places of any others.
fn Attention.see(edit self, targets: [Target], settings: Settings) {
  proved require every target in targets { target.position.is_finite() and target.priority >= 0.0 }
  claim never panics except [later]
  claim @task.instruction == old @task.instruction
  claim takes_in(targets, old self, self)

  for index, target in targets {
    invariant every id: Int {
      if (old self).can_see(id) { @can_see(id) }
    }

    invariant every id: Int {
      if (old @temptation).resists(id) and not has_chance(id, targets, old self) {
        @temptation.resists(id)
      }
    }

    invariant every done in targets[..index] {
      if done.priority > 0.0 { @candidates.get(done.id)?.seen_at == @now }
    }

    if target.priority == 0.0 { continue }

    // A target that's out of range draws the eye to the edge.
    position = settings.range.nearest(target.position)
    if edit @candidates.get(target.id) is some(candidate) {
      candidate.track.see(position, settings)
      (candidate.priority, candidate.seen_at) = (target.priority, @now)
    } else {
      @admit(target.id, position, target.priority)
    }
  }

  @temptation.forget_hidden()
  @drop_unseen(settings)
}

// Takes in a target that has come into view.
fn Attention.admit(edit self, id: Int, position: Point, priority: F64) {
  proved require position.is_within(widest_range)

  is_named = @task.asks_for(:at(id))
  urge = if is_named and @errand is some(errand) { errand.urge } else { Urge(edit @rng) }
  @candidates[id] = Candidate { track: Track(position), priority, urge, seen_at: @now }
  @task.notice(id)
  if @task.forbids(id) { @temptation.give_chance(id) }
}

// Moves the targets that weren't seen on this tick to memory. It's inlined because it runs on
// every tick, and usually has nothing to do.
inline fn Attention.drop_unseen(edit self, settings: Settings) {
  claim every id: Int {
    if @temptation.tempts(id) { (old @temptation).tempts(id) }
  }

  claim every id, candidate in old @candidates {
    if candidate.seen_at == @now { @can_see(id) }
  }

  for id, candidate in @candidates {
    if candidate.seen_at == @now { continue }

    place = candidate.track.position
    @memory.keep(id, place, candidate.seen_at)
    @memory.tidy(@now, settings)
    @task.lose(id, was_chosen: id == @focus)
    @temptation.end(id)
    if @task.asks_for(:at(id)) {
      goal = Goal { target: id, reason: :remembered, aim: place }
      @errand = Errand { goal, urge: candidate.urge }
    }
  }

  @candidates.retain((_, candidate) => candidate.seen_at == @now)
  if @focus is some(id) and not @candidates.has(id) { @focus = none }
}

// Lets a tick go by unseen, and keeps the targets in mind. `hidden` only settles the rate at which
// each of its targets will tempt, if that's still there when the eye opens.
fn Attention.miss(edit self, hidden: [Target]) {
  claim takes_in(hidden, old self, self)

  for index, target in hidden {
    invariant every id: Int {
      if (old self).has_come(id) { @has_come(id) }
    }

    invariant every id: Int {
      if (old @temptation).resists(id) and not has_chance(id, hidden, old self) {
        @temptation.resists(id)
      }
    }

    invariant every done in hidden[..index] {
      if done.priority > 0.0 { @has_come(done.id) }
    }

    if target.priority > 0.0 and not @can_see(target.id) { @temptation.note_hidden(target.id) }
  }

  for _, edit candidate in @candidates { candidate.track.miss() }
}

// Each of these targets has now come into view, and only one that had a chance may tempt.
spec fn takes_in(targets: [Target], before: Attention, after: Attention) -> Bool {
  (every target in targets {
    if target.priority > 0.0 { after.has_come(target.id) }
  })
    and every id: Int {
      if before.temptation.resists(id) and not has_chance(id, targets, before) {
        after.temptation.resists(id)
      }
    }
}

spec fn has_chance(id: Int, targets: [Target], before: Attention) -> Bool {
  before.temptation.lapse_rate > 0.0
    and not before.has_come(id)
    and any target in targets { target.id == id and target.priority > 0.0 }
}
