// The jump that an instruction asks for, when that goes to a place where nothing is seen.

part of attention

type Errand {
  goal: Goal,
  urge: Urge,
  // How many more ticks of the contest go by before the urge starts.
  wait: Size = 0,
}

// Returns the goal of a jump, if that's the errand's.
pub fn Attention.errand_for(self, look: Look) -> Goal? {
  if @errand is some(errand) and errand.goal.look() == look { errand.goal } else { none }
}

// Starts, re-aims or ends the errand, by what's known after this tick's scene.
fn Attention.recall(edit self, settings: Settings) {
  goal = @errand_goal(settings) else {
    @errand = none
    return
  }

  if edit @errand is some(errand) {
    errand.goal = goal
  } else {
    wait = if goal.reason == :away { settings.ticks(settings.look_away_ms) } else { 0 }
    @errand = Errand { goal, urge: Urge(edit @rng), wait }
  }
}

// Returns the jump to an unseen place that the instruction calls for, if any.
fn Attention.errand_goal(self, settings: Settings) -> Goal? {
  if not @task.is_due() { return none }

  match try @task.instruction {
    :at(id) if @can_see(id) => none
    :at(id) => Goal { target: id, reason: :remembered, aim: try @last_place(id, settings) }
    :away_from(id) => Goal {
      target: id,
      reason: :away,
      aim: zero.minus(try @last_place(id, settings)),
    }
  }
}

fn Attention.last_place(self, id: Int, settings: Settings) -> Point? {
  @candidates.get(id)?.track.position else @memory.place(id, @now, settings)
}
