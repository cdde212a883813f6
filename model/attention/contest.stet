// The race between the urges. They slow each other, and the first that's full wins.

part of attention

// Looking at a target takes up to this share off its pull, which lets its rivals have a turn.
const most_boredom = 0.7
const boredom_seconds = 0.2
const recovery_seconds = 0.8

// Builds the urges for one tick.
pub fn Attention.compete(edit self, gaze: Point, settings: Settings) {
  claim every id: Int { @can_see(id) == (old self).can_see(id) }
  claim every look: Look { @can_aim(look) == (old self).can_aim(look) }
  claim identical(@temptation, old @temptation)

  // A rival only gains while it pulls harder than the focus does. So the eye leaves sooner if what
  // it was looking at has gone.
  var hold = 0.0
  if @focus is some(id) { hold = @candidate(id).pull() }

  (strongest, runner_up) = @two_strongest_urges()
  rise = settings.seconds(1) / (F64(settings.urge_rise_ms) / 1000.0)
  tiring = settings.approach(boredom_seconds)
  recovering = settings.approach(recovery_seconds)

  for id, edit candidate in @candidates {
    is_focus = id == @focus
    if is_focus and candidate.is_looked_at(gaze, settings) {
      candidate.urge.empty()
      @focus_position = candidate.track.predict(0.0, settings)
    } else if @task.asks_for(:at(id)) {
      candidate.urge.build(rise)
    } else if not @task.forbids(id) or @temptation.tempts(id) {
      drive = if is_focus { candidate.priority } else { candidate.pull() - hold }
      rival = if candidate.urge.level == strongest { runner_up } else { strongest }
      candidate.urge.build_against(rival, rise, drive)
    }

    if is_focus {
      candidate.boredom += (most_boredom - candidate.boredom) * tiring
    } else {
      candidate.boredom -= candidate.boredom * recovering
    }
  }

  if edit @errand is some(errand) {
    if errand.wait > 0 { errand.wait -= 1 } else { errand.urge.build(rise) }
  }
}

fn Attention.two_strongest_urges(self) -> (F64, F64) {
  var first = @errand?.urge.level else 0.0, second = 0.0
  for _, candidate in @candidates {
    level = candidate.urge.level
    (first, second) = (max(first, level), max(second, min(first, level)))
  }

  (first, second)
}

// Returns what the strongest urge is for, if that's full.
pub fn Attention.winner(self) -> Look? {
  claim if result is some(look) { @can_aim(look) }
  claim if result is some(:at(id)) { may_compete(id, @task, @temptation) }

  var winner: Look? = none, strongest = 0.0
  if @errand is some(errand) {
    (winner, strongest) = (errand.goal.look(), errand.urge.level)
  }

  for id, candidate in @candidates {
    if candidate.urge.level > strongest { (winner, strongest) = (:at(id), candidate.urge.level) }
  }

  if strongest >= 1.0 { winner } else { none }
}

// Empties the urge for a visible target, and leaves the others to carry on.
pub fn Attention.give_up(edit self, id: Int) {
  proved require @can_see(id)

  edit candidate = @candidates.get(id) else panic("only a visible target is outbid")
  candidate.urge.empty()
}

pub fn Attention.is_outbid(self, goal: Goal) -> Bool {
  proved require @can_aim(goal.look())
  claim if result { @can_see(goal.target) }

  // What an instruction asks for has a priority of 1, so nothing outbids it.
  if @task.asks_for(goal.look()) { return false }

  priority = @candidate(goal.target).priority
  if @errand is some(errand) and errand.urge.is_full() and priority < 1.0 { return true }

  @candidates.any((id, rival) => {
    rival.urge.is_full() and (if @task.asks_for(:at(id)) { 1.0 } else { rival.priority }) > priority
  })
}
