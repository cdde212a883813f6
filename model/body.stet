// The eye, and the parts of the brain that move it.

import random { Rng }
import ./aiming
import ./attention { Attention }
import ./drift { Drift }
import ./geometry { Point, zero }
import ./jump { Flight, Jump, Plan }
import ./lids { Blink, Lids }
import ./noise { Source }
import ./pupil { Pupil }
import ./pursuit { Pursuit }
import ./rules
import ./sample { Cancellation, Planning, Reason, Sample }
import ./scene { Showing }
import ./settings { Settings, later }
import ./speeds { glide_is_short }
import ./task { Look }

// The observer does one of these at a time.
pub type Activity = free | planning(Plan) | committed(Jump) | jumping(Flight) | blinking(Blink)

// Returns how far the lids are closed at a tick of this activity, from 0 to 1.
pub fn Activity.closure(self, now: Size) -> F64 {
  if self is :blinking(blink) { blink.closure(now) } else { 0.0 }
}

// Where one tick takes the eye, and why. The two are always chosen together.
data Move { to: Point, reason: Reason, target: Int? }

pub type Body {
  pub readonly settings: Settings,
  // The number of the next tick.
  pub readonly now: Size = 0,
  pub readonly gaze: Point = zero,
  pub readonly activity: Activity = :free,
  pub readonly attention: Attention,
  landing_rng: Rng,
  pub readonly pursuit: Pursuit = Pursuit(),
  pub readonly drift: Drift,
  pub readonly lids: Lids,
  pupil: Pupil,
}
  // Gaze stays within the eye's range.
  claim @settings.range.has(@gaze)

  // Pursuit is never faster than its gain allows.
  claim @pursuit.is_within_gain(@settings)

  // A plan obeys the instruction that it was aimed under, or is labeled as a lapse.
  claim if @activity is :planning(plan) { rules.obeys_or_lapses(plan.goal, plan.instruction) }

  // No stage of a jump is overdue, and it will land within the range.
  claim match @activity {
    :planning(plan) => @now <= plan.commits_at
      and @settings.range.has(plan.from)
      and @settings.range.has(plan.goal.aim)
    :committed(jump) => @now <= jump.starts_at and @settings.range.has(jump.landing)
    :jumping(flight) => @settings.range.has(flight.jump.landing) and flight.is_under_way(@now)
    :free | :blinking(_) => true
  }

pub fn Body.new(settings: Settings) -> Body {
  Body {
    settings,
    attention: Attention(settings),
    landing_rng: Source.landing.stream(settings.seed),
    drift: Drift(settings),
    lids: Lids(settings),
    pupil: Pupil(settings),
  }
}

// Lives through one tick. `seen` is the scene from one reaction delay ago. The sample has no
// reading yet, since the body knows nothing of the tracker.
pub fn Body.step(edit self, seen: Showing) -> Sample {
  proved require seen.scene.is_valid()
  claim never panics except [later]
  claim identical(@settings, old @settings)
  claim identical(result.gaze, @gaze)
  claim result.tick == old @now and @now == old @now + 1
  claim rules.is_truly_labeled(result, old self, self) and rules.has_target_of_reason(result)
  claim rules.has_speed_of_label(result.movement, old @gaze, result.gaze, @settings)
  claim rules.keeps_commitment(result, old self, self) and rules.lands_as_committed(result, self)
  claim rules.takes_instruction(seen.scene, old self, self) and rules.follows_instruction(self)
  claim rules.is_tempted_only_by_chance(seen, old self, self)
  claim @attention.temptation.lapse_rate == seen.lapse_rate and rules.plans_no_lapse_at_zero(self)
  claim result.tracker is none

  luminance = @perceive(seen)
  planning = @decide()
  move = @move()
  @gaze = @settings.range.nearest(move.to)
  pupil_mm = @pupil.step(luminance, @settings)

  sample = Sample {
    tick: @now,
    seconds: @settings.seconds(@now),
    tracker: none,
    gaze: @gaze,
    pupil_mm,
    movement: move.reason.movement,
    reason: move.reason,
    target: move.target,
    planning,
  }

  @now = later(@now, 1)
  sample
}

// Returns what `step` would leave and return. It's for claims, which can't edit a value.
pub fn Body.after(self, seen: Showing) -> (Body, Sample) {
  proved require seen.scene.is_valid()

  var body = copy self
  sample = body.step(seen)
  (body, sample)
}

// Takes in a scene and returns its luminance, unless a blink hid it.
fn Body.perceive(edit self, showing: Showing) -> F64? {
  proved require showing.scene.is_valid()
  claim never panics except [later]
  claim rules.takes_instruction(showing.scene, old self, self)
  claim rules.is_tempted_only_by_chance(showing, old self, self)
  claim @attention.temptation.lapse_rate == showing.lapse_rate

  is_hidden = @lids.hid_scene(@activity is :blinking(_))
  @attention.take_in(showing, is_hidden, @settings)
  if is_hidden { none } else { showing.scene.luminance }
}

// Sets the activity for this tick.
fn Body.decide(edit self) -> Planning {
  claim never panics except [later]
  claim @attention.task.instruction == old @attention.task.instruction
  claim rules.follows_instruction(self) and rules.gives_no_chance(old self, self)
  claim @attention.temptation.lapse_rate == old @attention.temptation.lapse_rate
    and rules.plans_no_lapse_at_zero(self)

  match @activity {
    :free => if @lids.blink(@now, @settings) is some(blink) {
      @activity = :blinking(blink)
    } else {
      @choose()
    }
    :planning(plan) => if @now >= plan.commits_at {
      @activity = :committed(plan.commit(edit @landing_rng, @settings))
    } else if @reconsider(plan) is some(cancellation) {
      @activity = :free
      return :canceled(cancellation)
    }
    :committed(jump) => if @now >= jump.starts_at {
      @attention.start_jump(jump.goal)
      @activity = :jumping(jump.launch(@gaze, @pursuit.velocity, @settings))
    }
    :jumping(flight) => if @now > flight.lands_at { @activity = :free }
    :blinking(blink) => if @now > blink.ends_at { @activity = :free }
  }

  // The scene that arrives at the commitment point is too late for this jump, and may call for
  // another. So attention settles on the goal a tick earlier, before it sees that scene.
  if @activity is :planning(plan) and plan.commits_at == @now + 1 {
    @attention.settle_on(plan.goal)
  }

  match @activity {
    :planning(_) => :cancelable
    :committed(_) => :committed
    :free | :jumping(_) | :blinking(_) => :no_plan
  }
}

// Acts on an urge, if one is full.
fn Body.choose(edit self) {
  claim rules.gives_no_chance(old self, self)

  @attention.compete(@gaze, @settings)
  look = @attention.winner() else return
  plan = @plan(look, later(@now, @settings.ticks(@settings.cancelable_ms)))

  // A forbidden target has no urge unless it's tempting, so only a tempting one can have won.
  prove if plan.goal.reason == :lapse { @attention.temptation.tempts(plan.goal.target) }
  if aiming.is_needed(plan, @attention, @gaze, @settings) {
    @activity = :planning(plan)
  } else {
    @attention.attend_in_place(plan.goal, @settings)
  }
}

// Re-aims a plan that hasn't reached its commitment point, or says why it has to be canceled.
fn Body.reconsider(edit self, plan: Plan) -> Cancellation? {
  proved require @now < plan.commits_at
  proved require rules.obeys_or_lapses(plan.goal, plan.instruction)
  proved require identical(@activity, :planning(plan))
  claim rules.gives_no_chance(old self, self)

  look = plan.goal.look()
  if aiming.is_countermanded(plan, @attention) { return :countermanded }
  if not @attention.can_aim(look) { return :target_gone }

  reaimed = @plan(look, plan.commits_at)
  if not aiming.is_needed(reaimed, @attention, @gaze, @settings) {
    @attention.attend_in_place(reaimed.goal, @settings)
    return :not_needed
  }

  @attention.compete(@gaze, @settings)
  if @attention.is_outbid(plan.goal) {
    @attention.give_up(plan.goal.target)
    return :outbid
  }

  @activity = :planning(reaimed)
  none
}

fn Body.plan(self, look: Look, commits_at: Size) -> Plan {
  proved require commits_at > @now and @attention.can_aim(look)

  ticks_to_start = commits_at - @now + @settings.ticks(@settings.committed_ms)
  seconds_to_start = @settings.seconds(ticks_to_start)
  from = @settings.range.nearest(@gaze.plus(@pursuit.velocity.times(seconds_to_start)))
  goal = aiming.goal_for(look, @attention, from, seconds_to_start, @settings)
  Plan { goal, from, commits_at, instruction: @attention.task.instruction }
}

// Chooses this tick's one movement.
fn Body.move(edit self) -> Move {
  claim never panics
  claim result.to.is_within(1e40)  // This is only to rule out NaN.
  claim rules.has_speed_of_label(result.reason.movement, @gaze, result.to, @settings)
  claim if result.reason is :fixating | :following { result.target is not none }
  claim rules.gives_no_chance(old self, self)

  match @activity {
    :jumping(flight) => @fly(flight)
    :blinking(_) => @hold_still()
    :free | :planning(_) | :committed(_) => @glide()
  }
}

// Takes a jump on by one tick. Pursuit builds up meanwhile, so the eye lands already moving with
// its new target.
fn Body.fly(edit self, take flight: Flight) -> Move {
  proved require identical(@activity, :jumping(flight))

  // Pursuit goes by the straight line, so that a curve that brushes the edge of the range doesn't
  // stop it.
  target_velocity = @attention.focus_velocity()
  on_line = flight.straight_position_before(@now, @settings)
  @pursuit.step_in_jump(target_velocity, on_line, @settings)

  ticks = flight.lands_at + 1 - @now
  flight.steer(@pursuit.forecast(ticks, target_velocity, flight.jump.landing, @settings), @now)
  @activity = :jumping(flight)

  goal = flight.jump.goal
  Move { to: flight.position(@now, @settings), reason: goal.reason, target: goal.target }
}

// Keeps the eye where it is in a blink. Pursuit keeps up its velocity, for when the lids open.
fn Body.hold_still(edit self) -> Move {
  _ = @pursuit.step(@attention.focus_velocity(), @gaze, @settings)
  Move { to: @gaze, reason: :blink_due, target: none }
}

// Drifts or pursues. Drift carries on under pursuit, which makes that a little uneven.
fn Body.glide(edit self) -> Move {
  is_driven = @pursuit.step(@attention.focus_velocity(), @gaze, @settings)
  drifted = @gaze.plus(@drift.step(@settings))
  proof glide_is_short(@gaze, @drift.velocity, @pursuit, @settings)

  target = @attention.focus
  if not @pursuit.is_active() {
    return Move { to: drifted, reason: if target is none { :idle } else { :fixating }, target }
  }

  // The edge stops drift first. Otherwise drift into it could cancel pursuit away from it, and an
  // eye that stood still would be labeled as pursuing.
  to = @settings.range.nearest(drifted).plus(@pursuit.velocity.times(@settings.seconds(1)))
  Move { to, reason: if is_driven { :following } else { :coasting }, target }
}
