// When the observer blinks, and which scenes that hides.

import random { Rng }
import ./delay { Delay }
import ./noise { Source }
import ./settings { Settings, later }

// The first and last ticks of a blink.
pub data Blink { starts_at: Size, ends_at: Size }

// Returns 1 while the pupil is hidden, and less as the lids close and open, which each take a sixth
// of the blink.
pub fn Blink.closure(self, now: Size) -> F64 {
  ramp = (@ends_at - @starts_at + 1) / 6
  from_end = min(now - @starts_at, @ends_at - now)
  if from_end >= ramp { 1.0 } else { F64(from_end + 1) / F64(ramp + 1) }
}

pub type Lids {
  rng: Rng,
  // The time of the next blink in seconds, or none for an observer who never blinks.
  next_blink: F64?,
  // Whether the lids were shut when each scene that's still on its way was shown.
  were_shut: Delay<Bool>,
}

pub fn Lids.new(settings: Settings) -> Lids {
  var rng = Source.blinks.stream(settings.seed)
  next_blink = draw_next_blink(edit rng, 0, settings)

  // `hid_scene` hears about each tick one tick late, which makes up the rest of the delay.
  Lids { rng, next_blink, were_shut: Delay(settings.ticks(settings.reaction_delay_ms) - 1, false) }
}

// Call this once a tick. It returns whether a blink hid the scene from one reaction delay ago.
pub fn Lids.hid_scene(edit self, were_shut_last_tick: Bool) -> Bool {
  claim result == (old self).hides_next_scene(were_shut_last_tick)

  @were_shut.pass(were_shut_last_tick)
}

// Returns what `hid_scene` is about to.
pub spec fn Lids.hides_next_scene(self, were_shut_last_tick: Bool) -> Bool {
  @were_shut.items().first() else were_shut_last_tick
}

// Starts a blink if one is due, or overdue.
pub fn Lids.blink(edit self, now: Size, settings: Settings) -> Blink? {
  if settings.seconds(now) < try @next_blink { return none }

  usual = settings.ticks(settings.blink_ms)
  spread = usual * 3 / 10
  ends_at = later(now, @rng.between(usual - spread, usual + spread) - 1)
  @next_blink = draw_next_blink(edit @rng, ends_at + 1, settings)
  Blink { starts_at: now, ends_at }
}

// The wait is the sum of two exponential ones, so a blink seldom comes straight after another.
fn draw_next_blink(edit rng: Rng, opened_at: Int, settings: Settings) -> F64? {
  if settings.blinks_per_minute == 0.0 { return none }

  wait = -((1.0 - rng.float()) * (1.0 - rng.float())).ln() / 2.0
  settings.seconds(opened_at) + wait * 60.0 / settings.blinks_per_minute
}
