// Where the observer last saw each target that has gone.

import ./geometry { Point, widest_range }
import ./settings { Settings }

// This many is enough to keep the forgotten sightings to fewer than those that are remembered.
const tidied_at_once = 4

type Sighting { place: Point, tick: Size }
  claim @place.is_within(widest_range)

fn Sighting.is_remembered(self, now: Size, settings: Settings) -> Bool {
  now - @tick <= settings.ticks(settings.memory_ms)
}

pub type Memory {
  sightings: Map<Int, Sighting> = Map(),
  // The position of the next sighting that `tidy` will look at.
  next: Size = 0,
}

pub fn Memory.new() -> Memory { Memory {} }

pub fn Memory.keep(edit self, id: Int, place: Point, seen_at: Size) {
  proved require place.is_within(widest_range)

  @sightings[id] = Sighting { place, tick: seen_at }
}

pub fn Memory.place(self, id: Int, now: Size, settings: Settings) -> Point? {
  claim if result is some(place) { place.is_within(widest_range) }

  sighting = try @sightings.get(id)
  if sighting.is_remembered(now, settings) { sighting.place } else { none }
}

// Looks at a few sightings in turn, and drops any that are forgotten. Call this for each one that's
// kept. To look at them all on one tick would stall a caller whose display uses up many ids.
pub fn Memory.tidy(edit self, now: Size, settings: Settings) {
  for _ in 0..tidied_at_once {
    if @next >= @sightings.size {
      @next = 0
    } else if @sightings.value_at(@next).is_remembered(now, settings) {
      @next += 1
    } else {
      id = @sightings.key_at(@next)
      @sightings.swap_remove(id)
    }
  }
}
