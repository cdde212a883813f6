// Where the observer last saw each target that has gone.

import ./geometry { Point }
import ./settings { Settings }

type Sighting { place: Point, tick: Size }
  claim @place.is_within(90.0)

fn Sighting.is_remembered(self, now: Size, settings: Settings) -> Bool {
  now - @tick <= settings.ticks(settings.memory_ms)
}

pub type Memory { sightings: Map<Int, Sighting> = Map() }

pub fn Memory.new() -> Memory { Memory {} }

pub fn Memory.keep(edit self, id: Int, place: Point, seen_at: Size) {
  proved require place.is_within(90.0)

  @sightings[id] = Sighting { place, tick: seen_at }
}

pub fn Memory.place(self, id: Int, now: Size, settings: Settings) -> Point? {
  claim if result is some(place) { place.is_within(90.0) }

  sighting = try @sightings.get(id)
  if sighting.is_remembered(now, settings) { sighting.place } else { none }
}

// Call this once a tick. It makes room only once in each `memory_ms`, since that visits every
// sighting. So none is stored for more than twice that time.
pub fn Memory.tidy(edit self, now: Size, settings: Settings) {
  if now % settings.ticks(settings.memory_ms) == 0 {
    @sightings.retain((_, sighting) => sighting.is_remembered(now, settings))
  }
}
