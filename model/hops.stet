// Works out a target's velocity from its changes of position.
//
// A display redraws more slowly than a tracker samples, so a moving target stands still for several
// ticks and then hops. It takes three hops to tell motion from steps. The first follows a rest, so
// there's no telling how long it took. The second gives a speed, and the third has to bear that
// out.

import ./geometry { Point, zero }

// Frames don't line up with ticks, so one hop of a steady motion can seem twice as fast as the
// next. If one is more than this many times as fast, it may have been a step.
const most_uneven = 2.5

// How much of a steady motion's past is averaged with its latest hop.
const memory_seconds = 0.02

// The velocity of one hop, or the average of several, and the time that it covers.
data Pace { velocity: Point, seconds: F64 }

// How many hops a target has made since it was last at rest.
pub type Hops =
  | at_rest
  // This holds how many seconds it had stood for.
  | one(F64)
  // This holds what the next hop will be compared with.
  | several(Pace)

// Counts a hop that came this long after the last, and returns the velocity to believe.
pub fn Hops.add(edit self, offset: Point, seconds: F64) -> Point {
  hop = Pace { velocity: offset.times(1.0 / seconds), seconds }
  (velocity, next) = match self {
    :at_rest => (zero, Hops.one(seconds))
    :one(_) if hop.speed() > 0.0 => (zero, Hops.several(hop))
    // A hop so small that its speed rounds to 0 agrees with the rest before it.
    :one(rested) => average(Pace { velocity: zero, seconds: rested }, hop)
    :several(recent) => compare(recent, hop)
  }

  self = next
  velocity
}

fn Pace.speed(self) -> F64 { @velocity.length() }

// Believes the slower of two paces that are far apart, and otherwise their average.
fn compare(recent: Pace, hop: Pace) -> (Point, Hops) {
  if recent.speed() > most_uneven * hop.speed() { return (hop.velocity, :several(hop)) }
  if hop.speed() > most_uneven * recent.speed() { return (recent.velocity, :several(hop)) }

  average(recent, hop)
}

fn average(recent: Pace, hop: Pace) -> (Point, Hops) {
  seconds = recent.seconds + hop.seconds
  velocity = recent.velocity.toward(hop.velocity, hop.seconds / seconds)
  (velocity, :several(Pace { velocity, seconds: min(seconds, memory_seconds) }))
}
