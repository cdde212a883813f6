// A simulated observer for testing eye-tracking software. Make an Observer, and call `tick` once
// for each sample.

import ./model/body { Body }
import ./model/sample { Sample }
import ./model/settings { Settings }

pub type Observer { body: Body }

// Makes an observer who is looking straight ahead.
export fn Observer.new(settings: Settings) -> Observer { Observer { body: Body(settings) } }

// Returns the next sample.
export fn Observer.tick(edit self) -> Sample uses nothing {
  // **Range.**
  claim @body.settings.range.has(result.gaze)

  @body.step()
}
