// A simulated observer for testing eye-tracking software. Make an Observer, and call `tick` once
// for each sample.

import ./model/body { Body }
import ./model/delay { Delay }
import ./model/sample { Sample }
import ./model/scene { BadScene, Scene }
import ./model/settings { Settings }

// The body is only ever given scenes that have come out of `unseen`, so no part of it can respond
// early.
pub type Observer { pub readonly unseen: Delay<Scene>, pub readonly body: Body }
  claim @unseen.items().size == @body.settings.ticks(@body.settings.reaction_delay_ms)

// Makes an observer who is looking straight ahead at a blank display.
export fn Observer.new(settings: Settings) -> Observer {
  blank = Scene { targets: [], luminance: settings.adapted_luminance }
  Observer {
    unseen: Delay(settings.ticks(settings.reaction_delay_ms), blank),
    body: Body(settings),
  }
}

// Takes what's on the display now, and returns the sample for the same moment. The scene is copied.
export fn Observer.tick(edit self, scene: Scene) -> Sample fails BadScene uses nothing {
  // A tick that's refused changes nothing.
  claim if fails { identical(self, old self) }

  // Gaze stays within the eye's range.
  claim if succeeds { @body.settings.range.has(result.gaze) }

  // The sample comes from the oldest waiting scene, and this one only joins the back of the line.
  claim if succeeds {
    identical((@body, result), (old @body).after((old @unseen).items()[0]))
  }

  claim if succeeds {
    identical(@unseen.items(), (old @unseen).items()[1..] + [scene])
  }

  scene.check()
  @body.step(@unseen.pass(scene))
}
