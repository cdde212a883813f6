// A simulated observer for testing eye-tracking software. Make an Observer, and call `tick` once
// for each sample.

// A panic would end the laboratory's program, so every index and sum has to be proved. The claims
// below rule out the calls of `panic` too.
must only panic explicitly

import ./model/body { Body }
import ./model/delay { Delay }
import ./model/rules
import ./model/sample { Sample }
import ./model/scene { BadScene, Scene, Showing }
import ./model/settings { Settings, Share, later }
import ./model/tracker { Tracker }

// The body is only ever given scenes that have come out of `unseen`, so no part of it can respond
// early. It's never told the tracker's noise, so that can't change the truth.
pub type Observer {
  pub readonly unseen: Delay<Showing>,
  pub readonly body: Body,
  pub readonly tracker: Tracker,
  // The rate that the next scene will be shown at.
  pub readonly lapse_rate: Share,
}
  claim @unseen.items().size == @body.settings.ticks(@body.settings.reaction_delay_ms)
  claim every showing in @unseen.items() { showing.scene.is_valid() }

// Makes an observer who is looking straight ahead at a blank display.
export fn Observer.new(settings: Settings) -> Observer uses nothing {
  claim never panics
  claim identical(result.body.settings, Settings {
    ..settings,
    gaze_noise: 0.0,
    pupil_noise: 0.0,
    lapse_rate: 0.0,
  })

  claim identical(result.lapse_rate, settings.lapse_rate)
  claim result.body.now == 0 and result.body.attention.task.instruction is none
  claim every showing in result.unseen.items() {
    showing.scene.targets.is_empty()
      and showing.lapse_rate == 0.0
      and showing.scene.luminance == settings.adapted_luminance
      and showing.scene.instruction() is none
  }

  blank = Scene { targets: [], luminance: settings.adapted_luminance }
  Observer {
    unseen: Delay(settings.ticks(settings.reaction_delay_ms), Showing {
      scene: blank,
      lapse_rate: 0.0,
    }),
    body: Body(settings.for_body()),
    tracker: Tracker(settings),
    lapse_rate: settings.lapse_rate,
  }
}

// Why a lapse rate was refused.
pub type BadRate = not_from_0_to_1

// Sets the chance that a forbidden target tempts the observer, for those that come into view on the
// display from the next tick on. It takes no tick. A rate of 0 also ends every temptation when it
// reaches the eye, a reaction delay after that tick.
export fn Observer.set_lapse_rate(edit self, rate: F64) fails BadRate uses nothing {
  claim never panics

  // Only a bad rate is refused, and then nothing changes. Otherwise only the rate does.
  claim succeeds == (0.0 <= rate <= 1.0)
  claim identical(@lapse_rate, if succeeds { rate } else { old @lapse_rate })
  claim identical(self, Observer { ..old self, lapse_rate: @lapse_rate })

  @lapse_rate = Share.of(rate) else fail :not_from_0_to_1
}

// Takes what's on the display now, and returns the sample for the same moment. The scene is copied.
export fn Observer.tick(edit self, scene: Scene) -> Sample fails BadScene uses nothing {
  // A tick always comes back, until the count of ticks runs out.
  claim never panics except [later]
  claim terminates

  // Only a bad scene is refused, and then nothing changes.
  claim succeeds == scene.is_valid()
  claim if fails { identical(self, old self) }

  claim identical(@body.settings, old @body.settings) and identical(@lapse_rate, old @lapse_rate)

  // Each tick gives the next sample, with one true label.
  claim if succeeds {
    result.tick == old @body.now and @body.now == result.tick + 1
  }

  claim if succeeds { identical(result.gaze, @body.gaze) }
  claim if succeeds { rules.is_truly_labeled(result, old @body, @body) }
  claim if succeeds { rules.has_target_of_reason(result) }
  claim if succeeds {
    rules.has_speed_of_label(result.movement, old @body.gaze, result.gaze, @body.settings)
  }

  // A planned jump can be canceled only before its commitment point.
  claim if succeeds { rules.keeps_commitment(result, old @body, @body) }
  claim if succeeds { rules.lands_as_committed(result, @body) }

  // Every jump obeys the last instruction that arrived before its commitment point, or is a lapse.
  claim if succeeds {
    rules.takes_instruction((old @unseen).items()[0].scene, old @body, @body)
  }

  claim if succeeds { rules.follows_instruction(@body) }

  // Only a target that came into view at a rate above 0 draws a lapse.
  claim if succeeds {
    rules.is_tempted_only_by_chance((old @unseen).items()[0], old @body, @body)
  }

  // A rate arrives with its scene, even in a blink, and no lapse is planned once a 0 has.
  claim if succeeds {
    @body.attention.temptation.lapse_rate == (old @unseen).items()[0].lapse_rate
      and rules.plans_no_lapse_at_zero(@body)
  }

  // The tracker loses the eye only in a blink.
  claim if succeeds and result.tracker is none { result.movement == :blink }

  // Gaze stays within the eye's range.
  claim if succeeds { @body.settings.range.has(result.gaze) }

  // The sample comes from the oldest waiting scene, and this one only joins the back of the line.
  claim if succeeds {
    identical((@body, result.truth()), (old @body).after((old @unseen).items()[0]))
  }

  claim if succeeds {
    identical(
      @unseen.items(),
      (old @unseen).items()[1..] + [Showing { scene, lapse_rate: @lapse_rate }],
    )
  }

  scene.check()
  now = @body.now
  truth = @body.step(@unseen.pass(Showing { scene, lapse_rate: @lapse_rate }))
  reading = @tracker.measure(truth.gaze, truth.pupil_mm, @body.activity.closure(now))
  Sample { ..truth, tracker: reading }
}
