# Notes

## Open questions about the spec
None.

## Rules that must always hold
1. Every sample has exactly one true movement label, and it says what really moved the eye.
2. The eye never responds to a change before its reaction delay has passed. That goes for a change of
   `lapse_rate` too, which counts from the next tick.
3. A planned jump can be canceled only before its commitment point. After that it starts on time, and
   lands on the spot that was fixed then.
4. Gaze stays within the eye's range, all the way through a jump too.
5. The tracker loses the eye only in a blink, and its noise never changes the true gaze.
6. The same settings, scenes and changes of `lapse_rate` give the same samples, so a bug in an
   experiment can be replayed.
7. A tick or a `lapse_rate` that's refused changes nothing. Nor does setting the rate that the observer
   already has.
8. No scene can make a tick end the caller's program, as long as there's memory to hold it. Nor can
   any number that a running observer is given as its `lapse_rate`.
9. The eye acts only on targets and instructions that it saw, and only light that it saw moves the
   pupil. A scene that a blink hid only settles the rate at which its new targets came onto the display.
10. A jump's path has no effect on any label, or on true gaze outside jumps.
11. Every jump obeys the last instruction that arrived before its commitment point, or is labeled
    `lapse`, and never both. Once a `lapse_rate` of 0 has arrived, no lapse is committed until a higher
    rate arrives, and none is ever made to a target that came into view at 0.
12. A session with no instruction gives the same samples whatever `memory_ms`, `look_away_ms`,
    `unseen_scatter` and `lapse_rate` are.
13. Remembering doesn't make a long session grow without limit.
14. At 1,000 ticks a second, a target that stands still for over 50 ms between steps is never pursued,
    whenever the eye blinks.

## Other rules that a user would notice
### The observer and its tracker
- An observer starts out looking straight ahead, as if at a blank display of `adapted_luminance`.
- Times in the settings are rounded up to whole ticks, and each is at least one tick.
- The eye's range is a rectangle around straight ahead. A target that's outside it is treated as being
  at the nearest point in range.
- Landings, the tracker's noise and other normal draws are cut off at 10 standard deviations.
- The tracker has no calibration error, and no delay of its own.
- A seed's samples may change in their last digits with a new version of the toolchain.

### Seeing
- A target is known by its id. One that's seen to be missing for even a tick is a new target when it
  comes back. Only the urge and the plan that an instruction asks for carry on.
- The eye sees during its jumps, but not during any part of a blink. The samples on each side of a
  dropout, where the lid distorts the reading, are part of the blink.
- A blink waits for a planned jump to land or be canceled, and no jump is planned during a blink.
- A target counts as moving from its third change of position, and as stopped after 50 ms without one.
  So motion on a display slower than 20 Hz is followed by jumps alone, as is any over 100° a second.
  Both limits are rough at low tick rates, since the 50 ms and each hop are timed in whole ticks.
- A blink starts that count of three again, unless the target already counts as moving. Being somewhere
  else when the eye opens is the first change.
- A target's first hop after standing still for over 50 ms is never a turn of a shake. A blink doesn't
  end a shake, and the 100 ms without a turn are counted from when the target is seen again.

### Jumps and pursuit
- The eye doesn't jump to a target that's within 0.5° of gaze, plus as far as that moves in 50 ms. Nor
  does it if the jump would be aimed within 0.5° of where it starts. It just makes that the chosen target.
  But a committed jump is made and labeled, even if the eye has reached its landing by itself.
- A plan is canceled if its target goes, no longer needs a jump, or is outbid by a full urge for
  a target of higher priority. If its target only moves, it's re-aimed. A plan that an instruction
  asks for counts as having a priority of 1, and outlasts its target, unless that goes while `look_at`
  has it chosen.
- A jump to a chosen target that's at rest is `target_moved` if that has moved at all since the eye was
  last on it or aimed at it, and otherwise a `correction`.
- A jump's gain and scatter are measured from where the eye will be at its start, if pursuit keeps
  its velocity. The scatter is left out if it would leave a jump of less than 0.05°.
- A jump's path follows what's seen in mid-flight, though its landing doesn't. If its target is seen to
  stop or go, the eye lands at rest, and any curve that the path has taken by then stays.
- Drift doesn't carry on through a jump, as pursuit does. So a drifting eye counts as being at rest.
- Pursuit starts when it would reach 0.5° a second. Drift carries on under it, and the label is pursuit.
  At the edge of the range, drift into the edge doesn't slow pursuit away from it.

### Instructions and lapses
- Having no instruction allows any jump to a target in view, and none to an unseen place. A change of
  instruction empties the urges that the new one doesn't allow, and leaves the others.
- A target is remembered for `memory_ms` after the last scene in which it was seen, and that time runs
  on in a blink. Neither a remembered place nor an opposite one allows for the target's motion.
- A named target that comes into view from a jump's commitment point on counts as coming anew, so the
  eye may then correct that jump.
- The eye doesn't go back for a `look_at` target that goes after a jump to it was committed. Even after
  a lapse, it doesn't go back for one that went while it was chosen, until the instruction changes or
  that target comes into view again.
- To tempt, a target has to come into view on the instruction's first tick or later. It then has to stay
  in view until the jump to it is committed, even if `look_away` names it.
- Choosing a tempting target that needs no jump is a lapse too, though no sample is labeled so.
- After a lapse, the urge to look away waits for `look_away_ms` again. It always starts that long after
  the urge for `look_at` would have.
- If a rate of 0 arrives on the same tick as an instruction that allows a planned lapse's jump, that's
  no longer a lapse, and goes ahead.
