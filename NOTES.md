# Notes

## Open questions about the spec
None.

## Rules that must always hold
1. Every sample has exactly one true movement label, and it says what really moved the eye.
2. The eye never responds to a change before its reaction delay has passed. That goes for a change of
   `lapse_rate` too, which counts from the next tick.
3. A planned jump can be canceled only before its commitment point. After that it starts on time, and
   lands on the spot that was fixed then.
4. Gaze stays within the eye's range, all the way through a jump too.
5. The tracker loses the eye only in a blink, and its noise never changes the true gaze.
6. The same settings, scenes and changes of `lapse_rate` give the same samples, so a bug in an
   experiment can be replayed.
7. A tick or a `lapse_rate` that's refused changes nothing.
8. No scene can make a tick end the caller's program, as long as there's memory to hold it. Nor can
   any number that a running observer is given as its `lapse_rate`.
9. Only light that the eye saw moves the pupil.
10. A jump's path has no effect on any label, or on true gaze outside jumps.
11. Every jump obeys the last instruction that arrived before its commitment point, or is labeled
    `lapse`. No jump that obeys is labeled so, and nor is any to a target that came into view at a
    `lapse_rate` of 0.
12. The eye acts only on targets and instructions that it saw.
13. A session with no instruction gives the same samples whatever `memory_ms`, `look_away_ms`,
    `unseen_scatter` and `lapse_rate` are. They're those that it gave before there were instructions,
    to the last bit, unless a target shakes, or a blink starts within 50 ms of a change in the
    position of one that doesn't count as moving.
14. Remembering doesn't make a long session grow without limit.
15. A session that never changes `lapse_rate` gives the samples that it gave before that could be
    changed, to the last bit, with the same exceptions as rule 13. Setting the rate that the observer
    already has isn't a change.
16. With no blinks, and no rate lowered to 0, targets that stand still, stand for over 50 ms between
    steps or move steadily one way give the samples that they always did, to the last bit.
17. At a `lapse_rate` of 0 no jump is a lapse. Once a 0 has arrived, no lapse is committed until a
    higher rate arrives.
18. At 1,000 ticks a second, a target that stands still for over 50 ms between steps is never pursued,
    whenever the eye blinks.

## Other rules that a user would notice
- A tick is a tracker's sample, and not a display's frame: one tick in, one sample out.
- There's one reaction delay. Jumps and the pupil add time of their own to it.
- Blinks and jumps never overlap. A blink waits for a planned jump to land or be canceled, and no jump
  is planned during a blink.
- The eye's range is a rectangle around straight ahead.
- A committed jump is made and labeled, even if the eye has reached its landing by itself.
- Uneven hops may shift pursuit's gain. README.md gives measurements, and there's no guaranteed limit.
- A bad setting for a new observer, or a lack of memory, aborts the caller outside `eye_TRY`, and
  README.md says so.
- An observer starts out looking straight ahead, as if at a blank display of `adapted_luminance`.
- Times in the settings are rounded up to whole ticks, and each is at least one tick.
- A target is known by its id. One that's seen to be missing for even a tick is a new target when it
  comes back. Only the urge and the plan that an instruction asks for carry on.
- A target that's out of range is treated as being at the nearest point in range.
- The eye doesn't jump to a target that's within 0.5° of gaze, plus as far as that moves in 50 ms. Nor
  does it if the jump would be aimed within 0.5° of where it starts. It just makes that the chosen target.
- A jump's gain and scatter are measured from where the eye will be at its start, if pursuit keeps
  its velocity. The scatter is left out if it would leave a jump of less than 0.05°.
- Pursuit carries on through a jump, and drift doesn't. So a drifting eye counts as being at rest.
- A jump's path follows what's seen in mid-flight, though its landing doesn't. If its target is seen to
  stop or go, the eye lands at rest, and any curve that the path has taken by then stays.
- A plan is canceled if its target goes, no longer needs a jump, or is outbid by a full urge for
  a target of higher priority. If its target only moves, it's re-aimed. A plan that an instruction
  asks for counts as having a priority of 1, and outlasts its target, unless that goes while `look_at`
  has it chosen.
- A jump to a chosen target that's at rest is `target_moved` if that has moved at all since the eye was
  last on it or aimed at it, and otherwise a `correction`.
- A target counts as moving from its third change of position, and as stopped after 50 ms without one.
  So motion on a display slower than 20 Hz is followed by jumps alone, as is any over 100° a second.
  Both limits are rough at low tick rates, since the 50 ms and each hop are timed in whole ticks.
- A blink starts that count of three again, unless the target already counts as moving. Being somewhere
  else when the eye opens is the first change.
- A target's first hop after standing still for over 50 ms is never a turn of a shake. A blink doesn't
  end a shake, and the 100 ms without a turn are counted from when the target is seen again.
- A target at 100° a second, or from about 98 to 102 on a 60 Hz display, may seem to stop and start.
- Pursuit starts when it would reach 0.5° a second. Drift carries on under it, and the label is pursuit.
  At the edge of the range, drift into the edge doesn't slow pursuit away from it.
- The eye sees during its jumps, but not during any part of a blink. In a blink the true gaze holds
  still, and targets are remembered.
- The samples on each side of a dropout, where the lid distorts the reading, are labeled as a blink.
- Landings, the tracker's noise and other normal draws are cut off at 10 standard deviations.
- The tracker has no calibration error, and no delay of its own.
- A seed's samples may change in their last digits with a new version of the toolchain.
- A scene that has both `look_at` and `look_away` is refused, as `two_instructions`.
- A change of instruction empties the urges that the new one doesn't allow, and leaves the others.
- Having no instruction allows any jump to a target in view, and none to an unseen place.
- A target is remembered for `memory_ms` after the last scene in which it was seen, and that time runs
  on in a blink. Neither a remembered place nor an opposite one allows for the target's motion.
- The eye doesn't go back for a `look_at` target that goes after a jump to it was committed, either.
- A named target that comes into view from a jump's commitment point on counts as coming anew, so the
  eye may then correct that jump.
- A tempting target has to stay in view until the jump to it is committed, even if `look_away` names it.
- Choosing a tempting target that needs no jump is a lapse too, though no sample is labeled so.
- A forbidden target that's already in view when an instruction arrives doesn't tempt. It has to come
  into view on the instruction's first tick or later.
- After a lapse, the eye doesn't go back for a `look_at` target that went while it was chosen, until
  the instruction changes or that target comes into view again.
- After a lapse, the urge to look away waits for `look_away_ms` again. It always starts that long after
  the urge for `look_at` would have.
- The rate at which a target came onto the display is the only use that's made of a scene that a blink
  hid. If it comes on more than once in that blink, the first time counts.
- If a rate of 0 arrives on the same tick as an instruction that allows a planned lapse's jump, that's
  no longer a lapse, and goes ahead.
