# Notes

## Open questions about the spec
- **Is a tick a display frame or a tracker sample?** It's taken to be a sample: one tick in, one
  sample out. A program with a slower display reports the same scene until its next frame.
- **Is there one reaction delay, or one for each kind of response?** There's one, and nothing responds
  sooner. Jumps and the pupil add time of their own to it.
- **What is the label of a blink during a jump?** The two never overlap. A blink waits for a planned
  jump to land or be canceled, and no jump is planned during a blink.
- **What shape is the eye's range?** A rectangle around straight ahead.

## Rules that must always hold
1. Every sample has exactly one true movement label, and it says what really moved the eye.
2. The eye never responds to a change before its reaction delay has passed.
3. A planned jump can be canceled only before its commitment point. After that it starts on time, and
   lands where it was aimed.
4. Gaze stays within the eye's range.
5. The tracker loses the eye only in a blink, and its noise never changes the true gaze.
6. The same settings and scenes give the same samples, so a bug in an experiment can be replayed.
7. A tick that's refused changes nothing.
