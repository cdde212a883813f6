# Reviews

## 2027-01-09, of 4160164
One bug was found. Everything was run from C against a release build, with the typical settings and a
priority of 1 unless they're named.

### Bug: a target that shakes in place sends the eye far away from it
**Input.** Seed 1, 10,000 ticks, and one target at `(0.1 * (frame % 3 - 1), 0)`, where `frame` is
`tick * fps / 1000` in whole numbers. So it goes -0.1°, 0°, 0.1° and round again.

**Right answer.** The eye stays on it. The target is never more than 0.1° from straight ahead, where
the eye starts, and nothing else is shown. If it stands still, gaze strays by at most 0.51°. README.md
says that the eye follows the chosen target and jumps to catch up. It warns that uneven hops shift
pursuit's gain, and not that the eye may leave its target.

**What it did.** The eye glides and jumps away to empty places, with the reasons `following` and
`catch_up`. It's the same with `look_at` naming the target.

| fps | Furthest gaze | Samples over 1° away | Jumps | Furthest gaze, for each of seeds 0 to 99 |
|-|-|-|-|-|
| 60 | 1.64°, at tick 9719 | 41% | 2 | 0.9° to 2.0° |
| 240 | 3.20°, at tick 6092 | 67% | 16 | 2.9° to 7.4° |
| 1,000 | 20.31°, at tick 2980 | 83% | 30 | 10.0° to 35.2° |

It doesn't take a pattern. A target whose position has normal noise of 0.02° on each axis, new on every
tick, as it might from a sensor, left gaze over 1° away in 49% of samples, and up to 7° (20 seeds). At
60 fps that noise did no harm. A laboratory would see broken fixations that no volunteer would make.

### For the owner to decide
Each of these looks deliberate, but could mislead a laboratory.
1. **Should a target that goes and comes back within one blink take the new `lapse_rate`?** It keeps
   the old one, though README.md says that a target has "the rate at which it came onto the display,
   even if the eye was shut then", and see rule 11 in NOTES.md. With seed 1 and no drift, the first
   blink is ticks 1775 to 1943. `look_at` names a cross at (0, 0), and a dot is at (10, 0) on ticks 1760
   to 1799, and from 1900 with the same id. If the rate goes from 1 to 0 at tick 1850, there's a `lapse`
   at tick 2040. If it goes from 0 to 1, there's none. With no blinks, both answers are the other way round.
2. **Should a rate of 1 bring about a mistake in a memory trial?** README.md's own, with its 50 ms
   flash, had a lapse in 0 of 1,000 seeds. A flash of 100 ms had 232, and one of 200 ms had 967. A
   look-away trial with a 50 ms dot had 2. Only NOTES.md says that a tempting target has to stay in view,
   and README.md says just that the right jump wins "now and then".
3. **Should a weak target be able to draw a lapse?** At a rate of 1, while `look_at` holds the eye on a
   cross, a dot with a priority of 0.3 drew one in 0 of 500 seeds, and one of 0.35 in 484.
4. **Should a dot that comes just before its instruction tempt?** In the look-away trial at a rate of 1,
   499 of 500 seeds had a lapse. With `look_away` given one tick after the dot, none did.

Items 3 and 4 were run with no blinks and no drift.

### Tried, with nothing found
- README.md's four snippets, and hosts/c/experiment.c with odd seeds and a full disk.
- 3,000 random sessions at 10 to 2,000 Hz, with random delays, blinks, instructions and positions up to
  1e308. Other ids, leaving out targets of priority 0, and a refused scene and rate before each tick
  changed no sample. Afterward, the eye always came to a still target, or looked away when told to.
- Ramps of 2° to 60° a second, at 30 to 144 fps and 60 to 2,000 Hz. Pursuit's gain was 0.95 to 0.97.
- The ends of over 100,000 jumps among moving targets, at 30 to 1,000 fps, with and without
  instructions. Velocity changed by at most 2.4° a second, where README.md allows 5.
- Up to 10,000 targets, with ids that differ only in their high bits, change order or are new on every
  tick. Time grew about in step with the count, and went back to normal after a burst of 50,000.
- Four observers on four threads, which agreed, and a few sessions under valgrind.

### What's called proved
Each of README.md's rules was read against its claims, and two could mislead.
- "A target that only ever comes onto the display at a `lapse_rate` of 0" is proved for an id over a
  whole session. It doesn't cover an id that's used again after a higher rate. With the call of
  `end_temptation` taken out of `Task.lose`, in a copy, every claim was still proved.
- A scene with "a number that's out of range" is refused, but a position outside the eye's range isn't.
  A target at (800, 600), as from a caller who gave pixels, takes the eye to the corner.

## 2027-01-09, of 7916252
This looked where the review above didn't, and found three bugs. They're all smaller than its one, which
is still open. Everything was run from C against a release build, with the typical settings and a
priority of 1 unless they're named.

### Bug: after a blink, the eye pursues a target that only steps
**Input.** Seed 1, 60,000 ticks, and one target at `(tick / 100 % 2 ? 5 : -5, 0)`. So it stands still for
100 ms between steps.

**Right answer.** No sample is labeled as pursuit. NOTES.md says that a target counts as stopped after
50 ms without a change, and that motion on a display slower than 20 Hz "is followed by jumps alone".
With no blinks, that's so.

**What it did.** 693 samples are pursuit. After the blink of ticks 17947 to 18097, the eye is `following`
from tick 18180 and then `coasting`. It glides at up to 27° a second, out to -7.0°, where the target
never is. Of seeds 0 to 99, 99 have pursuit, and none does with no blinks.

It's the same for a target that goes back and forth between -10° and 10° at 10° a second, on a slow
display. A minute had pursuit in 60 of 100 seeds at 8 frames a second, 97 at 10, and all at 15, with
some `catch_up` jumps too. With no blinks, no seed had any.

### Bug: the eye leaves a target whose rivals have less than 0.3 of its priority
**Input.** Seed 9. From tick 0, target 0 is at (0, 0), where the eye starts. Targets 1 to 20 have a
priority of 0.29, and target `i` is 10° from it, at an angle of `18 * i` degrees.

**Right answer.** No jump to any of the twenty. README.md says "to have it stay on one, give the others
less than 0.3 of that one's", and doesn't say that it has to be shown before them.

**What it did.** At tick 214 there's a `new_target` jump to target 12, and at tick 400 one back. A
laboratory would see a broken fixation in a trial that it had set up to have none. This is how many of
seeds 0 to 1,999 jumped to a rival in the first second:

| Rivals' priority | 1 rival | 8 | 20 | 100 |
|-|-|-|-|-|
| 0.29 | 4 | 21 | 47 | 126 |
| 0.2 | 0 | 1 | 4 | 19 |

When the twenty came 50 ms or 500 ms after target 0, none did.

### Bug: pursuit's gain goes outside the limits that README.md gives
**Input.** Seed 1, no blinks or drift, and 60 ticks a second for 10 s. One target goes right from (0, 0) at
4° a second, at 100 frames a second, rounded to the nearest of 35 pixels a degree.

**Right answer.** A gain from 0.78 to 1.05. README.md gives that for all of these figures, and NOTES.md
calls it the limit.

**What it did.** The `following` samples after the first second have a gain of 0.68. So do those for 8° a
second at 200 frames and 120 ticks. For 2° a second at 90 frames and 120 ticks, it's 1.08. It's rare: 51
of 11,460 rightward ramps at 60 to 300 ticks were outside, and none of 5,730 at 500 to 2,000.

### For the owner to decide
Each of these looks deliberate, but could mislead a laboratory.
1. **Should a blink stretch a flash into a target for a jump?** That was mended for the pupil. A 10 ms
   flash at (10, 0), on the last ticks before a blink, drew a jump in 129 of 500 seeds. One tick earlier,
   it drew none. With seed 10 the flash is ticks 6954 to 6963, and a `new_target` jump starts at tick
   7168, to a blank display. NOTES.md says only that in a blink "targets are remembered".
2. **Should the eye swing much further than a swinging target?** With seed 1 and a sine at 60 frames a
   second, gaze reached 14° for a swing of ±10° at 0.5 Hz, 22° at 1 Hz and 31° at 1.5 Hz. For ±5° at 3 Hz
   it reached 26°. README.md says only that the eye "doesn't anticipate a repeating motion".
3. **Should README.md say that "opposite" is through straight ahead, and not through the cross?** Only
   the old ticket does. With the cross at (10, 0) and the dot at (5, 0), the `away` jump goes toward the
   dot and over it, to -5.8° (seed 1, with no blinks, drift or lapses).
4. **Should README.md warn that a flickering target is hardly looked at?** With no instruction, a lone dot
   that's on for half of each cycle at 10 Hz drew no jump in 10 s, in 139 of 200 seeds. One that moves at
   10° a second isn't pursued, even if `look_at` names it. NOTES.md implies both. Yet a display that
   flickers or blanks its targets would naturally report them that way.

### Tried, with nothing found
- Every setting at each end of its range and just outside, and with NaN, infinity, -0 and the largest
  integers. Just the bad ones were refused. 1,500 mixes of the ends gave sane samples, with ids,
  positions and brightness at their extremes.
- Ramps at 0° to 45° from the horizontal, with no rounding. The gain was 0.95 to 1.00.
- Eight equal targets, at 30 and 990 Hz. Each won about an eighth of 16,000 races.
- 25 minutes with 1,000 targets, at 22 to 29 µs a tick. Two minutes with 1,000 new ids on every tick
  leveled off at 325 MB, though one tick took 91 ms while that was growing.
- An observer handed from thread to thread, which gave the same gaze, and a caller that flushes tiny
  numbers to zero.
