# Reviews

## 2027-01-09, of 4160164
One bug was found. Everything was run from C against a release build, with the typical settings and a
priority of 1 unless they're named.

### Bug: a target that shakes in place sends the eye far away from it
**Input.** Seed 1, 10,000 ticks, and one target at `(0.1 * (frame % 3 - 1), 0)`, where `frame` is
`tick * fps / 1000` in whole numbers. So it goes -0.1°, 0°, 0.1° and round again.

**Right answer.** The eye stays on it. The target is never more than 0.1° from straight ahead, where
the eye starts, and nothing else is shown. If it stands still, gaze strays by at most 0.51°. README.md
says that the eye follows the chosen target and jumps to catch up. It warns that uneven hops shift
pursuit's gain, and not that the eye may leave its target.

**What it did.** The eye glides and jumps away to empty places, with the reasons `following` and
`catch_up`. It's the same with `look_at` naming the target.

| fps | Furthest gaze | Samples over 1° away | Jumps | Furthest gaze, for each of seeds 0 to 99 |
|-|-|-|-|-|
| 60 | 1.64°, at tick 9719 | 41% | 2 | 0.9° to 2.0° |
| 240 | 3.20°, at tick 6092 | 67% | 16 | 2.9° to 7.4° |
| 1,000 | 20.31°, at tick 2980 | 83% | 30 | 10.0° to 35.2° |

It doesn't take a pattern. A target whose position has normal noise of 0.02° on each axis, new on every
tick, as it might from a sensor, left gaze over 1° away in 49% of samples, and up to 7° (20 seeds). At
60 fps that noise did no harm. A laboratory would see broken fixations that no volunteer would make.

### For the owner to decide
Each of these looks deliberate, but could mislead a laboratory.
1. **Should a target that goes and comes back within one blink take the new `lapse_rate`?** It keeps
   the old one, though README.md says that a target has "the rate at which it came onto the display,
   even if the eye was shut then", and see rule 11 in NOTES.md. With seed 1 and no drift, the first
   blink is ticks 1775 to 1943. `look_at` names a cross at (0, 0), and a dot is at (10, 0) on ticks 1760
   to 1799, and from 1900 with the same id. If the rate goes from 1 to 0 at tick 1850, there's a `lapse`
   at tick 2040. If it goes from 0 to 1, there's none. With no blinks, both answers are the other way round.
2. **Should a rate of 1 bring about a mistake in a memory trial?** README.md's own, with its 50 ms
   flash, had a lapse in 0 of 1,000 seeds. A flash of 100 ms had 232, and one of 200 ms had 967. A
   look-away trial with a 50 ms dot had 2. Only NOTES.md says that a tempting target has to stay in view,
   and README.md says just that the right jump wins "now and then".
3. **Should a weak target be able to draw a lapse?** At a rate of 1, while `look_at` holds the eye on a
   cross, a dot with a priority of 0.3 drew one in 0 of 500 seeds, and one of 0.35 in 484.
4. **Should a dot that comes just before its instruction tempt?** In the look-away trial at a rate of 1,
   499 of 500 seeds had a lapse. With `look_away` given one tick after the dot, none did.

Items 3 and 4 were run with no blinks and no drift.

### Tried, with nothing found
- README.md's four snippets, and hosts/c/experiment.c with odd seeds and a full disk.
- 3,000 random sessions at 10 to 2,000 Hz, with random delays, blinks, instructions and positions up to
  1e308. Other ids, leaving out targets of priority 0, and a refused scene and rate before each tick
  changed no sample. Afterward, the eye always came to a still target, or looked away when told to.
- Ramps of 2° to 60° a second, at 30 to 144 fps and 60 to 2,000 Hz. Pursuit's gain was 0.95 to 0.97.
- The ends of over 100,000 jumps among moving targets, at 30 to 1,000 fps, with and without
  instructions. Velocity changed by at most 2.4° a second, where README.md allows 5.
- Up to 10,000 targets, with ids that differ only in their high bits, change order or are new on every
  tick. Time grew about in step with the count, and went back to normal after a burst of 50,000.
- Four observers on four threads, which agreed, and a few sessions under valgrind.

### What's called proved
Each of README.md's rules was read against its claims, and two could mislead.
- "A target that only ever comes onto the display at a `lapse_rate` of 0" is proved for an id over a
  whole session. It doesn't cover an id that's used again after a higher rate. With the call of
  `end_temptation` taken out of `Task.lose`, in a copy, every claim was still proved.
- A scene with "a number that's out of range" is refused, but a position outside the eye's range isn't.
  A target at (800, 600), as from a caller who gave pixels, takes the eye to the corner.
