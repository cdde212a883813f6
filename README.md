# An Eye With Known Answers
A simulated observer for testing eye-tracking software, as a library for C. Each tick, your program
reports its targets and brightness. It gets back a noisy tracker sample, beside the true gaze, the
true kind of movement (drift, pursuit, jump or blink) and the reason for it.

## Using it
Put this in first.c. Positions are in degrees from straight ahead, and brightness is in cd/m².
```c
#include <stdio.h>
#include "eye.h"

int main(void) {
  eye_Settings settings = eye_Settings_typical(42);  // A seed. Change any field that you like.
  eye_Observer observer;
  eye_Observer_new(&settings, &observer);

  for (int tick = 0; tick < 1000; tick++) {
    eye_Target dot = {.id = 1, .position = {tick < 500 ? 0 : 10, 0}, .priority = 1};
    eye_Scene scene = {.targets = {.data = &dot, .size = 1}, .luminance = 50};
    eye_SampleOrBadScene result = eye_Observer_tick(&observer, &scene);
    if (result.kind != eye_SampleOrBadScene_ok) return 1;  // result.failed says what's wrong.

    eye_Sample sample = result.ok;
    if (sample.movement == eye_Movement_jump && sample.tracker.is_some) {
      printf("%.3f s: measured %.2f, really %.2f\n", sample.seconds, sample.tracker.value.gaze.x, sample.gaze.x);
    }
  }
  eye_drop_Observer(&observer);
}
```
```sh
stet release eye.stet --lib c -o out
cc -O2 -iquote out first.c out/eye_rt.c out/libeye.a -pthread -lm -o out/first
out/first
```
out/eye.h describes every setting, field and reason.
- **One tick is one sample,** at 1,000 Hz unless you set `ticks_per_second`. If your display is
  slower, report the same scene until its next frame. The observer works out velocities by itself.
- **Report positions before they're rounded to pixels.** Uneven hops mislead the observer, and shift
  pursuit's gain from its setting of 0.95. The labels and the true gaze are still right. These mean gains
  are **measured, and not guaranteed,** so another ramp may fall outside them:

  | Positions | Ticks a second | Gain |
  |-|-|-|
  | Not rounded | 60, 120, 250, 300, 500, 1,000 or 2,000 | 0.94 to 1.00 |
  | Rounded to 35 pixels a degree | 1,000 or 2,000 | 0.94 to 1.03 |
  | Rounded to 35 pixels a degree | 60, 120, 250, 300 or 500 | 0.67 to 1.08 |

  They're of the `following` samples after the first second, with seed 1 and no blinks or drift. One
  target went right from straight ahead for 10 s, or as far as 40°, at 1° to 20° a second in steps of
  0.5°, and at 60, 75, 90, 100, 120, 144, 165, 200 and 240 frames a second.
- **A target that shakes counts as being at rest.** It's shaking from the third time in a row that it
  turns back within 100 ms, until it's seen for 100 ms without doing so. To turn back is to hop at over
  90° from the way that it last turned or set off. Gaze stayed within 1° of a target that cycled through
  ±0.1°, or had noise of 0.02°, at 60 to 1,000 frames a second.
  - **The limit:** a slower wobble is taken for motion, and so is a shake before its third turn, as when
    it starts or comes in bursts. The eye may then glide or jump off the target. At ±0.1°, a slow
    sawtooth took gaze 1.2° away, and the start of a fast shake drew a rare jump of up to 3°.
  - **A target that shakes as it travels** is followed by jumps alone for as long as it keeps turning
    back, and the eye lags behind it. If it travels further on each frame than it shakes, it's pursued.
- **Give each target a priority above 0,** and up to 1. One at 0 is ignored. The eye takes turns among
  targets of similar priority, so to have it stay on one, give the others less than 0.3 of that one's.
  That holds **once the eye has chosen it,** which a `fixating` sample that names it shows. Until then
  it's a race: with 20 rivals at 0.29, one of them won in 47 of 2,000 seeds. So if all appear together,
  report the others at a priority of 0 until that sample. Or name it in `look_at`, at a `lapse_rate` of 0.
- **A bad scene is refused,** and the observer carries on unharmed. A new observer's setting that's out
  of range aborts the program, unless you call `eye_TRY(NULL, eye_Observer_new(…))`.
- **Use an observer from one thread at a time.**

hosts/c/experiment.c is a whole experiment, which scores its own jump detector against the true labels.
```sh
cc -O2 -iquote out hosts/c/experiment.c out/eye_rt.c out/libeye.a -pthread -lm -o out/experiment
out/experiment                          # the score
out/experiment 7 --csv > out/samples.csv    # every sample, for seed 7
```
A tick took about 0.3 µs with 4 targets and 25 µs with 1,000. The observer keeps each scene for the
reaction delay, at 32 bytes a target, which is 2.5 MB for 1,000 targets at the typical settings.
It also takes about 65 bytes for each id that has gone within `memory_ms`, so 1,000 new ids on every
tick take over 300 MB, and more than double a tick's time. Ids that are new during a blink are kept
until it ends. A longer session takes no more.
Running out of memory aborts the program, unless you make every call as `eye_TRY(&heap, …)`, and then
only the observer is lost. hosts/c/checks.c shows how.

## Giving instructions
A scene may carry one instruction, `look_at` or `look_away`, with a target's id. Repeat it in every
scene for as long as it applies. Left unset there's none, and a scene with both is refused.

For a **memory trial,** put this in first.c's loop, in place of `dot` and `scene`, and run it for 3,000
ticks. A dot flashes beside the cross, and the cue to look at where it was comes later.
```c
enum { CROSS = 1, DOT = 2 };
eye_Target shown[] = {{.id = CROSS, .priority = 1}, {.id = DOT, .position = {8, 6}, .priority = 1}};
eye_Scene scene = {.targets = {.data = shown, .size = 1}, .luminance = 50};

if (tick >= 500 && tick < 550) scene.targets.size = 2;
scene.look_at = (eye_IntOrNone){.is_some = true, .value = tick < 2000 ? CROSS : DOT};
```
For a **look-away trial,** use this in place of the last two lines. The dot replaces the cross.
```c
if (tick < 1000) {
  scene.look_at = (eye_IntOrNone){.is_some = true, .value = CROSS};
} else {
  scene.targets.data = &shown[1];
  scene.look_away = (eye_IntOrNone){.is_some = true, .value = DOT};
}
```
The right answer is a jump whose `reason` is `remembered` in the first, and `away` in the second. A
mistake has the reason `lapse`, so you can check your scoring against that. Set `lapse_rate` to 0 for
an observer who makes none. For a stop trial, change the instruction back: a plan that hasn't reached
its commitment point when that arrives is canceled as `countermanded`.

**An id that's reused within `memory_ms` is still remembered.** If an instruction names it before it's
shown again, the eye acts on its place in the last trial. So give each trial's targets new ids.

## Choosing when it makes mistakes
`eye_Observer_set_lapse_rate` changes `lapse_rate` before the first tick or between any two, and takes
no tick. Use 0 for a practice block, and a high rate for a tired one. A rate that isn't a number from
0 to 1 is refused, with no need for `eye_TRY`, and the observer is unchanged.

For **a mistake on one chosen trial,** set the rate to 1 for that trial and to 0 for the others. Put
this in first.c's loop, in place of `dot` and `scene`, and run it for 15,000 ticks. The third of the
five look-away trials has a `lapse` to the dot, and then the jump `away`.
```c
int trial = tick / 3000 + 1;
eye_NothingOrBadRate set = eye_Observer_set_lapse_rate(&observer, trial == 3 ? 1 : 0);
if (set.kind != eye_NothingOrBadRate_ok) return 1;

bool is_dot = tick % 3000 >= 1000;
eye_Target target = {.id = 2 * trial + is_dot, .position = {is_dot ? 10 : 0, 0}, .priority = 1};
eye_Scene scene = {.targets = {.data = &target, .size = 1}, .luminance = 50};
eye_IntOrNone named = {.is_some = true, .value = target.id};
if (is_dot) scene.look_away = named; else scene.look_at = named;
```
**The right jump can still win the race now and then.** A rate of 1 makes sure that the dot tempts, and
not that its urge fills first. So check the trial's samples for a `lapse`.

**A target keeps the rate at which it came onto the display,** even if the eye was shut then. So set
the rate before the tick that first shows it. Raising the rate gives no second chance to a target
that's already there, and lowering it to anything above 0 takes no chance away. Going and coming back
within one blink doesn't count as coming on.

**A rate of 0 ends every temptation for good,** even that of a target which a blink has hidden so far.
A rate reaches the eye a reaction delay after the next tick, and no blink hides it. A lapse that's still
cancelable is then canceled as `countermanded`, and a committed one goes ahead. So at the typical
settings, a lapse can start up to 110 ms after the first tick at 0, and none later.

## The observer
| Part | With the typical settings |
|-|-|
| Seeing | Every scene arrives 80 ms late, with its instruction. What's shown during a blink is never seen. |
| Urges | Each target builds an urge, at a random speed that grows with its priority. Urges slow each other, and the target that's being looked at holds them back until it gets boring. |
| Jumps | A full urge becomes a plan. For 40 ms that can be re-aimed or canceled, and 30 ms after that commitment point the eye moves, about 200 ms after a target appears. A jump takes 21 ms plus 2.2 ms a degree, and tends to fall 5% short. |
| Look at | Only the named target builds an urge, as if its priority were 1 and nothing held it back. If it's out of view, the eye goes to where it last saw it, within 5 s. It doesn't go back for one that went while it was chosen. |
| Look away | The eye goes to the point opposite where it last saw the named target, and that urge starts 100 ms later. |
| Unseen places | A `remembered` or `away` jump has a scatter of 10% of its size, in place of 3%. The eye then rests as `idle`, and makes no correction until the instruction changes, the named target comes into view anew, or it lapses. |
| Lapses | Each time that a forbidden target comes into view, it has a 10% chance to tempt the observer. It then competes as usual, until it's chosen, any jump starts, the instruction changes or a rate of 0 arrives. After a lapse the eye obeys again. |
| Pursuit | The eye follows the chosen target at 95% of its speed, and jumps to catch up. Pursuit carries on through a jump, whose path may curve: the eye leaves at the velocity that it had, and lands at the one that it goes on with. A jump from rest to a still target is straight. |
| Drift | A smooth random walk at 0.5° a second. |
| Blinks | About 12 a minute, of 150 ms. The tracker shows a false downward swing, drops out, and swings back. |
| Pupil | It starts to respond after 250 ms, closes quickly and opens slowly. Light that a blink hid does nothing: on the tick when it would have arrived, the pupil keeps its size, and then it carries on from there. |

These are textbook figures, and haven't been fitted to recordings. There's one eye and no head. It
doesn't anticipate a repeating motion, make microsaccades of its own accord or wobble after a jump.

At 1,000 Hz, with no drift and targets in steady motion, the eye's velocity changes by at most 5° a
second across either end of a jump. It can change by more at the edge of the range, which stops the
eye, or if the target is seen to stop or go on the very tick that the jump lands. A target at the top
speed of pursuit, 100° a second, seems to stop and start, so some jumps to it land that way too.

## What's proved
These hold for all settings, scenes and changes of rate (eye.stet, model/rules.stet and proved.stet).
They limit what the eye may do. **That it reacts at all, and where it aims and looks, are only tested.**
- **Every sample has one label, which names what moved the eye on that tick.** Its reason is one that
  belongs to that label. A jump always names a target, and drift is `idle` exactly when it names none.
  Which reason and target are given is otherwise only tested.
- **No fast movement has the label of a slow one.** In a blink, true gaze doesn't move. On each axis,
  and apart from rounding, drift is at most five times `drift_speed`, and pursuit adds at most
  `pursuit_gain` times 100° a second. The usual speeds, and a jump's path and duration, are only tested.
- **Nothing responds before the reaction delay.** If two sessions are the same up to some tick, so are
  their samples, until the delay has passed from that tick.
- **A jump can be canceled only before its commitment point.** From there it starts on time, and lands
  on the spot that was fixed then, whatever is shown. No jump starts without a commitment, and no blink
  interrupts one. Which plans get canceled is only tested.
- **Every jump obeys its instruction or is labeled `lapse`,** and never both. Its instruction is the
  last that reached the eye before the commitment point. What's proved is the labels: a jump that obeys
  names the instruction's target, and is `away` exactly if that's `look_away`. With no instruction, no
  jump is `lapse`, `away` or `remembered`. Which instructions a blink hides is only tested.
- **At a `lapse_rate` of 0 no jump is a lapse,** however the rate changes. A jump's rate is the last that
  reached the eye before its commitment point, with or without a blink. That a temptation stays ended
  if the rate rises again, and the reason for a canceled lapse, are only tested.
- **No jump to a target is a `lapse` if `lapse_rate` was 0 every time that its id came onto the display,**
  even if the rate is raised while it's there. A priority that rises from 0 counts as coming on. For an
  id that also came on at a higher rate, earlier in the session, this is only tested. How often a target
  tempts at other rates is only tested too.
- **A new `lapse_rate` is refused exactly when** it isn't a number from 0 to 1, and the observer is then
  unchanged. Otherwise nothing changes but the rate, so only the last one before a tick counts, and
  setting the same one does nothing. The call never panics.
- **True gaze stays within the range** that you set. The tracker's noise may fall outside it.
- **The tracker drops out only in a blink.** That every blink has a dropout is only tested.
- **The tracker's noise never changes the truth.** Change `gaze_noise` or `pupil_noise`, and a session's
  samples differ only in `tracker`. How close the tracker comes to the truth is only tested.
- **A session can be replayed.** With one build of the library, the same settings, scenes and changes of
  rate give the same samples, to the last bit. That another seed gives other samples is only tested.
- **A scene is refused exactly when** it has a number that isn't finite, a negative brightness, a
  priority outside 0 to 1, a repeated id or two instructions. The observer is then unchanged. A position
  beyond the eye's range is accepted. Which fault is reported is only tested.
- **A tick always returns, and never panics,** unless a count of ticks passes 2^56, which takes over
  200,000 years. Nor does making an observer panic, if its settings are in range. This doesn't cover
  running out of memory, or a bad pointer from C.

The proofs take Stet's own libraries on trust. They can't tell what `exp` or a random normal draw
returns, so the model puts limits on both, and tests show that those leave ordinary values alone.

**Also only tested:** the urges, how targets' velocities are measured and predicted, that shakes and
slow steps aren't pursued, the pupil, the timing of blinks and what they hide, the velocity at a jump's
ends, what's remembered and the room that it takes, that some recorded sessions stay the same,
and the C callers. Generated sessions judge the labels from the samples alone, at 10 to 10,000 Hz, with
targets that move in any direction, compare the pupil with a plain model, and check each jump against
the targets and instructions that the observer could have seen. The tests are in tests/ and model/, and
test/hosts.sh runs the C programs.

**Checked at run time:** the settings' ranges, when an observer is made.
