# An Eye With Known Answers
This library simulates a person at an eye tracker, so that a vision laboratory can test an experiment
without seating a volunteer. On each tick, your C program reports the targets on its display and the
brightness. It gets back a noisy tracker sample. Beside that come the true gaze, the true kind of
movement (drift, pursuit, jump or blink) and the reason for it, so you can check your analysis against
the right answers.

## A first session
Put this in first.c, at the top of this folder. It shows a dot that steps 10° to the right after half a
second, and prints where each jump of the eye lands. Positions are in degrees from straight ahead, and
brightness is in cd/m².
```c
#include <stdio.h>
#include "eye.h"

int main(void) {
  eye_Settings settings = eye_Settings_typical(42);  // A seed. Change any field that you like.
  eye_Observer observer;
  eye_Observer_new(&settings, &observer);

  eye_Sample last = {0};
  for (int tick = 0; tick < 3000; tick++) {
    // The display.
    eye_Target dot = {.id = 1, .position = {tick < 500 ? 0 : 10, 0}, .priority = 1};
    eye_Scene scene = {.targets = {.data = &dot, .size = 1}, .luminance = 50};

    eye_SampleOrBadScene result = eye_Observer_tick(&observer, &scene);
    if (result.kind != eye_SampleOrBadScene_ok) return 1;  // result.failed says what's wrong.

    if (last.movement == eye_Movement_jump && result.ok.movement != eye_Movement_jump) {
      eye_Str reason = eye_Reason_word(last.reason);
      eye_Point measured = last.tracker.value.gaze;  // The tracker only drops out in a blink.
      printf("%.3f s: %.*s, landed at (%.2f, %.2f), measured at (%.2f, %.2f)\n", last.seconds,
             (int)reason.size, reason.data, last.gaze.x, last.gaze.y, measured.x, measured.y);
    }
    last = result.ok;
  }
  eye_drop_Observer(&observer);
}
```
Build the library, which takes a few minutes the first time because it's proved and tested. Then
compile the program and run it.
```sh
stet release eye.stet --lib c -o out
cc -O2 -iquote out first.c out/eye_rt.c out/libeye.a -pthread -lm -o out/first
out/first
```
```text
0.741 s: target_moved, landed at (9.45, 0.33), measured at (9.47, 0.33)
0.870 s: correction, landed at (9.96, 0.04), measured at (9.94, 0.03)
```
One tick gives one sample, at 1,000 Hz unless you set `ticks_per_second`. If your display is slower,
report the same scene until its next frame, and the observer works out velocities by itself. Give each
target a priority above 0 and up to 1, since one at 0 is ignored. out/eye.h describes every setting,
field and reason.

## Running a trial
A scene may carry one instruction, `look_at` or `look_away`, with a target's id. Repeat it in every
scene for as long as it applies. Each trial below takes the place of the display's two lines in first.c.

In a **memory trial,** a dot flashes beside a cross, and the cue to look at where it was comes later.
The right answer is a jump whose reason is `remembered`.
```c
enum { CROSS = 1, DOT = 2 };
eye_Target shown[] = {{.id = CROSS, .priority = 1}, {.id = DOT, .position = {8, 6}, .priority = 1}};
eye_Scene scene = {.targets = {.data = shown, .size = 1}, .luminance = 50};

if (tick >= 500 && tick < 550) scene.targets.size = 2;
scene.look_at = (eye_IntOrNone){.is_some = true, .value = tick < 2000 ? CROSS : DOT};
```
```text
2.225 s: remembered, landed at (7.44, 6.81), measured at (7.44, 6.80)
```
In a **look-away trial,** the dot replaces the cross. The right answer is a jump whose reason is `away`.
```c
enum { CROSS = 1, DOT = 2 };
eye_Target shown[] = {{.id = CROSS, .priority = 1}, {.id = DOT, .position = {8, 6}, .priority = 1}};
eye_Scene scene = {.targets = {.data = shown, .size = 1}, .luminance = 50};

if (tick < 1000) {
  scene.look_at = (eye_IntOrNone){.is_some = true, .value = CROSS};
} else {
  scene.targets.data = &shown[1];
  scene.look_away = (eye_IntOrNone){.is_some = true, .value = DOT};
}
```
```text
1.322 s: away, landed at (-7.75, -4.61), measured at (-7.74, -4.61)
```
For a **stop trial,** change the instruction back. A plan that hasn't reached its commitment point when
that arrives is canceled as `countermanded`.

hosts/c/experiment.c is a whole experiment, which scores its own jump detector against the true labels.
```sh
cc -O2 -iquote out hosts/c/experiment.c out/eye_rt.c out/libeye.a -pthread -lm -o out/experiment
out/experiment                              # the score
out/experiment 7 --csv > out/samples.csv    # every sample, for seed 7
```

## Choosing when it makes mistakes
A jump that disobeys its instruction has the reason `lapse`, so you can check your scoring against that.
The setting `lapse_rate` is the chance that a forbidden target tempts the observer. Use 0 for a practice
block, and a high rate for a tired one. `eye_Observer_set_lapse_rate` changes it before the first tick
or between any two, and takes no tick.

For **a mistake on one chosen trial,** set the rate to 1 for that trial and to 0 for the others. Use this
as the display in first.c, and change its 3000 ticks to 15000. The third of the five look-away trials
has a `lapse` to the dot, and then the jump `away`.
```c
int trial = tick / 3000 + 1;
eye_NothingOrBadRate set = eye_Observer_set_lapse_rate(&observer, trial == 3 ? 1 : 0);
if (set.kind != eye_NothingOrBadRate_ok) return 1;

bool is_dot = tick % 3000 >= 1000;
eye_Target target = {.id = 2 * trial + is_dot, .position = {is_dot ? 10 : 0, 0}, .priority = 1};
eye_Scene scene = {.targets = {.data = &target, .size = 1}, .luminance = 50};
eye_IntOrNone named = {.is_some = true, .value = target.id};
if (is_dot) scene.look_away = named; else scene.look_at = named;
```
```text
1.324 s: away, landed at (-9.65, 1.10), measured at (-9.63, 1.07)
3.240 s: new_target, landed at (-0.74, 0.48), measured at (-0.75, 0.50)
3.393 s: correction, landed at (-0.00, 0.01), measured at (0.03, 0.03)
4.380 s: away, landed at (-9.04, -0.62), measured at (-9.03, -0.64)
6.242 s: new_target, landed at (-0.50, -0.03), measured at (-0.46, -0.04)
6.375 s: correction, landed at (-0.03, 0.01), measured at (-0.02, 0.01)
7.236 s: lapse, landed at (9.38, 0.41), measured at (9.39, 0.42)
7.513 s: away, landed at (-7.42, -1.38), measured at (-7.40, -1.40)
9.225 s: new_target, landed at (-0.33, 0.10), measured at (-0.38, 0.09)
10.346 s: away, landed at (-10.11, 0.83), measured at (-10.10, 0.79)
12.226 s: new_target, landed at (-0.32, -0.10), measured at (-0.34, -0.07)
13.325 s: away, landed at (-8.76, 1.09), measured at (-8.78, 1.10)
```
**A target keeps the rate at which it came onto the display,** even if the eye was shut then. So set
the rate before the tick that first shows it. Raising the rate gives no second chance to a target
that's already there, and lowering it to anything above 0 takes no chance away. Going and coming back
within one blink doesn't count as coming on.

**A rate of 0 ends every temptation for good,** even that of a target which a blink has hidden so far.
A rate reaches the eye a reaction delay after the next tick, and no blink hides it. A lapse that's still
cancelable is then canceled as `countermanded`, and a committed one goes ahead. So at the typical
settings, a lapse can start up to 110 ms after the first tick at 0, and none later.

## How the observer behaves
| Part | With the typical settings |
|-|-|
| Seeing | Every scene arrives 80 ms late, with its instruction. What's shown during a blink is never seen. |
| Urges | Each target builds an urge, at a random speed that grows with its priority. Urges slow each other, and the target that's being looked at holds them back until it gets boring. |
| Jumps | A full urge becomes a plan. For 40 ms that can be re-aimed or canceled, and 30 ms after that commitment point the eye moves, about 200 ms after a target appears. A jump takes 21 ms plus 2.2 ms a degree, and tends to fall 5% short. |
| Look at | Only the named target builds an urge, as if its priority were 1 and nothing held it back. If it's out of view, the eye goes to where it last saw it, within 5 s. It doesn't go back for one that went while it was chosen. |
| Look away | The eye goes to the point opposite where it last saw the named target, and that urge starts 100 ms later. |
| Unseen places | A `remembered` or `away` jump has a scatter of 10% of its size, in place of 3%. The eye then rests as `idle`, and makes no correction until the instruction changes, the named target comes into view anew, or it lapses. |
| Lapses | Each time that a forbidden target comes into view, it has a 10% chance to tempt the observer. It then competes as usual, until it's chosen, any jump starts, the instruction changes or a rate of 0 arrives. After a lapse the eye obeys again. |
| Pursuit | The eye follows the chosen target at 95% of its speed, and jumps to catch up. Pursuit carries on through a jump, whose path may curve: the eye leaves at the velocity that it had, and lands at the one that it goes on with. A jump from rest to a still target is straight. |
| Drift | The eye wanders in a smooth random walk, at 0.5° a second. |
| Blinks | There are about 12 a minute, and each lasts about 150 ms. The tracker shows a false downward swing, drops out, and swings back. |
| Pupil | It starts to respond after 250 ms, closes quickly and opens slowly. Light that a blink hid does nothing: on the tick when it would have arrived, the pupil keeps its size, and then it carries on from there. |

## Limits
The observer's figures are from textbooks, and haven't been fitted to recordings. There's one eye and no
head. It doesn't anticipate a repeating motion, make microsaccades of its own accord or wobble after a
jump. The numbers below are **measured, and not guaranteed.** Those for time and memory are at the
typical settings.

### Instructions and mistakes
- **"Opposite" is through straight ahead, and not through the cross.** With the cross at (10, 0) and the
  dot at (5, 0), the eye goes over the dot, to about (-5, 0).
- **An id that's reused within `memory_ms` is still remembered.** If an instruction names it before it's
  shown again, the eye acts on its place in the last trial. So give each trial's targets new ids.
- **A rate of 1 doesn't make a lapse certain,** so check the trial's samples for one. The dot tempts, but
  the right jump can still win the race now and then. A brief flash, a weak dot or a dot that's shown
  before its instruction may never draw a lapse. There was none in 500 seeds for a flash of 50 ms, a
  priority of 0.3 beside a cross, or a dot that came one tick early.

### What the eye looks at
- **The eye takes turns among targets of similar priority.** To have it stay on one, give the others less
  than 0.3 of that one's. That holds once the eye has chosen it, which a `fixating` sample that names it
  shows. Until then it's a race: with 20 rivals at 0.29, one of them won in 47 of 2,000 seeds. So if all
  appear together, report the others at a priority of 0 until that sample. Or name it in `look_at`, at a
  `lapse_rate` of 0.
- **A target that's in view as a blink starts is taken to stay through it.** So a 10 ms flash on the last
  ticks before a blink can draw a jump to a blank display.
- **With no instruction, a flickering target is hardly looked at,** since it's a new target each time
  that it comes back. A lone dot that flickered at 10 Hz drew any jump in 10 s in only 61 of 200 seeds.

### Moving targets
- **Gaze overshoots a swinging target.** For a swing of ±10°, it reached 14° at 0.5 Hz, and 22° at 1 Hz.
- **Rounding to pixels shifts pursuit's gain,** so report positions before they're rounded. Uneven hops
  mislead the observer, though the labels and the true gaze are still right. These are mean gains for
  the setting of 0.95, and another ramp may fall outside them.

  | Positions | Ticks a second | Gain |
  |-|-|-|
  | Not rounded | 60, 120, 250, 300, 500, 1,000 or 2,000 | 0.94 to 1.00 |
  | Rounded to 35 pixels a degree | 1,000 or 2,000 | 0.94 to 1.03 |
  | Rounded to 35 pixels a degree | 60, 120, 250, 300 or 500 | 0.67 to 1.08 |

  They're of the `following` samples after the first second, with seed 1 and no blinks or drift. One
  target went right from straight ahead for 10 s, or as far as 40°, at 1° to 20° a second in steps of
  0.5°, and at 60, 75, 90, 100, 120, 144, 165, 200 and 240 frames a second.
- **A target that shakes counts as being at rest.** It's shaking from the third time in a row that it
  turns back within 100 ms, until it's seen for 100 ms without doing so. To turn back is to hop at over
  90° from the way that it last turned or set off. Gaze stayed within 1° of a target that cycled through
  ±0.1°, or had noise of 0.02°, at 60 to 1,000 frames a second.
  - **A slower wobble is taken for motion,** and so is a shake before its third turn, as when it starts
    or comes in bursts. The eye may then glide or jump off the target. At ±0.1°, a slow sawtooth
    took gaze 1.2° away, and the start of a fast shake drew a rare jump of up to 3°.
  - **A target that shakes as it travels** is followed by jumps alone for as long as it keeps turning
    back, and the eye lags behind it. If it travels further on each frame than it shakes, it's pursued.
- **The eye's velocity can change abruptly at the end of a jump, in a few cases.** At 1,000 Hz, with no
  drift and targets in steady motion, it changes by at most 5° a second across either end. It can change
  by more at the edge of the range, which stops the eye, or if the target is seen to stop or go on the
  very tick that the jump lands. A target at the top speed of pursuit, 100° a second, or from about 98
  to 102 on a 60 Hz display, may seem to stop and start, so some jumps to it land that way too.

### Bad input, time and memory
- **A bad scene is refused,** such as one with both instructions, and the observer carries on unharmed.
  So is a new `lapse_rate` that isn't a number from 0 to 1. Neither needs `eye_TRY`.
- **A new observer's setting that's out of range aborts the program,** unless you call
  `eye_TRY(NULL, eye_Observer_new(…))`.
- **Running out of memory aborts the program,** unless you make every call as `eye_TRY(&heap, …)`, and
  then only the observer is lost. hosts/c/checks.c shows how.
- **Use an observer from one thread at a time.**
- **Time and memory grow with the targets, and not with the session.** A tick took about 0.3 µs with 4
  targets and 25 µs with 1,000. The observer keeps each scene for the reaction delay, at 32 bytes a
  target, which is 2.5 MB for 1,000 targets. It also takes about 65 bytes for each id that has gone
  within `memory_ms`, so 1,000 new ids on every tick take over 300 MB, and more than double a tick's
  time. Ids that are new during a blink are kept until it ends.

## What's proved
These hold for all settings, scenes and changes of rate (eye.stet, model/rules.stet and proved.stet).
They limit what the eye may do. **That it reacts at all, and where it aims and looks, are only tested.**
- **Every sample has one label, which names what moved the eye on that tick.** Its reason is one that
  belongs to that label. A jump always names a target, and drift is `idle` exactly when it names none.
  Which reason and target are given is otherwise only tested.
- **No fast movement has the label of a slow one.** In a blink, true gaze doesn't move. On each axis,
  and apart from rounding, drift is at most five times `drift_speed`, and pursuit adds at most
  `pursuit_gain` times 100° a second. The usual speeds, and a jump's path and duration, are only tested.
- **Nothing responds before the reaction delay.** If two sessions are the same up to some tick, so are
  their samples, until the delay has passed from that tick.
- **A jump can be canceled only before its commitment point.** From there it starts on time, and lands
  on the spot that was fixed then, whatever is shown. No jump starts without a commitment, and no blink
  interrupts one. Which plans get canceled is only tested.
- **Every jump obeys its instruction or is labeled `lapse`,** and never both. Its instruction is the
  last that reached the eye before the commitment point. What's proved is the labels: a jump that obeys
  names the instruction's target, and is `away` exactly if that's `look_away`. With no instruction, no
  jump is `lapse`, `away` or `remembered`. Which instructions a blink hides is only tested.
- **At a `lapse_rate` of 0 no jump is a lapse,** however the rate changes. A jump's rate is the last that
  reached the eye before its commitment point, with or without a blink. That a temptation stays ended
  if the rate rises again, and the reason for a canceled lapse, are only tested.
- **No jump to a target is a `lapse` if `lapse_rate` was 0 every time that its id came onto the display,**
  even if the rate is raised while it's there. A priority that rises from 0 counts as coming on. For an
  id that also came on at a higher rate, earlier in the session, this is only tested. How often a target
  tempts at other rates is only tested too.
- **A new `lapse_rate` is refused exactly when** it isn't a number from 0 to 1, and the observer is then
  unchanged. Otherwise nothing changes but the rate, so only the last one before a tick counts, and
  setting the same one does nothing. The call never panics.
- **True gaze stays within the range** that you set. The tracker's noise may fall outside it.
- **The tracker drops out only in a blink.** That every blink has a dropout is only tested.
- **The tracker's noise never changes the truth.** Change `gaze_noise` or `pupil_noise`, and a session's
  samples differ only in `tracker`. How close the tracker comes to the truth is only tested.
- **A session can be replayed.** With one build of the library, the same settings, scenes and changes of
  rate give the same samples, to the last bit. That another seed gives other samples is only tested.
- **A scene is refused exactly when** it has a number that isn't finite, a negative brightness, a
  priority outside 0 to 1, a repeated id or two instructions. The observer is then unchanged. A position
  beyond the eye's range is accepted. Which fault is reported is only tested.
- **A tick always returns, and never panics,** unless a count of ticks passes 2^56, which takes over
  200,000 years. Nor does making an observer panic, if its settings are in range. This doesn't cover
  running out of memory, or a bad pointer from C.

The proofs take Stet's own libraries on trust. They can't tell what `exp` or a random normal draw
returns, so the model puts limits on both, and tests show that those leave ordinary values alone.

The settings' ranges are checked at run time, when an observer is made.

## What's only tested
Besides what's named above, these rest on tests alone.
- Tests check the urges, how targets' velocities are measured and predicted, and that shakes and slow
  steps aren't pursued.
- They check the pupil, the timing of blinks and what they hide, the velocity at a jump's ends, and
  what's remembered and the room that it takes.
- They check that some recorded sessions keep their samples, to the last bit.
- They run the C programs, and the examples on this page.

Generated sessions judge the labels from the samples alone, at 10 to 10,000 Hz, with targets that move
in any direction. They compare the pupil with a plain model, and check each jump against the targets and
instructions that the observer could have seen.

## Working on the library
eye.stet has the observer that C calls, and each tick is one `Body.step`, in model/body.stet. That takes
in a scene (model/attention.stet), plans a jump (model/aiming.stet) and moves the eye. The tests are in
tests/ and model/, with their shared helpers in tests/helpers/. NOTES.md lists the rules that must always
hold, and the finer ones that this page leaves out. To check a change, run `stet prove --thorough` and
then `stet test --thorough --scripts`.
