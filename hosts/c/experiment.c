// A small experiment with no volunteer. It keeps the display and the analysis, as a laboratory's
// program would, and then checks its own jump detector against the true labels.
//
//     experiment [SEED]          prints the detector's score
//     experiment SEED --csv      prints every sample
#include <errno.h>
#include <math.h>
#include <stdio.h>
#include <stdlib.h>
#include <string.h>
#include "eye.h"

enum { RATE = 1000, FRAME_RATE = 60, TRIALS = 20, TRIAL_TICKS = 4 * RATE };
enum { TICKS = TRIALS * TRIAL_TICKS };
enum { CROSS = 1, DOT = 2 };

// ---- The display ----

// Each trial shows a cross for a second. A dot then replaces it on one side, waits for a second,
// and glides across the screen. Every other trial is dim.
static void draw(int tick, eye_Target *target, double *luminance) {
  int trial = tick / TRIAL_TICKS;
  int frame = tick % TRIAL_TICKS * FRAME_RATE / RATE;
  double seconds = (double)frame / FRAME_RATE;
  double side = trial % 2 ? -1 : 1;
  double x = side * (10 - 8 * fmax(seconds - 2, 0));

  *luminance = trial % 2 ? 5 : 100;
  if (seconds < 1) *target = (eye_Target){.id = CROSS, .position = {0, 0}, .priority = 1};
  else *target = (eye_Target){.id = DOT, .position = {x, 3}, .priority = 1};
}

static void record(uint64_t seed, eye_Sample *samples) {
  eye_Settings settings = eye_Settings_typical(seed);
  settings.ticks_per_second = RATE;
  eye_Observer observer;
  eye_Observer_new(&settings, &observer);

  for (int tick = 0; tick < TICKS; tick++) {
    eye_Target target;
    eye_Scene scene = {.targets = {.data = &target, .size = 1}};
    draw(tick, &target, &scene.luminance);

    eye_SampleOrBadScene result = eye_Observer_tick(&observer, &scene);
    if (result.kind != eye_SampleOrBadScene_ok) {
      fprintf(stderr, "The display drew a bad scene at tick %d.\n", tick);
      exit(1);
    }
    samples[tick] = result.ok;
  }
  eye_drop_Observer(&observer);
}

// ---- The analysis, which reads only `tracker` ----

enum { HALF_WINDOW = 4, JUMP_SPEED = 35 };

static bool is_near_dropout(const eye_Sample *samples, int tick, int margin) {
  for (int at = tick - margin; at <= tick + margin; at++) {
    if (at < 0 || at >= TICKS || !samples[at].tracker.is_some) return true;
  }
  return false;
}

// Detects a jump by its speed, and ignores `margin` more ticks on each side of a dropout.
static bool detects_jump(const eye_Sample *samples, int tick, int margin) {
  if (is_near_dropout(samples, tick, HALF_WINDOW + margin)) return false;
  eye_Point from = samples[tick - HALF_WINDOW].tracker.value.gaze;
  eye_Point to = samples[tick + HALF_WINDOW].tracker.value.gaze;
  return hypot(to.x - from.x, to.y - from.y) * RATE / (2 * HALF_WINDOW) > JUMP_SPEED;
}

// ---- The known answers ----

static void print_score(const eye_Sample *samples, int margin) {
  int jumps = 0, found = 0, false_in_blinks = 0, false_elsewhere = 0;
  bool is_found = false;
  for (int tick = 1; tick < TICKS; tick++) {
    bool is_detected = detects_jump(samples, tick, margin);
    if (samples[tick].movement == eye_Movement_jump) {
      if (samples[tick - 1].movement != eye_Movement_jump) jumps++, is_found = false;
      if (is_detected && !is_found) found++, is_found = true;
    } else if (is_detected) {
      if (samples[tick].movement == eye_Movement_blink) false_in_blinks++;
      else false_elsewhere++;
    }
  }
  printf("With %2d ms around dropouts: %d of %d jumps found, %d false samples in blinks, %d elsewhere.\n",
         margin * 1000 / RATE, found, jumps, false_in_blinks, false_elsewhere);
}

static void print_csv(const eye_Sample *samples) {
  puts("seconds,tracker_x,tracker_y,tracker_pupil_mm,true_x,true_y,true_pupil_mm,movement,reason,target");
  for (const eye_Sample *sample = samples; sample < samples + TICKS; sample++) {
    printf("%.3f,", sample->seconds);
    const eye_Reading *reading = &sample->tracker.value;
    if (sample->tracker.is_some) printf("%.3f,%.3f,%.3f,", reading->gaze.x, reading->gaze.y, reading->pupil_mm);
    else printf(",,,");

    eye_Str movement = eye_Movement_word(sample->movement), reason = eye_Reason_word(sample->reason);
    printf("%.3f,%.3f,%.3f,%.*s,%.*s,", sample->gaze.x, sample->gaze.y, sample->pupil_mm,
           (int)movement.size, movement.data, (int)reason.size, reason.data);
    if (sample->target.is_some) printf("%lld", (long long)sample->target.value);
    putchar('\n');
  }
}

static bool read_seed(const char *text, uint64_t *seed) {
  errno = 0;
  *seed = strtoull(text, NULL, 10);
  return *text && strspn(text, "0123456789") == strlen(text) && errno == 0;
}

int main(int count, char **arguments) {
  uint64_t seed = 1;
  bool wants_csv = count == 3 && strcmp(arguments[2], "--csv") == 0;
  if ((count > 2 && !wants_csv) || (count > 1 && !read_seed(arguments[1], &seed))) {
    fputs("Usage: experiment [SEED [--csv]]\n", stderr);
    return 2;
  }

  static eye_Sample samples[TICKS];
  record(seed, samples);
  if (wants_csv) {
    print_csv(samples);
  } else {
    print_score(samples, 0);
    print_score(samples, 40);
  }

  if (fflush(stdout) != 0 || ferror(stdout)) {
    fputs("The results couldn't be written.\n", stderr);
    return 1;
  }
}
