// Runs long and crowded sessions, checks the rules on every sample, and prints the time per tick.
#include <math.h>
#include <stdio.h>
#include <stdlib.h>
#include <time.h>
#include "eye.h"

static bool keeps_rules(const eye_Sample *before, const eye_Sample *sample, eye_Range range) {
  bool was_committed = before->planning.kind == eye_Planning_committed;
  bool is_jump = sample->movement == eye_Movement_jump;
  if (!(fabs(sample->gaze.x) <= range.horizontal && fabs(sample->gaze.y) <= range.vertical)) return false;
  if (!sample->tracker.is_some && sample->movement != eye_Movement_blink) return false;
  if (was_committed) return is_jump || sample->planning.kind == eye_Planning_committed;
  return !is_jump || before->movement == eye_Movement_jump;
}

// The targets go around a circle that's partly out of range, at 60 frames a second.
static void run(const char *name, eye_Settings settings, int seconds, size_t count) {
  eye_Observer observer;
  eye_Observer_new(&settings, &observer);
  eye_Target *targets = calloc(count, sizeof *targets);
  if (!targets) abort();
  eye_Scene scene = {.targets = {.data = targets, .size = count}, .luminance = 50};

  int64_t ticks = seconds * settings.ticks_per_second, drawn = -1, jumps = 0;
  eye_Sample before = {.movement = eye_Movement_drift, .planning.kind = eye_Planning_no_plan};
  clock_t start = clock();
  for (int64_t tick = 0; tick < ticks; tick++) {
    int64_t frame = tick * 60 / settings.ticks_per_second;
    for (size_t i = 0; frame != drawn && i < count; i++) {
      double angle = 0.005 * frame + 2.4 * i;
      targets[i] = (eye_Target){.id = i, .position = {40 * cos(angle), 40 * sin(angle)}, .priority = 1};
    }
    drawn = frame;

    eye_SampleOrBadScene result = eye_Observer_tick(&observer, &scene);
    if (result.kind != eye_SampleOrBadScene_ok || !keeps_rules(&before, &result.ok, settings.range)) {
      printf("FAILED: %s, at tick %lld\n", name, (long long)tick);
      exit(1);
    }
    jumps += result.ok.movement == eye_Movement_jump && before.movement != eye_Movement_jump;
    before = result.ok;
  }

  double microseconds = 1e6 * (clock() - start) / CLOCKS_PER_SEC / ticks;
  printf("%s: %lld jumps, %.2f us a tick\n", name, (long long)jumps, microseconds);
  if (jumps == 0) exit(1);
  free(targets);
  eye_drop_Observer(&observer);
}

int main(void) {
  eye_Settings typical = eye_Settings_typical(1);
  run("An hour with 4 targets", typical, 3600, 4);
  run("10 seconds with 1,000 targets", typical, 10, 1000);

  eye_Settings slowest = typical;
  slowest.ticks_per_second = 10000;
  slowest.reaction_delay_ms = slowest.pupil_lag_ms = 10000;
  slowest.cancelable_ms = slowest.committed_ms = 10000;
  run("2 minutes at the highest rate, with the longest delays", slowest, 120, 4);
}
