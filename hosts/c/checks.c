// Checks what only a C caller can see: how values cross the boundary, and how calls are refused.
#include <math.h>
#include <stdio.h>
#include <stdlib.h>
#include <string.h>
#include "eye.h"

#define EXPECT(condition) expect(condition, #condition, __LINE__)

static void expect(bool is_true, const char *what, int line) {
  if (is_true) return;
  printf("FAILED at line %d: %s\n", line, what);
  exit(1);
}

static void samples_arrive(void) {
  eye_Settings settings = eye_Settings_typical(1);
  eye_Observer observer;
  eye_Observer_new(&settings, &observer);
  for (int tick = 0; tick < 100; tick++) {
    eye_SampleOrBadScene result = eye_Observer_tick(&observer, &(eye_Scene){.luminance = 50});
    EXPECT(result.kind == eye_SampleOrBadScene_ok);
    EXPECT(result.ok.tick == tick && result.ok.movement == eye_Movement_drift);
  }
  eye_drop_Observer(&observer);
}

static void bad_settings_are_refused(void) {
  eye_Settings settings = eye_Settings_typical(1);
  settings.ticks_per_second = 0;
  eye_Observer observer;
  EXPECT(eye_TRY(NULL, eye_Observer_new(&settings, &observer)) != eye_RETURNED);
  EXPECT(strstr(eye_stopped(), "TickRate"));
}

static void bad_scenes_are_refused(void) {
  eye_Settings settings = eye_Settings_typical(1);
  eye_Observer observer;
  eye_Observer_new(&settings, &observer);
  eye_Target targets[] = {{.id = 1, .priority = 1}, {.id = 2, .position = {NAN, 0}, .priority = 1}};
  eye_Scene scene = {.targets = {.data = targets, .size = 2}, .luminance = 50};

  eye_SampleOrBadScene result = eye_Observer_tick(&observer, &scene);
  EXPECT(result.kind == eye_SampleOrBadScene_failed);
  EXPECT(result.failed.kind == eye_BadScene_bad_position && result.failed.bad_position == 1);

  targets[1].position.x = 5;
  eye_Scene both = scene;
  both.look_at.is_some = both.look_away.is_some = true;
  result = eye_Observer_tick(&observer, &both);
  EXPECT(result.kind == eye_SampleOrBadScene_failed && result.failed.kind == eye_BadScene_two_instructions);

  result = eye_Observer_tick(&observer, &scene);
  EXPECT(result.kind == eye_SampleOrBadScene_ok && result.ok.tick == 0);
  eye_drop_Observer(&observer);
}

// The observer sees a scene long after the call that reported it, so it has to have its own copy.
static void a_scene_can_be_overwritten(void) {
  eye_Settings settings = eye_Settings_typical(1);
  settings.blinks_per_minute = 0;
  eye_Observer observer;
  eye_Observer_new(&settings, &observer);
  eye_Sample last;
  for (int tick = 0; tick < 1000; tick++) {
    eye_Target target = {.id = 7, .position = {10, -5}, .priority = 1};
    eye_Scene scene = {.targets = {.data = &target, .size = 1}, .luminance = 50};
    eye_SampleOrBadScene result = eye_Observer_tick(&observer, &scene);
    EXPECT(result.kind == eye_SampleOrBadScene_ok);
    last = result.ok;
    *(volatile eye_Target *)&target = (eye_Target){0};
  }
  EXPECT(last.target.is_some && last.target.value == 7);
  EXPECT(hypot(last.gaze.x - 10, last.gaze.y + 5) < 1);
  eye_drop_Observer(&observer);
}

// The scenes that are on their way take 2.5 MB here. The heap frees the observer when it runs out.
static void running_out_of_memory_can_be_survived(void) {
  static eye_Target targets[1000];
  for (int i = 0; i < 1000; i++) targets[i].id = i;
  eye_Scene scene = {.targets = {.data = targets, .size = 1000}, .luminance = 50};

  eye_Settings settings = eye_Settings_typical(1);
  eye_Heap heap = {.limit = 1 << 20};
  eye_Observer observer;
  EXPECT(eye_TRY(&heap, eye_Observer_new(&settings, &observer)) == eye_RETURNED);
  volatile int ticks = 0;
  while (eye_TRY(&heap, eye_Observer_tick(&observer, &scene)) == eye_RETURNED) EXPECT(++ticks < 80);
  EXPECT(strstr(eye_stopped(), "Memory"));
}

enum { CROSS = 1, DOT = 2 };

static eye_IntOrNone id(int64_t value) { return (eye_IntOrNone){.is_some = true, .value = value}; }

// These are the two trials in README.md. Returns the last sample of the last jump.
static eye_Sample run_trial(bool is_memory_trial) {
  eye_Settings settings = eye_Settings_typical(1);
  settings.blinks_per_minute = settings.lapse_rate = 0;
  eye_Observer observer;
  eye_Observer_new(&settings, &observer);
  eye_Target shown[] = {{.id = CROSS, .priority = 1}, {.id = DOT, .position = {8, 6}, .priority = 1}};
  eye_Sample landing = {0};
  for (int tick = 0; tick < 3000; tick++) {
    eye_Scene scene = {.targets = {.data = shown, .size = 1}, .luminance = 50};
    if (is_memory_trial) {
      if (tick >= 500 && tick < 550) scene.targets.size = 2;
      scene.look_at = id(tick < 2000 ? CROSS : DOT);
    } else if (tick < 1000) {
      scene.look_at = id(CROSS);
    } else {
      scene.targets.data = &shown[1];
      scene.look_away = id(DOT);
    }

    eye_SampleOrBadScene result = eye_Observer_tick(&observer, &scene);
    EXPECT(result.kind == eye_SampleOrBadScene_ok);
    if (result.ok.movement == eye_Movement_jump) landing = result.ok;
  }
  eye_drop_Observer(&observer);
  return landing;
}

static void instructions_arrive(void) {
  eye_Sample remembered = run_trial(true), away = run_trial(false);
  EXPECT(remembered.reason == eye_Reason_remembered && remembered.target.value == DOT);
  EXPECT(hypot(remembered.gaze.x - 8, remembered.gaze.y - 6) < 4);
  EXPECT(away.reason == eye_Reason_away && away.target.value == DOT);
  EXPECT(hypot(away.gaze.x + 8, away.gaze.y + 6) < 4);
}

static bool is_same_point(eye_Point a, eye_Point b) { return a.x == b.x && a.y == b.y; }

// A sample has padding and unused fields, so memcmp won't do.
static bool is_same_sample(eye_Sample a, eye_Sample b) {
  if (a.tracker.is_some != b.tracker.is_some || a.target.is_some != b.target.is_some) return false;
  if (a.tracker.is_some && !is_same_point(a.tracker.value.gaze, b.tracker.value.gaze)) return false;
  if (a.tracker.is_some && a.tracker.value.pupil_mm != b.tracker.value.pupil_mm) return false;
  if (a.target.is_some && a.target.value != b.target.value) return false;
  if (a.planning.kind != b.planning.kind) return false;
  if (a.planning.kind == eye_Planning_canceled && a.planning.canceled != b.planning.canceled) return false;
  return a.tick == b.tick && a.seconds == b.seconds && is_same_point(a.gaze, b.gaze) &&
         a.pupil_mm == b.pupil_mm && a.movement == b.movement && a.reason == b.reason;
}

static void make_steady_observer(uint64_t seed, double lapse_rate, eye_Observer *observer) {
  eye_Settings settings = eye_Settings_typical(seed);
  settings.blinks_per_minute = settings.drift_speed = 0;
  settings.lapse_rate = lapse_rate;
  eye_Observer_new(&settings, observer);
}

// Runs one tick of a block of look-away trials, which each take 3,000.
static eye_Sample tick_in_block(eye_Observer *observer, int tick) {
  bool is_dot = tick % 3000 >= 1000;
  eye_Target target = {.id = 2 * (tick / 3000) + is_dot, .position = {is_dot ? 10 : 0, 0}, .priority = 1};
  eye_Scene scene = {.targets = {.data = &target, .size = 1}, .luminance = 50};
  *(is_dot ? &scene.look_away : &scene.look_at) = id(target.id);

  eye_SampleOrBadScene result = eye_Observer_tick(observer, &scene);
  EXPECT(result.kind == eye_SampleOrBadScene_ok);
  return result.ok;
}

// README.md shows this.
static void a_mistake_can_be_brought_about(void) {
  eye_Observer observer;
  make_steady_observer(42, 0, &observer);
  int trials_with_lapse = 0;
  for (int tick = 0; tick < 15000; tick++) {
    int trial = tick / 3000 + 1;
    EXPECT(eye_Observer_set_lapse_rate(&observer, trial == 3 ? 1 : 0).kind == eye_NothingOrBadRate_ok);
    if (tick_in_block(&observer, tick).reason == eye_Reason_lapse) trials_with_lapse |= 1 << trial;
  }
  EXPECT(trials_with_lapse == 1 << 3);
  eye_drop_Observer(&observer);
}

static void bad_rates_are_refused(uint64_t seed) {
  const double bad_rates[] = {-0.1, 1.5, NAN, INFINITY};
  eye_Observer tried, untouched;
  make_steady_observer(seed, 0.5, &tried);
  make_steady_observer(seed, 0.5, &untouched);
  for (int tick = 0; tick < 15000; tick++) {
    for (int i = 0; tick == 4000 && i < 4; i++) {
      eye_NothingOrBadRate result = eye_Observer_set_lapse_rate(&tried, bad_rates[i]);
      EXPECT(result.kind == eye_NothingOrBadRate_failed && result.failed == eye_BadRate_not_from_0_to_1);
    }
    EXPECT(is_same_sample(tick_in_block(&tried, tick), tick_in_block(&untouched, tick)));
  }
  eye_drop_Observer(&tried);
  eye_drop_Observer(&untouched);
}

// Every tick has a new target that tempts the observer. To keep them all would take over 60 MB.
static void a_long_session_stays_within_its_memory(void) {
  eye_Settings settings = eye_Settings_typical(1);
  settings.lapse_rate = 1;
  static eye_Heap heap = {.limit = 4 << 20};
  eye_Observer observer;
  EXPECT(eye_TRY(&heap, eye_Observer_new(&settings, &observer)) == eye_RETURNED);
  for (volatile int tick = 0; tick < 2000000; tick++) {
    eye_Target target = {.id = tick, .priority = 1};
    eye_Scene scene = {.targets = {.data = &target, .size = 1}, .luminance = 50, .look_at = id(-1)};
    EXPECT(eye_TRY(&heap, eye_Observer_tick(&observer, &scene)) == eye_RETURNED);
  }
  EXPECT(eye_TRY(&heap, eye_drop_Observer(&observer)) == eye_RETURNED);
}

int main(void) {
  samples_arrive();
  bad_settings_are_refused();
  bad_scenes_are_refused();
  a_scene_can_be_overwritten();
  running_out_of_memory_can_be_survived();
  instructions_arrive();
  a_mistake_can_be_brought_about();
  for (uint64_t seed = 0; seed < 500; seed++) bad_rates_are_refused(seed);
  a_long_session_stays_within_its_memory();
}
