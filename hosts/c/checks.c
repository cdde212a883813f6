// Checks what only a C caller can see: how values cross the boundary, and how calls are refused.
#include <stdio.h>
#include <stdlib.h>
#include <string.h>
#include "eye.h"

#define EXPECT(condition) expect(condition, #condition, __LINE__)

static void expect(bool is_true, const char *what, int line) {
  if (is_true) return;
  printf("FAILED at line %d: %s\n", line, what);
  exit(1);
}

static void samples_arrive(void) {
  eye_Settings settings = eye_Settings_typical(1);
  eye_Observer observer;
  eye_Observer_new(&settings, &observer);
  for (int tick = 0; tick < 100; tick++) {
    eye_Sample sample = eye_Observer_tick(&observer);
    EXPECT(sample.tick == tick && sample.movement == eye_Movement_drift);
  }
  eye_drop_Observer(&observer);
}

static void bad_settings_are_refused(void) {
  eye_Settings settings = eye_Settings_typical(1);
  settings.ticks_per_second = 0;
  eye_Observer observer;
  EXPECT(eye_TRY(NULL, eye_Observer_new(&settings, &observer)) != eye_RETURNED);
  EXPECT(strstr(eye_stopped(), "TickRate"));
}

int main(void) {
  samples_arrive();
  bad_settings_are_refused();
}
