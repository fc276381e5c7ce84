// Helpers for tests that change the example's bank map, and paint screens by hand.
#include <string.h>
#include "check.h"
#include "gateway.h"

// A copy of the bank's map, which each test resets and then changes.
static nav_Description map;
static nav_Screen screens[16];
static nav_Task tasks[4];

static void copy_bank_map(void) {
  map = bank_map;
  map.screens.data = memcpy(screens, map.screens.data, map.screens.size * sizeof *screens);
  map.tasks.data = memcpy(tasks, map.tasks.data, map.tasks.size * sizeof *tasks);
}

#define BINDINGS(...) ((nav_BindingList)LIST(nav_Binding, __VA_ARGS__))

static bool is_text(nav_Text text, const char *expected) {
  return text.size == strlen(expected) && memcmp(text.data, expected, text.size) == 0;
}

static nav_Screen *screen_named(const char *name) {
  nav_Screen *screen = screens;
  while (!is_text(screen->name, name)) CHECK(++screen < screens + map.screens.size);
  return screen;
}

static bool loads(void) {
  nav_ChartOrMapError chart = nav_Chart_new(&map);
  if (chart.kind == nav_ChartOrMapError_ok) nav_drop_Chart(&chart.ok);
  else nav_drop_MapError(&chart.failed);
  return chart.kind == nav_ChartOrMapError_ok;
}

static bool is_refused(nav_MapProblem problem, const char *place) {
  nav_ChartOrMapError chart = nav_Chart_new(&map);
  if (chart.kind == nav_ChartOrMapError_ok) {
    nav_drop_Chart(&chart.ok);
    return false;
  }
  bool is_expected = chart.failed.problem == problem && is_text(chart.failed.place, place);
  nav_drop_MapError(&chart.failed);
  return is_expected;
}

// A screen is given as the texts that it shows.
#define SCREEN(...) ((nav_MarkList)LIST(nav_Mark, __VA_ARGS__))
#define BROADCAST_SCREEN SCREEN(MARK(12, 2, "*** BROADCAST ***"))

// The answer lasts until the next call.
static const nav_Action *see(nav_Job *job, nav_MarkList screen) {
  static nav_Action answer = {.kind = nav_Action_wait};
  Terminal terminal = {0};
  for (const nav_Mark *mark = screen.data; mark < screen.data + screen.size; mark++) {
    terminal_type(&terminal, mark->row, mark->column, mark->text.data, mark->text.size);
  }
  nav_drop_Action(&answer);
  answer = nav_Job_see(job, (nav_Bytes){(const uint8_t *)terminal.screen, sizeof terminal.screen});
  return &answer;
}

static bool sends(const nav_Action *action, int key) {
  return action->kind == nav_Action_send && action->send.key == key;
}

static bool submits(const nav_Action *action, int key) {
  return action->kind == nav_Action_submit && action->submit.key == key;
}

static bool reconnects(const nav_Action *action, nav_Trouble trouble) {
  return action->kind == nav_Action_reconnect && action->reconnect == trouble;
}

static bool finishes(const nav_Action *action, int outcome) {
  return action->kind == nav_Action_finished && action->finished.kind == outcome;
}
