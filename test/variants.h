// Helpers for tests that change the example's bank map, and paint screens by hand.
#include <string.h>
#include "check.h"
#include "gateway.h"

// A copy of the bank's map, which each test resets and then changes.
static nav_Description map;
static nav_Screen screens[16];
static nav_Task tasks[4];

static void copy_bank_map(void) {
  map = bank_map;
  map.screens.data = memcpy(screens, map.screens.data, map.screens.size * sizeof *screens);
  map.tasks.data = memcpy(tasks, map.tasks.data, map.tasks.size * sizeof *tasks);
}

#define BINDINGS(...) ((nav_BindingList)LIST(nav_Binding, __VA_ARGS__))

static bool is_text(nav_Text text, const char *expected) {
  return text.size == strlen(expected) && memcmp(text.data, expected, text.size) == 0;
}

static nav_Screen *screen_named(const char *name) {
  nav_Screen *screen = screens;
  while (!is_text(screen->name, name)) CHECK(++screen < screens + map.screens.size);
  return screen;
}

static bool loads(void) {
  nav_ChartOrMapError chart = nav_Chart_new(&map);
  if (chart.kind == nav_ChartOrMapError_ok) nav_drop_Chart(&chart.ok);
  else nav_drop_MapError(&chart.failed);
  return chart.kind == nav_ChartOrMapError_ok;
}

static bool is_refused(nav_MapProblem problem, const char *place) {
  nav_ChartOrMapError chart = nav_Chart_new(&map);
  if (chart.kind == nav_ChartOrMapError_ok) {
    nav_drop_Chart(&chart.ok);
    return false;
  }
  bool is_expected = chart.failed.problem == problem && is_text(chart.failed.place, place);
  nav_drop_MapError(&chart.failed);
  return is_expected;
}

// A screen is given as the texts that it shows.
#define SCREEN(...) ((nav_MarkList)LIST(nav_Mark, __VA_ARGS__))
#define BROADCAST_SCREEN SCREEN(MARK(12, 2, "*** BROADCAST ***"))
#define BUSY_SCREEN SCREEN(MARK(12, 2, "SYSTEM BUSY - PLEASE RETRY"))

#define PAYMENT MARK(3, 20, "1001"), MARK(4, 20, "2002"), MARK(5, 20, "25.00"), MARK(6, 20, "R1")
#define OTHER_PAYMENT MARK(3, 20, "7777"), MARK(4, 20, "2002"), MARK(5, 20, "9000.00"), MARK(6, 20, "OTHER")
#define MENU_SCREEN SCREEN(MARK(1, 30, "MAIN MENU"))
#define INQUIRY_SCREEN SCREEN(MARK(1, 30, "ACCOUNT INQUIRY"))
#define FORM_SCREEN SCREEN(MARK(1, 30, "FUNDS TRANSFER"))
#define CONFIRM_SCREEN SCREEN(MARK(1, 30, "CONFIRM TRANSFER"), PAYMENT)
#define POSTED_SCREEN SCREEN(MARK(1, 30, "TRANSFER POSTED"), PAYMENT)

#define HISTORY_SCREEN(page, ...) \
  SCREEN(MARK(1, 30, "PAYMENT HISTORY"), MARK(1, 75, page), MARK(3, 20, "1001"), __VA_ARGS__)
#define RECORD(row, reference) MARK(row, 2, reference), MARK(row, 20, "2002"), MARK(row, 32, "25.00")
#define FULL_HISTORY_1 HISTORY_SCREEN("1", RECORD(6, "A1"), RECORD(7, "A2"), RECORD(8, "A3"))
#define LAST_HISTORY_2 HISTORY_SCREEN("2", RECORD(6, "A4"), END)

#define CUSTOMER_SCREEN SCREEN(MARK(1, 30, "CUSTOMER INQUIRY"))
#define PAYEE_SCREEN(name, status) SCREEN(MARK(1, 30, "PAYEE DETAILS"), MARK(3, 20, name), MARK(4, 20, status))
#define END MARK(24, 2, "END OF LIST")

// A page of payees has its number, three names, and any other texts, which are painted last.
#define PAGE(number, first, second, third, ...) \
  SCREEN(MARK(1, 30, "PAYEE LIST"), MARK(1, 75, number), MARK(3, 20, "C1"), \
         MARK(6, 6, first), MARK(7, 6, second), MARK(8, 6, third), __VA_ARGS__)
#define PAGE_1(...) PAGE("1", "ADAMS", "BAKER", "CLARK", __VA_ARGS__)
#define PAGE_2(...) PAGE("2", "DAVIS", "", "EVANS", __VA_ARGS__)
#define PAGE_3(...) PAGE("3", "FOX", "", "", __VA_ARGS__)

// The answer lasts until the next call.
static const nav_Action *see(nav_Job *job, nav_MarkList screen) {
  static nav_Action answer = {.kind = nav_Action_wait};
  Terminal terminal = {0};
  for (const nav_Mark *mark = screen.data; mark < screen.data + screen.size; mark++) {
    terminal_type(&terminal, mark->row, mark->column, mark->text.data, mark->text.size);
  }
  nav_drop_Action(&answer);
  answer = nav_Job_see(job, (nav_Bytes){(const uint8_t *)terminal.screen, sizeof terminal.screen});
  return &answer;
}

static bool sends(const nav_Action *action, int key) {
  return action->kind == nav_Action_send && action->send.key == key;
}

static bool submits(const nav_Action *action, int key) {
  return action->kind == nav_Action_submit && action->submit.key == key;
}

static bool reconnects(const nav_Action *action, nav_Trouble trouble) {
  return action->kind == nav_Action_reconnect && action->reconnect == trouble;
}

static bool finishes(const nav_Action *action, int outcome) {
  return action->kind == nav_Action_finished && action->finished.kind == outcome;
}

static inline bool turns(const nav_Action *action, int key) {
  return sends(action, key) && action->send.entries.size == 0;
}

static inline bool is_entry(nav_Entry entry, int row, int column, const char *text) {
  return entry.row == row && entry.column == column && is_text(entry.text, text);
}

static inline bool picks(const nav_Action *action, int row) {
  return sends(action, ENTER) && action->send.entries.size == 1 && is_entry(action->send.entries.data[0], row, 2, "S ");
}

static inline bool waits(const nav_Action *action) {
  return action->kind == nav_Action_wait && action->wait == nav_Trouble_unchanged_screen;
}

static inline bool fails(const nav_Action *action, nav_Trouble trouble) {
  return finishes(action, nav_Outcome_failed) && action->finished.failed == trouble;
}

static inline bool needs_person(const nav_Action *action, nav_Trouble trouble) {
  return finishes(action, nav_Outcome_needs_person) && action->finished.needs_person == trouble;
}

static inline bool gives_a1_to_a4(const nav_Action *action) {
  if (!finishes(action, nav_Outcome_done) || action->finished.done.rows.size != 4) return false;
  const nav_TextList *rows = action->finished.done.rows.data;
  return is_text(rows[0].data[0], "A1") && is_text(rows[1].data[0], "A2")
    && is_text(rows[2].data[0], "A3") && is_text(rows[3].data[0], "A4");
}
