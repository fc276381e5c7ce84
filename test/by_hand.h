// Helpers for tests that change the example's bank map, and paint screens by hand.
#include <string.h>
#include "check.h"
#include "gateway.h"

// A copy of the bank's map, which a test may change. These are its parts, with room for more.
static nav_Description map;
static nav_Screen screens[16];
static nav_Task tasks[4];
static nav_Step steps[4][2];

static nav_Task *const transfer_task = &tasks[1], *const payee_task = &tasks[2];
static nav_Step *const history_steps = steps[0], *const transfer_steps = steps[1], *const payee_steps = steps[2];
static nav_Pick *const payee_pick = &steps[2][1].pick.value;

// What the next job starts with.
static nav_Limits limits;

// The job that's being tested, which lasts until the next one starts or the test ends.
static nav_Job job;
static bool has_job;

static inline void reset_map(void) {
  map = bank_map;
  map.screens.data = memcpy(screens, map.screens.data, map.screens.size * sizeof *screens);
  map.tasks.data = memcpy(tasks, map.tasks.data, map.tasks.size * sizeof *tasks);
  for (size_t i = 0; i < map.tasks.size; i++) {
    nav_StepList *own = &tasks[i].route.steps;
    own->data = memcpy(steps[i], own->data, own->size * sizeof *own->data);
  }
}

static inline void drop_job(void) {
  if (has_job) nav_drop_Job(&job);
  has_job = false;
}

// Each test gets the bank's own map and the usual limits, so tests can run in any order.
#define RUN(test) (reset_map(), limits = (nav_Limits){.max_surprises = 3, .max_page_turns = 50}, test, drop_job())

#define BINDINGS(...) ((nav_BindingList)LIST(nav_Binding, __VA_ARGS__))

static inline bool is_text(nav_Text text, const char *expected) {
  return text.size == strlen(expected) && memcmp(text.data, expected, text.size) == 0;
}

static inline nav_Screen *screen_named(const char *name) {
  nav_Screen *screen = screens;
  while (!is_text(screen->name, name)) CHECK(++screen < screens + map.screens.size);
  return screen;
}

static inline bool loads(void) {
  nav_ChartOrMapError chart = nav_Chart_new(&map);
  if (chart.kind == nav_ChartOrMapError_ok) nav_drop_Chart(&chart.ok);
  else nav_drop_MapError(&chart.failed);
  return chart.kind == nav_ChartOrMapError_ok;
}

static inline bool is_refused(nav_MapProblem problem, const char *place) {
  nav_ChartOrMapError chart = nav_Chart_new(&map);
  if (chart.kind == nav_ChartOrMapError_ok) {
    nav_drop_Chart(&chart.ok);
    return false;
  }
  bool is_expected = chart.failed.problem == problem && is_text(chart.failed.place, place);
  nav_drop_MapError(&chart.failed);
  return is_expected;
}

// `begin` is nav_Job_start or nav_Job_recover.
static inline nav_JobOrStartError try_begin(__typeof__(nav_Job_start) *begin, const char *task, nav_InputSlice inputs) {
  nav_ChartOrMapError chart = nav_Chart_new(&map);
  CHECK(chart.kind == nav_ChartOrMapError_ok);
  nav_JobOrStartError begun = begin(&chart.ok, str(task), inputs, &limits);
  nav_drop_Chart(&chart.ok);
  return begun;
}

static inline void use_job(nav_JobOrStartError begun) {
  CHECK(begun.kind == nav_JobOrStartError_ok);
  drop_job();
  job = begun.ok;
  has_job = true;
}

#define INPUTS(...) ((nav_InputSlice){(nav_Input[]){__VA_ARGS__}, sizeof((nav_Input[]){__VA_ARGS__}) / sizeof(nav_Input)})
#define TRANSFER_INPUTS(reference) \
  INPUTS(input("from", "1001"), input("to", "2002"), input("amount", "25.00"), input("reference", reference))
#define PAYEE_INPUTS(payee) INPUTS(input("customer", "C1"), input("payee", payee))

static inline void start(const char *task, nav_InputSlice inputs) { use_job(try_begin(nav_Job_start, task, inputs)); }
static inline void start_history(void) { start("history", INPUTS(input("account", "1001"))); }
static inline void start_transfer(void) { start("transfer", TRANSFER_INPUTS("R1")); }

// A screen is given as the texts that it shows.
#define SCREEN(...) ((nav_MarkList)LIST(nav_Mark, __VA_ARGS__))
#define BROADCAST_SCREEN SCREEN(MARK(12, 2, "*** BROADCAST ***"))
#define BUSY_SCREEN SCREEN(MARK(12, 2, "SYSTEM BUSY - PLEASE RETRY"))

#define PAYMENT MARK(3, 20, "1001"), MARK(4, 20, "2002"), MARK(5, 20, "25.00"), MARK(6, 20, "R1")
#define OTHER_PAYMENT MARK(3, 20, "7777"), MARK(4, 20, "2002"), MARK(5, 20, "9000.00"), MARK(6, 20, "OTHER")
#define MENU_SCREEN SCREEN(MARK(1, 30, "MAIN MENU"))
#define INQUIRY_SCREEN SCREEN(MARK(1, 30, "ACCOUNT INQUIRY"))
#define FORM_SCREEN SCREEN(MARK(1, 30, "FUNDS TRANSFER"))
#define CONFIRM_SCREEN SCREEN(MARK(1, 30, "CONFIRM TRANSFER"), PAYMENT)
#define POSTED_SCREEN SCREEN(MARK(1, 30, "TRANSFER POSTED"), PAYMENT)

#define HISTORY_SCREEN(page, ...) \
  SCREEN(MARK(1, 30, "PAYMENT HISTORY"), MARK(1, 75, page), MARK(3, 20, "1001"), __VA_ARGS__)
#define RECORD(row, reference) MARK(row, 2, reference), MARK(row, 20, "2002"), MARK(row, 32, "25.00")
#define A1_TO_A3 RECORD(6, "A1"), RECORD(7, "A2"), RECORD(8, "A3")
#define FULL_HISTORY_1 HISTORY_SCREEN("1", A1_TO_A3)
#define LAST_HISTORY_2 HISTORY_SCREEN("2", RECORD(6, "A4"), END)

#define CUSTOMER_SCREEN SCREEN(MARK(1, 30, "CUSTOMER INQUIRY"))
#define PAYEE_SCREEN(name, status) SCREEN(MARK(1, 30, "PAYEE DETAILS"), MARK(3, 20, name), MARK(4, 20, status))
#define END MARK(24, 2, "END OF LIST")

// A page of payees has its number, three names, and any other texts, which are painted last.
#define PAGE(number, first, second, third, ...) \
  SCREEN(MARK(1, 30, "PAYEE LIST"), MARK(1, 75, number), MARK(3, 20, "C1"), \
         MARK(6, 6, first), MARK(7, 6, second), MARK(8, 6, third), __VA_ARGS__)
#define PAGE_1(...) PAGE("1", "ADAMS", "BAKER", "CLARK", __VA_ARGS__)
#define PAGE_2(...) PAGE("2", "DAVIS", "", "EVANS", __VA_ARGS__)
#define PAGE_3(...) PAGE("3", "FOX", "", "", __VA_ARGS__)

// Shows the job a screen. The answer lasts until the next call.
static inline const nav_Action *on(nav_MarkList screen) {
  static nav_Action answer = {.kind = nav_Action_wait};
  Terminal terminal = {0};
  for (const nav_Mark *mark = screen.data; mark < screen.data + screen.size; mark++) {
    terminal_type(&terminal, mark->row, mark->column, mark->text.data, mark->text.size);
  }
  nav_drop_Action(&answer);
  answer = nav_Job_see(&job, (nav_Bytes){(const uint8_t *)terminal.screen, sizeof terminal.screen});
  return &answer;
}

static inline bool sends(const nav_Action *action, int key) {
  return action->kind == nav_Action_send && action->send.key == key;
}

static inline bool submits(const nav_Action *action, int key) {
  return action->kind == nav_Action_submit && action->submit.key == key;
}

static inline bool reconnects(const nav_Action *action, nav_Trouble trouble) {
  return action->kind == nav_Action_reconnect && action->reconnect == trouble;
}

static inline bool finishes(const nav_Action *action, int outcome) {
  return action->kind == nav_Action_finished && action->finished.kind == outcome;
}

static inline bool turns(const nav_Action *action, int key) {
  return sends(action, key) && action->send.entries.size == 0;
}

static inline bool is_entry(nav_Entry entry, int row, int column, const char *text) {
  return entry.row == row && entry.column == column && is_text(entry.text, text);
}

static inline bool picks(const nav_Action *action, int row) {
  return sends(action, ENTER) && action->send.entries.size == 1 && is_entry(action->send.entries.data[0], row, 2, "S ");
}

static inline bool waits(const nav_Action *action) {
  return action->kind == nav_Action_wait && action->wait == nav_Trouble_unchanged_screen;
}

static inline bool fails(const nav_Action *action, nav_Trouble trouble) {
  return finishes(action, nav_Outcome_failed) && action->finished.failed == trouble;
}

static inline bool needs_person(const nav_Action *action, nav_Trouble trouble) {
  return finishes(action, nav_Outcome_needs_person) && action->finished.needs_person == trouble;
}

#define REFERENCES(...) ((const char *[]){__VA_ARGS__, NULL})

// Whether the job is done, with just the records that have these references, in order.
static inline bool gives(const nav_Action *action, const char **references) {
  if (!finishes(action, nav_Outcome_done)) return false;
  nav_TextListList rows = action->finished.done.rows;
  for (size_t i = 0; i < rows.size; i++) {
    if (!references[i] || !is_text(rows.data[i].data[0], references[i])) return false;
  }
  return !references[rows.size];
}

static inline bool gives_a1_to_a4(const nav_Action *action) { return gives(action, REFERENCES("A1", "A2", "A3", "A4")); }

// Whether a timeout now has the job ask for a new session.
static inline bool reconnects_on_timeout(void) {
  nav_Action action = nav_Job_timed_out(&job);
  return reconnects(&action, nav_Trouble_no_answer);
}
