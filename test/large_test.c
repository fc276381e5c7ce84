// Walks through a chain of 2,000 screens, reads a list of a million records, and picks from it.
#include <string.h>
#include <time.h>
#include "check.h"
#include "nav_map.h"

enum { SCREENS = 2000, PAGES = 50000, PAGE_SIZE = 20, ENTER = 1, NEXT = 2, BACK = 3 };

static char names[SCREENS][8], cells[24][80];
static nav_Mark marks[SCREENS];
static nav_Move moves[SCREENS];
static nav_Screen screens[SCREENS];

static nav_Listing listing = {
  .columns = LIST(nav_Field, FIELD("number", 2, 1, 10), FIELD("payee", 2, 12, 40), FIELD("amount", 2, 60, 12)),
  .rows_per_page = PAGE_SIZE,
  .next_key = NEXT,
  .end = {.kind = nav_ListEnd_last_page_shows, .last_page_shows = MARK(24, 1, "END")},
};

static nav_Task tasks[] = {
  {.name = TEXT("all"), .only_reads = true,
   .route = {.steps = LIST(nav_Step, {.screen = TEXT("S1998"), .key = ENTER}), .goal = TEXT("S1999")}},

  {.name = TEXT("one"), .only_reads = true,
   .route = {
     .steps = LIST(nav_Step,
       {.screen = TEXT("S1998"), .key = ENTER},
       {.screen = TEXT("S1999"), .key = ENTER,
        .pick = SOME({
          .matches = LIST(nav_Binding, INPUT("number", "number")),
          .selection = FIELD("select", 2, 75, 2),
          .text = TEXT("S"),
          .back_key = SOME(BACK),
        })}),
     .goal = TEXT("S0000"),
   }},
};

static nav_Text name_of(int screen) { return (nav_Text){names[screen], 5, 0}; }

static void put(int row, int column, const char *text) { memcpy(&cells[row - 1][column - 1], text, strlen(text)); }

static nav_Action show(nav_Job *job) { return nav_Job_see(job, (nav_Bytes){(uint8_t *)cells, sizeof cells}); }

static void check_sends(nav_Action action, int key) {
  CHECK(action.kind == nav_Action_send && action.send.key == key);
  nav_drop_Action(&action);
}

static void paint_page(int page) {
  for (int row = 0; row < PAGE_SIZE; row++) {
    char number[16];
    snprintf(number, sizeof number, "%07d", page * PAGE_SIZE + row);
    put(2 + row, 1, number);
    put(2 + row, 12, "NORTHERN WATER AND LIGHT");
    put(2 + row, 60, "104.20");
  }
  put(24, 1, page == PAGES - 1 ? "END" : "   ");
}

static void report(const char *what) {
  static clock_t latest;
  printf("%s: %.1f ms\n", what, (clock() - latest) * 1000.0 / CLOCKS_PER_SEC);
  latest = clock();
}

// The row is on the first page, so the job goes through every page and back.
static void test_picking(const nav_Chart *chart) {
  nav_Input number = {.name = TEXT("number"), .value = {(uint8_t *)"0000007", 7, 0}};
  nav_Limits limits = {.max_surprises = 0, .max_page_turns = 2 * (PAGES - 1)};
  nav_JobOrStartError job = nav_Job_start(chart, (nav_Str){"one", 3}, (nav_InputSlice){&number, 1}, &limits);
  CHECK(job.kind == nav_JobOrStartError_ok);
  put(1, 1, names[SCREENS - 2]);
  check_sends(show(&job.ok), ENTER);

  put(1, 1, names[SCREENS - 1]);
  for (int page = 0; page < PAGES - 1; page++) {
    paint_page(page);
    check_sends(show(&job.ok), NEXT);
  }
  for (int page = PAGES - 1; page > 0; page--) {
    paint_page(page);
    check_sends(show(&job.ok), BACK);
  }
  paint_page(0);
  nav_Action pick = show(&job.ok);
  report("50,000 pages and back");

  CHECK(pick.kind == nav_Action_send && pick.send.entries.size == 1 && pick.send.entries.data[0].row == 2 + 7);
  check_sends(pick, ENTER);
  nav_drop_Job(&job.ok);
}

int main(void) {
  for (int i = 0; i < SCREENS; i++) {
    snprintf(names[i], sizeof names[i], "S%04d", i);
    marks[i] = (nav_Mark){.row = 1, .column = 1, .text = name_of(i)};
    moves[i] = (nav_Move){.key = ENTER, .to = name_of((i + 1) % SCREENS)};
    screens[i] = (nav_Screen){.name = name_of(i), .marks = {&marks[i], 1, 0}, .moves = {&moves[i], 1, 0}};
  }
  screens[SCREENS - 1].listing = (nav_ListingOrNone)SOME(listing);
  nav_Description map = {.grid = {24, 80}, .screens = {screens, SCREENS, 0}, .tasks = {tasks, 2, 0}};
  nav_ChartOrMapError chart = nav_Chart_new(&map);
  CHECK(chart.kind == nav_ChartOrMapError_ok);
  report("checking the map");

  nav_Limits limits = {.max_surprises = 0, .max_page_turns = PAGES - 1};
  nav_JobOrStartError job = nav_Job_start(&chart.ok, (nav_Str){"all", 3}, (nav_InputSlice){0}, &limits);
  CHECK(job.kind == nav_JobOrStartError_ok);
  report("starting a job");

  memset(cells, ' ', sizeof cells);
  for (int i = 0; i < SCREENS - 1; i++) {
    put(1, 1, names[i]);
    check_sends(show(&job.ok), ENTER);
  }
  report("1,999 screens");

  put(1, 1, names[SCREENS - 1]);
  for (int page = 0; page < PAGES - 1; page++) {
    paint_page(page);
    check_sends(show(&job.ok), NEXT);
  }
  paint_page(PAGES - 1);
  nav_Action last = show(&job.ok);
  report("50,000 pages");

  CHECK(last.kind == nav_Action_finished && last.finished.kind == nav_Outcome_done);
  nav_TextListList rows = last.finished.done.rows;
  CHECK(rows.size == PAGES * PAGE_SIZE);
  for (int i = 0; i < PAGES * PAGE_SIZE; i++) {
    char number[16];
    snprintf(number, sizeof number, "%07d", i);
    CHECK(rows.data[i].data[0].size == 7 && memcmp(rows.data[i].data[0].data, number, 7) == 0);
  }

  nav_drop_Action(&last);
  nav_drop_Job(&job.ok);
  test_picking(&chart.ok);
  nav_drop_Chart(&chart.ok);
}
