// Tests the library from C, through the example's gateway.
#include <pthread.h>
#include <string.h>
#include "check.h"
#include "gateway.h"

static const nav_Limits limits = {.max_surprises = 3, .max_page_turns = 100};

static nav_JobOrStartError begin(const nav_Chart *chart, const char *reference, bool is_recovery) {
  nav_Input inputs[] = {
    input("from", "1001"), input("to", "2002"), input("amount", "7.50"), input("reference", reference),
  };
  return (is_recovery ? nav_Job_recover : nav_Job_start)(chart, str("transfer"), (nav_InputSlice){inputs, 4}, &limits);
}

// Returns the kind of outcome.
static int transfer(const nav_Chart *chart, Terminal *terminal, const char *reference, bool is_recovery) {
  nav_JobOrStartError job = begin(chart, reference, is_recovery);
  CHECK(job.kind == nav_JobOrStartError_ok);
  nav_Outcome outcome = run_job(&job.ok, terminal, NULL);
  int kind = outcome.kind;
  nav_drop_Outcome(&outcome);
  nav_drop_Job(&job.ok);
  return kind;
}

static void *test_each_mishap_at_each_key(void *chart) {
  enum { SUBMIT = 4 };
  for (Mishap mishap = NO_MISHAP; mishap <= SIGN_OFF; mishap++) {
    for (int at = 1; at <= SUBMIT; at++) {
      Terminal terminal = {.mishap = mishap, .mishap_at = at, .form.reference = "LEFT-BEHIND!"};
      terminal_connect(&terminal);
      int expected = at < SUBMIT || mishap == NO_MISHAP || mishap == BROADCAST ? nav_Outcome_done
        : mishap == LOSE_KEY || mishap == BUSY ? nav_Outcome_needs_person
        : nav_Outcome_found;
      CHECK(transfer(chart, &terminal, "R1", false) == expected);
      CHECK(terminal.payment_count == (expected == nav_Outcome_needs_person ? 0 : 1));
      if (terminal.payment_count) CHECK(strcmp(terminal.ledger[0].reference, "R1") == 0);
    }
  }
  return NULL;
}

static void test_threads_share_a_chart(nav_Chart *chart) {
  pthread_t threads[8];
  for (int i = 0; i < 8; i++) CHECK(pthread_create(&threads[i], NULL, test_each_mishap_at_each_key, chart) == 0);
  for (int i = 0; i < 8; i++) pthread_join(threads[i], NULL);
}

static void test_recovery_never_submits(const nav_Chart *chart) {
  Terminal terminal = {0};
  terminal_connect(&terminal);
  CHECK(transfer(chart, &terminal, "R1", false) == nav_Outcome_done);
  CHECK(transfer(chart, &terminal, "R1", true) == nav_Outcome_found);
  CHECK(transfer(chart, &terminal, "R2", true) == nav_Outcome_needs_person);
  CHECK(terminal.payment_count == 1);
}

// Three keys lead to the list, four turn its pages, and the last picks.
static void test_a_payee_is_picked_after_each_mishap(const nav_Chart *chart) {
  for (Mishap mishap = NO_MISHAP; mishap <= SIGN_OFF; mishap++) {
    for (int at = 1; at <= 8; at++) {
      Terminal terminal = {.mishap = mishap, .mishap_at = at};
      terminal_connect(&terminal);
      nav_Input inputs[] = {input("customer", "C1"), input("payee", "BAKER")};
      nav_JobOrStartError job = nav_Job_start(chart, str("show payee"), (nav_InputSlice){inputs, 2}, &limits);
      CHECK(job.kind == nav_JobOrStartError_ok);
      nav_Outcome outcome = run_job(&job.ok, &terminal, NULL);
      CHECK(outcome.kind == nav_Outcome_done && terminal.place == PAYEE && terminal.payee == 1);
      nav_drop_Outcome(&outcome);
      nav_drop_Job(&job.ok);
    }
  }
}

static void check_refused(const nav_Chart *chart, const char *reference, nav_StartProblem problem) {
  nav_JobOrStartError job = begin(chart, reference, false);
  CHECK(job.kind == nav_JobOrStartError_failed && job.failed.problem == problem);
  nav_drop_StartError(&job.failed);
}

static void test_bad_values(const nav_Chart *chart) {
  check_refused(chart, "1234567890123", nav_StartProblem_too_long);
  check_refused(chart, "R1\r", nav_StartProblem_untypeable);
  check_refused(chart, "R\xFF", nav_StartProblem_untypeable);
  check_refused(chart, "", nav_StartProblem_blank);
}

static void test_faulty_map(void) {
  nav_Description narrow = bank_map;
  narrow.grid.columns = 40;
  nav_ChartOrMapError chart = nav_Chart_new(&narrow);
  CHECK(chart.kind == nav_ChartOrMapError_failed && chart.failed.problem == nav_MapProblem_off_the_grid);
  nav_drop_MapError(&chart.failed);
}

static void test_blind_submit(void) {
  nav_Task task = {
    .name = TEXT("confirm anything"),
    .route = {.steps = LIST(nav_Step, {.screen = TEXT("confirm"), .key = PF10}), .goal = TEXT("posted")},
  };
  nav_Description map = bank_map;
  map.tasks = (nav_TaskList){&task, 1, 0};
  nav_ChartOrMapError chart = nav_Chart_new(&map);
  CHECK(chart.kind == nav_ChartOrMapError_failed && chart.failed.problem == nav_MapProblem_blind_submit);
  nav_drop_MapError(&chart.failed);
}

static void test_bad_screens_after_the_chart_is_freed(nav_Chart *chart) {
  nav_JobOrStartError job = begin(chart, "R1", false);
  CHECK(job.kind == nav_JobOrStartError_ok);
  nav_drop_Chart(chart);

  uint8_t noise[ROWS * COLUMNS];
  memset(noise, 0xFF, sizeof noise);
  nav_Bytes screens[] = {{noise, sizeof noise}, {noise, 0}, {NULL, 0}};
  for (int i = 0; i < 3; i++) {
    nav_Action action = nav_Job_see(&job.ok, screens[i]);
    CHECK(action.kind == nav_Action_wait && action.wait == nav_Trouble_unknown_screen);
  }

  nav_Outcome outcome = nav_Job_give_up(&job.ok);
  CHECK(outcome.kind == nav_Outcome_failed && outcome.failed == nav_Trouble_interrupted);
  nav_drop_Job(&job.ok);
}

int main(void) {
  nav_ChartOrMapError chart = nav_Chart_new(&bank_map);
  CHECK(chart.kind == nav_ChartOrMapError_ok);
  test_threads_share_a_chart(&chart.ok);
  test_recovery_never_submits(&chart.ok);
  test_a_payee_is_picked_after_each_mishap(&chart.ok);
  test_bad_values(&chart.ok);
  test_faulty_map();
  test_blind_submit();
  test_bad_screens_after_the_chart_is_freed(&chart.ok);
}
