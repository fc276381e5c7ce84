// Makes a few transfers on an application that misbehaves, lists them, and looks at two payees.
#include "gateway.h"

static void print_reading(const char *verdict, const nav_Reading *reading) {
  printf("  => %s", verdict);
  for (size_t i = 0; i < reading->fields.size; i++) {
    printf(", %.*s %.*s", SHOW(reading->fields.data[i].field), SHOW(reading->fields.data[i].text));
  }
  for (size_t row = 0; row < reading->rows.size; row++) {
    printf("\n    ");
    for (size_t i = 0; i < reading->columns.size; i++) {
      printf(" %.*s=%.*s", SHOW(reading->columns.data[i]), SHOW(reading->rows.data[row].data[i]));
    }
  }
  printf("\n");
}

static void run_task(const nav_Chart *chart, Terminal *terminal, const char *task, nav_InputSlice inputs) {
  nav_Limits limits = {.max_surprises = 3, .max_page_turns = 100};
  nav_JobOrStartError job = nav_Job_start(chart, str(task), inputs, &limits);
  if (job.kind == nav_JobOrStartError_failed) {
    nav_Text message = nav_StartError_message(&job.failed);
    printf("  => not started: %.*s\n", SHOW(message));
    nav_drop_Text(&message);
    nav_drop_StartError(&job.failed);
    return;
  }

  nav_Outcome outcome = run_job(&job.ok, terminal, stdout);
  switch (outcome.kind) {
  case nav_Outcome_done: print_reading("done", &outcome.done); break;
  case nav_Outcome_found: print_reading("found by the lookup", &outcome.found); break;
  case nav_Outcome_refused: print_reading("refused", &outcome.refused); break;
  case nav_Outcome_failed: printf("  => failed: %.*s\n", SHOW(nav_Trouble_message(outcome.failed))); break;
  case nav_Outcome_needs_person:
    printf("  => needs a person: %.*s\n", SHOW(nav_Trouble_message(outcome.needs_person)));
  }
  nav_drop_Outcome(&outcome);
  nav_drop_Job(&job.ok);
}

int main(void) {
  nav_ChartOrMapError chart = nav_Chart_new(&bank_map);
  if (chart.kind == nav_ChartOrMapError_failed) {
    nav_Text message = nav_MapError_message(&chart.failed);
    fprintf(stderr, "The map is faulty: %.*s\n", SHOW(message));
    nav_drop_Text(&message);
    nav_drop_MapError(&chart.failed);
    return 1;
  }

  // In each of these, the submit is the fourth key.
  struct { const char *story, *amount, *reference; Mishap mishap; int at; } transfers[] = {
    {"All goes well", "1250.00", "RENT-01", NO_MISHAP, 0},
    {"A broadcast interrupts", "80.00", "GAS-02", BROADCAST, 3},
    {"The application is busy", "31.00", "POWER-08", BUSY, 3},
    {"The application crashes on the way", "42.10", "WATER-03", ABEND, 2},
    {"The answer to the submit is lost", "9.99", "PHONE-04", LOSE_ANSWER, 4},
    {"The submit itself is lost", "15.00", "GYM-05", LOSE_KEY, 4},
    {"The bank says no", "9000.00", "CAR-06", NO_MISHAP, 0},
    {"The reference is too long", "5.00", "NEWSPAPERS-07", NO_MISHAP, 0},
  };

  Terminal terminal = {0};
  terminal_connect(&terminal);
  for (size_t i = 0; i < sizeof transfers / sizeof *transfers; i++) {
    printf("%s:\n", transfers[i].story);
    terminal.mishap = transfers[i].mishap;
    terminal.mishap_at = terminal.key_count + transfers[i].at;
    nav_Input inputs[] = {
      input("from", "10442871"), input("to", "20993310"),
      input("amount", transfers[i].amount), input("reference", transfers[i].reference),
    };
    run_task(&chart.ok, &terminal, "transfer", (nav_InputSlice){inputs, 4});
  }

  printf("The account's history:\n");
  nav_Input account = input("account", "10442871");
  run_task(&chart.ok, &terminal, "history", (nav_InputSlice){&account, 1});

  const char *payees[] = {"BAKER", "EVANS"};
  for (int i = 0; i < 2; i++) {
    printf("The payee %s:\n", payees[i]);
    nav_Input inputs[] = {input("customer", "C-7731"), input("payee", payees[i])};
    run_task(&chart.ok, &terminal, "show payee", (nav_InputSlice){inputs, 2});
  }
  nav_drop_Chart(&chart.ok);
}
