// Tests picks on variants of the example's bank map, on screens that are painted by hand.
#include "by_hand.h"

enum { NO_BACK_KEY, BACK_KEY };

static void drop_the_back_key(void) { payee_pick->back_key.is_some = false; }

// Starts a job, and takes its first step.
static void ask_for_payees(const char *task, const char *payee) {
  start(task, PAYEE_INPUTS(payee));
  CHECK(sends(on(CUSTOMER_SCREEN), ENTER));
}

static void show_payee(const char *payee) { ask_for_payees("show payee", payee); }

static void test_the_first_page_with_a_match_is_picked_from(void) {
  drop_the_back_key();
  show_payee("EVANS");
  CHECK(turns(on(PAGE_1()), PF8));
  CHECK(waits(on(PAGE_1())));
  CHECK(sends(on(BROADCAST_SCREEN), CLEAR));
  CHECK(picks(on(PAGE_2()), 8));
  CHECK(waits(on(PAGE_2(MARK(8, 2, "S")))));
  const nav_Action *last = on(PAYEE_SCREEN("EVANS", "ACTIVE"));
  CHECK(finishes(last, nav_Outcome_done) && last->finished.done.rows.size == 0);
}

static void test_the_goal_has_its_own_pages_and_turns(void) {
  drop_the_back_key();
  payee_task->route.goal = (nav_Text)TEXT("history");
  payee_task->route.goal_checks.size = 0;
  limits.max_page_turns = 1;
  show_payee("EVANS");
  CHECK(turns(on(PAGE_1()), PF8));
  CHECK(picks(on(PAGE_2()), 8));
  CHECK(turns(on(SCREEN(MARK(1, 30, "PAYMENT HISTORY"), MARK(1, 75, "1"), MARK(6, 2, "R1"))), PF8));
  const nav_Action *last = on(SCREEN(MARK(1, 30, "PAYMENT HISTORY"), MARK(1, 75, "2"), MARK(6, 2, "R2"), END));
  CHECK(finishes(last, nav_Outcome_done));
  nav_TextListList rows = last->finished.done.rows;
  CHECK(rows.size == 2 && is_text(rows.data[0].data[0], "R1") && is_text(rows.data[1].data[0], "R2"));
}

static void read_to_the_end(void) {
  CHECK(turns(on(PAGE_1()), PF8));
  CHECK(turns(on(PAGE_2()), PF8));
  CHECK(turns(on(PAGE_3(END)), PF7));
}

static void test_a_back_key_reads_the_whole_list_first(void) {
  limits.max_page_turns = 4;
  show_payee("BAKER");
  read_to_the_end();
  CHECK(waits(on(PAGE_3(END))));
  CHECK(turns(on(PAGE_2()), PF7));
  CHECK(picks(on(PAGE_1()), 7));

  limits.max_page_turns = 3;
  show_payee("BAKER");
  read_to_the_end();
  CHECK(fails(on(PAGE_2()), nav_Trouble_too_many_pages));

  limits.max_page_turns = 4;
  show_payee("FOX");
  CHECK(turns(on(PAGE_1()), PF8));
  CHECK(turns(on(PAGE_2()), PF8));
  CHECK(picks(on(PAGE_3(END)), 6));
}

static void test_a_changed_or_skipped_page_is_out_of_order(void) {
  nav_MarkList new_first = PAGE("1", "ABBOT", "ADAMS", "BAKER", );
  nav_MarkList new_second = PAGE("2", "CLARK", "DAVIS", "EVANS", );
  reset_map();
  show_payee("BAKER");
  read_to_the_end();
  CHECK(turns(on(PAGE_2()), PF7));
  CHECK(reconnects(on(new_first), nav_Trouble_page_out_of_order));
  CHECK(sends(on(CUSTOMER_SCREEN), ENTER));
  CHECK(turns(on(new_first), PF8));
  CHECK(turns(on(new_second), PF8));
  CHECK(turns(on(PAGE_3(END)), PF7));
  CHECK(turns(on(new_second), PF7));
  CHECK(picks(on(new_first), 8));

  drop_the_back_key();
  show_payee("FOX");
  CHECK(turns(on(PAGE_1()), PF8));
  CHECK(reconnects(on(PAGE_3(END)), nav_Trouble_page_out_of_order));
}

static void test_a_stray_screen_on_the_way_back(void) {
  show_payee("BAKER");
  read_to_the_end();
  CHECK(reconnects(on(MENU_SCREEN), nav_Trouble_unexpected_screen));
}

static void test_a_second_match_is_only_seen_with_a_back_key(void) {
  show_payee("BAKER");
  CHECK(turns(on(PAGE_1()), PF8));
  CHECK(fails(on(PAGE_2(MARK(6, 6, "BAKER"))), nav_Trouble_several_rows));

  drop_the_back_key();
  show_payee("BAKER");
  CHECK(picks(on(PAGE_1()), 7));
}

static void test_two_rows_on_a_page_or_none_at_all(bool has_back_key) {
  payee_pick->back_key.is_some = has_back_key;
  show_payee("BAKER");
  CHECK(fails(on(PAGE_1(MARK(8, 6, "BAKER"))), nav_Trouble_several_rows));

  show_payee("GREEN");
  CHECK(turns(on(PAGE_1()), PF8));
  CHECK(turns(on(PAGE_2()), PF8));
  CHECK(fails(on(PAGE_3(END)), nav_Trouble_no_such_row));
}

static void test_a_bad_name_is_refused(const char *payee, nav_StartProblem problem) {
  drop_the_back_key();
  nav_JobOrStartError refused = try_begin(nav_Job_start, "show payee", PAYEE_INPUTS(payee));
  CHECK(refused.kind == nav_JobOrStartError_failed && refused.failed.problem == problem);
  nav_drop_StartError(&refused.failed);
}

static void test_every_page_is_checked(void) {
  drop_the_back_key();
  show_payee("EVANS");
  CHECK(turns(on(PAGE_1(MARK(6, 2, "__"), MARK(7, 2, "__"), MARK(8, 2, "__"))), PF8));
  CHECK(reconnects(on(PAGE_2(MARK(3, 20, "C2"))), nav_Trouble_wrong_value));

  show_payee("EVANS");
  CHECK(reconnects(on(PAGE_1(MARK(8, 2, "D"))), nav_Trouble_wrong_value));
}

// Gives the list's screen a field at this place, which the step that picks fills.
static void fill_a_reason_at(int row, int column) {
  static nav_Field fields[] = {FIELD("customer", 3, 20, 8), FIELD("reason", 0, 0, 4)};
  static nav_Binding fill = FIXED("reason", "GW");
  fields[1].row = row;
  fields[1].column = column;
  screen_named("payees")->fields = (nav_FieldList){fields, 2, 0};
  payee_steps[1].fills = (nav_BindingList){&fill, 1, 0};
}

static void test_fills_are_only_typed_with_the_selection(void) {
  drop_the_back_key();
  fill_a_reason_at(20, 20);
  show_payee("EVANS");
  CHECK(turns(on(PAGE_1()), PF8));
  const nav_Action *action = on(PAGE_2());
  CHECK(sends(action, ENTER) && action->send.entries.size == 2);
  CHECK(is_entry(action->send.entries.data[0], 20, 20, "GW  ") && is_entry(action->send.entries.data[1], 8, 2, "S "));
}

// Suspends BAKER, hears no answer, and takes the lookup's first step.
static void suspend_with_no_answer(void) {
  reset_map();
  drop_the_back_key();
  screen_named("payees")->submit_keys = (nav_IntList)LIST(int64_t, PF10);
  nav_Step suspending[] = {payee_steps[0], payee_steps[1]};
  suspending[1].key = PF10;
  suspending[1].pick.value.text = (nav_Text)TEXT("X");
  suspending[1].pick.value.back_key.is_some = true;
  nav_Task task = {
    .name = TEXT("suspend payee"),
    .route = payee_task->route,
    .lookup = SOME({.route = payee_task->route, .matches = BINDINGS(INPUT("name", "payee"), FIXED("status", "SUSPENDED"))}),
  };
  task.route.steps.data = suspending;
  tasks[map.tasks.size++] = task;

  ask_for_payees("suspend payee", "BAKER");
  read_to_the_end();
  CHECK(turns(on(PAGE_2()), PF7));
  const nav_Action *action = on(PAGE_1());
  CHECK(submits(action, PF10) && action->submit.entries.size == 1);
  CHECK(is_entry(action->submit.entries.data[0], 7, 2, "X "));
  CHECK(reconnects_on_timeout());
  CHECK(sends(on(CUSTOMER_SCREEN), ENTER));
}

static void test_a_pick_submits_and_is_looked_up(void) {
  suspend_with_no_answer();
  CHECK(picks(on(PAGE_1()), 7));
  CHECK(finishes(on(PAYEE_SCREEN("BAKER", "SUSPENDED")), nav_Outcome_found));

  suspend_with_no_answer();
  CHECK(turns(on(PAGE("1", "ADAMS", "", "CLARK", )), PF8));
  CHECK(turns(on(PAGE_2()), PF8));
  CHECK(needs_person(on(PAGE_3(END)), nav_Trouble_no_such_row));

  suspend_with_no_answer();
  CHECK(needs_person(on(PAGE_1(MARK(8, 6, "BAKER"))), nav_Trouble_several_rows));
}

// Looks for FOX in a list that only says it's over when it's asked for another page.
static void ask_past_the_end(nav_ListEnd end, bool is_numbered) {
  reset_map();
  screen_named("payees")->listing.value.end = end;
  screen_named("payees")->listing.value.page_number.is_some = is_numbered;
  show_payee("FOX");
  CHECK(turns(on(PAGE_1()), PF8));
  CHECK(turns(on(PAGE_2()), PF8));
  CHECK(turns(on(PAGE_3()), PF8));
}

static void test_screens_past_the_end(void) {
  nav_ListEnd past_end = {.kind = nav_ListEnd_past_end_shows, .past_end_shows = END};
  ask_past_the_end(past_end, true);
  CHECK(picks(on(PAGE_3(END)), 6));

  ask_past_the_end(past_end, true);
  CHECK(turns(on(PAGE("3", "", "", "", END)), PF7));
  CHECK(picks(on(PAGE_3()), 6));

  ask_past_the_end((nav_ListEnd){.kind = nav_ListEnd_extra_page_shows, .extra_page_shows = END}, false);
  CHECK(turns(on(PAGE_3(END)), PF7));
  CHECK(waits(on(PAGE_3(END))));
  CHECK(picks(on(PAGE_3()), 6));
}

#define SECOND_STEP "task show payee, step 2"

static void test_bad_picks(void) {
  payee_task->route.steps = (nav_StepList){&payee_steps[1], 1, 0};
  CHECK(is_refused(nav_MapProblem_bad_pick, "task show payee, step 1"));

  reset_map();
  payee_pick->matches = BINDINGS(FIXED("name", "BAKER"));
  CHECK(is_refused(nav_MapProblem_bad_pick, SECOND_STEP));

  reset_map();
  payee_pick->text = (nav_Text)TEXT(" ");
  CHECK(is_refused(nav_MapProblem_bad_pick, SECOND_STEP));

  reset_map();
  screen_named("payees")->listing.is_some = false;
  CHECK(is_refused(nav_MapProblem_bad_pick, SECOND_STEP));
}

static void test_a_selection_is_in_the_row_of_every_column(void) {
  payee_pick->selection.row = 5;
  CHECK(is_refused(nav_MapProblem_bad_pick, SECOND_STEP));
  payee_pick->selection.row = 7;
  CHECK(is_refused(nav_MapProblem_bad_pick, SECOND_STEP));
  payee_pick->selection.row = 6;
  CHECK(loads());

  screen_named("payees")->listing.value.columns =
    (nav_FieldList)LIST(nav_Field, FIELD("name", 6, 6, 12), FIELD("account", 7, 20, 8));
  CHECK(is_refused(nav_MapProblem_bad_pick, SECOND_STEP));
}

static void test_a_pick_that_submits_needs_page_numbers(void) {
  screen_named("payees")->listing.value.page_number.is_some = false;
  CHECK(loads());

  screen_named("payees")->submit_keys = (nav_IntList)LIST(int64_t, PF10);
  payee_task->only_reads = false;
  payee_steps[1].key = PF10;
  payee_pick->text = (nav_Text)TEXT("X");
  CHECK(is_refused(nav_MapProblem_bad_pick, SECOND_STEP));

  screen_named("payees")->listing.value.page_number.is_some = true;
  CHECK(loads());
}

static void test_other_faults_in_a_pick(void) {
  payee_pick->matches = BINDINGS(INPUT("town", "payee"));
  CHECK(is_refused(nav_MapProblem_no_such_field, SECOND_STEP ", field town"));

  reset_map();
  payee_pick->text = (nav_Text)TEXT("SEL");
  CHECK(is_refused(nav_MapProblem_too_long, SECOND_STEP ", field select"));

  reset_map();
  payee_pick->selection.row = 23;
  CHECK(is_refused(nav_MapProblem_off_the_grid, SECOND_STEP ", field select"));

  reset_map();
  fill_a_reason_at(8, 3);
  CHECK(is_refused(nav_MapProblem_overlapping_fills, SECOND_STEP ", field reason"));

  reset_map();
  screen_named("payees")->submit_keys = (nav_IntList)LIST(int64_t, PF7);
  CHECK(is_refused(nav_MapProblem_stray_submit_key, SECOND_STEP));
  payee_pick->back_key.is_some = false;
  CHECK(loads());
}

static void test_a_name_that_fills_its_column_matches_a_longer_one(void) {
  show_payee("ACME TRADING");
  CHECK(picks(on(PAGE("1", "ACME TRADING 2", "", "", END)), 6));
  CHECK(reconnects(on(PAYEE_SCREEN("ACME TRADING 2", "ACTIVE")), nav_Trouble_wrong_value));
}

int main(void) {
  RUN(test_the_first_page_with_a_match_is_picked_from());
  RUN(test_the_goal_has_its_own_pages_and_turns());
  RUN(test_a_back_key_reads_the_whole_list_first());
  RUN(test_a_changed_or_skipped_page_is_out_of_order());
  RUN(test_a_stray_screen_on_the_way_back());
  RUN(test_a_second_match_is_only_seen_with_a_back_key());
  RUN(test_two_rows_on_a_page_or_none_at_all(NO_BACK_KEY));
  RUN(test_two_rows_on_a_page_or_none_at_all(BACK_KEY));
  RUN(test_a_bad_name_is_refused("", nav_StartProblem_blank));
  RUN(test_a_bad_name_is_refused("THIRTEEN LONG", nav_StartProblem_too_long));
  RUN(test_every_page_is_checked());
  RUN(test_fills_are_only_typed_with_the_selection());
  RUN(test_a_pick_submits_and_is_looked_up());
  RUN(test_screens_past_the_end());
  RUN(test_bad_picks());
  RUN(test_a_selection_is_in_the_row_of_every_column());
  RUN(test_a_pick_that_submits_needs_page_numbers());
  RUN(test_other_faults_in_a_pick());
  RUN(test_a_name_that_fills_its_column_matches_a_longer_one());
}
