// Tests variants of the example's bank map, on screens that are painted by hand.
#include "variants.h"

static nav_Step transfer_steps[2];

static void reset_map(void) {
  copy_bank_map();
  tasks[1].route.steps.data = memcpy(transfer_steps, tasks[1].route.steps.data, sizeof transfer_steps);
}

// The transfer is of 25.00, and the history is of the account that it's from.
static nav_Job start(const char *task, uint32_t max_surprises) {
  nav_Input account = input("account", "1001");
  nav_Input payment[] = {input("from", "1001"), input("to", "2002"), input("amount", "25.00"), input("reference", "R1")};
  nav_InputSlice inputs = strcmp(task, "history") == 0 ? (nav_InputSlice){&account, 1} : (nav_InputSlice){payment, 4};
  nav_Limits limits = {.max_surprises = max_surprises, .max_page_turns = 100};

  nav_ChartOrMapError chart = nav_Chart_new(&map);
  CHECK(chart.kind == nav_ChartOrMapError_ok);
  nav_JobOrStartError job = nav_Job_start(&chart.ok, str(task), inputs, &limits);
  CHECK(job.kind == nav_JobOrStartError_ok);
  nav_drop_Chart(&chart.ok);
  return job.ok;
}

static void confirm_and_dismiss_by_enter(void) {
  static int64_t enter = ENTER;
  reset_map();
  screen_named("confirm")->submit_keys = (nav_IntList){&enter, 1, 0};
  screen_named("broadcast")->dismiss_key.value = ENTER;
  transfer_steps[1].key = ENTER;
}

static void test_enter_is_held_back_before_the_confirmation(nav_MarkList interruption) {
  confirm_and_dismiss_by_enter();
  nav_Job job = start("transfer", 1);
  CHECK(sends(see(&job, FORM_SCREEN), ENTER));
  CHECK(reconnects(see(&job, interruption), nav_Trouble_unexpected_screen));
  CHECK(sends(see(&job, FORM_SCREEN), ENTER));
  CHECK(submits(see(&job, CONFIRM_SCREEN), ENTER));
  CHECK(finishes(see(&job, POSTED_SCREEN), nav_Outcome_done));
  nav_drop_Job(&job);
}

static void test_another_key_is_pressed_before_the_confirmation(void) {
  confirm_and_dismiss_by_enter();
  nav_Job job = start("transfer", 1);
  CHECK(sends(see(&job, FORM_SCREEN), ENTER));
  CHECK(sends(see(&job, INQUIRY_SCREEN), PF3));
  nav_drop_Job(&job);
}

static void test_enter_dismisses_a_broadcast_elsewhere(void) {
  confirm_and_dismiss_by_enter();
  nav_Job job = start("transfer", 3);
  CHECK(sends(see(&job, BROADCAST_SCREEN), ENTER));
  CHECK(sends(see(&job, MENU_SCREEN), ENTER));
  CHECK(sends(see(&job, BROADCAST_SCREEN), ENTER));
  CHECK(sends(see(&job, FORM_SCREEN), ENTER));
  CHECK(submits(see(&job, CONFIRM_SCREEN), ENTER));
  CHECK(sends(see(&job, BROADCAST_SCREEN), ENTER));
  CHECK(finishes(see(&job, POSTED_SCREEN), nav_Outcome_done));
  nav_drop_Job(&job);
}

#define ONLY(name) ((nav_TextList)LIST(nav_Text, TEXT(name)))
#define ALL_BUT_AMOUNT BINDINGS(INPUT("from", "from"), INPUT("to", "to"), INPUT("reference", "reference"))

static void test_a_field_is_left_alone(void) {
  reset_map();
  transfer_steps[0].leaves_alone = ONLY("memo");
  CHECK(is_refused(nav_MapProblem_no_such_field, "task transfer, step 1, field memo"));
  transfer_steps[0].leaves_alone = ONLY("amount");
  CHECK(is_refused(nav_MapProblem_not_left_alone, "task transfer, step 1, field amount"));

  transfer_steps[0].fills = ALL_BUT_AMOUNT;
  nav_Job job = start("transfer", 3);
  const nav_Action *form = see(&job, SCREEN(MARK(1, 30, "FUNDS TRANSFER"), MARK(5, 20, "500.00")));
  CHECK(sends(form, ENTER) && form->send.entries.size == 3);
  for (int i = 0; i < 3; i++) CHECK(form->send.entries.data[i].row != 5);
  nav_MarkList confirmation = SCREEN(MARK(1, 30, "CONFIRM TRANSFER"), PAYMENT, MARK(5, 20, "500.00"));
  CHECK(reconnects(see(&job, confirmation), nav_Trouble_wrong_value));
  nav_drop_Job(&job);
}

static void test_a_forgotten_field_is_named(void) {
  reset_map();
  transfer_steps[0].fills = ALL_BUT_AMOUNT;
  CHECK(is_refused(nav_MapProblem_blind_submit, "task transfer, step 1, field amount"));

  reset_map();
  transfer_steps[1].checks = BINDINGS(INPUT("from", "from"), INPUT("amount", "amount"), INPUT("reference", "reference"));
  CHECK(is_refused(nav_MapProblem_blind_submit, "task transfer, step 2, field to"));
}

static void test_reading_need_not_account_for_a_field(void) {
  reset_map();
  screen_named("inquiry")->fields = (nav_FieldList)LIST(nav_Field, FIELD("account", 3, 20, 8), FIELD("branch", 4, 20, 4));
  nav_MarkList only_page = HISTORY_SCREEN("1", RECORD(6, "R1"), MARK(24, 2, "END OF LIST"));

  nav_Job history = start("history", 3);
  CHECK(sends(see(&history, INQUIRY_SCREEN), ENTER));
  CHECK(finishes(see(&history, only_page), nav_Outcome_done));
  nav_drop_Job(&history);

  nav_Job transfer = start("transfer", 3);
  CHECK(sends(see(&transfer, FORM_SCREEN), ENTER));
  CHECK(submits(see(&transfer, CONFIRM_SCREEN), PF10));
  CHECK(sends(see(&transfer, INQUIRY_SCREEN), ENTER));
  CHECK(finishes(see(&transfer, only_page), nav_Outcome_found));
  nav_drop_Job(&transfer);
}

static void test_a_fixed_yes_is_blind(void) {
  nav_Field fields[] = {FIELD("sure", 3, 20, 1), FIELD("reference", 4, 20, 12), FIELD("amount", 5, 20, 10)};
  nav_Step step = {.screen = TEXT("sure"), .fills = LIST(nav_Binding, FIXED("sure", "Y")), .key = PF10};
  reset_map();
  screens[map.screens.size++] = (nav_Screen){
    .name = TEXT("sure"), .marks = LIST(nav_Mark, MARK(1, 30, "ARE YOU SURE")),
    .fields = {fields, 1, 0}, .submit_keys = LIST(int64_t, PF10),
  };
  tasks[1] = (nav_Task){
    .name = TEXT("agree"),
    .route = {.steps = {&step, 1, 0}, .goal = TEXT("posted"), .goal_checks = BINDINGS(INPUT("reference", "reference"))},
  };
  CHECK(is_refused(nav_MapProblem_blind_submit, "task agree, step 1"));

  screen_named("sure")->fields.size = 2;
  step.checks = BINDINGS(INPUT("reference", "reference"));
  CHECK(loads());

  screen_named("sure")->fields.size = 3;
  step.leaves_alone = ONLY("amount");
  CHECK(is_refused(nav_MapProblem_blind_submit, "task agree, step 1"));
}

static void end_history_by(int row, int column, const char *text) {
  reset_map();
  screen_named("history")->listing.value.end.last_page_shows = (nav_Mark){row, column, {text, strlen(text), 0}};
}

static void test_an_end_mark_is_kept_off_the_records(void) {
  end_history_by(8, 2, "END");
  CHECK(is_refused(nav_MapProblem_mark_among_rows, "screen history, list, mark END"));
  end_history_by(6, 13, "END");
  CHECK(is_refused(nav_MapProblem_mark_among_rows, "screen history, list, mark END"));
  end_history_by(8, 14, "END");
  CHECK(loads());
  end_history_by(9, 2, "END");
  CHECK(loads());
}

static void test_a_blank_row_ends_a_list(void) {
  end_history_by(8, 2, "            ");
  nav_Job job = start("history", 3);
  CHECK(sends(see(&job, INQUIRY_SCREEN), ENTER));
  CHECK(sends(see(&job, HISTORY_SCREEN("1", RECORD(6, "A1"), RECORD(7, "A2"), RECORD(8, "ENDOW"))), PF8));
  const nav_Action *last = see(&job, HISTORY_SCREEN("2", RECORD(6, "A4")));
  CHECK(finishes(last, nav_Outcome_done) && last->finished.done.rows.size == 4);
  nav_drop_Job(&job);
}

static void test_a_record_with_no_reference_does_not_end_a_list(void) {
  end_history_by(8, 2, "            ");
  nav_Job job = start("history", 3);
  CHECK(sends(see(&job, INQUIRY_SCREEN), ENTER));
  nav_MarkList first = HISTORY_SCREEN("1", RECORD(6, "A1"), RECORD(7, "A2"), MARK(8, 20, "2002"), MARK(8, 32, "3.00"));
  CHECK(turns(see(&job, first), PF8));
  const nav_Action *last = see(&job, HISTORY_SCREEN("2", RECORD(6, "A4")));
  CHECK(finishes(last, nav_Outcome_done) && last->finished.done.rows.size == 4);
  nav_drop_Job(&job);
}

static nav_Job fill_the_form(void) {
  nav_Job job = start("transfer", 3);
  CHECK(sends(see(&job, FORM_SCREEN), ENTER));
  return job;
}

static void time_out(nav_Job *job) {
  nav_Action action = nav_Job_timed_out(job);
  CHECK(reconnects(&action, nav_Trouble_no_answer));
}

static void check_posted_is_early(nav_Job job) {
  CHECK(needs_person(see(&job, POSTED_SCREEN), nav_Trouble_early_answer));
  nav_drop_Job(&job);
}

static void test_an_early_answer_counts_whatever_came_between(void) {
  reset_map();
  nav_Job job = fill_the_form();
  CHECK(sends(see(&job, MENU_SCREEN), ENTER));
  check_posted_is_early(job);

  job = fill_the_form();
  CHECK(sends(see(&job, BROADCAST_SCREEN), CLEAR));
  CHECK(sends(see(&job, BUSY_SCREEN), CLEAR));
  CHECK(sends(see(&job, MENU_SCREEN), ENTER));
  check_posted_is_early(job);

  job = fill_the_form();
  time_out(&job);
  check_posted_is_early(job);
}

static void test_what_is_no_early_answer(void) {
  reset_map();
  nav_Job job = start("transfer", 3);
  CHECK(sends(see(&job, POSTED_SCREEN), PF3));
  nav_drop_Job(&job);

  job = fill_the_form();
  CHECK(sends(see(&job, MENU_SCREEN), ENTER));
  CHECK(sends(see(&job, SCREEN(MARK(1, 30, "TRANSFER POSTED"), OTHER_PAYMENT)), PF3));
  nav_drop_Job(&job);

  tasks[1].route.goal = (nav_Text)TEXT("menu");
  tasks[1].route.goal_checks.size = 0;
  job = fill_the_form();
  time_out(&job);
  CHECK(sends(see(&job, MENU_SCREEN), ENTER));
  CHECK(sends(see(&job, FORM_SCREEN), ENTER));
  CHECK(submits(see(&job, CONFIRM_SCREEN), PF10));
  CHECK(finishes(see(&job, MENU_SCREEN), nav_Outcome_done));
  nav_drop_Job(&job);
}

#define ERROR_SCREEN(...) SCREEN(MARK(1, 30, "FUNDS TRANSFER"), MARK(23, 2, "ERROR: NO FUNDS"), __VA_ARGS__)

static void test_my_own_refusal_counts(nav_MarkList error) {
  reset_map();
  nav_Job job = fill_the_form();
  CHECK(submits(see(&job, CONFIRM_SCREEN), PF10));
  CHECK(finishes(see(&job, error), nav_Outcome_refused));
  nav_drop_Job(&job);
}

static void test_another_refusal_is_a_wrong_value(nav_MarkList error) {
  reset_map();
  nav_Job job = fill_the_form();
  CHECK(submits(see(&job, CONFIRM_SCREEN), PF10));
  CHECK(reconnects(see(&job, error), nav_Trouble_wrong_value));
  CHECK(sends(see(&job, INQUIRY_SCREEN), ENTER));
  CHECK(finishes(see(&job, HISTORY_SCREEN("1", RECORD(6, "R1"))), nav_Outcome_found));
  nav_drop_Job(&job);

  job = fill_the_form();
  CHECK(reconnects(see(&job, error), nav_Trouble_wrong_value));
  CHECK(sends(see(&job, FORM_SCREEN), ENTER));
  CHECK(submits(see(&job, CONFIRM_SCREEN), PF10));
  nav_drop_Job(&job);
}

static void test_a_stray_screen_loses_no_page(bool is_numbered, uint32_t max_surprises) {
  reset_map();
  screen_named("history")->listing.value.page_number.is_some = is_numbered;
  nav_Job job = start("history", max_surprises);
  CHECK(sends(see(&job, INQUIRY_SCREEN), ENTER));
  CHECK(turns(see(&job, FULL_HISTORY_1), PF8));
  if (max_surprises == 0) {
    CHECK(fails(see(&job, INQUIRY_SCREEN), nav_Trouble_unexpected_screen));
  } else {
    CHECK(reconnects(see(&job, INQUIRY_SCREEN), nav_Trouble_unexpected_screen));
    CHECK(sends(see(&job, INQUIRY_SCREEN), ENTER));
    CHECK(turns(see(&job, FULL_HISTORY_1), PF8));
    CHECK(gives_a1_to_a4(see(&job, LAST_HISTORY_2)));
  }
  nav_drop_Job(&job);
}

static void test_a_lookup_matches_on_an_input_of_the_steps(void) {
  reset_map();
  tasks[1].lookup.value.matches = BINDINGS(INPUT("reference", "other"));
  CHECK(is_refused(nav_MapProblem_vague_lookup, "task transfer, lookup"));
  tasks[1].lookup.value.matches = BINDINGS(INPUT("reference", "reference"), INPUT("amount", "amount as shown"));
  CHECK(loads());
}

int main(void) {
  test_another_key_is_pressed_before_the_confirmation();
  test_enter_dismisses_a_broadcast_elsewhere();
  test_enter_is_held_back_before_the_confirmation(BROADCAST_SCREEN);
  test_enter_is_held_back_before_the_confirmation(MENU_SCREEN);
  test_a_field_is_left_alone();
  test_reading_need_not_account_for_a_field();
  test_a_forgotten_field_is_named();
  test_a_fixed_yes_is_blind();
  test_a_blank_row_ends_a_list();
  test_a_record_with_no_reference_does_not_end_a_list();
  test_an_end_mark_is_kept_off_the_records();
  test_a_lookup_matches_on_an_input_of_the_steps();
  test_what_is_no_early_answer();
  test_an_early_answer_counts_whatever_came_between();
  test_my_own_refusal_counts(ERROR_SCREEN(PAYMENT));
  test_my_own_refusal_counts(ERROR_SCREEN());
  test_my_own_refusal_counts(ERROR_SCREEN(MARK(6, 20, "R1")));
  test_another_refusal_is_a_wrong_value(ERROR_SCREEN(OTHER_PAYMENT));
  test_another_refusal_is_a_wrong_value(ERROR_SCREEN(MARK(5, 20, "9000.00")));
  for (uint32_t max_surprises = 0; max_surprises <= 3; max_surprises++) {
    test_a_stray_screen_loses_no_page(true, max_surprises);
    test_a_stray_screen_loses_no_page(false, max_surprises);
  }
}
