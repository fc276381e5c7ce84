// Tests variants of the example's bank map, on screens that are painted by hand.
#include "by_hand.h"

static void confirm_and_dismiss_by_enter(void) {
  static int64_t enter = ENTER;
  screen_named("confirm")->submit_keys = (nav_IntList){&enter, 1, 0};
  screen_named("broadcast")->dismiss_key.value = ENTER;
  transfer_steps[1].key = ENTER;
}

static void test_enter_is_held_back_before_the_confirmation(nav_MarkList interruption) {
  confirm_and_dismiss_by_enter();
  limits.max_surprises = 1;
  start_transfer();
  CHECK(sends(on(FORM_SCREEN), ENTER));
  CHECK(reconnects(on(interruption), nav_Trouble_unexpected_screen));
  CHECK(sends(on(FORM_SCREEN), ENTER));
  CHECK(submits(on(CONFIRM_SCREEN), ENTER));
  CHECK(finishes(on(POSTED_SCREEN), nav_Outcome_done));
}

static void test_another_key_is_pressed_before_the_confirmation(void) {
  confirm_and_dismiss_by_enter();
  limits.max_surprises = 1;
  start_transfer();
  CHECK(sends(on(FORM_SCREEN), ENTER));
  CHECK(sends(on(INQUIRY_SCREEN), PF3));
}

static void test_enter_dismisses_a_broadcast_elsewhere(void) {
  confirm_and_dismiss_by_enter();
  start_transfer();
  CHECK(sends(on(BROADCAST_SCREEN), ENTER));
  CHECK(sends(on(MENU_SCREEN), ENTER));
  CHECK(sends(on(BROADCAST_SCREEN), ENTER));
  CHECK(sends(on(FORM_SCREEN), ENTER));
  CHECK(submits(on(CONFIRM_SCREEN), ENTER));
  CHECK(sends(on(BROADCAST_SCREEN), ENTER));
  CHECK(finishes(on(POSTED_SCREEN), nav_Outcome_done));
}

#define ONLY(name) ((nav_TextList)LIST(nav_Text, TEXT(name)))
#define ALL_BUT_AMOUNT BINDINGS(INPUT("from", "from"), INPUT("to", "to"), INPUT("reference", "reference"))

static void test_a_field_is_left_alone(void) {
  transfer_steps[0].leaves_alone = ONLY("memo");
  CHECK(is_refused(nav_MapProblem_no_such_field, "task transfer, step 1, field memo"));
  transfer_steps[0].leaves_alone = ONLY("amount");
  CHECK(is_refused(nav_MapProblem_not_left_alone, "task transfer, step 1, field amount"));

  transfer_steps[0].fills = ALL_BUT_AMOUNT;
  start_transfer();
  const nav_Action *form = on(SCREEN(MARK(1, 30, "FUNDS TRANSFER"), MARK(5, 20, "500.00")));
  CHECK(sends(form, ENTER) && form->send.entries.size == 3);
  for (int i = 0; i < 3; i++) CHECK(form->send.entries.data[i].row != 5);
  nav_MarkList confirmation = SCREEN(MARK(1, 30, "CONFIRM TRANSFER"), PAYMENT, MARK(5, 20, "500.00"));
  CHECK(reconnects(on(confirmation), nav_Trouble_wrong_value));
}

static void test_a_forgotten_field_is_named(void) {
  transfer_steps[0].fills = ALL_BUT_AMOUNT;
  CHECK(is_refused(nav_MapProblem_blind_submit, "task transfer, step 1, field amount"));

  reset_map();
  transfer_steps[1].checks = BINDINGS(INPUT("from", "from"), INPUT("amount", "amount"), INPUT("reference", "reference"));
  CHECK(is_refused(nav_MapProblem_blind_submit, "task transfer, step 2, field to"));
}

static void test_reading_need_not_account_for_a_field(void) {
  screen_named("inquiry")->fields = (nav_FieldList)LIST(nav_Field, FIELD("account", 3, 20, 8), FIELD("branch", 4, 20, 4));
  nav_MarkList only_page = HISTORY_SCREEN("1", RECORD(6, "R1"), MARK(24, 2, "END OF LIST"));

  start_history();
  CHECK(sends(on(INQUIRY_SCREEN), ENTER));
  CHECK(finishes(on(only_page), nav_Outcome_done));

  start_transfer();
  CHECK(sends(on(FORM_SCREEN), ENTER));
  CHECK(submits(on(CONFIRM_SCREEN), PF10));
  CHECK(sends(on(INQUIRY_SCREEN), ENTER));
  CHECK(finishes(on(only_page), nav_Outcome_found));
}

static void test_a_fixed_yes_is_blind(void) {
  nav_Field fields[] = {FIELD("sure", 3, 20, 1), FIELD("reference", 4, 20, 12), FIELD("amount", 5, 20, 10)};
  nav_Step step = {.screen = TEXT("sure"), .fills = LIST(nav_Binding, FIXED("sure", "Y")), .key = PF10};
  screens[map.screens.size++] = (nav_Screen){
    .name = TEXT("sure"), .marks = LIST(nav_Mark, MARK(1, 30, "ARE YOU SURE")),
    .fields = {fields, 1, 0}, .submit_keys = LIST(int64_t, PF10),
  };
  *transfer_task = (nav_Task){
    .name = TEXT("agree"),
    .route = {.steps = {&step, 1, 0}, .goal = TEXT("posted"), .goal_checks = BINDINGS(INPUT("reference", "reference"))},
  };
  CHECK(is_refused(nav_MapProblem_blind_submit, "task agree, step 1"));

  screen_named("sure")->fields.size = 2;
  step.checks = BINDINGS(INPUT("reference", "reference"));
  CHECK(loads());

  screen_named("sure")->fields.size = 3;
  step.leaves_alone = ONLY("amount");
  CHECK(is_refused(nav_MapProblem_blind_submit, "task agree, step 1"));
}

static void end_history_by(int row, int column, const char *text) {
  screen_named("history")->listing.value.end.last_page_shows = (nav_Mark){row, column, {text, strlen(text), 0}};
}

static void test_an_end_mark_is_kept_off_the_records(void) {
  end_history_by(8, 2, "END");
  CHECK(is_refused(nav_MapProblem_mark_among_rows, "screen history, list, mark END"));
  end_history_by(6, 13, "END");
  CHECK(is_refused(nav_MapProblem_mark_among_rows, "screen history, list, mark END"));
  end_history_by(8, 14, "END");
  CHECK(loads());
  end_history_by(9, 2, "END");
  CHECK(loads());
}

static void test_a_blank_row_ends_a_list(void) {
  end_history_by(8, 2, "            ");
  start_history();
  CHECK(sends(on(INQUIRY_SCREEN), ENTER));
  CHECK(sends(on(HISTORY_SCREEN("1", RECORD(6, "A1"), RECORD(7, "A2"), RECORD(8, "ENDOW"))), PF8));
  const nav_Action *last = on(HISTORY_SCREEN("2", RECORD(6, "A4")));
  CHECK(finishes(last, nav_Outcome_done) && last->finished.done.rows.size == 4);
}

static void test_a_record_with_no_reference_does_not_end_a_list(void) {
  end_history_by(8, 2, "            ");
  start_history();
  CHECK(sends(on(INQUIRY_SCREEN), ENTER));
  nav_MarkList first = HISTORY_SCREEN("1", RECORD(6, "A1"), RECORD(7, "A2"), MARK(8, 20, "2002"), MARK(8, 32, "3.00"));
  CHECK(turns(on(first), PF8));
  const nav_Action *last = on(HISTORY_SCREEN("2", RECORD(6, "A4")));
  CHECK(finishes(last, nav_Outcome_done) && last->finished.done.rows.size == 4);
}

static void fill_the_form(void) {
  start_transfer();
  CHECK(sends(on(FORM_SCREEN), ENTER));
}

static void test_an_early_answer_counts_whatever_came_between(void) {
  fill_the_form();
  CHECK(sends(on(MENU_SCREEN), ENTER));
  CHECK(needs_person(on(POSTED_SCREEN), nav_Trouble_early_answer));

  fill_the_form();
  CHECK(sends(on(BROADCAST_SCREEN), CLEAR));
  CHECK(sends(on(BUSY_SCREEN), CLEAR));
  CHECK(sends(on(MENU_SCREEN), ENTER));
  CHECK(needs_person(on(POSTED_SCREEN), nav_Trouble_early_answer));

  fill_the_form();
  CHECK(reconnects_on_timeout());
  CHECK(needs_person(on(POSTED_SCREEN), nav_Trouble_early_answer));
}

static void test_what_is_no_early_answer(void) {
  start_transfer();
  CHECK(sends(on(POSTED_SCREEN), PF3));

  fill_the_form();
  CHECK(sends(on(MENU_SCREEN), ENTER));
  CHECK(sends(on(SCREEN(MARK(1, 30, "TRANSFER POSTED"), OTHER_PAYMENT)), PF3));

  transfer_task->route.goal = (nav_Text)TEXT("menu");
  transfer_task->route.goal_checks.size = 0;
  fill_the_form();
  CHECK(reconnects_on_timeout());
  CHECK(sends(on(MENU_SCREEN), ENTER));
  CHECK(sends(on(FORM_SCREEN), ENTER));
  CHECK(submits(on(CONFIRM_SCREEN), PF10));
  CHECK(finishes(on(MENU_SCREEN), nav_Outcome_done));
}

#define ERROR_SCREEN(...) SCREEN(MARK(1, 30, "FUNDS TRANSFER"), MARK(23, 2, "ERROR: NO FUNDS"), __VA_ARGS__)

static void test_my_own_refusal_counts(nav_MarkList error) {
  fill_the_form();
  CHECK(submits(on(CONFIRM_SCREEN), PF10));
  CHECK(finishes(on(error), nav_Outcome_refused));
}

static void test_another_refusal_is_a_wrong_value(nav_MarkList error) {
  fill_the_form();
  CHECK(submits(on(CONFIRM_SCREEN), PF10));
  CHECK(reconnects(on(error), nav_Trouble_wrong_value));
  CHECK(sends(on(INQUIRY_SCREEN), ENTER));
  CHECK(finishes(on(HISTORY_SCREEN("1", RECORD(6, "R1"))), nav_Outcome_found));

  fill_the_form();
  CHECK(reconnects(on(error), nav_Trouble_wrong_value));
  CHECK(sends(on(FORM_SCREEN), ENTER));
  CHECK(submits(on(CONFIRM_SCREEN), PF10));
}

static void test_a_stray_screen_loses_no_page(bool is_numbered, uint32_t max_surprises) {
  screen_named("history")->listing.value.page_number.is_some = is_numbered;
  limits.max_surprises = max_surprises;
  start_history();
  CHECK(sends(on(INQUIRY_SCREEN), ENTER));
  CHECK(turns(on(FULL_HISTORY_1), PF8));
  if (max_surprises == 0) {
    CHECK(fails(on(INQUIRY_SCREEN), nav_Trouble_unexpected_screen));
  } else {
    CHECK(reconnects(on(INQUIRY_SCREEN), nav_Trouble_unexpected_screen));
    CHECK(sends(on(INQUIRY_SCREEN), ENTER));
    CHECK(turns(on(FULL_HISTORY_1), PF8));
    CHECK(gives_a1_to_a4(on(LAST_HISTORY_2)));
  }
}

static void test_a_lookup_matches_on_an_input_of_the_steps(void) {
  transfer_task->lookup.value.matches = BINDINGS(INPUT("reference", "other"));
  CHECK(is_refused(nav_MapProblem_vague_lookup, "task transfer, lookup"));
  transfer_task->lookup.value.matches = BINDINGS(INPUT("reference", "reference"), INPUT("amount", "amount as shown"));
  CHECK(loads());
}

int main(void) {
  RUN(test_another_key_is_pressed_before_the_confirmation());
  RUN(test_enter_dismisses_a_broadcast_elsewhere());
  RUN(test_enter_is_held_back_before_the_confirmation(BROADCAST_SCREEN));
  RUN(test_enter_is_held_back_before_the_confirmation(MENU_SCREEN));
  RUN(test_a_field_is_left_alone());
  RUN(test_reading_need_not_account_for_a_field());
  RUN(test_a_forgotten_field_is_named());
  RUN(test_a_fixed_yes_is_blind());
  RUN(test_a_blank_row_ends_a_list());
  RUN(test_a_record_with_no_reference_does_not_end_a_list());
  RUN(test_an_end_mark_is_kept_off_the_records());
  RUN(test_a_lookup_matches_on_an_input_of_the_steps());
  RUN(test_what_is_no_early_answer());
  RUN(test_an_early_answer_counts_whatever_came_between());
  RUN(test_my_own_refusal_counts(ERROR_SCREEN(PAYMENT)));
  RUN(test_my_own_refusal_counts(ERROR_SCREEN()));
  RUN(test_my_own_refusal_counts(ERROR_SCREEN(MARK(6, 20, "R1"))));
  RUN(test_another_refusal_is_a_wrong_value(ERROR_SCREEN(OTHER_PAYMENT)));
  RUN(test_another_refusal_is_a_wrong_value(ERROR_SCREEN(MARK(5, 20, "9000.00"))));
  for (uint32_t max_surprises = 0; max_surprises <= 3; max_surprises++) {
    RUN(test_a_stray_screen_loses_no_page(true, max_surprises));
    RUN(test_a_stray_screen_loses_no_page(false, max_surprises));
  }
}
