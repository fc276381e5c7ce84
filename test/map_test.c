// Tests what a map has to say of the fields and inputs of a task that submits.
#include "by_hand.h"

#define ONLY(name) ((nav_TextList)LIST(nav_Text, TEXT(name)))
#define ALL_BUT_AMOUNT BINDINGS(INPUT("from", "from"), INPUT("to", "to"), INPUT("reference", "reference"))

static void test_a_field_is_left_alone(void) {
  transfer_steps[0].leaves_alone = ONLY("memo");
  CHECK(is_refused(nav_MapProblem_no_such_field, "task transfer, step 1, field memo"));
  transfer_steps[0].leaves_alone = ONLY("amount");
  CHECK(is_refused(nav_MapProblem_not_left_alone, "task transfer, step 1, field amount"));

  transfer_steps[0].fills = ALL_BUT_AMOUNT;
  start_transfer();
  const nav_Action *form = on(SCREEN(MARK(1, 30, "FUNDS TRANSFER"), MARK(5, 20, "500.00")));
  CHECK(sends(form, ENTER) && form->send.entries.size == 3);
  for (int i = 0; i < 3; i++) CHECK(form->send.entries.data[i].row != 5);
  nav_MarkList confirmation = SCREEN(MARK(1, 30, "CONFIRM TRANSFER"), PAYMENT, MARK(5, 20, "500.00"));
  CHECK(reconnects(on(confirmation), nav_Trouble_wrong_value));
}

static void test_a_forgotten_field_is_named(void) {
  transfer_steps[0].fills = ALL_BUT_AMOUNT;
  CHECK(is_refused(nav_MapProblem_blind_submit, "task transfer, step 1, field amount"));

  reset_map();
  transfer_steps[1].checks = BINDINGS(INPUT("from", "from"), INPUT("amount", "amount"), INPUT("reference", "reference"));
  CHECK(is_refused(nav_MapProblem_blind_submit, "task transfer, step 2, field to"));
}

static void test_reading_need_not_account_for_a_field(void) {
  screen_named("inquiry")->fields = (nav_FieldList)LIST(nav_Field, FIELD("account", 3, 20, 8), FIELD("branch", 4, 20, 4));
  nav_MarkList only_page = HISTORY_SCREEN("1", RECORD(6, "R1"), MARK(24, 2, "END OF LIST"));

  start_history();
  CHECK(sends(on(INQUIRY_SCREEN), ENTER));
  CHECK(finishes(on(only_page), nav_Outcome_done));

  start_transfer();
  CHECK(sends(on(FORM_SCREEN), ENTER));
  CHECK(submits(on(CONFIRM_SCREEN), PF10));
  CHECK(sends(on(INQUIRY_SCREEN), ENTER));
  CHECK(finishes(on(only_page), nav_Outcome_found));
}

static void test_a_fixed_yes_is_blind(void) {
  nav_Field fields[] = {FIELD("sure", 3, 20, 1), FIELD("reference", 4, 20, 12), FIELD("amount", 5, 20, 10)};
  nav_Step step = {.screen = TEXT("sure"), .fills = LIST(nav_Binding, FIXED("sure", "Y")), .key = PF10};
  screens[map.screens.size++] = (nav_Screen){
    .name = TEXT("sure"), .marks = LIST(nav_Mark, MARK(1, 30, "ARE YOU SURE")),
    .fields = {fields, 1, 0}, .submit_keys = LIST(int64_t, PF10),
  };
  *transfer_task = (nav_Task){
    .name = TEXT("agree"),
    .route = {.steps = {&step, 1, 0}, .goal = TEXT("posted"), .goal_checks = BINDINGS(INPUT("reference", "reference"))},
  };
  CHECK(is_refused(nav_MapProblem_blind_submit, "task agree, step 1"));

  screen_named("sure")->fields.size = 2;
  step.checks = BINDINGS(INPUT("reference", "reference"));
  CHECK(loads());

  screen_named("sure")->fields.size = 3;
  step.leaves_alone = ONLY("amount");
  CHECK(is_refused(nav_MapProblem_blind_submit, "task agree, step 1"));
}

static void test_a_lookup_matches_on_an_input_of_the_steps(void) {
  transfer_task->lookup.value.matches = BINDINGS(INPUT("reference", "other"));
  CHECK(is_refused(nav_MapProblem_vague_lookup, "task transfer, lookup"));
  transfer_task->lookup.value.matches = BINDINGS(INPUT("reference", "reference"), INPUT("amount", "amount as shown"));
  CHECK(loads());
}

int main(void) {
  RUN(test_a_field_is_left_alone());
  RUN(test_a_forgotten_field_is_named());
  RUN(test_reading_need_not_account_for_a_field());
  RUN(test_a_fixed_yes_is_blind());
  RUN(test_a_lookup_matches_on_an_input_of_the_steps());
}
