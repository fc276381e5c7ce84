// Tests which screens count as an early answer or a refusal.
#include "by_hand.h"

static void fill_the_form(void) {
  start_transfer();
  CHECK(sends(on(FORM_SCREEN), ENTER));
}

static void test_an_early_answer_counts_whatever_came_between(void) {
  fill_the_form();
  CHECK(sends(on(MENU_SCREEN), ENTER));
  CHECK(needs_person(on(POSTED_SCREEN), nav_Trouble_early_answer));

  fill_the_form();
  CHECK(sends(on(BROADCAST_SCREEN), CLEAR));
  CHECK(sends(on(BUSY_SCREEN), CLEAR));
  CHECK(sends(on(MENU_SCREEN), ENTER));
  CHECK(needs_person(on(POSTED_SCREEN), nav_Trouble_early_answer));

  fill_the_form();
  CHECK(reconnects_on_timeout());
  CHECK(needs_person(on(POSTED_SCREEN), nav_Trouble_early_answer));
}

static void test_what_is_no_early_answer(void) {
  start_transfer();
  CHECK(sends(on(POSTED_SCREEN), PF3));

  fill_the_form();
  CHECK(sends(on(MENU_SCREEN), ENTER));
  CHECK(sends(on(SCREEN(MARK(1, 30, "TRANSFER POSTED"), OTHER_PAYMENT)), PF3));

  transfer_task->route.goal = (nav_Text)TEXT("menu");
  transfer_task->route.goal_checks.size = 0;
  fill_the_form();
  CHECK(reconnects_on_timeout());
  CHECK(sends(on(MENU_SCREEN), ENTER));
  CHECK(sends(on(FORM_SCREEN), ENTER));
  CHECK(submits(on(CONFIRM_SCREEN), PF10));
  CHECK(finishes(on(MENU_SCREEN), nav_Outcome_done));
}

#define ERROR_SCREEN(...) SCREEN(MARK(1, 30, "FUNDS TRANSFER"), MARK(23, 2, "ERROR: NO FUNDS"), __VA_ARGS__)

static void test_my_own_refusal_counts(nav_MarkList error) {
  fill_the_form();
  CHECK(submits(on(CONFIRM_SCREEN), PF10));
  CHECK(finishes(on(error), nav_Outcome_refused));
}

static void test_another_refusal_is_a_wrong_value(nav_MarkList error) {
  fill_the_form();
  CHECK(submits(on(CONFIRM_SCREEN), PF10));
  CHECK(reconnects(on(error), nav_Trouble_wrong_value));
  CHECK(sends(on(INQUIRY_SCREEN), ENTER));
  CHECK(finishes(on(HISTORY_SCREEN("1", RECORD(6, "R1"))), nav_Outcome_found));

  fill_the_form();
  CHECK(reconnects(on(error), nav_Trouble_wrong_value));
  CHECK(sends(on(FORM_SCREEN), ENTER));
  CHECK(submits(on(CONFIRM_SCREEN), PF10));
}

// The refusal only has four cells for the reference.
static void submit_a_long_reference(void) {
  static nav_Field fields[5];
  nav_FieldList *own = &screen_named("transfer error")->fields;
  own->data = memmove(fields, own->data, sizeof fields);
  CHECK(is_text(fields[4].name, "reference"));
  fields[4].width = 4;

  start("transfer", TRANSFER_INPUTS("RENT-01"));
  CHECK(sends(on(FORM_SCREEN), ENTER));
  CHECK(submits(on(SCREEN(MARK(1, 30, "CONFIRM TRANSFER"), PAYMENT, MARK(6, 20, "RENT-01"))), PF10));
}

static void test_a_value_may_be_too_long_for_a_refusal(void) {
  submit_a_long_reference();
  CHECK(reconnects(on(ERROR_SCREEN(PAYMENT, MARK(6, 20, "RENT"))), nav_Trouble_wrong_value));

  submit_a_long_reference();
  CHECK(finishes(on(ERROR_SCREEN(PAYMENT, MARK(6, 20, "    "))), nav_Outcome_refused));
}

static void test_a_blank_in_front_is_typed_but_not_compared(void) {
  start("transfer", TRANSFER_INPUTS(" R1"));
  const nav_Action *form = on(FORM_SCREEN);
  CHECK(sends(form, ENTER) && form->send.entries.size == 4);
  CHECK(is_entry(form->send.entries.data[3], 6, 20, " R1         "));
  CHECK(submits(on(CONFIRM_SCREEN), PF10));
  CHECK(finishes(on(ERROR_SCREEN(PAYMENT)), nav_Outcome_refused));
}

static void test_a_recovered_job_has_no_early_answer(void) {
  use_job(try_begin(nav_Job_recover, "transfer", TRANSFER_INPUTS("R1")));
  CHECK(sends(on(INQUIRY_SCREEN), ENTER));
  CHECK(sends(on(POSTED_SCREEN), PF3));
}

int main(void) {
  RUN(test_an_early_answer_counts_whatever_came_between());
  RUN(test_what_is_no_early_answer());
  RUN(test_my_own_refusal_counts(ERROR_SCREEN(PAYMENT)));
  RUN(test_my_own_refusal_counts(ERROR_SCREEN()));
  RUN(test_my_own_refusal_counts(ERROR_SCREEN(MARK(6, 20, "R1"))));
  RUN(test_another_refusal_is_a_wrong_value(ERROR_SCREEN(OTHER_PAYMENT)));
  RUN(test_another_refusal_is_a_wrong_value(ERROR_SCREEN(MARK(5, 20, "9000.00"))));
  RUN(test_a_value_may_be_too_long_for_a_refusal());
  RUN(test_a_blank_in_front_is_typed_but_not_compared());
  RUN(test_a_recovered_job_has_no_early_answer());
}
