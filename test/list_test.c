// Tests how a list is read, and where it ends.
#include "by_hand.h"

static void ask_for_the_history(void) {
  start_history();
  CHECK(sends(on(INQUIRY_SCREEN), ENTER));
}

static void end_history_by(int row, int column, const char *text) {
  screen_named("history")->listing.value.end.last_page_shows = (nav_Mark){row, column, {text, strlen(text), 0}};
}

static void test_an_end_mark_is_kept_off_the_records(void) {
  end_history_by(8, 2, "END");
  CHECK(is_refused(nav_MapProblem_mark_among_rows, "screen history, list, mark END"));
  end_history_by(6, 13, "END");
  CHECK(is_refused(nav_MapProblem_mark_among_rows, "screen history, list, mark END"));
  end_history_by(8, 14, "END");
  CHECK(loads());
  end_history_by(9, 2, "END");
  CHECK(loads());
}

static void test_a_blank_row_ends_a_list(void) {
  end_history_by(8, 2, "            ");
  ask_for_the_history();
  CHECK(sends(on(HISTORY_SCREEN("1", RECORD(6, "A1"), RECORD(7, "A2"), RECORD(8, "ENDOW"))), PF8));
  const nav_Action *last = on(HISTORY_SCREEN("2", RECORD(6, "A4")));
  CHECK(finishes(last, nav_Outcome_done) && last->finished.done.rows.size == 4);
}

static void test_a_record_with_no_reference_does_not_end_a_list(void) {
  end_history_by(8, 2, "            ");
  ask_for_the_history();
  nav_MarkList first = HISTORY_SCREEN("1", RECORD(6, "A1"), RECORD(7, "A2"), MARK(8, 20, "2002"), MARK(8, 32, "3.00"));
  CHECK(turns(on(first), PF8));
  const nav_Action *last = on(HISTORY_SCREEN("2", RECORD(6, "A4")));
  CHECK(finishes(last, nav_Outcome_done) && last->finished.done.rows.size == 4);
}

static void test_a_stray_screen_loses_no_page(bool is_numbered, uint32_t max_surprises) {
  screen_named("history")->listing.value.page_number.is_some = is_numbered;
  limits.max_surprises = max_surprises;
  ask_for_the_history();
  CHECK(turns(on(FULL_HISTORY_1), PF8));
  if (max_surprises == 0) {
    CHECK(fails(on(INQUIRY_SCREEN), nav_Trouble_unexpected_screen));
  } else {
    CHECK(reconnects(on(INQUIRY_SCREEN), nav_Trouble_unexpected_screen));
    CHECK(sends(on(INQUIRY_SCREEN), ENTER));
    CHECK(turns(on(FULL_HISTORY_1), PF8));
    CHECK(gives_a1_to_a4(on(LAST_HISTORY_2)));
  }
}

static void test_a_page_number_has_to_be_a_number(void) {
  ask_for_the_history();
  CHECK(turns(on(HISTORY_SCREEN("001", A1_TO_A3)), PF8));
  CHECK(gives_a1_to_a4(on(HISTORY_SCREEN("002", RECORD(6, "A4"), END))));

  ask_for_the_history();
  CHECK(reconnects(on(HISTORY_SCREEN("1/2", A1_TO_A3)), nav_Trouble_page_out_of_order));
}

static void test_with_no_page_turns_only_one_page_is_read(void) {
  limits.max_page_turns = 0;
  ask_for_the_history();
  CHECK(fails(on(FULL_HISTORY_1), nav_Trouble_too_many_pages));

  ask_for_the_history();
  CHECK(gives(on(HISTORY_SCREEN("1", A1_TO_A3, END)), REFERENCES("A1", "A2", "A3")));
}

static void test_each_attempt_has_its_turns_and_a_resend_is_free(void) {
  limits.max_page_turns = 1;
  ask_for_the_history();
  CHECK(turns(on(FULL_HISTORY_1), PF8));
  CHECK(reconnects_on_timeout());
  CHECK(sends(on(INQUIRY_SCREEN), ENTER));
  CHECK(turns(on(FULL_HISTORY_1), PF8));
  CHECK(sends(on(BUSY_SCREEN), CLEAR));
  CHECK(turns(on(FULL_HISTORY_1), PF8));
  CHECK(gives_a1_to_a4(on(LAST_HISTORY_2)));
}

static void test_fields_come_from_the_last_screen(void) {
  screen_named("history")->fields = (nav_FieldList)LIST(nav_Field, FIELD("account", 3, 20, 8), FIELD("balance", 4, 20, 10));
  ask_for_the_history();
  CHECK(turns(on(HISTORY_SCREEN("1", A1_TO_A3, MARK(4, 20, "90.00"))), PF8));
  const nav_Action *last = on(LAST_HISTORY_2);
  CHECK(gives_a1_to_a4(last));
  nav_StrOrNone balance = nav_Reading_field(&last->finished.done, str("balance"));
  CHECK(balance.is_some && balance.value.size == 0);
}

static void test_a_record_can_pass_for_a_notice(void) {
  nav_MarkList only_page = HISTORY_SCREEN("1", RECORD(6, "A1"), RECORD(12, "SYSTEM BUSY"), END);
  screen_named("history")->listing.value.rows_per_page = 10;
  ask_for_the_history();
  const nav_Action *action = on(only_page);
  CHECK(action->kind == nav_Action_wait && action->wait == nav_Trouble_ambiguous_screen);

  screen_named("busy")->unless = screen_named("history")->marks;
  ask_for_the_history();
  CHECK(gives(on(only_page), REFERENCES("A1", "SYSTEM BUSY")));
}

int main(void) {
  RUN(test_an_end_mark_is_kept_off_the_records());
  RUN(test_a_blank_row_ends_a_list());
  RUN(test_a_record_with_no_reference_does_not_end_a_list());
  for (uint32_t max_surprises = 0; max_surprises <= 3; max_surprises++) {
    RUN(test_a_stray_screen_loses_no_page(true, max_surprises));
    RUN(test_a_stray_screen_loses_no_page(false, max_surprises));
  }
  RUN(test_a_page_number_has_to_be_a_number());
  RUN(test_with_no_page_turns_only_one_page_is_read());
  RUN(test_each_attempt_has_its_turns_and_a_resend_is_free());
  RUN(test_fields_come_from_the_last_screen());
  RUN(test_a_record_can_pass_for_a_notice());
}
