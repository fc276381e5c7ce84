// Tests how a list is read, and where it ends.
#include "by_hand.h"

static void end_history_by(int row, int column, const char *text) {
  screen_named("history")->listing.value.end.last_page_shows = (nav_Mark){row, column, {text, strlen(text), 0}};
}

static void test_an_end_mark_is_kept_off_the_records(void) {
  end_history_by(8, 2, "END");
  CHECK(is_refused(nav_MapProblem_mark_among_rows, "screen history, list, mark END"));
  end_history_by(6, 13, "END");
  CHECK(is_refused(nav_MapProblem_mark_among_rows, "screen history, list, mark END"));
  end_history_by(8, 14, "END");
  CHECK(loads());
  end_history_by(9, 2, "END");
  CHECK(loads());
}

static void test_a_blank_row_ends_a_list(void) {
  end_history_by(8, 2, "            ");
  start_history();
  CHECK(sends(on(INQUIRY_SCREEN), ENTER));
  CHECK(sends(on(HISTORY_SCREEN("1", RECORD(6, "A1"), RECORD(7, "A2"), RECORD(8, "ENDOW"))), PF8));
  const nav_Action *last = on(HISTORY_SCREEN("2", RECORD(6, "A4")));
  CHECK(finishes(last, nav_Outcome_done) && last->finished.done.rows.size == 4);
}

static void test_a_record_with_no_reference_does_not_end_a_list(void) {
  end_history_by(8, 2, "            ");
  start_history();
  CHECK(sends(on(INQUIRY_SCREEN), ENTER));
  nav_MarkList first = HISTORY_SCREEN("1", RECORD(6, "A1"), RECORD(7, "A2"), MARK(8, 20, "2002"), MARK(8, 32, "3.00"));
  CHECK(turns(on(first), PF8));
  const nav_Action *last = on(HISTORY_SCREEN("2", RECORD(6, "A4")));
  CHECK(finishes(last, nav_Outcome_done) && last->finished.done.rows.size == 4);
}

static void test_a_stray_screen_loses_no_page(bool is_numbered, uint32_t max_surprises) {
  screen_named("history")->listing.value.page_number.is_some = is_numbered;
  limits.max_surprises = max_surprises;
  start_history();
  CHECK(sends(on(INQUIRY_SCREEN), ENTER));
  CHECK(turns(on(FULL_HISTORY_1), PF8));
  if (max_surprises == 0) {
    CHECK(fails(on(INQUIRY_SCREEN), nav_Trouble_unexpected_screen));
  } else {
    CHECK(reconnects(on(INQUIRY_SCREEN), nav_Trouble_unexpected_screen));
    CHECK(sends(on(INQUIRY_SCREEN), ENTER));
    CHECK(turns(on(FULL_HISTORY_1), PF8));
    CHECK(gives_a1_to_a4(on(LAST_HISTORY_2)));
  }
}

int main(void) {
  RUN(test_an_end_mark_is_kept_off_the_records());
  RUN(test_a_blank_row_ends_a_list());
  RUN(test_a_record_with_no_reference_does_not_end_a_list());
  for (uint32_t max_surprises = 0; max_surprises <= 3; max_surprises++) {
    RUN(test_a_stray_screen_loses_no_page(true, max_surprises));
    RUN(test_a_stray_screen_loses_no_page(false, max_surprises));
  }
}
