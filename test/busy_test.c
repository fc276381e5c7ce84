// Tests what's sent again after the example's busy notice, on screens that are painted by hand.
#include "by_hand.h"

#define HISTORY_1 HISTORY_SCREEN("1", RECORD(6, "A1"))
#define HISTORY_2 HISTORY_SCREEN("2", RECORD(6, "A2"))
#define HISTORY_3 HISTORY_SCREEN("3", RECORD(6, "A3"), END)
#define BRANCH_SCREEN(branch) SCREEN(MARK(1, 30, "ACCOUNT INQUIRY"), MARK(4, 20, branch))

static bool dismisses(nav_MarkList notice) { return turns(on(notice), CLEAR); }

// Whether the action types just this, into the screen's top field, and presses Enter.
static bool enters(const nav_Action *action, const char *text) {
  return sends(action, ENTER) && action->send.entries.size == 1 && is_entry(action->send.entries.data[0], 3, 20, text);
}

static bool leaves_the_menu(void) { return enters(on(MENU_SCREEN), "1"); }

static bool asks_for_the_history(void) { return enters(on(INQUIRY_SCREEN), "1001    "); }

static bool fills_the_form(void) {
  const nav_Action *action = on(FORM_SCREEN);
  if (!sends(action, ENTER) || action->send.entries.size != 4) return false;
  const nav_Entry *entries = action->send.entries.data;
  return is_entry(entries[0], 3, 20, "1001    ") && is_entry(entries[1], 4, 20, "2002    ")
    && is_entry(entries[2], 5, 20, "25.00     ") && is_entry(entries[3], 6, 20, "R1          ");
}

static void test_a_move_is_sent_once_more(void) {
  limits.max_surprises = 1;
  start_history();
  CHECK(leaves_the_menu());
  CHECK(dismisses(BUSY_SCREEN));
  CHECK(leaves_the_menu());
  CHECK(waits(on(MENU_SCREEN)));
  CHECK(asks_for_the_history());
}

static void test_only_the_busy_notice_has_a_form_sent_again(bool is_busy, bool has_broadcast) {
  start_transfer();
  CHECK(fills_the_form());
  if (is_busy) CHECK(dismisses(BUSY_SCREEN));
  if (has_broadcast) CHECK(dismisses(BROADCAST_SCREEN));
  CHECK(is_busy ? fills_the_form() : waits(on(FORM_SCREEN)));
}

static void drop_the_second_turn(void) {
  limits.max_page_turns = 2;
  start_history();
  CHECK(asks_for_the_history());
  CHECK(turns(on(HISTORY_1), PF8));
  CHECK(turns(on(HISTORY_2), PF8));
  CHECK(dismisses(BUSY_SCREEN));
}

static void test_a_page_is_turned_again(void) {
  drop_the_second_turn();
  CHECK(turns(on(HISTORY_2), PF8));
  const nav_Action *last = on(HISTORY_3);
  CHECK(finishes(last, nav_Outcome_done));
  nav_TextListList rows = last->finished.done.rows;
  CHECK(rows.size == 3 && is_text(rows.data[0].data[0], "A1"));
  CHECK(is_text(rows.data[1].data[0], "A2") && is_text(rows.data[2].data[0], "A3"));

  drop_the_second_turn();
  CHECK(reconnects(on(HISTORY_1), nav_Trouble_page_out_of_order));
}

static void test_a_pick_turns_back_again_but_selects_once(void) {
  limits.max_page_turns = 4;
  start("show payee", PAYEE_INPUTS("BAKER"));
  CHECK(sends(on(CUSTOMER_SCREEN), ENTER));
  CHECK(turns(on(PAGE_1()), PF8));
  CHECK(turns(on(PAGE_2()), PF8));
  CHECK(turns(on(PAGE_3(END)), PF7));
  CHECK(dismisses(BUSY_SCREEN));
  CHECK(turns(on(PAGE_3(END)), PF7));
  CHECK(turns(on(PAGE_2()), PF7));
  CHECK(picks(on(PAGE_1()), 7));
  CHECK(dismisses(BUSY_SCREEN));
  CHECK(waits(on(PAGE_1())));
}

static void test_each_dismissal_costs_a_surprise(void) {
  start_history();
  for (int i = 0; i < 3; i++) CHECK(asks_for_the_history() && dismisses(BUSY_SCREEN));
  CHECK(asks_for_the_history());
  CHECK(fails(on(BUSY_SCREEN), nav_Trouble_too_many_notices));

  start_history();
  CHECK(asks_for_the_history() && dismisses(BUSY_SCREEN));
  CHECK(waits(on(BUSY_SCREEN)));
  CHECK(asks_for_the_history());
}

static void test_nothing_carries_over(void) {
  start_history();
  CHECK(leaves_the_menu() && dismisses(BUSY_SCREEN));
  CHECK(asks_for_the_history());
  CHECK(waits(on(INQUIRY_SCREEN)));

  start_history();
  CHECK(leaves_the_menu() && dismisses(BUSY_SCREEN));
  CHECK(reconnects_on_timeout());
  CHECK(leaves_the_menu());
  CHECK(waits(on(MENU_SCREEN)));

  start_history();
  CHECK(dismisses(BUSY_SCREEN) && leaves_the_menu());
  CHECK(waits(on(MENU_SCREEN)));
}

static void test_a_lookup_does_not_turn_past_its_record(void) {
  start_transfer();
  CHECK(fills_the_form());
  CHECK(submits(on(CONFIRM_SCREEN), PF10));
  CHECK(dismisses(BUSY_SCREEN));
  CHECK(waits(on(CONFIRM_SCREEN)));
  CHECK(asks_for_the_history());
  CHECK(turns(on(HISTORY_1), PF8));
  CHECK(dismisses(BUSY_SCREEN));
  CHECK(finishes(on(HISTORY_SCREEN("1", RECORD(6, "R1"))), nav_Outcome_found));
}

static void turn_the_first_page(void) {
  start_history();
  CHECK(asks_for_the_history());
  CHECK(turns(on(FULL_HISTORY_1), PF8));
}

static void test_only_the_first_notice_counts(void) {
  turn_the_first_page();
  CHECK(dismisses(BROADCAST_SCREEN) && dismisses(BUSY_SCREEN));
  CHECK(waits(on(FULL_HISTORY_1)));
  CHECK(gives_a1_to_a4(on(LAST_HISTORY_2)));

  turn_the_first_page();
  CHECK(dismisses(BUSY_SCREEN) && dismisses(BROADCAST_SCREEN));
  CHECK(turns(on(FULL_HISTORY_1), PF8));

  start_history();
  CHECK(leaves_the_menu() && dismisses(BROADCAST_SCREEN) && dismisses(BUSY_SCREEN));
  CHECK(waits(on(MENU_SCREEN)));
}

static void test_a_changed_page_is_not_turned_again(void) {
  nav_MarkList shifted = HISTORY_SCREEN("1", RECORD(6, "A2"), RECORD(7, "A3"), RECORD(8, "A4"));
  turn_the_first_page();
  CHECK(dismisses(BUSY_SCREEN));
  CHECK(reconnects(on(shifted), nav_Trouble_page_out_of_order));

  turn_the_first_page();
  CHECK(dismisses(BROADCAST_SCREEN));
  CHECK(waits(on(shifted)));

  start("show payee", PAYEE_INPUTS("DAVIS"));
  CHECK(sends(on(CUSTOMER_SCREEN), ENTER));
  CHECK(turns(on(PAGE_1()), PF8));
  CHECK(dismisses(BUSY_SCREEN));
  CHECK(reconnects(on(PAGE("1", "BAKER", "CLARK", "DAVIS", )), nav_Trouble_page_out_of_order));
}

static void test_blank_rows_may_move_before_a_page_is_turned_again(void) {
  drop_the_second_turn();
  CHECK(turns(on(HISTORY_SCREEN("2", RECORD(8, "A2"))), PF8));
}

static void test_a_step_is_checked_again(void) {
  screen_named("inquiry")->fields = (nav_FieldList)LIST(nav_Field, FIELD("account", 3, 20, 8), FIELD("branch", 4, 20, 2));
  history_steps[0].checks = BINDINGS(FIXED("branch", "01"));

  start_history();
  CHECK(enters(on(BRANCH_SCREEN("01")), "1001    ") && dismisses(BUSY_SCREEN));
  CHECK(enters(on(BRANCH_SCREEN("01")), "1001    "));

  start_history();
  CHECK(enters(on(BRANCH_SCREEN("01")), "1001    ") && dismisses(BUSY_SCREEN));
  CHECK(reconnects(on(BRANCH_SCREEN("02")), nav_Trouble_wrong_value));
}

static void test_a_menu_cannot_drop_keys(void) {
  CHECK(loads());
  screen_named("menu")->drops_keys = true;
  CHECK(is_refused(nav_MapProblem_not_a_notice, "screen menu"));
}

int main(void) {
  RUN(test_a_move_is_sent_once_more());
  RUN(test_only_the_busy_notice_has_a_form_sent_again(true, false));
  RUN(test_only_the_busy_notice_has_a_form_sent_again(true, true));
  RUN(test_only_the_busy_notice_has_a_form_sent_again(false, true));
  RUN(test_a_page_is_turned_again());
  RUN(test_a_pick_turns_back_again_but_selects_once());
  RUN(test_each_dismissal_costs_a_surprise());
  RUN(test_nothing_carries_over());
  RUN(test_a_lookup_does_not_turn_past_its_record());
  RUN(test_only_the_first_notice_counts());
  RUN(test_a_changed_page_is_not_turned_again());
  RUN(test_blank_rows_may_move_before_a_page_is_turned_again());
  RUN(test_a_step_is_checked_again());
  RUN(test_a_menu_cannot_drop_keys());
}
