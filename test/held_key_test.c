// Tests that a key is held back if it would submit on the awaited screen.
#include "by_hand.h"

static void confirm_by_enter(void) {
  static int64_t enter = ENTER;
  screen_named("confirm")->submit_keys = (nav_IntList){&enter, 1, 0};
  transfer_steps[1].key = ENTER;
}

static void confirm_and_dismiss_by_enter(void) {
  confirm_by_enter();
  screen_named("broadcast")->dismiss_key.value = ENTER;
}

static void test_enter_is_held_back_before_the_confirmation(nav_MarkList interruption) {
  confirm_and_dismiss_by_enter();
  limits.max_surprises = 1;
  start_transfer();
  CHECK(sends(on(FORM_SCREEN), ENTER));
  CHECK(reconnects(on(interruption), nav_Trouble_unexpected_screen));
  CHECK(sends(on(FORM_SCREEN), ENTER));
  CHECK(submits(on(CONFIRM_SCREEN), ENTER));
  CHECK(finishes(on(POSTED_SCREEN), nav_Outcome_done));
}

static void test_another_key_is_pressed_before_the_confirmation(void) {
  confirm_and_dismiss_by_enter();
  limits.max_surprises = 1;
  start_transfer();
  CHECK(sends(on(FORM_SCREEN), ENTER));
  CHECK(sends(on(INQUIRY_SCREEN), PF3));
}

static void test_enter_dismisses_a_broadcast_elsewhere(void) {
  confirm_and_dismiss_by_enter();
  start_transfer();
  CHECK(sends(on(BROADCAST_SCREEN), ENTER));
  CHECK(sends(on(MENU_SCREEN), ENTER));
  CHECK(sends(on(BROADCAST_SCREEN), ENTER));
  CHECK(sends(on(FORM_SCREEN), ENTER));
  CHECK(submits(on(CONFIRM_SCREEN), ENTER));
  CHECK(sends(on(BROADCAST_SCREEN), ENTER));
  CHECK(finishes(on(POSTED_SCREEN), nav_Outcome_done));
}

static void test_an_early_answer_counts_after_a_key_is_held_back(void) {
  confirm_by_enter();
  limits.max_surprises = 1;
  start_transfer();
  CHECK(sends(on(FORM_SCREEN), ENTER));
  CHECK(reconnects(on(MENU_SCREEN), nav_Trouble_unexpected_screen));
  CHECK(needs_person(on(POSTED_SCREEN), nav_Trouble_early_answer));
}

int main(void) {
  RUN(test_enter_is_held_back_before_the_confirmation(BROADCAST_SCREEN));
  RUN(test_enter_is_held_back_before_the_confirmation(MENU_SCREEN));
  RUN(test_another_key_is_pressed_before_the_confirmation());
  RUN(test_enter_dismisses_a_broadcast_elsewhere());
  RUN(test_an_early_answer_counts_after_a_key_is_held_back());
}
