#include "gateway.h"
#include <string.h>

nav_Str str(const char *text) { return (nav_Str){text, strlen(text)}; }

nav_Input input(const char *name, const char *value) {
  return (nav_Input){.name = {name, strlen(name), 0}, .value = {(uint8_t *)value, strlen(value), 0}};
}

static nav_Action show_screen(nav_Job *job, const Terminal *terminal) {
  return nav_Job_see(job, (nav_Bytes){(const uint8_t *)terminal->screen, sizeof terminal->screen});
}

static nav_Action send_keys(nav_Job *job, Terminal *terminal, const nav_Keystrokes *keys) {
  for (size_t i = 0; i < keys->entries.size; i++) {
    const nav_Entry *entry = &keys->entries.data[i];
    terminal_type(terminal, entry->row, entry->column, entry->text.data, entry->text.size);
  }
  return terminal_press(terminal, (int)keys->key) ? show_screen(job, terminal) : nav_Job_timed_out(job);
}

// It leaves out what's typed, which may be a password.
static void log_action(FILE *log, const nav_Action *action) {
  switch (action->kind) {
  case nav_Action_send: fprintf(log, "  keys on %.*s\n", SHOW(action->send.screen)); break;
  case nav_Action_submit: fprintf(log, "  SUBMIT on %.*s\n", SHOW(action->submit.screen)); break;
  case nav_Action_wait: fprintf(log, "  wait: %.*s\n", SHOW(nav_Trouble_message(action->wait))); break;
  case nav_Action_reconnect:
    fprintf(log, "  reconnect: %.*s\n", SHOW(nav_Trouble_message(action->reconnect)));
    break;
  }
}

nav_Outcome run_job(nav_Job *job, Terminal *terminal, FILE *log) {
  nav_Action action = show_screen(job, terminal);
  while (action.kind != nav_Action_finished) {
    if (log) log_action(log, &action);

    nav_Action next;
    switch (action.kind) {
    case nav_Action_send:
      next = send_keys(job, terminal, &action.send);
      break;
    case nav_Action_submit:
      // A real gateway saves the task and its inputs to disk here, and after a crash it passes them
      // to nav_Job_recover.
      next = send_keys(job, terminal, &action.submit);
      break;
    case nav_Action_wait:
      // A real one waits for another screen until its deadline. This application never sends one.
      next = nav_Job_timed_out(job);
      break;
    default:
      terminal_connect(terminal);
      next = show_screen(job, terminal);
    }
    nav_drop_Action(&action);
    action = next;
  }

  // An answer may still be on its way, and the next job mustn't get it.
  nav_Outcome outcome = action.finished;
  if (outcome.kind == nav_Outcome_failed || outcome.kind == nav_Outcome_needs_person) {
    terminal_connect(terminal);
  }
  return outcome;
}
