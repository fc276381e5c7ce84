// Rules about a whole run of calls. The library doesn't include this file.

import ./navigator { Job, Limits }
import ./src/actions { Action }
import ./src/chart { Chart }
import ./src/display { Display }
import ./src/pager { Pager, Finding, has_match }
import ./src/inputs { Input, Inputs }
import ./src/pages { is_same_page, shows_end }
import ./src/procedures { Picker }
import ./src/screens { Screens }

// One call that a gateway might make.
pub type Event = screen(List<u8>) | timeout | give_up

// Makes the calls in any order, and returns what the job said to each.
pub fn answers(edit job: Job, events: [Event]) -> List<Action> {
  claim result.size == events.size

  // Nothing is submitted twice.
  claim result.count(is_submit) <= if (old job).may_still_submit() { 1 } else { 0 }

  // A job that submits never says that it didn't.
  claim if result.any(is_submit) { not result.any(is_failure) }

  // An outcome never changes, and nothing is sent after it.
  claim every at, action in result {
    if action is :finished(_) {
      every later in at..result.size { result[later] == action }
    }
  }

  // A job can't go on asking for new sessions.
  claim result.count(is_reconnect) <= (old job).surprises_left()

  var actions = List<Action>()
  for event in events {
    invariant actions.count(is_submit) + (if job.may_still_submit() { 1 } else { 0 })
      <= if (old job).may_still_submit() { 1 } else { 0 }
    invariant if actions.any(is_submit) { job.may_have_submitted() }
    invariant every at, action in actions {
      if action is :finished(outcome) {
        job.has_ended_with(outcome) and every later in at..actions.size { actions[later] == action }
      }
    }

    invariant actions.count(is_reconnect) + job.surprises_left() <= (old job).surprises_left()

    actions.push(answer(edit job, event))
  }

  actions
}

fn answer(edit job: Job, event: Event) -> Action {
  match event {
    :screen(received) => job.see(received)
    :timeout => job.timed_out()
    :give_up => :finished(job.give_up())
  }
}

fn is_submit(action: Action) -> Bool { action is :submit(_) }
fn is_reconnect(action: Action) -> Bool { action is :reconnect(_) }
fn is_failure(action: Action) -> Bool { action is :finished(:failed(_)) }

pub fn answers_after_recovery(
  chart: Chart,
  task: Str,
  given: [Input],
  limits: Limits,
  events: [Event],
) -> List<Action> {
  // A restart of the gateway doesn't submit again.
  claim if succeeds { not result.any(is_submit) }

  var job = Job.recover(chart, task, given, limits)
  answers(edit job, events)
}

// Makes any calls on a job that has just taken a step, and then shows it one more screen.
pub fn answers_after_step(
  edit job: Job,
  screens: Screens,
  between: [Event],
  last: [u8],
) -> (List<Action>, Action) {
  proved require job.uses_screens(screens) and job.steps_taken() > 0 and job.may_still_submit()
  claim result.0.size == between.size

  // A task that's shown as carried out before its submit goes to a person, whatever came between.
  // By the claims of `answers`, the job then never submits or says that it failed.
  claim if Display.parse(screens.grid, last) is some(display)
      and screens.recognize(display) is :known(id)
      and job.looks_done(id, display)
      and not job.may_pass_goal()
      and result.0.all(goes_on_unsubmitted)
      and (job.goal_checks_input() or not result.0.any(is_reconnect)) {
    result.1 == :finished(:needs_person(:early_answer))
  }

  var actions = List<Action>()
  for event in between {
    invariant if actions.all(goes_on_unsubmitted) { job.may_still_submit() }
    invariant job.has_stepped() and (job.has_stepped_in_session() or actions.any(is_reconnect))

    actions.push(answer(edit job, event))
  }

  (actions, job.see(last))
}

spec fn goes_on_unsubmitted(action: Action) -> Bool { action is not :submit(_) | :finished(_) }

// Shows a job a screen, any others, and then one more, and returns what it said to each.
pub fn answers_on_return(
  edit job: Job,
  screens: Screens,
  first: [u8],
  between: [List<u8>],
  last: [u8],
) -> (Action, List<Action>, Action) {
  proved require job.uses_screens(screens)
  claim result.1.size == between.size

  // If a screen with no list gets keys twice, with only waits and dismissals between, then they're
  // the same keys, they don't submit, and the first of those notices drops keys.
  claim if id_of(first, screens) is some(id)
      and id_of(last, screens) == id
      and screens.all[id].listing is none
      and screens.all[id].dismiss_key is none
      and result.0 is :send(keys) | :submit(keys)
      and result.2 is :send(_) | :submit(_)
      and only_waits_or_dismisses(result.1, between, screens) {
    result.2 == :send(keys) and dismisses_busy_first(result.1, between, screens)
  }

  opening = job.see(first)
  var actions = List<Action>()
  for done, received in between {
    invariant actions.size == done and job.uses_screens(screens)
    invariant if id_of(first, screens) is some(id)
        and screens.all[id].dismiss_key is none
        and opening is :send(keys) | :submit(keys)
        and only_waits_or_dismisses(actions, between, screens) {
      job.last_sent(keys, id)
        and (if job.dismissed_busy_first() { dismisses_busy_first(actions, between, screens) })
        and (job.has_dismissed_notice() or every action in actions { action is :wait(_) })
    }

    actions.push(job.see(received))
  }

  (opening, actions, job.see(last))
}

spec fn id_of(received: [u8], screens: Screens) -> Size? {
  if screens.recognize(try Display.parse(screens.grid, received)) is :known(id) { id } else { none }
}

spec fn only_waits_or_dismisses(actions: [Action], shown: [List<u8>], screens: Screens) -> Bool {
  every at, action in actions {
    action is :wait(_)
      or (action is :send(_)
        and at < shown.size
        and id_of(shown[at], screens) is some(id)
        and screens.all[id].dismiss_key is not none)
  }
}

spec fn dismisses_busy_first(actions: [Action], shown: [List<u8>], screens: Screens) -> Bool {
  any at, action in actions {
    action is :send(_)
      and at < shown.size
      and id_of(shown[at], screens) is some(id)
      and screens.all[id].drops_keys
      and every earlier in 0..at { actions[earlier] is :wait(_) }
  }
}

// Shows one reading of a list any screens, until it's over, and returns what it made of each.
pub fn findings(
  picker: Picker,
  inputs: Inputs,
  displays: [Display],
  max_turns: u32,
) -> List<Finding> {
  claim result.size <= displays.size
  claim result.size == displays.size
    or (result.last() is some(last) and last is not :turn(_) | :unchanged)

  // No row is picked once a page with a match has been turned, except on that same page.
  claim if result.last() is some(:row(_)) {
    every at, finding in result {
      if finding is :turn(_) and has_match(picker, inputs, displays[at]) {
        is_same_page(picker.listing, displays[at], displays[result.size - 1])
      }
    }
  }

  // With a back key, no row is picked before the list's end has been shown.
  claim if result.last() is some(:row(_)) and picker.back_key is not none {
    any at in 0..result.size { shows_end(picker.listing, displays[at]) }
  }

  var pager = Pager(), found = List<Finding>()
  for done, display in displays {
    invariant found.size == done and pager.has_reason_to_go_on(picker)
    invariant if pager.has_seen_end {
      any at in 0..done { shows_end(picker.listing, displays[at]) }
    }

    invariant every at, finding in found {
      finding is not :row(_)
        and if finding is :turn(_) and has_match(picker, inputs, displays[at]) {
          pager.row_page is some(page) and pager.pages.had_page(page, picker.listing, displays[at])
        }
    }

    finding = pager.find_row(picker, inputs, display, max_turns)
    found.push(finding)
    if finding is not :turn(_) | :unchanged { break }
  }

  found
}
