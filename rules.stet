// The terms that a job's claims are stated in. A term that takes `before` and `after` says how one
// call may change a job.

part of navigator

// ---- Where a job stands

spec fn Job.is_for(self, chart: Chart, task: Str, given: [Input], limits: Limits) -> Bool {
  identical(@screens, chart.screens)
    and identical(@moves, chart.moves)
    and chart.procedures.has(@procedure)
    and @procedure.name == task
    and @inputs.hold_whole(given)
    and @limits == limits
}

pub spec fn Job.uses_screens(self, screens: Screens) -> Bool { identical(@screens, screens) }

pub spec fn Job.has_ended_with(self, outcome: Outcome) -> Bool { @outcome == outcome }

pub spec fn Job.may_have_submitted(self) -> Bool { @phase is not :before_submit }

pub spec fn Job.may_still_submit(self) -> Bool {
  @phase is :before_submit and not @procedure.only_reads and @outcome is none
}

// This includes a lookup's own, and one for starting it.
pub spec fn Job.surprises_left(self) -> Int {
  @limits.max_surprises
    - @surprises
    + if @phase is :looking_up { 0 } else { @limits.max_surprises + 1 }
}

pub spec fn Job.steps_taken(self) -> Int {
  if @stage is :following(taken) { taken } else { 0 }
}

pub spec fn Job.has_stepped(self) -> Bool { @latest_step is not :not_yet }

pub spec fn Job.has_stepped_in_session(self) -> Bool { @latest_step is :in_this_session }

spec fn Job.is_at_start(self) -> Bool {
  @stage is :approaching(none) and @unanswered == Unanswered {}
}

spec fn Job.is_at_goal(self, id: Size, display: Display) -> Bool {
  script = @script()
  @stage == :following(script.legs.size)
    and script.goal.screen == id
    and @inputs.are_shown(script.goal.checks, display)
}

// Whether this session's latest move, step or page turn should lead to this screen. `is_called_for`
// ties the stage to those keys.
spec fn Job.keys_lead_to(self, id: Size) -> Bool {
  @stage == :approaching(id) or (@stage is :following(taken) and @script().stop(taken).screen == id)
}

// Whether keys were sent to this screen, and may still be on their way.
spec fn Job.keys_were_sent_to(self, id: Size) -> Bool {
  (@unanswered.request is some(request) and request.screen == id) or @unanswered.notices.has(id)
}

// The job has neither moved on, nor taken anything for the answer to its keys.
spec fn is_in_same_place(before: Job, after: Job) -> Bool {
  has_same_progress(before, after) and forgets_no_keys(before, after)
}

spec fn has_same_progress(before: Job, after: Job) -> Bool {
  after.phase == before.phase
    and after.stage == before.stage
    and identical(after.pager, before.pager)
}

spec fn forgets_no_keys(before: Job, after: Job) -> Bool {
  every id: Size {
    if before.keys_were_sent_to(id) { after.keys_were_sent_to(id) }
  }
}

// ---- Every action

// Whether an action is safe on this screen. Keys have to be addressed to it, and they're called a
// submit exactly if its description says that they change data.
spec fn suits(action: Action, screen: Screen) -> Bool {
  match action {
    :send(keys) => keys.screen == screen.name and not screen.submit_keys.has(keys.key)
    :submit(keys) => keys.screen == screen.name and screen.submit_keys.has(keys.key)
    else => true
  }
}

// Whether an action is one that the job may take on this screen.
spec fn is_called_for(action: Action, before: Job, after: Job, id: Size, display: Display) -> Bool {
  screen = before.screens.all[id]
  match action {
    :submit(keys) => is_next_step(keys, before, after, id, display)
    :send(keys) => is_next_step(keys, before, after, id, display)
      or is_move(keys, after, id)
      or (is_dismissal(keys, screen) and is_in_same_place(before, after))
      or is_page_turn(keys, before, after, id, display)
      or is_turn_for_pick(keys, before, after, id, display)
      or is_resend(keys, before, after, id, display)
    :wait(_) => is_in_same_place(before, after) and after.unanswered == before.unanswered
    :reconnect(_) => after.is_at_start()
    :finished(outcome) => is_borne_out(outcome, before, id, display)
  }
}

// How each action has to agree with the job before and after it.
spec fn is_accounted_for(action: Action, before: Job, after: Job) -> Bool {
  (action is :submit(_)) == (not before.may_have_submitted() and after.may_have_submitted())
    and (if action is :submit(_) { before.may_still_submit() })
    and after.surprises_left() <= before.surprises_left()
    and remembers_steps(action, before, after)
    and (if action is :finished(outcome) {
      after.outcome == outcome and (before.outcome is not none or is_last_resort(outcome, after))
    } else {
      after.outcome is none
    })
}

// A job neither forgets a step nor makes one up, and only a reconnect ends a session.
spec fn remembers_steps(action: Action, before: Job, after: Job) -> Bool {
  if after.steps_taken() > 0 { return after.has_stepped_in_session() }

  after.has_stepped() == before.has_stepped()
    and after.has_stepped_in_session()
      == (before.has_stepped_in_session() and action is not :reconnect(_))
}

// Whatever makes the gateway set a new deadline uses up a surprise, one of the route's steps, a
// page turn or the one resend that a dismissal allows, or else is a move that follows on from the
// last. That moves get nearer is only tested.
spec fn makes_progress(action: Action, before: Job, after: Job, id: Size) -> Bool {
  if action is :wait(_) | :finished(_) or after.surprises_left() < before.surprises_left() {
    return true
  }

  took_step = after.steps_taken() > before.steps_taken()
  turned_page = after.stage == before.stage
    and before.pager.turns < after.pager.turns <= before.limits.max_page_turns
  moved_on = before.stage is :approaching(expected)
    and (expected is none or expected == id)
    and after.stage is :approaching(some(_))
  resent = before.unanswered.request is some(request)
    and request.screen == id
    and request.resend is not none
    and before.dismissed_busy_first()
    and not after.has_dismissed_notice()
  action is not :reconnect(_)
    and after.surprises_left() == before.surprises_left()
    and (took_step or turned_page or moved_on or resent)
}

// ---- Moves, steps and dismissals

spec fn is_move(keys: Keystrokes, after: Job, id: Size) -> Bool {
  any exit in after.moves.exits[id] {
    keys.entries == exit.entries and keys.key == exit.key and after.stage == :approaching(exit.to)
  }
}

// A step is taken on its own screen, straight after the one before it, and only if each of its
// checks holds. It types each of its values whole. It's only kept for sending again along with its
// checks, and never if it picks.
spec fn is_next_step(
  keys: Keystrokes,
  before: Job,
  after: Job,
  id: Size,
  display: Display,
) -> Bool {
  at = after.steps_taken() - 1
  leg = after.script().legs.get(at) else return false
  (at == 0 or (before.steps_taken() == at and before.script() == after.script()))
    and leg.stop.screen == id
    and before.inputs.are_shown(leg.stop.checks, display)
    and keys.key == leg.key
    and after.pager.is_fresh()
    and (if after.unanswered.request is some(request) and request.resend is some(resend) {
      leg.picker is none and resend.checks == leg.stop.checks
    })
    and if leg.picker is some(picker) {
      is_pick(keys.entries, leg.fills, picker, before, display)
    } else {
      before.inputs.are_typed_whole(leg.fills, keys.entries)
    }
}

spec fn is_dismissal(keys: Keystrokes, screen: Screen) -> Bool {
  keys.entries.is_empty() and screen.dismiss_key == keys.key
}

// ---- Lists and picks

// A lookup never pages past its record.
spec fn is_page_turn(
  keys: Keystrokes,
  before: Job,
  after: Job,
  id: Size,
  display: Display,
) -> Bool {
  screen = before.screens.all[id]
  listing = screen.listing else return false
  keys.entries.is_empty()
    and keys.key == listing.next_key
    and before.is_at_goal(id, display)
    and not before.sees_record(screen, display)
    and after.stage == before.stage
    and after.pager.pages.go_on_from(before.pager.pages, listing, display)
    and not shows_end(listing, display)
}

spec fn is_turn_for_pick(
  keys: Keystrokes,
  before: Job,
  after: Job,
  id: Size,
  display: Display,
) -> Bool {
  picker = before.picker_on(id, display) else return false
  keys.entries.is_empty()
    and after.stage == before.stage
    and before.pager.may_turn(keys.key, after.pager, picker, before.inputs, display)
}

// The entries are the fills, and then the pick's text in the selection field of the matching row.
spec fn is_pick(
  entries: [Entry],
  fills: [Slot],
  picker: Picker,
  job: Job,
  display: Display,
) -> Bool {
  selection = entries.last() else return false
  job.inputs.are_typed_whole(fills, entries[..entries.size - 1])
    and is_typed_whole(selection, Field { ..picker.selection, row: selection.row }, picker.text)
    and job.pager.may_pick(selection.row - picker.selection.row, picker, job.inputs, display)
    and has_no_selection(picker, display)
}

// The pick of the job's next step, if it has one.
spec fn Job.next_picker(self) -> Picker? {
  :following(taken) = @stage else return none
  (try @script().legs.get(taken)).picker
}

// The same, if this is that step's screen, with its checks holding and nobody's selection on it.
spec fn Job.picker_on(self, id: Size, display: Display) -> Picker? {
  picker = try @next_picker()
  leg = try @script().legs.get(@steps_taken())
  is_clean = @inputs.are_shown(leg.stop.checks, display) and has_no_selection(picker, display)
  if leg.stop.screen == id and is_clean { picker } else { none }
}

// ---- Keys that may still be on their way

// A screen gets no more keys until its last ones are answered or dropped, or they'd land on
// whatever comes next. A list's answer is a new page on the same screen, which may be turned or
// picked from.
spec fn never_types_ahead(
  action: Action,
  before: Job,
  after: Job,
  id: Size,
  display: Display,
) -> Bool {
  has_list = before.screens.all[id].listing is not none
  is_new_page = after.pager.turns > before.pager.turns
    or (before.pager.turns > 0 and after.steps_taken() == before.steps_taken() + 1)
  is_sent_again = action is :send(keys) and is_resend(keys, before, after, id, display)
  if action is :send(_) | :submit(_) {
    after.keys_were_sent_to(id)
      and (not before.keys_were_sent_to(id) or (has_list and is_new_page) or is_sent_again)
  }
}

// Keys for any other screen may land on the awaited one, so they mustn't change data there.
spec fn spares_awaited_screen(action: Action, job: Job, id: Size) -> Bool {
  (:send(keys) | :submit(keys)) = action else return true
  every other, screen in job.screens.all {
    if other != id and job.keys_lead_to(other) { not screen.submit_keys.has(keys.key) }
  }
}

// A page that was asked for may still come, and would pass for the first of another reading. So
// until then an unexpected screen ends the session, for one surprise, or else the job.
spec fn leaves_no_page_behind(action: Action, before: Job, after: Job, id: Size) -> Bool {
  is_expected = before.keys_lead_to(id)
    or before.keys_were_sent_to(id)
    or before.screens.all[id].dismiss_key is not none
  if not before.is_paging() or is_expected { return true }

  match action {
    :reconnect(:unexpected_screen) => after.surprises_left() == before.surprises_left() - 1
    :finished(:failed(trouble) | :needs_person(trouble)) =>
      trouble is :unexpected_screen | :early_answer
    else => false
  }
}

// A move, a step or a page turn takes the place of all earlier keys. A dismissal is added to them,
// since a notice answers none.
spec fn tracks_sent_keys(action: Action, before: Job, after: Job, id: Size) -> Bool {
  (:send(keys) | :submit(keys)) = action else return true
  if before.screens.is_notice(id) {
    after.unanswered.request == before.unanswered.request
      and after.unanswered.notices == before.unanswered.notices + [id]
  } else {
    after.last_sent(keys, id) and not after.has_dismissed_notice()
  }
}

// The latest move, step or page turn went to this screen, and no other keys could be sent again.
pub spec fn Job.last_sent(self, keys: Keystrokes, id: Size) -> Bool {
  request = @unanswered.request else return false
  request.screen == id and if request.resend is some(resend) { resend.keys == keys }
}

// Whether a notice has been dismissed since the latest move, step or page turn.
pub spec fn Job.has_dismissed_notice(self) -> Bool { not @unanswered.notices.is_empty() }

// Whether the first of those notices drops keys.
pub spec fn Job.dismissed_busy_first(self) -> Bool {
  id = @unanswered.notices.first() else return false
  @screens.all.get(id) is some(screen) and screen.drops_keys
}

// ---- Sending again

// The same keys go to the same screen, which meets its checks again, and the job stays where it
// was.
spec fn is_resend(keys: Keystrokes, before: Job, after: Job, id: Size, display: Display) -> Bool {
  request = before.unanswered.request else return false
  resend = request.resend else return false
  request.screen == id
    and before.dismissed_busy_first()
    and keys == resend.keys
    and before.inputs.are_shown(resend.checks, display)
    and after.unanswered.request == request
    and not after.has_dismissed_notice()
    and has_same_progress(before, after)
    and if before.is_paging() and before.keys_lead_to(id) {
      before.may_turn_again(id, display) and before.sees_page_as_read(id, display)
    }
}

// The page has to be as fit to turn as it was the first time.
spec fn Job.may_turn_again(self, id: Size, display: Display) -> Bool {
  @picker_on(id, display) is not none
    or (@is_at_goal(id, display) and not @sees_record(@screens.all[id], display))
}

// The display has the records that were read from the latest page, in order. A screen after the
// last page has none of its own.
spec fn Job.sees_page_as_read(self, id: Size, display: Display) -> Bool {
  listing = @screens.all[id].listing else return false
  if @pager.page > @pager.pages.taken.size { return is_after_last_page(listing, display) }
  @pager.pages.had_page(@pager.page, listing, display)
}

// ---- Outcomes

spec fn is_truthful(outcome: Outcome, phase: Phase, only_reads: Bool) -> Bool {
  match outcome {
    :failed(_) => phase is :before_submit
    :needs_person(:early_answer) => not only_reads
    :needs_person(_) | :found(_) => phase is not :before_submit
    :done(_) => only_reads or phase is :awaiting_answer
    :refused(_) => phase is not :looking_up
  }
}

// A job doesn't give up while it has a surprise left or a lookup to try, unless the screen settles
// the matter. `is_borne_out` says when it does.
spec fn is_last_resort(outcome: Outcome, job: Job) -> Bool {
  (:failed(trouble) | :needs_person(trouble)) = outcome else return true
  job.phase is not :awaiting_answer
    and (trouble is :too_many_pages | :not_found | :lookup_refused | :early_answer
      or trouble is :several_rows | :no_such_row
      or job.surprises == job.limits.max_surprises
      or (job.may_have_submitted() and job.procedure.search is none))
}

// An answer only counts if it follows the job's own step.
spec fn is_borne_out(outcome: Outcome, job: Job, id: Size, display: Display) -> Bool {
  screen = job.screens.all[id]
  match outcome {
    :done(reading) => job.is_at_goal(id, display)
      and reading.is_of(screen, display)
      and if job.phase is :before_submit and screen.listing is some(listing) {
        job.pager.pages.add_up_to(reading.rows, listing, display)
      }
    :found(reading) => job.is_at_goal(id, display)
      and job.sees_record(screen, display)
      and reading.is_of(screen, display)
    :refused(reading) => job.is_refused(id, display) and reading.is_of(screen, display)
    :needs_person(trouble) | :failed(trouble) => match trouble {
      :not_found => job.is_at_goal(id, display)
        and not job.sees_record(screen, display)
        and if screen.listing is some(listing) { shows_end(listing, display) }
      :lookup_refused => job.is_refused(id, display)
      :early_answer => job.sees_early_answer(id, display)
      :too_many_pages => (job.is_at_goal(id, display) or job.picker_on(id, display) is not none)
        and job.pager.turns >= job.limits.max_page_turns
      :several_rows => job.picker_on(id, display) is some(picker)
        and job.pager.sees_several_rows(picker, job.inputs, display)
      :no_such_row => job.picker_on(id, display) is some(picker)
        and job.pager.ends_with_no_row(picker, job.inputs, display)
      else => true
    }
  }
}

// One of the route's refusals follows the job's own step, and shows nobody else's values.
spec fn Job.is_refused(self, id: Size, display: Display) -> Bool {
  script = @script()
  @steps_taken() > 0
    and script.refusals.has(id)
    and not @inputs.are_contradicted(script.goal.checks, @screens.all[id].fields, display)
}

// Whether the job is looking for its record, and one row of this screen meets all of its matches.
spec fn Job.sees_record(self, screen: Screen, display: Display) -> Bool {
  row_count = if screen.listing is some(listing) { listing.rows_per_page } else { 1 }
  @phase is :looking_up
    and @procedure.search is some(search)
    and any rows_below in 0..row_count { @inputs.are_shown(search.matches, display, rows_below) }
}

// ---- An early answer

// An early answer never leads to another try, by this job or by a gateway that's told it failed.
// `is_borne_out` says that no other screen gives this outcome.
spec fn heeds_early_answer(action: Action, job: Job, id: Size, display: Display) -> Bool {
  if job.sees_early_answer(id, display) { action is :finished(:needs_person(:early_answer)) }
}

// Whether the screen shows the task as carried out, after a step and before the submit.
spec fn Job.sees_early_answer(self, id: Size, display: Display) -> Bool {
  if not @may_still_submit() or not @looks_done(id, display) { return false }

  // A goal that the job may pass on its way only counts in place of the next step's screen, and not
  // if it's the screen that was just keyed.
  if @may_pass_goal() {
    return @steps_taken() > 0 and not @keys_lead_to(id) and not @keys_were_sent_to(id)
  }

  // In a new session, only an input tells the task's own answer from anybody else's.
  @has_stepped_in_session() or (@has_stepped() and @goal_checks_input())
}

// Whether this is the task's goal, with its checks holding.
pub spec fn Job.looks_done(self, id: Size, display: Display) -> Bool {
  goal = @procedure.script.goal
  id == goal.screen and @inputs.are_shown(goal.checks, display)
}

// Whether the task's goal is also a step's screen, or one that a move leads to.
pub spec fn Job.may_pass_goal(self) -> Bool {
  goal = @procedure.script.goal.screen
  (any leg in @procedure.script.legs { leg.stop.screen == goal }) or any own in @moves.exits {
    any exit in own { exit.to == goal }
  }
}

pub spec fn Job.goal_checks_input(self) -> Bool {
  any slot in @procedure.script.goal.checks { slot.source is :input(_) }
}
