// Steers a text terminal application through a task. The gateway keeps the session and the clock.
// This file has a job's state and calls, and decides what each screen means. The parts in job/ act
// on that.

part job/answers, job/keys, job/lists, job/lookups, job/steps, job/surprises, rules

// A panic would end the gateway's process, so every index and sum has to be proved.
must only panic explicitly

import ./src/actions { Action, Outcome, Reading, Trouble }
import ./src/chart { Chart }
import ./src/description { Screen }
import ./src/display { Display, Field }
import ./src/inputs { Input, Inputs, StartError }
import ./src/moves { Moves }
import ./src/pager { Pager, has_no_selection }
import ./src/pages { Row, is_after_last_page, read_row, shows_end }
import ./src/procedures { Picker, Procedure, Script, Search, Slot }
import ./src/screens { Screens, is_only_match }
import ./src/typing { Entry, Key, Keystrokes, entry_for, is_typed_whole }

pub data Limits {
  // How many timeouts, notices, wrong screens and dead ends a job recovers from. A lookup gets as
  // many again.
  max_surprises: u32,
  // How often one list's next or previous page is asked for. A longer list fails, and isn't cut
  // short.
  max_page_turns: u32,
}

// `approaching` holds the screen that the latest move should lead to, if one was made, and
// `following` holds how many of the route's steps have been taken.
type Stage = approaching(Size?) | following(Size)

type Phase = before_submit | awaiting_answer | looking_up

type LatestStep = not_yet | in_this_session | in_earlier_session

// One run of one task. It has its own copy of what it needs from the chart, so that jobs can run on
// different threads and outlive the chart.
pub type Job {
  screens: Screens,
  moves: Moves,
  procedure: Procedure,
  inputs: Inputs,
  limits: Limits,
  phase: Phase = :before_submit,
  stage: Stage = :approaching(none),
  // This outlasts an attempt, since a step's answer may come after the job has started over.
  latest_step: LatestStep = :not_yet,
  // How far this attempt has got in the list on the awaited screen.
  pager: Pager = Pager(),
  unanswered: Unanswered = Unanswered {},
  // What to blame if the deadline passes now.
  holdup: Trouble = :no_answer,
  surprises: u32 = 0,
  outcome: Outcome? = none,
}
  claim @moves.never_submit(@screens) and @procedure.submits_only_last(@screens)
  claim @moves.avoid_notices(@screens) and @procedure.avoids_notices(@screens)
  // No value is too long for a field that a step, a goal or a match types it into or compares.
  claim @inputs.fit_script(@procedure.script)
  claim if @procedure.search is some(search) {
    @inputs.fit_script(search.script) and @inputs.fit_all(search.matches)
  }
  claim if @procedure.search is some(search) { @inputs.are_filled(search.matches) }
  claim @procedure.picks_safely(@screens) and @inputs.fill_picks(@procedure.script)
  claim if @procedure.search is some(search) { @inputs.fill_picks(search.script) }
  // The job is past its route's last step exactly while it's waiting for the submit's answer.
  claim if @phase is :awaiting_answer {
    @stage is :following(taken) and taken == @procedure.script.legs.size
  }
  claim if @phase is :before_submit and not @procedure.only_reads and @stage is :following(taken) {
    taken < @procedure.script.legs.size
  }
  claim if @phase is :looking_up and @procedure.search is none {
    @stage is :approaching(_) and @outcome is not none
  }
  claim if @stage is :approaching(some(id)) { not @screens.is_notice(id) }
  claim if @stage is :following(taken) { 1 <= taken <= @script().legs.size }
  claim if @stage is :following(_) { @latest_step is :in_this_session }
  claim if @procedure.only_reads { @phase is :before_submit }
  claim @surprises <= @limits.max_surprises
  // No page is left over from an earlier list or attempt. A job only pages to find a row for its
  // next step, or to read a goal that isn't the answer to its submit.
  claim @pager.is_fresh() or @pager.turns > 0
  claim if @pager.turns > 0 {
    if @next_picker() is some(picker) {
      @pager.has_reason_to_go_on(picker)
    } else {
      @phase is not :awaiting_answer
        and @stage is :following(taken)
        and taken == @script().legs.size
        and @pager.has_only_gone_forward()
    }
  }
  // Neither a submit nor a dismissal is ever kept for sending again.
  claim if @unanswered.request is some(request) {
    @screens.all.get(request.screen) is some(screen)
      and screen.dismiss_key is none
      and if request.resend is some(resend) { suits(:send(resend.keys), screen) }
  }
  claim every id in @unanswered.notices { @screens.is_notice(id) }
  claim if @outcome is some(outcome) { is_truthful(outcome, @phase, @procedure.only_reads) }
  claim every method {
    identical(@screens, old @screens)
      and identical(@procedure, old @procedure)
      and identical(@moves, old @moves)
      and identical(@inputs, old @inputs)
      and @limits == old @limits
  }
  // Nothing makes a job forget that it has submitted, or change its outcome.
  claim every method {
    if (old self).may_have_submitted() { @may_have_submitted() }
  }
  claim every method {
    if old @outcome is some(outcome) { @outcome == outcome }
  }

// Begins a task. Every input is checked now, so a bad one is refused before any key is sent.
export fn Job.start(chart: Chart, task: Str, given: [Input], limits: Limits) -> Job
    fails StartError {
  claim if succeeds {
    result.is_for(chart, task, given, limits) and not result.may_have_submitted()
  }

  claim if succeeds { result.outcome is none and result.stage is :approaching(_) }
  claim if succeeds { not result.has_stepped() }

  procedure = chart.procedures.first_where(candidate => candidate.name == task)
    else fail StartError { problem: :no_such_task, name: task }
  inputs = Inputs.new(given, procedure.slots(), chart.screens.extra_characters)
  inputs.check_filled(procedure.matches())
  Job { screens: chart.screens, moves: chart.moves, procedure, inputs, limits }
}

// Takes up a task that may have been submitted already, as after a crash of the gateway. It never
// submits, and goes straight to the lookup. A task that only reads just starts again.
export fn Job.recover(chart: Chart, task: Str, given: [Input], limits: Limits) -> Job
    fails StartError {
  claim if succeeds { result.is_for(chart, task, given, limits) }
  claim if succeeds { result.procedure.only_reads or result.may_have_submitted() }

  // It has taken no step, so nothing that was left on the screen can pass for its answer.
  claim if succeeds { result.steps_taken() == 0 }
  claim if succeeds {
    (result.outcome is none) == (result.procedure.only_reads or result.procedure.search is not none)
  }

  var job = Job.start(chart, task, given, limits)
  if not job.procedure.only_reads { _ = job.look_up(:interrupted) }
  job
}

// Call this with the screen that's showing when the job starts, and then with each new one, once
// the keyboard is unlocked. `received` is all of its characters in UTF-8, with nothing between the
// rows.
export fn Job.see(edit self, received: [u8]) -> Action {
  // Keys only go to a screen that matches exactly one description.
  claim if result is :send(_) | :submit(_) {
    Display.parse(@screens.grid, received) is some(display) and any id, screen in @screens.all {
      is_only_match(@screens.all, id, display) and suits(result, screen)
    }
  }

  // What's typed there, or concluded from it, is what the map and the task call for.
  claim if old @outcome is none and result is not :wait(_) {
    Display.parse(@screens.grid, received) is some(display)
      and @screens.recognize(display) is :known(id)
      and is_called_for(result, old self, self, id, display)
      and makes_progress(result, old self, self, id)
      and never_types_ahead(result, old self, self, id, display)
  }

  claim if Display.parse(@screens.grid, received) is some(display)
      and @screens.recognize(display) is :known(id) {
    heeds_early_answer(result, old self, id, display)
  }

  claim if old @outcome is none
      and Display.parse(@screens.grid, received) is some(display)
      and @screens.recognize(display) is :known(id) {
    leaves_no_page_behind(result, old self, self, id)
  }

  // No key that's pressed on one screen would submit on the one that the job is waiting for.
  claim if Display.parse(@screens.grid, received) is some(display)
      and @screens.recognize(display) is :known(id) {
    spares_awaited_screen(result, old self, id)
  }

  // Keys may only be sent again if the first notice since drops them, and once for each dismissal.
  claim if Display.parse(@screens.grid, received) is some(display)
      and @screens.recognize(display) is :known(id) {
    tracks_sent_keys(result, old self, self, id)
  }

  claim if result is :wait(_) { is_in_same_place(old self, self) }
  claim if result is :wait(_) { @unanswered == old @unanswered }
  claim is_accounted_for(result, old self, self)

  if @outcome is some(outcome) { return :finished(outcome) }
  display = Display.parse(@screens.grid, received) else return @wait(:unknown_screen)
  match @screens.recognize(display) {
    :unknown => @wait(:unknown_screen)
    :ambiguous => @wait(:ambiguous_screen)
    :known(id) => @respond(id, display)
  }
}

// Call this when the deadline passes or the session is lost. Set the deadline when the job starts,
// and again after sending keys and after reconnecting.
export fn Job.timed_out(edit self) -> Action {
  claim result is :reconnect(_) | :finished(_)
  claim if result is :reconnect(_) {
    @is_at_start() and @surprises_left() < (old self).surprises_left()
  }

  claim if old @outcome is none and result is :finished(outcome) {
    outcome is :failed(_) | :needs_person(_)
  }

  claim is_accounted_for(result, old self, self)

  if @outcome is some(outcome) { return :finished(outcome) }

  // A late answer could be taken for the answer to a later key, so this session can't be used.
  @reconnect(@holdup)
}

// Ends the job now, unless it's over already, and says how it stands.
export fn Job.give_up(edit self) -> Outcome {
  claim @outcome == result and @phase == old @phase
  claim if old @outcome is none { result is :failed(_) | :needs_person(_) }

  outcome = @outcome else @outcome_of(:interrupted)
  @outcome = outcome
  outcome
}

// The route that the job is on.
fn Job.script(self) -> read Script {
  if @phase is :looking_up { @search().script } else { @procedure.script }
}

// What a screen means to the job. `on_the_way` is one from which to head for the first step, and
// `on_route` holds how many steps come before it.
type Arrival = early_answer | repaint | on_the_way | on_route(Size) | refusal | notice(Key) | stray

// A screen may meet several of these tests, so their order matters.
fn Job.classify(self, id: Size, display: Display) -> Arrival {
  proved require id < @screens.all.size

  // This comes first, since anything below could lead to another try, or end the job as failed.
  if @is_early_answer(id, display) { return :early_answer }

  // This comes next, since anything below could send keys, and the last ones may still be on their
  // way. More would then land on whatever comes next. A list's pages share a screen, so the pager
  // tells those apart.
  is_page = @is_paging() and @stage is :following(taken) and @script().stop(taken).screen == id
  if @unanswered.has_keys_for(id) and not is_page { return :repaint }

  // An answer to the latest keys is no surprise. Only a step can be refused, and not a page turn.
  match @stage {
    :approaching(expected) => if expected == id { return :on_the_way }
    :following(taken) => {
      if @script().stop(taken).screen == id { return :on_route(taken) }
      if @script().refusals.has(id) and not @is_paging() { return :refusal }
    }
  }

  // A notice only covers another screen, so it's neither a place to set out from nor a wrong turn.
  if @screens.all[id].dismiss_key is some(key) { return :notice(key) }
  if @stage is :approaching(none) { :on_the_way } else { :stray }
}

fn Job.respond(edit self, id: Size, display: Display) -> Action {
  proved require @outcome is none and id < @screens.all.size
  claim suits(result, @screens.all[id]) and is_accounted_for(result, old self, self)
  claim is_called_for(result, old self, self, id, display)
  claim makes_progress(result, old self, self, id)
  claim tracks_sent_keys(result, old self, self, id)
  claim never_types_ahead(result, old self, self, id, display)
  claim heeds_early_answer(result, old self, id, display)
  claim spares_awaited_screen(result, old self, id)
  claim leaves_no_page_behind(result, old self, self, id)

  match @classify(id, display) {
    // The application may have gone ahead without the submit, so another try could do it twice.
    // There's no lookup, since the gateway hasn't saved the task, and a crash would rerun it.
    :early_answer => @finish(:needs_person(:early_answer))
    :repaint => @resend_or_wait(id, display)
    :on_the_way => @approach(id, display)
    :on_route(taken) => @follow(taken, id, display)
    :refusal => @read_refusal(id, display)
    :notice(key) => @dismiss(id, key)
    :stray => @start_over_from(id, display)
  }
}

fn Job.wait(edit self, trouble: Trouble) -> Action {
  @holdup = trouble
  :wait(trouble)
}

// How the job ends if it can't get past this trouble.
fn Job.outcome_of(self, trouble: Trouble) -> Outcome {
  if @phase is :before_submit { :failed(trouble) } else { :needs_person(trouble) }
}

fn Job.finish(edit self, take outcome: Outcome) -> Action {
  proved require @outcome is none and is_truthful(outcome, @phase, @procedure.only_reads)

  @outcome = outcome
  :finished(outcome)
}
