// Steers a text terminal application through a task. The gateway keeps the session and the clock.

part rules

// A panic would end the gateway's process, so every index and sum has to be proved.
must only panic explicitly

import ./src/actions { Action, Outcome, Reading, Trouble }
import ./src/chart { Chart }
import ./src/description { Screen }
import ./src/display { Display, Field }
import ./src/pager { Pager, has_no_selection }
import ./src/inputs { Input, Inputs, StartError }
import ./src/moves { Moves }
import ./src/pages { Row, is_after_last_page, read_row, shows_end }
import ./src/procedures { Picker, Procedure, Script, Search, Slot }
import ./src/screens { Screens, is_only_match }
import ./src/typing { Entry, Key, Keystrokes, entry_for, is_typed_whole }

pub data Limits {
  // How many timeouts, notices, wrong screens and dead ends a job recovers from. A lookup gets as
  // many again.
  max_surprises: u32,
  // How often one list's next or previous page is asked for. A longer list fails, and isn't cut
  // short.
  max_page_turns: u32,
}

// `approaching` holds the screen that the latest move should lead to, if one was made, and
// `following` holds how many of the route's steps have been taken.
type Stage = approaching(Size?) | following(Size)

type Phase = before_submit | awaiting_answer | looking_up

type LatestStep = not_yet | in_this_session | in_earlier_session

// This session's keys that may still be on their way.
type Unanswered {
  request: Request? = none,
  // Each notice that has been dismissed since the request, in order. A notice answers no keys.
  notices: List<Size> = [],
}

// The latest move, step or page turn. A submit and a selection have no `resend`.
type Request { screen: Size, resend: Resend? }

// What to send if a notice says that the request was dropped, and what its screen has to show then.
type Resend { keys: Keystrokes, checks: List<Slot> }

// One run of one task. It has its own copy of what it needs from the chart, so that jobs can run on
// different threads and outlive the chart.
pub type Job {
  screens: Screens,
  moves: Moves,
  procedure: Procedure,
  inputs: Inputs,
  limits: Limits,
  phase: Phase = :before_submit,
  stage: Stage = :approaching(none),
  // This outlasts an attempt, since a step's answer may come after the job has started over.
  latest_step: LatestStep = :not_yet,
  // How far this attempt has got in the list on the awaited screen.
  pager: Pager = Pager(),
  unanswered: Unanswered = Unanswered {},
  // What to blame if the deadline passes now.
  holdup: Trouble = :no_answer,
  surprises: u32 = 0,
  outcome: Outcome? = none,
}
  claim @moves.never_submit(@screens) and @procedure.submits_only_last(@screens)
  claim @moves.avoid_notices(@screens) and @procedure.avoids_notices(@screens)
  // No value is too long for a field that a step, a goal or a match types it into or compares.
  claim @inputs.fit_script(@procedure.script)
  claim if @procedure.search is some(search) {
    @inputs.fit_script(search.script) and @inputs.fit_all(search.matches)
  }
  claim if @procedure.search is some(search) { @inputs.are_filled(search.matches) }
  claim @procedure.picks_safely(@screens) and @inputs.fill_picks(@procedure.script)
  claim if @procedure.search is some(search) { @inputs.fill_picks(search.script) }
  // The job is past its route's last step exactly while it's waiting for the submit's answer.
  claim if @phase is :awaiting_answer {
    @stage is :following(taken) and taken == @procedure.script.legs.size
  }
  claim if @phase is :before_submit and not @procedure.only_reads and @stage is :following(taken) {
    taken < @procedure.script.legs.size
  }
  claim if @phase is :looking_up and @procedure.search is none {
    @stage is :approaching(_) and @outcome is not none
  }
  claim if @stage is :approaching(some(id)) { not @screens.is_notice(id) }
  claim if @stage is :following(taken) { 1 <= taken <= @script().legs.size }
  claim if @stage is :following(_) { @latest_step is :in_this_session }
  claim if @procedure.only_reads { @phase is :before_submit }
  claim @surprises <= @limits.max_surprises
  // No page is left over from an earlier list or attempt. A job only pages to find a row for its
  // next step, or to read a goal that isn't the answer to its submit.
  claim @pager.is_fresh() or @pager.turns > 0
  claim if @pager.turns > 0 {
    if @next_picker() is some(picker) {
      @pager.has_reason_to_go_on(picker)
    } else {
      @phase is not :awaiting_answer
        and @stage is :following(taken)
        and taken == @script().legs.size
        and @pager.has_only_gone_forward()
    }
  }
  // Neither a submit nor a dismissal is ever kept for sending again.
  claim if @unanswered.request is some(request) {
    @screens.all.get(request.screen) is some(screen)
      and screen.dismiss_key is none
      and if request.resend is some(resend) { suits(:send(resend.keys), screen) }
  }
  claim every id in @unanswered.notices { @screens.is_notice(id) }
  claim if @outcome is some(outcome) { is_truthful(outcome, @phase, @procedure.only_reads) }
  claim every method {
    identical(@screens, old @screens)
      and identical(@procedure, old @procedure)
      and identical(@moves, old @moves)
      and identical(@inputs, old @inputs)
      and @limits == old @limits
  }
  // Nothing makes a job forget that it has submitted, or change its outcome.
  claim every method {
    if (old self).may_have_submitted() { @may_have_submitted() }
  }
  claim every method {
    if old @outcome is some(outcome) { @outcome == outcome }
  }

// Begins a task. Every input is checked now, so a bad one is refused before any key is sent.
export fn Job.start(chart: Chart, task: Str, given: [Input], limits: Limits) -> Job
    fails StartError {
  claim if succeeds {
    result.is_for(chart, task, given, limits) and not result.may_have_submitted()
  }

  claim if succeeds { result.outcome is none and result.stage is :approaching(_) }
  claim if succeeds { not result.has_stepped() }

  procedure = chart.procedures.first_where(candidate => candidate.name == task)
    else fail StartError { problem: :no_such_task, name: task }
  inputs = Inputs.new(given, procedure.slots(), chart.screens.extra_characters)
  inputs.check_filled(procedure.matches())
  Job { screens: chart.screens, moves: chart.moves, procedure, inputs, limits }
}

// Takes up a task that may have been submitted already, as after a crash of the gateway. It never
// submits, and goes straight to the lookup. A task that only reads just starts again.
export fn Job.recover(chart: Chart, task: Str, given: [Input], limits: Limits) -> Job
    fails StartError {
  claim if succeeds { result.is_for(chart, task, given, limits) }
  claim if succeeds { result.procedure.only_reads or result.may_have_submitted() }

  // It has taken no step, so nothing that was left on the screen can pass for its answer.
  claim if succeeds { result.steps_taken() == 0 }
  claim if succeeds {
    (result.outcome is none) == (result.procedure.only_reads or result.procedure.search is not none)
  }

  var job = Job.start(chart, task, given, limits)
  if not job.procedure.only_reads { _ = job.look_up(:interrupted) }
  job
}

// Call this with the screen that's showing when the job starts, and then with each new one, once
// the keyboard is unlocked. `received` is all of its characters in UTF-8, with nothing between the
// rows.
export fn Job.see(edit self, received: [u8]) -> Action {
  // Keys only go to a screen that matches exactly one description.
  claim if result is :send(_) | :submit(_) {
    Display.parse(@screens.grid, received) is some(display) and any id, screen in @screens.all {
      is_only_match(@screens.all, id, display) and suits(result, screen)
    }
  }

  // What's typed there, or concluded from it, is what the map and the task call for.
  claim if old @outcome is none and result is not :wait(_) {
    Display.parse(@screens.grid, received) is some(display)
      and @screens.recognize(display) is :known(id)
      and is_called_for(result, old self, self, id, display)
      and makes_progress(result, old self, self, id)
      and never_types_ahead(result, old self, self, id, display)
  }

  claim if Display.parse(@screens.grid, received) is some(display)
      and @screens.recognize(display) is :known(id) {
    heeds_early_answer(result, old self, id, display)
  }

  claim if old @outcome is none
      and Display.parse(@screens.grid, received) is some(display)
      and @screens.recognize(display) is :known(id) {
    leaves_no_page_behind(result, old self, self, id)
  }

  // No key that's pressed on one screen would submit on the one that the job is waiting for.
  claim if Display.parse(@screens.grid, received) is some(display)
      and @screens.recognize(display) is :known(id) {
    spares_awaited_screen(result, old self, id)
  }

  // Keys may only be sent again if the first notice since drops them, and once for each dismissal.
  claim if Display.parse(@screens.grid, received) is some(display)
      and @screens.recognize(display) is :known(id) {
    tracks_sent_keys(result, old self, self, id)
  }

  claim if result is :wait(_) { is_in_same_place(old self, self) }
  claim if result is :wait(_) { @unanswered == old @unanswered }
  claim is_accounted_for(result, old self, self)

  if @outcome is some(outcome) { return :finished(outcome) }
  display = Display.parse(@screens.grid, received) else return @wait(:unknown_screen)
  match @screens.recognize(display) {
    :unknown => @wait(:unknown_screen)
    :ambiguous => @wait(:ambiguous_screen)
    :known(id) => @respond(id, display)
  }
}

// Call this when the deadline passes or the session is lost. Set the deadline when the job starts,
// and again after sending keys and after reconnecting.
export fn Job.timed_out(edit self) -> Action {
  claim result is :reconnect(_) | :finished(_)
  claim if result is :reconnect(_) {
    @is_at_start() and @surprises_left() < (old self).surprises_left()
  }

  claim if old @outcome is none and result is :finished(outcome) {
    outcome is :failed(_) | :needs_person(_)
  }

  claim is_accounted_for(result, old self, self)

  if @outcome is some(outcome) { return :finished(outcome) }

  // A late answer could be taken for the answer to a later key, so this session can't be used.
  @reconnect(@holdup)
}

// Ends the job now, unless it's over already, and says how it stands.
export fn Job.give_up(edit self) -> Outcome {
  claim @outcome == result and @phase == old @phase
  claim if old @outcome is none { result is :failed(_) | :needs_person(_) }

  outcome = @outcome else @outcome_of(:interrupted)
  @outcome = outcome
  outcome
}

// The route that the job is on.
fn Job.script(self) -> read Script {
  if @phase is :looking_up { @search().script } else { @procedure.script }
}

fn Job.search(self) -> read Search {
  @procedure.search else panic("a job with no lookup ends before it looks anything up")
}

// What a screen means to the job. `on_the_way` is one from which to head for the first step, and
// `on_route` holds how many steps come before it.
type Arrival = early_answer | repaint | on_the_way | on_route(Size) | refusal | notice(Key) | stray

// A screen may meet several of these tests, so their order matters.
fn Job.classify(self, id: Size, display: Display) -> Arrival {
  proved require id < @screens.all.size

  // This comes first, since anything below could lead to another try, or end the job as failed.
  if @is_early_answer(id, display) { return :early_answer }

  // This comes next, since anything below could send keys, and the last ones may still be on their
  // way. More would then land on whatever comes next. A list's pages share a screen, so the pager
  // tells those apart.
  is_page = @is_paging() and @stage is :following(taken) and @script().stop(taken).screen == id
  if @unanswered.has_keys_for(id) and not is_page { return :repaint }

  // An answer to the latest keys is no surprise. Only a step can be refused, and not a page turn.
  match @stage {
    :approaching(expected) => if expected == id { return :on_the_way }
    :following(taken) => {
      if @script().stop(taken).screen == id { return :on_route(taken) }
      if @script().refusals.has(id) and not @is_paging() { return :refusal }
    }
  }

  // A notice only covers another screen, so it's neither a place to set out from nor a wrong turn.
  if @screens.all[id].dismiss_key is some(key) { return :notice(key) }
  if @stage is :approaching(none) { :on_the_way } else { :stray }
}

fn Job.respond(edit self, id: Size, display: Display) -> Action {
  proved require @outcome is none and id < @screens.all.size
  claim suits(result, @screens.all[id]) and is_accounted_for(result, old self, self)
  claim is_called_for(result, old self, self, id, display)
  claim makes_progress(result, old self, self, id)
  claim tracks_sent_keys(result, old self, self, id)
  claim never_types_ahead(result, old self, self, id, display)
  claim heeds_early_answer(result, old self, id, display)
  claim spares_awaited_screen(result, old self, id)
  claim leaves_no_page_behind(result, old self, self, id)

  match @classify(id, display) {
    // The application may have gone ahead without the submit, so another try could do it twice.
    // There's no lookup, since the gateway hasn't saved the task, and a crash would rerun it.
    :early_answer => @finish(:needs_person(:early_answer))
    :repaint => @resend_or_wait(id, display)
    :on_the_way => @approach(id, display)
    :on_route(taken) => @follow(taken, id, display)
    :refusal => @read_refusal(id, display)
    :notice(key) => @dismiss(id, key)
    :stray => @start_over_from(id, display)
  }
}

fn Job.read_refusal(edit self, id: Size, display: Display) -> Action {
  proved require @outcome is none and id < @screens.all.size

  if not @inputs.are_shown_or_blank(@script().goal.checks, @screens.all[id].fields, display) {
    return @reconnect(:wrong_value)
  }

  if @phase is :looking_up { return @finish(:needs_person(:lookup_refused)) }
  @finish(:refused(Reading.of(@screens.all[id], display)))
}

fn Job.dismiss(edit self, id: Size, key: Key) -> Action {
  proved require @outcome is none and @screens.is_notice(id)

  if @awaited_submit_keys().has(key) { return @reconnect(:unexpected_screen) }
  if not @allow_surprise() { return @reconnect(:too_many_notices) }
  @unanswered.notices.push(id)
  :send(@press(id, [], key))
}

// Whether a page turn has come since the job's latest step.
fn Job.is_paging(self) -> Bool { @pager.turns > 0 }

// Begins the route again from a screen that came in place of the awaited one.
fn Job.start_over_from(edit self, id: Size, display: Display) -> Action {
  proved require @outcome is none and id < @screens.all.size and not @screens.is_notice(id)
  proved require not @keys_were_sent_to(id)
  claim suits(result, @screens.all[id]) and is_accounted_for(result, old self, self)
  claim is_called_for(result, old self, self, id, display)
  claim makes_progress(result, old self, self, id)
  claim tracks_sent_keys(result, old self, self, id)
  claim never_types_ahead(result, old self, self, id, display)
  claim spares_awaited_screen(result, old self, id)
  claim leaves_no_page_behind(result, old self, self, id)

  // The page may still come in this session, and would pass for the first of the next reading.
  if @is_paging() { return @reconnect(:unexpected_screen) }

  unsafe_keys = @awaited_submit_keys()
  if @start_over(:unexpected_screen) is some(last_action) { return last_action }
  if @approach_key(id, display) is some(key) and unsafe_keys.has(key) {
    return @drop_session(:unexpected_screen)
  }

  @approach(id, display)
}

// The keys that submit on the screen that the latest move, step or page turn should lead to. That
// screen may still be on its way, so a key that's pressed on any other could land on it.
fn Job.awaited_submit_keys(self) -> List<Key> {
  awaited = match @stage {
    :approaching(expected) => expected else return []
    :following(taken) => @script().stop(taken).screen
  }

  screen = @screens.all.get(awaited) else panic("a move or a step leads to a screen of its chart")
  screen.submit_keys
}

fn Job.is_early_answer(self, id: Size, display: Display) -> Bool {
  goal = @procedure.script.goal
  if @phase is not :before_submit or @procedure.only_reads { return false }
  if id != goal.screen or not @inputs.are_shown(goal.checks, display) { return false }

  // A job may pass such a goal on its way, so it's only an answer in place of the next step's
  // screen.
  if @procedure.script.legs.any(leg => leg.stop.screen == id) or @moves.lead_to(id) {
    return @stage is :following(taken)
      and @script().stop(taken).screen != id
      and not @unanswered.has_keys_for(id)
  }

  match @latest_step {
    :not_yet => false
    :in_this_session => true
    // A new session may open on anybody's answer, and only an input tells the task's own.
    :in_earlier_session => goal.checks.any(slot => slot.source is :input(_))
  }
}

// The key that `approach` would press here, if any.
fn Job.approach_key(self, id: Size, display: Display) -> Key? {
  proved require id < @screens.all.size

  first = @script().legs[0]
  if id != first.stop.screen { return @moves.first_exit(id, first.stop.screen)?.key }
  if @inputs.are_shown(first.stop.checks, display) { first.key } else { none }
}

// Heads for the route's first screen.
fn Job.approach(edit self, id: Size, display: Display) -> Action {
  proved require @outcome is none and id < @screens.all.size and not @screens.is_notice(id)
  proved require @stage is :approaching(expected) and (expected is none or expected == id)
  proved require not @keys_were_sent_to(id)
  claim suits(result, @screens.all[id]) and is_accounted_for(result, old self, self)
  claim is_called_for(result, old self, self, id, display)
  claim makes_progress(result, old self, self, id)
  claim tracks_sent_keys(result, old self, self, id)
  claim result is not :wait(_)
  claim if result is :send(keys) | :submit(keys) {
    (old self).approach_key(id, display) == keys.key and @keys_were_sent_to(id)
  }

  first = @script().stop(0).screen
  if id == first { return @follow(0, id, display) }

  exit = @moves.first_exit(id, first) else return @reconnect(:no_route)
  @stage = :approaching(exit.to)
  :send(@request(id, exit.entries, exit.key))
}

// Goes on from the screen that comes after this many steps.
fn Job.follow(edit self, taken: Size, id: Size, display: Display) -> Action {
  proved require @outcome is none and id < @screens.all.size and @script().stop(taken).screen == id
  proved require if taken == 0 { @stage is :approaching(_) } else { @stage == :following(taken) }
  proved require @is_paging() or not @keys_were_sent_to(id)

  claim suits(result, @screens.all[id]) and is_accounted_for(result, old self, self)
  claim is_called_for(result, old self, self, id, display)
  claim makes_progress(result, old self, self, id)
  claim tracks_sent_keys(result, old self, self, id)
  claim never_types_ahead(result, old self, self, id, display)

  script = @script()
  if not @inputs.are_shown(script.stop(taken).checks, display) { return @reconnect(:wrong_value) }

  leg = script.legs.get(taken) else return @read_goal(id, display)
  if leg.picker is some(picker) { return @pick(taken, picker, id, display) }
  @take_step(taken, id, none)
}

// Turns the list's pages until the row for the next step is showing, and then takes that step.
fn Job.pick(edit self, taken: Size, picker: Picker, id: Size, display: Display) -> Action {
  proved require @outcome is none and id < @screens.all.size and @script().stop(taken).screen == id
  proved require @stage == :following(taken) and @next_picker() == picker
  proved require @inputs.are_shown(@script().stop(taken).checks, display)
  proved require @is_paging() or not @keys_were_sent_to(id)
  claim suits(result, @screens.all[id]) and is_accounted_for(result, old self, self)
  claim is_called_for(result, old self, self, id, display)
  claim makes_progress(result, old self, self, id)
  claim tracks_sent_keys(result, old self, self, id)
  claim never_types_ahead(result, old self, self, id, display)

  if not has_no_selection(picker, display) { return @reconnect(:wrong_value) }
  finding = @pager.find_row(picker, @inputs, display, @limits.max_page_turns)

  // Any other finding ends this reading, so the next list or attempt begins afresh.
  if finding is not :turn(_) | :unchanged { @pager = Pager() }
  match finding {
    :row(rows_below) =>
      @take_step(taken, id, entry_for(picker.selection_field(rows_below), picker.text))
    :turn(key) => :send(@request(id, [], key))
    :unchanged => @resend_or_wait(id, display)
    :out_of_order => @reconnect(:page_out_of_order)
    :several_rows => @finish(@outcome_of(:several_rows))
    :no_such_row => @finish(@outcome_of(:no_such_row))
    :too_many_pages => @finish(@outcome_of(:too_many_pages))
  }
}

// Types the next step's fills and then any selection, and presses its key.
fn Job.take_step(edit self, taken: Size, id: Size, take selection: Entry?) -> Action {
  proved require @outcome is none and id < @screens.all.size and @script().stop(taken).screen == id
  proved require taken == @steps_taken() and taken < @script().legs.size and @pager.is_fresh()

  leg = @script().legs[taken]
  var entries = @inputs.entries(leg.fills)
  if take selection is some(entry) { entries.push(entry) }

  @stage = :following(taken + 1)
  @latest_step = :in_this_session
  if leg.submits(@screens) {
    @phase = :awaiting_answer
    return :submit(@request_once(id, entries, leg.key))
  }

  // A selection is never typed again, since the rows may have moved.
  if leg.picker is not none { return :send(@request_once(id, entries, leg.key)) }
  :send(@request(id, entries, leg.key, leg.stop.checks))
}

fn Job.read_goal(edit self, id: Size, display: Display) -> Action {
  proved require @outcome is none and id < @screens.all.size and @is_at_goal(id, display)
  claim suits(result, @screens.all[id]) and is_accounted_for(result, old self, self)
  claim is_called_for(result, old self, self, id, display)
  claim makes_progress(result, old self, self, id)
  claim tracks_sent_keys(result, old self, self, id)
  claim never_types_ahead(result, old self, self, id, display)

  screen = @screens.all[id]
  if @phase is :awaiting_answer { return @finish(:done(Reading.of(screen, display))) }
  if @phase is :looking_up and @find_record(screen, display) is some(reading) {
    return @finish(:found(reading))
  }

  var reading = Reading.of(screen, display)
  if screen.listing is some(listing) {
    match @pager.take_page(listing, display) {
      :more => {
        if @pager.allow_turn(@limits.max_page_turns) {
          return :send(@request(id, [], listing.next_key))
        }

        @pager = Pager()
        return @finish(@outcome_of(:too_many_pages))
      }
      :unchanged => return @resend_or_wait(id, display)
      :out_of_order => return @reconnect(:page_out_of_order)
      :complete => reading = reading.with_rows(listing, replace(edit @pager, Pager()).into_rows())
    }
  }

  // A record that isn't there yet may still come, so its absence doesn't allow another try.
  @finish(if @phase is :looking_up { :needs_person(:not_found) } else { :done(reading) })
}

fn Job.find_record(self, screen: Screen, display: Display) -> Reading? {
  proved require @phase is :looking_up
  claim (result is not none) == @sees_record(screen, display)
  claim if result is some(reading) { reading.is_of(screen, display) }

  matches = @search().matches
  listing = screen.listing else {
    return if @inputs.are_shown(matches, display) { Reading.of(screen, display) } else { none }
  }

  var rows = List<Row>()
  for rows_below in 0..listing.rows_per_page {
    if @inputs.are_shown(matches, display, rows_below) {
      rows.push(read_row(listing, display, rows_below))
    }
  }

  if rows.is_empty() { none } else { Reading.of(screen, display).with_rows(listing, rows) }
}

// Answers a screen that has already had its keys.
fn Job.resend_or_wait(edit self, id: Size, display: Display) -> Action {
  proved require @outcome is none and id < @screens.all.size
  proved require if @is_paging() and @keys_lead_to(id) { @may_turn_again(id, display) }
  claim suits(result, @screens.all[id]) and is_accounted_for(result, old self, self)
  claim is_called_for(result, old self, self, id, display)
  claim makes_progress(result, old self, self, id)
  claim tracks_sent_keys(result, old self, self, id)
  claim never_types_ahead(result, old self, self, id, display)
  claim spares_awaited_screen(result, old self, id)

  resend = @unanswered.dropped_on(id, @screens) else return @wait(:unchanged_screen)
  if not @inputs.are_shown(resend.checks, display) { return @reconnect(:wrong_value) }
  if @is_paging() and not @sees_turned_page(id, display) { return @reconnect(:page_out_of_order) }

  // If the first keys got through after all, these would land on the awaited screen.
  if @awaited_submit_keys().has(resend.keys.key) { return @wait(:unchanged_screen) }
  :send(@request(id, resend.keys.entries, resend.keys.key, resend.checks))
}

// Whether the display is the page that was last turned, with the records that it had then.
fn Job.sees_turned_page(self, id: Size, display: Display) -> Bool {
  proved require id < @screens.all.size

  listing = @screens.all[id].listing else return false
  @pager.shows_latest_page(listing, display)
}

fn Unanswered.has_keys_for(self, id: Size) -> Bool { @request?.screen == id or @notices.has(id) }

// Returns what to send again on this screen, if a notice has said that it was dropped.
fn Unanswered.dropped_on(self, id: Size, screens: Screens) -> read Resend? {
  proved require every notice in @notices { screens.is_notice(notice) }

  request = try @request

  // Any later notice may only have dropped the dismissal before it.
  first_notice = try @notices.first()
  if request.screen != id or not screens.all[first_notice].drops_keys { return none }
  request.resend
}

// Sends a move, a step or a page turn, and keeps it in case it's dropped.
fn Job.request(
  edit self,
  id: Size,
  take entries: List<Entry>,
  key: Key,
  checks: [Slot] = [],
) -> Keystrokes {
  proved require id < @screens.all.size and not @screens.is_notice(id)
  proved require not @screens.all[id].submit_keys.has(key)

  keys = @press(id, entries, key)
  @unanswered = Unanswered { request: Request { screen: id, resend: Resend { keys, checks } } }
  keys
}

// The same for a step that's never sent again.
fn Job.request_once(edit self, id: Size, take entries: List<Entry>, key: Key) -> Keystrokes {
  proved require id < @screens.all.size and not @screens.is_notice(id)

  @unanswered = Unanswered { request: Request { screen: id, resend: none } }
  @press(id, entries, key)
}

// Addresses keys to a screen. The gateway then sets a new deadline, with nothing yet to blame.
fn Job.press(edit self, id: Size, take entries: List<Entry>, key: Key) -> Keystrokes {
  proved require id < @screens.all.size

  @holdup = :no_answer
  Keystrokes { screen: @screens.all[id].name, entries, key }
}

fn Job.wait(edit self, trouble: Trouble) -> Action {
  @holdup = trouble
  :wait(trouble)
}

fn Job.reconnect(edit self, trouble: Trouble) -> Action {
  proved require @outcome is none
  claim is_accounted_for(result, old self, self)
  claim match result {
    :reconnect(reason) =>
      reason == trouble and @is_at_start() and @surprises_left() < (old self).surprises_left()
    :finished(:failed(reason) | :needs_person(reason)) => reason == trouble
    else => false
  }

  claim if result is :reconnect(_) and (old self).is_paging() {
    @surprises_left() == (old self).surprises_left() - 1
  }

  @start_over(trouble) else @drop_session(trouble)
}

// Asks for a new session, for a job that has already started over.
fn Job.drop_session(edit self, trouble: Trouble) -> Action {
  proved require @stage is :approaching(none)

  @unanswered = Unanswered {}
  if @latest_step is :in_this_session { @latest_step = :in_earlier_session }
  @holdup = :no_answer
  :reconnect(trouble)
}

// Forgets the progress along the route. If the job can't go on, this returns its last action.
fn Job.start_over(edit self, trouble: Trouble) -> Action? {
  proved require @outcome is none

  if @phase is :awaiting_answer { return @look_up(trouble) }
  @stage = :approaching(none)
  @pager = Pager()
  if @allow_surprise() { none } else { @finish(@outcome_of(trouble)) }
}

// Gives up on hearing the answer to the submit. With no lookup, this returns the job's last action.
fn Job.look_up(edit self, trouble: Trouble) -> Action? {
  proved require @outcome is none and @pager.is_fresh() and not @procedure.only_reads

  @phase = :looking_up
  @stage = :approaching(none)
  @surprises = 0
  if @procedure.search is not none { return none }

  @outcome = :needs_person(trouble)
  :finished(:needs_person(trouble))
}

fn Job.allow_surprise(edit self) -> Bool {
  if @surprises >= @limits.max_surprises { return false }
  @surprises += 1
  true
}

// How the job ends if it can't get past this trouble.
fn Job.outcome_of(self, trouble: Trouble) -> Outcome {
  if @phase is :before_submit { :failed(trouble) } else { :needs_person(trouble) }
}

fn Job.finish(edit self, take outcome: Outcome) -> Action {
  proved require @outcome is none and is_truthful(outcome, @phase, @procedure.only_reads)

  @outcome = outcome
  :finished(outcome)
}
