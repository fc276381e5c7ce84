// Recovers from notices, stray screens and lost sessions.

part of navigator

fn Job.dismiss(edit self, id: Size, key: Key) -> Action {
  proved require @outcome is none and @screens.is_notice(id)

  if @awaited_submit_keys().has(key) { return @reconnect(:unexpected_screen) }
  if not @allow_surprise() { return @reconnect(:too_many_notices) }
  @unanswered.notices.push(id)
  :send(@press(id, [], key))
}

// Begins the route again from a screen that came in place of the awaited one.
fn Job.start_over_from(edit self, id: Size, display: Display) -> Action {
  proved require @outcome is none and id < @screens.all.size and not @screens.is_notice(id)
  proved require not @keys_were_sent_to(id)
  claim suits(result, @screens.all[id]) and is_accounted_for(result, old self, self)
  claim is_called_for(result, old self, self, id, display)
  claim makes_progress(result, old self, self, id)
  claim tracks_sent_keys(result, old self, self, id)
  claim never_types_ahead(result, old self, self, id, display)
  claim spares_awaited_screen(result, old self, id)
  claim leaves_no_page_behind(result, old self, self, id)

  // The page may still come in this session, and would pass for the first of the next reading.
  if @is_paging() { return @reconnect(:unexpected_screen) }

  unsafe_keys = @awaited_submit_keys()
  if @start_over(:unexpected_screen) is some(last_action) { return last_action }
  if @approach_key(id, display) is some(key) and unsafe_keys.has(key) {
    return @drop_session(:unexpected_screen)
  }

  @approach(id, display)
}

// The keys that submit on the screen that the latest move, step or page turn should lead to. That
// screen may still be on its way, so a key that's pressed on any other could land on it.
fn Job.awaited_submit_keys(self) -> List<Key> {
  awaited = match @stage {
    :approaching(expected) => expected else return []
    :following(taken) => @script().stop(taken).screen
  }

  screen = @screens.all.get(awaited) else panic("a move or a step leads to a screen of its chart")
  screen.submit_keys
}

fn Job.reconnect(edit self, trouble: Trouble) -> Action {
  proved require @outcome is none
  claim is_accounted_for(result, old self, self)
  claim match result {
    :reconnect(reason) =>
      reason == trouble and @is_at_start() and @surprises_left() < (old self).surprises_left()
    :finished(:failed(reason) | :needs_person(reason)) => reason == trouble
    else => false
  }

  claim if result is :reconnect(_) and (old self).is_paging() {
    @surprises_left() == (old self).surprises_left() - 1
  }

  @start_over(trouble) else @drop_session(trouble)
}

// Forgets the progress along the route. If the job can't go on, this returns its last action.
fn Job.start_over(edit self, trouble: Trouble) -> Action? {
  proved require @outcome is none

  if @phase is :awaiting_answer { return @look_up(trouble) }
  @stage = :approaching(none)
  @pager = Pager()
  if @allow_surprise() { none } else { @finish(@outcome_of(trouble)) }
}

// Asks for a new session, for a job that has already started over.
fn Job.drop_session(edit self, trouble: Trouble) -> Action {
  proved require @stage is :approaching(none)

  @unanswered = Unanswered {}
  if @latest_step is :in_this_session { @latest_step = :in_earlier_session }
  @holdup = :no_answer
  :reconnect(trouble)
}

fn Job.allow_surprise(edit self) -> Bool {
  if @surprises >= @limits.max_surprises { return false }
  @surprises += 1
  true
}
