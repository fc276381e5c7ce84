// The screens that end a route before its goal is due: an early answer and a refusal.

part of navigator

fn Job.is_early_answer(self, id: Size, display: Display) -> Bool {
  goal = @procedure.script.goal
  if @phase is not :before_submit or @procedure.only_reads { return false }
  if id != goal.screen or not @inputs.are_shown(goal.checks, display) { return false }

  // A job may pass such a goal on its way, so it's only an answer in place of the next step's
  // screen.
  if @procedure.script.legs.any(leg => leg.stop.screen == id) or @moves.lead_to(id) {
    return @stage is :following(taken)
      and @script().stop(taken).screen != id
      and not @unanswered.has_keys_for(id)
  }

  match @latest_step {
    :not_yet => false
    :in_this_session => true
    // A new session may open on anybody's answer, and only an input tells the task's own.
    :in_earlier_session => goal.checks.any(slot => slot.source is :input(_))
  }
}

fn Job.read_refusal(edit self, id: Size, display: Display) -> Action {
  proved require @outcome is none and id < @screens.all.size

  if not @inputs.are_shown_or_blank(@script().goal.checks, @screens.all[id].fields, display) {
    return @reconnect(:wrong_value)
  }

  if @phase is :looking_up { return @finish(:needs_person(:lookup_refused)) }
  @finish(:refused(Reading.of(@screens.all[id], display)))
}
