// Finds the way to a route's first screen, and takes its steps.

part of navigator

// Heads for the route's first screen.
fn Job.approach(edit self, id: Size, display: Display) -> Action {
  proved require @outcome is none and id < @screens.all.size and not @screens.is_notice(id)
  proved require @stage is :approaching(expected) and (expected is none or expected == id)
  proved require not @keys_were_sent_to(id)
  claim suits(result, @screens.all[id]) and is_accounted_for(result, old self, self)
  claim is_called_for(result, old self, self, id, display)
  claim makes_progress(result, old self, self, id)
  claim tracks_sent_keys(result, old self, self, id)
  claim result is not :wait(_)
  claim if result is :send(keys) | :submit(keys) {
    (old self).approach_key(id, display) == keys.key and @keys_were_sent_to(id)
  }

  first = @script().stop(0).screen
  if id == first { return @follow(0, id, display) }

  exit = @moves.first_exit(id, first) else return @reconnect(:no_route)
  @stage = :approaching(exit.to)
  :send(@request(id, exit.entries, exit.key))
}

// The key that `approach` would press here, if any.
fn Job.approach_key(self, id: Size, display: Display) -> Key? {
  proved require id < @screens.all.size

  first = @script().legs[0]
  if id != first.stop.screen { return @moves.first_exit(id, first.stop.screen)?.key }
  if @inputs.are_shown(first.stop.checks, display) { first.key } else { none }
}

// Goes on from the screen that comes after this many steps.
fn Job.follow(edit self, taken: Size, id: Size, display: Display) -> Action {
  proved require @outcome is none and id < @screens.all.size and @script().stop(taken).screen == id
  proved require if taken == 0 { @stage is :approaching(_) } else { @stage == :following(taken) }
  proved require @is_paging() or not @keys_were_sent_to(id)

  claim suits(result, @screens.all[id]) and is_accounted_for(result, old self, self)
  claim is_called_for(result, old self, self, id, display)
  claim makes_progress(result, old self, self, id)
  claim tracks_sent_keys(result, old self, self, id)
  claim never_types_ahead(result, old self, self, id, display)

  script = @script()
  if not @inputs.are_shown(script.stop(taken).checks, display) { return @reconnect(:wrong_value) }

  leg = script.legs.get(taken) else return @read_goal(id, display)
  if leg.picker is some(picker) { return @pick(taken, picker, id, display) }
  @take_step(taken, id, none)
}

// Types the next step's fills and then any selection, and presses its key.
fn Job.take_step(edit self, taken: Size, id: Size, take selection: Entry?) -> Action {
  proved require @outcome is none and id < @screens.all.size and @script().stop(taken).screen == id
  proved require taken == @steps_taken() and taken < @script().legs.size and @pager.is_fresh()

  leg = @script().legs[taken]
  var entries = @inputs.entries(leg.fills)
  if take selection is some(entry) { entries.push(entry) }

  @stage = :following(taken + 1)
  @latest_step = :in_this_session
  if leg.submits(@screens) {
    @phase = :awaiting_answer
    return :submit(@request_once(id, entries, leg.key))
  }

  // A selection is never typed again, since the rows may have moved.
  if leg.picker is not none { return :send(@request_once(id, entries, leg.key)) }
  :send(@request(id, entries, leg.key, leg.stop.checks))
}
