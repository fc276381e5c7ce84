// Reads a route's goal with any list that it has, and picks a row for a step.

part of navigator

// Whether a page turn has come since the job's latest step.
fn Job.is_paging(self) -> Bool { @pager.turns > 0 }

fn Job.read_goal(edit self, id: Size, display: Display) -> Action {
  proved require @outcome is none and id < @screens.all.size and @is_at_goal(id, display)
  claim suits(result, @screens.all[id]) and is_accounted_for(result, old self, self)
  claim is_called_for(result, old self, self, id, display)
  claim makes_progress(result, old self, self, id)
  claim tracks_sent_keys(result, old self, self, id)
  claim never_types_ahead(result, old self, self, id, display)

  screen = @screens.all[id]
  if @phase is :awaiting_answer { return @finish(:done(Reading.of(screen, display))) }
  if @phase is :looking_up and @find_record(screen, display) is some(reading) {
    return @finish(:found(reading))
  }

  var reading = Reading.of(screen, display)
  if screen.listing is some(listing) {
    match @pager.take_page(listing, display) {
      :more => {
        if @pager.allow_turn(@limits.max_page_turns) {
          return :send(@request(id, [], listing.next_key))
        }

        @pager = Pager()
        return @finish(@outcome_of(:too_many_pages))
      }
      :unchanged => return @resend_or_wait(id, display)
      :out_of_order => return @reconnect(:page_out_of_order)
      :complete => reading = reading.with_rows(listing, replace(edit @pager, Pager()).into_rows())
    }
  }

  // A record that isn't there yet may still come, so its absence doesn't allow another try.
  @finish(if @phase is :looking_up { :needs_person(:not_found) } else { :done(reading) })
}

// Turns the list's pages until the row for the next step is showing, and then takes that step.
fn Job.pick(edit self, taken: Size, picker: Picker, id: Size, display: Display) -> Action {
  proved require @outcome is none and id < @screens.all.size and @script().stop(taken).screen == id
  proved require @stage == :following(taken) and @next_picker() == picker
  proved require @inputs.are_shown(@script().stop(taken).checks, display)
  proved require @is_paging() or not @keys_were_sent_to(id)
  claim suits(result, @screens.all[id]) and is_accounted_for(result, old self, self)
  claim is_called_for(result, old self, self, id, display)
  claim makes_progress(result, old self, self, id)
  claim tracks_sent_keys(result, old self, self, id)
  claim never_types_ahead(result, old self, self, id, display)

  if not has_no_selection(picker, display) { return @reconnect(:wrong_value) }
  finding = @pager.find_row(picker, @inputs, display, @limits.max_page_turns)

  // Any other finding ends this reading, so the next list or attempt begins afresh.
  if finding is not :turn(_) | :unchanged { @pager = Pager() }
  match finding {
    :row(rows_below) =>
      @take_step(taken, id, entry_for(picker.selection_field(rows_below), picker.text))
    :turn(key) => :send(@request(id, [], key))
    :unchanged => @resend_or_wait(id, display)
    :out_of_order => @reconnect(:page_out_of_order)
    :several_rows => @finish(@outcome_of(:several_rows))
    :no_such_row => @finish(@outcome_of(:no_such_row))
    :too_many_pages => @finish(@outcome_of(:too_many_pages))
  }
}
