// Finds out what became of a submit whose answer was unclear.

part of navigator

// Gives up on hearing the answer to the submit. With no lookup, this returns the job's last action.
fn Job.look_up(edit self, trouble: Trouble) -> Action? {
  proved require @outcome is none and @pager.is_fresh() and not @procedure.only_reads

  @phase = :looking_up
  @stage = :approaching(none)
  @surprises = 0
  if @procedure.search is not none { return none }

  @outcome = :needs_person(trouble)
  :finished(:needs_person(trouble))
}

fn Job.search(self) -> read Search {
  @procedure.search else panic("a job with no lookup ends before it looks anything up")
}

fn Job.find_record(self, screen: Screen, display: Display) -> Reading? {
  proved require @phase is :looking_up
  claim (result is not none) == @sees_record(screen, display)
  claim if result is some(reading) { reading.is_of(screen, display) }

  matches = @search().matches
  listing = screen.listing else {
    return if @inputs.are_shown(matches, display) { Reading.of(screen, display) } else { none }
  }

  var rows = List<Row>()
  for rows_below in 0..listing.rows_per_page {
    if @inputs.are_shown(matches, display, rows_below) {
      rows.push(read_row(listing, display, rows_below))
    }
  }

  if rows.is_empty() { none } else { Reading.of(screen, display).with_rows(listing, rows) }
}
