// Pages through a list in search of the one row that a step is to pick.

import ./description { Listing }
import ./display { Display }
import ./inputs { Inputs }
import ./pages { Pages }
import ./procedures { Picker }
import ./typing { Key }

// One reading of one list.
pub type Finder {
  pub readonly pages: Pages = Pages(),
  // The latest page that came in order, counting from 1, and the one that has the matching row.
  pub readonly page: Size = 0,
  pub readonly row_page: Size? = none,
  // Once the list's end has come, each turn goes back.
  pub readonly has_seen_end: Bool = false,
  pub readonly turns: u32 = 0,
}

pub fn Finder.new() -> Finder { Finder {} }

// `row` holds how far the matching row is below the top one.
pub type Finding =
  | row(u16)
  | turn(Key)
  | unchanged
  | out_of_order
  | several_rows
  | no_such_row
  | too_many_pages

// Takes the screen that's showing, if it comes in order, and says what to do on it.
pub fn Finder.see(
  edit self,
  picker: Picker,
  inputs: Inputs,
  display: Display,
  max_turns: u32,
) -> Finding {
  if @take_page(picker.listing, display) is some(refusal) { return refusal }

  // A page after the last only repeats its rows.
  if @page <= @pages.taken.size {
    rows = matching_rows(picker, inputs, display)
    if rows.first() is some(rows_below) {
      if rows.size > 1 or (@row_page is some(page) and page != @page) { return :several_rows }
      @row_page = @page
      if picker.back_key is none or @has_seen_end { return :row(rows_below) }
    }
  }

  var key = picker.listing.next_key
  if @has_seen_end {
    // With no back key, a matching row would have been picked as soon as it was seen.
    key = picker.back_key else return :no_such_row
    if @row_page is none { return :no_such_row }
  }

  if @turns >= max_turns { return :too_many_pages }
  @turns += 1
  :turn(key)
}

// Moves on to the page that's showing, or says why it isn't the one that was asked for.
fn Finder.take_page(edit self, listing: Listing, display: Display) -> Finding? {
  if @has_seen_end {
    if @pages.shows_again(@page, listing, display) { return :unchanged }
    if @page <= 1 or not @pages.shows_again(@page - 1, listing, display) { return :out_of_order }
    @page -= 1
    return none
  }

  match @pages.add(listing, display) {
    :unchanged => return :unchanged
    :out_of_order => return :out_of_order
    :more => {}
    :complete => @has_seen_end = true
  }

  @page = @pages.latest_number(listing, display)
  none
}

fn matching_rows(picker: Picker, inputs: Inputs, display: Display) -> List<u16> {
  var rows = List<u16>()
  for rows_below in 0..picker.listing.rows_per_page {
    if inputs.are_shown(picker.matches, display, rows_below) { rows.push(rows_below) }
  }

  rows
}

// The application would act on a selection that somebody left, along with the job's own key.
pub fn has_no_selection(picker: Picker, display: Display) -> Bool {
  for rows_below in 0..picker.listing.rows_per_page {
    text = display.read(picker.selection, rows_below)
    if text.bytes.any(byte => byte is not ' ' | '_') { return false }
  }

  true
}
