// Pages through a list in search of the one row that a step is to pick.

import ./display { Display }
import ./inputs { Inputs }
import ./pages { Pages }
import ./procedures { Picker }
import ./typing { Key }

// One reading of one list.
pub type Finder { pub readonly pages: Pages = Pages(), pub readonly turns: u32 = 0 }

pub fn Finder.new() -> Finder { Finder {} }

// `row` holds how far the matching row is below the top one.
pub type Finding =
  | row(u16)
  | turn(Key)
  | unchanged
  | out_of_order
  | several_rows
  | no_such_row
  | too_many_pages

// Takes the screen that's showing, if it comes in order, and says what to do on it.
pub fn Finder.see(
  edit self,
  picker: Picker,
  inputs: Inputs,
  display: Display,
  max_turns: u32,
) -> Finding {
  progress = @pages.add(picker.listing, display)
  if progress is :unchanged { return :unchanged }
  if progress is :out_of_order { return :out_of_order }

  rows = matching_rows(picker, inputs, display)
  if rows.size > 1 { return :several_rows }
  if rows.first() is some(rows_below) { return :row(rows_below) }
  if progress is :complete { return :no_such_row }

  if @turns >= max_turns { return :too_many_pages }
  @turns += 1
  :turn(picker.listing.next_key)
}

fn matching_rows(picker: Picker, inputs: Inputs, display: Display) -> List<u16> {
  var rows = List<u16>()
  for rows_below in 0..picker.listing.rows_per_page {
    if inputs.are_shown(picker.matches, display, rows_below) { rows.push(rows_below) }
  }

  rows
}

// The application would act on a selection that somebody left, along with the job's own key.
pub fn has_no_selection(picker: Picker, display: Display) -> Bool {
  for rows_below in 0..picker.listing.rows_per_page {
    text = display.read(picker.selection, rows_below)
    if text.bytes.any(byte => byte is not ' ' | '_') { return false }
  }

  true
}
