// Pages through a list in search of the one row that a step is to pick.

import ./description { Listing }
import ./display { Display }
import ./inputs { Inputs }
import ./pages { Pages, is_after_last_page, shows_end, shows_past_end }
import ./procedures { Picker }
import ./typing { Key }

// One reading of one list.
pub type Finder {
  pub readonly pages: Pages = Pages(),
  // The latest page that came in order, counting from 1, and the one that has the matching row.
  pub readonly page: Size = 0,
  pub readonly row_page: Size? = none,
  // Once the list's end has come, each turn goes back.
  pub readonly has_seen_end: Bool = false,
  pub readonly turns: u32 = 0,
}
  claim if @has_seen_end { @page <= @pages.taken.size + 1 } else { @page == @pages.taken.size }

pub fn Finder.new() -> Finder { Finder {} }

// `row` holds how far the matching row is below the top one.
pub type Finding =
  | row(u16)
  | turn(Key)
  | unchanged
  | out_of_order
  | several_rows
  | no_such_row
  | too_many_pages

pub spec fn Finder.is_fresh(self) -> Bool {
  @turns == 0 and @pages.taken.is_empty() and @row_page is none and not @has_seen_end
}

// A search only goes on past its row if it can come back, and past the end if it has a row.
pub spec fn Finder.has_reason_to_go_on(self, picker: Picker) -> Bool {
  if @row_page is none { not @has_seen_end } else { picker.back_key is not none }
}

// Whether the display may be the list's first page, or the one that the latest turn asked for.
spec fn Finder.may_lead_to(self, listing: Listing, display: Display) -> Bool {
  if @has_seen_end {
    @pages.had_page(@page - 1, listing, display)
  } else {
    @pages.may_lead_to(listing, display)
  }
}

// Which page the display is, if it has come in order.
spec fn Finder.number_of(self, listing: Listing, display: Display) -> Int {
  if @has_seen_end { return @page - 1 }
  is_last_again = shows_past_end(listing, display) and not is_after_last_page(listing, display)
  if is_last_again { @page } else { @page + 1 }
}

// Whether the reading has moved on to the display, and kept each earlier page.
spec fn Finder.goes_on_from(self, earlier: Finder, listing: Listing, display: Display) -> Bool {
  earlier.may_lead_to(listing, display)
    and @page == earlier.number_of(listing, display)
    and @has_seen_end == (earlier.has_seen_end or shows_end(listing, display))
    and if earlier.has_seen_end or shows_past_end(listing, display) {
      identical(@pages, earlier.pages)
    } else {
      @pages.go_on_from(earlier.pages, listing, display)
    }
}

spec fn is_match(picker: Picker, inputs: Inputs, display: Display, rows_below: u16) -> Bool {
  inputs.are_shown(picker.matches, display, rows_below)
    and not is_after_last_page(picker.listing, display)
}

pub spec fn has_match(picker: Picker, inputs: Inputs, display: Display) -> Bool {
  any row in 0..picker.listing.rows_per_page { is_match(picker, inputs, display, row) }
}

// Whether the display has a matching row, and it or another page of this reading has one more.
spec fn Finder.sees_second_match(self, picker: Picker, inputs: Inputs, display: Display) -> Bool {
  any row in 0..picker.listing.rows_per_page {
    is_match(picker, inputs, display, row)
      and ((@row_page is some(page) and page != @number_of(picker.listing, display))
        or any other in 0..picker.listing.rows_per_page {
          other != row and is_match(picker, inputs, display, other)
        })
  }
}

// The page came in order, and has the reading's only match. With a back key, the end has been seen.
pub spec fn Finder.may_pick(
  self,
  rows_below: Int,
  picker: Picker,
  inputs: Inputs,
  display: Display,
) -> Bool {
  0 <= rows_below < picker.listing.rows_per_page
    and @may_lead_to(picker.listing, display)
    and is_match(picker, inputs, display, u16(rows_below))
    and not @sees_second_match(picker, inputs, display)
    and (picker.back_key is none or @has_seen_end or shows_end(picker.listing, display))
}

// A page is only turned if it came in order and had no second match, and a first one is remembered.
// The turn goes forward until the end has been seen, and then back.
pub spec fn Finder.may_turn(
  self,
  key: Key,
  after: Finder,
  picker: Picker,
  inputs: Inputs,
  display: Display,
) -> Bool {
  after.goes_on_from(self, picker.listing, display)
    and after.turns == @turns + 1
    and not @sees_second_match(picker, inputs, display)
    and (if has_match(picker, inputs, display) {
      after.row_page == after.page and not after.has_seen_end
    } else {
      after.row_page == @row_page
    })
    and if after.has_seen_end { picker.back_key == key } else { picker.listing.next_key == key }
}

pub spec fn Finder.sees_several_rows(
  self,
  picker: Picker,
  inputs: Inputs,
  display: Display,
) -> Bool {
  @may_lead_to(picker.listing, display) and @sees_second_match(picker, inputs, display)
}

pub spec fn Finder.ends_with_no_row(
  self,
  picker: Picker,
  inputs: Inputs,
  display: Display,
) -> Bool {
  @may_lead_to(picker.listing, display)
    and shows_end(picker.listing, display)
    and @row_page is none
    and not has_match(picker, inputs, display)
}

// Takes the screen that's showing, if it comes in order, and says what to do on it.
pub fn Finder.see(
  edit self,
  picker: Picker,
  inputs: Inputs,
  display: Display,
  max_turns: u32,
) -> Finding {
  proved require @has_reason_to_go_on(picker)
  claim match result {
    :row(rows_below) => (old self).may_pick(rows_below, picker, inputs, display)
    :turn(key) => (old self).may_turn(key, self, picker, inputs, display)
      and @has_reason_to_go_on(picker)
      and @turns <= max_turns
    :unchanged | :out_of_order => identical(self, old self)
    :several_rows => (old self).sees_several_rows(picker, inputs, display)
    :no_such_row => (old self).ends_with_no_row(picker, inputs, display)
    :too_many_pages => old @turns >= max_turns
  }

  if @take_page(picker.listing, display) is some(refusal) { return refusal }

  // A page after the last only repeats its rows.
  if @page <= @pages.taken.size {
    rows = matching_rows(picker, inputs, display)
    if rows.first() is some(rows_below) {
      if rows.size > 1 or (@row_page is some(page) and page != @page) { return :several_rows }
      @row_page = @page
      if picker.back_key is none or @has_seen_end { return :row(rows_below) }
    }
  }

  var key = picker.listing.next_key
  if @has_seen_end {
    // With no back key, a matching row would have been picked as soon as it was seen.
    key = picker.back_key else return :no_such_row
    if @row_page is none { return :no_such_row }
  }

  if @turns >= max_turns { return :too_many_pages }
  @turns += 1
  :turn(key)
}

// Moves on to the page that's showing, or says why it isn't the one that was asked for.
fn Finder.take_page(edit self, listing: Listing, display: Display) -> Finding? {
  claim @row_page == old @row_page and @turns == old @turns
  claim if result is some(finding) {
    finding is :unchanged | :out_of_order and identical(self, old self)
  } else {
    @goes_on_from(old self, listing, display)
      and (@page > @pages.taken.size) == is_after_last_page(listing, display)
  }

  if @has_seen_end {
    if @pages.shows_again(@page, listing, display) { return :unchanged }
    if @page <= 1 or not @pages.shows_again(@page - 1, listing, display) { return :out_of_order }
    @page -= 1
    return none
  }

  match @pages.add(listing, display) {
    :unchanged => return :unchanged
    :out_of_order => return :out_of_order
    :more => {}
    :complete => @has_seen_end = true
  }

  @page = @pages.latest_number(listing, display)
  none
}

fn matching_rows(picker: Picker, inputs: Inputs, display: Display) -> List<u16> {
  claim every at, row in result {
    row < picker.listing.rows_per_page
      and (at == 0 or result[0] < row)
      and inputs.are_shown(picker.matches, display, row)
  }

  claim every row in 0..picker.listing.rows_per_page {
    if inputs.are_shown(picker.matches, display, row) { result.has(row) }
  }

  var rows = List<u16>()
  for rows_below in 0..picker.listing.rows_per_page {
    if inputs.are_shown(picker.matches, display, rows_below) { rows.push(rows_below) }
  }

  rows
}

// The application would act on a selection that somebody left, along with the job's own key.
pub fn has_no_selection(picker: Picker, display: Display) -> Bool {
  claim result == every row in 0..picker.listing.rows_per_page {
    every byte in display.read(picker.selection, row).bytes { byte == ' ' or byte == '_' }
  }

  for rows_below in 0..picker.listing.rows_per_page {
    text = display.read(picker.selection, rows_below)
    if text.bytes.any(byte => byte is not ' ' | '_') { return false }
  }

  true
}
