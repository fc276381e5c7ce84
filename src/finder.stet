// Pages through a list to find the one row that a step is to pick.

part of pager

// `row` holds how far the matching row is below the top one.
pub type Finding =
  | row(u16)
  | turn(Key)
  | unchanged
  | out_of_order
  | several_rows
  | no_such_row
  | too_many_pages

// A pick only goes on past its row if it can come back, and past the end if it has a row.
pub spec fn Pager.has_reason_to_go_on(self, picker: Picker) -> Bool {
  if @row_page is none { not @has_seen_end } else { picker.back_key is not none }
}

spec fn is_match(picker: Picker, inputs: Inputs, display: Display, rows_below: u16) -> Bool {
  inputs.are_shown(picker.matches, display, rows_below)
    and not is_after_last_page(picker.listing, display)
}

pub spec fn has_match(picker: Picker, inputs: Inputs, display: Display) -> Bool {
  any row in 0..picker.listing.rows_per_page { is_match(picker, inputs, display, row) }
}

// Whether the display has a matching row, and it or another page of this reading has one more.
spec fn Pager.sees_second_match(self, picker: Picker, inputs: Inputs, display: Display) -> Bool {
  any row in 0..picker.listing.rows_per_page {
    is_match(picker, inputs, display, row)
      and ((@row_page is some(page) and page != @number_of(picker.listing, display))
        or any other in 0..picker.listing.rows_per_page {
          other != row and is_match(picker, inputs, display, other)
        })
  }
}

// The page came in order, and has the reading's only match. With a back key, the end has been seen.
pub spec fn Pager.may_pick(
  self,
  rows_below: Int,
  picker: Picker,
  inputs: Inputs,
  display: Display,
) -> Bool {
  0 <= rows_below < picker.listing.rows_per_page
    and @may_lead_to(picker.listing, display)
    and is_match(picker, inputs, display, u16(rows_below))
    and not @sees_second_match(picker, inputs, display)
    and (picker.back_key is none or @has_seen_end or shows_end(picker.listing, display))
}

// A page is only turned if it came in order and had no second match, and a first one is remembered.
// The turn goes forward until the end has been seen, and then back.
pub spec fn Pager.may_turn(
  self,
  key: Key,
  after: Pager,
  picker: Picker,
  inputs: Inputs,
  display: Display,
) -> Bool {
  after.goes_on_from(self, picker.listing, display)
    and after.turns == @turns + 1
    and not @sees_second_match(picker, inputs, display)
    and (if has_match(picker, inputs, display) {
      after.row_page == after.page and not after.has_seen_end
    } else {
      after.row_page == @row_page
    })
    and if after.has_seen_end { picker.back_key == key } else { picker.listing.next_key == key }
}

pub spec fn Pager.sees_several_rows(
  self,
  picker: Picker,
  inputs: Inputs,
  display: Display,
) -> Bool {
  @may_lead_to(picker.listing, display) and @sees_second_match(picker, inputs, display)
}

pub spec fn Pager.ends_with_no_row(self, picker: Picker, inputs: Inputs, display: Display) -> Bool {
  @may_lead_to(picker.listing, display)
    and shows_end(picker.listing, display)
    and @row_page is none
    and not has_match(picker, inputs, display)
}

// Takes the screen that's showing, if it comes in order, and says what to do on it.
pub fn Pager.find_row(
  edit self,
  picker: Picker,
  inputs: Inputs,
  display: Display,
  max_turns: u32,
) -> Finding {
  proved require @has_reason_to_go_on(picker)
  claim match result {
    :row(rows_below) => (old self).may_pick(rows_below, picker, inputs, display)
    :turn(key) => (old self).may_turn(key, self, picker, inputs, display)
      and @has_reason_to_go_on(picker)
      and @turns <= max_turns
    :unchanged | :out_of_order => identical(self, old self)
    :several_rows => (old self).sees_several_rows(picker, inputs, display)
    :no_such_row => (old self).ends_with_no_row(picker, inputs, display)
    :too_many_pages => old @turns >= max_turns
  }

  match @take_page(picker.listing, display) {
    :unchanged => return :unchanged
    :out_of_order => return :out_of_order
    :more | :complete => {}
  }

  // A page after the last only repeats its rows.
  if @page <= @pages.taken.size {
    rows = matching_rows(picker, inputs, display)
    if rows.first() is some(rows_below) {
      if rows.size > 1 or (@row_page is some(page) and page != @page) { return :several_rows }
      @row_page = @page
      if picker.back_key is none or @has_seen_end { return :row(rows_below) }
    }
  }

  var key = picker.listing.next_key
  if @has_seen_end {
    // With no back key, a matching row would have been picked as soon as it was seen.
    key = picker.back_key else return :no_such_row
    if @row_page is none { return :no_such_row }
  }

  if @allow_turn(max_turns) { :turn(key) } else { :too_many_pages }
}

fn matching_rows(picker: Picker, inputs: Inputs, display: Display) -> List<u16> {
  claim every at, row in result {
    row < picker.listing.rows_per_page
      and (at == 0 or result[0] < row)
      and inputs.are_shown(picker.matches, display, row)
  }

  claim every row in 0..picker.listing.rows_per_page {
    if inputs.are_shown(picker.matches, display, row) { result.has(row) }
  }

  var rows = List<u16>()
  for rows_below in 0..picker.listing.rows_per_page {
    if inputs.are_shown(picker.matches, display, rows_below) { rows.push(rows_below) }
  }

  rows
}

// The application would act on a selection that somebody left, along with the job's own key.
pub fn has_no_selection(picker: Picker, display: Display) -> Bool {
  claim result == every row in 0..picker.listing.rows_per_page {
    every byte in display.read(picker.selection, row).bytes { byte == ' ' or byte == '_' }
  }

  for rows_below in 0..picker.listing.rows_per_page {
    text = display.read(picker.selection, rows_below)
    if text.bytes.any(byte => byte is not ' ' | '_') { return false }
  }

  true
}
