// Collects a list's rows, and notices a page that comes twice or out of turn.

import ./description { Listing }
import ./display { Display, Mark }

// One record, with a text for each of the list's columns.
pub type Row = List<Text>

pub type Pages {
  pub readonly taken: List<List<Row>> = [],
  // This is only kept for a list that has no page numbers.
  seen: Set<List<Row>> = Set(),
}

pub fn Pages.new() -> Pages { Pages {} }

// `unchanged` means that the latest page is still showing.
pub type PageResult = more | complete | unchanged | out_of_order

type Position = next | latest | elsewhere

// Whether these are the earlier pages and then the one that's showing, with no number skipped.
pub spec fn Pages.go_on_from(self, earlier: Pages, listing: Listing, display: Display) -> Bool {
  @taken == earlier.taken + [read_rows(listing, display)]
    and may_be_page(@taken.size, listing, display)
}

// Whether the display ends the list, and `rows` has each of its pages once. What's shown past the
// end is never a page of its own, and has no row that wasn't on the last page.
pub spec fn Pages.add_up_to(self, rows: [Row], listing: Listing, display: Display) -> Bool {
  earlier = @taken.flat_map(page => page)
  shown = read_rows(listing, display)
  number = if listing.end is :past_end_shows(_) { max(@taken.size, 1) } else { @taken.size + 1 }
  shows_end(listing, display)
    and may_be_page(number, listing, display)
    and if listing.end is :past_end_shows(_) | :extra_page_shows(_) {
      rows == earlier and (shown.is_empty() or @taken.last() == shown)
    } else {
      rows == earlier + shown
    }
}

spec fn may_be_page(number: Int, listing: Listing, display: Display) -> Bool {
  if listing.page_number is some(field) {
    display.read(field).to_int() is some(shown) and shown == number and shown > 0
  }
}

pub spec fn shows_end(listing: Listing, display: Display) -> Bool {
  match listing.end {
    :last_page_shows(mark) | :past_end_shows(mark) | :extra_page_shows(mark) =>
      display.shows(mark) and not is_part_of_record(mark, listing, display)
    :other_pages_show(mark) => not display.shows(mark)
  }
}

// Whether a record that shows something is read from one of the mark's cells.
spec fn is_part_of_record(mark: Mark, listing: Listing, display: Display) -> Bool {
  opaque
  any rows_below in 0..listing.rows_per_page {
    (any field in listing.columns {
      field.row + rows_below == mark.row
        and max(field.column, mark.column)
          < min(field.column + field.width, mark.column + mark.text.char_count())
    }) and any field in listing.columns { display.read(field, rows_below) != "" }
  }
}

// Whether the display is one that a list only shows when it's asked to go past its end.
pub spec fn shows_past_end(listing: Listing, display: Display) -> Bool {
  listing.end is :past_end_shows(_) | :extra_page_shows(_) and shows_end(listing, display)
}

// Whether the display is past the end, and doesn't count as the last page.
pub spec fn is_after_last_page(listing: Listing, display: Display) -> Bool {
  is_last_page = listing.end is :past_end_shows(_) and read_rows(listing, display).size > 0
  shows_past_end(listing, display) and not is_last_page
}

// Whether the display skips no page, as far as its rows and its number can tell.
pub spec fn Pages.may_lead_to(self, listing: Listing, display: Display) -> Bool {
  if shows_past_end(listing, display) {
    @add_up_to(@taken.flat_map(page => page), listing, display)
  } else {
    may_be_page(@taken.size + 1, listing, display)
  }
}

// Whether the display has the rows that this page had, and its number.
pub spec fn Pages.had_page(self, number: Int, listing: Listing, display: Display) -> Bool {
  1 <= number <= @taken.size
    and @taken[number - 1] == read_rows(listing, display)
    and may_be_page(number, listing, display)
    and not is_after_last_page(listing, display)
}

// Whether two displays have the same rows, and the same number if the list has one.
pub spec fn is_same_page(listing: Listing, one: Display, other: Display) -> Bool {
  read_rows(listing, one) == read_rows(listing, other)
    and if listing.page_number is some(field) {
      one.read(field).to_int() == other.read(field).to_int()
    }
}

// Takes the page that's showing, if it's the next one.
pub fn Pages.add(edit self, listing: Listing, display: Display) -> PageResult {
  claim match result {
    :more => @go_on_from(old self, listing, display) and not shows_end(listing, display)
    :complete => (old self).add_up_to(@taken.flat_map(page => page), listing, display)
    :unchanged | :out_of_order => identical(self, old self)
  }

  claim if result is :more | :complete { (old self).may_lead_to(listing, display) }
  claim if shows_past_end(listing, display) {
    identical(self, old self)
  } else if result is :complete {
    @go_on_from(old self, listing, display)
  }

  rows = read_rows(listing, display)
  if is_past_end(listing, display) {
    return if @is_just_past_end(rows, listing, display) { :complete } else { :out_of_order }
  }

  is_at_end = match listing.end {
    :last_page_shows(mark) => shows_outside_records(mark, listing, display)
    :other_pages_show(mark) => not display.shows(mark)
    :past_end_shows(_) | :extra_page_shows(_) => false
  }

  match @position(rows, listing, display) {
    :elsewhere => :out_of_order
    :latest => :unchanged
    :next => {
      if listing.page_number is none { @seen.add(rows) }
      @taken.push(rows)
      if is_at_end { :complete } else { :more }
    }
  }
}

fn is_past_end(listing: Listing, display: Display) -> Bool {
  listing.end is :past_end_shows(mark) | :extra_page_shows(mark)
    and shows_outside_records(mark, listing, display)
}

// A blank mark among the rows stands for an empty row, and not for a record with an empty column.
fn shows_outside_records(mark: Mark, listing: Listing, display: Display) -> Bool {
  claim result == (display.shows(mark) and not is_part_of_record(mark, listing, display))

  display.shows(mark) and not listing.columns.any(column => {
    listing.row_under(mark, column) is some(rows_below)
      and read_row(listing, display, rows_below).any(text => not text.is_empty())
  })
}

// Which page the screen that `add` has just taken counts as, from 1. A `past_end_shows` mark with
// rows is on the last page, and any other screen past the end is a page after it.
pub fn Pages.latest_number(self, listing: Listing, display: Display) -> Size {
  claim result == @taken.size + if is_after_last_page(listing, display) { 1 } else { 0 }

  is_after_last = is_past_end(listing, display)
    and (listing.end is :extra_page_shows(_) or read_rows(listing, display).is_empty())
  if is_after_last { @taken.size + 1 } else { @taken.size }
}

// Whether the display is this page of the list, as it was when it was read.
pub fn Pages.shows_again(self, number: Int, listing: Listing, display: Display) -> Bool {
  claim if result and number <= @taken.size { @had_page(number, listing, display) }

  rows = read_rows(listing, display)
  if is_past_end(listing, display) {
    return @is_just_past_end(rows, listing, display) and number == @latest_number(listing, display)
  }

  if listing.page_number is some(field) and display.read(field).to_int() != number { return false }
  1 <= number <= @taken.size and @taken[number - 1] == rows
}

// Any other rows or number would mean that a page was skipped, or that the last one has changed.
fn Pages.is_just_past_end(self, rows: List<Row>, listing: Listing, display: Display) -> Bool {
  if not rows.is_empty() and @taken.last() != rows { return false }
  if listing.page_number is none { return true }

  has_new_number = listing.end is :extra_page_shows(_) or @taken.is_empty()
  @position(rows, listing, display) == if has_new_number { :next } else { :latest }
}

// It compares rows and not whole screens, since a screen may have a clock on it.
fn Pages.position(self, rows: List<Row>, listing: Listing, display: Display) -> Position {
  if listing.page_number is some(field) {
    number = display.read(field).to_int() else return :elsewhere
    if number == @taken.size + 1 { return :next }
    return if number == @taken.size and number > 0 { :latest } else { :elsewhere }
  }

  if not @seen.has(rows) { :next } else if @taken.last() == rows { :latest } else { :elsewhere }
}

fn read_rows(listing: Listing, display: Display) -> List<Row> {
  // Only blank rows are left out.
  claim every rows_below in 0..listing.rows_per_page {
    row = read_row(listing, display, rows_below)
    result.has(row) == row.any(text => text != "")
  }

  var rows = List<Row>()
  for rows_below in 0..listing.rows_per_page {
    row = read_row(listing, display, rows_below)
    if row.any(text => not text.is_empty()) { rows.push(row) }
  }

  rows
}

pub fn read_row(listing: Listing, display: Display, rows_below: u16) -> Row {
  claim result.size == listing.columns.size
  claim every at, column in listing.columns { result[at] == display.read(column, rows_below) }

  listing.columns.map(column => display.read(column, rows_below))
}

pub fn Pages.into_rows(take self) -> List<Row> {
  claim result == (old @taken).flat_map(page => page)

  var rows = List<Row>()
  for page in take @taken { rows.append(page) }
  rows
}
