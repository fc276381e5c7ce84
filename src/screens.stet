// The screens of an application, checked, and how to tell which of them is showing.

import ./description { Description, Listing, Screen }
import ./display { Display, Field, Grid, Mark }
import ./map_error { MapError, index_names }
import ./typing { is_short_enough, is_typeable }

// A screen's id is its position in `all`.
pub type Screens {
  pub readonly grid: Grid,
  pub readonly extra_characters: Text,
  pub readonly all: List<Screen>,
  ids: Map<Text, Size>,
}
  // Dismissing a notice and turning a page never submit.
  claim every screen in @all { not has_stray_submit_key(screen) }
  // Reading a field that's off the grid would abort the gateway.
  claim every screen in @all { has_fields_on_grid(screen, @grid) }
  // No record's text can pass for the mark that ends its list.
  claim every screen in @all {
    if screen.listing is some(listing) { keeps_mark_off_records(listing) }
  }
  claim every name, id in @ids { id < @all.size and @all[id].name == name }

pub type Recognition = known(Size) | unknown | ambiguous

pub fn Screens.new(description: Description) -> Screens fails MapError {
  claim if succeeds {
    result.all == description.screens and result.grid == description.grid
  }

  ids = index_names(description.screens.map(screen => screen.name), "screen")
  for screen in description.screens {
    check_layout(screen, description.grid)
    if has_stray_submit_key(screen) {
      fail MapError { problem: :stray_submit_key, place: "screen {screen.name}" }
    }

    if screen.drops_keys and screen.dismiss_key is none {
      fail MapError { problem: :not_a_notice, place: "screen {screen.name}" }
    }
  }

  Screens {
    grid: description.grid,
    extra_characters: description.extra_characters,
    all: description.screens,
    ids,
  }
}

fn has_stray_submit_key(screen: Screen) -> Bool {
  (screen.dismiss_key is some(key) and screen.submit_keys.has(key))
    or (screen.listing is some(listing) and screen.submit_keys.has(listing.next_key))
}

spec fn has_fields_on_grid(screen: Screen, grid: Grid) -> Bool {
  are_on_grid(screen.fields, 1, grid)
    and if screen.listing is some(listing) {
      are_on_grid(listing.columns, listing.rows_per_page, grid)
        and if listing.page_number is some(field) { are_on_grid([field], 1, grid) }
    }
}

spec fn are_on_grid(fields: [Field], row_count: Int, grid: Grid) -> Bool {
  every field in fields {
    1 <= field.row <= grid.rows + 1 - row_count
      and 1 <= field.column <= grid.columns + 1 - field.width
  }
}

// The end mark is all blanks, or none of its cells is one that a record is read from.
spec fn keeps_mark_off_records(listing: Listing) -> Bool {
  mark = listing.end.mark()
  chars = mark.text.char_list()
  (every c in chars { c == ' ' })
    or every at in 0..chars.size { not is_record_cell(listing, mark.row, mark.column + at) }
}

spec fn is_record_cell(listing: Listing, row: Int, column: Int) -> Bool {
  any field in listing.columns {
    field.row <= row < field.row + listing.rows_per_page
      and field.column <= column < field.column + field.width
  }
}

fn check_layout(screen: Screen, grid: Grid) fails MapError {
  claim if succeeds { has_fields_on_grid(screen, grid) }
  claim if succeeds and screen.listing is some(listing) { keeps_mark_off_records(listing) }

  place = "screen {screen.name}"
  if screen.marks.is_empty() { fail MapError { problem: :no_marks, place } }
  for mark in screen.marks + screen.unless { check_mark(mark, grid, place) }
  check_fields(screen.fields, 1, grid, place)
  if screen.listing is some(listing) { check_listing(listing, grid, "{place}, list") }
}

fn check_listing(listing: Listing, grid: Grid, place: Str) fails MapError {
  if listing.columns.is_empty() or listing.rows_per_page == 0 {
    fail MapError { problem: :off_the_grid, place }
  }

  check_fields(listing.columns, listing.rows_per_page, grid, place)
  if listing.page_number is some(field) { check_fields([field], 1, grid, place) }
  mark = listing.end.mark()
  check_mark(mark, grid, place)

  // An empty row may be all that ends a list, so blanks are allowed there.
  if lies_among_rows(mark, listing) and mark.text.char_list().any(c => c != ' ') {
    fail MapError { problem: :mark_among_rows, place: "{place}, mark {mark.text}" }
  }
}

fn lies_among_rows(mark: Mark, listing: Listing) -> Bool {
  listing.columns.any(field => listing.row_under(mark, field) is not none)
}

fn check_mark(mark: Mark, grid: Grid, place: Str) fails MapError {
  // The error doesn't quote this text, since C would stop printing at the zero.
  if mark.text.has('\0') {
    fail MapError { problem: :zero_in_mark, place: "{place}, mark in row {mark.row}" }
  }

  if not grid.holds(mark.row, mark.column, mark.text.char_count()) {
    fail MapError { problem: :off_the_grid, place: "{place}, mark {mark.text}" }
  }
}

pub fn check_fields(fields: [Field], row_count: u16, grid: Grid, place: Str) fails MapError {
  claim if succeeds { are_on_grid(fields, row_count, grid) }

  _ = index_names(fields.map(field => field.name), "{place}, field")
  for field in fields {
    last_row = Int(field.row) + row_count - 1
    if not grid.holds(field.row, field.column, field.width) or last_row > grid.rows {
      fail MapError { problem: :off_the_grid, place: "{place}, field {field.name}" }
    }
  }
}

pub spec fn Screens.is_notice(self, id: Size) -> Bool {
  @all.get(id) is some(screen) and screen.dismiss_key is not none
}

// Returns the id of a screen that a move or a task leads to.
pub fn Screens.destination(self, name: Str, place: Str) -> Size fails MapError {
  claim if succeeds { result < @all.size and @all[result].name == name }
  claim if succeeds { not @is_notice(result) }

  id = @ids.get(name) else fail MapError { problem: :no_such_screen, place }
  if @all[id].dismiss_key is not none { fail MapError { problem: :leads_to_notice, place } }
  id
}

pub fn field_named(fields: [Field], name: Str, place: Str) -> Field fails MapError {
  claim if succeeds { fields.has(result) and result.name == name }

  fields.first_where(field => field.name == name)
    else fail MapError { problem: :no_such_field, place: "{place}, field {name}" }
}

// The error doesn't quote the text, since that may be a password.
pub fn Screens.check_fixed_text(self, text: Str, field: Field, place: Str) fails MapError {
  field_place = "{place}, field {field.name}"
  if not is_short_enough(text, field) { fail MapError { problem: :too_long, place: field_place } }
  if not is_typeable(text, @extra_characters) {
    fail MapError { problem: :untypeable, place: field_place }
  }
}

// Fields that are filled together can't share a cell, or one value would spoil another.
pub fn check_apart(fields: [Field], place: Str) fails MapError {
  in_order = fields.sorted_by(field => (field.row, field.column))
  for at in 1..in_order.size {
    left = in_order[at - 1]
    right = in_order[at]
    if left.row == right.row and Int(left.column) + left.width > right.column {
      fail MapError { problem: :overlapping_fills, place: "{place}, field {right.name}" }
    }
  }
}

pub fn fits(screen: Screen, display: Display) -> Bool {
  claim result
    == ((every mark in screen.marks { display.shows(mark) })
      and (every mark in screen.unless { not display.shows(mark) }))

  screen.marks.all(mark => display.shows(mark))
    and not screen.unless.any(mark => display.shows(mark))
}

// Whether the display matches this description and no other.
pub spec fn is_only_match(screens: [Screen], id: Int, display: Display) -> Bool {
  0 <= id < screens.size
    and every other, screen in screens { fits(screen, display) == (other == id) }
}

pub fn Screens.recognize(self, display: Display) -> Recognition {
  claim if result is :known(id) { is_only_match(@all, id, display) }
  claim every id in 0..@all.size {
    if is_only_match(@all, id, display) { result is :known(_) }
  }

  first = @all.find_where(screen => fits(screen, display)) else return :unknown
  if @all[first + 1..].any(screen => fits(screen, display)) { :ambiguous } else { :known(first) }
}
