import ./chart { Chart }
import ./description { ListEnd }

const grid = Grid { rows: 2, columns: 6 }

fn top(text: Str) -> Mark { Mark { row: 1, column: 1, text } }
fn bottom(text: Str) -> Mark { Mark { row: 2, column: 1, text } }

fn load(screens: [Screen]) -> Screens { Screens.new(Description { grid, screens }) }

fn menu_and_pop_ups() -> List<Screen> {
  [
    Screen { name: "menu", marks: [top("MENU")], unless: [bottom("HELP")] },
    Screen { name: "help", marks: [bottom("HELP")] },
    Screen { name: "mail", marks: [top("ME"), bottom("MAIL")] },
  ]
}

fn recognition(text: Str) -> Recognition {
  load(menu_and_pop_ups()).recognize(Display.parse(grid, text) else panic("12 characters"))
}

test recognition {
  "MENU        " => :known(0)
  "MENU  HELP  " => :known(1)
  "ME    MAIL  " => :known(2)
  "      MAIL  " => :unknown
  " MENU       " => :unknown
  "MENU  MAIL  " => :ambiguous
}

test "a chart names the descriptions that a screen matches" {
  chart = Chart.new(Description { grid, screens: menu_and_pop_ups() })
  expect chart.matching_screens("MENU  MAIL  ") == ["menu", "mail"]
  expect chart.matching_screens("MENU").is_empty()
}

test "a screen that can't be recognized or read is refused" {
  menu = Screen { name: "menu", marks: [top("MENU")] }
  field = Field { name: "option", row: 2, column: 5, width: 2 }
  expect load([Screen { ..menu, fields: [field] }]) succeeds

  expect load([menu, menu]) fails MapError { problem: :duplicate_name, place: "screen menu" }
  expect load([Screen { ..menu, marks: [] }]) fails MapError { problem: :no_marks, .. }
  expect load([Screen { ..menu, fields: [field, field] }]) fails MapError {
    problem: :duplicate_name,
    place: "screen menu, field option",
  }

  expect load([Screen { ..menu, submit_keys: [1], dismiss_key: 1 }]) fails MapError {
    problem: :stray_submit_key,
    place: "screen menu",
  }

  off_the_grid = each(
    Screen { ..menu, marks: [top("")] },
    Screen { ..menu, unless: [top("TOO LONG")] },
    Screen { ..menu, fields: [Field { ..field, width: 3 }] },
    Screen { ..menu, fields: [Field { ..field, row: 3 }] },
  )
  expect load([off_the_grid]) fails MapError { problem: :off_the_grid, .. }
}

test "only a notice can drop keys" {
  busy = Screen { name: "busy", marks: [top("BUSY")], drops_keys: true }
  expect load([busy]) fails MapError { problem: :not_a_notice, place: "screen busy" }
  expect load([Screen { ..busy, dismiss_key: 1 }]) succeeds
}

test "a list has to lie on the grid, and its paging can't submit" {
  column = Field { name: "item", row: 1, column: 5, width: 2 }
  end: ListEnd = :last_page_shows(bottom("END"))
  listing = Listing { columns: [column], rows_per_page: 2, next_key: 8, end }
  screen = Screen { name: "items", marks: [top("LIST")], listing }
  expect load([screen]) succeeds
  expect load([Screen { ..screen, submit_keys: [8] }]) fails MapError {
    problem: :stray_submit_key,
    ..,
  }

  off_the_grid = each(
    Listing { ..listing, rows_per_page: 3 },
    Listing { ..listing, rows_per_page: 0 },
    Listing { ..listing, columns: [] },
    Listing { ..listing, page_number: Field { ..column, column: 6 } },
    Listing { ..listing, end: :other_pages_show(bottom("")) },
  )
  expect load([Screen { ..screen, listing: off_the_grid }]) fails MapError {
    problem: :off_the_grid,
    ..,
  }
}

// Every field of one or two cells that starts in the first four columns of two rows.
fn small_fields() -> List<Field> {
  List.filled_by(16, n => {
    Field { name: "f", row: u16(1 + n / 8), column: u16(1 + n / 2 % 4), width: u16(1 + n % 2) }
  })
}

fn share_a_cell(fields: [Field]) -> Bool {
  cells =
    fields.flat_map(field => List.filled_by(field.width, at => (field.row, field.column + at)))
  Set.of(cells).size < cells.size
}

test "three fields in any order are refused exactly if two of them share a cell" {
  for first in small_fields() {
    for second in small_fields() {
      for third in small_fields() {
        fields = [first, second, third]
        if share_a_cell(fields) {
          expect check_apart(fields, "") fails MapError { problem: :overlapping_fills, .. }
        } else {
          expect check_apart(fields, "") succeeds
        }
      }
    }
  }
}

test "a list's mark with a zero in it is refused" {
  listing = Listing {
    columns: [Field { name: "item", row: 1, column: 5, width: 2 }],
    rows_per_page: 1,
    next_key: 8,
    end: :other_pages_show(bottom("MORE\0")),
  }

  expect load([Screen { name: "items", marks: [top("LIST")], listing }]) fails MapError {
    problem: :zero_in_mark,
    place: "screen items, list, mark in row 2",
  }
}

fn every_end(mark: Mark) -> List<ListEnd> {
  [:last_page_shows(mark), :other_pages_show(mark), :past_end_shows(mark), :extra_page_shows(mark)]
}

// A screen that has the mark in one of the places where a map can put it.
fn screen_with(mark: Mark) -> Screen {
  screen = Screen { name: "items", marks: [top("LIST")] }
  match each(0..3) {
    0 => Screen { ..screen, marks: [mark] }
    1 => Screen { ..screen, unless: [mark] }
    else => {
      end = each(every_end(mark))
      columns = [Field { name: "item", row: 1, column: 5, width: 2 }]
      Screen { ..screen, listing: Listing { columns, rows_per_page: 1, next_key: 8, end } }
    }
  }
}

test "any mark that's accepted is seen on a screen that has its text" (drawn: Char) {
  c = each(drawn, '\0', '\t', ' ', 'ü')
  mark = bottom(each("{c}AB", "A{c}B", "AB{c}"))
  display = Display.parse(grid, "LIST  {mark.text}   ") else panic("12 characters")
  if display.shows(mark) {
    expect load([screen_with(mark)]) succeeds
  } else {
    expect load([screen_with(mark)]) fails MapError { problem: :zero_in_mark, .. }
  }
}

// Each x is a cell of a record. The second column starts a row lower than the first.
const record_cells: List<Text> = [
  ".........",
  ".xx......",
  ".xx...x..",
  "......x..",
  ".........",
]

fn end_complaint(end: ListEnd) -> Text {
  columns = [
    Field { name: "left", row: 2, column: 2, width: 2 },
    Field { name: "right", row: 3, column: 7, width: 1 },
  ]
  listing = Listing { columns, rows_per_page: 2, next_key: 8, end }
  screen = Screen { name: "items", marks: [top("LIST")], listing }
  description = Description { grid: Grid { rows: 5, columns: 9 }, screens: [screen] }
  _ = Screens.new(description) catch e { return e.problem.name }
  "none"
}

test "an end mark is refused exactly if it isn't all blanks, and covers a record's cell" {
  (text, is_all_blanks) =
    each(("*", false), ("üüü", false), (" E ", false), ("MORE", false), ("\t", false), ("  ", true))
  width = text.char_count()
  for row, cells in record_cells {
    for column in 0..=cells.size - width {
      is_refused = not is_all_blanks and cells[column..column + width].has('x')
      for end in every_end(Mark { row: u16(row + 1), column: u16(column + 1), text }) {
        expect end_complaint(end) == if is_refused { "mark_among_rows" } else { "none" }
      }
    }
  }
}
