// What the terminal is showing, as a grid of characters.

// Text that stands at a fixed place on a screen. Rows and columns count from 1.
pub data Mark { row: u16, column: u16, text: Text }

// A named run of cells in one row, which can be read or typed into.
pub data Field { name: Text, row: u16, column: u16, width: u16 }

// The terminal's size, in characters.
pub data Grid { rows: u16, columns: u16 }

// Whether a run of `width` cells lies within one row of the grid.
pub fn Grid.holds(self, row: Int, column: u16, width: Size) -> Bool {
  1 <= row <= @rows and column >= 1 and width >= 1 and column - 1 + width <= @columns
}

pub type Display { pub readonly grid: Grid, pub readonly cells: List<Char> }
  where cells.size == Int(grid.rows) * grid.columns

// Reads a screen from UTF-8, row after row with nothing between the rows. It returns none for any
// other number of characters than the grid has, since each mark and field might then be out of
// place.
pub fn Display.parse(grid: Grid, received: [u8]) -> Display? {
  claim (result is not none)
    == (received.utf8() is some(text) and text.char_list().size == grid.rows * grid.columns)
  claim if result is some(display) and received.utf8() is some(text) {
    display.grid == grid
      and display.cells == text.char_list().map(c => if c == '\0' { ' ' } else { c })
  }

  var cells = (try received.utf8()).char_list()
  if cells.size != Int(grid.rows) * grid.columns { return none }

  // Terminals keep a zero in a cell that was never written, and show it as a blank.
  for edit cell in cells {
    if cell == '\0' { cell = ' ' }
  }

  Display { grid, cells }
}

// Returns a run of cells, or none if it isn't within one row.
fn Display.run(self, row: Int, column: u16, width: Size) -> [Char]? {
  if not @grid.holds(row, column, width) { return none }
  start = (row - 1) * @grid.columns + column - 1
  @cells[start..start + width]
}

pub fn Display.shows(self, mark: Mark) -> Bool {
  spec chars = mark.text.char_list()
  spec start = (mark.row - 1) * @grid.columns + mark.column - 1

  claim result
    == (1 <= mark.row <= @grid.rows
      and 1 <= mark.column < mark.column + chars.size <= @grid.columns + 1
      and @cells[start..start + chars.size] == chars)

  cells = @run(mark.row, mark.column, mark.text.char_count()) else return false
  var matched = 0
  for c in mark.text.chars {
    invariant matched <= chars.size and cells[..matched] + _rest.char_list() == chars

    if cells[matched] != c { return false }
    matched += 1
  }

  true
}

// Returns what a field holds, without the blanks around it. In a list, the same field comes again
// in each of the rows below.
pub fn Display.read(self, field: Field, rows_below: u16 = 0) -> Text {
  spec start = (field.row + rows_below - 1) * @grid.columns + field.column - 1

  claim result.bytes == @cells[start..start + field.width].flat_map(cell => "{cell}".bytes).trim()

  cells = @run(Int(field.row) + rows_below, field.column, field.width)
    else panic("a chart's fields are on its grid")
  var text = ""
  for cell in cells { text.push_char(cell) }
  text.trim()
}
