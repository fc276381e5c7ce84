const grid = Grid { rows: 2, columns: 6 }

fn display(text: Str) -> Display { Display.parse(grid, text) else panic("12 characters") }

test "a screen has exactly one character for each cell" {
  expect Display.parse(grid, "MENU  Müller") is not none
  expect Display.parse(grid, each("", "MENU  Mülle", "MENU  Müller ", "MENU  \nMüller")) is none
  expect Display.parse(grid, List.filled(12, u8(0xFF))) is none
}

test "a mark has to be whole, in its place and within one row" {
  shown = display("MENU  Müller")
  expect shown.shows(Mark { row: 1, column: 1, text: "MENU " })
  expect shown.shows(Mark { row: 2, column: 2, text: "üller" })
  expect not shown.shows(
    each(
      Mark { row: 1, column: 2, text: "MENU" },
      Mark { row: 2, column: 1, text: "MENU" },
      Mark { row: 1, column: 1, text: "MENu" },
      Mark { row: 1, column: 6, text: " M" },
      Mark { row: 0, column: 1, text: "M" },
      Mark { row: 2, column: 0, text: " " },
      Mark { row: 3, column: 1, text: " " },
      Mark { row: 1, column: 1, text: "" },
    )
  )
}

test "a field is read without its blanks, and a zero is a blank" {
  shown = display(" a b\0\0Müller")
  field = Field { name: "name", row: 1, column: 1, width: 6 }
  expect shown.read(field) == "a b" and shown.read(field, 1) == "Müller"
  expect shown.shows(Mark { row: 1, column: 5, text: "  " })
}
