import ./chart { Chart }
import ./description { Binding, Description, ListEnd, Pick, Route, Screen, Step, Task }
import ./display { Field, Grid, Mark }
import ./inputs { Input }

// A page has two rows of a name and a selection field, and then a row with its number and a flag.
// The wanted name is x. The pager leaves the screens' own marks and the selections to its caller.
const grid = Grid { rows: 3, columns: 2 }
const flag = Mark { row: 3, column: 2, text: "*" }

const plain = Listing {
  columns: [Field { name: "name", row: 1, column: 1, width: 1 }],
  rows_per_page: 2,
  next_key: 8,
  end: :last_page_shows(flag),
}

const numbered = Listing {
  ..plain,
  page_number: Field { name: "page", row: 3, column: 1, width: 1 },
}

fn chart_for(listing: Listing, back_key: Key?) -> Chart {
  pick = Pick {
    matches: [Binding { field: "name", source: :input("name") }],
    selection: Field { name: "select", row: 1, column: 2, width: 1 },
    text: "S",
    back_key,
  }

  steps = [Step { screen: "other", key: 0 }, Step { screen: "list", key: 0, pick }]
  Chart.new(Description {
    grid,
    screens: [
      Screen { name: "other", marks: [flag] },
      Screen { name: "list", marks: [flag], listing },
    ],
    tasks: [Task { name: "t", only_reads: true, route: Route { steps, goal: "other" } }],
  })
}

// Returns what's done on each page. A page is written as its two names, its number and its flag.
fn finding(listing: Listing, pages: [Str], back_key: Key? = 7, max_turns: u32 = 9) -> Text {
  chart = chart_for(listing, back_key)
  picker = chart.procedures[0].script.legs[1].picker else panic("the second step picks")
  inputs = Inputs.new([Input { name: "name", value: ['x'] }], picker.matches, "")

  var pager = Pager(), results = List<Text>()
  for page in pages {
    display = Display.parse(grid, "{page[..1]} {page[1..2]} {page[2..]}") else panic("4 characters")
    results.push(match pager.find_row(picker, inputs, display, max_turns) {
      :row(rows_below) => "row {rows_below + 1}"
      :turn(key) => if key == 8 { "next" } else { "back" }
      other => "{other}".trim_prefix(":")
    })
  }

  results.join(", ")
}

test "with a back key, the list is read to its end before the row is picked" {
  listing = each(plain, numbered)
  expect finding(listing, ["ax1 ", "bc2 ", "d 3*", "bc2 ", "ax1 "])
    == "next, next, back, back, row 2"
  expect finding(listing, ["ab1 ", "x 2*"]) == "next, row 1"
  expect finding(listing, ["ax1*"]) == "row 2"
  expect finding(listing, ["ab1 ", "c 2*"]) == "next, no_such_row"
  expect finding(Listing { ..listing, end: :other_pages_show(flag) }, ["ax1*", "b 2 ", "ax1*"])
    == "next, back, row 2"
}

test "a second match ends the pick as soon as it's seen" {
  listing = each(plain, numbered)
  expect finding(listing, ["xx1 "], each(7, none)) == "several_rows"
  expect finding(listing, ["ax1 ", "bc2 ", each("xd3 ", "x 3*")], max_turns: 2)
    == "next, next, several_rows"
  expect finding(numbered, ["ax1 ", "ax2*"]) == "next, several_rows"
}

test "a match doesn't count on a repaint, or on a page that's out of order" {
  back_key: Key? = each(7, none)
  expect finding(numbered, ["ab1 ", "xx1 ", "c 2*"], back_key) == "next, unchanged, no_such_row"
  expect finding(numbered, ["ab1 ", each("x 3*", "xx3*")], back_key) == "next, out_of_order"
  expect finding(numbered, ["x 2*"], back_key) == "out_of_order"
}

test "on the way back, the page just left is waited out" {
  expect finding(each(plain, numbered), ["x 1 ", "a 2 ", "b 3*", "b 3*", "a 2 ", "a 2 ", "x 1 "])
    == "next, next, back, unchanged, back, unchanged, row 1"
  expect finding(numbered, ["x 1 ", "a 2 ", "a 3*", "a 3*", "a 2 ", "a 2 ", "x 1 "])
    == "next, next, back, unchanged, back, unchanged, row 1"
}

test "on the way back, a page that's skipped or has changed is out of order" {
  listing = each(plain, numbered)
  expect finding(listing, ["x 1 ", "ab2 ", "c 3*", each("x 1 ", "ba2 ", "ax2 ", "a 2 ", "cx3*")])
    == "next, next, back, out_of_order"
  expect finding(listing, ["x 1 ", "ab2 ", "c 3*", "ab2 ", each("c 3*", "xx1 ", "dx1 ")])
    == "next, next, back, back, out_of_order"
  expect finding(numbered, ["x 1 ", "a 2*", each("x 2 ", "x 0 ", "x   ")])
    == "next, back, out_of_order"
}

test "the row is picked where it's showing now, if only blank rows have moved" {
  expect finding(each(plain, numbered), ["x 1 ", "a 2*", " x1 "]) == "next, back, row 2"
}

test "turns in both directions count" {
  pages: List<Str> = ["x 1 ", "a 2 ", "b 3*", "a 2 ", "x 1 "]
  expect finding(numbered, pages, max_turns: 4) == "next, next, back, back, row 1"
  expect finding(numbered, pages[..4], max_turns: 3) == "next, next, back, too_many_pages"
  expect finding(numbered, ["x 1*"], max_turns: 0) == "row 1"
  expect finding(numbered, ["a 1*"], max_turns: 0) == "no_such_row"
}

test "a past_end_shows mark with rows is on the last page, and with none it's on one after" {
  late = Listing { ..each(plain, numbered), end: :past_end_shows(flag) }
  expect finding(late, ["a 1 ", "x 2 ", " x2*"]) == "next, next, row 2"
  expect finding(late, ["x 1 ", "a 2 ", "a 2*", "a 2*", "a 2 ", "x 1 "])
    == "next, next, back, unchanged, unchanged, row 1"
  expect finding(late, ["x 1 ", "  1*", "  1*", each("x 1 ", "x 1*")])
    == "next, back, unchanged, row 1"
  expect finding(late, ["x 1 ", "a 2 ", "a 2*", each("  2*", "x 1*")])
    == "next, next, back, out_of_order"
  expect finding(late, ["  1*"], each(7, none)) == "no_such_row"
  expect finding(late, ["x 1*"], each(7, none)) == "out_of_order"
}

test "an extra page comes after the last, and its rows aren't matched again" {
  late = Listing { ..each(plain, numbered), end: :extra_page_shows(flag) }
  extra = each("x 2*", "  2*")
  expect finding(late, ["x 1 ", extra, extra, "x 1 "]) == "next, back, unchanged, row 1"
  expect finding(late, ["x 1 ", "a 2 ", "a 3*", "a 2 ", "a 3*"])
    == "next, next, back, back, out_of_order"
  expect finding(late, ["a 1 ", "a 2*"], each(7, none)) == "next, no_such_row"
  expect finding(late, ["a 1 ", "ax2*"], each(7, none)) == "next, out_of_order"
}
