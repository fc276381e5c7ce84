import ./description { ListEnd }
import ./display { Field, Grid, Mark }

// A page has two rows of two columns, and then a row with its number and a flag.
const flag = Mark { row: 3, column: 2, text: "*" }

const plain = Listing {
  columns: [
    Field { name: "left", row: 1, column: 1, width: 1 },
    Field { name: "right", row: 1, column: 2, width: 1 },
  ],
  rows_per_page: 2,
  next_key: 8,
  end: :last_page_shows(flag),
}

const numbered = Listing {
  ..plain,
  page_number: Field { name: "page", row: 3, column: 1, width: 1 },
}

// Returns what became of each page, and then the rows that were kept.
fn paging(listing: Listing, pages: [Str]) -> Text {
  var kept = Pages {}, results = ""
  for page in pages {
    display = Display.parse(Grid { rows: 3, columns: 2 }, page) else panic("6 characters")
    results.add("{kept.add(listing, display).name} ")
  }

  results + kept.into_rows().map(row => row.join(",")).join(";")
}

test "rows are kept in order, without the blank ones" {
  expect paging(plain, ["abcd  ", "   e *"]) == "more complete a,b;c,d;,e"
  expect paging(plain, ["     *"]) == "complete "
}

test "a page that comes again isn't kept again" {
  expect paging(plain, ["abcd1 ", "abcd2 ", "efgh  ", "abcd  "])
    == "more unchanged more out_of_order a,b;c,d;e,f;g,h"
  expect paging(plain, ["abcd  ", "abcd *"]) == "more unchanged a,b;c,d"
}

test "numbers tell equal pages apart, and show up a skipped one" {
  expect paging(numbered, ["aaaa1 ", "aaaa1 ", "aaaa2*"])
    == "more unchanged complete a,a;a,a;a,a;a,a"
  expect paging(numbered, ["ab  1 ", "cd  3*"]) == "more out_of_order a,b"
  expect paging(numbered, [each("ab  0*", "ab  2*", "ab   *")]) == "out_of_order "
}

test "a list may say that there's more, or only say afterward that there wasn't" {
  expect paging(Listing { ..plain, end: :other_pages_show(flag) }, ["ab   *", "cd    "])
    == "more complete a,b;c,d"

  late = Listing { ..each(plain, numbered), end: :past_end_shows(flag) }
  expect paging(late, ["ab  1 ", "ab  1 ", "ab  1*"]) == "more unchanged complete a,b"
}

test "the last page isn't kept twice when its number goes on past the end" {
  late = Listing { ..numbered, end: :extra_page_shows(flag) }
  expect paging(late, ["ab  1 ", "ab  2*"]) == "more complete a,b"
  expect paging(late, ["ab  1 ", "ab  2 ", "ab  3*"]) == "more more complete a,b;a,b"
  expect paging(late, ["ab  1 ", "cd  2*"]) == "more out_of_order a,b"
  expect paging(late, ["ab  1 ", "ab  3*"]) == "more out_of_order a,b"
}

test "a record that's added as the list ends doesn't bring its page twice" {
  late = Listing {
    ..each(plain, numbered),
    end: each(:past_end_shows(flag), :extra_page_shows(flag)),
  }

  expect paging(late, ["ab  1 ", "abcd2*"]) == "more out_of_order a,b"
}

test "past the end, the rows may be blank, but they can't be new" {
  late = Listing { ..each(plain, numbered), end: :past_end_shows(flag) }
  expect paging(late, ["ab  1 ", "    1*"]) == "more complete a,b"
  expect paging(late, ["    1*"]) == "complete "
  expect paging(late, ["ab  1 ", "abcd1*"]) == "more out_of_order a,b"
  expect paging(late, ["ab  1*"]) == "out_of_order "
}

test "the number past the end has to be the one that the map calls for" {
  staying = Listing { ..numbered, end: :past_end_shows(flag) }
  counting = Listing { ..numbered, end: :extra_page_shows(flag) }
  expect paging(staying, ["ab  1 ", each("ab  2*", "    2*")]) == "more out_of_order a,b"
  expect paging(counting, ["ab  1 ", "ab  1*"]) == "more out_of_order a,b"
}

fn blank_at(row: u16) -> Mark { Mark { row, column: 1, text: " " } }

test "a blank mark doesn't end a list while its record shows anything" {
  listing = Listing { ..each(plain, numbered), end: :last_page_shows(blank_at(2)) }
  expect paging(listing, ["ab d1 ", "ef  2 "]) == "more complete a,b;,d;e,f"
}

test "a record with a blank under the mark isn't past the end either" {
  (end, past) = each(
    (ListEnd.past_end_shows(blank_at(1)), "    2 "),
    (:extra_page_shows(blank_at(1)), "    3 "),
  )
  listing = Listing { ..each(plain, numbered), end }
  expect paging(listing, ["abcd1 ", " e  2 ", past]) == "more more complete a,b;c,d;,e"
}

test "a mark's record is found by its column, even if the columns are in different rows" {
  var listing = Listing { ..plain, end: :last_page_shows(blank_at(2)) }
  listing.columns[1].row = 2
  expect paging(listing, ["a  b d", "e  f  "]) == "more complete a,b;,d;e,f"

  // This one lies on both of a page's records.
  listing.end = :last_page_shows(Mark { row: 2, column: 1, text: "  " })
  expect paging(listing, ["a     ", "     d", "      "]) == "more more complete a,;,d"
}

test "a blank mark that's off the columns, or that other pages show, counts by itself" {
  beside = Listing { ..plain, columns: plain.columns[1..], end: :last_page_shows(blank_at(2)) }
  expect paging(beside, [" b+d  ", " f h  "]) == "more complete b;d;f;h"

  below = Listing { ..plain, end: :last_page_shows(blank_at(3)) }
  expect paging(below, ["abcd+ ", "efgh x"]) == "more complete a,b;c,d;e,f;g,h"

  inverse = Listing { ..plain, end: :other_pages_show(blank_at(2)) }
  expect paging(inverse, ["ab d  ", "efgh  "]) == "more complete a,b;,d;e,f;g,h"
}
