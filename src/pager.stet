// Keeps a job's place in the one list that it's reading, whether that's its goal's or a pick's.

part finder

import ./description { Listing }
import ./display { Display }
import ./inputs { Inputs }
import ./pages { PageResult, Pages, Row, is_after_last_page, shows_end, shows_past_end }
import ./procedures { Picker }
import ./typing { Key }

// One reading of one list.
pub type Pager {
  pub readonly pages: Pages = Pages(),
  // The latest page that came in order, counting from 1.
  pub readonly page: Size = 0,
  // Once the list's end has come, each turn goes back.
  pub readonly has_seen_end: Bool = false,
  // Turns in both directions count, but not one that's sent again.
  pub readonly turns: u32 = 0,
  // The page that has a pick's matching row, once that has been seen.
  pub readonly row_page: Size? = none,
}
  claim if @has_seen_end { @page <= @pages.taken.size + 1 } else { @page == @pages.taken.size }

pub fn Pager.new() -> Pager { Pager {} }

pub spec fn Pager.is_fresh(self) -> Bool {
  @turns == 0 and @pages.taken.is_empty() and @row_page is none and not @has_seen_end
}

// Each page so far has been kept and turned once, and none was the last.
pub spec fn Pager.has_only_gone_forward(self) -> Bool {
  @turns == @pages.taken.size and @row_page is none and not @has_seen_end
}

// Whether the display may be the list's first page, or the one that the latest turn asked for.
spec fn Pager.may_lead_to(self, listing: Listing, display: Display) -> Bool {
  if @has_seen_end {
    @pages.had_page(@page - 1, listing, display)
  } else {
    @pages.may_lead_to(listing, display)
  }
}

// Which page the display is, if it has come in order.
spec fn Pager.number_of(self, listing: Listing, display: Display) -> Int {
  if @has_seen_end { return @page - 1 }
  is_last_again = shows_past_end(listing, display) and not is_after_last_page(listing, display)
  if is_last_again { @page } else { @page + 1 }
}

// Whether the reading has moved on to the display, and kept each earlier page.
spec fn Pager.goes_on_from(self, earlier: Pager, listing: Listing, display: Display) -> Bool {
  earlier.may_lead_to(listing, display)
    and @page == earlier.number_of(listing, display)
    and @has_seen_end == (earlier.has_seen_end or shows_end(listing, display))
    and if earlier.has_seen_end or shows_past_end(listing, display) {
      identical(@pages, earlier.pages)
    } else {
      @pages.go_on_from(earlier.pages, listing, display)
    }
}

// Moves on to the page that's showing, if it's the one that was asked for. On the way back, that's
// always `more`.
pub fn Pager.take_page(edit self, listing: Listing, display: Display) -> PageResult {
  claim @row_page == old @row_page and @turns == old @turns
  claim if result is :unchanged | :out_of_order {
    identical(self, old self)
  } else {
    @goes_on_from(old self, listing, display)
      and (@page > @pages.taken.size) == is_after_last_page(listing, display)
  }

  if @has_seen_end {
    if @shows_latest_page(listing, display) { return :unchanged }
    if @page <= 1 or not @pages.shows_again(@page - 1, listing, display) { return :out_of_order }
    @page -= 1
    return :more
  }

  added = @pages.add(listing, display)
  if added is :more | :complete {
    @has_seen_end = added is :complete
    @page = @pages.latest_number(listing, display)
  }

  added
}

// Whether the display is the latest page, with the records that were read from it.
pub fn Pager.shows_latest_page(self, listing: Listing, display: Display) -> Bool {
  @pages.shows_again(@page, listing, display)
}

// Counts a page turn, or returns false if there's none left.
pub fn Pager.allow_turn(edit self, max_turns: u32) -> Bool {
  if @turns >= max_turns { return false }
  @turns += 1
  true
}

pub fn Pager.into_rows(take self) -> List<Row> { (take @pages).into_rows() }
