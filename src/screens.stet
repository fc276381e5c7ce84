// The screens of an application, checked, and how to tell which of them is showing.

import ./description { Description, Screen }
import ./display { Display, Grid }
import ./map_error { MapError, check_unique }

// A screen's id is its position in `all`.
pub type Screens { pub readonly grid: Grid, pub readonly all: List<Screen> }

pub type Recognition = known(Size) | unknown | ambiguous

pub fn Screens.new(description: Description) -> Screens fails MapError {
  claim if succeeds {
    result.all == description.screens and result.grid == description.grid
  }

  check_unique(description.screens.map(screen => screen.name), "screen")
  for screen in description.screens { check_layout(screen, description.grid) }
  Screens { grid: description.grid, all: description.screens }
}

fn check_layout(screen: Screen, grid: Grid) fails MapError {
  place = "screen {screen.name}"
  if screen.marks.is_empty() { fail MapError { problem: :no_marks, place } }
  for mark in screen.marks + screen.unless {
    if not grid.holds(mark.row, mark.column, mark.text.char_count()) {
      fail MapError { problem: :off_the_grid, place: "{place}, mark {mark.text}" }
    }
  }

  check_unique(screen.fields.map(field => field.name), "{place}, field")
  for field in screen.fields {
    if not grid.holds(field.row, field.column, field.width) {
      fail MapError { problem: :off_the_grid, place: "{place}, field {field.name}" }
    }
  }
}

pub fn fits(screen: Screen, display: Display) -> Bool {
  claim result
    == ((every mark in screen.marks { display.shows(mark) })
      and (every mark in screen.unless { not display.shows(mark) }))

  screen.marks.all(mark => display.shows(mark))
    and not screen.unless.any(mark => display.shows(mark))
}

// Whether the display matches this description and no other.
pub spec fn is_only_match(screens: [Screen], id: Int, display: Display) -> Bool {
  0 <= id < screens.size
    and every other, screen in screens { fits(screen, display) == (other == id) }
}

pub fn Screens.recognize(self, display: Display) -> Recognition {
  claim if result is :known(id) { is_only_match(@all, id, display) }
  claim every id in 0..@all.size {
    if is_only_match(@all, id, display) { result is :known(_) }
  }

  first = @all.find_where(screen => fits(screen, display)) else return :unknown
  if @all[first + 1..].any(screen => fits(screen, display)) { :ambiguous } else { :known(first) }
}
