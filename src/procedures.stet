// Tasks that have been checked, with each screen and field looked up. Each part of a task, as the
// gateway writes it (description.stet), has a loaded form here:
//
//   Task     becomes a Procedure
//   Route    becomes a Script
//   Step     becomes a Leg, whose screen and checks are a Stop. So are a goal's.
//   Pick     becomes a Picker
//   Lookup   becomes a Search
//   Binding  becomes a Slot

part procedures/loading, procedures/terms

import ./description { Binding, Listing, Lookup, Pick, Route, Screen, Source, Step, Task }
import ./display { Field }
import ./map_error { MapError }
import ./screens { Screens, check_apart, check_fields, field_named }
import ./typing { Key }

pub type Procedure {
  pub readonly name: Text,
  pub readonly only_reads: Bool,
  pub readonly script: Script,
  pub readonly search: Search?,
}

// Every field that the task or its lookup types into or compares, apart from a refusal's.
pub fn Procedure.slots(self) -> List<Slot> {
  claim @script.has_slots_among(result)
  claim if @search is some(search) {
    search.script.has_slots_among(result) and are_among(search.matches, result)
  }

  search = @search else return @script.slots()
  @script.slots() + search.script.slots() + search.matches
}

// Every field by which the task or its lookup tells its own row or record from others.
pub fn Procedure.matches(self) -> List<Slot> {
  claim @script.has_matches_among(result)
  claim if @search is some(search) {
    search.script.has_matches_among(result) and are_among(search.matches, result)
  }

  own = @script.legs.flat_map(leg => leg.matches())
  search = @search else return own
  own + search.script.legs.flat_map(leg => leg.matches()) + search.matches
}

// A lookup: the route to where a task's record would be, and what that record has to show.
pub data Search { script: Script, matches: List<Slot> }

// A route. Its refusals are the ids of their screens.
pub data Script { legs: List<Leg>, goal: Stop, refusals: List<Size> }

// Returns the stop that comes after this many legs.
pub fn Script.stop(self, legs_taken: Size) -> read Stop {
  if legs_taken < @legs.size { @legs[legs_taken].stop } else { @goal }
}

// Every field that the script types into or compares, apart from a refusal's.
fn Script.slots(self) -> List<Slot> {
  claim @has_slots_among(result)

  @legs.flat_map(leg => leg.slots()) + @goal.checks
}

// A step: at its stop, type the fills and any pick's selection, and press the key.
pub data Leg { stop: Stop, fills: List<Slot>, key: Key, picker: Picker? }

fn Leg.screen(self, screens: Screens) -> read Screen {
  screens.all.get(@stop.screen) else panic("a leg's screen comes from its own chart")
}

pub fn Leg.submits(self, screens: Screens) -> Bool { @screen(screens).submit_keys.has(@key) }

pub fn Leg.matches(self) -> [Slot] {
  if @picker is some(picker) { picker.matches } else { [] }
}

fn Leg.slots(self) -> List<Slot> { @fills + @stop.checks + @matches() }

// A screen along a route, and what it has to show.
pub data Stop { screen: Size, checks: List<Slot> }

// A step's pick, with the list that it's made from.
pub type Picker {
  pub readonly listing: Listing,
  pub readonly matches: List<Slot>,
  pub readonly selection: Field,
  pub readonly text: Text,
  pub readonly back_key: Key?,
}
  claim @text.char_count() <= @selection.width
  claim has_input(@matches) and not @text.is_blank()
  claim @selection.row + @listing.rows_per_page - 1 <= u16.max_value()
  // A selection goes in the row that its record was read from.
  claim every column in @listing.columns { column.row == @selection.row }

pub fn Picker.selection_field(self, rows_below: u16) -> Field {
  proved require rows_below < @listing.rows_per_page

  Field { ..@selection, row: @selection.row + rows_below }
}

// A field, and where its text comes from.
pub type Slot { pub readonly field: Field, pub readonly source: Source }
  claim if @source is :fixed(text) { text.char_count() <= @field.width }

pub fn Slot.new(field: Field, source: Source) -> Slot {
  proved require if source is :fixed(text) { text.char_count() <= field.width }

  Slot { field, source }
}
