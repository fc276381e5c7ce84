// What a job tells the gateway.

import ./description { Listing, Screen, Value }
import ./display { Display }
import ./pages { Row }
import ./typing { Keystrokes }

// - `send`: send these, and pass in the next screen.
// - `submit`: the same, but these change the application's data. A job says this at most once.
//   Record it durably before you send them, and never send them again.
// - `wait`: send nothing, and pass in the next screen. Don't put the deadline back.
// - `reconnect`: drop the session, open a new one, and pass in its first screen.
// - `finished`: the job is over, and gives the same answer from now on.
pub type Action =
  | send(Keystrokes)
  | submit(Keystrokes)
  | wait(Trouble)
  | reconnect(Trouble)
  | finished(Outcome)

// - `done`: the goal's screen came.
// - `found`: the answer to the submit was unclear, but the lookup found its record.
// - `refused`: the application said no, on one of the route's refusal screens.
// - `failed`: the job gave up, and nothing was submitted.
// - `needs_person`: the task may or may not have been carried out. Don't run it again.
pub type Outcome =
  | done(Reading)
  | found(Reading)
  | refused(Reading)
  | failed(Trouble)
  | needs_person(Trouble)

pub table Trouble   | description: Str {
  unknown_screen    | "the screen matches no description"
  ambiguous_screen  | "the screen matches more than one description"
  unchanged_screen  | "the screen is still the one that the keys were sent to"
  no_answer         | "the application didn't answer"
  unexpected_screen | "the application went to another screen than the map says"
  too_many_notices  | "notices kept interrupting"
  no_route          | "no moves lead from this screen to the task"
  wrong_value       | "the screen doesn't show the task's own values"
  page_out_of_order | "a page of the list came out of order"
  too_many_pages    | "the list needs more page turns than max_page_turns allows"
  not_found         | "the lookup didn't find the record, though it may still come"
  lookup_refused    | "the application refused the lookup"
  interrupted       | "the gateway stopped the task"
  early_answer      | "the application showed the task as carried out before it was submitted"
  several_rows      | "more than one row of the list matches, so none was picked"
  no_such_row       | "no row of the list matches"
}

export fn Trouble.message(self) -> Str { @description }

// The fields of the screen that ended a job, and the records of its list if that was read. After a
// lookup, those are just the ones that matched.
pub data Reading {
  screen: Text,
  fields: List<Value>,
  columns: List<Text> = [],
  // Each row has a text for each of the columns.
  rows: List<Row> = [],
}

pub spec fn Reading.is_of(self, screen: Screen, display: Display) -> Bool {
  @screen == screen.name
    and @fields.size == screen.fields.size
    and every at, field in screen.fields {
      @fields[at].field == field.name and @fields[at].text == display.read(field)
    }
}

pub fn Reading.of(screen: Screen, display: Display) -> Reading {
  claim result.is_of(screen, display)

  fields = screen.fields.map(field => Value { field: field.name, text: display.read(field) })
  Reading { screen: screen.name, fields }
}

pub fn Reading.with_rows(take self, listing: Listing, take rows: List<Row>) -> Reading {
  Reading { ..self, columns: listing.columns.map(column => column.name), rows }
}

// Returns a field's text, which is borrowed from the reading.
export fn Reading.field(self, name: Str) -> Str? {
  (try @fields.first_where(value => value.field == name)).text
}
