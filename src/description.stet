// The map of an application, as the gateway writes it. Screens, fields and inputs refer to each
// other by name, and `Chart.new` checks it all.

import ./display { Field, Grid, Mark }
import ./typing { Key }

pub data Description {
  grid: Grid,
  // What can be typed besides printable ASCII, such as "£äöü".
  extra_characters: Text = "",
  screens: List<Screen>,
  tasks: List<Task> = [],
}

pub data Screen {
  name: Text,
  // The screen is recognized when it shows all of these,
  marks: List<Mark>,
  // and none of these. They tell it from the same screen with a pop-up or an error on it.
  unless: List<Mark> = [],
  fields: List<Field> = [],
  moves: List<Move> = [],
  // Every key that can change the application's data from this screen.
  submit_keys: List<Key> = [],
  // Set this for a notice, which is a screen that may interrupt any other until it's dismissed.
  dismiss_key: Key? = none,
  listing: Listing? = none,
  // Set this for a notice that means the application has thrown away the keys that it was sent.
  drops_keys: Bool = false,
}

// A way to another screen that any task may take, any number of times.
pub data Move { fills: List<Value> = [], key: Key, to: Text }

// The text of one field.
pub data Value { field: Text, text: Text }

// A list that's shown a page at a time, with one record in each row.
pub data Listing {
  // The fields of the top row.
  columns: List<Field>,
  rows_per_page: u16,
  next_key: Key,
  end: ListEnd,
  // The digits of the page's number, counting from 1. Without them, a skipped page can't be
  // noticed, and two pages with the same rows are taken for one page shown twice.
  page_number: Field? = none,
}

// If the mark shares a cell with this column, returns how far that is below the column's top row.
pub fn Listing.row_under(self, mark: Mark, field: Field) -> u16? {
  start = max(field.column, mark.column)
  end = min(Int(field.column) + field.width, mark.column + mark.text.char_count())
  if start >= end or not field.row <= mark.row < Int(field.row) + @rows_per_page { return none }
  mark.row - field.row
}

// How a list says that it's over. `past_end_shows` is for one that only says so when it's asked for
// another page, and then shows the last page's number, with its rows or none. `extra_page_shows` is
// the same, but the number goes up by one.
pub type ListEnd =
  | last_page_shows(Mark)
  | other_pages_show(Mark)
  | past_end_shows(Mark)
  | extra_page_shows(Mark)

pub fn ListEnd.mark(self) -> read Mark {
  match self {
    :last_page_shows(mark) | :other_pages_show(mark) => mark
    :past_end_shows(mark) | :extra_page_shows(mark) => mark
  }
}

// A task submits unless it says that it only reads, and then its last step has to press one of that
// screen's `submit_keys`. So one slip in a map can't turn a payment into something that's retried.
pub data Task { name: Text, only_reads: Bool = false, route: Route, lookup: Lookup? = none }

// How to find out whether a submit went through. The route only reads. If its goal has a list,
// `matches` names columns, and one row has to meet them all. Otherwise it names the goal's fields.
// Only this task's record may match, so include a reference that no other task uses. At least one
// match has to be an input that the task's own steps fill, check or pick by.
pub data Lookup { route: Route, matches: List<Binding> }

// The library finds its own way to the first step's screen. From there it takes the steps in order,
// and after a surprise it begins again from the first.
pub data Route {
  steps: List<Step>,
  // The screen that the last step leads to, and what that has to show.
  goal: Text,
  goal_checks: List<Binding> = [],
  // Screens by which the application says no to a step, having changed nothing. A field there with
  // the name of one that the goal checks against an input has to show that input, or be blank.
  refusals: List<Text> = [],
}

// On `screen`, if it shows what `checks` says, type `fills` and press `key`.
pub data Step {
  screen: Text,
  checks: List<Binding> = [],
  fills: List<Binding> = [],
  key: Key,
  // The fields that it neither types into nor compares, on purpose. They keep whatever they hold.
  // In a task that submits, each of the screen's other fields has to be filled or checked.
  leaves_alone: List<Text> = [],
  pick: Pick? = none,
}

// Has a step find a row in its screen's list, and type `text` beside it after the step's fills. A
// route's first step can't pick, since a list that was left on the screen may be on any page.
// The step that submits can only pick from a list that has a page number.
pub data Pick {
  // These name the list's columns, and one row has to meet them all. At least one uses an input.
  matches: List<Binding>,
  // The top row's selection field, in the same row as every column of the list. It comes again in
  // each of the rows below.
  selection: Field,
  text: Text,
  // The key that shows the previous page. With one, the whole list is read before a row is picked.
  // Without, the first page that has a match is taken, so matches have to be unique.
  back_key: Key? = none,
}

// What a field is to be given, or is expected to show.
pub data Binding { field: Text, source: Source }

// The name of one of the task's inputs, or the text itself.
pub type Source = input(Text) | fixed(Text)
