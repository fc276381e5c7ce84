// The map of an application, as the gateway writes it. Screens, fields and inputs refer to each
// other by name, and `Chart.new` checks it all.

import ./display { Field, Grid, Mark }
import ./typing { Key }

pub data Description {
  grid: Grid,
  // What can be typed besides printable ASCII, such as "£äöü".
  extra_characters: Text = "",
  screens: List<Screen>,
}

pub data Screen {
  name: Text,
  // The screen is recognized when it shows all of these,
  marks: List<Mark>,
  // and none of these. They tell it from the same screen with a pop-up or an error on it.
  unless: List<Mark> = [],
  fields: List<Field> = [],
  moves: List<Move> = [],
  // Every key that can change the application's data from this screen.
  submit_keys: List<Key> = [],
  // Set this for a notice, which is a screen that may interrupt any other until it's dismissed.
  dismiss_key: Key? = none,
}

// A way to another screen that any task may take, any number of times.
pub data Move { fills: List<Value> = [], key: Key, to: Text }

// The text of one field.
pub data Value { field: Text, text: Text }
