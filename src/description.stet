// The map of an application, as the gateway writes it. Screens, fields and inputs refer to each
// other by name, and `Chart.new` checks it all.

import ./display { Field, Grid, Mark }

pub data Description { grid: Grid, screens: List<Screen> }

pub data Screen {
  name: Text,
  // The screen is recognized when it shows all of these,
  marks: List<Mark>,
  // and none of these. They tell it from the same screen with a pop-up or an error on it.
  unless: List<Mark> = [],
  fields: List<Field> = [],
}
