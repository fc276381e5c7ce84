// A description that has been checked.

import ./description { Description }
import ./display { Display }
import ./map_error { MapError }
import ./moves { Moves }
import ./screens { Screens, fits }

pub type Chart { pub readonly screens: Screens, pub readonly moves: Moves }

// Checks a description, and keeps a copy of it.
export fn Chart.new(description: Description) -> Chart fails MapError {
  screens = Screens.new(description)
  moves = Moves.new(screens)
  Chart { screens, moves }
}

// Returns the name of each description that a screen matches, for a log or for trying out a map.
export fn Chart.matching_screens(self, received: [u8]) -> List<Text> {
  display = Display.parse(@screens.grid, received) else return []
  @screens.all.filter(screen => fits(screen, display)).map(screen => screen.name)
}
