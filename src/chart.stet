// A description that has been checked.

import ./description { Description }
import ./display { Display }
import ./map_error { MapError, index_names }
import ./moves { Moves }
import ./procedures { Procedure }
import ./screens { Screens, fits }

pub type Chart {
  pub readonly screens: Screens,
  pub readonly moves: Moves,
  pub readonly procedures: List<Procedure>,
}
  claim @moves.never_submit(@screens) and @moves.avoid_notices(@screens)
  claim every procedure in @procedures { procedure.submits_only_last(@screens) }
  claim every procedure in @procedures { procedure.picks_safely(@screens) }
  claim every procedure in @procedures { procedure.looks_up_own_record() }
  claim every procedure in @procedures { procedure.avoids_notices(@screens) }

// Checks a description, and keeps a copy of it.
export fn Chart.new(description: Description) -> Chart fails MapError {
  claim if succeeds {
    result.screens.all == description.screens and result.screens.grid == description.grid
  }

  // Nothing in the map is dropped or changed as its names are looked up.
  claim if succeeds { result.moves.are_as_mapped(result.screens) }
  claim if succeeds {
    result.procedures.size == description.tasks.size and every at, task in description.tasks {
      result.procedures[at].is_as_mapped(task, result.screens)
    }
  }

  // Each task that submits uses an input, and fills, checks or leaves alone every field on its
  // steps.
  claim if succeeds {
    every at, task in description.tasks {
      result.procedures.get(at) is some(procedure)
        and procedure.submits_knowingly(task, result.screens)
    }
  }

  screens = Screens.new(description)
  moves = Moves.new(screens)
  _ = index_names(description.tasks.map(task => task.name), "task")
  procedures = description.tasks.map(task => Procedure.new(task, screens))
  Chart { screens, moves, procedures }
}

// Returns the name of each description that a screen matches, for a log or for trying out a map.
export fn Chart.matching_screens(self, received: [u8]) -> List<Text> {
  display = Display.parse(@screens.grid, received) else return []
  @screens.all.filter(screen => fits(screen, display)).map(screen => screen.name)
}
