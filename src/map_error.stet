// Why a description was refused.

pub table MapProblem | message: Str {
  duplicate_name     | "the name is used twice"
  no_marks           | "a screen needs at least one mark"
  off_the_grid       | "it's empty, or doesn't lie within one row of the grid"
  no_such_screen     | "there's no such screen"
  no_such_field      | "there's no such field"
  too_long           | "the text is too long for the field"
  untypeable         | "the text has a character that can't be typed"
  overlapping_fills  | "two values would be typed into the same cell"
  stray_submit_key   | "only the last step of a task that submits may press a submitting key"
  leads_to_itself    | "it leads to the same screen, so its answer couldn't be told from a repaint"
  leads_to_notice    | "a notice can only interrupt, so nothing may lead to it"
  no_steps           | "a route needs at least one step"
  refusal_on_route   | "a refusal can't also be a step's screen or the goal"
  no_submit_key      | "the last step of a task that submits has to press one of its screen's submit_keys"
  needless_lookup    | "a task that only reads has nothing to look up"
  vague_lookup       | "a lookup has to match at least one input that the task's own steps fill, check or pick by"
  blind_submit       | "it could submit somebody else's work, since it uses no input or doesn't account for a field"
  zero_in_mark       | "a screen's zeros are read as blanks, so a mark with one could never match"
  not_left_alone     | "a step can't fill or check a field that it leaves alone"
  mark_among_rows    | "it shares a cell with one of the list's columns, so a record could be taken for it"
  bad_pick           | "a pick needs a list, an earlier step, a match on an input, a text that isn't blank, a selection field in its columns' row and, if it submits, page numbers"
  not_a_notice       | "only a notice can drop keys, and this screen has no dismissing key"
}

// `place` says where in the description the problem is, in words.
pub data MapError { problem: MapProblem, place: Text }

MapError is Shown {
  fn text(self) -> Text { "{@place}: {@problem.message}" }
}

export fn MapError.message(self) -> Text { "{self}" }

// Returns the position of each name.
pub fn index_names(names: [Text], place: Str) -> Map<Text, Size> fails MapError {
  claim if succeeds {
    every name, position in result { position < names.size and names[position] == name }
  }

  var positions = Map<Text, Size>()
  for position, name in names {
    if positions.has(name) {
      fail MapError { problem: :duplicate_name, place: "{place} {name}" }
    }

    positions[name] = position
  }

  positions
}
