// Why a description was refused.

pub table MapProblem | message: Str {
  duplicate_name     | "the name is used twice"
  no_marks           | "a screen needs at least one mark"
  off_the_grid       | "it's empty, or doesn't lie within one row of the grid"
}

// `place` says where in the description the problem is, in words.
pub data MapError { problem: MapProblem, place: Text }

MapError is Shown {
  fn text(self) -> Text { "{@place}: {@problem.message}" }
}

export fn MapError.message(self) -> Text { "{self}" }

pub fn check_unique(names: [Text], place: Str) fails MapError {
  var seen = Set<Text>()
  for name in names {
    if seen.has(name) {
      fail MapError { problem: :duplicate_name, place: "{place} {name}" }
    }

    seen.add(name)
  }
}
