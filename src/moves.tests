import ./description { Description, Value }
import ./display { Field, Grid, Mark }
import ./map_error { MapProblem }

fn screen(name: Str, moves: [Move]) -> Screen {
  Screen {
    name,
    marks: [Mark { row: 1, column: 1, text: name }],
    fields: [
      Field { name: "left", row: 2, column: 1, width: 3 },
      Field { name: "middle", row: 2, column: 3, width: 2 },
      Field { name: "right", row: 2, column: 4, width: 3 },
    ],
    moves,
    submit_keys: [99],
  }
}

fn load(screens: [Screen]) -> Moves {
  Moves.new(Screens.new(Description { grid: Grid { rows: 2, columns: 6 }, screens }))
}

fn problem_with(move: Move) -> MapProblem? {
  notice = Screen { ..screen("notice", []), dismiss_key: 1 }
  _ = load([screen("a", [move]), screen("b", []), notice]) catch e { return e.problem }
  none
}

fn typing(fills: [(Str, Str)]) -> Move {
  Move { fills: fills.map(((field, text)) => Value { field, text }), key: 1, to: "b" }
}

test problem_with {
  typing([("right", "abc"), ("left", "def")]) => none
  typing([("left", "abcd")])                  => some(:too_long)
  typing([("left", "a\n")])                   => some(:untypeable)
  typing([("top", "a")])                      => some(:no_such_field)
  typing([("left", "a"), ("left", "b")])      => some(:overlapping_fills)
  typing([("middle", "a"), ("left", "b")])    => some(:overlapping_fills)
  Move { key: 99, to: "b" }                   => some(:stray_submit_key)
  Move { key: 1, to: "a" }                    => some(:leads_to_itself)
  Move { key: 1, to: "notice" }               => some(:leads_to_notice)
  Move { key: 1, to: "c" }                    => some(:no_such_screen)
}

test "a move types its fixed text" {
  moves = load([screen("a", [typing([("right", "7")])]), screen("b", [])])
  entry = Entry { row: 2, column: 4, text: "7  " }
  expect moves.first_exit(0, 1) == Exit { entries: [entry], key: 1, to: 1 }
  expect moves.first_exit(1, 0) is none
}

type Id = Int where 0 <= it < 6

// The fewest moves between two screens, found by trying every link again and again.
fn distance(links: [(Id, Id)], from: Int, to: Int) -> Int? {
  var reached = Set.of([from])
  for count in 0..6 {
    if reached.has(to) { return count }
    reached.extend(links.filter(link => reached.has(link.0)).map(link => Int(link.1)))
  }

  none
}

test "each move is one nearer to the goal" (pairs: List<(Id, Id)>) {
  links = pairs.filter(link => link.0 != link.1)
  moves = load(List.filled_by(6, id => {
    screen("{id}", links.filter(link => link.0 == id).map(link => Move { key: 1, to: "{link.1}" }))
  }))

  for from in 1..6 {
    if moves.first_exit(from, 0) is some(exit) {
      expect links.any(link => link.0 == from and link.1 == exit.to)
      expect distance(links, exit.to, 0) is some(left) and distance(links, from, 0) == left + 1
    } else {
      expect distance(links, from, 0) is none
    }
  }
}
