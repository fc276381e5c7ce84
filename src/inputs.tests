import ./display { Field, Grid }

// The name goes into two fields, and the second is the narrower.
const slots: List<Slot> = [
  Slot(Field { name: "name", row: 1, column: 1, width: 6 }, :input("name")),
  Slot(Field { name: "short", row: 2, column: 1, width: 4 }, :input("name")),
  Slot(Field { name: "kind", row: 2, column: 5, width: 2 }, :fixed("X")),
]

fn name(value: [u8]) -> Input { Input { name: "name", value } }

fn complaint(given: [Input]) -> Text {
  _ = Inputs.new(given, slots, "ö") catch e { return e.message() }
  "none"
}

test complaint {
  [name("Jörg")]         => "none"
  [name("")]             => "none"
  [name("Jörgs")]        => "name: the value is too long for its field"
  [name("Jürg")]         => "name: the value has a character that can't be typed"
  [name("J\r")]          => "name: the value has a character that can't be typed"
  [name([0xF6])]         => "name: the value has a character that can't be typed"
  []                     => "name: the task needs this input"
  [name("a"), name("a")] => "name: the input is given twice"
  [name("a"), Input { name: "memo", value: [] }] => "memo: the task has no use for this input"
}

test "inputs and fixed texts are typed in full" {
  entries = Inputs.new([name("Jörg")], slots, "ö").entries(slots)
  expect entries.map(entry => entry.text) == ["Jörg  ", "Jörg", "X "]
}

fn is_shown(value: Str, screen: Str) -> Bool {
  display = Display.parse(Grid { rows: 2, columns: 6 }, screen) else panic("12 characters")
  Inputs.new([name(value)], slots, "").are_shown(slots, display)
}

test is_shown {
  "Al", "Al    Al  X "  => true
  " Al", "    AlAl   X" => true
  "Al", "Alf   Al  X "  => false
  "Al", "AL    Al  X "  => false
  "Al", "Al    Al    "  => false
}
