const name = Field { name: "name", row: 3, column: 9, width: 6 }

test "a value is measured in characters, and padded to its field's width" {
  expect is_short_enough("Müller", name) and not is_short_enough("Müller ", name)
  expect entry_for(name, "Jörg") == Entry { row: 3, column: 9, text: "Jörg  " }
  expect entry_for(name, "Müller").text == "Müller" and entry_for(name, "").text == "      "
}

test is_typeable {
  " Az~", ""         => true
  "Müller", "äöü"    => true
  "Müller", ""       => false
  "1\t2", "\t"       => false
  "1\r", ""          => false
  "\u{1B}[21~", ""   => false
  "\u{7F}", "\u{7F}" => false
  "\u{9B}", "\u{9B}" => false
}
