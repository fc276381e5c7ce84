// What may be typed into a field, and the keystrokes that do it.

import ./display { Field }

// The gateway's own code for a key, such as a 3270 attention identifier. The library only compares
// keys and hands them back.
pub type Key = Int

// Text to type at a place. It fills its field exactly, so it wipes out what was there.
pub data Entry { row: u16, column: u16, text: Text }

// Type the entries, and then press the key. `screen` names the screen that they're for.
pub data Keystrokes { screen: Text, entries: List<Entry>, key: Key }

pub fn is_short_enough(value: Str, field: Field) -> Bool { value.char_count() <= field.width }

// A control character would act as a key, and one that the terminal lacks might be dropped or take
// several cells. So only printable ASCII and the terminal's extra characters are typed.
pub fn is_typeable(value: Str, extra_characters: Str) -> Bool {
  value.chars.all(c => c is ' '..='~' or (Int(c) >= 0xA0 and extra_characters.chars.has(c)))
}

pub fn entry_for(field: Field, value: Str) -> Entry {
  require value.char_count() <= field.width
  claim result.row == field.row and result.column == field.column
  claim result.text.starts_with(value)
  claim result.text.size == value.size + field.width - value.char_count()
  claim every at in value.size..result.text.size { result.text[at] == ' ' }

  var text: Text = value
  for _ in value.char_count()..field.width { text.push(' ') }
  Entry { row: field.row, column: field.column, text }
}
