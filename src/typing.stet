// What may be typed into a field, and the keystrokes that do it.

import ./display { Field }

// The gateway's own code for a key, such as a 3270 attention identifier. The library only compares
// keys and hands them back.
pub type Key = Int

// Text to type at a place. It fills its field exactly, so it wipes out what was there.
pub data Entry { row: u16, column: u16, text: Text }

// Type the entries, and then press the key. `screen` names the screen that they're for.
pub data Keystrokes { screen: Text, entries: List<Entry>, key: Key }

pub fn is_short_enough(value: Str, field: Field) -> Bool { value.char_count() <= field.width }

// A control character would act as a key, and one that the terminal lacks might be dropped or take
// several cells. So only printable ASCII and the terminal's extra characters are typed.
pub fn is_typeable(value: Str, extra_characters: Str) -> Bool {
  value.chars.all(c => c is ' '..='~' or (Int(c) >= 0xA0 and extra_characters.chars.has(c)))
}

// The entry starts where the field does, and is all of the value, and then blanks to the field's
// end.
pub spec fn is_typed_whole(entry: Entry, field: Field, value: Str) -> Bool {
  entry.row == field.row
    and entry.column == field.column
    and value.char_count() <= field.width
    and entry.text.size == value.size + field.width - value.char_count()
    and entry.text.bytes[..value.size] == value.bytes
    and every at in value.size..entry.text.size { entry.text[at] == ' ' }
}

pub fn entry_for(field: Field, value: Str) -> Entry {
  proved require value.char_count() <= field.width
  claim is_typed_whole(result, field, value)

  var text: Text = value
  for _ in value.char_count()..field.width { text.push(' ') }
  Entry { row: field.row, column: field.column, text }
}
