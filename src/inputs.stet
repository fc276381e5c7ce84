// The values that a task is given, checked against every field that they're meant for.

import ./description { Source }
import ./display { Display, Field }
import ./procedures { Script, Slot }
import ./typing { Entry, entry_for, is_short_enough, is_typeable, is_typed_whole }

// The value is in UTF-8. It's passed as bytes so that a malformed one is refused like any other.
pub data Input { name: Text, value: List<u8> }

pub table StartProblem | message: Str {
  no_such_task         | "there's no such task"
  missing_input        | "the task needs this input"
  unknown_input        | "the task has no use for this input"
  duplicate_input      | "the input is given twice"
  too_long             | "the value is too long for its field"
  untypeable           | "the value has a character that can't be typed"
  blank                | "the lookup or a pick matches on this input, so it can't be blank"
}

// `name` is the task's or the input's. The value is left out, so that this is safe to log.
pub data StartError { problem: StartProblem, name: Text }

StartError is Shown {
  fn text(self) -> Text { "{@name}: {@problem.message}" }
}

export fn StartError.message(self) -> Text { "{self}" }

pub type Inputs { values: Map<Text, Text> }

// Whether the slot has a value, and all of it fits in the field.
pub spec fn Inputs.fit(self, slot: Slot) -> Bool {
  match slot.source {
    :fixed(text) => text.char_count() <= slot.field.width
    :input(name) => @values.get(name) is some(value) and value.char_count() <= slot.field.width
  }
}

pub spec fn Inputs.fit_all(self, slots: [Slot]) -> Bool {
  every slot in slots { @fit(slot) }
}

pub spec fn Inputs.fit_script(self, script: Script) -> Bool {
  @fit_all(script.goal.checks)
    and every leg in script.legs { @fit_all(leg.fills) and @fit_all(leg.stop.checks) }
    and every leg in script.legs {
      if leg.picker is some(picker) { @fit_all(picker.matches) }
    }
}

pub spec fn Inputs.hold_whole(self, given: [Input]) -> Bool {
  every input in given {
    @values.get(input.name) is some(value) and value.bytes == input.value
  }
}

pub fn Inputs.new(given: [Input], slots: [Slot], extra_characters: Str) -> Inputs fails StartError {
  claim if succeeds {
    result.hold_whole(given) and every slot in slots { result.fit(slot) }
  }

  var values = Map<Text, Text>()
  for input in given {
    name = input.name
    if values.has(name) { fail StartError { problem: :duplicate_input, name } }
    if not slots.any(slot => slot.source is :input(used) and used == name) {
      fail StartError { problem: :unknown_input, name }
    }

    value = input.value.utf8() else fail StartError { problem: :untypeable, name }
    if not is_typeable(value, extra_characters) { fail StartError { problem: :untypeable, name } }
    values[name] = value
  }

  for slot in slots {
    :input(name) = slot.source else continue
    value = values.get(name) else fail StartError { problem: :missing_input, name }
    if not is_short_enough(value, slot.field) { fail StartError { problem: :too_long, name } }
  }

  Inputs { values }
}

pub spec fn Inputs.are_filled(self, slots: [Slot]) -> Bool {
  every slot in slots {
    if slot.source is :input(name) { @values.get(name) is some(value) and not value.is_blank() }
  }
}

pub spec fn Inputs.fill_picks(self, script: Script) -> Bool {
  every leg in script.legs {
    if leg.picker is some(picker) { @are_filled(picker.matches) }
  }
}

// A blank would match somebody else's record. That would be picked, or a submit that was lost would
// seem to be found.
pub fn Inputs.check_filled(self, matches: [Slot]) fails StartError {
  claim succeeds == @are_filled(matches)

  for slot in matches {
    if slot.source is :input(name) and @value(slot.source).is_blank() {
      fail StartError { problem: :blank, name }
    }
  }
}

fn Inputs.value(self, source: Source) -> Str {
  claim if source is :fixed(text) { result == text }
  claim if source is :input(name) { @values.get(name) is some(value) and result == value }

  match source {
    :fixed(text) => text
    :input(name) => @values.get(name) else panic("a job's inputs were checked against its slots")
  }
}

// The text that a slot is to be given, or has to show.
spec fn Inputs.text_for(self, slot: Slot) -> Str? {
  match slot.source {
    :fixed(text) => text
    :input(name) => @values.get(name)
  }
}

// The entries have each of these values in full, and nothing else.
pub spec fn Inputs.are_typed_whole(self, fills: [Slot], entries: [Entry]) -> Bool {
  entries.size == fills.size and every at, slot in fills {
    @text_for(slot) is some(text) and is_typed_whole(entries[at], slot.field, text)
  }
}

pub fn Inputs.entries(self, fills: [Slot]) -> List<Entry> {
  proved require every slot in fills { @fit(slot) }
  claim @are_typed_whole(fills, result)

  fills.map(slot => entry_for(slot.field, @value(slot.source)))
}

pub fn Inputs.are_shown(self, checks: [Slot], display: Display, rows_below: u16 = 0) -> Bool {
  claim result == every slot in checks {
    @text_for(slot) is some(text) and display.read(slot.field, rows_below) == text.trim()
  }

  checks.all(slot => display.read(slot.field, rows_below) == @value(slot.source).trim())
}

// Whether a field with the name of one that's checked against an input shows some other value.
pub spec fn Inputs.are_contradicted(
  self,
  checks: [Slot],
  fields: [Field],
  display: Display,
) -> Bool {
  any slot in checks {
    slot.source is :input(_) and any field in fields {
      field.name == slot.field.name
        and display.read(field) != ""
        and not (@text_for(slot) is some(text) and display.read(field) == text.trim())
    }
  }
}

// Compares another screen's fields with the inputs that their namesakes are checked against.
pub fn Inputs.are_shown_or_blank(self, checks: [Slot], fields: [Field], display: Display) -> Bool {
  claim result == not @are_contradicted(checks, fields, display)

  checks.all(
    slot => slot.source is :fixed(_) or fields.all(field => {
      if field.name != slot.field.name { return true }
      shown = display.read(field)
      shown == "" or shown == @value(slot.source).trim()
    })
  )
}
