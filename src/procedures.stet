// Tasks that have been checked, with each screen and field looked up.

import ./description { Binding, Listing, Lookup, Pick, Route, Screen, Source, Step, Task }
import ./display { Field }
import ./map_error { MapError }
import ./screens { Screens, check_apart, check_fields, field_named }
import ./typing { Key }

// A field, and where its text comes from.
pub type Slot { pub readonly field: Field, pub readonly source: Source }
  claim if @source is :fixed(text) { text.char_count() <= @field.width }

pub fn Slot.new(field: Field, source: Source) -> Slot {
  proved require if source is :fixed(text) { text.char_count() <= field.width }

  Slot { field, source }
}

// A screen along a route, and what it has to show.
pub data Stop { screen: Size, checks: List<Slot> }

// A step's pick, with the list that it's made from.
pub type Picker {
  pub readonly listing: Listing,
  pub readonly matches: List<Slot>,
  pub readonly selection: Field,
  pub readonly text: Text,
  pub readonly back_key: Key?,
}
  claim @text.char_count() <= @selection.width
  claim has_input(@matches) and not @text.is_blank()
  claim @selection.row + @listing.rows_per_page - 1 <= u16.max_value()
  // A selection goes in the row that its record was read from.
  claim every column in @listing.columns { column.row == @selection.row }

pub fn Picker.selection_field(self, rows_below: u16) -> Field {
  proved require rows_below < @listing.rows_per_page

  Field { ..@selection, row: @selection.row + rows_below }
}

pub data Leg { stop: Stop, fills: List<Slot>, key: Key, picker: Picker? }

fn Leg.screen(self, screens: Screens) -> read Screen {
  screens.all.get(@stop.screen) else panic("a leg's screen comes from its own chart")
}

pub fn Leg.submits(self, screens: Screens) -> Bool { @screen(screens).submit_keys.has(@key) }

pub fn Leg.matches(self) -> [Slot] {
  if @picker is some(picker) { picker.matches } else { [] }
}

fn Leg.slots(self) -> List<Slot> { @fills + @stop.checks + @matches() }

// Every field that the leg may type into.
fn Leg.typed_fields(self) -> List<Field> {
  var fields = @fills.map(slot => slot.field)
  if @picker is some(picker) {
    for rows_below in 0..picker.listing.rows_per_page {
      fields.push(picker.selection_field(rows_below))
    }
  }

  fields
}

fn Leg.uses_input(self) -> Bool { @slots().any(slot => slot.source is :input(_)) }

fn Leg.fills_or_checks(self, field: Field) -> Bool {
  @fills.any(slot => slot.field == field) or @stop.checks.any(slot => slot.field == field)
}

pub data Script { legs: List<Leg>, goal: Stop, refusals: List<Size> }

// Returns the stop that comes after this many legs.
pub fn Script.stop(self, legs_taken: Size) -> read Stop {
  if legs_taken < @legs.size { @legs[legs_taken].stop } else { @goal }
}

pub spec fn Script.has_slots_among(self, slots: [Slot]) -> Bool {
  are_among(@goal.checks, slots)
    and every leg in @legs {
      are_among(leg.fills, slots) and are_among(leg.stop.checks, slots)
    }
    and @has_matches_among(slots)
}

pub spec fn Script.has_matches_among(self, slots: [Slot]) -> Bool {
  every leg in @legs {
    if leg.picker is some(picker) { are_among(picker.matches, slots) }
  }
}

spec fn are_among(wanted: [Slot], slots: [Slot]) -> Bool {
  every slot in wanted { slots.has(slot) }
}

// Every field that the script types into or compares, apart from a refusal's.
fn Script.slots(self) -> List<Slot> {
  claim @has_slots_among(result)

  @legs.flat_map(leg => leg.slots()) + @goal.checks
}

pub data Search { script: Script, matches: List<Slot> }

pub type Procedure {
  pub readonly name: Text,
  pub readonly only_reads: Bool,
  pub readonly script: Script,
  pub readonly search: Search?,
}

pub spec fn is_submit(leg: Leg, screens: Screens) -> Bool {
  leg.stop.screen < screens.all.size and screens.all[leg.stop.screen].submit_keys.has(leg.key)
}

// The last step of a task that submits is the only one that does, and no step of a lookup does.
pub spec fn Procedure.submits_only_last(self, screens: Screens) -> Bool {
  @script.legs.size > 0
    and (every index, leg in @script.legs {
      is_submit(leg, screens) == (index == @script.legs.size - 1 and not @only_reads)
    })
    and (if @search is some(search) {
      search.script.legs.size > 0
        and every leg in search.script.legs { not is_submit(leg, screens) }
    })
}

// No route begins with a pick. Each pick reads its own screen's list, and its back key doesn't
// submit. A pick that submits has page numbers, so no repaint can pass for the answer to a turn.
pub spec fn Procedure.picks_safely(self, screens: Screens) -> Bool {
  @script.picks_safely(screens)
    and (every leg in @script.legs {
      if is_submit(leg, screens) and leg.picker is some(picker) {
        picker.listing.page_number is not none
      }
    })
    and if @search is some(search) { search.script.picks_safely(screens) }
}

spec fn Script.picks_safely(self, screens: Screens) -> Bool {
  every at, leg in @legs {
    if leg.picker is some(picker) {
      at > 0 and screens.all.get(leg.stop.screen) is some(screen) and picker.is_safe_on(screen)
    }
  }
}

spec fn Picker.is_safe_on(self, screen: Screen) -> Bool {
  screen.listing == @listing and if @back_key is some(key) { not screen.submit_keys.has(key) }
}

// A task that submits types or checks an input of its own, and forgets no field on its way.
pub spec fn Procedure.submits_knowingly(self, task: Task, screens: Screens) -> Bool {
  if @only_reads { return true }

  (any leg in @script.legs {
    has_input(leg.fills)
      or has_input(leg.stop.checks)
      or (leg.picker is some(picker) and has_input(picker.matches))
  })
    and every at, leg in @script.legs {
      task.route.steps.get(at) is some(step) and leg.accounts_for_fields(step.leaves_alone, screens)
    }
}

// A lookup matches on an input that one of the task's own steps fills, checks or picks by.
pub spec fn Procedure.looks_up_own_record(self) -> Bool {
  search = @search else return true
  any slot in search.matches {
    slot.source is :input(_) and any leg in @script.legs {
      has_source(leg.fills, slot.source)
        or has_source(leg.stop.checks, slot.source)
        or (leg.picker is some(picker) and has_source(picker.matches, slot.source))
    }
  }
}

spec fn has_source(slots: [Slot], source: Source) -> Bool {
  any slot in slots { slot.source == source }
}

spec fn has_input(slots: [Slot]) -> Bool {
  any slot in slots { slot.source is :input(_) }
}

spec fn Leg.accounts_for_fields(self, left_alone: [Text], screens: Screens) -> Bool {
  screen = screens.all.get(@stop.screen) else return false
  every field in screen.fields {
    (any slot in @fills { slot.field == field })
      or (any slot in @stop.checks { slot.field == field })
      or left_alone.has(field.name)
  }
}

// The procedure has each of the task's steps, checks, fills, picks, refusals and matches, and no
// others.
pub spec fn Procedure.is_as_mapped(self, task: Task, screens: Screens) -> Bool {
  @name == task.name
    and @only_reads == task.only_reads
    and @script.is_as_mapped(task.route, screens)
    and if task.lookup is some(lookup) {
      @search is some(search) and search.is_as_mapped(lookup, screens)
    } else {
      @search is none
    }
}

spec fn Search.is_as_mapped(self, lookup: Lookup, screens: Screens) -> Bool {
  goal = screens.all.get(@script.goal.screen) else return false
  fields = if goal.listing is some(listing) { listing.columns } else { goal.fields }
  @script.is_as_mapped(lookup.route, screens) and are_bound(@matches, lookup.matches, fields)
}

spec fn Script.is_as_mapped(self, route: Route, screens: Screens) -> Bool {
  @legs.size == route.steps.size
    and (every at, leg in @legs { leg.is_as_mapped(route.steps[at], screens) })
    and @goal.is_as_mapped(route.goal, route.goal_checks, screens)
    and @refusals.size == route.refusals.size
    and every at, id in @refusals {
      id < screens.all.size and screens.all[id].name == route.refusals[at]
    }
}

spec fn Leg.is_as_mapped(self, step: Step, screens: Screens) -> Bool {
  @stop.is_as_mapped(step.screen, step.checks, screens)
    and are_bound(@fills, step.fills, screens.all[@stop.screen].fields)
    and @key == step.key
    and if step.pick is some(pick) {
      @picker is some(picker) and picker.is_as_mapped(pick, screens.all[@stop.screen])
    } else {
      @picker is none
    }
}

spec fn Picker.is_as_mapped(self, pick: Pick, screen: Screen) -> Bool {
  screen.listing == @listing
    and are_bound(@matches, pick.matches, @listing.columns)
    and @selection == pick.selection
    and @text == pick.text
    and @back_key == pick.back_key
}

spec fn Stop.is_as_mapped(self, name: Str, checks: [Binding], screens: Screens) -> Bool {
  @screen < screens.all.size
    and screens.all[@screen].name == name
    and are_bound(@checks, checks, screens.all[@screen].fields)
}

spec fn are_bound(slots: [Slot], bindings: [Binding], fields: [Field]) -> Bool {
  slots.size == bindings.size and every at, slot in slots {
    fields.has(slot.field)
      and slot.field.name == bindings[at].field
      and slot.source == bindings[at].source
  }
}

pub fn Procedure.new(task: Task, screens: Screens) -> Procedure fails MapError {
  claim if succeeds { result.is_as_mapped(task, screens) }
  claim if succeeds { result.submits_knowingly(task, screens) }
  claim if succeeds { result.looks_up_own_record() }
  claim if succeeds { result.picks_safely(screens) }
  claim if succeeds {
    result.submits_only_last(screens) and result.only_reads == task.only_reads
  }

  place = "task {task.name}"
  script = script_for(task.route, screens, place)
  if task.only_reads {
    check_harmless(script.legs, screens, place)
  } else {
    last = script.legs.size - 1
    check_harmless(script.legs[..last], screens, place)
    if not script.legs[last].submits(screens) { fail MapError { problem: :no_submit_key, place } }
    for index, step in task.route.steps {
      check_none_forgotten(script.legs[index], step.leaves_alone, screens, step_place(place, index))
    }

    if submits_blindly(script.legs[..last], script.legs[last], screens) {
      fail MapError { problem: :blind_submit, place: step_place(place, last) }
    }

    // A repaint with a changed row would pass for the next page, and the submit would land on that.
    if script.legs[last].picker is some(picker) and picker.listing.page_number is none {
      fail MapError { problem: :bad_pick, place: step_place(place, last) }
    }
  }

  var search: Search? = none
  if task.lookup is some(lookup) {
    if task.only_reads { fail MapError { problem: :needless_lookup, place } }
    search = search_for(lookup, script.legs, screens, "{place}, lookup")
  }

  Procedure { name: task.name, only_reads: task.only_reads, script, search }
}

// Every field that the task or its lookup types into or compares, apart from a refusal's.
pub fn Procedure.slots(self) -> List<Slot> {
  claim @script.has_slots_among(result)
  claim if @search is some(search) {
    search.script.has_slots_among(result) and are_among(search.matches, result)
  }

  search = @search else return @script.slots()
  @script.slots() + search.script.slots() + search.matches
}

// Every field by which the task or its lookup tells its own row or record from others.
pub fn Procedure.matches(self) -> List<Slot> {
  claim @script.has_matches_among(result)
  claim if @search is some(search) {
    search.script.has_matches_among(result) and are_among(search.matches, result)
  }

  own = @script.legs.flat_map(leg => leg.matches())
  search = @search else return own
  own + search.script.legs.flat_map(leg => leg.matches()) + search.matches
}

fn search_for(lookup: Lookup, task_legs: [Leg], screens: Screens, place: Str) -> Search
    fails MapError {
  claim if succeeds {
    result.is_as_mapped(lookup, screens) and result.script.picks_safely(screens)
  }

  claim if succeeds {
    result.script.legs.size > 0 and every leg in result.script.legs { not is_submit(leg, screens) }
  }

  script = script_for(lookup.route, screens, place)
  check_harmless(script.legs, screens, place)

  // An input that no step uses says nothing of what was submitted, so an older record could match.
  if not lookup.matches.any(binding => is_input_of(binding.source, task_legs)) {
    fail MapError { problem: :vague_lookup, place }
  }

  goal = screens.all[script.goal.screen]
  fields = if goal.listing is some(listing) { listing.columns } else { goal.fields }
  Search { script, matches: slots_for(lookup.matches, fields, screens, place) }
}

fn is_input_of(source: Source, legs: [Leg]) -> Bool {
  source is :input(_) and legs.any(leg => leg.slots().any(slot => slot.source == source))
}

fn check_harmless(legs: [Leg], screens: Screens, place: Str) fails MapError {
  claim if succeeds {
    every leg in legs { not is_submit(leg, screens) }
  }

  for index, leg in legs {
    if leg.submits(screens) {
      fail MapError { problem: :stray_submit_key, place: step_place(place, index) }
    }
  }
}

// A field that a step forgets would be submitted with whatever somebody left in it.
fn check_none_forgotten(leg: Leg, left_alone: [Text], screens: Screens, place: Str) fails MapError {
  claim succeeds == leg.accounts_for_fields(left_alone, screens)

  for field in leg.screen(screens).fields {
    if not leg.fills_or_checks(field) and not left_alone.has(field.name) {
      fail MapError { problem: :blind_submit, place: "{place}, field {field.name}" }
    }
  }
}

// A job may start on any screen, with somebody else's work on it. So either one of its own inputs
// has to lead to the screen that it submits, or it has to use one there and leave no field alone. A
// fixed text isn't enough, since a menu's option or a "Y" suits anybody's work.
fn submits_blindly(earlier: [Leg], last: Leg, screens: Screens) -> Bool {
  if earlier.any(leg => leg.uses_input()) { return false }

  not last.uses_input() or last.screen(screens).fields.any(field => not last.fills_or_checks(field))
}

fn step_place(place: Str, index: Size) -> Text { "{place}, step {index + 1}" }

fn script_for(route: Route, screens: Screens, place: Str) -> Script fails MapError {
  claim if succeeds { result.legs.size > 0 and result.is_as_mapped(route, screens) }
  claim if succeeds { result.picks_safely(screens) }

  // With no step, a job could take an earlier job's screen for its own answer.
  if route.steps.is_empty() { fail MapError { problem: :no_steps, place } }

  // A list that was left on the screen may be somebody else's, and on any page.
  if route.steps[0].pick is not none {
    fail MapError { problem: :bad_pick, place: step_place(place, 0) }
  }

  var legs = List<Leg>()
  for index, step in route.steps { legs.push(leg_for(step, screens, step_place(place, index))) }
  script = Script {
    legs,
    goal: stop_for(route.goal, route.goal_checks, screens, "{place}, goal"),
    refusals: route.refusals.map(name => screens.destination(name, "{place}, refusal {name}")),
  }

  for index, leg in script.legs {
    next = script.stop(index + 1).screen
    if next == leg.stop.screen {
      fail MapError { problem: :leads_to_itself, place: step_place(place, index) }
    }

    if script.refusals.has(leg.stop.screen) or script.refusals.has(next) {
      fail MapError { problem: :refusal_on_route, place: step_place(place, index) }
    }
  }

  script
}

fn leg_for(step: Step, screens: Screens, place: Str) -> Leg fails MapError {
  claim if succeeds { result.is_as_mapped(step, screens) }
  claim if succeeds and result.picker is some(picker) {
    picker.is_safe_on(screens.all[result.stop.screen])
  }

  stop = stop_for(step.screen, step.checks, screens, place)
  screen = screens.all[stop.screen]
  fields = screen.fields
  var picker: Picker? = none
  if step.pick is some(pick) { picker = picker_for(pick, screen, screens, place) }

  leg = Leg { stop, fills: slots_for(step.fills, fields, screens, place), key: step.key, picker }
  check_apart(leg.typed_fields(), place)
  for name in step.leaves_alone {
    if leg.fills_or_checks(field_named(fields, name, place)) {
      fail MapError { problem: :not_left_alone, place: "{place}, field {name}" }
    }
  }

  leg
}

fn picker_for(pick: Pick, screen: Screen, screens: Screens, place: Str) -> Picker fails MapError {
  claim if succeeds {
    result.is_as_mapped(pick, screen) and result.is_safe_on(screen)
  }

  listing = screen.listing else fail MapError { problem: :bad_pick, place }
  if not pick.matches.any(binding => binding.source is :input(_)) or pick.text.is_blank() {
    fail MapError { problem: :bad_pick, place }
  }

  matches = slots_for(pick.matches, listing.columns, screens, place)
  check_fields([pick.selection], listing.rows_per_page, screens.grid, place)
  screens.check_fixed_text(pick.text, pick.selection, place)
  if pick.back_key is some(key) and screen.submit_keys.has(key) {
    fail MapError { problem: :stray_submit_key, place }
  }

  // In any other row, the selection would go beside another record than the one that matched.
  if listing.columns.any(column => column.row != pick.selection.row) {
    fail MapError { problem: :bad_pick, place }
  }

  Picker { listing, matches, selection: pick.selection, text: pick.text, back_key: pick.back_key }
}

fn stop_for(name: Str, checks: [Binding], screens: Screens, place: Str) -> Stop fails MapError {
  claim if succeeds { result.is_as_mapped(name, checks, screens) }

  screen = screens.destination(name, place)
  Stop { screen, checks: slots_for(checks, screens.all[screen].fields, screens, place) }
}

fn slots_for(bindings: [Binding], fields: [Field], screens: Screens, place: Str) -> List<Slot>
    fails MapError {
  claim if succeeds { are_bound(result, bindings, fields) }

  bindings.map(binding => {
    field = field_named(fields, binding.field, place)
    if binding.source is :fixed(text) { screens.check_fixed_text(text, field, place) }
    Slot(field, binding.source)
  })
}
