// Turns a task into a procedure, or says what's wrong with it.

part of procedures

pub fn Procedure.new(task: Task, screens: Screens) -> Procedure fails MapError {
  claim if succeeds { result.is_as_mapped(task, screens) }
  claim if succeeds { result.submits_knowingly(task, screens) }
  claim if succeeds { result.looks_up_own_record() }
  claim if succeeds {
    result.picks_safely(screens) and result.avoids_notices(screens)
  }

  claim if succeeds {
    result.submits_only_last(screens) and result.only_reads == task.only_reads
  }

  place = "task {task.name}"
  script = script_for(task.route, screens, place)
  if task.only_reads {
    check_harmless(script.legs, screens, place)
  } else {
    check_submit(script.legs, task.route.steps, screens, place)
  }

  var search: Search? = none
  if task.lookup is some(lookup) {
    if task.only_reads { fail MapError { problem: :needless_lookup, place } }
    search = search_for(lookup, script.legs, screens, "{place}, lookup")
  }

  Procedure { name: task.name, only_reads: task.only_reads, script, search }
}

fn check_harmless(legs: [Leg], screens: Screens, place: Str) fails MapError {
  claim if succeeds {
    every leg in legs { not is_submit(leg, screens) }
  }

  for index, leg in legs {
    if leg.submits(screens) {
      fail MapError { problem: :stray_submit_key, place: step_place(place, index) }
    }
  }
}

// Checks that the last step submits, that no other does, and that what it submits is the task's
// own.
fn check_submit(legs: [Leg], steps: [Step], screens: Screens, place: Str) fails MapError {
  proved require legs.size == steps.size and legs.size > 0

  earlier = legs[..legs.size - 1]
  last = legs[legs.size - 1]
  check_harmless(earlier, screens, place)
  if not last.submits(screens) { fail MapError { problem: :no_submit_key, place } }

  for index, step in steps {
    check_none_forgotten(legs[index], step.leaves_alone, screens, step_place(place, index))
  }

  if submits_blindly(earlier, last, screens) {
    fail MapError { problem: :blind_submit, place: step_place(place, earlier.size) }
  }

  // A repaint with a changed row would pass for the next page, and the submit would land on that.
  if last.picker is some(picker) and picker.listing.page_number is none {
    fail MapError { problem: :bad_pick, place: step_place(place, earlier.size) }
  }
}

// A field that a step forgets would be submitted with whatever somebody left in it.
fn check_none_forgotten(leg: Leg, left_alone: [Text], screens: Screens, place: Str) fails MapError {
  claim succeeds == leg.accounts_for_fields(left_alone, screens)

  for field in leg.screen(screens).fields {
    if not leg.fills_or_checks(field) and not left_alone.has(field.name) {
      fail MapError { problem: :blind_submit, place: "{place}, field {field.name}" }
    }
  }
}

// A job may start on any screen, with somebody else's work on it. So either one of its own inputs
// has to lead to the screen that it submits, or it has to use one there and leave no field alone. A
// fixed text isn't enough, since a menu's option or a "Y" suits anybody's work.
fn submits_blindly(earlier: [Leg], last: Leg, screens: Screens) -> Bool {
  if earlier.any(leg => leg.uses_input()) { return false }

  not last.uses_input() or last.screen(screens).fields.any(field => not last.fills_or_checks(field))
}

fn search_for(lookup: Lookup, task_legs: [Leg], screens: Screens, place: Str) -> Search
    fails MapError {
  claim if succeeds {
    result.is_as_mapped(lookup, screens)
      and result.script.picks_safely(screens)
      and result.script.avoids_notices(screens)
  }

  claim if succeeds {
    result.script.legs.size > 0 and every leg in result.script.legs { not is_submit(leg, screens) }
  }

  script = script_for(lookup.route, screens, place)
  check_harmless(script.legs, screens, place)

  // An input that no step uses says nothing of what was submitted, so an older record could match.
  if not lookup.matches.any(binding => is_input_of(binding.source, task_legs)) {
    fail MapError { problem: :vague_lookup, place }
  }

  goal = screens.all[script.goal.screen]
  fields = if goal.listing is some(listing) { listing.columns } else { goal.fields }
  Search { script, matches: slots_for(lookup.matches, fields, screens, place) }
}

fn is_input_of(source: Source, legs: [Leg]) -> Bool {
  source is :input(_) and legs.any(leg => leg.slots().any(slot => slot.source == source))
}

fn script_for(route: Route, screens: Screens, place: Str) -> Script fails MapError {
  claim if succeeds { result.legs.size > 0 and result.is_as_mapped(route, screens) }
  claim if succeeds {
    result.picks_safely(screens) and result.avoids_notices(screens)
  }

  // With no step, a job could take an earlier job's screen for its own answer.
  if route.steps.is_empty() { fail MapError { problem: :no_steps, place } }

  // A list that was left on the screen may be somebody else's, and on any page.
  if route.steps[0].pick is not none {
    fail MapError { problem: :bad_pick, place: step_place(place, 0) }
  }

  var legs = List<Leg>()
  for index, step in route.steps { legs.push(leg_for(step, screens, step_place(place, index))) }
  script = Script {
    legs,
    goal: stop_for(route.goal, route.goal_checks, screens, "{place}, goal"),
    refusals: route.refusals.map(name => screens.destination(name, "{place}, refusal {name}")),
  }

  for index, leg in script.legs {
    next = script.stop(index + 1).screen
    if next == leg.stop.screen {
      fail MapError { problem: :leads_to_itself, place: step_place(place, index) }
    }

    if script.refusals.has(leg.stop.screen) or script.refusals.has(next) {
      fail MapError { problem: :refusal_on_route, place: step_place(place, index) }
    }
  }

  script
}

fn leg_for(step: Step, screens: Screens, place: Str) -> Leg fails MapError {
  claim if succeeds {
    result.is_as_mapped(step, screens) and not screens.is_notice(result.stop.screen)
  }

  claim if succeeds and result.picker is some(picker) {
    picker.is_safe_on(screens.all[result.stop.screen])
  }

  stop = stop_for(step.screen, step.checks, screens, place)
  screen = screens.all[stop.screen]
  fields = screen.fields
  var picker: Picker? = none
  if step.pick is some(pick) { picker = picker_for(pick, screen, screens, place) }

  leg = Leg { stop, fills: slots_for(step.fills, fields, screens, place), key: step.key, picker }
  check_apart(leg.typed_fields(), place)
  for name in step.leaves_alone {
    if leg.fills_or_checks(field_named(fields, name, place)) {
      fail MapError { problem: :not_left_alone, place: "{place}, field {name}" }
    }
  }

  leg
}

fn picker_for(pick: Pick, screen: Screen, screens: Screens, place: Str) -> Picker fails MapError {
  claim if succeeds {
    result.is_as_mapped(pick, screen) and result.is_safe_on(screen)
  }

  listing = screen.listing else fail MapError { problem: :bad_pick, place }
  if not pick.matches.any(binding => binding.source is :input(_)) or pick.text.is_blank() {
    fail MapError { problem: :bad_pick, place }
  }

  matches = slots_for(pick.matches, listing.columns, screens, place)
  check_fields([pick.selection], listing.rows_per_page, screens.grid, place)
  screens.check_fixed_text(pick.text, pick.selection, place)
  if pick.back_key is some(key) and screen.submit_keys.has(key) {
    fail MapError { problem: :stray_submit_key, place }
  }

  // In any other row, the selection would go beside another record than the one that matched.
  if listing.columns.any(column => column.row != pick.selection.row) {
    fail MapError { problem: :bad_pick, place }
  }

  Picker { listing, matches, selection: pick.selection, text: pick.text, back_key: pick.back_key }
}

fn stop_for(name: Str, checks: [Binding], screens: Screens, place: Str) -> Stop fails MapError {
  claim if succeeds { result.is_as_mapped(name, checks, screens) }
  claim if succeeds { not screens.is_notice(result.screen) }

  screen = screens.destination(name, place)
  Stop { screen, checks: slots_for(checks, screens.all[screen].fields, screens, place) }
}

fn slots_for(bindings: [Binding], fields: [Field], screens: Screens, place: Str) -> List<Slot>
    fails MapError {
  claim if succeeds { are_bound(result, bindings, fields) }

  bindings.map(binding => {
    field = field_named(fields, binding.field, place)
    if binding.source is :fixed(text) { screens.check_fixed_text(text, field, place) }
    Slot(field, binding.source)
  })
}

// Every field that the leg may type into.
fn Leg.typed_fields(self) -> List<Field> {
  var fields = @fills.map(slot => slot.field)
  if @picker is some(picker) {
    for rows_below in 0..picker.listing.rows_per_page {
      fields.push(picker.selection_field(rows_below))
    }
  }

  fields
}

fn Leg.uses_input(self) -> Bool { @slots().any(slot => slot.source is :input(_)) }

fn Leg.fills_or_checks(self, field: Field) -> Bool {
  @fills.any(slot => slot.field == field) or @stop.checks.any(slot => slot.field == field)
}

fn step_place(place: Str, index: Size) -> Text { "{place}, step {index + 1}" }
