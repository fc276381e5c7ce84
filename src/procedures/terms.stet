// The terms that claims about a procedure are stated in.

part of procedures

// ---- Loading drops or changes nothing

// The procedure has each of the task's steps, checks, fills, picks, refusals and matches, and no
// others.
pub spec fn Procedure.is_as_mapped(self, task: Task, screens: Screens) -> Bool {
  @name == task.name
    and @only_reads == task.only_reads
    and @script.is_as_mapped(task.route, screens)
    and if task.lookup is some(lookup) {
      @search is some(search) and search.is_as_mapped(lookup, screens)
    } else {
      @search is none
    }
}

spec fn Search.is_as_mapped(self, lookup: Lookup, screens: Screens) -> Bool {
  goal = screens.all.get(@script.goal.screen) else return false
  fields = if goal.listing is some(listing) { listing.columns } else { goal.fields }
  @script.is_as_mapped(lookup.route, screens) and are_bound(@matches, lookup.matches, fields)
}

spec fn Script.is_as_mapped(self, route: Route, screens: Screens) -> Bool {
  @legs.size == route.steps.size
    and (every at, leg in @legs { leg.is_as_mapped(route.steps[at], screens) })
    and @goal.is_as_mapped(route.goal, route.goal_checks, screens)
    and @refusals.size == route.refusals.size
    and every at, id in @refusals {
      id < screens.all.size and screens.all[id].name == route.refusals[at]
    }
}

spec fn Leg.is_as_mapped(self, step: Step, screens: Screens) -> Bool {
  @stop.is_as_mapped(step.screen, step.checks, screens)
    and are_bound(@fills, step.fills, screens.all[@stop.screen].fields)
    and @key == step.key
    and if step.pick is some(pick) {
      @picker is some(picker) and picker.is_as_mapped(pick, screens.all[@stop.screen])
    } else {
      @picker is none
    }
}

spec fn Picker.is_as_mapped(self, pick: Pick, screen: Screen) -> Bool {
  screen.listing == @listing
    and are_bound(@matches, pick.matches, @listing.columns)
    and @selection == pick.selection
    and @text == pick.text
    and @back_key == pick.back_key
}

spec fn Stop.is_as_mapped(self, name: Str, checks: [Binding], screens: Screens) -> Bool {
  @screen < screens.all.size
    and screens.all[@screen].name == name
    and are_bound(@checks, checks, screens.all[@screen].fields)
}

spec fn are_bound(slots: [Slot], bindings: [Binding], fields: [Field]) -> Bool {
  slots.size == bindings.size and every at, slot in slots {
    fields.has(slot.field)
      and slot.field.name == bindings[at].field
      and slot.source == bindings[at].source
  }
}

// ---- Submits and lookups

pub spec fn is_submit(leg: Leg, screens: Screens) -> Bool {
  leg.stop.screen < screens.all.size and screens.all[leg.stop.screen].submit_keys.has(leg.key)
}

// The last step of a task that submits is the only one that does, and no step of a lookup does.
pub spec fn Procedure.submits_only_last(self, screens: Screens) -> Bool {
  @script.legs.size > 0
    and (every index, leg in @script.legs {
      is_submit(leg, screens) == (index == @script.legs.size - 1 and not @only_reads)
    })
    and (if @search is some(search) {
      search.script.legs.size > 0
        and every leg in search.script.legs { not is_submit(leg, screens) }
    })
}

// A task that submits types or checks an input of its own, and forgets no field on its way.
pub spec fn Procedure.submits_knowingly(self, task: Task, screens: Screens) -> Bool {
  if @only_reads { return true }

  (any leg in @script.legs {
    has_input(leg.fills)
      or has_input(leg.stop.checks)
      or (leg.picker is some(picker) and has_input(picker.matches))
  })
    and every at, leg in @script.legs {
      task.route.steps.get(at) is some(step) and leg.accounts_for_fields(step.leaves_alone, screens)
    }
}

spec fn Leg.accounts_for_fields(self, left_alone: [Text], screens: Screens) -> Bool {
  screen = screens.all.get(@stop.screen) else return false
  every field in screen.fields {
    (any slot in @fills { slot.field == field })
      or (any slot in @stop.checks { slot.field == field })
      or left_alone.has(field.name)
  }
}

// A lookup matches on an input that one of the task's own steps fills, checks or picks by.
pub spec fn Procedure.looks_up_own_record(self) -> Bool {
  search = @search else return true
  any slot in search.matches {
    slot.source is :input(_) and any leg in @script.legs {
      has_source(leg.fills, slot.source)
        or has_source(leg.stop.checks, slot.source)
        or (leg.picker is some(picker) and has_source(picker.matches, slot.source))
    }
  }
}

spec fn has_source(slots: [Slot], source: Source) -> Bool {
  any slot in slots { slot.source == source }
}

spec fn has_input(slots: [Slot]) -> Bool {
  any slot in slots { slot.source is :input(_) }
}

// ---- Picks

// No route begins with a pick. Each pick reads its own screen's list, and its back key doesn't
// submit. A pick that submits has page numbers, so no repaint can pass for the answer to a turn.
pub spec fn Procedure.picks_safely(self, screens: Screens) -> Bool {
  @script.picks_safely(screens)
    and (every leg in @script.legs {
      if is_submit(leg, screens) and leg.picker is some(picker) {
        picker.listing.page_number is not none
      }
    })
    and if @search is some(search) { search.script.picks_safely(screens) }
}

spec fn Script.picks_safely(self, screens: Screens) -> Bool {
  every at, leg in @legs {
    if leg.picker is some(picker) {
      at > 0 and screens.all.get(leg.stop.screen) is some(screen) and picker.is_safe_on(screen)
    }
  }
}

spec fn Picker.is_safe_on(self, screen: Screen) -> Bool {
  screen.listing == @listing and if @back_key is some(key) { not screen.submit_keys.has(key) }
}

// ---- Notices

// No step's screen and no goal is a notice.
pub spec fn Procedure.avoids_notices(self, screens: Screens) -> Bool {
  @script.avoids_notices(screens)
    and if @search is some(search) { search.script.avoids_notices(screens) }
}

spec fn Script.avoids_notices(self, screens: Screens) -> Bool {
  not screens.is_notice(@goal.screen)
    and every leg in @legs { not screens.is_notice(leg.stop.screen) }
}

// ---- No slot is missed when inputs are checked

pub spec fn Script.has_slots_among(self, slots: [Slot]) -> Bool {
  are_among(@goal.checks, slots)
    and every leg in @legs {
      are_among(leg.fills, slots) and are_among(leg.stop.checks, slots)
    }
    and @has_matches_among(slots)
}

pub spec fn Script.has_matches_among(self, slots: [Slot]) -> Bool {
  every leg in @legs {
    if leg.picker is some(picker) { are_among(picker.matches, slots) }
  }
}

spec fn are_among(wanted: [Slot], slots: [Slot]) -> Bool {
  every slot in wanted { slots.has(slot) }
}
