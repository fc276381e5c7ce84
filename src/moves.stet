// How to get from one screen to another without changing any data.

import graph { Graph }
import ./description { Move, Screen, Value }
import ./map_error { MapError }
import ./screens { Screens, check_apart, field_named }
import ./typing { Entry, Key, entry_for, is_typed_whole }

// A move that's ready to send.
pub data Exit { entries: List<Entry>, key: Key, to: Size }

// Both have an item for each screen.
pub type Moves { pub readonly exits: List<List<Exit>>, links: Graph }
  claim @links.node_count == @exits.size

pub spec fn Moves.never_submit(self, screens: Screens) -> Bool {
  @exits.size == screens.all.size and every id, own in @exits {
    every exit in own { not screens.all[id].submit_keys.has(exit.key) }
  }
}

pub spec fn Moves.avoid_notices(self, screens: Screens) -> Bool {
  every own in @exits {
    every exit in own { not screens.is_notice(exit.to) }
  }
}

pub spec fn Moves.are_as_mapped(self, screens: Screens) -> Bool {
  @exits.size == screens.all.size and every id, screen in screens.all {
    @exits[id].size == screen.moves.size
      and every at, exit in @exits[id] { exit.is_as_mapped(screen.moves[at], screen, screens) }
  }
}

// The exit types each of the move's texts whole, into the field that it names, and nothing else.
spec fn Exit.is_as_mapped(self, move: Move, screen: Screen, screens: Screens) -> Bool {
  @key == move.key
    and @to < screens.all.size
    and screens.all[@to].name == move.to
    and @entries.size == move.fills.size
    and every at, fill in move.fills { is_entry_for(@entries[at], fill, screen) }
}

spec fn is_entry_for(entry: Entry, fill: Value, screen: Screen) -> Bool {
  any field in screen.fields {
    field.name == fill.field and is_typed_whole(entry, field, fill.text)
  }
}

pub fn Moves.new(screens: Screens) -> Moves fails MapError {
  claim if succeeds {
    result.never_submit(screens) and result.are_as_mapped(screens) and result.avoid_notices(screens)
  }

  var exits = List<List<Exit>>()
  for screen in screens.all {
    exits.push(screen.moves.map(move => exit_for(move, screen, screens)))
  }

  Moves { exits, links: Graph.of_lists(exits.map(own => own.map(exit => Int(exit.to)))) }
}

fn exit_for(move: Move, screen: Screen, screens: Screens) -> Exit fails MapError {
  claim if succeeds {
    not screen.submit_keys.has(result.key) and not screens.is_notice(result.to)
  }

  claim if succeeds { result.is_as_mapped(move, screen, screens) }

  place = "screen {screen.name}, move to {move.to}"
  to = screens.destination(move.to, place)
  if move.to == screen.name { fail MapError { problem: :leads_to_itself, place } }
  if screen.submit_keys.has(move.key) { fail MapError { problem: :stray_submit_key, place } }

  check_apart(move.fills.map(fill => field_named(screen.fields, fill.field, place)), place)
  var entries = List<Entry>()
  for fill in move.fills {
    field = field_named(screen.fields, fill.field, place)
    screens.check_fixed_text(fill.text, field, place)
    entries.push(entry_for(field, fill.text))
  }

  Exit { entries, key: move.key, to }
}

pub fn Moves.lead_to(self, screen: Size) -> Bool {
  @exits.any(own => own.any(exit => exit.to == screen))
}

// Returns the first move of a shortest way between two different screens.
pub fn Moves.first_exit(self, from: Size, to: Size) -> read Exit? {
  proved require from < @exits.size
  claim if result is some(exit) { @exits[from].has(exit) }

  path = try @links.shortest_path(from, screen => screen == to)
  next = path.get(1) else panic("a path has both of its ends")
  @exits[from].first_where(exit => exit.to == next)
}
