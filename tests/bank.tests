// The map of a small bank application, which the other tests share.

import /src/description {
  Binding, Description, Listing, Lookup, Move, Pick, Route, Screen, Step, Task, Value,
}
import /src/display { Field, Grid, Mark }
import /src/inputs { Input }

pub const enter = 0
pub const back = 3
pub const backward = 7
pub const forward = 8
pub const post = 10
pub const clear = 30

pub table key_name(key: Int) -> Str {
  0    => "enter"
  3    => "back"
  7    => "backward"
  8    => "forward"
  10   => "post"
  30   => "clear"
  else => "?"
}

// A screen has a title, three rows for its fields or its list, and a footer.
pub const grid = Grid { rows: 5, columns: 20 }

pub fn paint(lines: [Str]) -> Text {
  var screen = ""
  for row in 0..5 { screen.add((lines.get(row) else "").pad_end(20)) }
  screen
}

pub fn given(name: Str, value: Str) -> Input { Input { name, value: copy value.bytes } }

pub fn input(name: Str) -> Binding { Binding { field: name, source: :input(name) } }

fn field(name: Str, row: u16, width: u16) -> Field { Field { name, row, column: 1, width } }

fn screen(title: Str, fields: [Field], moves: [Move] = [Move { key: back, to: "MENU" }]) -> Screen {
  Screen { name: title, marks: [Mark { row: 1, column: 1, text: title }], fields, moves }
}

fn option(digit: Str, to: Str) -> Move {
  Move { fills: [Value { field: "option", text: digit }], key: enter, to }
}

fn screens() -> List<Screen> {
  account = field("account", 2, 4)
  details = [account, field("amount", 3, 6), field("reference", 4, 5)]
  sign_on = Move {
    fills: [Value { field: "user", text: "GW" }, Value { field: "password", text: "PW1" }],
    key: enter,
    to: "MENU",
  }

  options = [option("1", "ASK BALANCE"), option("2", "ASK HISTORY"), option("3", "PAY")]
  payments = Listing {
    columns: [field("reference", 3, 5), Field { name: "amount", row: 3, column: 7, width: 6 }],
    rows_per_page: 2,
    next_key: forward,
    end: :last_page_shows(Mark { row: 5, column: 1, text: "END" }),
  }

  [
    screen("SIGN ON", [field("user", 2, 4), field("password", 3, 4)], [sign_on]),
    screen("MENU", [field("option", 2, 1)], options),
    screen("ASK BALANCE", [account]),
    screen("BALANCE", [account, field("balance", 3, 8)]),
    screen("ASK HISTORY", [account]),
    Screen { ..screen("HISTORY", [account]), listing: payments },
    screen("PAY", details),
    Screen { ..screen("CONFIRM", details), submit_keys: [post] },
    screen("POSTED", [field("reference", 2, 5), field("receipt", 3, 4)]),
    screen("REFUSED", [field("reason", 2, 20)]),
    screen("DETAILS", details + [field("status", 5, 4)]),
    screen("LOCKED", [], []),
    Screen {
      name: "NOTICE",
      marks: [Mark { row: 5, column: 10, text: "NOTICE" }],
      dismiss_key: clear,
    },
    Screen { ..screen("BUSY", [], []), dismiss_key: clear, drops_keys: true },
  ]
}

// Types an account into one screen, to get another.
pub fn inquiry(from: Str, goal: Str) -> Route {
  Route {
    steps: [Step { screen: from, fills: [input("account")], key: enter }],
    goal,
    goal_checks: [input("account")],
    refusals: ["REFUSED"],
  }
}

pub fn payment() -> Route {
  details = ["account", "amount", "reference"].map(input)
  Route {
    steps: [
      Step { screen: "PAY", fills: details, key: enter },
      Step { screen: "CONFIRM", checks: details, key: post },
    ],
    goal: "POSTED",
    goal_checks: [input("reference")],
    refusals: ["REFUSED"],
  }
}

// Types an S beside the payment that has the task's reference.
pub fn pick() -> Pick {
  selection = Field { name: "select", row: 3, column: 17, width: 2 }
  Pick { matches: [input("reference")], selection, text: "S" }
}

// Opens a payment from its account's history.
pub fn opening(pick: Pick) -> Route {
  var route = inquiry("ASK HISTORY", "DETAILS")
  route.steps.push(Step { screen: "HISTORY", checks: [input("account")], key: enter, pick })
  route
}

pub fn description() -> Description {
  lookup = Lookup {
    route: inquiry("ASK HISTORY", "HISTORY"),
    matches: [input("reference"), input("amount")],
  }

  Description {
    grid,
    extra_characters: "ü",
    screens: screens(),
    tasks: [
      Task { name: "balance", only_reads: true, route: inquiry("ASK BALANCE", "BALANCE") },
      Task { name: "history", only_reads: true, route: inquiry("ASK HISTORY", "HISTORY") },
      Task { name: "pay", route: payment(), lookup },
      Task { name: "pay blind", route: payment() },
    ],
  }
}

// The description of one screen, which a test may edit.
pub fn screen_named(map: Description, name: Str) -> edit Screen {
  map.screens.first_where(described => described.name == name)
    else panic("the bank has this screen")
}

// Makes Enter the key that confirms a payment, and the one that dismisses the ordinary notice.
pub fn use_enter_throughout(edit map: Description) {
  screen_named(edit map, "CONFIRM").submit_keys = [enter]
  screen_named(edit map, "NOTICE").dismiss_key = enter

  for edit task in map.tasks {
    for edit step in task.route.steps {
      if step.key == post { step.key = enter }
    }
  }
}

// Gives the history a page number, beside its title.
pub fn number_pages(edit map: Description) {
  edit listing = screen_named(edit map, "HISTORY").listing else panic("the history has a list")
  listing.page_number = Field { name: "page", row: 1, column: 12, width: 2 }
}
