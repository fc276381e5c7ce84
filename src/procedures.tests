import /tests/bank { enter, input, post }
import ./chart { Chart }
import ./description { Description }

const ask = Step { screen: "ASK BALANCE", key: enter }

fn load(tasks: [Task]) -> Chart { Chart.new(Description { ..bank.description(), tasks }) }

fn complaint(task: Task) -> Text {
  _ = load([task]) catch e { return "{e.problem.name}: {e.place}" }
  "none"
}

fn route_complaint(route: Route) -> Text { complaint(Task { name: "t", only_reads: true, route }) }

fn route(steps: [Step], goal: Str = "BALANCE", refusals: [Text] = []) -> Route {
  Route { steps, goal, refusals }
}

fn fixed(text: Str) -> Binding { Binding { field: "account", source: :fixed(text) } }

test route_complaint {
  route([ask])                                     => "none"
  route([])                                        => "no_steps: task t"
  route([ask], "NOWHERE")                          => "no_such_screen: task t, goal"
  route([ask], "NOTICE")                           => "leads_to_notice: task t, goal"
  route([ask], "ASK BALANCE")                      => "leads_to_itself: task t, step 1"
  route([ask], refusals: ["NOWHERE"])              => "no_such_screen: task t, refusal NOWHERE"
  route([ask], refusals: ["BALANCE"])              => "refusal_on_route: task t, step 1"
  route([ask], refusals: ["ASK BALANCE"])          => "refusal_on_route: task t, step 1"
  route([Step { ..ask, screen: "PAY" }, ask, ask]) => "leads_to_itself: task t, step 2"
  route([ask, Step { screen: "CONFIRM", key: post }]) => "stray_submit_key: task t, step 2"
}

fn step_complaint(checks: [Binding], fills: [Binding]) -> Text {
  route_complaint(route([Step { ..ask, checks, fills }]))
}

test step_complaint {
  [fixed("")], [fixed("1234")]       => "none"
  [], [fixed("ü")]                   => "none"
  [], [fixed("ö")]                   => "untypeable: task t, step 1, field account"
  [input("pin")], []                 => "no_such_field: task t, step 1, field pin"
  [], [fixed("12345")]               => "too_long: task t, step 1, field account"
  [], [input("account"), fixed("1")] => "overlapping_fills: task t, step 1, field account"
}

fn leaving_complaint(checks: [Binding], fills: [Binding], leaves_alone: [Text]) -> Text {
  route_complaint(route([Step { screen: "HISTORY", checks, fills, key: enter, leaves_alone }]))
}

// The amount is a column of this screen's list, and not one of its fields.
test leaving_complaint {
  [], [], ["account"]                 => "none"
  [], [], ["account", "account"]      => "none"
  [], [], ["account", "memo"]         => "no_such_field: task t, step 1, field memo"
  [], [], ["amount"]                  => "no_such_field: task t, step 1, field amount"
  [fixed("1")], [], ["account"]       => "not_left_alone: task t, step 1, field account"
  [], [input("account")], ["account"] => "not_left_alone: task t, step 1, field account"
}

const details: List<Binding> = [input("account"), input("amount"), input("reference")]
const confirm = Step { screen: "CONFIRM", checks: details, key: post }

// Has the step leave alone each field that it doesn't fill or check.
fn leaving_the_rest(step: Step) -> Step {
  description = bank.description()
  screen = bank.screen_named(description, step.screen)
  used = (step.fills + step.checks).map(binding => binding.field)
  names = screen.fields.map(field => field.name)
  Step { ..step, leaves_alone: names.filter(name => not used.has(name)) }
}

// The task forgets no field.
fn submit_complaint(steps: [Step]) -> Text {
  complaint(Task { name: "t", route: route(steps.map(leaving_the_rest)) })
}

test submit_complaint {
  [ask, confirm]          => "none"
  [ask]                   => "no_submit_key: task t"
  [confirm, ask]          => "stray_submit_key: task t, step 1"
  [confirm, ask, confirm] => "stray_submit_key: task t, step 1"
}

const unchecked = Step { screen: "CONFIRM", key: post }
const untouched_form = Step { screen: "PAY", key: enter }

test "a task that could submit somebody else's confirmation is refused" {
  step = each(
    unchecked,
    Step { ..unchecked, fills: [fixed("Y")] },
    Step { ..unchecked, fills: details[1..] },
    Step { ..unchecked, checks: details[..2] },
  )
  expect submit_complaint([step]) == "blind_submit: task t, step 1"
}

test "a task that could submit somebody else's form is refused" {
  form = each(untouched_form, Step { ..untouched_form, fills: [fixed("1")] })
  expect submit_complaint([form, unchecked]) == "blind_submit: task t, step 2"
}

test "a confirmation isn't made safe by leaving its fields out of the map" {
  var description = bank.description()
  description.tasks = [Task { name: "t", route: route([unchecked]) }]
  bank.screen_named(edit description, "CONFIRM").fields = []

  expect Chart.new(description) fails MapError { problem: :blind_submit, .. }
}

test "a task may submit what its own input led to, or a screen that it accounts for" {
  expect submit_complaint([Step { ..untouched_form, fills: details }, unchecked]) == "none"
  expect submit_complaint([ask, Step { ..untouched_form, fills: details }, unchecked]) == "none"
  expect submit_complaint([Step { ..untouched_form, checks: details }, unchecked]) == "none"
  expect submit_complaint([Step { ..unchecked, fills: details[..1], checks: details[1..] }])
    == "none"
}

test "a task that submits needs an input in a step, and not just in its goal or its lookup" {
  all_fixed = details.map(binding => Binding { ..binding, source: :fixed("1") })
  step = each(Step { ..unchecked, fills: all_fixed }, Step { ..unchecked, checks: all_fixed })
  expect submit_complaint([step]) == "blind_submit: task t, step 1"
  expect submit_complaint([Step { ..untouched_form, fills: all_fixed }, step])
    == "blind_submit: task t, step 2"

  checked = Route { ..route([step]), goal_checks: [input("account")] }
  lookup = Lookup { route: bank.inquiry("ASK HISTORY", "HISTORY"), matches: [input("reference")] }
  expect complaint(Task { name: "t", route: checked, lookup }) == "blind_submit: task t, step 1"
}

// The task goes by the history, whose list has columns that it doesn't mention.
fn forgetful_complaint(left_on_history: [Text], fills: [Binding], checks: [Binding]) -> Text {
  steps = [
    Step { screen: "HISTORY", key: enter, leaves_alone: left_on_history },
    Step { ..untouched_form, fills },
    Step { ..unchecked, checks },
  ]
  complaint(Task { name: "t", route: route(steps) })
}

test forgetful_complaint {
  ["account"], details, details      => "none"
  [], details, details               => "blind_submit: task t, step 1, field account"
  ["account"], details[..1], details => "blind_submit: task t, step 2, field amount"
  ["account"], details[..2], []      => "blind_submit: task t, step 2, field reference"
  ["account"], details, details[1..] => "blind_submit: task t, step 3, field account"
}

test "two tasks can't have the same name" {
  task = Task { name: "t", only_reads: true, route: route([ask]) }
  _ = load([task, task]) catch e {
    expect e.message() == "task t: the name is used twice"
    return
  }

  expect false
}

fn lookup_complaint(steps: [Step], goal: Str, matches: [Binding]) -> Text {
  lookup = Lookup { route: route(steps, goal), matches }
  complaint(Task { name: "t", route: route([confirm]), lookup })
}

const amount_as_balance = Binding { field: "balance", source: :input("amount") }

test lookup_complaint {
  [ask], "HISTORY", [input("reference")]     => "none"
  [ask], "BALANCE", [amount_as_balance]      => "none"
  [ask], "BALANCE", [input("balance")]       => "vague_lookup: task t, lookup"
  [ask], "HISTORY", [input("account")]       => "no_such_field: task t, lookup, field account"
  [ask], "BALANCE", [fixed("1")]             => "vague_lookup: task t, lookup"
  [confirm], "HISTORY", [input("reference")] => "stray_submit_key: task t, lookup, step 1"
}

test "a task that only reads can't have a lookup" {
  lookup = Lookup { route: route([ask]), matches: [input("balance")] }
  expect complaint(Task { name: "t", only_reads: true, route: route([ask]), lookup })
    == "needless_lookup: task t"
}

fn pick_complaint(pick: Pick) -> Text { route_complaint(bank.opening(pick)) }

fn matching(matches: [Binding]) -> Pick { Pick { ..bank.pick(), matches } }

fn typing(text: Str) -> Pick { Pick { ..bank.pick(), text } }

fn selecting_at(row: u16, column: u16, width: u16) -> Pick {
  Pick { ..bank.pick(), selection: Field { name: "select", row, column, width } }
}

fn amount(text: Str) -> Binding { Binding { field: "amount", source: :fixed(text) } }

test pick_complaint {
  matching([input("reference"), amount("1")])       => "none"
  matching([])                                      => "bad_pick: task t, step 2"
  matching([amount("1")])                           => "bad_pick: task t, step 2"
  matching([input("account")])                      => "no_such_field: task t, step 2, field account"
  matching([input("reference"), amount("1234567")]) => "too_long: task t, step 2, field amount"
  typing(" ü")                                      => "none"
  typing("")                                        => "bad_pick: task t, step 2"
  typing("  ")                                      => "bad_pick: task t, step 2"
  typing("SEL")                                     => "too_long: task t, step 2, field select"
  typing("ö")                                       => "untypeable: task t, step 2, field select"
  selecting_at(3, 19, 2)                            => "none"
  selecting_at(2, 17, 2)                            => "bad_pick: task t, step 2"
  selecting_at(4, 17, 2)                            => "bad_pick: task t, step 2"
  selecting_at(0, 17, 2)                            => "off_the_grid: task t, step 2, field select"
  selecting_at(4, 20, 2)                            => "off_the_grid: task t, step 2, field select"
  selecting_at(3, 20, 2)                            => "off_the_grid: task t, step 2, field select"
  selecting_at(3, 17, 0)                            => "off_the_grid: task t, step 2, field select"
  selecting_at(5, 17, 2)                            => "off_the_grid: task t, step 2, field select"
  selecting_at(65535, 17, 2)                        => "off_the_grid: task t, step 2, field select"
}

const picking = Step { screen: "HISTORY", key: enter, pick: bank.pick() }

test "a pick needs a list, and a step before it" {
  expect route_complaint(route([picking])) == "bad_pick: task t, step 1"
  expect route_complaint(route([ask, Step { ..picking, screen: "PAY" }]))
    == "bad_pick: task t, step 2"
  expect lookup_complaint([picking], "BALANCE", [input("balance")])
    == "bad_pick: task t, lookup, step 1"
}

// The history has a memo of two cells at this place, which the step that picks fills.
fn memo_complaint(row: u16, column: u16) -> Text {
  var description = bank.description()
  bank.screen_named(edit description, "HISTORY").fields
    .push(Field { name: "memo", row, column, width: 2 })

  steps = [ask, Step { ..picking, fills: [input("memo")] }]
  description.tasks = [Task { name: "t", only_reads: true, route: route(steps) }]
  _ = Chart.new(description) catch e { return e.problem.name }
  "none"
}

test memo_complaint {
  2, 17 => "none"
  3, 16 => "overlapping_fills"
  4, 15 => "none"
  4, 18 => "overlapping_fills"
  4, 19 => "none"
  5, 17 => "none"
}

test "a pick's matches count as checking their inputs, but not the fields of its screen" {
  expect submit_complaint([ask, Step { ..picking, pick: none }, unchecked])
    == "blind_submit: task t, step 3"
  expect submit_complaint([ask, picking, unchecked]) == "none"
  expect complaint(Task { name: "t", route: route([leaving_the_rest(ask), picking, confirm]) })
    == "blind_submit: task t, step 2, field account"
}

// The lookup matches on a balance that nothing else uses, and on the reference. Its own step, both
// goals and perhaps this step of the task use that too.
fn reference_complaint(step: Step) -> Text {
  reference = Binding { field: "account", source: :input("reference") }
  steps = [Step { ..ask, fills: [input("account")] }, step, unchecked].map(leaving_the_rest)
  lookup = Lookup {
    route: Route { ..route([Step { ..ask, fills: [reference] }]), goal_checks: [reference] },
    matches: [input("balance"), reference],
  }

  complaint(Task { name: "t", route: Route { ..route(steps), goal_checks: [reference] }, lookup })
}

test reference_complaint {
  Step { ..untouched_form, fills: details }      => "none"
  Step { ..untouched_form, checks: details }     => "none"
  picking                                        => "none"
  Step { ..untouched_form, fills: details[..2] } => "vague_lookup: task t, lookup"
}

test "a fixed text that a step shares with a lookup doesn't make the record the task's" {
  step = Step { ..confirm, checks: details + [fixed("1")] }
  lookup = Lookup { route: route([ask]), matches: [fixed("1"), input("balance")] }
  expect complaint(Task { name: "t", route: route([step]), lookup })
    == "vague_lookup: task t, lookup"
}

// The only task submits by a pick from the history, which has no page number.
fn canceling(back_key: Key?) -> Description {
  var description = bank.description()
  bank.screen_named(edit description, "HISTORY").submit_keys = [post]

  var cancel = bank.opening(Pick { ..bank.pick(), back_key })
  cancel.steps[1].key = post
  description.tasks = [Task { name: "t", route: cancel }]
  description
}

test "the step that submits can only pick from a list with page numbers" {
  var description = canceling(each(bank.backward, none))
  expect Chart.new(description) fails MapError { problem: :bad_pick, place: "task t, step 2" }
  bank.number_pages(edit description)
  expect Chart.new(description) succeeds
}

test "an earlier step or a lookup may pick from a list with no page numbers" {
  expect submit_complaint([ask, picking, confirm]) == "none"
  expect lookup_complaint([ask, picking], "DETAILS", [input("reference")]) == "none"
}

test "a back key can't submit, though the step that picks may" {
  var description = canceling(bank.backward)
  bank.number_pages(edit description)
  expect Chart.new(description) succeeds

  description.tasks[0].route.steps[1].pick = Pick { ..bank.pick(), back_key: post }
  expect Chart.new(description) fails MapError {
    problem: :stray_submit_key,
    place: "task t, step 2",
  }
}
