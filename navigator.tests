// The helpers that the tests in job/ share, and then the tests of starting a job and waiting.

import ./src/description { Binding, Description, Lookup, Pick, Route, Step, Task }
import ./src/display { Mark }
import ./tests/bank { given, paint }

// ---- Screens

const notice = "||||         NOTICE"

const first_page = "HISTORY|17|A1    1.00|A2    2.00"
const second_page = "HISTORY|17|A3    3.00|A4    4.00"
const last_page = "HISTORY|17|A5    5.00||END"

const confirm = "CONFIRM|17|9.50|R1"
const fill_form = "send [17  ][9.50  ][R1   ]enter"

// ---- Showing a job its screens

// Shows the job a screen, whose rows are given with | between them, and sums up what it does.
fn Job.on(edit self, rows: Str) -> Text { summary(@see(paint(rows.split('|').list()))) }

fn Job.on_timeout(edit self) -> Text { summary(@timed_out()) }

// Shows the job each of these screens, or reports a timeout. None may end it or have it submit.
fn Job.go_through(edit self, events: [Str]) {
  for event in events {
    action = if event == "timeout" { @on_timeout() } else { @on(event) }
    expect action.cut(' ').0 is "send" | "wait" | "reconnect"
  }
}

// Whether the job types an S in this row of the screen, and nothing else, and presses Enter.
fn Job.picks(edit self, rows: Str, row: u16) -> Bool {
  @see(paint(rows.split('|').list())) == :send(Keystrokes {
    screen: "HISTORY",
    entries: [Entry { row, column: 17, text: "S " }],
    key: bank.enter,
  })
}

fn summary(action: Action) -> Text {
  match action {
    :send(keys) => "send {keys_summary(keys)}"
    :submit(keys) => "submit {keys_summary(keys)}"
    :wait(trouble) => "wait {trouble.name}"
    :reconnect(trouble) => "reconnect {trouble.name}"
    :finished(:done(reading)) => "done {reading_summary(reading)}"
    :finished(:found(reading)) => "found {reading_summary(reading)}"
    :finished(:refused(reading)) => "refused {reading_summary(reading)}"
    :finished(:failed(trouble)) => "failed {trouble.name}"
    :finished(:needs_person(trouble)) => "person {trouble.name}"
  }
}

fn keys_summary(keys: Keystrokes) -> Text {
  keys.entries.map(entry => "[{entry.text}]").join("") + bank.key_name(keys.key)
}

fn reading_summary(reading: Reading) -> Text {
  ([reading.fields.map(value => value.text)] + reading.rows).map(row => row.join(",")).join(" ")
}

// ---- New jobs

const limits = Limits { max_surprises: 2, max_page_turns: 2 }

fn details(reference: Str = "R1") -> List<Input> {
  [given("account", "17"), given("amount", "9.50"), given("reference", reference)]
}

fn ask(task: Str, max_surprises: u32 = 2) -> Job {
  Job.start(Chart.new(bank.description()), task, [given("account", "17")], Limits {
    ..limits,
    max_surprises,
  })
}

fn pay(task: Str) -> Job {
  Job.start(Chart.new(bank.description()), task, details(), limits)
}

// A job whose payment has another goal.
fn paying_toward(goal: Str, goal_checks: [Binding], first_steps: [Step] = []) -> Job {
  route = Route { steps: first_steps + bank.payment().steps, goal, goal_checks }
  chart = Chart.new(Description { ..bank.description(), tasks: [Task { name: "pay", route }] })
  Job.start(chart, "pay", details(), limits)
}

// The bank's map, with one more key that submits on this screen.
fn also_submitting(name: Str, key: Key) -> Description {
  var description = bank.description()
  edit screen = bank.screen_named(edit description, name)
  screen.submit_keys.push(key)
  screen.moves.retain(move => move.key != key)
  description
}

// ---- Jobs that are under way

fn on_first_page() -> Job {
  var job = ask("history")
  expect job.on("ASK HISTORY") == "send [17  ]enter" and job.on(first_page) == "send forward"
  job
}

fn submitted(task: Str) -> Job {
  var job = pay(task)
  expect job.on("PAY") == fill_form and job.on(confirm) == "submit post"
  job
}

// A job that has just asked for the history in which its payment would be.
fn looking_up() -> Job {
  var job = submitted("pay")
  expect job.on_timeout() == "reconnect no_answer" and job.on("ASK HISTORY") == "send [17  ]enter"
  job
}

// A job that has just asked for the history in which it's to pick.
fn picking(route: Route, reference: Str) -> Job {
  task = Task { name: "open", only_reads: true, route }
  chart = Chart.new(Description { ..bank.description(), tasks: [task] })
  inputs = [given("account", "17"), given("reference", reference)]
  var job = Job.start(chart, "open", inputs, limits)
  expect job.on("ASK HISTORY") == "send [17  ]enter"
  job
}

fn opening(reference: Str) -> Job { picking(bank.opening(bank.pick()), reference) }

// ---- Starting a job

test "an unknown task and a long value are refused at the start" {
  chart = Chart.new(bank.description())
  expect Job.start(chart, "loan", [], limits) fails StartError {
    problem: :no_such_task,
    name: "loan",
  }

  expect Job.start(chart, "balance", [given("account", "12345")], limits) fails StartError {
    problem: :too_long,
    name: "account",
  }
}

test "a value may have the map's extra characters, and no others" {
  chart = Chart.new(bank.description())
  var job = Job.start(chart, "pay", details("Rü"), limits)
  expect job.on("PAY") == "send [17  ][9.50  ][Rü   ]enter"
  expect job.on("CONFIRM|17|9.50|Rü") == "submit post"
  expect Job.start(chart, "pay", details("Rö"), limits) fails StartError {
    problem: :untypeable,
    name: "reference",
  }
}

test "a task whose record couldn't be told from others is refused" {
  chart = Chart.new(bank.description())
  expect Job.start(chart, "pay", details(each("", "  ")), limits) fails StartError {
    problem: :blank,
    name: "reference",
  }

  expect Job.start(chart, "pay blind", details(""), limits) succeeds
}

test "an input that a pick matches on has to fit its column, and can't be blank" {
  var description = bank.description(), route = bank.opening(bank.pick())
  route.steps[1].pick = Pick {
    ..bank.pick(),
    matches: [Binding { field: "reference", source: :input("earlier") }],
  }

  lookup = Lookup { route, matches: [bank.input("amount"), bank.input("reference")] }
  description.tasks = [
    Task { name: "open", only_reads: true, route },
    Task { name: "pay", route: bank.payment(), lookup },
  ]
  chart = Chart.new(description)
  (task, others) = each(("open", List.filled(1, given("account", "17"))), ("pay", details()))
  expect Job.start(chart, task, others + [given("earlier", "12345")], limits) succeeds

  (value, problem) = each(("", "blank"), ("  ", "blank"), ("123456", "too_long"))
  expect Job.start(chart, task, others + [given("earlier", value)], limits) fails StartError(e)
    and e.problem.name == problem
    and e.name == "earlier"
}

// ---- Waiting

test "nothing is typed into an unknown, ambiguous or unchanged screen" {
  var job = ask("balance", 0)
  expect job.on("MENU") == "send [1]enter"
  expect job.on("PLEASE WAIT") == "wait unknown_screen"
  expect summary(job.see("ASK BALANCE")) == "wait unknown_screen"
  expect job.on("ASK BALANCE||||         NOTICE") == "wait ambiguous_screen"
  expect job.on("MENU|1") == "wait unchanged_screen"
  expect job.on("ASK BALANCE") == "send [17  ]enter"
}

test "a timeout isn't blamed on a screen that came before the latest keys" {
  var job = ask("balance")
  expect job.on("PLEASE WAIT") == "wait unknown_screen" and job.on("MENU") == "send [1]enter"
  expect job.on_timeout() == "reconnect no_answer"
}

test "a timeout asks for a new session, until the surprises run out" {
  var job = ask("balance")
  expect job.on("ASK BALANCE") == "send [17  ]enter"
  expect job.on("ABEND") == "wait unknown_screen"
  expect job.on_timeout() == "reconnect unknown_screen"
  expect job.on("ASK BALANCE") == "send [17  ]enter"
  expect job.on_timeout() == "reconnect no_answer"
  expect job.on("BALANCE|17|1.00") == "send back"
  expect job.on_timeout() == "failed no_answer"
}

test "a notice is dismissed once, and the job goes on where it was" {
  var job = ask("balance")
  expect job.on("ASK BALANCE") == "send [17  ]enter"
  expect job.on(notice) == "send clear"
  expect job.on(notice) == "wait unchanged_screen"
  expect job.on("BALANCE|17|1.00") == "done 17,1.00"

  var impatient = ask("balance", 0)
  expect impatient.on(notice) == "failed too_many_notices"
}

test "a notice that comes back from under another isn't dismissed again" {
  var description = bank.description()
  marks = [Mark { row: 1, column: 1, text: "MAIL" }]
  description.screens.push(Screen { name: "MAIL", marks, dismiss_key: bank.enter })
  var job = Job.start(Chart.new(description), "balance", [given("account", "17")], limits)
  expect job.on("MENU") == "send [1]enter"
  expect job.on("MAIL") == "send enter" and job.on(notice) == "send clear"
  expect job.on("MAIL") == "wait unchanged_screen" and job.on("MENU") == "wait unchanged_screen"
  expect job.on_timeout() == "failed unchanged_screen"
}

test "after a wrong screen the job finds a new way" {
  var job = ask("balance", 1)
  expect job.on("ASK BALANCE") == "send [17  ]enter"
  expect job.on("SIGN ON") == "send [GW  ][PW1 ]enter"
  expect job.on("PAY") == "failed unexpected_screen"
}

test "a dead end, or another account's answer, asks for a new session" {
  var job = ask("balance")
  expect job.on("LOCKED") == "reconnect no_route"
  expect job.on("ASK BALANCE") == "send [17  ]enter"
  expect job.on("BALANCE|170|1.00") == "reconnect wrong_value"
  expect job.give_up() == :failed(:interrupted) and job.on("MENU") == "failed interrupted"
}

test "a list is read to its end, through repaints and notices" {
  var job = on_first_page()
  expect job.on(first_page) == "wait unchanged_screen"
  expect job.on(notice) == "send clear"
  expect job.on(second_page) == "send forward"
  expect job.on(last_page) == "done 17 A1,1.00 A2,2.00 A3,3.00 A4,4.00 A5,5.00"
  expect job.give_up() is :done(reading) and reading.columns == ["reference", "amount"]
}

test "a list that's broken off is read again from its start" {
  var job = on_first_page()
  expect job.on(second_page) == "send forward"
  match each(0..4) {
    0 => expect job.on(first_page) == "reconnect page_out_of_order"
    1 => expect job.on(notice) == "send clear"
      and job.on(second_page) == "wait unchanged_screen"
      and job.on_timeout() == "reconnect unchanged_screen"
    2 => expect job.on("HISTORY|18|B5    5.00||END") == "reconnect wrong_value"
    else => expect job.on("REFUSED|TRY LATER") == "reconnect unexpected_screen"
  }

  expect job.on("ASK HISTORY") == "send [17  ]enter" and job.on(first_page) == "send forward"
  expect job.on(last_page) == "done 17 A1,1.00 A2,2.00 A5,5.00"
}

test "a list that's too long fails, and isn't cut short" {
  var job = on_first_page()
  expect job.on(second_page) == "send forward"
  expect job.on("HISTORY|17|A5    5.00|A6    6.00") == "failed too_many_pages"
}

test "a form that comes back from under a notice isn't sent again" {
  var job = pay("pay blind")
  expect job.on("PAY") == fill_form and job.on(notice) == "send clear"
  expect job.on("PAY") == "wait unchanged_screen"
  expect job.on(confirm) == "submit post"
}

test "a submit's answer still counts after a notice and a repaint" {
  var job = submitted(each("pay", "pay blind"))
  expect job.on(notice) == "send clear"
  expect job.on(confirm) == "wait unchanged_screen"
  expect job.on("POSTED|R1|0042") == "done R1,0042"
}

test "a key that would submit on the awaited screen costs a new session and one surprise" {
  (key, screen) = each((bank.clear, notice), (bank.enter, "MENU"), (bank.back, "BALANCE"))
  var job = Job.start(Chart.new(also_submitting("CONFIRM", key)), "pay", details(), limits)
  for _ in 0..2 {
    expect job.on("PAY") == fill_form and job.on(screen) == "reconnect unexpected_screen"
  }

  expect job.on("PAY") == fill_form and job.on(screen) == "failed unexpected_screen"
}

test "a screen is awaited through other notices and repaints, but not in a new session" {
  var job = Job.start(Chart.new(also_submitting("CONFIRM", bank.enter)), "pay", details(), limits)
  expect job.on("PAY") == fill_form and job.on(notice) == "send clear"
  expect job.on("PAY") == "wait unchanged_screen" and job.on("ABEND") == "wait unknown_screen"
  expect job.on("MENU") == "reconnect unexpected_screen"
  expect job.on("MENU") == "send [3]enter"
}

test "the screen that a move or a page turn leads to is awaited too" {
  awaited = each("ASK HISTORY", "HISTORY")
  chart = Chart.new(also_submitting(awaited, bank.clear))
  var job = Job.start(chart, "history", [given("account", "17")], limits)
  expect job.on("MENU") == "send [2]enter"
  if awaited == "HISTORY" {
    expect job.on("ASK HISTORY") == "send [17  ]enter" and job.on(first_page) == "send forward"
  }

  expect job.on(notice) == "reconnect unexpected_screen"
}

test "a first step is held back too, even if it's the submit, unless its checks fail anyway" {
  var description = also_submitting("MENU", bank.post)
  var route = bank.payment()
  _ = route.steps.remove(0)
  description.tasks = [Task { name: "confirm", route }]

  // This task starts on the confirmation, so a move has to lead there.
  bank.screen_named(edit description, "MENU").moves[2].to = "CONFIRM"

  var job = Job.start(Chart.new(description), "confirm", details(), limits)
  expect job.on("BALANCE") == "send back"
  (screen, trouble) = each((confirm, "unexpected_screen"), ("CONFIRM|99", "wrong_value"))
  expect job.on(screen) == "reconnect {trouble}"
  expect job.on(confirm) == "submit post"
}

test "after the submit, a key that's held back leads to the lookup or a person" {
  (key, screen) = each((bank.clear, notice), (bank.enter, "MENU"), (bank.enter, "ASK HISTORY"))
  task = each("pay", "pay blind")
  var job = Job.start(Chart.new(also_submitting("POSTED", key)), task, details(), limits)
  expect job.on("PAY") == fill_form and job.on(confirm) == "submit post"
  if task == "pay blind" {
    expect job.on(screen) == "person unexpected_screen"
    return
  }

  expect job.on(screen) == "reconnect unexpected_screen"
  for _ in 0..2 { expect job.on_timeout() == "reconnect no_answer" }
  expect job.on("ASK HISTORY") == "send [17  ]enter"
  expect job.on("HISTORY|17|R1    9.50") == "found 17 R1,9.50"
}

test "a notice that always comes before the confirmation can be mapped as a step" {
  var description = bank.description(), route = bank.payment()
  route.steps.insert(1, Step { screen: "NOTICE", key: bank.enter })
  description.tasks = [Task { name: "pay", route }]
  bank.use_enter_throughout(edit description)
  bank.screen_named(edit description, "NOTICE").dismiss_key = none

  var job =
    Job.start(Chart.new(description), "pay", details(), Limits { ..limits, max_surprises: 0 })
  expect job.on("PAY") == fill_form and job.on(notice) == "send enter"
  expect job.on(confirm) == "submit enter" and job.on("POSTED|R1|0042") == "done R1,0042"
}

test "a row is picked on the first page that has it, through repaints and notices" {
  var job = opening("A4")
  expect job.on(first_page) == "send forward" and job.on(first_page) == "wait unchanged_screen"
  expect job.on(notice) == "send clear" and job.picks(second_page, 4)
  expect job.on("HISTORY|17|A3    3.00|A4    4.00      S") == "wait unchanged_screen"
  expect job.on("DETAILS|17|4.00|A4") == "done 17,4.00,A4,"
}

test "a blank row doesn't move the selection" {
  var job = opening("A2")
  expect job.picks("HISTORY|17||A2    2.00", 4)
}

test "a row that's there twice, or not at all, ends the job" {
  var job = opening("A3")
  expect job.on(first_page) == "send forward"
  (page, outcome) = each(
    ("HISTORY|17|A3    3.00|A3    3.00", "failed several_rows"),
    ("HISTORY|17|A3    3.00|A3    4.00|END", "failed several_rows"),
    (last_page, "failed no_such_row"),
  )
  expect job.on(page) == outcome and job.on(second_page) == outcome
}

test "a page with another account or somebody's selection gets no keys" {
  var job = opening("A4")
  expect job.on("HISTORY|17|A1    1.00      __|A2    2.00       _") == "send forward"
  page = each(
    "HISTORY|18|A3    3.00|A4    4.00",
    "HISTORY|17|A3    3.00      _D|A4    4.00",
    "HISTORY|17|A3    3.00|A4    4.00      S",
    "HISTORY|17|A3    3.00|                D",
  )
  expect job.on(page) == "reconnect wrong_value"
}

test "a pick that's broken off begins again, with all of its page turns" {
  var job = opening("A5")
  expect job.on(first_page) == "send forward" and job.on(second_page) == "send forward"
  match each(0..3) {
    0 => expect job.on(first_page) == "reconnect page_out_of_order"
    1 => expect job.on_timeout() == "reconnect no_answer"
    else => expect job.on("REFUSED|TRY LATER") == "reconnect unexpected_screen"
  }

  expect job.on("ASK HISTORY") == "send [17  ]enter" and job.on(first_page) == "send forward"
  expect job.on(second_page) == "send forward"
  if each(true, false) {
    expect job.picks(last_page, 3)
  } else {
    expect job.on("HISTORY|17|A6    6.00") == "failed too_many_pages"
  }
}

test "a stray screen during a page turn costs a new session and one surprise" {
  (started, ending) =
    each((on_first_page(), "failed"), (opening("A5"), "failed"), (looking_up(), "person"))
  var job = copy started
  job.go_through([first_page])
  stray = each("ASK HISTORY", "MENU", "LOCKED", "REFUSED|TRY LATER")
  expect job.on(stray) == "reconnect unexpected_screen"
  job.go_through(["ASK HISTORY", first_page])
  expect job.on(notice) == "send clear" and job.on("ABEND") == "wait unknown_screen"
  expect job.on(stray) == "{ending} unexpected_screen"
}

test "each list on a route is read afresh, and only the goal's is in the outcome" {
  var route = bank.opening(bank.pick())
  leave = Step { screen: "DETAILS", key: bank.enter }
  route.steps = route.steps + [leave, route.steps[1], leave]
  route.goal = "HISTORY"
  var job = picking(route, "A5")
  for _ in 0..2 {
    expect job.on(first_page) == "send forward" and job.on(second_page) == "send forward"
    expect job.picks(last_page, 3) and job.on(last_page) == "wait unchanged_screen"
    expect job.on("DETAILS") == "send enter"
  }

  expect job.on(first_page) == "send forward" and job.on(second_page) == "send forward"
  expect job.on(last_page) == "done 17 A1,1.00 A2,2.00 A3,3.00 A4,4.00 A5,5.00"
}

fn Job.dismisses_busy(edit self) -> Bool { @on("BUSY") == "send clear" }

test "a move or a step that was dropped is sent once more, for just the notice's surprise" {
  var job = ask("balance")
  for (screen, keys) in [("MENU", "send [1]enter"), ("ASK BALANCE", "send [17  ]enter")] {
    expect job.on(screen) == keys and job.on(screen) == "wait unchanged_screen"
    expect job.dismisses_busy()
    expect job.on(screen) == keys and job.on(screen) == "wait unchanged_screen"
  }

  expect job.on("BALANCE|17|1.00") == "done 17,1.00"
}

test "dropped keys are sent again through other notices and waits, but a dismissal isn't" {
  var job = pay("pay")
  expect job.on("PAY") == fill_form
  notices = ["BUSY", notice]
  for screen in notices { expect job.on(screen) == "send clear" }
  for screen in notices { expect job.on(screen) == "wait unchanged_screen" }
  expect job.on("ABEND") == "wait unknown_screen"
  expect job.on("PAY") == fill_form and job.on(confirm) == "submit post"
}

test "keys aren't sent again if a busy notice may only have dropped a dismissal" {
  var job = ask("history")
  screen = each("MENU", "ASK HISTORY", first_page)
  if screen == first_page { job.go_through(["ASK HISTORY"]) }
  expect job.on(screen).starts_with("send")
  expect job.on(notice) == "send clear" and job.dismisses_busy()
  expect job.on(screen) == "wait unchanged_screen"
  expect job.on(each(notice, "BUSY")) == "wait unchanged_screen"
}

test "keys that were sent again go by the first notice since then" {
  var job = ask("balance", 4)
  job.go_through(["MENU", "BUSY", notice])
  expect job.on("MENU") == "send [1]enter"
  (notices, action) =
    each((["BUSY", notice], "send [1]enter"), ([notice, "BUSY"], "wait unchanged_screen"))
  job.go_through(notices)
  expect job.on("MENU") == action
}

test "an application that's always busy uses up the surprises" {
  var job = ask("balance")
  for _ in 0..2 {
    expect job.on("MENU") == "send [1]enter" and job.dismisses_busy()
  }

  expect job.on("MENU") == "send [1]enter" and job.on("BUSY") == "failed too_many_notices"
}

test "a busy notice doesn't carry over to later keys" {
  var job = ask("balance")
  if each(true, false) { expect job.on("MENU") == "send [1]enter" }
  expect job.dismisses_busy()
  (screen, keys) = each(("ASK BALANCE", "send [17  ]enter"), ("PAY", "send back"))
  expect job.on(screen) == keys and job.on(screen) == "wait unchanged_screen"
}

test "a busy notice doesn't carry over to a new session" {
  var job = ask("balance")
  expect job.on("MENU") == "send [1]enter" and job.dismisses_busy()
  expect job.on_timeout() == "reconnect no_answer"
  expect job.on("MENU") == "send [1]enter" and job.on("MENU") == "wait unchanged_screen"
}

// A job that has asked for a balance by a step that checks the account, and types nothing.
fn checking(take description: Description) -> Job {
  step = Step { screen: "ASK BALANCE", checks: [bank.input("account")], key: bank.enter }
  description.tasks[0].route.steps = [step]
  patient = Limits { ..limits, max_surprises: 3 }
  var job = Job.start(Chart.new(description), "balance", [given("account", "17")], patient)
  expect job.on("ASK BALANCE|17") == "send enter"
  job
}

test "a step's checks have to hold each time that it's sent again" {
  var job = checking(bank.description())
  if each(true, false) {
    expect job.dismisses_busy() and job.on("ASK BALANCE|17") == "send enter"
  }

  expect job.on("ASK BALANCE|18") == "wait unchanged_screen"
  expect job.dismisses_busy() and job.on("ASK BALANCE|18") == "reconnect wrong_value"
}

test "a submit is never sent again, though its lookup's keys are" {
  var job = submitted("pay")
  expect job.dismisses_busy() and job.on(each(confirm, "CONFIRM")) == "wait unchanged_screen"
  if each(true, false) {
    expect job.on("POSTED|R1|0042") == "done R1,0042"
    return
  }

  expect job.on_timeout() == "reconnect unchanged_screen"
  expect job.on("ASK HISTORY") == "send [17  ]enter" and job.dismisses_busy()
  expect job.on("ASK HISTORY") == "send [17  ]enter" and job.on(last_page) == "person not_found"
}

test "a step or a move isn't sent again if its key would submit on the awaited screen" {
  chart = Chart.new(also_submitting("CONFIRM", bank.enter))
  var job = Job.start(chart, "pay", details(), limits)
  expect job.on("PAY") == fill_form and job.dismisses_busy()
  expect job.on("PAY") == "wait unchanged_screen" and job.on(confirm) == "submit post"

  job = Job.start(Chart.new(also_submitting("MENU", bank.back)), "pay", details(), limits)
  expect job.on("BALANCE") == "send back" and job.dismisses_busy()
  expect job.on("BALANCE") == "wait unchanged_screen"

  job = checking(also_submitting("BALANCE", bank.enter))
  expect job.dismisses_busy() and job.on("ASK BALANCE|17") == "wait unchanged_screen"
  expect job.on("ASK BALANCE|18") == "reconnect wrong_value"
}

test "a selection is never typed again" {
  var job = opening("A4")
  expect job.on(first_page) == "send forward" and job.picks(second_page, 4)
  expect job.dismisses_busy()
  expect job.on(each(second_page, first_page, "HISTORY|18")) == "wait unchanged_screen"
  expect job.on("DETAILS|17|4.00|A4") == "done 17,4.00,A4,"
}

test "a page is turned again, at no cost in page turns, and isn't kept twice" {
  var job = on_first_page()
  expect job.dismisses_busy() and job.on(first_page) == "send forward"
  expect job.on(second_page) == "send forward" and job.dismisses_busy()
  expect job.on(second_page) == "send forward" and job.on(second_page) == "wait unchanged_screen"
  expect job.on(last_page) == "done 17 A1,1.00 A2,2.00 A3,3.00 A4,4.00 A5,5.00"
}

test "after a busy notice, any other page is handled as ever" {
  var job = if each(true, false) { looking_up() } else { opening("A5") }
  expect job.on(first_page) == "send forward" and job.dismisses_busy()
  if each(true, false) {
    expect job.on("HISTORY|18|A1    1.00|A2    2.00") == "reconnect wrong_value"
  } else {
    expect job.on(second_page) == "send forward" and job.on(second_page) == "wait unchanged_screen"
  }
}

test "a pick's page is turned again in either direction" {
  var job = picking(bank.opening(Pick { ..bank.pick(), back_key: bank.backward }), "A2")
  for (page, keys) in [(first_page, "send forward"), (last_page, "send backward")] {
    expect job.on(page) == keys and job.dismisses_busy()
    expect job.on(page) == keys and job.on(page) == "wait unchanged_screen"
  }

  expect job.picks(first_page, 4)
}

test "a page that comes back with somebody's selection isn't turned again" {
  var job = opening("A4")
  expect job.on(first_page) == "send forward" and job.dismisses_busy()
  expect job.on("{first_page}      D") == "reconnect wrong_value"
}

// A job that has turned page 1 of a numbered history, to read it, pick from it or look up a
// payment.
fn on_numbered_page() -> Job {
  var description = bank.description()
  bank.number_pages(edit description)
  description.tasks.push(Task { name: "open", only_reads: true, route: bank.opening(bank.pick()) })
  account: List<Input> = [given("account", "17")]
  (task, inputs) =
    each(("history", account), ("open", account + [given("reference", "A3")]), ("pay", details()))
  var job = Job.recover(Chart.new(description), task, inputs, limits)
  job.go_through(["ASK HISTORY"])
  expect job.on("HISTORY    1|17|A1    1.00|A2    2.00") == "send forward"
  job
}

test "a page that comes back with other records isn't turned again" {
  var job = on_numbered_page()
  records = each(
    "A2    2.00|A3    3.00",
    "A2    2.00|A1    1.00",
    "A1    1.00|A2    2.50",
    "A1    1.00",
    "",
  )
  (interruption, action) =
    each(("BUSY", "reconnect page_out_of_order"), (notice, "wait unchanged_screen"))
  expect job.on(interruption) == "send clear" and job.on("HISTORY    1|17|{records}") == action
}

test "a page that's turned again is compared with what was read, and not with a repaint" {
  var job = on_numbered_page()
  changed = "HISTORY    1|17|A2    2.00|A3    3.00"
  expect job.on(changed) == "wait unchanged_screen" and job.dismisses_busy()
  (page, action) = each(
    ("HISTORY    1|17|A1    1.00|A2    2.00", "send forward"),
    (changed, "reconnect page_out_of_order"),
  )
  expect job.on(page) == action
}
