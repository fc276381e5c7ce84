// The helpers that the tests in job/ share, and then the tests of starting a job and waiting.

import ./src/description { Binding, Description, Lookup, Pick, Route, Step, Task }
import ./src/display { Mark }
import ./tests/bank { given, paint }

// ---- Screens

const notice = "||||         NOTICE"

const first_page = "HISTORY|17|A1    1.00|A2    2.00"
const second_page = "HISTORY|17|A3    3.00|A4    4.00"
const last_page = "HISTORY|17|A5    5.00||END"

const confirm = "CONFIRM|17|9.50|R1"
const fill_form = "send [17  ][9.50  ][R1   ]enter"

// ---- Showing a job its screens

// Shows the job a screen, whose rows are given with | between them, and sums up what it does.
fn Job.on(edit self, rows: Str) -> Text { summary(@see(paint(rows.split('|').list()))) }

fn Job.on_timeout(edit self) -> Text { summary(@timed_out()) }

// Shows the job each of these screens, or reports a timeout. None may end it or have it submit.
fn Job.go_through(edit self, events: [Str]) {
  for event in events {
    action = if event == "timeout" { @on_timeout() } else { @on(event) }
    expect action.cut(' ').0 is "send" | "wait" | "reconnect"
  }
}

// Whether the job types an S in this row of the screen, and nothing else, and presses Enter.
fn Job.picks(edit self, rows: Str, row: u16) -> Bool {
  @see(paint(rows.split('|').list())) == :send(Keystrokes {
    screen: "HISTORY",
    entries: [Entry { row, column: 17, text: "S " }],
    key: bank.enter,
  })
}

fn summary(action: Action) -> Text {
  match action {
    :send(keys) => "send {keys_summary(keys)}"
    :submit(keys) => "submit {keys_summary(keys)}"
    :wait(trouble) => "wait {trouble.name}"
    :reconnect(trouble) => "reconnect {trouble.name}"
    :finished(:done(reading)) => "done {reading_summary(reading)}"
    :finished(:found(reading)) => "found {reading_summary(reading)}"
    :finished(:refused(reading)) => "refused {reading_summary(reading)}"
    :finished(:failed(trouble)) => "failed {trouble.name}"
    :finished(:needs_person(trouble)) => "person {trouble.name}"
  }
}

fn keys_summary(keys: Keystrokes) -> Text {
  keys.entries.map(entry => "[{entry.text}]").join("") + bank.key_name(keys.key)
}

fn reading_summary(reading: Reading) -> Text {
  ([reading.fields.map(value => value.text)] + reading.rows).map(row => row.join(",")).join(" ")
}

// ---- New jobs

const limits = Limits { max_surprises: 2, max_page_turns: 2 }

fn details(reference: Str = "R1") -> List<Input> {
  [given("account", "17"), given("amount", "9.50"), given("reference", reference)]
}

fn ask(task: Str, max_surprises: u32 = 2) -> Job {
  Job.start(Chart.new(bank.description()), task, [given("account", "17")], Limits {
    ..limits,
    max_surprises,
  })
}

fn pay(task: Str) -> Job {
  Job.start(Chart.new(bank.description()), task, details(), limits)
}

// A job whose payment has another goal.
fn paying_toward(goal: Str, goal_checks: [Binding], first_steps: [Step] = []) -> Job {
  route = Route { steps: first_steps + bank.payment().steps, goal, goal_checks }
  chart = Chart.new(Description { ..bank.description(), tasks: [Task { name: "pay", route }] })
  Job.start(chart, "pay", details(), limits)
}

// The bank's map, with one more key that submits on this screen.
fn also_submitting(name: Str, key: Key) -> Description {
  var description = bank.description()
  edit screen = bank.screen_named(edit description, name)
  screen.submit_keys.push(key)
  screen.moves.retain(move => move.key != key)
  description
}

// ---- Jobs that are under way

fn on_first_page() -> Job {
  var job = ask("history")
  expect job.on("ASK HISTORY") == "send [17  ]enter" and job.on(first_page) == "send forward"
  job
}

fn submitted(task: Str) -> Job {
  var job = pay(task)
  expect job.on("PAY") == fill_form and job.on(confirm) == "submit post"
  job
}

// A job that has just asked for the history in which its payment would be.
fn looking_up() -> Job {
  var job = submitted("pay")
  expect job.on_timeout() == "reconnect no_answer" and job.on("ASK HISTORY") == "send [17  ]enter"
  job
}

// A job that has just asked for the history in which it's to pick.
fn picking(route: Route, reference: Str) -> Job {
  task = Task { name: "open", only_reads: true, route }
  chart = Chart.new(Description { ..bank.description(), tasks: [task] })
  inputs = [given("account", "17"), given("reference", reference)]
  var job = Job.start(chart, "open", inputs, limits)
  expect job.on("ASK HISTORY") == "send [17  ]enter"
  job
}

fn opening(reference: Str) -> Job { picking(bank.opening(bank.pick()), reference) }

// ---- Starting a job

test "an unknown task and a long value are refused at the start" {
  chart = Chart.new(bank.description())
  expect Job.start(chart, "loan", [], limits) fails StartError {
    problem: :no_such_task,
    name: "loan",
  }

  expect Job.start(chart, "balance", [given("account", "12345")], limits) fails StartError {
    problem: :too_long,
    name: "account",
  }
}

test "a value may have the map's extra characters, and no others" {
  chart = Chart.new(bank.description())
  var job = Job.start(chart, "pay", details("Rü"), limits)
  expect job.on("PAY") == "send [17  ][9.50  ][Rü   ]enter"
  expect job.on("CONFIRM|17|9.50|Rü") == "submit post"
  expect Job.start(chart, "pay", details("Rö"), limits) fails StartError {
    problem: :untypeable,
    name: "reference",
  }
}

test "a task whose record couldn't be told from others is refused" {
  chart = Chart.new(bank.description())
  expect Job.start(chart, "pay", details(each("", "  ")), limits) fails StartError {
    problem: :blank,
    name: "reference",
  }

  expect Job.start(chart, "pay blind", details(""), limits) succeeds
}

test "an input that a pick matches on has to fit its column, and can't be blank" {
  var description = bank.description(), route = bank.opening(bank.pick())
  route.steps[1].pick = Pick {
    ..bank.pick(),
    matches: [Binding { field: "reference", source: :input("earlier") }],
  }

  lookup = Lookup { route, matches: [bank.input("amount"), bank.input("reference")] }
  description.tasks = [
    Task { name: "open", only_reads: true, route },
    Task { name: "pay", route: bank.payment(), lookup },
  ]
  chart = Chart.new(description)
  (task, others) = each(("open", List.filled(1, given("account", "17"))), ("pay", details()))
  expect Job.start(chart, task, others + [given("earlier", "12345")], limits) succeeds

  (value, problem) = each(("", "blank"), ("  ", "blank"), ("123456", "too_long"))
  expect Job.start(chart, task, others + [given("earlier", value)], limits) fails StartError(e)
    and e.problem.name == problem
    and e.name == "earlier"
}

// ---- Waiting

test "nothing is typed into an unknown, ambiguous or unchanged screen" {
  var job = ask("balance", 0)
  expect job.on("MENU") == "send [1]enter"
  expect job.on("PLEASE WAIT") == "wait unknown_screen"
  expect summary(job.see("ASK BALANCE")) == "wait unknown_screen"
  expect job.on("ASK BALANCE||||         NOTICE") == "wait ambiguous_screen"
  expect job.on("MENU|1") == "wait unchanged_screen"
  expect job.on("ASK BALANCE") == "send [17  ]enter"
}

test "a timeout isn't blamed on a screen that came before the latest keys" {
  var job = ask("balance")
  expect job.on("PLEASE WAIT") == "wait unknown_screen" and job.on("MENU") == "send [1]enter"
  expect job.on_timeout() == "reconnect no_answer"
}
