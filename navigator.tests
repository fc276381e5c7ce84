import ./src/description { Binding, Description, Lookup, Pick, Route, Step, Task }
import ./src/display { Mark }
import ./tests/bank { given, paint }

const limits = Limits { max_surprises: 2, max_page_turns: 2 }

fn ask(task: Str, max_surprises: u32 = 2) -> Job {
  Job.start(Chart.new(bank.description()), task, [given("account", "17")], Limits {
    ..limits,
    max_surprises,
  })
}

// Shows the job a screen, whose rows are given with | between them, and sums up what it does.
fn Job.on(edit self, rows: Str) -> Text { summary(@see(paint(rows.split('|').list()))) }

fn Job.on_timeout(edit self) -> Text { summary(@timed_out()) }

fn summary(action: Action) -> Text {
  match action {
    :send(keys) => "send {keys_summary(keys)}"
    :submit(keys) => "submit {keys_summary(keys)}"
    :wait(trouble) => "wait {trouble.name}"
    :reconnect(trouble) => "reconnect {trouble.name}"
    :finished(:done(reading)) => "done {reading_summary(reading)}"
    :finished(:found(reading)) => "found {reading_summary(reading)}"
    :finished(:refused(reading)) => "refused {reading_summary(reading)}"
    :finished(:failed(trouble)) => "failed {trouble.name}"
    :finished(:needs_person(trouble)) => "person {trouble.name}"
  }
}

fn keys_summary(keys: Keystrokes) -> Text {
  keys.entries.map(entry => "[{entry.text}]").join("") + bank.key_name(keys.key)
}

fn reading_summary(reading: Reading) -> Text {
  ([reading.fields.map(value => value.text)] + reading.rows).map(row => row.join(",")).join(" ")
}

test "a job finds its way, fills in the form and reads the answer" {
  var job = ask("balance", 0)
  expect job.on("SIGN ON") == "send [GW  ][PW1 ]enter"
  expect job.on("MENU") == "send [1]enter"
  expect job.on("ASK BALANCE|9999") == "send [17  ]enter"
  expect job.see(paint(["BALANCE", "17", "  25.00"])) is :finished(:done(reading))
    and reading.screen == "BALANCE"
    and reading.field("balance") == "25.00"
    and reading.field("name") is none

  expect job.on("MENU") == "done 17,25.00" and job.on_timeout() == "done 17,25.00"
  expect job.give_up() is :done(_)
}

test "an unknown task and a long value are refused at the start" {
  chart = Chart.new(bank.description())
  expect Job.start(chart, "loan", [], limits) fails StartError {
    problem: :no_such_task,
    name: "loan",
  }

  expect Job.start(chart, "balance", [given("account", "12345")], limits) fails StartError {
    problem: :too_long,
    name: "account",
  }
}

test "an answer or a refusal that was left on the screen isn't taken" {
  var job = ask("balance", 0)
  expect job.on(each("BALANCE|17|1.00", "REFUSED|NO SUCH ACCOUNT")) == "send back"
}

test "nothing is typed into an unknown, ambiguous or unchanged screen" {
  var job = ask("balance", 0)
  expect job.on("MENU") == "send [1]enter"
  expect job.on("PLEASE WAIT") == "wait unknown_screen"
  expect summary(job.see("ASK BALANCE")) == "wait unknown_screen"
  expect job.on("ASK BALANCE||||         NOTICE") == "wait ambiguous_screen"
  expect job.on("MENU|1") == "wait unchanged_screen"
  expect job.on("ASK BALANCE") == "send [17  ]enter"
}

test "a timeout asks for a new session, until the surprises run out" {
  var job = ask("balance")
  expect job.on("ASK BALANCE") == "send [17  ]enter"
  expect job.on("ABEND") == "wait unknown_screen"
  expect job.on_timeout() == "reconnect unknown_screen"
  expect job.on("ASK BALANCE") == "send [17  ]enter"
  expect job.on_timeout() == "reconnect no_answer"
  expect job.on("BALANCE|17|1.00") == "send back"
  expect job.on_timeout() == "failed no_answer"
}

const notice = "||||         NOTICE"

test "a notice is dismissed once, and the job goes on where it was" {
  var job = ask("balance")
  expect job.on("ASK BALANCE") == "send [17  ]enter"
  expect job.on(notice) == "send clear"
  expect job.on(notice) == "wait unchanged_screen"
  expect job.on("BALANCE|17|1.00") == "done 17,1.00"

  var impatient = ask("balance", 0)
  expect impatient.on(notice) == "failed too_many_notices"
}

test "a notice that comes back from under another isn't dismissed again" {
  var description = bank.description()
  marks = [Mark { row: 1, column: 1, text: "MAIL" }]
  description.screens.push(Screen { name: "MAIL", marks, dismiss_key: bank.enter })
  var job = Job.start(Chart.new(description), "balance", [given("account", "17")], limits)
  expect job.on("MENU") == "send [1]enter"
  expect job.on("MAIL") == "send enter" and job.on(notice) == "send clear"
  expect job.on("MAIL") == "wait unchanged_screen" and job.on("MENU") == "wait unchanged_screen"
  expect job.on_timeout() == "failed unchanged_screen"
}

test "after a wrong screen the job finds a new way" {
  var job = ask("balance", 1)
  expect job.on("ASK BALANCE") == "send [17  ]enter"
  expect job.on("SIGN ON") == "send [GW  ][PW1 ]enter"
  expect job.on("PAY") == "failed unexpected_screen"
}

test "a dead end, or another account's answer, asks for a new session" {
  var job = ask("balance")
  expect job.on("LOCKED") == "reconnect no_route"
  expect job.on("ASK BALANCE") == "send [17  ]enter"
  expect job.on("BALANCE|170|1.00") == "reconnect wrong_value"
  expect job.give_up() == :failed(:interrupted) and job.on("MENU") == "failed interrupted"
}

test "the application may refuse" {
  var job = ask("balance")
  expect job.on("ASK BALANCE") == "send [17  ]enter"
  expect job.on("REFUSED|NO SUCH ACCOUNT") == "refused NO SUCH ACCOUNT"
}

const first_page = "HISTORY|17|A1    1.00|A2    2.00"
const second_page = "HISTORY|17|A3    3.00|A4    4.00"
const last_page = "HISTORY|17|A5    5.00||END"

fn on_first_page() -> Job {
  var job = ask("history")
  expect job.on("ASK HISTORY") == "send [17  ]enter" and job.on(first_page) == "send forward"
  job
}

test "a list is read to its end, through repaints and notices" {
  var job = on_first_page()
  expect job.on(first_page) == "wait unchanged_screen"
  expect job.on(notice) == "send clear"
  expect job.on(second_page) == "send forward"
  expect job.on(last_page) == "done 17 A1,1.00 A2,2.00 A3,3.00 A4,4.00 A5,5.00"
  expect job.give_up() is :done(reading) and reading.columns == ["reference", "amount"]
}

test "a list that's broken off is read again from its start" {
  var job = on_first_page()
  expect job.on(second_page) == "send forward"
  match each(0..4) {
    0 => expect job.on(first_page) == "reconnect page_out_of_order"
    1 => expect job.on(notice) == "send clear"
      and job.on(second_page) == "wait unchanged_screen"
      and job.on_timeout() == "reconnect unchanged_screen"
    2 => expect job.on("HISTORY|18|B5    5.00||END") == "reconnect wrong_value"
    else => expect job.on("REFUSED|TRY LATER") == "reconnect unexpected_screen"
  }

  expect job.on("ASK HISTORY") == "send [17  ]enter" and job.on(first_page) == "send forward"
  expect job.on(last_page) == "done 17 A1,1.00 A2,2.00 A5,5.00"
}

test "a list that's too long fails, and isn't cut short" {
  var job = on_first_page()
  expect job.on(second_page) == "send forward"
  expect job.on("HISTORY|17|A5    5.00|A6    6.00") == "failed too_many_pages"
}

fn details(reference: Str = "R1") -> List<Input> {
  [given("account", "17"), given("amount", "9.50"), given("reference", reference)]
}

const confirm = "CONFIRM|17|9.50|R1"
const fill_form = "send [17  ][9.50  ][R1   ]enter"

fn pay(task: Str) -> Job {
  Job.start(Chart.new(bank.description()), task, details(), limits)
}

fn submitted(task: Str) -> Job {
  var job = pay(task)
  expect job.on("PAY") == fill_form and job.on(confirm) == "submit post"
  job
}

test "a payment is submitted, and its answer is read" {
  var job = submitted("pay blind")
  expect job.on(confirm) == "wait unchanged_screen" and job.on(notice) == "send clear"
  (answer, outcome) =
    each(("POSTED|R1|0042", "done R1,0042"), ("REFUSED|NO FUNDS", "refused NO FUNDS"))
  expect job.on(answer) == outcome
}

test "a form that comes back from under a notice isn't sent again" {
  var job = pay("pay blind")
  expect job.on("PAY") == fill_form and job.on(notice) == "send clear"
  expect job.on("PAY") == "wait unchanged_screen"
  expect job.on(confirm) == "submit post"
}

test "a submit's answer still counts after a notice and a repaint" {
  var job = submitted(each("pay", "pay blind"))
  expect job.on(notice) == "send clear"
  expect job.on(confirm) == "wait unchanged_screen"
  expect job.on("POSTED|R1|0042") == "done R1,0042"
}

test "a payment is only confirmed straight after the job's own form, with its own values" {
  var job = pay("pay blind")
  expect job.on(confirm) == "send back" and job.on("MENU") == "send [3]enter"
  expect job.on("PAY") == fill_form
  expect job.on("CONFIRM|17|99.50|R1") == "reconnect wrong_value"
  expect job.on("PAY") == fill_form
  expect job.give_up() == :failed(:interrupted) and job.on(confirm) == "failed interrupted"
}

test "a payment that's posted without its confirmation isn't made again" {
  var job = pay(each("pay", "pay blind"))
  expect job.on("PAY") == fill_form
  if each(false, true) { expect job.on(notice) == "send clear" }
  expect job.on("POSTED|R1|0042") == "person early_answer"
}

// Shows the job each of these screens, or reports a timeout. None may end it or have it submit.
fn Job.go_through(edit self, events: [Str]) {
  for event in events {
    action = if event == "timeout" { @on_timeout() } else { @on(event) }
    expect action.cut(' ').0 is "send" | "wait" | "reconnect"
  }
}

test "a payment that's shown as posted isn't made again, whatever came since its form" {
  var job = pay(each("pay", "pay blind"))
  expect job.on("PAY") == fill_form
  events: List<Str> = ["MENU", "PAY", "POSTED|R2|0041", "ABEND", "BUSY", notice, "timeout"]
  job.go_through([each(events), each(events)])
  expect job.on("POSTED|R1|0042") == "person early_answer"
}

// A job whose payment has another goal.
fn paying_toward(goal: Str, goal_checks: [Binding], first_steps: [Step] = []) -> Job {
  route = Route { steps: first_steps + bank.payment().steps, goal, goal_checks }
  chart = Chart.new(Description { ..bank.description(), tasks: [Task { name: "pay", route }] })
  Job.start(chart, "pay", details(), limits)
}

test "a goal that checks no input is only an early answer in a session that has had a step" {
  receipt = Binding { field: "receipt", source: :fixed("0042") }
  var job = paying_toward("POSTED", List.filled(each(0, 1), receipt))
  job.go_through(["PAY", each("timeout", "CONFIRM|99")])
  expect job.on("POSTED|R2|0042") == "send back"
  job.go_through(["MENU", "PAY", "MENU"])
  expect job.on("POSTED|R2|0042") == "person early_answer"
}

test "a goal that a move leads to is only an early answer in place of a step's screen" {
  var job = paying_toward("MENU", [])
  job.go_through(["PAY", each("timeout", "BALANCE"), "MENU", "PAY"])
  if each(true, false) {
    expect job.on("MENU") == "person early_answer"
  } else {
    expect job.on(confirm) == "submit post" and job.on("MENU") == "done "
  }
}

test "a goal that's also a step's screen is only an early answer in place of another step's" {
  step = Step { screen: "POSTED", key: bank.enter, leaves_alone: ["reference", "receipt"] }
  var job = paying_toward("POSTED", [bank.input("reference")], [step])
  job.go_through(["POSTED|R1", "timeout", "POSTED|R1"])
  expect job.on("POSTED|R1") == "wait unchanged_screen" and job.on("PAY") == fill_form
  expect job.on("POSTED|R1") == "person early_answer"
}

test "an earlier payment's answer doesn't stop a job" {
  var job = pay("pay")
  expect job.on("POSTED|R1|0041") == "send back" and job.on("MENU") == "send [3]enter"
  expect job.on("PAY") == fill_form and job.on("POSTED|R2|0042") == "send back"
}

// The refusal also shows an account and a reference, and not where any goal does.
fn chart_with_detailed_refusal() -> Chart {
  var description = bank.description()
  edit screen = bank.screen_named(edit description, "REFUSED")
  screen.fields.push(Field { name: "account", row: 3, column: 1, width: 4 })
  screen.fields.push(Field { name: "reference", row: 4, column: 1, width: 5 })
  Chart.new(description)
}

test "a refusal with another reference doesn't answer a step or the submit" {
  var job = Job.start(chart_with_detailed_refusal(), "pay blind", details(), limits)
  expect job.on("PAY") == fill_form and job.on("REFUSED|NO|17|R2") == "reconnect wrong_value"
  expect job.on("PAY") == fill_form and job.on(confirm) == "submit post"

  // This route's goal doesn't check the account.
  (refusal, outcome) = each(
    ("REFUSED|NO|17|R2", "person wrong_value"),
    ("REFUSED|NO|18|R1", "refused NO,18,R1"),
    ("REFUSED|NO", "refused NO,,"),
  )
  expect job.on(refusal) == outcome
}

test "a lookup's or a reading's refusal is compared with its own goal's inputs" {
  (task, inputs, refused) = each(
    ("pay", details(), "person lookup_refused"),
    ("history", List.filled(1, given("account", "17")), "refused NO,17,R2"),
  )
  var job = Job.recover(chart_with_detailed_refusal(), task, inputs, limits)
  job.go_through(["ASK HISTORY"])
  expect job.on("REFUSED|NO|18|R1") == "reconnect wrong_value"
  job.go_through(["ASK HISTORY"])
  expect job.on("REFUSED|NO|17|R2") == refused
}

test "a refusal's field isn't compared if the goal checks it against a fixed text" {
  route = Route {
    ..bank.payment(),
    goal_checks: [Binding { field: "reference", source: :fixed("R1") }],
    refusals: ["DETAILS"],
  }

  chart = Chart.new(Description { ..bank.description(), tasks: [Task { name: "pay", route }] })
  var job = Job.start(chart, "pay", details(), limits)
  expect job.on("PAY") == fill_form and job.on("DETAILS|||R2") == "refused ,,R2,"
}

test "with no lookup, an unclear outcome goes to a person" {
  var job = submitted("pay blind")
  match each(0..5) {
    0 => expect job.on_timeout() == "person no_answer"
    1 => expect job.on("PAY") == "person unexpected_screen"
    2 => expect job.on("POSTED|R2|0042") == "person wrong_value"
    3 => expect job.on(notice) == "send clear"
      and job.on(confirm) == "wait unchanged_screen"
      and job.on_timeout() == "person unchanged_screen"
    else => expect job.give_up() == :needs_person(:interrupted)
  }

  expect job.on(confirm).starts_with("person")
}

test "an unclear outcome is looked up, and the form isn't filled in again" {
  var job = submitted("pay")
  if each(true, false) { expect job.on_timeout() == "reconnect no_answer" }
  expect job.on("PAY") == "send back" and job.on("MENU") == "send [2]enter"
  expect job.on("ASK HISTORY") == "send [17  ]enter"
  expect job.on("HISTORY|17|R1    1.00|R2    9.50") == "send forward"
  (page, outcome) =
    each(("HISTORY|17|A1    1.00|R1    9.50", "found 17 R1,9.50"), (last_page, "person not_found"))
  expect job.on(page) == outcome
}

test "each kind of unclear answer is looked up" {
  var job = submitted("pay")
  answer = each("ABEND", "POSTED|R1|||         NOTICE", confirm, "POSTED|R2|0042", "LOCKED")
  var action = job.on(answer)
  if action.starts_with("wait") { action = job.on_timeout() }
  expect action.starts_with("reconnect") and job.on("ASK HISTORY") == "send [17  ]enter"
  expect job.on("HISTORY|17|R1    9.50") == "found 17 R1,9.50"
}

test "in a new session, an answer or a confirmation is somebody else's" {
  var job = submitted("pay")
  expect job.on_timeout() == "reconnect no_answer"
  expect job.on(each("POSTED|R1|0042", "REFUSED|NO FUNDS", confirm)) == "send back"
}

test "a lookup has its own surprises, and goes to a person when they run out" {
  var job = pay("pay")
  for _ in 0..2 { expect job.on_timeout() == "reconnect no_answer" }
  expect job.on("PAY") == fill_form and job.on(confirm) == "submit post"
  for _ in 0..3 { expect job.on_timeout() == "reconnect no_answer" }
  expect job.on_timeout() == "person no_answer"
}

test "a job that's recovered only looks its task up" {
  chart = Chart.new(bank.description())
  var job = Job.recover(chart, "pay", details(), limits)
  expect job.on("PAY") == "send back" and job.on("MENU") == "send [2]enter"
  expect job.on("ASK HISTORY") == "send [17  ]enter"
  expect job.on("REFUSED|TRY LATER") == "person lookup_refused"

  var blind = Job.recover(chart, "pay blind", details(), limits)
  expect blind.on("PAY") == "person interrupted"

  var reader = Job.recover(chart, "balance", [given("account", "17")], limits)
  expect reader.on("ASK BALANCE") == "send [17  ]enter" and reader.on("BALANCE|17|1") == "done 17,1"
}

test "a job that's recovered doesn't take a history that was left on the screen" {
  var job = Job.recover(Chart.new(bank.description()), "pay", details(), limits)
  expect job.on(each("HISTORY|17|R1    9.50||END", last_page)) == "send back"
}

test "a lookup may end on a screen with no list" {
  lookup = Lookup {
    route: bank.inquiry("ASK BALANCE", "BALANCE"),
    matches: [Binding { field: "balance", source: :input("reference") }],
  }

  var description = bank.description()
  description.tasks = [Task { name: "pay", route: bank.payment(), lookup }]
  var job = Job.recover(Chart.new(description), "pay", details(), limits)
  expect job.on("ASK BALANCE") == "send [17  ]enter"
  (screen, outcome) = each(("BALANCE|17|R1", "found 17,R1"), ("BALANCE|17|R2", "person not_found"))
  expect job.on(screen) == outcome
}

test "a task whose record couldn't be told from others is refused" {
  chart = Chart.new(bank.description())
  expect Job.start(chart, "pay", details(each("", "  ")), limits) fails StartError {
    problem: :blank,
    name: "reference",
  }

  expect Job.start(chart, "pay blind", details(""), limits) succeeds
}

test "a notice that hides the submit's answer leads to the lookup, even with no surprises left" {
  var job = pay("pay")
  for _ in 0..2 { expect job.on_timeout() == "reconnect no_answer" }
  expect job.on("PAY") == fill_form and job.on(confirm) == "submit post"
  expect job.on(notice) == "reconnect too_many_notices"
  expect job.on("MENU") == "send [2]enter"
}

test "a confirmation that differs in any one value isn't submitted" {
  var job = pay("pay")
  expect job.on("PAY") == fill_form
  other = each("CONFIRM|18|9.50|R1", "CONFIRM|17|9.5|R1", "CONFIRM|17|9.50|R12", "CONFIRM|17|9.50")
  expect job.on(other) == "reconnect wrong_value"
}

// A job that has just asked for the history in which its payment would be.
fn looking_up() -> Job {
  var job = submitted("pay")
  expect job.on_timeout() == "reconnect no_answer" and job.on("ASK HISTORY") == "send [17  ]enter"
  job
}

test "a record in another account's history isn't the task's" {
  var job = looking_up()
  if each(true, false) { expect job.on(first_page) == "send forward" }
  expect job.on("HISTORY|18|R1    9.50||END") == "reconnect wrong_value"
}

test "notices use up a lookup's surprises" {
  var job = looking_up()
  expect job.on(notice) == "send clear" and job.on(first_page) == "send forward"
  expect job.on(notice) == "send clear" and job.on(second_page) == "send forward"
  expect job.on(notice) == "person too_many_notices"
}

test "a lookup turns no more pages than it may, and still searches the last" {
  var job = looking_up()
  expect job.on(first_page) == "send forward" and job.on(second_page) == "send forward"
  (page, outcome) = each(
    ("HISTORY|17|A5    5.00|A6    6.00", "person too_many_pages"),
    ("HISTORY|17|A5    5.00|R1    9.50", "found 17 R1,9.50"),
  )
  expect job.on(page) == outcome
}

test "a lookup gives every row of the page that matches" {
  var job = looking_up()
  expect job.on("HISTORY|17|R1    9.50|R1    9.50") == "found 17 R1,9.50 R1,9.50"
}

test "a value may have the map's extra characters, and no others" {
  chart = Chart.new(bank.description())
  var job = Job.start(chart, "pay", details("Rü"), limits)
  expect job.on("PAY") == "send [17  ][9.50  ][Rü   ]enter"
  expect job.on("CONFIRM|17|9.50|Rü") == "submit post"
  expect Job.start(chart, "pay", details("Rö"), limits) fails StartError {
    problem: :untypeable,
    name: "reference",
  }
}

test "a timeout isn't blamed on a screen that came before the latest keys" {
  var job = ask("balance")
  expect job.on("PLEASE WAIT") == "wait unknown_screen" and job.on("MENU") == "send [1]enter"
  expect job.on_timeout() == "reconnect no_answer"
}

// The bank's map, with one more key that submits on this screen.
fn also_submitting(name: Str, key: Key) -> Description {
  var description = bank.description()
  edit screen = bank.screen_named(edit description, name)
  screen.submit_keys.push(key)
  screen.moves.retain(move => move.key != key)
  description
}

test "a key that would submit on the awaited screen costs a new session and one surprise" {
  (key, screen) = each((bank.clear, notice), (bank.enter, "MENU"), (bank.back, "BALANCE"))
  var job = Job.start(Chart.new(also_submitting("CONFIRM", key)), "pay", details(), limits)
  for _ in 0..2 {
    expect job.on("PAY") == fill_form and job.on(screen) == "reconnect unexpected_screen"
  }

  expect job.on("PAY") == fill_form and job.on(screen) == "failed unexpected_screen"
}

test "a screen is awaited through other notices and repaints, but not in a new session" {
  var job = Job.start(Chart.new(also_submitting("CONFIRM", bank.enter)), "pay", details(), limits)
  expect job.on("PAY") == fill_form and job.on(notice) == "send clear"
  expect job.on("PAY") == "wait unchanged_screen" and job.on("ABEND") == "wait unknown_screen"
  expect job.on("MENU") == "reconnect unexpected_screen"
  expect job.on("MENU") == "send [3]enter"
}

test "the screen that a move or a page turn leads to is awaited too" {
  awaited = each("ASK HISTORY", "HISTORY")
  chart = Chart.new(also_submitting(awaited, bank.clear))
  var job = Job.start(chart, "history", [given("account", "17")], limits)
  expect job.on("MENU") == "send [2]enter"
  if awaited == "HISTORY" {
    expect job.on("ASK HISTORY") == "send [17  ]enter" and job.on(first_page) == "send forward"
  }

  expect job.on(notice) == "reconnect unexpected_screen"
}

test "a first step is held back too, even if it's the submit, unless its checks fail anyway" {
  var description = also_submitting("MENU", bank.post)
  var route = bank.payment()
  _ = route.steps.remove(0)
  description.tasks = [Task { name: "confirm", route }]

  // This task starts on the confirmation, so a move has to lead there.
  bank.screen_named(edit description, "MENU").moves[2].to = "CONFIRM"

  var job = Job.start(Chart.new(description), "confirm", details(), limits)
  expect job.on("BALANCE") == "send back"
  (screen, trouble) = each((confirm, "unexpected_screen"), ("CONFIRM|99", "wrong_value"))
  expect job.on(screen) == "reconnect {trouble}"
  expect job.on(confirm) == "submit post"
}

test "after the submit, a key that's held back leads to the lookup or a person" {
  (key, screen) = each((bank.clear, notice), (bank.enter, "MENU"), (bank.enter, "ASK HISTORY"))
  task = each("pay", "pay blind")
  var job = Job.start(Chart.new(also_submitting("POSTED", key)), task, details(), limits)
  expect job.on("PAY") == fill_form and job.on(confirm) == "submit post"
  if task == "pay blind" {
    expect job.on(screen) == "person unexpected_screen"
    return
  }

  expect job.on(screen) == "reconnect unexpected_screen"
  for _ in 0..2 { expect job.on_timeout() == "reconnect no_answer" }
  expect job.on("ASK HISTORY") == "send [17  ]enter"
  expect job.on("HISTORY|17|R1    9.50") == "found 17 R1,9.50"
}

test "a notice that always comes before the confirmation can be mapped as a step" {
  var description = bank.description(), route = bank.payment()
  route.steps.insert(1, Step { screen: "NOTICE", key: bank.enter })
  description.tasks = [Task { name: "pay", route }]
  bank.use_enter_throughout(edit description)
  bank.screen_named(edit description, "NOTICE").dismiss_key = none

  var job =
    Job.start(Chart.new(description), "pay", details(), Limits { ..limits, max_surprises: 0 })
  expect job.on("PAY") == fill_form and job.on(notice) == "send enter"
  expect job.on(confirm) == "submit enter" and job.on("POSTED|R1|0042") == "done R1,0042"
}

test "an input that a pick matches on has to fit its column, and can't be blank" {
  var description = bank.description(), route = bank.opening(bank.pick())
  route.steps[1].pick = Pick {
    ..bank.pick(),
    matches: [Binding { field: "reference", source: :input("earlier") }],
  }

  lookup = Lookup { route, matches: [bank.input("amount"), bank.input("reference")] }
  description.tasks = [
    Task { name: "open", only_reads: true, route },
    Task { name: "pay", route: bank.payment(), lookup },
  ]
  chart = Chart.new(description)
  (task, others) = each(("open", List.filled(1, given("account", "17"))), ("pay", details()))
  expect Job.start(chart, task, others + [given("earlier", "12345")], limits) succeeds

  (value, problem) = each(("", "blank"), ("  ", "blank"), ("123456", "too_long"))
  expect Job.start(chart, task, others + [given("earlier", value)], limits) fails StartError(e)
    and e.problem.name == problem
    and e.name == "earlier"
}

// A job that has just asked for the history in which it's to pick.
fn picking(route: Route, reference: Str) -> Job {
  task = Task { name: "open", only_reads: true, route }
  chart = Chart.new(Description { ..bank.description(), tasks: [task] })
  inputs = [given("account", "17"), given("reference", reference)]
  var job = Job.start(chart, "open", inputs, limits)
  expect job.on("ASK HISTORY") == "send [17  ]enter"
  job
}

fn opening(reference: Str) -> Job { picking(bank.opening(bank.pick()), reference) }

// Whether the job types an S in this row of the screen, and nothing else, and presses Enter.
fn Job.picks(edit self, rows: Str, row: u16) -> Bool {
  @see(paint(rows.split('|').list())) == :send(Keystrokes {
    screen: "HISTORY",
    entries: [Entry { row, column: 17, text: "S " }],
    key: bank.enter,
  })
}

test "a row is picked on the first page that has it, through repaints and notices" {
  var job = opening("A4")
  expect job.on(first_page) == "send forward" and job.on(first_page) == "wait unchanged_screen"
  expect job.on(notice) == "send clear" and job.picks(second_page, 4)
  expect job.on("HISTORY|17|A3    3.00|A4    4.00      S") == "wait unchanged_screen"
  expect job.on("DETAILS|17|4.00|A4") == "done 17,4.00,A4,"
}

test "a blank row doesn't move the selection" {
  var job = opening("A2")
  expect job.picks("HISTORY|17||A2    2.00", 4)
}

test "a row that's there twice, or not at all, ends the job" {
  var job = opening("A3")
  expect job.on(first_page) == "send forward"
  (page, outcome) = each(
    ("HISTORY|17|A3    3.00|A3    3.00", "failed several_rows"),
    ("HISTORY|17|A3    3.00|A3    4.00|END", "failed several_rows"),
    (last_page, "failed no_such_row"),
  )
  expect job.on(page) == outcome and job.on(second_page) == outcome
}

test "a page with another account or somebody's selection gets no keys" {
  var job = opening("A4")
  expect job.on("HISTORY|17|A1    1.00      __|A2    2.00       _") == "send forward"
  page = each(
    "HISTORY|18|A3    3.00|A4    4.00",
    "HISTORY|17|A3    3.00      _D|A4    4.00",
    "HISTORY|17|A3    3.00|A4    4.00      S",
    "HISTORY|17|A3    3.00|                D",
  )
  expect job.on(page) == "reconnect wrong_value"
}

test "a search that's broken off begins again, with all of its page turns" {
  var job = opening("A5")
  expect job.on(first_page) == "send forward" and job.on(second_page) == "send forward"
  match each(0..3) {
    0 => expect job.on(first_page) == "reconnect page_out_of_order"
    1 => expect job.on_timeout() == "reconnect no_answer"
    else => expect job.on("REFUSED|TRY LATER") == "reconnect unexpected_screen"
  }

  expect job.on("ASK HISTORY") == "send [17  ]enter" and job.on(first_page) == "send forward"
  expect job.on(second_page) == "send forward"
  if each(true, false) {
    expect job.picks(last_page, 3)
  } else {
    expect job.on("HISTORY|17|A6    6.00") == "failed too_many_pages"
  }
}

test "a stray screen during a page turn costs a new session and one surprise" {
  (started, ending) =
    each((on_first_page(), "failed"), (opening("A5"), "failed"), (looking_up(), "person"))
  var job = copy started
  job.go_through([first_page])
  stray = each("ASK HISTORY", "MENU", "LOCKED", "REFUSED|TRY LATER")
  expect job.on(stray) == "reconnect unexpected_screen"
  job.go_through(["ASK HISTORY", first_page])
  expect job.on(notice) == "send clear" and job.on("ABEND") == "wait unknown_screen"
  expect job.on(stray) == "{ending} unexpected_screen"
}

test "an early answer counts during a page turn too" {
  steps = bank.opening(bank.pick()).steps
  goal = each("POSTED", "MENU")
  var job = paying_toward(goal, [], steps)
  expect job.on("ASK HISTORY") == "send [17  ]enter" and job.on(first_page) == "send forward"
  expect job.on(goal) == "person early_answer"
}

test "the application may refuse the step before a pick, or the pick" {
  var job = opening("A3")
  if each(true, false) {
    expect job.on(first_page) == "send forward" and job.picks(second_page, 3)
  }

  expect job.on("REFUSED|NO ACCESS") == "refused NO ACCESS"
}

test "each list on a route is read afresh, and only the goal's is in the outcome" {
  var route = bank.opening(bank.pick())
  leave = Step { screen: "DETAILS", key: bank.enter }
  route.steps = route.steps + [leave, route.steps[1], leave]
  route.goal = "HISTORY"
  var job = picking(route, "A5")
  for _ in 0..2 {
    expect job.on(first_page) == "send forward" and job.on(second_page) == "send forward"
    expect job.picks(last_page, 3) and job.on(last_page) == "wait unchanged_screen"
    expect job.on("DETAILS") == "send enter"
  }

  expect job.on(first_page) == "send forward" and job.on(second_page) == "send forward"
  expect job.on(last_page) == "done 17 A1,1.00 A2,2.00 A3,3.00 A4,4.00 A5,5.00"
}

fn Job.dismisses_busy(edit self) -> Bool { @on("BUSY") == "send clear" }

test "a move or a step that was dropped is sent once more, for just the notice's surprise" {
  var job = ask("balance")
  for (screen, keys) in [("MENU", "send [1]enter"), ("ASK BALANCE", "send [17  ]enter")] {
    expect job.on(screen) == keys and job.on(screen) == "wait unchanged_screen"
    expect job.dismisses_busy()
    expect job.on(screen) == keys and job.on(screen) == "wait unchanged_screen"
  }

  expect job.on("BALANCE|17|1.00") == "done 17,1.00"
}

test "dropped keys are sent again through other notices and waits, but a dismissal isn't" {
  var job = pay("pay")
  expect job.on("PAY") == fill_form
  notices = ["BUSY", notice]
  for screen in notices { expect job.on(screen) == "send clear" }
  for screen in notices { expect job.on(screen) == "wait unchanged_screen" }
  expect job.on("ABEND") == "wait unknown_screen"
  expect job.on("PAY") == fill_form and job.on(confirm) == "submit post"
}

test "keys aren't sent again if a busy notice may only have dropped a dismissal" {
  var job = ask("history")
  screen = each("MENU", "ASK HISTORY", first_page)
  if screen == first_page { job.go_through(["ASK HISTORY"]) }
  expect job.on(screen).starts_with("send")
  expect job.on(notice) == "send clear" and job.dismisses_busy()
  expect job.on(screen) == "wait unchanged_screen"
  expect job.on(each(notice, "BUSY")) == "wait unchanged_screen"
}

test "keys that were sent again go by the first notice since then" {
  var job = ask("balance", 4)
  job.go_through(["MENU", "BUSY", notice])
  expect job.on("MENU") == "send [1]enter"
  (notices, action) =
    each((["BUSY", notice], "send [1]enter"), ([notice, "BUSY"], "wait unchanged_screen"))
  job.go_through(notices)
  expect job.on("MENU") == action
}

test "an application that's always busy uses up the surprises" {
  var job = ask("balance")
  for _ in 0..2 {
    expect job.on("MENU") == "send [1]enter" and job.dismisses_busy()
  }

  expect job.on("MENU") == "send [1]enter" and job.on("BUSY") == "failed too_many_notices"
}

test "a busy notice doesn't carry over to later keys" {
  var job = ask("balance")
  if each(true, false) { expect job.on("MENU") == "send [1]enter" }
  expect job.dismisses_busy()
  (screen, keys) = each(("ASK BALANCE", "send [17  ]enter"), ("PAY", "send back"))
  expect job.on(screen) == keys and job.on(screen) == "wait unchanged_screen"
}

test "a busy notice doesn't carry over to a new session" {
  var job = ask("balance")
  expect job.on("MENU") == "send [1]enter" and job.dismisses_busy()
  expect job.on_timeout() == "reconnect no_answer"
  expect job.on("MENU") == "send [1]enter" and job.on("MENU") == "wait unchanged_screen"
}

// A job that has asked for a balance by a step that checks the account, and types nothing.
fn checking(take description: Description) -> Job {
  step = Step { screen: "ASK BALANCE", checks: [bank.input("account")], key: bank.enter }
  description.tasks[0].route.steps = [step]
  patient = Limits { ..limits, max_surprises: 3 }
  var job = Job.start(Chart.new(description), "balance", [given("account", "17")], patient)
  expect job.on("ASK BALANCE|17") == "send enter"
  job
}

test "a step's checks have to hold each time that it's sent again" {
  var job = checking(bank.description())
  if each(true, false) {
    expect job.dismisses_busy() and job.on("ASK BALANCE|17") == "send enter"
  }

  expect job.on("ASK BALANCE|18") == "wait unchanged_screen"
  expect job.dismisses_busy() and job.on("ASK BALANCE|18") == "reconnect wrong_value"
}

test "a submit is never sent again, though its lookup's keys are" {
  var job = submitted("pay")
  expect job.dismisses_busy() and job.on(each(confirm, "CONFIRM")) == "wait unchanged_screen"
  if each(true, false) {
    expect job.on("POSTED|R1|0042") == "done R1,0042"
    return
  }

  expect job.on_timeout() == "reconnect unchanged_screen"
  expect job.on("ASK HISTORY") == "send [17  ]enter" and job.dismisses_busy()
  expect job.on("ASK HISTORY") == "send [17  ]enter" and job.on(last_page) == "person not_found"
}

test "a step or a move isn't sent again if its key would submit on the awaited screen" {
  chart = Chart.new(also_submitting("CONFIRM", bank.enter))
  var job = Job.start(chart, "pay", details(), limits)
  expect job.on("PAY") == fill_form and job.dismisses_busy()
  expect job.on("PAY") == "wait unchanged_screen" and job.on(confirm) == "submit post"

  job = Job.start(Chart.new(also_submitting("MENU", bank.back)), "pay", details(), limits)
  expect job.on("BALANCE") == "send back" and job.dismisses_busy()
  expect job.on("BALANCE") == "wait unchanged_screen"

  job = checking(also_submitting("BALANCE", bank.enter))
  expect job.dismisses_busy() and job.on("ASK BALANCE|17") == "wait unchanged_screen"
  expect job.on("ASK BALANCE|18") == "reconnect wrong_value"
}

test "a selection is never typed again" {
  var job = opening("A4")
  expect job.on(first_page) == "send forward" and job.picks(second_page, 4)
  expect job.dismisses_busy()
  expect job.on(each(second_page, first_page, "HISTORY|18")) == "wait unchanged_screen"
  expect job.on("DETAILS|17|4.00|A4") == "done 17,4.00,A4,"
}

test "a page is turned again, at no cost in page turns, and isn't kept twice" {
  var job = on_first_page()
  expect job.dismisses_busy() and job.on(first_page) == "send forward"
  expect job.on(second_page) == "send forward" and job.dismisses_busy()
  expect job.on(second_page) == "send forward" and job.on(second_page) == "wait unchanged_screen"
  expect job.on(last_page) == "done 17 A1,1.00 A2,2.00 A3,3.00 A4,4.00 A5,5.00"
}

test "after a busy notice, any other page is handled as ever" {
  var job = if each(true, false) { looking_up() } else { opening("A5") }
  expect job.on(first_page) == "send forward" and job.dismisses_busy()
  if each(true, false) {
    expect job.on("HISTORY|18|A1    1.00|A2    2.00") == "reconnect wrong_value"
  } else {
    expect job.on(second_page) == "send forward" and job.on(second_page) == "wait unchanged_screen"
  }
}

test "a pick's page is turned again in either direction" {
  var job = picking(bank.opening(Pick { ..bank.pick(), back_key: bank.backward }), "A2")
  for (page, keys) in [(first_page, "send forward"), (last_page, "send backward")] {
    expect job.on(page) == keys and job.dismisses_busy()
    expect job.on(page) == keys and job.on(page) == "wait unchanged_screen"
  }

  expect job.picks(first_page, 4)
}

test "a page that comes back with somebody's selection isn't turned again" {
  var job = opening("A4")
  expect job.on(first_page) == "send forward" and job.dismisses_busy()
  expect job.on("{first_page}      D") == "reconnect wrong_value"
}

// A job that has turned page 1 of a numbered history, to read it, pick from it or look up a
// payment.
fn on_numbered_page() -> Job {
  var description = bank.description()
  bank.number_pages(edit description)
  description.tasks.push(Task { name: "open", only_reads: true, route: bank.opening(bank.pick()) })
  account: List<Input> = [given("account", "17")]
  (task, inputs) =
    each(("history", account), ("open", account + [given("reference", "A3")]), ("pay", details()))
  var job = Job.recover(Chart.new(description), task, inputs, limits)
  job.go_through(["ASK HISTORY"])
  expect job.on("HISTORY    1|17|A1    1.00|A2    2.00") == "send forward"
  job
}

test "a page that comes back with other records isn't turned again" {
  var job = on_numbered_page()
  records = each(
    "A2    2.00|A3    3.00",
    "A2    2.00|A1    1.00",
    "A1    1.00|A2    2.50",
    "A1    1.00",
    "",
  )
  (interruption, action) =
    each(("BUSY", "reconnect page_out_of_order"), (notice, "wait unchanged_screen"))
  expect job.on(interruption) == "send clear" and job.on("HISTORY    1|17|{records}") == action
}

test "a page that's turned again is compared with what was read, and not with a repaint" {
  var job = on_numbered_page()
  changed = "HISTORY    1|17|A2    2.00|A3    3.00"
  expect job.on(changed) == "wait unchanged_screen" and job.dismisses_busy()
  (page, action) = each(
    ("HISTORY    1|17|A1    1.00|A2    2.00", "send forward"),
    (changed, "reconnect page_out_of_order"),
  )
  expect job.on(page) == action
}
