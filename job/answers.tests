import /src/description { Binding, Description, Route, Step, Task }
import /tests/bank { given }

// The refusal also shows an account and a reference, and not where any goal does.
fn chart_with_detailed_refusal() -> Chart {
  var description = bank.description()
  edit screen = bank.screen_named(edit description, "REFUSED")
  screen.fields.push(Field { name: "account", row: 3, column: 1, width: 4 })
  screen.fields.push(Field { name: "reference", row: 4, column: 1, width: 5 })
  Chart.new(description)
}

// ---- Early answers

test "a payment that's posted without its confirmation isn't made again" {
  var job = pay(each("pay", "pay blind"))
  expect job.on("PAY") == fill_form
  if each(false, true) { expect job.on(notice) == "send clear" }
  expect job.on("POSTED|R1|0042") == "person early_answer"
}

test "a payment that's shown as posted isn't made again, whatever came since its form" {
  var job = pay(each("pay", "pay blind"))
  expect job.on("PAY") == fill_form
  events: List<Str> = ["MENU", "PAY", "POSTED|R2|0041", "ABEND", "BUSY", notice, "timeout"]
  job.go_through([each(events), each(events)])
  expect job.on("POSTED|R1|0042") == "person early_answer"
}

test "an early answer counts during a page turn too" {
  steps = bank.opening(bank.pick()).steps
  goal = each("POSTED", "MENU")
  var job = paying_toward(goal, [], steps)
  expect job.on("ASK HISTORY") == "send [17  ]enter" and job.on(first_page) == "send forward"
  expect job.on(goal) == "person early_answer"
}

test "a goal that checks no input is only an early answer in a session that has had a step" {
  receipt = Binding { field: "receipt", source: :fixed("0042") }
  var job = paying_toward("POSTED", List.filled(each(0, 1), receipt))
  job.go_through(["PAY", each("timeout", "CONFIRM|99")])
  expect job.on("POSTED|R2|0042") == "send back"
  job.go_through(["MENU", "PAY", "MENU"])
  expect job.on("POSTED|R2|0042") == "person early_answer"
}

test "a goal that a move leads to is only an early answer in place of a step's screen" {
  var job = paying_toward("MENU", [])
  job.go_through(["PAY", each("timeout", "BALANCE"), "MENU", "PAY"])
  if each(true, false) {
    expect job.on("MENU") == "person early_answer"
  } else {
    expect job.on(confirm) == "submit post" and job.on("MENU") == "done "
  }
}

test "a goal that's also a step's screen is only an early answer in place of another step's" {
  step = Step { screen: "POSTED", key: bank.enter, leaves_alone: ["reference", "receipt"] }
  var job = paying_toward("POSTED", [bank.input("reference")], [step])
  job.go_through(["POSTED|R1", "timeout", "POSTED|R1"])
  expect job.on("POSTED|R1") == "wait unchanged_screen" and job.on("PAY") == fill_form
  expect job.on("POSTED|R1") == "person early_answer"
}

test "an earlier payment's answer doesn't stop a job" {
  var job = pay("pay")
  expect job.on("POSTED|R1|0041") == "send back" and job.on("MENU") == "send [3]enter"
  expect job.on("PAY") == fill_form and job.on("POSTED|R2|0042") == "send back"
}

// ---- Refusals

test "the application may refuse" {
  var job = ask("balance")
  expect job.on("ASK BALANCE") == "send [17  ]enter"
  expect job.on("REFUSED|NO SUCH ACCOUNT") == "refused NO SUCH ACCOUNT"
}

test "an answer or a refusal that was left on the screen isn't taken" {
  var job = ask("balance", 0)
  expect job.on(each("BALANCE|17|1.00", "REFUSED|NO SUCH ACCOUNT")) == "send back"
}

test "the application may refuse the step before a pick, or the pick" {
  var job = opening("A3")
  if each(true, false) {
    expect job.on(first_page) == "send forward" and job.picks(second_page, 3)
  }

  expect job.on("REFUSED|NO ACCESS") == "refused NO ACCESS"
}

test "a refusal with another reference doesn't answer a step or the submit" {
  var job = Job.start(chart_with_detailed_refusal(), "pay blind", details(), limits)
  expect job.on("PAY") == fill_form and job.on("REFUSED|NO|17|R2") == "reconnect wrong_value"
  expect job.on("PAY") == fill_form and job.on(confirm) == "submit post"

  // This route's goal doesn't check the account.
  (refusal, outcome) = each(
    ("REFUSED|NO|17|R2", "person wrong_value"),
    ("REFUSED|NO|18|R1", "refused NO,18,R1"),
    ("REFUSED|NO", "refused NO,,"),
  )
  expect job.on(refusal) == outcome
}

test "a lookup's or a reading's refusal is compared with its own goal's inputs" {
  (task, inputs, refused) = each(
    ("pay", details(), "person lookup_refused"),
    ("history", List.filled(1, given("account", "17")), "refused NO,17,R2"),
  )
  var job = Job.recover(chart_with_detailed_refusal(), task, inputs, limits)
  job.go_through(["ASK HISTORY"])
  expect job.on("REFUSED|NO|18|R1") == "reconnect wrong_value"
  job.go_through(["ASK HISTORY"])
  expect job.on("REFUSED|NO|17|R2") == refused
}

test "a refusal's field isn't compared if the goal checks it against a fixed text" {
  route = Route {
    ..bank.payment(),
    goal_checks: [Binding { field: "reference", source: :fixed("R1") }],
    refusals: ["DETAILS"],
  }

  chart = Chart.new(Description { ..bank.description(), tasks: [Task { name: "pay", route }] })
  var job = Job.start(chart, "pay", details(), limits)
  expect job.on("PAY") == fill_form and job.on("DETAILS|||R2") == "refused ,,R2,"
}
