import /src/description { Step, Task }
import /src/display { Mark }
import /tests/bank { given }

// ---- Timeouts and stray screens

test "a timeout asks for a new session, until the surprises run out" {
  var job = ask("balance")
  expect job.on("ASK BALANCE") == "send [17  ]enter"
  expect job.on("ABEND") == "wait unknown_screen"
  expect job.on_timeout() == "reconnect unknown_screen"
  expect job.on("ASK BALANCE") == "send [17  ]enter"
  expect job.on_timeout() == "reconnect no_answer"
  expect job.on("BALANCE|17|1.00") == "send back"
  expect job.on_timeout() == "failed no_answer"
}

test "after a wrong screen the job finds a new way" {
  var job = ask("balance", 1)
  expect job.on("ASK BALANCE") == "send [17  ]enter"
  expect job.on("SIGN ON") == "send [GW  ][PW1 ]enter"
  expect job.on("PAY") == "failed unexpected_screen"
}

test "a dead end, or another account's answer, asks for a new session" {
  var job = ask("balance")
  expect job.on("LOCKED") == "reconnect no_route"
  expect job.on("ASK BALANCE") == "send [17  ]enter"
  expect job.on("BALANCE|170|1.00") == "reconnect wrong_value"
  expect job.give_up() == :failed(:interrupted) and job.on("MENU") == "failed interrupted"
}

// ---- Notices

test "a notice is dismissed once, and the job goes on where it was" {
  var job = ask("balance")
  expect job.on("ASK BALANCE") == "send [17  ]enter"
  expect job.on(notice) == "send clear"
  expect job.on(notice) == "wait unchanged_screen"
  expect job.on("BALANCE|17|1.00") == "done 17,1.00"

  var impatient = ask("balance", 0)
  expect impatient.on(notice) == "failed too_many_notices"
}

test "a notice that comes back from under another isn't dismissed again" {
  var description = bank.description()
  marks = [Mark { row: 1, column: 1, text: "MAIL" }]
  description.screens.push(Screen { name: "MAIL", marks, dismiss_key: bank.enter })
  var job = Job.start(Chart.new(description), "balance", [given("account", "17")], limits)
  expect job.on("MENU") == "send [1]enter"
  expect job.on("MAIL") == "send enter" and job.on(notice) == "send clear"
  expect job.on("MAIL") == "wait unchanged_screen" and job.on("MENU") == "wait unchanged_screen"
  expect job.on_timeout() == "failed unchanged_screen"
}

test "a form that comes back from under a notice isn't sent again" {
  var job = pay("pay blind")
  expect job.on("PAY") == fill_form and job.on(notice) == "send clear"
  expect job.on("PAY") == "wait unchanged_screen"
  expect job.on(confirm) == "submit post"
}

test "a submit's answer still counts after a notice and a repaint" {
  var job = submitted(each("pay", "pay blind"))
  expect job.on(notice) == "send clear"
  expect job.on(confirm) == "wait unchanged_screen"
  expect job.on("POSTED|R1|0042") == "done R1,0042"
}

// ---- A key that would submit on the awaited screen

test "a key that would submit on the awaited screen costs a new session and one surprise" {
  (key, screen) = each((bank.clear, notice), (bank.enter, "MENU"), (bank.back, "BALANCE"))
  var job = Job.start(Chart.new(also_submitting("CONFIRM", key)), "pay", details(), limits)
  for _ in 0..2 {
    expect job.on("PAY") == fill_form and job.on(screen) == "reconnect unexpected_screen"
  }

  expect job.on("PAY") == fill_form and job.on(screen) == "failed unexpected_screen"
}

test "a screen is awaited through other notices and repaints, but not in a new session" {
  var job = Job.start(Chart.new(also_submitting("CONFIRM", bank.enter)), "pay", details(), limits)
  expect job.on("PAY") == fill_form and job.on(notice) == "send clear"
  expect job.on("PAY") == "wait unchanged_screen" and job.on("ABEND") == "wait unknown_screen"
  expect job.on("MENU") == "reconnect unexpected_screen"
  expect job.on("MENU") == "send [3]enter"
}

test "the screen that a move or a page turn leads to is awaited too" {
  awaited = each("ASK HISTORY", "HISTORY")
  chart = Chart.new(also_submitting(awaited, bank.clear))
  var job = Job.start(chart, "history", [given("account", "17")], limits)
  expect job.on("MENU") == "send [2]enter"
  if awaited == "HISTORY" {
    expect job.on("ASK HISTORY") == "send [17  ]enter" and job.on(first_page) == "send forward"
  }

  expect job.on(notice) == "reconnect unexpected_screen"
}

test "a first step is held back too, even if it's the submit, unless its checks fail anyway" {
  var description = also_submitting("MENU", bank.post)
  var route = bank.payment()
  _ = route.steps.remove(0)
  description.tasks = [Task { name: "confirm", route }]

  // This task starts on the confirmation, so a move has to lead there.
  bank.screen_named(edit description, "MENU").moves[2].to = "CONFIRM"

  var job = Job.start(Chart.new(description), "confirm", details(), limits)
  expect job.on("BALANCE") == "send back"
  (screen, trouble) = each((confirm, "unexpected_screen"), ("CONFIRM|99", "wrong_value"))
  expect job.on(screen) == "reconnect {trouble}"
  expect job.on(confirm) == "submit post"
}

test "after the submit, a key that's held back leads to the lookup or a person" {
  (key, screen) = each((bank.clear, notice), (bank.enter, "MENU"), (bank.enter, "ASK HISTORY"))
  task = each("pay", "pay blind")
  var job = Job.start(Chart.new(also_submitting("POSTED", key)), task, details(), limits)
  expect job.on("PAY") == fill_form and job.on(confirm) == "submit post"
  if task == "pay blind" {
    expect job.on(screen) == "person unexpected_screen"
    return
  }

  expect job.on(screen) == "reconnect unexpected_screen"
  for _ in 0..2 { expect job.on_timeout() == "reconnect no_answer" }
  expect job.on("ASK HISTORY") == "send [17  ]enter"
  expect job.on("HISTORY|17|R1    9.50") == "found 17 R1,9.50"
}

test "a notice that always comes before the confirmation can be mapped as a step" {
  var description = bank.description(), route = bank.payment()
  route.steps.insert(1, Step { screen: "NOTICE", key: bank.enter })
  description.tasks = [Task { name: "pay", route }]
  bank.use_enter_throughout(edit description)
  bank.screen_named(edit description, "NOTICE").dismiss_key = none

  var job =
    Job.start(Chart.new(description), "pay", details(), Limits { ..limits, max_surprises: 0 })
  expect job.on("PAY") == fill_form and job.on(notice) == "send enter"
  expect job.on(confirm) == "submit enter" and job.on("POSTED|R1|0042") == "done R1,0042"
}
