import /src/description { Description, Pick, Step, Task }
import /tests/bank { given }

fn Job.dismisses_busy(edit self) -> Bool { @on("BUSY") == "send clear" }

// A job that has asked for a balance by a step that checks the account, and types nothing.
fn checking(take description: Description) -> Job {
  step = Step { screen: "ASK BALANCE", checks: [bank.input("account")], key: bank.enter }
  description.tasks[0].route.steps = [step]
  patient = Limits { ..limits, max_surprises: 3 }
  var job = Job.start(Chart.new(description), "balance", [given("account", "17")], patient)
  expect job.on("ASK BALANCE|17") == "send enter"
  job
}

// A job that has turned page 1 of a numbered history, to read it, pick from it or look up a
// payment.
fn on_numbered_page() -> Job {
  var description = bank.description()
  bank.number_pages(edit description)
  description.tasks.push(Task { name: "open", only_reads: true, route: bank.opening(bank.pick()) })
  account: List<Input> = [given("account", "17")]
  (task, inputs) =
    each(("history", account), ("open", account + [given("reference", "A3")]), ("pay", details()))
  var job = Job.recover(Chart.new(description), task, inputs, limits)
  job.go_through(["ASK HISTORY"])
  expect job.on("HISTORY    1|17|A1    1.00|A2    2.00") == "send forward"
  job
}

// ---- Moves and steps

test "a move or a step that was dropped is sent once more, for just the notice's surprise" {
  var job = ask("balance")
  for (screen, keys) in [("MENU", "send [1]enter"), ("ASK BALANCE", "send [17  ]enter")] {
    expect job.on(screen) == keys and job.on(screen) == "wait unchanged_screen"
    expect job.dismisses_busy()
    expect job.on(screen) == keys and job.on(screen) == "wait unchanged_screen"
  }

  expect job.on("BALANCE|17|1.00") == "done 17,1.00"
}

test "a step's checks have to hold each time that it's sent again" {
  var job = checking(bank.description())
  if each(true, false) {
    expect job.dismisses_busy() and job.on("ASK BALANCE|17") == "send enter"
  }

  expect job.on("ASK BALANCE|18") == "wait unchanged_screen"
  expect job.dismisses_busy() and job.on("ASK BALANCE|18") == "reconnect wrong_value"
}

test "an application that's always busy uses up the surprises" {
  var job = ask("balance")
  for _ in 0..2 {
    expect job.on("MENU") == "send [1]enter" and job.dismisses_busy()
  }

  expect job.on("MENU") == "send [1]enter" and job.on("BUSY") == "failed too_many_notices"
}

// ---- Which notice counts

test "dropped keys are sent again through other notices and waits, but a dismissal isn't" {
  var job = pay("pay")
  expect job.on("PAY") == fill_form
  notices = ["BUSY", notice]
  for screen in notices { expect job.on(screen) == "send clear" }
  for screen in notices { expect job.on(screen) == "wait unchanged_screen" }
  expect job.on("ABEND") == "wait unknown_screen"
  expect job.on("PAY") == fill_form and job.on(confirm) == "submit post"
}

test "keys aren't sent again if a busy notice may only have dropped a dismissal" {
  var job = ask("history")
  screen = each("MENU", "ASK HISTORY", first_page)
  if screen == first_page { job.go_through(["ASK HISTORY"]) }
  expect job.on(screen).starts_with("send")
  expect job.on(notice) == "send clear" and job.dismisses_busy()
  expect job.on(screen) == "wait unchanged_screen"
  expect job.on(each(notice, "BUSY")) == "wait unchanged_screen"
}

test "keys that were sent again go by the first notice since then" {
  var job = ask("balance", 4)
  job.go_through(["MENU", "BUSY", notice])
  expect job.on("MENU") == "send [1]enter"
  (notices, action) =
    each((["BUSY", notice], "send [1]enter"), ([notice, "BUSY"], "wait unchanged_screen"))
  job.go_through(notices)
  expect job.on("MENU") == action
}

test "a busy notice doesn't carry over to later keys" {
  var job = ask("balance")
  if each(true, false) { expect job.on("MENU") == "send [1]enter" }
  expect job.dismisses_busy()
  (screen, keys) = each(("ASK BALANCE", "send [17  ]enter"), ("PAY", "send back"))
  expect job.on(screen) == keys and job.on(screen) == "wait unchanged_screen"
}

test "a busy notice doesn't carry over to a new session" {
  var job = ask("balance")
  expect job.on("MENU") == "send [1]enter" and job.dismisses_busy()
  expect job.on_timeout() == "reconnect no_answer"
  expect job.on("MENU") == "send [1]enter" and job.on("MENU") == "wait unchanged_screen"
}

// ---- What isn't sent again

test "a submit is never sent again, though its lookup's keys are" {
  var job = submitted("pay")
  expect job.dismisses_busy() and job.on(each(confirm, "CONFIRM")) == "wait unchanged_screen"
  if each(true, false) {
    expect job.on("POSTED|R1|0042") == "done R1,0042"
    return
  }

  expect job.on_timeout() == "reconnect unchanged_screen"
  expect job.on("ASK HISTORY") == "send [17  ]enter" and job.dismisses_busy()
  expect job.on("ASK HISTORY") == "send [17  ]enter" and job.on(last_page) == "person not_found"
}

test "a step or a move isn't sent again if its key would submit on the awaited screen" {
  chart = Chart.new(also_submitting("CONFIRM", bank.enter))
  var job = Job.start(chart, "pay", details(), limits)
  expect job.on("PAY") == fill_form and job.dismisses_busy()
  expect job.on("PAY") == "wait unchanged_screen" and job.on(confirm) == "submit post"

  job = Job.start(Chart.new(also_submitting("MENU", bank.back)), "pay", details(), limits)
  expect job.on("BALANCE") == "send back" and job.dismisses_busy()
  expect job.on("BALANCE") == "wait unchanged_screen"

  job = checking(also_submitting("BALANCE", bank.enter))
  expect job.dismisses_busy() and job.on("ASK BALANCE|17") == "wait unchanged_screen"
  expect job.on("ASK BALANCE|18") == "reconnect wrong_value"
}

test "a selection is never typed again" {
  var job = opening("A4")
  expect job.on(first_page) == "send forward" and job.picks(second_page, 4)
  expect job.dismisses_busy()
  expect job.on(each(second_page, first_page, "HISTORY|18")) == "wait unchanged_screen"
  expect job.on("DETAILS|17|4.00|A4") == "done 17,4.00,A4,"
}

// ---- Page turns

test "a page is turned again, at no cost in page turns, and isn't kept twice" {
  var job = on_first_page()
  expect job.dismisses_busy() and job.on(first_page) == "send forward"
  expect job.on(second_page) == "send forward" and job.dismisses_busy()
  expect job.on(second_page) == "send forward" and job.on(second_page) == "wait unchanged_screen"
  expect job.on(last_page) == "done 17 A1,1.00 A2,2.00 A3,3.00 A4,4.00 A5,5.00"
}

test "after a busy notice, any other page is handled as ever" {
  var job = if each(true, false) { looking_up() } else { opening("A5") }
  expect job.on(first_page) == "send forward" and job.dismisses_busy()
  if each(true, false) {
    expect job.on("HISTORY|18|A1    1.00|A2    2.00") == "reconnect wrong_value"
  } else {
    expect job.on(second_page) == "send forward" and job.on(second_page) == "wait unchanged_screen"
  }
}

test "a pick's page is turned again in either direction" {
  var job = picking(bank.opening(Pick { ..bank.pick(), back_key: bank.backward }), "A2")
  for (page, keys) in [(first_page, "send forward"), (last_page, "send backward")] {
    expect job.on(page) == keys and job.dismisses_busy()
    expect job.on(page) == keys and job.on(page) == "wait unchanged_screen"
  }

  expect job.picks(first_page, 4)
}

test "a page that comes back with somebody's selection isn't turned again" {
  var job = opening("A4")
  expect job.on(first_page) == "send forward" and job.dismisses_busy()
  expect job.on("{first_page}      D") == "reconnect wrong_value"
}

test "a page that comes back with other records isn't turned again" {
  var job = on_numbered_page()
  records = each(
    "A2    2.00|A3    3.00",
    "A2    2.00|A1    1.00",
    "A1    1.00|A2    2.50",
    "A1    1.00",
    "",
  )
  (interruption, action) =
    each(("BUSY", "reconnect page_out_of_order"), (notice, "wait unchanged_screen"))
  expect job.on(interruption) == "send clear" and job.on("HISTORY    1|17|{records}") == action
}

test "a page that's turned again is compared with what was read, and not with a repaint" {
  var job = on_numbered_page()
  changed = "HISTORY    1|17|A2    2.00|A3    3.00"
  expect job.on(changed) == "wait unchanged_screen" and job.dismisses_busy()
  (page, action) = each(
    ("HISTORY    1|17|A1    1.00|A2    2.00", "send forward"),
    (changed, "reconnect page_out_of_order"),
  )
  expect job.on(page) == action
}
