import /src/description { Binding, Lookup, Task }
import /tests/bank { given }

// ---- When a task is looked up

test "with no lookup, an unclear outcome goes to a person" {
  var job = submitted("pay blind")
  match each(0..5) {
    0 => expect job.on_timeout() == "person no_answer"
    1 => expect job.on("PAY") == "person unexpected_screen"
    2 => expect job.on("POSTED|R2|0042") == "person wrong_value"
    3 => expect job.on(notice) == "send clear"
      and job.on(confirm) == "wait unchanged_screen"
      and job.on_timeout() == "person unchanged_screen"
    else => expect job.give_up() == :needs_person(:interrupted)
  }

  expect job.on(confirm).starts_with("person")
}

test "an unclear outcome is looked up, and the form isn't filled in again" {
  var job = submitted("pay")
  if each(true, false) { expect job.on_timeout() == "reconnect no_answer" }
  expect job.on("PAY") == "send back" and job.on("MENU") == "send [2]enter"
  expect job.on("ASK HISTORY") == "send [17  ]enter"
  expect job.on("HISTORY|17|R1    1.00|R2    9.50") == "send forward"
  (page, outcome) =
    each(("HISTORY|17|A1    1.00|R1    9.50", "found 17 R1,9.50"), (last_page, "person not_found"))
  expect job.on(page) == outcome
}

test "each kind of unclear answer is looked up" {
  var job = submitted("pay")
  answer = each("ABEND", "POSTED|R1|||         NOTICE", confirm, "POSTED|R2|0042", "LOCKED")
  var action = job.on(answer)
  if action.starts_with("wait") { action = job.on_timeout() }
  expect action.starts_with("reconnect") and job.on("ASK HISTORY") == "send [17  ]enter"
  expect job.on("HISTORY|17|R1    9.50") == "found 17 R1,9.50"
}

test "a notice that hides the submit's answer leads to the lookup, even with no surprises left" {
  var job = pay("pay")
  for _ in 0..2 { expect job.on_timeout() == "reconnect no_answer" }
  expect job.on("PAY") == fill_form and job.on(confirm) == "submit post"
  expect job.on(notice) == "reconnect too_many_notices"
  expect job.on("MENU") == "send [2]enter"
}

test "in a new session, an answer or a confirmation is somebody else's" {
  var job = submitted("pay")
  expect job.on_timeout() == "reconnect no_answer"
  expect job.on(each("POSTED|R1|0042", "REFUSED|NO FUNDS", confirm)) == "send back"
}

test "a job that's recovered only looks its task up" {
  chart = Chart.new(bank.description())
  var job = Job.recover(chart, "pay", details(), limits)
  expect job.on("PAY") == "send back" and job.on("MENU") == "send [2]enter"
  expect job.on("ASK HISTORY") == "send [17  ]enter"
  expect job.on("REFUSED|TRY LATER") == "person lookup_refused"

  var blind = Job.recover(chart, "pay blind", details(), limits)
  expect blind.on("PAY") == "person interrupted"

  var reader = Job.recover(chart, "balance", [given("account", "17")], limits)
  expect reader.on("ASK BALANCE") == "send [17  ]enter" and reader.on("BALANCE|17|1") == "done 17,1"
}

test "a job that's recovered doesn't take a history that was left on the screen" {
  var job = Job.recover(Chart.new(bank.description()), "pay", details(), limits)
  expect job.on(each("HISTORY|17|R1    9.50||END", last_page)) == "send back"
}

// ---- Finding its record

test "a lookup may end on a screen with no list" {
  lookup = Lookup {
    route: bank.inquiry("ASK BALANCE", "BALANCE"),
    matches: [Binding { field: "balance", source: :input("reference") }],
  }

  var description = bank.description()
  description.tasks = [Task { name: "pay", route: bank.payment(), lookup }]
  var job = Job.recover(Chart.new(description), "pay", details(), limits)
  expect job.on("ASK BALANCE") == "send [17  ]enter"
  (screen, outcome) = each(("BALANCE|17|R1", "found 17,R1"), ("BALANCE|17|R2", "person not_found"))
  expect job.on(screen) == outcome
}

test "a record in another account's history isn't the task's" {
  var job = looking_up()
  if each(true, false) { expect job.on(first_page) == "send forward" }
  expect job.on("HISTORY|18|R1    9.50||END") == "reconnect wrong_value"
}

test "a lookup turns no more pages than it may, and still searches the last" {
  var job = looking_up()
  expect job.on(first_page) == "send forward" and job.on(second_page) == "send forward"
  (page, outcome) = each(
    ("HISTORY|17|A5    5.00|A6    6.00", "person too_many_pages"),
    ("HISTORY|17|A5    5.00|R1    9.50", "found 17 R1,9.50"),
  )
  expect job.on(page) == outcome
}

test "a lookup gives every row of the page that matches" {
  var job = looking_up()
  expect job.on("HISTORY|17|R1    9.50|R1    9.50") == "found 17 R1,9.50 R1,9.50"
}

// ---- A lookup's surprises

test "a lookup has its own surprises, and goes to a person when they run out" {
  var job = pay("pay")
  for _ in 0..2 { expect job.on_timeout() == "reconnect no_answer" }
  expect job.on("PAY") == fill_form and job.on(confirm) == "submit post"
  for _ in 0..3 { expect job.on_timeout() == "reconnect no_answer" }
  expect job.on_timeout() == "person no_answer"
}

test "notices use up a lookup's surprises" {
  var job = looking_up()
  expect job.on(notice) == "send clear" and job.on(first_page) == "send forward"
  expect job.on(notice) == "send clear" and job.on(second_page) == "send forward"
  expect job.on(notice) == "person too_many_notices"
}
