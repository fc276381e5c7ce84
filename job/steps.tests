import /tests/bank { paint }

test "a job finds its way, fills in the form and reads the answer" {
  var job = ask("balance", 0)
  expect job.on("SIGN ON") == "send [GW  ][PW1 ]enter"
  expect job.on("MENU") == "send [1]enter"
  expect job.on("ASK BALANCE|9999") == "send [17  ]enter"
  expect job.see(paint(["BALANCE", "17", "  25.00"])) is :finished(:done(reading))
    and reading.screen == "BALANCE"
    and reading.field("balance") == "25.00"
    and reading.field("name") is none

  expect job.on("MENU") == "done 17,25.00" and job.on_timeout() == "done 17,25.00"
  expect job.give_up() is :done(_)
}

test "a payment is submitted, and its answer is read" {
  var job = submitted("pay blind")
  expect job.on(confirm) == "wait unchanged_screen" and job.on(notice) == "send clear"
  (answer, outcome) =
    each(("POSTED|R1|0042", "done R1,0042"), ("REFUSED|NO FUNDS", "refused NO FUNDS"))
  expect job.on(answer) == outcome
}

test "a payment is only confirmed straight after the job's own form, with its own values" {
  var job = pay("pay blind")
  expect job.on(confirm) == "send back" and job.on("MENU") == "send [3]enter"
  expect job.on("PAY") == fill_form
  expect job.on("CONFIRM|17|99.50|R1") == "reconnect wrong_value"
  expect job.on("PAY") == fill_form
  expect job.give_up() == :failed(:interrupted) and job.on(confirm) == "failed interrupted"
}

test "a confirmation that differs in any one value isn't submitted" {
  var job = pay("pay")
  expect job.on("PAY") == fill_form
  other = each("CONFIRM|18|9.50|R1", "CONFIRM|17|9.5|R1", "CONFIRM|17|9.50|R12", "CONFIRM|17|9.50")
  expect job.on(other) == "reconnect wrong_value"
}
