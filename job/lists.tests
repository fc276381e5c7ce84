import /src/description { Step }
import /tests/bank

// ---- A goal's list

test "a list is read to its end, through repaints and notices" {
  var job = on_first_page()
  expect job.on(first_page) == "wait unchanged_screen"
  expect job.on(notice) == "send clear"
  expect job.on(second_page) == "send forward"
  expect job.on(last_page) == "done 17 A1,1.00 A2,2.00 A3,3.00 A4,4.00 A5,5.00"
  expect job.give_up() is :done(reading) and reading.columns == ["reference", "amount"]
}

test "a list that's broken off is read again from its start" {
  var job = on_first_page()
  expect job.on(second_page) == "send forward"
  match each(0..4) {
    0 => expect job.on(first_page) == "reconnect page_out_of_order"
    1 => expect job.on(notice) == "send clear"
      and job.on(second_page) == "wait unchanged_screen"
      and job.on_timeout() == "reconnect unchanged_screen"
    2 => expect job.on("HISTORY|18|B5    5.00||END") == "reconnect wrong_value"
    else => expect job.on("REFUSED|TRY LATER") == "reconnect unexpected_screen"
  }

  expect job.on("ASK HISTORY") == "send [17  ]enter" and job.on(first_page) == "send forward"
  expect job.on(last_page) == "done 17 A1,1.00 A2,2.00 A5,5.00"
}

test "a list that's too long fails, and isn't cut short" {
  var job = on_first_page()
  expect job.on(second_page) == "send forward"
  expect job.on("HISTORY|17|A5    5.00|A6    6.00") == "failed too_many_pages"
}

// ---- Picks

test "a row is picked on the first page that has it, through repaints and notices" {
  var job = opening("A4")
  expect job.on(first_page) == "send forward" and job.on(first_page) == "wait unchanged_screen"
  expect job.on(notice) == "send clear" and job.picks(second_page, 4)
  expect job.on("HISTORY|17|A3    3.00|A4    4.00      S") == "wait unchanged_screen"
  expect job.on("DETAILS|17|4.00|A4") == "done 17,4.00,A4,"
}

test "a blank row doesn't move the selection" {
  var job = opening("A2")
  expect job.picks("HISTORY|17||A2    2.00", 4)
}

test "a row that's there twice, or not at all, ends the job" {
  var job = opening("A3")
  expect job.on(first_page) == "send forward"
  (page, outcome) = each(
    ("HISTORY|17|A3    3.00|A3    3.00", "failed several_rows"),
    ("HISTORY|17|A3    3.00|A3    4.00|END", "failed several_rows"),
    (last_page, "failed no_such_row"),
  )
  expect job.on(page) == outcome and job.on(second_page) == outcome
}

test "a page with another account or somebody's selection gets no keys" {
  var job = opening("A4")
  expect job.on("HISTORY|17|A1    1.00      __|A2    2.00       _") == "send forward"
  page = each(
    "HISTORY|18|A3    3.00|A4    4.00",
    "HISTORY|17|A3    3.00      _D|A4    4.00",
    "HISTORY|17|A3    3.00|A4    4.00      S",
    "HISTORY|17|A3    3.00|                D",
  )
  expect job.on(page) == "reconnect wrong_value"
}

test "a pick that's broken off begins again, with all of its page turns" {
  var job = opening("A5")
  expect job.on(first_page) == "send forward" and job.on(second_page) == "send forward"
  match each(0..3) {
    0 => expect job.on(first_page) == "reconnect page_out_of_order"
    1 => expect job.on_timeout() == "reconnect no_answer"
    else => expect job.on("REFUSED|TRY LATER") == "reconnect unexpected_screen"
  }

  expect job.on("ASK HISTORY") == "send [17  ]enter" and job.on(first_page) == "send forward"
  expect job.on(second_page) == "send forward"
  if each(true, false) {
    expect job.picks(last_page, 3)
  } else {
    expect job.on("HISTORY|17|A6    6.00") == "failed too_many_pages"
  }
}

// ---- Both kinds of list

test "a stray screen during a page turn costs a new session and one surprise" {
  (started, ending) =
    each((on_first_page(), "failed"), (opening("A5"), "failed"), (looking_up(), "person"))
  var job = copy started
  job.go_through([first_page])
  stray = each("ASK HISTORY", "MENU", "LOCKED", "REFUSED|TRY LATER")
  expect job.on(stray) == "reconnect unexpected_screen"
  job.go_through(["ASK HISTORY", first_page])
  expect job.on(notice) == "send clear" and job.on("ABEND") == "wait unknown_screen"
  expect job.on(stray) == "{ending} unexpected_screen"
}

test "each list on a route is read afresh, and only the goal's is in the outcome" {
  var route = bank.opening(bank.pick())
  leave = Step { screen: "DETAILS", key: bank.enter }
  route.steps = route.steps + [leave, route.steps[1], leave]
  route.goal = "HISTORY"
  var job = picking(route, "A5")
  for _ in 0..2 {
    expect job.on(first_page) == "send forward" and job.on(second_page) == "send forward"
    expect job.picks(last_page, 3) and job.on(last_page) == "wait unchanged_screen"
    expect job.on("DETAILS") == "send enter"
  }

  expect job.on(first_page) == "send forward" and job.on(second_page) == "send forward"
  expect job.on(last_page) == "done 17 A1,1.00 A2,2.00 A3,3.00 A4,4.00 A5,5.00"
}
