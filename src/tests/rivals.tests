// Two readings of one word, which different reviews decide.
import ./fake_server { Server, server_with }
import ./setups { transcribed }

// Cy stops early, and so settles "ship" but not "sheep".
fn server_with_half_a_review() -> Server {
  var server = transcribed(:pauses, "56400:ship", "56500:sheep")
  server.work("cy", "review 52400-60501 55400-57501", "52400-57450 56400:ship")
  server
}

const other_half = "review 53450-60501 56450-57501"

test "if two reviewers each keep their own reading, a third is asked about both" {
  var server = server_with_half_a_review()
  server.work("di", other_half, "53450-60501 56500:sheep")
  expect server.timed_words() == "OK 56400:ship 56500:sheep"
  expect server.status() == "unfinished covered=110000/110000 doubts=1"
  server.work("ed", "review 52400-60401 55400-57401", "52400-60401 56500:sheep")
  expect server.is_finished() and server.timed_words() == "OK 56500:sheep"
}

test "a reviewer who agrees with the settled reading finishes the interview" {
  var server = server_with_half_a_review()
  server.work("di", other_half, "53450-60501 56400:ship")
  expect server.is_finished() and server.timed_words() == "OK 56400:ship"
}

test "a reading that the first reviewer brought in gets another listen too" {
  var server = transcribed(:pauses, "56400:ship", "56500:sheep")
  server.work("cy", "review 52400-60501 55400-57501", "52400-57350 56300:shop")
  server.work("di", "review 53350-60501 56350-57501", "53350-60501 56400:ship")
  expect not server.is_finished()
  expect server.ask("ed", "TAKE") == "OK 5 rosa review 52300-60301 55300-57301"
}

test "two readings get another listen if a long doubt was cut between them" {
  var server = server_with("200000 pauses=none private=none")
  server.work("ann", "transcribe 0-60000", "0-60000")
  server.work("bo", "transcribe 57000-120000", "57000-120000 117900:ship")
  server.work("cy", "transcribe 117000-200000", "117000-200000 118100:sheep")
  server.reopen("58000-200000")
  server.work("di", "review 55000-121000 58000-118000", "55000-121000 117900:ship")
  server.work("ed", "review 115000-200000 118000-200000", "115000-200000 118100:sheep")
  expect not server.is_finished()
  server.work("flo", "review 113900-121901 116900-118901", "113900-121901 117900:ship")
  expect server.is_finished() and server.timed_words() == "OK 117900:ship"
}

test "two readings get another listen if their reviews were held side by side" {
  var server = server_with("120000 pauses=none private=none")
  server.work("ann", "transcribe 0-60000", "0-60000 59950:Karl")
  server.work("bo", "transcribe 57000-120000", "57000-120000 59950:Karl")
  server.reopen("0-120000")
  expect server.ask("cy", "TAKE") == "OK 3 rosa review 0-63000 0-60000"
  server.work("di", "review 57000-120000 60000-120000", "57000-120000 60050:Carl")
  expect server.ask("cy", "ACK 3 0-63000 59950:Karl") == "OK"
  server.work("ed", "review 56050-64051 59050-61051", "56050-64051 60050:Carl")
  expect server.is_finished() and server.timed_words() == "OK 60050:Carl"
}

test "a settled word is a rival of a marked one up to a second after it" {
  (at, doubts) = each((57_400, "55400-57401"), (57_401, ""))
  var server = transcribed(:pauses, "56400:ship", "{at}:sheep")
  end = at + 4_001
  server.work("cy", "review 52400-{end} 55400-{at + 1_001}", "52400-57450 56400:ship")
  server.work("di", "review 53450-{end} 56450-{at + 1_001}", "53450-{end} {each("", "{at}:sheep")}")
  expect server.doubts() == doubts
}

test "a settled word is a rival of a marked one up to a second before it" {
  (at, doubts) = each((57_400, "56400-58401"), (57_401, ""))
  var server = transcribed(:pauses, "56400:ship", "{at}:sheep")
  end = at + 4_001
  server.work("cy", "review 52400-{end} 55400-{at + 1_001}", "56000-{end} {at}:sheep")
  server.work("di", "review 52400-60000 55400-57000", "52400-60000 56400:ship")
  expect server.doubts() == doubts
}

test "a rival needs its reviewer to have the last word on the marked one" {
  (end, doubts) = each((57_501, "55400-57501"), (57_500, "56500-57501"))
  var server = server_with_half_a_review()
  server.work("di", other_half, "53450-{end} 56500:sheep")
  expect server.doubts() == doubts
}

test "a rival's doubt stops at private time and at the recording's start" {
  var server = server_with("20000 pauses=none private=1500-20000")
  server.work("ann", "transcribe 0-1500", "0-1400 400:ship")
  server.work("bo", "transcribe 0-1500", "0-1500 1200:sheep")
  (cys, rest, dis, doubts) = each(
    ("0-1450 400:ship", "450-1500", "1200:sheep", "0-1401"),
    ("100-1500 1200:sheep", "0-1100", "400:ship", "200-1500"),
  )
  server.work("cy", "review 0-1500 0-1500", cys)
  server.work("di", "review 0-1500 {rest}", "0-1500 {dis}")
  expect server.doubts() == doubts
}

test "a review that's already held can split two readings again, and reopening both mends that" {
  var server = server_with_half_a_review()
  expect server.ask("di", "TAKE") == "OK 4 rosa {other_half}"
  server.reopen("55400-56450")
  expect server.ask("ed", "TAKE") == "OK 5 rosa review 52400-59450 55400-56450"
  expect server.ask("di", "ACK 4 53450-60501 56500:sheep") == "OK"
  expect server.ask("ed", "ACK 5 52400-59450 56400:ship") == "OK"
  server.work("flo", "review 53450-60401 56450-57401", "53450-60401 56500:sheep")
  expect server.is_finished() and server.stored_words() == "ship sheep"

  server.reopen("56000-57000")
  server.work("ida", "review 53000-60000 56000-57000", "53000-60000 56500:sheep")
  expect server.is_finished() and server.stored_words() == "sheep"
}
