// Sending a passage back for review, by REOPEN.
import ../names { Name }
import ./fake_server { server_with }
import ./setups { ann_names_karl, bo_agrees, bo_disagrees, server_with_two_tasks, transcribed }

test "a reopened word is reviewed by someone new, and can be reopened once that has settled it" {
  var server = transcribed(:pauses, ann_names_karl, bo_agrees)
  server.reopen("20400-21000")
  expect server.ask("ann", "TAKE") == "OK none"
  expect server.ask("cy", "TAKE") == "OK 3 rosa review 17400-24000 20400-21000"
  expect server.ask("cy", "DRAFT 3") == "OK 20000:met 20400:Karl 21000:there"
  expect server.ask("cy", "ACK 3 17400-24000 20000:met 20400:Carl 21000:there") == "OK"
  expect server.transcript()
    .starts_with("OK 5 finished\n0-17400 text ann We\n17400-24000 text ann,cy met Carl there\n")

  server.reopen("20400-21000")
  expect server.ask("cy", "TAKE") == "OK none"
  expect server.ask("ida", "TAKE") == "OK 4 rosa review 17400-24000 20400-21000"
  expect server.ask("ida", "ACK 4 17400-24000 20000:met 20400:Karel 21000:there") == "OK"
  expect server.is_finished()
  expect server.transcript().contains("\n17400-24000 text ann,cy,ida met Karel there\n")
}

test "a reopened span becomes one with a doubt that it touches" {
  var server = transcribed(:pauses, ann_names_karl, bo_disagrees)
  server.reopen("57501-59000")
  expect server.status() == "unfinished covered=110000/110000 doubts=1"
  expect server.transcript()
    .contains("\n55400-58000 doubt ann,bo \{ann: ship} \{bo: sheep}\n58000-59000 doubt bo leave.\n")
  expect server.ask("cy", "TAKE") == "OK 3 rosa review 52400-62000 55400-59000"
}

test "a whole interview that's reopened is cut into reviews" {
  var server = transcribed(:pauses, ann_names_karl, bo_agrees)
  server.reopen("0-110000")
  expect server.transcript() == """
    OK 3 unfinished
    0-55000 doubt ann We met Karl there
    55000-58000 doubt ann,bo ship
    58000-110000 doubt bo leave.
    """
  expect server.ask("cy", "TAKE") == "OK 3 rosa review 0-61000 0-58000"
  expect server.ask("di", "TAKE") == "OK 4 rosa review 55000-110000 58000-110000"
  expect server.ask("ed", "TAKE") == "OK none"
}

test "a long doubt's second piece waits for its first to be taken" {
  var server = transcribed(:pauses, ann_names_karl, bo_agrees)
  server.reopen("0-110000")
  expect server.ask("ann", "TAKE") == "OK none"
  expect server.ask("cy", "TAKE") == "OK 3 rosa review 0-61000 0-58000"
  expect server.ask("ann", "TAKE") == "OK 4 rosa review 55000-110000 58000-110000"
}

test "a small team stalls on a long doubt until an archivist takes a piece" {
  var server = server_with("200000 pauses=none private=none")
  server.work("ann", "transcribe 0-60000", "0-60000")
  server.work("bo", "transcribe 57000-120000", "57000-120000")
  server.work("ann", "transcribe 117000-200000", "117000-200000")
  server.reopen("0-200000")
  server.work("cy", "review 0-63000 0-60000", "0-63000")
  for name in ["ann", "bo", "cy"] { expect server.ask(Name(name), "TAKE") == "OK none" }
  expect server.ask("ida", "TAKE") == "OK 5 rosa review 57000-123000 60000-120000"
  expect server.ask("cy", "TAKE") == "OK 6 rosa review 117000-200000 120000-200000"
}

test "a review with no words wipes the text of its doubt" {
  var server = server_with("110000 pauses=55000,58000 private=none")
  server.work("ann", "transcribe 0-58000", "0-58000 900:We 20000:met 20400:Karl 56400:ship")
  server.work("bo", "transcribe 55000-110000", "55000-110000 56500:ship")
  server.reopen("10000-30000")
  server.work("cy", "review 7000-33000 10000-30000", "7000-33000")
  expect server.is_finished() and server.timed_words() == "OK 900:We 56400:ship"
}

test "silence can be reopened, and its interview is back at its old place in the queue" {
  var server = transcribed(:pauses, ann_names_karl, bo_agrees)
  expect server.ask("ida", "ADD sam 9000 pauses=none private=none") == "OK"
  server.reopen("30000-32000")
  expect server.ask("cy", "TAKE") == "OK 3 rosa review 27000-35000 30000-32000"
  expect server.ask("cy", "ACK 3 27000-35000 31000:yes") == "OK"
  expect server.is_finished()
  expect server.transcript().contains("\n27000-35000 text ann,cy yes\n")
}

test "a gap in a reopened span is left to its transcriber" {
  var server = server_with_two_tasks(:pauses_and_private_end)
  server.reopen("0-130000")
  expect server.status() == "unfinished covered=0/110000 doubts=0"
  expect server.ask("cy", "TAKE") == "OK none"

  expect server.ask("ann", "ACK 1 0-58000 {ann_names_karl}") == "OK"
  server.reopen("56000-130000")
  expect server.ask("cy", "TAKE") == "OK 3 rosa review 53000-61000 56000-58000"
  expect server.ask("di", "TAKE") == "OK none"

  // A transcription is no review, even if it agrees.
  expect server.ask("bo", "ACK 2 55000-110000 56500:ship 58200:leave.") == "OK"
  expect server.transcript().contains("\n56000-58000 doubt ann,bo ship\n58000-110000 text bo")
}

test "a review that's already held settles just its own doubt" {
  var server = transcribed(:pauses, ann_names_karl, bo_disagrees)
  expect server.ask("cy", "TAKE") == "OK 3 rosa review 52400-60501 55400-57501"
  server.reopen("56000-59000")
  expect server.ask("cy", "TAKE") == "OK 3 rosa review 52400-60501 55400-57501"
  expect server.ask("cy", "ACK 3 52400-60501 56400:ship 58200:leave.") == "OK"
  expect server.status() == "unfinished covered=110000/110000 doubts=1"
  expect server.ask("di", "TAKE") == "OK 4 rosa review 55000-62000 57501-59000"
}

test "a reopened word that its reviewer times just outside the span is marked, not lost" {
  var server = transcribed(:pauses, ann_names_karl, bo_agrees)
  server.reopen("20400-21000")
  server.work(
    "cy",
    "review 17400-24000 20400-21000",
    "17400-24000 20000:met 20399:Carl 21000:there",
  )
  expect server.transcript().contains("\n19399-21400 doubt ann,cy met \{cy: Carl} there\n")
}

test "reopened text keeps its interview unfinished until all of it is restricted" {
  var server = transcribed(:pauses, ann_names_karl, bo_agrees)
  server.reopen("20400-21000")
  expect server.restrict("20400-20999") == "OK deleted=1 withdrawn=none"
  expect not server.is_finished()
  expect server.restrict("20999-21000") == "OK deleted=0 withdrawn=none"
  expect server.is_finished()
}
