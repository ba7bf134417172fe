// Sending a passage back for review, by REOPEN.
import ./setups { ann_names_karl, bo_agrees, bo_disagrees, server_with_two_tasks, transcribed }

test "a reopened word is reviewed by someone new, and can be reopened once that has settled it" {
  var server = transcribed(:pauses, ann_names_karl, bo_agrees)
  server.reopen("20400-21000")
  expect server.ask("ann", "TAKE") == "OK none"
  expect server.ask("cy", "TAKE") == "OK 3 rosa review 17400-24000 20400-21000"
  expect server.ask("cy", "DRAFT 3") == "OK 20000:met 20400:Karl 21000:there"
  expect server.ask("cy", "ACK 3 17400-24000 20000:met 20400:Carl 21000:there") == "OK"
  expect server.transcript()
    .starts_with("OK 5 finished\n0-17400 text ann We\n17400-24000 text ann,cy met Carl there\n")

  server.reopen("20400-21000")
  expect server.ask("cy", "TAKE") == "OK none"
  expect server.ask("ida", "TAKE") == "OK 4 rosa review 17400-24000 20400-21000"
  expect server.ask("ida", "ACK 4 17400-24000 20000:met 20400:Karel 21000:there") == "OK"
  expect server.is_finished()
  expect server.transcript().contains("\n17400-24000 text ann,cy,ida met Karel there\n")
}

test "a reopened span becomes one with a doubt that it touches" {
  var server = transcribed(:pauses, ann_names_karl, bo_disagrees)
  server.reopen("57501-59000")
  expect server.status() == "unfinished covered=110000/110000 doubts=1"
  expect server.transcript()
    .contains("\n55400-58000 doubt ann,bo \{ann: ship} \{bo: sheep}\n58000-59000 doubt bo leave.\n")
  expect server.ask("cy", "TAKE") == "OK 3 rosa review 52400-62000 55400-59000"
}

test "a whole interview that's reopened is cut into reviews" {
  var server = transcribed(:pauses, ann_names_karl, bo_agrees)
  server.reopen("0-110000")
  expect server.transcript() == """
    OK 3 unfinished
    0-55000 doubt ann We met Karl there
    55000-58000 doubt ann,bo ship
    58000-110000 doubt bo leave.
    """
  expect server.ask("cy", "TAKE") == "OK 3 rosa review 0-61000 0-58000"
  expect server.ask("di", "TAKE") == "OK 4 rosa review 55000-110000 58000-110000"
  expect server.ask("ed", "TAKE") == "OK none"
}

test "a long doubt's second piece waits for its first to be taken" {
  var server = transcribed(:pauses, ann_names_karl, bo_agrees)
  server.reopen("0-110000")
  expect server.ask("ann", "TAKE") == "OK none"
  expect server.ask("cy", "TAKE") == "OK 3 rosa review 0-61000 0-58000"
  expect server.ask("ann", "TAKE") == "OK 4 rosa review 55000-110000 58000-110000"
}

test "silence can be reopened, and its interview is back at its old place in the queue" {
  var server = transcribed(:pauses, ann_names_karl, bo_agrees)
  expect server.ask("ida", "ADD sam 9000 pauses=none private=none") == "OK"
  server.reopen("30000-32000")
  expect server.ask("cy", "TAKE") == "OK 3 rosa review 27000-35000 30000-32000"
  expect server.ask("cy", "ACK 3 27000-35000 31000:yes") == "OK"
  expect server.is_finished()
  expect server.transcript().contains("\n27000-35000 text ann,cy yes\n")
}

test "a gap in a reopened span is left to its transcriber" {
  var server = server_with_two_tasks(:pauses_and_private_end)
  server.reopen("0-130000")
  expect server.status() == "unfinished covered=0/110000 doubts=0"
  expect server.ask("cy", "TAKE") == "OK none"

  expect server.ask("ann", "ACK 1 0-58000 {ann_names_karl}") == "OK"
  server.reopen("56000-130000")
  expect server.ask("cy", "TAKE") == "OK 3 rosa review 53000-61000 56000-58000"
  expect server.ask("di", "TAKE") == "OK none"

  // A transcription is no review, even if it agrees.
  expect server.ask("bo", "ACK 2 55000-110000 56500:ship 58200:leave.") == "OK"
  expect server.transcript().contains("\n56000-58000 doubt ann,bo ship\n58000-110000 text bo")
}

test "a review that's already held settles just its own doubt" {
  var server = transcribed(:pauses, ann_names_karl, bo_disagrees)
  expect server.ask("cy", "TAKE") == "OK 3 rosa review 52400-60501 55400-57501"
  server.reopen("56000-59000")
  expect server.ask("cy", "TAKE") == "OK 3 rosa review 52400-60501 55400-57501"
  expect server.ask("cy", "ACK 3 52400-60501 56400:ship 58200:leave.") == "OK"
  expect server.status() == "unfinished covered=110000/110000 doubts=1"
  expect server.ask("di", "TAKE") == "OK 4 rosa review 55000-62000 57501-59000"
}

test "a reopened word that its reviewer times just outside the span is marked, not lost" {
  var server = transcribed(:pauses, ann_names_karl, bo_agrees)
  server.reopen("20400-21000")
  server.work(
    "cy",
    "review 17400-24000 20400-21000",
    "17400-24000 20000:met 20399:Carl 21000:there",
  )
  expect server.transcript().contains("\n19399-21400 doubt ann,cy met \{cy: Carl} there\n")
}

test "reopened text keeps its interview unfinished until all of it is restricted" {
  var server = transcribed(:pauses, ann_names_karl, bo_agrees)
  server.reopen("20400-21000")
  expect server.restrict("20400-20999") == "OK deleted=1 withdrawn=none"
  expect not server.is_finished()
  expect server.restrict("20999-21000") == "OK deleted=0 withdrawn=none"
  expect server.is_finished()
}
