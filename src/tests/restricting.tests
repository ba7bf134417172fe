// Changing what's private, by PERMIT and RESTRICT.
import ../helpers { span }
import ../names { Name }
import ./fake_server { Server, server_with }
import ./setups {
  ann_names_karl, bo_agrees, bo_disagrees, server_with_second_doubt, server_with_two_tasks,
  transcribed,
}

// ## Permitting

test "time that's permitted is a gap, and its interview is back at its old place in the queue" {
  var server = transcribed(:pauses_and_private_end, ann_names_karl, bo_agrees)
  expect server.ask("ida", "ADD sam 9000 pauses=none private=none") == "OK"
  for _ in 0..each(1, 2) {
    expect server.ask("ida", "PERMIT rosa 105000-120000") == "OK"
  }

  expect server.status() == "unfinished covered=110000/120000 doubts=0"
  expect server.transcript()
    .ends_with("\n58000-110000 text bo leave.\n110000-120000 gap\n120000-130000 private")
  expect server.ask("cy", "TAKE") == "OK 3 rosa transcribe 107000-120000"
}

test "a held task stays as it was when the time beside it is permitted" {
  var server = server_with_two_tasks(:pauses_and_private_end)
  expect server.ask("ida", "PERMIT rosa 110000-130000") == "OK"
  expect server.ask("bo", "TAKE") == "OK 2 rosa transcribe 55000-110000"
  expect server.ask("cy", "TAKE") == "OK 3 rosa transcribe 107000-130000"
}

// ## Restricting

fn server_without_karl() -> Server {
  var server = transcribed(:pauses_and_private_end, ann_names_karl, bo_agrees)
  expect server.restrict("20400-21000") == "OK deleted=1 withdrawn=none"
  server
}

const transcript_without_karl = """
  OK 6 finished
  0-20400 text ann We met
  20400-21000 private
  21000-55000 text ann there
  55000-58000 text ann,bo ship
  58000-110000 text bo leave.
  110000-130000 private
  """

test "a restricted span loses its words and its credit, and a repeat does no more" {
  var server = server_without_karl()
  expect server.restrict("20400-21000") == "OK deleted=0 withdrawn=none"
  expect server.ask("ida", "WORDS rosa 20000-21001") == "OK 20000:met 21000:there"
  expect server.status() == "finished covered=109400/109400 doubts=0"
  expect server.transcript() == transcript_without_karl
}

test "time that's permitted again has to be transcribed again" {
  var server = server_without_karl()
  expect server.ask("ida", "PERMIT rosa 10000-30000") == "OK"
  expect server.transcript() == transcript_without_karl
    .replace("finished", "unfinished")
    .replace("21000 private", "21000 gap")
  server.work("cy", "transcribe 17400-24000", "17400-24000 20000:met 20400:Carl 21000:there")
  expect server.transcript().starts_with("""
    OK 8 finished
    0-17400 text ann We
    17400-20400 text ann,cy met
    20400-21000 text cy Carl
    21000-24000 text ann,cy there
    """)
}

test "a doubt that's cut in two needs two reviews, and the one that was held is withdrawn" {
  var server = transcribed(:pauses_and_private_end, ann_names_karl, bo_disagrees)
  expect server.ask("cy", "TAKE") == "OK 3 rosa review 52400-60501 55400-57501"
  expect server.restrict("56450-57000") == "OK deleted=1 withdrawn=cy"
  expect server.ask("cy", "DRAFT 3") == "ERR unheld"
  expect server.status() == "unfinished covered=109450/109450 doubts=2"
  expect server.transcript().contains("""
    55400-56450 doubt ann,bo \{ann: ship}
    56450-57000 private
    57000-57501 doubt ann,bo
    """)
  expect server.ask("cy", "TAKE") == "OK 4 rosa review 52400-56450 55400-56450"
  expect server.ask("cy", "DRAFT 4") == "OK 56400:\{ann:ship}"
  expect server.ask("di", "TAKE") == "OK 5 rosa review 57000-60501 57000-57501"
}

test "restricting the last doubt finishes an interview, and its work still counts as done" {
  var server = transcribed(:pauses_and_private_end, ann_names_karl, bo_disagrees)
  expect server.restrict("50000-110000") == "OK deleted=3 withdrawn=none"
  expect server.transcript()
    == "OK 2 finished\n0-50000 text ann We met Karl there\n50000-130000 private"
  expect server.ask("ann", "ACK 1 0-58000 {ann_names_karl}") == "ERR done"
}

test "a task that includes restricted time is withdrawn and offered again, and others go on" {
  var server = server_with_two_tasks(:pauses_and_private_end)
  expect server.restrict("54000-55000") == "OK deleted=0 withdrawn=ann"
  expect server.ask("ann", "ACK 1 0-54000") == "ERR unheld"
  expect server.ask("ann", "TAKE") == "OK 3 rosa transcribe 0-54000"
  expect server.ask("bo", "ACK 2 55000-110000") == "OK"
}

test "a task is withdrawn even if just its overlap is restricted" {
  var server = server_with_two_tasks(:pauses_and_private_end)
  expect server.restrict("54000-55001") == "OK deleted=0 withdrawn=ann,bo"
  expect server.ask("bo", "RELEASE 2") == "ERR unheld"
}

test "those whose tasks are withdrawn are named in the order of a passage's credit" {
  var server = server_with("200000 pauses=none private=none")
  for name in ["ida", "Zoe", "ann"] { _ = server.ask(Name(name), "TAKE") }
  expect server.restrict("0-200000") == "OK deleted=0 withdrawn=Zoe,ann,ida"
}

test "an expired task isn't named, and doesn't come back if the clock is set back" {
  var server = server_with_two_tasks(:pauses_and_private_end)
  server.now += 30m
  expect server.ask("bo", "TAKE") == "OK 2 rosa transcribe 55000-110000"
  server.now += 30m
  expect server.restrict("56000-57000") == "OK deleted=0 withdrawn=bo"
  server.now = Moment.epoch()
  expect server.ask("ann", "ACK 1 0-58000 {ann_names_karl}") == "ERR unheld"
}

test "another interview keeps its words and its tasks" {
  var server = transcribed(:pauses_and_private_end, ann_names_karl, bo_disagrees)
  expect server.ask("cy", "TAKE") == "OK 3 rosa review 52400-60501 55400-57501"
  expect server.ask("ida", "ADD sam 130000 pauses=none private=none") == "OK"
  expect server.ask("ida", "RESTRICT sam 0-130000") == "OK deleted=0 withdrawn=none"
  expect server.ask("cy", "DRAFT 3") == "OK 56400:\{ann:ship} 56500:\{bo:sheep} 58200:leave."
}

test "a restricted span is no longer settled, and the time beside it still is" {
  var server = server_with_second_doubt()
  expect server.restrict("58500-58600") == "OK deleted=0 withdrawn=none"
  expect server.ask("ida", "PERMIT rosa 58500-58600") == "OK"
  expect server.state.interview("rosa").settled == [span(57_000, 58_500), span(58_600, 59_001)]
}

test "the private time in a reopened span isn't put in doubt" {
  var server = server_without_karl()
  server.reopen(each("20400-21000", "110000-130000"))
  expect server.transcript() == transcript_without_karl

  server.reopen("20000-22000")
  expect server.status() == "unfinished covered=109400/109400 doubts=2"
  expect server.ask("cy", "TAKE") == "OK 3 rosa review 17000-20400 20000-20400"
  expect server.ask("di", "TAKE") == "OK 4 rosa review 21000-25000 21000-22000"
}

// ## The quota of private passages

// Adds sam, with the 1,000 private passages 0-5, 10-15 and so on to 9990-9995.
fn server_with_most_passages() -> Server {
  var server = server_with_two_tasks(:pauses_and_private_end)
  private = List.filled_by(1_000, i => "{i * 10}-{i * 10 + 5}").join(",")
  expect server.ask("ida", "ADD sam 20000 pauses=none private={private}") == "OK"
  server
}

test "a private passage can't be cut in two if there are 1,000" {
  var server = server_with_most_passages()
  expect server.ask("ida", "PERMIT sam 1-2") == "ERR full"
  expect server.ask("ida", "PERMIT sam 0-1") == "OK"
  expect server.ask("ida", "PERMIT sam 10-15") == "OK"
  expect server.ask("ida", "PERMIT sam 2-3") == "OK"
}

test "a new private passage has to touch another if there are 1,000" {
  var server = server_with_most_passages()
  expect server.ask("ida", "RESTRICT sam 15000-16000") == "ERR full"
  expect server.ask("ida", "RESTRICT sam 9996-16000") == "ERR full"
  expect server.ask("ida", "RESTRICT sam 9995-16000") == "OK deleted=0 withdrawn=none"
}

test "private passages that touch or overlap count as one" {
  length = each(10, 15)
  private = List.filled_by(1_000, i => "{i * 10}-{i * 10 + length}").join(",")
  var server = server_with("20000 pauses=none private={private}")
  expect server.ask("ida", "PERMIT rosa 11-12") == "OK"
  expect server.transcript().contains("\n0-11 private\n11-12 gap\n12-")
}
