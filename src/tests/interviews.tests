// Adding and removing interviews.
import ../names { Name }
import ../queue
import ../recording { Recording }
import ./fake_server { Server }
import ./setups { ann_hears_ship, bo_hears_sheep, transcribed }

test "a removed interview's tasks and words don't carry over to one with the same name" {
  var server = transcribed(:plain, ann_hears_ship, bo_hears_sheep)
  expect server.ask("ida", "ADD rosa2 1000 pauses=none private=none") == "OK"
  expect server.ask("ann", "TAKE") == "OK 3 rosa2 transcribe 0-1000"
  expect server.ask("ann", "ACK 3 0-500 0:hello") == "OK"
  expect server.ask("ann", "TAKE") == "OK 4 rosa2 transcribe 0-1000"
  expect server.ask("cy", "TAKE") == "OK 5 rosa review 54000-62101 57000-59101"

  expect server.ask("ida", "REMOVE rosa") == "OK"
  expect server.ask("ida", "REMOVE rosa") == "ERR missing"
  expect server.ask("ida", "ADD rosa 100000 pauses=none private=50000-100000") == "OK"
  expect server.ask("cy", "DRAFT 5") == "ERR unheld"
  expect server.transcript() == "OK 2 unfinished\n0-50000 gap\n50000-100000 private"
  expect server.ask("ann", "ACK 4 0-1000 0:hello") == "OK"
  expect server.ask("ida", "TRANSCRIPT rosa2") == "OK 1 finished\n0-1000 text ann hello"
}

test "there's room for 10,000 interviews" {
  var server = Server {}
  short = "1000 pauses=none private=none"

  // Going through `ask` for each of these would make the test slow.
  for i in 1..10_000 {
    queue.add_interview(edit server.state, Name("i{i}"), Recording(1_000, [], []))
  }

  expect server.ask("ida", "ADD i10000 {short}") == "OK"
  expect server.ask("ida", "ADD rosa {short}") == "ERR full"
  expect server.ask("ida", "ADD i1 {short}") == "ERR exists"
  expect server.ask("ida", "REMOVE i1") == "OK"
  expect server.ask("ida", "ADD rosa {short}") == "OK"
}
