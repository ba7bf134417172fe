// Which task TAKE hands out, and how long it is held.
import ./fake_server { server_with }

test "tasks are cut at pauses, overlap, and leave out what's private" {
  var server = server_with("200000 pauses=51000,55000,118000 private=150000-170000")
  expect server.ask("ann", "TAKE") == "OK 1 rosa transcribe 0-55000"
  expect server.ask("bo", "TAKE") == "OK 2 rosa transcribe 51000-118000"
  expect server.ask("cy", "TAKE") == "OK 3 rosa transcribe 115000-150000"
  expect server.ask("di", "TAKE") == "OK 4 rosa transcribe 170000-200000"
  expect server.ask("ed", "TAKE") == "OK none"
}

test "the oldest interview goes first, unless a volunteer names another" {
  var server = server_with("1000 pauses=none private=none")
  for name in ["abe", "zed"] {
    expect server.ask("ida", "ADD {name} 1000 pauses=none private=none") == "OK"
  }

  expect server.ask("ann", "TAKE nobody") == "ERR missing"
  expect server.ask("ann", "TAKE zed") == "OK 1 zed transcribe 0-1000"
  expect server.ask("bo", "TAKE zed") == "OK none"
  expect server.ask("bo", "TAKE") == "OK 2 rosa transcribe 0-1000"
}

test "a released task is offered again, and overlaps its neighbor" {
  var server = server_with("100000 pauses=none private=none")
  expect server.ask("ann", "TAKE") == "OK 1 rosa transcribe 0-60000"
  expect server.ask("bo", "TAKE") == "OK 2 rosa transcribe 57000-100000"
  expect server.ask("bo", "RELEASE 1") == "ERR unheld"
  expect server.ask("ann", "RELEASE 1") == "OK"
  expect server.ask("cy", "TAKE") == "OK 3 rosa transcribe 0-60000"
}

test "a volunteer who releases a task is given the same work again, with a new id" {
  var server = server_with("110000 pauses=55000,58000 private=none")
  expect server.ask("ann", "TAKE") == "OK 1 rosa transcribe 0-58000"
  expect server.ask("ann", "RELEASE 1") == "OK"
  expect server.ask("ann", "TAKE") == "OK 2 rosa transcribe 0-58000"
  expect server.ask("ann", "ACK 1 0-58000") == "ERR unheld"
}

test "a task is held for an hour from the last time that it was asked for" {
  var server = server_with("1000 pauses=none private=none")
  expect server.ask("ann", "TAKE") == "OK 1 rosa transcribe 0-1000"
  server.now += 59m
  expect server.ask("ann", "TAKE") == "OK 1 rosa transcribe 0-1000"
  server.now += 59m
  expect server.ask("bo", "TAKE") == "OK none"
  server.now += 1m
  expect server.ask("ann", "RELEASE 1") == "ERR unheld"
  expect server.ask("bo", "TAKE") == "OK 2 rosa transcribe 0-1000"

  server.now = Moment.epoch()
  expect server.ask("ann", "RELEASE 1") == "ERR unheld"
}
