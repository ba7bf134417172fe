// These tests run the real main on a simulated network, disk and clock.
import tasks
import server/scenarios { checkpoint, power_loss, send_sigterm, start, write_bytes }
import ./tests/setups { Layout, ann_names_karl, bo_agrees }

with scenarios

fn token_of(name: Str) -> Text { "{name}-0123456789abcdef" }

fn tokens(names: [Str]) -> Text { names.map(name => "{name}:{token_of(name)}").join(",") }

// Ida is the archivist.
fn with_server(scenario: fn()) {
  archivists = "ARCHIVISTS={tokens(["ida"])}"
  volunteers = "VOLUNTEERS={tokens(["ann", "bo", "cy", "di", "ed"])}"
  scenarios.run(main, settings: ["--listen", "127.0.0.1:8090", archivists, volunteers], scenario)
}

// Sends a request on the named connection, which stays open. Returns the reply, which is empty if
// there wasn't one.
fn send(connection: Str, request: Str) -> Text {
  write_bytes(connection, "{request}\n", 10s).bytes().utf8_lossy().trim_end()
}

// Sends one request as this person, on a connection of its own.
fn ask(name: Str, request: Str) -> Text {
  _ = send(name, "AUTH {token_of(name)}")
  reply = send(name, request)
  scenarios.close(name)
  reply
}

// Adds rosa. Ann sends back her task, with the word "Karl", and Bo still holds his.
fn add_half_finished(layout: Layout) {
  expect ask("ida", "ADD rosa {layout.interview}") == "OK"
  expect ask("ann", "TAKE") == "OK 1 rosa transcribe {layout.anns_stretch}"
  expect ask("bo", "TAKE") == "OK 2 rosa transcribe {layout.bos_stretch}"
  expect ask("ann", "ACK 1 {layout.anns_stretch} {ann_names_karl}") == "OK"
}

// Bo sends back his task too, and agrees with Ann.
fn add_finished(layout: Layout) {
  add_half_finished(layout)
  expect ask("bo", "ACK 2 {layout.bos_stretch} {bo_agrees}") == "OK"
}

// ## Signing in

test "a token says who the client is, and only an archivist may add, read or remove an interview" {
  with_server(() => {
    expect send("first", "AUTH {token_of("ann")}") == "OK ann volunteer"
    expect send("first", "ADD rosa 9000 pauses=none private=none") == "ERR denied"
    for request in [
      "STATUS", "STATUS rosa", "TRANSCRIPT rosa", "WORDS rosa 0-1000", "REMOVE rosa",
    ] {
      expect send("first", request) == "ERR denied"
    }

    expect send("first", "RESTRICT rosa 0-1000") == "ERR denied"
    expect send("first", "PERMIT rosa 0-1000") == "ERR denied"
    expect send("first", "REOPEN rosa 0-1000") == "ERR denied"
    expect send("second", "AUTH {token_of("ida")}") == "OK ida archivist"
    expect send("second", "ADD rosa 9000 pauses=none private=none") == "OK"
    expect send("second", "TRANSCRIPT rosa") == "OK 1 unfinished\n0-9000 gap"
  })
}

test "a client that doesn't begin with a valid token is disconnected" {
  with_server(() => {
    first_line = each("AUTH wrong", "AUTH", "ADD rosa 9000 pauses=none private=none")
    reply = write_bytes("stranger", "{first_line}\nAUTH {token_of("ida")}\n", 1s)
    expect reply.bytes() == "ERR token\n"
    expect reply.is_closed()
  })
}

test "only a client that has signed in may stay silent for long" {
  with_server(() => {
    expect not write_bytes("stranger", "", 1s).is_closed()
    expect send("client", "AUTH {token_of("ann")}") == "OK ann volunteer"
    scenarios.wait(2m)
    expect write_bytes("stranger", "", 1s).is_closed()
    expect send("client", "TAKE") == "OK none"
  })
}

test "the server doesn't start if a name is malformed, or a person could have either role" {
  with_server(() => {
    volunteers = each("a b:{token_of("ann")}", "ida:{token_of("ann")}", "ann:{token_of("ida")}")
    send_sigterm()
    since = checkpoint()
    start(["VOLUNTEERS={volunteers}"])
    expect since.exit_codes() == [2]
  })
}

test "a token that's too long for the first line is disconnected" {
  with_server(() => {
    reply = write_bytes("stranger", "AUTH {"a".repeat(600)}\n", 1s)
    expect reply.bytes() == "ERR long\n"
    expect reply.is_closed()
  })
}

// ## Malformed lines

test "a line that isn't a command closes the connection, and the lines after it aren't run" {
  with_server(() => {
    expect send("client", "AUTH {token_of("ida")}") == "OK ida archivist"
    reply = write_bytes("client", "HELLO\nADD rosa 9000 pauses=none private=none\n", 1s)
    expect reply.bytes() == "ERR unknown\n"
    expect reply.is_closed()
    expect ask("ida", "ADD rosa 9000 pauses=none private=none") == "OK"
  })
}

test "a line of over 1 MiB closes the connection" {
  with_server(() => {
    expect send("client", "AUTH {token_of("ann")}") == "OK ann volunteer"
    expect send("client", "TAKE{" ".repeat(1_000_000)}") == "OK none"
    reply = write_bytes("client", "TAKE{" ".repeat(1_048_576)}\n", 10s)
    expect reply.bytes() == "ERR long\n"
    expect reply.is_closed()
  })
}

test "a word has to be UTF-8, with no direction mark or no-break space" {
  with_server(() => {
    expect ask("ida", "ADD rosa 110000 pauses=55000,58000 private=none") == "OK"
    expect send("client", "AUTH {token_of("ann")}") == "OK ann volunteer"
    expect send("client", "TAKE") == "OK 1 rosa transcribe 0-58000"
    for word in ["yes\u{200f}", "oui\u{a0}!"] {
      expect send("client", "ACK 1 0-58000 900:We 1200:{word}") == "ERR bad"
    }

    reply = write_bytes("client", concat(["ACK 1 0-58000 900:caf", [0xe9], "\n"]), 1s)
    expect reply.bytes() == "ERR unknown\n"
    expect reply.is_closed()
    expect ask("ann", "ACK 1 0-58000 900:café") == "OK"
    expect ask("ida", "WORDS rosa 0-110000") == "OK 900:café"
  })
}

// ## A whole interview

test "a disagreement is marked, reviewed and settled, across a restart" {
  with_server(() => {
    expect ask("ida", "ADD rosa 130000 pauses=55000,58000 private=110000-130000") == "OK"
    expect ask("ann", "TAKE") == "OK 1 rosa transcribe 0-58000"
    expect ask("bo", "TAKE") == "OK 2 rosa transcribe 55000-110000"
    expect ask("ann", "ACK 1 0-58000 900:We 55200:saw 56000:the 56400:ship") == "OK"
    expect ask("bo", "ACK 2 55000-110000 55300:saw 56100:the 56500:sheep 58200:leave.") == "OK"
    expect ask("cy", "TAKE") == "OK 3 rosa review 52400-60501 55400-57501"

    power_loss()
    start([])
    expect ask("ida", "STATUS") == "OK 1\nrosa unfinished covered=110000/110000 doubts=1"
    expect ask("cy", "DRAFT 3")
      == "OK 55200:saw 56000:the 56400:\{ann:ship} 56500:\{bo:sheep} 58200:leave."
    expect ask("cy", "ACK 3 52400-60501 55200:saw 56000:the 56400:ship 58200:leave.") == "OK"
    expect ask("ida", "TRANSCRIPT rosa") == """
      OK 6 finished
      0-52400 text ann We
      52400-55000 text ann,cy
      55000-58000 text ann,bo,cy saw the ship
      58000-60501 text bo,cy leave.
      60501-110000 text bo
      110000-130000 private
      """
  })
}

test "what a review settled is remembered across a restart" {
  with_server(() => {
    expect ask("ida", "ADD rosa 130000 pauses=none private=120000-130000") == "OK"
    expect ask("ann", "TAKE") == "OK 1 rosa transcribe 0-60000"
    expect ask("bo", "TAKE") == "OK 2 rosa transcribe 57000-120000"
    expect ask("ann", "ACK 1 0-60000 56500:the 58000:ship") == "OK"
    expect ask("bo", "ACK 2 57000-120000 58000:sheep") == "OK"
    expect ask("cy", "TAKE") == "OK 3 rosa review 54000-62001 57000-59001"
    expect ask("cy", "ACK 3 54000-62001 56500:a 58000:ship") == "OK"

    power_loss()
    start([])
    expect ask("di", "TAKE") == "OK 4 rosa review 52500-60501 55500-57501"
    expect ask("di", "ACK 4 52500-60501 56500:the 58000:sheep") == "OK"
    expect ask("ida", "TRANSCRIPT rosa") == """
      OK 8 finished
      0-52500 text ann
      52500-54000 text ann,di
      54000-57000 text ann,cy,di the
      57000-60000 text ann,bo,cy,di ship
      60000-60501 text bo,cy,di
      60501-62001 text bo,cy
      62001-120000 text bo
      120000-130000 private
      """
  })
}

test "a doubt over two readings survives a restart, though neither is marked" {
  with_server(() => {
    expect ask("ida", "ADD rosa 110000 pauses=55000,58000 private=none") == "OK"
    for (name, ack) in [
      ("ann", "ACK 1 0-58000 56400:ship"),
      ("bo", "ACK 2 55000-110000 56500:sheep"),
      ("cy", "ACK 3 52400-57450 56400:ship"),
      ("di", "ACK 4 53450-60501 56500:sheep"),
    ] {
      _ = ask(name, "TAKE")
      expect ask(name, ack) == "OK"
    }

    power_loss()
    start([])
    expect ask("ed", "TAKE") == "OK 5 rosa review 52400-60401 55400-57401"
    expect ask("ed", "ACK 5 52400-60401 56500:sheep") == "OK"
    expect ask("ida", "STATUS") == "OK 1\nrosa finished covered=110000/110000 doubts=0"
    expect ask("ida", "WORDS rosa 0-110000") == "OK 56500:sheep"
  })
}

// ## Changing what's private

test "a change to what's private survives a power failure" {
  with_server(() => {
    add_finished(:pauses_and_private_end)
    expect ask("ida", "RESTRICT rosa 20400-21000") == "OK deleted=1 withdrawn=none"
    power_loss()
    start([])
    expect ask("ida", "WORDS rosa 20000-21001") == "OK 20000:met 21000:there"
    expect ask("ida", "STATUS") == "OK 1\nrosa finished covered=109400/109400 doubts=0"

    expect ask("ida", "PERMIT rosa 10000-30000") == "OK"
    power_loss()
    start([])
    expect ask("cy", "TAKE") == "OK 3 rosa transcribe 17400-24000"
  })
}

test "a deleted word is gone from the data folder within a day" {
  with_server(() => {
    add_half_finished(:pauses_and_private_end)
    expect scenarios.count_files_containing("Karl") > 0
    expect ask("ida", "RESTRICT rosa 20400-21000") == "OK deleted=1 withdrawn=none"
    scenarios.wait(24h)
    expect scenarios.count_files_containing("Karl") == 0
  })
}

test "whatever fails, a restriction is saved whole or not at all, and a confirmed one is kept" {
  with_server(() => {
    add_half_finished(:pauses_and_private_end)
    expect send("first try", "AUTH {token_of("ida")}") == "OK ida archivist"
    request = "RESTRICT rosa 20400-56000"
    done = "OK deleted=2 withdrawn=bo"
    reply = simulate(() => send("first try", request))

    // If the connection was lost, the write may still be on its way to the disk.
    if reply == "" { scenarios.wait(10s) }

    was_saved = ask("ida", "TRANSCRIPT rosa").contains("\n20400-56000 private\n")
    expect was_saved or reply != done
    expect ask("ida", request) == if was_saved { "OK deleted=0 withdrawn=none" } else { done }
    expect ask("ida", "WORDS rosa 0-130000") == "OK 900:We 20000:met 56400:ship"
  })
}

// ## Reopening

test "a reopened passage survives a power failure, and a repeat does no more" {
  with_server(() => {
    add_finished(:pauses)
    for _ in 0..each(1, 2) { expect ask("ida", "REOPEN rosa 20400-21000") == "OK" }
    power_loss()
    start([])
    expect ask("ida", "STATUS") == "OK 1\nrosa unfinished covered=110000/110000 doubts=1"
    expect ask("ida", "TRANSCRIPT rosa") == """
      OK 5 unfinished
      0-20400 text ann We met
      20400-21000 doubt ann Karl
      21000-55000 text ann there
      55000-58000 text ann,bo ship
      58000-110000 text bo leave.
      """
    expect ask("cy", "TAKE") == "OK 3 rosa review 17400-24000 20400-21000"
  })
}

test "a rejected REOPEN leaves an interview finished" {
  with_server(() => {
    add_finished(:pauses)
    for (name, arguments, reply) in [
      ("ann", "rosa 0-1000", "ERR denied"),
      ("ida", "sam 0-1000", "ERR missing"),
      ("ida", "rosa 0-110001", "ERR outside"),
      ("ida", "rosa 0-86400001", "ERR outside"),
      ("ida", "rosa 5-5", "ERR bad"),
    ] {
      expect ask(name, "REOPEN {arguments}") == reply
    }

    expect ask("ida", "STATUS") == "OK 1\nrosa finished covered=110000/110000 doubts=0"
  })
}

test "whatever fails, a passage whose reopening was confirmed stays in doubt" {
  with_server(() => {
    add_finished(:pauses)
    expect send("first try", "AUTH {token_of("ida")}") == "OK ida archivist"
    reply = simulate(() => send("first try", "REOPEN rosa 20400-21000"))

    // If the connection was lost, the write may still be on its way to the disk.
    if reply == "" { scenarios.wait(10s) }

    next = ask("cy", "TAKE")
    expect next == "OK 3 rosa review 17400-24000 20400-21000"
      or (next == "OK none" and reply != "OK")
  })
}

// ## Several clients at once

test "a passage that's reopened as its review comes back is either reviewed or still in doubt" {
  with_server(() => {
    add_finished(:pauses)
    expect ask("ida", "REOPEN rosa 20400-21000") == "OK"
    expect ask("cy", "TAKE") == "OK 3 rosa review 17400-24000 20400-21000"
    requests = [
      ("cy", "ACK 3 17400-24000 20000:met 20400:Carl 21000:there"),
      ("ida", "REOPEN rosa 20400-22000"),
    ]
    replies = simulate(only: [], () => tasks.map(requests, ((name, request)) => ask(name, request)))
    expect replies == ["OK", "OK"]
    expect ask("ida", "WORDS rosa 20000-22000") == "OK 20000:met 20400:Carl 21000:there"
    expect ask("di", "TAKE") is "OK 4 rosa review 18000-25000 21000-22000"
      | "OK 4 rosa review 17400-25000 20400-22000"
  })
}

test "work that's sent while its time is being restricted is either refused or deleted" {
  with_server(() => {
    add_half_finished(:pauses_and_private_end)
    requests = [
      ("bo", "ACK 2 55000-110000 56400:ship 70000:secret"),
      ("ida", "RESTRICT rosa 69000-71000"),
    ]
    replies = simulate(only: [], () => tasks.map(requests, ((name, request)) => ask(name, request)))
    expect replies == ["OK", "OK deleted=1 withdrawn=none"]
      or replies == ["ERR unheld", "OK deleted=0 withdrawn=bo"]
    expect ask("ida", "WORDS rosa 55000-110000") == "OK 56400:ship"
  })
}

test "volunteers who ask at once get different tasks" {
  with_server(() => {
    expect ask("ida", "ADD rosa 200000 pauses=none private=none") == "OK"
    replies = simulate(only: [], () => tasks.map(["ann", "bo", "cy"], name => ask(name, "TAKE")))
    expect replies.sorted() == [
      "OK 1 rosa transcribe 0-60000",
      "OK 2 rosa transcribe 57000-120000",
      "OK 3 rosa transcribe 117000-200000",
    ]
  })
}

test "of two connections that acknowledge the same task at once, only one counts" {
  with_server(() => {
    expect ask("ida", "ADD rosa 9000 pauses=none private=none") == "OK"
    expect ask("ann", "TAKE") == "OK 1 rosa transcribe 0-9000"
    devices = ["phone", "laptop"]
    for device in devices {
      expect send(device, "AUTH {token_of("ann")}") == "OK ann volunteer"
    }

    replies = simulate(only: [], () => tasks.map(devices, device => send(device, "ACK 1 0-9000")))
    expect replies.sorted() == ["ERR done", "OK"]
  })
}

// ## Failures

test "an interview that was added survives a power failure" {
  with_server(() => {
    expect ask("ida", "ADD rosa 9000 pauses=4000 private=1000-2000") == "OK"
    power_loss()
    start([])
    expect ask("ida", "ADD rosa 9000 pauses=none private=none") == "ERR exists"
  })
}

test "only the span that was saved is called done, even after a restart" {
  with_server(() => {
    expect ask("ida", "ADD rosa 110000 pauses=55000,58000 private=none") == "OK"
    expect ask("ann", "TAKE") == "OK 1 rosa transcribe 0-58000"
    expect ask("ann", "ACK 1 0-30000 900:We") == "OK"
    power_loss()
    start([])
    expect ask("ann", "ACK 1 30000-58000 31000:met") == "ERR unheld"
    expect ask("ann", "ACK 1 0-58000 900:We 31000:met") == "ERR unheld"
    expect ask("ann", "ACK 1 0-30000 900:We") == "ERR done"
    expect ask("ann", "ACK 1 0-30000 900:He") == "ERR done"
    expect ask("ida", "WORDS rosa 0-110000") == "OK 900:We"
  })
}

test "work that's still being saved when its connection drops is unseen, and then counts once" {
  with_server(() => {
    expect ask("ida", "ADD rosa 9000 pauses=none private=none") == "OK"
    expect ask("ann", "TAKE") == "OK 1 rosa transcribe 0-9000"
    expect send("first try", "AUTH {token_of("ann")}") == "OK ann volunteer"
    scenarios.set_disk_fault(:slow(5s))
    ack = "ACK 1 0-9000 100:hello"
    expect write_bytes("first try", "{ack}\n", 1s).bytes() == ""
    scenarios.close("first try")

    expect ask("ida", "TRANSCRIPT rosa") == "OK 1 unfinished\n0-9000 gap"
    expect ask("ann", ack) == "ERR done"
    expect ask("ida", "TRANSCRIPT rosa") == "OK 1 finished\n0-9000 text ann hello"
  })
}

// This runs many times, each with a different fault: a crash, a power loss, a full disk or a failed
// sync, at each write and sync in turn.
test "whatever fails, confirmed work is kept, and sending it again counts it once" {
  with_server(() => {
    expect ask("ida", "ADD rosa 70000 pauses=none private=none") == "OK"
    expect ask("ann", "TAKE") == "OK 1 rosa transcribe 0-70000"
    expect send("first try", "AUTH {token_of("ann")}") == "OK ann volunteer"
    ack = "ACK 1 0-70000 100:hello 65000:again"
    reply = simulate(() => send("first try", ack))

    // If the connection was lost, the write may still be on its way to the disk.
    if reply == "" { scenarios.wait(10s) }

    whole = "OK 1 finished\n0-70000 text ann hello again"
    transcript = ask("ida", "TRANSCRIPT rosa")
    was_saved = transcript == whole
    expect was_saved or (transcript == "OK 1 unfinished\n0-70000 gap" and reply != "OK")
    expect ask("ann", ack) == if was_saved { "ERR done" } else { "OK" }
    expect ask("ida", "TRANSCRIPT rosa") == whole
  })
}

test "whatever fails, a repeat is only told that the work is done if it's saved" {
  with_server(() => {
    expect ask("ida", "ADD rosa 9000 pauses=none private=none") == "OK"
    expect ask("ann", "TAKE") == "OK 1 rosa transcribe 0-9000"
    devices = ["phone", "laptop"]
    for device in devices {
      expect send(device, "AUTH {token_of("ann")}") == "OK ann volunteer"
    }

    replies = simulate(() => tasks.map(devices, device => send(device, "ACK 1 0-9000 100:hello")))
    if replies.any(reply => reply is "OK" | "ERR done") {
      expect ask("ida", "TRANSCRIPT rosa") == "OK 1 finished\n0-9000 text ann hello"
    }
  })
}
