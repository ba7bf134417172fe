// These tests run the real main on a simulated network, disk and clock.
import server/scenarios { power_loss, start, write_bytes }

with scenarios

fn with_server(scenario: fn()) {
  scenarios.run(main, settings: ["--listen", "127.0.0.1:8090"], scenario)
}

// Sends a request on the named connection, which stays open. Returns the reply, which is empty if
// there wasn't one.
fn send(connection: Str, request: Str) -> Text {
  write_bytes(connection, "{request}\n", 10s).bytes().utf8_lossy().trim_end()
}

test "an interview that was added survives a power failure" {
  with_server(() => {
    expect send("before", "ADD rosa 9000 pauses=4000 private=1000-2000") == "OK"
    power_loss()
    start([])
    expect send("after", "ADD rosa 9000 pauses=none private=none") == "ERR exists"
  })
}

test "a line that isn't a command closes the connection, and the lines after it aren't run" {
  with_server(() => {
    reply = write_bytes("stranger", "HELLO\nADD rosa 9000 pauses=none private=none\n", 1s)
    expect reply.bytes() == "ERR unknown\n"
    expect reply.is_closed()
    expect send("client", "ADD rosa 9000 pauses=none private=none") == "OK"
  })
}
