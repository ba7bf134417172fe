// When an ACK is accepted, and what it leaves to do.
import ../helpers { span }
import ../interview { Task }
import ../names { Name }
import ../spans
import ../state { Receipt, TaskId }
import ../submission { Submission }
import ./fake_server { server_with }

test "neighbors are joined across a minute's end, whichever comes back first" {
  var server = server_with("100000 pauses=62000 private=none")
  expect server.ask("ann", "TAKE") == "OK 1 rosa transcribe 0-62000"
  expect server.ask("bo", "TAKE") == "OK 2 rosa transcribe 59000-100000"
  acks = [
    ("ann", "ACK 1 0-62000 500:so 58900:we 59900:sailed 61000:home"),
    ("bo", "ACK 2 59000-100000 59100:we 60100:sailed 61000:home 70000:again"),
  ]
  first = each(0, 1)
  for (name, line) in [acks[first], acks[1 - first]] {
    expect not server.is_finished()
    expect server.ask(Name(name), line) == "OK"
  }

  expect server.stored_words() == "so we sailed home again"
  expect server.is_finished()
  expect server.ask("cy", "TAKE") == "OK none"
}

test "what a volunteer leaves at either end is queued again, with overlaps" {
  var server = server_with("60000 pauses=none private=none")
  server.work("ann", "transcribe 0-60000", "20000-59999")
  server.work("bo", "transcribe 0-23000", "0-23000")
  expect not server.is_finished()
  server.work("bo", "transcribe 56999-60000", "56999-60000")
  expect server.is_finished()
}

test "only the holder can acknowledge a task, within its stretch, in time, and once" {
  var server = server_with("20000 pauses=none private=10000-20000")
  expect server.ask("ann", "TAKE") == "OK 1 rosa transcribe 0-10000"
  expect server.ask("bo", "ACK 1 0-10000") == "ERR unheld"
  expect server.ask("ann", "ACK 1 0-10001 10000:secret") == "ERR outside"
  server.now += 1h
  expect server.ask("ann", "ACK 1 0-10000") == "ERR unheld"
  server.work("ann", "transcribe 0-10000", "0-5000 100:hello")
  expect server.ask("ann", "ACK 2 0-5000 100:hello") == "ERR done"
  expect server.stored_words() == "hello"
}

test "any span is called done if an earlier version saved the last ACK" {
  var server = server_with("2000 pauses=none private=none")
  server.work("ann", "transcribe 0-2000", "0-1000")
  server.state.last_acknowledged.put("ann", Receipt.upgrade(TaskId(1)))
  expect server.ask("ann", "ACK 1 {each("0-1000", "1000-2000")}") == "ERR done"
  expect server.ask("ann", "ACK 2 0-1000") == "ERR unheld"
  server.work("ann", "transcribe 0-2000", "0-1500")
  expect server.ask("ann", "ACK 2 1500-2000") == "ERR unheld"
}

type Few = Int where 0 <= it <= 4

// `from` and `to` are quarters of the interview.
data Attempt { is_ann: Bool, takes_first: Bool, tasks_back: Few, from: Few, to: Few }

test "an ACK is called done just if it has the task and span of its sender's last accepted one" (
  attempts: List<Attempt>,
) {
  var server = server_with("2000 pauses=none private=none"), accepted = Map<Name, Text>()
  for attempt in attempts {
    Attempt { is_ann, takes_first, tasks_back, from, to } = attempt
    name: Name = if is_ann { "ann" } else { "ida" }
    if takes_first { _ = server.ask(name, "TAKE") }
    part = spans.between(min(from, to) * 500, max(from, to) * 500) else continue
    ack = "ACK {max(server.state.tasks_handed_out - tasks_back, 1)} {part.text()}"
    reply = server.ask(name, ack)
    expect (reply == "ERR done") == (accepted.get(name) == ack)
    if reply == "OK" { accepted[name] = ack }
  }
}

test "words on the two sides of a short private passage aren't taken for one" {
  var server = server_with("20000 pauses=none private=10000-10100")
  server.work("ann", "transcribe 0-10000", "0-10000 9900:no")
  server.work("bo", "transcribe 10100-20000", "10100-11000")
  server.work("cy", "transcribe 10100-20000", "10100-20000 10200:no")
  expect server.stored_words() == "no no"
}

// ## Quotas

test "a minute has room for 2,000 words from each person" {
  var server = server_with("3000 pauses=none private=none")
  server.work("ann", "transcribe 0-3000", "0-1{" 0:a".repeat(1_000)}")
  server.work("bo", "transcribe 0-3000", "2-3{" 2:b".repeat(1_000)}")
  server.work("ann", "transcribe 0-3000", "4-5{" 4:c".repeat(1_000)}")
  expect server.ask("ann", "TAKE") == "OK 4 rosa transcribe 0-3000"
  expect server.ask("ann", "ACK 4 2000-3000 2500:d") == "ERR full"
}

test "a word counts in each minute of its task, since it may be moved to the next" {
  var server = server_with("70000 pauses=none private=none")
  server.work("ann", "transcribe 0-70000", "0-58000 57900:go")
  server.work("bo", "transcribe 55000-70000", "63000-70000{" 69000:a".repeat(1_000)}")
  server.work("bo", "transcribe 55000-66000", "61000-66000{" 62000:b".repeat(1_000)}")
  expect server.ask("bo", "TAKE") == "OK 4 rosa transcribe 55000-64000"
  expect server.ask("bo", "ACK 4 55000-60000 57900:go 59900:on") == "ERR full"
}

test "a review can mend a minute that someone has filled" {
  var server = server_with("3000 pauses=none private=none")
  server.work("ann", "transcribe 0-3000", "0-1000{" 500:a".repeat(1_000)}")
  server.work("ann", "transcribe 0-3000", "0-3000{" 500:b".repeat(1_000)}")
  server.work("bo", "review 0-3000 0-1501", "0-3000 500:hello")
  expect server.stored_words() == "hello"
}

test "one person who fills a minute doesn't keep others from transcribing the rest of it" {
  var server = server_with("60000 pauses=none private=none")
  server.work("ann", "transcribe 0-60000", "0-20000{" 0:a".repeat(1_000)}")
  server.work("ann", "transcribe 17000-60000", "17000-40000{" 25000:b".repeat(1_000)}")
  server.work("bo", "transcribe 37000-60000", "37000-60000 50000:hello")
  expect server.stored_words().ends_with(" b hello")
  expect server.is_finished()
}

test "someone who is near their quota can't use it to guess at a neighbor's word" {
  var server = server_with("3000 pauses=none private=none")
  server.work("ann", "transcribe 0-3000", "2500-3000 2500:ship")
  server.work("bo", "transcribe 0-3000", "0-1{" 0:a".repeat(1_000)}")
  server.work("bo", "transcribe 0-3000", "2-3{" 2:b".repeat(each(998, 999))}")
  expect server.ask("bo", "TAKE") == "OK 4 rosa transcribe 0-3000"
  var other = copy server
  expect server.ask("bo", "ACK 4 2000-3000 2400:a 2500:sheep")
    == other.ask("bo", "ACK 4 2000-3000 2400:a 2500:ship")
}

test "a submission counts once toward the 10,000, whether its credit is cut in two or deleted" {
  set_time_limit(120s)
  var server = server_with("20000 pauses=none private=none")
  var rosa = server.state.interview("rosa")
  whole = Task { kind: :transcribe, target: span(0, 20_000), stretch: span(0, 20_000) }
  for count in 1..10_000 {
    _ = rosa.accept("ann", whole, Submission(span(0, 1_000), []), [])

    // This only keeps the list of credits short, and so the test quick.
    if count % 100 == 0 {
      rosa.restrict(span(500, 501))
      rosa.permit(span(500, 501))
    }
  }

  server.state.interviews.put("rosa", rosa)
  restricted = each("100-200", "0-1000")
  expect server.restrict(restricted) == "OK deleted=0 withdrawn=none"
  expect server.ask("ida", "PERMIT rosa {restricted}") == "OK"
  expect server.ask("bo", "TAKE").starts_with("OK 1 rosa transcribe 0-")
  expect server.ask("bo", "ACK 1 0-10") == "OK"
  expect server.ask("bo", "TAKE").starts_with("OK 2 rosa transcribe 0-")
  expect server.ask("bo", "ACK 2 0-10") == "ERR full"
}
