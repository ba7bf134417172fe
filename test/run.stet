// Takes the longest interview through the built server: 24 hours, with a pause every 2 seconds and
// 1,000 private passages. Eight volunteers work at once, and the server is killed partway through.
// Then all of it is reopened, restricted, and permitted again.
//
// PROGRAM is the server's path, and PORT is a free port.
import exec
import net
import settings
import tasks
import server/listener

const duration = 86_400_000
const word_spacing = 400
const volunteer_count = 8

// The first second of every 80 is private, until there are 1,000 such passages.
fn is_private(time: Int) -> Bool { time % 80_000 < 1_000 and time < 80_000_000 }

fn token_of(name: Str) -> Text { "{name}-0123456789abcdef" }

fn start_server(port: net.Port) -> exec.Child {
  program = Env.get("PROGRAM") else panic("PROGRAM isn't set")
  volunteers = List.filled_by(volunteer_count, i => "v{i}:{token_of("v{i}")}").join(",")
  command = exec.any_program("env", [
    "ARCHIVISTS=ida:{token_of("ida")}",
    "VOLUNTEERS={volunteers}",
    copy Str(program),
    "--listen",
    "127.0.0.1:{port}",
  ])
  :started(server) = exec.start(command, exec.Start { output: :pipe, error: :inherit })
    else panic("the server didn't start")
  if Exec.stream(server, :output)?.next() is none { panic("the server didn't start") }
  server
}

fn signed_in(
  port: net.Port,
  name: Str,
  work: fn(edit listener.Connection) fails listener.EndReason,
) {
  socket = net.connect("127.0.0.1", port)
  var connection = listener.wrap_outgoing(socket.id(), 60s)
  _ = ask(edit connection, "AUTH {token_of(name)}")
  work(edit connection)
}

fn read_fields(edit connection: listener.Connection) -> List<Text> {
  connection.read_line(1 << 23).utf8_lossy().words().map(field => Text(field))
}

// Returns the fields after "OK".
fn ask(edit connection: listener.Connection, request: Str) -> List<Text> {
  connection.send("{request}\n")
  reply = read_fields(edit connection)
  if reply[0] != "OK" { panic("a request was refused") }
  copy reply[1..]
}

fn spoken_in(start: Int, end: Int) -> List<Int> {
  first = start.ceil_div(word_spacing)
  List.filled_by(end.ceil_div(word_spacing) - first, i => (first + i) * word_spacing)
}

// Between private passages, one transcriber stops early, and the next mishears their first word.
fn volunteer(edit connection: listener.Connection, max_tasks: Int) {
  for _ in 0..max_tasks {
    [id, _, kind, stretch, ..] = ask(edit connection, "TAKE")[..] else return
    [start, end] = stretch.split('-').filter_map(time => time.to_int()) else panic("bad stretch")
    last = if end - start > 70_000 { start + 50_000 } else { end }
    mishears = kind == "transcribe" and start % 80_000 > 40_000 and start < 80_000_000
    text = spoken_in(start, last).map(at => {
      if is_private(at) { panic("a task includes a private passage") }
      if mishears and at < start + word_spacing { " {at}:um" } else { " {at}:w{at}" }
    })

    _ = ask(edit connection, "ACK {id} {start}-{last}{text.join("")}")
  }
}

fn all_volunteer(port: net.Port, max_tasks: Int) {
  _ = tasks.map_index(volunteer_count, i => {
    signed_in(port, "v{i}", connection => volunteer(edit connection, max_tasks))
  })
}

fn check_transcript(edit connection: listener.Connection) {
  [count, "finished"] = ask(edit connection, "TRANSCRIPT long")[..] else panic("it isn't finished")
  var words = List<Text>()
  for _ in 0..(count.to_int() else panic("bad count")) {
    fields = read_fields(edit connection)
    if fields[1] == "text" { words.extend(fields[3..]) }
  }

  expected = spoken_in(0, duration).filter(at => not is_private(at)).map(at => "w{at}")
  if words != expected { panic("the transcript isn't what was spoken") }
}

// The last two hours are reviewed again, which changes no word. Then there's a doubt after each
// private passage.
fn reopen(edit connection: listener.Connection) {
  _ = ask(edit connection, "REOPEN long {duration - 7_200_000}-{duration}")
  volunteer(edit connection, max_tasks: 500)
  check_transcript(edit connection)

  _ = ask(edit connection, "REOPEN long 0-{duration}")
  _ = ask(edit connection, "STATUS long")
  if read_fields(edit connection)[3] != "doubts=1000" { panic("the wrong time is in doubt") }
}

fn change_privacy(edit connection: listener.Connection) {
  whole = "long 0-{duration}"
  spoken = spoken_in(0, duration).filter(at => not is_private(at))
  if ask(edit connection, "WORDS {whole}") != spoken.map(at => "{at}:w{at}") {
    panic("the timed words aren't what was spoken")
  }

  if ask(edit connection, "RESTRICT {whole}") != ["deleted={spoken.size}", "withdrawn=none"] {
    panic("the wrong number of words was deleted")
  }

  _ = ask(edit connection, "PERMIT {whole}")
  if not ask(edit connection, "WORDS {whole}").is_empty() { panic("a deleted word came back") }
  if ask(edit connection, "TAKE")[3] != "0-60000" { panic("the interview didn't start again") }
}

fn main() {
  port = settings.port("PORT") else panic("PORT isn't set")
  first_server = start_server(port)
  pauses = List.filled_by(duration / 2_000, i => "{i * 2_000}").join(",")
  private = List.filled_by(1_000, i => "{i * 80_000}-{i * 80_000 + 1_000}").join(",")
  signed_in(port, "ida", connection => {
    _ = ask(edit connection, "ADD long {duration} pauses={pauses} private={private}")
  })

  all_volunteer(port, max_tasks: 100)
  _ = exec.stop(first_server, :kill, 10s)
  server = start_server(port)
  all_volunteer(port, max_tasks: 5_000)
  signed_in(port, "ida", connection => {
    volunteer(edit connection, max_tasks: 100)
    check_transcript(edit connection)
    reopen(edit connection)
    change_privacy(edit connection)
  })

  if exec.stop(server, :term, 10s) is not :exited(0) { panic("the server didn't stop cleanly") }
}
