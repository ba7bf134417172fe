// Handles one connection. A write gets its reply only once it's on disk, and a read sees only
// what's on disk.
import error
import net
import server/listener
import server/rules
import ./commands
import ./people { Person, Roster }
import ./protocol
import ./queries
import ./rejection { Rejection }
import ./state { database }

const sign_in_timeout = 30s
const idle_timeout = 1h  // A volunteer may be silent for as long as they hold a task.

const max_sign_in_size = 512
const max_line_size = 1 << 20

pub const options: listener.Options = listener.Options {
  idle_timeout: sign_in_timeout,
  request_read_timeout: 60s,
  shutdown_timeout: 4s,
  files_per_connection: 0,
}

pub fn handle_connection(edit connection: listener.Connection, roster: Roster) {
  connection.mark_idle()
  first_line = connection.read_line(max_sign_in_size)
  person = roster.sign_in(connection.socket, protocol.parse_sign_in(first_line)) catch reason {
    return connection.send("ERR {reason.name}\n")
  }

  connection.idle_timeout = idle_timeout
  connection.send("OK {person.name} {person.role.name}\n")
  loop {
    connection.mark_idle()  // A shutdown doesn't wait for a connection that is between requests.
    line = connection.read_line(max_line_size)
    respond(edit connection, person, line) catch e {
      match e {
        // The client may be speaking another protocol, so its later lines mustn't run as commands.
        Rejection(:unknown) => return connection.send("ERR unknown\n")
        Rejection(reason) => connection.send("ERR {reason.name}\n")
        error.Error(failure) => {
          Log.line("can't save a change: {failure}")
          return connection.send("ERR down\n")
        }
        listener.EndReason(reason) => fail reason
      }
    }
  }
}

fn respond(edit connection: listener.Connection, person: Person, line: [u8]) {
  // **Roles.** Each request is made as the person who signed in. A volunteer's only query is DRAFT,
  // and they can't add or remove an interview, change what's private, or reopen a passage.
  claim before queries.draft(_, asker, _, _) { asker == person }
  claim before queries.run(_, _, query, _, _) { person.role is :archivist or query is :draft(_) }
  claim before queries.send_transcript(_, _, _) { person.role is :archivist }
  claim before queries.send_words(_, _, _, _) { person.role is :archivist }
  claim before commands.run(_, asker, command, _) {
    asker == person
      and (person.role is :archivist or command is :take_task(_) | :acknowledge(_, _) | :release(_))
  }

  request = protocol.parse(line)
  if request.is_for_archivists() and person.role is not :archivist { fail Rejection.denied }
  match request {
    :query(query) => {
      queries.run(database.state(), person, query, Clock.now(), text => connection.send(text))
    }
    :command(command) => {
      reply = database.change(rules.no_caller(), (state, tx) => {
        commands.run(edit state, person, command, tx.now)
      })

      connection.send("{reply}\n")
    }
  }
}

pub fn send_goodbye(socket: net.Conn, reason: listener.EndReason) {
  match reason {
    :full => _ = Net.write(socket, "ERR busy\n")
    :too_long => _ = Net.write(socket, "ERR long\n")
    :draining | :idle | :stopped(_) | :closed | :aborted => {}
  }
}
