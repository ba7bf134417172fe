// transcription-queue --listen HOST:PORT [--data DIR]
//
// Shares interviews among volunteer transcribers, and joins what they send back. README.md lists
// the commands. ARCHIVISTS and VOLUNTEERS each hold NAME:TOKEN pairs, separated by commas.
import cli
import net
import system
import tasks
import server/listener
import server/saved_state
import ./people { Roster }
import ./queries
import ./queue
import ./state { database }
import ./talk

// Only these read a transcript's words, and each claims what it does with them.
claim never uses state.State.entries_of_minute except [
  queries.draft,
  queries.send_transcript,
  queries.send_words,
  queue.acknowledge,
  queue.restrict,
]

data Options is cli.Cli {
  listen: net.Address,  // where clients connect
  data: cli.File?,      // the folder that holds the interviews (data by default)
}

fn run_listener(address: net.Address, roster: Roster) {
  has_listened = listener.serve(
    address.host,
    address.port,
    talk.options,
    port => Console.line("listening on {address.line_with_port(port)}"),
    connection => talk.handle_connection(edit connection, roster),
    talk.send_goodbye,
  )
  if not has_listened { tasks.quit(1) }
}

// The exit code is 2 for a bad setting, 3 if the data is in use, 4 if it's damaged, and 1 for any
// other failure.
fn main() {
  system.private_file_modes()  // so that this machine's other users can't read what it saves
  options = cli.read<Options>("transcription-queue")
  roster = Roster.from_env()
  data: Path = options.data?.path() else "data"
  with saved_state.Store = database.open_in(data, saved_state.Options {}) {
    database.upkeep().run(() => run_listener(options.listen, roster))
  }
}
