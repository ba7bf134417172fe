// The stored data, and the rules that every change to it has to follow.
import server/saved_state
import server/store
import ./names { Name }
import ./recording { Recording }
import ./rejection { Rejection }

const max_interviews = 10_000

pub type State { interviews: store.Table<Name, Recording> = store.Table() }

pub State is store.Tables

pub const database = saved_state.Database<State>.new()

pub State is saved_state.Stored {
  fn rules(_before: State, _after: State, edit _tx: saved_state.Tx) {}
}

pub fn State.add_interview(edit self, name: Name, recording: Recording) {
  if @interviews.has(name) { fail Rejection.exists }
  if @interviews.size() >= max_interviews { fail Rejection.full }
  @interviews.insert(name, recording)
}
