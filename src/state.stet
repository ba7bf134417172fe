// The stored data, and the rules that every change to it has to follow.
import server/saved_state
import server/store
import ./interview { Interview, Task }
import ./names { Name }
import ./rejection { Rejection }

pub type TaskId = distinct Int

// A task that a volunteer has taken. Its row may stay for a while after it expires.
pub data Lease { id: TaskId, interview: Name, task: Task, expires: Moment }

pub fn Lease.has_expired(self, now: Moment) -> Bool { now >= @expires }

pub data InterviewIndexes { queue: store.Index<Int> }

pub InterviewIndexes is store.Indexes<Name, Interview> {
  fn add_keys(edit self, _name: Name, interview: Interview) { @queue.add(interview.position) }
}

pub type State {
  pub interviews: store.Table<Name, Interview, store.InMemory, InterviewIndexes> = store.Table(),
  pub leases: store.Table<Name, Lease> = store.Table(),  // by volunteer, who holds one at most
  pub interviews_added: Int = 0,
  pub tasks_handed_out: Int = 0,
}

pub State is store.Tables

pub const database = saved_state.Database<State>.new()

pub State is saved_state.Stored {
  // This runs after every change, and nothing is saved if a rule is broken.
  fn rules(before: State, after: State, edit tx: saved_state.Tx) {
    leases_are_permitted = after.leases.all_changes(before.leases, (_, _, now) => {
      lease = now else return true
      after.interviews.get(lease.interview) is some(interview)
        and interview.recording.permits(lease.task.stretch)
    })

    tx.guard_rule("no task includes a private passage", leases_are_permitted)
  }
}

pub fn State.interview(self, name: Name) -> Interview {
  @interviews.get(name) else fail Rejection.missing
}
