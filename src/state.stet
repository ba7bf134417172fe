// The stored data, and the rules that every change to it has to follow.
import server/saved_state
import server/store
import ./interview { Interview, Task }
import ./names { Name }
import ./rejection { Rejection }
import ./spans { Span }
import ./words { Entry }

pub type TaskId = distinct Int

// A task that a volunteer has taken. Its row may stay for a while after it expires.
pub data Lease { id: TaskId, interview: Name, task: Task, expires: Moment }

pub fn Lease.has_expired(self, now: Moment) -> Bool { now >= @expires }

// A transcript is stored a minute to a row, so that a change rewrites little of it.
data Minute { entries: List<Entry> }

const minute = 60 * spans.second
const max_entries_per_minute = 2_000

// `queue` has the unfinished interviews.
pub data InterviewIndexes { queue: store.Index<Int> }

pub InterviewIndexes is store.Indexes<Name, Interview> {
  fn add_keys(edit self, _name: Name, interview: Interview) {
    if not interview.is_finished() { @queue.add(interview.position) }
  }
}

pub type State {
  pub interviews: store.Table<Name, Interview, store.InMemory, InterviewIndexes> = store.Table(),
  pub leases: store.Table<Name, Lease> = store.Table(),  // by volunteer, who holds one at most
  pub last_acknowledged: store.Table<Name, TaskId> = store.Table(),  // by volunteer
  minutes: store.Table<(Name, Int), Minute> = store.Table(),
  pub interviews_added: Int = 0,
  pub tasks_handed_out: Int = 0,
}

pub State is store.Tables

pub const database = saved_state.Database<State>.new()

pub fn State.new() -> State { State {} }

pub State is saved_state.Stored {
  // This runs after every change, and nothing is saved if a rule is broken.
  fn rules(before: State, after: State, edit tx: saved_state.Tx) {
    leases_are_permitted = after.leases.all_changes(before.leases, (_, _, now) => {
      lease = now else return true
      after.interviews.get(lease.interview) is some(interview)
        and interview.recording.permits(lease.task.stretch)
    })

    tx.guard_rule("no task includes a private passage", leases_are_permitted)

    words_are_permitted = after.minutes.all_changes(before.minutes, ((name, _), _, now) => {
      row = now else return true
      after.interviews.get(name) is some(interview)
        and row.entries.all(entry => interview.recording.permits(Span {
          start: entry.at,
          end: entry.at + 1,
        }))
    })

    tx.guard_rule("no word is kept for a private passage", words_are_permitted)

    // The rules above look only at the tasks and words that changed, so they rely on this one.
    recordings_are_fixed = after.interviews.all_changes(before.interviews, (name, was, now) => {
      if now is some(interview) { return was is none or was?.recording == interview.recording }
      after.minutes.count_under(name) == 0
        and not after.leases.all().values().any(lease => lease.interview == name)
    })

    tx.guard_rule(
      "a recording never changes, and its tasks and words go when it does",
      recordings_are_fixed,
    )
  }
}

pub fn State.interview(self, name: Name) -> Interview {
  @interviews.get(name) else fail Rejection.missing
}

// ## Transcripts

pub fn State.entries_in(self, name: Name, span: Span) -> List<Entry> {
  var found = List<Entry>()
  for row in @minutes.all()
      .from((name, span.start / minute))
      .through((name, (span.end - 1) / minute)) {
    found.append(row.value().entries.filter(entry => span.has(entry.at)))
  }

  found
}

pub fn State.replace_entries(edit self, name: Name, span: Span, entries: [Entry]) {
  require entries.all(entry => span.has(entry.at))

  for number in span.start / minute..=(span.end - 1) / minute {
    stored = @minutes.get((name, number))?.entries else []
    row = stored.filter(entry => entry.at < span.start)
      + entries.filter(entry => entry.at / minute == number)
      + stored.filter(entry => entry.at >= span.end)
    if row.size > max_entries_per_minute { fail Rejection.full }
    if row != stored { @minutes.put((name, number), Minute { entries: row }) }
  }
}

pub fn State.remove_transcript(edit self, name: Name) {
  for key in @minutes.all().under(name).keys() { @minutes.remove(key) }
}
