// The stored data, and the rules that every change to it has to follow.
part invariants, proofs/state

import server/saved_state
import server/store
import ./interview { Interview, Task, marks_are_in }
import ./names { Name }
import ./recording { Recording }
import ./rejection { Rejection }
import ./joining
import ./spans { Millis, Span, covers }
import ./words { Entry, are_in_order }

pub type TaskId = distinct Int

// A task that a volunteer has taken. Its row may stay for a while after it expires.
pub data Lease { id: TaskId, interview: Name, task: Task, expires: Moment }

pub fn Lease.has_expired(self, now: Moment) -> Bool { now >= @expires }

// What a person's last accepted ACK was for. An earlier version saved no span.
pub data Receipt { id: TaskId, span: Span? }

pub Receipt is store.Row {
  version = 2
  fn upgrade(take id: TaskId) -> Receipt { Receipt { id, span: none } }
}

pub fn Receipt.is_for(self, id: TaskId, span: Span) -> Bool {
  @id == id and (@span is none or @span == span)
}

// A transcript is stored a minute to a row, so that a change rewrites little of it.
data Minute { entries: List<Entry> }

const minute = 60 * spans.second

// Each person has this quota to themselves, so that nobody can use up a minute for the others.
const max_own_words_per_minute = 2_000

// `queue` has the unfinished interviews.
pub data InterviewIndexes { queue: store.Index<Int> }

pub InterviewIndexes is store.Indexes<Name, Interview> {
  fn add_keys(edit self, _name: Name, interview: Interview) {
    if not interview.is_finished() { @queue.add(interview.position) }
  }
}

pub type State {
  pub interviews: store.Table<Name, Interview, store.InMemory, InterviewIndexes> = store.Table(),
  pub leases: store.Table<Name, Lease> = store.Table(),  // by volunteer, who holds one at most
  pub last_acknowledged: store.Table<Name, Receipt> = store.Table(),  // by volunteer
  minutes: store.Table<(Name, Int), Minute> = store.Table(),
  pub interviews_added: Int = 0,
  pub tasks_handed_out: Int = 0,
}

pub State is store.Tables

pub const database = saved_state.Database<State>.new()

pub fn State.new() -> State { State {} }

pub State is saved_state.Stored {
  // This runs after every change, and nothing is saved if a rule is broken.
  fn rules(before: State, after: State, edit tx: saved_state.Tx) {
    leases_are_permitted = after.leases.all_changes(before.leases, (_, _, now) => {
      lease = now else return true
      after.interviews.get(lease.interview) is some(interview)
        and interview.recording.permits(lease.task.stretch)
    })

    tx.guard_rule("no task includes a private passage", leases_are_permitted)

    words_are_permitted = after.minutes.all_changes(before.minutes, ((name, _), _, now) => {
      row = now else return true
      after.interviews.get(name) is some(interview)
        and row.entries.all(entry => interview.recording.permits(Span {
          start: entry.at,
          end: entry.at + 1,
        }))
    })

    tx.guard_rule("no word is kept for a private passage", words_are_permitted)

    // The rules above look only at the tasks and words that changed, so they rely on this one.
    nothing_is_left = after.interviews.all_changes(before.interviews, (name, was, now) => {
      if now is some(interview) {
        earlier = was else return true
        return after.may_change_recording(name, earlier.recording, interview.recording)
      }

      after.minutes.count_under(name) == 0
        and not after.leases.all().values().any(lease => lease.interview == name)
    })

    tx.guard_rule(
      "only a recording's privacy changes, and tasks and words go when their time does",
      nothing_is_left,
    )

    // These are proved for every change, including any that's added later. They never run.
    if not tx.skips_proof {
      proved require after.may_follow(before)
    }
  }
}

// Only the private passages may differ, and no task or word may be left in time that has just
// become private.
fn State.may_change_recording(self, name: Name, was: Recording, now: Recording) -> Bool {
  if now == was { return true }
  if now.whole != was.whole or now.pauses != was.pauses { return false }
  leases = @leases.all().values().filter(lease => lease.interview == name)
  spans.all_without(now.private, was.private).all(span => {
    not leases.any(lease => lease.task.stretch.overlaps(span)) and minutes_of(span).all(part => {
      row = @minutes.get((name, part.start / minute)) else return true
      not row.entries.any(entry => part.has(entry.at))
    })
  })
}

pub fn State.interview(self, name: Name) -> Interview {
  @interviews.get(name) else fail Rejection.missing
}

// ## Transcripts

// The saved words that begin at this time, in the order that they're read. Claims describe a
// transcript by these lists, which don't depend on how it's cut into rows.
pub spec fn State.entries_at(self, name: Name, time: Int) -> [Entry] {
  those_at(time, @saved_minute(name, time / 60_000))
}

pub spec fn those_at(time: Int, entries: [Entry]) -> [Entry] {
  entries.filter(entry => entry.at == time)
}

spec fn State.saved_minute(self, name: Name, number: Int) -> [Entry] {
  if 0 <= number <= 1_440 and @minutes.row((name, number)) is some(row) { row.entries } else { [] }
}

// How many of a minute's saved words this person was the first to write.
pub spec fn State.words_by(self, by: Name, name: Name, number: Int) -> Int {
  @saved_minute(name, number).count(entry => entry.by == by)
}

// How far an interview is from being finished, as progress.stet measures it.
pub spec fn State.work_left(self, name: Name) -> Int {
  opaque

  claim result >= 0

  interview = @interviews.row(name) else return 0
  interview.work_left(time => @is_marked(name, time))
}

spec fn State.is_marked(self, name: Name, time: Int) -> Bool {
  any entry in @entries_at(name, time) { entry.is_marked }
}

// Each row has just the words of its own minute, in order.
pub spec fn State.are_minutes_in_order(self) -> Bool {
  every name: Name {
    every number in 0..=1_440 { is_minute(number, @saved_minute(name, number)) }
  }
}

spec fn is_minute(number: Int, entries: [Entry]) -> Bool {
  are_in_order(entries) and every entry in entries { entry.at / 60_000 == number }
}

pub fn State.entries_in(self, name: Name, span: Span) -> List<Entry> {
  claim every entry in result { span.has(entry.at) }

  // It's each of the span's saved words, once and in order.
  claim if @are_minutes_in_order() {
    are_in_order(result)
      and every time in span.start..span.end { those_at(time, result) == @entries_at(name, time) }
  }

  var found = List<Entry>()
  for number in span.start / minute..span.end.ceil_div(minute) {
    invariant every entry in found { span.has(entry.at) }
    invariant if @are_minutes_in_order() {
      are_in_order(found)
        and (every entry in found { entry.at < number * minute })
        and every time in span.start..min(span.end, number * minute) {
          those_at(time, found) == @entries_at(name, time)
        }
    }

    stored = @entries_of_minute(name, number)
    proof reads_minute(number, span, found, stored)
    found.append(stored.filter(entry => span.has(entry.at)))
  }

  found
}

// Cuts a span into minutes, so that its words needn't all be held at once.
pub fn minutes_of(span: Span) -> List<Span> {
  claim every part in result { span.contains(part) }
  claim result.size > 0
    and result[0].start == span.start
    and result[result.size - 1].end == span.end
  claim every i in 1..result.size { result[i - 1].end == result[i].start }

  first = span.start / minute
  List.filled_by(span.end.ceil_div(minute) - first, i => Span {
    start: max(span.start, (first + i) * minute),
    end: min(span.end, (first + i + 1) * minute),
  })
}

// Whether this person could add `count` words to any one of the minutes that `span` is in.
pub fn State.has_room_for(self, by: Name, name: Name, span: Span, count: Size) -> Bool {
  claim result == every number in span.start / 60_000..=(span.end - 1) / 60_000 {
    @words_by(by, name, number) + count <= 2_000
  }

  first = span.start / minute
  for number in first..span.end.ceil_div(minute) {
    own = @entries_of_minute(name, number).count(entry => entry.by == by)
    if own + count > max_own_words_per_minute { return false }
  }

  true
}

pub fn State.replace_entries(edit self, name: Name, span: Span, entries: [Entry]) {
  require entries.all(entry => span.has(entry.at))

  // The span gets just these words, and no other word of any transcript is touched.
  claim every other: Name {
    every time: Millis {
      @entries_at(other, time)
        == if other == name and span.has(time) {
          those_at(time, entries)
        } else {
          (old self).entries_at(other, time)
        }
    }
  }

  claim if (old self).are_minutes_in_order() and are_in_order(entries) { @are_minutes_in_order() }

  claim @has_all_but_words_of(old self)

  first = span.start / minute
  for number in first..span.end.ceil_div(minute) {
    invariant every other: Name {
      every n in 0..=1_440 {
        @saved_minute(other, n)
          == if other == name and first <= n < number {
            replaced(n, span, (old self).saved_minute(other, n), entries)
          } else {
            (old self).saved_minute(other, n)
          }
      }
    }

    stored = @entries_of_minute(name, number)
    row = stored.filter(entry => entry.at < span.start)
      + entries.filter(entry => entry.at / minute == number)
      + stored.filter(entry => entry.at >= span.end)
    prove row == replaced(number, span, stored, entries)
    if row != stored { @minutes.put((name, number), Minute { entries: row }) }
  }

  prove every n in 0..=1_440 {
    is_replaced(n, span, (old self).saved_minute(name, n), entries)
  } by {
    replaces_minute(n, span, (old self).saved_minute(name, n), entries)
  }
}

pub fn State.remove_transcript(edit self, name: Name) {
  claim every other: Name {
    every time: Millis {
      @entries_at(other, time)
        == if other == name { [] } else { (old self).entries_at(other, time) }
    }
  }

  claim if (old self).are_minutes_in_order() { @are_minutes_in_order() }
  claim @has_all_but_words_of(old self)

  keys = @minutes.all().under(name).keys()
  for done, key in keys {
    invariant every other: (Name, Int) {
      @minutes.row(other) == if keys[..done].has(other) { none } else { (old @minutes).row(other) }
    }

    @minutes.remove(key)
  }

  prove every number: Int { @minutes.row((name, number)) is none }
  prove every other: Name {
    every number in 0..=1_440 {
      @saved_minute(other, number)
        == if other == name { [] } else { (old self).saved_minute(other, number) }
    }
  }
}

fn State.entries_of_minute(self, name: Name, number: Int) -> List<Entry> {
  @minutes.get((name, number))?.entries else []
}

// Whether the two differ in nothing but their transcripts.
pub spec fn State.has_all_but_words_of(self, other: State) -> Bool {
  identical(self, State { ..other, minutes: @minutes })
}

pub spec fn State.has_all_but_interviews_of(self, other: State) -> Bool {
  identical(self, State { ..other, interviews: @interviews })
}
