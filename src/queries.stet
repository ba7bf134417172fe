// Answers the requests that only read. A long answer is sent a piece at a time.
import ./interview { Interview }
import ./names { Name }
import ./passages { Passage }
import ./people { Person }
import ./protocol { Query }
import ./queue
import ./rejection { Rejection }
import ./spans { Span }
import ./state { State, TaskId, minutes_of }
import ./words { Entry }

// If the query is rejected, that's before anything is sent.
pub fn run<E>(state: State, person: Person, query: Query, now: Moment, send: fn(Str) fails E)
    fails Rejection | E {
  match query {
    :draft(id) => send("{draft(state, person, id, now)}\n")
    :status(some(name)) => send("OK 1\n{status_line(name, state.interview(name))}\n")
    :status(none) => {
      send("OK {state.interviews.size()}\n")
      for row in state.interviews.all() { send("{status_line(row.key(), row.value())}\n") }
    }
    :transcript(name) => send_transcript(state, name, send)
    :words(name, span) => send_words(state, name, span, send)
  }
}

fn draft(state: State, person: Person, id: TaskId, now: Moment) -> Text {
  // **Hidden words.** The reply is made from just the words in the stretch of a review that this
  // person holds. A refusal doesn't depend on any word.
  claim if state.leases.row(person.name) is some(lease) and lease.id == id and now < lease.expires {
    if lease.task.kind is :review {
      succeeds and result == draft_line(state.entries_in(lease.interview, lease.task.stretch))
    } else {
      fails Rejection.denied
    }
  } else {
    fails Rejection.unheld
  }

  lease = queue.held_lease(state, person, id, now)

  // A transcriber who saw a neighbor's words could copy them, and the overlap would check nothing.
  if lease.task.kind is not :review { fail Rejection.denied }
  draft_line(state.entries_in(lease.interview, lease.task.stretch))
}

fn send_transcript<E>(state: State, name: Name, send: fn(Str) fails E) fails Rejection | E {
  // There's one line for each passage, in order, and it's made from just that passage's words.
  claim before passage_line(passage, entries) {
    state.interviews.row(name) is some(saved)
      and last passages.of(saved) returned all
      and all.get(passage_line.calls.size) == passage
      and entries == state.entries_in(name, passage.span)
  }

  claim if succeeds {
    last passages.of returned all and passage_line.calls.size == all.size
  }

  interview = state.interview(name)
  all = passages.of(interview)
  send("OK {all.size} {progress(interview)}\n")
  for passage in all {
    send("{passage_line(passage, state.entries_in(name, passage.span))}\n")
  }
}

fn send_words<E>(state: State, name: Name, span: Span, send: fn(Str) fails E) fails Rejection | E {
  // The reply is made from the span's saved words, a minute after another.
  claim before timed_words(entries) {
    last minutes_of(span) returned parts
      and parts.get(timed_words.calls.size) is some(part)
      and entries == state.entries_in(name, part)
  }

  claim if succeeds {
    last minutes_of returned parts and timed_words.calls.size == parts.size
  }

  if not state.interview(name).recording.whole.contains(span) { fail Rejection.outside }
  send("OK")
  for part in minutes_of(span) { send(timed_words(state.entries_in(name, part))) }
  send("\n")
}

fn progress(interview: Interview) -> Str {
  claim (result == "finished") == interview.is_finished()

  if interview.is_finished() { "finished" } else { "unfinished" }
}

fn status_line(name: Name, interview: Interview) -> Text {
  permitted =
    spans.total_length(spans.without(interview.recording.whole, interview.recording.private))
  covered = permitted - spans.total_length(interview.gaps())
  "{name} {progress(interview)} covered={covered}/{permitted} doubts={interview.doubts.size}"
}

fn passage_line(passage: Passage, entries: [Entry]) -> Text {
  var parts: List<Text> = [passage.span.text(), passage.kind.name]
  if not passage.by.is_empty() { parts.push(passage.by.join(",")) }
  for run in entries.chunks_by(entry => entry.is_marked) {
    if run[0].is_marked {
      for by, reading in run.group_by(entry => entry.by) {
        parts.push("\{{by}: {plain_text(reading)}}")
      }
    } else {
      parts.push(plain_text(run))
    }
  }

  parts.join(" ")
}

fn plain_text(entries: [Entry]) -> Text { entries.map(entry => entry.text).join(" ") }

fn draft_line(entries: [Entry]) -> Text { "OK{timed_words(entries)}" }

fn timed_words(entries: [Entry]) -> Text { entries.map(entry => " {timed_text(entry)}").join("") }

// This is the form that ACK takes, except that a marked word can't be sent back with its mark.
fn timed_text(entry: Entry) -> Text {
  if entry.is_marked { "{entry.at}:\{{entry.by}:{entry.text}}" } else { "{entry.at}:{entry.text}" }
}
