// The commands that write. Each one edits a draft of the State, which is discarded if the command
// is rejected.
import ./interview { Interview, Task }
import ./names { Name }
import ./people { Person }
import ./recording { Recording }
import ./rejection { Rejection }
import ./spans { Millis, Span }
import ./state { Lease, Receipt, State, TaskId, minutes_of, those_at }
import ./submission { Submission }
import ./words { Entry }

const max_interviews = 10_000
const lease_time = 1h

// ## Interviews

pub fn add_interview(edit state: State, name: Name, recording: Recording) {
  claim if succeeds { state.may_follow(old state) }
  claim succeeds
    == ((old state).interviews.row(name) is none and (old state).interviews.size() < 10_000)
  claim if succeeds {
    state.interviews.differs_only_at(old state.interviews, name)
      and state.interviews.row(name) is some(interview)
      and interview.recording == recording
      and interview.credits.is_empty()
  }

  if state.interviews.has(name) { fail Rejection.exists }
  if state.interviews.size() >= max_interviews { fail Rejection.full }
  state.interviews_added += 1
  state.interviews.insert(name, Interview(state.interviews_added, recording))
}

pub fn remove_interview(edit state: State, name: Name) {
  claim if succeeds { state.may_follow(old state) }
  claim succeeds == ((old state).interviews.row(name) is not none)
  claim if succeeds {
    state.interviews.row(name) is none
      and state.interviews.differs_only_at(old state.interviews, name)
  }

  if not state.interviews.has(name) { fail Rejection.missing }
  state.interviews.remove(name)
  state.remove_transcript(name)
  for (holder, lease) in state.leases.all().to_list() {
    if lease.interview == name { state.leases.remove(holder) }
  }
}

// ## Changing what's private

// How many words were deleted, and whose tasks were withdrawn, in order of name.
pub data Restricted { deleted: Int, withdrawn: List<Name> }

pub fn restrict(edit state: State, name: Name, span: Span, now: Moment) -> Restricted {
  claim if succeeds { state.may_follow(old state) }
  claim succeeds
    == ((old state).interviews.row(name) is some(was) and was.recording.may_restrict(span))

  // **The span is emptied, and nothing else changes.**
  claim if succeeds {
    state.interviews.differs_only_at(old state.interviews, name)
      and (old state).interviews.row(name) is some(was)
      and state.interviews.row(name) is some(interview)
      and interview.is_restriction_of(was, span)
  }

  claim if succeeds {
    every other: Name {
      every time: Millis {
        state.entries_at(other, time)
          == if other == name and span.has(time) { [] } else { (old state).entries_at(other, time) }
      }
    }
  }

  claim if succeeds {
    has_withdrawn(state, old state, name, span, now, result.withdrawn)
  }

  var interview = state.interview(name)
  interview.restrict(span)
  state.interviews.put(name, interview)

  deleted = minutes_of(span).sum(part => state.entries_in(name, part).size)
  state.replace_entries(name, span, [])
  Restricted { deleted, withdrawn: withdraw_tasks(edit state, name, span, now) }
}

// An expired lease goes too, or it could come back to life if the clock is set back. But its holder
// isn't named.
fn withdraw_tasks(edit state: State, name: Name, span: Span, now: Moment) -> List<Name> {
  claim has_withdrawn(state, old state, name, span, now, result)

  holders = state.leases.all().keys().filter(holder => {
    state.leases.get(holder) is some(lease)
      and lease.interview == name
      and lease.task.stretch.overlaps(span)
  })

  named =
    holders.filter(holder => state.leases.get(holder) is some(lease) and not lease.has_expired(now))
  for done, holder in holders {
    invariant every other: Name {
      state.leases.row(other)
        == if holders[..done].has(other) { none } else { (old state).leases.row(other) }
    }

    state.leases.remove(holder)
  }

  named.sorted()
}

// Just the tasks that include any of the span are gone, and `named` has those who still held one.
spec fn has_withdrawn(
  after: State,
  before: State,
  name: Name,
  span: Span,
  now: Moment,
  named: [Name],
) -> Bool {
  every holder: Name {
    if before.leases.row(holder) is some(lease)
        and lease.interview == name
        and lease.task.stretch.overlaps(span) {
      after.leases.row(holder) is none and named.has(holder) == (now < lease.expires)
    } else {
      after.leases.row(holder) == before.leases.row(holder) and not named.has(holder)
    }
  }
}

pub fn permit(edit state: State, name: Name, span: Span) {
  claim if succeeds { state.may_follow(old state) }
  claim succeeds
    == ((old state).interviews.row(name) is some(was) and was.recording.may_permit(span))

  // **The span is permitted, and nothing else changes,** not even a task.
  claim state.has_all_but_interviews_of(old state)
  claim if succeeds {
    state.interviews.differs_only_at(old state.interviews, name)
      and (old state).interviews.row(name) is some(was)
      and state.interviews.row(name) is some(interview)
      and interview.is_permitting_of(was, span)
  }

  var interview = state.interview(name)
  interview.permit(span)
  state.interviews.put(name, interview)
}

// ## Reopening

pub fn reopen(edit state: State, name: Name, span: Span) {
  claim if succeeds { state.may_follow(old state) }
  claim succeeds
    == ((old state).interviews.row(name) is some(was) and was.recording.whole.contains(span))

  // **The span's text is in doubt, and nothing else changes,** not even a task.
  claim state.has_all_but_interviews_of(old state)
  claim if succeeds {
    state.interviews.differs_only_at(old state.interviews, name)
      and (old state).interviews.row(name) is some(was)
      and state.interviews.row(name) is some(interview)
      and interview.is_reopening_of(was, span)
  }

  var interview = state.interview(name)
  interview.reopen(span)
  state.interviews.put(name, interview)
}

// ## Leases

// Hands out the next task, from the `wanted` interview if one is named. A person who already holds
// a task gets that one again with more time, so it's safe to repeat the request.
pub fn take_task(edit state: State, person: Person, wanted: Name?, now: Moment) -> Lease? {
  claim if succeeds { state.may_follow(old state) }

  // The reply is the person's saved lease. It's the one that they held, or else a task that's open
  // to them.
  claim if succeeds { state.leases.row(person.name) == result }
  claim if succeeds and result is some(lease) {
    lease.expires == now + 1h
      and if (old state).leases.row(person.name) is some(held) and now < held.expires {
        held == Lease { ..lease, expires: held.expires }
      } else {
        (wanted is none or wanted == lease.interview)
          and is_open_to(person, state, lease.interview, lease.task)
      }
  }

  // Others keep their leases for just as long as those last.
  claim every other: Name {
    other == person.name
      or state.leases.row(other)
        == if (old state).leases.row(other) is some(held) and now < held.expires {
          some(held)
        } else {
          none
        }
  }

  // **No work is forgotten.** Nobody is turned away while there's work that they could do.
  claim if succeeds and result is none { has_no_work_for(person, state, wanted) }
  claim if fails { wanted is some(name) and state.interviews.row(name) is none }

  // Expired leases are removed before their work goes to anyone else, so they can't come back to
  // life if the clock is set back.
  for (holder, lease) in state.leases.all().to_list() {
    if lease.has_expired(now) { state.leases.remove(holder) }
  }

  var lease = state.leases.get(person.name) else {
    (interview, task) = try find_task(state, person, wanted)
    state.tasks_handed_out += 1
    Lease { id: TaskId(state.tasks_handed_out), interview, task, expires: now }
  }

  lease.expires = now + lease_time
  state.leases.put(person.name, lease)
  lease
}

fn find_task(state: State, person: Person, wanted: Name?) -> (Name, Task)? {
  claim if succeeds and result is some((name, task)) {
    (wanted is none or wanted == name)
      and is_open_to(person, state, name, task)
      and every holder: Name { not state.holds_same_work(holder, name, task) }
  }

  claim if succeeds and result is none { has_no_work_for(person, state, wanted) }
  claim fails == (wanted is some(name) and state.interviews.row(name) is none)

  leases = state.leases.all().values().group_by(lease => lease.interview)
  candidates = if wanted is some(name) {
    [name]
  } else {
    state.interviews.all_by(it => it.queue).keys()
  }

  prove every name in candidates { wanted == name or state.interviews.row(name) is not none }
  prove every name: Name {
    if wanted is none and state.interviews.row(name) is some(interview) {
      candidates.has(name) or interview.is_finished()
    }
  }

  for done, name in candidates {
    invariant every i in 0..done {
      state.interviews.row(candidates[i]) is not none
        and has_no_work_in(candidates[i], person, state)
    }

    held = (leases.get(name) else []).map(lease => lease.task)
    prove every holder: Name {
      if state.leases.row(holder) is some(lease) and lease.interview == name {
        held.has(lease.task)
      }
    }

    prove every task in held {
      any (_, lease) in state.leases.entries() { lease.interview == name and lease.task == task }
    }

    if state.interview(name).next_task(person, held) is some(task) { return (name, task) }
  }

  none
}

// The task is for permitted time that still needs it, and isn't a review of a volunteer's own work.
// It's due, and so makes progress, unless someone else holds a review in that interview.
spec fn is_open_to(person: Person, state: State, name: Name, task: Task) -> Bool {
  interview = state.interviews.row(name) else return false
  is_own_work = task.kind is :review and interview.has_transcribed_any(person.name, task.target)
  interview.recording.permits(task.stretch)
    and interview.needs(task)
    and (person.role is :archivist or not is_own_work)
    and (interview.is_due(task) or any (_, lease) in state.leases.entries() {
      lease.interview == name
        and lease.task.kind is :review
        and not lease.task.target.overlaps(task.target)
    })
}

spec fn has_no_work_for(person: Person, state: State, wanted: Name?) -> Bool {
  every name: Name {
    if wanted is none or wanted == name { has_no_work_in(name, person, state) }
  }
}

// Each permitted moment is covered or held, and each doubt that this person may review is held.
spec fn has_no_work_in(name: Name, person: Person, state: State) -> Bool {
  interview = state.interviews.row(name) else return true
  (every time: Int {
    if interview.recording.is_permitted(time) and not interview.is_covered(time) {
      any (_, lease) in state.leases.entries() {
        lease.interview == name and lease.task.stretch.has(time)
      }
    }
  })
    and if spans.are_apart(interview.doubts) {
      every doubt in interview.doubts {
        if person.role is :archivist or not interview.has_transcribed_any(person.name, doubt) {
          every time in doubt.start..doubt.end {
            any (_, lease) in state.leases.entries() {
              lease.interview == name and lease.task.kind is :review and lease.task.target.has(time)
            }
          }
        }
      }
    }
}

pub fn release_task(edit state: State, person: Person, id: TaskId, now: Moment) {
  claim if succeeds { state.may_follow(old state) }
  claim succeeds == holds(old state, person, id, now)
  claim if succeeds {
    state.leases.row(person.name) is none
      and state.leases.differs_only_at(old state.leases, person.name)
  }

  _ = held_lease(state, person, id, now)
  state.leases.remove(person.name)
}

// Whatever the submission leaves of its task goes back in the queue.
pub fn acknowledge(
  edit state: State,
  person: Person,
  id: TaskId,
  submission: Submission,
  now: Moment,
) {
  claim if succeeds { state.may_follow(old state) }

  // **What's saved is what was accepted.** `accept` is given the holder's own task and the saved
  // words in its reach. Its answer replaces just those words, and just that interview.
  claim if succeeds {
    (old state).leases.row(person.name) is some(lease)
      and has_saved(state, old state, lease, person.name, submission)
  }

  // **Work counts once.** It takes a lease that's held, which is then gone.
  claim if succeeds {
    holds(old state, person, id, now)
      and state.leases.row(person.name) is none
      and state.leases.differs_only_at(old state.leases, person.name)
      and state.last_acknowledged.row(person.name) == Receipt { id, span: submission.span }
  }

  // **Reviews come to an end.** A task that was due and comes back whole leaves less work to do.
  claim if succeeds
      and (old state).are_minutes_in_order()
      and (old state).leases.row(person.name) is some(lease)
      and (old state).interviews.row(lease.interview) is some(was)
      and was.is_due(lease.task)
      and submission.span == lease.task.stretch {
    state.work_left(lease.interview) < (old state).work_left(lease.interview)
  }

  // The holder's work is only refused if it's outside their task, or over a quota. No quota depends
  // on how the words that are sent are spelled, or counts the words that anyone else wrote.
  claim if (old state).last_acknowledged.row(person.name) is some(receipt)
      and receipt.id == id
      and (receipt.span is none or receipt.span == submission.span) {
    fails Rejection.done
  } else if (old state).leases.row(person.name) is some(lease)
      and lease.id == id
      and now < lease.expires {
    if (old state).interviews.row(lease.interview) is none {
      fails Rejection.missing
    } else if not lease.task.stretch.contains(submission.span) {
      fails Rejection.outside
    } else if is_over_quota(old state, lease, person.name, submission) {
      fails Rejection.full
    } else {
      succeeds
    }
  } else {
    fails Rejection.unheld
  }

  if state.last_acknowledged.get(person.name) is some(receipt)
      and receipt.is_for(id, submission.span) {
    fail Rejection.done
  }

  lease = held_lease(state, person, id, now)
  var interview = state.interview(lease.interview)
  reach = interview.reach_of(lease.task)
  nearby = state.entries_in(lease.interview, reach)

  // allow(slow-guard): the checks cost far less than the alignment that follows them.
  joined = interview.accept(person.name, lease.task, submission, nearby)

  // Every word that was sent counts, in every minute where it could land. If only the unmatched
  // ones did, a refusal would tell the sender whether they had guessed a neighbor's word.
  if not state.has_room_for(person.name, lease.interview, reach, submission.words.size) {
    fail Rejection.full
  }

  spec saved = joined
  state.replace_entries(lease.interview, reach, joined)
  state.interviews.put(lease.interview, interview)
  state.leases.remove(person.name)
  state.last_acknowledged.put(person.name, Receipt { id, span: submission.span })
  proof state.follows_by_joining(old state, person.name, nearby, reach, saved)
  proof state.has_less_left(old state, lease, nearby, reach, saved)
}

spec fn is_over_quota(state: State, lease: Lease, by: Name, sent: Submission) -> Bool {
  interview = state.interviews.row(lease.interview) else return false
  reach = interview.reach_of(lease.task)
  (sent.span != lease.task.stretch and interview.submission_count() >= 10_000)
    or any number in reach.start / 60_000..=(reach.end - 1) / 60_000 {
      state.words_by(by, lease.interview, number) + sent.words.size > 2_000
    }
}

spec fn has_saved(after: State, before: State, lease: Lease, by: Name, sent: Submission) -> Bool {
  name = lease.interview
  was = before.interviews.row(name) else return false
  reach = was.reach_of(lease.task)
  (interview, joined) =
    accepted(was, by, lease.task, sent, before.entries_in(name, reach)) else return false
  after.interviews.row(name) == interview
    and after.interviews.differs_only_at(before.interviews, name)
    and every other: Name {
      every time: Millis {
        after.entries_at(other, time)
          == if other == name and reach.has(time) {
            those_at(time, joined)
          } else {
            before.entries_at(other, time)
          }
      }
    }
}

// A claim can't call `accept`, which edits the interview, so it calls this.
fn accepted(
  was: Interview,
  by: Name,
  task: Task,
  submission: Submission,
  nearby: [Entry],
) -> (Interview, List<Entry>)? {
  var interview = copy was

  // allow(slow-guard): this never runs.
  joined = interview.accept(by, task, submission, nearby) catch _ { return none }
  (interview, joined)
}

pub fn held_lease(state: State, person: Person, id: TaskId, now: Moment) -> Lease {
  claim succeeds == holds(state, person, id, now)

  lease = state.leases.get(person.name) else fail Rejection.unheld
  if lease.id != id or lease.has_expired(now) { fail Rejection.unheld }
  lease
}

spec fn holds(state: State, person: Person, id: TaskId, now: Moment) -> Bool {
  state.leases.row(person.name) is some(lease) and lease.id == id and now < lease.expires
}
