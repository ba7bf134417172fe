// Carries out a command, and words its reply.
import ./interview { Task }
import ./people { Person }
import ./protocol { Command }
import ./queue { Restricted }
import ./state { State }

pub fn run(edit state: State, person: Person, command: Command, now: Moment) -> Text {
  claim if succeeds { state.may_follow(old state) }

  // Only these two commands change what's private.
  claim if succeeds and command is not :restrict(_, _) | :permit(_, _) {
    state.keeps_recordings_of(old state)
  }

  // Only an ACK changes what counts as a repeat.
  claim if succeeds and command is not :acknowledge(_, _) {
    identical(state.last_acknowledged, old state.last_acknowledged)
  }

  // What `acknowledge` has read stays out of the reply.
  claim if succeeds and command is not :take_task(_) | :restrict(_, _) { result == "OK" }

  match command {
    :add(name, recording) => queue.add_interview(edit state, name, recording)
    :remove(name) => queue.remove_interview(edit state, name)
    :restrict(name, span) => {
      Restricted { deleted, withdrawn } = queue.restrict(edit state, name, span, now)
      names = if withdrawn.is_empty() { "none" } else { withdrawn.join(",") }
      return "OK deleted={deleted} withdrawn={names}"
    }
    :permit(name, span) => queue.permit(edit state, name, span)
    :reopen(name, span) => queue.reopen(edit state, name, span)
    :take_task(wanted) => {
      lease = queue.take_task(edit state, person, wanted, now) else return "OK none"
      return "OK {Int(lease.id)} {lease.interview} {describe(lease.task)}"
    }
    :acknowledge(id, submission) => queue.acknowledge(edit state, person, id, submission, now)
    :release(id) => queue.release_task(edit state, person, id, now)
  }

  "OK"
}

fn describe(task: Task) -> Text {
  match task.kind {
    :transcribe => "transcribe {task.stretch.text()}"
    :review => "review {task.stretch.text()} {task.target.text()}"
  }
}
