// Carries out a command, and words its reply.
import ./people { Person }
import ./protocol { Command }
import ./queue
import ./state { Lease, State }

pub fn run(edit state: State, person: Person, command: Command, now: Moment) -> Text {
  match command {
    :add(name, recording) => queue.add_interview(edit state, name, recording)
    :take_task(wanted) => {
      lease = queue.take_task(edit state, person, wanted, now) else return "OK none"
      return "OK {Int(lease.id)} {lease.interview} transcribe {lease.task.stretch.text()}"
    }
    :acknowledge(id, submission) => queue.acknowledge(edit state, person, id, submission, now)
    :release(id) => queue.release_task(edit state, person, id, now)
  }

  "OK"
}
