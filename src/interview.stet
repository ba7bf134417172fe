// An interview's progress, and the tasks that follow from it. Tasks aren't stored. They're worked
// out from what's left to do, so none can be lost.
import server/store
import ./recording { Recording }
import ./spans { Span, covers }

// `target` is the work to be done, and `stretch` is what the volunteer listens to, which adds the
// overlaps.
pub data Task { target: Span, stretch: Span } where stretch.contains(target)

pub type Interview {
  pub readonly position: Int,  // Its place in the queue. The lowest goes first.
  pub readonly recording: Recording,
}

pub Interview is store.Row

pub fn Interview.new(position: Int, recording: Recording) -> Interview {
  Interview { position, recording }
}

// Returns the earliest task that isn't among those that volunteers hold.
pub fn Interview.next_task(self, held: [Task]) -> Task? {
  // **Privacy.** No task includes a private moment.
  claim if result is some(task) { @recording.permits(task.stretch) }
  claim if result is some(task) {
    every other in held { not other.stretch.overlaps(task.target) }
  }

  unavailable = @recording.private + held.map(task => task.stretch)
  gap = try spans.without(@recording.whole, unavailable).first()
  target = @recording.first_piece(gap)
  stretch = @recording.with_lead_in(target)

  // If some of the gap is left, the next task's lead-in will make that overlap.
  Task { target, stretch: if target == gap { @recording.with_run_out(stretch) } else { stretch } }
}
