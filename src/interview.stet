// An interview's progress, and the tasks that follow from it. Tasks aren't stored. They're worked
// out from what's left to do, so none can be lost.
import server/store
import ./alignment
import ./joining { Join }
import ./names { Name }
import ./recording { Recording }
import ./rejection { Rejection }
import ./spans { Span, covers }
import ./submission { Submission }
import ./words { Entry }

// Past this, only whole tasks are accepted. They always make progress, so an interview that has
// been sent back in crumbs can still be finished.
const max_credits = 10_000

// A doubt reaches this far beyond the words in question, as a reviewer may time them differently.
const doubt_margin = alignment.tolerance

// `target` is the work to be done, and `stretch` is what the volunteer listens to, which adds the
// overlaps.
pub data Task { target: Span, stretch: Span } where stretch.contains(target)

// The time that a person transcribed in one submission.
pub data Credit { by: Name, span: Span }

pub type Interview {
  pub readonly position: Int,  // Its place in the queue. The lowest goes first.
  pub readonly recording: Recording,
  pub readonly credits: List<Credit> = [],
  pub readonly doubts: List<Span> = [],  // The time that's waiting for a review, in order.
}

pub Interview is store.Row

pub fn Interview.new(position: Int, recording: Recording) -> Interview {
  Interview { position, recording }
}

// ## Progress

pub spec fn Interview.is_covered(self, time: Int) -> Bool {
  any credit in @credits { credit.span.start <= time < credit.span.end }
}

pub fn Interview.credited_spans(self) -> List<Span> {
  claim every time: Int { covers(result, time) == @is_covered(time) }

  @credits.map(credit => credit.span)
}

// Returns the permitted time that nobody has transcribed.
pub fn Interview.gaps(self) -> List<Span> {
  claim every time: Int {
    covers(result, time) == (@recording.is_permitted(time) and not @is_covered(time))
  }

  spans.without(@recording.whole, @recording.private + @credited_spans())
}

pub fn Interview.is_finished(self) -> Bool {
  // **Finishing.** It takes every permitted moment to be covered, and no doubt to be left.
  claim result
    == (@doubts.is_empty() and every time: Int {
      if @recording.is_permitted(time) { @is_covered(time) }
    })

  gaps = @gaps()
  prove if gaps.size > 0 { covers(gaps, gaps[0].start) }
  @doubts.is_empty() and gaps.is_empty()
}

// ## Handing out tasks

// Returns the earliest task that isn't among those that volunteers hold.
pub fn Interview.next_task(self, held: [Task]) -> Task? {
  // **Privacy.** No task includes a private moment.
  claim if result is some(task) { @recording.permits(task.stretch) }
  claim if result is some(task) {
    every other in held { not other.stretch.overlaps(task.target) }
  }

  unavailable = @recording.private + @credited_spans() + held.map(task => task.stretch)
  gap = try spans.without(@recording.whole, unavailable).first()
  target = @recording.first_piece(gap)
  stretch = @recording.with_lead_in(target)

  // If some of the gap is left, the next task's lead-in will make that overlap.
  Task { target, stretch: if target == gap { @recording.with_run_out(stretch) } else { stretch } }
}

// ## Accepting work

// Returns the time in which the transcript's words could match those sent for a task.
pub fn Interview.reach_of(self, task: Task) -> Span {
  stretch = task.stretch
  @recording.widen(stretch, stretch.start - alignment.tolerance, stretch.end + alignment.tolerance)
}

// `nearby` is the transcript within the task's reach. Returns what replaces it.
pub fn Interview.accept(
  edit self,
  by: Name,
  task: Task,
  submission: Submission,
  nearby: [Entry],
) -> List<Entry> {
  // **Credit.** It's for just the time that was sent back, which has to be part of the task.
  claim succeeds
    == (task.stretch.contains(submission.span)
      and (submission.span == task.stretch or old @credits.size < max_credits))
  claim if succeeds {
    @credits == old @credits + [Credit { by, span: submission.span }]
  }

  claim @recording == old @recording

  heard = submission.span
  if not task.stretch.contains(heard) { fail Rejection.outside }
  if heard != task.stretch and @credits.size >= max_credits { fail Rejection.full }

  join = Join { by, submission, covered: spans.merged(@credited_spans()) }
  joined = join.apply(nearby)
  region = @recording.widen(heard, @recording.whole.start, @recording.whole.end)
  new_doubts = (joined.disputes + join.thin_joins()).filter_map(span => {
    spans.between(
      max(span.start - doubt_margin, region.start),
      min(span.end + doubt_margin, region.end),
    )
  })

  @doubts = spans.merged(@doubts + new_doubts)
  @credits.push(Credit { by, span: heard })
  joined.entries
}
