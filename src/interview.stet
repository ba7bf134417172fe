// An interview's progress, and the tasks that follow from it. Tasks aren't stored. They're worked
// out from what's left to do, so none can be lost.
part accepting, accepting_rules, privacy, progress, work, proofs/accepting, proofs/progress

import server/store
import ./alignment { Step }
import ./joining { Join, Joined, Review }
import ./names { Name }
import ./people { Person }
import ./recording { Recording }
import ./rejection { Rejection }
import ./spans { Span, covers }
import ./submission { Submission }
import ./words { Entry, Word, are_alike, are_in_order }

pub type TaskKind = transcribe | review

// `target` is the work to be done, and `stretch` is what the volunteer listens to, which adds the
// overlaps.
pub data Task { kind: TaskKind, target: Span, stretch: Span } where stretch.contains(target)

// Time that a person transcribed. Each submission adds one.
pub data Credit { by: Name, span: Span }

pub spec fn has_credit(name: Name, time: Int, credits: [Credit]) -> Bool {
  any credit in credits {
    credit.by == name and credit.span.start <= time < credit.span.end
  }
}

pub fn grouped_by_name(credits: [Credit]) -> Map<Name, List<Credit>> {
  claim every credit in credits { result.get(credit.by) is some(own) and own.has(credit) }
  claim every name, own in result {
    every credit in own { credit.by == name and credits.has(credit) }
  }

  credits.sorted_by(credit => credit.by).group_by(credit => credit.by)
}

pub type Interview {
  pub readonly position: Int,  // Its place in the queue. The lowest goes first.
  pub readonly recording: Recording,
  pub readonly credits: List<Credit> = [],
  pub readonly doubts: List<Span> = [],   // The time that's waiting for a review, in order.
  pub readonly settled: List<Span> = [],  // The time in which a review has had the last word.

  // How many more submissions there have been than there are credits, which `restrict` rearranges.
  pub readonly extra_submissions: Int = 0,
}
  claim every doubt in @doubts { @recording.permits(doubt) }

pub Interview is store.Row

pub fn Interview.new(position: Int, recording: Recording) -> Interview {
  Interview { position, recording }
}

pub fn Interview.submission_count(self) -> Int { @credits.size + @extra_submissions }

// ## Progress

pub spec fn Interview.is_covered(self, time: Int) -> Bool {
  any credit in @credits { credit.span.start <= time < credit.span.end }
}

// Whether all of the span has been transcribed.
spec fn Interview.has_covered(self, span: Span) -> Bool {
  every time in span.start..span.end { @is_covered(time) }
}

pub fn Interview.credited_spans(self) -> List<Span> {
  claim every time: Int { covers(result, time) == @is_covered(time) }

  @credits.map(credit => credit.span)
}

// Returns the permitted time that nobody has transcribed.
pub fn Interview.gaps(self) -> List<Span> {
  claim every time: Int {
    covers(result, time) == (@recording.is_permitted(time) and not @is_covered(time))
  }

  spans.without(@recording.whole, @recording.private + @credited_spans())
}

pub fn Interview.is_finished(self) -> Bool {
  // **Finishing.** It takes every permitted moment to be covered, and no doubt to be left.
  claim result
    == (@doubts.is_empty() and every time: Int {
      if @recording.is_permitted(time) { @is_covered(time) }
    })

  gaps = @gaps()
  prove if gaps.size > 0 { covers(gaps, gaps[0].start) }
  @doubts.is_empty() and gaps.is_empty()
}

// ## Reopening

// Puts the span's transcribed time in doubt. Nobody may listen to its private time, and a gap is
// already work for a transcriber, which a review would give out twice.
pub fn Interview.reopen(edit self, span: Span) {
  claim succeeds == (old @recording).whole.contains(span)
  claim if succeeds { @is_reopening_of(old self, span) }

  if not @recording.whole.contains(span) { fail Rejection.outside }
  transcribed = spans.without(span, @recording.private + @gaps())
  doubts = spans.merged(@doubts + transcribed)
  proof @recording.permits_each(doubts)
  @doubts = doubts
}

// The span's transcribed time has joined the doubts, no two of which touch. Nothing else has
// changed.
pub spec fn Interview.is_reopening_of(self, was: Interview, span: Span) -> Bool {
  @has_place_timing_and_submissions_of(was)
    and @recording == was.recording
    and @credits == was.credits
    and @settled == was.settled
    and spans.are_apart(@doubts)
    and every time: Int {
      is_text = was.recording.is_permitted(time) and was.is_covered(time)
      covers(@doubts, time) == (covers(was.doubts, time) or (span.has(time) and is_text))
    }
}

// ## Handing out tasks

// Returns the earliest review that this person may do, or else the earliest gap. `held` is the
// tasks that others are working on.
pub fn Interview.next_task(self, person: Person, held: [Task]) -> Task? {
  // **Privacy.** No task includes a private moment.
  claim if result is some(task) {
    every time in task.stretch.start..task.stretch.end { @recording.is_permitted(time) }
  }

  // **No work is forgotten.** An unfinished interview has a task for an archivist, unless someone
  // is already working on it.
  claim if result is none and held.is_empty() and person.role is :archivist { @is_finished() }

  // Nobody is turned away while a moment is neither covered nor held.
  claim if result is none {
    every time: Int {
      if @recording.is_permitted(time) {
        @is_covered(time) or any task in held { task.stretch.has(time) }
      }
    }
  }

  // **No work is given out twice,** apart from the overlaps, which are at most 8 s.
  claim if result is some(task) {
    every other in held {
      other.kind != task.kind or not other.target.overlaps(task.target)
    }
  }

  claim if result is some(task) {
    task.target.start - 8_000 <= task.stretch.start and task.stretch.end <= task.target.end + 8_000
  }

  claim if result is some(task) { @needs(task) }

  // Unless a review is held, the task is one that makes progress if it comes back whole.
  claim if result is some(task) and every other in held { other.kind is :transcribe } {
    @is_due(task)
  }

  // **Who may review.** A volunteer is never asked to judge a moment that they transcribed.
  claim if result is some(task) and task.kind is :review and person.role is :volunteer {
    not @has_transcribed_any(person.name, task.target)
  }

  // Anyone else is, ahead of any gap, unless others are reviewing all of that doubt.
  claim if @has_review_for(person, held) { result is some(task) and task.kind is :review }

  @next_review(person, held) else @next_gap(held)
}

// Whether the task is for work that's left to do: time in doubt, or that nobody has transcribed.
pub spec fn Interview.needs(self, task: Task) -> Bool {
  every time in task.target.start..task.target.end {
    if task.kind is :review { covers(@doubts, time) } else { not @is_covered(time) }
  }
}

// This doesn't call `may_review`, or a slip there would change the rule along with the code.
pub spec fn Interview.has_transcribed_any(self, name: Name, span: Span) -> Bool {
  any credit in @credits {
    credit.by == name and any time in span.start..span.end { credit.span.has(time) }
  }
}

spec fn Interview.has_review_for(self, person: Person, held: [Task]) -> Bool {
  spans.are_apart(@doubts) and any doubt in @doubts {
    (person.role is :archivist or not @has_transcribed_any(person.name, doubt))
      and is_partly_open(doubt, held)
  }
}

spec fn is_partly_open(doubt: Span, held: [Task]) -> Bool {
  any time in doubt.start..doubt.end {
    not any task in held { task.kind is :review and task.target.has(time) }
  }
}

fn Interview.next_review(self, person: Person, held: [Task]) -> Task? {
  claim if result is some(task) { task.kind is :review and @recording.permits(task.stretch) }
  claim if result is some(task) {
    @may_review(person, task.target) and every other in held {
      other.kind is :transcribe or not other.target.overlaps(task.target)
    }
  }

  claim if result is some(task) {
    every time in task.target.start..task.target.end { covers(@doubts, time) }
  }

  claim if result is none and held.is_empty() and person.role is :archivist { @doubts.is_empty() }
  claim if result is none { not @has_review_for(person, held) }
  claim if result is some(task) and every other in held { other.kind is :transcribe } {
    @is_due(task)
  }

  open = @open_doubts(held)
  target = try open
    .map(doubt => @recording.first_piece(doubt))
    .first_where(piece => @may_review(person, piece))
  Task { kind: :review, target, stretch: @recording.with_run_out(@recording.with_lead_in(target)) }
}

// Returns the time in doubt that nobody is reviewing.
fn Interview.open_doubts(self, held: [Task]) -> List<Span> {
  claim every part in result { @recording.permits(part) }
  claim every part in result { is_all_in(@doubts, part.start, part.end - 1) }
  claim every part in result {
    every other in held { other.kind is :transcribe or not other.target.overlaps(part) }
  }

  claim if every other in held { other.kind is :transcribe } {
    result.is_empty() == @doubts.is_empty() and every part in result {
      not covers(@doubts, part.start - 1) and not covers(@doubts, part.end)
    }
  }

  claim if spans.are_apart(@doubts) {
    every doubt in @doubts {
      if is_partly_open(doubt, held) {
        any part in result { doubt.contains(part) }
      }
    }
  }

  in_review = held.filter(task => task.kind is :review).map(task => task.target)
  open = spans.all_without(@doubts, in_review)
  prove every doubt in @doubts { covers(@doubts, doubt.start) }
  prove every part in open { covers(open, part.start) }
  proof spans.apart_if_disjoint(open, in_review)
  proof @recording.permits_each(open)
  proof spans.lie_in_one(open, @doubts)
  proof spans.edges_are_uncovered(open)
  open
}

// Nobody judges their own work, except an archivist, so that a small team can still finish.
fn Interview.may_review(self, person: Person, doubt: Span) -> Bool {
  claim result == (person.role is :archivist or not @has_transcribed_any(person.name, doubt))

  person.role is :archivist
    or not @credits.any(credit => credit.span.overlaps(doubt) and credit.by == person.name)
}

fn Interview.next_gap(self, held: [Task]) -> Task? {
  claim if result is some(task) { @recording.permits(task.stretch) }
  claim if result is some(task) {
    every other in held { not other.stretch.overlaps(task.target) }
  }

  claim if result is some(task) {
    task.kind is :transcribe
      and every time in task.target.start..task.target.end { not @is_covered(time) }
  }

  taken = held.map(task => task.stretch)
  open = spans.all_without(@gaps(), taken)
  proof spans.apart_if_disjoint(open, taken)
  gap = try open.first()
  target = @recording.first_piece(gap)
  led_in = @recording.with_lead_in(target)

  // If some of the gap is left, the next task's lead-in will make that overlap.
  stretch = if target == gap { @recording.with_run_out(led_in) } else { led_in }
  Task { kind: :transcribe, target, stretch }
}
