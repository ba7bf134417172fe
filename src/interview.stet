// An interview's progress, and the tasks that follow from it. Tasks aren't stored. They're worked
// out from what's left to do, so none can be lost.
import server/store
import ./alignment
import ./joining { Join }
import ./names { Name }
import ./people { Person }
import ./recording { Recording }
import ./rejection { Rejection }
import ./spans { Span, covers }
import ./submission { Submission }
import ./words { Entry, are_alike }

// Past this, only whole tasks are accepted. They always make progress, so an interview that has
// been sent back in crumbs can still be finished.
const max_credits = 10_000

// A doubt reaches this far beyond the words in question, as a reviewer may time them differently.
const doubt_margin = alignment.tolerance

pub type TaskKind = transcribe | review

// `target` is the work to be done, and `stretch` is what the volunteer listens to, which adds the
// overlaps.
pub data Task { kind: TaskKind, target: Span, stretch: Span } where stretch.contains(target)

// Returns the time in which a reviewer who listened to `heard` has the last word. It keeps clear of
// where they cut the task short, as a word that seems to be left out may be just past the cut by
// their clock.
fn Task.settled_by(self, heard: Span) -> Span? {
  claim if result is some(span) {
    @kind is :review and @target.contains(span) and heard.contains(span)
  }

  claim if @kind is :review and heard == @stretch { result == @target }

  if @kind is not :review { return none }
  start = if heard.start == @stretch.start {
    heard.start
  } else {
    heard.start + alignment.tolerance
  }

  end = if heard.end == @stretch.end { heard.end } else { heard.end - alignment.tolerance }
  @target.clip(start, end)
}

// The time that a person transcribed in one submission.
pub data Credit { by: Name, span: Span }

pub type Interview {
  pub readonly position: Int,  // Its place in the queue. The lowest goes first.
  pub readonly recording: Recording,
  pub readonly credits: List<Credit> = [],
  pub readonly doubts: List<Span> = [],   // The time that's waiting for a review, in order.
  pub readonly settled: List<Span> = [],  // The time in which a review has had the last word.
}
  claim every doubt in @doubts { @recording.permits(doubt) }

pub Interview is store.Row

pub fn Interview.new(position: Int, recording: Recording) -> Interview {
  Interview { position, recording }
}

// ## Progress

pub spec fn Interview.is_covered(self, time: Int) -> Bool {
  any credit in @credits { credit.span.start <= time < credit.span.end }
}

pub fn Interview.credited_spans(self) -> List<Span> {
  claim every time: Int { covers(result, time) == @is_covered(time) }

  @credits.map(credit => credit.span)
}

// Returns the permitted time that nobody has transcribed.
pub fn Interview.gaps(self) -> List<Span> {
  claim every time: Int {
    covers(result, time) == (@recording.is_permitted(time) and not @is_covered(time))
  }

  spans.without(@recording.whole, @recording.private + @credited_spans())
}

pub fn Interview.is_finished(self) -> Bool {
  // **Finishing.** It takes every permitted moment to be covered, and no doubt to be left.
  claim result
    == (@doubts.is_empty() and every time: Int {
      if @recording.is_permitted(time) { @is_covered(time) }
    })

  gaps = @gaps()
  prove if gaps.size > 0 { covers(gaps, gaps[0].start) }
  @doubts.is_empty() and gaps.is_empty()
}

// ## Handing out tasks

// Returns the earliest review that this person may do, or else the earliest gap. `held` is the
// tasks that others are working on.
pub fn Interview.next_task(self, person: Person, held: [Task]) -> Task? {
  // **Privacy.** No task includes a private moment.
  claim if result is some(task) {
    every time in task.stretch.start..task.stretch.end { @recording.is_permitted(time) }
  }

  // **No work is forgotten.** An unfinished interview has a task for an archivist, unless someone
  // is already working on it.
  claim if result is none and held.is_empty() and person.role is :archivist { @is_finished() }

  // Nobody is turned away while a moment is neither covered nor held.
  claim if result is none {
    every time: Int {
      if @recording.is_permitted(time) {
        @is_covered(time) or any task in held { task.stretch.has(time) }
      }
    }
  }

  // **No work is given out twice,** apart from the overlaps.
  claim if result is some(task) {
    every other in held {
      other.kind != task.kind or not other.target.overlaps(task.target)
    }
  }

  @next_review(person, held) else @next_gap(held)
}

fn Interview.next_review(self, person: Person, held: [Task]) -> Task? {
  claim if result is some(task) { task.kind is :review and @recording.permits(task.stretch) }
  claim if result is some(task) {
    @may_review(person, task.target) and every other in held {
      other.kind is :transcribe or not other.target.overlaps(task.target)
    }
  }

  claim if result is none and held.is_empty() and person.role is :archivist { @doubts.is_empty() }

  in_review = held.filter(task => task.kind is :review).map(task => task.target)
  open = spans.all_without(@doubts, in_review)
  prove every doubt in @doubts { covers(@doubts, doubt.start) }
  proof spans.apart_if_disjoint(open, in_review)
  proof @recording.permits_each(open)
  target = try open
    .map(doubt => @recording.first_piece(doubt))
    .first_where(piece => @may_review(person, piece))
  Task { kind: :review, target, stretch: @recording.with_run_out(@recording.with_lead_in(target)) }
}

// Nobody judges their own work, except an archivist, so that a small team can still finish.
fn Interview.may_review(self, person: Person, doubt: Span) -> Bool {
  person.role is :archivist
    or not @credits.any(credit => credit.span.overlaps(doubt) and credit.by == person.name)
}

fn Interview.next_gap(self, held: [Task]) -> Task? {
  claim if result is some(task) { @recording.permits(task.stretch) }
  claim if result is some(task) {
    every other in held { not other.stretch.overlaps(task.target) }
  }

  taken = held.map(task => task.stretch)
  open = spans.all_without(@gaps(), taken)
  proof spans.apart_if_disjoint(open, taken)
  gap = try open.first()
  target = @recording.first_piece(gap)
  led_in = @recording.with_lead_in(target)

  // If some of the gap is left, the next task's lead-in will make that overlap.
  stretch = if target == gap { @recording.with_run_out(led_in) } else { led_in }
  Task { kind: :transcribe, target, stretch }
}

// ## Accepting work

// Returns the time in which the transcript's words could match those sent for a task.
pub fn Interview.reach_of(self, task: Task) -> Span {
  stretch = task.stretch
  @recording.widen(stretch, stretch.start - alignment.tolerance, stretch.end + alignment.tolerance)
}

// `nearby` is the transcript within the task's reach. Returns what replaces it.
pub fn Interview.accept(
  edit self,
  by: Name,
  task: Task,
  submission: Submission,
  nearby: [Entry],
) -> List<Entry> {
  require @recording.permits(task.stretch)
  require is_within(nearby, @reach_of(task))

  // **Privacy.** No word is put in a private passage.
  claim if succeeds {
    every entry in result { @recording.is_permitted(entry.at) }
  }

  // **Credit.** It's for just the time that was sent back, which has to be part of the task.
  claim succeeds
    == (task.stretch.contains(submission.span)
      and (submission.span == task.stretch or old @credits.size < max_credits))
  claim if succeeds {
    @credits == old @credits + [Credit { by, span: submission.span }]
  }

  claim @recording == old @recording

  // **Joining.** A transcription drops no word and clears no mark, and it marks whatever only one
  // side of an overlap wrote.
  claim if succeeds and task.kind is :transcribe {
    every entry in nearby {
      joining.is_kept(
        entry,
        result,
        entry.is_disputed
          or (submission.span.has(entry.at)
            and not any word in submission.words { are_alike(entry, word) }),
      )
    }
  }

  // A review, too, keeps each word that it sends for time that nobody had transcribed.
  claim if succeeds {
    every word in submission.words {
      if task.kind is :transcribe or not (old self).is_covered(word.at) {
        any kept in result {
          are_alike(kept, word) or (kept.text == word.text and kept.by == by)
        }
      }
    }
  }

  claim if succeeds and task.kind is :transcribe {
    every word in submission.words {
      if (old self).is_covered(word.at) and not any entry in nearby { are_alike(entry, word) } {
        any kept in result {
          kept.text == word.text and kept.by == by and kept.is_disputed
        }
      }
    }
  }

  // **A review stays inside its doubt.** Outside it, no word is removed, respelled or unmarked.
  claim if succeeds {
    every entry in nearby {
      task.target.has(entry.at) or joining.is_kept(entry, result, entry.is_disputed)
    }
  }

  // **What's settled stays settled.** Only a review settles time, and a whole one settles its
  // doubt.
  claim every time: Int {
    if covers(old @settled, time) != covers(@settled, time) {
      covers(@settled, time)
        and task.kind is :review
        and task.target.has(time)
        and submission.span.has(time)
    }
  }

  claim if succeeds and task.kind is :review and submission.span == task.stretch {
    every time in task.target.start..task.target.end { covers(@settled, time) }
  }

  // **A review's context is left alone.** Each entry there stays as it was, and the only words that
  // are added were sent for time that nobody had transcribed.
  claim if succeeds and task.kind is :review {
    every entry in nearby {
      if is_context(entry.at, task.target, old @settled) { result.has(entry) }
    }
  }

  claim if succeeds and task.kind is :review {
    every kept in result {
      if is_context(kept.at, task.target, old @settled) {
        nearby.has(kept) or any word in submission.words {
          word.text == kept.text and not (old self).is_covered(word.at)
        }
      }
    }
  }

  // Short of its context, a review marks a word that it leaves out, unless it has the last word
  // there.
  claim if succeeds and task.kind is :review {
    every entry in nearby {
      if submission.span.has(entry.at)
          and not task.target.has(entry.at)
          and not is_context(entry.at, task.target, old @settled)
          and not any word in submission.words { are_alike(entry, word) } {
        joining.is_kept(entry, result, true)
      }
    }
  }

  // **Doubts stay until they're reviewed.**
  claim every time: Int {
    if covers(old @doubts, time) and not covers(@doubts, time) {
      task.kind is :review and task.target.has(time) and submission.span.has(time)
    }
  }

  // **Every marked word is in a doubt,** which keeps the interview from finishing.
  claim if succeeds and marks_are_in(nearby, old @doubts) { marks_are_in(result, @doubts) }

  heard = submission.span
  if not task.stretch.contains(heard) { fail Rejection.outside }
  if heard != task.stretch and @credits.size >= max_credits { fail Rejection.full }

  reviewed = task.settled_by(heard)
  covered = spans.merged(@credited_spans())
  join = Join { by, submission, covered, reviewed, fixed: @fixed_for(task) }
  joined = join.apply(nearby)
  region = @recording.widen(@reach_of(task), @recording.whole.start, @recording.whole.end)
  doubts = updated_doubts(@doubts, reviewed, joined.disputes + join.thin_joins(), region)
  proof @recording.permits_each(doubts)

  @doubts = doubts
  if reviewed is some(span) { @settled = spans.merged(@settled + [span]) }
  @credits.push(Credit { by, span: heard })
  joined.entries
}

// Returns the time in which it changes nothing if the work for this task disagrees. Outside its
// doubt, a review can only question a word that may belong inside by another clock, and only in
// time that no review has settled. That time runs out, so reviews can't go round in a circle.
fn Interview.fixed_for(self, task: Task) -> List<Span> {
  if task.kind is not :review { return [] }
  reach = @reach_of(task)
  near = Span {
    start: max(reach.start, task.target.start - alignment.tolerance),
    end: min(reach.end, task.target.end + alignment.tolerance),
  }

  spans.without(reach, [task.target] + spans.without(near, @settled))
}

// Time outside a review's doubt is only context if it's over a second away, or has been settled.
spec fn is_context(time: Int, doubt: Span, settled: [Span]) -> Bool {
  not doubt.has(time)
    and (covers(settled, time) or not (doubt.start - 1000 <= time < doubt.end + 1000))
}

fn is_within(entries: [Entry], span: Span) -> Bool { entries.all(entry => span.has(entry.at)) }

spec fn marks_are_in(entries: [Entry], doubts: [Span]) -> Bool {
  every entry in entries {
    if entry.is_disputed { covers(doubts, entry.at) }
  }
}

// Takes out what was reviewed, and adds what was `raised`, with margins that stay inside `region`.
fn updated_doubts(doubts: [Span], reviewed: Span?, raised: [Span], region: Span) -> List<Span> {
  claim every time: Int {
    if covers(doubts, time) and not (reviewed is some(span) and span.has(time)) {
      covers(result, time)
    }
  }

  claim every time: Int {
    if covers(raised, time) and region.has(time) { covers(result, time) }
  }

  claim every time: Int {
    if covers(result, time) { covers(doubts, time) or region.has(time) }
  }

  left = if reviewed is some(span) { spans.all_without(doubts, [span]) } else { copy doubts }
  padded =
    raised.filter_map(span => region.clip(span.start - doubt_margin, span.end + doubt_margin))
  spans.merged(left + padded)
}
