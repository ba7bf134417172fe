// What a submission does to an interview and to its transcript.
part of interview

// Past this, only whole tasks are accepted. They always make progress, so an interview that has
// been sent back in crumbs can still be finished.
const max_submissions = 10_000

// A doubt reaches this far beyond the words in question, and a review this far beyond its doubt and
// its new time, as a reviewer may time a word differently.
const margin = alignment.tolerance

// Returns the time in which the transcript's words could match those sent for a task.
pub fn Interview.reach_of(self, task: Task) -> Span {
  // It takes in the second on each side of the stretch, as far as that's permitted.
  claim result.contains(task.stretch)
  claim result.start == task.stretch.start - 1000
    or (result.start > task.stretch.start - 1000 and not @recording.is_permitted(result.start - 1))
    or not @recording.permits(task.stretch)
  claim result.end == task.stretch.end + 1000
    or (result.end < task.stretch.end + 1000 and not @recording.is_permitted(result.end))
    or not @recording.permits(task.stretch)

  stretch = task.stretch
  @recording.widen(stretch, stretch.start - alignment.tolerance, stretch.end + alignment.tolerance)
}

// Returns all of the permitted time that runs on from a task's reach, in both directions.
fn Interview.permitted_around(self, task: Task) -> Span {
  @recording.widen(@reach_of(task), @recording.whole.start, @recording.whole.end)
}

// `nearby` is the transcript within the task's reach. Returns what replaces it.
// accepting_rules.stet spells out the rules that are claimed here by name.
pub fn Interview.accept(
  edit self,
  by: Name,
  task: Task,
  submission: Submission,
  nearby: [Entry],
) -> List<Entry> {
  require @recording.permits(task.stretch)
  require is_within(nearby, @reach_of(task))

  spec work = Work {
    interview: old self,
    by,
    task,
    heard: submission.span,
    sent: submission.words,
    nearby,
  }

  // **Credit.** It's for just the time that was sent back, which has to be part of the task.
  claim succeeds
    == (task.stretch.contains(submission.span)
      and (submission.span == task.stretch or (old self).submission_count() < max_submissions))
  claim if succeeds {
    @credits == old @credits + [Credit { by, span: submission.span }]
  }

  claim @recording == old @recording
  claim @extra_submissions == old @extra_submissions

  // **Words.** None is private, out of order or made up, and each that's sent is accounted for.
  claim if succeeds {
    every entry in result { @recording.is_permitted(entry.at) }
  }

  claim if succeeds and are_in_order(nearby) { are_in_order(result) }
  claim if succeeds { work.writes_matches_once(result) }
  claim if succeeds { work.invents_no_word(result) }
  claim if succeeds { work.slips_no_word_in(result) }
  claim if succeeds {
    every word in submission.words { work.accounts_for(word, result) }
  }

  // **A transcription's words** overrule nobody's.
  claim if succeeds and task.kind is :transcribe { work.keeps_or_marks_each_entry(result) }

  // **A review's words** decide just its doubt, and add and remove none if they repeat its draft.
  claim if succeeds { work.gives_reviewer_last_word(result) }
  claim if succeeds { work.keeps_words_outside_doubt(result) }
  claim if succeeds and task.kind is :review { work.marks_omissions_near_doubt(result) }
  claim if succeeds and task.kind is :review { work.keeps_context(result) }
  claim if succeeds and task.kind is :review { work.adds_to_context_only_from_new_time(result) }
  claim if succeeds and work.repeats_draft() { are_same_words(result, nearby) }

  // **Doubts.** Every marked word is in one, which keeps the interview from finishing.
  claim if succeeds and marks_are_in(nearby, old @doubts) { marks_are_in(result, @doubts) }
  claim work.keeps_unreviewed_doubts(@doubts)
  claim if succeeds { work.doubts_only_for_a_reason(@doubts, result) }
  claim if succeeds and marks_are_in(nearby, old @doubts) { work.doubts_other_readings(@doubts) }
  claim if succeeds { spans.are_apart(@doubts) }

  // **Settled time.** Only a review settles any, and a whole one settles all of its doubt.
  claim work.settles_only_by_review(@settled)
  claim if succeeds and task.kind is :review and submission.span == task.stretch {
    every time in task.target.start..task.target.end { covers(@settled, time) }
  }

  // **Reviews come to an end.** A whole review covers new time, or else it marks no word in settled
  // time, and either clears a mark or only raises doubts that have unsettled time in them. So if a
  // task was due, there's less work left, whatever its words are, as `acknowledge` claims.
  claim if succeeds and submission.span == task.stretch {
    @has_taken_whole(old self, task, nearby, result)
  }

  heard = submission.span
  if not task.stretch.contains(heard) { fail Rejection.outside }
  if heard != task.stretch and @submission_count() >= max_submissions { fail Rejection.full }

  join = @join_for(by, task, submission)
  joined = join.apply(nearby)
  @update_doubts(join.last_word(), join.places_to_review(joined), @permitted_around(task))
  if join.last_word() is some(span) { @settled = spans.merged(@settled + [span]) }
  @credits.push(Credit { by, span: heard })

  proof work.follows_rules_for_words(join, joined)
  proof work.follows_rules_for_doubts(join, joined, self)
  joined.entries
}

fn Interview.join_for(self, by: Name, task: Task, submission: Submission) -> Join {
  // Which words are nearby makes no difference to how the join is set up.
  spec work = Work {
    interview: self,
    by,
    task,
    heard: submission.span,
    sent: submission.words,
    nearby: [],
  }

  claim if task.stretch.contains(submission.span) { work.is_done_by(result) }

  covered = spans.merged(@credited_spans())
  if task.kind is :transcribe { return Join { by, submission, covered } }
  review = Review {
    last_word: task.last_word_for(submission.span),
    context: @context_for(task, submission.span),
    settled_outside: spans.all_without(@settled, [task.target]),
  }

  Join { by, submission, covered, review }
}

// Returns the time in which a reviewer who listened to `heard` has the last word. It keeps clear of
// where they cut the task short, as a word that seems to be left out may be just past the cut by
// their clock.
fn Task.last_word_for(self, heard: Span) -> Span? {
  claim if result is some(span) { @target.contains(span) and heard.contains(span) }
  claim if heard == @stretch { result == @target }

  start = if heard.start == @stretch.start {
    heard.start
  } else {
    heard.start + alignment.tolerance
  }

  end = if heard.end == @stretch.end { heard.end } else { heard.end - alignment.tolerance }
  @target.clip(start, end)
}

// Returns a review's context, where it changes nothing if the review disagrees. Outside its doubt,
// a review can only question a word that by another clock may belong inside, or in the time that
// it's the first to transcribe, and only where no review has settled. Both kinds of time run out,
// so reviews can't go round in a circle.
fn Interview.context_for(self, task: Task, heard: Span) -> List<Span> {
  claim every time: Int {
    covers(result, time) == (@reach_of(task).has(time) and @is_context(time, task.target, heard))
  }

  reach = @reach_of(task)
  new_time = spans.without(heard, @credited_spans())
  proof @finds_time_by_new_time(heard, new_time)
  near = with_margins([task.target] + new_time, reach)
  spans.without(reach, [task.target] + spans.all_without(near, @settled))
}

// Adds the second on each side of each span, as far as that's inside `region`.
fn with_margins(parts: [Span], region: Span) -> List<Span> {
  claim every time: Int {
    covers(result, time) == (region.has(time) and is_within_a_second(time, parts))
  }

  parts.filter_map(span => region.clip(span.start - margin, span.end + margin))
}

spec fn is_within_a_second(time: Int, parts: [Span]) -> Bool {
  any span in parts { span.start - 1000 <= time < span.end + 1000 }
}

// Takes out the time in which a reviewer had the last word, and adds what was `raised`, with
// margins that stay inside `region`.
fn Interview.update_doubts(edit self, last_word: Span?, raised: [Span], region: Span) {
  proved require @recording.permits(region)
  claim spans.are_apart(@doubts)
  claim are_updated(@doubts, old @doubts, last_word, raised, region)

  left = if last_word is some(span) { spans.all_without(@doubts, [span]) } else { copy @doubts }
  doubts = spans.merged(left + with_margins(raised, region))
  proof @recording.permits_each(doubts)
  @doubts = doubts
}

spec fn are_updated(
  doubts: [Span],
  before: [Span],
  last_word: Span?,
  raised: [Span],
  region: Span,
) -> Bool {
  every time: Int {
    is_left = covers(before, time) and not (last_word is some(span) and span.has(time))
    covers(doubts, time) == (is_left or (region.has(time) and is_within_a_second(time, raised)))
  }
}

fn is_within(entries: [Entry], span: Span) -> Bool { entries.all(entry => span.has(entry.at)) }
