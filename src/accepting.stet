// What a submission does to an interview and to its transcript.
part of interview

// Past this, only whole tasks are accepted. They always make progress, so an interview that has
// been sent back in crumbs can still be finished.
const max_submissions = 10_000

// A doubt reaches this far beyond the words in question, and a review this far beyond its doubt and
// its new time, as a reviewer may time a word differently.
const margin = alignment.tolerance

// Returns the time in which the transcript's words could match those sent for a task.
pub fn Interview.reach_of(self, task: Task) -> Span {
  // It takes in the second on each side of the stretch, as far as that's permitted.
  claim result.contains(task.stretch)
  claim result.start == task.stretch.start - 1000
    or (result.start > task.stretch.start - 1000 and not @recording.is_permitted(result.start - 1))
    or not @recording.permits(task.stretch)
  claim result.end == task.stretch.end + 1000
    or (result.end < task.stretch.end + 1000 and not @recording.is_permitted(result.end))
    or not @recording.permits(task.stretch)

  stretch = task.stretch
  @recording.widen(stretch, stretch.start - alignment.tolerance, stretch.end + alignment.tolerance)
}

// `nearby` is the transcript within the task's reach. Returns what replaces it.
pub fn Interview.accept(
  edit self,
  by: Name,
  task: Task,
  submission: Submission,
  nearby: [Entry],
) -> List<Entry> {
  require @recording.permits(task.stretch)
  require is_within(nearby, @reach_of(task))

  spec work = Work {
    interview: old self,
    by,
    task,
    heard: submission.span,
    sent: submission.words,
    nearby,
  }

  // **Privacy.** No word is put in a private passage.
  claim if succeeds {
    every entry in result { @recording.is_permitted(entry.at) }
  }

  // **Credit.** It's for just the time that was sent back, which has to be part of the task.
  claim succeeds
    == (task.stretch.contains(submission.span)
      and (submission.span == task.stretch or (old self).submission_count() < max_submissions))
  claim if succeeds {
    @credits == old @credits + [Credit { by, span: submission.span }]
  }

  claim @recording == old @recording
  claim @extra_submissions == old @extra_submissions

  // **Matched words appear once,** and so does one that's respelled across the edge of a review's
  // doubt. The two sides are lined up with no match missed, and for a review with the most in its
  // overlap. The result is what each step is written as, which is one word at most.
  claim if succeeds {
    any aligned: List<Step> {
      any steps: List<Step> { work.joins(aligned, steps, result) }
    }
  }

  // However they're lined up, the words stay in order, and each is one that somebody sent.
  claim if succeeds and are_in_order(nearby) { are_in_order(result) }
  claim if succeeds {
    every kept in result {
      (any entry in nearby { entry.at == kept.at and entry.text == kept.text })
        or any word in submission.words { was_sent_as(kept, word) }
    }
  }

  // In time that was already transcribed, only a reviewer with the last word can add an unmarked
  // word, even a second copy of one that's there.
  claim if succeeds {
    every kept in result {
      if (old self).is_covered(kept.at) and not work.has_last_word(kept.at) {
        kept.is_marked or result.count_of(kept) <= nearby.count_of(kept)
      }
    }
  }

  // **Joining.** A transcription drops no word and clears no mark, and it marks whatever only one
  // side of an overlap wrote.
  claim if succeeds and task.kind is :transcribe {
    every entry in nearby {
      joining.is_kept(
        entry,
        result,
        entry.is_marked
          or (submission.span.has(entry.at)
            and not any word in submission.words { are_alike(entry, word) }),
      )
    }
  }

  // **A reviewer has the last word in their doubt.** It's left with just their words, unmarked.
  claim if succeeds {
    every kept in result {
      if work.has_last_word(kept.at) {
        not kept.is_marked and any word in submission.words { was_sent_as(kept, word) }
      }
    }
  }

  // **A review that agrees with its draft adds and removes no word,** even one that's repeated.
  claim if succeeds and work.repeats_draft() { are_same_words(result, nearby) }

  // Each word that's sent is matched or else lands somewhere. Unless that's in a review's context,
  // it's kept, and in transcribed time it's marked unless its reviewer has the last word there.
  claim if succeeds {
    every word in submission.words { work.accounts_for(word, result) }
  }

  // **A review ends its doubt,** except that the second on each side of a rival reading is in
  // doubt. Otherwise time that a reviewer settles is only in doubt again, and other time only comes
  // into doubt, beside a word that has just been marked or a join with too little overlap.
  claim if succeeds {
    any aligned: List<Step> {
      any steps: List<Step> {
        work.joins(aligned, steps, result) and work.leaves_in_doubt(@doubts, steps, result)
      }
    }
  }

  // **No disagreement is half settled.** If a reviewer decides a marked word, and didn't write one
  // that's kept within a second of it, that one is left in doubt, however the reviews were cut.
  claim if succeeds and marks_are_in(nearby, old @doubts) {
    every entry in nearby {
      if submission.span.has(entry.at)
          and not work.has_last_word(entry.at)
          and work.decides_mark_near(entry.at)
          and not any word in submission.words { are_alike(entry, word) } {
        covers(@doubts, entry.at)
      }
    }
  }

  // **A review stays inside its doubt.** Outside it, no word is removed, respelled or unmarked.
  claim if succeeds {
    every entry in nearby {
      task.target.has(entry.at) or joining.is_kept(entry, result, entry.is_marked)
    }
  }

  // **What's settled stays settled.** Only a review settles time, and a whole one settles its
  // doubt.
  claim every time: Int {
    if covers(old @settled, time) != covers(@settled, time) {
      covers(@settled, time)
        and task.kind is :review
        and task.target.has(time)
        and submission.span.has(time)
    }
  }

  claim if succeeds and task.kind is :review and submission.span == task.stretch {
    every time in task.target.start..task.target.end { covers(@settled, time) }
  }

  // **A review's context is left alone.** Each entry there stays as it was, and the only words that
  // are added were sent for time that nobody had transcribed.
  claim if succeeds and task.kind is :review {
    every entry in nearby {
      if work.is_context(entry.at) { result.has(entry) }
    }
  }

  claim if succeeds and task.kind is :review {
    every kept in result {
      if work.is_context(kept.at) {
        nearby.has(kept) or any word in submission.words {
          word.text == kept.text and not (old self).is_covered(word.at)
        }
      }
    }
  }

  // Short of its context, a review marks a word that it leaves out, unless it has the last word
  // there.
  claim if succeeds and task.kind is :review {
    every entry in nearby {
      if submission.span.has(entry.at)
          and not task.target.has(entry.at)
          and not work.is_context(entry.at)
          and not any word in submission.words { are_alike(entry, word) } {
        joining.is_kept(entry, result, true)
      }
    }
  }

  // **Reviews come to an end.** A whole review covers new time, or else it marks no word in settled
  // time, and either clears a mark or only raises doubts that have unsettled time in them. So if a
  // task was due, there's less work left, whatever its words are, as `acknowledge` claims.
  claim if succeeds and submission.span == task.stretch {
    @has_taken_whole(old self, task, nearby, result)
  }

  claim if succeeds { spans.are_apart(@doubts) }

  // **Doubts stay until they're reviewed.**
  claim every time: Int {
    if covers(old @doubts, time) and not covers(@doubts, time) {
      task.kind is :review and task.target.has(time) and submission.span.has(time)
    }
  }

  // **Every marked word is in a doubt,** which keeps the interview from finishing.
  claim if succeeds and marks_are_in(nearby, old @doubts) { marks_are_in(result, @doubts) }

  heard = submission.span
  if not task.stretch.contains(heard) { fail Rejection.outside }
  if heard != task.stretch and @submission_count() >= max_submissions { fail Rejection.full }

  join = @join_for(by, task, submission)
  last_word = join.last_word()
  joined = join.apply(nearby)

  spec aligned = join.align(nearby)
  spec steps = join.steps_for(nearby)
  proof work.pairs_respellings(join, aligned, steps)
  proof work.describes(join, aligned, steps, joined.entries)
  proof work.keeps_order(steps)
  proof work.keeps_repeated_draft(aligned, steps)
  proof work.doubles_nothing(steps)
  proof work.keeps_sent_words(aligned, steps)
  proof work.raises_doubts_for_a_reason(join, steps, joined.newly_marked)

  region = @recording.widen(@reach_of(task), @recording.whole.start, @recording.whole.end)
  proof work.marks_only_unsettled_time(join, steps, joined.newly_marked)
  proof work.finds_rivals(join, steps, joined.rivals)
  spec newly_marked = joined.newly_marked
  raised = joined.newly_marked + joined.rivals + join.thin_joins()

  doubts = updated_doubts(@doubts, last_word, raised, region)
  proof @recording.permits_each(doubts)

  @doubts = doubts
  if last_word is some(span) { @settled = spans.merged(@settled + [span]) }
  @credits.push(Credit { by, span: heard })
  prove if task.kind is :review
      and heard == task.stretch
      and work.interview.has_covered(heard)
      and not has_mark_in(task.target, nearby) {
    @has_moved_on(work.interview, task.target)
  } by {
    prove every span in newly_marked {
      every time in span.start - 1000..span.end + 1000 {
        if region.has(time) { @shares_doubt_with_unsettled(time) }
      }
    } by {
      @raises_no_idle_time(span, region)
    }
  }

  proof work.doubts_words_by_marks(@doubts, steps)
  joined.entries
}

fn Interview.join_for(self, by: Name, task: Task, submission: Submission) -> Join {
  // Which words are nearby makes no difference to how the join is set up.
  spec work = Work {
    interview: self,
    by,
    task,
    heard: submission.span,
    sent: submission.words,
    nearby: [],
  }

  claim if task.stretch.contains(submission.span) { work.is_done_by(result) }

  covered = spans.merged(@credited_spans())
  if task.kind is :transcribe { return Join { by, submission, covered } }
  review = Review {
    last_word: task.last_word_for(submission.span),
    context: @context_for(task, submission.span),
    settled_outside: spans.all_without(@settled, [task.target]),
  }

  Join { by, submission, covered, review }
}

// Returns the time in which a reviewer who listened to `heard` has the last word. It keeps clear of
// where they cut the task short, as a word that seems to be left out may be just past the cut by
// their clock.
fn Task.last_word_for(self, heard: Span) -> Span? {
  claim if result is some(span) { @target.contains(span) and heard.contains(span) }

  claim if heard == @stretch { result == @target }

  start = if heard.start == @stretch.start {
    heard.start
  } else {
    heard.start + alignment.tolerance
  }

  end = if heard.end == @stretch.end { heard.end } else { heard.end - alignment.tolerance }
  @target.clip(start, end)
}

// Returns the time in which it changes nothing if this review disagrees. Outside its
// doubt, a review can only question a word that by another clock may belong inside, or in the time
// that it's the first to transcribe, and only where no review has settled. Both kinds of time run
// out, so reviews can't go round in a circle.
fn Interview.context_for(self, task: Task, heard: Span) -> List<Span> {
  claim every time: Int {
    covers(result, time) == (@reach_of(task).has(time) and @is_context(time, task.target, heard))
  }

  reach = @reach_of(task)
  new_time = spans.without(heard, @credited_spans())
  proof @finds_time_by_new_time(heard, new_time)
  near = with_margins([task.target] + new_time, reach)
  spans.without(reach, [task.target] + spans.all_without(near, @settled))
}

// Adds the second on each side of each span, as far as that's inside `region`.
fn with_margins(parts: [Span], region: Span) -> List<Span> {
  claim every time: Int {
    covers(result, time) == (region.has(time) and is_within_a_second(time, parts))
  }

  parts.filter_map(span => region.clip(span.start - margin, span.end + margin))
}

spec fn is_within_a_second(time: Int, parts: [Span]) -> Bool {
  any span in parts { span.start - 1000 <= time < span.end + 1000 }
}

// Takes out the time in which a reviewer had the last word, and adds what was `raised`, with
// margins that stay inside `region`.
fn updated_doubts(doubts: [Span], last_word: Span?, raised: [Span], region: Span) -> List<Span> {
  claim spans.are_apart(result)
  claim every time: Int {
    if covers(doubts, time) and not (last_word is some(span) and span.has(time)) {
      covers(result, time)
    }
  }

  claim every time: Int {
    if covers(raised, time) and region.has(time) { covers(result, time) }
  }

  claim every span in raised {
    every time in span.start - 1000..span.end + 1000 {
      if region.has(time) { covers(result, time) }
    }
  }

  claim every time: Int {
    if covers(result, time) {
      (covers(doubts, time) and not (last_word is some(span) and span.has(time)))
        or (region.has(time) and any span in raised { span.start - 1000 <= time < span.end + 1000 })
    }
  }

  left = if last_word is some(span) { spans.all_without(doubts, [span]) } else { copy doubts }
  spans.merged(left + with_margins(raised, region))
}

fn is_within(entries: [Entry], span: Span) -> Bool { entries.all(entry => span.has(entry.at)) }
