// Joins a submission to the transcript, and finds where the join is in doubt.
part respelling

import ./alignment { Goal, Step }
import ./names { Name }
import ./spans { Millis, Span, covers, second }
import ./submission { Submission }
import ./words { Entry, Word, are_alike }

// With less overlap than this, a word at the join could be missed or doubled without anyone seeing.
const min_trusted_overlap = 2 * second

// Disagreements this close together make one doubt, so that a join takes one review.
const max_distance_in_doubt = 8 * second

// `covered` is the time that the transcript had before this submission. A transcription has no
// `review`.
pub data Join { by: Name, submission: Submission, covered: List<Span>, review: Review? = none }

// Where a review's words count differently from a transcription's. One that's cut very short has
// the last word nowhere, but it's still lined up as a review, and still has a context.
pub data Review {
  last_word: Span?,             // Here its words replace the transcript's.
  context: List<Span>,          // Here a disagreement changes nothing.
  settled_outside: List<Span>,  // The time outside its doubt that earlier reviews settled.
}

pub fn Join.last_word(self) -> Span? { @review?.last_word }

pub fn Join.has_last_word(self, time: Int) -> Bool { @last_word() is some(span) and span.has(time) }

pub fn Join.is_context(self, time: Int) -> Bool {
  claim result == (@review is some(review) and covers(review.context, time))

  @review is some(review) and review.context.any(span => span.has(time))
}

pub fn Join.is_settled_outside(self, time: Int) -> Bool {
  claim result == (@review is some(review) and covers(review.settled_outside, time))

  @review is some(review) and review.settled_outside.any(span => span.has(time))
}

// A word that matches nothing is judged at the time where it would be put. But one that was sent
// for time that nobody had transcribed is always kept.
fn Join.drops(self, word: Word, at: Millis) -> Bool {
  @is_context(at) and @covered.any(run => run.has(word.at))
}

// `newly_marked` covers each entry that has just been marked, and `rivals` each one that needs
// another listen without a mark.
pub data Joined { entries: List<Entry>, newly_marked: List<Span>, rivals: List<Span> }

pub spec fn is_kept(entry: Entry, entries: [Entry], must_be_marked: Bool) -> Bool {
  any kept in entries {
    kept.at == entry.at and kept.text == entry.text and (kept.is_marked or not must_be_marked)
  }
}

spec fn Join.lands_in_context(self, word: Word, steps: [Step]) -> Bool {
  covers(@covered, word.at) and any step in steps {
    step is :word_only(other, at) and other == word and @is_context(at)
  }
}

// `nearby` is the part of the transcript that the submission's words could match.
pub fn Join.apply(self, nearby: [Entry]) -> Joined {
  claim result.entries == @steps_for(nearby).filter_map(step => @entry_for(step))

  // **Nothing is lost.** Every entry stays, with its mark, unless a reviewer has the last word on
  // it. Every word is matched or added, unless it lands in a review's context.
  claim every entry in nearby {
    @has_last_word(entry.at) or is_kept(entry, result.entries, entry.is_marked)
  }

  claim every word in @submission.words {
    @lands_in_context(word, @steps_for(nearby)) or any kept in result.entries {
      are_alike(kept, word) or (kept.text == word.text and kept.by == @by)
    }
  }

  // **Disagreements are marked,** whichever side wrote the word that the other didn't.
  claim every entry in nearby {
    if @submission.span.has(entry.at)
        and not any word in @submission.words { are_alike(entry, word) } {
      @has_last_word(entry.at) or @is_context(entry.at) or is_kept(entry, result.entries, true)
    }
  }

  claim every word in @submission.words {
    if covers(@covered, word.at) and not any entry in nearby { are_alike(entry, word) } {
      @lands_in_context(word, @steps_for(nearby)) or any kept in result.entries {
        kept.text == word.text and kept.by == @by and (kept.is_marked or @has_last_word(kept.at))
      }
    }
  }

  // **A review's context is left as it was,** apart from words that were sent for time that wasn't
  // covered.
  claim every entry in nearby {
    if @is_context(entry.at) and not @has_last_word(entry.at) { result.entries.has(entry) }
  }

  claim every kept in result.entries {
    if @is_context(kept.at) and not @has_last_word(kept.at) {
      nearby.has(kept) or any word in @submission.words {
        word.text == kept.text and not covers(@covered, word.at)
      }
    }
  }

  // No entry is put at a time of the join's own making.
  claim every kept in result.entries {
    @submission.span.has(kept.at) or any entry in nearby { entry.at == kept.at }
  }

  // A review leaves no mark behind, and each new mark is reported, so that it gets a review.
  claim every kept in result.entries {
    if kept.is_marked {
      not @has_last_word(kept.at) and (nearby.has(kept) or covers(result.newly_marked, kept.at))
    }
  }

  claim @are_near_new_marks(result.newly_marked, @steps_for(nearby))
  claim @begin_at_new_marks(result.newly_marked, @steps_for(nearby))
  claim @are_rivals(result.rivals, @steps_for(nearby), nearby)

  steps = @steps_for(nearby)
  prove every word in @submission.words {
    any step in steps {
      (step is :word_only(other, _) and other == word)
        or (step is :both(entry, other)
          and other == word
          and nearby.has(entry)
          and are_alike(entry, word))
    }
  }

  prove every entry in nearby {
    any step in steps {
      (step is :entry_only(other) and other == entry)
        or (step is :both(other, word)
          and other == entry
          and @submission.words.has(word)
          and are_alike(entry, word))
    }
  }

  entries = steps.filter_map(step => @entry_for(step))
  Joined { entries, newly_marked: @newly_marked_in(steps), rivals: @rivals_in(steps, nearby) }
}

// Returns each place that needs another listen once the join has been applied.
pub fn Join.places_to_review(self, joined: Joined) -> List<Span> {
  joined.newly_marked + joined.rivals + @thin_joins()
}

// Returns the moment of each settled entry that the reviewer left out, within a second of a marked
// word that they decide. Times can't tell whether those are two words, or two readings of one.
fn Join.rivals_in(self, steps: [Step], nearby: [Entry]) -> List<Span> {
  claim @are_rivals(result, steps, nearby)

  // A rival is outside the doubt, so the mark that's nearest to it is the first or the last.
  marks =
    nearby.filter(entry => entry.is_marked and @has_last_word(entry.at)).map(entry => entry.at)
  first = marks.min() else return []
  last = marks.max() else return []
  steps.filter_map(step => {
    :entry_only(entry) = step else return none
    is_near = first - alignment.tolerance <= entry.at <= last + alignment.tolerance
    if not (is_near and @submission.span.has(entry.at) and @is_settled_outside(entry.at)) {
      return none
    }

    Span { start: entry.at, end: entry.at + 1 }
  })
}

pub spec fn Join.are_rivals(self, rivals: [Span], steps: [Step], nearby: [Entry]) -> Bool {
  opaque
  (every span in rivals {
    span.end == span.start + 1 and any step in steps {
      step is :entry_only(entry) and entry.at == span.start and @is_rival(entry, nearby)
    }
  })
    and every step in steps {
      if step is :entry_only(entry) and @is_rival(entry, nearby) { covers(rivals, entry.at) }
    }
}

spec fn Join.is_rival(self, entry: Entry, nearby: [Entry]) -> Bool {
  @submission.span.has(entry.at)
    and @is_settled_outside(entry.at)
    and (any it in nearby {
      it.is_marked and @has_last_word(it.at) and it.at - 1000 <= entry.at
    })
    and any it in nearby {
      it.is_marked and @has_last_word(it.at) and entry.at <= it.at + 1000
    }
}

fn Join.newly_marked_in(self, steps: [Step]) -> List<Span> {
  claim every step in steps {
    if @new_mark(step) is some(at) { covers(result, at) }
  }

  claim @are_near_new_marks(result, steps) and @begin_at_new_marks(result, steps)

  times = steps.filter_map(step => @new_mark(step))
  newly_marked = grouped(times)
  prove every span in newly_marked {
    every time in span.start - 1000..span.end + 1000 {
      any at in times { -5000 <= time - at <= 5000 }
    }
  } by {
    prove covers(newly_marked, max(span.start, min(time, span.end - 1)))
  }

  newly_marked
}

pub spec fn Join.begin_at_new_marks(self, newly_marked: [Span], steps: [Step]) -> Bool {
  opaque
  every span in newly_marked {
    any step in steps { @new_mark(step) == span.start }
  }
}

// None of these spans, even with a second on each side, reaches far from a word that has just been
// marked.
pub spec fn Join.are_near_new_marks(self, newly_marked: [Span], steps: [Step]) -> Bool {
  opaque
  every span in newly_marked {
    every time in span.start - 1000..span.end + 1000 {
      any step in steps { @new_mark(step) is some(at) and -5000 <= time - at <= 5000 }
    }
  }
}

// Lines the two sides up, with each word at the time where it lands.
pub fn Join.steps_for(self, nearby: [Entry]) -> List<Step> {
  claim result == @move_respellings(@align(nearby))
  claim alignment.are_made_of(result, nearby, @submission.words)
  claim if words.are_in_order(nearby) { alignment.never_go_back(result) }

  aligned = @align(nearby)
  steps = @move_respellings(aligned)
  proof alignment.still_made_of(aligned, steps, nearby, @submission.words)
  steps
}

// A reviewer has the draft, so a run of one word is taken to be the draft's, even if their clock is
// off.
pub fn Join.align(self, nearby: [Entry]) -> List<Step> {
  claim alignment.line_up(result, nearby, @submission.words, @overlaps())
  claim if @review is not none {
    alignment.match_most(result, nearby, @submission.words, @overlaps())
  }

  goal: Goal = if @review is none { :closest_matches } else { :most_matches }
  alignment.align(nearby, @submission.words, @overlaps(), goal)
}

pub fn Join.overlaps(self) -> List<Span> {
  claim every time: Int {
    covers(result, time) == (covers(@covered, time) and @submission.span.has(time))
  }

  @covered.filter_map(run => run.clip(@submission.span.start, @submission.span.end))
}

// A matched pair makes one entry, which keeps the earlier spelling unless it's under review.
pub fn Join.entry_for(self, step: Step) -> Entry? {
  // **Once.** Only a review drops an entry, and it only drops a word in its context.
  claim (result is none)
    == ((step is :entry_only(entry) and @has_last_word(entry.at))
      or (step is :word_only(word, at) and @is_context(at) and covers(@covered, word.at)))

  is_marked = @new_mark(step) is not none
  match step {
    :both(entry, word) if @has_last_word(entry.at) => Entry {
      ..entry,
      text: word.text,
      is_marked: false,
    }
    :both(entry, _) => entry
    :entry_only(entry) if @has_last_word(entry.at) => none
    :entry_only(entry) => Entry { ..entry, is_marked: entry.is_marked or is_marked }
    :word_only(word, at) if @drops(word, at) => none
    :word_only(word, at) => Entry { at, text: word.text, by: @by, is_marked }
  }
}

// Returns the time of a word that one side wrote and the other didn't, though both listened.
pub fn Join.new_mark(self, step: Step) -> Millis? {
  time: Millis = match step {
    :entry_only(entry) if @is_context(entry.at) => return none
    :word_only(word, at) if @drops(word, at) => return none
    :entry_only(entry) if @submission.span.has(entry.at) and not entry.is_marked => entry.at
    // A word whose time was moved lies next to a match, and so among the other side's words.
    :word_only(word, at) if at != word.at or @covered.any(run => run.has(at)) => at
    :both(_, _) | :entry_only(_) | :word_only(_, _) => return none
  }

  if @has_last_word(time) { none } else { time }
}

fn grouped(times: [Millis]) -> List<Span> {
  claim every time in times { covers(result, time) }
  claim every span in result { times.has(span.start) }
  claim every time: Int {
    if covers(result, time) {
      any at in times { -4000 <= time - at <= 4000 }
    }
  }

  spans.merged(List.filled_by(times.size, i => {
    is_linked = i > 0 and 0 <= times[i] - times[i - 1] <= max_distance_in_doubt
    Span { start: if is_linked { times[i - 1] } else { times[i] }, end: times[i] + 1 }
  }))
}

// Returns the places where the submission carries on from earlier work with too little overlap.
pub fn Join.thin_joins(self) -> List<Span> {
  span = @submission.span
  @covered.filter_map(run => {
    start = max(run.start, span.start)
    end = min(run.end, span.end)
    if run.contains(span) or span.contains(run) or not (0 <= end - start < min_trusted_overlap) {
      return none
    }

    // The two may only touch, so this takes a millisecond from each side.
    Span { start: start - 1, end: end + 1 }
  })
}
