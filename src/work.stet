// The terms in which the claims on `accept` describe a piece of work.
part of interview

// The words that were `sent` for the span `heard`. `interview` is as it was before, and `nearby` is
// what its transcript had within the task's reach.
spec data Work {
  interview: Interview,
  by: Name,
  task: Task,
  heard: Span,
  sent: List<Word>,
  nearby: List<Entry>,
}

spec fn Work.reach(self) -> Span { @interview.reach_of(@task) }

// Whether this is a review that came back whole, and that covers no new time.
spec fn Work.is_whole_review_of_text(self) -> Bool {
  @task.kind is :review and @heard == @task.stretch and @interview.has_covered(@heard)
}

// Whether the sender listened to an entry's time, and wrote no word like it.
spec fn Work.leaves_out(self, entry: Entry) -> Bool {
  @heard.has(entry.at) and not any word in @sent { are_alike(entry, word) }
}

// ## Where a review's words count

// Whether this moment is in a review's doubt, and was sent back.
spec fn Work.is_review_of(self, time: Int) -> Bool {
  @task.kind is :review and @task.target.has(time) and @heard.has(time)
}

// A reviewer has it in their doubt, but not within a second of where they cut the task short.
spec fn Work.has_last_word(self, time: Int) -> Bool {
  @task.kind is :review
    and @task.target.has(time)
    and (@heard.start == @task.stretch.start or time >= @heard.start + 1000)
    and (@heard.end == @task.stretch.end or time < @heard.end - 1000)
}

spec fn Work.is_context(self, time: Int) -> Bool {
  @task.kind is :review and @interview.is_context(time, @task.target, @heard)
}

// Time outside a review's doubt is only context if it has been settled, or is over a second from
// both the doubt and any time in `heard` that nobody had transcribed.
spec fn Interview.is_context(self, time: Int, doubt: Span, heard: Span) -> Bool {
  is_near = doubt.start - 1000 <= time < doubt.end + 1000 or @is_by_new_time(time, heard)
  not doubt.has(time) and (covers(@settled, time) or not is_near)
}

spec fn Interview.is_by_new_time(self, time: Int, heard: Span) -> Bool {
  opaque
  any other in heard.start..heard.end { not @is_covered(other) and -1000 <= time - other <= 1000 }
}

spec fn Work.is_settled_outside(self, time: Int) -> Bool {
  covers(@interview.settled, time) and not @task.target.has(time)
}

// ## Lining up, and writing the result

// Returns what the transcript has for a step afterward. README.md has this as a table.
spec fn Work.written_for(self, step: Step) -> Entry? {
  time = alignment.time_of(step)
  if @has_last_word(time) {
    return match step {
      :both(entry, word) => Entry { ..entry, text: word.text, is_marked: false }
      :entry_only(_) => none
      :word_only(word, at) => Entry { at, text: word.text, by: @by }
    }
  }

  match step {
    :both(entry, _) => entry
    :entry_only(entry) if @is_context(time) or not @heard.has(time) => entry
    :entry_only(entry) => Entry { ..entry, is_marked: true }
    :word_only(word, _) if @is_context(time) and @interview.is_covered(word.at) => none
    :word_only(word, at) => Entry {
      at,
      text: word.text,
      by: @by,
      is_marked: at != word.at or @interview.is_covered(at),
    }
  }
}

spec fn Work.written(self, steps: [Step]) -> [Entry] {
  steps.filter_map(step => @written_for(step))
}

// The time that both this submission and an earlier one cover.
spec fn Work.overlaps(self) -> [Span] {
  @interview.credits.filter_map(credit => credit.span.clip(@heard.start, @heard.end))
}

// `aligned` is how the two sides line up, and `steps` is the same with each word where it lands.
spec fn Work.joins(self, aligned: [Step], steps: [Step], joined: [Entry]) -> Bool {
  alignment.line_up(aligned, @nearby, @sent, @overlaps())
    and (if @task.kind is :review { alignment.match_most(aligned, @nearby, @sent, @overlaps()) })
    and @moves_only_respellings(aligned, steps)
    and (if are_in_order(@nearby) { @keeps_one_of_each_pair(aligned, steps) })
    and joined == @written(steps)
}

// ## Respellings

spec fn Work.moves_only_respellings(self, aligned: [Step], steps: [Step]) -> Bool {
  opaque
  steps.size == aligned.size and every j, step in aligned {
    steps[j] == step or any i, other in aligned {
      @is_respelling(aligned, i, j)
        and other is :entry_only(entry)
        and step is :word_only(word, _)
        and steps[j] == :word_only(word, entry.at)
    }
  }
}

// Of a word and its respelling, just one is written, at the old word's time. It's the reviewer's if
// they have the last word there, and otherwise the old one, as it was.
spec fn Work.keeps_one_of_each_pair(self, aligned: [Step], steps: [Step]) -> Bool {
  opaque
  steps.size == aligned.size and every i, first in aligned {
    every j, other in aligned {
      if @is_respelling(aligned, i, j)
          and first is :entry_only(entry)
          and other is :word_only(word, _) {
        if @has_last_word(entry.at) {
          @written_for(steps[i]) is none
            and @written_for(steps[j]) == Entry { at: entry.at, text: word.text, by: @by }
        } else {
          @written_for(steps[i]) == entry and @written_for(steps[j]) is none
        }
      }
    }
  }
}

// Whether `aligned[j]` is the reviewer's respelling of `aligned[i]`, by the rule in README.md.
spec fn Work.is_respelling(self, aligned: [Step], i: Int, j: Int) -> Bool {
  aligned.get(i) is some(:entry_only(entry))
    and aligned.get(j) is some(:word_only(word, at))
    and @may_respell(entry, word, at)
    and alignment.are_nearest(aligned, i, j)
}

spec fn Work.may_respell(self, entry: Entry, word: Word, at: Int) -> Bool {
  ((@has_last_word(entry.at) and @is_settled_outside(at))
      or (@has_last_word(at) and @is_settled_outside(entry.at)))
    and -1000 <= entry.at - word.at <= 1000
    and @interview.is_covered(word.at)
}

// ## What becomes of a word that is sent

// A word that's sent is matched or else lands somewhere. Unless that's in a review's context, it's
// kept, and in transcribed time it's marked unless its reviewer has the last word there. One that's
// sent for new time is always kept.
spec fn Work.accounts_for(self, word: Word, joined: [Entry]) -> Bool {
  opaque
  @has_matched(word, joined) or @has_landed(word, word.at, joined) or any entry in @nearby {
    @may_land_on(entry, word) and @has_landed(word, entry.at, joined)
  }
}

// A word takes an entry's time to keep its place beside a match, or because it respells that entry.
spec fn Work.may_land_on(self, entry: Entry, word: Word) -> Bool {
  opaque
  alignment.may_move(word, entry.at, @nearby, @sent)
    or @may_respell(entry, word, word.at)
    or any other in @nearby {
      alignment.may_move(word, other.at, @nearby, @sent) and @may_respell(entry, word, other.at)
    }
}

spec fn Work.has_matched(self, word: Word, joined: [Entry]) -> Bool {
  any entry in @nearby {
    are_alike(entry, word) and any kept in joined {
      kept.at == entry.at
        and kept.text == if @has_last_word(entry.at) { word.text } else { entry.text }
    }
  }
}

spec fn Work.has_landed(self, word: Word, at: Int, joined: [Entry]) -> Bool {
  was_covered = @interview.is_covered(word.at)
  (was_covered and @is_context(at)) or any kept in joined {
    kept.at == at
      and kept.text == word.text
      and kept.by == @by
      and if was_covered { kept.is_marked != @has_last_word(at) }
  }
}

spec fn was_sent_as(kept: Entry, word: Word) -> Bool {
  kept.text == word.text and -1000 <= kept.at - word.at <= 1000
}

// ## A review that repeats its draft

// Whether this is a whole review of transcribed time that sends just the entries in its stretch, in
// order and each within a second.
spec fn Work.repeats_draft(self) -> Bool {
  @is_whole_review_of_text()
    and count_in(@heard, @nearby) == @sent.size
    and any first in 0..=@nearby.size { @is_draft_at(first) }
}

spec fn count_in(span: Span, entries: [Entry]) -> Int { entries.count(entry => span.has(entry.at)) }

spec fn Work.is_draft_at(self, first: Int) -> Bool {
  opaque
  every k, word in @sent {
    @nearby.get(first + k) is some(entry) and @heard.has(entry.at) and are_alike(entry, word)
  }
}

// A word that's matched may take its reviewer's case and punctuation, and lose its mark.
spec fn are_same_words(after: [Entry], before: [Entry]) -> Bool {
  after.size == before.size
    and every i, entry in before { after[i].at == entry.at and after[i].by == entry.by }
}

// ## Why time is in doubt

spec fn Work.leaves_in_doubt(self, doubts: [Span], steps: [Step], joined: [Entry]) -> Bool {
  every time: Int {
    if @is_by_rival(time, steps) {
      covers(doubts, time)
    } else if covers(doubts, time)
        and (@has_last_word(time) or not covers(@interview.doubts, time)) {
      @is_by_thin_join(time) or is_by_new_mark(time, @nearby, joined)
    }
  }
}

// The task's reach stops at private time and at the recording's ends.
spec fn Work.is_by_rival(self, time: Int, steps: [Step]) -> Bool {
  @reach().has(time) and any step in steps {
    step is :entry_only(entry) and @is_rival(entry) and -1000 <= time - entry.at <= 1000
  }
}

// Whether an entry that wasn't matched may be another reading of a word that the reviewer decides.
spec fn Work.is_rival(self, entry: Entry) -> Bool {
  @heard.has(entry.at) and @is_settled_outside(entry.at) and @decides_mark_near(entry.at)
}

spec fn Work.decides_mark_near(self, time: Int) -> Bool {
  any entry in @nearby {
    entry.is_marked and @has_last_word(entry.at) and -1000 <= time - entry.at <= 1000
  }
}

// Whether earlier work ends less than 2 s into this submission, or begins less than 2 s from its
// end, and `time` is at most a second farther in.
spec fn Work.is_by_thin_join(self, time: Int) -> Bool {
  opaque
  any edge in @heard.start..@heard.end {
    not @interview.is_covered(edge)
      and ((@interview.is_covered(edge - 1) and edge < @heard.start + 2000 and time <= edge + 1000)
        or (@interview.is_covered(edge + 1) and edge >= @heard.end - 2000 and time >= edge - 1000))
  }
}

// Marks up to 8 s apart make one doubt, so this allows half of that, and the doubt's margin.
spec fn is_by_new_mark(time: Int, before: [Entry], after: [Entry]) -> Bool {
  opaque
  any kept in after {
    is_newly_marked(kept, before, after) and -5000 <= time - kept.at <= 5000
  }
}

spec fn is_newly_marked(kept: Entry, before: [Entry], after: [Entry]) -> Bool {
  kept.is_marked and after.count_of(kept) > before.count_of(kept)
}

pub spec fn marks_are_in(entries: [Entry], doubts: [Span]) -> Bool {
  every entry in entries {
    if entry.is_marked { covers(doubts, entry.at) }
  }
}
