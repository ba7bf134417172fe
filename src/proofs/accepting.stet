// The join is shown to do what `Work.joins` says, and most claims on `accept` follow from that.
part of interview

// Whether `join` was set up for this work, as far as any word in its reach can tell.
spec fn Work.is_done_by(self, join: Join) -> Bool {
  join.by == @by
    and join.submission.span == @heard
    and join.submission.words == @sent
    and (join.review is not none) == (@task.kind is :review)
    and @task.stretch.contains(@heard)
    and spans.are_apart(join.covered)
    and (every time: Int { covers(join.covered, time) == @interview.is_covered(time) })
    and (every time: Int { join.has_last_word(time) == @has_last_word(time) })
    and (every time: Int {
      join.is_settled_outside(time) == (@task.kind is :review and @is_settled_outside(time))
    })
    and every time in @reach().start..@reach().end { join.is_context(time) == @is_context(time) }
}

proof fn Interview.finds_time_by_new_time(self, heard: Span, new_time: [Span]) {
  require every time: Int {
    covers(new_time, time) == (heard.has(time) and not @is_covered(time))
  }

  claim every time: Int {
    is_within_a_second(time, new_time) == @is_by_new_time(time, heard)
  }

  prove every span in new_time {
    every time in span.start - 1000..span.end + 1000 { @is_by_new_time(time, heard) }
  } by {
    prove covers(new_time, max(span.start, min(time, span.end - 1)))
  }
}

// ## Words

proof fn Work.follows_rules_for_words(self, join: Join, joined: Joined) {
  require @is_done_by(join), every entry in @nearby { @reach().has(entry.at) }
  require joined == join.apply(@nearby)

  spec aligned = join.align(@nearby)
  spec steps = join.steps_for(@nearby)

  claim @joins(aligned, steps, joined.entries)
  claim if are_in_order(@nearby) { are_in_order(joined.entries) }
  claim @slips_no_word_in(joined.entries) and @gives_reviewer_last_word(joined.entries)
  claim every word in @sent { @accounts_for(word, joined.entries) }
  claim if @repeats_draft() { are_same_words(joined.entries, @nearby) }

  @pairs_respellings(join, aligned, steps)
  @describes(join, aligned, steps, joined.entries)
  @keeps_order(steps)
  @keeps_repeated_draft(aligned, steps)
  @doubles_nothing(steps)
  @keeps_sent_words(aligned, steps)
}

proof fn Work.pairs_respellings(self, join: Join, aligned: [Step], steps: [Step]) {
  require @is_done_by(join), steps.size == aligned.size
  require every j, step in steps { join.is_moved_if_respelling(aligned, j, step) }
  claim @moves_only_respellings(aligned, steps)
  claim if alignment.are_merged(aligned) { @keeps_one_of_each_pair(aligned, steps) }

  prove every i in 0..aligned.size {
    every j in 0..aligned.size {
      if alignment.are_merged(aligned) and @is_respelling(aligned, i, j) {
        i == j - 1 or i == j + 1
      }
    }
  } by {
    alignment.nearest_are_neighbors(aligned, i, j)
  }
}

proof fn Work.describes(self, join: Join, aligned: [Step], steps: [Step], joined: [Entry]) {
  require @is_done_by(join), every entry in @nearby { @reach().has(entry.at) }
  require alignment.line_up(aligned, @nearby, @sent, join.overlaps())
  require if @task.kind is :review {
    alignment.match_most(aligned, @nearby, @sent, join.overlaps())
  }

  require alignment.are_made_of(steps, @nearby, @sent)
  require @moves_only_respellings(aligned, steps)
  require if alignment.are_merged(aligned) { @keeps_one_of_each_pair(aligned, steps) }
  require joined == steps.filter_map(step => join.entry_for(step))
  claim @joins(aligned, steps, joined)

  prove every step in steps { join.entry_for(step) == @written_for(step) }
  prove every time: Int { covers(join.overlaps(), time) == covers(@overlaps(), time) }
  prove alignment.matches_in(join.overlaps(), aligned) == alignment.matches_in(@overlaps(), aligned)
}

proof fn Work.keeps_order(self, steps: [Step]) {
  claim if alignment.never_go_back(steps) { are_in_order(@written(steps)) }

  if steps.last() is some(last) and alignment.never_go_back(steps) {
    earlier = steps[..steps.size - 1]
    @keeps_order(earlier)
  }
}

proof fn Work.doubles_nothing(self, steps: [Step]) {
  claim every kept: Entry {
    if @interview.is_covered(kept.at) and not @has_last_word(kept.at) and not kept.is_marked {
      @written(steps).count_of(kept) <= alignment.entries_of(steps).count_of(kept)
    }
  }

  if steps.last() is some(last) {
    earlier = steps[..steps.size - 1]
    @doubles_nothing(earlier)
    prove @written(steps) == @written(earlier) + @written([last])
  }
}

// The draft can be paired with all of the words, so the best line-up matches them all.
proof fn Work.keeps_repeated_draft(self, aligned: [Step], steps: [Step]) {
  require @joins(aligned, steps, @written(steps))
  require every word in @sent { @heard.has(word.at) }
  claim if @repeats_draft() { are_same_words(@written(steps), @nearby) }

  if @repeats_draft() {
    prove every time: Int { covers(@overlaps(), time) == @heard.has(time) }
    prove every first in 0..=@nearby.size {
      if @is_draft_at(first) { @sent.size <= alignment.matches_in(@overlaps(), aligned) }
    } by {
      alignment.match_a_run(first, aligned, @nearby, @sent, @overlaps())
    }

    @keeps_matched_words(aligned)

    // With no word left unmatched, there's no respelling to move.
    prove steps == aligned
  }
}

proof fn Work.keeps_matched_words(self, steps: [Step]) {
  require every time: Int { covers(@overlaps(), time) == @heard.has(time) }

  spec matched = alignment.matches_in(@overlaps(), steps)
  spec drafted = count_in(@heard, alignment.entries_of(steps))

  claim matched <= drafted and matched <= alignment.words_of(steps).size
  claim if matched == drafted and matched == alignment.words_of(steps).size {
    are_same_words(@written(steps), alignment.entries_of(steps))
      and every step in steps { step is not :word_only(_, _) }
  }

  if steps.last() is some(last) {
    earlier = steps[..steps.size - 1]
    @keeps_matched_words(earlier)
    prove @written(steps) == @written(earlier) + @written([last])
  }
}

proof fn Work.moves_for_a_reason(self, j: Int, aligned: [Step], steps: [Step]) {
  require alignment.entries_of(aligned) == @nearby, 0 <= j < steps.size
  require alignment.move_only_for_matches(aligned, @nearby, @sent)
  require @moves_only_respellings(aligned, steps)
  claim if steps[j] is :word_only(word, at) and at != word.at {
    any entry in @nearby { entry.at == at and @may_land_on(entry, word) }
  }
}

proof fn Work.keeps_sent_words(self, aligned: [Step], steps: [Step]) {
  require alignment.line_up(aligned, @nearby, @sent, @overlaps())
  require @moves_only_respellings(aligned, steps), alignment.are_made_of(steps, @nearby, @sent)
  claim every kept in @written(steps) {
    if @has_last_word(kept.at) {
      not kept.is_marked and any word in @sent { was_sent_as(kept, word) }
    }
  }

  claim every word in @sent { @accounts_for(word, @written(steps)) }

  prove every step in steps {
    if @written_for(step) is some(kept) { @written(steps).has(kept) }
  }

  prove every step in steps {
    if step is :both(_, word) { @has_matched(word, @written(steps)) }
  }

  prove every step in steps {
    if step is :word_only(word, at) { @has_landed(word, at, @written(steps)) }
  }

  prove every j, step in steps {
    if step is :word_only(word, _) { @accounts_for(word, @written(steps)) }
  } by {
    @moves_for_a_reason(j, aligned, steps)
  }

  prove every step in steps {
    if step is :word_only(word, _) | :both(_, word) { @accounts_for(word, @written(steps)) }
  }

  prove every word in @sent {
    any step in steps {
      step is :word_only(other, _) | :both(_, other) and other == word
    }
  }
}

// ## Doubts

// `after` is the interview once the work has been accepted.
proof fn Work.follows_rules_for_doubts(self, join: Join, joined: Joined, after: Interview) {
  spec steps = join.steps_for(@nearby)
  spec region = @interview.permitted_around(@task)
  spec raised = join.places_to_review(joined)

  require @is_done_by(join), every entry in @nearby { @reach().has(entry.at) }
  require joined == join.apply(@nearby), joined.entries == @written(steps)
  require are_updated(after.doubts, @interview.doubts, join.last_word(), raised, region)
  require @interview.recording.permits(@task.stretch), @settles_only_by_review(after.settled)

  claim @leaves_in_doubt(after.doubts, steps, joined.entries)
  claim if marks_are_in(joined.entries, after.doubts) { @doubts_other_readings(after.doubts) }
  claim if @is_whole_review_of_text() and not has_mark_in(@task.target, @nearby) {
    after.has_moved_on(@interview, @task.target)
  }

  @raises_doubts_for_a_reason(join, steps, joined.newly_marked)
  @finds_rivals(join, steps, joined.rivals)

  prove every span in joined.rivals {
    every time in span.start - 1000..span.end + 1000 {
      if region.has(time) { @is_by_rival(time, steps) }
    }
  }

  prove every time: Int {
    if @is_by_rival(time, steps) { covers(after.doubts, time) }
  }

  prove @leaves_in_doubt(after.doubts, steps, @written(steps))
  @doubts_words_by_marks(after.doubts, steps)
  @marks_only_unsettled_time(join, steps, joined.newly_marked)
  if @is_whole_review_of_text() and not has_mark_in(@task.target, @nearby) {
    // There's no rival and no thin join, so only a new mark raises a doubt.
    prove every span in joined.rivals { false }
    prove every span in join.thin_joins() { @is_by_thin_join(span.start) }
    prove every span in joined.newly_marked {
      every time in span.start - 1000..span.end + 1000 {
        if region.has(time) { after.shares_doubt_with_unsettled(time) }
      }
    } by {
      after.raises_no_idle_time(span, region)
    }
  }
}

// Whether the step is written as a marked word that wasn't marked before.
spec fn Work.marks(self, step: Step) -> Bool {
  @written_for(step) is some(kept) and kept.is_marked and match step {
    :both(_, _) => false
    :entry_only(entry) => not entry.is_marked
    :word_only(_, _) => true
  }
}

proof fn Work.counts_marks(self, steps: [Step], kept: Entry) {
  require kept.is_marked and not @has_last_word(kept.at)
  claim @written(steps).count_of(kept)
    == alignment.entries_of(steps).count_of(kept)
      + steps.count(step => @marks(step) and @written_for(step) == kept)

  if steps.last() is some(last) {
    earlier = steps[..steps.size - 1]
    @counts_marks(earlier, kept)
    prove @written(steps) == @written(earlier) + @written([last])
    prove alignment.entries_of(steps)
      == alignment.entries_of(earlier) + alignment.entries_of([last])
  }
}

proof fn Work.has_new_mark(self, steps: [Step], step: Step) {
  require steps.has(step), @marks(step)
  claim any kept in @written(steps) {
    kept.at == alignment.time_of(step)
      and is_newly_marked(kept, alignment.entries_of(steps), @written(steps))
  }

  if @written_for(step) is some(kept) { @counts_marks(steps, kept) }
}

proof fn Work.raises_doubts_for_a_reason(self, join: Join, steps: [Step], newly_marked: [Span]) {
  require @is_done_by(join), every entry in @nearby { @reach().has(entry.at) }
  require alignment.are_made_of(steps, @nearby, @sent)
  require join.are_near_new_marks(newly_marked, steps)
  claim every span in newly_marked {
    every time in span.start - 1000..span.end + 1000 {
      is_by_new_mark(time, @nearby, @written(steps))
    }
  }

  claim every span in join.thin_joins() {
    every time in span.start - 1000..span.end + 1000 { @is_by_thin_join(time) }
  }

  prove every step in steps {
    if join.new_mark(step) is some(at) { at == alignment.time_of(step) and @marks(step) }
  }

  prove every step in steps {
    if @marks(step) {
      any kept in @written(steps) {
        kept.at == alignment.time_of(step) and is_newly_marked(kept, @nearby, @written(steps))
      }
    }
  } by {
    @has_new_mark(steps, step)
  }

  spans.edges_are_uncovered(join.covered)
}

proof fn Work.finds_rivals(self, join: Join, steps: [Step], rivals: [Span]) {
  require @is_done_by(join), join.are_rivals(rivals, steps, @nearby)
  claim every span in rivals {
    span.end == span.start + 1 and any step in steps {
      step is :entry_only(entry) and entry.at == span.start and @is_rival(entry)
    }
  }

  claim every step in steps {
    if step is :entry_only(entry) and @is_rival(entry) { covers(rivals, entry.at) }
  }
}

// An unmatched entry beside a mark that the reviewer decides is either a rival or marked itself.
proof fn Work.doubts_words_by_marks(self, doubts: [Span], steps: [Step]) {
  require alignment.entries_of(steps) == @nearby, @task.stretch.contains(@heard)
  require @leaves_in_doubt(doubts, steps, @written(steps))
  claim if marks_are_in(@written(steps), doubts) {
    every entry in @nearby {
      if @heard.has(entry.at) and not @has_last_word(entry.at) and @decides_mark_near(entry.at) {
        covers(doubts, entry.at) or any step in steps {
          step is :both(other, word) and other == entry and alignment.words_of(steps).has(word)
        }
      }
    }
  }

  prove every entry in @nearby {
    any step in steps {
      step is :entry_only(other) | :both(other, _) and other == entry
    }
  }
}
