// The longer rules that `accept` claims, in the order that it claims them. `joined` is what
// replaces the nearby words. work.stet has the terms that they use.
part of interview

// ## Words

// **Matched words appear once,** and so does one that's respelled across the edge of a review's
// doubt. The two sides are lined up with no match missed, and for a review with the most in its
// overlap. The result is what each step is written as, which is one word at most.
spec fn Work.writes_matches_once(self, joined: [Entry]) -> Bool {
  any aligned: List<Step> {
    any steps: List<Step> { @joins(aligned, steps, joined) }
  }
}

// However they're lined up, each word is one that somebody sent.
spec fn Work.invents_no_word(self, joined: [Entry]) -> Bool {
  every kept in joined {
    (any entry in @nearby { entry.at == kept.at and entry.text == kept.text })
      or any word in @sent { was_sent_as(kept, word) }
  }
}

// In time that was already transcribed, only a reviewer with the last word can add an unmarked
// word, even a second copy of one that's there.
spec fn Work.slips_no_word_in(self, joined: [Entry]) -> Bool {
  every kept in joined {
    if @interview.is_covered(kept.at) and not @has_last_word(kept.at) {
      kept.is_marked or joined.count_of(kept) <= @nearby.count_of(kept)
    }
  }
}

// ## A transcription's words

// No word of the transcript's is dropped or unmarked, and each that the sender left out is marked.
spec fn Work.keeps_or_marks_each_entry(self, joined: [Entry]) -> Bool {
  every entry in @nearby {
    joining.is_kept(entry, joined, entry.is_marked or @leaves_out(entry))
  }
}

// ## A review's words

// **A reviewer has the last word in their doubt.** It's left with just their words, unmarked.
spec fn Work.gives_reviewer_last_word(self, joined: [Entry]) -> Bool {
  every kept in joined {
    if @has_last_word(kept.at) {
      not kept.is_marked and any word in @sent { was_sent_as(kept, word) }
    }
  }
}

// **A review stays inside its doubt.** Outside it, no word is removed, respelled or unmarked.
spec fn Work.keeps_words_outside_doubt(self, joined: [Entry]) -> Bool {
  every entry in @nearby {
    @task.target.has(entry.at) or joining.is_kept(entry, joined, entry.is_marked)
  }
}

// Between its doubt and its context, a review marks each word that it leaves out.
spec fn Work.marks_omissions_near_doubt(self, joined: [Entry]) -> Bool {
  every entry in @nearby {
    if @leaves_out(entry) and not @task.target.has(entry.at) and not @is_context(entry.at) {
      joining.is_kept(entry, joined, true)
    }
  }
}

// **A review's context is left alone.** Each entry there stays as it was.
spec fn Work.keeps_context(self, joined: [Entry]) -> Bool {
  every entry in @nearby {
    if @is_context(entry.at) { joined.has(entry) }
  }
}

// The only words that are added to the context were sent for time that nobody had transcribed.
spec fn Work.adds_to_context_only_from_new_time(self, joined: [Entry]) -> Bool {
  every kept in joined {
    if @is_context(kept.at) {
      @nearby.has(kept) or any word in @sent {
        word.text == kept.text and not @interview.is_covered(word.at)
      }
    }
  }
}

// ## Doubts

// **Doubts stay until they're reviewed.**
spec fn Work.keeps_unreviewed_doubts(self, doubts: [Span]) -> Bool {
  every time: Int {
    if covers(@interview.doubts, time) and not covers(doubts, time) { @is_review_of(time) }
  }
}

// **A review ends its doubt,** except that the second on each side of a rival reading is in
// doubt. Otherwise time that a reviewer settles is only in doubt again, and other time only comes
// into doubt, beside a word that has just been marked or a join with too little overlap.
spec fn Work.doubts_only_for_a_reason(self, doubts: [Span], joined: [Entry]) -> Bool {
  any aligned: List<Step> {
    any steps: List<Step> {
      @joins(aligned, steps, joined) and @leaves_in_doubt(doubts, steps, joined)
    }
  }
}

// **No disagreement is half settled.** If a reviewer decides a marked word, and didn't write one
// that's kept within a second of it, that one is left in doubt, however the reviews were cut.
spec fn Work.doubts_other_readings(self, doubts: [Span]) -> Bool {
  every entry in @nearby {
    if @leaves_out(entry) and not @has_last_word(entry.at) and @decides_mark_near(entry.at) {
      covers(doubts, entry.at)
    }
  }
}

// ## Settled time

// **What's settled stays settled,** and only a review of a moment settles it.
spec fn Work.settles_only_by_review(self, settled: [Span]) -> Bool {
  every time: Int {
    if covers(@interview.settled, time) != covers(settled, time) {
      covers(settled, time) and @is_review_of(time)
    }
  }
}
