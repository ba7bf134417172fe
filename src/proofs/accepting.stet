// The join is shown to do what `Work.joins` says, and most claims on `accept` follow from that.
part of interview

// Whether `join` was set up for this work, as far as any word in `reach` can tell.
spec fn Work.is_done_by(self, join: Join, reach: Span) -> Bool {
  join.by == @by
    and join.submission.span == @heard
    and reach.contains(@heard)
    and (every time: Int { covers(join.covered, time) == @interview.is_covered(time) })
    and (every time: Int { join.reviews(time) == @has_last_word(time) })
    and every time in reach.start..reach.end { covers(join.fixed, time) == @is_only_context(time) }
}

proof fn Work.describes(
  self,
  join: Join,
  reach: Span,
  nearby: [Entry],
  steps: [Step],
  joined: [Entry],
) {
  require @is_done_by(join, reach), every entry in nearby { reach.has(entry.at) }
  require alignment.line_up(steps, nearby, join.submission.words, join.overlaps())
  require joined == steps.filter_map(step => join.entry_for(step))
  claim @joins(steps, nearby, join.submission.words, joined)

  prove every step in steps { reach.has(alignment.time_of(step)) }
  prove every step in steps { join.entry_for(step) == @written_for(step) }
  prove every time: Int { covers(join.overlaps(), time) == covers(@overlaps(), time) }
}

proof fn Work.keeps_order(self, steps: [Step]) {
  claim if alignment.never_go_back(steps) { are_in_order(@written(steps)) }

  if steps.last() is some(last) and alignment.never_go_back(steps) {
    earlier = steps[..steps.size - 1]
    @keeps_order(earlier)
    prove every kept in @written(earlier) { kept.at <= alignment.time_of(last) }
    prove @written(steps) == @written(earlier) + @written([last])
  }
}

proof fn Work.invents_nothing(self, steps: [Step], nearby: [Entry], sent: [Word], joined: [Entry]) {
  require @joins(steps, nearby, sent, joined)
  claim every kept in joined {
    (any entry in nearby { entry.at == kept.at and entry.text == kept.text })
      or any word in sent { was_sent_as(kept, word) }
  }
}

proof fn Work.doubles_nothing(self, steps: [Step]) {
  claim every kept: Entry {
    if @interview.is_covered(kept.at) and not @has_last_word(kept.at) and not kept.is_disputed {
      @written(steps).count_of(kept) <= alignment.entries_of(steps).count_of(kept)
    }
  }

  if steps.last() is some(last) {
    earlier = steps[..steps.size - 1]
    @doubles_nothing(earlier)
    prove @written(steps) == @written(earlier) + @written([last])
    prove alignment.entries_of(steps)
      == alignment.entries_of(earlier) + alignment.entries_of([last])
  }
}
