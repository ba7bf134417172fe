// Why reviews come to an end. Each task that's due and comes back whole lowers `work_left`, which
// is never negative, and an archivist is given such a task until the interview is finished.
part of interview

// A task lowers one of these four amounts, and raises none that's before it. Each is less than
// `scale`, so it outweighs all that follow. `is_marked` says whether a moment has a marked word.
pub spec fn Interview.work_left(self, is_marked: fn(Int) -> Bool) -> Int {
  opaque

  claim result >= 0

  scale = 100_000_000
  ((@uncovered_time() * scale + @unsettled_time()) * scale + @settled_marks(is_marked)) * scale
    + @idle_time()
}

spec fn Interview.uncovered_time(self) -> Int { time_where(time => not @is_covered(time)) }

spec fn Interview.unsettled_time(self) -> Int { time_where(time => not covers(@settled, time)) }

// A rival's doubt may lie entirely in settled time, but the review that raises it clears a mark.
spec fn Interview.settled_marks(self, is_marked: fn(Int) -> Bool) -> Int {
  time_where(time => covers(@settled, time) and is_marked(time))
}

spec fn Interview.idle_time(self) -> Int { time_where(time => @is_idle(time)) }

spec fn time_where(test: fn(Int) -> Bool) -> Int { range_list(0, spans.max_duration).count(test) }

// A doubt may begin with settled time, and a review of just that settles nothing new. If it
// clears no mark, it still makes progress, since it ends idle time, and a doubt that it raises has
// none.
spec fn Interview.is_idle(self, time: Int) -> Bool {
  covers(@doubts, time) and not @shares_doubt_with_unsettled(time)
}

// Whether this moment's doubt has unsettled time before it, or at most a second after it.
spec fn Interview.shares_doubt_with_unsettled(self, time: Int) -> Bool {
  opaque
  any other in 0..=time + 1000 {
    not covers(@settled, other) and is_all_in(@doubts, min(time, other), max(time, other))
  }
}

spec fn is_all_in(doubts: [Span], first: Int, last: Int) -> Bool {
  every time in first..=last { covers(doubts, time) }
}

// A review is due if it's of a whole doubt, or of the start of a long one. One that's cut to fit
// beside a review that someone else holds may not be.
pub spec fn Interview.is_due(self, task: Task) -> Bool {
  target = task.target
  @needs(task)
    and if task.kind is :review {
      not covers(@doubts, target.start - 1)
        and (target.length() > 1000 or not covers(@doubts, target.end))
    }
}

// What `accept` does to an interview and to the words in reach, for a task that comes back whole.
pub spec fn Interview.has_taken_whole(
  self,
  before: Interview,
  task: Task,
  nearby: [Entry],
  joined: [Entry],
) -> Bool {
  opaque
  is_review = task.kind is :review
  (every time: Int {
    @is_covered(time) == (before.is_covered(time) or task.stretch.has(time))
  })
    and (every time: Int {
      covers(@settled, time)
        == (covers(before.settled, time) or (is_review and task.target.has(time)))
    })
    and (every time: Int {
      if covers(before.doubts, time) { covers(@doubts, time) or task.target.has(time) }
    })
    and if is_review and before.has_covered(task.stretch) {
      @marks_only_unsettled(task.target, nearby, joined)
        and (has_mark_in(task.target, nearby) or @has_moved_on(before, task.target))
    }
}

spec fn has_mark_in(span: Span, entries: [Entry]) -> Bool {
  any entry in entries { entry.is_marked and span.has(entry.at) }
}

// Each word that's marked in settled time already was, outside the review.
spec fn Interview.marks_only_unsettled(
  self,
  target: Span,
  nearby: [Entry],
  joined: [Entry],
) -> Bool {
  every kept in joined {
    if kept.is_marked and covers(@settled, kept.at) { nearby.has(kept) and not target.has(kept.at) }
  }
}

// Each moment that's in doubt was already, outside the review, or else it's there for the sake of
// time that no review has settled.
spec fn Interview.has_moved_on(self, before: Interview, target: Span) -> Bool {
  every time: Int {
    if covers(@doubts, time) {
      (covers(before.doubts, time) and not target.has(time)) or @shares_doubt_with_unsettled(time)
    }
  }
}
