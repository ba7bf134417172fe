// How the amounts in `work_left` change when a whole task comes back.
part of interview

proof fn count_falls(end: Int, now: fn(Int) -> Bool, was: fn(Int) -> Bool) {
  require end >= 0,
    every time in 0..end {
      if now(time) { was(time) }
    }

  claim range_list(0, end).count(now) <= range_list(0, end).count(was)
  claim if any time in 0..end { was(time) and not now(time) } {
    range_list(0, end).count(now) < range_list(0, end).count(was)
  }

  if end > 0 { count_falls(end - 1, now, was) }
}

// The marks have changed just as `nearby` did in becoming `joined`.
pub proof fn Interview.has_less_left(
  self,
  before: Interview,
  task: Task,
  nearby: [Entry],
  joined: [Entry],
  was_marked: fn(Int) -> Bool,
  is_marked: fn(Int) -> Bool,
) {
  require @has_taken_whole(before, task, nearby, joined), before.is_due(task)
  require every entry in nearby {
    if entry.is_marked { was_marked(entry.at) }
  }

  require every time in 0..spans.max_duration {
    if is_marked(time) {
      (was_marked(time) and not task.target.has(time))
        or any kept in joined { kept.is_marked and kept.at == time }
    }
  }

  claim @work_left(is_marked) < before.work_left(was_marked)

  if not before.has_covered(task.stretch) {
    prove @uncovered_time() < before.uncovered_time()
  } else if not is_all_in(before.settled, task.target.start, task.target.end - 1) {
    prove @unsettled_time() < before.unsettled_time()
  } else {
    count_falls(
      spans.max_duration,
      time => covers(@settled, time) and is_marked(time),
      time => covers(before.settled, time) and was_marked(time),
    )
    if has_mark_in(task.target, nearby) {
      prove @settled_marks(is_marked) < before.settled_marks(was_marked)
    } else {
      @has_less_idle_time(before, task, nearby, joined)
    }
  }
}

proof fn Interview.has_less_idle_time(
  self,
  before: Interview,
  task: Task,
  nearby: [Entry],
  joined: [Entry],
) {
  require @has_taken_whole(before, task, nearby, joined), before.is_due(task), task.kind is :review
  require @has_moved_on(before, task.target)
  require is_all_in(before.settled, task.target.start, task.target.end - 1)
  claim @idle_time() < before.idle_time()

  // The review's first moment is no longer idle, and no other moment becomes idle.
  prove before.is_idle(task.target.start) and not @is_idle(task.target.start)

  count_falls(spans.max_duration, time => @is_idle(time), time => before.is_idle(time))
}

// A doubt that's raised for a span which begins in unsettled time has no idle time.
proof fn Interview.raises_no_idle_time(self, raised: Span, region: Span) {
  require region.has(raised.start), not covers(@settled, raised.start)
  require every time in raised.start - 1000..raised.end + 1000 {
    if region.has(time) { covers(@doubts, time) }
  }

  claim every time in raised.start - 1000..raised.end + 1000 {
    if region.has(time) { @shares_doubt_with_unsettled(time) }
  }
}

// A review of time that's all covered makes no thin join, and marks only unsettled time.
proof fn Work.marks_only_unsettled_time(self, join: Join, steps: [Step], newly_marked: [Span]) {
  require @is_done_by(join), every entry in @nearby { @reach().has(entry.at) }
  require alignment.are_made_of(steps, @nearby, @sent)
  require join.begin_at_new_marks(newly_marked, steps)
  claim if @is_whole_review_of_text() {
    every span in newly_marked {
      @reach().has(span.start)
        and not @task.target.has(span.start)
        and not covers(@interview.settled, span.start)
    }
  }

  claim if @interview.has_covered(@heard) {
    every time: Int { not @is_by_thin_join(time) }
  }

  prove every step in steps { @reach().has(alignment.time_of(step)) }
  prove every step in steps {
    if step is :word_only(word, _) { @heard.has(word.at) }
  }

  prove every step in steps {
    if join.new_mark(step) is some(at) and @interview.has_covered(@heard) {
      @reach().has(at) and not @has_last_word(at) and not @is_context(at)
    }
  }
}
