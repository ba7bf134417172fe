// What reading or rewriting one minute's row does to the words at each time.
part of state

proof fn filter_at(time: Int, entries: [Entry], keep: fn(Int) -> Bool) {
  claim those_at(time, entries.filter(entry => keep(entry.at)))
    == if keep(time) { those_at(time, entries) } else { [] }
}

proof fn reads_minute(number: Int, span: Span, found: [Entry], stored: [Entry]) {
  spec more = found + stored.filter(entry => span.has(entry.at))
  claim if is_minute(number, stored)
      and are_in_order(found)
      and every entry in found { entry.at < number * 60_000 } {
    are_in_order(more) and every time in span.start..min(span.end, (number + 1) * 60_000) {
      those_at(time, more) == those_at(time, if time < number * 60_000 { found } else { stored })
    }
  }

  prove every time in span.start..span.end {
    those_at(time, more) == those_at(time, found) + those_at(time, stored)
  } by {
    filter_at(time, stored, at => span.has(at))
  }
}

spec fn replaced(number: Int, span: Span, stored: [Entry], entries: [Entry]) -> [Entry] {
  opaque
  stored.filter(entry => entry.at < span.start)
    + entries.filter(entry => entry.at / 60_000 == number)
    + stored.filter(entry => entry.at >= span.end)
}

spec fn is_replaced(number: Int, span: Span, stored: [Entry], entries: [Entry]) -> Bool {
  if not (0 <= number <= 1_440) { return true }
  row = replaced(number, span, stored, entries)
  (if is_minute(number, stored) and are_in_order(entries) { is_minute(number, row) })
    and every time in number * 60_000..(number + 1) * 60_000 {
      those_at(time, row) == those_at(time, if span.has(time) { entries } else { stored })
    }
}

proof fn replaces_minute(number: Int, span: Span, stored: [Entry], entries: [Entry]) {
  require 0 <= number <= 1_440, every entry in entries { span.has(entry.at) }
  claim is_replaced(number, span, stored, entries)

  prove every time in number * 60_000..(number + 1) * 60_000 {
    those_at(time, replaced(number, span, stored, entries))
      == those_at(time, if span.has(time) { entries } else { stored })
  } by {
    filter_at(time, stored, at => at < span.start)
    filter_at(time, entries, at => at / 60_000 == number)
    filter_at(time, stored, at => at >= span.end)
  }
}

// What `accept` claims of the words in a task's reach holds of the whole saved transcript.
pub proof fn State.follows_by_joining(
  self,
  before: State,
  by: Name,
  nearby: [Entry],
  reach: Span,
  joined: [Entry],
) {
  require before.leases.row(by) is some(lease)
    and before.interviews.row(lease.interview) is some(was)
    and @interviews.row(lease.interview) is some(now)
    and @interviews.differs_only_at(before.interviews, lease.interview)
    and @leases.row(by) is none
    and @last_acknowledged.row(by)?.id == lease.id
    and now.recording == was.recording
    and (every entry in nearby { reach.has(entry.at) })
    and (every entry in joined { was.recording.is_permitted(entry.at) })
    and (every entry in nearby {
      (lease.task.kind is :review and lease.task.target.has(entry.at))
        or joining.is_kept(entry, joined, entry.is_marked)
    })
    and (every time: Int {
      if covers(was.doubts, time) { covers(now.doubts, time) or reach.has(time) }
    })
    and (if marks_are_in(nearby, was.doubts) { marks_are_in(joined, now.doubts) })
    and (if before.are_minutes_in_order() {
      every time in reach.start..reach.end {
        those_at(time, nearby) == before.entries_at(lease.interview, time)
      }
    })
    and every other: Name {
      every time: Millis {
        @entries_at(other, time)
          == if other == lease.interview and reach.has(time) {
            those_at(time, joined)
          } else {
            before.entries_at(other, time)
          }
      }
    }

  claim if before.is_valid() {
    @are_words_permitted() and @are_marks_in_doubts() and @keeps_words_of(before)
  }

  if before.is_valid()
      and before.leases.row(by) is some(lease)
      and before.interviews.row(lease.interview) is some(was) {
    prove marks_are_in(nearby, was.doubts)
  }
}

// The marks outside a task's reach stay as they were, so only those inside it decide its progress.
pub proof fn State.has_less_left(
  self,
  before: State,
  lease: Lease,
  nearby: [Entry],
  reach: Span,
  joined: [Entry],
) {
  require reach.contains(lease.task.stretch), every entry in nearby { reach.has(entry.at) }
  require if before.are_minutes_in_order() {
    every time in reach.start..reach.end {
      those_at(time, nearby) == before.entries_at(lease.interview, time)
    }
  }

  require every time: Millis {
    @entries_at(lease.interview, time)
      == if reach.has(time) {
        those_at(time, joined)
      } else {
        before.entries_at(lease.interview, time)
      }
  }

  claim if before.are_minutes_in_order()
      and before.interviews.row(lease.interview) is some(was)
      and @interviews.row(lease.interview) is some(now)
      and was.is_due(lease.task)
      and now.has_taken_whole(was, lease.task, nearby, joined) {
    @work_left(lease.interview) < before.work_left(lease.interview)
  }

  if before.are_minutes_in_order()
      and before.interviews.row(lease.interview) is some(was)
      and @interviews.row(lease.interview) is some(now)
      and was.is_due(lease.task)
      and now.has_taken_whole(was, lease.task, nearby, joined) {
    now.has_less_left(
      was,
      lease.task,
      nearby,
      joined,
      time => before.is_marked(lease.interview, time),
      time => @is_marked(lease.interview, time),
    )
  }
}
