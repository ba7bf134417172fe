// What's true of the saved data after every change. `State.rules` has the prover show that.
part of state

pub spec fn State.is_valid(self) -> Bool {
  @are_minutes_in_order()
    and @are_words_permitted()
    and @are_marks_in_doubts()
    and @are_doubts_apart()
    and @is_private_time_blank()
    and @are_leases_sound()
}

pub proof fn new_state_is_valid() { claim State {}.is_valid() }

// No word is in private time, or is left over from an interview that was removed.
pub spec fn State.are_words_permitted(self) -> Bool {
  every name: Name {
    every time: Millis {
      @is_permitted(name, time) or @entries_at(name, time).is_empty()
    }
  }
}

// Each marked word is in one of its interview's doubts, so that interview isn't finished.
pub spec fn State.are_marks_in_doubts(self) -> Bool {
  every name: Name {
    every time: Millis {
      every entry in @entries_at(name, time) {
        if entry.is_marked {
          @interviews.row(name) is some(interview) and covers(interview.doubts, time)
        }
      }
    }
  }
}

pub spec fn State.are_doubts_apart(self) -> Bool {
  every name: Name {
    if @interviews.row(name) is some(interview) { spans.are_apart(interview.doubts) }
  }
}

// Private time has no credit, doubt or settled time, so it's a gap if it's ever permitted.
pub spec fn State.is_private_time_blank(self) -> Bool {
  every name: Name {
    if @interviews.row(name) is some(interview) {
      every time: Int {
        interview.recording.is_permitted(time) or interview.is_blank(time)
      }
    }
  }
}

// No lease includes a private moment, and no two hold the same work. Each has an id that its holder
// hasn't acknowledged, so their work isn't taken for a repeat.
pub spec fn State.are_leases_sound(self) -> Bool {
  every holder: Name {
    (if @last_acknowledged.row(holder) is some(receipt) { Int(receipt.id) <= @tasks_handed_out })
      and if @leases.row(holder) is some(lease) {
        @interviews.row(lease.interview) is some(interview)
          and interview.recording.permits(lease.task.stretch)
          and Int(lease.id) <= @tasks_handed_out
          and @last_acknowledged.row(holder)?.id != lease.id
          and every other: Name {
            other == holder or not @holds_same_work(other, lease.interview, lease.task)
          }
      }
  }
}

pub spec fn State.holds_same_work(self, holder: Name, name: Name, task: Task) -> Bool {
  @leases.row(holder) is some(lease)
    and lease.interview == name
    and lease.task.kind == task.kind
    and lease.task.target.start < task.target.end
    and task.target.start < lease.task.target.end
}

// No word is lost, respelled or unmarked, unless its interview is removed, its time is now private,
// or it's in the doubt of a review that has just come back.
pub spec fn State.keeps_words_of(self, before: State) -> Bool {
  every name: Name {
    every time: Millis {
      not @is_permitted(name, time)
        or @has_ended_review(before, name, time)
        or every entry in before.entries_at(name, time) {
          joining.is_kept(entry, @entries_at(name, time), entry.is_marked)
        }
    }
  }
}

// Time stays in doubt, and so keeps its interview unfinished, until the interview is removed, the
// time is private, or a review of it comes back.
pub spec fn State.keeps_doubts_of(self, before: State) -> Bool {
  every name: Name {
    if before.interviews.row(name) is some(was) and @interviews.row(name) is some(now) {
      every time: Millis {
        if covers(was.doubts, time) and now.recording.is_permitted(time) {
          covers(now.doubts, time) or @has_ended_review(before, name, time)
        }
      }
    }
  }
}

pub spec fn State.is_permitted(self, name: Name, time: Int) -> Bool {
  @interviews.row(name) is some(interview) and interview.recording.is_permitted(time)
}

pub spec fn State.has_ended_review(self, before: State, name: Name, time: Millis) -> Bool {
  any reviewer: Name {
    before.leases.row(reviewer) is some(lease)
      and lease.interview == name
      and lease.task.kind is :review
      and lease.task.target.has(time)
      and @leases.row(reviewer) is none
      and @last_acknowledged.row(reviewer)?.id == lease.id
  }
}

// Unless just its privacy changes, an interview's recording stays the same. So does its credit,
// except that the holder of a lease can be credited with time inside it.
pub spec fn State.keeps_credit_of(self, before: State) -> Bool {
  every name: Name {
    if before.interviews.row(name) is some(was) and @interviews.row(name) is some(now) {
      differs_only_in_privacy(now, was)
        or (now.recording == was.recording
          and (now.credits == was.credits
            or (now.credits.last() is some(credit)
              and now.credits == was.credits + [credit]
              and before.leases.row(credit.by) is some(lease)
              and lease.interview == name
              and lease.task.stretch.contains(credit.span))))
    }
  }
}

// Each moment that's permitted now has the same credit, doubt and settled time as it had.
pub spec fn differs_only_in_privacy(now: Interview, was: Interview) -> Bool {
  now.has_place_timing_and_submissions_of(was) and every time: Int {
    if now.recording.is_permitted(time) { now.has_work_of(was, time) }
  }
}

pub spec fn State.keeps_recordings_of(self, before: State) -> Bool {
  every name: Name {
    if before.interviews.row(name) is some(was) and @interviews.row(name) is some(now) {
      now.recording == was.recording
    }
  }
}

// What each command claims, for `State.rules` to rely on.
pub spec fn State.may_follow(self, before: State) -> Bool {
  if before.is_valid() {
    @is_valid()
      and @keeps_words_of(before)
      and @keeps_doubts_of(before)
      and @keeps_credit_of(before)
  }
}
