// What a change to the private passages does to an interview.
part of interview

pub fn Interview.restrict(edit self, span: Span) {
  claim succeeds == (old @recording).may_restrict(span)
  claim if succeeds {
    @is_restriction_of(old self, span) and spans.are_apart(@doubts)
  }

  submissions = @submission_count()
  @recording.restrict(span)
  @doubts = spans.all_without(@doubts, [span])
  @settled = spans.all_without(@settled, [span])
  @credits = credits_without(@credits, span)
  @extra_submissions = submissions - @credits.size
}

// Each person's credit is merged, so that a cut adds one credit for them at most, however many
// times they sent that moment.
fn credits_without(credits: [Credit], span: Span) -> List<Credit> {
  claim every name: Name {
    every time: Int {
      has_credit(name, time, result) == (has_credit(name, time, credits) and not span.has(time))
    }
  }

  claim every time: Int {
    (any credit in result { credit.span.has(time) })
      == (not span.has(time) and any credit in credits { credit.span.has(time) })
  }

  var kept = List<Credit>()
  by_name = grouped_by_name(credits)
  for by, own in by_name {
    invariant every name: Name {
      every time: Int {
        has_credit(name, time, kept)
          == (not _rest.has(name) and has_credit(name, time, credits) and not span.has(time))
      }
    }

    parts = spans.all_without(own.map(credit => credit.span), [span])
    kept.append(parts.map(part => Credit { by, span: part }))
  }

  prove every credit in kept {
    every time in credit.span.start..credit.span.end { has_credit(credit.by, time, kept) }
  }

  kept
}

// Private time has no credit, doubt or settled time, so what's permitted here becomes a gap.
pub fn Interview.permit(edit self, span: Span) {
  claim succeeds == (old @recording).may_permit(span)
  claim if succeeds { @is_permitting_of(old self, span) }

  @recording.permit(span)
}

// ## The words that claims use

// The span is private, and has lost its credit, its doubts and its settled time. No other time has
// changed.
pub spec fn Interview.is_restriction_of(self, was: Interview, span: Span) -> Bool {
  @has_place_timing_and_submissions_of(was) and every time: Int {
    if span.has(time) {
      not @recording.is_permitted(time) and @is_blank(time)
    } else {
      @recording.is_permitted(time) == was.recording.is_permitted(time) and @has_work_of(was, time)
    }
  }
}

// The span is permitted, and nothing else has changed.
pub spec fn Interview.is_permitting_of(self, was: Interview, span: Span) -> Bool {
  @has_place_timing_and_submissions_of(was) and @doubts == was.doubts and every time: Int {
    @recording.is_permitted(time) == (was.recording.is_permitted(time) or span.has(time))
      and @has_work_of(was, time)
  }
}

// It has the same place in the queue, the same length and pauses, and as many submissions.
pub spec fn Interview.has_place_timing_and_submissions_of(self, was: Interview) -> Bool {
  @position == was.position
    and @recording.whole == was.recording.whole
    and @recording.pauses == was.recording.pauses
    and @credits.size + @extra_submissions == was.credits.size + was.extra_submissions
}

pub spec fn Interview.has_work_of(self, was: Interview, time: Int) -> Bool {
  covers(@doubts, time) == covers(was.doubts, time)
    and covers(@settled, time) == covers(was.settled, time)
    and @is_covered(time) == was.is_covered(time)
    and every name: Name {
      has_credit(name, time, @credits) == has_credit(name, time, was.credits)
    }
}

pub spec fn Interview.is_blank(self, time: Int) -> Bool {
  not @is_covered(time) and not covers(@doubts, time) and not covers(@settled, time)
}
