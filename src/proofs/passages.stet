// The terms and lemmas that the proof of `passages.of` is built from.
part of passages

spec fn run_over(passages: [Passage], start: Int, end: Int) -> Bool {
  passages.size > 0
    and are_end_to_end(passages)
    and passages[0].span.start == start
    and passages[passages.size - 1].span.end == end
}

spec fn include(passages: [Passage], span: Span) -> Bool {
  passages.size > 0
    and are_end_to_end(passages)
    and passages[0].span.start <= span.start
    and passages[passages.size - 1].span.end >= span.end
}

spec fn is_made_of(passage: Passage, pieces: [Passage]) -> Bool {
  every time in passage.span.start..passage.span.end {
    any piece in pieces {
      piece.span.has(time) and piece.kind == passage.kind and piece.by == passage.by
    }
  }
}

spec fn are_rising(times: [Millis]) -> Bool {
  every j in 0..times.size {
    every i in 0..j { times[i] < times[j] }
  }
}

proof fn has_once(passages: [Passage], time: Millis) {
  require passages.size > 0, are_end_to_end(passages)
  claim passages[0].span.start < passages[passages.size - 1].span.end
  claim passages.count(passage => passage.span.has(time))
    == if passages[0].span.start <= time < passages[passages.size - 1].span.end { 1 } else { 0 }

  if passages.size > 1 { has_once(passages[..passages.size - 1], time) }
}

proof fn credit_is_empty(time: Int, by: [Name], credits: [Credit]) {
  require is_credit_at(time, by, credits)
  claim by.is_empty() == not any credit in credits { credit.span.start <= time < credit.span.end }

  prove every name in by { by.count_of(name) > 0 }
}

proof fn stays_true(start: Millis, time: Millis, kind: Kind, by: [Name], interview: Interview) {
  require is_true_at(start, kind, by, interview)
  require every span in interview.recording.private { span.has(time) == span.has(start) }
  require every span in interview.doubts { span.has(time) == span.has(start) }
  require every credit in interview.credits { credit.span.has(time) == credit.span.has(start) }
  claim is_true_at(time, kind, by, interview)
}
