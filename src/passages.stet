// Divides an interview into passages, each with one state and one list of people to credit.
part proofs/passages

import ./interview { Credit, Interview, grouped_by_name, has_credit }
import ./names { Name }
import ./spans { Millis, Span, covers }

pub type Kind = text | doubt | gap | private

// `by` is everyone who transcribed the passage, in order of name.
pub data Passage { span: Span, kind: Kind, by: List<Name> = [] }

pub fn of(interview: Interview) -> List<Passage> {
  // **Each moment is in just one passage,** so each saved word is too. They're in order, with
  // nothing between them.
  claim every time in interview.recording.whole.start..interview.recording.whole.end {
    result.count(passage => passage.span.has(time)) == 1
  }

  claim are_end_to_end(result)

  // **Credit.** Each passage names just the people who transcribed it, and has the right kind.
  claim every passage in result { is_true_of(passage, interview) }

  var passages = List<Passage>()
  joined = joined_up(pieces_of(interview))
  for done, passage in joined {
    invariant are_end_to_end(passages) and every each in passages { is_true_of(each, interview) }
    invariant if done == 0 {
      passages.is_empty()
    } else {
      run_over(passages, joined[0].span.start, joined[done - 1].span.end)
    }

    passages.append(paragraphs(interview, passage))
  }

  prove every time in interview.recording.whole.start..interview.recording.whole.end {
    passages.count(passage => passage.span.has(time)) == 1
  } by {
    has_once(passages, time)
  }

  passages
}

spec fn are_end_to_end(passages: [Passage]) -> Bool {
  every i in 1..passages.size { passages[i - 1].span.end == passages[i].span.start }
}

spec fn is_true_of(passage: Passage, interview: Interview) -> Bool {
  every time in passage.span.start..passage.span.end {
    is_true_at(time, passage.kind, passage.by, interview)
  }
}

spec fn is_true_at(time: Int, kind: Kind, by: [Name], interview: Interview) -> Bool {
  opaque
  kind == kind_at(time, interview) and is_credit_at(time, by, interview.credits)
}

spec fn kind_at(time: Int, interview: Interview) -> Kind {
  if covers(interview.recording.private, time) { return :private }
  if not interview.is_covered(time) { return :gap }
  if covers(interview.doubts, time) { :doubt } else { :text }
}

spec fn is_credit_at(time: Int, by: [Name], credits: [Credit]) -> Bool {
  every name: Name {
    by.count_of(name) == if has_credit(name, time, credits) { 1 } else { 0 }
  }
}

// Makes one passage of neighbors that have the same kind and credit.
fn joined_up(pieces: [Passage]) -> List<Passage> {
  proved require pieces.size > 0 and are_end_to_end(pieces)
  claim run_over(result, pieces[0].span.start, pieces[pieces.size - 1].span.end)
  claim every passage in result { is_made_of(passage, pieces) }

  var passages = List<Passage>()
  for done, piece in pieces {
    invariant if done == 0 {
      passages.is_empty()
    } else {
      run_over(passages, pieces[0].span.start, pieces[done - 1].span.end)
    }

    if edit passages.last() is some(last) and last.kind == piece.kind and last.by == piece.by {
      last.span = Span { start: last.span.start, end: piece.span.end }
    } else {
      passages.push(piece)
    }
  }

  passages
}

// Cuts the recording wherever anything begins or ends.
fn pieces_of(interview: Interview) -> List<Passage> {
  claim include(result, interview.recording.whole)
  claim every piece in result { is_true_of(piece, interview) }

  Interview { recording, doubts, .. } = interview
  all_spans = [recording.whole] + recording.private + doubts + interview.credited_spans()
  edges = edges_of(all_spans)
  credit = credit_at_each(edges, interview.credits)
  private = Set.of(positions_in(edges, recording.private))
  in_doubt = Set.of(positions_in(edges, doubts))
  prove all_spans[0] == recording.whole
  List.filled_by(edges.size - 1, i => {
    kind: Kind = if private.has(i) {
      :private
    } else if credit[i].is_empty() {
      :gap
    } else if in_doubt.has(i) {
      :doubt
    } else {
      :text
    }

    proof credit_is_empty(edges[i], credit[i], interview.credits)
    prove every time in edges[i]..edges[i + 1] { is_true_at(time, kind, credit[i], interview) } by {
      prove every span in all_spans { span.has(time) == span.has(edges[i]) }
      stays_true(edges[i], time, kind, credit[i], interview)
    }

    Passage { span: Span { start: edges[i], end: edges[i + 1] }, kind, by: credit[i] }
  })
}

fn edges_of(all_spans: [Span]) -> List<Millis> {
  claim are_rising(result)
  claim every span in all_spans { result.has(span.start) and result.has(span.end) }

  var edges = (all_spans.map(span => span.start) + all_spans.map(span => span.end)).sorted()
  edges.dedup()
  edges
}

// Returns who transcribed each of these times, in order of name.
fn credit_at_each(times: [Millis], credits: [Credit]) -> List<List<Name>> {
  proved require are_rising(times)
  claim result.size == times.size
    and every i, time in times { is_credit_at(time, result[i], credits) }

  var names = List.filled(times.size, List<Name>())
  by_name = grouped_by_name(credits)
  for name, own in by_name {
    invariant names.size == times.size and every i, time in times {
      every other: Name {
        names[i].count_of(other)
          == if not _rest.has(other) and has_credit(other, time, credits) { 1 } else { 0 }
      }
    }

    spec before = names
    positions = positions_in(times, own.map(credit => credit.span))
    prove every i, time in times { positions.has(i) == has_credit(name, time, credits) }
    for done, position in positions {
      invariant names.size == times.size and every i in 0..times.size {
        names[i] == if positions[..done].has(i) { before[i] + [name] } else { before[i] }
      }

      names[position].push(name)
    }
  }

  names
}

// Returns the position of each time that the spans cover.
fn positions_in(times: [Millis], within: [Span]) -> List<Int> {
  proved require are_rising(times)
  claim every position in result { 0 <= position < times.size }
  claim every i, time in times { result.has(i) == covers(within, time) }
  claim every j in 0..result.size {
    every i in 0..j { result[i] < result[j] }
  }

  var positions = List<Int>()
  runs = spans.merged(within)
  for done, span in runs {
    invariant every position in positions {
      0 <= position < times.size and covers(runs[..done], times[position])
    }

    invariant every i, time in times {
      if covers(runs[..done], time) { positions.has(i) }
    }

    first = times.partition_point(time => time < span.start)
    end = times.partition_point(time => time < span.end)
    spec before = positions
    positions.append(List.filled_by(end - first, i => first + i))
    prove every i in first..end { positions[before.size + i - first] == i }
  }

  positions
}

// Breaks up a long run of one person's work at pauses, so that no line of a transcript is huge.
fn paragraphs(interview: Interview, passage: Passage) -> List<Passage> {
  claim run_over(result, passage.span.start, passage.span.end)
  claim every each in result {
    passage.span.contains(each.span) and each.kind == passage.kind and each.by == passage.by
  }

  if passage.by.is_empty() { return [passage] }
  var found = List<Passage>(), rest = passage.span
  loop {
    span = interview.recording.first_piece(rest)
    found.push(Passage { ..passage, span })
    rest = spans.between(span.end, rest.end) else return found
  }
}
