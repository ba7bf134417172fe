// Divides an interview into passages, each with one state and one list of people to credit.
import ./interview { Interview }
import ./names { Name }
import ./spans { Millis, Span }

pub type Kind = text | doubt | gap | private

// `by` is everyone who transcribed the passage, in order of name.
pub data Passage { span: Span, kind: Kind, by: List<Name> = [] }

// The passages run from the start of the recording to its end, with nothing between them.
pub fn of(interview: Interview) -> List<Passage> {
  var passages = List<Passage>()
  for piece in pieces_of(interview) {
    if edit passages.last() is some(last) and last.kind == piece.kind and last.by == piece.by {
      last.span = Span { start: last.span.start, end: piece.span.end }
    } else {
      passages.push(piece)
    }
  }

  passages.flat_map(passage => paragraphs(interview, passage))
}

// Cuts the recording wherever anything begins or ends.
fn pieces_of(interview: Interview) -> List<Passage> {
  private = spans.merged(interview.recording.private)
  all_spans = [interview.recording.whole] + private + interview.doubts + interview.credited_spans()
  var edges = (all_spans.map(span => span.start) + all_spans.map(span => span.end)).sorted()
  edges.dedup()

  var pieces = List.filled_by(edges.size - 1, i => {
    Passage { span: Span { start: edges[i], end: edges[i + 1] }, kind: :gap }
  })

  for name, credits in interview.credits
      .sorted_by(credit => credit.by)
      .group_by(credit => credit.by) {
    edit_pieces(edit pieces, spans.merged(credits.map(credit => credit.span)), piece => {
      piece.kind = :text
      piece.by.push(name)
    })
  }

  edit_pieces(edit pieces, interview.doubts, piece => {
    if piece.kind is :text { piece.kind = :doubt }
  })

  edit_pieces(edit pieces, private, piece => { piece.kind = :private })
  pieces
}

fn edit_pieces(edit pieces: List<Passage>, within: [Span], change: fn(edit Passage)) {
  for span in within {
    first = pieces.partition_point(piece => piece.span.start < span.start)
    end = pieces.partition_point(piece => piece.span.start < span.end)
    for i in first..end { change(edit pieces[i]) }
  }
}

// Breaks up a long run of one person's work at pauses, so that no line of a transcript is huge.
fn paragraphs(interview: Interview, passage: Passage) -> List<Passage> {
  if passage.by.is_empty() { return [passage] }
  var found = List<Passage>(), rest = passage.span
  loop {
    span = interview.recording.first_piece(rest)
    found.push(Passage { ..passage, span })
    rest = spans.between(span.end, rest.end) else return found
  }
}
