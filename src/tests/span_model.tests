// The tests' own arithmetic on spans. It takes only the type from spans.stet, or a slip there would
// change what's expected along with the answer.
import ../spans { Span }

pub fn span_if_any(start: Int, end: Int) -> Span? {
  if start < end { Span { start, end } } else { none }
}

pub fn read_span(text: Str) -> Span {
  [start, end] = text.split('-').filter_map(number => number.to_int()) else panic("not a span")
  expect start < end
  Span { start, end }
}

pub fn span_text(span: Span) -> Text { "{span.start}-{span.end}" }

pub fn is_in(time: Int, span: Span) -> Bool { span.start <= time < span.end }

pub fn is_in_any(time: Int, parts: [Span]) -> Bool { parts.any(part => is_in(time, part)) }

pub fn common_part(a: Span, b: Span) -> Span? {
  span_if_any(max(a.start, b.start), min(a.end, b.end))
}

pub fn overlaps_any(span: Span, parts: [Span]) -> Bool {
  parts.any(part => common_part(span, part) is not none)
}

// Returns the pieces of `parts` that are left once `cut` is taken out.
pub fn outside_of(cut: Span, parts: [Span]) -> List<Span> {
  parts.filter_map(part => span_if_any(part.start, min(part.end, cut.start)))
    + parts.filter_map(part => span_if_any(max(part.start, cut.end), part.end))
}
