// Times within a recording, and stretches between two of them.

pub const second = 1_000
pub const max_duration = 24 * 60 * 60 * second

// Milliseconds from the start of a recording.
pub type Millis = Int where 0 <= it <= max_duration

// A span includes its start, but not its end.
pub data Span { start: Millis, end: Millis } where start < end

// Returns none if there's no time between the two.
pub fn between(start: Millis, end: Millis) -> Span? {
  if start < end { Span { start, end } } else { none }
}

pub const all_time: Span = Span { start: 0, end: max_duration }

pub fn Span.length(self) -> Int { @end - @start }

pub fn Span.has(self, time: Int) -> Bool { @start <= time < @end }

pub fn Span.contains(self, other: Span) -> Bool { @start <= other.start and other.end <= @end }

pub fn Span.overlaps(self, other: Span) -> Bool { @start < other.end and other.start < @end }

// Returns the part of this span that lies between two times.
pub fn Span.clip(self, start: Int, end: Int) -> Span? {
  first = max(@start, start)
  last = min(@end, end)
  if first < last { Span { start: first, end: last } } else { none }
}

pub fn Span.text(self) -> Text { "{@start}-{@end}" }

pub spec fn covers(spans: [Span], time: Int) -> Bool {
  any span in spans { span.start <= time < span.end }
}

// They're in order, and no two touch.
pub spec fn are_apart(spans: [Span]) -> Bool {
  every j in 0..spans.size {
    every i in 0..j { spans[i].end < spans[j].start }
  }
}

// Returns the parts of `within` that no span in `taken` covers.
pub fn without(within: Span, taken: [Span]) -> List<Span> {
  claim are_apart(result)
  claim every part in result { within.start <= part.start and part.end <= within.end }
  claim every time: Int {
    covers(result, time) == (within.start <= time < within.end and not covers(taken, time))
  }

  ordered = taken.filter(span => span.overlaps(within)).sorted_by(span => span.start)

  var parts = List<Span>(), from = within.start
  for done, span in ordered {
    invariant within.start <= from
    invariant are_apart(parts) and every part in parts { part.end < from }
    invariant every i in 0..done { ordered[i].end <= from }

    invariant every time: Int {
      if within.start <= time < from { covers(parts, time) or covers(ordered, time) }
    }

    if between(from, span.start) is some(part) { parts.push(part) }
    from = max(from, span.end)
  }

  if between(from, within.end) is some(part) { parts.push(part) }
  parts
}

// Returns the same time as `spans` cover, in order, with those that touch or overlap made into one.
pub fn merged(spans: [Span]) -> List<Span> {
  claim are_apart(result)
  claim every time: Int { covers(result, time) == covers(spans, time) }
  claim every run in result {
    any span in spans { span.start == run.start }
  }

  runs = without(all_time, without(all_time, spans))
  proof edges_are_uncovered(runs)
  prove every run in runs { covers(runs, run.start) }
  runs
}

// Returns the time that `spans` cover and `taken` don't, in order.
pub fn all_without(spans: [Span], taken: [Span]) -> List<Span> {
  claim are_apart(result)
  claim every time: Int {
    covers(result, time) == (covers(spans, time) and not covers(taken, time))
  }

  without(all_time, without(all_time, spans) + taken)
}

pub fn total_length(spans: [Span]) -> Int { spans.sum(span => span.length()) }

pub proof fn apart_if_disjoint(first: [Span], others: [Span]) {
  require every time: Int { not (covers(first, time) and covers(others, time)) }
  claim every a in first {
    every b in others { a.end <= b.start or b.end <= a.start }
  }

  prove every a in first {
    every b in others {
      if a.overlaps(b) {
        covers(first, max(a.start, b.start)) and covers(others, max(a.start, b.start))
      }
    }
  }
}

pub proof fn edges_are_uncovered(spans: [Span]) {
  require are_apart(spans)
  claim every span in spans {
    not covers(spans, span.start - 1) and not covers(spans, span.end)
  }
}

pub proof fn lie_in_one(parts: [Span], spans: [Span]) {
  require every time: Int {
    if covers(parts, time) { covers(spans, time) }
  }

  claim if are_apart(spans) {
    every part in parts {
      every span in spans {
        if span.overlaps(part) { span.contains(part) }
      }
    }
  }

  if are_apart(spans) { edges_are_uncovered(spans) }
}
