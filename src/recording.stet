// What the archivist says about an interview's recording, and where to cut it.
import server/store
import ./rejection { Rejection }
import ./spans { Millis, Span, covers, second }

const max_pauses = 100_000
const max_private_passages = 1_000

const min_piece = 30 * second
const usual_piece = 60 * second
const max_piece = 90 * second

const min_overlap = 2 * second
const usual_overlap = 3 * second
const max_overlap = 8 * second

pub type Recording {
  pub readonly whole: Span,
  pub readonly pauses: List<Millis>,
  pub readonly private: List<Span>,
}

pub Recording is store.Row

// The pauses and the private passages may come in any order, and may repeat or overlap.
pub fn Recording.new(duration: Millis, pauses: [Millis], private: [Span]) -> Recording {
  claim if succeeds { result.whole.start == 0 and result.whole.end == duration }
  claim if succeeds { result.private == private }

  whole = spans.between(0, duration) else fail Rejection.bad
  if pauses.size > max_pauses or private.size > max_private_passages { fail Rejection.full }
  if pauses.any(pause => pause > duration) { fail Rejection.outside }
  if private.any(passage => passage.end > duration) { fail Rejection.outside }
  Recording { whole, pauses: pauses.sorted(), private }
}

// ## Privacy

pub spec fn Recording.is_permitted(self, time: Int) -> Bool {
  @whole.start <= time < @whole.end and not covers(@private, time)
}

pub fn Recording.permits(self, span: Span) -> Bool {
  claim result == every time in span.start..span.end { @is_permitted(time) }

  prove every passage in @private {
    if passage.overlaps(span) { not @is_permitted(max(passage.start, span.start)) }
  }

  @whole.contains(span) and not @private.any(passage => passage.overlaps(span))
}

pub proof fn Recording.permits_each(self, spans: [Span]) {
  require every time: Int {
    if covers(spans, time) { @is_permitted(time) }
  }

  claim every span in spans { @permits(span) }
}

pub fn Recording.restrict(edit self, span: Span) {
  claim @whole == old @whole and @pauses == old @pauses
  claim if fails { self == old self }
  claim succeeds == (old self).may_restrict(span)
  claim if succeeds {
    every time: Int {
      @is_permitted(time) == ((old self).is_permitted(time) and not span.has(time))
    }
  }

  if not @whole.contains(span) { fail Rejection.outside }
  @set_private(spans.merged(@private + [span]))
}

pub fn Recording.permit(edit self, span: Span) {
  claim @whole == old @whole and @pauses == old @pauses
  claim if fails { self == old self }
  claim succeeds == (old self).may_permit(span)
  claim if succeeds {
    every time: Int {
      @is_permitted(time) == ((old self).is_permitted(time) or span.has(time))
    }
  }

  if not @whole.contains(span) { fail Rejection.outside }
  @set_private(spans.all_without(@private, [span]))
}

pub spec fn Recording.may_restrict(self, span: Span) -> Bool {
  @whole.contains(span) and spans.merged(@private + [span]).size <= 1_000
}

pub spec fn Recording.may_permit(self, span: Span) -> Bool {
  @whole.contains(span) and spans.all_without(@private, [span]).size <= 1_000
}

fn Recording.set_private(edit self, take private: List<Span>) {
  if private.size > max_private_passages { fail Rejection.full }
  @private = private
}

// Widens a span to reach from `start` to `end`, but stops short at a private passage or at an end
// of the recording. Every span that's grown from another comes from here.
pub fn Recording.widen(self, span: Span, start: Int, end: Int) -> Span {
  claim result.contains(span)
  claim result.start >= min(start, span.start) and result.end <= max(end, span.end)
  claim if @permits(span) { @permits(result) }
  claim if @permits(span) {
    (result.start <= start or not @is_permitted(result.start - 1))
      and (result.end >= end or not @is_permitted(result.end))
  }

  var first = max(start, @whole.start), last = min(end, @whole.end)
  for passage in @private {
    if passage.end <= span.start { first = max(first, passage.end) }
    if passage.start >= span.end { last = min(last, passage.start) }
  }

  Span { start: min(first, span.start), end: max(last, span.end) }
}

// ## Cutting

// Returns the start of `span`, up to the pause that's nearest to a minute in. A short span is kept
// whole.
pub fn Recording.first_piece(self, span: Span) -> Span {
  claim result.start == span.start and result.end <= span.end
  claim result.length() <= 90_000 and (result == span or result.length() >= 30_000)

  if span.length() <= max_piece { return span }
  usual_end = span.start + usual_piece
  end = @best_pause(span.start + min_piece, usual_end, span.start + max_piece) else usual_end
  Span { start: span.start, end }
}

// Adds an overlap before a span, which begins at a pause if there's one near.
pub fn Recording.with_lead_in(self, span: Span) -> Span {
  usual_start = span.start - usual_overlap
  start = @best_pause(span.start - max_overlap, usual_start, span.start - min_overlap)
  @widen(span, start else usual_start, span.end)
}

// Adds an overlap after a span, which ends at a pause if there's one near.
pub fn Recording.with_run_out(self, span: Span) -> Span {
  usual_end = span.end + usual_overlap
  end = @best_pause(span.end + min_overlap, usual_end, span.end + max_overlap)
  @widen(span, span.start, end else usual_end)
}

fn Recording.best_pause(self, earliest: Int, ideal: Int, latest: Int) -> Int? {
  claim if result is some(pause) { earliest <= pause <= latest }

  @pauses.filter(pause => earliest <= pause <= latest).min_by(pause => (pause - ideal).abs())
}
