// What the archivist says about an interview's recording.
import server/store
import ./rejection { Rejection }
import ./spans { Millis, Span }

pub type Recording {
  pub readonly whole: Span,
  pub readonly pauses: List<Millis>,
  pub readonly private: List<Span>,
}

pub Recording is store.Row

// The pauses and the private passages may come in any order, and may repeat or overlap.
pub fn Recording.new(duration: Millis, pauses: [Millis], private: [Span]) -> Recording {
  claim if succeeds { result.whole.start == 0 and result.whole.end == duration }
  claim if succeeds { result.private == private }

  whole = spans.between(0, duration) else fail Rejection.bad
  if pauses.any(pause => pause > duration) { fail Rejection.outside }
  if private.any(passage => passage.end > duration) { fail Rejection.outside }
  Recording { whole, pauses: pauses.sorted(), private }
}
