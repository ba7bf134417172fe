// Helpers that several modules' tests share.
import ./spans { Millis, Span }

pub fn span(start: Millis, end: Millis) -> Span { Span { start, end } }
