// Times within a recording, and stretches between two of them.

pub const second = 1_000
pub const max_duration = 24 * 60 * 60 * second

// Milliseconds from the start of a recording.
pub type Millis = Int where 0 <= it <= max_duration

// A span includes its start, but not its end.
pub data Span { start: Millis, end: Millis } where start < end

// Returns none if there's no time between the two.
pub fn between(start: Millis, end: Millis) -> Span? {
  if start < end { Span { start, end } } else { none }
}
