// Helpers that several modules' tests share.
import ./names { Name }
import ./spans { Millis, Span }
import ./words { Entry, Spelling, Word }

pub fn span(start: Millis, end: Millis) -> Span { Span { start, end } }

// Reads words that are written as "100:we 400:sailed".
pub fn timed(text: Str) -> List<Word> {
  text.words().map(word => {
    (at, some(spelling)) = word.cut(':') else panic("a word needs a time")
    Word { at: at.to_int() else panic("a time is a number"), text: Spelling(spelling) }
  })
}

pub fn written_by(by: Name, text: Str) -> List<Entry> {
  timed(text).map(word => Entry { at: word.at, text: word.text, by })
}
