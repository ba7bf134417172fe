// Helpers that several modules' tests share.
import random
import ./names { Name }
import ./spans { Millis, Span }
import ./words { Entry, Spelling, Word }

pub fn span(start: Millis, end: Millis) -> Span { Span { start, end } }

// Reads words that are written as "100:we 400:sailed".
pub fn timed(text: Str) -> List<Word> {
  text.words().map(word => {
    (at, some(spelling)) = word.cut(':') else panic("a word needs a time")
    Word { at: at.to_int() else panic("a time is a number"), text: Spelling(spelling) }
  })
}

// Writes words in the form that `timed` reads.
pub fn timed_text(sent: [Word]) -> Text { sent.map(word => "{word.at}:{word.text}").join(" ") }

pub fn written_by(by: Name, text: Str) -> List<Entry> {
  timed(text).map(word => Entry { at: word.at, text: word.text, by })
}

// Returns words that have nothing to do with what was spoken. There are only three spellings, so
// some match by chance.
pub fn made_up_words(edit rng: random.Rng, stretch: Span, max_spacing: Int) -> List<Word> {
  var made_up = List<Word>(), at = stretch.start + rng.below(max_spacing)
  while at < stretch.end {
    made_up.push(Word { at, text: Spelling("x{rng.below(3)}") })
    at += rng.below(max_spacing)
  }

  made_up
}
