// Timed words, as a volunteer sends them and as the joined transcript keeps them.
import unicode
import ./names { Name }
import ./spans { Millis }

const max_word_size = 100

// Braces are kept for the transcript's own marks, so that no word can pass for one.
pub type Spelling = Text where is_spelling(it)

fn is_spelling(text: Str) -> Bool {
  1 <= text.size <= max_word_size
    and text.chars.all(c => not (c.is_space() or c.is_unsafe_to_print() or c is '{' | '}'))
}

// `at` is when the word begins.
pub data Word { at: Millis, text: Spelling }

// A word in the joined transcript. `by` is whoever wrote it first.
pub data Entry { at: Millis, text: Spelling, by: Name, is_disputed: Bool = false }

pub spec fn are_in_order(entries: [Entry]) -> Bool {
  every j in 0..entries.size {
    every i in 0..j { entries[i].at <= entries[j].at }
  }
}

pub spec fn are_sent_in_order(sent: [Word]) -> Bool {
  every j in 0..sent.size {
    every i in 0..j { sent[i].at <= sent[j].at }
  }
}

pub spec fn are_alike(entry: Entry, word: Word) -> Bool {
  key(entry.text) == key(word.text) and -1000 <= entry.at - word.at <= 1000
}

// Two spellings are the same word if they have the same key. Case and the punctuation around a word
// are a matter of style, and depend on where a volunteer's stretch happened to begin.
pub fn key(text: Str) -> Text {
  word = unicode.trim_where(text, c => is_sentence_punctuation(c))
  point = if has_decimal_point_before(word, text) { "." } else { "" }
  unicode.name_key("{point}{word}".replace("’", "'"))
}

// The point in ".5" is part of the number, but the dots in "...5" aren't.
fn has_decimal_point_before(word: Str, text: Str) -> Bool {
  word.first_chars(1).chars.any(c => unicode.is_digit(c))
    and text.contains(".{word}")
    and not text.contains("..{word}")
}

// This leaves out signs that change what a word means, such as % and $.
fn is_sentence_punctuation(c: Char) -> Bool {
  c is '.' | ',' | ';' | ':' | '!' | '?' | '"' | '\'' | '(' | ')' | '“' | '”' | '„' | '‘' | '’'
    | '«' | '»' | '…' | '—' | '¿' | '¡' | '。' | '、' | '，' | '！' | '？' | '،' | '؟' | '।'
}
