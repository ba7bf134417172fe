// Timed words, as a volunteer sends them and as the joined transcript keeps them.
import unicode
import server/store
import ./names { Name }
import ./spans { Millis }

const max_word_size = 100

// Braces are kept for the transcript's own marks, so that no word can pass for one.
pub type Spelling = Text where is_spelling(it)

fn is_spelling(text: Str) -> Bool {
  1 <= text.size <= max_word_size
    and text.chars.all(c => not (c.is_space() or c.is_unsafe_to_print() or c is '{' | '}'))
}

// `at` is when the word begins.
pub data Word { at: Millis, text: Spelling }

// A word in the joined transcript. `by` is whoever wrote it first. It's marked if someone who
// listened to the same time didn't write it, until a review decides.
pub data Entry { at: Millis, text: Spelling, by: Name, is_marked: Bool = false }

pub Entry is store.Row { is_marked as "is_disputed" }

pub spec fn are_in_order(entries: [Entry]) -> Bool {
  every j in 0..entries.size {
    every i in 0..j { entries[i].at <= entries[j].at }
  }
}

pub spec fn are_sent_in_order(sent: [Word]) -> Bool {
  every j in 0..sent.size {
    every i in 0..j { sent[i].at <= sent[j].at }
  }
}

pub spec fn are_alike(entry: Entry, word: Word) -> Bool {
  key(entry.text) == key(word.text) and -1000 <= entry.at - word.at <= 1000
}

// Two spellings are the same word if they have the same key. Case and the punctuation around a word
// are a matter of style, and depend on where a volunteer's stretch happened to begin.
pub fn key(text: Str) -> Text {
  (opening, rest) = unicode.split_prefix_where(text, c => punctuation.has(c))
  (word, _) = unicode.split_suffix_where(rest, c => punctuation.has(c))
  unicode.name_key("{decimal_point(opening, word)}{word}".replace("’", "'"))
}

// These are the full stop and the raised point, in each of their forms.
const decimal_points: List<Text> = [".", "．", "﹒", "․", "\u{b7}", "\u{387}", "・", "･"]

// The point in ".5" is part of the number, but the dots in "...5" aren't. Returns "" if there's
// none.
fn decimal_point(opening: Str, word: Str) -> Text {
  if not word.first_chars(1).chars.any(c => unicode.is_digit(c)) { return "" }
  decimal_points.first_where(point => {
    opening.strip_suffix(point) is some(before) and not before.ends_with(point)
  }) else ""
}

// The quotation marks and sentence punctuation of every script. This leaves out whatever changes a
// word's meaning, such as hyphens, square brackets, % and $.
const punctuation: Set<Char> = with_other_forms(
  Set.of(
    chars_with("Quotation_Mark")
      + chars_with("Terminal_Punctuation")
      + unlisted_punctuation.join("").char_list()
  )
)

// Those two Unicode properties leave these out.
const unlisted_punctuation: List<Text> = [
  "()﴾﴿",  // parentheses
  "〈〉《》⸜⸝❮❯\u{275b}\u{275c}\u{275d}\u{275e}\u{5f3}\u{5f4}",  // quotation marks
  "¿¡⸘\u{1e95e}\u{1e95f}",  // marks that open a sentence
  "՛՜՝՞",  // Armenian's comma and marks of tone
  "…⋯᠁·・",  // ellipses and raised points
  "—―⸺⸻",  // long dashes
]

// Adds the full-width, small and vertical forms of these marks.
fn with_other_forms(marks: Set<Char>) -> Set<Char> {
  forms = chars_with("Punctuation").filter(c => unicode.nfkc("{c}").chars.all(it => marks.has(it)))
  marks.union(Set.of(forms))
}

fn chars_with(property: Str) -> List<Char> {
  ranges = unicode.property_ranges(property) else panic("it's one of Unicode's properties")
  var chars = List<Char>()
  for range in ranges.chunks(2) {
    for code in range[0]..=range[1] {
      chars.push(Char.of(u32(code)) else panic("it's a character"))
    }
  }

  chars
}
