// Lines up a volunteer's words with the entries that the transcript already has.
import ./spans { Millis, Span, second }
import ./words { Entry, Word }

// How far apart two people's times for the same word may be.
pub const tolerance = second

pub type Step =
  | both(entry: Entry, word: Word)
  | entry_only(entry: Entry)
  // `at` is the word's own time, unless that would put it on the wrong side of a matched word.
  | word_only(word: Word, at: Millis)

pub spec fn entries_of(steps: [Step]) -> [Entry] {
  steps.filter_map(step => match step {
    :both(entry, _) | :entry_only(entry) => some(entry)
    :word_only(_, _) => none
  })
}

pub spec fn words_of(steps: [Step]) -> [Word] {
  steps.filter_map(step => match step {
    :both(_, word) | :word_only(word, _) => some(word)
    :entry_only(_) => none
  })
}

// Both lists are in order of time. A pair can match only if one of the two is in an overlap, which
// is time that both the volunteer and the transcript have covered.
pub fn align(entries: [Entry], fresh: [Word], overlaps: [Span]) -> List<Step> {
  // Each entry and each word is in exactly one step, and they keep their order.
  claim entries_of(result) == entries
  claim words_of(result) == fresh
  claim every step in result {
    if step is :both(entry, word) {
      words.key(entry.text) == words.key(word.text) and -1000 <= entry.at - word.at <= 1000
    }
  }

  claim every step in result {
    if step is :word_only(word, at) {
      at == word.at or any entry in entries { entry.at == at }
    }
  }

  entry_clues = entries.map(entry => Clue(entry.at, entry.text, overlaps))
  word_clues = fresh.map(word => Clue(word.at, word.text, overlaps))
  best = best_scores(entry_clues, word_clues)
  var steps = List<Step>(), i = 0, j = 0
  while i < entries.size or j < fresh.size {
    invariant entries_of(steps) == entries[..i] and words_of(steps) == fresh[..j]

    if i < entries.size
        and j < fresh.size
        and match_score(entry_clues[i], word_clues[j]) is some(score)
        and best[i][j] == score + best[i + 1][j + 1] {
      steps.push(:both(entries[i], fresh[j]))
      i += 1
      j += 1
    } else if j == fresh.size
        or (i < entries.size and is_entry_next(best, i, j, entries[i].at <= fresh[j].at)) {
      steps.push(:entry_only(entries[i]))
      i += 1
    } else {
      steps.push(:word_only(fresh[j], time_between(entries, i, fresh[j].at)))
      j += 1
    }
  }

  steps
}

// What a match is judged by.
data Clue { at: Millis, key: Text, is_in_overlap: Bool }

fn Clue.new(at: Millis, text: Str, overlaps: [Span]) -> Clue {
  Clue { at, key: words.key(text), is_in_overlap: overlaps.any(overlap => overlap.has(at)) }
}

// A closer pair scores more. Otherwise a run of "no no no" could be shifted by a word to gain one
// more match, which would lose that word.
fn match_score(a: Clue, b: Clue) -> Int? {
  distance = (a.at - b.at).abs()
  if distance <= tolerance and (a.is_in_overlap or b.is_in_overlap) and a.key == b.key {
    2 * tolerance - distance
  } else {
    none
  }
}

// `result[i][j]` is the best total for aligning `entries[i..]` with `fresh[j..]`.
fn best_scores(entries: [Clue], fresh: [Clue]) -> List<List<Int>> {
  var best = List.filled(entries.size + 1, List.filled(fresh.size + 1, 0))
  for i, entry in reverse entries {
    for j, word in reverse fresh {
      best[i][j] = max(best[i + 1][j], best[i][j + 1])
      if match_score(entry, word) is some(score) {
        best[i][j] = max(best[i][j], score + best[i + 1][j + 1])
      }
    }
  }

  best
}

// Of an entry and a word that don't match each other, one that's needed for a later match waits.
// Otherwise the earlier goes first.
fn is_entry_next(best: [List<Int>], i: Int, j: Int, is_entry_earlier: Bool) -> Bool {
  if best[i + 1][j] == best[i][j + 1] { is_entry_earlier } else { best[i + 1][j] > best[i][j + 1] }
}

// Moves a time as little as it takes to fit just before `entries[next]`.
fn time_between(entries: [Entry], next: Int, time: Millis) -> Millis {
  if next > 0 and time < entries[next - 1].at { return entries[next - 1].at }
  if next < entries.size and time > entries[next].at { return entries[next].at }
  time
}
