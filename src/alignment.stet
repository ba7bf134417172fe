// Lines up a volunteer's words with the entries that the transcript already has.
part proofs/alignment, proofs/respelling

import ./spans { Millis, Span, covers, second }
import ./submission
import ./words { Entry, Word, are_alike, are_in_order, are_sent_in_order }

// How far apart two people's times for the same word may be.
pub const tolerance = second

// What makes one line-up better than another.
pub type Goal =
  | closest_matches  // It has the best total for closeness.
  | most_matches  // It has more matches with both words in an overlap. Closeness only breaks a tie.

// This outweighs the closeness of all of a submission's words.
const overlap_bonus = 2 * tolerance * submission.max_words + 1

pub type Step =
  | both(entry: Entry, word: Word)
  | entry_only(entry: Entry)
  // `at` is the word's own time, unless that would put it on the wrong side of a matched word.
  | word_only(word: Word, at: Millis)

pub spec fn entries_of(steps: [Step]) -> [Entry] {
  steps.filter_map(step => match step {
    :both(entry, _) | :entry_only(entry) => some(entry)
    :word_only(_, _) => none
  })
}

pub spec fn words_of(steps: [Step]) -> [Word] {
  steps.filter_map(step => match step {
    :both(_, word) | :word_only(word, _) => some(word)
    :entry_only(_) => none
  })
}

pub spec fn time_of(step: Step) -> Int {
  match step {
    :both(entry, _) | :entry_only(entry) => entry.at
    :word_only(_, at) => at
  }
}

pub spec fn never_go_back(steps: [Step]) -> Bool {
  opaque
  every j in 0..steps.size {
    every i in 0..j { time_of(steps[i]) <= time_of(steps[j]) }
  }
}

// A step's time, or for an unmatched word, the time that was sent.
spec fn own_time(step: Step) -> Int {
  if step is :word_only(word, _) { word.at } else { time_of(step) }
}

spec fn may_follow(step: Step, next: Step) -> Bool {
  step is :both(_, _) or next is :both(_, _) or own_time(step) <= own_time(next)
}

// Between two matches, the entries and the words are in one order by their own times.
pub spec fn are_merged(steps: [Step]) -> Bool {
  opaque
  every k in 1..steps.size { may_follow(steps[k - 1], steps[k]) }
}

// Whether `at` is the time of an entry that the volunteer also wrote, and that the two clocks put
// on opposite sides of `word`.
pub spec fn may_move(word: Word, at: Int, entries: [Entry], fresh: [Word]) -> Bool {
  any entry in entries {
    entry.at == at and any other in fresh {
      are_alike(entry, other) and (other.at <= word.at < at or at < word.at <= other.at)
    }
  }
}

pub spec fn move_only_for_matches(steps: [Step], entries: [Entry], fresh: [Word]) -> Bool {
  opaque
  every step in steps {
    if step is :word_only(word, at) { at == word.at or may_move(word, at, entries, fresh) }
  }
}

// An entry and a word that could match are only left apart if another match lies between them.
pub spec fn miss_no_match(steps: [Step], overlaps: [Span]) -> Bool {
  opaque
  every i, first in steps {
    every j, other in steps {
      if first is :entry_only(entry)
          and other is :word_only(word, _)
          and can_match(entry, word, overlaps) {
        any k in min(i, j)..max(i, j) { steps[k] is :both(_, _) }
      }
    }
  }
}

pub spec fn can_match(entry: Entry, word: Word, overlaps: [Span]) -> Bool {
  are_alike(entry, word) and (covers(overlaps, entry.at) or covers(overlaps, word.at))
}

// No way of pairing the two sides has more matches that lie wholly in `overlaps`.
pub spec fn match_most(steps: [Step], entries: [Entry], fresh: [Word], overlaps: [Span]) -> Bool {
  opaque
  every pairs: List<(Int, Int)> {
    if is_pairing(pairs, entries, fresh, overlaps) { pairs.size <= matches_in(overlaps, steps) }
  }
}

// Each pair has the positions of an entry and a word that could match in `overlaps`, in order.
spec fn is_pairing(pairs: [(Int, Int)], entries: [Entry], fresh: [Word], overlaps: [Span]) -> Bool {
  are_rising(pairs) and every (i, j) in pairs {
    entries.get(i) is some(entry)
      and fresh.get(j) is some(word)
      and covers(overlaps, entry.at)
      and covers(overlaps, word.at)
      and are_alike(entry, word)
  }
}

spec fn are_rising(pairs: [(Int, Int)]) -> Bool {
  every k in 1..pairs.size { pairs[k - 1].0 < pairs[k].0 and pairs[k - 1].1 < pairs[k].1 }
}

pub spec fn matches_in(overlaps: [Span], steps: [Step]) -> Int {
  steps.count(
    step => step is :both(entry, word) and covers(overlaps, entry.at) and covers(overlaps, word.at)
  )
}

// Whether `steps[i]` is an unmatched entry and `steps[j]` an unmatched word, and each is the
// other's nearest between the same two matches, with no tie. A word's time is the one that was
// sent.
pub spec fn are_nearest(steps: [Step], i: Int, j: Int) -> Bool {
  opaque
  some(:entry_only(entry)) = steps.get(i) else return false
  some(:word_only(word, _)) = steps.get(j) else return false
  distance = (entry.at - word.at).abs()
  has_no_match_from(i, j, steps) and every k, step in steps {
    k == i or k == j or not has_no_match_from(i, k, steps) or match step {
      :both(_, _) => true
      :entry_only(other) => (other.at - word.at).abs() > distance
      :word_only(other, _) => (other.at - entry.at).abs() > distance
    }
  }
}

pub spec fn has_no_match_from(i: Int, j: Int, steps: [Step]) -> Bool {
  every k, step in steps {
    if min(i, j) <= k <= max(i, j) { step is not :both(_, _) }
  }
}

// What `align` promises whatever its goal is, for words that were sent in order.
pub spec fn line_up(steps: [Step], entries: [Entry], fresh: [Word], overlaps: [Span]) -> Bool {
  entries_of(steps) == entries
    and words_of(steps) == fresh
    and (every step in steps {
      if step is :both(entry, word) { can_match(entry, word, overlaps) }
    })
    and miss_no_match(steps, overlaps)
    and move_only_for_matches(steps, entries, fresh)
    and if are_in_order(entries) { never_go_back(steps) and are_merged(steps) }
}

// As much of that as still holds once a word has been moved to an entry's time.
pub spec fn are_made_of(steps: [Step], entries: [Entry], fresh: [Word]) -> Bool {
  entries_of(steps) == entries and words_of(steps) == fresh and every step in steps {
    match step {
      :both(entry, word) => are_alike(entry, word)
      :entry_only(_) => true
      :word_only(word, at) =>
        at == word.at or (-1000 <= at - word.at <= 1000 and any entry in entries { entry.at == at })
    }
  }
}

// Both lists are in order of time. A pair can match only if one of the two is in an overlap, which
// is time that both the volunteer and the transcript have covered.
pub fn align(entries: [Entry], fresh: [Word], overlaps: [Span], goal: Goal) -> List<Step> {
  // Each entry and each word is in exactly one step, and they keep their order.
  claim entries_of(result) == entries
  claim words_of(result) == fresh
  claim every step in result {
    if step is :both(entry, word) { can_match(entry, word, overlaps) }
  }

  claim miss_no_match(result, overlaps)
  claim if goal is :most_matches and fresh.size <= submission.max_words {
    match_most(result, entries, fresh, overlaps)
  }

  claim every step in result {
    if step is :word_only(word, at) {
      at == word.at or any entry in entries { entry.at == at }
    }
  }

  // A word is only moved to keep its place beside a match, and then the times never go back.
  claim if are_in_order(entries) and are_sent_in_order(fresh) { never_go_back(result) }
  claim if are_sent_in_order(fresh) { move_only_for_matches(result, entries, fresh) }
  claim if are_in_order(entries) and are_sent_in_order(fresh) { are_merged(result) }

  entry_clues = entries.map(entry => Clue(entry.at, entry.text, overlaps, goal))
  word_clues = fresh.map(word => Clue(word.at, word.text, overlaps, goal))
  best = best_scores(entry_clues, word_clues)
  var steps = List<Step>(), i = 0, j = 0
  prove are_clues_for(entry_clues, word_clues, entries, fresh, overlaps)

  // Where the steps, the entries and the words stood after the last match.
  spec var last_step = 0, last_i = 0, last_j = 0
  while i < entries.size or j < fresh.size {
    invariant entries_of(steps) == entries[..i] and words_of(steps) == fresh[..j]
    invariant 0 <= last_i <= i <= entries.size and 0 <= last_j <= j <= fresh.size
    invariant score_at(last_i, last_j, best) == score_at(i, j, best)
    invariant are_unmatched_from(last_step, steps, entries[last_i..i], fresh[last_j..j])
    invariant miss_no_match(steps, overlaps)
    invariant score_at(0, 0, best) - score_at(i, j, best)
      <= overlap_bonus * matches_in(overlaps, steps) + 2 * tolerance * j
    invariant if are_in_order(entries) and are_sent_in_order(fresh) {
      never_go_back(steps) and come_before(steps, i, j, entries, fresh)
    }

    // An entry only goes ahead of an earlier word to be matched, or to let that word be.
    invariant if are_sent_in_order(fresh) and i > 0 and j < fresh.size {
      entries[i - 1].at <= fresh[j].at
        or score_at(i, j, best) > score_at(i, j + 1, best)
        or (last_j > 0 and are_alike(entries[i - 1], fresh[last_j - 1]))
    }

    invariant if are_sent_in_order(fresh) { move_only_for_matches(steps, entries, fresh) }
    invariant if are_in_order(entries) and are_sent_in_order(fresh) {
      are_merged(steps) and waits_only_for_match(steps, i, j, best, entries, fresh)
    }

    prove is_best_at(i, j, best, entry_clues, word_clues)
    prove is_best_at(i, j + 1, best, entry_clues, word_clues)
    prove is_best_at(i + 1, j, best, entry_clues, word_clues)
    spec before = steps
    if i < entries.size
        and j < fresh.size
        and match_score(entry_clues[i], word_clues[j]) is some(score)
        and best[i][j] == score + best[i + 1][j + 1] {
      steps.push(:both(entries[i], fresh[j]))
      i += 1
      j += 1
      spec last_step = steps.size
      spec last_i = i
      spec last_j = j
    } else if j == fresh.size
        or (i < entries.size and is_entry_next(best, i, j, entries[i].at <= fresh[j].at)) {
      steps.push(:entry_only(entries[i]))
      i += 1
    } else {
      proof has_match_if_needed(i, j, best, entry_clues, word_clues)
      at = time_between(entries, i, fresh[j].at)
      prove if are_sent_in_order(fresh) {
        at == fresh[j].at or may_move(fresh[j], at, entries, fresh)
      }

      steps.push(:word_only(fresh[j], at))
      j += 1
    }

    // This step can be pruned, but then the proof needs a much longer search.
    proof still_move_only_for_matches(before, steps, entries, fresh)
    proof still_merged(before, steps)
    prove are_unmatched_from(last_step, steps, entries[last_i..i], fresh[last_j..j])
    proof no_match_without_gain(last_i, last_j, i, j, best, entry_clues, word_clues)
    prove every a in last_i..i {
      every b in last_j..j { not can_match(entries[a], fresh[b], overlaps) }
    }

    proof still_miss_no_match(
      before,
      steps,
      last_step,
      entries[last_i..i],
      fresh[last_j..j],
      overlaps,
    )
  }

  prove every pairs: List<(Int, Int)> {
    if goal is :most_matches and is_pairing(pairs, entries, fresh, overlaps) {
      overlap_bonus * pairs.size <= score_at(0, 0, best)
    }
  } by {
    scores_each_pair(pairs, 0, 0, best, entry_clues, word_clues)
  }

  steps
}

// Whether an unmatched entry and word, which are side by side, are each other's nearest.
pub fn are_each_others_nearest(steps: [Step], i: Int, j: Int) -> Bool {
  require i == j - 1 or i == j + 1
  claim result == are_nearest(steps, i, j)

  some(:entry_only(entry)) = steps.get(i) else return false
  some(:word_only(word, _)) = steps.get(j) else return false
  start = steps[..i].find_last_where(step => step is :both(_, _)) else 0
  for k in start..steps.size {
    other_distance = match steps[k] {
      :both(_, _) if k > i => break
      :entry_only(other) if k != i => other.at - word.at
      :word_only(other, _) if k != j => other.at - entry.at
      :both(_, _) | :entry_only(_) | :word_only(_, _) => continue
    }

    if other_distance.abs() <= (entry.at - word.at).abs() { return false }
  }

  true
}

// What a match is judged by.
data Clue { at: Millis, key: Text, is_in_overlap: Bool, may_earn_bonus: Bool }

fn Clue.new(at: Millis, text: Str, overlaps: [Span], goal: Goal) -> Clue {
  is_in_overlap = overlaps.any(overlap => overlap.has(at))
  Clue {
    at,
    key: words.key(text),
    is_in_overlap,
    may_earn_bonus: is_in_overlap and goal is :most_matches,
  }
}

// A closer pair scores more. Otherwise a run of "no no no" that crosses the overlap's edge could be
// shifted by a word to gain one more match, which would lose that word. If the goal is the most
// matches, a pair that lies wholly in the overlaps gets the bonus too.
fn match_score(a: Clue, b: Clue) -> Int? {
  distance = (a.at - b.at).abs()
  if distance <= tolerance and (a.is_in_overlap or b.is_in_overlap) and a.key == b.key {
    2 * tolerance - distance + if a.may_earn_bonus and b.may_earn_bonus { overlap_bonus } else { 0 }
  } else {
    none
  }
}

// `result[i][j]` is the best total for aligning `entries[i..]` with `fresh[j..]`.
fn best_scores(entries: [Clue], fresh: [Clue]) -> List<List<Int>> {
  claim is_filled_from(0, result, entries, fresh)

  var best = List.filled(entries.size + 1, List.filled(fresh.size + 1, 0))
  for i, entry in reverse entries {
    invariant is_filled_from(i, best, entries, fresh)

    for j, word in reverse fresh {
      invariant is_filled_from(i + 1, best, entries, fresh)
      invariant every k in j..fresh.size { is_best_at(i, k, best, entries, fresh) }

      best[i][j] = max(best[i + 1][j], best[i][j + 1])
      if match_score(entry, word) is some(score) {
        best[i][j] = max(best[i][j], score + best[i + 1][j + 1])
      }
    }
  }

  best
}

// Of an entry and a word that don't match each other, one that's needed for a later match waits.
// Otherwise the earlier goes first.
fn is_entry_next(best: [List<Int>], i: Int, j: Int, is_entry_earlier: Bool) -> Bool {
  if best[i + 1][j] == best[i][j + 1] { is_entry_earlier } else { best[i + 1][j] > best[i][j + 1] }
}

// Moves a time as little as it takes to fit just before `entries[next]`.
fn time_between(entries: [Entry], next: Int, time: Millis) -> Millis {
  if next > 0 and time < entries[next - 1].at { return entries[next - 1].at }
  if next < entries.size and time > entries[next].at { return entries[next].at }
  time
}
