// What the table of best scores holds, and what follows from that for `align`.
part of alignment

spec fn score_at(i: Int, j: Int, best: [List<Int>]) -> Int {
  if 0 <= i < best.size and 0 <= j < best[i].size { best[i][j] } else { 0 }
}

spec fn is_best_at(i: Int, j: Int, best: [List<Int>], entries: [Clue], fresh: [Clue]) -> Bool {
  if not (0 <= i < entries.size and 0 <= j < fresh.size) { return true }
  skipped = max(score_at(i + 1, j, best), score_at(i, j + 1, best))
  score = match_score(entries[i], fresh[j]) else return score_at(i, j, best) == skipped
  score_at(i, j, best) == max(skipped, score + score_at(i + 1, j + 1, best))
}

spec fn is_filled_from(first: Int, best: [List<Int>], entries: [Clue], fresh: [Clue]) -> Bool {
  best.size == entries.size + 1
    and (every row in best { row.size == fresh.size + 1 and row[fresh.size] == 0 })
    and (every score in best[entries.size] { score == 0 })
    and every i in first..entries.size {
      every j in 0..fresh.size { is_best_at(i, j, best, entries, fresh) }
    }
}

spec fn are_clues_for(
  entry_clues: [Clue],
  word_clues: [Clue],
  entries: [Entry],
  fresh: [Word],
  overlaps: [Span],
) -> Bool {
  entry_clues.size == entries.size and word_clues.size == fresh.size and every i, entry in entries {
    every j, word in fresh {
      (match_score(entry_clues[i], word_clues[j]) is not none) == can_match(entry, word, overlaps)
    }
  }
}

proof fn scores_never_rise(
  i: Int,
  j: Int,
  end_i: Int,
  end_j: Int,
  best: [List<Int>],
  entries: [Clue],
  fresh: [Clue],
) {
  require is_filled_from(0, best, entries, fresh)
  require 0 <= i <= end_i <= entries.size and 0 <= j <= end_j <= fresh.size
  claim score_at(i, j, best) >= score_at(end_i, end_j, best)
  decreases end_i - i + end_j - j

  if i < end_i {
    scores_never_rise(i + 1, j, end_i, end_j, best, entries, fresh)
  } else if j < end_j {
    scores_never_rise(i, j + 1, end_i, end_j, best, entries, fresh)
  }
}

// A match among entries and words that were skipped would have added to the score.
proof fn no_match_without_gain(
  i: Int,
  j: Int,
  end_i: Int,
  end_j: Int,
  best: [List<Int>],
  entries: [Clue],
  fresh: [Clue],
) {
  require is_filled_from(0, best, entries, fresh)
  require 0 <= i <= end_i <= entries.size and 0 <= j <= end_j <= fresh.size
  require score_at(i, j, best) == score_at(end_i, end_j, best)
  claim every a in i..end_i {
    every b in j..end_j { match_score(entries[a], fresh[b]) is none }
  }

  prove every a in i..end_i {
    every b in j..end_j { match_score(entries[a], fresh[b]) is none }
  } by {
    scores_never_rise(i, j, a, b, best, entries, fresh)
    scores_never_rise(a + 1, b + 1, end_i, end_j, best, entries, fresh)
  }
}

// The best score has a bonus for each of these pairs.
proof fn scores_each_pair(
  pairs: [(Int, Int)],
  i: Int,
  j: Int,
  best: [List<Int>],
  entries: [Clue],
  fresh: [Clue],
) {
  require is_filled_from(0, best, entries, fresh), are_rising(pairs)
  require 0 <= i <= entries.size and 0 <= j <= fresh.size
  require if pairs.first() is some((a, b)) { i <= a and j <= b }
  require every (a, b) in pairs {
    0 <= a < entries.size
      and 0 <= b < fresh.size
      and match_score(entries[a], fresh[b]) is some(score)
      and score >= overlap_bonus
  }

  claim overlap_bonus * pairs.size <= score_at(i, j, best)
  decreases pairs.size

  if pairs.first() is some((a, b)) {
    scores_never_rise(i, j, a, b, best, entries, fresh)
    scores_each_pair(pairs[1..], a + 1, b + 1, best, entries, fresh)
  } else {
    scores_never_rise(i, j, entries.size, fresh.size, best, entries, fresh)
  }
}

// If skipping `entries[i]` would lower the score, it matches one of the words after `fresh[j]`.
proof fn has_match_if_needed(i: Int, j: Int, best: [List<Int>], entries: [Clue], fresh: [Clue]) {
  require is_filled_from(0, best, entries, fresh)
  require 0 <= i <= entries.size and 0 <= j < fresh.size
  claim if i < entries.size and score_at(i, j + 1, best) > score_at(i + 1, j + 1, best) {
    any k in j + 1..fresh.size { match_score(entries[i], fresh[k]) is not none }
  }

  decreases fresh.size - j

  if j + 1 < fresh.size { has_match_if_needed(i, j + 1, best, entries, fresh) }
}

// `steps[first..]` are those since the last match, and are made of these entries and words.
spec fn are_unmatched_from(first: Int, steps: [Step], entries: [Entry], fresh: [Word]) -> Bool {
  0 <= first <= steps.size
    and (first == 0 or steps[first - 1] is :both(_, _))
    and every k in first..steps.size {
      match steps[k] {
        :both(_, _) => false
        :entry_only(entry) => entries.has(entry)
        :word_only(word, _) => fresh.has(word)
      }
    }
}

proof fn still_miss_no_match(
  before: [Step],
  steps: [Step],
  first: Int,
  entries: [Entry],
  fresh: [Word],
  overlaps: [Span],
) {
  require steps.size == before.size + 1 and steps[..before.size] == before
  require miss_no_match(before, overlaps), are_unmatched_from(first, steps, entries, fresh)
  require every entry in entries {
    every word in fresh { not can_match(entry, word, overlaps) }
  }

  claim miss_no_match(steps, overlaps)
}

proof fn still_move_only_for_matches(
  before: [Step],
  steps: [Step],
  entries: [Entry],
  fresh: [Word],
) {
  require steps.size == before.size + 1 and steps[..before.size] == before
  claim if move_only_for_matches(before, entries, fresh)
      and (if steps[before.size] is :word_only(word, at) {
        at == word.at or may_move(word, at, entries, fresh)
      }) {
    move_only_for_matches(steps, entries, fresh)
  }
}

// No step is later than the next one can be, whether that's `entries[i]` or `fresh[j]`.
spec fn come_before(steps: [Step], i: Int, j: Int, entries: [Entry], fresh: [Word]) -> Bool {
  every step in steps {
    (not (0 <= i < entries.size) or time_of(step) <= entries[i].at)
      and (not (0 <= j < fresh.size)
        or time_of(step) <= fresh[j].at
        or (0 < i <= entries.size and time_of(step) <= entries[i - 1].at))
  }
}

// The last step is a match, or is no later than what's left of each side, unless that's kept back
// to be matched.
spec fn waits_only_for_match(
  steps: [Step],
  i: Int,
  j: Int,
  best: [List<Int>],
  entries: [Entry],
  fresh: [Word],
) -> Bool {
  last = steps.last() else return true
  match last {
    :both(_, _) => true
    :entry_only(entry) => entries.get(i - 1) == entry
      and (not (0 <= j < fresh.size)
        or entry.at <= fresh[j].at
        or score_at(i, j, best) > score_at(i, j + 1, best))
    :word_only(word, _) => fresh.get(j - 1) == word
      and (not (0 <= i < entries.size)
        or word.at <= entries[i].at
        or score_at(i, j, best) > score_at(i + 1, j, best))
  }
}

// If the words are like the entries from `first` on, one for one, there are as many matches as
// words.
pub proof fn match_a_run(
  first: Int,
  steps: [Step],
  entries: [Entry],
  fresh: [Word],
  overlaps: [Span],
) {
  require match_most(steps, entries, fresh, overlaps)
  require every k, word in fresh {
    entries.get(first + k) is some(entry)
      and covers(overlaps, entry.at)
      and covers(overlaps, word.at)
      and are_alike(entry, word)
  }

  claim fresh.size <= matches_in(overlaps, steps)

  prove is_pairing(range_list(0, fresh.size).map(k => (first + k, k)), entries, fresh, overlaps)
}
