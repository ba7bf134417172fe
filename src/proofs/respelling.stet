// Why it's enough to look at the steps on each side of a word, and what moving it leaves alone.
part of alignment

// A step between the two would be at least as near to one of them.
pub proof fn nearest_are_neighbors(steps: [Step], i: Int, j: Int) {
  claim if are_merged(steps) and are_nearest(steps, i, j) { i == j - 1 or i == j + 1 }
}

proof fn still_merged(before: [Step], steps: [Step]) {
  require steps.size == before.size + 1 and steps[..before.size] == before
  claim if are_merged(before)
      and (before.is_empty() or may_follow(before[before.size - 1], steps[before.size])) {
    are_merged(steps)
  }
}

// The two lists differ only in where their unmatched words land.
spec fn differ_only_in_times(aligned: [Step], steps: [Step]) -> Bool {
  steps.size == aligned.size and every j, step in aligned {
    steps[j] == step
      or (step is :word_only(word, _) and steps[j] is :word_only(other, _) and other == word)
  }
}

proof fn keep_both_sides(aligned: [Step], steps: [Step]) {
  require differ_only_in_times(aligned, steps)
  claim entries_of(steps) == entries_of(aligned) and words_of(steps) == words_of(aligned)

  if steps.size > 0 {
    keep_both_sides(aligned[..steps.size - 1], steps[..steps.size - 1])
  }
}

pub spec fn move_only_to_neighbors(aligned: [Step], steps: [Step]) -> Bool {
  steps.size == aligned.size and every j, step in aligned {
    steps[j] == step
      or is_moved_to(j - 1, j, aligned, steps)
      or is_moved_to(j + 1, j, aligned, steps)
  }
}

spec fn is_moved_to(i: Int, j: Int, aligned: [Step], steps: [Step]) -> Bool {
  aligned.get(i) is some(:entry_only(entry))
    and aligned.get(j) is some(:word_only(word, _))
    and steps.get(j) == some(:word_only(word, entry.at))
    and -1000 <= entry.at - word.at <= 1000
}

pub proof fn still_made_of(aligned: [Step], steps: [Step], entries: [Entry], fresh: [Word]) {
  require are_made_of(aligned, entries, fresh), move_only_to_neighbors(aligned, steps)
  claim are_made_of(steps, entries, fresh)
  claim if never_go_back(aligned) { never_go_back(steps) }

  keep_both_sides(aligned, steps)
}
