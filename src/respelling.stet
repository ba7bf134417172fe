// A word and its respelling may be timed on opposite sides of a doubt's edge. If each were judged
// by its own time, both would be dropped or both kept, so they're judged at the old word's.
part of joining

// Moves each such respelling to the time of the word that it replaces.
pub fn Join.move_respellings(self, aligned: [Step]) -> List<Step> {
  claim result.size == aligned.size
  claim every j, step in result { @is_moved_if_respelling(aligned, j, step) }

  List.filled_by(aligned.size, j => @moved_if_respelling(aligned, j))
}

// Unmatched steps are in order of time, so two that are each other's nearest are side by side.
fn Join.moved_if_respelling(self, aligned: [Step], j: Int) -> Step {
  require 0 <= j < aligned.size
  claim @is_moved_if_respelling(aligned, j, result)

  :word_only(word, at) = aligned[j] else return aligned[j]
  for i in [j - 1, j + 1] {
    if aligned.get(i) is some(:entry_only(entry))
        and @may_respell(entry, word, at)
        and alignment.are_each_others_nearest(aligned, i, j) {
      return :word_only(word, entry.at)
    }
  }

  aligned[j]
}

// Whether `step` is `aligned[j]`, moved just if it respells the step before or after it.
pub spec fn Join.is_moved_if_respelling(self, aligned: [Step], j: Int, step: Step) -> Bool {
  if @moved_to(j - 1, j, aligned) is some(moved) { return step == moved }
  if @moved_to(j + 1, j, aligned) is some(moved) { return step == moved }
  aligned.get(j) == step
}

spec fn Join.moved_to(self, i: Int, j: Int, aligned: [Step]) -> Step? {
  some(:entry_only(entry)) = aligned.get(i) else return none
  some(:word_only(word, at)) = aligned.get(j) else return none
  if not (@may_respell(entry, word, at) and alignment.are_nearest(aligned, i, j)) { return none }
  Step.word_only(word, entry.at)
}

fn Join.may_respell(self, entry: Entry, word: Word, at: Millis) -> Bool {
  ((@has_last_word(entry.at) and @is_settled_outside(at))
      or (@has_last_word(at) and @is_settled_outside(entry.at)))
    and (entry.at - word.at).abs() <= alignment.tolerance
    and @covered.any(run => run.has(word.at))
}
