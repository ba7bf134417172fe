// What a volunteer sends back for a task.
import ./rejection { Rejection }
import ./spans { Span }
import ./words { Word, are_sent_in_order }

pub const max_words = 1_000

// `span` is the time that the volunteer listened to, and `words` are all that begin in it.
pub type Submission { pub readonly span: Span, pub readonly words: List<Word> }
  claim every word in @words { @span.has(word.at) }
  claim are_sent_in_order(@words)
  claim @words.size <= max_words

pub fn Submission.new(span: Span, words: [Word]) -> Submission {
  claim if succeeds { result.span == span and result.words == words }

  if words.size > max_words { fail Rejection.full }
  if not words.all(word => span.has(word.at)) { fail Rejection.outside }
  if not words.map(word => word.at).is_sorted() { fail Rejection.order }
  Submission { span, words }
}
