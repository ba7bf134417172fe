# Notes

## Open questions about the spec
None.

## Rules that must always hold
1. Nobody is asked to listen to a private passage, and no word is kept or shown for one. For a
   `RESTRICT`, that holds from its `OK` until the time is permitted again.
2. A word that two neighbors both wrote in their overlap appears once. So does a word that a reviewer
   respells across the edge of their doubt, at the old word's time, if README.md's rule pairs the two.
3. No word that's sent is lost, unless a reviewer overrules it, its time is restricted, or it lands in
   its own review's context.
4. A disagreement between two transcriptions is marked, and every mark stays until it's reviewed or its
   time is restricted. A review never removes, respells or unmarks a word outside its own doubt.
5. An interview is finished only when every moment that's permitted now is covered, and every doubt has
   been reviewed or restricted, including those that `REOPEN` raised.
6. Work that's left undone is always offered again, and two people aren't given the same work at once,
   apart from the overlap.
7. Each person is credited for just the time that they transcribed, less any that has been restricted since.
8. Once the server has said `OK`, the work is kept, except in time that's later restricted, and sending it
   again doesn't count it twice.
9. Reviews never go round in a circle. If every task is sent back whole and accepted, and nothing more
   is reopened, the interview gets finished, whatever the words are.
10. A volunteer is shown no words but those in the stretch of a review that they hold.
11. Nobody's work is refused because of the words that someone else wrote.
12. `RESTRICT`, `PERMIT` and `REOPEN` change no word, mark, credit, doubt or settled time outside their
    span, and `REOPEN` changes no word, mark or credit inside it either.
13. A whole review of transcribed time that sends back just its draft's words, in order and each within
    1 s of its time there, adds and removes none.

## Other rules
- The oldest unfinished interview goes first. Within one, reviews go before gaps, and earlier before
  later. Someone who holds a task gets it again from `TAKE`, whichever interview they name.
- Work of over 90 s is cut at the pause that's nearest to 60 s in, from 30 s to 90 s, or else at 60 s.
- An overlap reaches to a pause 2 s to 8 s away, or else is 3 s. It stops at a private passage.
- Of two words that match, the first to arrive keeps its time and spelling. Words never match across a
  private passage.
- A full-width or raised point before a digit, as in `．５` or `·5`, is a decimal point too, and only
  matches the same kind of point. An en dash counts as a hyphen, `【】` and `〔〕` as square brackets, and
  `《》` and `〈〉` as quotation marks.
- A join that overlaps by less than 2 s is in doubt, even if no words differ.
- A doubt reaches 1 s beyond its words, unless `REOPEN` raised it. The words that one submission marks
  within 8 s of each other make one doubt.
- A word that was sent for untranscribed time is marked if it has to move to keep its place among the
  matched words.
- A rival raises its doubt even if the reviewer removes the marked word, or respells the rival itself.
- Reviews that were saved before the server kept track of settled time count as having settled nothing.
- A span sent with no words counts as silence, and is covered.
- A passage credits everyone who transcribed its time, even if a review overruled their words. A
  passage of over 90 s with credit is broken at pauses.
- A task that has expired can't be acknowledged, even if nobody else has taken it.
- A span that ends after 24 hours is `outside` for `WORDS`, `RESTRICT`, `PERMIT` and `REOPEN`. `ADD` and
  `ACK` call such a time `bad`, and so does every command if the number doesn't fit in 63 bits.
- The quotas are 10,000 interviews, each of up to 24 hours, 100,000 pauses and 1,000 private passages, and
  1,000 words in an `ACK`. After 10,000 submissions, whoever sent them, an interview accepts only whole
  tasks. A submission still counts, and just once, after `RESTRICT` has cut or deleted its work.
- Each person may be the first to write 2,000 of a minute's words. All of an `ACK`'s words count against
  each minute within 1 s of its task, even those that match.
- A reply shows the interview as it was when the request was read, so a long one that's already being
  sent isn't changed by a `RESTRICT`.
- The server closes a connection that has signed in after an hour of silence.
- Tokens are read at startup. Both lists are required, and they can't share a name or a token.
- An archivist who's made a volunteer keeps a review that they hold, even of their own work.
- `RESTRICT` also says `withdrawn=none` if the only task that it withdraws was held by someone named `none`.
- If the data folder's journal loses its end after a kill, as it might in a bad copy, the server logs that
  and starts without those changes, even a `RESTRICT`. After a clean stop it refuses such a file.
