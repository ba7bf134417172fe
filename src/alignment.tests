import ./helpers { span, timed, written_by }

// Shows a match as "=", an entry alone as "-", and a word alone as "+" with its time.
fn aligned(entries: Str, fresh: Str, overlap: Span = spans.all_time) -> Text {
  align(written_by("ann", entries), timed(fresh), [overlap], :closest_matches)
    .map(step => match step {
      :both(entry, _) => "={entry.text}"
      :entry_only(entry) => "-{entry.text}"
      :word_only(word, at) => "+{word.text}@{at}"
    })
    .join(" ")
}

test "the same words match, though their times and punctuation differ" {
  expect aligned("100:we 400:sailed.", "900:We 1400:sailed") == "=we =sailed."
}

test "words that are over a second apart don't match" {
  expect aligned("400:sailed", "1401:sailed") == "-sailed +sailed@1401"
}

test "words that differ are left between the matches" {
  expect aligned("0:the 300:ship 600:left", "0:the 250:sheep 400:had 600:left")
    == "=the +sheep@250 -ship +had@400 =left"
}

test "a word on a clock that's off stays between the same two matches" {
  expect aligned("1000:the 1600:left", "1700:the 2000:ship 2300:left") == "=the +ship@1600 =left"
  expect aligned("1000:the 1600:left", "300:the 600:ship 900:left") == "=the +ship@1000 =left"
}

test "a word that's repeated through the overlap isn't swallowed" {
  expect aligned(
    "600:no 1300:no 2000:no 2700:no",
    "1300:no 2000:no 2700:no 3400:no",
    span(1000, 3000),
  ) == "-no =no =no =no +no@3400"
}

test "a word matches across the overlap's edge, but not when both are outside it" {
  expect aligned("900:yes", "1100:yes", span(1000, 3000)) == "=yes"
  expect aligned("900:yes", "1100:yes", span(1000, 1050)) == "-yes +yes@1100"
}

type Tick = Int where 0 <= it <= 8
type Sample = yes | no

fn line_of(samples: [(Tick, Sample)]) -> Text {
  samples.first_items(5)
    .sorted_by(it => it.0)
    .map(((tick, word)) => "{tick * 400}:{word.name}")
    .join(" ")
}

fn counted(entry: Entry, word: Word, overlap: Span, goal: Goal) -> Int {
  if goal is :most_matches and overlap.has(entry.at) and overlap.has(word.at) { 1 } else { 0 }
}

// Tries every way to pair the words. Returns the most matches that the goal counts, and with those
// the best total for closeness.
fn best_totals(entries: [Entry], fresh: [Word], overlap: Span, goal: Goal) -> (Int, Int) {
  if entries.is_empty() or fresh.is_empty() { return (0, 0) }
  skipped = max(
    best_totals(entries[1..], fresh, overlap, goal),
    best_totals(entries, fresh[1..], overlap, goal),
  )
  distance = (entries[0].at - fresh[0].at).abs()
  if entries[0].text != fresh[0].text or distance > 1000 { return skipped }
  if not overlap.has(entries[0].at) and not overlap.has(fresh[0].at) { return skipped }
  (count, total) = best_totals(entries[1..], fresh[1..], overlap, goal)
  max(skipped, (count + counted(entries[0], fresh[0], overlap, goal), total + 2000 - distance))
}

test "no pairing is better, and times never go back" (
  first: List<(Tick, Sample)>,
  later: List<(Tick, Sample)>,
) {
  entries = written_by("ann", line_of(first))
  fresh = timed(line_of(later))
  overlap = each(spans.all_time, span(400, 2_800))
  goal = each(Goal.all)
  var count = 0, total = 0, times = List<Int>()
  for step in align(entries, fresh, [overlap], goal) {
    match step {
      :both(entry, word) => {
        count += counted(entry, word, overlap, goal)
        total += 2000 - (entry.at - word.at).abs()
        times.push(entry.at)
      }
      :entry_only(entry) => times.push(entry.at)
      :word_only(word, at) => {
        expect (at - word.at).abs() <= 1000
        times.push(at)
      }
    }
  }

  expect (count, total) == best_totals(entries, fresh, overlap, goal)
  expect times.is_sorted()
}
