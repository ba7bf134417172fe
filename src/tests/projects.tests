// Whole projects, played out at random.
import random
import ../helpers { made_up_words, span }
import ../names { Name }
import ../spans { Span }
import ../words { Entry, Spelling, Word }
import ./fake_server { Offer, Server, server_with }
import ./simulator { Move, Project, Second, Volunteer, duration, listed, word_spacing }
import ./span_model { is_in, is_in_any, span_text }

test "however a project goes, it can be finished, and careful work gives each word once" (
  pauses: List<Second>,
  private: List<(Second, Second)>,
  moves: List<Move>,
) {
  set_time_limit(120s)
  var project = Project(pauses, private)
  for move in moves {
    project.play(move)
    _ = project.check_transcript()
  }

  text = project.finish_alone()
  if not project.has_mistakes { expect text == project.true_words() }
}

test "a word just before the end of a review that was cut short isn't lost by the next" {
  var project = Project([0], [])
  project.play(:finish_part(:ida, 1, 2))
  project.play(:take_task(:ida))
  project.play(:finish(:cy))
  project.play(:finish_part(:di, 0, 1))
  expect project.finish_alone() == project.true_words()
}

// A span's edges are given as the gaps between spoken words, and a shift that moves them off those.
type WordGap = Int where 0 <= it <= 99
type Shift = Int where -650 <= it <= 650

type Turn =
  | work(Move)
  | restrict(WordGap, WordGap)
  | permit(WordGap, WordGap)
  | reopen(WordGap, WordGap, Shift)

fn span_between(first: WordGap, second: WordGap, shift: Shift) -> Span? {
  edge = word_spacing / 2 + shift
  spans.between(min(first, second) * word_spacing + edge, max(first, second) * word_spacing + edge)
}

test "an archivist changes only the span that they name, and careful work gives each word once" (
  pauses: List<Second>,
  turns: List<Turn>,
  shift: Shift?,
) {
  set_time_limit(120s)
  var project = Project(pauses, [])
  for turn in turns {
    match turn {
      :work(move) => project.play(move)
      :restrict(from, to) => project.restrict(span_between(from, to, shift else 0) else continue)
      :permit(from, to) => project.permit(span_between(from, to, shift else 0) else continue)
      :reopen(from, to, by) => project.reopen(span_between(from, to, by) else continue)
    }

    _ = project.check_transcript()
  }

  text = project.finish_alone()

  // If an edge is beside a word, it's the clocks that decide which side the word is on.
  if not project.has_mistakes and shift is none { expect text == project.true_words() }
}

// Returns a copy of the server in which every word outside `visible` is a different one.
fn Server.with_other_words(self, visible: [Span]) -> Server {
  var other = copy self
  entries = @entries().map(entry => {
    if is_in_any(entry.at, visible) { entry } else { Entry { ..entry, text: "secret", by: "zed" } }
  })

  other.state.replace_entries("rosa", spans.all_time, entries)
  other
}

test "no reply to a volunteer depends on a word outside the review that they hold" (
  moves: List<Move>,
  is_late: Bool,
) {
  set_time_limit(120s)
  var project = Project([], [])
  for move in [Move.finish(:ann), :mishear(:bo)] + moves { project.play(move) }
  for who in [Volunteer.cy, :di, :ann, :bo] {
    offer = project.take_task(who) else Offer { id: "1", stretch: span(0, 1), doubt: none }
    var server = copy project.server
    if is_late { server.now += 1h }
    holds_review = offer.doubt is not none and not is_late
    var other = server.with_other_words(if holds_review { [offer.stretch] } else { [] })
    drafts = List.filled_by(server.state.tasks_handed_out + 1, id => "DRAFT {id}")
    for request in drafts
        + ["ACK {offer.id} {span_text(offer.stretch)} {offer.stretch.start}:secret"] {
      expect server.ask(Name(who.name), request) == other.ask(Name(who.name), request)
    }
  }
}

test "whatever the words are, an interview is finished if its tasks come back whole" (
  pauses: List<Second>,
  private: List<(Second, Second)>,
  moves: List<Move>,
  seed: u64,
) {
  set_time_limit(120s)
  var project = Project(pauses, private, seed)
  for move in moves { project.play(move) }

  // A task is kept for a while half of the time, so that reviews are held side by side. This leaves
  // the archivist about three reviews for each second of the interview.
  max_spacing = project.rng.between(1_000, 5_000)
  project.play_until_finished(4_000, (it, who) => {
    offer = it.take_task(who) else return
    if it.rng.chance(0.5) { return }
    it.server.work_whole(Name(who.name), made_up_words(edit it.rng, offer.stretch, max_spacing))
  })
}

// Returns what one person makes of the spoken words. They respell half of them, and time each up to
// 300 ms off, so that it's still nearer to the same word by another clock than to the next.
fn Project.respelled_by(edit self, who: Volunteer) -> List<Word> {
  @spoken().map(at => Word {
    at: at + @rng.between(-300, 300),
    text: Spelling(if @rng.chance(0.5) { "{at}-{who.name}" } else { "{at}" }),
  })
}

// Returns when a word from `respelled_by` was spoken.
fn spoken_time(reading: Str) -> Int { reading.cut('-').0.to_int() else panic("not a reading") }

// Returns the same for each of the transcript's words.
fn Project.kept_times(self) -> List<Int> { @server.entries().map(entry => spoken_time(entry.text)) }

test "however words are respelled, a finished transcript has one for each that was spoken" (
  pauses: List<Second>,
  seed: u64,
) {
  set_time_limit(120s)
  var project = Project(pauses, [], seed)
  project.play_until_finished(1_000, (it, who) => {
    it.server.work_whole(Name(who.name), it.respelled_by(who))
  })

  expect project.kept_times() == project.spoken()
}

fn is_tied(word: Word, saved: [Entry]) -> Bool {
  distances = saved.map(entry => (entry.at - word.at).abs()).filter(distance => distance <= 1_000)
  distances.count(distance => distance == distances.min()) > 1
}

// Cuts half of all reviews, so that the reviewer's last word begins or ends anywhere in their
// doubt.
fn maybe_cut_short(edit rng: random.Rng, offer: Offer) -> Span {
  doubt = offer.doubt else return offer.stretch
  if not rng.chance(0.5) { return offer.stretch }
  Span { start, end } = offer.stretch
  edge = rng.between(doubt.start, doubt.end)
  if rng.chance(0.5) {
    span(max(start, edge - 1_000), end)
  } else {
    span(start, min(end, edge + 1_000))
  }
}

test "however reviews are cut short, a finished transcript has one reading of each word" (
  pauses: List<Second>,
  seed: u64,
) {
  set_time_limit(120s)
  var project = Project(pauses, [], seed)
  var tied = Set<Int>()
  project.play_until_finished(2_000, (it, who) => {
    offer = it.take_task(who) else return
    part = maybe_cut_short(edit it.rng, offer)
    sent = it.respelled_by(who).filter(word => is_in(word.at, part))
    saved = it.server.entries()
    tied.extend(sent.filter(word => is_tied(word, saved)).map(word => spoken_time(word.text)))
    it.server.send_back(Name(who.name), offer, part, sent)
  })

  // A respelling that's as near to one word as to another can be lost or doubled, as README.md
  // says.
  expect project.kept_times().filter(at => not tied.has(at))
    == project.spoken().filter(at => not tied.has(at))
}

test "however an interview is reopened and respelled, it's finished again with every word" (
  pauses: List<Second>,
  is_side_by_side: Bool,
  seed: u64,
) {
  set_time_limit(120s)
  var project = Project(pauses, [], seed)
  for round in 0..4 {
    // A span may be a millisecond or minutes long, and its edges fall anywhere among the words.
    for _ in 0..round {
      start = project.rng.below(duration)
      end = min(start + 1 + project.rng.below(1 << project.rng.below(19)), duration)
      project.server.reopen("{start}-{end}")
    }

    project.play_until_finished(2_000, (it, who) => {
      if is_side_by_side and (it.take_task(who) is none or it.rng.chance(0.5)) { return }
      it.server.work_whole(Name(who.name), it.respelled_by(who))
    })

    var kept = project.kept_times()

    // Reviews that are held side by side may each keep a reading of one word, as README.md says.
    if is_side_by_side { kept.dedup() }
    expect kept == project.spoken()
  }
}

// An hour of speech has about 140 words a minute, and a pause every 5 seconds or so.
const hour = 3_600_000

// Returns what one person makes of the words that begin at the `spoken` times. They get 8% wrong or
// leave them out, and time each up to 350 ms off.
fn heard_by(edit rng: random.Rng, name: Name, spoken: [Int]) -> List<Word> {
  var heard = List<Word>(), at = 0
  for time in spoken {
    at = max(at, time + rng.between(-350, 350))
    if not rng.chance(0.08) {
      heard.push(Word { at, text: Spelling("w{time}") })
    } else if rng.chance(0.5) {
      heard.push(Word { at, text: Spelling("{name}{time}") })
    }
  }

  heard
}

test "an hour that's shared among people who mishear takes fewer than 150 reviews" {
  set_time_limit(120s)
  var rng = random.new(each(0..10)), spoken = List<Int>(), pauses = List<Text>(), time = 500
  while time < hour - 500 {
    spoken.push(time)
    time += rng.between(250, 510)
    if rng.below(12) == 0 and time < hour - 300 {
      pauses.push("{time + 200}")
      time += 600
    }
  }

  var server = server_with("{hour} pauses={listed(pauses)} private=none")
  names: List<Name> = ["ann", "bo", "cy", "di", "ed", "flo", "ida"]
  hearings = names.map(name => heard_by(edit rng, name, spoken))
  var reviews = 0
  while not server.is_finished() {
    who = rng.below(names.size)
    offer = server.take_task(names[who]) else continue
    server.send_back(names[who], offer, offer.stretch, hearings[who])
    if offer.doubt is not none { reviews += 1 }
    expect reviews < 150
  }
}
