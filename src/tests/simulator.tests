// Plays out a project on the fake server. It keeps its own record of what's private and what was
// sent, and checks the replies and the saved data against that.
import random
import ../helpers { span }
import ../names { Name }
import ../spans { Span }
import ../words { Entry, Spelling, Word }
import ./fake_server { Offer, Server, server_with }
import ./span_model {
  common_part, is_in, is_in_any, outside_of, overlaps_any, read_span, span_if_any, span_text,
}

pub const duration = 130_000

// A word is spoken every 1.3 seconds, and no two are alike.
pub const word_spacing = 1_300

pub type Second = Int where 0 <= it <= 130
pub type Tenths = Int where 0 <= it <= 10

// Each volunteer's clock is off by its own amount.
pub table Volunteer | offset: Int {
  ann               | 0
  bo                | 400
  cy                | -400
  di                | 150
  ida               | -100
}

pub type Move =
  | take_task(Volunteer)
  | finish(Volunteer)
  | finish_part(Volunteer, from: Tenths, to: Tenths)
  | finish_but(Volunteer, skips_start_ms: u16, skips_end_ms: u16)
  | mishear(Volunteer)
  | release(Volunteer)
  | wait_an_hour

pub data Sent { by: Text, span: Span }

pub data Project {
  server: Server,
  rng: random.Rng,
  private: List<Span>,
  sent: List<Sent> = [],
  reopened: List<Span> = [],  // The reopened text that no reviewer has sent back yet.
  has_mistakes: Bool = false,
}

pub fn Project.new(
  pauses: [Second],
  private_seconds: [(Second, Second)],
  seed: u64 = 0,
) -> Project {
  private = private_seconds.first_items(3)
    .filter(((start, end)) => start < end)
    .map(((start, end)) => span(start * 1_000, end * 1_000))
  pause_list = listed(pauses.map(pause => "{pause * 1_000}"))
  private_list = listed(private.map(passage => span_text(passage)))
  server = server_with("{duration} pauses={pause_list} private={private_list}")
  Project { server, rng: random.new(seed), private }
}

pub fn listed(items: [Text]) -> Text {
  if items.is_empty() { "none" } else { items.join(",") }
}

// A word on the very edge of what's permitted is left unspoken, as some clocks would put it
// outside.
pub fn Project.spoken(self) -> List<Int> {
  List
    .filled_by(99, i => (i + 1) * word_spacing)
    .filter(at => not overlaps_any(span(at - 400, at + 401), @private))
}

// The words of a transcript with no mistakes.
pub fn Project.true_words(self) -> List<Text> { @spoken().map(at => "w{at}") }

// ## The volunteers' moves

pub fn Project.take_task(edit self, who: Volunteer) -> Offer? {
  offer = try @server.take_task(Name(who.name))
  expect offer.stretch.end <= duration and not overlaps_any(offer.stretch, @private)
  offer
}

// Takes a task, and sends back the part of its stretch that `choose` returns, if there is any. The
// word that's spoken at 1300 is written as "w1300", and then the suffix.
fn Project.work(edit self, who: Volunteer, choose: fn(Span) -> Span?, suffix: Str = "") {
  offer = @take_task(who) else return
  part = choose(offer.stretch) else return
  heard = @spoken().map(at => Word { at: at + who.offset, text: Spelling("w{at}{suffix}") })
  @server.send_back(Name(who.name), offer, part, heard)
  @sent.push(Sent { by: who.name, span: part })
  if offer.doubt is some(doubt) and common_part(part, doubt) is some(reviewed) {
    @reopened = outside_of(reviewed, @reopened)
  }
}

pub fn Project.play(edit self, move: Move) {
  match move {
    :take_task(who) => _ = @take_task(who)
    :finish(who) => @work(who, stretch => stretch)
    :finish_part(who, from, to) => @work(who, stretch => {
      length = stretch.end - stretch.start
      span_if_any(stretch.start + length * from / 10, stretch.start + length * to / 10)
    })
    :finish_but(who, skips_start_ms, skips_end_ms) => @work(who, stretch => {
      span_if_any(stretch.start + skips_start_ms % 5_000, stretch.end - skips_end_ms % 5_000)
    })
    :mishear(who) => {
      if @take_task(who) is none { return }
      @work(who, stretch => stretch, "x")
      @has_mistakes = true
    }
    :release(who) => {
      offer = @take_task(who) else return
      expect @server.ask(Name(who.name), "RELEASE {offer.id}") == "OK"
    }
    :wait_an_hour => @server.now += 1h
  }
}

// Lets the held tasks expire, and has the archivist do all that's left. Returns the transcript's
// words.
pub fn Project.finish_alone(edit self) -> List<Text> {
  @play(:wait_an_hour)
  for _ in 0..200 {
    if @take_task(:ida) is none { break }
    @play(:finish(:ida))
  }

  @check_transcript() else panic("the interview isn't finished")
}

// Gives turns to people at random, who have to finish the interview within `max_turns`.
pub fn Project.play_until_finished(
  edit self,
  max_turns: Int,
  take_turn: fn(edit Project, Volunteer),
) {
  for _ in 0..max_turns {
    if @server.is_finished() { break }
    who = Volunteer.all[@rng.below(Volunteer.all.size)]
    take_turn(edit self, who)
  }

  expect @server.is_finished()
}

// ## The archivist's changes

// Who has credit for a moment, and whether it's in doubt and whether it's settled.
fn work_at(time: Int, server: Server) -> (Set<Name>, Bool, Bool) {
  rosa = server.state.interview("rosa")
  (
    Set.of(rosa.credits.filter(it => is_in(time, it.span)).map(it => it.by)),
    is_in_any(time, rosa.doubts),
    is_in_any(time, rosa.settled),
  )
}

// Only the work in `erased` is gone. Any difference would begin at the edge of some span.
fn expect_same_work(after: Server, before: Server, erased: [Span]) {
  var all = copy erased
  for rosa in [after.state.interview("rosa"), before.state.interview("rosa")] {
    all += rosa.credits.map(it => it.span) + rosa.doubts + rosa.settled
  }

  for time in all.map(it => it.start) + all.map(it => it.end) {
    is_erased = is_in_any(time, erased)
    expect work_at(time, after)
      == if is_erased { (Set(), false, false) } else { work_at(time, before) }
  }

  expect after.entries() == before.entries().filter(it => not is_in_any(it.at, erased))
}

pub fn Project.restrict(edit self, cut: Span) {
  before = copy @server
  leases = before.state.leases.all().to_list()
  deleted = before.entries().count(it => is_in(it.at, cut))
  withdrawn = leases
    .filter(((_, it)) => overlaps_any(it.task.stretch, [cut]) and before.now < it.expires)
    .map(((holder, _)) => Text(holder))
  expect @server.restrict(cut.text())
    == "OK deleted={deleted} withdrawn={listed(withdrawn.sorted())}"
  expect_same_work(@server, before, [cut])
  expect @server.state.leases.all().to_list()
    == leases.filter(((_, it)) => not overlaps_any(it.task.stretch, [cut]))

  @private.push(cut)
  @reopened = outside_of(cut, @reopened)
  @sent = @sent.flat_map(it => outside_of(cut, [it.span]).map(part => Sent { ..it, span: part }))
}

pub fn Project.permit(edit self, lifted: Span) {
  before = copy @server
  expect @server.ask("ida", "PERMIT rosa {lifted.text()}") == "OK"
  expect_same_work(@server, before, [])
  expect @server.state.leases.all().to_list() == before.state.leases.all().to_list()
  @private = outside_of(lifted, @private)
}

pub fn Project.reopen(edit self, doubted: Span) {
  before = copy @server
  @server.reopen(doubted.text())
  text = @sent.filter_map(it => common_part(doubted, it.span))
  was = before.state.interview("rosa")
  now = @server.state.interview("rosa")
  expect now.credits == was.credits and now.settled == was.settled
  for edges in text + was.doubts + now.doubts {
    for time in [edges.start, edges.end] {
      expect is_in_any(time, now.doubts) == is_in_any(time, was.doubts + text)
    }
  }

  expect @server.entries() == before.entries()
  expect @server.state.leases.all().to_list() == before.state.leases.all().to_list()
  @reopened += text
}

// ## Checking a transcript

// Returns the words of a passage's line, with a marked one as "name:word".
fn printed_words(fields: [Str]) -> List<Text> {
  var printed = List<Text>(), mark = ""
  for field in fields {
    if field.strip_prefix("\{") is some(name) {
      mark = name
    } else {
      printed.push(mark + field.trim_suffix("}"))
      if field.ends_with("}") { mark = "" }
    }
  }

  printed
}

// Each saved word is printed once, in its own passage and with its own mark. Marked words are
// gathered by who wrote them, and the others keep their order.
fn expect_printed(fields: [Str], saved: [Entry]) {
  printed = printed_words(fields)
  expected = saved.map(it => if it.is_marked { "{it.by}:{it.text}" } else { "{it.text}" })
  expect printed.sorted() == expected.sorted()
  expect printed.filter(it => not it.has(':')) == expected.filter(it => not it.has(':'))
}

// Checks each passage against what was sent. Returns the words if the interview is finished.
pub fn Project.check_transcript(edit self) -> List<Text>? {
  transcript = @server.transcript()
  lines = transcript.lines()
  saved = @server.entries()
  var reached = 0, is_finished = true, text = List<Text>()
  for line in lines[1..] {
    fields = line.words().list()
    passage = read_span(fields[0])
    kind = fields[1]
    expect passage.start == reached
    reached = passage.end

    for at in [passage.start, (passage.start + passage.end) / 2, passage.end - 1] {
      credited = Set.of(@sent.filter(it => is_in(at, it.span)).map(it => it.by)).keys().sorted()
      expect (fields.get(2) else "") == credited.join(",")
      expect (kind == "private") == is_in_any(at, @private)
      expect credited.is_empty() == (kind is "gap" | "private")
    }

    expect kind == "doubt" or not line.contains("\{")
    expect kind == "doubt" or not overlaps_any(passage, @reopened)
    expect_printed(fields[min(3, fields.size)..], saved.filter(it => is_in(it.at, passage)))
    if kind is "gap" | "doubt" { is_finished = false }
    if fields.size > 3 { text.append(fields[3..].map(word => Text(word))) }
  }

  expect reached == duration
  expect lines[0] == "OK {lines.size - 1} {if is_finished { "finished" } else { "unfinished" }}"
  if is_finished { text } else { none }
}
