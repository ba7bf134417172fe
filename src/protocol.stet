// Parses a line into a request. README.md lists the commands.
import ./names { Name }
import ./recording { Recording }
import ./rejection { Rejection }
import ./spans { Millis, Span }
import ./state { TaskId }
import ./submission { Submission }
import ./words { Spelling, Word }

pub type Request = query(Query) | command(Command)

pub type Query =
  | status(name: Name?)
  | transcript(name: Name)
  | words(name: Name, span: Span)
  | draft(id: TaskId)

pub type Command =
  | add(name: Name, recording: Recording)
  | remove(name: Name)
  | restrict(name: Name, span: Span)
  | permit(name: Name, span: Span)
  | reopen(name: Name, span: Span)
  | take_task(wanted: Name?)
  | acknowledge(id: TaskId, submission: Submission)
  | release(id: TaskId)

pub fn Request.is_for_archivists(self) -> Bool {
  match self {
    :query(:status(_) | :transcript(_) | :words(_, _)) => true
    :command(:add(_, _) | :remove(_) | :restrict(_, _) | :permit(_, _) | :reopen(_, _)) => true
    :query(:draft(_)) | :command(:take_task(_) | :acknowledge(_, _) | :release(_)) => false
  }
}

// Returns the token in a connection's first line.
pub fn parse_sign_in(line: [u8]) -> Text {
  text = line.utf8() else fail Rejection.token
  ["AUTH", token] = text.words().list()[..] else fail Rejection.token
  token
}

pub fn parse(line: [u8]) -> Request {
  text = line.utf8() else fail Rejection.unknown
  fields = text.words().list()
  match fields[..] {
    ["ADD", name, duration, pauses, private] =>
      :command(:add(parse_name(name), parse_recording(duration, pauses, private)))
    ["REMOVE", name] => :command(:remove(parse_name(name)))
    ["RESTRICT", name, span] => :command(:restrict(parse_name(name), parse_span_in_recording(span)))
    ["PERMIT", name, span] => :command(:permit(parse_name(name), parse_span_in_recording(span)))
    ["REOPEN", name, span] => :command(:reopen(parse_name(name), parse_span_in_recording(span)))
    ["TAKE"] => :command(:take_task(none))
    ["TAKE", name] => :command(:take_task(parse_name(name)))
    ["ACK", id, span, ..] =>
      :command(:acknowledge(parse_id(id), parse_submission(span, fields[3..])))
    ["RELEASE", id] => :command(:release(parse_id(id)))
    ["DRAFT", id] => :query(:draft(parse_id(id)))
    ["STATUS"] => :query(:status(none))
    ["STATUS", name] => :query(:status(parse_name(name)))
    ["TRANSCRIPT", name] => :query(:transcript(parse_name(name)))
    ["WORDS", name, span] => :query(:words(parse_name(name), parse_span_in_recording(span)))
    ["ADD" | "REMOVE" | "TAKE" | "ACK" | "RELEASE" | "DRAFT" | "STATUS" | "TRANSCRIPT", ..] =>
      fail Rejection.args
    ["WORDS" | "RESTRICT" | "PERMIT" | "REOPEN", ..] => fail Rejection.args
    else => fail Rejection.unknown
  }
}

fn parse_recording(duration: Str, pauses: Str, private: Str) -> Recording {
  Recording(
    parse_time(duration),
    list_items("pauses=", pauses).map(pause => parse_time(pause)),
    list_items("private=", private).map(passage => parse_span(passage)),
  )
}

fn parse_submission(span: Str, timed_words: [Str]) -> Submission {
  Submission(parse_span(span), timed_words.map(word => parse_word(word)))
}

fn parse_name(text: Str) -> Name { Name.of(text) else fail Rejection.bad }

fn parse_number(text: Str) -> Int { text.parse_digits(10) else fail Rejection.bad }

fn parse_id(text: Str) -> TaskId { TaskId(parse_number(text)) }

fn parse_time(text: Str) -> Millis { Millis.of(parse_number(text)) else fail Rejection.bad }

fn parse_span(text: Str) -> Span {
  (start, some(end)) = text.cut('-') else fail Rejection.bad
  spans.between(parse_time(start), parse_time(end)) else fail Rejection.bad
}

// A span that ends too late for any recording runs past the end of this one, and isn't malformed.
fn parse_span_in_recording(text: Str) -> Span {
  (start, some(end)) = text.cut('-') else fail Rejection.bad
  if parse_number(end) > max(parse_number(start), spans.max_duration) { fail Rejection.outside }
  parse_span(text)
}

fn parse_word(text: Str) -> Word {
  (at, some(spelling)) = text.cut(':') else fail Rejection.bad
  Word { at: parse_time(at), text: Spelling.of(spelling) else fail Rejection.bad }
}

// An empty list has to be spelled "none", so that a script's unset variable can't pass for an
// interview with nothing private.
fn list_items(label: Str, text: Str) -> List<Str> {
  items = text.strip_prefix(label) else fail Rejection.bad
  if items == "none" { [] } else { items.split(',').list() }
}
