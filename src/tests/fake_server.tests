// A server for tests, which handles requests as talk.stet does, but without a disk or a network.
// Ida is the archivist, and the interview is called rosa.
import server/saved_state
import ../commands
import ../helpers { timed_text }
import ../names { Name }
import ../people { Person, Role }
import ../protocol
import ../queries
import ../spans { Span }
import ../state { State }
import ../words { Entry, Word }
import ./span_model { is_in, read_span, span_text }

pub data Server { state: State = State.new(), now: Moment = Moment.epoch() }

pub fn Server.ask(edit self, name: Name, line: Str) -> Text {
  role: Role = if name == "ida" { :archivist } else { :volunteer }
  var draft = copy @state, tx = saved_state.fake_tx("", @now)
  reply = respond(edit draft, Person { name, role }, line, @now) catch reason {
    return "ERR {reason.name}"
  }

  saved_state.run_rules(@state, draft, edit tx)
  expect tx.broken_rule is none
  @state = draft
  reply
}

fn respond(edit state: State, person: Person, line: Str, now: Moment) -> Text {
  match protocol.parse(line) {
    :command(command) => commands.run(edit state, person, command, now)
    :query(query) => {
      var reply = ""
      queries.run(state, person, query, now, text => reply.add(text))
      reply.strip_suffix("\n") else panic("a reply ends its last line")
    }
  }
}

// ## Requests

// Takes the next task, which has to be `task`, and sends back `work` for it.
pub fn Server.work(edit self, name: Name, task: Str, work: Str) {
  reply = @ask(name, "TAKE")
  expect reply == "OK {@state.tasks_handed_out} rosa {task}"
  expect @ask(name, "ACK {@state.tasks_handed_out} {work}") == "OK"
}

// What TAKE replies. Only a review has a doubt.
pub data Offer { id: Text, stretch: Span, doubt: Span? }

pub fn Server.take_task(edit self, name: Name) -> Offer? {
  reply = @ask(name, "TAKE")
  match reply.words().list()[..] {
    ["OK", "none"] => none
    ["OK", id, "rosa", "transcribe", stretch] => Offer {
      id,
      stretch: read_span(stretch),
      doubt: none,
    }
    ["OK", id, "rosa", "review", stretch, doubt] => Offer {
      id,
      stretch: read_span(stretch),
      doubt: read_span(doubt),
    }
    else => panic("not a task")
  }
}

// Sends back `part` of a task, with the words of `heard` that begin in it.
pub fn Server.send_back(edit self, name: Name, offer: Offer, part: Span, heard: [Word]) {
  sent = heard.filter(word => is_in(word.at, part))
  expect @ask(name, ack_line(offer, part, sent)) == "OK"
}

pub fn ack_line(offer: Offer, part: Span, sent: [Word]) -> Text {
  "ACK {offer.id} {span_text(part)} {timed_text(sent)}"
}

// Takes a task, if there is one, and sends it back whole.
pub fn Server.work_whole(edit self, name: Name, heard: [Word]) {
  offer = @take_task(name) else return
  @send_back(name, offer, offer.stretch, heard)
}

pub fn Server.restrict(edit self, span: Str) -> Text { @ask("ida", "RESTRICT rosa {span}") }

pub fn Server.reopen(edit self, span: Str) { expect @ask("ida", "REOPEN rosa {span}") == "OK" }

pub fn Server.transcript(edit self) -> Text { @ask("ida", "TRANSCRIPT rosa") }

pub fn Server.status(edit self) -> Text { @ask("ida", "STATUS rosa").trim_prefix("OK 1\nrosa ") }

pub fn Server.timed_words(edit self) -> Text {
  @ask("ida", "WORDS rosa {@state.interview("rosa").recording.whole.text()}")
}

// ## What's saved

pub fn Server.entries(self) -> List<Entry> { @state.entries_in("rosa", spans.all_time) }

pub fn Server.stored_words(self) -> Text { @entries().map(entry => entry.text).join(" ") }

pub fn Server.doubts(self) -> Text {
  @state.interview("rosa").doubts.map(it => it.text()).join(",")
}

pub fn Server.is_finished(self) -> Bool { @state.interview("rosa").is_finished() }

// ## Servers to start from

// `interview` is what follows the name in rosa's ADD.
pub fn server_with(interview: Str) -> Server {
  var server = Server {}
  expect server.ask("ida", "ADD rosa {interview}") == "OK"
  server
}
