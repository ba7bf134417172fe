// These tests break each rule in `State.rules` on purpose, which the commands never do.
import ./helpers { span, written_by }

// Returns whether the rules allow this edit, starting from an interview whose second half is
// private.
fn is_allowed(make_edit: fn(edit State) fails Rejection, has_work: Bool = false) -> Bool {
  var before = State.new()
  before.interviews.put("rosa", Interview(1, Recording(2_000, [], [span(1_000, 2_000)])))
  if has_work {
    hand_out(edit before, span(0, 1_000))
    before.replace_entries("rosa", span(0, 1_000), written_by("ann", "0:hello"))
  }

  var after = copy before, tx = saved_state.fake_tx("", Moment.epoch())
  make_edit(edit after)
  saved_state.run_rules(before, after, edit tx)
  tx.broken_rule is none
}

fn hand_out(edit state: State, stretch: Span) {
  task = Task { kind: :transcribe, target: stretch, stretch }
  state.leases.put("ann", Lease { id: TaskId(1), interview: "rosa", task, expires: Moment.epoch() })
}

test "a task can't reach into a private passage" {
  expect is_allowed(state => hand_out(edit state, span(0, 1_000)))
  expect not is_allowed(state => hand_out(edit state, span(0, 1_001)))
}

test "a word can't be kept for a private passage" {
  whole = span(0, 2_000)
  expect is_allowed(state => state.replace_entries("rosa", whole, written_by("ann", "999:a")))
  expect not is_allowed(state => state.replace_entries("rosa", whole, written_by("ann", "1000:a")))
}

fn set_recording(edit state: State, recording: Recording) {
  state.interviews.put("rosa", Interview(1, recording))
}

test "only a recording's private passages can change" {
  private = [span(1_000, 2_000)]
  expect is_allowed(state => set_recording(edit state, Recording(2_000, [], [])))
  expect not is_allowed(state => set_recording(edit state, Recording(2_001, [], private)))
  expect not is_allowed(state => set_recording(edit state, Recording(2_000, [500], private)))
}

test "time can't become private while a task or a word is left in it" {
  start = each(0, 1)
  removes_task = each(false, true)
  removes_words = each(false, true)
  allowed = is_allowed(has_work: true, make_edit: state => {
    set_recording(edit state, Recording(2_000, [], [span(start, 2_000)]))
    if removes_task { state.leases.remove("ann") }
    if removes_words { state.remove_transcript("rosa") }
  })

  expect allowed == (removes_task and (removes_words or start == 1))
}

test "an interview can't be removed without its tasks and words" {
  removes_task = each(false, true)
  removes_words = each(false, true)
  allowed = is_allowed(has_work: true, make_edit: state => {
    state.interviews.remove("rosa")
    if removes_task { state.leases.remove("ann") }
    if removes_words { state.remove_transcript("rosa") }
  })

  expect allowed == (removes_task and removes_words)
}
