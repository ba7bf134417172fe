// The points in an interview that the scripted tests start from. Ann and Bo take its two tasks.
import ./fake_server { Server, server_with }

// An interview, named for what it has, and the stretches that it's cut into.
pub table Layout         | interview: Str                                    | anns_stretch: Str | bos_stretch: Str {
  plain                  | "100000 pauses=none private=none"                 | "0-60000"         | "57000-100000"
  private_end            | "130000 pauses=none private=120000-130000"        | "0-60000"         | "57000-120000"
  pauses                 | "110000 pauses=55000,58000 private=none"          | "0-58000"         | "55000-110000"
  pauses_and_private_end | "130000 pauses=55000,58000 private=110000-130000" | "0-58000"         | "55000-110000"
}

// Ann holds task 1, and Bo holds task 2.
pub fn server_with_two_tasks(layout: Layout) -> Server {
  var server = server_with(layout.interview)
  expect server.ask("ann", "TAKE") == "OK 1 rosa transcribe {layout.anns_stretch}"
  expect server.ask("bo", "TAKE") == "OK 2 rosa transcribe {layout.bos_stretch}"
  server
}

// Ann and Bo have sent their tasks back whole, with these words.
pub fn transcribed(layout: Layout, anns: Str, bos: Str) -> Server {
  var server = server_with_two_tasks(layout)
  expect server.ask("ann", "ACK 1 {layout.anns_stretch} {anns}") == "OK"
  expect server.ask("bo", "ACK 2 {layout.bos_stretch} {bos}") == "OK"
  server
}

// Bo stops where Ann did, so that a review of their join reaches time that nobody has transcribed.
pub fn transcribed_up_to_gap(anns: Str, bos: Str) -> Server {
  var server = server_with(Layout.private_end.interview)
  server.work("ann", "transcribe 0-60000", "0-60000 {anns}")
  server.work("bo", "transcribe 57000-120000", "57000-60000 {bos}")
  server
}

// With no pauses, these words leave 57000-59101 in doubt.
pub const ann_hears_ship = "55000:saw 57500:the 58000:ship 59500:go"
pub const bo_hears_sheep = "57500:the 58100:sheep 59500:go"

// With no pauses, this is the next task if Ann and Bo differ only at 58000.
pub const ship_review = "review 54000-62001 57000-59001"

// Cy has settled 57000-59001, which has "ship", and put the word before it in doubt.
pub fn server_with_second_doubt() -> Server {
  var server = transcribed(:private_end, "56500:the 58000:ship", "58000:sheep")
  server.work("cy", ship_review, "54000-62001 56500:a 58000:ship")
  expect server.transcript().contains("\n55500-57000 doubt ann,cy \{ann: the} \{cy: a}\n")
  server
}

// These words are for a layout with pauses. Ann's have a name for an archivist to restrict or
// reopen.
pub const ann_names_karl = "900:We 20000:met 20400:Karl 21000:there 56400:ship"
pub const bo_agrees = "56500:ship 58200:leave."
pub const bo_disagrees = "56500:sheep 58200:leave."
