// Who gets a review, and how its words count.
import ../helpers { timed }
import ../names { Name }
import ./fake_server { Server, server_with }
import ./setups {
  ann_hears_ship, bo_hears_sheep, server_with_second_doubt, ship_review, transcribed,
  transcribed_up_to_gap,
}

// ## In the doubt

// This is the next task after `ann_hears_ship` and `bo_hears_sheep`.
const review = "review 54000-62101 57000-59101"

test "a disagreement is queued for a third person, whose reading settles it" {
  var server = transcribed(:plain, ann_hears_ship, bo_hears_sheep)
  expect server.ask(Name(each("ann", "bo")), "TAKE") == "OK none"
  expect not server.is_finished()

  reading = each("ship", "Sheep", "shop")
  server.work("cy", review, "54000-62101 55000:saw 57500:the 58050:{reading} 59500:go")
  expect server.stored_words() == "saw the {reading} go"
  expect server.transcript() == """
    OK 5 finished
    0-54000 text ann
    54000-57000 text ann,cy saw
    57000-60000 text ann,bo,cy the {reading} go
    60000-62101 text bo,cy
    62101-100000 text bo
    """
}

test "a review goes to one person at a time, and an archivist may review their own work" {
  var server = server_with("5000 pauses=none private=none")
  server.work("ida", "transcribe 0-5000", "0-4000 3000:ship")
  server.work("ida", "transcribe 1000-5000", "1000-5000 3000:sheep")
  expect server.ask("ida", "TAKE") == "OK 3 rosa review 0-5000 2000-4001"
  expect server.ask("ann", "TAKE") == "OK none"
  expect server.ask("ida", "ACK 3 0-5000") == "OK"
  expect server.transcript() == "OK 1 finished\n0-5000 text ida"
}

test "what a reviewer doesn't get to stays marked, and is queued again" {
  var server = transcribed(:plain, ann_hears_ship, bo_hears_sheep)
  server.work("cy", review, "54000-59000 55000:saw 57500:the 58000:ship")
  expect server.transcript().contains("58000-59000 doubt ann,bo,cy \{ann: ship} \{bo: sheep}\n")
  server.work("di", "review 55000-62101 58000-59101", "57000-60101 57500:the 58000:ship 59500:go")
  expect server.stored_words() == "saw the ship go"
  expect server.is_finished()
}

test "a reviewer who stops early can't drop a word that they may have timed after their stop" {
  var server = server_with("20000 pauses=none private=none")
  server.work("ann", "transcribe 0-20000", "0-10000 8000:ship 8900:go")
  server.work("bo", "transcribe 7000-20000", "7000-20000 8000:sheep 8900:go")

  // By Cy's clock, "go" begins at 9200.
  server.work("cy", "review 4000-12001 7000-9001", "4000-9100 8300:ship")
  expect server.stored_words().ends_with("go")
  expect not server.is_finished()
}

test "a reviewer who disagrees just outside the doubt raises a new one" {
  var server = transcribed(:private_end, "55500:saw 57100:ship", "57100:sheep")
  server.work("cy", "review 53100-61101 56100-58101", "53100-61101 55500:sew 57100:ship")
  expect server.transcript().contains("54500-56501 doubt ann,cy \{ann: saw} \{cy: sew}\n")
  expect server.ask("bo", "TAKE") == "OK 4 rosa review 51500-59501 54500-56501"
}

test "a join with no overlap is reviewed, which removes a word that both wrote" {
  var server = server_with("20000 pauses=none private=none")
  server.work("ann", "transcribe 0-20000", "0-10000 9950:home")
  server.work("bo", "transcribe 7000-20000", "10000-20000 10050:home")
  server.work("cy", "review 5999-14001 8999-11001", "5999-14001 10000:home")
  expect server.stored_words() == "home"
  expect server.is_finished()
}

test "a review stops at a private passage" {
  var server = server_with("20000 pauses=none private=0-10000,10500-20000")
  server.work("ann", "transcribe 10000-10500", "10000-10400 10200:yes")
  server.work("bo", "transcribe 10000-10500", "10000-10500 10200:yet")
  expect server.ask("cy", "TAKE") == "OK 3 rosa review 10000-10500 10000-10500"
}

test "a reviewer sees the words in their own stretch, and nobody else does" {
  var server = transcribed(:plain, ann_hears_ship, bo_hears_sheep)
  expect server.ask("cy", "TAKE") == "OK 3 rosa {review}"
  expect server.ask("cy", "DRAFT 3")
    == "OK 55000:saw 57500:the 58000:\{ann:ship} 58100:\{bo:sheep} 59500:go"
  expect server.ask("ann", "DRAFT 3") == "ERR unheld"
  server.now += 1h
  expect server.ask("cy", "DRAFT 3") == "ERR unheld"
}

test "a transcriber doesn't see a neighbor's words" {
  var server = server_with("100000 pauses=none private=none")
  server.work("ann", "transcribe 0-60000", "0-60000 58000:ship")
  expect server.ask("bo", "TAKE") == "OK 2 rosa transcribe 57000-100000"
  expect server.ask("bo", "DRAFT 2") == "ERR denied"
}

// ## Around the doubt

test "a word that a reviewer times just past their stretch isn't put in doubt" {
  var server = transcribed(:private_end, "58000:ship", "58000:sheep 61900:sailed")
  server.work("ida", ship_review, "54000-62001 57800:ship")
  expect server.ask("ida", "TAKE") == "OK none"
  expect server.transcript() == """
    OK 6 finished
    0-54000 text ann
    54000-57000 text ann,ida
    57000-60000 text ann,bo,ida ship
    60000-62001 text bo,ida sailed
    62001-120000 text bo
    120000-130000 private
    """
}

test "far from the doubt, the transcript's words stay, and the reviewer's aren't added" {
  var server = transcribed(:private_end, "55000:um 58000:ship", "58000:sheep 61000:gonna")
  server.work("cy", ship_review, "54000-62001 58000:ship 61000:going 61200:to")
  expect server.is_finished()
  expect server.stored_words() == "um ship gonna"
}

test "a disagreement just over a second from the doubt changes nothing" {
  var server = transcribed(:private_end, "55999:the 58000:ship", "58000:sheep 60001:sailed")
  server.work(
    "cy",
    ship_review,
    "54000-62001 {each("58000:ship", "55999:a 58000:ship 60001:sank")}",
  )
  expect server.is_finished()
  expect server.stored_words() == "the ship sailed"
}

test "a disagreement within a second of the doubt raises a new one" {
  var server = transcribed(:private_end, "56000:the 58000:ship", "58000:sheep 60000:sailed")
  server.work("cy", ship_review, "54000-62001 58000:ship")
  expect server.ask("di", "TAKE") == "OK 4 rosa review 52000-64001 55000-61001"
  expect server.ask("di", "DRAFT 4") == "OK 56000:\{ann:the} 58000:ship 60000:\{bo:sailed}"
}

test "a reviewer's words are kept where nobody had transcribed" {
  var server = transcribed_up_to_gap("58000:ship", "58000:sheep")
  server.work("cy", ship_review, "54000-62001 58000:ship 61000:sailed")
  expect server.transcript().contains("\n60000-62001 text cy sailed\n62001-120000 gap\n")
}

test "a word sent for untranscribed time is marked, not lost, if it comes before a match" {
  var server = transcribed_up_to_gap("57100:ship 59900:home", "57100:sheep 59900:home")
  server.work(
    "cy",
    "review 53100-61101 56100-58101",
    "53100-61101 57100:ship 60100:back 60300:home",
  )
  expect server.transcript().contains(" \{cy: back} home\n")
}

test "far from the doubt, a reviewer's word is marked at the end of what was sent as silence" {
  var server = transcribed_up_to_gap("57100:ship", "57100:sheep")

  // By Ann's and Bo's clocks, "home" begins just after they stopped.
  server.work("cy", "review 53100-61101 56100-58101", "53100-61101 57100:ship 59900:home")
  expect server.stored_words() == "ship home"
  expect server.transcript().contains(" \{cy: home}\n")
}

test "a marked word in a review's context stays marked until its own review" {
  var server = server_with("20000 pauses=none private=none")
  server.work("ann", "transcribe 0-20000", "0-10000 7000:ship 9900:go")
  server.work("bo", "transcribe 7000-20000", "7000-9000 7000:sheep")
  expect server.ask("cy", "TAKE") == "OK 3 rosa review 3000-11001 6000-8001"
  server.work("di", "transcribe 8001-20000", "8001-20000 9900:no")
  expect server.ask("cy", "ACK 3 3000-11001 7000:ship {each("", "9900:go", "9900:so")}") == "OK"
  expect server.transcript().contains(" \{ann: go} \{di: no}\n")
  expect server.stored_words() == "ship go no"
  expect not server.is_finished()
}

test "two words that a reviewer times differently don't put each other in doubt for ever" {
  var server = transcribed(:private_end, "58000:ship", "58000:sheep 61900:sailed")
  for _ in 0..20 { server.work_whole("ida", timed("57800:ship 62100:sailed")) }

  expect server.is_finished()
  expect server.stored_words() == "ship sailed"
}

const second_review = "review 52500-60501 55500-57501"

test "a reviewer can't reopen what an earlier review settled, however near it is" {
  var server = server_with_second_doubt()
  server.work("di", second_review, "52500-60501 56500:the 58000:sheep")
  expect server.is_finished()
  expect server.stored_words() == "the ship"
}

test "a new doubt reaches over settled time, and its reviewer has the last word in all of it" {
  var server = server_with_second_doubt()
  server.work("di", second_review, "52500-60501 56500:the 57200:tall 58000:ship")
  expect server.is_finished()
  expect server.stored_words() == "the tall ship"
}

test "a word that follows a settled one is in settled time, whatever the reviewer's clock says" {
  var server = server_with_second_doubt()
  server.work("di", second_review, "52500-60501 56500:the 57200:ship 57400:went")
  expect server.is_finished()
  expect server.stored_words() == "the ship"
}

test "a review that's cut short marks a disagreement in its doubt, even in settled time" {
  var server = server_with_second_doubt()
  server.work("di", second_review, "52500-58100 56500:the 57200:tall 58000:ship")
  expect server.transcript().contains("\{di: tall}")
}

test "a transcription that disagrees with settled time is marked" {
  var server = server_with("20000 pauses=none private=none")
  server.work("ann", "transcribe 0-20000", "0-10000 8000:ship")
  server.work("bo", "transcribe 7000-20000", "7000-10000 8000:sheep")
  server.work("cy", "review 4000-12001 7000-9001", "4000-10001 8000:ship")
  server.work("di", "transcribe 7001-20000", "7001-20000 8000:shop")
  expect server.transcript().contains("\{ann: ship} \{di: shop}")
}

// ## Beside untranscribed time

// Bo stops at 61000, and Cy sends `work` for a review that reaches past that, far from its doubt.
fn server_after_review_past_stop(bos: Str, work: Str) -> Server {
  var server = server_with("130000 pauses=56900,65000 private=120000-130000")
  expect server.ask("ann", "TAKE") == "OK 1 rosa transcribe 0-56900"
  expect server.ask("bo", "TAKE") == "OK 2 rosa transcribe 53900-120000"
  expect server.ask("ann", "ACK 1 0-56900 56000:ship") == "OK"
  expect server.ask("bo", "ACK 2 53900-61000 {bos}") == "OK"
  server.work("cy", "review 52000-65000 55000-57001", work)
  server
}

test "a word that a reviewer times just before a transcriber's stop is marked" {
  var server = server_after_review_past_stop("56000:sheep", "52000-65000 56000:ship 60900:sailed")
  expect server.transcript().contains("\n59900-61000 doubt bo,cy \{cy: sailed}\n")
  expect server.ask("di", "TAKE") == "OK 4 rosa review 56900-65000 59900-61901"
}

test "a word that's over a second before the stop is only context" {
  (at, words, next) = each(
    (60_000, "ship sailed", "review 56900-65000 59000-61001"),
    (59_999, "ship", "transcribe 62000-120000"),
  )
  var server = server_after_review_past_stop("56000:sheep", "52000-65000 56000:ship {at}:sailed")
  expect server.stored_words() == words
  expect server.ask("di", "TAKE") == "OK 4 rosa {next}"
}

test "two spellings of a word on each side of the stop are in doubt" {
  var server =
    server_after_review_past_stop("56000:sheep 60900:sailed", "52000-65000 56000:ship 61100:failed")
  expect server.transcript()
    .contains("\n59900-61000 doubt bo,cy \{bo: sailed}\n61000-61901 doubt cy failed\n")
  expect server.ask("di", "TAKE") == "OK 4 rosa review 56900-65000 59900-61901"
}

test "untranscribed time only counts if the reviewer sends some of it back" {
  (end, words) = each((61_000, "ship"), (61_001, "ship sailed"))
  server = server_after_review_past_stop("56000:sheep", "52000-{end} 56000:ship 60900:sailed")
  expect server.stored_words() == words
}

test "a disagreement in the second after untranscribed time is marked too" {
  (at, words) = each((3_999, "we ship"), (4_000, "ship"))
  var server = server_with("20000 pauses=2000,9000 private=none")
  server.work("ann", "transcribe 0-20000", "3000-20000 8000:ship")
  server.work("bo", "transcribe 0-9000", "5000-9000 8000:sheep")
  server.work("cy", "review 2000-12001 7000-9001", "2000-12001 {at}:we 8000:ship")
  expect server.stored_words() == words
  expect server.transcript().contains("\{cy: we}") == (at == 3_999)
}
