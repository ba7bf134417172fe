import random
import ./helpers { made_up_words, span, timed, timed_text, written_by }
import ./names { Name }
import ./tests/fake_server { Offer, Server, ack_line, server_with }
import ./tests/setups {
  ann_names_karl, bo_agrees, bo_disagrees, server_with_second_doubt, server_with_two_tasks,
  ship_review, transcribed, transcribed_up_to_gap,
}
import ./words { Entry, Spelling, Word }

// ## Reviews

// Ann and Bo disagree at 58 seconds, so that 57000-59101 is in doubt.
const ann_hears_ship = "55000:saw 57500:the 58000:ship 59500:go"
const bo_hears_sheep = "57500:the 58100:sheep 59500:go"
const review = "review 54000-62101 57000-59101"

test "a disagreement is queued for a third person, whose reading settles it" {
  var server = transcribed(:plain, ann_hears_ship, bo_hears_sheep)
  expect server.ask(Name(each("ann", "bo")), "TAKE") == "OK none"
  expect not server.is_finished()

  reading = each("ship", "Sheep", "shop")
  server.work("cy", review, "54000-62101 55000:saw 57500:the 58050:{reading} 59500:go")
  expect server.stored_words() == "saw the {reading} go"
  expect server.transcript() == """
    OK 5 finished
    0-54000 text ann
    54000-57000 text ann,cy saw
    57000-60000 text ann,bo,cy the {reading} go
    60000-62101 text bo,cy
    62101-100000 text bo
    """
}

test "a review goes to one person at a time, and an archivist may review their own work" {
  var server = server_with("5000 pauses=none private=none")
  server.work("ida", "transcribe 0-5000", "0-4000 3000:ship")
  server.work("ida", "transcribe 1000-5000", "1000-5000 3000:sheep")
  expect server.ask("ida", "TAKE") == "OK 3 rosa review 0-5000 2000-4001"
  expect server.ask("ann", "TAKE") == "OK none"
  expect server.ask("ida", "ACK 3 0-5000") == "OK"
  expect server.transcript() == "OK 1 finished\n0-5000 text ida"
}

test "what a reviewer doesn't get to stays marked, and is queued again" {
  var server = transcribed(:plain, ann_hears_ship, bo_hears_sheep)
  server.work("cy", review, "54000-59000 55000:saw 57500:the 58000:ship")
  expect server.transcript().contains("58000-59000 doubt ann,bo,cy \{ann: ship} \{bo: sheep}\n")
  server.work("di", "review 55000-62101 58000-59101", "57000-60101 57500:the 58000:ship 59500:go")
  expect server.stored_words() == "saw the ship go"
  expect server.is_finished()
}

test "a reviewer who stops early can't drop a word that they may have timed after their stop" {
  var server = server_with("20000 pauses=none private=none")
  server.work("ann", "transcribe 0-20000", "0-10000 8000:ship 8900:go")
  server.work("bo", "transcribe 7000-20000", "7000-20000 8000:sheep 8900:go")

  // By Cy's clock, "go" begins at 9200.
  server.work("cy", "review 4000-12001 7000-9001", "4000-9100 8300:ship")
  expect server.stored_words().ends_with("go")
  expect not server.is_finished()
}

test "a reviewer who disagrees just outside the doubt raises a new one" {
  var server = transcribed(:private_end, "55500:saw 57100:ship", "57100:sheep")
  server.work("cy", "review 53100-61101 56100-58101", "53100-61101 55500:sew 57100:ship")
  expect server.transcript().contains("54500-56501 doubt ann,cy \{ann: saw} \{cy: sew}\n")
  expect server.ask("bo", "TAKE") == "OK 4 rosa review 51500-59501 54500-56501"
}

test "a join with no overlap is reviewed, which removes a word that both wrote" {
  var server = server_with("20000 pauses=none private=none")
  server.work("ann", "transcribe 0-20000", "0-10000 9950:home")
  server.work("bo", "transcribe 7000-20000", "10000-20000 10050:home")
  server.work("cy", "review 5999-14001 8999-11001", "5999-14001 10000:home")
  expect server.stored_words() == "home"
  expect server.is_finished()
}

test "a review stops at a private passage" {
  var server = server_with("20000 pauses=none private=0-10000,10500-20000")
  server.work("ann", "transcribe 10000-10500", "10000-10400 10200:yes")
  server.work("bo", "transcribe 10000-10500", "10000-10500 10200:yet")
  expect server.ask("cy", "TAKE") == "OK 3 rosa review 10000-10500 10000-10500"
}

test "a reviewer sees the words in their own stretch, and nobody else does" {
  var server = transcribed(:plain, ann_hears_ship, bo_hears_sheep)
  expect server.ask("cy", "TAKE") == "OK 3 rosa {review}"
  expect server.ask("cy", "DRAFT 3")
    == "OK 55000:saw 57500:the 58000:\{ann:ship} 58100:\{bo:sheep} 59500:go"
  expect server.ask("ann", "DRAFT 3") == "ERR unheld"
  server.now += 1h
  expect server.ask("cy", "DRAFT 3") == "ERR unheld"
}

test "a transcriber doesn't see a neighbor's words" {
  var server = server_with("100000 pauses=none private=none")
  server.work("ann", "transcribe 0-60000", "0-60000 58000:ship")
  expect server.ask("bo", "TAKE") == "OK 2 rosa transcribe 57000-100000"
  expect server.ask("bo", "DRAFT 2") == "ERR denied"
}

// ## Around a doubt

test "a word that a reviewer times just past their stretch isn't put in doubt" {
  var server = transcribed(:private_end, "58000:ship", "58000:sheep 61900:sailed")
  server.work("ida", ship_review, "54000-62001 57800:ship")
  expect server.ask("ida", "TAKE") == "OK none"
  expect server.transcript() == """
    OK 6 finished
    0-54000 text ann
    54000-57000 text ann,ida
    57000-60000 text ann,bo,ida ship
    60000-62001 text bo,ida sailed
    62001-120000 text bo
    120000-130000 private
    """
}

test "far from the doubt, the transcript's words stay, and the reviewer's aren't added" {
  var server = transcribed(:private_end, "55000:um 58000:ship", "58000:sheep 61000:gonna")
  server.work("cy", ship_review, "54000-62001 58000:ship 61000:going 61200:to")
  expect server.is_finished()
  expect server.stored_words() == "um ship gonna"
}

test "a disagreement just over a second from the doubt changes nothing" {
  var server = transcribed(:private_end, "55999:the 58000:ship", "58000:sheep 60001:sailed")
  server.work(
    "cy",
    ship_review,
    "54000-62001 {each("58000:ship", "55999:a 58000:ship 60001:sank")}",
  )
  expect server.is_finished()
  expect server.stored_words() == "the ship sailed"
}

test "a disagreement within a second of the doubt raises a new one" {
  var server = transcribed(:private_end, "56000:the 58000:ship", "58000:sheep 60000:sailed")
  server.work("cy", ship_review, "54000-62001 58000:ship")
  expect server.ask("di", "TAKE") == "OK 4 rosa review 52000-64001 55000-61001"
  expect server.ask("di", "DRAFT 4") == "OK 56000:\{ann:the} 58000:ship 60000:\{bo:sailed}"
}

test "a reviewer's words are kept where nobody had transcribed" {
  var server = transcribed_up_to_gap("58000:ship", "58000:sheep")
  server.work("cy", ship_review, "54000-62001 58000:ship 61000:sailed")
  expect server.transcript().contains("\n60000-62001 text cy sailed\n62001-120000 gap\n")
}

test "a word sent for untranscribed time is marked, not lost, if it comes before a match" {
  var server = transcribed_up_to_gap("57100:ship 59900:home", "57100:sheep 59900:home")
  server.work(
    "cy",
    "review 53100-61101 56100-58101",
    "53100-61101 57100:ship 60100:back 60300:home",
  )
  expect server.transcript().contains(" \{cy: back} home\n")
}

test "far from the doubt, a reviewer's word is marked at the end of what was sent as silence" {
  var server = transcribed_up_to_gap("57100:ship", "57100:sheep")

  // By Ann's and Bo's clocks, "home" begins just after they stopped.
  server.work("cy", "review 53100-61101 56100-58101", "53100-61101 57100:ship 59900:home")
  expect server.stored_words() == "ship home"
  expect server.transcript().contains(" \{cy: home}\n")
}

test "a marked word in a review's context stays marked until its own review" {
  var server = server_with("20000 pauses=none private=none")
  server.work("ann", "transcribe 0-20000", "0-10000 7000:ship 9900:go")
  server.work("bo", "transcribe 7000-20000", "7000-9000 7000:sheep")
  expect server.ask("cy", "TAKE") == "OK 3 rosa review 3000-11001 6000-8001"
  server.work("di", "transcribe 8001-20000", "8001-20000 9900:no")
  expect server.ask("cy", "ACK 3 3000-11001 7000:ship {each("", "9900:go", "9900:so")}") == "OK"
  expect server.transcript().contains(" \{ann: go} \{di: no}\n")
  expect server.stored_words() == "ship go no"
  expect not server.is_finished()
}

test "two words that a reviewer times differently don't put each other in doubt for ever" {
  var server = transcribed(:private_end, "58000:ship", "58000:sheep 61900:sailed")
  for _ in 0..20 { server.work_whole("ida", timed("57800:ship 62100:sailed")) }

  expect server.is_finished()
  expect server.stored_words() == "ship sailed"
}

const second_review = "review 52500-60501 55500-57501"

test "a reviewer can't reopen what an earlier review settled, however near it is" {
  var server = server_with_second_doubt()
  server.work("di", second_review, "52500-60501 56500:the 58000:sheep")
  expect server.is_finished()
  expect server.stored_words() == "the ship"
}

test "a new doubt reaches over settled time, and its reviewer has the last word in all of it" {
  var server = server_with_second_doubt()
  server.work("di", second_review, "52500-60501 56500:the 57200:tall 58000:ship")
  expect server.is_finished()
  expect server.stored_words() == "the tall ship"
}

test "a word that follows a settled one is in settled time, whatever the reviewer's clock says" {
  var server = server_with_second_doubt()
  server.work("di", second_review, "52500-60501 56500:the 57200:ship 57400:went")
  expect server.is_finished()
  expect server.stored_words() == "the ship"
}

test "a review that's cut short marks a disagreement in its doubt, even in settled time" {
  var server = server_with_second_doubt()
  server.work("di", second_review, "52500-58100 56500:the 57200:tall 58000:ship")
  expect server.transcript().contains("\{di: tall}")
}

test "a transcription that disagrees with settled time is marked" {
  var server = server_with("20000 pauses=none private=none")
  server.work("ann", "transcribe 0-20000", "0-10000 8000:ship")
  server.work("bo", "transcribe 7000-20000", "7000-10000 8000:sheep")
  server.work("cy", "review 4000-12001 7000-9001", "4000-10001 8000:ship")
  server.work("di", "transcribe 7001-20000", "7001-20000 8000:shop")
  expect server.transcript().contains("\{ann: ship} \{di: shop}")
}

// ## Respelling at the edge of a doubt

// Ann, Bo and Cy all write the `agreed` words. Cy settles 57000-59001 and puts 55100-57101 in
// doubt, and Di sends `work` for that.
fn server_after_review_of_end(agreed: Str, work: Str) -> Server {
  var server = transcribed(:private_end, "56100:the {agreed} 58000:ship", "{agreed} 58000:sheep")
  server.work("cy", ship_review, "54000-62001 56100:a {agreed} 58000:ship")
  server.work("di", "review 52100-60101 55100-57101", work)
  server
}

// Returns the finished transcript's words, after Di has sent back the whole of that review.
fn words_after_respelling(agreed: Str, dis: Str) -> Text {
  server = server_after_review_of_end(agreed, "52100-60101 56100:the {dis}")
  expect server.is_finished()
  server.stored_words()
}

test "a word that's respelled in the doubt is replaced, though its reviewer times it outside" {
  expect words_after_respelling("57050:old", "57150:bold 58000:ship") == "the bold ship"
}

test "a word that's respelled in settled time stays, though its reviewer times it in the doubt" {
  expect words_after_respelling("57150:old", "57050:bold 58000:ship") == "the old ship"
}

test "a word that's respelled across the start of a doubt counts at the old word's time" {
  (old_at, bold_at, words) =
    each((58_950, 58_850, "ship bold sailed"), (58_850, 58_950, "ship old sailed"))
  agreed = "{old_at}:old"
  var server = transcribed(
    :private_end,
    "58000:ship {agreed} 59900:sailed",
    "58000:sheep {agreed} 59900:sailed",
  )
  server.work("cy", ship_review, "54000-62001 58000:ship {agreed} 59900:failed")
  server.work(
    "di",
    "review 55900-63901 58900-60901",
    "55900-63901 58000:ship {bold_at}:bold 59900:sailed",
  )
  expect server.is_finished()
  expect server.stored_words() == words
}

test "words that are respelled on each side of the edge count where they are" {
  expect words_after_respelling("57050:old 57300:grey", "57050:bold 57300:great 58000:ship")
    == "the bold grey ship"
}

test "a respelling is at most a second from the old word, by the time that was sent" {
  expect words_after_respelling("57050:old", "58050:bold 58100:ship") == "the bold ship"
  expect words_after_respelling("57050:old", "58051:bold 58100:ship") == "the ship"
}

test "a word isn't a respelling of one on the other side of a match" {
  expect words_after_respelling("57050:old 57120:big", "57120:big 57200:bold 58000:ship")
    == "the big ship"
}

test "a word that's as near to one word as to another is a respelling of neither" {
  (agreed, dis, words) = each(
    ("57050:old 57250:grey", "57150:bold", "the grey ship"),
    ("57050:old 57251:grey", "57150:bold", "the bold grey ship"),
    ("57050:old 57050:grey", "57150:bold", "the ship"),
    ("57150:old", "57050:bold 57250:great", "the bold old ship"),
    ("57150:old", "57050:bold 57251:great", "the old ship"),
    ("57150:old", "57050:bold 57050:great", "the bold great old ship"),
  )
  expect words_after_respelling(agreed, "{dis} 58000:ship") == words
}

test "a respelling takes the old word's time, and keeps its place among the reviewer's words" {
  server = server_after_review_of_end(
    "57050:old",
    "52100-60101 56100:the 56900:very 57150:bold 57400:new 58000:ship",
  )
  expect server.state.entries_in("rosa", span(56_900, 58_000))
    == written_by("di", "56900:very 57050:bold")
}

test "in a review that's cut short, a respelling only moves if the reviewer has the last word" {
  (end, words) = each((58_051, "the bold ship"), (58_050, "the old ship"))
  server = server_after_review_of_end("57050:old", "52100-{end} 56100:the 57150:bold 58000:ship")
  expect server.stored_words() == words
}

test "a word that's respelled across a doubt's edge in time that isn't settled is marked" {
  var server = transcribed(:private_end, "57050:old 58000:ship", "57050:old 58000:sheep")
  server.work("cy", ship_review, "54000-62001 56950:bold 58000:ship")
  expect server.stored_words() == "bold ship"
  expect server.transcript().contains(" \{cy: bold}\n")
}

// ## Beside untranscribed time

// Bo stops at 61000, and Cy sends `work` for a review that reaches past that, far from its doubt.
fn server_after_review_past_stop(bos: Str, work: Str) -> Server {
  var server = server_with("130000 pauses=56900,65000 private=120000-130000")
  expect server.ask("ann", "TAKE") == "OK 1 rosa transcribe 0-56900"
  expect server.ask("bo", "TAKE") == "OK 2 rosa transcribe 53900-120000"
  expect server.ask("ann", "ACK 1 0-56900 56000:ship") == "OK"
  expect server.ask("bo", "ACK 2 53900-61000 {bos}") == "OK"
  server.work("cy", "review 52000-65000 55000-57001", work)
  server
}

test "a word that a reviewer times just before a transcriber's stop is marked" {
  var server = server_after_review_past_stop("56000:sheep", "52000-65000 56000:ship 60900:sailed")
  expect server.transcript().contains("\n59900-61000 doubt bo,cy \{cy: sailed}\n")
  expect server.ask("di", "TAKE") == "OK 4 rosa review 56900-65000 59900-61901"
}

test "a word that's over a second before the stop is only context" {
  (at, words, next) = each(
    (60_000, "ship sailed", "review 56900-65000 59000-61001"),
    (59_999, "ship", "transcribe 62000-120000"),
  )
  var server = server_after_review_past_stop("56000:sheep", "52000-65000 56000:ship {at}:sailed")
  expect server.stored_words() == words
  expect server.ask("di", "TAKE") == "OK 4 rosa {next}"
}

test "two spellings of a word on each side of the stop are in doubt" {
  var server =
    server_after_review_past_stop("56000:sheep 60900:sailed", "52000-65000 56000:ship 61100:failed")
  expect server.transcript()
    .contains("\n59900-61000 doubt bo,cy \{bo: sailed}\n61000-61901 doubt cy failed\n")
  expect server.ask("di", "TAKE") == "OK 4 rosa review 56900-65000 59900-61901"
}

test "untranscribed time only counts if the reviewer sends some of it back" {
  (end, words) = each((61_000, "ship"), (61_001, "ship sailed"))
  server = server_after_review_past_stop("56000:sheep", "52000-{end} 56000:ship 60900:sailed")
  expect server.stored_words() == words
}

test "a disagreement in the second after untranscribed time is marked too" {
  (at, words) = each((3_999, "we ship"), (4_000, "ship"))
  var server = server_with("20000 pauses=2000,9000 private=none")
  server.work("ann", "transcribe 0-20000", "3000-20000 8000:ship")
  server.work("bo", "transcribe 0-9000", "5000-9000 8000:sheep")
  server.work("cy", "review 2000-12001 7000-9001", "2000-12001 {at}:we 8000:ship")
  expect server.stored_words() == words
  expect server.transcript().contains("\{cy: we}") == (at == 3_999)
}

// ## Removing

test "a removed interview's tasks and words don't carry over to one with the same name" {
  var server = transcribed(:plain, ann_hears_ship, bo_hears_sheep)
  expect server.ask("ida", "ADD rosa2 1000 pauses=none private=none") == "OK"
  expect server.ask("ann", "TAKE") == "OK 3 rosa2 transcribe 0-1000"
  expect server.ask("ann", "ACK 3 0-500 0:hello") == "OK"
  expect server.ask("ann", "TAKE") == "OK 4 rosa2 transcribe 0-1000"
  expect server.ask("cy", "TAKE") == "OK 5 rosa {review}"

  expect server.ask("ida", "REMOVE rosa") == "OK"
  expect server.ask("ida", "REMOVE rosa") == "ERR missing"
  expect server.ask("ida", "ADD rosa 100000 pauses=none private=50000-100000") == "OK"
  expect server.ask("cy", "DRAFT 5") == "ERR unheld"
  expect server.transcript() == "OK 2 unfinished\n0-50000 gap\n50000-100000 private"
  expect server.ask("ann", "ACK 4 0-1000 0:hello") == "OK"
  expect server.ask("ida", "TRANSCRIPT rosa2") == "OK 1 finished\n0-1000 text ann hello"
}

// ## Two readings of one word

// Cy stops early, and so settles "ship" but not "sheep".
fn server_with_half_a_review() -> Server {
  var server = transcribed(:pauses, "56400:ship", "56500:sheep")
  server.work("cy", "review 52400-60501 55400-57501", "52400-57450 56400:ship")
  server
}

const other_half = "review 53450-60501 56450-57501"

test "if two reviewers each keep their own reading, a third is asked about both" {
  var server = server_with_half_a_review()
  server.work("di", other_half, "53450-60501 56500:sheep")
  expect server.timed_words() == "OK 56400:ship 56500:sheep"
  expect server.status() == "unfinished covered=110000/110000 doubts=1"
  server.work("ed", "review 52400-60401 55400-57401", "52400-60401 56500:sheep")
  expect server.is_finished() and server.timed_words() == "OK 56500:sheep"
}

test "a reviewer who agrees with the settled reading finishes the interview" {
  var server = server_with_half_a_review()
  server.work("di", other_half, "53450-60501 56400:ship")
  expect server.is_finished() and server.timed_words() == "OK 56400:ship"
}

test "a reading that the first reviewer brought in gets another listen too" {
  var server = transcribed(:pauses, "56400:ship", "56500:sheep")
  server.work("cy", "review 52400-60501 55400-57501", "52400-57350 56300:shop")
  server.work("di", "review 53350-60501 56350-57501", "53350-60501 56400:ship")
  expect not server.is_finished()
  expect server.ask("ed", "TAKE") == "OK 5 rosa review 52300-60301 55300-57301"
}

test "two readings get another listen if a long doubt was cut between them" {
  var server = server_with("200000 pauses=none private=none")
  server.work("ann", "transcribe 0-60000", "0-60000")
  server.work("bo", "transcribe 57000-120000", "57000-120000 117900:ship")
  server.work("cy", "transcribe 117000-200000", "117000-200000 118100:sheep")
  server.reopen("58000-200000")
  server.work("di", "review 55000-121000 58000-118000", "55000-121000 117900:ship")
  server.work("ed", "review 115000-200000 118000-200000", "115000-200000 118100:sheep")
  expect not server.is_finished()
  server.work("flo", "review 113900-121901 116900-118901", "113900-121901 117900:ship")
  expect server.is_finished() and server.timed_words() == "OK 117900:ship"
}

test "two readings get another listen if their reviews were held side by side" {
  var server = server_with("120000 pauses=none private=none")
  server.work("ann", "transcribe 0-60000", "0-60000 59950:Karl")
  server.work("bo", "transcribe 57000-120000", "57000-120000 59950:Karl")
  server.reopen("0-120000")
  expect server.ask("cy", "TAKE") == "OK 3 rosa review 0-63000 0-60000"
  server.work("di", "review 57000-120000 60000-120000", "57000-120000 60050:Carl")
  expect server.ask("cy", "ACK 3 0-63000 59950:Karl") == "OK"
  server.work("ed", "review 56050-64051 59050-61051", "56050-64051 60050:Carl")
  expect server.is_finished() and server.timed_words() == "OK 60050:Carl"
}

test "a settled word is a rival of a marked one up to a second after it" {
  (at, doubts) = each((57_400, "55400-57401"), (57_401, ""))
  var server = transcribed(:pauses, "56400:ship", "{at}:sheep")
  end = at + 4_001
  server.work("cy", "review 52400-{end} 55400-{at + 1_001}", "52400-57450 56400:ship")
  server.work("di", "review 53450-{end} 56450-{at + 1_001}", "53450-{end} {each("", "{at}:sheep")}")
  expect server.doubts() == doubts
}

test "a settled word is a rival of a marked one up to a second before it" {
  (at, doubts) = each((57_400, "56400-58401"), (57_401, ""))
  var server = transcribed(:pauses, "56400:ship", "{at}:sheep")
  end = at + 4_001
  server.work("cy", "review 52400-{end} 55400-{at + 1_001}", "56000-{end} {at}:sheep")
  server.work("di", "review 52400-60000 55400-57000", "52400-60000 56400:ship")
  expect server.doubts() == doubts
}

test "a rival needs its reviewer to have the last word on the marked one" {
  (end, doubts) = each((57_501, "55400-57501"), (57_500, "56500-57501"))
  var server = server_with_half_a_review()
  server.work("di", other_half, "53450-{end} 56500:sheep")
  expect server.doubts() == doubts
}

test "a rival's doubt stops at private time and at the recording's start" {
  var server = server_with("20000 pauses=none private=1500-20000")
  server.work("ann", "transcribe 0-1500", "0-1400 400:ship")
  server.work("bo", "transcribe 0-1500", "0-1500 1200:sheep")
  (cys, rest, dis, doubts) = each(
    ("0-1450 400:ship", "450-1500", "1200:sheep", "0-1401"),
    ("100-1500 1200:sheep", "0-1100", "400:ship", "200-1500"),
  )
  server.work("cy", "review 0-1500 0-1500", cys)
  server.work("di", "review 0-1500 {rest}", "0-1500 {dis}")
  expect server.doubts() == doubts
}

test "a review that's already held can split two readings again, and reopening both mends that" {
  var server = server_with_half_a_review()
  expect server.ask("di", "TAKE") == "OK 4 rosa {other_half}"
  server.reopen("55400-56450")
  expect server.ask("ed", "TAKE") == "OK 5 rosa review 52400-59450 55400-56450"
  expect server.ask("di", "ACK 4 53450-60501 56500:sheep") == "OK"
  expect server.ask("ed", "ACK 5 52400-59450 56400:ship") == "OK"
  server.work("flo", "review 53450-60401 56450-57401", "53450-60401 56500:sheep")
  expect server.is_finished() and server.stored_words() == "ship sheep"

  server.reopen("56000-57000")
  server.work("ida", "review 53000-60000 56000-57000", "53000-60000 56500:sheep")
  expect server.is_finished() and server.stored_words() == "sheep"
}

// ## Repeated words

test "a reviewer whose clock is off neither loses nor doubles a repeated word" {
  var server =
    transcribed(:pauses, "56400:dial 57400:nine", "56500:dialed 57400:nine 58100:nine 58800:nine")
  cys = each(
    "57100:dial 58100:nine 58800:nine 59500:nine",
    "55700:dial 56700:nine 57400:nine 58100:nine",
  )
  server.work("cy", "review 52400-60501 55400-57501", "52400-{each(60_501, 60_000)} {cys}")
  expect server.is_finished()
  expect server.timed_words() == "OK 56400:dial 57400:nine 58100:nine 58800:nine"
}

fn six_noes(start: Int) -> Text { List.filled_by(6, i => "{start + i * 400}:no").join(" ") }

test "a run keeps its length, though its reviewer times each word like its neighbor" {
  var server = transcribed(:pauses, six_noes(20_000), "")
  server.reopen("20000-20400")
  server.work(
    "cy",
    "review 17000-23400 20000-20400",
    "17000-23400 {six_noes(each(20_400, 19_600))}",
  )
  expect server.is_finished() and server.timed_words() == "OK {six_noes(20_000)}"
}

test "a review that's too short to have the last word is still lined up as a review" {
  var server = transcribed(:pauses, six_noes(20_000), "")
  server.reopen("20000-20400")
  server.work("cy", "review 17000-23400 20000-20400", "20000-23400 {six_noes(20_400)}")
  expect server.timed_words() == "OK {six_noes(20_000)}"
}

test "a review doesn't shift a run to gain a match that's partly outside its overlap" {
  var server = transcribed_up_to_gap(
    "58000:ship 58500:no 59200:no 59900:no",
    "58000:sheep 58500:no 59200:no 59900:no",
  )
  server.work("cy", ship_review, "54000-62001 58000:ship 59200:no 59900:no 60600:no")
  expect server.timed_words() == "OK 58000:ship 59200:no 59900:no 60600:no"
}

test "two transcribers who time a run differently get a review" {
  var server = transcribed(:pauses, "55400:no 56100:no 56800:no", "56100:no 56800:no 57500:no")
  expect server.timed_words() == "OK 55400:\{ann:no} 56100:no 56800:no 57500:\{bo:no}"
}

test "a repeated word can still be lost where two transcribers' clocks differ" {
  var server = transcribed(:pauses, "57600:no", "56900:no 58250:no")
  server.work("cy", "review 52900-60901 55900-57901", "52900-60901 57600:no 58950:no")
  expect server.is_finished() and server.timed_words() == "OK 57600:no"
}

test "a whole review that sends back its draft, up to a second off, adds and removes no word" (
  seed: u64,
) {
  var rng = random.new(seed)
  spoken = made_up_words(edit rng, span(15_000, 27_000), 900)
  var server = transcribed(:pauses, timed_text(spoken), "")
  before = server.timed_words()

  // The later reviews also meet settled time.
  for _ in 0..3 {
    start = rng.between(19_000, 21_000)
    doubt = span(start, start + rng.between(1, 2_000))
    stretch = span(doubt.start - 3_000, doubt.end + 3_000)
    server.reopen(doubt.text())
    offset = rng.between(-900, 900)
    var sent = List<Word>(), at = stretch.start
    for word in spoken.filter(word => stretch.has(word.at)) {
      at = (word.at + offset + rng.between(-100, 100)).clamp(at, stretch.end - 1)
      sent.push(Word { ..word, at })
    }

    server.work(
      "ida",
      "review {stretch.text()} {doubt.text()}",
      "{stretch.text()} {timed_text(sent)}",
    )
    expect server.is_finished() and server.timed_words() == before
  }
}

// ## Other scripts

// Returns whether Ann's word and Bo's are joined as one. If not, both have to be marked.
fn are_joined(anns: Str, bos: Str) -> Bool {
  var server = transcribed(:pauses, "56000:{anns}", "56100:{bos}")
  if server.timed_words() == "OK 56000:{anns}" { return true }
  expect server.timed_words() == "OK 56000:\{ann:{anns}} 56100:\{bo:{bos}}"
  false
}

test "a decimal point counts before a digit of any script, and an ellipsis doesn't" {
  five = each("5", "५", "٥", "５")
  expect not are_joined(five, ".{five}")
  expect are_joined(five, "...{five}")
}

test "another script's punctuation around a word makes no disagreement" {
  (punctuated, bare) = each(
    ("「はい」", "はい"),
    ("はい：", "はい"),
    ("‹oui›", "oui"),
    ("‚ja‘", "ja"),
    ("ہاں\u{6d4}", "ہاں"),
    ("نعم\u{61b}", "نعم"),
    ("ναι\u{387}", "ναι"),
    ("ναι\u{b7}", "ναι"),
  )
  expect are_joined(punctuated, bare) and are_joined(bare, punctuated)
}

test "a sign, a hyphen or a square bracket makes a disagreement" {
  (signed, bare) = each(("5%", "5"), ("th-", "th"), ("[laughs]", "laughs"))
  expect not are_joined(signed, bare)
}
