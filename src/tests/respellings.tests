// A word that a reviewer respells across the edge of their doubt.
import ../helpers { span, written_by }
import ./fake_server { Server }
import ./setups { ship_review, transcribed }

// Ann, Bo and Cy all write the `agreed` words. Cy settles 57000-59001 and puts 55100-57101 in
// doubt, and Di sends `work` for that.
fn server_after_review_of_end(agreed: Str, work: Str) -> Server {
  var server = transcribed(:private_end, "56100:the {agreed} 58000:ship", "{agreed} 58000:sheep")
  server.work("cy", ship_review, "54000-62001 56100:a {agreed} 58000:ship")
  server.work("di", "review 52100-60101 55100-57101", work)
  server
}

// Returns the finished transcript's words, after Di has sent back the whole of that review.
fn words_after_respelling(agreed: Str, dis: Str) -> Text {
  server = server_after_review_of_end(agreed, "52100-60101 56100:the {dis}")
  expect server.is_finished()
  server.stored_words()
}

test "a word that's respelled in the doubt is replaced, though its reviewer times it outside" {
  expect words_after_respelling("57050:old", "57150:bold 58000:ship") == "the bold ship"
}

test "a word that's respelled in settled time stays, though its reviewer times it in the doubt" {
  expect words_after_respelling("57150:old", "57050:bold 58000:ship") == "the old ship"
}

test "a word that's respelled across the start of a doubt counts at the old word's time" {
  (old_at, bold_at, words) =
    each((58_950, 58_850, "ship bold sailed"), (58_850, 58_950, "ship old sailed"))
  agreed = "{old_at}:old"
  var server = transcribed(
    :private_end,
    "58000:ship {agreed} 59900:sailed",
    "58000:sheep {agreed} 59900:sailed",
  )
  server.work("cy", ship_review, "54000-62001 58000:ship {agreed} 59900:failed")
  server.work(
    "di",
    "review 55900-63901 58900-60901",
    "55900-63901 58000:ship {bold_at}:bold 59900:sailed",
  )
  expect server.is_finished()
  expect server.stored_words() == words
}

test "words that are respelled on each side of the edge count where they are" {
  expect words_after_respelling("57050:old 57300:grey", "57050:bold 57300:great 58000:ship")
    == "the bold grey ship"
}

test "a respelling is at most a second from the old word, by the time that was sent" {
  expect words_after_respelling("57050:old", "58050:bold 58100:ship") == "the bold ship"
  expect words_after_respelling("57050:old", "58051:bold 58100:ship") == "the ship"
}

test "a word isn't a respelling of one on the other side of a match" {
  expect words_after_respelling("57050:old 57120:big", "57120:big 57200:bold 58000:ship")
    == "the big ship"
}

test "a word that's as near to one word as to another is a respelling of neither" {
  (agreed, dis, words) = each(
    ("57050:old 57250:grey", "57150:bold", "the grey ship"),
    ("57050:old 57251:grey", "57150:bold", "the bold grey ship"),
    ("57050:old 57050:grey", "57150:bold", "the ship"),
    ("57150:old", "57050:bold 57250:great", "the bold old ship"),
    ("57150:old", "57050:bold 57251:great", "the old ship"),
    ("57150:old", "57050:bold 57050:great", "the bold great old ship"),
  )
  expect words_after_respelling(agreed, "{dis} 58000:ship") == words
}

test "a respelling takes the old word's time, and keeps its place among the reviewer's words" {
  server = server_after_review_of_end(
    "57050:old",
    "52100-60101 56100:the 56900:very 57150:bold 57400:new 58000:ship",
  )
  expect server.state.entries_in("rosa", span(56_900, 58_000))
    == written_by("di", "56900:very 57050:bold")
}

test "in a review that's cut short, a respelling only moves if the reviewer has the last word" {
  (end, words) = each((58_051, "the bold ship"), (58_050, "the old ship"))
  server = server_after_review_of_end("57050:old", "52100-{end} 56100:the 57150:bold 58000:ship")
  expect server.stored_words() == words
}

test "a word that's respelled across a doubt's edge in time that isn't settled is marked" {
  var server = transcribed(:private_end, "57050:old 58000:ship", "57050:old 58000:sheep")
  server.work("cy", ship_review, "54000-62001 56950:bold 58000:ship")
  expect server.stored_words() == "bold ship"
  expect server.transcript().contains(" \{cy: bold}\n")
}
