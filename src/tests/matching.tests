// Which of two people's words are taken for one.
import random
import ../helpers { made_up_words, span, timed_text }
import ../words { Word }
import ./setups { ship_review, transcribed, transcribed_up_to_gap }

// ## Repeated words

test "a reviewer whose clock is off neither loses nor doubles a repeated word" {
  var server =
    transcribed(:pauses, "56400:dial 57400:nine", "56500:dialed 57400:nine 58100:nine 58800:nine")
  cys = each(
    "57100:dial 58100:nine 58800:nine 59500:nine",
    "55700:dial 56700:nine 57400:nine 58100:nine",
  )
  server.work("cy", "review 52400-60501 55400-57501", "52400-{each(60_501, 60_000)} {cys}")
  expect server.is_finished()
  expect server.timed_words() == "OK 56400:dial 57400:nine 58100:nine 58800:nine"
}

fn six_noes(start: Int) -> Text { List.filled_by(6, i => "{start + i * 400}:no").join(" ") }

test "a run keeps its length, though its reviewer times each word like its neighbor" {
  var server = transcribed(:pauses, six_noes(20_000), "")
  server.reopen("20000-20400")
  server.work(
    "cy",
    "review 17000-23400 20000-20400",
    "17000-23400 {six_noes(each(20_400, 19_600))}",
  )
  expect server.is_finished() and server.timed_words() == "OK {six_noes(20_000)}"
}

test "a review that's too short to have the last word is still lined up as a review" {
  var server = transcribed(:pauses, six_noes(20_000), "")
  server.reopen("20000-20400")
  server.work("cy", "review 17000-23400 20000-20400", "20000-23400 {six_noes(20_400)}")
  expect server.timed_words() == "OK {six_noes(20_000)}"
}

test "a review doesn't shift a run to gain a match that's partly outside its overlap" {
  var server = transcribed_up_to_gap(
    "58000:ship 58500:no 59200:no 59900:no",
    "58000:sheep 58500:no 59200:no 59900:no",
  )
  server.work("cy", ship_review, "54000-62001 58000:ship 59200:no 59900:no 60600:no")
  expect server.timed_words() == "OK 58000:ship 59200:no 59900:no 60600:no"
}

test "two transcribers who time a run differently get a review" {
  var server = transcribed(:pauses, "55400:no 56100:no 56800:no", "56100:no 56800:no 57500:no")
  expect server.timed_words() == "OK 55400:\{ann:no} 56100:no 56800:no 57500:\{bo:no}"
}

test "a repeated word can still be lost where two transcribers' clocks differ" {
  var server = transcribed(:pauses, "57600:no", "56900:no 58250:no")
  server.work("cy", "review 52900-60901 55900-57901", "52900-60901 57600:no 58950:no")
  expect server.is_finished() and server.timed_words() == "OK 57600:no"
}

test "a whole review that sends back its draft, up to a second off, adds and removes no word" (
  seed: u64,
) {
  var rng = random.new(seed)
  spoken = made_up_words(edit rng, span(15_000, 27_000), 900)
  var server = transcribed(:pauses, timed_text(spoken), "")
  before = server.timed_words()

  // The later reviews also meet settled time.
  for _ in 0..3 {
    start = rng.between(19_000, 21_000)
    doubt = span(start, start + rng.between(1, 2_000))
    stretch = span(doubt.start - 3_000, doubt.end + 3_000)
    server.reopen(doubt.text())
    offset = rng.between(-900, 900)
    var sent = List<Word>(), at = stretch.start
    for word in spoken.filter(word => stretch.has(word.at)) {
      at = (word.at + offset + rng.between(-100, 100)).clamp(at, stretch.end - 1)
      sent.push(Word { ..word, at })
    }

    server.work(
      "ida",
      "review {stretch.text()} {doubt.text()}",
      "{stretch.text()} {timed_text(sent)}",
    )
    expect server.is_finished() and server.timed_words() == before
  }
}

// ## Spellings

// Returns whether Ann's word and Bo's are joined as one. If not, both have to be marked.
fn are_joined(anns: Str, bos: Str) -> Bool {
  var server = transcribed(:pauses, "56000:{anns}", "56100:{bos}")
  if server.timed_words() == "OK 56000:{anns}" { return true }
  expect server.timed_words() == "OK 56000:\{ann:{anns}} 56100:\{bo:{bos}}"
  false
}

test "a decimal point counts before a digit of any script, and an ellipsis doesn't" {
  five = each("5", "५", "٥", "５")
  expect not are_joined(five, ".{five}")
  expect are_joined(five, "...{five}")
}

test "another script's punctuation around a word makes no disagreement" {
  (punctuated, bare) = each(
    ("「はい」", "はい"),
    ("はい：", "はい"),
    ("‹oui›", "oui"),
    ("‚ja‘", "ja"),
    ("ہاں\u{6d4}", "ہاں"),
    ("نعم\u{61b}", "نعم"),
    ("ναι\u{387}", "ναι"),
    ("ναι\u{b7}", "ναι"),
  )
  expect are_joined(punctuated, bare) and are_joined(bare, punctuated)
}

test "a sign, a hyphen or a square bracket makes a disagreement" {
  (signed, bare) = each(("5%", "5"), ("th-", "th"), ("[laughs]", "laughs"))
  expect not are_joined(signed, bare)
}

test "punctuation is ignored even where it means something" {
  (anns, bos) = each(("Karl", "Karl(?)"), (",5", "5"), ("5'", "5\""), ("—", "???"))
  expect are_joined(anns, bos)
}

test "case doesn't follow Turkish rules" { expect not are_joined("İyi", "iyi") }
