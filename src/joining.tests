import ./helpers { span, timed, written_by }

fn join_by(by: Name, heard: Span, text: Str, covered: [Span]) -> Join {
  Join { by, submission: Submission(heard, timed(text)), covered }
}

// Ann has covered the first 10 seconds, and Bo sends seconds 7 to 20.
fn bo_follows_ann(anns: Str, bos: Str) -> Joined {
  join_by("bo", span(7_000, 20_000), bos, [span(0, 10_000)]).apply(written_by("ann", anns))
}

fn Joined.text(self) -> Text {
  @entries.map(it => if it.is_marked { "{it.text}?{it.by}" } else { it.text }).join(" ")
}

test "words that match appear once" {
  joined = bo_follows_ann("6500:then 7500:we 8000:sailed.", "7600:We 8100:sailed 11000:home")
  expect joined.text() == "then we sailed. home"
  expect joined.newly_marked == []
}

test "a changed, a missing and an extra word are all marked, as one doubt" {
  joined =
    bo_follows_ann("7100:the 7500:ship 8000:um 9000:left", "7100:the 7600:sheep 9000:left 9900:us")
  expect joined.text() == "the ship?ann sheep?bo um?ann left us?bo"
  expect joined.newly_marked == [span(7_500, 9_901)]
}

test "a number with a decimal point in front disagrees with one that has none" {
  expect bo_follows_ann("8000:.5 8400:acres", "8000:5 8400:acres").text() == ".5?ann 5?bo acres"
}

test "silence disagrees with words" {
  expect bo_follows_ann("6999:well 7000:yes", "").text() == "well yes?ann"
  expect bo_follows_ann("", "9999:yes 10000:well").text() == "yes?bo well"
}

test "a word that's timed on either side of the overlap's edge appears once" {
  joined = bo_follows_ann("6900:we 9900:home", "7100:we 10100:home")
  expect joined.text() == "we home" and joined.newly_marked == []
}

test "a word before a match is in the overlap, even if its own time is after it" {
  expect bo_follows_ann("9900:home", "10100:back 10300:home").text() == "back?bo home"
}

test "a third transcript doesn't settle a disagreement by agreeing with one side" {
  marked = bo_follows_ann("7500:ship", "7600:sheep").entries
  joined = join_by("cy", span(7_000, 9_000), "7500:ship", [span(0, 20_000)]).apply(marked)
  expect joined.text() == "ship?ann sheep?bo"
}

test "the two ends of a stretch are in doubt separately" {
  join =
    join_by("cy", span(7_000, 33_000), "8000:a 31000:b", [span(0, 10_000), span(30_000, 40_000)])
  expect join.apply([]).newly_marked == [span(8_000, 8_001), span(31_000, 31_001)]
}

fn thin_joins_of(heard: Span) -> List<Span> {
  join_by("bo", heard, "", [span(10_000, 20_000)]).thin_joins()
}

test "a join is thin if the two touch, or overlap by less than 2 seconds" {
  expect thin_joins_of(span(20_000, 30_000)) == [span(19_999, 20_001)]
  expect thin_joins_of(span(18_001, 30_000)) == [span(18_000, 20_001)]
  expect thin_joins_of(span(0, 10_500)) == [span(9_999, 10_501)]
  expect thin_joins_of(each(span(18_000, 30_000), span(20_001, 30_000), span(19_000, 20_000))) == []
}
