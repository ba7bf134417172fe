import ./helpers { span }

fn paused_at(pauses: [Millis]) -> Recording { Recording(600_000, pauses, []) }

test "a long span is cut at the pause that's nearest to a minute in" {
  open = span(100_000, 600_000)
  expect paused_at([170_000, 135_000, 155_000]).first_piece(open) == span(100_000, 155_000)
  expect paused_at([130_000]).first_piece(open) == span(100_000, 130_000)
  expect paused_at([190_000]).first_piece(open) == span(100_000, 190_000)
  expect paused_at([155_000, 165_000]).first_piece(open) == span(100_000, 155_000)
}

test "with no pause in reach, it's cut a minute in" {
  expect paused_at([29_999, 90_001]).first_piece(span(0, 90_001)) == span(0, 60_000)
}

test "a span of up to 90 seconds isn't cut" {
  expect paused_at([60_000]).first_piece(span(0, 90_000)) == span(0, 90_000)
}

test "an overlap reaches to a pause 2 to 8 seconds away, or else is 3 seconds long" {
  piece = span(60_000, 120_000)
  near = paused_at([52_000, 59_000, 60_000, 120_000, 122_000, 127_000])
  expect near.with_lead_in(piece) == span(52_000, 120_000)
  expect near.with_run_out(piece) == span(60_000, 122_000)

  far = paused_at([51_999, 58_001, 121_999, 128_001])
  expect far.with_lead_in(piece) == span(57_000, 120_000)
  expect far.with_run_out(piece) == span(60_000, 123_000)
}

test "an overlap stops at a private passage, however short, and at the ends of the recording" {
  recording = Recording(20_000, [], [span(12_000, 12_001), span(8_999, 9_000)])
  expect recording.with_lead_in(span(10_000, 11_000)) == span(9_000, 11_000)
  expect recording.with_run_out(span(10_000, 11_000)) == span(10_000, 12_000)
  expect recording.with_lead_in(span(1_000, 2_000)) == span(0, 2_000)
  expect recording.with_run_out(span(18_000, 19_000)) == span(18_000, 20_000)
}
