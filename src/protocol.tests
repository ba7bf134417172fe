fn rejection_of(line: Str) -> Rejection? {
  _ = parse(line) catch reason { return reason }
  none
}

test "an interview's pauses may come in any order" {
  expect parse("ADD rosa 9000 pauses=7000,3000 private=10-20") is :command(:add("rosa", recording))
    and recording.pauses == [3000, 7000]
    and recording.private == [Span { start: 10, end: 20 }]
}

test "a malformed request is told why" {
  for (line, reason) in [
    ("", "unknown"),
    ("add rosa 9000 pauses=none private=none", "unknown"),
    ("ADD rosa 9000 pauses=none", "args"),
    ("ADD rosa 9000 pauses=none private=", "bad"),
    ("ADD rosa 9000 private=none pauses=none", "bad"),
    ("ADD ro,sa 9000 pauses=none private=none", "bad"),
    ("ADD rosa 0 pauses=none private=none", "bad"),
    ("ADD rosa 86400001 pauses=none private=none", "bad"),
    ("ADD rosa 99999999999999999999 pauses=none private=none", "bad"),
    ("ADD rosa 9000 pauses=-1 private=none", "bad"),
    ("ADD rosa 9000 pauses=none private=20-10", "bad"),
    ("ADD rosa 9000 pauses=none private=10-10", "bad"),
    ("ADD rosa 9000 pauses=9001 private=none", "outside"),
    ("ADD rosa 9000 pauses=none private=8000-9001", "outside"),
    ("ADD rosa 9000 pauses=none private=1-2{",1-2".repeat(1_000)}", "full"),
    ("ADD rosa 9000 pauses=1{",1".repeat(100_000)} private=none", "full"),
    ("TAKE rosa now", "args"),
    ("ACK 1", "args"),
    ("ACK one 0-10", "bad"),
    ("ACK 1 0-10 hello", "bad"),
    ("ACK 1 0-10 5:", "bad"),
    ("ACK 1 0-10 5:\{ann:", "bad"),
    ("ACK 1 5-10 4:early", "outside"),
    ("ACK 1 5-10 10:late", "outside"),
    ("ACK 1 0-10 5:b 4:a", "order"),
    ("ACK 1 0-10{" 5:a".repeat(1_001)}", "full"),
  ] {
    expect rejection_of(line)?.name == reason
  }
}
