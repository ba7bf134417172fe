test "case, accents typed two ways and the punctuation around a word don't count" {
  for (first, second) in [
    ("Harbor,", "harbor"),
    ("“Yes!”", "yes"),
    ("didn’t", "didn't"),
    ("CAFÉ", "cafe\u{301}"),
  ] {
    expect key(first) == key(second)
  }
}

test "whatever changes a word's meaning counts" {
  for (first, second) in [
    ("we'll", "well"),
    ("$5", "£5"),
    ("5%", "5"),
    ("1.5", "15"),
    (".5", "5"),
    ("sí", "si"),
  ] {
    expect key(first) != key(second)
  }
}

// Each of these is a different amount.
const numbers: List<Text> = [
  "5", ".5", "0.05", "-5", "-.5", "$5", "$.5", "5%", ".5%", "5.5", "५", ".५", "٥", ".٥", "٫٥", "５",
  ".５", "．５", "·5", "・５",
]

const openers: List<Text> = ["", "(", "“", "¿", "—", "…", "...", "(..."]
const closers: List<Text> = ["", ".", ",", "?”", ").", "..."]

test "two numbers are the same word just if they're the same amount, however they're punctuated" {
  number = each(numbers)
  opener = each(openers)

  // Four dots could be read either way.
  if opener.ends_with(".") and number.starts_with(".") { return }
  for closer in closers {
    for other in numbers {
      expect (key("{opener}{number}{closer}") == key(other)) == (number == other)
    }
  }
}

test "a word can't hold a mark, a space or a control character" {
  for text in ["", "\{ann:", "a}", "a b", "a\u{1b}", "a\u{2028}b", "a".repeat(101)] {
    expect Spelling.of(text) is none
  }

  // Persian needs the zero-width non-joiner.
  for text in ["[laughs]", "10:30", "می\u{200c}روم", "a".repeat(100)] {
    expect Spelling.of(text) is not none
  }
}
