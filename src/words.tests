test "case, accents typed two ways and the punctuation around a word don't count" {
  for (first, second) in [
    ("Harbor,", "harbor"),
    ("“Yes!”", "yes"),
    ("didn’t", "didn't"),
    ("CAFÉ", "cafe\u{301}"),
  ] {
    expect key(first) == key(second)
  }
}

test "whatever changes a word's meaning counts" {
  for (first, second) in [
    ("we'll", "well"),
    ("$5", "£5"),
    ("5%", "5"),
    ("1.5", "15"),
    (".5", "5"),
    ("sí", "si"),
  ] {
    expect key(first) != key(second)
  }
}

test "no mark that Unicode says quotes or ends a clause counts on either side of a word" {
  property = each("Quotation_Mark", "Terminal_Punctuation", "Sentence_Terminal")
  ranges = unicode.property_ranges(property) else panic("not a property")
  for range in ranges.chunks(2) {
    for code in range[0]..=range[1] {
      mark = Char.of(u32(code)) else panic("not a character")
      expect key("{mark}yes{mark}") == key("yes")
      expect key("ye{mark}s") != key("yes")
    }
  }
}

test "the quotation marks and sentence punctuation that Unicode's lists leave out don't count" {
  for mark in "《》〈〉（）﴾﴿\u{275d}\u{275e}⸜⸝⸘՜՝՞\u{05f4}᠁‥⋯・･―︐︙".chars {
    expect key("{mark}yes{mark}") == key("yes")
  }
}

test "every script's hyphens, square brackets and signs count" {
  for sign in "-‐‑–־֊゠－[]［］【】〔〕%％٪‰#＃&*/@§′°€₹+ー々".chars {
    expect key("{sign}5") != key("5") and key("5{sign}") != key("5")
  }
}

// Each of these is a different amount.
const numbers: List<Text> = [
  "5", ".5", "0.05", "-5", "-.5", "$5", "$.5", "5%", ".5%", "5.5", "५", ".५", "٥", ".٥", "٫٥", "５",
  ".５", "．５", "·5", "・５",
]

const openers: List<Text> = [
  "", "(", "“", "¿", "—", "…", "...", "(...", "「", "（", "．．．", "・・・",
]

const closers: List<Text> = ["", ".", ",", "?”", ").", "...", "」", "．", "·"]

test "two numbers are the same word just if they're the same amount, however they're punctuated" {
  number = each(numbers)
  opener = each(openers)

  // Four dots could be read either way.
  if opener.ends_with(number.first_chars(1)) { return }
  for closer in closers {
    for other in numbers {
      expect (key("{opener}{number}{closer}") == key(other)) == (number == other)
    }
  }
}

test "a word can't hold a mark, a space or a control character" {
  for text in ["", "\{ann:", "a}", "a b", "a\u{1b}", "a\u{2028}b", "a".repeat(101)] {
    expect Spelling.of(text) is none
  }

  // Persian needs the zero-width non-joiner.
  for text in ["[laughs]", "10:30", "می\u{200c}روم", "a".repeat(100)] {
    expect Spelling.of(text) is not none
  }
}
