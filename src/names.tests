test "names match whatever their case and surrounding spaces, in any script" {
  expect key(" CAFÉ") == key("café")
  expect key("РУБ") == key("руб")
  expect key("ΦΠΑ\u{a0}") == key("φπα")
}

test "an accent counts, however it was typed" {
  expect key("CAFE\u{301}") == key("café")
  expect key("cafe") != key("café")
}

// Letters that all differ from each other, and the ways to write each, in capitals or not.
table Letter   | spellings: Str {
  i            | "i I İ ı i\u{307} I\u{307} İ\u{307}"
  i_acute      | "í Í İ\u{301} ı\u{301}"
  i_acute_dot  | "í\u{307} Í\u{307}"
  i_circumflex | "î Î İ\u{302}"
  i_dot_below  | "ị Ị İ\u{323} ı\u{323}"
  a            | "a A"
  a_acute      | "á Á A\u{301}"
  c            | "c C"
  c_cedilla    | "ç Ç"
  c_dot        | "ċ Ċ c\u{307}"
  sharp_s      | "ß ẞ SS"
  alpha        | "α Α ά Ά α\u{301} ὰ ᾶ ἄ Ἁ"
  iota         | "ι Ι ί ϊ Ϊ ΐ"
  sigma        | "σ ς Σ"
  cyrillic_i   | "и И"
  short_i      | "й Й"
  zero_width   | "\u{200b}"
  soft_hyphen  | "\u{ad}"
  joiner       | "\u{34f}"
  selector     | "\u{fe00}"
}

fn Letter.spelled(self, choice: u8) -> Text {
  ways = @spellings.words().list()
  ways[Int(choice) % ways.size]
}

test "a name matches itself however each of its letters is written" (
  letters: List<(Letter, u8, u8)>,
) {
  one = letters.map(((letter, choice, _)) => letter.spelled(choice)).join("")
  other = letters.map(((letter, _, choice)) => letter.spelled(choice)).join("")
  expect key(one) == key(other)
}

test "names don't match if a letter differs, whatever comes before it" (
  start: List<(Letter, u8)>,
  last: u8,
) {
  before = start.map(((letter, choice)) => letter.spelled(choice)).join("")
  var seen = Set.of([key(before)])
  for letter in Letter.all { expect seen.add(key(before + letter.spelled(last))) }
}

test "every letter that has a case matches its capital and its small form" {
  for code in unicode.case_pairs() {
    name = "{Char.of(u32(code)) else panic("it's a letter")}"
    expect key(unicode.upper(name)) == key(name)
    expect key(unicode.lower(name)) == key(name)
    expect key(unicode.upper(unicode.nfd(name).replace("i", "İ"))) == key(name)
    expect key(unicode.lower(unicode.nfd(name).replace("I", "ı"))) == key(name)
  }
}
