// The claims about reuse take `tidy` and `label` as given, so these tests are all that keeps two
// different questions, products or regions from counting as the same.

// Goes a character at a time, and puts one space wherever there was a gap between two others.
fn plain_tidy(text: Str) -> Text {
  var tidied = "", is_after_gap = false
  for c in text.chars {
    if not c.is_space() {
      if is_after_gap and not tidied.is_empty() { tidied.push(' ') }
      tidied.push_char(c)
    }

    is_after_gap = c.is_space()
  }

  tidied
}

test "tidying changes nothing but the spacing" (words: List<Text>) {
  text = words.join(each("", " ", "\r\n\t", "\u{a0}\u{3000}"))
  expect tidy(text) == plain_tidy(text)
}

test "every letter, digit and mark counts, even at the end of the longest text" {
  marks = List.filled_by(94, i => "{Char(u8(33 + i))}") + ["é", "e\u{301}", "’", "≤", "²", "中"]
  for mark in marks {
    question = "a".repeat(3_990) + " {mark}b{mark}"
    expect tidy(question) == question

    name = "a".repeat(190) + " {mark}b{mark}"
    expect label(name) == name.lower_ascii()
  }
}

test "a name's case doesn't count, in any alphabet" {
  expect label("ÖSTERREICH") == "österreich" and label("ЕВРОПА") == "европа"
}
