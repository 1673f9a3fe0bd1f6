import ./helpers { marked }

test "copies match whatever their marks, spacing and line endings" {
  expect marked("\{x>a b<x} c\n\nd\n", "\u{feff}a \{y> b\r\nc <y}\r\n\r\n\r\nd").word_count() == 4
  expect marked("", "\n").word_count() == 0
}

test "a changed word, its case or its punctuation is a mismatch" {
  expect marked("a b c", each("a x c", "a B c", "a b, c", "a c", "a bc")) fails Mismatch {
    position: 1,
  }
}

test "a lost paragraph break or an added space is a mismatch" {
  expect marked("a\n\nb", "a\nb") fails Mismatch { position: 1 }
  expect marked("a—b", "a— b") fails Mismatch { position: 1 }
}

test "either copy may be the one that's cut short" {
  expect marked("a b", "a") fails Mismatch { position: 1 }
  expect marked("a", "a b") fails Mismatch { position: 1 }
}

test "a quotation keeps the respondent's words, line breaks and paragraphs" {
  response = marked("x Teh\n\{p>\nLOT—is  [sic]\n\n- a\n- b y", "x\nTeh LOT—is [sic]\n\n- a\n- b y")
  expect response.quote(Span { start: 1, end: 9 }) == "Teh LOT—is [sic]\n\n- a\n- b"
}
