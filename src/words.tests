fn positions(text: Str) -> List<Int> { parse(text).tags.map(tag => Int(tag.position)) }

test "each word has its line, and the gap before it" {
  expect parse("\u{feff}\r\na  b—c\r\n d\n \u{a0}\n\ne\n").words == [
    Word { text: "a", gap: :paragraph, line: 2 },
    Word { text: "b—", gap: :space, line: 2 },
    Word { text: "c", gap: :nothing, line: 2 },
    Word { text: "d", gap: :line, line: 3 },
    Word { text: "e", gap: :paragraph, line: 6 },
  ]
}

test "a line of tags neither ends a paragraph nor makes one" {
  expect parse("a\n\{x>\nb\n\n<x}\n\nc").words.map(word => word.gap)
    == [:paragraph, :line, :paragraph]
}

test "spaces and punctuation beside a tag don't move it" {
  text = each(`a {x>(b)<x} c`, `a ({x>b<x}) c`, `a{x> (b) <x}c`, `a{x>, b (<x}c)`)
  expect positions(text) == [1, 2]
}

test "a tag inside a word takes in the whole word" {
  expect positions(`a un{x>safe park<x}ing b`) == [1, 3]
}

test "a tag knows whether its paragraph has words after it" {
  expect parse("a \{x>\nb\{y>.\n\n\{z>\n\n\{w>c").tags.map(tag => tag.ends_paragraph)
    == [false, true, true, false]
}

test "a word or a tag is on the line where it begins, and a break in a tag separates nothing" {
  parsed = parse("\nun\{x\ny>safe\{x\n y\nz> (<x\ny}b) <x\u{2028}y\nz}\{w>c")
  expect parsed.words == [
    Word { text: "unsafe", gap: :paragraph, line: 2 },
    Word { text: "(b)", gap: :space, line: 5 },
    Word { text: "c", gap: :space, line: 7 },
  ]
  expect parsed.tags.map(tag => tag.line) == [2, 3, 5, 6, 7]
}

test "a name can't begin or end with a line break, cross a blank line, or hold a tab elsewhere" {
  name = each("\nx", "x\n", "x\n\ny", "x\n \u{200b}\ny", "x\u{2029}y", "x\ty\nz")
  expect parse("\{{name}>a<{name}}").tags.is_empty()
}
