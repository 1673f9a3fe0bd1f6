// Shows each mark with its words, and a question mark if it's unclosed.
fn marks_of(text: Str) -> List<Text> {
  reading = Reading.parse(text)
  reading.marks.map(mark => {
    covered = reading.words[mark.span.start..mark.span.end].map(word => word.text).join(" ")
    "{mark.theme}{if mark.is_closed { "" } else { "?" }}: {covered}"
  })
}

fn slips_of(text: Str) -> List<Text> {
  Reading.parse(text).slips.map(slip => "{slip.line} {slip.kind.name} {slip.theme}")
}

test "marks may cross or nest" {
  expect marks_of(`{x>a {y>b<x} c<y} d`) == ["x: a b", "y: b c"]
  expect marks_of(`{x>a {x>b<X} c<x} d`) == ["x: b", "x: a b c"]
  expect slips_of(`{x>a {y>b<x} c<y} d`).is_empty()
}

test "a closed mark may span paragraphs" { expect marks_of("a \{x>b\n\nc<x} d") == ["x: b c"] }

test "a mark holds its words even if its tags have the same line number and column" {
  expect marks_of("a \{x>b\u{2028}c <x}d") == ["x: b c"]
}

test "an unclosed mark ends with its paragraph" {
  expect marks_of("a \{x>b\nc\n\nd") == ["x?: b c"]
  expect marks_of("a\n\n\{x>b c") == ["x?: b c"]
  expect slips_of("a\n\n\{x>b c") == ["3 unclosed x"]
}

test "text that looks like an opening tag is an unclosed mark, unless it's escaped" {
  expect marks_of(`only {if width>2m} here`) == [`if width?: 2m} here`]
  expect marks_of(`{x>only {\if width>2m} here<x}`) == [`x: only {if width>2m} here`]
}

test "a mark in Thai takes the whole phrase" {
  expect marks_of(`ฉัน{x>ต้องการ<x}ที่จอดรถ ขอบคุณ`) == ["x: ฉันต้องการที่จอดรถ"]
}

test "an unclosed mark at the end of a paragraph doesn't take the next one" {
  text = each("a \{x>\n\nb", "\{x>\n\nb", "a\{x>.", "\{x>")
  expect marks_of(text).is_empty()
  expect slips_of(text) == ["1 unclosed x"]
}

test "an unclosed mark doesn't take a later mark's closing tag" {
  expect marks_of("\{x>a\n\nb \{x>c<x} d") == ["x: c", "x?: a"]
}

test "a theme's closing tag doesn't close its subtheme" {
  expect marks_of("\{x/y>a\nb<x} c") == ["x/y?: a b c"]
  expect slips_of("\{x/y>a\nb<x} c") == ["1 unclosed x/y", "2 unopened x"]
}

test "a mark that holds no word is a slip" {
  text = each(`a {x><x} b`, `a{x>,<x} b`, `{x> <x}`)
  expect marks_of(text).is_empty()
  expect slips_of(text) == ["1 empty x"]
}

test "a mark inside a word is a slip, unless it holds a letter" {
  text = each(`un{x><x}safe`, `well{x>-<x}known`, `?{x><x}!`)
  expect marks_of(text).is_empty()
  expect slips_of(text) == ["1 empty x"]
  expect marks_of(`well{x>-k<x}nown {x>?<x}!`) == ["x: well-known", "x: ?!"]
}

test "an unclosed mark ends with its paragraph, however the break was written" {
  gap = each("\r\r", "\u{2029}", "\u{2028}\u{2028}", "\n\u{200b}\n")
  expect marks_of("a \{x>b{gap}c") == ["x?: b"]
}
