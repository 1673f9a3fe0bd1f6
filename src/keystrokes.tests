// Compares a reading with a slow, plain model, on files that are generated a character at a time,
// with tags anywhere. The model follows README.md and NOTES.md, and shares no code with the
// program.
import unicode
import ./reading { Mark, Reading }
import ./words { Word }

type Kind = letter | ideograph | opening | closing | symbol | dash | space | newline

table Glyph    | text: Str  | kind: Kind {
  small        | "a"        | :letter
  capital      | "É"        | :letter
  digit        | "7"        | :letter
  arabic       | "ش"        | :letter
  han          | "停"       | :ideograph
  kana         | "の"       | :ideograph
  long_vowel   | "ー"       | :ideograph
  apostrophe   | "’"        | :closing
  full_stop    | "."        | :closing
  hyphen       | "-"        | :symbol
  open_brace   | `{`        | :opening
  close_brace  | `}`        | :closing
  backslash    | `\`        | :symbol
  emoji        | "🌳"       | :symbol
  long_dash    | "—"        | :dash
  bar          | "―"        | :dash
  ellipsis     | "…"        | :dash
  wide_stop    | "。"       | :dash
  wide_comma   | "、"       | :dash
  space        | " "        | :space
  tab          | "\t"       | :space
  no_break     | "\u{a0}"   | :space
  wide_space   | "\u{3000}" | :space
  line_feed    | "\n"       | :newline
  windows_line | "\r\n"     | :newline
}

table Topic | label: Str {
  p         | "p"
  q         | "q r s"
}

// What a tag has for each space in its name.
table Wrap | text: Str {
  unbroken | " "
  bare     | "\n"
  indented | " \t\r\n\t "
}

type Key = glyph(Glyph) | open(Topic, Wrap) | close(Topic, Wrap)
type Keys = List<Key> where it.size <= 24

fn typed(keys: [Key]) -> Text {
  keys
    .map(key => match key {
      :glyph(glyph) => "{glyph.text}"
      :open(topic, wrap) => "\{{topic.label.replace(" ", wrap.text)}>"
      :close(topic, wrap) => "<{topic.label.replace(" ", wrap.text)}}"
    })
    .join("")
}

fn Key.kind(self) -> Kind? {
  if self is :glyph(glyph) { glyph.kind } else { none }
}

fn Key.is_letter(self) -> Bool { @kind() is some(:letter | :ideograph) }
fn Key.is_spacing(self) -> Bool { @kind() is some(:space | :newline) }

fn line_of(keys: [Key], at: Int) -> Int { 1 + typed(keys[..at]).count("\n") }

// Returns the line break that ends the first blank line after `from`, or else the end of the file.
fn paragraph_end(keys: [Key], from: Int) -> Int {
  for at in from..keys.size {
    before = keys[from..at].last_where(key => key.kind() != :space)
    if keys[at].kind() == :newline and before?.kind() == :newline { return at }
  }

  keys.size
}

// The glyphs before a key, and those from it on. Tags don't come between them.
fn glyphs_around(keys: [Key], at: Int) -> (List<Key>, List<Key>) {
  (keys[..at].filter(key => key is :glyph(_)), keys[at..].filter(key => key is :glyph(_)))
}

// What a hyphen or a full stop is depends on its neighbours.
fn kind_at(keys: [Key], at: Int) -> Kind? {
  key = keys[at]
  if key is not :glyph(:hyphen | :full_stop) { return key.kind() }

  (before, after) = glyphs_around(keys, at)
  run = [before.reversed(), after].sum(side => side.find_where(each => each != key) else side.size)
  if run >= (if key == :glyph(:hyphen) { 2 } else { 3 }) { return :dash }

  is_decimal_point = after.get(1) == Key.glyph(:digit)
    and keys[..at].find_last_where(each => each is :glyph(_)) is some(previous)
    and kind_at(keys, previous) == :dash
  if is_decimal_point { :symbol } else { key.kind() }
}

fn kinds_in(keys: [Key], start: Int, end: Int) -> List<Kind> {
  List.filled_by(end - start, at => start + at).filter_map(at => kind_at(keys, at))
}

// Whether the key at `at` starts a new word, after the one whose keys are at `word`.
fn starts_word(keys: [Key], word: [Int], at: Int) -> Bool {
  if keys[word[0]..at].any(key => key.is_spacing()) { return true }

  before = kinds_in(keys, 0, at)
  if before.last_where(kind => kind is :letter | :ideograph | :space | :newline)
      is not some(:letter | :ideograph) {
    return false
  }

  if before.last_where(kind => kind != :closing) is some(:ideograph | :dash) {
    return kind_at(keys, at) is not some(:closing | :dash)
  }

  after = kinds_in(keys, at, keys.size)
  before.last() != :opening and after.first_where(kind => kind != :opening) == :ideograph
}

// Returns each word as the indexes of its keys.
fn words_of(keys: [Key]) -> List<List<Int>> {
  var words = List<List<Int>>()
  for at, key in keys {
    if key.kind() is none or key.is_spacing() { continue }
    if words.is_empty() or starts_word(keys, words[words.size - 1], at) { words.push([]) }
    words[words.size - 1].push(at)
  }

  words
}

fn gap_between(keys: [Key], from: Int, to: Int) -> Str {
  if paragraph_end(keys, from) < to { return "paragraph" }
  if keys[from..to].any(key => key.kind() == :newline) { return "line" }
  if keys[from..to].any(key => key.is_spacing()) { "space" } else { "nothing" }
}

fn expected_words(keys: [Key]) -> List<Text> {
  words = words_of(keys)
  List.filled_by(words.size, at => {
    gap = if at == 0 { "paragraph" } else { gap_between(keys, words[at - 1][0], words[at][0]) }
    "{line_of(keys, words[at][0])} {gap} {typed(words[at].map(each => keys[each]))}"
  })
}

// Returns the key at which a topic's tags balance again.
fn closed_at(keys: [Key], topic: Topic, start: Int) -> Int? {
  for end in start..keys.size {
    part = keys[start..end + 1]
    opened = part.count(key => key is :open(named, _) and named == topic)
    if opened == part.count(key => key is :close(named, _) and named == topic) { return end }
  }

  none
}

// The words that have a letter between two keys. In a word with no letters, any character counts.
fn words_between(keys: [Key], start: Int, end: Int) -> List<Int> {
  var held = List<Int>()
  for position, word in words_of(keys) {
    is_symbol = not word.any(at => keys[at].is_letter())
    if word.any(at => start < at < end and (is_symbol or keys[at].is_letter())) {
      held.push(position)
    }
  }

  held
}

fn expected_marks_and_slips(keys: [Key]) -> List<Text> {
  var found = List<Text>(), used = List<Int>()
  for at, key in keys {
    line = line_of(keys, at)
    if key is :close(topic, _) and not used.has(at) {
      found.push("{topic.label} unopened at {line}")
    }

    :open(topic, _) = key else continue
    end = closed_at(keys, topic, at)
    held = words_between(keys, at, end else paragraph_end(keys, at))
    if held.last() is some(last) {
      found.push("{topic.label} {held[0]}..{last + 1}, closed: {end is not none}")
    }

    match end {
      none => found.push("{topic.label} unclosed at {line}")
      some(closing) => {
        used.push(closing)
        if held.is_empty() { found.push("{topic.label} empty at {line}") }
      }
    }
  }

  found.sorted()
}

fn check_reading(keys: [Key]) {
  reading = Reading.parse(typed(keys))
  expect reading.words.map(word => "{word.line} {word.gap.name} {word.text}")
    == expected_words(keys)

  marks = reading.marks.map(mark => {
    "{mark.theme} {mark.span.start}..{mark.span.end}, closed: {mark.is_closed}"
  })

  slips = reading.slips.map(slip => "{slip.theme} {slip.kind.name} at {slip.line}")
  expect (marks + slips).sorted() == expected_marks_and_slips(keys)
}

test "a file's words, marks and warnings match the model" (keys: Keys) { check_reading(keys) }

fn tags_of(topic: Topic) -> (Key, Key) { (:open(topic, :bare), :close(topic, :bare)) }

// Generated files seldom have a blank line or both of a mark's tags in one word, so this tries all.
test "a mark's ends may stand anywhere in any short text" {
  glyphs: List<Glyph> = [:small, :han, :hyphen, :open_brace, :long_dash, :space, :line_feed]
  text = List.filled_by(4, _ => Key.glyph(each(glyphs)))
  (opening, closing) = tags_of(each(Topic.all))
  for start in 0..=text.size {
    check_reading(text[..start] + [opening] + text[start..])
    for end in start..=text.size {
      check_reading(text[..start] + [opening] + text[start..end] + [closing] + text[end..])
    }
  }
}

// Nor do they often have a run of hyphens or full stops.
test "hyphens and full stops may come in any order between two words" {
  glyphs: List<Glyph> = [:full_stop, :hyphen, :ellipsis, :digit]
  between = List.filled_by(5, _ => Key.glyph(each(glyphs)))
  first = Key.glyph(each(Glyph.small, Glyph.han))
  (opening, closing) = tags_of(:p)
  for cut in 0..=between.size {
    check_reading(
      [opening, first] + between[..cut] + [closing] + between[cut..] + [Key.glyph(:digit)]
    )
  }
}

// The model has checked files with LF, so the other ways to write a break are compared with that.
fn with_line_feeds(paragraphs: [Keys]) -> Text {
  paragraphs.map(keys => typed(keys)).join("\n\n").replace("\r\n", "\n")
}

test "a file reads the same whatever ends its lines" (first: Keys, second: Keys) {
  text = with_line_feeds([first, second])
  expect Reading.parse(text.replace("\n", each("\r", "\r\n", "\r\r\n"))) == Reading.parse(text)
}

// Editors don't count these separators as lines, so a reader would look for the lower number.
test "Unicode's separators divide a file in the same way, and add no line numbers" (
  first: Keys,
  second: Keys,
) {
  text = with_line_feeds([first, second])
  separated = text.replace("\n\n", each("\n\n", "\u{2029}")).replace("\n", "\u{2028}")
  (actual, expected) = (Reading.parse(separated), Reading.parse(text))
  expect actual.words == expected.words.map(word => Word { ..word, line: 1 })
  expect actual.marks == expected.marks
}

test "a line is blank whatever invisible characters it holds" {
  expected = Reading.parse("\{p>a\n\nb")
  for code in 0..=0xffff {
    c = Char.of(u32(code)) else continue
    if c is not '\n' | '\r' and (c.is_space() or unicode.is_default_ignorable(c)) {
      expect Reading.parse("\{p>a\n{c} {c}\nb") == expected

      // A reader who puts a tag on such a line has the same words as one who doesn't.
      expect Reading.parse("\{p> {c}\na\n{c}<p}") == Reading.parse("\{p>\na\n<p}")
    }
  }
}

// These make tags, escapes, and text that's nearly one or the other.
table Start | text: Str {
  opening   | `{`
  closing   | "<"
  escaped   | `{\`
  doubled   | `<\\`
  letter    | "a"
}

table Middle | text: Str {
  letter     | "p"
  space      | " "
  two_words  | "q r"
  slash      | "/"
}

table End | text: Str {
  opening | ">"
  closing | "}"
  space   | " "
}

data Phrase { start: Start, middle: List<Middle>, end: End }

fn Phrase.name(self) -> Text { @middle.map(part => part.text).join("") }

fn Phrase.with_name(self, name: Str) -> Text { "{@start.text}{name}{@end.text}" }

// Leaves out the line numbers, and takes a line break between words for a space.
fn meaning(text: Str) -> (List<Word>, List<Mark>, List<Text>) {
  reading = Reading.parse(text)
  words = reading.words.map(word => {
    Word { text: word.text, gap: if word.gap == :line { :space } else { word.gap }, line: 1 }
  })

  (words, reading.marks, reading.slips.map(slip => "{slip.kind.name} {slip.theme}").sorted())
}

test "a file means the same wherever its lines are wrapped" (
  phrases: List<Phrase>,
  wraps: List<Wrap>,
) {
  parts = phrases.map(phrase => phrase.with_name(phrase.name())).join("").words().list()
  var wrapped = ""
  for at, part in parts { wrapped.add(part + (wraps.get(at) else :bare).text) }

  expect meaning(wrapped) == meaning(parts.join(" "))
}
