// The words of a response, and the places of one reader's tags among them.
import unicode
import ./breaks { Line }
import ./tags { Side, Stripped, Tag }
import ./theme { Theme }
import ./tokens { Token }

// What separates a word from the one before it.
pub table Gap | text: Str {
  nothing     | ""
  space       | " "
  line        | "\n"
  paragraph   | "\n\n"
}

pub data Word { text: Text, gap: Gap, line: Int }

// `position` is the number of words before the tag. `ends_paragraph` is true if none of its
// paragraph's words come after it. `offset` is its place in the stripped text, which two tags in
// one word share if there's no letter between them.
pub data PlacedTag {
  side: Side,
  theme: Theme,
  line: Int,
  offset: Size,
  position: Size,
  ends_paragraph: Bool,
}

// `stripped_size` is the bytes of the paragraphs so far, without their tags.
pub data TaggedWords { words: List<Word> = [], tags: List<PlacedTag> = [], stripped_size: Size = 0 }

// A tag may be wrapped across a paragraph's lines, so they're stripped as one text.
fn joined(lines: [Line]) -> Text {
  // The claims below call this too, so they wouldn't notice a slip in it.
  claim result.bytes == lines.map(line => line.text).join("\n").bytes

  lines.map(line => line.text).join("\n")
}

// A paragraph's lines as they are in the file, and its text and tags once they're taken apart.
data Paragraph { lines: [Line], stripped: Stripped }

// The line of the file that had the byte at this offset of the stripped text.
fn Paragraph.line_number(self, offset: Int) -> Int { @lines[@stripped.line_index(offset)].number }

// The words as one text, each after its gap.
pub spec fn spelled(all_words: [Word]) -> [u8] {
  all_words.flat_map(word => word.gap.text.bytes + word.text.bytes)
}

spec fn shows_nothing(text: Str) -> Bool {
  text.chars.all(c => c.is_space() or unicode.is_default_ignorable(c))
}

// The lines that are left once a paragraph's tags are out.
spec fn stripped_lines(lines: [Line]) -> [Str] { tags.strip(joined(lines)).text.split_text("\n") }

// The stretches of text between a line's spaces.
spec fn runs_of(line: Str) -> [Str] {
  if shows_nothing(line) { [] } else { unicode.words(line) }
}

// A line with no space at its ends, and one space for each run of them inside it.
spec fn tidied_line(line: Str) -> [u8] {
  text = tokens.spaced(runs_of(line))
  if text.is_empty() { [] } else { text[1..] }
}

// Puts a blank line before a paragraph's first line and a line break before a later one.
spec fn on_new_line(text: [u8], is_first: Bool) -> [u8] {
  if text.is_empty() {
    []
  } else {
    (if is_first { "\n\n" } else { "\n" }).bytes + text
  }
}

spec fn tidied_paragraph(lines: [Str]) -> [u8] {
  last = lines.last() else return []
  before = tidied_paragraph(lines[..lines.size - 1])
  before + on_new_line(tidied_line(last), before.is_empty())
}

spec fn paragraphs_of(text: Str) -> [[Line]] {
  breaks.lines(text).split_where(line => shows_nothing(line.text))
}

// What the respondent wrote in a file: all of it but the tags, with only its spacing tidied.
pub spec fn tidied(text: Str) -> [u8] {
  paragraphs_of(text).flat_map(lines => tidied_paragraph(stripped_lines(lines)))
}

spec fn count_spaced(all_words: [Word]) -> Int { all_words.count(word => word.gap != :nothing) }

spec fn runs_in(lines: [Str]) -> Int { lines.sum(line => runs_of(line).size) }

spec fn listed(placed: [PlacedTag]) -> [(Side, Theme)] { placed.map(tag => (tag.side, tag.theme)) }

spec fn tags_in(lines: [Line]) -> [(Side, Theme)] { tags.listed(tags.strip(joined(lines)).tags) }

// Adds the words of one line of a paragraph's stripped text, and returns their tokens.
// `opens_paragraph` is true if none of the lines before it had a word.
fn TaggedWords.add_line(
  edit self,
  paragraph: Paragraph,
  line: Str,
  line_offset: Int,
  opens_paragraph: Bool,
) -> List<Token> {
  claim count_spaced(@words) == count_spaced(old @words) + runs_of(line).size
  claim @words.size == (old @words).size + result.size
  claim result.is_empty() == tidied_line(line).is_empty()
  claim spelled(@words) == spelled(old @words) + on_new_line(tidied_line(line), opens_paragraph)

  line_tokens = if breaks.is_blank(line) { List<Token>() } else { tokens.split(line, line_offset) }
  for index, token in line_tokens {
    spec done = tokens.spelled(line_tokens[..index])

    invariant count_spaced(@words)
      == count_spaced(old @words) + line_tokens[..index].count(each => each.follows_space)
    invariant index == 0 or done.size > 1
    invariant spelled(@words)
      == spelled(old @words) + on_new_line(done[min(index, 1)..], opens_paragraph)

    gap: Gap = if index == 0 {
      if opens_paragraph { :paragraph } else { :line }
    } else {
      if token.follows_space { :space } else { :nothing }
    }

    @words.push(Word { text: token.text, gap, line: paragraph.line_number(token.start) })
  }

  line_tokens
}

// Adds a paragraph's words, and returns a token for each.
fn TaggedWords.add_words(edit self, paragraph: Paragraph) -> List<Token> {
  spec its_lines = paragraph.stripped.text.split_text("\n")
  claim spelled(@words) == spelled(old @words) + tidied_paragraph(its_lines)
  claim count_spaced(@words) == count_spaced(old @words) + runs_in(its_lines)

  var found = List<Token>(), line_offset = 0
  for at, line in paragraph.stripped.text.split_text("\n") {
    invariant spelled(@words) == spelled(old @words) + tidied_paragraph(its_lines[..at])
    invariant found.is_empty() == tidied_paragraph(its_lines[..at]).is_empty()

    found.append(@add_line(paragraph, line, line_offset, opens_paragraph: found.is_empty()))
    line_offset += line.size + 1
  }

  found
}

// A tag inside a word moves outward, so that quotations have whole words. A mark that holds only
// a word's punctuation doesn't take the word.
fn count_before(tag: Tag, its_tokens: [Token]) -> Int {
  match tag.side {
    :open => its_tokens.partition_point(token => token.letters_end <= tag.offset)
    :close => its_tokens.partition_point(token => token.letters_start < tag.offset)
  }
}

// Places a paragraph's tags among its words, which have to be the last that were added.
fn TaggedWords.place_tags(edit self, paragraph: Paragraph, its_tokens: [Token]) {
  claim listed(@tags) == listed(old @tags) + tags.listed(paragraph.stripped.tags)

  stripped = paragraph.stripped
  earlier_words = @words.size - its_tokens.size
  for at, tag in stripped.tags {
    invariant listed(@tags) == listed(old @tags) + tags.listed(stripped.tags[..at])

    position = earlier_words + count_before(tag, its_tokens)
    @tags.push(PlacedTag {
      side: tag.side,
      theme: tag.theme,
      line: paragraph.lines[tag.line_index].number,
      offset: @stripped_size + tokens.skip_inner_punctuation(stripped.text, its_tokens, tag.offset),
      position,
      ends_paragraph: position == @words.size,
    })
  }

  @stripped_size += stripped.text.size
}

// Blank lines separate paragraphs. A line that holds only tags isn't blank.
pub fn parse(text: Str) -> TaggedWords {
  claim spelled(result.words) == tidied(text)

  // Each space or break outside a tag begins a word, so none of them is hidden inside one.
  claim count_spaced(result.words)
    == paragraphs_of(text).sum(lines => runs_in(stripped_lines(lines)))

  // No tag is lost, added or moved past another.
  claim listed(result.tags) == paragraphs_of(text).flat_map(lines => tags_in(lines))

  var parsed = TaggedWords {}
  paragraphs = breaks.lines(text).split_where(line => breaks.is_blank(line.text))
  for done, its_lines in paragraphs {
    invariant spelled(parsed.words)
      == paragraphs[..done].flat_map(lines => tidied_paragraph(stripped_lines(lines)))
    invariant listed(parsed.tags) == paragraphs[..done].flat_map(lines => tags_in(lines))
    invariant count_spaced(parsed.words)
      == paragraphs[..done].sum(lines => runs_in(stripped_lines(lines)))

    paragraph = Paragraph { lines: its_lines, stripped: tags.strip(joined(its_lines)) }
    its_tokens = parsed.add_words(paragraph)
    parsed.place_tags(paragraph, its_tokens)
  }

  parsed
}
