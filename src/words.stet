// The words of a response, and the places of one reader's tags among them.
import unicode
import ./breaks { Line }
import ./tags { Side }
import ./theme { Theme }
import ./tokens { Token }

// What separates a word from the one before it.
pub table Gap | text: Str {
  nothing     | ""
  space       | " "
  line        | "\n"
  paragraph   | "\n\n"
}

pub data Word { text: Text, gap: Gap, line: Int }

// `position` is the number of words before the tag. `ends_paragraph` is true if none of its
// paragraph's words come after it. `offset` is its place in the stripped text, which two tags in
// one word share if there's no letter between them.
pub data PlacedTag {
  side: Side,
  theme: Theme,
  line: Int,
  offset: Size,
  position: Size,
  ends_paragraph: Bool,
}

// `stripped_size` is the bytes of the lines so far, without their tags.
pub data TaggedWords { words: List<Word> = [], tags: List<PlacedTag> = [], stripped_size: Size = 0 }

// A tag inside a word moves outward, so that quotations have whole words. A mark that holds only
// a word's punctuation doesn't take the word.
fn count_before(tag: tags.Tag, line: [Token]) -> Int {
  match tag.side {
    :open => line.partition_point(token => token.letters_end <= tag.offset)
    :close => line.partition_point(token => token.letters_start < tag.offset)
  }
}

// The words as one text, each after its gap.
pub spec fn spelled(all_words: [Word]) -> [u8] {
  all_words.flat_map(word => word.gap.text.bytes + word.text.bytes)
}

spec fn shows_nothing(text: Str) -> Bool {
  text.chars.all(c => c.is_space() or unicode.is_default_ignorable(c))
}

// The stretches of text between a line's spaces, once its tags are out.
spec fn runs_of(line: Str) -> [Str] {
  text = tags.strip(line).text
  if shows_nothing(text) { [] } else { unicode.words(text) }
}

// A line without its tags, with no space at its ends, and one space for each run of them inside it.
spec fn tidied_line(line: Str) -> [u8] {
  text = tokens.spaced(runs_of(line))
  if text.is_empty() { [] } else { text[1..] }
}

// Puts a blank line before a paragraph's first line and a line break before a later one.
spec fn on_new_line(text: [u8], is_first: Bool) -> [u8] {
  if text.is_empty() {
    []
  } else {
    (if is_first { "\n\n" } else { "\n" }).bytes + text
  }
}

spec fn tidied_paragraph(lines: [Line]) -> [u8] {
  last = lines.last() else return []
  before = tidied_paragraph(lines[..lines.size - 1])
  before + on_new_line(tidied_line(last.text), before.is_empty())
}

spec fn paragraphs_of(text: Str) -> [[Line]] {
  breaks.lines(text).split_where(line => shows_nothing(line.text))
}

// What the respondent wrote in a file: all of it but the tags, with only its spacing tidied.
pub spec fn tidied(text: Str) -> [u8] {
  paragraphs_of(text).flat_map(lines => tidied_paragraph(lines))
}

spec fn count_spaced(all_words: [Word]) -> Int { all_words.count(word => word.gap != :nothing) }

spec fn runs_in(lines: [Line]) -> Int { lines.sum(line => runs_of(line.text).size) }

spec fn listed(placed: [PlacedTag]) -> [(Side, Theme)] { placed.map(tag => (tag.side, tag.theme)) }

spec fn tags_in(lines: [Line]) -> [(Side, Theme)] {
  lines.flat_map(line => tags.listed(tags.strip(line.text).tags))
}

fn TaggedWords.add_line(edit self, text: Str, line: Int, paragraph_start: Size) {
  proved require paragraph_start <= @words.size
  claim listed(@tags) == listed(old @tags) + tags.listed(tags.strip(text).tags)
  claim count_spaced(@words) == count_spaced(old @words) + runs_of(text).size
  claim @words.size >= (old @words).size
  claim (@words.size == (old @words).size) == tidied_line(text).is_empty()
  claim spelled(@words)
    == spelled(old @words) + on_new_line(tidied_line(text), (old @words).size == paragraph_start)

  stripped = tags.strip(text)
  line_tokens = if breaks.is_blank(stripped.text) {
    List<Token>()
  } else {
    tokens.split(stripped.text)
  }

  for at, tag in stripped.tags {
    invariant listed(@tags) == listed(old @tags) + tags.listed(stripped.tags[..at])

    position = @words.size + count_before(tag, line_tokens)
    @tags.push(PlacedTag {
      side: tag.side,
      theme: tag.theme,
      line,
      offset: @stripped_size
        + tokens.skip_inner_punctuation(stripped.text, line_tokens, tag.offset),
      position,
      ends_paragraph: false,
    })
  }

  for index, token in line_tokens {
    spec done = tokens.spelled(line_tokens[..index])

    invariant @words.size == (old @words).size + index
    invariant count_spaced(@words)
      == count_spaced(old @words) + line_tokens[..index].count(each => each.follows_space)
    invariant index == 0 or done.size > 1
    invariant spelled(@words)
      == spelled(old @words)
        + on_new_line(done[min(index, 1)..], (old @words).size == paragraph_start)

    gap: Gap = if @words.size == paragraph_start {
      :paragraph
    } else if index == 0 {
      :line
    } else if token.follows_space {
      :space
    } else {
      :nothing
    }

    @words.push(Word { text: token.text, gap, line })
  }

  @stripped_size += stripped.text.size
}

// Blank lines separate paragraphs. A line that holds only tags isn't blank.
pub fn parse(text: Str) -> TaggedWords {
  claim spelled(result.words) == tidied(text)

  // Each space or break begins a word, so none of them is hidden inside one.
  claim count_spaced(result.words) == paragraphs_of(text).sum(lines => runs_in(lines))

  // No tag is lost, added or moved past another.
  claim listed(result.tags) == paragraphs_of(text).flat_map(lines => tags_in(lines))

  var parsed = TaggedWords {}
  paragraphs = breaks.lines(text).split_where(line => breaks.is_blank(line.text))
  for done, paragraph in paragraphs {
    invariant spelled(parsed.words) == paragraphs[..done].flat_map(lines => tidied_paragraph(lines))
    invariant listed(parsed.tags) == paragraphs[..done].flat_map(lines => tags_in(lines))
    invariant count_spaced(parsed.words) == paragraphs[..done].sum(lines => runs_in(lines))

    spec runs_before = count_spaced(parsed.words)
    spec before = spelled(parsed.words)
    spec tags_before = listed(parsed.tags)
    first_word = parsed.words.size
    first_tag = parsed.tags.size
    for at, line in paragraph {
      invariant spelled(parsed.words) == before + tidied_paragraph(paragraph[..at])
      invariant listed(parsed.tags) == tags_before + tags_in(paragraph[..at])
      invariant count_spaced(parsed.words) == runs_before + runs_in(paragraph[..at])
      invariant first_word <= parsed.words.size
      invariant (parsed.words.size == first_word) == tidied_paragraph(paragraph[..at]).is_empty()

      parsed.add_line(line.text, line.number, first_word)
    }

    for edit tag in parsed.tags[first_tag..] {
      tag.ends_paragraph = tag.position == parsed.words.size
    }
  }

  parsed
}
