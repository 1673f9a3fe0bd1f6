// The words of a response, and the places of one reader's tags among them.
import unicode
import ./tags { Side }
import ./theme { Theme }
import ./tokens { Token }

// What separates a word from the one before it.
pub table Gap | text: Str {
  nothing     | ""
  space       | " "
  line        | "\n"
  paragraph   | "\n\n"
}

pub data Word { text: Text, gap: Gap, line: Int }

// `position` is the number of words before the tag. `ends_paragraph` is true if none of its
// paragraph's words come after it. `offset` is its place in the stripped line, which two tags in
// one word share if there's no letter between them.
pub data PlacedTag {
  side: Side,
  theme: Theme,
  line: Int,
  offset: Size,
  position: Size,
  ends_paragraph: Bool,
}

pub data TaggedWords { words: List<Word> = [], tags: List<PlacedTag> = [] }

// A tag inside a word moves outward, so that quotations have whole words. A mark that holds only
// a word's punctuation doesn't take the word.
fn count_before(tag: tags.Tag, line: [Token]) -> Int {
  match tag.side {
    :open => line.partition_point(token => token.letters_end <= tag.offset)
    :close => line.partition_point(token => token.letters_start < tag.offset)
  }
}

fn TaggedWords.add_line(edit self, text: Str, line: Int, paragraph_start: Size) {
  stripped = tags.strip(text)
  line_tokens = tokens.split(stripped.text)
  for tag in stripped.tags {
    position = @words.size + count_before(tag, line_tokens)
    @tags.push(PlacedTag {
      side: tag.side,
      theme: tag.theme,
      line,
      offset: tokens.skip_inner_punctuation(stripped.text, line_tokens, tag.offset),
      position,
      ends_paragraph: false,
    })
  }

  for index, token in line_tokens {
    gap: Gap = if @words.size == paragraph_start {
      :paragraph
    } else if index == 0 {
      :line
    } else if token.follows_space {
      :space
    } else {
      :nothing
    }

    @words.push(Word { text: token.text, gap, line })
  }
}

// Blank lines separate paragraphs. A line that holds only tags isn't blank.
pub fn parse(text: Str) -> TaggedWords {
  var parsed = TaggedWords {}, line_number = 0
  for paragraph in text.lines().split_where(line => unicode.trim(line).is_empty()) {
    first_word = parsed.words.size
    first_tag = parsed.tags.size
    for line in paragraph {
      line_number += 1
      parsed.add_line(line, line_number, first_word)
    }

    for edit tag in parsed.tags[first_tag..] {
      tag.ends_paragraph = tag.position == parsed.words.size
    }

    line_number += 1  // This is the blank line.
  }

  parsed
}
