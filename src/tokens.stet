// Splits a line into words, and keeps the place of each one and of its letters.
import unicode
import ./word_ends { is_letter_or_digit }

// One word of a line, which begins at the byte offset `start` in its paragraph. `letters_start` and
// `letters_end` are the offsets of the word without the punctuation around it, or of all of it if
// it has no letters or digits.
pub data Token { text: Str, follows_space: Bool, start: Int, letters_start: Int, letters_end: Int }

fn token_at(start: Int, word: Str, follows_space: Bool) -> Token {
  (leading, rest) = unicode.split_prefix_where(word, c => not is_letter_or_digit(c))
  letters = unicode.trim_where(rest, c => not is_letter_or_digit(c))
  (offset, size) = if letters.is_empty() { (0, word.size) } else { (leading.size, letters.size) }
  Token {
    text: word,
    follows_space,
    start,
    letters_start: start + offset,
    letters_end: start + offset + size,
  }
}

// The tokens as one text, with a space before each that follows one.
pub spec fn spelled(line_tokens: [Token]) -> [u8] {
  line_tokens.flat_map(
    token => (if token.follows_space { " " } else { "" }).bytes + token.text.bytes
  )
}

pub spec fn spaced(runs: [Str]) -> [u8] { runs.flat_map(run => " ".bytes + run.bytes) }

spec fn begins_with_a_word(line_tokens: [Token]) -> Bool {
  line_tokens.first() is some(token) and token.follows_space and not token.text.is_empty()
}

// `line_offset` is where the line begins in its paragraph, in bytes.
pub fn split(line: Str, line_offset: Int) -> List<Token> {
  claim spelled(result) == spaced(unicode.words(line))
  claim result.count(token => token.follows_space) == unicode.words(line).size
  claim result.is_empty() or begins_with_a_word(result)

  var tokens = List<Token>(), at = 0
  runs = unicode.words(line)
  for done, run in runs {
    invariant spelled(tokens) == spaced(runs[..done])
    invariant tokens.count(token => token.follows_space) == done

    (spaces, _) = unicode.split_prefix_where(line[at..], c => c.is_space())
    at += spaces.size
    words = word_ends.split_run(run)
    for index, word in words {
      invariant spelled(tokens)
        == spaced(runs[..done])
          + (if index == 0 { "" } else { " " }).bytes
          + words[..index].flat_map(each => each.bytes)
      invariant tokens.count(token => token.follows_space) == done + min(index, 1)
      invariant (tokens.is_empty() and index == 0) or begins_with_a_word(tokens)

      tokens.push(token_at(line_offset + at, word, follows_space: index == 0))
      at += word.size
    }
  }

  tokens
}

// Moves an offset that's inside a word on to that word's next letter or digit, if it has one.
pub fn skip_inner_punctuation(paragraph: Str, its_tokens: [Token], offset: Size) -> Size {
  next = its_tokens.partition_point(token => token.letters_end <= offset)
  word = its_tokens.get(next) else return offset
  if offset <= word.letters_start { return offset }

  rest_of_word = paragraph[offset..word.letters_end]
  (skipped, rest) = unicode.split_prefix_where(rest_of_word, c => not is_letter_or_digit(c))
  if rest.is_empty() { offset } else { offset + skipped.size }
}
