// Splits a line into words. Punctuation stays with the word that it touches.
import unicode

// One word of a line. `letters_start` and `letters_end` are the byte offsets in the line of the
// word without the punctuation around it, or of all of it if it has no letters or digits.
pub data Token { text: Text, follows_space: Bool, letters_start: Int, letters_end: Int }

fn is_letter_or_digit(c: Char) -> Bool { unicode.is_letter(c) or unicode.is_digit(c) }

// Chinese and Japanese have no spaces, so a whole paragraph would otherwise be one word.
fn is_word_by_itself(c: Char) -> Bool { unicode.script(c) is :han | :hiragana | :katakana }

// Splits text that has no spaces, as in "cars—and".
fn split_run(run: Str) -> List<Str> {
  claim result.size > 0 and result.flat_map(word => word.bytes) == run.bytes
  claim run.is_empty() or every word in result { not word.is_empty() }

  var words = List<Str>(), start = 0, has_letters = false, is_complete = false
  for (at, c) in unicode.char_indices(run) {
    if is_letter_or_digit(c) {
      if has_letters and (is_complete or is_word_by_itself(c)) {
        words.push(run[start..at])
        start = at
      }

      has_letters = true
      is_complete = is_word_by_itself(c)
    } else if c is '—' | '…' {
      is_complete = true
    }
  }

  words.push(run[start..])
  words
}

fn token_at(start: Int, word: Str, follows_space: Bool) -> Token {
  (leading, rest) = unicode.split_prefix_where(word, c => not is_letter_or_digit(c))
  letters = unicode.trim_where(rest, c => not is_letter_or_digit(c))
  (offset, size) = if letters.is_empty() { (0, word.size) } else { (leading.size, letters.size) }
  Token {
    text: word,
    follows_space,
    letters_start: start + offset,
    letters_end: start + offset + size,
  }
}

// The tokens as one text, with a space before each that follows one.
pub spec fn spelled(line_tokens: [Token]) -> [u8] {
  line_tokens.flat_map(
    token => (if token.follows_space { " " } else { "" }).bytes + token.text.bytes
  )
}

pub spec fn spaced(runs: [Str]) -> [u8] { runs.flat_map(run => " ".bytes + run.bytes) }

spec fn begins_with_a_word(line_tokens: [Token]) -> Bool {
  line_tokens.first() is some(token) and token.follows_space and not token.text.is_empty()
}

pub fn split(line: Str) -> List<Token> {
  claim spelled(result) == spaced(unicode.words(line))
  claim result.is_empty() or begins_with_a_word(result)

  var tokens = List<Token>(), at = 0
  runs = unicode.words(line)
  for done, run in runs {
    invariant spelled(tokens) == spaced(runs[..done])

    (spaces, _) = unicode.split_prefix_where(line[at..], c => c.is_space())
    at += spaces.size
    words = split_run(run)
    for index, word in words {
      invariant spelled(tokens)
        == spaced(runs[..done])
          + (if index == 0 { "" } else { " " }).bytes
          + words[..index].flat_map(each => each.bytes)
      invariant (tokens.is_empty() and index == 0) or begins_with_a_word(tokens)

      tokens.push(token_at(at, word, follows_space: index == 0))
      at += word.size
    }
  }

  tokens
}

// Moves an offset that's inside a word on to that word's next letter or digit, if it has one.
pub fn skip_inner_punctuation(line: Str, line_tokens: [Token], offset: Size) -> Size {
  next = line_tokens.partition_point(token => token.letters_end <= offset)
  word = line_tokens.get(next) else return offset
  if offset <= word.letters_start { return offset }

  rest_of_word = line[offset..word.letters_end]
  (skipped, rest) = unicode.split_prefix_where(rest_of_word, c => not is_letter_or_digit(c))
  if rest.is_empty() { offset } else { offset + skipped.size }
}
