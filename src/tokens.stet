// Splits a line into words. Punctuation stays with the word that it touches.
import unicode

// One word of a line, which begins at the byte offset `start` in its paragraph. `letters_start` and
// `letters_end` are the offsets of the word without the punctuation around it, or of all of it if
// it has no letters or digits.
pub data Token { text: Str, follows_space: Bool, start: Int, letters_start: Int, letters_end: Int }

fn is_letter_or_digit(c: Char) -> Bool { unicode.is_letter(c) or unicode.is_digit(c) }

// Chinese and Japanese have no spaces, so a whole paragraph would otherwise be one word.
fn is_word_by_itself(c: Char) -> Bool {
  if c < '\u{80}' { return false }  // Most text is ASCII, and needs no lookup.

  // Several of the scripts share these letters, so Unicode gives them to none.
  if c is 'ー' | 'ｰ' | 'ﾞ' | 'ﾟ' | '〆' | '〼' | '〱'..='〵' { return true }

  is_letter_or_digit(c) and unicode.script(c) is :han | :hiragana | :katakana
}

// Whether the byte at `at` is part of a repeated character, of which `shortest` has enough.
fn is_in_repeat(run: Str, at: Int, shortest: Str) -> Bool {
  reach = shortest.size - 1
  run.bytes[max(at - reach, 0)..min(at + reach + 1, run.size)].contains(shortest)
}

// Whether the character at `at` ends a word with no space after it, as a long dash does.
fn is_divider(run: Str, at: Int, c: Char) -> Bool {
  match c {
    '.' => is_in_repeat(run, at, "...")
    '-' => is_in_repeat(run, at, "--")
    else => c is '—' | '―' | '…' | '。' | '、'
  }
}

fn is_opening(c: Char) -> Bool {
  unicode.category(c) is :open_punctuation | :initial_punctuation
}

// What can only belong to the text before it. A sign such as $ or - may belong to the text after.
fn is_closing(run: Str, at: Int, c: Char) -> Bool {
  is_divider(run, at, c)
    or ".,;:!?．，；：！？・،؛؟।".chars.has(c)
    or unicode.category(c) is :close_punctuation | :final_punctuation | :format
    or unicode.category(c) is :nonspacing_mark | :spacing_mark | :enclosing_mark
}

// As in "near—.5 miles". The last of the full stops in "near...5 miles" isn't one.
fn is_decimal_point(run: Str, at: Int) -> Bool {
  var before = run[..at].chars
  previous = before.next_back() else return false  // `last` would read the whole run again.
  is_divider(run, at - previous.utf8_size(), previous)
    and not is_divider(run, at, '.')
    and run[at + 1..].chars.first().map(unicode.is_digit) == true
}

// Whether the character at `at` stays with a word that's complete, or else begins the next one.
fn stays_behind(run: Str, at: Int, c: Char) -> Bool {
  match c {
    // A straight quote may open or close, so what follows it decides.
    '"' | '\'' => run[at + 1..].chars.first().map(next => is_closing(run, at + 1, next)) else true
    '.' => not is_decimal_point(run, at)
    else => is_closing(run, at, c)
  }
}

// Splits text that has no spaces, as in "cars—and". A mark takes whole words, so whatever is left
// with the wrong word is missing from a quotation.
fn split_run(run: Str) -> List<Str> {
  claim result.size > 0 and result.flat_map(word => word.bytes) == run.bytes
  claim run.is_empty() or every word in result { not word.is_empty() }

  var words = List<Str>(), start = 0, has_letters = false, is_complete = false
  for (at, c) in unicode.char_indices(run) {
    // The words so far are just the text before `start`, wherever it was cut.
    invariant 0 <= start <= run.size and words.flat_map(word => word.bytes) == run.bytes[..start]

    if is_complete and stays_behind(run, at, c) { continue }

    if is_complete or (has_letters and is_word_by_itself(c)) {
      (word, _opening_brackets) = unicode.split_suffix_where(run[start..at], is_opening)
      if not word.is_empty() {
        words.push(run[start..start + word.size])
        start += word.size
      }
    }

    has_letters = has_letters or is_letter_or_digit(c)
    is_complete = has_letters and (is_divider(run, at, c) or is_word_by_itself(c))
  }

  words.push(run[start..])
  words
}

fn token_at(start: Int, word: Str, follows_space: Bool) -> Token {
  (leading, rest) = unicode.split_prefix_where(word, c => not is_letter_or_digit(c))
  letters = unicode.trim_where(rest, c => not is_letter_or_digit(c))
  (offset, size) = if letters.is_empty() { (0, word.size) } else { (leading.size, letters.size) }
  Token {
    text: word,
    follows_space,
    start,
    letters_start: start + offset,
    letters_end: start + offset + size,
  }
}

// The tokens as one text, with a space before each that follows one.
pub spec fn spelled(line_tokens: [Token]) -> [u8] {
  line_tokens.flat_map(
    token => (if token.follows_space { " " } else { "" }).bytes + token.text.bytes
  )
}

pub spec fn spaced(runs: [Str]) -> [u8] { runs.flat_map(run => " ".bytes + run.bytes) }

spec fn begins_with_a_word(line_tokens: [Token]) -> Bool {
  line_tokens.first() is some(token) and token.follows_space and not token.text.is_empty()
}

// `line_start` is the line's offset in its paragraph.
pub fn split(line: Str, line_start: Int = 0) -> List<Token> {
  claim spelled(result) == spaced(unicode.words(line))
  claim result.count(token => token.follows_space) == unicode.words(line).size
  claim result.is_empty() or begins_with_a_word(result)

  var tokens = List<Token>(), at = 0
  runs = unicode.words(line)
  for done, run in runs {
    invariant spelled(tokens) == spaced(runs[..done])
    invariant tokens.count(token => token.follows_space) == done

    (spaces, _) = unicode.split_prefix_where(line[at..], c => c.is_space())
    at += spaces.size
    words = split_run(run)
    for index, word in words {
      invariant spelled(tokens)
        == spaced(runs[..done])
          + (if index == 0 { "" } else { " " }).bytes
          + words[..index].flat_map(each => each.bytes)
      invariant tokens.count(token => token.follows_space) == done + min(index, 1)
      invariant (tokens.is_empty() and index == 0) or begins_with_a_word(tokens)

      tokens.push(token_at(line_start + at, word, follows_space: index == 0))
      at += word.size
    }
  }

  tokens
}

// Moves an offset that's inside a word on to that word's next letter or digit, if it has one.
pub fn skip_inner_punctuation(paragraph: Str, its_tokens: [Token], offset: Size) -> Size {
  next = its_tokens.partition_point(token => token.letters_end <= offset)
  word = its_tokens.get(next) else return offset
  if offset <= word.letters_start { return offset }

  rest_of_word = paragraph[offset..word.letters_end]
  (skipped, rest) = unicode.split_prefix_where(rest_of_word, c => not is_letter_or_digit(c))
  if rest.is_empty() { offset } else { offset + skipped.size }
}
