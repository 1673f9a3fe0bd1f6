// Where words end in a run, which is text with no spaces, such as "cars—and". A mark takes whole
// words, so whatever is left with the wrong word is missing from a quotation.
//
// 1. No word ends before the run's first letter or digit: `—cars`.
// 2. From there on, a divider completes a word: `cars—|and`. The dividers are a long dash, an
//    ellipsis, 。 and 、.
// 3. A Chinese or Japanese character completes a word too: `停|5`. It also ends the word before it,
//    and takes any opening brackets from that: `bus|「停」`.
// 4. A complete word keeps the closing punctuation that follows it: `“cars…”|and`. Anything else
//    begins the next word: `fee—|$500`.
import unicode

pub fn is_letter_or_digit(c: Char) -> Bool { unicode.is_letter(c) or unicode.is_digit(c) }

// Chinese and Japanese have no spaces, so a whole paragraph would otherwise be one word.
fn is_word_by_itself(c: Char) -> Bool {
  if c < '\u{80}' { return false }  // Most text is ASCII, and needs no lookup.

  // Several of the scripts share these letters, so Unicode gives them to none.
  if c is 'ー' | 'ｰ' | 'ﾞ' | 'ﾟ' | '〆' | '〼' | '〱'..='〵' { return true }

  is_letter_or_digit(c) and unicode.script(c) is :han | :hiragana | :katakana
}

fn is_opening(c: Char) -> Bool {
  unicode.category(c) is :open_punctuation | :initial_punctuation
}

// A character at its byte offset in a run, since what punctuation does depends on its neighbours.
data PlacedChar { char: Char, run: Str, offset: Int }

fn PlacedChar.before(self) -> Str { @run[..@offset] }
fn PlacedChar.after(self) -> Str { @run[@offset + @char.utf8_size()..] }

fn PlacedChar.previous(self) -> PlacedChar? {
  var chars = @before().chars
  char = try chars.next_back()  // `last` would read the whole run again.
  PlacedChar { char, run: @run, offset: @offset - char.utf8_size() }
}

fn PlacedChar.next(self) -> PlacedChar? {
  PlacedChar { char: try @after().chars.first(), run: @run, offset: @offset + @char.utf8_size() }
}

// Two or more hyphens make a long dash, and three or more full stops an ellipsis. Each of them is
// then a divider, whether it's first, last or in the middle.
fn PlacedChar.is_divider(self) -> Bool {
  match @char {
    '-' => @after().starts_with("-") or @before().ends_with("-")
    '.' => @after().starts_with("..")
      or @before().ends_with("..")
      or (@before().ends_with(".") and @after().starts_with("."))
    else => @char is '—' | '―' | '…' | '。' | '、'
  }
}

// What can only belong to the text before it. A sign such as $ or - may belong to the text after.
fn PlacedChar.is_closing(self) -> Bool {
  @is_divider()
    or ".,;:!?．，；：！？・،؛؟।".chars.has(@char)
    or unicode.category(@char) is :close_punctuation | :final_punctuation | :format
    or unicode.category(@char) is :nonspacing_mark | :spacing_mark | :enclosing_mark
}

// As in "near—.5 miles". The last of the full stops in "near...5 miles" isn't one.
fn is_decimal_point(full_stop: PlacedChar) -> Bool {
  not full_stop.is_divider()
    and full_stop.previous()?.is_divider() == true
    and full_stop.next() is some(next)
    and unicode.is_digit(next.char)
}

fn PlacedChar.stays_with_complete_word(self) -> Bool {
  match @char {
    // A straight quote may open or close, so what follows it decides.
    '"' | '\'' => @next()?.is_closing() else true
    '.' => not is_decimal_point(self)
    else => @is_closing()
  }
}

pub fn split_run(run: Str) -> List<Str> {
  claim result.size > 0 and result.flat_map(word => word.bytes) == run.bytes
  claim run.is_empty() or every word in result { not word.is_empty() }

  var words = List<Str>(), start = 0, is_word_complete = false

  // This isn't reset for each word, since a later word needs no letter to end: `的|👍|树`.
  var run_has_letters = false
  for (offset, char) in unicode.char_indices(run) {
    // The words so far are just the text before `start`, wherever it was cut.
    invariant 0 <= start <= run.size and words.flat_map(word => word.bytes) == run.bytes[..start]

    here = PlacedChar { char, run, offset }
    if is_word_complete and here.stays_with_complete_word() { continue }

    if is_word_complete or (run_has_letters and is_word_by_itself(char)) {
      (word, _opening_brackets) = unicode.split_suffix_where(run[start..offset], is_opening)
      if not word.is_empty() {
        words.push(run[start..start + word.size])
        start += word.size
      }
    }

    run_has_letters = run_has_letters or is_letter_or_digit(char)
    is_word_complete = run_has_letters and (here.is_divider() or is_word_by_itself(char))
  }

  words.push(run[start..])
  words
}
