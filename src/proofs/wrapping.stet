// Shows what breaking a text at a space does to its words and its length.
part of wrapping

proof fn counts_add_up(left: [u8], right: [u8]) {
  decreases right.size
  claim (left + right).char_count() == left.char_count() + right.char_count()

  if right.size > 0 { counts_add_up(left, right[..right.size - 1]) }
}

proof fn spaces_hold_no_words(text: [u8]) {
  decreases text.size
  claim words_of(text.trim_start_chars(" ")) == words_of(text)

  if text.size > 0 and text[0] == ' ' { spaces_hold_no_words(text[1..]) }
}

proof fn break_keeps_words(text: [u8], end: Int) {
  require 0 <= end <= text.size, end == text.size or text[end] == ' '
  claim words_of(text[..end]) + words_of(text[end..].trim_start_chars(" ")) == words_of(text)

  spaces_hold_no_words(text[end..])
  if end < text.size {
    parts_join(text[..end], ' ', text[end + 1..])
    parts_join([], ' ', text[end + 1..])
  }
}
