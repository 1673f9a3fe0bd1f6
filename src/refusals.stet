// Words the reasons why a response can't be compared.
import ./reading { Reading }
import ./response { Mismatch, SharedStrayTag }

pub fn no_copy(reader: Str) -> Text { "{reader} has no copy" }

const excerpt_words = 4

// Describes a copy at the place where it differs from the `other` one.
fn excerpt(reader: Str, reading: Reading, other: Reading, position: Size) -> Text {
  word = reading.words.get(position) else return "{reader}'s copy ends"
  var shown = copy word.text
  for next in reading.words[position + 1..].first_items(excerpt_words - 1) {
    if next.gap != :nothing { shown.add(" ") }
    shown.add(next.text)
  }

  only_gap_differs = other.words.get(position) is some(twin) and twin.text == word.text
  place = match word.gap {
    :paragraph if only_gap_differs => "starts a paragraph with"
    :nothing if only_gap_differs => "has no space before"
    else => "has"
  }

  "{reader}'s line {word.line} {place} \"{shown}\""
}

pub fn texts_differ(
  mismatch: Mismatch,
  first_reader: Str,
  first: Reading,
  second_reader: Str,
  second: Reading,
) -> Text {
  ours = excerpt(first_reader, first, second, mismatch.position)
  theirs = excerpt(second_reader, second, first, mismatch.position)
  "the texts differ: {ours} where {theirs}"
}

pub fn shared_stray_tag(tag: SharedStrayTag, first_reader: Str, second_reader: Str) -> Text {
  lines = "{first_reader}'s line {tag.first_line} or {second_reader}'s line {tag.second_line}"
  "<{tag.theme}} closes no mark on {lines}: remove the tag or, if the respondent wrote it, "
    + "escape it with a backslash after the <"
}
