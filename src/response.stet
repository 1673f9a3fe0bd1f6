// One response as both readers marked it. It can only be made from two copies of the same text.
import ./reading { Reading }
import ./spans { Span }
import ./theme { Theme }
import ./words { Gap, Word }

part proofs/response

pub type Response {
  pub readonly name: Text,
  pub readonly first: Reading,
  pub readonly second: Reading,
}
  claim is_same_text(@first.words, @second.words)
  // The respondent may have written such a tag, and then a quotation would lack those words.
  claim not share_a_stray_tag(@first, @second)

// The position of the first word that differs, or that only one copy has.
pub data Mismatch { position: Size }

// A closing tag that closes no mark in either copy, and the first line of each where it does so.
pub data SharedStrayTag { theme: Theme, first_line: Int, second_line: Int }

spec fn is_same_word(a: Word, b: Word) -> Bool {
  a.text == b.text
    and (a.gap == :paragraph) == (b.gap == :paragraph)
    and (a.gap == :nothing) == (b.gap == :nothing)
}

pub spec fn is_same_text(a: [Word], b: [Word]) -> Bool {
  a.size == b.size and every i in 0..a.size { is_same_word(a[i], b[i]) }
}

// The copy has a closing tag of this theme that closes no mark.
spec fn has_stray_tag(reading: Reading, theme: Theme) -> Bool {
  any slip in reading.slips { slip.kind == :unopened and slip.theme == theme }
}

pub spec fn share_a_stray_tag(first: Reading, second: Reading) -> Bool {
  any theme: Theme { has_stray_tag(first, theme) and has_stray_tag(second, theme) }
}

// Returns the earliest in the first copy, if there are several.
fn shared_stray_tag(first: Reading, second: Reading) -> SharedStrayTag? {
  claim (result is not none) == share_a_stray_tag(first, second)

  var second_lines = Map<Theme, Int>()
  for done, slip in second.slips {
    invariant every theme, _ in second_lines { has_stray_tag(second, theme) }
    invariant every each in second.slips[..done] {
      if each.kind == :unopened { second_lines.has(each.theme) }
    }

    if slip.kind == :unopened and not second_lines.has(slip.theme) {
      second_lines[slip.theme] = slip.line
    }
  }

  for slip in first.slips {
    if slip.kind == :unopened and second_lines.get(slip.theme) is some(second_line) {
      return SharedStrayTag { theme: slip.theme, first_line: slip.line, second_line }
    }
  }

  none
}

// An editor may wrap the lines afresh once there are tags in them.
fn line_break_as_space(gap: Gap) -> Gap {
  if gap == :line { :space } else { gap }
}

pub fn Response.new(name: Str, first: Reading, second: Reading) -> Response {
  claim succeeds
    == (is_same_text(first.words, second.words) and not share_a_stray_tag(first, second))
  claim (fails Mismatch { .. }) == not is_same_text(first.words, second.words)
  claim if succeeds {
    result.name == name and result.first == first and result.second == second
  }

  for position, word in first.words {
    invariant position <= second.words.size

    other = second.words.get(position) else fail Mismatch { position }
    if word.text != other.text or line_break_as_space(word.gap) != line_break_as_space(other.gap) {
      fail Mismatch { position }
    }
  }

  if second.words.size > first.words.size { fail Mismatch { position: first.words.size } }
  if shared_stray_tag(first, second) is some(stray) { fail stray }

  Response { name, first, second }
}

pub fn Response.word_count(self) -> Size { @first.words.size }

// A line break that only one copy has was made by that reader, and not by the respondent.
fn Response.gap_before(self, position: Int) -> Gap {
  claim (result == :line)
    == (@first.words[position].gap == :line and @second.words[position].gap == :line)
  claim result == @first.words[position].gap
    or (result == :space and @first.words[position].gap == :line)

  gap = @first.words[position].gap
  if gap == @second.words[position].gap { gap } else { :space }
}

spec fn spelled_out(response: Response, start: Int, end: Int) -> [u8] {
  if not 0 <= start < end <= response.first.words.size { return [] }

  last = response.first.words[end - 1].text.bytes
  if end - 1 == start { return last }

  spelled_out(response, start, end - 1) + response.gap_before(end - 1).text.bytes + last
}

pub fn Response.quote(self, span: Span) -> Text {
  require span.end <= @word_count()
  claim result.bytes == spelled_out(self, span.start, span.end)

  var quoted = copy @first.words[span.start].text
  for position in span.start + 1..span.end {
    quoted.add(@gap_before(position).text)
    quoted.add(@first.words[position].text)
  }

  quoted
}

spec fn on_one_line(text: [u8]) -> [u8] {
  text.map(byte => if byte == '\n' { ' ' } else { byte })
}

// A quotation is an unbroken stretch of either reader's file, once its tags are out and its spacing
// is tidied. Only a line break may have become a space.
pub proof fn quotation_is_in_the_file(response: Response, file: Str, span: Span) {
  require Reading.parse(file) == response.first or Reading.parse(file) == response.second
  require span.end <= response.word_count()
  claim on_one_line(words.tidied(file)).contains(on_one_line(response.quote(span).bytes))

  copied = Reading.parse(file).words
  spelled_out_is_a_stretch(response, copied, span.start, span.end)
  prove words.tidied(file) == words.spelled(copied[..span.end]) + words.spelled(copied[span.end..])
  before = on_one_line(words.spelled(copied[..span.start]) + copied[span.start].gap.text.bytes)
  prove appears_at(
    on_one_line(words.tidied(file)),
    on_one_line(response.quote(span).bytes),
    before.size,
  )
}
