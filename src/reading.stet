// One reader's copy of one response: its words, and the marks that the reader's tags make.
import ./pairing { are_pair, is_never_closed }
import ./spans { Span }
import ./theme { Theme }
import ./words { PlacedTag, Word }

pub data Mark { theme: Theme, span: Span, is_closed: Bool }

pub type SlipKind = unclosed | unopened | empty

// A mistake in the marking, which the reader should hear about but which doesn't stop the report.
pub data Slip { kind: SlipKind, theme: Theme, line: Int }

pub type Reading {
  pub readonly words: List<Word>,
  pub readonly marks: List<Mark> = [],
  pub readonly slips: List<Slip> = [],
}
  claim every mark in @marks { mark.span.end <= @words.size }
  // An unclosed mark ends with its paragraph: no sooner and no later.
  claim every mark in @marks { mark.is_closed or ends_with_its_paragraph(mark.span, @words) }

spec fn ends_with_its_paragraph(span: Span, all_words: [Word]) -> Bool {
  span.end <= all_words.size
    and (span.end == all_words.size or all_words[span.end].gap == :paragraph)
    and every i in span.start + 1..span.end { all_words[i].gap != :paragraph }
}

fn rest_of_paragraph(all_words: [Word], start: Size) -> Span {
  require start < all_words.size
  claim result.start == start and ends_with_its_paragraph(result, all_words)

  var end = start + 1
  while end < all_words.size and all_words[end].gap != :paragraph { end += 1 }
  Span { start, end }
}

fn Reading.add_slip(edit self, kind: SlipKind, tag: PlacedTag) {
  @slips.push(Slip { kind, theme: tag.theme, line: tag.line })
}

// Tags inside one word move outward, so their positions differ even if there's nothing between
// them.
fn holds_words(opening: PlacedTag, closing: PlacedTag) -> Bool {
  opening.position < closing.position and opening.offset != closing.offset
}

fn Reading.add_closed(edit self, opening: PlacedTag, closing: PlacedTag) {
  require closing.position <= @words.size

  if holds_words(opening, closing) {
    span = Span { start: opening.position, end: closing.position }
    @marks.push(Mark { theme: opening.theme, span, is_closed: true })
  } else {
    @add_slip(:empty, opening)
  }
}

fn Reading.add_unclosed(edit self, opening: PlacedTag) {
  @add_slip(:unclosed, opening)
  if opening.ends_paragraph { return }

  span = rest_of_paragraph(@words, opening.position)
  @marks.push(Mark { theme: opening.theme, span, is_closed: false })
}

spec fn spans_words(opening: PlacedTag, closing: PlacedTag) -> Bool {
  opening.position < closing.position and opening.offset != closing.offset
}

spec fn is_between(mark: Mark, opening: PlacedTag, closing: PlacedTag) -> Bool {
  mark.is_closed
    and spans_words(opening, closing)
    and mark.theme == opening.theme
    and mark.span.start == opening.position
    and mark.span.end == closing.position
}

// Where such a mark ends is a claim of Reading.
spec fn runs_on_from(mark: Mark, opening: PlacedTag) -> Bool {
  not mark.is_closed
    and not opening.ends_paragraph
    and mark.theme == opening.theme
    and mark.span.start == opening.position
}

spec fn comes_from(mark: Mark, tags: [PlacedTag]) -> Bool {
  any opening in 0..tags.size {
    (is_never_closed(tags, opening) and runs_on_from(mark, tags[opening]))
      or any closing in 0..tags.size {
        are_pair(tags, opening, closing) and is_between(mark, tags[opening], tags[closing])
      }
  }
}

spec fn Reading.warns_of(self, kind: SlipKind, tag: PlacedTag) -> Bool {
  any slip in @slips {
    slip.kind == kind and slip.theme == tag.theme and slip.line == tag.line
  }
}

// A pair of tags has made a mark if there are words between them, and otherwise a warning.
spec fn Reading.has_pair(self, opening: PlacedTag, closing: PlacedTag) -> Bool {
  if spans_words(opening, closing) {
    any mark in @marks { is_between(mark, opening, closing) }
  } else {
    @warns_of(:empty, opening)
  }
}

// If the tag at `closing` closes a mark, that has been kept. If it closes none, there's a warning.
spec fn Reading.has_closing(self, tags: [PlacedTag], closing: Int) -> Bool {
  tag = tags.get(closing) else return true
  (every opening in 0..closing {
    if are_pair(tags, opening, closing) { @has_pair(tags[opening], tag) }
  })
    and (tag.side == :open
      or @warns_of(:unopened, tag)
      or any opening in 0..closing { are_pair(tags, opening, closing) })
}

// A tag that's never closed has made a warning, and a mark if its paragraph has words left.
spec fn Reading.has_unclosed(self, tags: [PlacedTag], opening: Int) -> Bool {
  tag = tags.get(opening) else return true
  if is_never_closed(tags, opening) {
    @warns_of(:unclosed, tag)
      and (tag.ends_paragraph or any mark in @marks { runs_on_from(mark, tag) })
  } else {
    true
  }
}

// A closing tag that closes nothing can stop the report, so it must be there if a slip says so.
spec fn is_founded(slip: Slip, tags: [PlacedTag]) -> Bool {
  slip.kind != :unopened or any closing, tag in tags {
    tag.side == :close
      and tag.theme == slip.theme
      and tag.line == slip.line
      and every opening in 0..closing { not are_pair(tags, opening, closing) }
  }
}

// Every mark comes from the reader's tags, and every tag makes a mark or gets a warning.
spec fn Reading.follows(self, tags: [PlacedTag]) -> Bool {
  (every mark in @marks { comes_from(mark, tags) })
    and (every slip in @slips { is_founded(slip, tags) })
    and every at in 0..tags.size { @has_closing(tags, at) and @has_unclosed(tags, at) }
}

fn Reading.of(take all_words: List<Word>, tags: [PlacedTag]) -> Reading {
  claim result.words == all_words and result.follows(tags)

  partners = pairing.partners(tags)
  var reading = Reading { words: all_words }
  for at, tag in tags {
    invariant every slip in reading.slips { is_founded(slip, tags) }
    invariant every done in 0..at { reading.has_closing(tags, done) }

    if tag.side == :open { continue }

    match partners[at] {
      some(opening) => reading.add_closed(tags[opening], tag)
      none => reading.add_slip(:unopened, tag)
    }
  }

  for at, tag in tags {
    invariant every mark in reading.marks { comes_from(mark, tags) }
    invariant every slip in reading.slips { is_founded(slip, tags) }
    invariant every done in 0..tags.size { reading.has_closing(tags, done) }
    invariant every done in 0..at { reading.has_unclosed(tags, done) }

    if tag.side == :open and partners[at] is none { reading.add_unclosed(tag) }
  }

  reading.slips.sort_by(slip => slip.line)
  reading
}

pub fn Reading.parse(text: Str) -> Reading {
  claim result.words == words.parse(text).words and result.follows(words.parse(text).tags)

  parsed = words.parse(text)
  Reading.of(parsed.words, parsed.tags)
}
