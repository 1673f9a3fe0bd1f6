// One reader's copy of one response: its words, and the marks that the reader's tags make.
import ./spans { Span }
import ./theme { Theme }
import ./words { PlacedTag, Word }

pub data Mark { theme: Theme, span: Span, is_closed: Bool }

pub type SlipKind = unclosed | unopened | empty

// A mistake in the marking, which the reader should hear about but which doesn't stop the report.
pub data Slip { kind: SlipKind, theme: Theme, line: Int }

pub type Reading {
  pub readonly words: List<Word>,
  pub readonly marks: List<Mark> = [],
  pub readonly slips: List<Slip> = [],
}
  claim every mark in @marks { mark.span.end <= @words.size }
  // An unclosed mark ends with its paragraph: no sooner and no later.
  claim every mark in @marks { mark.is_closed or ends_with_its_paragraph(mark.span, @words) }

spec fn ends_with_its_paragraph(span: Span, all_words: [Word]) -> Bool {
  span.end <= all_words.size
    and (span.end == all_words.size or all_words[span.end].gap == :paragraph)
    and every i in span.start + 1..span.end { all_words[i].gap != :paragraph }
}

fn rest_of_paragraph(all_words: [Word], start: Size) -> Span {
  require start < all_words.size
  claim result.start == start and ends_with_its_paragraph(result, all_words)

  var end = start + 1
  while end < all_words.size and all_words[end].gap != :paragraph { end += 1 }
  Span { start, end }
}

fn Reading.add_slip(edit self, kind: SlipKind, tag: PlacedTag) {
  @slips.push(Slip { kind, theme: tag.theme, line: tag.line })
}

fn Reading.add_closed(edit self, opening: PlacedTag, end: Size) {
  require end <= @words.size

  if opening.position < end {
    span = Span { start: opening.position, end }
    @marks.push(Mark { theme: opening.theme, span, is_closed: true })
  } else {
    @add_slip(:empty, opening)
  }
}

fn Reading.add_unclosed(edit self, opening: PlacedTag) {
  @add_slip(:unclosed, opening)
  if opening.ends_paragraph { return }

  span = rest_of_paragraph(@words, opening.position)
  @marks.push(Mark { theme: opening.theme, span, is_closed: false })
}

// A closing tag belongs to the latest open mark of its own theme. So marks may cross, and one that
// was left unclosed doesn't take the closing tag of a later one.
pub fn Reading.parse(text: Str) -> Reading {
  parsed = words.parse(text)
  var reading = Reading { words: parsed.words }, open = Map<Theme, List<PlacedTag>>()
  for tag in parsed.tags {
    edit waiting = open.get_or_insert(tag.theme, [])
    match tag.side {
      :open => waiting.push(tag)
      :close => match waiting.pop() {
        some(opening) => reading.add_closed(opening, tag.position)
        none => reading.add_slip(:unopened, tag)
      }
    }
  }

  for _, unclosed in open {
    for opening in unclosed { reading.add_unclosed(opening) }
  }

  reading.slips.sort_by(slip => slip.line)
  reading
}
