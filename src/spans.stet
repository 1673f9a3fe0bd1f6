// Stretches of consecutive words, by their positions in a response.

// `end` is the position just after the last word.
pub data Span { start: Size, end: Size } where start < end

pub fn Span.has(self, position: Int) -> Bool { @start <= position < @end }

// Returns the longest stretches of positions at which `chosen` is true, in order.
pub fn runs(chosen: [Bool]) -> List<Span> {
  claim every span in result { span.end <= chosen.size }
  claim every position in 0..chosen.size {
    chosen[position] == any span in result { span.has(position) }
  }

  claim every at in 1..result.size { result[at - 1].end < result[at].start }

  var found = List<Span>()
  for position, is_chosen in chosen {
    invariant every span in found { span.end <= position }

    if not is_chosen { continue }

    if found.last() is some(last) and last.end == position {
      found[found.size - 1] = Span { start: last.start, end: position + 1 }
    } else {
      found.push(Span { start: position, end: position + 1 })
    }
  }

  found
}

expect runs([true, true, false, true]) == [Span { start: 0, end: 2 }, Span { start: 3, end: 4 }]
expect runs([false]).is_empty()
