// Stretches of consecutive words, by their positions in a response.

// `end` is the position just after the last word.
pub data Span { start: Size, end: Size } where start < end

pub fn Span.has(self, position: Int) -> Bool { @start <= position < @end }

// Returns the longest stretches of positions at which `chosen` is true, in order. A stretch is also
// cut before each position at which `cuts` is true.
pub fn runs(chosen: [Bool], cuts: [Bool] = []) -> List<Span> {
  claim every span in result { span.end <= chosen.size }
  claim every position in 0..chosen.size {
    chosen[position] == any span in result { span.has(position) }
  }

  claim every at in 1..result.size {
    (end, start) = (result[at - 1].end, result[at].start)
    end < start or (end == start and cuts.get(start) == true)
  }

  claim every span in result {
    every at in span.start + 1..span.end { cuts.get(at) != true }
  }

  var found = List<Span>()
  for position, is_chosen in chosen {
    invariant every span in found { span.end <= position }

    if not is_chosen { continue }

    if found.last() is some(last) and last.end == position and cuts.get(position) != true {
      found[found.size - 1] = Span { start: last.start, end: position + 1 }
    } else {
      found.push(Span { start: position, end: position + 1 })
    }
  }

  found
}

expect runs([true, true, false, true]) == [Span { start: 0, end: 2 }, Span { start: 3, end: 4 }]
expect runs([true, true], [true, true]) == [Span { start: 0, end: 1 }, Span { start: 1, end: 2 }]
expect runs([false]).is_empty()
