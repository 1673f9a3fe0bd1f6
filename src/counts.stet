// How many respondents raised a theme.
import ./reading { Reading }
import ./response { Response }
import ./theme { Theme }

// The numbers of responses in which each reader, both, or at least one of them found a theme.
pub data Counts { first: Int, second: Int, both: Int, either: Int }

pub fn raises(reading: Reading, theme: Theme) -> Bool {
  reading.marks.any(mark => theme.includes(mark.theme))
}

pub spec fn has_theme(reading: Reading, theme: Theme) -> Bool {
  any mark in reading.marks { theme.includes(mark.theme) }
}

// Which readers counted a response for a theme. If just one did, it's a question for them to
// settle.
pub type CountedBy = neither | one | both

pub fn counted_by(response: Response, theme: Theme) -> CountedBy {
  claim (result == :one) == (has_theme(response.first, theme) != has_theme(response.second, theme))
  claim (result == :both)
    == (has_theme(response.first, theme) and has_theme(response.second, theme))

  match (raises(response.first, theme), raises(response.second, theme)) {
    (true, true) => :both
    (false, false) => :neither
    else => :one
  }
}

pub fn count(responses: [Response], theme: Theme) -> Counts {
  claim result.first == responses.count(each => has_theme(each.first, theme))
  claim result.second == responses.count(each => has_theme(each.second, theme))
  claim result.both
    == responses.count(each => has_theme(each.first, theme) and has_theme(each.second, theme))
  claim result.either
    == responses.count(each => has_theme(each.first, theme) or has_theme(each.second, theme))

  // No theme has more respondents than there are responses.
  claim result.either <= responses.size

  var counts = Counts { first: 0, second: 0, both: 0, either: 0 }
  for response in responses {
    by_first = raises(response.first, theme)
    by_second = raises(response.second, theme)
    if by_first { counts.first += 1 }
    if by_second { counts.second += 1 }
    if by_first and by_second { counts.both += 1 }
    if by_first or by_second { counts.either += 1 }
  }

  counts
}

// Whoever raises a subtheme raises its theme.
pub proof fn subtheme_never_outnumbers_its_theme(responses: [Response], theme: Theme, sub: Theme) {
  require theme.includes(sub)
  claim count(responses, sub).either <= count(responses, theme).either
}
