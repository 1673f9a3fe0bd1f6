// The passages of a response that belong to a theme.
import ./coverage { Cover, is_marked }
import ./response { Response }
import ./spans { Span }
import ./theme { Theme }

// Who marked a passage. It's `shared` if both did, but not the same words of it.
pub type Credit = first | second | both | shared

pub data Quotation { span: Span, credit: Credit, has_unclosed_mark: Bool }

fn credit_for(first: [Cover], second: [Cover]) -> Credit {
  if second.all(cover => cover == :unmarked) { return :first }
  if first.all(cover => cover == :unmarked) { return :second }
  if first.has(:unmarked) or second.has(:unmarked) { :shared } else { :both }
}

// Marks that overlap or touch make one passage, so that nobody is quoted twice under a theme.
pub fn find(response: Response, theme: Theme) -> List<Quotation> {
  claim every at in 0..response.word_count() {
    (is_marked(response.first, theme, at) or is_marked(response.second, theme, at))
      == any quotation in result { quotation.span.has(at) }
  }

  claim every at in 1..result.size { result[at - 1].span.end < result[at].span.start }

  first = coverage.of_theme(response.first, theme)
  second = coverage.of_theme(response.second, theme)
  by_either = List.filled_by(first.size, at => first[at] != :unmarked or second[at] != :unmarked)
  spans.runs(by_either).map(span => {
    ours = first[span.start..span.end]
    theirs = second[span.start..span.end]
    Quotation {
      span,
      credit: credit_for(ours, theirs),
      has_unclosed_mark: ours.has(:unclosed) or theirs.has(:unclosed),
    }
  })
}
