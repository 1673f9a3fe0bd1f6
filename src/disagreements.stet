// The passages that only one reader gave to a theme.
import ./agreement { verdict_at }
import ./response { Response }
import ./spans { Span }
import ./theme { Theme }

// The themes that each reader gave a passage, and the other reader gave none of its words.
pub data Disagreement { span: Span, first_only: List<Theme> = [], second_only: List<Theme> = [] }

// Returns the passages that only the first reader gave the theme, and those that only the second
// did.
fn one_sided(response: Response, theme: Theme) -> (List<Span>, List<Span>) {
  claim every at in 0..response.word_count() {
    (verdict_at(response, theme, at) == :first_only) == any span in result.0 { span.has(at) }
  }

  claim every at in 0..response.word_count() {
    (verdict_at(response, theme, at) == :second_only) == any span in result.1 { span.has(at) }
  }

  verdicts = agreement.verdicts(response, theme)
  (
    spans.runs(verdicts.map(verdict => verdict == :first_only)),
    spans.runs(verdicts.map(verdict => verdict == :second_only)),
  )
}

// Returns them in the order of the text. A passage that's disputed for several themes comes once.
pub fn find(response: Response, themes: [Theme]) -> List<Disagreement> {
  var by_span = Map<Span, Disagreement>()
  for theme in themes {
    (first, second) = one_sided(response, theme)
    for span in first {
      by_span.get_or_insert(span, Disagreement { span }).first_only.push(theme)
    }

    for span in second {
      by_span.get_or_insert(span, Disagreement { span }).second_only.push(theme)
    }
  }

  by_span.values().sorted_by(each => (each.span.start, each.span.end))
}
