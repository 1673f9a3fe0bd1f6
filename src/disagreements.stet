// The passages that only one reader gave to a theme.
import ./agreement { Verdict, verdict_at }
import ./response { Response }
import ./spans { Span }
import ./theme { Theme }

part proofs/disagreements

// The themes that each reader gave a passage, and the other reader gave none of its words.
pub data Disagreement { span: Span, first_only: List<Theme> = [], second_only: List<Theme> = [] }

spec fn all_judged(response: Response, theme: Theme, span: Span, verdict: Verdict) -> Bool {
  span.end <= response.word_count()
    and every at in span.start..span.end { verdict_at(response, theme, at) == verdict }
}

// Returns the passages that only the first reader gave the theme, and those that only the second
// did.
fn one_sided(response: Response, theme: Theme) -> (List<Span>, List<Span>) {
  claim every at in 0..response.word_count() {
    (verdict_at(response, theme, at) == :first_only) == any span in result.0 { span.has(at) }
  }

  claim every at in 0..response.word_count() {
    (verdict_at(response, theme, at) == :second_only) == any span in result.1 { span.has(at) }
  }

  claim every span in result.0 { all_judged(response, theme, span, :first_only) }
  claim every span in result.1 { all_judged(response, theme, span, :second_only) }

  verdicts = agreement.verdicts(response, theme)
  (
    spans.runs(verdicts.map(verdict => verdict == :first_only)),
    spans.runs(verdicts.map(verdict => verdict == :second_only)),
  )
}

spec fn Disagreement.names(self, theme: Theme, verdict: Verdict) -> Bool {
  (verdict == :first_only and @first_only.has(theme))
    or (verdict == :second_only and @second_only.has(theme))
}

// The passage has a theme, and for each one, every word of it was marked by just the reader named.
spec fn is_real(found: Disagreement, response: Response, themes: [Theme]) -> Bool {
  found.first_only.size + found.second_only.size > 0
    and (every theme in found.first_only {
      themes.has(theme) and all_judged(response, theme, found.span, :first_only)
    })
    and every theme in found.second_only {
      themes.has(theme) and all_judged(response, theme, found.span, :second_only)
    }
}

// Each word that only one reader gave the theme is in a passage that says so.
spec fn shows_all(found: [Disagreement], response: Response, theme: Theme) -> Bool {
  every at in 0..response.word_count() {
    verdict = verdict_at(response, theme, at)
    if verdict is :first_only | :second_only {
      any each in found { each.span.has(at) and each.names(theme, verdict) }
    }
  }
}

// Returns them in the order of the text. A passage that's disputed for several themes comes once.
pub fn find(response: Response, themes: [Theme]) -> List<Disagreement> {
  claim every theme in themes { shows_all(result, response, theme) }
  claim every found in result { is_real(found, response, themes) }
  claim result.map(found => found.span.start).is_sorted()

  var by_span = Map<Span, Disagreement>()
  for done, theme in themes {
    invariant are_real(by_span, response, themes)
    invariant every each in themes[..done] { files_all(by_span, response, each) }

    spec before = by_span
    (first, second) = one_sided(response, theme)
    for at, span in first {
      invariant are_real(by_span, response, themes)
      invariant keeps(before, by_span)
      invariant every each in first[..at] { is_filed(by_span, each, theme, :first_only) }

      by_span.get_or_insert(span, Disagreement { span }).first_only.push(theme)
    }

    for at, span in second {
      invariant are_real(by_span, response, themes)
      invariant keeps(before, by_span)
      invariant every each in first { is_filed(by_span, each, theme, :first_only) }
      invariant every each in second[..at] { is_filed(by_span, each, theme, :second_only) }

      by_span.get_or_insert(span, Disagreement { span }).second_only.push(theme)
    }

    prove files_all(by_span, response, theme)
  }

  prove every theme in themes { shows_all(by_span.values(), response, theme) }
  by_span.values().sorted_by(each => (each.span.start, each.span.end))
}
