// Describes the map that `find` fills, for its loops' invariants.
part of disagreements

spec fn is_filed(
  by_span: Map<Span, Disagreement>,
  span: Span,
  theme: Theme,
  verdict: Verdict,
) -> Bool {
  by_span.get(span) is some(found) and found.names(theme, verdict)
}

spec fn files_all(by_span: Map<Span, Disagreement>, response: Response, theme: Theme) -> Bool {
  every at in 0..response.word_count() {
    verdict = verdict_at(response, theme, at)
    if verdict is :first_only | :second_only {
      any span: Span { span.has(at) and is_filed(by_span, span, theme, verdict) }
    }
  }
}

spec fn are_real(by_span: Map<Span, Disagreement>, response: Response, themes: [Theme]) -> Bool {
  every span, found in by_span { found.span == span and is_real(found, response, themes) }
}

spec fn keeps(before: Map<Span, Disagreement>, after: Map<Span, Disagreement>) -> Bool {
  every span, was in before {
    after.get(span) is some(now)
      and (every theme in was.first_only { now.first_only.has(theme) })
      and every theme in was.second_only { now.second_only.has(theme) }
  }
}
