// Shows that a passage can only pass from one reader to the other through a word that both marked.
part of quotes

spec fn is_shared_or_one_readers(response: Response, theme: Theme, span: Span) -> Bool {
  share_a_word(response, theme, span)
    or not marked_any(response.first, theme, span)
    or not marked_any(response.second, theme, span)
}

proof fn uncut_passage(response: Response, theme: Theme, span: Span) {
  require every at in span.start..span.end {
    is_marked(response.first, theme, at) or is_marked(response.second, theme, at)
  }

  require every at in span.start + 1..span.end { not changes_hands(response, theme, at) }
  decreases span.end
  claim is_shared_or_one_readers(response, theme, span)

  if span.end - 1 > span.start {
    uncut_passage(response, theme, Span { start: span.start, end: span.end - 1 })
  }
}
