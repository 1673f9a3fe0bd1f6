import ./helpers { marked, named }

fn quoted(first: Str, second: Str) -> List<(Text, Credit, Bool)> {
  response = marked(first, second)
  find(response, named("p")).map(each => {
    (response.quote(each.span), each.credit, each.has_unclosed_mark)
  })
}

test "each passage says who marked it" {
  expect quoted(`{p>a<p} - {p>b<p} - c`, `{p/x>a<p/x} - b - {p>c<p}`)
    == [("a", :both, false), ("b", :first, false), ("c", :second, false)]
}

test "overlapping marks are quoted once" {
  expect quoted(`{p>a {p/x>b<p} c<p/x} d e`, `a b {p>c d<p} e`) == [("a b c d", :shared, false)]
}

test "an unclosed mark is quoted, and flagged" {
  expect quoted("a b\n\nc", "a \{p>b\n\nc") == [("b", :second, true)]
}
