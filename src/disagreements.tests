import ./helpers { marked, named }

fn disputed(first: Str, second: Str) -> List<Text> {
  response = marked(first, second)
  find(response, [named("p"), named("p/x"), named("q")]).map(each => {
    "{response.quote(each.span)}: {each.first_only} {each.second_only}"
  })
}

test "only the words that differ are shown, in the order of the text" {
  expect disputed(`a {p>b c d<p} e`, `{q>a<q} b {p>c d e<p}`)
    == ["a: [] [q]", "b: [p] []", "e: [] [p]"]
}

test "a passage that was given different themes comes once" {
  expect disputed(`{p/x>a b<p/x}`, `{q>a b<q}`) == ["a b: [p, p/x] [q]"]
  expect disputed(`{p/x>a b<p/x}`, `{p>a b<p}`) == ["a b: [p/x] []"]
}

test "an unclosed mark isn't a disagreement, and doesn't cause one" {
  expect disputed(`a {p>b c`, `{p>a b<p} c`) == ["a: [] [p]"]
}
