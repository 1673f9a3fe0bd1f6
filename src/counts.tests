import ./helpers { marked, named }

test "a response counts once, however often it raises a theme or its subthemes" {
  text = `{p>a<p} {p>b<p} {p/cost>c<p/cost} {p/cost/meters>d<p/cost/meters} {p/space>e<p/space}`
  expect count([marked(text, text)], named(each("p", "p/cost", "p/space")))
    == Counts { first: 1, second: 1, both: 1, either: 1 }
}

test "each reader has a count, and an unclosed mark adds to it" {
  responses = [
    marked(`{p>a<p} b`, `a {p/cost>b<p/cost}`),
    marked(`{p>a`, "a"),
    marked(`{p>a<p}`, "a"),
    marked("a", `{p>a<p}`),
    marked(`{pp>a<pp}`, "a"),
  ]
  expect count(responses, named("p")) == Counts { first: 3, second: 2, both: 1, either: 4 }
}

test "a question is a theme that just one reader counted, wherever their marks are" {
  response = marked(`{p/x>a<p/x} b {q/x>c`, `a {p/y>b<p/y} c`)
  expect counted_by(response, named(each("p/x", "p/y", "q", "q/x"))) == :one
  expect counted_by(response, named("p")) == :both
  expect counted_by(response, named(each("r", "q/x/z"))) == :neither
}
