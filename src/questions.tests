import ./helpers { marked, named }

test "a question is a theme that just one reader counted, wherever their marks are" {
  response = marked(`{p/x>a<p/x} b {q/x>c`, `a {p/y>b<p/y} c`)
  expect is_question(response, named(each("p/x", "p/y", "q", "q/x")))
  expect not is_question(response, named(each("p", "r", "q/x/z")))
}

test "a passage's themes come as tagged, once each and in order, without its neighbours'" {
  reading = Reading.parse(`{before>{z>a<before} b<z} {z>c<z} {p/x>d {after>e<after}`)
  expect marked_here(reading, Span { start: 1, end: 4 }) == [named("p/x"), named("z")]
}
