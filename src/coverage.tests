import ./helpers { marked, named }

test "a theme covers the words of its own marks and its subthemes'" {
  reading = Reading.parse(`{p>a {q>b<p} c<q} {p/x>d<p/x}`)
  expect of_theme(reading, named("p")) == [:closed, :closed, :unmarked, :closed]
  expect of_theme(reading, named("p/x")) == [:unmarked, :unmarked, :unmarked, :closed]
  expect of_theme(reading, named("q")) == [:unmarked, :closed, :closed, :unmarked]
}

test "a closed mark outweighs an unclosed one" {
  expect of_theme(Reading.parse(`a {p>b {p>c<p} d`), named("p"))
    == [:unmarked, :unclosed, :closed, :unclosed]
}

test "a passage is unmarked if neither reader marked it, even with an unclosed mark" {
  response = marked("a \{p>b<p} c d e f\n\ng", "a b c d \{q>e f\n\ng")
  expect unmarked_passages(response, Answers()).map(span => response.quote(span))
    == ["a", "c d", "g"]
}

test "a passage's themes come as tagged, once each and in order, without its neighbours'" {
  reading = Reading.parse(`{before>{z>a<before} b<z} {z>c<z} {p/x>d {after>e<after}`)
  expect marked_here(reading, Span { start: 1, end: 4 }) == [named("p/x"), named("z")]
}
