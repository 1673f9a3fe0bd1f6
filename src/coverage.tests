import ./helpers { named }

test "a theme covers the words of its own marks and its subthemes'" {
  reading = Reading.parse(`{p>a {q>b<p} c<q} {p/x>d<p/x}`)
  expect of_theme(reading, named("p")) == [:closed, :closed, :unmarked, :closed]
  expect of_theme(reading, named("p/x")) == [:unmarked, :unmarked, :unmarked, :closed]
  expect of_theme(reading, named("q")) == [:unmarked, :closed, :closed, :unmarked]
}

test "a closed mark outweighs an unclosed one" {
  expect of_theme(Reading.parse(`a {p>b {p>c<p} d`), named("p"))
    == [:unmarked, :unclosed, :closed, :unclosed]
}
