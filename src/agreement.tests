import ./helpers { marked, named }

test "coverage is compared word by word, across all the responses" {
  responses = [marked(`{p>a b c<p} d e`, `a b {p>c d<p} e`), marked(`{p>f<p}`, `{p>f<p}`)]
  expect tally(responses, named("p"))
    == Tally { both: 2, first_only: 2, second_only: 1, neither: 1 }
}

test "readers who chose different subthemes agree on the theme" {
  responses = [marked(`{p/x>a<p/x}`, `{p/y>a<p/y}`)]
  expect tally(responses, named("p")) == Tally { both: 1 }
  expect tally(responses, named("p/x")) == Tally { first_only: 1 }
}

test "an unclosed mark's words are left out, whatever the other reader did" {
  other = each("a b\n\nc", "a \{p>b<p}\n\nc", "a \{p>b\n\nc")
  expect verdicts(marked("a \{p/x>b\n\nc", other), named("p")) == [:neither, :left_out, :neither]
  expect verdicts(marked(other, "a \{p/x>b\n\nc"), named("p")) == [:neither, :left_out, :neither]
}

test "an unclosed mark doesn't take closed marks out with it" {
  response = marked(`{p>a {q>b<q} {p>c<p}`, `a b {p>c<p}`)
  expect verdicts(response, named("p")) == [:left_out, :left_out, :both]
  expect verdicts(response, named("q")) == [:neither, :first_only, :neither]
}

test "the figures match examples worked by hand" {
  // The readers agree on 35 of 50 words, and would on 25 by chance: (35 - 25) / (50 - 25).
  usual = Tally { both: 20, first_only: 5, second_only: 10, neither: 15, left_out: 99 }
  expect usual.percent() == 57 and usual.kappa() == 0.40

  nearly = Tally { both: 9999, first_only: 1, neither: 9999 }
  expect nearly.percent() == 99 and nearly.kappa() == 0.99

  opposed = Tally { first_only: 3, second_only: 3 }
  expect opposed.percent() == 0 and opposed.kappa() == -1.00

  expect Tally { both: 2, neither: 1 }.kappa() == 1.00
  expect Tally { both: 2 }.kappa() is none
  expect Tally { neither: 2, left_out: 2 }.percent() is none
}

test "kappa is between -1 and 1 for any tally" (figures: Tally) {
  if figures.kappa() is some(kappa) { expect -1.00 <= kappa <= 1.00 }
}
