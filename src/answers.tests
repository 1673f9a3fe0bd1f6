import ./helpers { marked, named }

// Ben counted only p, so each theme below it is a question.
fn outcomes(answers: Answers) -> List<Outcome> {
  response = marked(`{p/x/y/z>a<p/x/y/z} {p/w>b<p/w}`, `{p>a<p} b`)
  ["p", "p/x", "p/x/y", "p/x/y/z", "p/w", "p/x/y/other"].map(
    name => answers.outcome(response, named(name))
  )
}

test "a yes also answers the themes above it" {
  var answers = Answers()
  answers.add(Decision { answer: :yes, theme: named("p/x/y"), name: "a.txt" }, 1)
  expect outcomes(answers) == [:both, :yes, :yes, :open, :open, :neither]
}

test "a no also answers the subthemes" {
  var answers = Answers()
  answers.add(Decision { answer: :no, theme: named("p/x/y"), name: "a.txt" }, 1)
  expect outcomes(answers) == [:both, :open, :no, :no, :open, :neither]
}

test "an answer is for one response" {
  var answers = Answers()
  answers.add(Decision { answer: each(:yes, :no), theme: named("p/x/y"), name: "b.txt" }, 1)
  expect outcomes(answers) == [:both, :open, :open, :open, :open, :neither]
}
