import ./helpers { consulted, report_of }

fn section_of(section: Section, copies: [(Str, Str)]) -> Text {
  consultation = consulted(copies)
  report_of(consultation, [section])
}

test "quotations are listed under their theme and the themes above it" {
  copies = [("\{p/x>a\n\n# b<p/x} c", "\n\{p>a\n\n# b c"), (`{p>d<p} e`, `{p>d<p} e`)]
  expect section_of(:quotes, copies) == """
    # Quotations

    ## p: 2 respondents

    1.txt, line 1 for ana and 2 for ben (both readers, with different extents; unclosed mark)
    > a
    >
    > # b

    2.txt, line 1 (both readers)
    > d

    ## p/x: 1 respondent

    1.txt, line 1 for ana and 2 for ben (ana only)
    > a
    >
    > # b

    """
}

test "each piece of a passage has its own line, credit and note of an unclosed mark" {
  ana = "Sadly \{parking/cost>permits cost too much.<parking/cost}\n\nThe lot is full.\n"
  ben = "\{parking>Sadly permits cost<parking} too much.\n\n\{parking>The lot is full.\n"
  expect section_of(:quotes, [(ana, ben)]) == """
    # Quotations

    ## parking: 1 respondent

    1.txt, line 1 (both readers, with different extents)
    > Sadly permits cost too much.

    1.txt, line 3 (ben only; unclosed mark)
    > The lot is full.

    ## parking/cost: 1 respondent

    1.txt, line 1 (ana only)
    > permits cost too much.

    """
}

test "the agreement table has a dash where a figure has no value" {
  expect section_of(:agreement, [(`{p>a b<p} c {q>d`, `{p>a<p} b c d`)]) == """
    # Agreement, over 4 words

    theme  both  ana only  ben only  left out  agreement  kappa
    p         1         1         0         0        50%   0.50
    q         0         0         0         1          -      -

    """
}

test "a disagreement says which reader gave which themes" {
  expect section_of(:disagreements, [(`{p/x>a<p/x} b`, `{q>a<q} {r>b<r}`)]) == """
    # Disagreements

    1.txt, line 1 (ana only: p, p/x; ben only: q)
    > a

    1.txt, line 1 (ben only: r)
    > b

    """
}

test "a response that nobody marked at all stands out" {
  expect section_of(:unmarked, [(`{p>a<p} b c`, "a b c"), ("", ""), ("d e", "d e")]) == """
    # Unmarked passages

    1.txt, line 1 (2 words)
    > b c

    3.txt, line 1 (whole response)
    > d e

    """
}

test "a section with nothing in it says so" {
  expect section_of(each(choose_sections([])), []).ends_with("\n\nNone.\n")
  expect section_of(:questions, []) == "# Questions: 0 open\n"
}

test "the heading of a long list of questions is wrapped" {
  consultation = consulted([(`{p>a<p}`, "a"); 100])
  expect report_of(consultation, [:questions], width: 20)
    .starts_with("# Questions: 100\n# open\n\n? \{p} 1.txt\n")
}
