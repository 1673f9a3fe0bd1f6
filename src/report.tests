import ./helpers { consulted }

fn section_of(section: Section, copies: [(Str, Str)]) -> Text {
  consultation = consulted(copies)
  write(consultation, consultation.themes(), [section])
}

test "quotations are listed under their theme and the themes above it" {
  copies = [("\{p/x>a\n\n# b<p/x} c", "\n\{p>a\n\n# b c"), (`{p>d<p} e`, `{p>d<p} e`)]
  expect section_of(:quotes, copies) == """
    # Quotations

    ## p: 2 respondents

    1.txt, line 1 for ana and 2 for ben (both readers, with different extents; unclosed mark)
    > a
    >
    > # b

    2.txt, line 1 (both readers)
    > d

    ## p/x: 1 respondent

    1.txt, line 1 for ana and 2 for ben (ana only)
    > a
    >
    > # b

    """
}

test "a section with nothing in it says so" {
  expect section_of(each(Section.all), []).ends_with("\n\nNone.\n")
}
