// Narrowing the report with --theme.
import server/scenarios { run_command }
import ./setup { refused, with_permits_and_oaks }

test "--theme keeps a theme and its subthemes, and doesn't make other themes unmarked"
    with scenarios {
  with_permits_and_oaks(() => {
    expect run_command("ana ben --theme Parking --show unmarked --show counts").stdout == """
      # Respondents, out of 2

      theme         ana  ben  both  either
      parking         2    1     1       2
      parking/cost    1    0     0       1

      # Unmarked passages

      1.txt, line 1 (1 word)
      > Thanks.

      """
    expect run_command("ana ben --theme park") == refused(2, `nobody marked the theme "park"`)
  })
}

test "--theme narrows the agreement, the quotations and the disagreements" with scenarios {
  with_permits_and_oaks(() => {
    sections = "--show agreement --show quotes --show disagreements"
    expect run_command("ana ben --theme shade --theme parking/cost {sections}").stdout == """
      # Agreement, over 10 words

      theme         both  ana only  ben only  left out  agreement  kappa
      parking/cost     0         4         0         0         0%   0.00
      shade            2         3         0         0        40%   0.40

      # Quotations

      ## parking/cost: 1 respondent

      1.txt, line 1 (ana only)
      > Permits cost too much.

      ## shade: 1 respondent

      2.txt, line 1 (both readers, with different extents)
      > Plant oaks by the lot.

      # Disagreements

      1.txt, line 1 (ana only: parking/cost)
      > Permits cost too much.

      2.txt, line 1 (ana only: shade)
      > by the lot.

      """
  })
}

test "a theme comes once, however often --theme asks for it" with scenarios {
  with_permits_and_oaks(() => {
    again = each("parking", "PARKING", "parking/cost")
    expect run_command("ana ben --theme {again} --theme shade --theme parking")
      == run_command("ana ben")
  })
}

test "one --theme that nobody marked stops the run, even beside good ones" with scenarios {
  with_permits_and_oaks(() => {
    name = each("cost", "parking/meters", "parking/", "/")
    expect run_command("ana ben --theme shade --theme {name} --theme parking")
      == refused(2, "nobody marked the theme \"{name}\"")
  })
}
