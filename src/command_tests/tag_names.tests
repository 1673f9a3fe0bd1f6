// Names that are wrapped across lines, or that hold direction marks.
import server/scenarios { CommandResult, run_command }
import ./setup { agreed, decide, with_copies, with_responses }

test "a tag is read whole when one copy's line is wrapped inside it" with scenarios {
  ben = "The plan says nothing of the fact that \{bus stop>the shelter is gone<bus stop}.\n"
    + "Thank you.\n"
  with_copies(ben.replace("\{bus ", "\{bus \n"), ben, () => {
    expect run_command("ana ben --show counts --show quotes --show unmarked") == CommandResult {
      stdout: """
        # Respondents, out of 1

        theme     ana  ben  both  either
        bus stop    1    1     1       1

        # Quotations

        ## bus stop: 1 respondent

        1.txt, line 2 for ana and 1 for ben (both readers)
        > the shelter is gone.

        # Unmarked passages

        1.txt, line 1 (8 words)
        > The plan says nothing of the fact that

        1.txt, line 3 for ana and 2 for ben (2 words)
        > Thank you.

        """,
    }
  })
}

test "a tag or an escape may be wrapped in both copies, but only inside a name" with scenarios {
  responses = [
    agreed("1.txt", "Sadly, \{bus\r\n\tstop>no shelter.<bus\r\nstop} I like \{shade>the oaks.\r\n"),
    agreed("2.txt", "Write \{\\bus\nstop> or \{bus\n> or \{bus\n\nstop> here.\n"),
  ]
  with_responses(responses, () => {
    expect run_command("ana ben --show quotes --show unmarked") == CommandResult {
      stdout: """
        # Quotations

        ## bus stop: 1 respondent

        1.txt, line 2 (both readers)
        > no shelter.

        ## shade: 1 respondent

        1.txt, line 3 (both readers; unclosed mark)
        > the oaks.

        # Unmarked passages

        1.txt, line 1 (1 word)
        > Sadly,

        1.txt, line 3 (2 words)
        > I like

        2.txt, line 1 (whole response)
        > Write \{bus
        > stop> or \{bus
        > > or \{bus
        >
        > stop> here.

        """,
      stderr: """
        themes: warning: ana/1.txt:3: \{shade> is never closed, so it ends with its paragraph
        themes: warning: ben/1.txt:3: \{shade> is never closed, so it ends with its paragraph

        """,
    }
  })
}

test "direction marks don't count in a tag, a decision or --theme, and are quoted" with scenarios {
  responses = [
    (
      "1.txt",
      "\{parking\u{200f}>No room.\u{200f}<parking\u{200f}}",
      "\{parking>No room.\u{200f}<\u{200e}parking}",
    ),
    (
      "2.txt",
      "\{\u{2067}parking\u{2069}>The lot is full.<parking} \{shade>Keep the oaks.<shade}",
      "The lot is full. Keep the oaks.",
    ),
  ]
  options = "--show counts --show quotes --theme parking\u{200e}"
  with_responses(responses, () => {
    expect decide("yes \{parking\u{61c}} 2.txt", options) == CommandResult {
      stdout: """
        # Respondents, out of 2

        theme    ana  ben  both  either  final  open
        parking    2    1     1       2      2     0

        # Quotations

        ## parking: 2 respondents

        1.txt, line 1 (both readers)
        > No room.\u{200f}

        2.txt, line 1 (ana only)
        > The lot is full.

        """,
    }
  })
}
