// Listing the questions, and what their answers do to the report.
import server/scenarios { CommandResult, run_command }
import ./setup { decide, permits, permits_marked, with_copies, with_responses }

test "questions are listed with their quotations, and what the other reader marked" with scenarios {
  responses = [
    (
      "1.txt",
      "\{parking/cost>Permits cost too much.<parking/cost} Thank you.\n\n\{parking>The lot is full.<parking}\n",
      "Permits cost too much. Thank you.\n\n\{traffic>The \{shade/trees>lot<traffic} is<shade/trees} \{traffic>full.<traffic}\n",
    ),
    ("2.txt", `{shade>Keep the oaks.<shade}`, `Keep {shade>the oaks.<shade}`),
    (
      "late reply.txt",
      "The bus stop is an oven.\n\nWhen does the library reopen?\n",
      "\{shade>The bus stop is an oven.\n\nWhen does the library reopen?\n",
    ),
  ]
  with_responses(responses, () => {
    expect run_command("ana ben --show questions --theme parking --theme shade").stdout == """
      # Questions: 5 open

      ? \{parking} 1.txt
      # 1.txt, line 1 (ana only)
      > Permits cost too much.
      # 1.txt, line 3 (ana only)
      > The lot is full.
      # ben marked here: shade/trees, traffic

      ? \{parking/cost} 1.txt
      # 1.txt, line 1 (ana only)
      > Permits cost too much.

      ? \{shade} 1.txt
      # 1.txt, line 3 (ben only)
      > lot is
      # ana marked here: parking

      ? \{shade/trees} 1.txt
      # 1.txt, line 3 (ben only)
      > lot is
      # ana marked here: parking

      ? \{shade} late reply.txt
      # late reply.txt, line 1 (ben only; unclosed mark)
      > The bus stop is an oven.

      """
    expect not run_command("ana ben").stdout.contains("# Questions")
  })
}

test "a saved list of questions decides nothing unedited, and leaves none open once answered"
    with scenarios {
  name = each("late reply.txt", "#3#", "? a", `{a} b`, "a\tb", "\u{200f}שלום.txt")
  words = "Hello.\nno \{parking} {name}\n\nyes"
  with_responses([(name, "\{parking/cost>{words}<parking/cost}", words)], () => {
    list = run_command("ana ben --show questions").stdout
    expect list.starts_with("# Questions: 2 open\n")
    expect decide(list, "--show questions") == CommandResult { stdout: list }
    expect decide(list.replace("\n?", each("\nyes", "\nno")), "--show questions")
      == CommandResult { stdout: "# Questions: 0 open\n" }
  })
}

test "a yes answers upward and a no downward, and the open questions come last" with scenarios {
  names = ["1.txt", "2.txt", "3.txt", "4.txt"]
  text = """
    yes \{parking/cost} 1.txt
    no \{parking} 2.txt
    yes \{parking} 3.txt
    no \{parking/cost} 4.txt
    """
  with_responses(names.map(name => (name, permits_marked, permits)), () => {
    expect decide(text, "--show questions --show counts") == CommandResult {
      stdout: """
        # Respondents, out of 4

        theme         ana  ben  both  either  final  open
        parking         4    0     0       4      2     1
        parking/cost    4    0     0       4      1     1

        # Questions: 2 open

        ? \{parking/cost} 3.txt
        # 3.txt, line 1 (ana only)
        > Permits cost too much.

        ? \{parking} 4.txt
        # 4.txt, line 1 (ana only)
        > Permits cost too much.

        """,
    }
  })
}

test "decisions settle the counts and quotations, and leave the agreement alone" with scenarios {
  responses = [
    ("1.txt", `{parking>The lot is full.<parking}`, `{parking>The lot is full.<parking}`),
    ("2.txt", `{parking>Permits are scarce.<parking}`, "Permits are scarce."),
    (
      "3.txt",
      `Hello. {parking>I walk everywhere.<parking} Thanks.`,
      "Hello. I walk everywhere. Thanks.",
    ),
    ("4.txt", "Cars block my drive.", `{parking>Cars block my drive.<parking}`),
  ]
  text = """
    # Questions: 3 open

    yes \{parking} 2.txt
    # 2.txt, line 1 (ana only)
    > Permits are scarce.

    no \{parking} 3.txt
    # 3.txt, line 1 (ana only)
    > I walk everywhere.

    ? \{parking} 4.txt
    # 4.txt, line 1 (ben only)
    > Cars block my drive.

    """
  with_responses(responses, () => {
    expect decide(text) == CommandResult {
      stdout: """
        # Respondents, out of 4

        theme    ana  ben  both  either  final  open
        parking    3    2     1       4      2     1

        # Agreement, over 16 words

        theme    both  ana only  ben only  left out  agreement  kappa
        parking     4         6         4         0        28%  -0.25

        # Quotations

        ## parking: 2 respondents, 1 open

        1.txt, line 1 (both readers)
        > The lot is full.

        2.txt, line 1 (ana only)
        > Permits are scarce.

        4.txt, line 1 (ben only)
        > Cars block my drive.

        # Disagreements

        2.txt, line 1 (ana only: parking)
        > Permits are scarce.

        3.txt, line 1 (ana only: parking)
        > I walk everywhere.

        4.txt, line 1 (ben only: parking)
        > Cars block my drive.

        # Unmarked passages

        3.txt, line 1 (whole response)
        > Hello. I walk everywhere. Thanks.

        """,
    }
  })
}

test "a word is unmarked only once every theme that it was given is answered no" with scenarios {
  ana = permits_marked
    + ` {parking>The plan removes {shade>the lot.<parking} Keep the oaks.<shade} Thanks.`
  ben = permits + ` {parking>The plan removes the lot.<parking} Keep the oaks. Thanks.`
  sections = "--show counts --show quotes --show unmarked --show questions"
  with_copies(ana, ben, () => {
    expect decide("no \{shade} 1.txt\nno \{parking/cost} 1.txt\n", sections) == CommandResult {
      stdout: """
        # Respondents, out of 1

        theme         ana  ben  both  either  final  open
        parking         1    1     1       1      1     0
        parking/cost    1    0     0       1      0     0
        shade           1    0     0       1      0     0

        # Quotations

        ## parking: 1 respondent

        1.txt, line 1 (both readers, with different extents)
        > Permits cost too much. The plan removes the lot.

        ## parking/cost: 0 respondents

        ## shade: 0 respondents

        # Unmarked passages

        1.txt, line 1 (4 words)
        > Keep the oaks. Thanks.

        # Questions: 0 open

        """,
    }
  })
}
