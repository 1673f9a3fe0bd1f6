// Where a quotation stops when there's no space between two words.
import server/scenarios { CommandResult, run_command }
import ./setup { agreed, with_copies, with_responses }

test "a quotation stops at an ellipsis or a long dash, however it was typed" with scenarios {
  three_kinds =
    `{parking>The lot is full<parking}--{shade>keep the oaks<shade}―{parking>meters too<parking}`
      + `....{shade>5 elms<shade}`
  responses = [
    agreed("1.txt", `{parking>No spaces<parking}...{shade>trees are lovely<shade}`),
    agreed("2.txt", three_kinds),
  ]
  with_responses(responses, () => {
    expect run_command("ana ben --show quotes") == CommandResult {
      stdout: """
        # Quotations

        ## parking: 2 respondents

        1.txt, line 1 (both readers)
        > No spaces...

        2.txt, line 1 (both readers)
        > The lot is full--

        2.txt, line 1 (both readers)
        > meters too....

        ## shade: 2 respondents

        1.txt, line 1 (both readers)
        > trees are lovely

        2.txt, line 1 (both readers)
        > keep the oaks―

        2.txt, line 1 (both readers)
        > 5 elms

        """,
    }
  })
}

test "readers who mark opposite sides of an ellipsis don't agree" with scenarios {
  rest = "\n\nwell-known 1.5 so..on fee--$500\n"
  ana = `{parking>No spaces<parking}...trees are lovely` + rest
  ben = `No spaces...{parking>trees are lovely<parking}` + rest
  with_copies(ana, ben, () => {
    expect run_command("ana ben --show agreement --show quotes --show unmarked") == CommandResult {
      stdout: """
        # Agreement, over 10 words

        theme    both  ana only  ben only  left out  agreement  kappa
        parking     0         2         3         0         0%  -0.32

        # Quotations

        ## parking: 1 respondent

        1.txt, line 1 (ana only)
        > No spaces...

        1.txt, line 1 (ben only)
        > trees are lovely

        # Unmarked passages

        1.txt, line 3 (5 words)
        > well-known 1.5 so..on fee--$500

        """,
    }
  })
}

test "a Japanese or Chinese quotation doesn't take the next clause's figure" with scenarios {
  responses = [
    agreed("1.txt", `{shops>近くにスーパー<shops}、{parking>100台の駐車場<parking}がほしい。`),
    agreed("2.txt", `{rent>房租涨了50%<rent}。{trees>20棵树被砍了<trees}。`),
    agreed("3.txt", `{shops>センター<shops}{parking>2階の駐車場<parking}`),
  ]
  with_responses(responses, () => {
    expect run_command("ana ben --show quotes") == CommandResult {
      stdout: """
        # Quotations

        ## parking: 2 respondents

        1.txt, line 1 (both readers)
        > 100台の駐車場

        3.txt, line 1 (both readers)
        > 2階の駐車場

        ## rent: 1 respondent

        2.txt, line 1 (both readers)
        > 房租涨了50%。

        ## shops: 2 respondents

        1.txt, line 1 (both readers)
        > 近くにスーパー、

        3.txt, line 1 (both readers)
        > センター

        ## trees: 1 respondent

        2.txt, line 1 (both readers)
        > 20棵树被砍了。

        """,
    }
  })
}

test "a mark inside a word takes all of it, unless it holds no letter" with scenarios {
  ana = "It is un\{safety>safe here.\n\nThe cross<safety}ing is well\{noise>-<noise}known.\n"
  ben = "It is \{safety>unsafe\nhere.\n\nThe   crossing<safety} is well-known.\n"
  with_copies(ana, ben, () => {
    expect run_command("ana ben --show quotes --show disagreements") == CommandResult {
      stdout: """
        # Quotations

        ## safety: 1 respondent

        1.txt, line 1 (both readers)
        > unsafe here.
        >
        > The crossing

        # Disagreements

        None.

        """,
      stderr: "themes: warning: ana/1.txt:3: \{noise> marks no words, and is ignored\n",
    }
  })
}
