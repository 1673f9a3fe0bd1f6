// What the report prints, and where it goes.
import server/scenarios { CommandResult, run_command, start_command, write_file }
import ./setup { agreed, with_copies, with_permits_and_oaks, with_responses }

const counts_table = """
  # Respondents, out of 2

  theme         ana  ben  both  either
  parking         2    1     1       2
  parking/cost    1    0     0       1
  shade           1    1     1       1

  """

// Has one reader mark all of a text, and returns the quotation that's printed.
fn printed_quotation(text: Str) -> Text {
  write_file("ana/3.txt", "\{view>{text}<view}")
  write_file("ben/3.txt", text)
  run_command("ana ben --theme view --show quotes").stdout
    .trim_prefix("# Quotations\n\n## view: 1 respondent\n\n3.txt, line 1 (ana only)\n")
}

test "respondents are counted by theme" with scenarios {
  with_permits_and_oaks(() => {
    expect run_command("ana ben/ --show counts") == CommandResult { stdout: counts_table }
  })
}

test "a response counts once however it spells a theme, and 10.txt comes before 2.txt"
    with scenarios {
  oaks = `{Street  Trees>Keep the oaks.<street trees} Also, `
    + "\{street trees/cost>elms are cheap.<STREET TREES/COST}\n"
  responses = [
    agreed("2.txt", oaks),
    agreed("10.txt", "\{street trees>Plant more.<street trees}\n"),
    agreed("3.txt", ""),
  ]
  with_responses(responses, () => {
    write_file("ben/.notes", "\{parking>Ask about this.<parking}\n")
    expect run_command("ana ben --show counts --show quotes") == CommandResult {
      stdout: """
        # Respondents, out of 3

        theme              ana  ben  both  either
        street trees         2    2     2       2
        street trees/cost    1    1     1       1

        # Quotations

        ## street trees: 2 respondents

        10.txt, line 1 (both readers)
        > Plant more.

        2.txt, line 1 (both readers)
        > Keep the oaks.

        2.txt, line 1 (both readers)
        > elms are cheap.

        ## street trees/cost: 1 respondent

        2.txt, line 1 (both readers)
        > elms are cheap.

        """,
    }
  })
}

test "crossing marks are compared word by word, and an unclosed one is left out" with scenarios {
  ana = "\{parking>The lot \{shade>has trees.<parking} Keep them.<shade}\n\n\{noise>Trucks wake us.\n\nThank you.\n"
  ben = "\{parking>The lot has trees.<parking} \{parks>Keep them.<parks}\n\n\{noise>Trucks wake us.<noise}\n\nThank you.\n"
  with_copies(ana, ben, () => {
    expect run_command("ana ben --show agreement --show disagreements --show unmarked")
      == CommandResult {
        stdout: """
          # Agreement, over 11 words

          theme    both  ana only  ben only  left out  agreement  kappa
          noise       0         0         0         3          -      -
          parking     4         0         0         0       100%   1.00
          parks       0         0         2         0         0%   0.00
          shade       0         4         0         0         0%   0.00

          # Disagreements

          1.txt, line 1 (ana only: shade)
          > has trees. Keep them.

          1.txt, line 1 (ben only: parks)
          > Keep them.

          # Unmarked passages

          1.txt, line 5 (2 words)
          > Thank you.

          """,
        stderr: "themes: warning: ana/1.txt:3: \{noise> is never closed, so it ends with its paragraph\n",
      }
  })
}

test "every section is printed even if nobody marked anything" with scenarios {
  with_responses([], () => {
    for reader in ["ana", "ben"] {
      write_file("plan/{reader}/1.txt", "When does the library reopen?\n")
    }

    expect run_command("plan/ana plan/ben") == CommandResult {
      stdout: """
        # Respondents, out of 1

        None.

        # Agreement, over 5 words

        None.

        # Quotations

        None.

        # Disagreements

        None.

        # Unmarked passages

        1.txt, line 1 (whole response)
        > When does the library reopen?

        """,
    }
  })
}

test "an unclosed mark gets a warning, and the report goes on" with scenarios {
  with_permits_and_oaks(() => {
    write_file("ben/2.txt", `{shade>Plant oaks by the lot.`)
    expect run_command("ana ben --show counts") == CommandResult {
      stdout: counts_table,
      stderr: "themes: warning: ben/2.txt:1: \{shade> is never closed, so it ends with its paragraph\n",
    }
  })
}

test "marks that touch but share no word are each credited to their own reader" with scenarios {
  ana = "\{parking>Permits cost too much.<parking} The lot is always full.\n"
  ben = "Permits cost too much. \{parking>The lot is always full.<parking}\n"
  with_copies(ana, ben, () => {
    expect run_command("ana ben --show counts --show quotes") == CommandResult {
      stdout: """
        # Respondents, out of 1

        theme    ana  ben  both  either
        parking    1    1     1       1

        # Quotations

        ## parking: 1 respondent

        1.txt, line 1 (ana only)
        > Permits cost too much.

        1.txt, line 1 (ben only)
        > The lot is always full.

        """,
    }
  })
}

test "a quotation's characters go from the file to the output unchanged" with scenarios {
  text = "“It’s ‘TOO’ tall”—naïve, nai\u{308}ve… ﬁve ½ m² £5 &amp; \"a\" 'b' \\n %s "
    + "co\u{ad}op a\u{200b}b a\u{feff}b \u{202b}שלום\u{202c} ＡＢ 停车。 👩\u{200d}🦽 \u{0}!"
  with_permits_and_oaks(() => { expect printed_quotation(text) == "> {text}\n" })
}

test "a quotation keeps any generated characters" (drawn: List<Char>) with scenarios {
  // Spacing is tidied, and the ends of a tag could make one. The models cover both.
  kept = drawn.filter(c => not c.is_space() and c is not '>' | '}')
  text = "a" + kept.map(c => "{c}").join("") + "z"
  with_permits_and_oaks(() => { expect printed_quotation(text) == "> {text}\n" })
}

test "a terminal isn't sent a respondent's escape codes, but a file keeps them" with scenarios {
  with_permits_and_oaks(() => {
    for reader in ["ana", "ben"] { write_file("{reader}/3.txt", "\{shade>a\u{1b}[2J<shade}") }
    expect run_command("ana ben").stdout.contains("> a\u{1b}[2J\n")
    expect run_command("ana ben", has_terminal: true).stdout.contains("> a\u{fffd}[2J")
  })
}

test "a closed pipe ends the command with 141" with scenarios {
  with_permits_and_oaks(() => {
    process = start_command("ana ben")
    process.close_output()
    expect process.wait_for_exit(1m) == 141
  })
}
