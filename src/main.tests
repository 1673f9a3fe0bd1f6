// These tests run the real main on a simulated machine.
import server/scenarios { CommandResult, run_command, start_command, write_file }
import ./command_tests/setup { refused, with_copies, with_permits_and_oaks }

const counts_table = """
  # Respondents, out of 2

  theme         ana  ben  both  either
  parking         2    1     1       2
  parking/cost    1    0     0       1
  shade           1    1     1       1

  """

test "respondents are counted by theme" with scenarios {
  with_permits_and_oaks(() => {
    expect run_command("ana ben/ --show counts") == CommandResult { stdout: counts_table }
  })
}

test "--theme keeps a theme and its subthemes, and doesn't make other themes unmarked"
    with scenarios {
  with_permits_and_oaks(() => {
    expect run_command("ana ben --theme Parking --show unmarked --show counts").stdout == """
      # Respondents, out of 2

      theme         ana  ben  both  either
      parking         2    1     1       2
      parking/cost    1    0     0       1

      # Unmarked passages

      1.txt, line 1 (1 word)
      > Thanks.

      """
    expect run_command("ana ben --theme park") == refused(2, `nobody marked the theme "park"`)
  })
}

test "--theme narrows the agreement, the quotations and the disagreements" with scenarios {
  with_permits_and_oaks(() => {
    sections = "--show agreement --show quotes --show disagreements"
    expect run_command("ana ben --theme shade --theme parking/cost {sections}").stdout == """
      # Agreement, over 10 words

      theme         both  ana only  ben only  left out  agreement  kappa
      parking/cost     0         4         0         0         0%   0.00
      shade            2         3         0         0        40%   0.40

      # Quotations

      ## parking/cost: 1 respondent

      1.txt, line 1 (ana only)
      > Permits cost too much.

      ## shade: 1 respondent

      2.txt, line 1 (both readers, with different extents)
      > Plant oaks by the lot.

      # Disagreements

      1.txt, line 1 (ana only: parking/cost)
      > Permits cost too much.

      2.txt, line 1 (ana only: shade)
      > by the lot.

      """
  })
}

test "a theme comes once, however often --theme asks for it" with scenarios {
  with_permits_and_oaks(() => {
    again = each("parking", "PARKING", "parking/cost")
    expect run_command("ana ben --theme {again} --theme shade --theme parking")
      == run_command("ana ben")
  })
}

test "one --theme that nobody marked stops the run, even beside good ones" with scenarios {
  with_permits_and_oaks(() => {
    name = each("cost", "parking/meters", "parking/", "/")
    expect run_command("ana ben --theme shade --theme {name} --theme parking")
      == refused(2, "nobody marked the theme \"{name}\"")
  })
}

test "a terminal isn't sent a respondent's escape codes, but a file keeps them" with scenarios {
  with_permits_and_oaks(() => {
    for reader in ["ana", "ben"] { write_file("{reader}/3.txt", "\{shade>a\u{1b}[2J<shade}") }
    expect run_command("ana ben").stdout.contains("> a\u{1b}[2J\n")
    expect run_command("ana ben", has_terminal: true).stdout.contains("> a\u{fffd}[2J")
  })
}

// Has one reader mark all of a text, and returns the quotation that's printed.
fn printed_quotation(text: Str) -> Text {
  write_file("ana/3.txt", "\{view>{text}<view}")
  write_file("ben/3.txt", text)
  run_command("ana ben --theme view --show quotes").stdout
    .trim_prefix("# Quotations\n\n## view: 1 respondent\n\n3.txt, line 1 (ana only)\n")
}

test "a quotation's characters go from the file to the output unchanged" with scenarios {
  text = "“It’s ‘TOO’ tall”—naïve, nai\u{308}ve… ﬁve ½ m² £5 &amp; \"a\" 'b' \\n %s "
    + "co\u{ad}op a\u{200b}b a\u{feff}b \u{202b}שלום\u{202c} ＡＢ 停车。 👩\u{200d}🦽 \u{0}!"
  with_permits_and_oaks(() => { expect printed_quotation(text) == "> {text}\n" })
}

test "a quotation keeps any generated characters" (drawn: List<Char>) with scenarios {
  // Spacing is tidied, and the ends of a tag could make one. The models cover both.
  kept = drawn.filter(c => not c.is_space() and c is not '>' | '}')
  text = "a" + kept.map(c => "{c}").join("") + "z"
  with_permits_and_oaks(() => { expect printed_quotation(text) == "> {text}\n" })
}

test "marks that touch but share no word are each credited to their own reader" with scenarios {
  ana = "\{parking>Permits cost too much.<parking} The lot is always full.\n"
  ben = "Permits cost too much. \{parking>The lot is always full.<parking}\n"
  with_copies(ana, ben, () => {
    expect run_command("ana ben --show counts --show quotes") == CommandResult {
      stdout: """
        # Respondents, out of 1

        theme    ana  ben  both  either
        parking    1    1     1       1

        # Quotations

        ## parking: 1 respondent

        1.txt, line 1 (ana only)
        > Permits cost too much.

        1.txt, line 1 (ben only)
        > The lot is always full.

        """,
    }
  })
}

test "an unclosed mark gets a warning, and the report goes on" with scenarios {
  with_permits_and_oaks(() => {
    write_file("ben/2.txt", `{shade>Plant oaks by the lot.`)
    expect run_command("ana ben --show counts") == CommandResult {
      stdout: counts_table,
      stderr: "themes: warning: ben/2.txt:1: \{shade> is never closed, so it ends with its paragraph\n",
    }
  })
}

test "input that can't be used exits with 2" with scenarios {
  with_permits_and_oaks(() => {
    expect run_command("ana").exit_code == 2
    expect run_command("ana ben --show everything").exit_code == 2
    expect run_command("ana cy") == refused(2, "cy: no such file or folder")
    expect run_command("ana ./ana/") == refused(2, "FIRST and SECOND are the same folder")

    write_file("ana/1.txt", [0xe9])
    expect run_command("ana ben") == refused(2, "ana/1.txt: it isn't UTF-8 text")
  })
}

test "readers are named after their folders" {
  expect reader_names("plan/ana/", "ben") == ("ana", "ben")
  expect reader_names("ana/done", "ben/done/") == ("ana/done", "ben/done")
  expect reader_names(".", "../ben") == (".", "ben")
}

test "a reader that goes away ends the tool with 141" with scenarios {
  with_permits_and_oaks(() => {
    process = start_command("ana ben")
    process.close_output()
    expect process.wait_for_exit(1m) == 141
  })
}
