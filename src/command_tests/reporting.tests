// What the report prints, and where it goes.
import server/scenarios { CommandResult, run_command, start_command, write_file }
import ./setup { with_copies, with_permits_and_oaks }

const counts_table = """
  # Respondents, out of 2

  theme         ana  ben  both  either
  parking         2    1     1       2
  parking/cost    1    0     0       1
  shade           1    1     1       1

  """

// Has one reader mark all of a text, and returns the quotation that's printed.
fn printed_quotation(text: Str) -> Text {
  write_file("ana/3.txt", "\{view>{text}<view}")
  write_file("ben/3.txt", text)
  run_command("ana ben --theme view --show quotes").stdout
    .trim_prefix("# Quotations\n\n## view: 1 respondent\n\n3.txt, line 1 (ana only)\n")
}

test "respondents are counted by theme" with scenarios {
  with_permits_and_oaks(() => {
    expect run_command("ana ben/ --show counts") == CommandResult { stdout: counts_table }
  })
}

test "an unclosed mark gets a warning, and the report goes on" with scenarios {
  with_permits_and_oaks(() => {
    write_file("ben/2.txt", `{shade>Plant oaks by the lot.`)
    expect run_command("ana ben --show counts") == CommandResult {
      stdout: counts_table,
      stderr: "themes: warning: ben/2.txt:1: \{shade> is never closed, so it ends with its paragraph\n",
    }
  })
}

test "marks that touch but share no word are each credited to their own reader" with scenarios {
  ana = "\{parking>Permits cost too much.<parking} The lot is always full.\n"
  ben = "Permits cost too much. \{parking>The lot is always full.<parking}\n"
  with_copies(ana, ben, () => {
    expect run_command("ana ben --show counts --show quotes") == CommandResult {
      stdout: """
        # Respondents, out of 1

        theme    ana  ben  both  either
        parking    1    1     1       1

        # Quotations

        ## parking: 1 respondent

        1.txt, line 1 (ana only)
        > Permits cost too much.

        1.txt, line 1 (ben only)
        > The lot is always full.

        """,
    }
  })
}

test "a quotation's characters go from the file to the output unchanged" with scenarios {
  text = "“It’s ‘TOO’ tall”—naïve, nai\u{308}ve… ﬁve ½ m² £5 &amp; \"a\" 'b' \\n %s "
    + "co\u{ad}op a\u{200b}b a\u{feff}b \u{202b}שלום\u{202c} ＡＢ 停车。 👩\u{200d}🦽 \u{0}!"
  with_permits_and_oaks(() => { expect printed_quotation(text) == "> {text}\n" })
}

test "a quotation keeps any generated characters" (drawn: List<Char>) with scenarios {
  // Spacing is tidied, and the ends of a tag could make one. The models cover both.
  kept = drawn.filter(c => not c.is_space() and c is not '>' | '}')
  text = "a" + kept.map(c => "{c}").join("") + "z"
  with_permits_and_oaks(() => { expect printed_quotation(text) == "> {text}\n" })
}

test "a terminal isn't sent a respondent's escape codes, but a file keeps them" with scenarios {
  with_permits_and_oaks(() => {
    for reader in ["ana", "ben"] { write_file("{reader}/3.txt", "\{shade>a\u{1b}[2J<shade}") }
    expect run_command("ana ben").stdout.contains("> a\u{1b}[2J\n")
    expect run_command("ana ben", has_terminal: true).stdout.contains("> a\u{fffd}[2J")
  })
}

test "a closed pipe ends the command with 141" with scenarios {
  with_permits_and_oaks(() => {
    process = start_command("ana ben")
    process.close_output()
    expect process.wait_for_exit(1m) == 141
  })
}
