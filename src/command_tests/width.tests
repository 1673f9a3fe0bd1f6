// Wrapping the report with --width.
import server/scenarios { CommandResult, run_command }
import ./setup {
  decide, no_spaces, no_spaces_marked, with_copies, with_permits_and_oaks, with_responses,
}

test "--width wraps every section, but not the tables" with scenarios {
  (lot, rest) =
    ("The plan removes the only lot", "near the library, and permits already cost too much.")
  thanks = "Thank you for asking us what we think of it all.\n"
  ana = "\{parking>{lot} {rest}<parking} {thanks}"
  ben = "\{parking>{lot}<parking} {rest} {thanks}"
  with_copies(ana, ben, () => {
    expect run_command("ana ben --width 30") == CommandResult {
      stdout: """
        # Respondents, out of 1

        theme    ana  ben  both  either
        parking    1    1     1       1

        # Agreement, over 26 words

        theme    both  ana only  ben only  left out  agreement  kappa
        parking     6         9         0         0        40%   0.36

        # Quotations

        ## parking: 1 respondent

        1.txt, line 1 (both readers,
          with different extents)
        > The plan removes the only
        > lot near the library, and
        > permits already cost too
        > much.

        # Disagreements

        1.txt, line 1 (ana only:
          parking)
        > near the library, and
        > permits already cost too
        > much.

        # Unmarked passages

        1.txt, line 1 (11 words)
        > Thank you for asking us what
        > we think of it all.

        """,
    }
  })
}

test "--width counts code points, keeps line breaks and splits no address" with scenarios {
  text = "\{shade>Keep the café oaks\nKeep the cafés oaks\nand elms.\n\n"
    + "See plans/north-side/street-trees.pdf for a map.\nMaple-and-Chestnut-Street too.<shade}\n"
  with_copies(text, text, () => {
    expect run_command("ana ben --show quotes --width 20") == CommandResult {
      stdout: """
        # Quotations

        ## shade: 1
        ## respondent

        1.txt, line 1 (both
          readers)
        > Keep the café oaks
        > Keep the cafés
        > oaks
        > and elms.
        >
        > See
        > plans/north-side/street-trees.pdf
        > for a map.
        > Maple-and-Chestnut-Street
        > too.

        """,
    }
  })
}

test "the widest width leaves a long line alone" with scenarios {
  words = "The bus stop is an oven in the summer, "
    + "and the plan takes away the last two trees that give it any shade."
  text = "\{shade>{words}<shade}\n"
  with_copies(text, text, () => {
    expect run_command("ana ben --show quotes --width 1000") == CommandResult {
      stdout: "# Quotations\n\n## shade: 1 respondent\n\n1.txt, line 1 (both readers)\n> {words}\n",
    }
  })
}

test "--width works with the other options" with scenarios {
  oaks = "Please keep the oaks along the north side."
  ana = "\{street trees>{oaks}<street trees} \{parking>No spaces.<parking}\n"
  ben = "{oaks} No spaces.\n"
  responses: [(Str, Str, Str)] = [
    ("late reply from the garden club.txt", ana, ben),
    ("2.txt", "\{street trees>Plant more.<street trees}\n", "Plant more.\n"),
  ]
  text = "yes \{street trees} late reply from the garden club.txt\n"
  options = "--show counts --show quotes --theme 'street trees' --width 22"
  with_responses(responses, () => {
    expect decide(text, options) == CommandResult {
      stdout: """
        # Respondents, out of
        # 2

        theme         ana  ben  both  either  final  open
        street trees    2    0     0       2      1     1

        # Quotations

        ## street trees: 1
        ## respondent, 1 open

        2.txt, line 1 (ana
          only)
        > Plant more.

        late reply from the
          garden club.txt,
          line 1 (ana only)
        > Please keep the oaks
        > along the north
        > side.

        """,
    }
  })
}

test "--width changes neither line numbers nor warnings" with scenarios {
  ana = "We have lived on this street for thirty years.\n\n\{shade>The bus stop is an oven in the summer.\n"
  ben =
    "We have lived on this street\nfor thirty years.\n\nThe bus stop is an oven in the summer.\n"
  with_copies(ana, ben, () => {
    expect run_command("ana ben --show quotes --show unmarked --width 32") == CommandResult {
      stdout: """
        # Quotations

        ## shade: 1 respondent

        1.txt, line 3 for ana and 4 for
          ben (ana only; unclosed mark)
        > The bus stop is an oven in the
        > summer.

        # Unmarked passages

        1.txt, line 1 (9 words)
        > We have lived on this street
        > for thirty years.

        """,
      stderr: "themes: warning: ana/1.txt:3: \{shade> is never closed, so it ends with its paragraph\n",
    }
  })
}

test "--width breaks lines at the same places for a terminal as for a file" with scenarios {
  text = "\{shade>Keep the caf\u{1b} oaks and all of the elms.<shade}"
  command = "ana ben --width 20"
  with_copies(text, text, () => {
    saved = run_command(command).stdout
    expect saved.contains("# Agreement, over 9\n# words\n")
    expect saved.contains("> Keep the caf\u{1b} oaks\n> and all of the\n> elms.\n")
    expect run_command(command, has_terminal: true).stdout.lines()
      == saved.replace("\u{1b}", "\u{fffd}").lines()
  })
}

test "--width wraps a question's comments and quotations" with scenarios {
  ana = "\{parking>The lot behind the school is full by eight every morning.<parking}\n"
  ben = "\{schools/access>The lot behind the school<schools/access} "
    + "\{traffic>is full by eight every morning.<traffic}\n"
  with_copies(ana, ben, () => {
    expect run_command("ana ben --show questions --width 24") == CommandResult {
      stdout: """
        # Questions: 4 open

        ? \{parking} 1.txt
        # 1.txt, line 1 (ana
        # only)
        > The lot behind the
        > school is full by
        > eight every morning.
        # ben marked here:
        # schools/access,
        # traffic

        ? \{schools} 1.txt
        # 1.txt, line 1 (ben
        # only)
        > The lot behind the
        > school
        # ana marked here:
        # parking

        ? \{schools/access} 1.txt
        # 1.txt, line 1 (ben
        # only)
        > The lot behind the
        > school
        # ana marked here:
        # parking

        ? \{traffic} 1.txt
        # 1.txt, line 1 (ben
        # only)
        > is full by eight every
        > morning.
        # ana marked here:
        # parking

        """,
    }
  })
}

test "a wrapped list of questions keeps its ? lines whole, so it can be answered" with scenarios {
  // If these were wrapped, the second would be answered as 1.txt, and the third would answer it.
  name = each("late reply from the garden club.txt", "1.txt #2-of-2", `late.txt no {parking} 1.txt`)
  responses = [(name, no_spaces_marked, no_spaces), ("1.txt", no_spaces_marked, no_spaces)]
  options = "--show questions --width 21"
  with_responses(responses, () => {
    list = run_command("ana ben {options}").stdout
    expect list.contains("\n? \{parking} {name}\n")
    expect decide(list, options) == CommandResult { stdout: list }
    expect decide(list.replace("\n?", each("\nyes", "\nno")), options)
      == CommandResult { stdout: "# Questions: 0 open\n" }
  })
}

test "a file's name that only looks like a question is wrapped" with scenarios {
  with_responses([(`? {parking} late reply`, "No.", "No.")], () => {
    expect run_command("ana ben --show unmarked --width 20").stdout
      == "# Unmarked passages\n\n? \{parking} late\n  reply, line 1\n  (whole response)\n> No.\n"
  })
}

test "a width has to be a whole number from 20 to 1000" with scenarios {
  width =
    each("19", "1001", "0", "-30", "30.5", "1e2", "0x20", "wide", "''", "", "18446744073709551646")
  with_permits_and_oaks(() => {
    ended = run_command("ana ben --width {width}")
    expect ended.exit_code == 2 and ended.stdout == "" and ended.stderr.contains("--width")
  })
}

test "--width may be repeated, and only the last is checked and used" with scenarios {
  text = `{shade>The bus stop is an oven in July.<shade}`
  with_copies(text, text, () => {
    expect run_command("ana ben --show quotes --width {each(20, 5)} --width 30").stdout == """
      # Quotations

      ## shade: 1 respondent

      1.txt, line 1 (both readers)
      > The bus stop is an oven in
      > July.

      """
  })
}
