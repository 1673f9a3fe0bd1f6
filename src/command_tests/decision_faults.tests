// Decisions that are ignored with a warning, or refused.
import server/scenarios { CommandResult, run_command, write_file }
import ./setup {
  decide, no_spaces, no_spaces_marked, permits, permits_marked, refused, with_copies,
  with_responses,
}

// Ana alone marks 1.txt and 2.txt, and each day's file answers one of the two questions.
fn with_two_days(scene: fn()) {
  with_responses(
    [("1.txt", no_spaces_marked, no_spaces), ("2.txt", no_spaces_marked, no_spaces)],
    () => {
      write_file("monday.txt", `yes {parking} 1.txt`)
      write_file("tuesday.txt", `yes {parking} 2.txt`)
      scene()
    },
  )
}

table Argument | text: Str                 | is_decisions: Bool = false {
  monday       | "--decisions monday.txt"  | true
  tuesday      | "--decisions tuesday.txt" | true
  joined       | "--decisions=monday.txt"  | true
  width        | "--width 30"
  joined_width | "--width=40"
  section      | "--show counts"
  theme        | "--theme parking"
}

type Arguments = List<Argument> where it.size <= 3

test "a line that names no question is ignored, with a warning" with scenarios {
  responses = [
    ("1.txt", `{parking>The lot is full.<parking}`, `{parking>The lot is full.<parking}`),
    ("2.txt", permits_marked, `{parking>Permits cost too much.<parking}`),
    ("late reply.txt", `{street trees>Keep the oaks.<street trees}`, "Keep the oaks."),
  ]
  text = "\u{feff}# Met on Tuesday\r\n  YES  \{Street Trees}  late reply.txt \r\n"
    + "yes \{street trees} late reply.txt\r\n\r\n"
    + "no \{parking} 2.txt\r\nyes \{street trees} 1.txt\r\n"
  warnings = """
    themes: warning: decisions.txt:5: \{parking} 2.txt isn't a question, so the line is ignored
    themes: warning: decisions.txt:6: \{street trees} 1.txt isn't a question, so the line is ignored

    """
  with_responses(responses, () => {
    expect decide(text, "--show counts") == CommandResult {
      stdout: """
        # Respondents, out of 3

        theme         ana  ben  both  either  final  open
        parking         2    2     2       2      2     0
        parking/cost    1    0     0       1      0     1
        street trees    1    0     0       1      1     0

        """,
      stderr: warnings,
    }

    expect decide(text, "--theme parking/cost").stderr == warnings
  })
}

test "a contradiction stops the report, whichever theme is asked for" with scenarios {
  oaks = `{shade>Keep the oaks.<shade}`
  with_responses([("1.txt", permits_marked, permits), ("2.txt", oaks, oaks)], () => {
    text = "no \{parking} 1.txt\nyes \{parking/cost} 1.txt\n"
    expect decide(text, "--show counts --theme shade") == CommandResult {
      exit_code: 2,
      stderr: """
        themes: decisions.txt:1: \{parking} 1.txt is answered both ways, here and by line 2
        themes: decisions.txt:2: \{parking/cost} 1.txt is answered both ways, here and by line 1

        """,
    }
  })
}

test "decisions that can't be used exit with 2" with scenarios {
  with_copies(permits_marked, permits, () => {
    expect decide(`yes {parking} 01.txt`)
      == refused(2, `decisions.txt:1: there's no response named "01.txt"`)
    expect decide("\nmaybe \{parking} 1.txt")
      == refused(2, "decisions.txt:2: expected yes or no, a theme in braces and a file name")
    expect run_command("ana ben --decisions lost") == refused(2, "lost: no such file or folder")

    write_file("latin", [0xe9])
    expect run_command("ana ben --decisions latin") == refused(2, "latin: it isn't UTF-8 text")
  })
}

test "faults in the folders come before those in the decisions" with scenarios {
  with_copies(permits_marked, "Permits cost too little.", () => {
    differ = refused(
      1,
      `1.txt: the texts differ: ana's line 1 has "much." where ben's line 1 has "little."`,
    )
    expect decide(`maybe {parking} 1.txt`) == differ
    expect run_command("ana ben --decisions lost") == differ
  })
}

test "a second file of decisions is refused" with scenarios {
  with_two_days(() => {
    run = run_command("ana ben --show counts --decisions monday.txt --decisions tuesday.txt")
    expect run.exit_code == 2 and run.stdout.is_empty() and run.stderr.contains("--decisions")
  })
}

test "a file of decisions is counted, or else there's no report" (
  before: Arguments,
  between: Arguments,
  after: Arguments,
) with scenarios {
  typed = [before, between, after].map(part => part.map(each => each.text).join(" "))
  files = (before + between + after).count(each => each.is_decisions)
  with_two_days(() => {
    run = run_command("{typed[0]} ana {typed[1]} ben {typed[2]}")
    if files > 1 {
      expect run == refused(2, "--decisions can be given only once (see --help)")
    } else {
      final_and_open = if files == 1 { "      1     1" } else { "" }
      expect run.stdout.contains("\nparking    2    0     0       2{final_and_open}\n")
    }
  })
}

test "a folder or a theme that's named --decisions isn't a second file of decisions"
    with scenarios {
  with_two_days(() => {
    for reader in ["--decisions", "ben"] { write_file("./{reader}/1.txt", `{--decisions>a`) }
    write_file("./--decisions/2.txt", no_spaces)
    run = run_command("--decisions monday.txt --theme=--decisions -- --decisions ben")
    expect run.exit_code == 0
  })
}
