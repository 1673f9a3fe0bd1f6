// When the two copies of a response are accepted, and when there's no report.
import server/scenarios { CommandResult, run_command, write_file }
import ./setup { refused, with_copies, with_permits_and_oaks }

test "there's no report unless both readers have the same texts" with scenarios {
  with_permits_and_oaks(() => {
    write_file("ana/3.txt", "No")
    expect run_command("ana ben") == refused(1, "3.txt: ben has no copy")

    write_file("ben/3.txt", "Yes")
    expect run_command("ana ben")
      == refused(1, `3.txt: the texts differ: ana's line 1 has "No" where ben's line 1 has "Yes"`)
  })
}

test "every response that's at fault is listed" with scenarios {
  with_permits_and_oaks(() => {
    write_file("ana/0", "No")
    write_file("ben/2.txt", "Plant oaks by the")
    write_file("ben/3", "Yes")
    expect run_command("ana ben") == CommandResult {
      exit_code: 1,
      stderr: """
        themes: 0: ben has no copy
        themes: 2.txt: the texts differ: ana's line 1 has "lot." where ben's copy ends
        themes: 3: ana has no copy

        """,
    }
  })
}

test "a closing tag that closes no mark in either copy is refused" with scenarios {
  text = `{walking>I want shops {a walk of <5 min} from home.<walking}` + "\n"
  with_copies(text, text, () => {
    expect run_command("ana ben") == refused(
      1,
      `1.txt: <5 min} closes no mark on ana's line 1 or ben's line 1: remove the tag or, if the `
        + "respondent wrote it, escape it with a backslash after the <",
    )
  })
}

test "an escaped closing tag is quoted, and a stray one in just one copy is only a warning"
    with scenarios {
  text = `{walking>I want shops {a walk of <\5 min} from home.<walking} Thanks.`
  with_copies("{text}<shade}\n", "{text}<parking}\n", () => {
    expect run_command("ana ben --show quotes") == CommandResult {
      stdout: """
        # Quotations

        ## walking: 1 respondent

        1.txt, line 1 (both readers)
        > I want shops \{a walk of <5 min} from home.

        """,
      stderr: """
        themes: warning: ana/1.txt:1: <shade} closes no mark, and is ignored
        themes: warning: ben/1.txt:1: <parking} closes no mark, and is ignored

        """,
    }
  })
}
