// Limits that README.md gives and that get no warning, and its ways round them. The limits on how
// far a mark runs are tested in src/reading.tests.
import server/scenarios { CommandResult, run_command }
import ./setup { agreed, decide, no_spaces, no_spaces_marked, with_copies, with_responses }

// Both readers have this text, which has one mark of the theme a.
fn expect_quotation(text: Str, quotation: Str) {
  with_copies(text, text, () => {
    expect run_command("ana ben --show quotes --theme a") == CommandResult {
      stdout: "# Quotations\n\n## a: 1 respondent\n\n1.txt, line 1 (both readers)\n> {quotation}\n",
    }
  })
}

test "a comma ends a word only if a space follows it" with scenarios {
  (text, quotation) =
    each((`{a>No spaces<a},trees`, "No spaces,trees"), (`{a>No spaces<a}, trees`, "No spaces,"))
  expect_quotation(text, quotation)
}

test "punctuation that begins a mark goes to the word before, unless it's spaced" with scenarios {
  (text, quotation) = each((`宽度{a>.5米<a}`, "5米"), (`宽度 {a>.5米<a}`, ".5米"))
  expect_quotation(text, quotation)
}

test "a tag that both readers mistype alike is text" with scenarios {
  expect_quotation(`{a>{parking >cars<parking }<a}`, `{parking >cars<parking }`)
}

test "text that looks like an escape or a pair of tags needs a backslash" with scenarios {
  (text, quotation) = each(
    (`{a>{\alpha>0}<a}`, `{alpha>0}`),
    (`{a>{\\alpha>0}<a}`, `{\alpha>0}`),
    (`{a>{x>1 and y<x}<a}`, "1 and y"),
    (`{a>{\x>1 and y<\x}<a}`, `{x>1 and y<x}`),
  )
  expect_quotation(text, quotation)
}

test "a Turkish capital makes a second theme" with scenarios {
  with_copies(`{İmar>a<İmar} {imar>b<imar}`, "a b", () => {
    expect run_command("ana ben --show counts") == CommandResult {
      stdout: """
        # Respondents, out of 1

        theme  ana  ben  both  either
        imar     1    0     0       1
        i\u{307}mar     1    0     0       1

        """,
    }
  })
}

test "a stray file in both folders is a response" with scenarios {
  with_responses([("1.txt", no_spaces_marked, no_spaces), agreed("desktop.ini", "[x]")], () => {
    expect run_command("ana ben --show counts") == CommandResult {
      stdout: """
        # Respondents, out of 2

        theme    ana  ben  both  either
        parking    1    0     0       1

        """,
    }
  })
}

test "an answer that's typed after the ? leaves its question open" with scenarios {
  with_copies(no_spaces_marked, no_spaces, () => {
    expect decide(`? yes {parking} 1.txt`, "--show counts") == CommandResult {
      stdout: """
        # Respondents, out of 1

        theme    ana  ben  both  either  final  open
        parking    1    0     0       1      0     1

        """,
    }
  })
}
