import ./helpers { consulted, named }
import ./quotes

test "every response whose texts differ is reported, with the place" {
  copies = [
    ("a\nb c d e f", "a x c d e f"),
    ("ok", "ok"),
    ("a\n\nb", "a b"),
    ("a—", "a—b"),
    ("a—b", "a— b"),
  ]
  expect consulted(copies) fails Incomparable {
    problems: [
      `1.txt: the texts differ: ana's line 2 has "b c d e" where ben's line 1 has "x c d e"`,
      `3.txt: the texts differ: ana's line 3 starts a paragraph with "b" where ben's line 1 has "b"`,
      `4.txt: the texts differ: ana's copy ends where ben's line 1 has "b"`,
      `5.txt: the texts differ: ana's line 1 has no space before "b" where ben's line 1 has "b"`,
    ],
  }
}

fn stray_problem(name: Str, tag: Str, ana_line: Int, ben_line: Int) -> Text {
  "{name}: {tag} closes no mark on ana's line {ana_line} or ben's line {ben_line}: remove the tag "
    + "or, if the respondent wrote it, escape it with a backslash after the <"
}

test "a stray tag in both copies gets one line for its response, unless the texts differ too" {
  copies = [
    ("a<X}\nb", "a\n\{x>b<x}\n<x}"),
    ("a<x} b", "a<x} c"),
    ("a<w}\nb<y}\nc<x}<y}", "a<x}\nb\nc<y}\n<y}"),
  ]
  expect consulted(copies) fails Incomparable {
    problems: [
      stray_problem("1.txt", `<x}`, 1, 3),
      `2.txt: the texts differ: ana's line 1 has "b" where ben's line 1 has "c"`,
      stray_problem("3.txt", `<y}`, 2, 3),
    ],
  }
}

test "a stray tag is accepted unless the same response's other copy has one of its name" {
  other = each(`a<x/y}`, `{x>a<x}`, `{x>a`, `{x><x}a`)
  expect consulted([(`a<x}`, other), (other, `a<x}`)]).responses.size == 2
}

test "a response that only one reader has is reported" {
  ana = Folder { reader: "ana", files: Map.of_pairs([("c", ""), ("b", "")]) }
  ben = Folder { reader: "ben", files: Map.of_pairs([("a", ""), ("b", "")]) }
  expect Consultation(ana, ben) fails Incomparable {
    problems: ["a: ana has no copy", "c: ben has no copy"],
  }
}

test "a mismatch shows each copy's words without adding spaces" {
  expect consulted([("no—cars 停车", "few—cars\n停车")]) fails Incomparable {
    problems: [
      `1.txt: the texts differ: ana's line 1 has "no—cars 停车" where ben's line 1 has "few—cars 停车"`,
    ],
  }
}

// What a respondent may write. There's no ">", since README.md gives opening tags as a limit.
table Scrap    | text: Str {
  word         | "a"
  space        | " "
  open_brace   | `{`
  close_brace  | `}`
  less_than    | "<"
  slash        | "/"
  distance     | `<5 min}`
  theme_in_use | `<P}`
}

test "a quotation is what the respondent submitted, or else there's no report" (
  scraps: List<Scrap>,
) {
  submitted = "I {scraps.map(scrap => scrap.text).join("")} say".words().list().join(" ")
  (ana, ben) = each((`{p>_<p}`, `{p>_<p}`), (`{p>_<p}`, "_"), ("_", `{q>{p>_<q}<p}`))
  consultation = consulted([(ana.replace("_", submitted), ben.replace("_", submitted))]) catch e {
    expect submitted.contains("<") and e.problems.size == 1 and e.problems[0].contains("backslash")
    return
  }

  response = consultation.responses[0]
  expect quotes.find(response, named("p")).map(each => response.quote(each.span)) == [submitted]
}
