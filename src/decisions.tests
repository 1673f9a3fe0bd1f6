import ./helpers { named }

fn entry(line: Int, answer: Answer, theme: Str, name: Str) -> Entry {
  Entry { line, decision: Decision { answer, theme: named(theme), name } }
}

test "case and spaces don't matter, except in the file's name" {
  text = each(
    `yes {street trees/oaks} Late  {reply}.txt`,
    `Yes{Street  Trees / OAKS}Late  {reply}.txt`,
    "\t YES\u{a0} \{ street trees/oaks }\u{a0}Late  \{reply}.txt \t",
  )
  expect parse(text) == [entry(1, :yes, "street trees/oaks", `Late  {reply}.txt`)]
}

test "questions, comments, quotations and blank lines are skipped" {
  text = each("", " \u{200b}", `? {p} a`, `?yes {p} a`, `# no {p} a`, `> no {p} a`, "  # later")
  expect parse(text + "\nno \{q} b") == [entry(2, :no, "q", "b")]
}

test "a line is malformed unless it has an answer, a theme in braces and a name" {
  text = each(
    "yes",
    "yes p a",
    `yes {p}`,
    `yes {p} `,
    `yes {p a`,
    `yes p} a`,
    `{p} a`,
    `maybe {p} a`,
    `yes? {p} a`,
    `yes no {p} a`,
    `yes {} a`,
    `yes {p/} a`,
    `yes {{p}} a`,
    `yes {p>a<p} a`,
  )
  expect parse(text) == [Entry { line: 1, decision: none }]
}

test "lines end as a response's do" {
  ending = each("\n", "\r", "\r\n", "\r\r\n")
  expect parse("\u{feff}yes \{p} a{ending}{ending}no \{q} b{ending}")
    == [entry(1, :yes, "p", "a"), entry(3, :no, "q", "b")]
  expect parse("yes \{p} a\u{2028}no \{q} b") == [entry(1, :yes, "p", "a"), entry(1, :no, "q", "b")]
}

fn answered_yes(theme: Theme, name: Str) -> List<Entry> {
  parse("yes" + question_line(theme, name)[1..])
}

test "a question's line decides nothing, whatever the file's name" (start: Text) {
  name = start + each("\n", "\r", "\u{2028}", "\u{2029}", "\u{85}", "\u{c}") + `yes {p} a`
  expect parse(question_line(named("p"), name)).is_empty()
}

test "an answer reads back as its question's theme and response" (label: Text, drawn: Text) {
  tag = tags.strip("\{a{label}z>").tags.first() else return
  theme = tag.theme
  name = breaks.lines("a{drawn}z").map(line => line.text).join("")
  expect answered_yes(theme, name)
    == [Entry { line: 1, decision: Decision { answer: :yes, theme, name } }]
}

test "a theme reads back, whichever character's case was folded in it" {
  for code in 0x80..0x1f000 {
    c = Char.of(u32(code)) else continue
    if unicode.category(c) is :other_letter | :unassigned | :private_use { continue }

    theme = Theme.parse("{c}\u{301}{c}") else continue
    expect answered_yes(theme, "a")[0].decision?.theme == theme
  }
}

test "a name that can't be written isn't taken for the one without its spaces" {
  expect question_line(named("p"), " a\tb\nc ") == "? \{p} \u{fffd}a\tb\u{fffd}c\u{fffd}\n"
  expect answered_yes(named("p"), each("a ", "a\u{a0}", "a\n"))
    == [entry(1, :yes, "p", "a\u{fffd}")]
}
