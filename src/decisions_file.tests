import ./helpers { consulted, named }

fn entry(line: Int, answer: Answer, theme: Str, name: Str) -> Entry {
  Entry { line, decision: Decision { answer, theme: named(theme), name } }
}

test "case and spaces don't matter, except in the file's name" {
  text = each(
    `yes {street trees/oaks} Late  {reply}.txt`,
    `Yes{Street  Trees / OAKS}Late  {reply}.txt`,
    "\t YES\u{a0} \{ street trees/oaks }\u{a0}Late  \{reply}.txt \t",
  )
  expect parse(text) == [entry(1, :yes, "street trees/oaks", `Late  {reply}.txt`)]
}

test "questions, comments, quotations and blank lines are skipped" {
  text = each("", " \u{200b}", `? {p} a`, `?yes {p} a`, `# no {p} a`, `> no {p} a`, "  # later")
  expect parse(text + "\nno \{q} b") == [entry(2, :no, "q", "b")]
}

test "a line is malformed unless it has an answer, a theme in braces and a name" {
  text = each(
    "yes",
    "yes p a",
    `yes {p}`,
    `yes {p} `,
    `yes {p a`,
    `yes p} a`,
    `{p} a`,
    `maybe {p} a`,
    `yes? {p} a`,
    `yes no {p} a`,
    `yes {} a`,
    `yes {p/} a`,
    `yes {{p}} a`,
    `yes {p>a<p} a`,
  )
  expect parse(text) == [Entry { line: 1, decision: none }]
}

test "lines end as a response's do" {
  ending = each("\n", "\r", "\r\n", "\r\r\n")
  expect parse("\u{feff}yes \{p} a{ending}{ending}no \{q} b{ending}")
    == [entry(1, :yes, "p", "a"), entry(3, :no, "q", "b")]
  expect parse("yes \{p} a\u{2028}no \{q} b") == [entry(1, :yes, "p", "a"), entry(1, :no, "q", "b")]
}

fn answered_yes(theme: Theme, name: Str) -> List<Entry> {
  parse("yes" + question_line(theme, name)[1..])
}

test "a question's line decides nothing, whatever the file's name" (start: Text) {
  name = start + each("\n", "\r", "\u{2028}", "\u{2029}", "\u{85}", "\u{c}") + `yes {p} a`
  expect parse(question_line(named("p"), name)).is_empty()
}

test "an answer reads back as its question's theme and response" (label: Text, drawn: Text) {
  tag = tags.strip("\{a{label}z>").tags.first() else return
  theme = tag.theme
  name = breaks.lines("a{drawn}z").map(line => line.text).join("")
  expect answered_yes(theme, name)
    == [Entry { line: 1, decision: Decision { answer: :yes, theme, name } }]
}

test "a theme reads back, whichever character's case was folded in it" {
  for code in 0x80..0x1f000 {
    c = Char.of(u32(code)) else continue
    if unicode.category(c) is :other_letter | :unassigned | :private_use { continue }

    theme = Theme.parse("{c}\u{301}{c}") else continue
    expect answered_yes(theme, "a")[0].decision?.theme == theme
  }
}

test "a name that can't be written isn't taken for the one without its spaces" {
  expect question_line(named("p"), " a\tb\nc ") == "? \{p} \u{fffd}a\tb\u{fffd}c\u{fffd}\n"
  expect answered_yes(named("p"), each("a ", "a\u{a0}", "a\n"))
    == [entry(1, :yes, "p", "a\u{fffd}")]
}

// In each response, p and its subthemes are questions, and so is q/x, but q isn't.
fn sample() -> List<Response> {
  copies = (`{p/x/y>a<p/x/y} {p/w>b<p/w} {q/x>c<q/x}`, `a b {q>c<q}`)
  consulted([copies, copies]).responses
}

fn settled(lines: [Str]) -> Settlement { settle(sample(), parse(lines.join("\n"))) }

fn lines_at_fault(lines: [Str]) -> List<Int> {
  _ = settled(lines) catch Unsettled { faults } { return faults.map(fault => fault.line) }
  []
}

test "both sides of a contradiction are named, in either order" {
  yes = each(`yes {p} 1.txt`, `yes {p/x} 1.txt`, `yes {p/x/y} 1.txt`)
  expect lines_at_fault([yes, `no {p} 1.txt`]) == [1, 2]
  expect lines_at_fault([`no {p} 1.txt`, yes]) == [1, 2]
}

test "answers that differ needn't contradict" {
  no = each(`no {p/x/y} 1.txt`, `no {p/w} 1.txt`, `no {p/x} 2.txt`)
  expect lines_at_fault([`yes {p/x} 1.txt`, no, no]).is_empty()
}

test "every line at fault is named, with its repeats, and no other" {
  expect lines_at_fault([
    `yes {p/x} 1.txt`,
    `maybe {p} 2.txt`,
    `no {p/w} 1.txt`,
    `no {p} 1.txt`,
    `yes {p} 1.TXT`,
    `yes {p/unused} 1.txt`,
    `yes {p/x} 1.txt`,
    `no {p} 1.txt`,
  ]) == [1, 2, 4, 5, 7, 8]
}

test "a line that names no question answers nothing above or below it" {
  settlement = settled([`no {q} 1.txt`, "", `yes {p/unused} 1.txt`])
  expect settlement.warnings.map(warning => warning.line) == [1, 3]
  expect settlement.answers.outcome(sample()[0], named(each("q/x", "p"))) == :open
}

test "a line that names no question contradicts nothing" {
  expect lines_at_fault([`no {q} 1.txt`, `yes {q} 1.txt`, `yes {q/x} 1.txt`]).is_empty()
}
