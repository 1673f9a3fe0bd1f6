import ./helpers { consulted, named }

// In each response, p and its subthemes are questions, and so is q/x, but q isn't.
fn sample() -> List<Response> {
  copies = (`{p/x/y>a<p/x/y} {p/w>b<p/w} {q/x>c<q/x}`, `a b {q>c<q}`)
  consulted([copies, copies]).responses
}

fn settled(lines: [Str]) -> Settlement { settle(sample(), decisions.parse(lines.join("\n"))) }

fn lines_at_fault(lines: [Str]) -> List<Int> {
  _ = settled(lines) catch Unsettled { faults } { return faults.map(fault => fault.line) }
  []
}

test "both sides of a contradiction are named, in either order" {
  yes = each(`yes {p} 1.txt`, `yes {p/x} 1.txt`, `yes {p/x/y} 1.txt`)
  expect lines_at_fault([yes, `no {p} 1.txt`]) == [1, 2]
  expect lines_at_fault([`no {p} 1.txt`, yes]) == [1, 2]
}

test "answers that differ needn't contradict" {
  no = each(`no {p/x/y} 1.txt`, `no {p/w} 1.txt`, `no {p/x} 2.txt`)
  expect lines_at_fault([`yes {p/x} 1.txt`, no, no]).is_empty()
}

test "every line at fault is named, with its repeats, and no other" {
  expect lines_at_fault([
    `yes {p/x} 1.txt`,
    `maybe {p} 2.txt`,
    `no {p/w} 1.txt`,
    `no {p} 1.txt`,
    `yes {p} 1.TXT`,
    `yes {p/unused} 1.txt`,
    `yes {p/x} 1.txt`,
    `no {p} 1.txt`,
  ]) == [1, 2, 4, 5, 7, 8]
}

test "a line that names no question answers nothing above or below it" {
  settlement = settled([`no {q} 1.txt`, "", `yes {p/unused} 1.txt`])
  expect settlement.warnings.map(warning => warning.line) == [1, 3]
  expect settlement.answers.outcome(sample()[0], named(each("q/x", "p"))) == :open
}

test "a line that names no question contradicts nothing" {
  expect lines_at_fault([`no {q} 1.txt`, `yes {q} 1.txt`, `yes {q/x} 1.txt`]).is_empty()
}
