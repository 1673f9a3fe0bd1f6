import ./helpers { direction_marks, named }

test "tags are stripped, and their places are kept" {
  expect strip(`No {parking>cars, {Street Trees>más<parking} oaks<street trees}.`) == Stripped {
    text: "No cars, más oaks.",
    tags: [
      Tag { side: :open, theme: named("parking"), offset: 3, line_index: 0 },
      Tag { side: :open, theme: named("street trees"), offset: 9, line_index: 0 },
      Tag { side: :close, theme: named("parking"), offset: 13, line_index: 0 },
      Tag { side: :close, theme: named("street trees"), offset: 18, line_index: 0 },
    ],
    line_starts: [],
  }
}

test "a tag's name may be long, and in any script" {
  name = each("Árboles/sombra", "停车", "7", "walking, cycling & buses/children's routes to school")
  expect strip("\{{name}>a<{name}}") == Stripped {
    text: "a",
    tags: [
      Tag { side: :open, theme: named(name), offset: 0, line_index: 0 },
      Tag { side: :close, theme: named(name), offset: 1, line_index: 0 },
    ],
    line_starts: [],
  }
}

test "a respondent's own brackets are text" {
  line = each(
    "",
    `[sic] {sic} <b> (1)`,
    `{cost > benefit} and {a < b}`,
    `a walk of <5 minutes, or >10`,
    `{> <} {/> {a/> {\> {`,
    `:\ <`,
  )
  expect strip(line) == Stripped { text: line, tags: [], line_starts: [] }
}

test "a tag may touch the respondent's own brackets" {
  stripped = strip(`{{a>x<:\<a}}`)
  expect stripped.text == `{x<:\}`
  expect stripped.tags.map(tag => tag.offset) == [1, 5]
}

test "a backslash turns a tag into text" {
  expect strip(`{\cost>benefit<\x} {\\a>`)
    == Stripped { text: `{cost>benefit<x} {\a>`, tags: [], line_starts: [] }
}

table Piece   | text: Str {
  open_brace  | `{`
  close_brace | `}`
  less        | "<"
  greater     | ">"
  backslash   | `\`
  slash       | "/"
  space       | " "
  letter      | "é"
}

test "a tag put anywhere in a text comes out again, and leaves the text as it was" (
  before: List<Piece>,
  after: List<Piece>,
) {
  left = before.map(piece => piece.text).join("")
  right = after.map(piece => piece.text).join("")
  expect strip(left + `{a>` + right).text == strip(left).text + strip(right).text
  if strip(left).tags.is_empty() and not left.has('\\') { expect strip(left).text == left }
}

test "a direction mark anywhere in a name changes no tag or escape, and stays in any text" {
  parts = List.filled_by(4, _ => each("a", " ", "\t", "\n", `\`, ""))
  plain = strip("\{{parts.join("")}>")
  for at in 0..=parts.size {
    for mark in direction_marks.chars {
      stripped = strip("\{{parts[..at].join("")}{mark}{parts[at..].join("")}>")
      expect stripped.tags == plain.tags
      expect stripped.text.replace("{mark}", "") == plain.text
      expect stripped.text.chars.has(mark) == plain.tags.is_empty()
    }
  }
}
