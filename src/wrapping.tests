test "a line that fits is left alone, spaces and all" {
  line = each(
    "",
    ">",
    "> ",
    "  a   b  ",
    "> Keep the café oaks",
    "停车停车停车停车停车 🌳🌳🌳🌳🌳🌳🌳🌳🌳",
  )
  expect wrap(line, 20) == line
}

test "an accent that's a code point of its own counts as a character" {
  expect wrap("> Keep the cafe\u{301} oaks", 20) == "> Keep the cafe\u{301}\n> oaks"
}

test "a line continues with its own prefix, or else with two spaces" {
  (start, prefix) = each(
    ("> ", "> "),
    ("# ", "# "),
    ("## ", "## "),
    ("> # ", "> "),
    ("### ", "  "),
    (">", "  "),
    ("? ", "  "),
    (" > ", "  "),
  )
  expect wrap("{start}Keep the oldest street trees and elms.", 20)
    == "{start}Keep the oldest\n{prefix}street trees and\n{prefix}elms."
}

test "a stretch that can't fit has a line to itself" {
  long = "plans/north-side" + each("/", "\u{a0}", "\t", "\u{3000}", "—") + "trees.pdf"
  expect wrap("> See {long} a map", 20) == "> See\n> {long}\n> a map"
  expect wrap("> {long} {long}", 20) == "> {long}\n> {long}"
  expect wrap(long, 20) == long
}

test "a run of spaces is dropped at a break, and kept elsewhere" {
  expect wrap("  late   reply from    the club", 20) == "  late   reply from\n  the club"
}

test "spaces at either end make no line of their own, and push no word over" {
  spaces = " ".repeat(19)
  expect wrap("# {spaces}a b", 20) == "# a b"
  expect wrap("# a b{spaces}", 20) == "# a b"
}

test "lines are never joined" {
  expect wrap("> Keep the oaks and the elms\n> too.\n>\n> Yes.\n\nNone.\n", 20)
    == "> Keep the oaks and\n> the elms\n> too.\n>\n> Yes.\n\nNone.\n"
}

// A slow model, which tries every place to end a line. `line` has a word after any prefix.
fn modeled(line: Str, width: Int) -> List<Text> {
  if line.char_count() <= width { return [line] }

  marker = line.cut(' ').0
  has_prefix = marker is ">" | "#" | "##"
  var prefix: Text = if has_prefix { "{marker} " } else { "" }
  var left = line[prefix.size..].char_list(), lines = List<Text>()
  while not left.is_empty() {
    ends = List
      .filled_by(left.size, at => at + 1)
      .filter(end => end == left.size or (left[end - 1] != ' ' and left[end] == ' '))
    longest = ends.filter(end => prefix.size + end <= width).max()
    if longest is not none or left[0] != ' ' {
      end = longest else ends[0]
      lines.push(prefix + left[..end].map(c => "{c}").join(""))
      left.remove_range(0, end)
      if not has_prefix { prefix = "  " }
    }

    while left.first() == ' ' { _ = left.remove(0) }
  }

  lines
}

table Fragment | text: Str {
  space        | " "
  spaces       | "       "
  short        | "a "
  word         | "trees "
  accented     | "café"
  wide         | "停🌳"
  no_break     | "\u{a0}"
  address      | "plans/street-trees"
  quoted       | "> "
  heading      | "# "
  subheading   | "## "
}

test "generated lines are broken as the model breaks them" (
  before: List<Fragment>,
  after: List<Fragment>,
) {
  line = (before + [:short] + after).map(fragment => fragment.text).join("")
  for width in 20..=45 { expect break_line(line, width) == modeled(line, width) }
}
