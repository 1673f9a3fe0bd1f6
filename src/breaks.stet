// Where a file's lines and paragraphs end.
import unicode

// `number` is what an editor shows for the line, so Unicode's separators don't add to it.
pub data Line { text: Str, number: Int }

const line_separator = "\u{2028}"
const paragraph_separator = "\u{2029}"

// A line ends with LF or CR. Any CRs before an LF are part of it, since a file that was converted
// twice has two.
spec fn editor_lines(text: Str) -> [Str] {
  text.lines().flat_map(line => line.trim_end_chars("\r").split_text("\r"))
}

// A paragraph separator stands for an empty line between two parts.
spec fn separated_lines(parts: [Str]) -> [Str] {
  last = parts.last() else return []
  if parts.size == 1 { return last.split_text(line_separator) }

  separated_lines(parts[..parts.size - 1]) + [""] + last.split_text(line_separator)
}

fn split_at_separators(line: Str) -> List<Str> {
  claim result == separated_lines(line.split_text(paragraph_separator))

  var found = List<Str>()
  parts = line.split_text(paragraph_separator)
  for at, part in parts {
    if at > 0 { found.push("") }
    found.append(part.split_text(line_separator))
  }

  found
}

pub fn lines(text: Str) -> List<Line> {
  claim result.map(line => line.text)
    == editor_lines(text).flat_map(line => separated_lines(line.split_text(paragraph_separator)))

  var found = List<Line>()
  numbered = text.lines().flat_map(line => line.trim_end_chars("\r").split_text("\r"))
  for index, line in numbered {
    invariant found.map(each => each.text)
      == numbered[..index].flat_map(each => separated_lines(each.split_text(paragraph_separator)))

    found.append(split_at_separators(line).map(part => Line { text: part, number: index + 1 }))
  }

  found
}

// Pasted mail often has a zero-width space on a line that looks empty.
pub fn is_blank(text: Str) -> Bool {
  text.chars.all(c => c.is_space() or unicode.is_default_ignorable(c))
}
