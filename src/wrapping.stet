// Breaks long lines at their spaces.

pub type Width = Int where 20 <= it <= 1000

// Returns the prefix that a line begins with, and the one for the lines that continue it.
fn prefixes(line: Str) -> (Str, Str) {
  for prefix in ["> ", "# ", "## "] {
    if line.starts_with(prefix) { return (prefix, prefix) }
  }

  ("", "  ")
}

// Returns where the next word ends. In this module, a word is any stretch with no ordinary space.
fn word_end(text: Str, from: Int) -> Int {
  start = text.bytes.skip(from, " ")
  start + text.bytes[start..].find_or_end(' ')
}

// Returns the end of the last word that fits in `room` characters, or of the first if none does.
fn piece_end(text: Str, room: Int) -> Int {
  var end = word_end(text, 0)
  var used = text[..end].char_count()
  while end < text.size {
    next = word_end(text, end)
    used += text[end..next].char_count()
    if used > room { break }

    end = next
  }

  end
}

// Returns the lines that one line becomes.
fn break_line(line: Str, width: Width) -> List<Text> {
  if line.char_count() <= width { return [line] }

  (first, later) = prefixes(line)
  var lines = List<Text>(), prefix = first, rest = line[first.size..]

  // A file's name may begin with spaces, which mustn't push its first word over the edge.
  if first.size + rest[..word_end(rest, 0)].char_count() > width {
    rest = rest.trim_start_chars(" ")
  }

  loop {
    end = piece_end(rest, width - prefix.size)
    lines.push(prefix + rest[..end])
    rest = rest[end..].trim_start_chars(" ")
    if rest.is_empty() { return lines }

    prefix = later
  }
}

// Wraps each line by itself. With no width, the text stays as it is.
pub fn wrap(take text: Text, width: Width?) -> Text {
  limit = width else return text
  text.split('\n').map(line => break_line(line, limit).join("\n")).join("\n")
}
