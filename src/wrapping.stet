// Breaks long lines at their spaces.
part proofs/wrapping

pub type Width = Int where 20 <= it <= 1000

// Returns the prefix that a line begins with, and the one for the lines that continue it.
fn prefixes(line: Str) -> (Str, Str) {
  claim result
    == if line.starts_with("> ") {
      ("> ", "> ")
    } else if line.starts_with("# ") {
      ("# ", "# ")
    } else if line.starts_with("## ") {
      ("## ", "## ")
    } else {
      ("", "  ")
    }

  for prefix in ["> ", "# ", "## "] {
    if line.starts_with(prefix) { return (prefix, prefix) }
  }

  ("", "  ")
}

// Returns where the next word ends. In this module, a word is any stretch with no ordinary space.
fn word_end(text: Str, from: Int) -> Int {
  start = text.bytes.skip(from, " ")
  start + text.bytes[start..].find_or_end(' ')
}

// Returns the end of the last word that fits in `room` characters, or of the first if none does.
fn piece_end(text: Str, room: Int) -> Int {
  claim 0 <= result <= text.size and (result == text.size or text[result] == ' ')
  claim result == word_end(text, 0) or text.bytes[..result].char_count() <= room

  var end = word_end(text, 0)
  var used = text[..end].char_count()
  while end < text.size {
    invariant used == text.bytes[..end].char_count()

    next = word_end(text, end)
    proof counts_add_up(text.bytes[..end], text.bytes[end..next])
    used += text[end..next].char_count()
    if used > room { break }

    end = next
  }

  end
}

spec fn words_of(text: [u8]) -> [[u8]] { text.parts(' ').filter(word => word.size > 0) }

spec fn words_after(prefix: [u8], line: [u8]) -> [[u8]] {
  words_of(if line.starts_with(prefix) { line[prefix.size..] } else { line })
}

// The words of all the lines, without the first line's prefix or the later lines'.
spec fn words_in(lines: [Text], first: [u8], later: [u8]) -> [[u8]] {
  last = lines.last() else return []
  words_in(lines[..lines.size - 1], first, later)
    + words_after(if lines.size == 1 { first } else { later }, last)
}

// The line has its prefix, and runs over only if there's no space after that.
spec fn is_laid_out(line: [u8], prefix: [u8], width: Int) -> Bool {
  line.starts_with(prefix) and (line.char_count() <= width or not line[prefix.size..].has(' '))
}

// Returns the lines that one line becomes.
fn break_line(line: Str, width: Width) -> List<Text> {
  claim if line.char_count() <= width { result.size == 1 and result[0] == line }

  // No word is split, lost, repeated or moved.
  spec own = prefixes(line).0
  spec added = prefixes(line).1
  claim result.size > 0
  claim words_in(result, own, added) == words_after(own, line)

  claim every at, each in result {
    is_laid_out(each, if at == 0 { own } else { added }, width)
  }

  if line.char_count() <= width { return [line] }

  (first, later) = prefixes(line)
  var lines = List<Text>(), prefix = first, rest = line[first.size..]

  // A file's name may begin with spaces, which mustn't push its first word over the edge.
  if first.size + rest[..word_end(rest, 0)].char_count() > width {
    proof spaces_hold_no_words(rest)
    rest = rest.trim_start_chars(" ")
  }

  loop {
    invariant prefix == if lines.is_empty() { first } else { later }
    invariant every at, each in lines {
      is_laid_out(each, if at == 0 { first } else { later }, width)
    }

    invariant rest.get(0) != ' '
      or prefix.size + rest.bytes[..word_end(rest, 0)].char_count() <= width
    invariant words_in(lines, first, later) + words_of(rest) == words_after(first, line)

    end = piece_end(rest, width - prefix.size)
    proof break_keeps_words(rest, end)
    proof counts_add_up(prefix, rest.bytes[..end])
    lines.push(prefix + rest[..end])
    rest = rest[end..].trim_start_chars(" ")
    if rest.is_empty() { return lines }

    prefix = later
  }
}

// Wraps each line by itself. With no width, the text stays as it is.
pub fn wrap(take text: Text, width: Width?) -> Text {
  limit = width else return text
  text.split('\n').map(line => break_line(line, limit).join("\n")).join("\n")
}
