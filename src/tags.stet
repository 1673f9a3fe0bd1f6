// Strips the tags from a line. A mark opens with the tag `{parking>` and closes with `<parking}`.
// Anything else is the respondent's text, so ordinary brackets need no special care.
import unicode
import ./theme { Theme }

pub table Side | first: u8 | last: u8 {
  open         | '\{'      | '>'
  close        | '<'       | '}'
}

// `offset` is where the tag stood, in bytes of the stripped text.
pub data Tag { side: Side, theme: Theme, offset: Size }

pub data StrippedLine { text: Text, tags: List<Tag> }

pub const delimiters = ascii_set(`{}<>`)

// Something shaped like a tag, which takes up `size` bytes. If it's escaped, as in `{\parking>`,
// it's part of the respondent's text.
data Candidate { side: Side, theme: Theme, size: Size, is_escaped: Bool }

fn candidate_at_start(text: Str) -> Candidate? {
  // Nothing but a name between a tag's two ends is ever taken for a tag.
  claim if result is some(found) {
    2 <= found.size <= text.size
      and (text[0], text[found.size - 1])
        == if found.side == :open { ('\{', '>') } else { ('<', '}') }
      and (every at in 1..found.size - 1 { text[at] is not '\{' | '}' | '<' | '>' })
      and found.is_escaped == (text[1] == '\\')
  }

  side = try Side.all.first_where(side => text.get(0) == side.first)
  (inside, _) = text[1..].cut_in(delimiters)
  if text.get(1 + inside.size) != side.last { return none }

  // Without this, prose such as "{cost > benefit}" would be a tag.
  name = inside.trim_start_chars(`\`)
  if unicode.trim(name) != name { return none }

  Candidate {
    side,
    theme: try Theme.parse(name),
    size: inside.size + 2,
    is_escaped: name != inside,
  }
}

spec fn candidate_at(line: Str, at: Int) -> Candidate? {
  if line.get(at) is some('\{' | '<') { candidate_at_start(line[at..]) } else { none }
}

// Every byte of the line from `at` on, except for the tags and the backslash of each escape.
spec fn text_from(line: Str, at: Int) -> [u8] {
  decreases line.size - at

  byte = line.get(at) else return []
  found = candidate_at(line, at) else return [byte] + text_from(line, at + 1)
  if found.is_escaped { [byte] + text_from(line, at + 2) } else { text_from(line, at + found.size) }
}

// The side and the theme of each tag from `at` on.
spec fn tags_from(line: Str, at: Int) -> [(Side, Theme)] {
  decreases line.size - at

  if not 0 <= at < line.size { return [] }

  found = candidate_at(line, at) else return tags_from(line, at + 1)
  if found.is_escaped { return tags_from(line, at + 2) }

  [(found.side, found.theme)] + tags_from(line, at + found.size)
}

pub spec fn listed(tags: [Tag]) -> [(Side, Theme)] { tags.map(tag => (tag.side, tag.theme)) }

pub fn strip(line: Str) -> StrippedLine {
  claim result.text.bytes == text_from(line, 0)
  claim listed(result.tags) == tags_from(line, 0)

  var text = "", tags = List<Tag>(), rest = line
  while rest.bytes.find_in(delimiters) is some(at) {
    invariant rest.size <= line.size and rest.bytes == line.bytes[line.size - rest.size..]
    invariant text.bytes + text_from(line, line.size - rest.size) == text_from(line, 0)
    invariant listed(tags) + tags_from(line, line.size - rest.size) == tags_from(line, 0)

    proof plain_text_is_kept(line, line.size - rest.size, line.size - rest.size + at)
    text.add(rest[..at])
    rest = rest[at..]
    match candidate_at_start(rest) {
      none => {
        text.add(rest[..1])
        rest = rest[1..]
      }
      some(found) if found.is_escaped => {
        text.add(rest[..1])
        rest = rest[2..]  // This drops one backslash.
      }
      some(found) => {
        tags.push(Tag { side: found.side, theme: found.theme, offset: text.size })
        rest = rest[found.size..]
      }
    }
  }

  proof plain_text_is_kept(line, line.size - rest.size, line.size)
  text.add(rest)
  StrippedLine { text, tags }
}

proof fn plain_text_is_kept(line: Str, start: Int, end: Int) {
  require 0 <= start <= end <= line.size
  require every at in start..end { line[at] is not '\{' | '<' }
  decreases end - start
  claim text_from(line, start) == line.bytes[start..end] + text_from(line, end)
  claim tags_from(line, start) == tags_from(line, end)

  if start < end { plain_text_is_kept(line, start + 1, end) }
}
