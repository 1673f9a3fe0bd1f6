// Strips the tags from a paragraph, whose lines are joined by LF. A mark opens with the tag
// `{parking>` and closes with `<parking}`. Anything else is the respondent's text, so ordinary
// brackets need no special care.
import unicode
import ./theme { Theme, is_direction_mark }

pub table Side | first: u8 | last: u8 {
  open         | '\{'      | '>'
  close        | '<'       | '}'
}

// `offset` is where the tag stood, in bytes of the stripped text. `line_index` is the line of the
// paragraph where it begins, counted from 0.
pub data Tag { side: Side, theme: Theme, offset: Size, line_index: Size }

// `line_starts` has the offset in `text` of each of the paragraph's lines after the first. A line
// break inside a tag goes with the tag, so `text` may have fewer lines.
pub data Stripped { text: Text, tags: List<Tag>, line_starts: List<Size> }

// Which of the paragraph's lines had the byte at this offset of the stripped text.
pub fn Stripped.line_index(self, offset: Int) -> Size {
  @line_starts.partition_point(start => start <= offset)
}

pub const delimiters = ascii_set(`{}<>`)
const tag_or_line_break = ascii_set("\{<\n")

// Something shaped like a tag, which takes up `size` bytes. If it's escaped, as in `{\parking>`,
// it's part of the respondent's text, apart from the backslash at `escape_at`.
data Candidate { side: Side, theme: Theme, size: Size, escape_at: Size? }

// Splits what's between a tag's ends into the offset of any escape, and the name. A respondent may
// have typed backslashes of their own after the escape's, and those aren't part of the name either.
fn split_escape(inside: Str) -> (Size?, Str) {
  (lead, some(rest)) = inside.cut('\\') else return (none, inside)
  if not lead.chars.all(is_direction_mark) { return (none, inside) }

  (_, name) = unicode.split_prefix_where(rest, c => c == '\\' or is_direction_mark(c))
  (lead.size, name)
}

// Reads a tag's name. `Theme.parse` removes the direction marks, and until then they're passed
// over, since one could hide a space at the end of the name or of a line.
fn theme_named(name: Str) -> Theme? {
  // Without this, prose such as "{cost > benefit}" would be a tag.
  visible = unicode.trim_where(name, is_direction_mark)
  if unicode.trim(visible) != visible { return none }

  // An editor may wrap a line inside a name, and indent the rest of it.
  lines = name.split('\n').map(line => {
    unicode.trim_where(line, c => c.is_space() or is_direction_mark(c))
  })

  Theme.parse(lines.join(" "))
}

fn candidate_at_start(text: Str) -> Candidate? {
  // Nothing but a name between a tag's two ends is ever taken for a tag.
  claim if result is some(found) {
    2 <= found.size <= text.size
      and (text[0], text[found.size - 1])
        == if found.side == :open { ('\{', '>') } else { ('<', '}') }
      and (every at in 1..found.size - 1 { text[at] is not '\{' | '}' | '<' | '>' })
  }

  // It's escaped just if a backslash comes first, or after nothing but direction marks.
  claim if result is some(found) {
    match text[1..found.size].find('\\') {
      some(at) if text[1..1 + at].chars.all(is_direction_mark) => found.escape_at == 1 + at
      else => found.escape_at is none
    }
  }

  side = try Side.all.first_where(side => text.get(0) == side.first)
  (inside, _) = text[1..].cut_in(delimiters)
  if text.get(1 + inside.size) != side.last { return none }

  (backslash_at, name) = split_escape(inside)
  Candidate {
    side,
    theme: try theme_named(name),
    size: inside.size + 2,
    escape_at: backslash_at.map(at => 1 + at),
  }
}

spec fn candidate_at(paragraph: Str, at: Int) -> Candidate? {
  if paragraph.get(at) is some('\{' | '<') { candidate_at_start(paragraph[at..]) } else { none }
}

// Every byte of the paragraph from `at` on, except for the tags and the backslash of each escape.
spec fn text_from(paragraph: Str, at: Int) -> [u8] {
  decreases paragraph.size - at

  byte = paragraph.get(at) else return []
  found = candidate_at(paragraph, at) else return [byte] + text_from(paragraph, at + 1)
  escape_at = found.escape_at else return text_from(paragraph, at + found.size)
  paragraph.bytes[at..at + escape_at] + text_from(paragraph, at + escape_at + 1)
}

// The side and the theme of each tag from `at` on.
spec fn tags_from(paragraph: Str, at: Int) -> [(Side, Theme)] {
  decreases paragraph.size - at

  if not 0 <= at < paragraph.size { return [] }

  found = candidate_at(paragraph, at) else return tags_from(paragraph, at + 1)
  if found.escape_at is some(escape_at) { return tags_from(paragraph, at + escape_at + 1) }

  [(found.side, found.theme)] + tags_from(paragraph, at + found.size)
}

pub spec fn listed(tags: [Tag]) -> [(Side, Theme)] { tags.map(tag => (tag.side, tag.theme)) }

pub fn strip(paragraph: Str) -> Stripped {
  claim result.text.bytes == text_from(paragraph, 0)
  claim listed(result.tags) == tags_from(paragraph, 0)

  var text = "", tags = List<Tag>(), line_starts = List<Size>(), rest = paragraph
  while rest.bytes.find_in(tag_or_line_break) is some(at) {
    invariant rest.size <= paragraph.size
      and rest.bytes == paragraph.bytes[paragraph.size - rest.size..]
    invariant text.bytes + text_from(paragraph, paragraph.size - rest.size)
      == text_from(paragraph, 0)
    invariant listed(tags) + tags_from(paragraph, paragraph.size - rest.size)
      == tags_from(paragraph, 0)

    proof plain_text_is_kept(paragraph, paragraph.size - rest.size, paragraph.size - rest.size + at)
    text.add(rest[..at])
    rest = rest[at..]
    match candidate_at_start(rest) {
      none => {
        text.add(rest[..1])
        if rest[0] == '\n' { line_starts.push(text.size) }
        rest = rest[1..]
      }
      some(found) if found.escape_at is some(escape_at) => {
        text.add(rest[..escape_at])
        rest = rest[escape_at + 1..]  // This drops one backslash.
      }
      some(found) => {
        line_index = line_starts.size
        tags.push(Tag { side: found.side, theme: found.theme, offset: text.size, line_index })
        line_starts.grow_by(rest[..found.size].count("\n"), text.size)
        rest = rest[found.size..]
      }
    }
  }

  proof plain_text_is_kept(paragraph, paragraph.size - rest.size, paragraph.size)
  text.add(rest)
  Stripped { text, tags, line_starts }
}

proof fn plain_text_is_kept(paragraph: Str, start: Int, end: Int) {
  require 0 <= start <= end <= paragraph.size
  require every at in start..end { paragraph[at] is not '\{' | '<' }
  decreases end - start
  claim text_from(paragraph, start) == paragraph.bytes[start..end] + text_from(paragraph, end)
  claim tags_from(paragraph, start) == tags_from(paragraph, end)

  if start < end { plain_text_is_kept(paragraph, start + 1, end) }
}
