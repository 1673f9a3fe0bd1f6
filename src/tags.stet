// Strips the tags from a paragraph, whose lines are joined by LF. A mark opens with the tag
// `{parking>` and closes with `<parking}`. Anything else is the respondent's text, so ordinary
// brackets need no special care.
import unicode
import ./theme { Theme, is_direction_mark, without_direction_marks }

pub table Side | first: u8 | last: u8 {
  open         | '\{'      | '>'
  close        | '<'       | '}'
}

// `offset` is where the tag stood, in bytes of the stripped text. `line_index` is the line of the
// paragraph where it begins, counted from 0.
pub data Tag { side: Side, theme: Theme, offset: Size, line_index: Size = 0 }

// `line_starts` has the offset in `text` of each of the paragraph's lines after the first. A line
// break inside a tag goes with the tag, so `text` may have fewer lines.
pub data Stripped { text: Text, tags: List<Tag>, line_starts: List<Size> = [] }

// Which of the paragraph's lines had the byte at this offset of the stripped text.
pub fn Stripped.line_index(self, offset: Int) -> Size {
  @line_starts.partition_point(start => start <= offset)
}

pub const delimiters = ascii_set(`{}<>`)
const tag_or_line_break = ascii_set("\{<\n")

// Something shaped like a tag, which takes up `size` bytes. If it's escaped, as in `{\parking>`,
// it's part of the respondent's text, apart from the backslash at `escape_at`.
data Candidate { side: Side, theme: Theme, size: Size, escape_at: Size? }

// An editor may wrap a line inside a name, and indent the rest of it.
fn unwrapped(name: Str) -> Text { name.split('\n').map(unicode.trim).join(" ") }

fn candidate_at_start(text: Str) -> Candidate? {
  // Nothing but a name between a tag's two ends is ever taken for a tag.
  claim if result is some(found) {
    2 <= found.size <= text.size
      and (text[0], text[found.size - 1])
        == if found.side == :open { ('\{', '>') } else { ('<', '}') }
      and (every at in 1..found.size - 1 { text[at] is not '\{' | '}' | '<' | '>' })
  }

  // It's escaped just if a backslash comes first, or after nothing but direction marks.
  claim if result is some(found) {
    match text[1..found.size].find('\\') {
      some(at) if text[1..1 + at].chars.all(is_direction_mark) => found.escape_at == 1 + at
      else => found.escape_at is none
    }
  }

  side = try Side.all.first_where(side => text.get(0) == side.first)
  (inside, _) = text[1..].cut_in(delimiters)
  if text.get(1 + inside.size) != side.last { return none }

  typed = without_direction_marks(inside)
  name = typed.trim_start_chars(`\`)

  // Without this, prose such as "{cost > benefit}" would be a tag.
  if unicode.trim(name) != name { return none }

  (lead, after_backslash) = inside.cut('\\')
  is_escaped = after_backslash is not none and lead.chars.all(is_direction_mark)
  Candidate {
    side,
    theme: try Theme.parse(unwrapped(name)),
    size: inside.size + 2,
    escape_at: if is_escaped { 1 + lead.size } else { none },
  }
}

spec fn candidate_at(paragraph: Str, at: Int) -> Candidate? {
  if paragraph.get(at) is some('\{' | '<') { candidate_at_start(paragraph[at..]) } else { none }
}

// Every byte of the paragraph from `at` on, except for the tags and the backslash of each escape.
spec fn text_from(paragraph: Str, at: Int) -> [u8] {
  decreases paragraph.size - at

  byte = paragraph.get(at) else return []
  found = candidate_at(paragraph, at) else return [byte] + text_from(paragraph, at + 1)
  escape_at = found.escape_at else return text_from(paragraph, at + found.size)
  paragraph.bytes[at..at + escape_at] + text_from(paragraph, at + escape_at + 1)
}

// The side and the theme of each tag from `at` on.
spec fn tags_from(paragraph: Str, at: Int) -> [(Side, Theme)] {
  decreases paragraph.size - at

  if not 0 <= at < paragraph.size { return [] }

  found = candidate_at(paragraph, at) else return tags_from(paragraph, at + 1)
  if found.escape_at is some(escape_at) { return tags_from(paragraph, at + escape_at + 1) }

  [(found.side, found.theme)] + tags_from(paragraph, at + found.size)
}

pub spec fn listed(tags: [Tag]) -> [(Side, Theme)] { tags.map(tag => (tag.side, tag.theme)) }

pub fn strip(paragraph: Str) -> Stripped {
  claim result.text.bytes == text_from(paragraph, 0)
  claim listed(result.tags) == tags_from(paragraph, 0)

  var text = "", tags = List<Tag>(), line_starts = List<Size>(), rest = paragraph
  while rest.bytes.find_in(tag_or_line_break) is some(at) {
    invariant rest.size <= paragraph.size
      and rest.bytes == paragraph.bytes[paragraph.size - rest.size..]
    invariant text.bytes + text_from(paragraph, paragraph.size - rest.size)
      == text_from(paragraph, 0)
    invariant listed(tags) + tags_from(paragraph, paragraph.size - rest.size)
      == tags_from(paragraph, 0)

    proof plain_text_is_kept(paragraph, paragraph.size - rest.size, paragraph.size - rest.size + at)
    text.add(rest[..at])
    rest = rest[at..]
    match candidate_at_start(rest) {
      none => {
        text.add(rest[..1])
        if rest[0] == '\n' { line_starts.push(text.size) }
        rest = rest[1..]
      }
      some(found) if found.escape_at is some(escape_at) => {
        text.add(rest[..escape_at])
        rest = rest[escape_at + 1..]  // This drops one backslash.
      }
      some(found) => {
        line_index = line_starts.size
        tags.push(Tag { side: found.side, theme: found.theme, offset: text.size, line_index })
        line_starts.grow_by(rest[..found.size].count("\n"), text.size)
        rest = rest[found.size..]
      }
    }
  }

  proof plain_text_is_kept(paragraph, paragraph.size - rest.size, paragraph.size)
  text.add(rest)
  Stripped { text, tags, line_starts }
}

proof fn plain_text_is_kept(paragraph: Str, start: Int, end: Int) {
  require 0 <= start <= end <= paragraph.size
  require every at in start..end { paragraph[at] is not '\{' | '<' }
  decreases end - start
  claim text_from(paragraph, start) == paragraph.bytes[start..end] + text_from(paragraph, end)
  claim tags_from(paragraph, start) == tags_from(paragraph, end)

  if start < end { plain_text_is_kept(paragraph, start + 1, end) }
}
