// Strips the tags from a line. A mark opens with the tag `{parking>` and closes with `<parking}`.
// Anything else is the respondent's text, so ordinary brackets need no special care.
import unicode
import ./theme { Theme }

pub table Side | first: u8 | last: u8 {
  open         | '\{'      | '>'
  close        | '<'       | '}'
}

// `offset` is where the tag stood, in bytes of the stripped text.
pub data Tag { side: Side, theme: Theme, offset: Size }

pub data StrippedLine { text: Text, tags: List<Tag> }

const delimiters = ascii_set(`{}<>`)

// Something shaped like a tag, which takes up `size` bytes. If it's escaped, as in `{\parking>`,
// it's part of the respondent's text.
data Candidate { side: Side, theme: Theme, size: Size, is_escaped: Bool }

fn candidate_at_start(text: Str) -> Candidate? {
  side = try Side.all.first_where(side => text.get(0) == side.first)
  (inside, _) = text[1..].cut_in(delimiters)
  if text.get(1 + inside.size) != side.last { return none }

  // Without this, prose such as "{cost > benefit}" would be a tag.
  name = inside.trim_start_chars(`\`)
  if unicode.trim(name) != name { return none }

  Candidate {
    side,
    theme: try Theme.parse(name),
    size: inside.size + 2,
    is_escaped: name != inside,
  }
}

pub fn strip(line: Str) -> StrippedLine {
  var text = "", tags = List<Tag>(), rest = line
  while rest.bytes.find_in(delimiters) is some(at) {
    text.add(rest[..at])
    rest = rest[at..]
    match candidate_at_start(rest) {
      none => {
        text.add(rest[..1])
        rest = rest[1..]
      }
      some(found) if found.is_escaped => {
        text.add(rest[..1])
        rest = rest[2..]  // This drops one backslash.
      }
      some(found) => {
        tags.push(Tag { side: found.side, theme: found.theme, offset: text.size })
        rest = rest[found.size..]
      }
    }
  }

  text.add(rest)
  StrippedLine { text, tags }
}
