// The lines of a decisions file, such as `yes {parking} 1.txt`.
import unicode
import ./breaks
import ./tags
import ./theme { Theme }

pub type Answer = yes | no

// `name` is a response's file name.
pub data Decision { answer: Answer, theme: Theme, name: Text }

// A line that isn't skipped. It has no decision if it's malformed.
pub data Entry { line: Int, decision: Decision? }

fn parse_decision(text: Str) -> Decision? {
  (answer, some(rest)) = text.cut('\{') else return none
  (theme, some(name)) = rest.cut('}') else return none
  if theme.bytes.find_in(tags.delimiters) is not none or unicode.trim(name).is_empty() {
    return none
  }

  Decision {
    answer: try Answer.from_name(unicode.trim(answer).lower_ascii()),
    theme: try Theme.parse(theme),
    name: unicode.trim(name),
  }
}

fn is_skipped(text: Str) -> Bool {
  breaks.is_blank(text) or unicode.trim(text).get(0) is some('?' | '#' | '>')
}

pub fn parse(text: Str) -> List<Entry> {
  breaks.lines(text)
    .filter(line => not is_skipped(line.text))
    .map(line => Entry { line: line.number, decision: parse_decision(line.text) })
}

// Returns the line that the readers answer. A name has to read back exactly, so it keeps even its
// control characters. But a line break, or a space at either end, would be lost, and what's left
// could name another response.
pub fn question_line(theme: Theme, name: Str) -> Text {
  var text = "? \{{theme}} "
  for (at, c) in unicode.char_indices(name) {
    is_at_an_end = at == 0 or at + c.utf8_size() == name.size
    is_lost = c is '\n' | '\r' | '\u{2028}' | '\u{2029}' or (is_at_an_end and c.is_space())
    text.push_char(if is_lost { '\u{fffd}' } else { c })
  }

  text + "\n"
}
