// The decisions file, whose lines are such as `yes {parking} 1.txt`. `parse` reads the lines, and
// `settle` checks them against the responses and each other, and gathers their answers.
import unicode
import ./answers { Answer, Answers, Decision, says_no, says_yes }
import ./breaks
import ./counts { has_theme }
import ./response { Response }
import ./tags
import ./theme { Theme }

// A line that isn't skipped. It has no decision if it's malformed.
pub data Entry { line: Int, decision: Decision? }

fn parse_decision(text: Str) -> Decision? {
  (answer, some(rest)) = text.cut('\{') else return none
  (theme, some(name)) = rest.cut('}') else return none
  if theme.bytes.find_in(tags.delimiters) is not none or unicode.trim(name).is_empty() {
    return none
  }

  Decision {
    answer: try Answer.from_name(unicode.trim(answer).lower_ascii()),
    theme: try Theme.parse(theme),
    name: unicode.trim(name),
  }
}

fn is_skipped(text: Str) -> Bool {
  breaks.is_blank(text) or unicode.trim(text).get(0) is some('?' | '#' | '>')
}

pub fn parse(text: Str) -> List<Entry> {
  breaks.lines(text)
    .filter(line => not is_skipped(line.text))
    .map(line => Entry { line: line.number, decision: parse_decision(line.text) })
}

// Returns the line that the readers answer. A name has to read back exactly, so it keeps even its
// control characters. But a line break, or a space at either end, would be lost, and what's left
// could name another response.
pub fn question_line(theme: Theme, name: Str) -> Text {
  var text = "? \{{theme}} "
  for (at, c) in unicode.char_indices(name) {
    is_at_an_end = at == 0 or at + c.utf8_size() == name.size
    is_lost = c is '\n' | '\r' | '\u{2028}' | '\u{2029}' or (is_at_an_end and c.is_space())
    text.push_char(if is_lost { '\u{fffd}' } else { c })
  }

  text + "\n"
}

// Something that the readers need to hear about a line of the file.
pub data Remark { line: Int, text: Text }

pub data Settlement { answers: Answers, warnings: List<Remark> }

// Why the file can't be used, with a remark for each line that's at fault.
pub data Unsettled { faults: List<Remark> }

spec fn names_a_question(decision: Decision, responses: [Response]) -> Bool {
  any response in responses {
    response.name == decision.name
      and has_theme(response.first, decision.theme) != has_theme(response.second, decision.theme)
  }
}

spec fn is_answered_yes(name: Text, theme: Theme, entries: [Entry], responses: [Response]) -> Bool {
  any entry in entries {
    entry.decision is some(decision)
      and names_a_question(decision, responses)
      and says_yes(decision, name, theme)
  }
}

spec fn is_answered_no(name: Text, theme: Theme, entries: [Entry], responses: [Response]) -> Bool {
  any entry in entries {
    entry.decision is some(decision)
      and names_a_question(decision, responses)
      and says_no(decision, name, theme)
  }
}

// The answers are just those of the lines that name a question.
spec fn follows(answers: Answers, entries: [Entry], responses: [Response]) -> Bool {
  every name: Text, theme: Theme {
    answers.has_yes(name, theme) == is_answered_yes(name, theme, entries, responses)
      and answers.has_no(name, theme) == is_answered_no(name, theme, entries, responses)
  }
}

// The line is malformed, its response is unknown, or its question is also answered the other way.
spec fn is_at_fault(entry: Entry, entries: [Entry], responses: [Response]) -> Bool {
  decision = entry.decision else return true
  (every response in responses { response.name != decision.name })
    or (names_a_question(decision, responses)
      and is_answered_yes(decision.name, decision.theme, entries, responses)
      and is_answered_no(decision.name, decision.theme, entries, responses))
}

// What a line's theme and file name turn out to be.
type Subject = question | no_question | unknown_response

spec fn is_index(positions: Map<Text, Int>, responses: [Response]) -> Bool {
  (every at, response in responses { positions.get(response.name) == at })
    and every name, at in positions { 0 <= at < responses.size and responses[at].name == name }
}

fn positions_by_name(responses: [Response]) -> Map<Text, Int> {
  proved require responses.all_distinct(response => response.name)
  claim is_index(result, responses)

  var positions = Map<Text, Int>()
  for at, response in responses { positions[response.name] = at }

  positions
}

fn subject_of(decision: Decision, responses: [Response], positions: Map<Text, Int>) -> Subject {
  proved require is_index(positions, responses)
  claim (result == :question) == names_a_question(decision, responses)
  claim (result == :unknown_response)
    == every response in responses { response.name != decision.name }

  at = positions.get(decision.name) else return :unknown_response
  if counts.counted_by(responses[at], decision.theme) == :one { :question } else { :no_question }
}

fn contradiction(decision: Decision, answers: Answers) -> Text? {
  other_line = try match decision.answer {
    :yes => answers.no_line(decision.name, decision.theme)
    :no => answers.yes_line(decision.name, decision.theme)
  }

  "\{{decision.theme}} {decision.name} is answered both ways, here and by line {other_line}"
}

fn fault_in(
  entry: Entry,
  answers: Answers,
  responses: [Response],
  positions: Map<Text, Int>,
) -> Text? {
  proved require is_index(positions, responses)

  decision = entry.decision else return "expected yes or no, a theme in braces and a file name"
  match subject_of(decision, responses, positions) {
    :question => contradiction(decision, answers)
    :no_question => none
    :unknown_response => "there's no response named \"{decision.name}\""
  }
}

pub fn settle(responses: [Response], entries: [Entry]) -> Settlement {
  proved require responses.all_distinct(response => response.name)
  claim if succeeds { follows(result.answers, entries, responses) }

  // It fails just when a line is at fault, and then it names exactly those that are.
  claim fails == any entry in entries { is_at_fault(entry, entries, responses) }
  claim if fails Unsettled { faults } {
    faults.map(fault => fault.line)
      == entries.filter(entry => is_at_fault(entry, entries, responses)).map(entry => entry.line)
  }

  // Neither answer ever silently wins over the other.
  claim if succeeds {
    every name: Text, theme: Theme {
      not (result.answers.has_yes(name, theme) and result.answers.has_no(name, theme))
    }
  }

  positions = positions_by_name(responses)
  var answers = Answers(), warnings = List<Remark>(), faults = List<Remark>()
  for done, entry in entries {
    invariant follows(answers, entries[..done], responses)

    decision = entry.decision else continue
    if subject_of(decision, responses, positions) == :question {
      answers.add(decision, entry.line)
    } else {
      text = "\{{decision.theme}} {decision.name} isn't a question, so the line is ignored"
      warnings.push(Remark { line: entry.line, text })
    }
  }

  for done, entry in entries {
    invariant faults.map(fault => fault.line)
      == entries[..done]
        .filter(each => is_at_fault(each, entries, responses))
        .map(each => each.line)

    if fault_in(entry, answers, responses, positions) is some(text) {
      faults.push(Remark { line: entry.line, text })
    }
  }

  if not faults.is_empty() { fail Unsettled { faults } }

  Settlement { answers, warnings }
}
