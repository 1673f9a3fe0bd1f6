// All the responses, gathered from the two readers' folders.
import ./folders { Folder }
import ./reading { Reading }
import ./refusals
import ./response { Mismatch, Response, SharedStrayTag, is_same_text, share_a_stray_tag }

pub data Consultation {
  first_reader: Text,
  second_reader: Text,
  first_backups: List<Text>,
  second_backups: List<Text>,
  responses: List<Response>,
}

// Why the folders can't be compared, with a line for each response that's at fault.
pub data Incomparable { problems: List<Text> }

data Problem { text: Text }

spec fn is_read_from(response: Response, first: Folder, second: Folder) -> Bool {
  first.files.get(response.name) is some(first_text)
    and second.files.get(response.name) is some(second_text)
    and response.first == Reading.parse(first_text)
    and response.second == Reading.parse(second_text)
}

// A reader has no copy of this response, the two copies differ, or they share a stray closing tag.
spec fn is_at_fault(name: Str, first: Folder, second: Folder) -> Bool {
  first_text = first.files.get(name) else return true
  second_text = second.files.get(name) else return true
  not is_same_text(Reading.parse(first_text).words, Reading.parse(second_text).words)
    or share_a_stray_tag(Reading.parse(first_text), Reading.parse(second_text))
}

fn compare(name: Str, first: Folder, second: Folder) -> Response {
  claim fails == is_at_fault(name, first, second)
  claim if succeeds { result.name == name and is_read_from(result, first, second) }

  first_text = first.files.get(name) else fail Problem { text: refusals.no_copy(first.reader) }
  second_text = second.files.get(name) else fail Problem { text: refusals.no_copy(second.reader) }
  first_copy = Reading.parse(first_text)
  second_copy = Reading.parse(second_text)
  Response(name, first_copy, second_copy) catch e {
    text = match e {
      Mismatch(mismatch) =>
        refusals.texts_differ(mismatch, first.reader, first_copy, second.reader, second_copy)
      SharedStrayTag(tag) => refusals.shared_stray_tag(tag, first.reader, second.reader)
    }

    fail Problem { text }
  }
}

spec fn is_listed(name: Str, problems: [Text]) -> Bool {
  any problem in problems { problem.bytes.starts_with(name.bytes + ": ".bytes) }
}

fn names_in(first: Folder, second: Folder) -> List<Text> {
  claim every name: Text {
    result.has(name) == (first.files.has(name) or second.files.has(name))
  }

  claim result.all_distinct(name => name)

  Set.of(first.files.keys() + second.files.keys()).keys().sorted()
}

pub fn Consultation.new(first: Folder, second: Folder) -> Consultation {
  // No file is left out, and none counts twice.
  claim if succeeds {
    result.responses.map(response => response.name) == names_in(first, second)
  }

  claim if succeeds {
    every response in result.responses { is_read_from(response, first, second) }
  }

  claim if succeeds {
    result.first_reader == first.reader and result.second_reader == second.reader
  }

  // It fails just when a response is at fault, and then it names each one that is.
  claim fails == any name in names_in(first, second) { is_at_fault(name, first, second) }
  claim if fails Incomparable { problems } {
    every name in names_in(first, second) {
      if is_at_fault(name, first, second) { is_listed(name, problems) }
    }
  }

  var responses = List<Response>(), problems = List<Text>()
  names = names_in(first, second)
  for done, name in names {
    invariant problems.is_empty() or any each in names[..done] { is_at_fault(each, first, second) }
    invariant every each in names[..done] {
      if is_at_fault(each, first, second) { is_listed(each, problems) }
    }

    invariant if problems.is_empty() { responses.map(response => response.name) == names[..done] }

    responses.push(compare(name, first, second) catch problem {
      problems.push("{name}: {problem.text}")
      continue
    })
  }

  if not problems.is_empty() { fail Incomparable { problems } }

  Consultation {
    first_reader: first.reader,
    second_reader: second.reader,
    first_backups: first.backups,
    second_backups: second.backups,
    responses,
  }
}
