// Compares the whole report with a slow, plain model, on generated responses. The model works from
// the generated words and tags, and shares no code with the program.
import ./consultation { Consultation, Incomparable }
import ./decisions_file { Settlement, Unsettled }
import ./helpers { consulted, report_of }
import ./report { Layout, Section }
import ./theme_list
import ./wrapping { Width }

table Topic | label: Str {
  park      | "park"
  dogs      | "park/dogs"
  play      | "park/play"
  parking   | "parking"
}

// A reader may put tags around the whole word, or around just its core.
table Spelling | lead: Str | core: Str     | trail: Str {
  plain        | ""        | "oak"         | ""
  compound     | "un"      | "Safe"        | "-ish"
  punctuated   | "("       | "Café"        | "),"
  decomposed   | "“"       | "Cafe\u{301}" | "”"
  number       | "$1,"     | "500"         | ".00"
  bracketed    | `{`       | "sic"         | `}`
  tag_like     | ""        | `{cost>`      | "benefit"
  dashed       | "—"       | "cars"        | "…"
  chinese      | "「"      | "停"          | "」"
  symbol       | ""        | ">"           | ""
  heading      | ""        | "#"           | "#"
}

fn Spelling.text(self) -> Text { "{@lead}{@core}{@trail}" }

// What a reader's editor puts between two words, and between two paragraphs.
table Spacing | in_paragraph: Str | between_paragraphs: Str {
  plain       | " "               | "\n\n"
  padded      | " \t\u{a0}"       | " \n\u{a0}\t\n\n  "
  wrapped     | "\n"              | "\n\n\n"
  windows     | " \r\n  "         | "\r\n\r\n"
}

type Place = around_word | around_core | spaced_out

// How one reader typed a word: the space before it, and the tags before and after it.
data Typing { spacing: Spacing, opens: Topic?, closes: Topic?, place: Place }
data Slot { starts_paragraph: Bool, spelling: Spelling, ana: Typing, ben: Typing }
type Slots = List<Slot> where it.size <= 12
type Responses = List<Slots> where it.size <= 3
type Reader = ana | ben

fn Slot.typing(self, reader: Reader) -> Typing {
  if reader == :ana { @ana } else { @ben }
}

fn Slot.space_before(self, reader: Reader) -> Str {
  spacing = @typing(reader).spacing
  if @starts_paragraph { spacing.between_paragraphs } else { spacing.in_paragraph }
}

fn Slot.line_breaks(self, reader: Reader) -> Int { @space_before(reader).count("\n") }

// A quotation keeps paragraph breaks, and the line breaks that both copies have.
fn Slot.quoted_space(self) -> Str {
  if @starts_paragraph { return "\n\n" }
  if Reader.all.all(reader => @line_breaks(reader) > 0) { "\n" } else { " " }
}

fn typed_by(reader: Reader, slots: [Slot]) -> Text {
  var text = ""
  for slot in slots {
    (typing, spelling) = (slot.typing(reader), slot.spelling)
    open = typing.opens.map(topic => "\{{topic.label}>") else ""
    close = typing.closes.map(topic => "<{topic.label}}") else ""
    core = if spelling == :tag_like { `{\cost>` } else { spelling.core }
    text.add(slot.space_before(reader))
    text.add(match typing.place {
      :around_word => "{open}{spelling.lead}{core}{spelling.trail}{close}"
      :around_core => "{spelling.lead}{open}{core}{close}{spelling.trail}"
      :spaced_out => "{open} {spelling.lead}{core}{spelling.trail} {close}"
    })
  }

  text.trim_prefix(" ")  // This lets a file begin with a word or a tag.
}

fn is_under(topic: Topic, theme: Topic) -> Bool {
  topic == theme or (theme == :park and topic is :dogs | :play)
}

// Returns the word at which the tags of a topic balance again.
fn closed_at(slots: [Slot], reader: Reader, topic: Topic, start: Int) -> Int? {
  var depth = 0
  for at in start..slots.size {
    if slots[at].typing(reader).opens == topic { depth += 1 }
    if slots[at].typing(reader).closes == topic { depth -= 1 }
    if depth == 0 { return at }
  }

  none
}

// Whether the reader typed a closing tag after this word, and no opening tag is matched with it.
fn is_stray(slots: [Slot], reader: Reader, at: Int) -> Bool {
  topic = slots[at].typing(reader).closes else return false
  for start, slot in slots {
    if slot.typing(reader).opens == topic and closed_at(slots, reader, topic, start) == at {
      return false
    }
  }

  true
}

fn stray_topics(slots: [Slot], reader: Reader) -> List<Topic> {
  List
    .filled_by(slots.size, at => at)
    .filter(at => is_stray(slots, reader, at))
    .filter_map(at => slots[at].typing(reader).closes)
}

// Ben removes each stray tag of a topic for which Ana has one too, as the refusal asks.
fn mended(slots: Slots) -> Slots {
  var kept = slots
  for at, slot in slots {
    topic = slot.ben.closes else continue
    if is_stray(slots, :ben, at) and stray_topics(slots, :ana).has(topic) {
      kept[at].ben.closes = none
    }
  }

  kept
}

type State = bare | doubtful | sure

fn state(slots: [Slot], reader: Reader, theme: Topic, at: Int) -> State {
  var found = State.bare
  for start in 0..=at {
    topic = slots[start].typing(reader).opens else continue
    if not is_under(topic, theme) { continue }

    if closed_at(slots, reader, topic, start) is some(end) {
      if at <= end { return :sure }
    } else if slots[start + 1..at + 1].all(slot => not slot.starts_paragraph) {
      found = :doubtful
    }
  }

  found
}

// Returns Ana's and Ben's state for each word.
fn states(slots: [Slot], theme: Topic) -> List<(State, State)> {
  List.filled_by(slots.size, at => (state(slots, :ana, theme, at), state(slots, :ben, theme, at)))
}

fn is_whole_run(flags: [Bool], start: Int, end: Int) -> Bool {
  flags[start..end].all(flag => flag) and flags.get(start - 1) != true and flags.get(end) != true
}

// Lists each stretch of words for which `note` has something to say.
fn passages(number: Int, slots: [Slot], note: fn(Int, Int) -> Text?) -> Text {
  var text = ""
  for start, first in slots {
    ana = 1 + slots[..start + 1].sum(slot => slot.line_breaks(:ana))
    ben = 1 + slots[..start + 1].sum(slot => slot.line_breaks(:ben))
    line = if ana == ben { "{ana}" } else { "{ana} for ana and {ben} for ben" }
    for end in start + 1..=slots.size {
      said = note(start, end) else continue
      rest = slots[start + 1..end].map(slot => slot.quoted_space() + slot.spelling.text()).join("")
      text.add("{number}.txt, line {line} ({said})\n")
      text.add("> {first.spelling.text()}{rest.replace("\n", "\n> ")}\n")
    }
  }

  text
}

fn respondents(responses: [Slots], theme: Topic, counts: fn(Bool, Bool) -> Bool) -> Int {
  responses.count(slots => {
    all = states(slots, theme)
    counts(all.any(pair => pair.0 != :bare), all.any(pair => pair.1 != :bare))
  })
}

// A line of the decisions file, about the response NUMBER.txt.
type Number = Int where 1 <= it <= 3
data Ruling { is_yes: Bool, topic: Topic, number: Number }

fn counted_by(slots: [Slot], theme: Topic) -> List<Reader> {
  Reader.all.filter(
    reader => slots.any(slot => slot.typing(reader).opens is some(topic) and is_under(topic, theme))
  )
}

fn Ruling.names_a_question(self, responses: [Slots]) -> Bool {
  responses.get(@number - 1) is some(slots) and counted_by(slots, @topic).size == 1
}

// Returns the lines that answer a response's question on a theme, directly or not.
fn answering(responses: [Slots], rulings: [Ruling], index: Int, theme: Topic) -> List<Ruling> {
  if counted_by(responses[index], theme).size != 1 { return [] }

  rulings.filter(ruling => {
    ruling.number == index + 1
      and ruling.names_a_question(responses)
      and if ruling.is_yes { is_under(ruling.topic, theme) } else { is_under(theme, ruling.topic) }
  })
}

fn counts_row(responses: [Slots], theme: Topic) -> Text {
  ana = respondents(responses, theme, (a, _) => a)
  ben = respondents(responses, theme, (_, b) => b)
  both = respondents(responses, theme, (a, b) => a and b)
  "{theme.label} {ana} {ben} {both} {ana + ben - both}"
}

fn agreement_row(responses: [Slots], theme: Topic) -> Text {
  all = responses.flat_map(slots => states(slots, theme))
  kept = all.filter(pair => pair.0 != :doubtful and pair.1 != :doubtful)
  ana = kept.count(pair => pair.0 == :sure)
  ben = kept.count(pair => pair.1 == :sure)
  both = kept.count(pair => pair == (:sure, :sure))
  percent = if ana + ben == 0 { "-" } else { "{100 * both / (ana + ben - both)}%" }

  // Kappa is (observed - chance) / (1 - chance). Here each term is multiplied by n * n.
  n = kept.size
  observed = n * kept.count(pair => pair.0 == pair.1)
  chance = ana * ben + (n - ana) * (n - ben)
  kappa = if chance == n * n {
    "-"
  } else {
    (F64((100 * (observed - chance)).floor_div(n * n - chance)) / 100.0).to_fixed(2)
  }

  "{theme.label} {both} {ana - both} {ben - both} {all.size - n} {percent} {kappa}\n"
}

// Whether the word at `at` is in the same quotation as the one before it.
fn carries_on(all: [(State, State)], at: Int) -> Bool {
  if not 0 < at < all.size { return false }

  match all[at - 1..at + 1].map(pair => (pair.0 != :bare, pair.1 != :bare)) {
    [(false, false), _] | [_, (false, false)] => false
    [(true, false), (false, true)] | [(false, true), (true, false)] => false
    else => true
  }
}

fn quotation_note(all: [(State, State)], start: Int, end: Int) -> Text? {
  if all[start] == (:bare, :bare) { return none }

  for at in start..=end {
    if carries_on(all, at) != (start < at < end) { return none }
  }

  run = all[start..end]
  credit = match (run.count(pair => pair.0 != :bare), run.count(pair => pair.1 != :bare)) {
    (_, 0) => "ana only"
    (0, _) => "ben only"
    (ana, ben) if ana + ben == 2 * run.size => "both readers"
    else => "both readers, with different extents"
  }

  is_unclosed = run.any(pair => pair.0 == :doubtful or pair.1 == :doubtful)
  credit + if is_unclosed { "; unclosed mark" } else { "" }
}

fn disagreement_note(by_theme: [(Topic, List<(State, State)>)], start: Int, end: Int) -> Text? {
  var sides = List<Text>()
  for reader in Reader.all {
    alone: (State, State) = if reader == :ana { (:sure, :bare) } else { (:bare, :sure) }
    themes = by_theme.filter(each => is_whole_run(each.1.map(pair => pair == alone), start, end))
    if themes.is_empty() { continue }
    sides.push("{reader.name} only: {themes.map(each => each.0.label).join(", ")}")
  }

  if sides.is_empty() { none } else { sides.join("; ") }
}

fn words(count: Int) -> Text {
  if count == 1 { "1 word" } else { "{count} words" }
}

fn unmarked_note(is_bare: [Bool], start: Int, end: Int) -> Text? {
  if not is_whole_run(is_bare, start, end) { return none }
  if end - start == is_bare.size { "whole response" } else { words(end - start) }
}

fn section(title: Str, header: Str, body: Str) -> Text {
  if body.is_empty() { "# {title}\nNone.\n" } else { "# {title}\n{header}\n{body}" }
}

// `decided` is none if there's no decisions file.
fn expected_report(responses: [Slots], decided: List<Ruling>? = none) -> Text {
  rulings = decided else []
  var counts = "", agreement = "", quotes = "", disagreements = "", unmarked = ""
  var quoted_words = Set<(Int, Int)>()
  for theme in Topic.all {
    either = respondents(responses, theme, (a, b) => a or b)
    if either == 0 { continue }

    var final = 0, open = 0, quoted = ""
    for index, slots in responses {
      lines = answering(responses, rulings, index, theme)
      if lines.any(line => not line.is_yes) { continue }

      readers = counted_by(slots, theme).size
      if readers == 2 or not lines.is_empty() { final += 1 } else if readers == 1 { open += 1 }

      all = states(slots, theme)
      quoted.add(passages(index + 1, slots, (start, end) => quotation_note(all, start, end)))
      for at, pair in all {
        if pair != (:bare, :bare) { quoted_words.add((index, at)) }
      }
    }

    counts.add(
      counts_row(responses, theme) + if decided is none { "\n" } else { " {final} {open}\n" }
    )
    agreement.add(agreement_row(responses, theme))
    total = if decided is none { either } else { final }
    quotes.add("## {theme.label}: {total} respondent{if total == 1 { "" } else { "s" }}")
    if decided is not none and open > 0 { quotes.add(", {open} open") }
    quotes.add("\n{quoted}")
  }

  for index, slots in responses {
    by_theme = Topic.all.map(theme => (theme, states(slots, theme)))
    is_bare = List.filled_by(slots.size, at => not quoted_words.has((index, at)))
    disagreements.add(
      passages(index + 1, slots, (start, end) => disagreement_note(by_theme, start, end))
    )
    unmarked.add(passages(index + 1, slots, (start, end) => unmarked_note(is_bare, start, end)))
  }

  agreement_title = "Agreement, over {words(responses.sum(slots => slots.size))}"
  columns = "theme ana ben both either" + if decided is none { "" } else { " final open" }
  section("Respondents, out of {responses.size}", columns, counts)
    + section(agreement_title, "theme both ana only ben only left out agreement kappa", agreement)
    + section("Quotations", "", quotes)
    + section("Disagreements", "", disagreements)
    + section("Unmarked passages", "", unmarked)
}

// Whether a mark that the reader tagged with just this topic holds any of the words.
fn is_tagged(slots: [Slot], reader: Reader, topic: Topic, start: Int, end: Int) -> Bool {
  for opening in 0..end {
    if slots[opening].typing(reader).opens != topic { continue }

    reaches = match closed_at(slots, reader, topic, opening) {
      some(last) => last >= start
      none =>
        opening >= start or slots[opening + 1..start + 1].all(slot => not slot.starts_paragraph)
    }

    if reaches { return true }
  }

  false
}

fn expected_question(number: Int, slots: [Slot], theme: Topic, other: Reader) -> Text {
  var text = "? \{{theme.label}} {number}.txt\n"
  all = states(slots, theme)
  for start in 0..slots.size {
    for end in start + 1..=slots.size {
      note = quotation_note(all, start, end) else continue
      text.add(
        "# " + passages(number, slots, (from, to) => if (from, to) == (start, end) {
          note
        } else {
          none
        })
      )
      here = Topic.all.filter(topic => is_tagged(slots, other, topic, start, end))
      if not here.is_empty() {
        text.add("# {other.name} marked here: {here.map(topic => topic.label).join(", ")}\n")
      }
    }
  }

  text
}

fn expected_questions(responses: [Slots], rulings: [Ruling]) -> Text {
  var open = List<Text>()
  for index, slots in responses {
    for theme in Topic.all {
      if counted_by(slots, theme) is [reader]
          and answering(responses, rulings, index, theme).is_empty() {
        open.push(
          expected_question(index + 1, slots, theme, if reader == :ana { :ben } else { :ana })
        )
      }
    }
  }

  "# Questions: {open.size} open\n" + open.join("")
}

// Drops blank lines and the tables' padding, which report.tests covers.
fn without_layout(text: Str) -> List<Text> {
  text.lines().filter(line => not line.is_empty()).map(line => {
    if line.starts_with("> ") and line != "> " { "{line}" } else { line.words().list().join(" ") }
  })
}

fn typed_and_read(responses: [Slots]) -> Consultation {
  copies = responses.map(slots => (typed_by(:ana, slots), typed_by(:ben, slots)))
  consulted(copies.map(pair => (pair.0[..], pair.1[..])))
}

test "just the responses whose copies share a stray tag are refused" (responses: Responses) {
  var expected = List<Text>(), refused = List<Text>()
  for index, slots in responses {
    bens = stray_topics(slots, :ben)
    topic = stray_topics(slots, :ana).first_where(each => bens.has(each)) else continue
    expected.push("{index + 1}.txt: <{topic.label}}")
  }

  _ = typed_and_read(responses) catch Incomparable { problems } {
    refused = problems.map(problem => "{problem.cut_text(" closes no mark").0}")
  }

  expect refused == expected
}

test "the whole report matches the model" (drawn: Responses) {
  responses = drawn.map(mended)
  consultation = typed_and_read(responses)
  actual = report_of(consultation, report.choose_sections([]))
  expect without_layout(actual) == without_layout(expected_report(responses))
}

fn Ruling.is_at_fault(self, responses: [Slots], rulings: [Ruling]) -> Bool {
  @number > responses.size or Topic.all.any(theme => {
    lines = answering(responses, rulings, @number - 1, theme)
    lines.has(self) and lines.any(other => other.is_yes != @is_yes)
  })
}

fn line_numbers(rulings: [Ruling], chosen: fn(Ruling) -> Bool) -> List<Int> {
  List.filled_by(rulings.size, at => at + 1).filter(line => chosen(rulings[line - 1]))
}

fn settled(consultation: Consultation, rulings: [Ruling]) -> Settlement {
  lines = rulings.map(
    each => "{if each.is_yes { "yes" } else { "no" }} \{{each.topic.label}} {each.number}.txt"
  )
  decisions_file.settle(consultation.responses, decisions_file.parse(lines.join("\n")))
}

fn settled_report_of(
  consultation: Consultation,
  found: Settlement,
  sections: [Section],
  width: Width? = none,
) -> Text {
  layout = Layout { sections, shows_final_counts: true, width }
  report.write(consultation, theme_list.used_in(consultation.responses), found.answers, layout)
}

test "just the decisions at fault are refused" (drawn: Responses, rulings: List<Ruling>) {
  responses = drawn.map(mended)
  consultation = typed_and_read(responses)
  var refused = List<Int>()
  _ = settled(consultation, rulings) catch Unsettled { faults } {
    refused = faults.map(fault => fault.line)
  }

  expect refused == line_numbers(rulings, ruling => ruling.is_at_fault(responses, rulings))
}

test "the settled report and its questions match the model" (
  drawn: Responses,
  proposed: List<Ruling>,
) {
  responses = drawn.map(mended)
  var rulings = List<Ruling>()
  for ruling in proposed {
    if not ruling.is_at_fault(responses, rulings + [ruling]) { rulings.push(ruling) }
  }

  consultation = typed_and_read(responses)
  found = settled(consultation, rulings)
  expect found.warnings.map(warning => warning.line)
    == line_numbers(rulings, ruling => not ruling.names_a_question(responses))

  actual = settled_report_of(consultation, found, Section.all)
  expect without_layout(actual)
    == without_layout(expected_report(responses, rulings) + expected_questions(responses, rulings))
}

// Most generated lines would fit in a greater width.
type NarrowWidth = Int where 20 <= it <= 40

fn questions_left(consultation: Consultation, file: Str, width: NarrowWidth?) -> Text {
  found = decisions_file.settle(consultation.responses, decisions_file.parse(file))
  expect found.warnings.is_empty()
  settled_report_of(consultation, found, [:questions], width)
}

test "the list decides nothing unedited, and everything once it's answered" (
  drawn: Responses,
  accepted: (Topic?, Topic?),
  width: NarrowWidth?,
) {
  consultation = typed_and_read(drawn.map(mended))
  var list = report_of(consultation, [:questions], width)
  expect questions_left(consultation, list, width) == list

  for theme in Topic.all {
    is_yes = [accepted.0, accepted.1].any(each => each is some(topic) and is_under(topic, theme))
    list =
      list.replace("? \{{theme.label}}", "{if is_yes { "yes" } else { "no" }} \{{theme.label}}")
  }

  expect questions_left(consultation, list, width) == "# Questions: 0 open\n"
}

// Returns a line's prefix, if it has one, and the words after it.
fn prefix_and_words(line: Str) -> (Str, List<Str>) {
  (marker, rest) = line.cut(' ')
  if marker is ">" | "#" | "##" {
    (marker, (rest else "").words().list())
  } else {
    ("", line.words().list())
  }
}

test "wrapping a report changes only the layout of its long lines" (
  drawn: Responses,
  width: NarrowWidth,
) {
  consultation = typed_and_read(drawn.map(mended))
  for section in Section.all {
    plain = report_of(consultation, [section])
    wrapped = report_of(consultation, [section], width)
    var unread = wrapped.lines().reversed()
    for at, line in plain.lines() {
      is_row = section is :counts | :agreement and at > 0
      if is_row or line.starts_with("?") or line.char_count() <= width {
        expect unread.pop() == line
        continue
      }

      (prefix, words) = prefix_and_words(line)
      var found = List<Str>()
      while found.size < words.size {
        piece = unread.pop() else panic("the wrapped report ends early")
        (its_prefix, its_words) = prefix_and_words(piece)
        expect its_prefix == prefix
        expect piece.char_count() <= width or its_words.size == 1
        found.append(its_words)
      }

      expect found == words
    }

    expect unread.is_empty()
  }
}
