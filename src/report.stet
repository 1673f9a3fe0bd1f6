// Writes the report's sections as plain text.
import printf
import unicode
import ./agreement
import ./answers { Answers }
import ./consultation { Consultation }
import ./counts
import ./coverage
import ./decisions_file
import ./disagreements { Disagreement }
import ./quotes { Quotation }
import ./response { Response }
import ./spans { Span }
import ./theme { Theme }
import ./wrapping { Width, wrap }

pub type Section = counts | agreement | quotes | disagreements | unmarked | questions

// The questions are printed only when they're asked for.
pub fn choose_sections(asked: [Section]) -> List<Section> {
  Section.all.filter(section => if asked.is_empty() {
    section != :questions
  } else {
    asked.has(section)
  })
}

// `shows_final_counts` adds each theme's final count and open questions to the table of respondents
// and to its heading in the quotations.
pub data Layout { sections: List<Section>, shows_final_counts: Bool, width: Width? }

// A section is made of parts, which each have whole lines.
type Part = prose(Text) | columns(Text) | question_line(Text)

fn Part.laid_out(take self, width: Width?) -> Text {
  match take self {
    :prose(text) => wrap(text, width)
    :columns(text) => text        // A table's columns have to line up.
    :question_line(text) => text  // Its answer has to be read back from one line.
  }
}

fn section_heading(title: Str) -> Part { :prose("# {title}\n\n") }

const nothing_found = "None.\n"

// Makes a table whose first column holds themes, and whose others hold numbers.
fn table_of(header: List<Text>, rows: List<List<Text>>) -> Part {
  if rows.is_empty() { return :prose(nothing_found) }

  alignments = List.filled_by(header.size, at => if at == 0 { unicode.Align.left } else { :right })
  :columns(unicode.format_table([header] + rows, alignments))
}

fn counts_section(
  consultation: Consultation,
  themes: [Theme],
  answers: Answers,
  layout: Layout,
) -> List<Part> {
  var header: List<Text> = [
    "theme",
    consultation.first_reader,
    consultation.second_reader,
    "both",
    "either",
  ]
  if layout.shows_final_counts { header.append(["final", "open"]) }

  rows: List<List<Text>> = themes.map(theme => {
    found = counts.count(consultation.responses, theme)
    var row: List<Text> = [
      "{theme}",
      "{found.first}",
      "{found.second}",
      "{found.both}",
      "{found.either}",
    ]
    if layout.shows_final_counts {
      standing = answers.standing(consultation.responses, theme)
      row.append(["{standing.final}", "{standing.open}"])
    }

    row
  })

  [section_heading("Respondents, out of {consultation.responses.size}"), table_of(header, rows)]
}

fn word_total(count: Int) -> Text { count.with_noun("word", "words") }

fn agreement_section(consultation: Consultation, themes: [Theme]) -> List<Part> {
  header: List<Text> = [
    "theme",
    "both",
    "{consultation.first_reader} only",
    "{consultation.second_reader} only",
    "left out",
    "agreement",
    "kappa",
  ]
  rows: List<List<Text>> = themes.map(theme => {
    tally = agreement.tally(consultation.responses, theme)
    [
      "{theme}",
      "{tally.both}",
      "{tally.first_only}",
      "{tally.second_only}",
      "{tally.left_out}",
      tally.percent().map(percent => "{percent}%") else "-",
      tally.kappa().map(kappa => "{kappa}") else "-",
    ]
  })

  words = consultation.responses.sum(response => response.word_count())
  [section_heading("Agreement, over {word_total(words)}"), table_of(header, rows)]
}

// Says where a passage starts, so that each reader can find it in their own file.
fn place_of(consultation: Consultation, response: Response, span: Span) -> Text {
  first = response.first.words[span.start].line
  second = response.second.words[span.start].line
  place = "{printf.replace_control_chars(response.name)}, line {first}"
  if first == second { return place }

  "{place} for {consultation.first_reader} and {second} for {consultation.second_reader}"
}

// Every line of a respondent's text begins with ">", so none can pass for a part of the report.
fn passage(consultation: Consultation, response: Response, span: Span, note: Str) -> Text {
  var text = "{place_of(consultation, response, span)} ({note})\n"
  for line in response.quote(span).split('\n') {
    text.add(if line.is_empty() { ">\n" } else { "> {line}\n" })
  }

  text
}

fn paragraphs(blocks: [Text]) -> Part {
  :prose(if blocks.is_empty() { nothing_found } else { blocks.join("\n") })
}

fn quotation_note(consultation: Consultation, quotation: Quotation) -> Text {
  credit = match quotation.credit {
    :first => "{consultation.first_reader} only"
    :second => "{consultation.second_reader} only"
    :both => "both readers"
    :shared => "both readers, with different extents"
  }

  if quotation.has_unclosed_mark { "{credit}; unclosed mark" } else { credit }
}

fn respondent_total(count: Int) -> Text { count.with_noun("respondent", "respondents") }

fn theme_heading(responses: [Response], theme: Theme, answers: Answers, layout: Layout) -> Text {
  if not layout.shows_final_counts {
    return "## {theme}: {respondent_total(counts.count(responses, theme).either)}\n"
  }

  standing = answers.standing(responses, theme)
  heading = "## {theme}: {respondent_total(standing.final)}"
  if standing.open > 0 { "{heading}, {standing.open} open\n" } else { "{heading}\n" }
}

fn quotes_section(
  consultation: Consultation,
  themes: [Theme],
  answers: Answers,
  layout: Layout,
) -> List<Part> {
  var blocks = List<Text>()
  for theme in themes {
    blocks.push(theme_heading(consultation.responses, theme, answers, layout))
    for response in consultation.responses {
      for quotation in quotes.published(response, theme, answers) {
        note = quotation_note(consultation, quotation)
        blocks.push(passage(consultation, response, quotation.span, note))
      }
    }
  }

  [section_heading("Quotations"), paragraphs(blocks)]
}

fn disagreement_note(consultation: Consultation, disagreement: Disagreement) -> Text {
  var sides = List<Text>()
  for (reader, themes) in [
    (consultation.first_reader, disagreement.first_only),
    (consultation.second_reader, disagreement.second_only),
  ] {
    if not themes.is_empty() {
      sides.push("{reader} only: {themes.map(Theme.text).join(", ")}")
    }
  }

  sides.join("; ")
}

fn disagreements_section(consultation: Consultation, themes: [Theme]) -> List<Part> {
  var blocks = List<Text>()
  for response in consultation.responses {
    for disagreement in disagreements.find(response, themes) {
      note = disagreement_note(consultation, disagreement)
      blocks.push(passage(consultation, response, disagreement.span, note))
    }
  }

  [section_heading("Disagreements"), paragraphs(blocks)]
}

fn unmarked_section(consultation: Consultation, answers: Answers) -> List<Part> {
  var blocks = List<Text>()
  for response in consultation.responses {
    for span in coverage.unmarked_passages(response, answers) {
      size = span.end - span.start
      note = if size == response.word_count() { "whole response" } else { word_total(size) }
      blocks.push(passage(consultation, response, span, note))
    }
  }

  [section_heading("Unmarked passages"), paragraphs(blocks)]
}

// What follows a question's ? line. Each line begins with # or >, so none is read as a decision.
fn evidence_for(consultation: Consultation, response: Response, theme: Theme) -> Text {
  var text = ""
  for quotation in quotes.find(response, theme) {
    note = quotation_note(consultation, quotation)
    text.add("# {passage(consultation, response, quotation.span, note)}")
    (other, themes) = if quotation.credit == :first {
      (consultation.second_reader, coverage.marked_here(response.second, quotation.span))
    } else {
      (consultation.first_reader, coverage.marked_here(response.first, quotation.span))
    }

    if not themes.is_empty() {
      text.add("# {other} marked here: {themes.map(Theme.text).join(", ")}\n")
    }
  }

  text
}

fn questions_section(consultation: Consultation, themes: [Theme], answers: Answers) -> List<Part> {
  var parts = List<Part>(), open = 0
  for response in consultation.responses {
    for theme in themes {
      if answers.outcome(response, theme) != :open { continue }

      open += 1
      parts.push(:question_line("\n" + decisions_file.question_line(theme, response.name)))
      parts.push(:prose(evidence_for(consultation, response, theme)))
    }
  }

  parts.insert(0, :prose("# Questions: {open} open\n"))
  parts
}

pub fn write(
  consultation: Consultation,
  themes: [Theme],
  answers: Answers,
  layout: Layout,
) -> Text {
  var report = ""
  for at, section in layout.sections {
    parts = match section {
      :counts => counts_section(consultation, themes, answers, layout)
      :agreement => agreement_section(consultation, themes)
      :quotes => quotes_section(consultation, themes, answers, layout)
      :disagreements => disagreements_section(consultation, themes)
      :unmarked => unmarked_section(consultation, answers)
      :questions => questions_section(consultation, themes, answers)
    }

    if at > 0 { report.add("\n") }
    for part in take parts { report.add(part.laid_out(layout.width)) }
  }

  report
}
