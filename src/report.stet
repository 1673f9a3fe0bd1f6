// Writes the report's sections as plain text.
import unicode
import ./consultation { Consultation }
import ./counts
import ./theme { Theme }

// Lays out a table whose first column holds themes, and whose others hold numbers.
fn table_of(header: List<Text>, rows: List<List<Text>>) -> Text {
  if rows.is_empty() { return "None.\n" }

  alignments = List.filled_by(header.size, at => if at == 0 { unicode.Align.left } else { :right })
  unicode.format_table([header] + rows, alignments)
}

pub fn counts_section(consultation: Consultation, themes: [Theme]) -> Text {
  header: List<Text> = [
    "theme",
    consultation.first_reader,
    consultation.second_reader,
    "both",
    "either",
  ]
  rows: List<List<Text>> = themes.map(theme => {
    found = counts.count(consultation.responses, theme)
    ["{theme}", "{found.first}", "{found.second}", "{found.both}", "{found.either}"]
  })

  "# Respondents, out of {consultation.responses.size}\n\n" + table_of(header, rows)
}
