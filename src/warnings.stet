// Words the warnings about the readers' folders: skipped backups, and slips in the marking.
import ./consultation { Consultation }
import ./reading { Reading }

fn slip_warnings(reader: Str, name: Str, reading: Reading) -> List<Text> {
  reading.slips.map(slip => {
    problem = match slip.kind {
      :unclosed => "\{{slip.theme}> is never closed, so it ends with its paragraph"
      :unopened => "<{slip.theme}} closes no mark, and is ignored"
      :empty => "\{{slip.theme}> marks no words, and is ignored"
    }

    "{reader}/{name}:{slip.line}: {problem}"
  })
}

fn backup_warning(reader: Str, backups: [Text]) -> List<Text> {
  first = backups.first() else return []
  ["{reader}: skipped {backups.size.with_noun("backup")} (first: {first})"]
}

pub fn about(consultation: Consultation) -> List<Text> {
  slips = consultation.responses.flat_map(response => {
    slip_warnings(consultation.first_reader, response.name, response.first)
      + slip_warnings(consultation.second_reader, response.name, response.second)
  })

  backup_warning(consultation.first_reader, consultation.first_backups)
    + backup_warning(consultation.second_reader, consultation.second_backups)
    + slips
}
