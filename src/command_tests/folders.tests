// Which names in a reader's folder are responses.
import server/scenarios { CommandResult, run_command, write_file }
import ./setup { no_spaces_marked, refused, with_copies, with_permits_and_oaks, with_responses }

// Only the first two of these endings make a backup.
table Ending | text: Str {
  tilde      | "~"
  bak        | ".bak"
  capitals   | ".BAK"
  no_dot     | "bak"
}

type Endings = List<Ending> where it.size <= 2
type Stem = a | b
data FileName { is_hidden: Bool, stem: Stem, endings: Endings }
type FileNames = List<FileName> where it.size <= 8
type FewFileNames = List<FileName> where it.size <= 2

fn FileName.text(self) -> Text {
  "{if @is_hidden { "." } else { "" }}{@stem.name}{@endings.map(ending => ending.text).join("")}"
}

// Writes the files, and returns the names of the responses and of the backups. Those that should
// be skipped aren't UTF-8, so reading one would stop the run.
fn fill_folder(reader: Str, names: [FileName]) -> (List<Text>, List<Text>) {
  var responses = Set<Text>(), backups = Set<Text>()
  for name in names {
    write_file("{reader}/{name.text()}", [0xe9])
    if name.is_hidden { continue }

    if name.endings.last() is some(:tilde | :bak)
        and names.has(FileName { ..name, endings: copy name.endings[..name.endings.size - 1] }) {
      backups.add(name.text())
    } else {
      responses.add(name.text())
      write_file("{reader}/{name.text()}", no_spaces_marked)
    }
  }

  (responses.keys().sorted(), backups.keys().sorted())
}

test "a file is a response whatever its name, and even if it's empty" with scenarios {
  with_permits_and_oaks(() => {
    name = each("3", "3.md", "3.TXT", "3.txt~", "#3#", "_3", "-3", "a b.v2.txt", "Åsa.txt")
    (one, other) = each(("ana", "ben"), ("ben", "ana"))
    write_file("{one}/{name}", "")
    expect run_command("ana ben") == refused(1, "{name}: {other} has no copy")

    write_file("{other}/{name}", "")
    expect run_command("ana ben").stdout.starts_with("# Respondents, out of 3\n")

    for reader in [one, other] { write_file("{reader}/{name}", "No towers.") }
    expect run_command("ana ben").stdout
      .contains("\n{name}, line 1 (whole response)\n> No towers.\n")
  })
}

test "a subfolder is refused, so that the responses in it aren't overlooked" with scenarios {
  with_permits_and_oaks(() => {
    for reader in ["ana", "ben"] { write_file("{reader}/late/3.txt", "No towers.") }
    expect run_command("ana ben") == refused(2, "ana/late: it's a folder")
  })
}

test "a backup isn't a second respondent" with scenarios {
  with_copies(no_spaces_marked, no_spaces_marked, () => {
    for reader in ["ana", "ben"] { write_file("{reader}/1.txt~", no_spaces_marked) }
    expect run_command("ana ben --show counts") == CommandResult {
      stdout: """
        # Respondents, out of 1

        theme    ana  ben  both  either
        parking    1    1     1       1

        """,
      stderr: """
        themes: warning: ana: skipped 1 backup (first: 1.txt~)
        themes: warning: ben: skipped 1 backup (first: 1.txt~)

        """,
    }
  })
}

test "one reader may have a backup, and a name with no original is a response" with scenarios {
  with_copies(no_spaces_marked, no_spaces_marked, () => {
    write_file("ben/1.txt.bak", "\{shade>No spaces.<shade}\n")
    for reader in ["ana", "ben"] {
      write_file("{reader}/2.txt~", "\{parking>Permits cost too much.<parking}\n")
    }

    expect run_command("ana ben --show counts") == CommandResult {
      stdout: """
        # Respondents, out of 2

        theme    ana  ben  both  either
        parking    2    2     2       2

        """,
      stderr: "themes: warning: ben: skipped 1 backup (first: 1.txt.bak)\n",
    }
  })
}

test "every name is one response, or is hidden, or is a backup" (
  in_both: FileNames,
  anas_own: FewFileNames,
  bens_own: FewFileNames,
) with scenarios {
  // Drawn names seldom have their originals beside them, so this one always does.
  common = in_both + [FileName { is_hidden: false, stem: :a, endings: [] }]
  with_responses([], () => {
    (ana, anas_backups) = fill_folder("ana", common + anas_own)
    (ben, bens_backups) = fill_folder("ben", common + bens_own)
    var problems = "", warnings = ""
    for name in (ana + ben).sorted() {
      if not ana.has(name) { problems.add("themes: {name}: ana has no copy\n") }
      if not ben.has(name) { problems.add("themes: {name}: ben has no copy\n") }
    }

    for (reader, backups) in [("ana", anas_backups), ("ben", bens_backups)] {
      first = backups.first() else continue
      count = if backups.size == 1 { "1 backup" } else { "{backups.size} backups" }
      warnings.add("themes: warning: {reader}: skipped {count} (first: {first})\n")
    }

    quotations = ana.map(name => "\n{name}, line 1 (both readers)\n> No spaces.\n").join("")
    heading = "# Quotations\n\n## parking: {ana.size.with_noun("respondent")}\n"
    expect run_command("ana ben --show quotes")
      == if problems.is_empty() {
        CommandResult { stdout: heading + quotations, stderr: warnings }
      } else {
        CommandResult { exit_code: 1, stderr: problems }
      }
  })
}
