table Piece | text: Str {
  letter    | "a"
  han       | "停"
  dash      | "—"
  sign      | "$"
  space     | " "
}

test "an excerpt is text that a reader can find in the line" (pieces: List<Piece>) {
  line = pieces.map(piece => piece.text).join("").words().list().join(" ")
  reading = Reading.parse(line)
  for position in 0..reading.words.size {
    shown = excerpt("ana", reading, Reading.parse(""), position)
    expect line.contains(shown.trim_prefix(`ana's line 1 has "`).trim_suffix(`"`))
  }
}
