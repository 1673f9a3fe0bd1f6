# Notes

## Rules that must always hold
1. No response is silently left out: every name in either folder is one response, or is hidden, or is
   a backup. The readers are only compared on the same text.
2. A response counts once toward a theme, however often it raises that theme or its subthemes.
3. A tag means the same wherever its line is wrapped at a space, and with or without direction marks
   in its name.
4. A mark covers the words between its own two ends, however other marks overlap or cross it. Marks on
   opposite sides of an ellipsis, a long dash, `。` or `、` between letters or digits share no word.
5. An unclosed mark ends with its paragraph, and counts as neither agreement nor disagreement.
6. A quotation is the respondent's own words, in order, with none changed, added or left out. Text that
   looks like a tag is among those words only if the readers escape it.
7. No word goes missing: it's quoted exactly once under each theme that it was given and that isn't
   answered no for its response. If there's none, it's listed as unmarked.
8. A passage is cut between two neighbouring words just where one reader alone gave its theme to the
   first, and the other alone gave it to the second. So a quotation is credited to both readers only if
   both gave its theme to one of the same words.
9. Every word that only one reader gave a theme is shown as a disagreement, and no other word is.
10. A response adds one to a theme's final count just if both readers counted it or its question is
    answered yes. So a subtheme's final count is never above its theme's, and no decision overrules
    what both readers agree on.
11. Answering every `?` of the full list, without contradiction, leaves no question open. Unedited,
    the list decides nothing.
12. No file of decisions is silently ignored.
13. Wrapping changes only the layout. The same words and figures come in the same order, with none
    split, lost or repeated. A line that already fits is left alone, and so is a question's `?` line.

## Other rules
These are the rules that neither SPEC.md nor README.md gives.

### Folders and copies
- A reader is named by the last part of the folder's path, or by the whole path if both readers' end
  alike. The path isn't resolved, so `.` stays `.`, and `sample/ana` is `ana`.
- Giving the same folder twice is refused. So is a subfolder, or a link that leads out of the folder,
  unless it's hidden or a backup.
- A name that begins with a dot is hidden. It gets no warning, and is never counted among the backups.
- A backup's ending has to be exactly `~` or `.bak`. The name before it may be a backup too, as in
  `1.txt.bak~`. The warning names the first backup in the order of the characters' codes.
- Each response is a respondent, so someone who sent two counts twice.
- Two copies' words have to match in case and punctuation too, but the amount of space may differ. The
  program sees only the readers' copies, so it can't notice a change that both of them made.
- A closing tag that closes nothing in both copies is a fault wherever the two tags stand. Their names
  are compared and shown as themes are. The message names the earliest such tag in the first reader's
  copy, and the first line of each copy where that tag closes nothing. If the texts also differ, it says
  only that.

### Lines and words
- A line ends with LF, CR, or LF after any number of CRs. Unicode's line separator ends a line too,
  and its paragraph separator a paragraph, but they add nothing to line numbers. A form feed is a
  space.
- A line number is that of the line of the file where the word or the tag begins.
- A line that holds only spaces and invisible characters is blank. One that holds only tags isn't,
  so it doesn't end a paragraph, and a tag on the line between two paragraphs joins them.
- A long dash is `—`, `―` or a run of two or more hyphens, and an ellipsis is `…` or a run of three or
  more full stops. The whole run stays with the word that it ends, as `。` and `、` do.
- Where a word ends without a space, it keeps only the closing punctuation that follows. A sign or an
  opening bracket begins the next word, as in `fee—$500`.
- Each Chinese or Japanese character is a word, including `ー`, `ｰ` and the other letters that those
  scripts share, such as `ﾞ` and `〆`. So is a symbol between two of them, and one that stands alone,
  such as a bullet.

### Tags and marks
- A tag's name can't begin or end with a space, or hold any of `{}<>`. A mistyped tag is text, so in
  one copy alone it shows up as a difference.
- Inside a tag's name, a line break with any spaces or tabs around it counts as one space. It's part
  of the tag, so it separates no words and isn't quoted. No tag crosses a blank line. An escape works
  across a line break too, and that break stays in the text.
- The direction marks are U+061C, U+200E, U+200F, U+202A to U+202E and U+2066 to U+2069. They don't
  count in a theme's name in a decision or `--theme` either, and one before an escape's backslash doesn't
  undo the escape. The respondent's text keeps them. Any other invisible character in a name makes it
  another theme.
- A closing tag has to name exactly its mark's theme, so `<parking}` doesn't close `{parking/cost>`.
- A mark takes a whole word, with its punctuation, just if it holds any of the word's letters or
  digits. In a word that has none, any character will do. A mark that holds no words is ignored with a
  warning.
- An unclosed mark's words are left out of the agreement figures for the themes above its own too.
  Otherwise it's like a closed mark: it's quoted, its response counts toward the theme, its words aren't
  listed as unmarked, and an answer of no undoes that.

### The report
- Themes are printed with their case folded, so `Straße` is `strasse`. Themes and responses are
  sorted by their characters' codes, so 10.txt comes before 2.txt.
- Agreement and kappa are shown as `-` where they have no value.
- Apart from rule 8's cuts, marks of one theme that overlap or touch are quoted as one passage, even
  across a paragraph break. Subthemes and unclosed marks count in deciding where a cut falls.
- A quotation shows any run of spaces as one space. It keeps paragraph breaks, and the line breaks
  that both copies have.
- On a terminal, control characters and direction marks in a quotation are shown as U+FFFD. A file
  or a pipe gets them unchanged.
- `--theme` doesn't change which passages are unmarked.

### Decisions
- A line may be indented, even one that's skipped. Spaces just inside the braces don't matter either.
  A theme that's blank or holds any of `{}<>` makes its line malformed.
- An ignored line contradicts nothing. Its warning comes only with a report, after those on the folders.
- Lines at fault are named in the order of the file, once each. A contradiction also points to one
  line on its other side.
- A second `--decisions` is refused before any folder is read, even if it names the same file. Faults
  in the decisions come before a `--theme` that nobody marked.
- A `?` line shows a line break in a file's name, or a space at either end, as U+FFFD, so that an answer
  is refused and isn't taken for another response's. Rule 11's first half holds for such a response
  once it's renamed.

### Wrapping
- A wrapped line keeps a run of spaces, as in a file's name, unless it's broken there. Spaces before
  its first word or after its last are dropped if they don't fit with that word, so wrapping never
  adds a blank line or a bare prefix.
- A line's prefix goes by how it's printed, so a line that begins with a file named `# 3.txt`
  continues with `# `.
- If `--width` is given more than once, only the last is checked and used.
