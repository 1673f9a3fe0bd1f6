# Notes

## Open questions
- Does "a reader is named by the path as typed, even `.`" mean the whole path? For now it means that
  the path isn't resolved: `.` stays `.`, and `sample/ana` is still `ana`. The whole path would
  change the reports of everyone who doesn't run the program beside the two folders.

## Rules that must always hold
1. A response counts once toward a theme, however often it raises that theme or its subthemes.
2. A quotation is the respondent's own words, in order, with none changed, added or left out.
3. An unclosed mark ends with its paragraph, and counts as neither agreement nor disagreement.
4. The readers are only compared on the same text, and no response is silently left out.
5. A mark covers the words between its own two ends, however other marks overlap or cross it.
6. No word goes missing: it's quoted exactly once under each theme that it was given and that isn't
   answered no for its response. If there's none, it's listed as unmarked.
7. Every word that only one reader gave a theme is shown as a disagreement, and no other word is.
8. Every name in either folder is one response, or is hidden, or is a backup.
9. A quotation is credited to both readers only if both gave its theme to one of the same words.
10. A passage is cut between two neighbouring words just where one reader alone gave its theme to the
    first, and the other alone gave it to the second.
11. A response adds one to a theme's final count just if both readers counted it or its question is
    answered yes. So a subtheme's final count is never above its theme's, and no decision overrules
    what both readers agree on.
12. Answering every `?` of the full list, without contradiction, leaves no question open. Unedited,
    the list decides nothing.
13. Wrapping changes only the layout. The same words and figures come in the same order, with none
    split, lost or repeated.
14. A line that already fits the width is left alone.
15. Marks on opposite sides of an ellipsis, a long dash, `。` or `、` between letters or digits share
    no word.
16. A tag means the same wherever its line is wrapped at a space, and with or without direction marks
    in its name.
17. No file of decisions is silently ignored.
18. A question's `?` line stays whole under `--width`.

## Other rules
- Only a blank line ends a paragraph, and a single line break doesn't.
- A mark may close in a later paragraph, with no warning. It's unclosed only if nothing in its
  response closes it.
- An unclosed mark's words are left out of the agreement figures for both readers, for its theme and
  the themes above it. Words that the same reader also gave that theme with a closed mark still count.
- An unclosed mark is quoted, its response counts toward the theme, and its words aren't listed as
  unmarked. An answer of no undoes that as it does for a closed mark.
- A respondent's text that looks like a tag is taken for one unless the readers escape it, and is
  then no part of the words that rule 2 protects.
- A theme's name is read as if it had no direction marks, in a tag, a decision or `--theme`. Those are
  U+061C, U+200E, U+200F, U+202A to U+202E and U+2066 to U+2069. So one before an escape's backslash
  doesn't undo the escape. The respondent's text keeps them.
- Any name is a theme. A misspelled one, or one with any other invisible character in it, gets a row
  of its own and splits the count.
- The two texts have to match in every word, with its case and punctuation, and in every paragraph
  break. The amount of space and the wrapping of lines may differ. The program sees only the readers'
  copies, so it can't notice a change that both of them made.
- If any response is at fault there's no report at all, since counts that lack a response could be
  published by mistake.
- Each response is a respondent, so someone who sent two counts twice.
- In Thai, Lao, Khmer and Burmese, words end only where they do in English, so a mark takes the whole
  phrase between two spaces.
- Words end at spaces, and after a long dash, an ellipsis, `。` or `、`. A long dash is `—`, `―` or a
  run of two or more hyphens, and an ellipsis is `…` or a run of three or more full stops. The whole
  run stays with the word before it.
- Each Chinese or Japanese character is a word, including `ー`, `ｰ` and the other letters that those
  scripts share, such as `ﾞ` and `〆`. So is a symbol that stands alone, such as a bullet.
- Where a word ends without a space, it keeps only the closing punctuation that follows. A sign or an
  opening bracket begins the next word, as in `fee—$500`. A symbol between two Chinese or Japanese
  characters is a word of its own.
- A mark takes a whole word, with its punctuation, just if it holds any of the word's letters or
  digits. In a word that has none, any character will do.
- A closing tag closes the latest open mark of exactly its theme. One that closes nothing in one
  copy alone, and a mark that holds no words, are ignored with a warning.
- If both copies have a closing tag of one name that closes nothing, the response is at fault,
  wherever the two tags stand. Names are compared and shown as themes are, with their case folded.
  Its line names the earliest such tag in the first reader's copy, and the first line of each copy
  where that tag closes nothing. If the texts also differ, it says only that.
- A tag's name can't begin or end with a space, or hold any of `{}<>`. A mistyped tag is text, so it
  shows up as a difference unless both copies have it.
- Inside a tag's name, a line break with any spaces or tabs around it counts as one space. It's part
  of the tag, so it separates no words and isn't quoted. No tag crosses a blank line. An escape works
  across a line break too, and that break stays in the text.
- A line number is that of the line of the file where the word or the tag begins.
- A line ends with LF, CR, or LF after any number of CRs. Unicode's line separator ends a line too,
  and its paragraph separator a paragraph, but they add nothing to line numbers. A form feed is a
  space.
- A line that holds only spaces and invisible characters is blank. One that holds only tags isn't,
  so it doesn't end a paragraph, and a tag on the line between two paragraphs joins them.
- A quotation shows any run of spaces as one space. It keeps paragraph breaks, and the line breaks
  that both copies have.
- Apart from rule 10's cuts, marks of one theme that overlap or touch are quoted as one passage, even
  across a paragraph break. Subthemes and unclosed marks count in deciding where a cut falls.
- On a terminal, control characters and direction marks in a quotation are shown as U+FFFD. A file
  or a pipe gets them unchanged.
- Agreement and kappa are rounded down, and are shown as `-` where they have no value.
- Themes are printed with their case folded, so `Straße` is `strasse`. Themes and responses are
  sorted by their characters' codes, so 10.txt comes before 2.txt.
- Names in a folder that begin with a dot are hidden. They're skipped with no warning, and never
  counted among the backups.
- A backup's ending has to be exactly `~` or `.bak`. The name before it may be a backup too, as in
  `1.txt.bak~`. The warning names the first backup in the order of the characters' codes.
- Any name that isn't hidden or a backup has to be a response, so a subfolder is refused, as is a
  link that leads out of the folder.
- A reader is named by the path as typed, even `.`. The name is the path's last part, or the whole
  path if both readers' end alike. Giving the same folder twice is refused.
- `--theme` refuses a theme that nobody marked, and doesn't change which passages are unmarked.
- In the decisions, a line may be indented, even one that's skipped. Spaces just inside the braces
  don't matter either. A theme that's blank or holds any of `{}<>` makes its line malformed.
- An ignored line answers nothing above or below its theme, and contradicts nothing.
- Lines at fault are named in the order of the file, once each. A contradiction also points to one
  line on its other side. The warnings of ignored lines come only with a report, after the folders'.
- A second `--decisions` is refused before any folder is read, even if it names the same file.
- Faults in the decisions come before a `--theme` that nobody marked.
- A `?` line gives a file's exact name. But a line break in the name, or a space at either end, is
  shown as U+FFFD, so that an answer is refused and isn't taken for another response's. Rule 12's
  first half holds for such a response once it's renamed.
- A wrapped line keeps a run of spaces, as in a file's name, unless it's broken there. Spaces before
  its first word or after its last are dropped if they don't fit with that word, so wrapping never
  adds a blank line or a bare prefix.
- A line's prefix goes by how it's printed, so a line that begins with a file named `# 3.txt`
  continues with `# `.
- If `--width` is given more than once, only the last is checked and used.
