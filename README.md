# Consultation Theme Marker

`themes` reads two readers' marked copies of the responses to a consultation, and confirms that the
texts match. It prints counts of respondents, the readers' agreement, quotations by theme,
disagreements and the passages that nobody marked. The readers can then settle their differences, and
get one final count for each theme.

    stet build && cp tmp/main tmp/themes
    tmp/themes sample/ana sample/ben
    tmp/themes sample/ana sample/ben --show quotes --theme parking

The first run prints [sample/report.txt](sample/report.txt).

## Marking responses
Each reader has a folder with one UTF-8 text file for each response, under the same file names. A
mark opens with `{theme>` and closes with `<theme}`. Marks may overlap or cross:

    {parking/cost>Permits already cost too much,<parking/cost} and {parking>the plan
    removes {shade>the only lot with trees.<parking} Please keep the oaks.<shade}

- `parking/cost` is a subtheme of `parking`, and whatever it marks counts for `parking` too. Names
  may have spaces, and their case doesn't matter.
- Blank lines separate paragraphs. A mark that's never closed ends with its paragraph, and gets a
  warning.
- Other brackets, such as `[sic]`, are ordinary text. If a respondent wrote something that looks
  like a tag, put a backslash after its first character: `{\a>` stands for `{a>`, and `<\5 min}`
  for `<5 min}`. Do it in both copies.
- If both copies have a closing tag of the same name that closes no mark, the respondent may have
  written it, so there's no report until it's removed or escaped. In one copy alone, it gets a
  warning.
- A name is a backup if it's another name in the same folder followed by `~` or `.bak`. Backups are
  skipped unread, and a report comes with one warning for each folder that had any. Without `2.txt`
  beside it, `2.txt~` is a response.

## Limits
- **Only a blank line ends a paragraph.** In a response with one line for each paragraph, an unclosed
  mark runs to the end of the response. Close the mark that the warning names, or put blank lines
  between the paragraphs in both copies.
- **A mark may close in a later paragraph,** so a forgotten closing tag and a stray later one make one
  long mark, with no warning. Look in the quotations and disagreements for passages that run on, and
  then add the missing tag and remove the stray one.
- **A respondent's text that looks like an opening tag,** as in `{if width>2m}`, is taken for an
  unclosed mark unless it's escaped, and `{if width>` is missing from quotations. Read each warning
  of an unclosed mark, and if the respondent wrote it, make it `{\if width>2m}` in both copies.
- **A misspelled theme gets a row of its own,** which splits the count. Agree on the names first,
  look down the `counts` table for any others, and correct those tags.
- **Thai and similar scripts are marked a phrase at a time.** They have no spaces between words, so a
  mark takes the whole phrase between two spaces, and agreement counts that as one word. Put tags
  around whole phrases, and shorten a quotation by hand if you need less of it.

## The report
`--show` picks a section, and `--theme` a theme with its subthemes. Both can be repeated.

| Section | What it shows |
|-|-|
| `counts` | How many responses raise each theme, according to each reader, both and either. |
| `agreement` | How many words both readers or only one gave each theme, and how many were left out because of an unclosed mark. `agreement` is the share of the marked words that both marked. `kappa` is Cohen's kappa over all the words that weren't left out. |
| `quotes` | The passages that either reader gave each theme, and who marked them. A passage is cut in two where one word has the theme from one reader alone and the next word from the other alone, so "both readers" always share a word of it. |
| `disagreements` | The passages that only one reader gave a theme, in the order of the text. |
| `unmarked` | The passages that neither reader gave any theme. |
| `questions` | Each response and theme that just one reader counted it for, until that's answered. It's printed only if `--show` asks for it, and last. |

The exit code is 0 after a report, even with warnings. It's 1 if the texts differ, a reader lacks a
response or both copies have the same stray closing tag, and then each such response is listed in
place of the report. It's 2 for a wrong option, input that can't be read or a fault in the decisions,
and 3 if the report couldn't be written. A closed pipe, as with `| head`, gives 141.

## Wrapping long lines
For paper or email, `--width N` wraps every section to N characters, from 20 to 1000. It works with
all the other options, and in the same way for a terminal, a file or a pipe.

    tmp/themes sample/ana sample/ben --show quotes --theme shade --width 40

That prints:

    # Quotations

    ## shade: 2 respondents

    001.txt, line 2 (both readers, with
      different extents)
    > the only lot with trees. Please keep
    > the oaks.

    002.txt, line 1 (both readers; unclosed
      mark)
    > The bus stop on Elm [sic] is an oven
    > in July.

- Each Unicode code point counts as one character. A line that fits stays as it is, and lines are
  never joined.
- A longer line is broken at ordinary spaces, which are dropped there, and each line takes as much
  as fits. A line that begins with `> `, `# ` or `## ` continues with the same prefix, and any other
  with two spaces.
- A stretch with no space, such as a web address or a sentence of Chinese, is never split. If it
  can't fit, it has a line to itself and runs over.
- The two tables aren't wrapped, though their headings are. Nor are warnings and error messages.
- **A question's `?` line isn't wrapped,** so that a wrapped list can still be answered and passed
  to `--decisions`.

## Settling the differences
A question is a response and a theme that just one reader counted it for. Save the list outside the
readers' folders, so that it isn't taken for a response:

    tmp/themes sample/ana sample/ben --show questions > tmp/decisions.txt

The sample has one, since only Ana used `parking/cost`:

    # Questions: 1 open

    ? {parking/cost} 001.txt
    # 001.txt, line 1 (ana only)
    > Permits already cost too much,
    # ben marked here: parking

Change each `?` to `yes` or `no`, here to `yes {parking/cost} 001.txt`, and pass the file back:

    tmp/themes sample/ana sample/ben --decisions tmp/decisions.txt

The report now begins:

    # Respondents, out of 2

    theme         ana  ben  both  either  final  open
    parking         1    1     1       1      1     0
    parking/cost    1    0     0       1      1     0
    shade           2    2     2       2      2     0

`final` is the number to publish: the responses that both readers counted, and those answered yes.
`open` is the questions that are left. Add `--show questions` to list those, but don't save that list
over the decisions, since it leaves out what's been answered.

Each theme's heading in the quotations gives its final count, and any open questions. With `no`,
`parking/cost` would have a final count of 0 and no quotation, and those words would still be quoted
under `parking`. A word that's no longer quoted under any theme is listed as unmarked. Agreement,
disagreements and the other four counts never change, since they measure the independent reading.

- A line has `yes` or `no` in any case, a theme in braces and a response's exact file name. Spaces
  around those don't matter. Blank lines, and lines that begin with `?`, `#` or `>`, are skipped. The
  file is UTF-8, like the responses.
- `yes` also answers that response's questions on the themes above, and `no` those on the subthemes.
  Order and repeats don't matter.
- A line whose response exists, but that names no question, is ignored with a warning.
- If a line is malformed, its response is unknown, or a question is answered both ways, directly or
  not, there's no report, and each line at fault is named. `--theme` doesn't narrow these checks, and
  faults in the folders come first.
- **Some file names can't be written:** one that begins or ends with a space of any kind, such as a
  tab or a no-break space, and one that holds a line break, which is LF, CR or Unicode's line or
  paragraph separator. Rename that response in both folders, and list the questions again. A name
  with other control characters, or that isn't UTF-8, works as it stands on a saved `?` line, but not
  as a terminal shows it.

## What's proved and what's tested
These are proved for every input, apart from the parts that they call only tested.

- **No response is left out, and no backup is counted.** Every name in either folder that isn't a
  backup and doesn't begin with a dot becomes exactly one response, made from the text that was read
  under that name. No other name does. That backups aren't read, and their warning, are only tested.
- **Just the responses at fault are refused.** Two copies are accepted exactly when they have the
  same words and paragraph breaks, spaces in the same places, where a line break counts as a space,
  and no name for which both have a closing tag that closes no mark. If any copy is missing or isn't
  accepted, the folders are refused and each such response is named. The rest of the message, with
  its tag and line numbers, is only tested.
- **Quotations are exact.** A copy's words spell out its whole file, less the tags, the backslash
  of each escape and any lines with nothing visible, and with only the spacing tidied. Each space
  or break ends a word. A quotation is an unbroken stretch of that text, in both readers' files,
  except that a line break may become a space. Only text that stands between `{` and `>`, or `<` and
  `}`, is ever taken for a tag. Which of those are tags, the themes that they name, and where a word
  ends without a space are only tested. So it's only tested that a quotation starts and stops where
  the reader's tags do. Stet's library is trusted to split text at line endings and spaces.
- **A mark runs between its own two tags.** A closing tag closes the latest open mark of its theme,
  whatever other themes cross it. Every mark comes from the reader's tags, and every tag makes a
  mark or is noted for a warning. A closing tag is noted as closing no mark just if it closes none. A
  mark is unclosed just if nothing closes it, and then it ends where its paragraph does. Finding a
  tag's place among the words is only tested, and that includes whether a mark has any words to hold.
- **A response counts once.** It adds one to a theme's count if it has any mark of that theme or its
  subthemes, and otherwise nothing. A subtheme's `either` count is never above its theme's.
- **The agreement figures leave unclosed marks out.** If only unclosed marks of a reader's give a
  word a theme, the word is neither an agreement nor a disagreement on that theme. Each total is the
  number of words of its kind, and together they count every word once. The percentage and kappa
  follow their formulas, rounded down, so one disagreement rules out 100% and 1.00.
- **No word goes missing.** The themes are exactly those that were marked and those above them, each
  once. A theme's passages hold exactly the words that either reader gave it, each once, unless
  the response is answered no for it, and then there are none. The unmarked passages hold exactly the
  words that are quoted under no theme, and no two of them touch. The order of themes and responses
  is only tested.
- **Credit is fair.** Each passage says rightly who marked it and whether an unclosed mark was relied
  on. It's credited to both readers only if both gave its theme to at least one of the same words.
  It's cut between two neighbouring words just where one reader alone gave the theme to the first,
  and the other alone to the second.
- **Disagreements are complete and real.** Every word that only one reader gave a theme, unless it's
  left out as above, is in a passage that names that theme and that reader. No other word is. That a
  passage comes once and in one piece is only tested.
- **A final count follows the decisions.** A response adds one to it just if both readers counted it
  or its question is answered yes, and one to `open` just if its question has no answer. So `final`
  is never below `both`, `final` and `open` together are never above `either`, and a subtheme's
  `final` is never above its theme's. The answers are just those of the lines that name a question,
  with each yes carried up and each no carried down.
- **Just the decisions at fault are refused.** The lines that are named are exactly those that were
  found malformed, have an unknown response, or name a question that's answered both ways. Reading a
  line's text, and so which lines are skipped or malformed, is only tested, as are the warnings.
- **"Marked here" is complete.** It has each theme of a reader's marks that hold a word of the
  passage, once, and no other. The rest of the list of questions is only tested. That includes that
  it decides nothing unedited, and leaves nothing open once every `?` is answered.
- **`--theme`** picks exactly the named themes and their subthemes, and refuses just a name that
  isn't among the themes.
- **Wrapping a line changes only its layout.** A line that fits is left alone. A longer one becomes
  lines with the right prefixes and the same words and figures in the same order, with none split,
  lost or repeated. One of those runs over only if it has no space after its prefix. That each takes
  as much as fits is only tested, as are choosing the lines to wrap and putting them back together.

Apart from wrapping, those stop at the values that the report is written from. Passing them from one
step to the next in `main`, laying out and printing the report and the warnings, line numbers and
exit codes are only tested:
- src/keystrokes.tests compares words, marks and warnings with an independent model. Its files are
  generated a character at a time, and it also tries a mark at every place in short texts. It
  checks that other line endings and invisible characters on blank lines change nothing.
- src/quotes.tests puts each of Unicode's symbols and brackets at the ends of a marked passage, and
  tries every way for two readers to mark five words.
- src/consultation.tests generates respondents' text that looks like closing tags, and checks that
  it's quoted whole or refused.
- src/model.tests compares whole reports with another, on responses that each reader has spaced,
  wrapped and tagged differently. It does so with generated decisions too, and reads each list of
  questions back, both unedited and answered, wrapped or not. It also checks that a wrapped report
  differs from the plain one only in the layout of its long lines.
- src/wrapping.tests compares the breaks in generated lines with a slow model's, and test/large.py
  compares those in a whole report with Python's.
- src/main.tests runs the command on simulated folders, some with generated names of backups, and
  test/ runs the built program, on up to a million words.

Indexes and arithmetic that aren't proved safe are checked at run time, and no proof says that a run
finishes. The program can read only the two folders and the decisions file that it's given, and
writes no files.
