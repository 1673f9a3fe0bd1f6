# Consultation Theme Marker

`themes` is a command for staff who sort the written responses to a public consultation by theme. Two
readers each take a copy of the responses, and independently mark passages with themes such as parking
or shade. The command confirms that their texts match, counts the respondents for each theme, gathers
the quotations, and shows where the readers differ and what neither of them marked. The readers can
then settle their differences, and get one final count for each theme.

Before you publish a report, read the [limits](#limits) and
[what's proved and what's tested](#whats-proved-and-whats-tested).

## A first report
The folders sample/ana and sample/ben hold Ana's and Ben's copies of two responses. From the top of the
project, build the command and give it the two folders:

    stet build && cp tmp/main tmp/themes
    tmp/themes sample/ana sample/ben

Ben forgot to close one mark, so it first prints a warning to standard error:

    themes: warning: ben/002.txt:1: {shade> is never closed, so it ends with its paragraph

Every example on this page gives that warning. The report follows, on standard output:

    # Respondents, out of 2

    theme         ana  ben  both  either
    parking         1    1     1       1
    parking/cost    1    0     0       1
    shade           2    2     2       2

    # Agreement, over 38 words

    theme         both  ana only  ben only  left out  agreement  kappa
    parking         13         0         1         0        92%   0.94
    parking/cost     0         5         0         0         0%   0.00
    shade            4         5         0        11        44%   0.51

    # Quotations

    ## parking: 1 respondent

    001.txt, line 1 (both readers, with different extents)
    > Permits already cost too much, and the plan
    > removes the only lot with trees.

    ## parking/cost: 1 respondent

    001.txt, line 1 (ana only)
    > Permits already cost too much,

    ## shade: 2 respondents

    001.txt, line 2 (both readers, with different extents)
    > the only lot with trees. Please keep the oaks.

    002.txt, line 1 (both readers; unclosed mark)
    > The bus stop on Elm [sic] is an oven in July.

    # Disagreements

    001.txt, line 1 (ana only: parking/cost)
    > Permits already cost too much,

    001.txt, line 1 (ben only: parking)
    > and

    001.txt, line 2 (ana only: shade)
    > the only lot with trees.

    # Unmarked passages

    001.txt, line 4 (4 words)
    > Thank you for asking.

    002.txt, line 3 (5 words)
    > When does the library reopen?

## The report
Unless you choose others, the report has the first five of these sections.

| Section | What it shows |
|-|-|
| `counts` | How many responses raise each theme, according to each reader, both and either. |
| `agreement` | How many words both readers or only one gave each theme, and how many were left out because of an unclosed mark. `agreement` is the share of the marked words that both marked. `kappa` is Cohen's kappa over all the words that weren't left out. |
| `quotes` | The passages that either reader gave each theme, and who marked them. A passage is cut in two where one word has the theme from one reader alone and the next word from the other alone, so "both readers" always share a word of it. |
| `disagreements` | The passages that only one reader gave a theme, in the order of the text. |
| `unmarked` | The passages that neither reader gave any theme. |
| `questions` | Each response and theme that just one reader counted it for, until that's answered. It's printed only if `--show` asks for it, and last. |

`--show` picks a section, and `--theme` picks a theme with its subthemes. Both can be repeated. This
prints just the quotations on `parking` and `parking/cost`:

    tmp/themes sample/ana sample/ben --show quotes --theme parking

## Marking responses
Each reader has a folder with one UTF-8 text file for each response, under the same file names. A
mark opens with `{theme>` and closes with `<theme}`. Marks may overlap or cross:

    {parking/cost>Permits already cost too much,<parking/cost} and {parking>the plan
    removes {shade>the only lot with trees.<parking} Please keep the oaks.<shade}

- `parking/cost` is a subtheme of `parking`, and whatever it marks counts for `parking` too. Names
  may have spaces, and a line may be wrapped at one. Their case doesn't matter, and nor do the unseen
  direction marks that come with right-to-left text.
- Blank lines separate paragraphs. A mark that's never closed ends with its paragraph, and gets a
  warning.
- Other brackets, such as `[sic]`, are ordinary text. If a respondent wrote something that looks
  like a tag, put a backslash after its first character: `{\a>` stands for `{a>`, and `<\5 min}`
  for `<5 min}`. Do it in both copies.
- If both copies have a closing tag of the same name that closes no mark, the respondent may have
  written it, so there's no report until it's removed or escaped. In one copy alone, it gets a
  warning.
- A name is a backup if it's another name in the same folder followed by `~` or `.bak`. Backups are
  skipped unread, and a report comes with one warning for each folder that had any. Without `2.txt`
  beside it, `2.txt~` is a response.

## Settling the differences
When just one reader counted a response for a theme, that's a question for the two of them to settle.
Save the list of questions outside the readers' folders, so that it isn't taken for a response:

    tmp/themes sample/ana sample/ben --show questions > tmp/decisions.txt

The sample has one, since only Ana used `parking/cost`:

    # Questions: 1 open

    ? {parking/cost} 001.txt
    # 001.txt, line 1 (ana only)
    > Permits already cost too much,
    # ben marked here: parking

Change each `?` to `yes` or `no`, here to `yes {parking/cost} 001.txt`, and pass the file back:

    tmp/themes sample/ana sample/ben --decisions tmp/decisions.txt

The report now begins:

    # Respondents, out of 2

    theme         ana  ben  both  either  final  open
    parking         1    1     1       1      1     0
    parking/cost    1    0     0       1      1     0
    shade           2    2     2       2      2     0

`final` is the number to publish: the responses that both readers counted, and those answered yes.
`open` is the questions that are left. Add `--show questions` to list those, but don't save that list
over the decisions, since it leaves out what's been answered.

Each theme's heading in the quotations gives its final count, and any open questions. With `no`,
`parking/cost` would have a final count of 0 and no quotation, and those words would still be quoted
under `parking`. A word that's no longer quoted under any theme is listed as unmarked. Agreement,
disagreements and the other four counts never change, since they measure the independent reading.

The decisions file follows these rules:
- A line has `yes` or `no` in any case, a theme in braces and a response's exact file name. Spaces
  around those don't matter. Blank lines, and lines that begin with `?`, `#` or `>`, are skipped. The
  file is UTF-8, like the responses.
- Keep all the answers in one file. Giving `--decisions` more than once is a wrong option.
- `yes` also answers that response's questions on the themes above, and `no` those on the subthemes.
  Order and repeats don't matter.
- A line whose response exists, but that names no question, is ignored with a warning.
- If a line is malformed, its response is unknown, or a question is answered both ways, directly or
  not, there's no report, and each line at fault is named. `--theme` doesn't narrow these checks, and
  faults in the folders come first.

## Wrapping long lines
For paper or email, `--width N` wraps every section to N characters, from 20 to 1000. It works with
all the other options, and in the same way for a terminal, a file or a pipe.

    tmp/themes sample/ana sample/ben --show quotes --theme shade --width 40

That prints:

    # Quotations

    ## shade: 2 respondents

    001.txt, line 2 (both readers, with
      different extents)
    > the only lot with trees. Please keep
    > the oaks.

    002.txt, line 1 (both readers; unclosed
      mark)
    > The bus stop on Elm [sic] is an oven
    > in July.

- Each Unicode code point counts as one character. A line that fits stays as it is, and lines are
  never joined.
- A longer line is broken at ordinary spaces, which are dropped there, and each line takes as much
  as fits. A line that begins with `> `, `# ` or `## ` continues with the same prefix, and any other
  with two spaces.
- A stretch with no space, such as a web address or a sentence of Chinese, is never split. If it
  can't fit, it has a line to itself and runs over.
- The two tables aren't wrapped, though their headings are. Nor are warnings and error messages.
- **A question's `?` line isn't wrapped,** so that a wrapped list can still be answered and passed
  to `--decisions`.

## Exit codes
| Code | What happened |
|-|-|
| 0 | The report was printed, with or without warnings. |
| 1 | The texts differ, a reader lacks a response, or both copies have the same stray closing tag. Each such response is listed. There's no report, since counts that lack a response could be published by mistake. |
| 2 | An option is wrong, the input can't be read, or the decisions have a fault. |
| 3 | The report couldn't be written. |
| 141 | The output was a pipe that closed, as with `\| head`. |

## Limits
Each of these can give a wrong count or quotation, or get in your way, and each has a way round it.

- **Only a blank line ends a paragraph.** In a response with one line for each paragraph, an unclosed
  mark runs to the end of the response. Close the mark that the warning names, or put blank lines
  between the paragraphs in both copies.
- **A mark may close in a later paragraph,** so a forgotten closing tag and a stray later one make one
  long mark, with no warning. Look in the quotations and disagreements for passages that run on, and
  then add the missing tag and remove the stray one.
- **A respondent's text that looks like an opening tag,** as in `{if width>2m}`, is taken for an
  unclosed mark unless it's escaped, and `{if width>` is missing from quotations. Read each warning
  of an unclosed mark, and if the respondent wrote it, make it `{\if width>2m}` in both copies.
- **A misspelled theme gets a row of its own,** which splits the count. Agree on the names first,
  look down the `counts` table for any others, and correct those tags.
- **Thai, Lao, Khmer and Burmese are marked a phrase at a time.** They have no spaces between words, so
  a mark takes the whole phrase between two spaces, and agreement counts that as one word. Put tags
  around whole phrases, and shorten a quotation by hand if you need less of it.
- **Other punctuation with no space doesn't end a word.** An ellipsis, a long dash, `。` and `、` do,
  but `spaces,trees` is one word, and a mark on either half takes both. Punctuation that begins a mark
  can also go to the word before, so `宽度{width>.5米<width}` is quoted as `5米`. Put a space at the
  mark's edge in both copies, or correct the quotation by hand.
- **A tag that both readers mistype alike is text,** as in `{parking >cars<parking }`. It counts for
  nothing, and may get no warning. Search the full report for `{` and `}`, and correct any tags there.
- **Text that looks like an escape or a pair of tags is taken for one,** with no warning.
  `{\alpha>0}` loses its backslash, and `{x>1 and y<x}` makes a theme `x`. Search the responses for
  `{` and `<` before marking them, and add a backslash in both copies: `{\\alpha>0}` and
  `{\x>1 and y<\x}`.
- **`İmar` and `imar` are two themes,** since case is folded without the Turkish rules. Write such
  names in small letters, and look down the `counts` table for two rows that are nearly alike.
- **A stray file in both folders is a response,** so `desktop.ini` adds one to "out of". Check that
  figure against the responses that you received, and remove the file from both folders.
- **An answer typed after the `?` is skipped,** as in `? yes {parking} 001.txt`, and its question stays
  open. Replace the `?` with the answer, and check that `open` is 0 before you publish.
- **Some file names can't be written in the decisions:** one that begins or ends with a space of any
  kind, such as a tab or a no-break space, and one that holds a line break, which is LF, CR or Unicode's
  line or paragraph separator. Rename that response in both folders, and list the questions again. A
  name with other control characters, or that isn't UTF-8, works as it stands on a saved `?` line, but
  not as a terminal shows it.

## What's proved and what's tested
Stet's compiler proves that some rules hold for every input. Those rules rest on other steps that are
only tested, on examples and on generated input.

### Proved
Reading the copies:
- **No response is left out, and no backup is counted.** Every name in either folder becomes exactly
  one response, made from the text read under that name, unless it's a backup or begins with a dot.
- **Just the responses at fault are refused.** Two copies are accepted exactly when their words,
  paragraph breaks and places of spaces match, and they share no stray closing tag. A line break
  outside a tag counts as a space. If any copy is missing or isn't accepted, the run is refused and
  each such response is named.
- **A mark runs between its own two tags.** A closing tag closes the latest open mark of its theme,
  whatever other themes cross it. A mark that nothing closes ends with its paragraph. Every mark
  comes from the reader's tags, and every tag makes a mark or is noted for a warning.

Quoting:
- **A quotation is an unbroken stretch of both readers' files.** The tags, the backslash of each escape
  and lines with nothing visible are left out, and otherwise only the spacing changes.
- **Only bracketed text is taken for a tag.** It has to be between `{` and `>`, or `<` and `}`, in one
  paragraph. That can still be the respondent's own text if the readers didn't escape it, and then the
  quotation lacks it, sometimes with no warning.
- **No word goes missing.** Each word that either reader gave a theme is quoted under it once, unless
  the response is answered no for that theme. No other word is quoted there. The unmarked passages hold
  exactly the words that are quoted under no theme.
- **Credit is fair.** Each passage says rightly who marked it and whether it relies on an unclosed
  mark. It's credited to both readers only if both gave its theme to at least one of the same words.
  It's cut in two just where the theme passes from one reader alone to the other alone.

Counting and comparing:
- **The right themes are listed.** They're those that were marked and those above them, each once.
  `--theme` picks exactly the named themes and their subthemes, and refuses just a name that isn't
  among the themes.
- **A response counts once.** It adds one to a theme's count if it has any mark of that theme or its
  subthemes, and otherwise nothing. A subtheme's `either` count is never above its theme's.
- **The agreement figures leave unclosed marks out.** If a reader gave a word a theme only by an
  unclosed mark, the word is neither an agreement nor a disagreement on that theme. Every word is
  counted once, in the right total.
- **Rounding hides no disagreement.** The percentage and kappa follow their formulas, rounded down, so
  one disagreement rules out 100% and 1.00.
- **Disagreements are complete and real.** Every word that only one reader gave a theme is in a
  passage that names that theme and that reader, unless an unclosed mark leaves it out. No other word
  is in such a passage.

Settling:
- **A final count follows the decisions.** `final` counts the responses that both readers counted or
  that are answered yes, and `open` counts the questions with no answer. Only lines that name a question
  answer anything. Each yes is carried up to the themes above, and each no down to the subthemes.
- **No decision overrules both readers.** `final` is never below `both`, and `final` and `open` together
  are never above `either`. A subtheme's `final` is never above its theme's.
- **Just the decisions at fault are refused.** The lines that are named are exactly those that are
  malformed, have an unknown response, or name a question that's answered both ways.
- **"Marked here" is complete.** It has each theme that the reader tagged on any word of the passage,
  once, and no other.

Wrapping:
- **Wrapping a line changes only its layout.** A line that fits is left alone. A longer one keeps its
  words in order, with none split, lost or repeated, and each part has the right prefix. A part runs
  over only if it has no space after its prefix. A figure such as `10 000` is two words and can be
  broken, even if the respondent typed a no-break space in it.

### Only tested
- **Finding words and tags is mostly only tested.** Each space or break outside a tag is proved to end
  a word. But only tests check where a word ends without one, as at `...` or `。`, which bracketed text
  is a tag, and which words a tag stands between. So it isn't proved that a quotation starts and stops
  where the reader's tags do, or that the right words are compared. [Limits](#limits) has cases where
  they aren't.
- **Reading a theme's name** is only tested, in a tag, a decision or `--theme`. That decides which
  spellings count as one theme, including those that are wrapped or have direction marks.
- **Grouping the disagreements,** so that a passage comes once and in one piece, is only tested.
- **Reading a line of the decisions** is only tested. That decides which lines are skipped or malformed.
- **The list of questions** is only tested. Tests check that it decides nothing unedited, and leaves
  nothing open once every `?` is answered.
- **The rest of wrapping** is only tested: which lines are wrapped, that each takes as much as fits, and
  putting them back together.
- **Running the steps and printing the results** is only tested. That covers reading the options,
  passing each step's answer to the next and leaving backups unread. It also covers the report's order
  and layout, messages, warnings, line numbers and exit codes.

Stet's library is trusted to split text at line endings and spaces. Indexes and arithmetic that aren't
proved safe are checked at run time, and no proof says that a run finishes. The program can read only
the two folders and the decisions file that it's given, and writes no files.

### The main tests
`stet prove --thorough` checks the proofs, and `stet test --thorough --scripts` runs the tests.

| Where | What the tests do |
|-|-|
| src/command_tests/ | They run the command on simulated folders, with a file for each subject. Some generate the names of backups. Others generate options, and check that a file of decisions is counted or else there's no report. |
| src/model.tests | They compare whole reports with an independent model's, on generated decisions and on responses that each reader has spaced, wrapped and tagged differently. They read each list of questions back, unedited and answered, wrapped or not. They check that a wrapped report differs only in the layout of its long lines. |
| src/keystrokes.tests | They compare words, marks and warnings with another model's, on files that are generated a character at a time, and with a mark at every place in short texts. They check that other line endings, invisible characters on blank lines and wrapping a line, even inside a tag, change nothing. |
| src/quotes.tests | They put each of Unicode's symbols and brackets at the ends of a marked passage, and try every way for two readers to mark five words. They check that marks on opposite sides of an ellipsis, a long dash, `。` or `、` share no word, and that each Chinese or Japanese letter is a word. |
| src/tags.tests, src/theme.tests | They put each direction mark at every place in short names, and in generated ones. |
| src/consultation.tests | They generate respondents' text that looks like closing tags, and check that it's quoted whole or refused. |
| src/wrapping.tests | They compare the breaks in generated lines with a slow model's. |
| test/ | They run the built program on the sample and on up to a million words, and compare the breaks in a whole wrapped report with Python's. |
