# Consultation Theme Marker

`themes` reads two readers' marked copies of the responses to a consultation, and confirms that the
texts match. It prints counts of respondents, the readers' agreement, quotations by theme,
disagreements and the passages that nobody marked.

    stet build && cp tmp/main tmp/themes
    tmp/themes sample/ana sample/ben
    tmp/themes sample/ana sample/ben --show quotes --theme parking

The first run prints [sample/report.txt](sample/report.txt).

## Marking responses
Each reader has a folder with one UTF-8 text file for each response, under the same file names. A
mark opens with `{theme>` and closes with `<theme}`. Marks may overlap or cross:

    {parking/cost>Permits already cost too much,<parking/cost} and {parking>the plan
    removes {shade>the only lot with trees.<parking} Please keep the oaks.<shade}

- `parking/cost` is a subtheme of `parking`, and whatever it marks counts for `parking` too. Names
  may have spaces, and their case doesn't matter.
- Blank lines separate paragraphs. A mark that's never closed ends with its paragraph, and gets a
  warning.
- Other brackets, such as `[sic]`, are ordinary text. If a respondent wrote something that looks
  like a tag, put a backslash after its first character: `{\a>` stands for `{a>`.

## The report
`--show` picks a section, and `--theme` a theme with its subthemes. Both can be repeated.

| Section | What it shows |
|-|-|
| `counts` | How many responses raise each theme, according to each reader, both and either. |
| `agreement` | How many words both readers or only one gave each theme, and how many were left out because of an unclosed mark. `agreement` is the share of the marked words that both marked. `kappa` is Cohen's kappa over all the words that weren't left out. |
| `quotes` | The passages that either reader gave each theme, and who marked them. |
| `disagreements` | The passages that only one reader gave a theme, in the order of the text. |
| `unmarked` | The passages that neither reader gave any theme. |

The exit code is 0 after a report, even with warnings. It's 1 if the texts differ or a reader lacks
a response, and then each such response is listed in place of the report. It's 2 for a wrong option
or input that can't be read, and 3 if the report couldn't be written.

## What's proved and what's tested
Given the words and marks that were read from the files, these are proved:
- A response adds one to a theme's count if it has any mark of that theme or its subthemes, and
  otherwise nothing. A subtheme's `either` count is never above its theme's.
- Two copies are accepted exactly when they have the same words and paragraph breaks, and spaces in
  the same places. A line break counts as a space.
- An unclosed mark ends where its paragraph does. If only unclosed marks of a reader's give a word
  a theme, the word is neither an agreement nor a disagreement on that theme.
- The passages found for a theme hold exactly the words that either reader gave it, each once. A
  quotation has its passage's words unchanged and in order.
- A theme's disagreements hold exactly the other words that only one reader gave it, and the
  unmarked passages exactly the words outside every mark.
- Rounding never turns less than full agreement into 100%.

The rest is only tested: reading the files into words and marks, pairing the files, listing the
themes, adding up the agreement figures, the spacing in quotations, and putting the report together.
The tests compare whole reports with an independent model on generated responses, and run a million
words through the built program. Indexes and arithmetic that aren't proved safe are checked at run
time. The program can read only the two folders that it's given, and writes no files.
