# Reviews

## 2027-01-07, of 7bb2a1c
Two bugs, both in text that isn't English, and some gaps for the owner to decide. All were seen in the
built program. Unless two copies are given, both readers have the text shown.

**Tried, with nothing else found:**
- 475 generated consultations with crossing and unclosed marks and random decisions, against a
  separate model of the final counts, agreement totals, quoted words, questions and wrapping.
- 1,500 responses of random brackets, separators and invisible characters, with no panic.
- Byte order marks, UTF-16, empty and cut-off files, odd names of files and themes, links, a
  subfolder, a named pipe, decisions from a pipe, a terminal, a full disk and the edges of `--width`.
- A million words with 1,000 themes (3 s), 30,000 responses, and a million words on one line.

### Bugs
**1. A Japanese word that ends in `ー` is joined to a number that follows.** Many loanwords end so, such
as スーパー (supermarket) and センター (centre).

    {shops>近くにスーパー<shops}、{parking>100台の駐車場<parking}がほしい。

- Right: `近くにスーパー、` under shops and `100台の駐車場` under parking. NOTES.md says that each
  Japanese character is a word, and that a mark covers the words between its own ends (rule 5). With
  コンビニ in place of スーパー, the quotations end in the right places.
- Seen, with no warning: `近くにスーパー、100` under shops and `ー、100台の駐車場` under parking.

It also makes agreement where there's none. Ana has `{a>スーパー<a}、100台の駐車場`, and Ben has
`スーパー、{a>100台の駐車場<a}`.

- Right: 0% agreement and two quotations, "ana only" and "ben only", since they marked no character
  in common (rules 9 and 10).
- Seen: 11%, and one quotation by "both readers, with different extents". Ben's disagreement is
  `台の駐車場`, without its 100.

**2. A tag whose name holds a direction mark isn't taken for a tag.** Someone who types Hebrew or Arabic
may have one there, unseen. Here `[RLM]` stands for U+200F:

    {parking[RLM]>No room.<parking[RLM]}

- Right: a row with one respondent. NOTES.md says "Any name is a theme", and that one with an
  invisible character gets a row of its own, as it does with U+200B.
- Seen: no theme, no warning and exit code 0. The response is listed as unmarked, tags and all. If
  only one copy has the direction marks, the texts are said to differ.

### For the owner to decide
These follow README.md or NOTES.md, but could hurt a user. The first four can give a wrong count or
quotation with no warning.

1. **Should a tag that both readers mistype alike get a warning?** `{parking >cars<parking }` counts
   for nothing, and the run succeeds. NOTES.md says that a mistyped tag shows up as a difference
   between the copies, which holds only if they differ.
2. **Should a respondent's text that looks like an escape, or a pair of tags, get a warning?**
   `{\alpha>0}` is quoted as `{alpha>0}`. `{a>if {x>1 and y<x} ok<a}` is quoted as `if 1 and y ok`,
   and makes a theme `x`. README.md's limits name only the lone opening tag, which does warn.
3. **Should a second `--decisions` be refused?** The first file is ignored. With `no {b} 1.txt` in it
   and `yes {b} 1.txt` in the second, the final count is 1, and no contradiction is reported.
4. **Should `。` and `、` always end a word?** After a digit or a sign they don't, so a quotation takes
   a figure from the next sentence. `{rent>房租涨了50%<rent}。{trees>20棵树被砍了<trees}。` gives
   `房租涨了50%。20` and `50%。20棵树被砍了。`. A mark can lose its end too: `{a>五十％<a}OK` gives `五十`.
5. **Should `--width` keep a figure with a no-break space whole?** Quotations show that space as an
   ordinary one, so the line can break there. At width 20, `{a>It would cost 10 000 a year<a}`, with
   U+00A0 in the figure, gives `> It would cost 10` and then `> 000 a year`. The ticket says to break
   at ordinary spaces, and to split no figure.
6. **Should a question's `?` line wrap?** It runs over the width, though the ticket exempts only the
   tables. This is the open question in NOTES.md. Left whole, the list reads back correctly.
7. **Should the count of responses guard against stray files?** A `desktop.ini` in both folders is
   counted, so one response is reported as "out of 2". A response whose name begins with a dot is left
   out with no warning.

The five limits in README.md behave as it says. The owner has already accepted those.

## 2027-01-07, second review, of f2e5674
The code is as it was for the first review, and its findings aren't repeated. Three more bugs, two of
them in English text, all seen in the built program. Unless two copies are given, both readers have
the text shown.

**Tried, with nothing else found:**
- 600 generated consultations against a separate model of every line of the plain report. That adds
  kappa, credit, disagreements, unmarked passages, each reader's line numbers under LF, CR and CRLF,
  the warnings of unclosed marks and `--theme` to what the first review compared.
- 144,677 characters, each in a theme's name, composed in the opening tag and decomposed in the closing
  one. Every question was listed, answered and read back.
- Options before and between the folders, folders given as `.` or with the same last name, empty
  folders, a file for a folder, commas in `--theme`, a closed output, and a closed or full stderr.
- One response with 20,000 marks that are unclosed, nested, inside one word or all in question: at
  most 3 s. Time grows with the square, to 65 s for 80,000 marks with as many lines of decisions, but
  no reader would make that many.

### Bugs
**1. An ellipsis typed as three full stops doesn't end a word.** That's how it's typed on a keyboard.

    {parking>No spaces<parking}...{shade>trees are lovely<shade}

- Right: `No spaces...` under parking and `trees are lovely` under shade. NOTES.md says that words
  end "after a long dash or an ellipsis", and that a mark covers the words between its own ends
  (rule 5). With `…`, the quotations end in the right places.
- Seen, with no warning: `No spaces...trees` and `spaces...trees are lovely`.

It also makes agreement where there's none. Ana has `{a>No spaces<a}...trees are lovely`, and Ben has
`No spaces...{a>trees are lovely<a}`.

- Right: 0% and two quotations, "ana only" and "ben only" (rules 9 and 10), as with `…`.
- Seen: 25%, and one quotation by "both readers, with different extents".

A long dash typed as `--` or as `―` (U+2015) gives the same wrong answers.

**2. Wrapping a copy's lines breaks a tag whose name has a space.** Ben has this line, and Ana has it
after `fold -s -w 46`, which ends her first line after `{bus `:

    The plan says nothing of the fact that {bus stop>the shelter is gone<bus stop}.

- Right: one respondent for `bus stop`, by both readers. README.md says "Names may have spaces", and
  NOTES.md that "the wrapping of lines may differ". Neither says that a tag has to stay on one line.
  With `bus-stop`, the same steps work.
- Seen: no report, exit code 1, and `the texts differ: ana's line 1 has "{bus stop>the shelter is"
  where ben's line 1 has "the shelter is gone."`. The message hides the line break, so the tag looks
  correct.

If both copies are wrapped alike, the run succeeds. With `⏎` for a line break,
`{bus stop>No shelter.<bus⏎stop} I like the oaks.` is called unclosed, and its quotation has the
closing tag and the oaks in it. `{bus⏎stop>No shelter.<bus⏎stop}` counts for nothing, with no warning.

**3. A Turkish capital makes a second theme.** 1.txt has `{İmar>x<İmar}`, and 2.txt has `{imar>x<imar}`.
The word means zoning, and `İ` is the capital of `i`.

- Right: one row with two respondents. README.md says of names that "their case doesn't matter".
- Seen, with no warning: two rows that look almost alike, `imar` and `i̇mar`, with one respondent each.

`Işık` and `ışık` are two themes as well, though an owner could fairly accept that, since `I` is the
capital of `i` in other languages.

### For the owner to decide
These follow README.md or NOTES.md, or aren't covered there, but could hurt a user.

1. **Should a comma or an en dash with no space after it end a word?** With `,` or `–` in place of
   `...` in bug 1, the quotations overlap and the agreement is 25% in the same way, with no warning.
2. **Should a mark keep the punctuation that it begins with?** Where a word ends without a space, that
   can go to the word before, with no warning. `宽度{b>.5米<b}` is quoted as `5米`, which is ten times the
   figure. After `—`, `{b>’90s buses<b}` gives `90s buses`, and `{b>»mehr Busse«<b}` gives `mehr Busse«`.
3. **Should `? yes {a} 1.txt` get a warning?** A reader who types the answer after the `?`, and not
   over it, has the line skipped. The final count is 0, and only the count of open questions shows it.
4. **Should the two ways to store an accent match?** They do in a theme's name. In the text, `é`
   against `e` and U+0301 stops the report with `ana's line 1 has "café x" where ben's line 1 has
   "café x"`. In a file's name, it says both that Ana has no copy of `é.txt` and that Ben has none.
   Neither message shows what to mend.
5. **Should a line with only `>` end a paragraph?** It does in a forwarded email. In
   `> {a>one⏎>⏎> two`, the unclosed mark runs on through `two`, and each `>` counts as a word.
6. **Should one file in both folders be refused, as one folder given twice is?** If Ben's 1.txt is a
   hard link to Ana's, it gets 100% and a kappa of 1.00, with no warning.
