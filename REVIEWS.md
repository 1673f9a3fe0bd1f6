# Reviews

## 2027-01-07, of 7bb2a1c
Two bugs, both in text that isn't English, and some gaps for the owner to decide. All were seen in the
built program. Unless two copies are given, both readers have the text shown.

**Tried, with nothing else found:**
- 475 generated consultations with crossing and unclosed marks and random decisions, against a
  separate model of the final counts, agreement totals, quoted words, questions and wrapping.
- 1,500 responses of random brackets, separators and invisible characters, with no panic.
- Byte order marks, UTF-16, empty and cut-off files, odd names of files and themes, links, a
  subfolder, a named pipe, decisions from a pipe, a terminal, a full disk and the edges of `--width`.
- A million words with 1,000 themes (3 s), 30,000 responses, and a million words on one line.

### Bugs
**1. A Japanese word that ends in `ー` is joined to a number that follows.** Many loanwords end so, such
as スーパー (supermarket) and センター (centre).

    {shops>近くにスーパー<shops}、{parking>100台の駐車場<parking}がほしい。

- Right: `近くにスーパー、` under shops and `100台の駐車場` under parking. NOTES.md says that each
  Japanese character is a word, and that a mark covers the words between its own ends (rule 5). With
  コンビニ in place of スーパー, the quotations end in the right places.
- Seen, with no warning: `近くにスーパー、100` under shops and `ー、100台の駐車場` under parking.

It also makes agreement where there's none. Ana has `{a>スーパー<a}、100台の駐車場`, and Ben has
`スーパー、{a>100台の駐車場<a}`.

- Right: 0% agreement and two quotations, "ana only" and "ben only", since they marked no character
  in common (rules 9 and 10).
- Seen: 11%, and one quotation by "both readers, with different extents". Ben's disagreement is
  `台の駐車場`, without its 100.

**2. A tag whose name holds a direction mark isn't taken for a tag.** Someone who types Hebrew or Arabic
may have one there, unseen. Here `[RLM]` stands for U+200F:

    {parking[RLM]>No room.<parking[RLM]}

- Right: a row with one respondent. NOTES.md says "Any name is a theme", and that one with an
  invisible character gets a row of its own, as it does with U+200B.
- Seen: no theme, no warning and exit code 0. The response is listed as unmarked, tags and all. If
  only one copy has the direction marks, the texts are said to differ.

### For the owner to decide
These follow README.md or NOTES.md, but could hurt a user. The first four can give a wrong count or
quotation with no warning.

1. **Should a tag that both readers mistype alike get a warning?** `{parking >cars<parking }` counts
   for nothing, and the run succeeds. NOTES.md says that a mistyped tag shows up as a difference
   between the copies, which holds only if they differ.
2. **Should a respondent's text that looks like an escape, or a pair of tags, get a warning?**
   `{\alpha>0}` is quoted as `{alpha>0}`. `{a>if {x>1 and y<x} ok<a}` is quoted as `if 1 and y ok`,
   and makes a theme `x`. README.md's limits name only the lone opening tag, which does warn.
3. **Should a second `--decisions` be refused?** The first file is ignored. With `no {b} 1.txt` in it
   and `yes {b} 1.txt` in the second, the final count is 1, and no contradiction is reported.
4. **Should `。` and `、` always end a word?** After a digit or a sign they don't, so a quotation takes
   a figure from the next sentence. `{rent>房租涨了50%<rent}。{trees>20棵树被砍了<trees}。` gives
   `房租涨了50%。20` and `50%。20棵树被砍了。`. A mark can lose its end too: `{a>五十％<a}OK` gives `五十`.
5. **Should `--width` keep a figure with a no-break space whole?** Quotations show that space as an
   ordinary one, so the line can break there. At width 20, `{a>It would cost 10 000 a year<a}`, with
   U+00A0 in the figure, gives `> It would cost 10` and then `> 000 a year`. The ticket says to break
   at ordinary spaces, and to split no figure.
6. **Should a question's `?` line wrap?** It runs over the width, though the ticket exempts only the
   tables. This is the open question in NOTES.md. Left whole, the list reads back correctly.
7. **Should the count of responses guard against stray files?** A `desktop.ini` in both folders is
   counted, so one response is reported as "out of 2". A response whose name begins with a dot is left
   out with no warning.

The five limits in README.md behave as it says. The owner has already accepted those.
