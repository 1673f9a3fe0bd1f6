#!/usr/bin/env python3
"""Runs the built program on more than a town would receive, and checks the figures and quotations."""
import os
import random
import subprocess
import textwrap
from pathlib import Path

RESPONSES = 1000
PARAGRAPH_WORDS = 100
THEMES = [f"theme{main}/part{sub}" for main in range(10) for sub in range(5)]

rng = random.Random(1)
respondents = {}  # The responses that raise each theme.
counted_by = {}  # The readers who counted each theme and response.
submitted = {}
for reader in ("ana", "ben"):
    Path(reader).mkdir()

for number in range(RESPONSES):
    name = f"{number:04}.txt"
    copies = {"ana": [], "ben": []}
    paragraphs = []
    # The first response is a consultant's report of 100,000 words.
    for _ in range(1000 if number == 0 else 10):
        words = [f"w{rng.randrange(9999)}é," for _ in range(PARAGRAPH_WORDS)]
        paragraphs.append(" ".join(words))
        for reader, copy in copies.items():
            marked = list(words)
            for theme in rng.sample(THEMES, 3):
                first = rng.randrange(PARAGRAPH_WORDS)
                last = rng.randrange(first, PARAGRAPH_WORDS)
                marked[first] = "{" + theme + ">" + marked[first]
                marked[last] += "<" + theme + "}"
                for counted in (theme, theme.split("/")[0]):
                    respondents.setdefault(counted, set()).add(name)
                    counted_by.setdefault((counted, name), set()).add(reader)
            copy.append(" ".join(marked))
    submitted[name] = "\n\n".join(paragraphs)
    for reader, copy in copies.items():
        Path(reader, name).write_text("\n\n".join(copy), encoding="utf-8")


def printed(*options):
    command = [os.environ["PROGRAM"], "ana", "ben", *options]
    run = subprocess.run(command, capture_output=True, timeout=60)
    assert (run.returncode, run.stderr) == (0, b""), run.stderr
    return run.stdout.decode()


report = printed()
blocks = report.split("\n\n")
rows = [line.split() for line in blocks[1].splitlines()[1:]]
assert {row[0]: int(row[4]) for row in rows} == {t: len(found) for t, found in respondents.items()}

passages = [block.splitlines() for block in blocks if "\n> " in block]
assert len(passages) > RESPONSES
for heading, *lines in passages:
    quotation = "\n".join(line[2:] for line in lines)
    assert quotation in submitted[heading.split(",")[0]], heading

# Python's own wrapping has to agree, on every line but the tables'.
table_lines = set(blocks[1].splitlines() + blocks[3].splitlines())
wrapper = textwrap.TextWrapper(width=30, break_long_words=False, break_on_hyphens=False)
wrapped = []
for line in report.splitlines():
    wrapper.subsequent_indent = next((p for p in ("> ", "# ", "## ") if line.startswith(p)), "  ")
    wrapped += [line] if not line or line in table_lines else wrapper.wrap(line)
assert printed("--width", "30").splitlines() == wrapped

# The readers answer yes to the questions on every other response, and no to the rest.
accepted = set(list(submitted)[1::2])
lines = printed("--show", "questions").splitlines()
assert lines[0] == f"# Questions: {sum(len(by) == 1 for by in counted_by.values())} open"
for at, line in enumerate(lines):
    if line.startswith("?"):
        lines[at] = ("yes" if line.split()[-1] in accepted else "no") + line[1:]
Path("decisions.txt").write_text("\n".join(lines), encoding="utf-8")

table = printed("--decisions", "decisions.txt").split("\n\n")[1]
rows = [line.split() for line in table.splitlines()[1:]]
assert {row[0]: (int(row[5]), int(row[6])) for row in rows} == {
    theme: (sum(name in accepted or len(counted_by[theme, name]) == 2 for name in found), 0)
    for theme, found in respondents.items()
}

# One paragraph has very long dividers, and 300,000 lines that each end inside a tag.
dividers = "a" + "." * 500_000 + "b" + "-" * 500_000 + "c"
text = dividers + " {bus stop>x<bus stop}" * 150_000
for reader, copy in (("ana", text.replace("bus ", "bus\n")), ("ben", text)):
    Path(reader, "wrapped.txt").write_text(copy + " {end>z<end}", encoding="utf-8")
assert printed("--show", "quotes", "--theme", "end").endswith(
    "wrapped.txt, line 300001 for ana and 1 for ben (both readers)\n> z\n"
)
