#!/usr/bin/env python3
# One scholar keeps the lines of a book of 200,000 words, and hyphenates every word that runs over.
# The other writes it in paragraphs. The built program has to find just what was planted.
import textwrap
from collections import Counter
from pathlib import Path

from common import compare, draw_words, expect_recovery, expect_summary, make_vocabulary, rng, run

PLANTED = [
    ("letters", "uita", "vita"),
    ("abbreviation", "p<ex>rae</ex>ter", "p<ex>re</ex>ter"),
    ("damage-compatible", "nomine", '<gap n="6"/>'),
    ("damage-conflict", "nomine", '<gap n="7"/>'),
    ("correction", "<del>nunc</del>", "nunc"),
    ("spacing", "insuper", "in super"),
    ("layout", "concessi", "concessi"),
    ("layout", "Saint-Denis", "Saint-Denis"),
]
RUN_OVER = {
    "uita": "ui-\nta",
    "p<ex>rae</ex>ter": "p<ex>rae</ex>-\nter",
    "nomine": "no-\nmine",
    "<del>nunc</del>": "<del>nu-</del>\n<del>nc</del>",
    "insuper": "in-\nsuper",
    "concessi": "con- \ncessi",
    "Saint-Denis": "Saint-\nDenis",
}

vocabulary = make_vocabulary()

a, b, expected = [], [], Counter()
for line in range(20_000):
    kind, in_a, in_b = rng.choice(PLANTED)
    prose = " ".join(draw_words(vocabulary, 9))
    a.append(f"{prose} {RUN_OVER[in_a]} ")
    b.append(f"{prose} {in_b}" + ("\n" if line % 20 == 0 else " "))
    expected[kind] += 1
del expected["layout"]

expect_summary(compare("".join(a), "".join(b)), expected)
expect_recovery()

# Every planted disagreement is a habit, so those and the layout settle the book.
lines = [line[1:] for line in run("disputes", "a", "b").decode().splitlines() if not line[2].isdigit()]
Path("sheet").write_text("".join(f"A{line}\n" for line in lines))
places = sum(expected.values())
assert run("settle", "a", "b", "sheet", "--out", "agreed") == f"Places settled: {places} of {places}\n".encode()
assert Path("agreed").read_bytes() == Path("a").read_bytes()

# In a text without spaces, the hyphens hide nothing between two gaps, however far apart those are.
for size in (3_000, 8_000, 100_000):
    before, after = ("".join(rng.choices("abcdefghilmnopqrstu", k=size // 2)) for _ in range(2))
    lines = "-\n".join(textwrap.wrap(f"ego#{before}x{after}ykburton", 37))
    Path("a").write_text(lines.replace("#", "<gap/>"))
    Path("b").write_text(f"egoJOHN{before}v{after}<gap/>burton")
    quoted = [line.split(": ")[1] for line in run("compare", "a", "b").decode().splitlines() if ", line " in line]
    assert [each.replace("- | ", "") for each in quoted] == ["<gap/>", "JOHN", "x", "v", "yk", "<gap/>"], (size, quoted)
