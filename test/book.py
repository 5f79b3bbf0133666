#!/usr/bin/env python3
# Compares two readings of a book of 200,000 words, in which the disagreements were planted, and
# checks that the built program finds just those. Then it settles every one of them.
from collections import Counter
from pathlib import Path

from common import compare, draw_words, expect_recovery, expect_summary, make_vocabulary, rng, run
from xml.etree import ElementTree

PLANTED = [
    ("letters", "uita", "vita"),
    ("abbreviation", "p<ex>rae</ex>ter", "p<ex>re</ex>ter"),
    ("abbreviation", "d<ex>omi</ex>n<ex>u</ex>s", "dominus"),
    ("damage-compatible", '<gap n="6-9"/>', "in nomine"),
    ("damage-compatible", "et filii", "<gap/>"),
    ("damage-conflict", 'gl<gap n="1"/>a', "gloria"),
    ("correction", "<del>non est</del>", "non est"),
    ("spacing", "in super", "insuper"),
    ("layout", "<add>sed\nnunc</add>", "<add>sed</add>\n<add>nunc</add>"),
]

vocabulary = make_vocabulary()


def prose(words):
    return " ".join(draw_words(vocabulary, words))


a, b, expected = [], [], Counter()
for line in range(20_000):
    kind, in_a, in_b = rng.choice(PLANTED)
    if line == 5_000:
        kind, in_a, in_b = "letters", prose(3_000), ""
    if line == 15_000:
        kind, in_a, in_b = "damage-compatible", "<gap/>", prose(3_000)
    before, after = prose(4), prose(5)
    a.append(f"{before} {in_a} {after}\n")
    b.append(f"{before} {in_b} {after}\n")
    expected[kind] += 1
del expected["layout"]

expect_summary(compare("".join(a), "".join(b)), expected)

expect_recovery()
ElementTree.fromstring(f"<text>{Path('both').read_text()}</text>")

# Each planted disagreement is one place. The sheet is filled in from its last line to its first.
lines = [line[1:] for line in reversed(run("disputes", "a", "b").decode().splitlines())]
places = [line for line in lines if line[1].isdigit()]
assert len(places) == sum(expected.values()), len(places)


def settled(sheet):
    Path("sheet").write_text("".join(sheet))
    printed = run("settle", "a", "b", "sheet", "--out", "agreed").decode()
    assert printed == f"Places settled: {len(places)} of {len(places)}\n", printed[:200]
    return Path("agreed").read_bytes()


assert settled(f"B{line}\n" for line in lines) == Path("b").read_bytes()
agreed = settled(["A layout\n"] + [f"={line}\nNOSTRA\n" for line in places])
assert agreed.count(b"NOSTRA") == len(places) and b"<app" not in agreed
