#!/usr/bin/env python3
# Compares two readings of a book of 200,000 words, in which the disagreements were planted, and
# checks that the built program finds just those. Then it settles every one of them.
import os
import random
import subprocess
from collections import Counter
from pathlib import Path
from xml.etree import ElementTree

PLANTED = [
    ("letters", "uita", "vita"),
    ("abbreviation", "p<ex>rae</ex>ter", "p<ex>re</ex>ter"),
    ("abbreviation", "d<ex>omi</ex>n<ex>u</ex>s", "dominus"),
    ("damage-compatible", '<gap n="6-9"/>', "in nomine"),
    ("damage-compatible", "et filii", "<gap/>"),
    ("damage-conflict", 'gl<gap n="1"/>a', "gloria"),
    ("correction", "<del>non est</del>", "non est"),
    ("spacing", "in super", "insuper"),
    ("layout", "<add>sed\nnunc</add>", "<add>sed</add>\n<add>nunc</add>"),
]

rng = random.Random(1)
vocabulary = ["".join(rng.choices("aeioubcdlmnprst", k=rng.randint(2, 9))) for _ in range(2000)]


def prose(words):
    return " ".join(vocabulary[int(len(vocabulary) ** rng.random()) - 1] for _ in range(words))


def run(*arguments):
    return subprocess.run([os.environ["PROGRAM"], *arguments], check=True, stdout=subprocess.PIPE).stdout


a, b, expected = [], [], Counter()
for line in range(20_000):
    kind, in_a, in_b = rng.choice(PLANTED)
    if line == 5_000:
        kind, in_a, in_b = "letters", prose(3_000), ""
    if line == 15_000:
        kind, in_a, in_b = "damage-compatible", "<gap/>", prose(3_000)
    before, after = prose(4), prose(5)
    a.append(f"{before} {in_a} {after}\n")
    b.append(f"{before} {in_b} {after}\n")
    expected[kind] += 1
del expected["layout"]

Path("a").write_text("".join(a))
Path("b").write_text("".join(b))
summary = run("compare", "a", "b", "--out", "both").decode().split("\n\n")[0]
found = {kind: int(count) for kind, count in map(str.split, summary.splitlines()[1:])}
assert found == expected, (found, expected)

assert run("recover", "both", "A") == Path("a").read_bytes()
assert run("recover", "both", "B") == Path("b").read_bytes()
ElementTree.fromstring(f"<text>{Path('both').read_text()}</text>")

# Each planted disagreement is one place. The sheet is filled in from its last line to its first.
lines = [line[1:] for line in reversed(run("disputes", "a", "b").decode().splitlines())]
places = [line for line in lines if line[1].isdigit()]
assert len(places) == sum(expected.values()), len(places)


def settled(sheet):
    Path("sheet").write_text("".join(sheet))
    printed = run("settle", "a", "b", "sheet", "--out", "agreed").decode()
    assert printed == f"Places settled: {len(places)} of {len(places)}\n", printed[:200]
    return Path("agreed").read_bytes()


assert settled(f"B{line}\n" for line in lines) == Path("b").read_bytes()
agreed = settled(["A layout\n"] + [f"={line}\nNOSTRA\n" for line in places])
assert agreed.count(b"NOSTRA") == len(places) and b"<app" not in agreed
