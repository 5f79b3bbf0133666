#!/usr/bin/env python3
# A book of 200,000 words has a misread, corrected word on every line, often beside an omission or
# another correction. The built program has to find just those.
import os
import random
import subprocess
from pathlib import Path

# What each scholar has, and how many entries that gives for letters and for corrections.
PLANTED = [
    ("duas", "<del>duos</del>", 1, 1),
    ("duas", "<del>duos</del> acras", 2, 1),
    ("<add>duas</add>", "Iohannes dua acras", 3, 1),
    ("<del>filius</del>", "Iohannes <del>filios</del>", 2, 0),
    ("xii", "<del>sex</del> <add>vii</add>", 1, 2),
]

rng = random.Random(1)
vocabulary = ["".join(rng.choices("aeioubcdlmnprst", k=rng.randint(6, 9))) for _ in range(2000)]


def prose(words):
    return " ".join(rng.choices(vocabulary, k=words))


a, b, expected = [], [], [0] * 6
for _ in range(20_000):
    *both, letters, corrections = rng.choice(PLANTED)
    rng.shuffle(both)
    before, after = prose(4), prose(5)
    a.append(f"{before} {both[0]} {after}\n")
    b.append(f"{before} {both[1]} {after}\n")
    expected[0] += letters
    expected[4] += corrections

Path("a").write_text("".join(a))
Path("b").write_text("".join(b))
command = [os.environ["PROGRAM"], "compare", "a", "b", "--out", "both"]
report = subprocess.run(command, check=True, stdout=subprocess.PIPE, text=True).stdout
counts = [int(row.split()[1]) for row in report.split("\n\n")[0].splitlines()[1:]]
assert counts == expected, (counts, expected)
