#!/usr/bin/env python3
# A book of 200,000 words has a misread, corrected word on every line, often beside an omission or
# another correction. The built program has to find just those.
from collections import Counter

from common import compare, expect_summary, make_vocabulary, rng

# What each scholar has, and how many entries that gives for letters and for corrections.
PLANTED = [
    ("duas", "<del>duos</del>", 1, 1),
    ("duas", "<del>duos</del> acras", 2, 1),
    ("<add>duas</add>", "Iohannes dua acras", 3, 1),
    ("<del>filius</del>", "Iohannes <del>filios</del>", 2, 0),
    ("xii", "<del>sex</del> <add>vii</add>", 1, 2),
]

vocabulary = make_vocabulary(shortest=6)


def prose(words):
    return " ".join(rng.choices(vocabulary, k=words))


a, b, expected = [], [], Counter()
for _ in range(20_000):
    *both, letters, corrections = rng.choice(PLANTED)
    rng.shuffle(both)
    before, after = prose(4), prose(5)
    a.append(f"{before} {both[0]} {after}\n")
    b.append(f"{before} {both[1]} {after}\n")
    expected["letters"] += letters
    expected["correction"] += corrections

expect_summary(compare("".join(a), "".join(b)), expected)
