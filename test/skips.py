#!/usr/bin/env python3
# Each scholar skips something, with a passage between that both read. However long the skips are,
# the built program has to report just the two omissions.
import os
import random
import subprocess
from pathlib import Path

rng = random.Random(1)
vocabulary = ["".join(rng.choices("aeioubcdlmnprst", k=rng.randint(2, 9))) for _ in range(2000)]


def prose(words):
    return [vocabulary[int(len(vocabulary) ** rng.random()) - 1] for _ in range(words)]


def check(places, skipped, shared):
    a, b = [], []
    for _ in range(places):
        before, between = prose(30), rng.choices(vocabulary[100:], k=shared)
        a += before + prose(skipped) + between
        b += before + between + prose(skipped)

    Path("a").write_text(" ".join(a))
    Path("b").write_text(" ".join(b))
    command = [os.environ["PROGRAM"], "compare", "a", "b", "--out", "both"]
    report = subprocess.run(command, check=True, stdout=subprocess.PIPE, text=True).stdout
    counts = [int(row.split()[1]) for row in report.split("\n\n")[0].splitlines()[1:]]
    assert counts == [2 * places, 0, 0, 0, 0, 0], (places, skipped, shared, counts)
    assert report.count(": (nothing)") == 2 * places, (places, skipped, shared)


check(1000, 10, 3)
check(50, 100, 60)
check(2, 1_500, 3)
check(1, 10_000, 300)
check(1, 10_000, 3_000)
