#!/usr/bin/env python3
# Plants misreadings and gaps in pages, and in books with and without phrases to anchor on, and
# checks that the built program finds just those.
import os
import random
import subprocess
from collections import Counter
from pathlib import Path

rng = random.Random(1)
vocabulary = ["".join(rng.choices("aeioubcdlmnprst", k=rng.randint(2, 9))) for _ in range(2000)]


def prose(words):
    return [vocabulary[int(len(vocabulary) ** rng.random()) - 1] for _ in range(words)]


def check(words):
    a, b, expected = list(words), list(words), Counter()
    # The planted words are three apart, so that the passages between gaps are mostly the same.
    for at in range(0, len(words), 4):
        chance = rng.random()
        if chance < 0.2:
            wrong = rng.randrange(len(words[at]))
            b[at] = words[at][:wrong] + "z" + words[at][wrong + 1 :]
            expected["letters"] += 1
        elif chance < 0.3:
            gap = rng.choice(["<gap/>", "<gap/>", '<gap n="1-200"/>'])
            losers = rng.choice([[a], [b], [a, b]])
            for text in losers:
                text[at] = gap
            expected["damage-compatible"] += len(losers) == 1

    Path("a").write_text(" ".join(a))
    Path("b").write_text(" ".join(b))
    command = [os.environ["PROGRAM"], "compare", "a", "b", "--out", "both"]
    report = subprocess.run(command, check=True, stdout=subprocess.PIPE, text=True).stdout
    rows = map(str.split, report.split("\n\n")[0].splitlines()[1:])
    found = Counter({kind: int(count) for kind, count in rows})
    assert +found == +expected, (len(words), +found, +expected)


for page in range(40):
    check(prose(300))
check(prose(50_000))
check(prose(60) * 100)
