#!/usr/bin/env python3
# Compares two readings of a text that has no spaces, so that each line is one long word, and checks
# that long lines take the built program little more work than short ones, and lose no place.
import os
import subprocess
from itertools import groupby
from pathlib import Path

from common import expect_summary, rng, run

a = [chr(0x4E00 + rng.randrange(3000)) for _ in range(100_000)]
b = [chr(ord(letter) + 5000) if rng.random() < 0.1 else letter for letter in a]


def seconds(line_length):
    for name, text in [("a", a), ("b", b)]:
        lines = ["".join(text[at : at + line_length]) for at in range(0, len(text), line_length)]
        Path(name).write_text("\n".join(lines), encoding="utf-8")

    before = os.times()
    subprocess.run([os.environ["PROGRAM"], "compare", "a", "b"], check=True, stdout=subprocess.DEVNULL)
    after = os.times()
    return after.children_user + after.children_system - before.children_user - before.children_system


short = seconds(20)
for line_length in [500, 5_000, 25_000, len(a)]:
    long = seconds(line_length)
    assert long < 4 * short, (line_length, long, short)

# With lines that are broken differently, each run of differing letters is still found by itself.
# No break is in both texts, since that would part a run.
for name, text, first in [("a", a, 0), ("b", b, 3)]:
    lines = ["".join(text[max(at, 0) : at + 20]) for at in range(first - 20, len(text), 20)]
    Path(name).write_text("\n".join(lines), encoding="utf-8")

report = run("compare", "a", "b", "--out", "both").decode()
runs = sum(differs for differs, _ in groupby(x != y for x, y in zip(a, b)))
expect_summary(report, {"letters": runs})
assert Path("both").read_text(encoding="utf-8").count('<app type="letters">') == runs
