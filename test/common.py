# What the scripts in this folder share. It has no #! line, so it isn't run as one of them.
import os
import random
import subprocess
from pathlib import Path

KINDS = ["letters", "abbreviation", "damage-compatible", "damage-conflict", "correction", "spacing"]

# A script draws everything from this, so that each run has the same texts.
rng = random.Random(1)


def make_vocabulary(shortest=2):
    return ["".join(rng.choices("aeioubcdlmnprst", k=rng.randint(shortest, 9))) for _ in range(2000)]


def draw_words(vocabulary, count):
    """As in real prose, the first few words of the vocabulary are far commoner than the rest."""
    return [vocabulary[int(len(vocabulary) ** rng.random()) - 1] for _ in range(count)]


def run(*arguments):
    """Returns the bytes that the built program prints. It has to succeed."""
    return subprocess.run([os.environ["PROGRAM"], *arguments], check=True, stdout=subprocess.PIPE).stdout


def compare(a, b):
    """Saves two texts as `a` and `b`, combines them in `both`, and returns the report."""
    Path("a").write_text(a, encoding="utf-8")
    Path("b").write_text(b, encoding="utf-8")
    return run("compare", "a", "b", "--out", "both").decode()


def expect_summary(report, expected, context=None):
    """The summary has to have a row for each kind, with 0 for any that `expected` leaves out."""
    rows = map(str.split, report.split("\n\n")[0].splitlines()[1:])
    found = [(kind, int(count)) for kind, count in rows]
    assert set(expected) <= set(KINDS), expected
    assert found == [(kind, expected.get(kind, 0)) for kind in KINDS], (context, found, expected)


def expect_recovery():
    assert run("recover", "both", "A") == Path("a").read_bytes()
    assert run("recover", "both", "B") == Path("b").read_bytes()
