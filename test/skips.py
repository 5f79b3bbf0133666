#!/usr/bin/env python3
# Each scholar skips something, with a passage between that both read. However long the skips are,
# the built program has to report just the two omissions.
from common import compare, draw_words, expect_summary, make_vocabulary, rng

vocabulary = make_vocabulary()


def check(places, skipped, shared):
    a, b = [], []
    for _ in range(places):
        before, between = draw_words(vocabulary, 30), rng.choices(vocabulary[100:], k=shared)
        a += before + draw_words(vocabulary, skipped) + between
        b += before + between + draw_words(vocabulary, skipped)

    report = compare(" ".join(a), " ".join(b))
    expect_summary(report, {"letters": 2 * places}, context=(places, skipped, shared))
    assert report.count(": (nothing)") == 2 * places, (places, skipped, shared)


check(1000, 10, 3)
check(50, 100, 60)
check(2, 1_500, 3)
check(1, 10_000, 300)
check(1, 10_000, 3_000)
