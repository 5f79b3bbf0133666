#!/usr/bin/env python3
# Plants misreadings and gaps in pages, and in books with and without phrases to anchor on, and
# checks that the built program finds just those.
from collections import Counter

from common import compare, draw_words, expect_summary, make_vocabulary, rng

vocabulary = make_vocabulary()


def check(words):
    a, b, expected = list(words), list(words), Counter()
    # The planted words are three apart, so that the passages between gaps are mostly the same.
    for at in range(0, len(words), 4):
        chance = rng.random()
        if chance < 0.2:
            wrong = rng.randrange(len(words[at]))
            b[at] = words[at][:wrong] + "z" + words[at][wrong + 1 :]
            expected["letters"] += 1
        elif chance < 0.3:
            gap = rng.choice(["<gap/>", "<gap/>", '<gap n="1-200"/>'])
            losers = rng.choice([[a], [b], [a, b]])
            for text in losers:
                text[at] = gap
            expected["damage-compatible"] += len(losers) == 1

    expect_summary(compare(" ".join(a), " ".join(b)), expected, context=len(words))


for page in range(40):
    check(draw_words(vocabulary, 300))
check(draw_words(vocabulary, 50_000))
check(draw_words(vocabulary, 60) * 100)
