# Notes

## Open questions
None.

## Rules that must always hold
1. I get my transcription back from the combined one, byte for byte.
2. The tags of the combined transcription always nest properly.
3. Where I left a gap, any reading of a fitting length that faces it is compatible with it, and no other is.
4. If we see the same letters and expand them differently, neither of us is said to have misread them.
5. Where we only break our lines differently, or carry tags across them differently, we don't disagree.
6. Wherever we do disagree, the report says so.
7. The command never overwrites either of our transcriptions.
8. Gaps elsewhere on the page never hide a disagreement in a passage that we both read. README.md says what counts as such a passage.

## Other rules
- A letter is a character with its accents, however they were typed. Case counts, and punctuation, hyphens and abbreviation signs are letters too.
- `&amp;` and `&gt;` are one letter each, and any other `&` stands for itself.
- A fitting length is exactly the number or range of letters that the gap states. Only visible letters count, and spaces and supplied letters don't.
- A gap's stated length is from 1 to 10,000, since each lost letter takes memory to align. A greater loss is written `<gap/>`.
- A gap may cover several words, or part of the other scholar's gap. Two equal gaps in the same place agree.
- If we have different words, or different remnants of a word, right beside a gap, and no gap accounts for the difference, the two are compared with each other.
- Extra words right beside a disputed gap count as part of the reading that faces it.
- Expansions aren't compared where they touch a disputed gap, or are in words that the other scholar omits.
- Deleted or added text that only one scholar records is a disagreement about the correction, and not the letters.
- It makes no difference whether `<del>` is inside `<add>` or around it, or whether a correction takes in a word's supplied letters, unless the whole word is supplied.
- A spacing is a space that only one of us has, beside a letter that we both read. A space beside a supplied letter is compared only if we supply the same letters in the same places.
- A line break may fall inside a word, so it agrees with both a space and no space.
- Words that we spell out alike are paired one by one, however much of each we see written. Right beside a misreading, a letter that only one of us sees may be taken for part of the next word.
- A word counts once for each kind of disagreement in it. A run of omitted words counts once, and so does a correction over several words. Moved text is two omissions.
- A habit divides the pair, in the same direction, in two places or more.
- The report shows a line break as `|`, abridges quotations of over 120 characters, and gives up to three examples of a habit.
- Texts of over about 5,000 letters are aligned piece by piece, between phrases that both have once. Where that many letters go by with no such phrase, a long omission or gap may be misplaced. That affects the classification, and never recovery or nesting.
- `--out` replaces an existing file, unless it's one of the two transcriptions. Without it, only the report is printed.
