# Notes
"I" and "you" are the two scholars. Where a rule has known exceptions, it points to those limits in README.md.

## Open questions
None.

## Rules that must always hold
1. I get my transcription back from the combined one, byte for byte.
2. The tags of whatever is written nest properly, whatever we choose.
3. Where I left a gap, any reading of a fitting length that faces it is compatible with it, and no other is. See the limits with [gaps] and [long texts].
4. If we see the same letters and expand them differently, neither of us is said to have misread them. See the limits with [hyphens], and the one about accents under [expansions].
5. Where we only break our lines differently, carry tags across them differently, or carry a word over with a hyphen, we don't disagree. See the limits with [hyphens].
6. Wherever we do disagree, the report says so. A misread letter or a line-end hyphen hides no other difference in its word, and gaps elsewhere on the page hide none in a passage that we both read. README.md says what counts as such a passage. See the limits with [expansions], [hyphens] and [gaps], and the one about deleted gaps under [corrections].
7. The command never overwrites either of our transcriptions, or our sheet.
8. An expansion that spells just what you see written is never called a misreading or an omission. See the limits with [expansions] and [hyphens].
9. Nothing is decided that we didn't decide. A choice changes only what it was made for, and choosing a habit never settles any other difference. See the limits of [the sheet].
10. Choosing one of us on every line of the sheet gives that scholar's text, byte for byte.
11. A sheet is refused whole if it has a line that `disputes` wouldn't print for these two texts, apart from its mark. See the limit about a mistyped line under [the sheet].
12. What you skip nearby doesn't change how my skip is reported, if we both read three words or more in between that the skipped text doesn't repeat. See the limits between [skips].
13. If our texts are the same but for corrections that only one of us records, neither is said to have misread. See the limit about deleted gaps under [corrections].
14. If just one of your words at that place is the same as my uncorrected word or one letter away, marking all of it as deleted or added doesn't change which letters are said to be misread. See the limits with [corrections].
15. If we both record the deletion of a word, or both its addition, and read it at most one letter apart, we don't disagree about that correction, whatever other words are omitted or expanded beside it. See the limits with [corrections], which also say when two are at different places.

[the sheet]: README.md#limits-of-the-sheet
[expansions]: README.md#limits-with-expansions
[hyphens]: README.md#limits-with-hyphens
[skips]: README.md#limits-between-skips
[corrections]: README.md#limits-with-corrections
[gaps]: README.md#limits-with-gaps
[long texts]: README.md#limits-with-long-texts

## Other rules
### Letters
- A letter is a character with its accents, however they were typed, and even if a tag comes between them. A correction of an accent counts for its whole letter.
- A script joins letters into syllables if Unicode gives it a virama, as it does Thai, Tibetan and Khmer. A joiner, or an accent that several scripts share, stays with the letter before it. Nothing but a space ends a syllable early.
- Case counts, and punctuation and abbreviation signs are letters too. Direction marks, soft hyphens and zero-width spaces aren't.
- `&amp;` and `&gt;` are one letter each, and any other `&` stands for itself.

### Lines, hyphens and spaces
- A line of a transcription or a sheet may end in LF, CR, CR LF, or Unicode's next-line, line or paragraph separator.
- A line break with no hyphen may fall inside a word, so it agrees with both a space and no space.
- A word that a hyphen carries over is one place, on the line where it begins, even if we both break it there. Between two gaps, a long one is judged whole, and then each of its lines is.
- A gap or an expansion is part of a word on either side of that hyphen. It makes no difference which tags the hyphen is in, even `<ex>`. Only `-` carries a word over, and a dash of several hyphens stands alone.
- A spacing is a space that only one of us has, beside a letter that we both read. A space beside a supplied letter is compared only if we supply the same letters at that place, whatever else differs in the word.
- The 40 letters of a long stretch without spaces are visible letters or syllables, of whichever of us has more. A shorter stretch is one place, like a word.
- A run in dispute there may be of any kind, or of several. It takes in a whole gap or syllable, any differing expansion that it adjoins, and the letter on each side of a space that only one of us has. A line break doesn't end it.

### Gaps
- A gap's stated length is from 1 to 10,000, since each lost letter takes memory to align. A greater loss is written `<gap/>`.
- A fitting length is exactly the number or range that the gap states, and spaces don't count. A gap may cover several words, or part of the other scholar's gap. Two equal gaps in the same place agree.
- A wholly supplied word is part of your reading of my gap even at its start or end, and its correction is compared with the gap's. That doesn't hold if I have that word there too, written or supplied, or if we both leave the same gap. If I supply another word there, the two are compared, unless the gap needs yours to fit.
- If we have different words, or different remnants of a word, right beside a gap, and no gap accounts for the difference, the two are compared with each other.
- If I read what you left as a gap, my extra words right beside it count as part of that reading. They're an omission instead if the gap is in a word that either of us corrects, and fits only without them. Your extra words beside it are an omission or a correction.
- My word is compared apart from my gap only if a space parts them, and you have a whole word in its place, with other words left to face the gap. The word and the gap are then two entries and two spots. A deleted or added gap that only I record needs no words to face it, but if it has a word of its own, it's judged against that.
- Those two words may be one letter away on the page or as they're spelled out. A line break parts mine from the gap as a space does, unless all my letters agree and the word may go on. If you have my very word beside the gap, or its letters as two words, that's what it's compared with.

### Expansions
- If a whole expansion of mine is what you have at that place in the word, we differ there only on how much is written, whatever else differs, even a letter right beside it (`pr<ex>e</ex>sens` / `praesens`). Any other expansion that faces written letters is both `letters` and `abbreviation`.
- An expansion doesn't claim letters that we both see written (`Iohan<ex>n</ex>es` / `Johanes`), or that fit a gap which it's joined to. Rules 3 and 4 come first there.
- Expansions aren't otherwise compared where they touch the letters left over beside a disputed gap, or are in words that the other scholar omits. Omitting only wholly supplied words is an `abbreviation`.
- Two expansions are at the same place if no letter that faces one of the other scholar's comes between them. So `pa<ex>r</ex>uus` / `p<ex>r</ex>uus` is only an omitted "a".
- Words that we spell out alike are paired one by one, however much of each we see written, or together if one `<ex>` holds several.

### Corrections
- One correction is what one pair of tags holds, and goes on if they're reopened on the next line.
- Deleted or added text that only one of us records is a disagreement about the correction, and not the letters, even if it has the letters of the text beside it. But in a word that has a partner, a letter too many is a misreading (`dua` / `<del>duas</del>`), unless the words are the same without the correction.
- If we both record a deletion at the same place, or both an addition, their letters are compared. So are those of a word that one deletes and the other adds, if it's one letter away or two letters in three agree. A word of one or two letters has to be the same, if both corrections hold more than that word.
- It makes no difference whether `<del>` is inside `<add>` or around it, or whether a correction takes in a word's supplied letters, unless the whole word is supplied.

### Omissions
- A word among the three beside a skip is paired with the one that's spelled out alike or one letter away, and its letters aren't looked for in the skipped text. But if only one of us skips there, and that text has the very word, those are two omissions.
- If each of my words at a place has its like among yours, they're paired, even if I omit words on both sides of them and nothing is corrected.

### The report
- A word counts once for each kind of disagreement in it. Moved text is two omissions.
- A correction over several words is one entry. If it has several spots, each is a place on the sheet, and each shows that entry's lines.
- A habit divides the pair, in the same direction, in two places or more.
- The report abridges quotations of over 120 characters, and gives up to three examples of a habit.

### Settling and saving
- `--out` replaces an existing file, unless rule 7 forbids it.
- White space that's layout also parts a place from its neighbours when the place ends in a word that differs only in its tags.
- Omitted words take one of their spaces with them, as in their spot. A place is quoted without the white space at its edges, or a hyphen there that carries a word over.
- A line break that would keep a habit from settling a place doesn't count in or beside omitted words, in a reading that faces a gap, or at either end of a file. One that only one of us hyphenates is a different break.
- The rest of how a reading is typed, such as its accents or a tag that's reopened on a new line, goes with that reading.
- If two habits are printed alike, as when they're abridged, they count only if both lines are there with the same mark.
- A `?` is no choice, so it may repeat a line that has one. The same choice twice is refused.
- Our own reading is the very next line, even if that begins with `#`, without the white space at its ends. A `|` in it is a letter.
- If only one of us has words at a place, our own reading is parted as those are. If we both have, and part them differently, that follows `layout`, or A if the sheet has no such line.
