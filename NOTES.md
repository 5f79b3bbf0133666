# Notes

## Open questions
None.

## Rules that must always hold
1. I get my transcription back from the combined one, byte for byte.
2. The tags of the combined transcription always nest properly.
3. Where I left a gap, any reading of a fitting length that faces it is compatible with it, and no other is.
4. If we see the same letters and expand them differently, neither of us is said to have misread them.
5. Where we only break our lines differently, or carry tags across them differently, we don't disagree.
6. Wherever we do disagree, the report says so.
7. The command never overwrites either of our transcriptions, or our sheet.
8. Gaps elsewhere on the page never hide a disagreement in a passage that we both read. README.md says what counts as such a passage.
9. An expansion that spells just what you see written is never called a misreading or an omission.
10. Nothing is decided that we didn't decide. A choice changes only what it was made for, and choosing a habit never settles any other difference.
11. Choosing one of us on every line of the sheet gives that scholar's text, byte for byte.
12. Whatever we choose, the tags of what's written nest properly.
13. A sheet is refused whole if it has a line that `disputes` wouldn't print for these two texts, apart from its mark.
14. A word that I carry over a line with a hyphen, and that you write whole, is no disagreement if we read the same letters.
15. The hyphen hides no other difference in that word.
16. A difference that's reported by itself is still reported when its word also has a misread letter.
17. What you skip nearby doesn't change how my skip is reported, if we both read three words or more in between that the skipped text doesn't repeat.
18. If our texts are the same but for corrections that only one of us records, neither is said to have misread.
19. If just one of your words at that place is the same as my uncorrected word or one letter away, marking all of it as deleted or added doesn't change which letters are said to be misread.
20. If we both record the deletion of a word, or both its addition, and read it at most one letter apart, we don't disagree about that correction, whatever other words are omitted or expanded beside it. README.md says when two corrections are at different places.

## Other rules
- A letter is a character with its accents, however they were typed, and even if a tag comes between them. A correction of an accent counts for its whole letter.
- A script joins letters into syllables if Unicode gives it a virama, as it does Thai, Tibetan and Khmer. A joiner, or an accent that several scripts share, stays with the letter before it. Nothing but a space ends a syllable early.
- Case counts, and punctuation, abbreviation signs and hyphens that carry no word over are letters too. Direction marks, soft hyphens and zero-width spaces aren't.
- A word that's carried over a line by a hyphen is compared as if it were written whole, even if we both break it there. So it's one place, on the line where it begins, and its break doesn't end a stretch without spaces. Between two gaps, a long one is judged whole, and then each of its lines is, which may show more.
- A gap or an expansion is part of a word on either side of that hyphen, which may itself be inside `<ex>`. Only `-` carries a word over, and a dash of several hyphens stands alone.
- Opening tags may also come between that hyphen and the line's end, as rule 5 asks. It makes no difference which tags the hyphen is in.
- A line may end in LF, CR, CR LF, or Unicode's next-line, line or paragraph separator.
- `&amp;` and `&gt;` are one letter each, and any other `&` stands for itself.
- A fitting length is exactly the number or range of letters that the gap states. Spaces and the supplied letters of a written word don't count.
- Each wholly supplied word of your reading counts as one letter of my gap or as none, whichever fits. It's part of that reading even at its start or end, and its correction is compared with the gap's. That doesn't hold if I have that word there too, written or supplied, or if we both leave the same gap. If I supply another word there, the two are compared, unless the gap needs yours to fit.
- A gap's stated length is from 1 to 10,000, since each lost letter takes memory to align. A greater loss is written `<gap/>`.
- A gap may cover several words, or part of the other scholar's gap. Two equal gaps in the same place agree.
- If we have different words, or different remnants of a word, right beside a gap, and no gap accounts for the difference, the two are compared with each other.
- If I read what you left as a gap, my extra words right beside it count as part of that reading. They're an omission instead if the gap is in a word that either of us corrects, and fits only without them. Your extra words beside it are an omission or a correction, but my reading may be compared with them instead of with the gap.
- If a space parts my gap from my word, and you have a whole word in its place that's one letter away, with other words left to face the gap, the two words are compared as they would be with no gap. The gap is judged against the other words alone, and they're two entries and two spots. But the gap takes the odd letter if it then fits and no letter is left in dispute (`dedi <gap/>` / `dedit Roberto`).
- Those words may be one letter away on the page or as they're spelled out. A line break parts them as a space does, unless all my letters agree and the word may go on. If you have my very word beside the gap, or its letters as two words, that's what it's compared with.
- If a whole expansion of mine is what you have at that place in the word, we differ there only on how much is written, whatever else differs, even a letter right beside it (`pr<ex>e</ex>sens` / `praesens`). Any other expansion that faces written letters is both `letters` and `abbreviation`.
- An expansion doesn't claim letters that we both see written (`Iohan<ex>n</ex>es` / `Johanes`), or that fit a gap which it's joined to. Rules 3 and 4 come first there.
- Expansions aren't otherwise compared where they touch a disputed gap or the letters left over beside it, or are in words that the other scholar omits. Omitting only wholly supplied words is an `abbreviation`.
- Deleted or added text that only one scholar records is a disagreement about the correction, and not the letters, even if it has the letters of the text beside it, unless it's in a word that has a partner. There a letter too many is a misreading (`dua` / `<del>duas</del>`), unless the words are the same without the correction. One correction is what one pair of tags holds, and goes on if they're reopened on the next line.
- If we both record a deletion at the same place, or both an addition, their letters are compared. So are those of a word that one deletes and the other adds, if it's one letter away or two letters in three agree. A word of one or two letters has to be the same, if both corrections hold more than that word.
- A deleted or added gap that only one of us records needs no reading, so a word beside it that's one letter away is compared by itself. If the gap faces a word of its own, it's judged against that word.
- It makes no difference whether `<del>` is inside `<add>` or around it, or whether a correction takes in a word's supplied letters, unless the whole word is supplied.
- A spacing is a space that only one of us has, beside a letter that we both read. A space beside a supplied letter is compared only if we supply the same letters at that place, whatever else differs in the word.
- Two expansions are at the same place if no letter that faces one of the other scholar's comes between them. So `pa<ex>r</ex>uus` / `p<ex>r</ex>uus` is only an omitted "a".
- A line break with no such hyphen may fall inside a word, so it agrees with both a space and no space.
- Words that we spell out alike are paired one by one, however much of each we see written, or together if one `<ex>` holds several. Where two neighbouring words are both misread, a letter of one may be taken for part of the other, and an expansion there may then miss its letters.
- A word counts once for each kind of disagreement in it. A run of omitted words counts once, and so does a correction over several words. Moved text is two omissions.
- A word among the three beside a skip is paired with the one that's spelled out alike or one letter away, and its letters aren't looked for in the skipped text. But if only one of us skips there, and that text has the very word, those are two omissions.
- If each of my words at a place has its like among yours, they're paired, even if I omit words on both sides of them and nothing is corrected.
- Where over 40 letters pass with no space in either text and no line break that we both have, each run of adjoining letters in dispute is a place of its own, with its own quotation, lines and spot. The 40 are visible letters or syllables, of whichever of us has more. Shorter stretches are one place, like a word.
- Such a run may be of any kind, or of several. It takes in a whole gap or syllable, any differing expansion that it adjoins, and the letter on each side of a space that only one of us has. A line break doesn't end it.
- A habit divides the pair, in the same direction, in two places or more.
- The report shows a line break as `|`, abridges quotations of over 120 characters, and gives up to three examples of a habit.
- Texts of over about 5,000 letters are aligned piece by piece, between phrases that both have once. Where that many letters go by with no such phrase, a long omission or gap may be misplaced, and give false misreadings. That never affects recovery or nesting.
- `--out` replaces an existing file, unless it's one of the two transcriptions or the sheet. Without it, nothing is written.
- White space that we both have, with the same tags open, is layout wherever it isn't inside an entry of the report. So it also parts a place from its neighbours when the place ends in a word that differs only in its tags.
- A correction over several words is one entry. If it has several spots, each is a place, and each shows that entry's lines.
- Omitted words take one of their spaces with them, as in their spot. A place is quoted without the white space at its edges, or a hyphen there that carries a word over.
- A line break that would keep a habit from settling a place doesn't count in or beside omitted words, in a reading that faces a gap, or at either end of a file. One that only one of us hyphenates is a different break.
- The rest of how a reading is typed, such as its accents or a tag that's reopened on a new line, goes with that reading.
- If two habits are printed alike, as when they're abridged, they count only if both lines are there with the same mark.
- A sheet's lines may end as a transcription's do. A `?` is no choice, so it may repeat a line that has one. The same choice twice is refused.
- Our own reading is the very next line, even if that begins with `#`, without the white space at its ends. A `|` in it is a letter. A line of the sheet is refused there, since the reading must have been forgotten.
- If only one of us has words at a place, our own reading is parted as those are. If we both have, and part them differently, that follows `layout`, or A if the sheet has no such line.
