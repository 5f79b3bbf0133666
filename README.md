# Two Readings of a Manuscript

`readings` is a command for two scholars who have each transcribed the same handwritten pages. It finds where their transcriptions disagree, and says whether that's about the letters, an abbreviation, damage, the scribe's corrections or the spacing. The scholars then mark their choices on a sheet, and it writes the text that they agree on.

## From two transcriptions to an agreed text
Anna and Bruno have each transcribed four lines of a charter, which are in example/. Run these commands from the project's top folder. The first builds the program, which takes a few minutes.

    stet release -o out/readings

**1. Compare the two texts.** The first scholar is called A, and the second B.

    out/readings compare example/anna.txt example/bruno.txt

The report counts the disagreements, lists the habits that repeatedly divide the pair, and then gives each disagreement. It begins like this:

    SUMMARY
    letters            2
    abbreviation       2
    damage-compatible  1
    damage-conflict    1
    correction         1
    spacing            0

    HABITS
    2 times, letters: A reads "u", B reads "v"
      Nouerint / Noverint
      uniuersi / universi
    2 times, abbreviation: A supplies "rae", B supplies "re"
      p<ex>rae</ex>sentes / p<ex>re</ex>sentes
      p<ex>rae</ex>dicte / p<ex>re</ex>dicte

    DISAGREEMENTS
    letters: A reads "u", B reads "v"
      A, line 1: Nouerint
      B, line 1: Noverint

**2. Make a sheet of what there is to settle.** Each of its lines begins with `?`.

    out/readings disputes example/anna.txt example/bruno.txt > sheet.txt

**3. Mark the sheet.** In a text editor, change a `?` to `A` or `B` to choose that scholar. To give a reading of your own, change it to `=`, and write the reading on the next line. For now, copy the sheet that Anna and Bruno marked:

    cp example/sheet.txt sheet.txt

It looks like this. Places 1, 2, 3 and 6 need no mark, because the choices for the two habits settle them.

    A layout
    B habit letters: A reads "u", B reads "v"
    A habit abbreviation: A supplies "rae", B supplies "re"
    ? 1 letters, lines 1/1: Nouerint / Noverint
    ? 2 letters, lines 1/1: uniuersi / universi
    ? 3 abbreviation, lines 2/2: p<ex>rae</ex>sentes / p<ex>re</ex>sentes
    B 4 damage-compatible, lines 3/3: <gap n="5-7"/> / Burton
    A 5 correction, lines 3/3: <add>et concessi</add> / et concessi
    ? 6 abbreviation, lines 4/4: p<ex>rae</ex>dicte / p<ex>re</ex>dicte
    = 7 damage-conflict, lines 4/4: <gap n="2"/> / quinque
    quin<gap n="3"/>

**4. Write the agreed text.**

    out/readings settle example/anna.txt example/bruno.txt sheet.txt --out agreed.txt

That prints `Places settled: 7 of 7`, and agreed.txt now holds this:

    In nomine d<ex>omi</ex>ni amen. Noverint universi
    p<ex>rae</ex>sentes q<ex>uo</ex>d ego Iohannes <del>filius
    Roberti</del> de Burton dedi <add>et concessi</add>
    p<ex>rae</ex>dicte ecclesie quin<gap n="3"/> acras terre.

## The commands
| Command | What it does |
|-|-|
| `compare A B` | It prints the report. With `--out FILE`, it also writes a combined transcription, which has both readings wherever they differ. |
| `recover FILE A` | It prints the text of scholar `A`, or of `B`, from a combined transcription, exactly as they wrote it. |
| `disputes A B` | It prints a sheet to mark. |
| `settle A B SHEET` | It says what's still open. With `--out FILE`, it also writes the text with the choices made. |
| `layers FILE` | It shows what's visible on the page apart from what the editor supplied. |

The exit code is 0 whether or not the scholars agree, 1 for malformed tags or a refused sheet, 2 for a wrong argument or an unreadable file, and 3 if the output couldn't be written.

## Writing a transcription
A transcription is UTF-8 text. Tags may cross lines, and have to nest. Write a literal `<` as `&lt;`.

| Tag | Meaning |
|-|-|
| `d<ex>omi</ex>n<ex>u</ex>s` | The page has "dns", and the editor supplied the rest. `<ex>` holds no other tag. |
| `<del>…</del>`, `<add>…</add>` | The scribe deleted or added this. |
| `<gap n="3"/>`, `<gap n="3-5"/>`, `<gap/>` | Three letters are unreadable, or three to five, or one or more. |

## Kinds of disagreement
| Kind | The scholars |
|-|-|
| `letters` | see different letters, or one omits some. |
| `abbreviation` | expand the same letters differently, or differ on how much of the same word is written. |
| `damage-compatible` | differ on what's legible, and each gap fits what faces it. |
| `damage-conflict` | have a gap that's too long or too short for what faces it. |
| `correction` | differ on what the scribe deleted or added. |
| `spacing` | divide the words differently. |

A word may show several kinds. `Ioh<ex>ann</ex>es` against `Johannes` is `letters` for I and J, and `abbreviation` for the "ann" that one supplies and the other sees written. A gap's length counts visible letters, and a wholly supplied word such as `<ex>et</ex>` counts as one letter or none, whichever fits.

## What is proved, and what is only tested
The compiler proves the rules in the next three lists, for every input and every run that finishes. Anything else is only tested, on chosen and generated texts.

**It's proved that your text is kept.**
- Reading a transcription keeps every byte, and accepts it only if its tags nest.
- However the two texts are aligned, combining and then recovering gives each scholar exactly their bytes. The combined tags nest, and none crosses the edge of a reading.
- No file is written but the one that `--out` names, and only once it's been found to be neither transcription, nor the sheet.

**It's proved that the same letters aren't called misread.**
- If two transcriptions have the same visible letters and gaps from start to end, neither is reported for `letters` or damage, however they're expanded. They may be the same as typed, or once every word that a hyphen carries over is joined up.
- If they differ anywhere, less is proved: two words that have been paired get no `letters` or damage if they have the same visible letters, or are spelled out alike. Pairing the words, and deciding which line-end hyphens are letters, are only tested.

**It's proved that settling follows your choices.**
- Where you choose a scholar, that scholar's reading stands.
- A layout or a place with no choice stays as it was. The one exception is a place where you chose the same scholar for every difference that was found in it. A difference that wasn't found is then settled with the rest.
- Choosing one scholar for every place and for the layout gives the bytes of that scholar's text.
- Whatever sheet is accepted, the settled tags nest.
- `settle` gives no result and saves nothing unless it has accepted the whole sheet.

**No proof says that a disagreement is found.** That's only tested, and so are the steps around the proved ones:
- Tests check that visible letters are told from supplied ones, and that the words which hyphens carry over are found and joined.
- They check that the places are found, the sheet's marks are read, a bad sheet is refused, and a reading of your own is put in.
- They check that `settle` is handed each scholar's text unchanged, and writes no spot once everything is settled.
- They check the printing of the report, and the writing of the result as text.

**What `--out` saves is checked on every run.** Before the text is saved, it's read back as `recover` would read it, and its tags have to nest. After `compare`, it has to give back the very bytes of both files. After `settle`, it has to give back each scholar's text with the choices in it. It's proved that nothing is saved without being read back. That the file then holds just that text is only tested.

**These rules are only tested.** Their known exceptions are under [Limits](#limits).
- Gaps are compatible with just the readings that fit. A slow model of the rules above judges generated texts and true copies of a line. It allows either answer only where a passage that's mostly the same disagrees with the gaps, and planted passages test those cases.
- An expansion that spells what the other scholar sees written is no misreading or omission.
- A gap fits just if some count of its reading's wholly supplied words does.
- A gap of the wrong length, and a word beside it that's one letter away, are reported as each would be alone.
- In a long stretch without spaces, each run in dispute has its own entry, lines and spot.
- Gaps elsewhere on a page hide no disagreement, on generated pages and books. Overlapping gaps are judged alike in a long text and a short one.
- A run of omitted words is one disagreement, and the words around it are paired with themselves. If each scholar skips something, both skips and the passage between them are reported as they are alone.
- A correction that only one scholar records makes no misreading, and changes none in the word beside or around it.
- A corrected word and its partner are reported as they are alone, and so is what lies beside them. Marking all of a word doesn't change which letters are misread, and a correction that both record, at most one letter apart, isn't disputed.
- Each word whose letters, expansions or corrections differ is reported, and no such difference hides another in its word. Line breaks, invisible marks and the typing of accents make no disagreement.
- A word that a hyphen carries over is reported just as the whole word would be, except that between two gaps a long one may show more. Hyphens hide no misreading there, and no way of breaking the lines around hyphens is a disagreement. A habit doesn't settle a misread word that's carried over differently, unless `layout` agrees.
- In thirteen scripts that join letters, dividing a syllable is no misreading, and doesn't change the gap that it fits.
- The same letters get a `spacing` just if they're divided differently, and words that are divided alike get none for how they're expanded. Beside a misreading, a `spacing` may be only one way to account for the difference, as in `terre ide` against `terres de`.
- The sheet's lines and its refusals are right. With no choice, `settle` writes what `compare` does, and no mixture of choices runs two words together.
- The other classifications, the habits and the printed report are right, and `--out` never leaves half a file.

## The fine rules
You don't need these to get started. NOTES.md has the rules that must always hold, and some that are finer still.

### Settling disputes
`disputes` prints a sheet with a line for the layout, for each habit and for each place. A place is a spot that holds a disagreement. White space that both scholars have there, between entries and with the same tags open, is layout, and parts two places. Change a `?` to make a choice:

    A layout
    B habit letters: A reads "u", B reads "v"
    ? 1 letters, lines 1/1: Nouerint / Noverint
    A 2 letters, lines 2/2: et concessi / (nothing)
    = 3 letters, lines 2/2: xii / vii
    <gap n="1"/>ii

| Line | Mark | What it decides |
|-|-|-|
| a place | `A`, `B` | That scholar's whole reading stands there, with its line breaks. |
| a place | `=` | The next line replaces what's quoted. It can't be blank, and has to leave the same tags open. |
| a habit | `A`, `B` | A place with no choice takes that scholar's reading, if every difference in it is a habit that's marked for them. If a line is broken differently inside it, `layout` has to be marked for them too. |
| `layout` | `A`, `B` | That scholar's layout stands everywhere outside the places. |

A line break inside a place is a difference like any other, so the habit u/v doesn't settle `ui | lla / villa` unless `layout` agrees with it, and the same goes for `ui- | lla / villa`. A break that only one scholar has beside a place, as in a text without spaces, isn't layout. It goes with that scholar's reading, though the sheet doesn't quote it.

Lines may be left out or reordered. Blank ones, and those that begin with `#`, are skipped. `settle` prints how many places are settled, and the lines for the layout and the places that are still open. Its `--out` keeps those in spots, and with nothing open it's an ordinary transcription.

The whole sheet is refused for a line that `disputes` wouldn't print for these two texts, any other mark, a second choice for a line, or a bad reading. So an edit to a text may need a new sheet.

### The combined transcription
Agreed text appears once, and each disputed spot has both readings:

    de <app type="damage-compatible"><rdg wit="A"><gap n="5-7"/></rdg><rdg wit="B">Burton</rdg></app> dedi

A spot usually holds whole words. Where over 40 letters pass with no space in either text and no line break in both, each run of letters in dispute has its own spot, and its own entry in the report. A break after a hyphen that carries a word over doesn't count there.

A spot of type `layout` is no disagreement. It keeps a difference in line breaks and their hyphens, or in how the same thing was typed, so that recovery is exact. A tag that would cross a spot's edge is closed there and reopened, as in `<del continued="yes">`, and `recover` joins it up again.

### Expansions
An expansion's place is counted from the start of its word, which matters if a doubled letter is single in the other text. `t<ex>er</ex>ra` against `tera` is an omitted "r", but in `lit<ex>tera</ex>` against `litera` the "t" is shared, and "era" is listed as omitted.

### A hyphen at a line's end
A `-` that follows part of a word and ends a line shows that the word goes on in the next line. Tags and spaces may come between it and the line's end. The word is compared as if it were written whole, and quoted as it was typed. So `con-`, with `cessi` on the next line, is:

| Against | Reported as |
|-|-|
| `concessi`, whole or broken anywhere, with or without a hyphen | nothing, since it's layout |
| `con cessi` | `spacing` |
| `<gap n="8"/>` | `damage-compatible` |
| `consessi` | `letters`, for the "c" and "s" alone |

A hyphen inside a line is a letter, and so is one that stands alone or has no word on the next line. If the other scholar has such a hyphen at the same place, as in `Saint-Denis`, the one at the line's end is a letter too, and they agree. `layers` shows every hyphen as it was typed.

### Scripts that join letters
In Devanagari, and the other scripts that join consonants and vowel signs into syllables, **each consonant, vowel, virama or other sign is one letter,** and counts as one towards a gap's length. So `त्स` fits `<gap n="3"/>`, and so does `राम`. A space, a line break, an expansion or a correction may come inside a syllable: `तत् सत्` against `तत्सत्` is `spacing`, and `र<ex>ाम</ex>` against `राम` is `abbreviation`. A misreading is quoted in whole syllables.

### Between two skips
If each scholar skips something, what both read in between is paired with itself, and each skip is one omission. The rule is that **three words in a row are a passage,** even if they're misread or abbreviated. In a text without spaces it takes twelve letters. Where there's a choice, shared words count for a pairing, and skips and different words against it.

### A corrected word and its like
Two words at the same place are partners if they're the same, one letter away, spelled out alike, or a remnant and a gap that fit. They're compared with each other, whichever scholar marks a correction on all or part of them, and what lies beside them is reported as it is alone. So `duas` against `<del>duos</del> acras` is a misread "a", a `correction` and an omitted "acras". Words that are the same but for corrections that only one scholar records come first: `x<del>i</del>ii` against `xii`, and `duas` against `<del>duos</del> duas`, are each one `correction`.

If two words could be the partner, the rule is that **the one that's marked alike is taken, and then the one that's the same.** After that it's the one whose letters line up best. If none is that close, a correction that only one scholar records is set aside wherever that leaves fewer letters misread.

### Between two gaps
If A leaves a gap before a passage and B leaves one after it, each gap could be hiding what the other scholar read. The rule is that **a passage is compared like any other if more than half of its words are the same.** Otherwise the gaps are taken to overlap, and are compatible. Words are the same if at most one letter in four differs, or if they're spelled out alike, and a run of words that one scholar skips counts as three at most. What a gap leaves of a word is judged like a word, but it counts for neither side if it only matches the start or the end of the word that it faces. Where only one scholar leaves gaps, a reading that fits them all stays compatible.

### Beside a gap
A gap's length is only an estimate. So if the word beside it is one letter away from the other scholar's (changed, added or dropped), the two words are compared by themselves, and the gap is judged against the rest: `<gap n="9"/> xii` against `ecclesie vii` is a conflict and a misread "x". The gap takes the odd letter only if it then fits and nothing is left in dispute, as in `dedi <gap/>` against `dedit Roberto`.

## Limits
Two texts can't always show what happened, and in these cases the program may mislead you. As in the report, ` | ` stands for a line break.

### Limits of the sheet
- **A mistyped line of the sheet can be written into the agreed text.** If you forget the reading after a `=`, the next line of the sheet is refused there only if it's exact. With a space at its end, or the mark `b`, it's taken for your reading, and `settle` writes `dedi b 2 letters, lines 1/1: uilla / villa in …`. So check the line after each `=`.
- A reading of your own may be `<ex></ex>`, though that's blank.
- A line holds only what it shows, so an old sheet is still accepted after an edit in the abridged middle of a long reading. Its choice then puts the edited words in the agreed text.
- A habit also settles any difference in its place that wasn't reported, such as the first two in the next list.

### Limits with expansions
- A space beside an expansion isn't compared if the other scholar sees those letters written. `<ex>con</ex>cessi` against `con cessi` is only an `abbreviation`, even if a hyphen carries the first over a line.
- Expansions that touch a disputed gap aren't compared. `d<ex>omi</ex><gap n="2"/>` against `d<ex>eca</ex>ni` is only `damage-compatible`.
- An accent that's typed as a character of its own after `</ex>` goes with the last written letter. After `caf<ex>e</ex>` it lands on the "f", which gives `letters` against `caf<ex>é</ex>`. So type it inside the tag.
- Where two neighbouring words are both misread, a letter of one may be taken for part of the other. An expansion there may then miss the letters that it spells, which are listed as misread or omitted.

### Limits with hyphens
- A hyphen that carries a word over may be taken for a letter if the other scholar has a hyphen or a dash nearby, with only supplied or omitted letters in between. That gives false misreadings, and may leave the dash unreported. `Vil- | leneuve` against `Vil<ex>le</ex>-neuve` lists both hyphens as misread, and `dedi con- | cessi deo` against `dedi - deo` lists "con" and "cessi" as two omissions.
- An expansion that takes in a compound's hyphen is called an omission if the other scholar's line ends at that hyphen. `Saint- | Denis` against `S<ex>aint-</ex>Denis` lists "aint" as omitted.
- A hyphen that both scholars have at a line's end may be listed as misread, if it follows an expansion in one text and stands alone in the other. That can only happen if the texts also differ in a letter or a gap somewhere.

### Limits between skips
- Anything shorter is paired only if that leaves the fewest letters in dispute. Otherwise it's compared with the skipped text, which gives false misreadings.
- If the passage comes again in the skipped text, or the two skips share another, that may be paired instead.
- A passage's first or last word may be taken for part of a skip if more than one of its letters is misread.
- Between skips of over about 2,000 words each, or as many letters without spaces, a passage of a few lines may be missed.

### Limits with corrections
- The wrong partner may be taken. `duas` against `<del>duas</del> duos` is a misread "a", though the deleted word is the same.
- A corrected word that's two letters away or more may be set aside, and the other scholar's copy of it compared with a neighbour. So may any in a text without spaces, or where over about 500 words of each go by with none shared.
- Two words that together are one letter away may be the partner, as in `quod` against `<del>quo</del> de`, which then gives a `spacing`.
- If both scholars have other words there, or a gap, a word that only one corrects is compared just as it would be uncorrected, with the limits between skips and with gaps.
- Rarely, marking a word still changes which letters are said to be misread. That happens where a gap could hide those letters, as in `de` against `<gap/> <del>d</del>`, or where a neighbour has them too or is itself corrected.
- Two corrections are at different places if a passage of three words comes between them, or text in which over three letters in four agree.
- Rarely, a correction that both scholars record is disputed because of what's omitted beside it. That happens where the two omissions are mostly the same text, as in `xii <del>de</del>` against `<del>d</del> xii`, or where the word's letters run into a neighbour's.
- That's less rare if the corrected word is wholly supplied, above all beside another such word. Wholly supplied words in a row are paired in order, whatever their corrections.
- `<del>acras</del>` against `ac<ex>ras</ex>` rightly says that B marks no correction, but also says "B has nothing".
- If each scholar records a deleted gap at a different place, the gaps are taken to cover the shared words in between. That's so in `ego <del><gap/></del> de burton dedi duas acras de terre` against `ego de burton dedi duas acras de <del><gap/></del> terre`. Rarely, such words are listed as two omissions.

### Limits with gaps
- A misreading goes unreported in a passage that's half different or more, such as `<gap/> dedi xii <gap/>` against `<gap/> dedi vii <gap/>`. The whole passage is listed as `damage-compatible`. Text without spaces is judged a line at a time, so there it can go unreported just because the lines are broken differently, and the whole passage between a `<gap/>` of each scholar may be one `damage-compatible`. That's only so for line breaks with no hyphen. Lines that end in hyphens show all that one long line would.
- If the gaps do overlap, and the words facing them happen to be mostly the same, those words are compared, even if a gap then doesn't fit. That's common in litanies and other formulas. Very rarely, a few letters that agree by chance there give a `spacing`.
- A gap that fits isn't made into a conflict for the sake of a single word. Nor is it for fewer than about ten words a gap, if the gaps also fit around other shared words, as when each scholar lost a different copy of a formula.
- If a scholar skips words right beside the other's gap, what they read for the gap may be compared with the skipped words. So may it if the few words in between come again in the skipped ones.
- A lone short word between two of one scholar's gaps may be paired with another that's spelled out alike in what they hide. That gives a false `abbreviation`, and very rarely a conflict.
- A word beside a gap isn't kept apart from it if the word differs by more than one letter. A gap of the wrong length may then be taken to cover part of the word, so that it seems to fit and the wrong letters are named, as in `<gap n="9"/> sex` against `ecclesie duo`. The same goes for a word that's joined to the gap.
- If both scholars leave a gap in a word, the entry doesn't say who reads more of it. `filius <gap/>` against `filius Rob<gap/>` only says that each leaves a gap, though it quotes both readings.

### Limits with long texts
- Texts of over about 5,000 letters are aligned piece by piece, between phrases that each has just once. Where that many letters go by with no such phrase, a long omission or gap may be misplaced, and give false misreadings. That never affects recovery or nesting.
- So one skipped charter can spoil a very formulaic book. Among 1,000 copies of a charter that differ only in five words, it gives over 2,000 false misreadings. Among 100 copies it's rightly one omission.
- One test plants 20,000 differences in a book of 200,000 words, which takes about 3 seconds to compare, and as long to settle with a choice for every place. If one text carries words over and the other has hyphens as letters, it's aligned twice, which takes about 5 seconds and twice the memory. Unrelated or wholly repetitive texts are some 20 times slower, and unrelated ones with many gaps or expansions up to five times slower again. Corrections that differ take longer too: the book takes about 30 seconds if each scholar records one of their own after every third word.

## Finding your way in the code
src/main.stet reads and writes the files, and no other module does. A comparison goes through these steps, which collate.stet runs from the second to the fifth:

1. markup.stet reads the tags, and layers.stet parts the visible signs from the supplied letters.
2. hyphens.stet joins the words that are carried over a line.
3. align.stet lines the visible signs up in *columns*. align/passes.stet lists its passes in order, and align/recording.stet decides whether only one scholar records a correction.
4. unspaced.stet divides long stretches without spaces, and pairings.stet cuts the columns into *pairings*, which are usually one word of each scholar.
5. classify.stet says what differs in each pairing, with a module in classify/ for each kind.
6. report.stet prints the report. merge.stet cuts both texts into *segments*, which weave.stet makes into the combined transcription.

For settling, places.stet finds the places, sheet.stet prints and reads the sheet, and settling.stet makes the choices.

A module's tests are beside it, those of the whole command are in src/main.tests and src/end_to_end/, and the scripts in test/ give books to the built program. Before you commit a change, run `stet prove --thorough` and `stet test --thorough --scripts`.
