# Reviews

## 2027-01-08, of a4b3bcf
In the inputs, `⏎` is a line break. "Rule" means one of the numbered rules in NOTES.md.

### What was tried
- About 170 pairs and sheets by hand: hyphens beside tags, gaps, dashes, accents and compound names, empty files, and each kind of mark.
- 23,000 generated pairs, against the same words written whole, and 8,000 with and without a second difference in the word. These found the bugs below.
- 22,000 generated pairs through `disputes` and `settle`, with and without spaces. Nothing panicked, one scholar's choices gave that scholar's bytes, and no mixture of choices left a stray hyphen.
- `--out` onto an input by other paths and through `/dev/stdout`, a full disk, a combined file cut short or given as a transcription, and a stale sheet. Each was refused.
- Fifteen shapes of long text, up to 60,000 words, such as one hyphenated word, all supplied, or full of gaps. None took 2 seconds.

### Bugs, worst first
**1. A misread letter hides a spacing beside an expansion, and a habit then settles it unseen.**

    A: <ex>con</ex> firmaui in uilla
    B: <ex>con</ex>firmavi in villa

- Right: two `letters` for u/v, and a `spacing` (rule 6). Both supply the same letters in the same place, and both read the "f" beside the space. The `spacing` is reported if B has `firmaui`, or if neither has the `<ex>`. So the sheet `B habit letters: A reads "u", B reads "v"` should leave the first place open (rule 10).
- Seen: only the two `letters`. With that sheet, `settle` prints "Places settled: 2 of 2" and writes `<ex>con</ex>firmavi in villa`. A's word division is gone, though nobody was shown it as a dispute.
- The spacing is also lost in `uirum <ex>que</ex>` / `virum<ex>que</ex>`, in `<ex>con</ex>-⏎firmaui` / `<ex>con</ex> firmavi`, and where another expansion differs, as in `<ex>et</ex> nou<ex>er</ex>it` / `<ex>et</ex>nou<ex>e</ex>it`.

**2. A hyphen that carries a word over is taken for a letter if the other scholar has a hyphen or a dash somewhere else nearby.** That gives false misreadings.

Right: each pair is reported as it is with A's word written whole, since B has no hyphen at the same place in the word (rules 9 and 14, and README.md). The third column is what the program itself gives then.

| A | B | Right | Seen |
|-|-|-|-|
| `dedi suo-⏎rum et` | `dedi su<ex>orum</ex> - et` | `abbreviation`, and `letters` for B's dash | `letters` for A's "o", `letters` for A's "rum", an `abbreviation` and a `spacing`. B's dash isn't reported. |
| `dedi eo-⏎rum et` | `dedi eo<ex>rum</ex> - et` | the same | those, and `letters: A reads "-", B reads nothing` |
| `de Vil-⏎leneuve xii` | `de Vil<ex>le</ex>-neuve xii` | `abbreviation`, and `letters` for B's hyphen | those, and `A reads "-", B reads nothing` |
| `de Sa-⏎<ex>int-</ex>Denis` | `de Saint-Denis` | `abbreviation` alone | that, and `letters: A reads "-", B reads nothing` |
| `dedi con-⏎cessi deo` | `dedi - deo` | one `letters`, "concessi" against "-" | two omissions, "con" and "cessi". B's dash isn't reported. |

**3. An expansion that takes in a compound's hyphen is called an omission, if the other scholar's line ends at that hyphen.**

    A: de Saint-⏎Denis
    B: de S<ex>aint-</ex>Denis

- Right: `abbreviation` alone, as when A has `Saint-Denis` on one line. B's expansion spells just what A sees written (rule 9), and a line break is no disagreement (rule 5).
- Seen: `letters: A reads "aint", B reads nothing`, and `abbreviation: A supplies nothing, B supplies "aint-"`.

### For the owner to decide
README.md or NOTES.md admits each of these. Each was tried, and could hurt.

1. **In a text without spaces, keeping the scribe's lines can hide every misreading between two gaps,** even if each line ends in a hyphen. That's at odds with rule 15, and with the ticket's "The hyphen hides no other difference".

       A: ego<gap/>dedietconcessideoet-⏎ecclesiesanctemariexii-⏎acrasterreinuilladeburton
       B: egoiohannesdedietconcessideoetecclesiesanctemarieviiacrasterreinuilla<gap/>burton

   This is one `damage-compatible`. With A on one line, x/v is reported. In 3,000 letters with 30 misreadings, all 30 were reported with A on one line, and none with A in lines of 30 letters, hyphenated or not.
2. **A short passage between two gaps hides a misread number.** `ego <gap/> dedi xii acras terre` / `ego Iohannes dedi vii <gap/>` is only `damage-compatible`.
3. **A space beside an expansion isn't compared if the other scholar sees those letters written.** `<ex>con</ex>cessi` / `con cessi` is only an `abbreviation`, and choosing that habit decides the word division too. `<ex>con</ex>-⏎cessi` gets no `spacing` there either.
4. **A sheet is still accepted after an edit in the abridged middle of a long reading.** A word was changed in a run of 23 that B omits, and the old sheet's `A` put the new word in the agreed text.
5. **A gap of the wrong length can seem to fit.** `<gap n="9"/> sex` / `ecclesie duo` is `damage-compatible`, and "sex" against "uo".
6. **A blank line after a hyphen makes it a letter,** as when a word runs over a page. `con-⏎⏎cessi` / `concessi` is `letters`.

## 2027-01-08, a second review, of 5354feb
The code is as in the review above. This one looked elsewhere, and leaves hyphens aside.

### What was tried
- About 180 pairs and sheets by hand: corrections, gap against gap, readings of our own, and scripts other than Latin.
- 12,000 generated lines with two differences a word or two apart, against each difference alone.
- 10,000 with one difference, with and without spaces, and then with u/v, with other line breaks, and with our own reading at every place.
- About 75 long pairs, up to 100,000 words: moved and skipped pages, lost leaves, a page against a book, abbreviated against written out, and deeply nested tags. The slowest took 16 seconds.
- Nothing panicked, so every text that was saved passed the check that it gives both scholars' back.

### Bugs, worst first
**1. A misread letter hides a moved expansion, or a supplied word's deletion, and a habit then settles it unseen.** It's like bug 1 above, but loses other kinds than `spacing`.

| A | B | Not reported |
|-|-|-|
| `pa<ex>r</ex>uus in uilla` | `p<ex>r</ex>avus in villa` | `abbreviation: A supplies "r", B supplies it elsewhere` |
| `<del><ex>non </ex></del>uult in uilla` | `<ex>non </ex>vult in villa` | `correction: A marks a deletion, B marks no correction` |

- Right: that entry too (rule 6), which the program gives if B has "u" in that word. So the sheet `B habit letters: A reads "u", B reads "v"` should leave the first place open (rule 10).
- Seen: only u/v. With that sheet, `settle` prints "Places settled: 2 of 2". A's "paruus" has become another word, "pravus", and the "non" that A saw struck out stands.

**2. If each scholar skips something, the text that both have in between is reported as misread.** Here B skips a line, and A skips the next but one.

    A: dedi concessi et hac presenti carta mea confirmaui⏎deo et ecclesie sancte Marie et monachis⏎duas acras terre
    B: deo et ecclesie sancte Marie et monachis⏎pro salute anime mee et antecessorum meorum⏎duas acras terre

- Right: two omissions, as each is reported alone, and the line "deo … monachis" agreed. README.md says "A run of omitted words is one disagreement, and the words around it are paired with themselves."
- Seen: no omission, but 19 false misreadings such as "dicon" against "oetec", and a false habit of `spacing`. The shared line is in dispute twice, in different places, so no choice of A or B on the sheet gives the four lines.
- In English prose, with ten words skipped by each and ten shared between, 44 of 100 pairs had more than the two entries. With 100 skipped by each and 60 shared, all 100 did, with up to 130 entries. These have no gap, and are far below 5,000 letters.
- One word each is enough. `pro salute <add>anime</add> mee et meorum` / `pro salute mee et <add>antecessorum</add> meorum` should be two `correction`s, but has two `letters` and a `spacing`, and says that A omits "mee et".

**3. A correction that only one scholar records gives a false misreading, or garbles a real one.** NOTES.md says that it's "a disagreement about the correction, and not the letters".

| A | B | Right | Seen, besides a `correction` |
|-|-|-|-|
| `dedi x<del>i</del>ii acras` | `dedi xii acras` | `correction` alone | `letters: A reads "i", B reads nothing` |
| `dedi terra<del>rum</del>m deo` | `dedi terram deo` | the same | `letters: A reads "m", B reads nothing` |
| `antecessoru⏎m duas` | `antecessorum <add>meorum</add> duas` | the same, as with A on one line (rule 5) | `letters: A reads nothing, B reads "m"` |
| `in uilla de` | `in <del><gap n="3"/></del> villa de` | `correction`, and u/v | `A reads nothing, B reads "v"`, and a `damage-conflict` |
| `dedi xii acras` | `dedi <del><gap/></del> vii acras` | `correction`, and x/v | `A reads nothing, B reads "v"`, and `damage-compatible`. A's "x" isn't named. |

**4. In Devanagari, a space, a line break or `<ex>` inside a syllable makes a misreading.** Dividing words at a conjunct is ordinary in Sanskrit.

| A | B | Right | Seen |
|-|-|-|-|
| `तत् सत्` | `तत्सत्` | `spacing` | `letters: A reads "त्स", B reads "त्स"`, which are the same, and no `spacing` |
| `तत्⏎सत्` | `तत्सत्` | nothing (rule 5) | the same `letters` |
| `र<ex>ाम</ex> गच्छति` | `राम गच्छति` | `abbreviation` alone (rule 9) | that, and `letters: A reads "र", B reads "राम"` |

In Latin letters, an accent (U+0301) typed after `caf<ex>e</ex>` lands on the "f", and gives `letters` against `caf<ex>é</ex>`. NOTES.md keeps a letter with its accents "even if a tag comes between them".

### For the owner to decide
README.md or NOTES.md allows each of these. Each was tried, and could hurt.

1. **A mistyped line of the sheet can be written into the agreed text.** If the reading after `= 1 …` is forgotten, the next line of the sheet is refused there only if it's exact. With a space at its end, or the mark `b`, `settle` succeeds and writes `dedi b 2 letters, lines 1/1: uilla / villa in …`.
2. **Expansions that touch a disputed gap aren't compared, so a habit settles them.** `d<ex>omi</ex><gap n="2"/> et <gap/>` / `d<ex>eca</ex>ni et capituli` is only `damage-compatible`. Choosing B for that habit also replaces "omi" by "eca".
3. **One skipped charter can spoil a very formulaic book.** In 1,000 copies of a charter that differ only in five words, each drawn from ten or fewer, B skipped one. That gave 2,121 `letters` entries. With 100 copies it gave the right one.
