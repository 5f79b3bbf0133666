# Reviews

## 2027-01-08, of a4b3bcf
In the inputs, `⏎` is a line break. "Rule" means one of the numbered rules in NOTES.md.

### What was tried
- About 170 pairs and sheets by hand: hyphens beside tags, gaps, dashes, accents and compound names, empty files, and each kind of mark.
- 23,000 generated pairs, against the same words written whole, and 8,000 with and without a second difference in the word. These found the bugs below.
- 22,000 generated pairs through `disputes` and `settle`, with and without spaces. Nothing panicked, one scholar's choices gave that scholar's bytes, and no mixture of choices left a stray hyphen.
- `--out` onto an input by other paths and through `/dev/stdout`, a full disk, a combined file cut short or given as a transcription, and a stale sheet. Each was refused.
- Fifteen shapes of long text, up to 60,000 words, such as one hyphenated word, all supplied, or full of gaps. None took 2 seconds.

### Bugs, worst first
**1. A misread letter hides a spacing beside an expansion, and a habit then settles it unseen.**

    A: <ex>con</ex> firmaui in uilla
    B: <ex>con</ex>firmavi in villa

- Right: two `letters` for u/v, and a `spacing` (rule 6). Both supply the same letters in the same place, and both read the "f" beside the space. The `spacing` is reported if B has `firmaui`, or if neither has the `<ex>`. So the sheet `B habit letters: A reads "u", B reads "v"` should leave the first place open (rule 10).
- Seen: only the two `letters`. With that sheet, `settle` prints "Places settled: 2 of 2" and writes `<ex>con</ex>firmavi in villa`. A's word division is gone, though nobody was shown it as a dispute.
- The spacing is also lost in `uirum <ex>que</ex>` / `virum<ex>que</ex>`, in `<ex>con</ex>-⏎firmaui` / `<ex>con</ex> firmavi`, and where another expansion differs, as in `<ex>et</ex> nou<ex>er</ex>it` / `<ex>et</ex>nou<ex>e</ex>it`.

**2. A hyphen that carries a word over is taken for a letter if the other scholar has a hyphen or a dash somewhere else nearby.** That gives false misreadings.

Right: each pair is reported as it is with A's word written whole, since B has no hyphen at the same place in the word (rules 9 and 14, and README.md). The third column is what the program itself gives then.

| A | B | Right | Seen |
|-|-|-|-|
| `dedi suo-⏎rum et` | `dedi su<ex>orum</ex> - et` | `abbreviation`, and `letters` for B's dash | `letters` for A's "o", `letters` for A's "rum", an `abbreviation` and a `spacing`. B's dash isn't reported. |
| `dedi eo-⏎rum et` | `dedi eo<ex>rum</ex> - et` | the same | those, and `letters: A reads "-", B reads nothing` |
| `de Vil-⏎leneuve xii` | `de Vil<ex>le</ex>-neuve xii` | `abbreviation`, and `letters` for B's hyphen | those, and `A reads "-", B reads nothing` |
| `de Sa-⏎<ex>int-</ex>Denis` | `de Saint-Denis` | `abbreviation` alone | that, and `letters: A reads "-", B reads nothing` |
| `dedi con-⏎cessi deo` | `dedi - deo` | one `letters`, "concessi" against "-" | two omissions, "con" and "cessi". B's dash isn't reported. |

**3. An expansion that takes in a compound's hyphen is called an omission, if the other scholar's line ends at that hyphen.**

    A: de Saint-⏎Denis
    B: de S<ex>aint-</ex>Denis

- Right: `abbreviation` alone, as when A has `Saint-Denis` on one line. B's expansion spells just what A sees written (rule 9), and a line break is no disagreement (rule 5).
- Seen: `letters: A reads "aint", B reads nothing`, and `abbreviation: A supplies nothing, B supplies "aint-"`.

### For the owner to decide
README.md or NOTES.md admits each of these. Each was tried, and could hurt.

1. **In a text without spaces, keeping the scribe's lines can hide every misreading between two gaps,** even if each line ends in a hyphen. That's at odds with rule 15, and with the ticket's "The hyphen hides no other difference".

       A: ego<gap/>dedietconcessideoet-⏎ecclesiesanctemariexii-⏎acrasterreinuilladeburton
       B: egoiohannesdedietconcessideoetecclesiesanctemarieviiacrasterreinuilla<gap/>burton

   This is one `damage-compatible`. With A on one line, x/v is reported. In 3,000 letters with 30 misreadings, all 30 were reported with A on one line, and none with A in lines of 30 letters, hyphenated or not.
2. **A short passage between two gaps hides a misread number.** `ego <gap/> dedi xii acras terre` / `ego Iohannes dedi vii <gap/>` is only `damage-compatible`.
3. **A space beside an expansion isn't compared if the other scholar sees those letters written.** `<ex>con</ex>cessi` / `con cessi` is only an `abbreviation`, and choosing that habit decides the word division too. `<ex>con</ex>-⏎cessi` gets no `spacing` there either.
4. **A sheet is still accepted after an edit in the abridged middle of a long reading.** A word was changed in a run of 23 that B omits, and the old sheet's `A` put the new word in the agreed text.
5. **A gap of the wrong length can seem to fit.** `<gap n="9"/> sex` / `ecclesie duo` is `damage-compatible`, and "sex" against "uo".
6. **A blank line after a hyphen makes it a letter,** as when a word runs over a page. `con-⏎⏎cessi` / `concessi` is `letters`.
