import ./layers { Correction, Sign }
import ./pipeline { collation_of, disagreements_of }
import ./samples { Stroke, both_readings, prose, transcribe }

// Such as "letters 1..2", where the numbers count A's words.
fn kinds_with_spans(a: Str, b: Str) -> List<Text> {
  found = disagreements_of(a, b)
  found.map(each => "{each.kind.label} {each.a.start}..{each.a.end}")
}

test "a long correction is one disagreement, and doesn't hide a misreading inside it" {
  expect kinds_with_spans("<del>a uita\nb</del> c <del>d</del>", "a vita b c d")
    == ["correction 0..3", "letters 1..2", "correction 4..5"]
}

test "misreadings in neighbouring words are separate" {
  expect kinds_with_spans("uia uita", "via vita") == ["letters 0..1", "letters 1..2"]
}

test "no change to a sign, a correction or an expansion goes unreported" (
  before: List<Stroke>,
  one: List<Stroke>,
  other: Stroke,
  after: List<Stroke>,
) {
  Collation { a, b, verdicts } = collation_of(
    transcribe(before + copy one.first_items(2) + after),
    transcribe(before + [other] + after),
  )
  if not disagreements(verdicts).is_empty() { return }

  expect a.visible.map(each => (each.sign, each.correction))
    == b.visible.map(each => (each.sign, each.correction))
  expect a.supplied.map(each => (each.letter, each.at))
    == b.supplied.map(each => (each.letter, each.at))
}

// What one scholar has in some words, taken straight from their layers.
data Excerpt { signs: List<Sign>, corrections: List<Correction>, supplied: List<(Text, Int)> }

fn excerpt(text: Layers, span: Span) -> Excerpt {
  words = text.words[span.start..span.end]
  visible = words.flat_map(word => copy text.visible[word.start.visible..word.end.visible])
  supplied = words.flat_map(word => copy text.supplied[word.start.supplied..word.end.supplied])
  Excerpt {
    signs: visible.map(each => each.sign),
    corrections: visible.map(each => each.correction),
    supplied: supplied.map(each => (each.letter, each.at - words[0].start.visible)),
  }
}

fn is_all_corrected(text: Layers, span: Span) -> Bool {
  text.words[span.start..span.end].all(word => {
    text.supplied[word.start.supplied..word.end.supplied].all(
      each => each.correction != Correction {}
    )
  })
}

test "each word that differs is reported, and each kind has a difference behind it" (
  page: List<(Stroke, Stroke?, Bool)>,
) {
  (one, other) = both_readings(samples.Page { strokes: page, is_unspaced: false })
  Collation { a, b, verdicts } = collation_of(one, other)
  var next_a = 0, next_b = 0
  for verdict in verdicts {
    expect verdict.a.start == next_a and verdict.b.start == next_b
    (next_a, next_b) = (verdict.a.end, verdict.b.end)

    x = excerpt(a, verdict.a)
    y = excerpt(b, verdict.b)
    kinds = verdict.findings.map(finding => finding.kind)
    if x != y { expect kinds.any(kind => kind is not :spacing) }
    if x.signs == y.signs and x.supplied != y.supplied {
      is_lone_correction = (verdict.a.is_empty() or verdict.b.is_empty())
        and is_all_corrected(a, verdict.a)
        and is_all_corrected(b, verdict.b)
      expect kinds.has(:abbreviation) or (is_lone_correction and kinds.has(:correction))
    }

    if x.signs == y.signs and x.corrections != y.corrections { expect kinds.has(:correction) }
    if kinds.has(:abbreviation) { expect x.supplied != y.supplied or x.signs != y.signs }
    if kinds.has(:abbreviation) { expect x.supplied.size + y.supplied.size > 0 }
    if kinds.any(kind => kind is :damage_compatible | :damage_conflict) {
      expect x.signs != y.signs and (x.signs + y.signs).any(sign => sign is :lost(_, _))
    }
  }

  expect next_a == a.words.size and next_b == b.words.size
}

// What the two scholars may have at one place on a page, and how that has to be reported.
table Spot    | a: Str                      | b: Str                  | kinds: Str {
  misread     | "xii"                       | "vii"                   | "letters"
  respelled   | "uilla"                     | "villa"                 | "letters"
  omitted     | "non"                       | ""                      | "letters"
  skipped     | "de me et meis"             | ""                      | "letters"
  expanded    | "p<ex>rae</ex>ter"          | "p<ex>re</ex>ter"       | "abbreviation"
  written_out | "d<ex>omi</ex>n<ex>u</ex>s" | "dominus"               | "abbreviation"
  deleted     | "<del>nunc</del>"           | "nunc"                  | "correction"
  divided     | "in super"                  | "insuper"               | "spacing"
  same_gap    | "<gap/>"                    | "<gap/>"                | ""
  same_range  | `<gap n="3-40"/>`           | `<gap n="3-40"/>`       | ""
  gap         | "<gap/>"                    | "Ricardo clerico"       | "damage-compatible"
  ranged_gap  | `<gap n="3-40"/>`           | "Burton"                | "damage-compatible"
  gap_in_word | "gl<gap/>a"                 | "gloria"                | "damage-compatible"
  short_gap   | `<gap n="2"/>`              | "quinque"               | "damage-conflict"
  long_gap    | `<gap n="9"/>`              | "deo"                   | "damage-conflict"
  overlap     | "<gap/> bosco prato"        | "molendino aqua <gap/>" | "damage-compatible damage-compatible"
  after_gap   | "<gap/> sex"                | "<gap/> quinque"        | "letters"
  before_gap  | "duo <gap/>"                | "tres <gap/>"           | "letters"
}

// The disagreements that a text has, each with its findings and the number of words in dispute.
fn reported(one: Str, other: Str) -> List<(Kind, List<Finding>, Int, Int)> {
  found = disagreements_of(one, other)
  found.map(
    each => (each.kind, each.findings, each.a.end - each.a.start, each.b.end - each.b.start)
  )
}

test "whatever gaps are elsewhere on the page, each spot is reported as it would be alone" (
  page: List<(Spot, Bool)>,
) {
  var a = prose(0, 3), b = prose(0, 3), alone = reported("", "")
  for i, (spot, is_swapped) in page {
    (in_a, in_b) = if is_swapped { (spot.b, spot.a) } else { (spot.a, spot.b) }
    before = prose(u64(i), 3)
    after = prose(u64(i + 1), 3)
    here = reported("{before}{in_a} {after}", "{before}{in_b} {after}")
    expect here.map(each => each.0.label).join(" ") == spot.kinds

    alone.append(here)
    a.add("{in_a} {after}")
    b.add("{in_b} {after}")
  }

  expect reported(a, b) == alone
}

// These begin and end with one another, on the page or as they're spelled out.
table Alike | text: Str {
  de        | "de"
  dedi      | "dedi"
  inde      | "inde"
  in_       | "in"
  d_e       | "d<ex>e</ex>"
  d_eo      | "d<ex>eo</ex>"
  de_us     | "de<ex>us</ex>"
  in_de     | "<ex>in</ex>de"
}

fn line_of(words: [Alike]) -> Text { words.map(word => word.text).join(" ") }

test "a run of omitted words is one disagreement, whatever its neighbours look like" (
  before: List<Alike>,
  first: Alike,
  more: List<Alike>,
  after: List<Alike>,
) {
  whole = line_of(before + [first] + more + after)
  short = line_of(before + after)
  expect reported(whole, short).map(each => (each.0, each.2, each.3))
    == [(:letters, 1 + more.size, 0)]
  expect reported(short, whole).map(each => (each.0, each.2, each.3))
    == [(:letters, 0, 1 + more.size)]
}

// Something that only one scholar has, and what that's a disagreement about.
table Extra   | text: Str                 | kind: Kind {
  word        | "non"                     | :letters
  words       | "ac ulli fuit"            | :letters
  deleted     | "<del>non</del>"          | :correction
  added       | "<add>ac ulli fuit</add>" | :correction
  abbreviated | "<add>n<ex>on</ex></add>" | :correction
  erased      | `<del><gap n="3"/></del>` | :correction
}

fn kinds_in(one: Str, other: Str) -> Set<Kind> { Set.of(reported(one, other).map(each => each.0)) }

test "extra words beside their scholar's gap add just their own kind, if the gap fits" {
  extra = each(Extra.all)
  (gap, facing) = each(
    (`<gap n="4"/>`, `<gap n="4"/>`),
    (`<gap n="4"/>`, "dedi"),
    (`<gap n="4"/>`, "de d<ex>e</ex>o"),
    (`<gap n="4-9"/>`, "dedi"),
    ("<gap/>", "dedi"),
    (`d<gap n="2"/>i`, "dedi"),
  )
  a = each("x {extra.text} {gap} y", "x {gap} {extra.text} y")
  b = "x {facing} y"
  expected = kinds_in("x {gap} y", b).union(Set.of([extra.kind]))
  expect kinds_in(a, b) == expected
  expect kinds_in(b, a) == expected
}
