import ./align
import ./classify/finding { Kind, quoted }
import ./gap_model
import ./markup
import ./samples { Stroke, transcribe }

// This leaves out two steps of `collate.collation`, so that these tests see just what's classified.
// Nothing is divided, so a long stretch without spaces is judged as one pairing. And every hyphen
// stays a letter, so two texts with the same signs as typed are classified with the same signs.
// Otherwise an expansion or a line break could make a hyphen carry a word over in only one of them,
// which is a limit in README.md. unspaced.tests and hyphens.tests cover those two steps.
fn all_findings(one: Str, other: Str) -> List<Finding> {
  a = layers.separate(one)
  b = layers.separate(other)
  columns = align.columns(a, b)
  pairings.divide(a, b, columns).flat_map(pairing => findings(pairing))
}

fn kinds(a: Str, b: Str) -> List<Kind> { all_findings(a, b).map(finding => finding.kind) }

// Such as `letters: reads "u", reads "v"`.
fn said_by_kind(a: Str, b: Str) -> Text {
  all_findings(a, b).map(finding => "{finding.kind.label}: {finding.a}, {finding.b}").join("; ")
}

test "misread and omitted letters are named" {
  expect said_by_kind("uita", "vita") == `letters: reads "u", reads "v"`
  expect said_by_kind("anima", "aninia") == `letters: reads "m", reads "ni"`
  expect said_by_kind("a d<ex>e</ex>o b", "a b") == `letters: reads "do", reads nothing`
}

test "different expansions are about the abbreviation" {
  expect said_by_kind("p<ex>er</ex>", "p<ex>ro</ex>")
    == `abbreviation: supplies "er", supplies "ro"`
  expect said_by_kind("d<ex>omi</ex>n<ex>u</ex>s", "d<ex>omi</ex>n<ex>i</ex>s")
    == `abbreviation: supplies "u", supplies "i"`
  expect said_by_kind("d<ex>omi</ex>n<ex>u</ex>s", "dns")
    == `abbreviation: supplies "omi…u", supplies nothing`
  expect said_by_kind("c<ex>e</ex>r", "cr<ex>e</ex>")
    == `abbreviation: supplies "e", supplies it elsewhere`
  expect kinds("a <ex>et</ex> b", "a b") == [:abbreviation]
}

test "a word that one expands and the other writes in full isn't misread" {
  expect said_by_kind("d<ex>omi</ex>n<ex>u</ex>s", "dominus")
    == "abbreviation: supplies letters, sees them written"
  expect said_by_kind("et", "<ex>et</ex>") == "abbreviation: sees letters written, supplies them"
  expect said_by_kind("d<ex>e</ex>o", "de<ex>o</ex>")
    == "abbreviation: supplies some letters, supplies others"
}

test "an expansion doesn't hide a misread letter" {
  expect kinds("d<ex>omi</ex>no", "d<ex>omi</ex>ni") == [:letters]
  expect kinds("n<ex>ost</ex>ra", "u<ex>est</ex>ra") == [:letters, :abbreviation]
}

table Expansion | text: Str {
  nothing       | ""
  short         | "<ex>a</ex>"
  long          | "<ex>b a</ex>"
  broken        | "<ex>a</ex>\n<ex>b</ex>"
  word          | " <ex>ab</ex> "
}

// Texts with the same signs need no aligning. This gives what's found in them when a misreading
// further on does call for it.
fn kinds_when_aligned(a: Str, b: Str) -> List<Kind> {
  more = samples.prose(0, 3)
  var found = kinds("{a} {more}uita", "{b} {more}vita")
  expect found.pop() == :letters
  found
}

test "however one page is expanded, no letter is misread" (
  page: List<(Stroke, Expansion, Expansion)>,
) {
  kept = page.filter(((stroke, _, _)) => stroke is not :del | :add)
  a = kept.map(((stroke, expansion, _)) => "{stroke.text}{expansion.text}").join("")
  b = kept.map(((stroke, _, expansion)) => "{stroke.text}{expansion.text}").join("")
  expect not kinds(a, b).any(kind => kind is :letters | :damage_compatible | :damage_conflict)
  expect kinds_when_aligned(a, b) == kinds(a, b)
}

test "a long row of equal gaps stays in step, however it's spaced" {
  (a, b) = ("<gap/> <ex>ab</ex> <gap/><ex>a</ex>", "<gap/><ex>a</ex><gap/> <ex>ab</ex> ")
  expect kinds_when_aligned(a.repeat(30), b.repeat(30)).all(kind => kind is :abbreviation)
}

test "a gap anywhere in a line is compatible just if its length fits" {
  line = "amara et ara"
  start = each(0..line.size)
  end = each(start + 1..=line.size)
  length = each(1..=4)
  hidden = line[start..end].replace(" ", "").size
  damaged = "{line[..start]}<gap n=\"{length}\"/>{line[end..]}"
  var expected: List<Kind> = if length == hidden {
    [:damage_compatible]
  } else {
    [:damage_conflict]
  }

  // These two fit the word "amara", and then the other words are left out.
  if damaged is `<gap n="2"/>ara` | `a<gap n="1"/>ara` { expected = [:damage_compatible, :letters] }
  expect kinds(damaged, line) == expected
  expect kinds(line, damaged) == expected
}

test "a gap's length counts visible letters only" {
  expect kinds(`<gap n="3"/>`, "d<ex>omi</ex>n<ex>u</ex>s") == [:damage_compatible]
  expect kinds(`<gap n="7"/>`, "d<ex>omi</ex>n<ex>u</ex>s") == [:damage_conflict]
}

test "a gap still fits if the word beside it is read differently" {
  expect kinds(`<gap n="3"/> abet`, "non habet") == [:damage_compatible, :letters]
  expect kinds(`habe <gap n="3"/>`, "habet non") == [:letters, :damage_compatible]
}

test "a gap has to fit even if only its author marks it as deleted" {
  expect kinds(`<del><gap n="3"/></del>`, "non") == [:damage_compatible, :correction]
  expect kinds(`<del><gap n="5"/></del>`, "non")[0] == :damage_conflict
}

test "two gaps agree, are compatible or conflict" {
  expect kinds(`<gap n="3"/>`, `<gap n="3" />`).is_empty()
  expect kinds(`<gap n="3"/>`, each(`<gap n="2-4"/>`, "<gap/>")) == [:damage_compatible]
  expect kinds(`ab<gap n="3"/>f`, `a<gap n="3"/>ef`) == [:damage_compatible]
  expect said_by_kind(`<gap n="3"/>`, `<gap n="5"/>`)
    == "damage-conflict: leaves a gap, leaves a longer gap"
  expect kinds("a <gap/> b", "a b") == [:damage_conflict]
}

fn expect_as_ruled(a: Str, b: Str) {
  found = kinds(a, b)
  conflicts = found.any(kind => kind is :letters | :damage_conflict)
  is_as_ruled = match gap_model.ruling(a, b) {
    :conflict => conflicts
    :compatible => not conflicts
    :gaps_fit => not found.has(:damage_conflict)
    :disputable => true
  }

  expect is_as_ruled
}

table Piece | text: Str {
  a         | "a"
  b         | "b"
  word      | " ab "
  space     | " "
  exact     | `<gap n="2"/>`
  ranged    | `<gap n="1-3"/>`
  unknown   | "<gap/>"
}

test "nothing conflicts just if some text fits both, and no passage that's compared says otherwise" (
  a: List<Piece>,
  b: List<Piece>,
) {
  expect_as_ruled(a.map(piece => piece.text).join(""), b.map(piece => piece.text).join(""))
}

test "a word beside a gap isn't made up from two of the other scholar's" {
  (a, b) = each(("ab <gap/>", "a bab"), (`<gap n="2"/> ab`, "aba b"))
  expect gap_model.ruling(a, b) is :conflict
  expect_as_ruled(a, b)
}

test "two true copies of a line conflict only over a passage that's mostly the same" (seed: u64) {
  (a, b) = samples.true_copies(seed)
  expect gap_model.ruling(a, b) is not :conflict
  expect_as_ruled(a, b)
}

test "nobody disagrees with themselves" (strokes: List<Stroke>) {
  expect kinds(transcribe(strokes), transcribe(strokes)).is_empty()
}

test "corrections are compared apart from their letters" {
  expect said_by_kind("<del>non</del>", "non")
    == "correction: marks a deletion, marks no correction"
  expect said_by_kind("<add><del>a</del></add>", "<add>a</add>")
    == "correction: marks a deleted addition, marks an addition"
  expect kinds("<del>no</del>n", "<del>non</del>") == [:correction]
  expect kinds("<del>uita</del>", "vita") == [:letters, :correction]
  expect kinds("<del>a b c</del>", "<del>a c</del>") == [:letters]
  expect kinds("<del><ex>et</ex></del>", "<ex>et</ex>") == [:correction]
  expect kinds("<del>q</del><ex>ue</ex>", "<del>q<ex>ue</ex></del>").is_empty()
}

test "corrected text that only one scholar records is about the correction" {
  expect said_by_kind("<del>et</del> et", "et") == "correction: marks a deletion, has nothing"
  expect kinds("a <del><gap/></del> b", "a b") == [:correction]
  expect kinds("<del><gap/></del><ex>um</ex>", "<ex>um</ex>").has(:correction)
  expect kinds("<del><gap/><ex>um</ex></del>", "<del><ex>um</ex></del>") == [:damage_conflict]
  expect kinds(`<gap n="2"/>`, "<del>abcd</del>").has(:damage_conflict)
}

test "dividing words differently isn't misreading them" {
  expect said_by_kind("in nomine", "innomine") == "spacing: divides words, joins them"
  expect said_by_kind("q<ex>ue</ex>", "q <ex>ue</ex>") == "spacing: joins words, divides them"
  expect kinds("<ex>con</ex> tra", "<ex>con</ex>tra") == [:spacing]
}

test "a spacing has a letter that both read on at least one side" {
  expect kinds("ad in", "est") == [:letters]
  expect not kinds("ibidem seruientibus et", "confirmaui").has(:spacing)
  expect not kinds("et ibidem seruientibus pro", "et anime pro").has(:spacing)
  expect kinds("in uita", "invita") == [:letters, :spacing]
  expect kinds("in uita", "imuita") == [:letters, :spacing]
}

test "a letter that's supplied elsewhere in its word divides nothing" {
  expect kinds("cum frat<ex>e</ex>r suo", "cum fratr<ex>e</ex> suo") == [:abbreviation]
  expect kinds("a et<ex>e</ex>", "a <ex>e</ex>et") == [:abbreviation]
}

// No word begins as another ends, so nobody can be said to have moved a letter to the next word.
table Expanded | text: Str {
  plain        | "ab"
  at_start     | "<ex>u</ex>ab"
  early        | "a<ex>u</ex>b"
  late         | "a<ex>e</ex>b"
  at_end       | "ab<ex>e</ex>"
  twice        | "a<ex>u</ex>b<ex>e</ex>"
  together     | "a<ex>ue</ex>b"
}

test "words that are divided alike have no spacing, wherever they're expanded" (
  words: List<(Expanded, Expanded)>,
) {
  a = words.map(((own, _)) => own.text).join(" ")
  b = words.map(((_, own)) => own.text).join(" ")
  expect kinds(a, b) == List.filled(words.count(((x, y)) => x != y), Kind.abbreviation)
}

test "a letter that one scholar supplies isn't looked for in the next word" {
  expect kinds("omnes s<ex>u</ex>is", "omne<ex>s</ex> suis") == [:abbreviation, :abbreviation]
  expect kinds("qu<ex>od</ex> et", "quod <ex>et</ex>") == [:abbreviation, :abbreviation]
  expect kinds("d<ex>e</ex> de uita", "de d<ex>e</ex> vita")
    == [:abbreviation, :abbreviation, :letters]
  expect kinds("<del>a</del>d d<ex>e</ex>", "a<ex>d</ex> de")
    == [:abbreviation, :correction, :abbreviation]
}

test "the same words are paired however long the aligner stays out of step" {
  refrain = "de ".repeat(60)
  expect kinds("<ex>de</ex> {refrain}de", "de {refrain}<ex>de</ex>")
    == [:abbreviation, :abbreviation]
}

// Each has two letters, and they're often the neighbouring words' too.
type ShortWord = ad | de | da | ea

table Extent | before: Str | between: Str | after: Str {
  written    | ""          | ""           | ""
  suspended  | ""          | "<ex>"       | "</ex>"
  prefixed   | "<ex>"      | "</ex>"      | ""
  supplied   | "<ex>"      | ""           | "</ex>"
}

fn Extent.of_word(self, word: ShortWord) -> Text {
  "{@before}{word.name[..1]}{@between}{word.name[1..]}{@after}"
}

test "the same words differ only in abbreviation, however much of each is seen written" (
  words: List<(ShortWord, Extent, Extent)>,
) {
  a = words.map(((word, extent, _)) => extent.of_word(word)).join(" ")
  b = words.map(((word, _, extent)) => extent.of_word(word)).join(" ")
  expect kinds(a, b) == List.filled(words.count(((_, x, y)) => x != y), Kind.abbreviation)
}

table Letter | text: Str {
  a          | "a"
  b          | "b"
  supplied   | "<ex>a</ex>"
}

table Divider | text: Str {
  nothing     | ""
  space       | " "
  line        | "\n"
}

test "there's a spacing just if one scholar has a space where the other has none" (
  first: Letter,
  rest: List<(Divider, Divider, Letter)>,
) {
  a = first.text + rest.map(((divider, _, letter)) => divider.text + letter.text).join("")
  b = first.text + rest.map(((_, divider, letter)) => divider.text + letter.text).join("")
  found = all_findings(a, b)
  expect found.all(finding => finding.kind is :spacing)
  expect kinds_when_aligned(a, b) == kinds(a, b)
  expect found.any(finding => finding.a == "divides words")
    == rest.any(place => place is (:space, :nothing, _))
  expect found.any(finding => finding.b == "divides them")
    == rest.any(place => place is (:nothing, :space, _))
}

test "tags may cross lines differently" {
  expect kinds("<del>non\nest</del>", "<del>non</del>\n<del>est</del>").is_empty()
  expect kinds("<add>do\nmine</add>", "<add>domi</add>\r\n<add>ne</add>").is_empty()
  expect kinds("d<ex>omi\nnus</ex> x", "d<ex>omi</ex>\n<ex>nus</ex> x").is_empty()
  expect kinds("<ex>con</ex>\ntra", "<ex>con</ex>tra").is_empty()
}

// Starts a new line before each chosen token, closing the open tags and opening them again.
fn with_line_breaks(text: Str, chosen: [u8]) -> Text {
  tokens = markup.parse(text)
  var broken = "", open = List<markup.Tag>()
  for at, token in tokens {
    if chosen.any(choice => Int(choice) % tokens.size == at) {
      for tag in reverse open { broken.add("</{tag.name}>") }
      broken.add("\n")
      for tag in open { broken.add("<{tag.name}>") }
    }

    broken.add(token.spelling())
    if token is :open(tag) { open.push(tag) }
    if token is :close(_) { _ = open.pop() }
  }

  broken
}

test "no way of breaking lines is a disagreement" (
  strokes: List<Stroke>,
  a: List<u8>,
  b: List<u8>,
) {
  text = transcribe(strokes)
  expect said_by_kind(with_line_breaks(text, a), with_line_breaks(text, b)) == ""
  expect kinds_when_aligned(with_line_breaks(text, a), with_line_breaks(text, b)).is_empty()
}

test "an omitted word isn't mistaken for the next one, which it begins like" {
  expect said_by_kind("ecclesie de Burton", "ecclesie dedi de Burton")
    == `letters: reads nothing, reads "dedi"`
  expect said_by_kind("e<ex>t</ex> heredes", "ego uero e<ex>t</ex> heredes")
    == `letters: reads nothing, reads "egouero"`
}

test "a word that only one scholar has is no different for being beside their gap" {
  expect kinds(`x <del>non</del> <gap n="4"/> y`, "x dedi y") == [:damage_compatible, :correction]
  expect kinds(`x <del><gap n="3"/></del> <gap n="4"/> y`, "x dedi y")
    == [:damage_compatible, :correction]
  expect kinds(`x <gap n="4"/> <add>non</add> y`, `x <gap n="4"/> y`) == [:correction]
  expect kinds(`x <gap n="4"/> non y`, `x <gap n="4"/> y`) == [:letters]
}

test "a word that's too long for a gap isn't also disputed for its expansion" {
  expect kinds(`libere <gap n="4"/> bene`, "libere quiet<ex>e</ex> bene") == [:damage_conflict]
  expect kinds(`x <gap n="2"/> y`, "x lib<ex>er</ex>e quiet<ex>e</ex> y") == [:damage_conflict]
}

test "no expansion is disputed in a reading that faces a gap, whether or not it fits" (
  first: Expanded,
  more: List<Expanded>,
) {
  reading = ([first] + more).map(word => word.text).join(" ")
  gap = "<gap n=\"{each(1..=5)}\"/>"
  expect kinds("x {gap} y", "x {reading} y") is [:damage_compatible | :damage_conflict]
  expect kinds("x {reading} y", "x {gap} y") is [:damage_compatible | :damage_conflict]
}

test "a gap that's too long doesn't spoil the next one, which fits" {
  expect kinds(`x <gap n="8"/> <gap n="3"/> y`, "x quiete cum y")
    == [:damage_conflict, :damage_compatible]
  expect kinds(`x <gap n="5"/> et y`, `x hac <gap n="2"/> y`)
    == [:damage_conflict, :damage_compatible]
}

test "the correction of a word that's wholly supplied is reported" {
  expect kinds("x <ex>id</ex> <del><ex>est</ex></del> y", "x <ex>id est</ex> y") == [:correction]
  expect kinds("x <add><ex>et</ex></add> y", "x y") == [:correction]
}

table Marking | open: Str | close: Str {
  unmarked    | ""        | ""
  deleted     | "<del>"   | "</del>"
  added       | "<add>"   | "</add>"
}

// How a scholar has one word: written or wholly supplied, and maybe in the same tags as the last.
data Treatment { marking: Marking, is_supplied: Bool, shares_tags: Bool }

fn treated(words: [Treatment]) -> Text {
  var text = "x"
  for i, word in words {
    open = word.marking.open + if word.is_supplied { "<ex>" } else { "" }
    close = (if word.is_supplied { "</ex>" } else { "" }) + word.marking.close
    can_share = word.shares_tags and words.get(i - 1) == word
    text = if can_share { "{text.trim_suffix(close)} " } else { "{text} {open}" }
    text.add("{samples.prose(u64(i), 1).trim_end()}{close}")
  }

  "{text} y"
}

test "the same words have a correction just if they're marked differently, written or not" (
  words: List<(Treatment, Treatment)>,
) {
  found = kinds(treated(words.map(pair => pair.0)), treated(words.map(pair => pair.1)))
  expect found.has(:correction) == words.any(((a, b)) => a.marking != b.marking)
}

test "words that one scholar lacks have a correction just if one is marked, written or not" (
  words: List<Treatment>,
) {
  found = kinds(treated(words), treated([]))
  expect found.has(:correction) == words.any(word => word.marking is not :unmarked)
  expect found.any(kind => kind is not :correction) == words.any(word => word.marking is :unmarked)
}

test "words aren't omitted for being in the same expansion as their neighbour" {
  expect kinds("x <ex>et</ex> cetera y", "x <ex>et cetera</ex> y") == [:abbreviation]
  expect kinds("x i<ex>d</ex> e<ex>st</ex> y", "x i<ex>d est</ex> y") == [:abbreviation]
}

test "no letter is misread in the same words, however their expansions are grouped" (
  words: List<(ShortWord, Extent, Bool, Extent, Bool)>,
) {
  var a = "", b = ""
  for (word, extent_a, joins_a, extent_b, joins_b) in words {
    a.add("{if joins_a { "+" } else { " " }}{extent_a.of_word(word)}")
    b.add("{if joins_b { "+" } else { " " }}{extent_b.of_word(word)}")
  }

  texts = [a, b].map(text => text.replace("</ex>+<ex>", " ").replace("+", " "))
  expect not kinds(texts[0], texts[1]).has(:letters)
}

test "a letter isn't misread for how its accent was typed" {
  expect kinds("q<ex>ue</ex>\u{304}", "q\u{304}<ex>ue</ex>").is_empty()
  expect kinds("<del>ש</del>\u{5b8}ם", "ש\u{5b8}ם") == [:correction]
  expect kinds(
    "x <gap/> d<ex>om\u{ed}</ex>n<ex>u</ex>s <gap/> y",
    "x <gap/> domi\u{301}nus <gap/> y",
  ) == [:abbreviation]
}

test "a direction mark is no letter" {
  expect kinds("<del>\u{200f}שלום</del>", "<del>שלום</del>").is_empty()
  expect kinds(`<gap n="4"/>`, "\u{200f}שלום") == [:damage_compatible]
}

test "a line break in a text without spaces makes no misreading beside a gap" {
  before = samples.ideographs(0, 41)
  expect kinds("{before}a<gap n=\"3\"/>xyz", "{before}\nabcxyz") == [:damage_conflict]
}

// What the two scholars may have at one place in a text without spaces.
table Unspaced | a: Str         | b: Str {
  same         | "xyz"          | "xyz"
  misread      | "iii"          | "m"
  omitted      | "o"            | ""
  fitting_gap  | `<gap n="3"/>` | "abc"
  long_gap     | `<gap n="4"/>` | "abc"
  short_gap    | `<gap n="2"/>` | "abc"
}

type UnspacedPage = List<(Unspaced, Bool, u8)> where it.size <= 10

test "without spaces, the lines that one scholar breaks change nothing that's found" (
  page: UnspacedPage,
) {
  var a = samples.ideographs(0, 41), b = copy a
  for i, (spot, is_swapped, line_break) in page {
    a.add(if is_swapped { spot.b } else { spot.a })
    b.add(if is_swapped { spot.a } else { spot.b })
    for j in 0..6 {
      if j == line_break % 8 { a.add("\n") }
      a.add(samples.ideograph(100 + 6 * i + j))
      b.add(samples.ideograph(100 + 6 * i + j))
    }
  }

  expect said_by_kind(a, b) == said_by_kind(a.replace("\n", ""), b)
}

test "a misread letter hides no difference about an expansion" {
  (a, b, kind) = each(
    ("<ex>con</ex> firmaui", "<ex>con</ex>firmaui", Kind.spacing),
    ("uirum <ex>que</ex>", "uirum<ex>que</ex>", :spacing),
    ("pa<ex>r</ex>uus", "p<ex>r</ex>auus", :abbreviation),
    ("<del><ex>non </ex></del>uult", "<ex>non </ex>uult", :correction),
  )
  at = b.find('u') else panic("each word has a u")
  expect kinds(a, b) == [kind]
  expect said_by_kind(a, "{b[..at]}v{b[at + 1..]}")
    == `letters: reads "u", reads "v"; ` + said_by_kind(a, b)
}

test "a differing expansion hides no spacing" {
  expect kinds("<ex>et</ex> nou<ex>er</ex>it", "<ex>et</ex>nou<ex>e</ex>it")
    == [:abbreviation, :spacing]
}

// What the two scholars may have at one place in a word. Each * and + is a letter of its own.
table Difference | a: Str                    | b: Str {
  same           | "*"                       | "*"
  same_expansion | "<ex>*</ex>"              | "<ex>*</ex>"
  changed        | "*"                       | "+"
  dropped        | "*"                       | ""
  divided        | " "                       | ""
  divided_before | " <ex>*</ex>"             | "<ex>*</ex>"
  divided_after  | "<ex>* </ex>"             | "<ex>*</ex>"
  divided_inside | "<ex>* +</ex>"            | "<ex>*+</ex>"
  expanded       | "<ex>*</ex>"              | "<ex>+</ex>"
  moved          | "<ex>*</ex>+"             | "+<ex>*</ex>"
  written_out    | "<ex>*</ex>"              | "*"
  deleted        | "<del>*</del>"            | "*"
  struck_word    | " <del><ex>* </ex></del>" | " <ex>* </ex>"
  struck_written | " <del><ex>* </ex></del>" | " * "
  struck_other   | " <del><ex>* </ex></del>" | " <ex>+ </ex>"
}

type Differences = List<(Difference, Bool)> where it.size <= 5

// Both scholars read two letters after each difference, so that the next isn't taken for part of
// it.
fn findings_with(differences: [(Difference, Bool)]) -> List<Finding> {
  var a = samples.ideograph(0), b = copy a
  for i, (difference, is_swapped) in differences {
    [own, other] = [difference.a, difference.b].map(text => {
      text.replace("*", samples.ideograph(4 * i + 1)).replace("+", samples.ideograph(4 * i + 2))
        + samples.ideographs(4 * i + 3, 2)
    }) else panic("there are two scholars")

    a.add(if is_swapped { other } else { own })
    b.add(if is_swapped { own } else { other })
  }

  all_findings(a, b)
}

// Makes the scholars agree wherever `agrees` holds of the index.
fn agreed_where(all: Differences, agrees: fn(Size) -> Bool) -> List<(Difference, Bool)> {
  List.filled_by(all.size, i => if agrees(i) { (Difference.same, false) } else { all[i] })
}

test "misread letters change nothing else that's reported of their word" (all: Differences) {
  without = agreed_where(all, i => all[i].0 is :changed | :dropped)
  expect findings_with(all).filter(finding => finding.kind is not :letters)
    == findings_with(without)
}

test "each difference that's reported by itself is reported among others" (all: Differences) {
  together = findings_with(all)
  for at in 0..all.size {
    for alone in findings_with(agreed_where(all, i => i != at)) {
      // One finding may quote several expansions, or sum up how much of the word is written.
      if alone.kind is :abbreviation {
        expect together.any(each => each.kind is :abbreviation)
        quoted = alone.a.split('"').get(1) else continue
        expect together.any(each => each.a.contains(quoted))
      } else {
        expect together.has(alone)
      }
    }
  }
}

test "a letter that's misread beside a space doesn't hide the spacing" {
  (left, right) = each(("ab", "cd"), ("a<ex>b</ex>", "cd"), ("ab", "<ex>c</ex>d"))
  odd = each("{left}x {right}", "{left} x{right}")
  other = each("{left}{right}", "{left}y{right}")
  expect kinds(odd, other) == [:letters, :spacing]
  expect kinds(other, odd) == [:letters, :spacing]
}

test "a correction that only one scholar records is no misreading" {
  (a, b) = each(
    ("x<del>i</del>ii", "xii"),
    ("terra<del>rum</del>m", "terram"),
    ("antecessoru\nm", "antecessorum <add>meorum</add>"),
    (
      "pro salute <add>anime</add> mee et meorum",
      "pro salute mee et <add>antecessorum</add> meorum",
    ),
  )
  expect Set.of(kinds(a, b) + kinds(b, a)) == Set.of([Kind.correction])
}

test "a deleted gap takes no letter of the misread word beside it" {
  expect said_by_kind("dedi xii acras", "dedi <del><gap/></del> vii acras")
    == said_by_kind("dedi xii acras", "dedi <del>non</del> vii acras")
}
