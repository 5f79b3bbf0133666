import ../gap_model
import ../pipeline { disagreements_of }
import ../samples { prose }

// In these texts, # stands for <gap/>. They're compared both ways round.
fn expect_kinds(one: Str, other: Str, expected: Str) {
  texts = [one, other].map(text => text.replace("#", "<gap/>"))
  for (a, b) in [(0, 1), (1, 0)] {
    found = disagreements_of(texts[a], texts[b])
    expect found.map(each => each.kind.label.trim_prefix("damage-")).join(" ") == expected
  }
}

test "a passage is compared if more than half of its words are the same" {
  expect_kinds("x # ego de Northampton # y", "x # ego de Burton # y", "letters")
  expect_kinds("x # et dedi xii acras et # y", "x # et dedi vii acras et # y", "letters")
  expect_kinds(`x # in <gap n="2"/> de # y`, "x # in quinque de # y", "conflict")
  expect_kinds("x # dedi xii acras y", "x dedi vii acras # y", "conflict letters conflict")
}

test "a passage is left to the gaps if half of its words differ" {
  expect_kinds("x # dedi xii # y", "x # dedi vii # y", "compatible compatible")
  expect_kinds("x # in Burton y", "x ego in uilla # y", "compatible compatible")
  expect_kinds("x # terre suis y", "x dedi terram # y", "compatible compatible")
  formula = "cum omnibus pertinenciis suis "
  expect_kinds(
    "x # {formula}{prose(1, 5)}y",
    "x ego {formula}{prose(2, 5)}# y",
    "compatible compatible",
  )
}

test "words are the same despite a letter in four, or an abbreviation" {
  expect_kinds("x # uita # y", "x # vita # y", "letters")
  expect_kinds("x # uia # y", "x # via # y", "compatible compatible")
  expect_kinds("x # d<ex>omi</ex>n<ex>u</ex>s # y", "x # dominus # y", "abbreviation")
  expect_kinds("x#dedixiiacras#y", "x#dediviiacras#y", "letters")
}

test "a gap doesn't hide what lies between it and a skipped line" {
  expect_kinds(
    "x # dedi xii acras terre in uilla",
    "x ego dedi vii acras {prose(1, 12)}terre in uilla",
    "compatible letters letters",
  )
}

test "a different word beside a gap faces its counterpart" {
  expect_kinds("x # Willelmus dedit", "x # Robertus dedit", "letters")
  expect_kinds("dedi sex # y", "dedi vii acras terre y", "letters compatible")
  expect_kinds("de a# y", "de o# y", "letters")
  expect_kinds("x #a dedi", "x #o dedi", "letters")
  expect_kinds("x # in nomine dedi", "x # innomime dedi", "letters spacing")
}

test "a reading that fits one scholar's gaps stays compatible, though it has a near copy" {
  elsewhere = each("#", "testibus")
  expect_kinds(
    "x # dedi xii acras # y hiis # multis",
    "x ego dedi vii acras et dedi xii acras deo y hiis {elsewhere} multis",
    if elsewhere == "#" { "compatible compatible" } else { "compatible compatible compatible" },
  )
}

test "gaps that fit aren't spoiled for the sake of one word" {
  expect_kinds(`x <gap n="5"/> et suis y`, `x ego et <gap n="6"/> y`, "compatible compatible")
  expect_kinds(`x <gap n="5"/> ut # y`, "x terre et de ut deo y", "compatible letters compatible")
}

test "what's left of a word counts against a passage, unless it fits the word that it faces" {
  expect_kinds(
    "de quinque deo sine testibus presentes d#filius deo ecclesie pro terre nouerint",
    `de #entes deo dedi sine pro<gap n="16-20"/>cclesie pro terre nouerint`,
    "compatible compatible",
  )
  expect_kinds("x #us pro dedi sine nouerint y", "x est pro #uerint y", "compatible")
  expect_kinds(
    "x #entes dedi xii acras terre y",
    "x presentes dedi vii acras ter# y",
    "compatible letters compatible",
  )
  expect_kinds(
    "x #entis dedi xii acras terre y",
    "x presentes dedi vii acras ter# y",
    "compatible letters letters compatible",
  )
}

test "a remnant between two gaps is still compared with what faces it" {
  expect_kinds(
    `cum terre ego <gap n="1"/>ui# et`,
    "cu#re ego sais et",
    "compatible letters compatible",
  )
}

test "each scholar may have lost a different copy of a formula" {
  formula = "in nomine patris et filii et spiritus sancti"
  gap = each("#", `<gap n="37"/>`)
  between = each("amen", formula)
  expect_kinds(
    "x {gap} {between} {formula} y",
    "x {formula} {between} {gap} y",
    "compatible compatible",
  )
}

test "gaps that fit around another shared word aren't spoiled for a formula of under ten words each" {
  formula = "{prose(1, each(2, 5, 17)).trim_end()}"
  between = prose(2, each(1, 2))

  // Each scholar also reads this many letters of the copy that they lost.
  left = each(0, 1, 3)
  lost = formula.replace(" ", "").size - left
  gap = each("#", "<gap n=\"{lost}\"/>")
  expect_kinds(
    "x {gap}{formula.last_bytes(left)} {between}{formula} y",
    "x {formula} {between}{formula.first_bytes(left)}{gap} y",
    "compatible compatible",
  )
}

test "a long passage is compared, though the gaps also fit around another shared word" {
  passage = prose(1, 25)
  expect_kinds("x # amen {passage}y", "x {passage}amen # y", "letters conflict letters conflict")
}

// What two scholars have for one word of a passage.
type Counterpart = same | respelled | different | skipped

type Passage = List<Counterpart> where it.size <= 12

test "a passage between two gaps is compared just if more than half of its words are the same" (
  inside: Passage,
) {
  passage = [Counterpart.same] + inside + [Counterpart.same]
  var a = "", b = ""
  for i, word in passage {
    own = prose(u64(i), 1)
    a.add(own)
    b.add(match word {
      :same => own
      :respelled => "X{own[1..]}"
      :different => own.upper_ascii()
      :skipped => ""
    })
  }

  a = "x <gap/> {a}ANTE POST y"
  b = "x RETRO SUPRA {b}<gap/> y"
  found = disagreements_of(a, b)
  is_reported = found.any(each => each.kind is :letters)
  expect is_reported == (gap_model.ruling(a, b) is not :compatible)
  expect not found.any(each => each.kind is :damage_conflict)

  // The model tries every way of lining the words up. This counts them as they were planted.
  same = passage.count(word => word is :same | :respelled)
  if 2 * same > passage.size and passage.any(word => word is not :same) { expect is_reported }
}

test "letters that agree by chance beside overlapping gaps make no spacing" {
  expect_kinds("x presentes in # y", "x # sine testibus y", "compatible compatible")
  expect_kinds("x s#e d# y", "x #edi deo y", "compatible")
  expect_kinds("x # ad # y", "x # deo uilla dedi uilla y", "compatible")
}

test "a real spacing beside a gap is still reported" {
  expect_kinds("x # a d # y", "x # ad # y", "spacing")
  expect_kinds("x # a d e # uita", "x # ade # vita", "spacing letters")
  expect_kinds(
    "x # in super ad deum suum amen y",
    "x ego insuper ad deum suum # y",
    "compatible spacing compatible",
  )
  expect_kinds("x in su# y", "x insuper y", "compatible spacing")
  expect_kinds("x # a\nb\nc # uita", "x # abc # vita", "letters")
}

test "a short passage is found between two very long gaps" {
  set_time_limit(120s)
  expect_kinds(
    "x # ego dedi xii acras terre {prose(1, 1_100)}y",
    "x {prose(2, 1_100)}ego dedi vii acras terre # y",
    "compatible letters compatible",
  )
  expect_kinds(
    `x <gap n="1-10000"/> ego dedi xii acras in Burton y`,
    `x quod ego dedi vii acras in <gap n="1-10000"/> y`,
    "compatible letters compatible",
  )
}

test "a phrase that overlapping gaps both face is no more of a passage in a long text" {
  before = each("x ", prose(1, 1_100))
  formula = "cum omnibus pertinenciis "
  expect_kinds(
    "{before}{prose(2, 6)}{formula}{prose(3, 6)}# {prose(6, 9)}",
    "{before}# {prose(4, 6)}{formula}{prose(5, 6)}{prose(6, 9)}",
    "compatible compatible",
  )
}

test "a skipped line isn't searched for the words that a gap hides" {
  expect_kinds(
    "in mee habendas presenti Willelmi et denarium mei puram inde sibi una et puram # Thoma",
    "in mee et puram in nomine Thoma",
    "letters compatible",
  )
}

type SkippedWords = Int where 1 <= it <= 80

// The letters of these come in the skipped words, but none of them is one of those.
type SharedWord = bus | tes | ter | est | res | ne
type SharedWords = List<SharedWord> where 2 <= it.size <= 5

test "a skipped run near a gap is one omission, and the gap still fits" (
  seed: u64,
  skipped_words: SkippedWords,
  shared_words: SharedWords,
  gap_comes_first: Bool,
) {
  skipped = samples.charter(seed, skipped_words)
  shared = shared_words.map(word => "{word.name} ").join("")
  gap = each("#", `<gap n="6-9"/>`, `<gap n="8"/>`)
  if gap_comes_first {
    expect_kinds("X {gap} {shared}{skipped}Y", "X sed petis {shared}Y", "compatible letters")
  } else {
    expect_kinds("X {skipped}{shared}{gap} Y", "X {shared}sed petis Y", "letters compatible")
  }
}

test "a gap's spare letters don't draw part of an omission to it" {
  expect_kinds(
    `x <gap n="6-9"/> de dedi pro terre et sine a de dedi testibus deo y`,
    "x sed petis de dedi y",
    "compatible letters",
  )
}
