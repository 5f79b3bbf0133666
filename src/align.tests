import ./align/alignment { Point, Step }
import ./align/slots
import ./layers { Sign }
import ./samples { Stroke, prose, transcribe }
import ./shorthand

table mark(step: Step) -> Str {
  :both   => "="
  :only_a => "a"
  :only_b => "b"
}

fn sketch(a: Str, b: Str) -> Text {
  columns(layers.separate(a), layers.separate(b)).map(column => mark(column.step)).join("")
}

test "the columns pass every sign of both texts, in order" (
  one: List<Stroke>,
  other: List<Stroke>,
) {
  a = layers.separate(transcribe(one))
  b = layers.separate(transcribe(other))
  var reached = Point { a: 0, b: 0 }
  for column in columns(a, b, Budget { piece_size: each(5, 20, full_budget.piece_size) }) {
    expect column.start == reached
    reached = column.end()
  }

  expect reached == Point { a: a.visible.size, b: b.visible.size }
}

test "a misread letter faces the other reading" { expect sketch("uita", "vita") == "====" }

test "an omission is whole words, in one piece" {
  expect sketch("ad dominum deum", "ad deum") == "==aaaaaaa===="
  expect sketch("x et y", "x et a et b y") == "===bbbb="
  expect sketch("x et y", "x a et b et y") == "=bbbb==="
  expect sketch("d<ex>eu</ex>m", "d<ex>omi</ex>n<ex>u</ex>m d<ex>eu</ex>m") == "bbb=="
}

test "letters written in full go where the other scholar supplied them" {
  expect sketch("o<ex>mnia</ex> m<ex>isericord</ex>ia", "omnia misericordia") == "=bbbb=bbbbbbbbb=="
}

test "of a word written twice, the deleted copy is the one left over" {
  expect sketch("<del>et</del> et", "et") == "aa=="
  expect sketch("et <del>et</del>", "et") == "==aa"
}

test "a gap takes the letters that fit it, even if they match what follows" {
  expect sketch(`<gap n="5"/> et x`, "et abc et x") == "========"
  expect sketch("<gap/> et x", "et abc et x") == "=bbb===="
}

fn expect_same_in_pieces(one: Str, other: Str) {
  a = layers.separate(one)
  b = layers.separate(other)
  expect columns(a, b, Budget { piece_size: 100 }) == columns(a, b)
}

test "anchors carry the alignment over a long omission and a long gap" {
  lost = each("", "<gap/> ", `<gap n="60"/> `)
  expect_same_in_pieces(
    "{prose(1, 20)}{lost}{prose(3, 20)}uita {prose(4, 20)}",
    "{prose(1, 20)}{prose(2, 12)}{prose(3, 20)}vita {prose(4, 20)}",
  )
}

test "a formula is no anchor when each scholar lost a different copy" {
  formula = "in nomine patris et filii "
  gap = `<gap n="21"/> `
  expect_same_in_pieces(
    "{prose(1, 20)}{gap}amen {formula}{prose(2, 20)}",
    "{prose(1, 20)}{formula}amen {gap}{prose(2, 20)}",
  )
}

test "a litany is aligned without anchors" {
  refrain = "ora pro nobis ".repeat(10)
  expect_same_in_pieces(
    "{refrain}oro pro nobis {refrain}ora nobis {refrain}",
    "ora pro nobis ".repeat(32),
  )
}

type WordCount = Int where 0 <= it <= 7

table GapForm | has_length: Bool | slack: Int {
  unknown     | false            | 0
  exact       | true             | 0
  ranged      | true             | 9
}

fn GapForm.hiding(self, text: Str) -> Text {
  lost = text.replace(" ", "").size
  if @has_length { "<gap n=\"{lost - @slack}-{lost + @slack}\"/> " } else { "<gap/> " }
}

// Whether anything conflicts, with the texts cut into the pieces that this budget allows.
fn conflicts(one: Str, other: Str, budget: Budget) -> Bool {
  texts = [one, other].map(text => layers.separate(text))
  var ids = Map<Sign, Int>(), spellings = Map<Text, Int>()
  a = slots.of_text(texts[0], edit ids, edit spellings)
  b = slots.of_text(texts[1], edit ids, edit spellings)
  columns(texts[0], texts[1], budget).any(column => column.is_conflict(a, b))
}

test "cutting a text into pieces doesn't change whether overlapping gaps are compatible" (
  before_a: WordCount,
  after_a: WordCount,
  before_b: WordCount,
  after_b: WordCount,
  shared: WordCount,
  form_a: GapForm,
  form_b: GapForm,
) {
  formula = prose(0, 3 + shared)
  read_by_a = "{prose(1, before_a)}{formula}{prose(2, after_a)}"
  read_by_b = "{prose(3, before_b)}{formula}{prose(4, after_b)}"
  a = "{prose(5, 60)}{read_by_a}{form_a.hiding(read_by_b)}{prose(6, 5)}"
  b = "{prose(5, 60)}{form_b.hiding(read_by_a)}{read_by_b}{prose(6, 5)}"
  expect conflicts(a, b, Budget { piece_size: 300 }) == conflicts(a, b, full_budget)
}

// These are made of each other's letters, so that an expansion could be matched in several places.
const short_words =
  "e de deo Xeo et d(eo) d(e) (e)t (et) (d)e e(t) e(t~de) # #1 #2 #4 d#1".words().list()

fn line_from(choices: [u8]) -> Text {
  words = choices.map(choice => short_words[Int(choice) % short_words.size])
  shorthand.in_full(words.join(" ").replace("~", " "))
}

fn rises(indexes: [Size]) -> Bool {
  every i in 1..indexes.size { indexes[i - 1] < indexes[i] }
}

fn expect_ties_in_order(one: Str, other: Str) {
  found = columns(layers.separate(one), layers.separate(other))
  expect rises(found.filter_map(column => column.supplied_by_a()))
  expect rises(found.filter_map(column => column.supplied_by_b()))
}

test "no supplied letter is tied twice, or out of turn" (one: List<u8>, other: List<u8>) {
  expect_ties_in_order(line_from(one), line_from(other))
}

test "an expansion is tied once, though the gap's reading has its letters too" {
  expect_ties_in_order(shorthand.in_full("xii dedit #7 d(eo)"), "xii dedit acras deo Xeo")
}
