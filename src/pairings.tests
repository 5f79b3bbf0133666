import ./align
import ./markup
import ./samples { Stroke, transcribe }

fn Reading.quote(self) -> Text {
  @words.map(word => markup.spell(@text.tokens[word.start.token..word.end.token])).join(" ")
}

fn pairs(one: Str, other: Str) -> List<Text> {
  a = layers.separate(one)
  b = layers.separate(other)
  columns = align.columns(a, b)
  divide(a, b, columns).map(pairing => "{pairing.a.quote()}/{pairing.b.quote()}")
}

test "words are paired, or grouped if they're divided differently" {
  expect pairs("uita in nomine", "vita innomine") == ["uita/vita", "in nomine/innomine"]
  expect pairs("", " ").is_empty()
}

test "skipped words make one pairing" { expect pairs("a b\nc d", "a d") == ["a/a", "b c/", "d/d"] }

test "a word with no visible letter finds its counterpart" {
  expect pairs("a <ex>et</ex> b", "a <ex>ac</ex> b") == ["a/a", "<ex>et</ex>/<ex>ac</ex>", "b/b"]
  expect pairs("a <ex>et</ex> b", "a et b") == ["a/a", "<ex>et</ex>/et", "b/b"]
  expect pairs("a <ex>et</ex>", "a") == ["a/a", "<ex>et</ex>/"]
}

test "a gap keeps all the words that face it, even those that don't fit" {
  expect pairs(`x <gap n="2"/> y`, "x ab cd ef y") == ["x/x", `<gap n="2"/>/ab cd ef`, "y/y"]
  expect pairs(`<gap n="1"/> ara`, "amara et ara") == [`<gap n="1"/>/amara et`, "ara/ara"]
}

test "an expansion that's reopened on the next line stays with its word" {
  expect pairs("d<ex>e\nus</ex> x", "d<ex>e</ex>\n<ex>us</ex> x").size == 2
}

test "the pairings hold every word once, with its columns" (
  one: List<Stroke>,
  other: List<Stroke>,
) {
  a = layers.separate(transcribe(one))
  b = layers.separate(transcribe(other))
  columns = align.columns(a, b)
  pairings = divide(a, b, columns)
  expect pairings.flat_map(pairing => copy pairing.a.words) == a.words
  expect pairings.flat_map(pairing => copy pairing.b.words) == b.words
  for pairing in pairings {
    expect pairing.columns.count(column => column.step is not :only_b) == pairing.a.visible().size
    expect pairing.columns.count(column => column.step is not :only_a) == pairing.b.visible().size
  }
}

test "a word with no visible letter finds its counterpart after an omission" {
  expect pairs("x <ex>et</ex> non <ex>est</ex> y", "x <ex>est</ex> y")
    == ["x/x", "<ex>et</ex> non/", "<ex>est</ex>/<ex>est</ex>", "y/y"]
}

type Form = written | et | est

fn spelled(forms: [Form], first: Size) -> List<Text> {
  List.filled_by(forms.size, i => match forms[i] {
    :written => "{samples.prose(u64(first + i), 1).trim_end()}"
    supplied => "<ex>{supplied.name}</ex>"
  })
}

test "around an omission, each word faces itself, whether it's written or supplied" (
  before: List<Form>,
  omitted: List<Form>,
  after: List<Form>,
) {
  start = spelled(before, 0)
  end = spelled(after, before.size + omitted.size)
  found = pairs((start + spelled(omitted, before.size) + end).join(" "), (start + end).join(" "))
  expect found.filter(pair => not pair.ends_with("/")) == (start + end).map(word => "{word}/{word}")
  expect found.count(pair => pair.ends_with("/")) == min(omitted.size, 1)
}
