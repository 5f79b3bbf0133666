import scan
import ./collate
import ./layers
import ./merge
import ./samples { Page, both_readings }
import ./sheet { Sheet }

fn sheet_of(a: Str, b: Str) -> Sheet {
  Sheet(collate.collation(layers.separate(a), layers.separate(b)))
}

// What's written once each line of the sheet has the mark that `mark_for` gives its text.
fn written_with(a: Str, b: Str, mark_for: fn(Str) -> Str) -> Text {
  printed = sheet_of(a, b)
  marked = printed.unmarked().lines().map(line => "{mark_for(line[2..])}{line[1..]}").join("\n")
  transcription(settled(printed.sections, printed.choices(marked)))
}

fn both_texts(text: Str) -> (Text, Text) {
  (combined.recover(text, :a), combined.recover(text, :b))
}

test "the layout and each place are chosen by themselves" {
  (a, b) = ("xii\nuirgatas ui\nlla\n", "vii virgatas villa\r\n")
  expect both_texts(written_with(a, b, line => if line == "layout" { "B" } else { "?" }))
    == ("xii uirgatas ui\nlla\r\n", b)
  expect both_texts(written_with(a, b, line => if line.starts_with("2 ") { "A" } else { "?" }))
    == (a, "vii uirgatas villa\r\n")
  expect written_with(a, b, line => if line == "layout" { "A" } else { "B" })
    == "vii\nvirgatas villa\n"
}

test "with no choice, what's written is what compare writes" (page: Page) {
  (a, b) = both_readings(page)
  found = collate.collation(layers.separate(a), layers.separate(b))
  expect written_with(a, b, _ => "?") == merge.transcription(found.a, found.b, found.verdicts)
}

test "choosing one scholar on every line gives their text" (page: Page) {
  (a, b) = both_readings(page)
  expect written_with(a, b, _ => "A") == a
  expect written_with(a, b, _ => "B") == b
}

test "any mixture of choices is an ordinary transcription" (page: Page, picks: [Bool; 7]) {
  (a, b) = both_readings(page)
  text = written_with(a, b, line => if picks[line.size % 7] { "A" } else { "B" })
  expect markup.parse(text) succeeds
}

// A's text, once every habit is marked B and the layout has this mark.
fn by_habits(a: Str, b: Str, layout: Str = "?") -> Text {
  text = written_with(a, b, line => {
    if line == "layout" { layout } else if line.starts_with("habit ") { "B" } else { "?" }
  })

  combined.recover(text, :a)
}

test "a habit settles no place that has another difference" {
  (a, b) = each(
    ("uicium", "vitium"),
    ("u<ex>er</ex>ba", "v<ex>e</ex>ba"),
    ("<del>uox</del>", "vox"),
    ("ui ta", "vita"),
    ("et uox", "vox"),
    ("vita", "uita"),
    ("<del>uox</del> x <del>y</del>", "<del>vox x y</del>"),
  )
  expect by_habits("uia uilla de {a} in", "via villa de {b} in") == "via villa de {a} in"
}

test "a habit adds or drops no line break, unless the layout names the same scholar" {
  (a, b) = each(
    ("ui\nta", "vita"),
    ("ui\nta", "vit\na"),
    ("<del>uox\nx</del>", "<del>vox</del> <del>x</del>"),
  )
  (one, other) = ("uia\nuilla {a}", "via villa {b}")
  expect by_habits(one, other, each("?", "A")) == "via\nvilla {a}"
  expect by_habits(one, other, "B") == other
}

test "a break that both have, or that only one can see, doesn't hold up a habit" {
  (a, b) = each(
    ("ui\nta x uia", "vi\nta x via"),
    ("u<ex>e\nr</ex>ba x uia", "v<ex>e\nr</ex>ba x via"),
    ("<del>uita\nuia</del>", "<del>vita</del>\n<del>via</del>"),
    ("\nuita x uia\n", "vita x via"),
    ("<gap/> x <gap/>", "in\nnomine x amen"),
    ("x\net y et\nz", "x y z"),
  )
  expect by_habits(a, b) == b
  expect by_habits(b, a) == a
}

test "habits that are printed alike count only if both have the same mark" {
  b = "xv y xv y zv y zv"
  printed = sheet_of("x\u{1} y x\u{1} y z\u{2} y z\u{2}", b)
  habit = printed.unmarked().lines()[0][1..]
  expect printed.unmarked().lines()[1][1..] == habit
  for (marked, count) in [("B{habit}", 0), ("B{habit}\nA{habit}", 0), ("B{habit}\nB{habit}", 4)] {
    expect printed.progress(printed.choices(marked)).starts_with("Places settled: {count} of 4\n")
  }

  expect printed.choices("B{habit}\n".repeat(3)) fails scan.ParseError { line: 3, .. }
}
