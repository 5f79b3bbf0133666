import scan
import ./merge
import ./pipeline { collation_of, sheet_of }
import ./samples { Page, both_readings, ideographs }

// What's written once each line of the sheet has the mark that `mark_for` gives its text.
fn written_with(a: Str, b: Str, mark_for: fn(Str) -> Str) -> Text {
  printed = sheet_of(a, b)
  marked = printed.unmarked().lines().map(line => "{mark_for(line[2..])}{line[1..]}").join("\n")
  transcription(settled(printed.sections, printed.choices(marked)))
}

fn both_texts(text: Str) -> (Text, Text) {
  (combined.recover(text, :a), combined.recover(text, :b))
}

test "the layout and each place are chosen by themselves" {
  (a, b) = ("xii\nuirgatas ui\nlla\n", "vii virgatas villa\r\n")
  expect both_texts(written_with(a, b, line => if line == "layout" { "B" } else { "?" }))
    == ("xii uirgatas ui\nlla\r\n", b)
  expect both_texts(written_with(a, b, line => if line.starts_with("2 ") { "A" } else { "?" }))
    == (a, "vii uirgatas villa\r\n")
  expect written_with(a, b, line => if line == "layout" { "A" } else { "B" })
    == "vii\nvirgatas villa\n"
}

test "with no choice, what's written is what compare writes" (page: Page) {
  (a, b) = both_readings(page)
  found = collation_of(a, b)
  expect written_with(a, b, _ => "?") == merge.transcription(found.a, found.b, found.verdicts)
}

test "choosing one scholar on every line gives their text" (page: Page) {
  (a, b) = both_readings(page)
  expect written_with(a, b, _ => "A") == a
  expect written_with(a, b, _ => "B") == b
}

test "any mixture of choices is an ordinary transcription" (page: Page, picks: [Bool; 7]) {
  (a, b) = both_readings(page)
  text = written_with(a, b, line => if picks[line.size % 7] { "A" } else { "B" })
  expect markup.parse(text) succeeds
}

// A's text, once every habit is marked B and the layout has this mark.
fn by_habits(a: Str, b: Str, layout: Str = "?") -> Text {
  text = written_with(a, b, line => {
    if line == "layout" { layout } else if line.starts_with("habit ") { "B" } else { "?" }
  })

  combined.recover(text, :a)
}

test "a habit settles no place that has another difference" {
  (a, b) = each(
    ("uicium", "vitium"),
    ("u<ex>er</ex>ba", "v<ex>e</ex>ba"),
    ("<del>uox</del>", "vox"),
    ("ui ta", "vita"),
    ("et uox", "vox"),
    ("vita", "uita"),
    ("<del>uox</del> x <del>y</del>", "<del>vox x y</del>"),
  )
  expect by_habits("uia uilla de {a} in", "via villa de {b} in") == "via villa de {a} in"
}

test "a habit adds or drops no line break, unless the layout names the same scholar" {
  (a, b) = each(
    ("ui\nta", "vita"),
    ("ui\nta", "vit\na"),
    ("ui-\nta", "vita"),
    ("ui-\nta", "vi\nta"),
    ("ui\nta", "vi-\nta"),
    ("ui-\nta", "vit-\na"),
    ("ui-\r\nta", "vi-\nta"),
    ("ui-\nt\nas", "vi-\nta\ns"),
    ("u<ex>er</ex>-\nba", "v-\n<ex>er</ex>ba"),
    ("<del>uox\nx</del>", "<del>vox</del> <del>x</del>"),
  )
  (one, other) = ("uia\nuilla {a}", "via villa {b}")
  expect by_habits(one, other, each("?", "A")) == "via\nvilla {a}"
  expect by_habits(one, other, "B") == other
}

test "a break that both have, or that only one can see, doesn't hold up a habit" {
  (a, b) = each(
    ("ui\nta x uia", "vi\nta x via"),
    ("ui-\nua x uia", "vi-\nva x via"),
    ("pre-\ndicte x pre", "prae-\ndictae x prae"),
    ("<del>ui-</del>\n<del>ua</del> x uia", "<del>vi-\nva</del> x via"),
    ("u<ex>e\nr</ex>ba x uia", "v<ex>e\nr</ex>ba x via"),
    ("<del>uita\nuia</del>", "<del>vita</del>\n<del>via</del>"),
    ("\nuita x uia\n", "vita x via"),
    ("<gap/> x <gap/>", "in\nnomine x amen"),
    ("x\net y et\nz", "x y z"),
  )
  expect by_habits(a, b) == b
  expect by_habits(b, a) == a
}

test "a habit moves no hyphen, even if as many letters come before it" {
  expect by_habits("prae-\ndicte x prae", "pred-\nicte x pre") == "prae-\ndicte x pre"
}

test "habits that are printed alike count only if both have the same mark" {
  b = "xv y xv y zv y zv"
  printed = sheet_of("x\u{1} y x\u{1} y z\u{2} y z\u{2}", b)
  habit = printed.unmarked().lines()[0][1..]
  expect printed.unmarked().lines()[1][1..] == habit
  for (marked, count) in [("B{habit}", 0), ("B{habit}\nA{habit}", 0), ("B{habit}\nB{habit}", 4)] {
    expect printed.progress(printed.choices(marked)).starts_with("Places settled: {count} of 4\n")
  }

  expect printed.choices("B{habit}\n".repeat(3)) fails scan.ParseError { line: 3, .. }
}

// What's written once the layout has this mark, and each place has our own reading.
fn with_own(a: Str, b: Str, own: Str, layout: Str = "?") -> Text {
  printed = sheet_of(a, b)
  marked = printed.unmarked().lines().map(line => {
    if line == "? layout" {
      "{layout} layout"
    } else if line.starts_with("? habit") {
      ""
    } else {
      "={line[1..]}\n{own}"
    }
  })

  transcription(settled(printed.sections, printed.choices(marked.join("\n"))))
}

test "our own reading is parted from its neighbours as the words were, whoever has them" {
  (whole, short) = each(
    ("x non z", "x z"),
    ("x\nnon z", "x z"),
    ("x non\r\nz", "x z"),
    ("non z", "z"),
    ("x non\n", "x\n"),
    ("non\n", ""),
  )
  expect with_own(whole, short, " nec\t") == whole.replace("non", "nec")
  expect with_own(short, whole, "nec") == whole.replace("non", "nec")
}

test "a break that only one scholar has beside our own reading follows the layout" {
  (before, after) = (ideographs(0, 41), ideographs(50, 41))
  (a, b) = ("{before}\nu{after}\n", "{before}v{after}\r\n")
  expect both_texts(with_own(a, b, "w")) == (a.replace("u", "w"), b.replace("v", "w"))
  expect with_own(a, b, "w", "B") == b.replace("v", "w")
  expect with_own("uita\n", "vita", "w") == "w\n"
}

// What may be done with a line of the sheet. A habit or the layout is left open in place of `own`.
table Mark | text: Str {
  open     | "?"
  a        | "A"
  b        | "B"
  own      | "="
}

// A reading that closes all the tags that it finds, and opens those that it has to leave.
fn own_reading(section: Section) -> Text {
  closed = section.before.reversed().map(tag => "</{tag.name}>").join("")
  "{closed}own{section.after.map(tag => "<{tag.name}>").join("")}"
}

test "whatever is chosen, the tags nest and just the open places have spots" (
  page: Page,
  marks: [Mark; 5],
) {
  (a, b) = both_readings(page)
  printed = sheet_of(a, b)
  lines = printed.unmarked().lines().map(line => "{line[1..]}")
  all = printed.sections.filter(section => section.place is not none)
  var marked = ""
  for at, line in lines {
    mark = marks[at % 5]
    if mark is not :own {
      marked.add("{mark.text}{line}\n")
    } else if all.get(at + all.size - lines.size) is some(section) {
      marked.add("={line}\n{own_reading(section)}\n")
    }
  }

  choices = printed.choices(marked)
  text = transcription(settled(printed.sections, choices))
  (of_a, of_b) = both_texts(text)
  expect markup.parse(of_a) succeeds
  expect markup.parse(of_b) succeeds
  expect of_a.count("own") == marked.count("own") and of_b.count("own") == marked.count("own")

  open = printed.progress(choices).lines().map(line => "{line}")[1..]
  expect open.is_empty() == (text == of_a and text == of_b)
  expect open.all(line => line == "? layout") == (text.count("<app ") == text.count(`"layout"`))
}

// What the scholars may have at one point of a page.
table Words | a: Str               | b: Str {
  agreed    | "et"                 | "et"
  misread   | "uilla"              | "villa"
  omitted   | "non"                | ""
  added     | ""                   | "sic"
  supplied  | "<ex>quod</ex>"      | ""
  deleted   | "<del>deo</del>"     | "deo"
  lost      | "<gap n=\"9\"/> xii" | "ecclesie vii"
}

test "no mixture of choices runs two words together, or loses one that both have" (
  page: List<(Words, Bool, Bool)>,
  picks: [Bool; 7],
) {
  var a = "", b = ""
  for (words, a_breaks, b_breaks) in page {
    if not words.a.is_empty() {
      a.add(words.a + if a_breaks { "\n" } else { " " })
    }

    if not words.b.is_empty() {
      b.add(words.b + if b_breaks { "\n" } else { " " })
    }
  }

  text = written_with(a, b, line => if picks[line.size % 7] { "A" } else { "B" })
  expect text.words().all(word => a.words().has(word) or b.words().has(word))
  if page.all(((words, _, _)) => words is :agreed | :misread | :deleted) {
    expect text.words().count() == page.size
  }
}

test "a hyphen that only one scholar has beside a place goes with their line break" {
  (before, after) = (ideographs(0, 41), ideographs(50, 41))
  (a, b) = (before + each("-\nu", "u-\n") + after, "{before}v{after}")
  expect sheet_of(a, b).unmarked().ends_with(": u / v\n")
  expect written_with(a, b, _ => "A") == a and written_with(a, b, _ => "B") == b
  expect with_own(a, b, "w") == a.replace("u", "w")
}
