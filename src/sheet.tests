import ./pipeline { sheet_of }

fn printed(a: Str, b: Str) -> Text { sheet_of(a, b).unmarked() }

test "a place is quoted whole, without the white space at its edges" {
  expect printed("x\ny z\n", "x z\n") == "? 1 letters, lines 2/1: y / (nothing)\n"
  expect printed("x z", "x \u{200f}\ny z") == "? 1 letters, lines 1/2: (nothing) / y\n"
  expect printed("<del>a\nuita</del>\n", "<del>a</del>\n<del>vita</del>")
    == "? 1 letters, lines 2/2: <del>a | uita</del> / <del>a</del> | <del>vita</del>\n"
}

test "a place's kinds are in the summary's order" {
  expect printed("<del>a p<ex>e</ex>r uita</del>", "a p<ex>a</ex>r vita")
    .starts_with("? 1 letters abbreviation correction, lines 1/1: <del>a p")
}

test "each spot of a long correction shows the lines of its entry" {
  expected = """
    ? 1 correction, lines 2/2: <del>a</del> / a
    ? 2 correction, lines 2/2: <del>b</del> / b
    ? 3 letters, lines 4/4: uita / vita

    """
  expect printed("x\n<del>a</del>\n<del>b</del>\nuita", "x\na\nb\nvita") == expected
}

test "a long reading is abridged, and control characters are replaced" {
  text = printed("first \u{1b} {"word ".repeat(100)}last", "")
  expect text.size < 130 and text.ends_with("last / (nothing)\n") and not text.contains("\u{1b}")
}

// Such as "2: this line already has a choice".
fn refusal(a: Str, b: Str, marked: Str) -> Text? {
  _ = sheet_of(a, b).choices(marked) catch e { return "{e.line}: {e.message}" }
  none
}

const first_place = "1 letters, lines 1/1: xii / vii"

test "a line that disputes wouldn't print is refused, whatever its mark" {
  line = each(
    "2 letters, lines 1/1: xii / vii",
    "1 spacing, lines 1/1: xii / vii",
    "1 letters, lines 1/2: xii / vii",
    "1 letters, lines 1/1: vii / xii",
    "{first_place} ",
    " {first_place}",
    "layout",
    `habit letters: A reads "x", B reads "v"`,
    "",
  )
  expect refusal("xii", "vii", "\n# note\n \t\n{each("?", "A")} {line}") == "4: {stale_advice}"
}

test "any other mark is refused" {
  advice = "the mark has to be ?, A or B, or = for a place"
  mark = each("a", "C", "AB", "!", "")
  expect refusal("xii", "vii", "{mark} {first_place}") == "1: {advice}"
  expect refusal("x\ny", "x y", "= layout\nx") == "1: {advice}"
  expect refusal("u u", "v v", `= habit letters: A reads "u", B reads "v"` + "\nw") == "1: {advice}"
}

test "a second choice is refused, but a question mark is no choice" {
  expect refusal("xii", "vii", "? {first_place}\nA {first_place}\n? {first_place}") is none
  expect refusal("xii", "vii", "A {first_place}\n{each("A", "B", "=")} {first_place}")
    == "2: this line already has a choice"
  expect refusal("x\ny", "x y", "A layout\n\nB layout") == "3: this line already has a choice"
}

test "our own reading has to be on the next line, and not blank" {
  missing = "1: the mark = needs your own reading on the next line"
  expect refusal("xii", "vii", "= {first_place}{each("", "\n", "\n? {first_place}")}") == missing
  expect refusal("xii", "vii", "= {first_place}\n{each("", " \t", "\u{a0}\u{200b}")}\nxi")
    == "2: a reading can't be blank"
  expect refusal("xii", "vii", "= {first_place}\n{each("#i", "A priori", "? quid")}") is none
  expect refusal("xii\nx", "vii x", "= {first_place}\nthe layout") is none
}

// Why this reading is refused at the last place of two texts.
fn refusal_of_own(a: Str, b: Str, own: Str) -> Text? {
  lines = printed(a, b).lines().map(line => "{line}")
  refusal(a, b, "={lines[lines.size - 1][1..]}\n{own}\n")
}

test "our own reading's tags have to be valid there, and to leave the same ones open" {
  expect refusal_of_own("xii", "vii", "<del>xi") == "2: this reading has to leave no tag open"
  expect refusal_of_own("xii", "vii", "xi</del>") == "2: </del> closes nothing"
  expect refusal_of_own("xii", "vii", "<ex><gap/></ex>") is not none
  expect refusal_of_own("xii", "vii", `<del continued="yes">x</del>`) is not none

  (a, b) = ("<add>x <del>xii y</del></add>", "<add>x <del>vii y</del></add>")
  expect refusal_of_own(a, b, each("xi", "<add>xi", "</add><del><add>xi"))
    == "2: this reading has to leave just <add><del> open"
  expect refusal_of_own(a, b, "x</add> <add><del>i") is none
}
