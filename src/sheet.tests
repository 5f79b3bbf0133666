import ./layers

fn sheet_of(a: Str, b: Str) -> Sheet {
  Sheet(collate.collation(layers.separate(a), layers.separate(b)))
}

fn printed(a: Str, b: Str) -> Text { sheet_of(a, b).unmarked() }

test "a place is quoted whole, without the white space at its edges" {
  expect printed("x\ny z\n", "x z\n") == "? 1 letters, lines 2/1: y / (nothing)\n"
  expect printed("x z", "x \u{200f}\ny z") == "? 1 letters, lines 1/2: (nothing) / y\n"
  expect printed("<del>a\nuita</del>\n", "<del>a</del>\n<del>vita</del>")
    == "? 1 letters, lines 2/2: <del>a | uita</del> / <del>a</del> | <del>vita</del>\n"
}

test "a place's kinds are in the summary's order" {
  expect printed("<del>a p<ex>e</ex>r uita</del>", "a p<ex>a</ex>r vita")
    .starts_with("? 1 letters abbreviation correction, lines 1/1: <del>a p")
}

test "each spot of a long correction shows the lines of its entry" {
  expected = """
    ? 1 correction, lines 2/2: <del>a</del> / a
    ? 2 correction, lines 2/2: <del>b</del> / b
    ? 3 letters, lines 4/4: uita / vita

    """
  expect printed("x\n<del>a</del>\n<del>b</del>\nuita", "x\na\nb\nvita") == expected
}

test "a long reading is abridged, and control characters are replaced" {
  text = printed("first \u{1b} {"word ".repeat(100)}last", "")
  expect text.size < 130 and text.ends_with("last / (nothing)\n") and not text.contains("\u{1b}")
}

// Such as "2: this line already has a choice".
fn refusal(a: Str, b: Str, marked: Str) -> Text? {
  _ = sheet_of(a, b).choices(marked) catch e { return "{e.line}: {e.message}" }
  none
}

const first_place = "1 letters, lines 1/1: xii / vii"

test "a line that disputes wouldn't print is refused, whatever its mark" {
  line = each(
    "2 letters, lines 1/1: xii / vii",
    "1 spacing, lines 1/1: xii / vii",
    "1 letters, lines 1/2: xii / vii",
    "1 letters, lines 1/1: vii / xii",
    "{first_place} ",
    " {first_place}",
    "layout",
    `habit letters: A reads "x", B reads "v"`,
    "",
  )
  expect refusal("xii", "vii", "\n# note\n \t\n{each("?", "A")} {line}") == "4: {stale_advice}"
}

test "any other mark is refused" {
  mark = each("a", "C", "AB", "!", "")
  expect refusal("xii", "vii", "{mark} {first_place}") == "1: the mark has to be ?, A or B"
}

test "a second choice is refused, but a question mark is no choice" {
  expect refusal("xii", "vii", "? {first_place}\nA {first_place}\n? {first_place}") is none
  expect refusal("xii", "vii", "A {first_place}\n{each("A", "B")} {first_place}")
    == "2: this line already has a choice"
  expect refusal("x\ny", "x y", "A layout\n\nB layout") == "3: this line already has a choice"
}
