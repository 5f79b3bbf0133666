import ./layers

fn sheet_of(a: Str, b: Str) -> Sheet {
  Sheet(collate.collation(layers.separate(a), layers.separate(b)))
}

fn printed(a: Str, b: Str) -> Text { sheet_of(a, b).unmarked() }

test "a place is quoted whole, without the white space at its edges" {
  expect printed("x\ny z\n", "x z\n") == "? 1 letters, lines 2/1: y / (nothing)\n"
  expect printed("x z", "x \u{200f}\ny z") == "? 1 letters, lines 1/2: (nothing) / y\n"
  expect printed("<del>a\nuita</del>\n", "<del>a</del>\n<del>vita</del>")
    == "? 1 letters, lines 2/2: <del>a | uita</del> / <del>a</del> | <del>vita</del>\n"
}

test "a place's kinds are in the summary's order" {
  expect printed("<del>a p<ex>e</ex>r uita</del>", "a p<ex>a</ex>r vita")
    .starts_with("? 1 letters abbreviation correction, lines 1/1: <del>a p")
}

test "each spot of a long correction shows the lines of its entry" {
  expected = """
    ? 1 correction, lines 2/2: <del>a</del> / a
    ? 2 correction, lines 2/2: <del>b</del> / b
    ? 3 letters, lines 4/4: uita / vita

    """
  expect printed("x\n<del>a</del>\n<del>b</del>\nuita", "x\na\nb\nvita") == expected
}

test "a long reading is abridged, and control characters are replaced" {
  text = printed("first \u{1b} {"word ".repeat(100)}last", "")
  expect text.size < 130 and text.ends_with("last / (nothing)\n") and not text.contains("\u{1b}")
}
