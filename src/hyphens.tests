import ./collate
import ./combined
import ./merge
import ./pipeline { collation_of }
import ./report
import ./shorthand { entries, listed, said }

test "tags, spaces and marks that can't be seen may come around the line's end" {
  broken = each(
    "con-\ncessi",
    "con- \t\r\n  cessi",
    "con-\u{2028}cessi",
    "con-\u{200f} \u{200f}\n\u{200f} cessi",
    "con<del>-</del> \ncessi",
    "con-<add>\n</add>cessi",
    "c-\non-\ncessi",
  )
  other = each("concessi", "con\ncessi", "conces\nsi", "conces-\nsi", "con-\ncessi")
  expect listed("x {broken} y", "x {other} y") == ""
}

test "a gap or an expansion is part of a word on either side of the hyphen" {
  expect listed("x <gap n=\"3\"/>-\ncessi con-\n#5 y", "x #3cessi con#5 y") == ""
  expect listed("x (con)-\ncessi con-\n(cessi) y", "x (con)cessi con(cessi) y") == ""
  expect listed("d(omi-\nn)s p(re-)\nsens", "d(omin)s p(re)sens") == ""
  expect listed("x (con)-\n(cessi) y", "x (con) (cessi) y")
    == "spacing (con)-\n(cessi)/(con) (cessi)"
}

test "a hyphen is a letter unless it's between part of a word and a word on the next line" {
  text = each(
    "con- cessi",
    "con-\n\ncessi",
    "con-\n<del></del>\ncessi",
    "con-\n\u{200f}\ncessi",
    "con-(x)\ncessi",
    "con\n-cessi",
    "con -\ncessi",
    "con <del>\u{200f}</del>-\ncessi",
    "-\ncessi",
    "con-\n",
  )
  expect said(text, text.replace("-", "")) == `reads "-", reads nothing`
  expect said("xii --\nacras", "xii\nacras") == `reads "--", reads nothing`
  expect said("con--\ncessi", "concessi") == `reads "-", reads nothing`
  expect said("con\u{2010}\ncessi", "concessi") == "reads \"\u{2010}\", reads nothing"
}

test "a word that we both carry over is one word" {
  expect listed("ui-\nua", "vi-\nva") == "letters ui-\nua/vi-\nva"
}

test "words that are missing after one that's carried over are on its last line" {
  found = collate.collation(layers.separate("con-\ncessi y"), layers.separate("concessi non y"))
  expect report.line_of(found.a, collate.disagreements(found.verdicts)[0].a) == 2
}

// What may follow part of a word.
table Join | text: Str {
  nothing  | ""
  space    | " "
  line     | "\n"
  hyphen   | "-\n"
  padded   | "- \r\n  "
}

table Syllable | text: Str {
  a            | "a"
  b            | "b"
  ab           | "ab"
  expansion    | "(a)"
  broken       | "(u-\nm)"
  gap          | `<gap n="2"/>`
  unknown_gap  | "<gap/>"
  deleted      | "<del>b</del>"
}

// Each part is A's, with what B has in its place if they differ there, and what each has after it.
type Parts = List<(Syllable, Syllable?, Join, Join)>

fn texts_of(parts: Parts) -> (Text, Text) {
  (
    parts.map(((own, _, join, _)) => own.text + join.text).join("") + "z",
    parts.map(((own, other, _, join)) => (other else own).text + join.text).join("") + "z",
  )
}

fn unbroken(text: Str) -> Text {
  text.replace(Join.hyphen.text, "").replace(Join.padded.text, "")
}

test "just the same is reported as if each word had been written whole" (parts: Parts) {
  // Beside a gap, over 40 letters without a space are also judged a line at a time.
  has_gap = parts.any(
    ((own, other, _, _)) => [own, other else own].any(each => each is :gap | :unknown_gap)
  )
  (a, b) = texts_of(if has_gap { copy parts.first_items(19) } else { parts })
  found =
    entries(a, b).map(each => shorthand.Entry { ..each, a: unbroken(each.a), b: unbroken(each.b) })
  expect found == entries(unbroken(a), unbroken(b))
}

test "against the whole words there's only layout, and both texts come back" (parts: Parts) {
  a = shorthand.in_full(texts_of(parts).0)
  found = collation_of(a, unbroken(a))
  both = merge.transcription(found.a, found.b, found.verdicts)
  expect both.count("<app ") == both.count(`<app type="layout">`)
  expect combined.recover(both, :a) == a and combined.recover(both, :b) == unbroken(a)
}

test "a hyphen that you have as a letter is no disagreement at the end of my line" {
  other = each("Saint-Denis", "Saint- Denis", "Saint\n-Denis", "Saint-\n\nDenis")
  expect listed("de Saint-\nDenis con-\ncessi xii", "de {other} concessi vii") == "letters xii/vii"
  expect listed("a-\nb-c", "a-b-\nc") == ""
  expect listed("<del>a-</del>\n-b", "<del>a-</del>-\nb") == ""
  expect listed("d(omi-\nn)s", "d(omi-n)s") == ""
  expect listed("#(a)-a\n(a)bu", "#(a)-\na(a)bv").starts_with("letters ")
  expect said("Saint-\nDenis", "Seint-Denys") == `reads "a", reads "e"; reads "i", reads "y"`
  expect said("Saint-\nDenis", `<gap n="5"/>-Denis`) == "reads letters, leaves a gap"
}

test "your hyphen elsewhere in the word, or one that I have too, leaves mine as layout" {
  expect listed("Saint-De-\nnis", "Saint-Denis") == ""
  expect listed(each("Saint-\n-Denis", "Saint--\nDenis"), "Saint-Denis") == ""
  expect said("con-\ncessi", "conc-essi") == `reads nothing, reads "-"`
}

test "expansions beside or around a hyphen make no misreading of it" {
  (a, b) = each(
    ("a(b)-\nb", "a-b"),
    ("p(x)-\n(y)s", "p(z)-(w)s"),
    ("p(re-)\nsens", "pre-sens"),
    ("a-\nb", "a(x-y)b"),
  )
  expect listed("{a} et xii", "{b} et vii") == "abbreviation {a}/{b}; letters xii/vii"
  expect said("con-\ncessi", "con-(x)\ncessi") == `supplies nothing, supplies "x"`
}

table Keystroke | text: Str {
  a             | "a"
  b             | "b"
  hyphen        | "-"
  expansion     | "(a)"
  compound      | "(a-|b)"
  supplied      | "(-)"
  gap           | `<gap n="2"/>`
  deleted       | "<del>b-</del>"
  space         | " "
}

// Breaks the line after this key, and at its | if it has one.
fn Keystroke.typed(self, breaks: Bool) -> Text {
  line_break = if breaks { "\n" } else { "" }
  @text.replace("|", line_break) + line_break
}

test "wherever the hyphens are, no way of breaking the lines is a disagreement" (
  page: List<(Keystroke, Bool, Bool)>,
) {
  a = page.map(((key, breaks, _)) => key.typed(breaks)).join("")
  b = page.map(((key, _, breaks)) => key.typed(breaks)).join("")
  expect listed(a, b) == ""
}
