import ./collate
import ./combined
import ./hyphens
import ./merge
import ./pipeline { collation_of }
import ./report
import ./samples { Stroke, app, both_readings, ideograph, ideographs }
import ./shorthand { entries, in_full, listed }

// The report and the combined transcription.
fn outputs(one: Str, other: Str) -> (Text, Text) {
  found = collation_of(one, other)
  (
    report.of_comparison(found.a, found.b, collate.disagreements(found.verdicts)),
    merge.transcription(found.a, found.b, found.verdicts),
  )
}

// What the two scholars may have at one place, and the kind of disagreement that it is.
table Spot    | a: Str           | b: Str | kind: Str {
  misread     | "u"              | "v"    | "letters"
  uneven      | "m"              | "ni"   | "letters"
  broken      | "ii\ni"          | "m"    | "letters"
  escaped     | "&lt;e\u{301}"   | "qq"   | "letters"
  omitted     | "x"              | ""     | "letters"
  expanded    | "(rae)"          | "(re)" | "abbreviation"
  unexpanded  | "(e)"            | ""     | "abbreviation"
  written_out | "(ann)"          | "ann"  | "abbreviation"
  gap         | "#2-4"           | "abc"  | "damage-compatible"
  long_gap    | "#4"             | "abc"  | "damage-conflict"
  deleted     | "<del>abc</del>" | "abc"  | "correction"
}

// Who begins a new line in the agreed letters before a spot.
table LineBreak  | a: Str | b: Str {
  nobody         | ""     | ""
  in_a           | "\n"   | ""
  in_b           | ""     | "\n"
  hyphen_in_a    | "-\n"  | ""
  hyphen_in_b    | ""     | "-\n"
  hyphen_in_both | "-\n"  | "- \n"
  hyphen_or_not  | "-\n"  | "\n"
}

type Page = List<(Spot, Bool, LineBreak)> where it.size <= 12

test "without spaces, each run in dispute has its own entry, lines and spot, however lines are broken" (
  page: Page,
) {
  var a = ideographs(0, 41), b = ideographs(0, 41), quotes = List<Text>(), spots = List<Text>()
  for i, (spot, is_swapped, line_break) in page {
    (in_a, in_b) = if is_swapped { (spot.b, spot.a) } else { (spot.a, spot.b) }
    (first, second) = (ideographs(100 + 10 * i, 3), ideographs(105 + 10 * i, 3))
    a.add("{first}{line_break.a}{second}")
    b.add("{first}{line_break.b}{second}")
    for (scholar, so_far, own) in [("A", a, in_a), ("B", b, in_b)] {
      quote = if own.is_empty() { "(nothing)" } else { in_full(own).replace("\n", " | ") }
      quotes.push("  {scholar}, line {so_far.count("\n") + 1}: {quote}")
    }

    readings = "<rdg wit=\"A\">{in_full(in_a)}</rdg><rdg wit=\"B\">{in_full(in_b)}</rdg>"
    spots.push("\"{spot.kind}\">{readings}")
    a.add(in_full(in_a))
    b.add(in_full(in_b))
  }

  (printed, both) = outputs(a + ideographs(50, 3), b + ideographs(50, 3))
  expect printed.lines().filter(line => line.contains(", line ")).map(line => "{line}") == quotes
  apps = both.split_text("<app type=").map(rest => "{rest.cut_text("</app>").0}")[1..]
  expect apps.filter(app => not app.starts_with(`"layout"`)) == spots
  expect apps.all(app => not app.starts_with(`"layout"`) or app.is_ascii())
}

test "wherever a long stretch is cut, both texts come back and no difference is lost" (
  page: List<(Stroke, Stroke?, Bool)>,
) {
  (a, b) = both_readings(samples.Page { strokes: page, is_unspaced: true })
  (printed, both) = outputs(a, b)
  expect combined.recover(both, :a) == a
  expect combined.recover(both, :b) == b
  if not printed.ends_with("DISAGREEMENTS\nNone.\n") { return }

  (x, y) = hyphens.joined(layers.separate(a), layers.separate(b))
  expect x.visible.map(each => (each.sign, each.correction))
    == y.visible.map(each => (each.sign, each.correction))
  expect x.supplied.map(each => (each.letter, each.at))
    == y.supplied.map(each => (each.letter, each.at))
}

test "a stretch of up to 40 letters is one place" {
  middle = ideographs(0, 38)
  expect listed("u{middle}u", "v{middle}v") == "letters u{middle}u/v{middle}v"
  expect listed("u{middle}uu", "v{middle}vv") == "letters u/v; letters uu/vv"
  expect listed("u{middle}u", "v{middle}vv") == "letters u/v; letters u/vv"
}

test "a stretch ends at a space in either text, or at a line break in both" {
  (first, second) = (ideographs(0, 25), ideographs(25, 25))
  expect listed("u{first}\n{second}u", "v{first}{second}v") == "letters u/v; letters u/v"
  expect listed("u{first}\n{second}u", "v{first}\n{second}v")
    == "letters u{first}/v{first}; letters {second}u/{second}v"
  expect entries("u{first} {second}u", "v{first}{second}v").map(each => each.kind)
    == [:letters, :spacing]
}

test "a space that only one scholar has between long stretches is quoted with a letter on each side" {
  (first, second) = (ideographs(0, 41), ideographs(50, 41))
  expect listed("{first}a b{second}", "{first}ab{second}") == "spacing a b/ab"
  expect listed("{first} # {second}", "{first}ab{second}") == "compatible #/ab"
}

test "a letter that only one scholar has after their space doesn't hide the spacing" {
  (first, second) = (ideographs(0, 41), ideographs(50, 41))
  expect listed("{first}a x{second}", "{first}a{second}") == "letters a x/a; spacing a x/a"
}

test "no way of breaking the lines of a long stretch is a disagreement" (
  page: List<(Stroke, Bool, Bool)>,
) {
  kept = page.filter(((stroke, _, _)) => stroke is not :del | :add | :space | :word)
  a = kept.map(((stroke, breaks, _)) => stroke.text + if breaks { "\n" } else { "" }).join("")
  b = kept.map(((stroke, _, breaks)) => stroke.text + if breaks { "\n" } else { "" }).join("")
  (before, after) = (ideographs(0, 41), ideographs(50, 41))
  expect listed("{before}{a}{after}u", "{before}{b}{after}v") == "letters u/v"
}

test "between two gaps, lines that end in hyphens are still judged one at a time" {
  lines = List.filled_by(9, i => ideographs(10 * i, 10))
  a = "#-\n{lines[3..].join("-\n")}".replace(ideograph(45), "u").replace("#", "<gap/>")
  b = "{lines[..6].join("-\n")}-\n#".replace(ideograph(45), "v")
  expect listed(a, b).contains("letters u/v")
}

// The text with a hyphen and a line break after every so many letters.
fn carried(text: Str, width: Size) -> Text {
  text.chars.list().chunks(width).map(line => line.map(each => "{each}").join("")).join("-\n")
}

type Length = Int where 41 <= it <= 400

type Offset = Int where 1 <= it <= 39

test "between two gaps, a misreading is found wherever hyphens break the lines" (
  size: Length,
  wrong: Offset,
  widths: (Length, Offset),
) {
  shared = ideographs(0, size)
  a = carried("ego#{shared.replace(ideograph(wrong), "x")}deburton", widths.1)
  b = carried("egoiohannes{shared.replace(ideograph(wrong), "v")}#burton", widths.0)
  found = listed(a.replace("#", "<gap/>"), b.replace("#", "<gap/>"))
  expect found.replace("-\n", "") == "compatible #/iohannes; letters x/v; compatible de/#"
}

test "a line break doesn't make two disagreements of an expansion that we put at different places" {
  broken = each("(a)aa", "(a)a\na", "(a)a-\na")
  expect listed("{ideographs(0, 41)}{broken}z", "{ideographs(0, 41)}aa(a)z")
    == "abbreviation {broken}/aa(a)"
  expect listed("{ideographs(0, 41)}aa(a)z", "{ideographs(0, 41)}{broken}z")
    == "abbreviation aa(a)/{broken}"
}
