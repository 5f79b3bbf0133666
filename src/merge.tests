import ./pipeline { collation_of }
import ./samples { Stroke, app, transcribe }

fn merged(one: Str, other: Str) -> Text {
  found = collation_of(one, other)
  transcription(found.a, found.b, found.verdicts)
}

test "only the disputed words are given twice, inside the tags that both share" {
  expect merged("<del>x uita y</del>", "<del>x vita y</del>")
    == "<del>x {app("letters", "uita", "vita")} y</del>"
}

test "an omitted word takes one of its spaces with it" {
  expect merged("x y\nz", "x\nz") == "x{app("letters", " y", "")}\nz"
  expect merged("x\nz", "x\ny z") == "x\n{app("letters", "", "y ")}z"
}

test "corrections that overlap make one dispute" {
  a = "<del>x y</del> z"
  b = "x <add>y z</add>"
  expect merged(a, b) == app("correction", a, b)
}

test "a tag that only one scholar reopens on a new line is interrupted around that place" {
  again = `<del continued="yes">`
  spot = app("layout", "{again}b\nc</del>", "{again}b</del>\n<del>c</del>")
  expect merged("<del>a b\nc d</del>", "<del>a b</del>\n<del>c d</del>")
    == "<del>a </del>{spot}{again} d</del>"
}

test "a transcription combined with itself is unchanged" (strokes: List<Stroke>) {
  text = transcribe(strokes)
  expect merged(text, text) == text
}

// This shares no code with the program's own reader.
fn nests(text: Str) -> Bool {
  var open = List<Text>()
  for after_bracket in text.split('<').list()[1..] {
    tag = after_bracket.cut('>').0
    if tag.strip_prefix("/") is some(name) {
      if open.pop() != name { return false }
    } else if not tag.ends_with("/") {
      open.push(tag.cut(' ').0)
    }
  }

  open.is_empty()
}

expect not nests("<del>" + app("letters", "a</del>", "b"))

test "the tags nest and both texts come back" (
  page: List<(Stroke, Stroke?, Bool)>,
  extra: List<Stroke>,
) {
  a = transcribe(page.map(((stroke, _, _)) => stroke))
  b = transcribe(
    page.filter_map(((stroke, other, differs)) => if differs { other } else { stroke }) + extra
  )
  text = merged(a, b)
  expect nests(text) and nests(merged(b, a))
  expect combined.recover(text, :a) == a
  expect combined.recover(text, :b) == b
}

test "a gap and the misread word beside it are two spots, whatever parts them" {
  gap = `<gap n="9"/>`
  expect merged("{gap} xii", "ecclesie vii")
    == "{app("damage-conflict", gap, "ecclesie")} {app("letters", "xii", "vii")}"
  expect merged("{gap} xii", "ecclesie\nvii")
    == app("damage-conflict", gap, "ecclesie") + app("letters", " xii", "\nvii")
}
