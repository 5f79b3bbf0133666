import ./collate
import ./layers
import ./merge
import ./samples { Page, both_readings }
import ./sheet { Sheet }

fn sheet_of(a: Str, b: Str) -> Sheet {
  Sheet(collate.collation(layers.separate(a), layers.separate(b)))
}

// What's written once each line of the sheet has the mark that `mark_for` gives its text.
fn written_with(a: Str, b: Str, mark_for: fn(Str) -> Str) -> Text {
  printed = sheet_of(a, b)
  marked = printed.unmarked().lines().map(line => "{mark_for(line[2..])}{line[1..]}").join("\n")
  transcription(settled(printed.sections, printed.choices(marked)))
}

fn both_texts(text: Str) -> (Text, Text) {
  (combined.recover(text, :a), combined.recover(text, :b))
}

test "the layout and each place are chosen by themselves" {
  (a, b) = ("xii\nuirgatas ui\nlla\n", "vii virgatas villa\r\n")
  expect both_texts(written_with(a, b, line => if line == "layout" { "B" } else { "?" }))
    == ("xii uirgatas ui\nlla\r\n", b)
  expect both_texts(written_with(a, b, line => if line.starts_with("2 ") { "A" } else { "?" }))
    == (a, "vii uirgatas villa\r\n")
  expect written_with(a, b, line => if line == "layout" { "A" } else { "B" })
    == "vii\nvirgatas villa\n"
}

test "with no choice, what's written is what compare writes" (page: Page) {
  (a, b) = both_readings(page)
  found = collate.collation(layers.separate(a), layers.separate(b))
  expect written_with(a, b, _ => "?") == merge.transcription(found.a, found.b, found.verdicts)
}

test "choosing one scholar on every line gives their text" (page: Page) {
  (a, b) = both_readings(page)
  expect written_with(a, b, _ => "A") == a
  expect written_with(a, b, _ => "B") == b
}

test "any mixture of choices is an ordinary transcription" (page: Page, picks: [Bool; 7]) {
  (a, b) = both_readings(page)
  text = written_with(a, b, line => if picks[line.size % 7] { "A" } else { "B" })
  expect markup.parse(text) succeeds
}
