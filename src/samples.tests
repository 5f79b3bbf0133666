// Generated transcriptions. They have few letters, so that two of them often nearly agree.
import random

pub table Stroke | text: Str {
  a              | "a"
  b              | "b"
  word           | " ab "
  accent         | "e\u{301}"
  ampersand      | "&"
  space          | " "
  line           | "\n"
  indented       | "\r\n  "
  expansion      | "<ex>a</ex>"
  broken         | "<ex>u\nm</ex>"
  gap            | `<gap n="2"/>`
  ranged_gap     | `<gap n="1-3" />`
  unknown_gap    | "<gap/>"
  del            | "<del>"
  add            | "<add>"
  close          | ""
}

// Writes a valid transcription, in which `close` ends the innermost tag if there is one.
pub fn transcribe(strokes: [Stroke]) -> Text {
  var text = "", open = List<Stroke>()
  for stroke in strokes {
    text.add(stroke.text)
    if stroke is :del | :add { open.push(stroke) }
    if stroke is :close and open.pop() is some(tag) { text.add("</{tag.name}>") }
  }

  for tag in reverse open { text.add("</{tag.name}>") }
  text
}

// Words that are all unlike each other, each followed by a space.
pub fn prose(seed: u64, words: Int) -> Text {
  var rng = random.new(seed), text = ""
  for _ in 0..words {
    for _ in 0..5 { text.push_char(Char(u8(97 + rng.below(26)))) }
    text.add(" ")
  }

  text
}
