// Generated transcriptions. They have few letters, so that two of them often nearly agree.

pub table Stroke | text: Str {
  a              | "a"
  b              | "b"
  word           | " ab "
  accent         | "e\u{301}"
  ampersand      | "&"
  space          | " "
  line           | "\n"
  indented       | "\r\n  "
  expansion      | "<ex>a</ex>"
  broken         | "<ex>u\nm</ex>"
  gap            | `<gap n="2"/>`
  ranged_gap     | `<gap n="1-3" />`
  unknown_gap    | "<gap/>"
  del            | "<del>"
  add            | "<add>"
  close          | ""
}

// Writes a valid transcription, in which `close` ends the innermost tag if there is one.
pub fn transcribe(strokes: [Stroke]) -> Text {
  var text = "", open = List<Stroke>()
  for stroke in strokes {
    text.add(stroke.text)
    if stroke is :del | :add { open.push(stroke) }
    if stroke is :close and open.pop() is some(tag) { text.add("</{tag.name}>") }
  }

  for tag in reverse open { text.add("</{tag.name}>") }
  text
}
