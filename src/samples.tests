// Generated transcriptions. They have few letters, so that two of them often nearly agree.
import random

pub table Stroke | text: Str {
  a              | "a"
  b              | "b"
  word           | " ab "
  accent         | "e\u{301}"
  ampersand      | "&"
  space          | " "
  line           | "\n"
  hyphen         | "-"
  carried        | "-\n"
  indented       | "\r\n  "
  expansion      | "<ex>a</ex>"
  broken         | "<ex>u\nm</ex>"
  gap            | `<gap n="2"/>`
  ranged_gap     | `<gap n="1-3" />`
  unknown_gap    | "<gap/>"
  del            | "<del>"
  add            | "<add>"
  close          | ""
}

// Writes a valid transcription, in which `close` ends the innermost tag if there is one.
pub fn transcribe(strokes: [Stroke]) -> Text {
  var text = "", open = List<Stroke>()
  for stroke in strokes {
    text.add(stroke.text)
    if stroke is :del | :add { open.push(stroke) }
    if stroke is :close and open.pop() is some(tag) { text.add("</{tag.name}>") }
  }

  for tag in reverse open { text.add("</{tag.name}>") }
  text
}

// Words that are all unlike each other, each followed by a space.
pub fn prose(seed: u64, words: Int) -> Text {
  var rng = random.new(seed), text = ""
  for _ in 0..words {
    for _ in 0..5 { text.push_char(Char(u8(97 + rng.below(26)))) }
    text.add(" ")
  }

  text
}

// A different letter for each number.
pub fn ideograph(number: Size) -> Text {
  "{Char.of(u32(0x4e00 + number)) else panic("a test needs fewer letters than there are")}"
}

// So many letters that are all unlike, from the `first` on.
pub fn ideographs(first: Size, count: Size) -> Text {
  List.filled_by(count, i => ideograph(first + i)).join("")
}

// A spot of a combined transcription.
pub fn app(kinds: Str, a: Str, b: Str) -> Text {
  "<app type=\"{kinds}\"><rdg wit=\"A\">{a}</rdg><rdg wit=\"B\">{b}</rdg></app>"
}

// How the second scholar has a word.
pub type Slip = same | changed | added | dropped | expanded | supplied | broken

// Makes a slip at the letter `at`, which may bring in a new `letter`. An expansion is in shorthand.
pub fn Slip.made_in(self, word: Str, at: Size, letter: Str) -> Text {
  match self {
    :same => "{word}"
    :changed => "{word[..at]}{letter}{word[at + 1..]}"
    :added => "{word[..=at]}{letter}{word[at + 1..]}"
    :dropped => "{word[..at]}{word[at + 1..]}"
    :expanded => "{word[..at]}({word[at..]})"
    :supplied => "({word})"
    :broken => "{word[..at]}\n{word[at..]}"
  }
}

// Each stroke is A's, with what B has in its place if they differ there.
pub data Page { strokes: List<(Stroke, Stroke?, Bool)>, is_unspaced: Bool }

pub fn both_readings(page: Page) -> (Text, Text) {
  a = transcribe(page.strokes.map(((stroke, _, _)) => stroke))
  b = transcribe(page.strokes.filter_map(((own, other, differs)) => if differs {
    other
  } else {
    own
  }))

  (before, after) = if page.is_unspaced {
    (ideographs(0, 41), ideographs(50, 41))
  } else {
    ("", "")
  }

  (before + a + after, before + b + after)
}

// With so few words, gaps often overlap beside words that are the same by chance.
const charter_words = "a de deo dedi sine pro presentes testibus terre et".words().list()

// Each word is followed by a space.
pub fn charter(seed: u64, words: Int) -> Text {
  var rng = random.new(seed), text = ""
  for _ in 0..words { text.add("{charter_words[rng.below(charter_words.size)]} ") }
  text
}

// Replaces up to three stretches of a line by gaps that fit them.
fn damaged(line: Str, edit rng: random.Rng) -> Text {
  var text = "", at = 0
  for _ in 0..3 {
    start = at + rng.below(line.size / 2)
    end = min(start + 1 + rng.below(25), line.size)
    if start >= end or line[start] == ' ' or line[end - 1] == ' ' { continue }

    lost = line[start..end].replace(" ", "").size
    length = ["", " n=\"{lost}\"", " n=\"{max(lost - 2, 1)}-{lost + 2}\""][rng.below(3)]
    text.add("{line[at..start]}<gap{length}/>")
    at = end
  }

  text + line[at..]
}

// Two transcriptions of one line, in which nobody has made a mistake.
pub fn true_copies(seed: u64) -> (Text, Text) {
  var rng = random.new(seed), words = List<Str>()
  for _ in 0..6 + rng.below(10) { words.push(charter_words[rng.below(charter_words.size)]) }
  line = words.join(" ")
  (damaged(line, edit rng), damaged(line, edit rng))
}
