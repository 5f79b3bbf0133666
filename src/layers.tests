import ./samples { Stroke, transcribe }

fn signs(text: Str) -> List<Sign> { separate(text).visible.map(each => each.sign) }

test "supplied letters are kept apart, each with its place among the visible ones" {
  text = "d<ex>omi</ex>n<ex>u</ex>s"
  expect signs(text) == signs("dns")
  expect separate(text).supplied.map(each => "{each.letter}{each.at}") == ["o1", "m1", "i1", "u2"]
}

test "expansions leave no trace in the visible layer" (strokes: List<Stroke>) {
  whole = separate(transcribe(strokes))
  expect separate(whole.page_text()).visible == whole.visible
}

test "a tag means the same whether it crosses a line or is reopened on the next" {
  expect separate("<del>a\nb</del>").visible == separate("<del>a</del>\n<del>b</del>").visible
}

test "a letter is the same however it's typed" {
  expect signs("e\u{301} &amp; &gt;") == signs("é & >")
  expect signs("q\u{304}&lt;") == [:letter("q\u{304}"), :letter("<")]
}

test "a gap has a place for each letter that it may hide" {
  expect signs(`<gap n="2-3"/>`).filter_map(sign => sign.loss()) == [:certain, :certain, :possible]
  expect signs("<gap/>").filter_map(sign => sign.loss()) == [:certain, :unbounded]
}

test "words are divided by spaces on the page, and tags alone make no word" {
  layers = separate("i<ex>d est</ex> <del> a</del>\n<ex>et</ex>")
  words = layers.words.map(word => {
    "{word.line} {markup.spell(layers.tokens[word.start.token..word.end.token])}"
  })

  expect words == ["1 i<ex>d est</ex>", "1 a</del>", "2 <ex>et</ex>"]
}

table Keystroke | text: Str {
  letter        | "e"
  composed      | "\u{e9}"
  accent        | "\u{301}"
  stroke        | "\u{304}"
  consonant     | "क"
  vowel_sign    | "\u{93f}"
  virama        | "\u{94d}"
  entity        | "&amp;"
  space         | " "
}

table Tagging | open: Str | close: Str {
  plain       | ""        | ""
  deleted     | "<del>"   | "</del>"
  added       | "<add>"   | "</add>"
  expanded    | ""        | "<ex>um</ex>"
}

test "the letters on the page don't depend on where the tags come" (
  typed: List<(Keystroke, Tagging)>,
) {
  tagged = typed.map(((key, tag)) => "{tag.open}{key.text}{tag.close}").join("")
  expect signs(tagged) == signs(typed.map(((key, _)) => key.text).join(""))
}

fn spellings(text: Str) -> List<Text> {
  layers = separate(text)
  layers.words.map(word => layers.spelled_out(word))
}

test "a word is spelled out alike however its letters are typed or supplied" (
  keys: List<Keystroke>,
) {
  whole = keys.map(key => key.text).join("")
  supplied = keys.map(key => if key is :space { " " } else { "<ex>{key.text}</ex>" }).join("")
  expect spellings(unicode.nfd(whole).replace("&amp;", "&")) == spellings(whole)
  expect spellings(supplied) == spellings(whole)
}

test "the correction of an accent counts for its whole letter" {
  expect separate("e<add>\u{301}</add>t").visible == separate("<add>\u{e9}</add>t").visible
  expect separate("<del>e</del>\u{301}t").visible == separate("<del>\u{e9}</del>t").visible
}

// These steer how typed text is laid out, and show nothing themselves.
const layout_marks =
  "\u{ad}\u{61c}\u{200b}\u{200e}\u{200f}\u{202a}\u{202c}\u{202e}\u{2060}\u{2066}\u{2069}"

test "a mark that can't be seen changes no letter and no word" (page: List<(Stroke, u8?)>) {
  marks = layout_marks.char_list()
  kept = page.filter(((stroke, _)) => stroke is not :del | :add)
  plain = separate(kept.map(((stroke, _)) => stroke.text).join(""))
  marked = separate(
    kept
      .map(((stroke, choice)) => {
        mark = choice.map(at => "{marks[Int(at) % marks.size]}") else ""
        mark + stroke.text.replace("</ex>", "{mark}</ex>")
      })
      .join("")
  )

  expect marked.visible == plain.visible and marked.supplied == plain.supplied
  expect marked.words.map(word => marked.spelled_out(word))
    == plain.words.map(word => plain.spelled_out(word))
}
