import ./samples { Stroke, transcribe }

fn signs(text: Str) -> List<Sign> { separate(text).visible.map(each => each.sign) }

test "supplied letters are kept apart, each with its place among the visible ones" {
  text = "d<ex>omi</ex>n<ex>u</ex>s"
  expect signs(text) == signs("dns")
  expect separate(text).supplied.map(each => "{each.letter}{each.at}") == ["o1", "m1", "i1", "u2"]
}

test "expansions leave no trace in the visible layer" (strokes: List<Stroke>) {
  whole = separate(transcribe(strokes))
  expect separate(whole.page_text()).visible == whole.visible
}

test "a tag means the same whether it crosses a line or is reopened on the next" {
  expect separate("<del>a\nb</del>").visible == separate("<del>a</del>\n<del>b</del>").visible
}

test "a letter is the same however it's typed" {
  expect signs("e\u{301} &amp; &gt;") == signs("é & >")
  expect signs("q\u{304}&lt;") == [:letter("q\u{304}"), :letter("<")]
}

test "a gap has a place for each letter that it may hide" {
  expect signs(`<gap n="2-3"/>`).filter_map(sign => sign.loss()) == [:certain, :certain, :possible]
  expect signs("<gap/>").filter_map(sign => sign.loss()) == [:certain, :unbounded]
}

test "words are divided by spaces on the page, and tags alone make no word" {
  layers = separate("i<ex>d est</ex> <del> a</del>\n<ex>et</ex>")
  words = layers.words.map(word => {
    "{word.line} {markup.spell(layers.tokens[word.start.token..word.end.token])}"
  })

  expect words == ["1 i<ex>d est</ex>", "1 a</del>", "2 <ex>et</ex>"]
}
