import ./samples { Stroke, transcribe }

fn complaint(text: Str) -> Text {
  _ = parse(text) catch e { return "{e.line}:{e.column}: {e.message}" }
  "accepted"
}

test "a transcription is read without losing a byte" (strokes: List<Stroke>) {
  text = transcribe(strokes)
  expect spell(parse(text)) == text
}

test "any text is either refused or kept whole" (text: Text) {
  tokens = parse(text) catch _ { return }
  expect spell(tokens) == text
}

test "a gap has a length, a range of lengths or neither" {
  expect parse_gap(`<gap n="3"/>`) == Gap { least: 3, most: 3 }
  expect parse_gap(`<gap n="3-10000" />`) == Gap { least: 3, most: 10_000 }
  expect parse_gap("<gap/>") == Gap { least: 1, most: none }
}

test "a gap with an impossible length is refused" {
  length = each("", "0", "-1", "5-3", "3-", "x", "10001", "99999999999999999999")
  expect complaint("<gap n=\"{length}\"/>") == "1:1: {gap_advice}, with lengths from 1 to 10000"
}

test "a mistake in the tags is reported with its place" {
  expect complaint("a\n<del>b") == "2:1: <del> is never closed"
  expect complaint("a</add>") == "1:2: </add> closes nothing"
  expect complaint("<del><add></del></add>") == "1:11: expected </add> before </del>"
  expect complaint("<ex><gap/></ex>") == "1:5: <ex> holds only supplied letters, and not <gap/>"
  expect complaint("þ <b>") == "1:3: <b> isn't one of <ex>, <del>, <add> and <gap/>"
  expect complaint("a < b") == "1:3: this < starts no tag, so write it as &lt;"
}

test "a byte-order mark and a no-break space aren't letters" {
  expect parse("\u{feff}a\u{a0}") == [:space("\u{feff}"), :letters("a"), :space("\u{a0}")]
}
