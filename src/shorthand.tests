// Compares texts that are written briefly: (et) is an expansion, # is <gap/>, and #3 is <gap
// n="3"/>.
import ./classify/finding { Finding, Kind }
import ./collate { Collation }
import ./layers { Layers }
import ./markup
import ./pipeline { collation_of }
import ./span { Span }

pub fn in_full(brief: Str) -> Text {
  parts = brief.replace("(", "<ex>").replace(")", "</ex>").split('#').map(part => "{part}")
  var text = copy parts[0]
  for part in parts[1..] {
    digits = part.bytes.skip(0, ascii_set("0123456789-"))
    text.add(if digits == 0 { "<gap/>" } else { "<gap n=\"{part[..digits]}\"/>" })
    text.add(part[digits..])
  }

  text
}

fn quote(text: Layers, span: Span) -> Text {
  if span.is_empty() { return "" }

  start = text.words[span.start].start.token
  markup.spell(text.tokens[start..text.words[span.end - 1].end.token])
    .replace("<ex>", "(")
    .replace("</ex>", ")")
    .replace(`<gap n="`, "#")
    .replace(`"/>`, "")
    .replace("<gap/>", "#")
}

// One entry of the report, with the words that it quotes.
pub data Entry { kind: Kind, a: Text, b: Text, findings: List<Finding> }

pub fn entries(one: Str, other: Str) -> List<Entry> {
  Collation { a, b, verdicts } = collation_of(in_full(one), in_full(other))
  collate.disagreements(verdicts).map(each => {
    Entry { kind: each.kind, a: quote(a, each.a), b: quote(b, each.b), findings: each.findings }
  })
}

// Such as "letters uita/vita; compatible #/et". It has to be the same if the scholars change
// places.
pub fn listed(one: Str, other: Str) -> Text {
  found = entries(one, other)
  expect entries(other, one).map(each => (each.kind, each.b, each.a))
    == found.map(each => (each.kind, each.a, each.b))
  found.map(each => "{each.kind.label.trim_prefix("damage-")} {each.a}/{each.b}").join("; ")
}

// Such as `reads "u", reads "v"; supplies letters, sees them written`.
pub fn said(one: Str, other: Str) -> Text {
  entries(one, other).flat_map(each => each.findings).map(each => "{each.a}, {each.b}").join("; ")
}
