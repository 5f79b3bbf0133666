import ./classify { Finding, Kind }
import ./samples
import ./shorthand { entries, said }

const extent = "supplies letters, sees them written"

fn findings_of(kind: Kind, a: Str, b: Str) -> List<Finding> {
  entries(a, b).filter(each => each.kind == kind).flat_map(each => each.findings)
}

fn written_out(text: Str) -> Text { text.replace("(", "").replace(")", "") }

// What the scholars have at one place in a line, where * and + are letters used nowhere else.
table Part      | a: Str | b: Str {
  same          | "*"    | "*"
  misread       | "u"    | "v"
  extra_in_a    | "*+x"  | "*+"
  extra_in_b    | "*+"   | "*+y"
  supplied_by_a | "(*)"  | "*"
  supplied_by_b | "*"    | "(*)"
  both_supply   | "*(+)" | "*(+)"
  next_word     | " * "  | " * "
}

test "expansions that spell what the other has change no misreading, and are about how much is written" (
  parts: List<Part>,
) {
  var a = "", b = ""
  for i, part in parts {
    a.add(part.a.replace("*", samples.ideograph(2 * i)).replace("+", samples.ideograph(2 * i + 1)))
    b.add(part.b.replace("*", samples.ideograph(2 * i)).replace("+", samples.ideograph(2 * i + 1)))
  }

  expect findings_of(:letters, a, b) == findings_of(:letters, written_out(a), written_out(b))
  about_expansions = findings_of(:abbreviation, a, b)
  expect about_expansions.all(each => not each.a.has('"') and not each.b.has('"'))
  expect about_expansions.is_empty() != parts.any(part => part is :supplied_by_a | :supplied_by_b)
}

test "any part of a word may be supplied and any other letter misread, though letters repeat" {
  word = each("terre", "anna", "assisa")
  start = each(0..word.size)
  end = each(start + 1..=word.size)
  wrong = each(0..word.size)
  if start <= wrong < end { return }

  a = "et {word[..start]}({word[start..end]}){word[end..]} ad"
  b = "et {word[..wrong]}X{word[wrong + 1..]} ad"
  expect said(a, b) == "reads \"{word[wrong..wrong + 1]}\", reads \"X\"; {extent}"
}
