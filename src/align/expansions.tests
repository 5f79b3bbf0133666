import ../classify/finding { Finding, Kind }
import ../samples
import ../shorthand { entries, listed, said }

const extent = "supplies letters, sees them written"

fn findings_of(kind: Kind, a: Str, b: Str) -> List<Finding> {
  entries(a, b).filter(each => each.kind == kind).flat_map(each => each.findings)
}

fn written_out(text: Str) -> Text { text.replace("(", "").replace(")", "") }

// What the scholars have at one place in a line, where each sign is a letter used nowhere else.
table Part      | a: Str | b: Str {
  same          | "*"    | "*"
  misread       | "u"    | "v"
  extra_in_a    | "*+x"  | "*+"
  extra_in_b    | "*+"   | "*+y"
  supplied_by_a | "(*)"  | "*"
  supplied_by_b | "*"    | "(*)"
  both_supply   | "*(+)" | "*(+)"
  next_word     | " * "  | " * "
}

fn with_new_letters(part: Str, index: Size) -> Text {
  var text = "{part}"
  for i, sign in ["*", "+", "u", "v", "x", "y"] {
    text = text.replace(sign, samples.ideograph(6 * index + i))
  }

  text
}

test "expansions that spell what the other has change no misreading, and are about how much is written" (
  parts: List<Part>,
) {
  var a = "", b = ""
  for i, part in parts {
    a.add(with_new_letters(part.a, i))
    b.add(with_new_letters(part.b, i))
  }

  expect findings_of(:letters, a, b) == findings_of(:letters, written_out(a), written_out(b))
  about_expansions = findings_of(:abbreviation, a, b)
  expect about_expansions.all(each => not each.a.has('"') and not each.b.has('"'))
  expect about_expansions.is_empty() != parts.any(part => part is :supplied_by_a | :supplied_by_b)
}

test "any part of a word may be supplied and any other letter misread, though letters repeat" {
  word = each("terre", "anna", "assisa")
  start = each(0..word.size)
  end = each(start + 1..=word.size)
  wrong = each(0..word.size)
  if start <= wrong < end { return }

  a = "et {word[..start]}({word[start..end]}){word[end..]} ad"
  b = "et {word[..wrong]}X{word[wrong + 1..]} ad"
  expect said(a, b) == "reads \"{word[wrong..wrong + 1]}\", reads \"X\"; {extent}"
}

test "an expansion that isn't what the other sees written is still about both" {
  expect said("p(rae)sens", "presens")
    == `reads nothing, reads "re"; supplies "rae", supplies nothing`
  expect said("p(rae)s(en)s", "presens")
    == "reads nothing, reads \"re\"; {extent}; supplies \"rae\", supplies nothing"
}

test "an expansion finds its letters beside a misreading, an omission or a gap" {
  expect listed("omne(s) suis", "omnes tuis") == "abbreviation omne(s)/omnes; letters suis/tuis"
  expect listed("x (et) y", "x non et y") == "letters /non; abbreviation (et)/et"
  expect listed("x (et) u et y", "x et v (et) y")
    == "abbreviation (et)/et; letters u/v; abbreviation et/(et)"
  gap = each("#", "#3")
  expect listed("x {gap} (et) y", "x non et y") == "compatible {gap}/non; abbreviation (et)/et"
  expect said("Ioh(ann)#2", "Iohannes") == "leaves a gap, reads letters; {extent}"
  expect said("x # ego Ioh(ann)es dedi # y", "x # ego Johannes dedi # y")
    == "reads \"I\", reads \"J\"; {extent}"
}

test "an expansion doesn't take letters that both see written, or that fit a gap" {
  expect said("Iohan(n)es", "Johanes") == `reads "I", reads "J"; supplies "n", supplies nothing`
  expect findings_of(:letters, "omne(s) suis uita", "omnes uis vita").size == 1
  expect listed("Ioh(ann)#5", "Iohannes") == "compatible Ioh(ann)#5/Iohannes"
}

test "an expansion isn't looked for in another word" {
  expect listed("d(e) x", "d sine x") == "abbreviation d(e)/d; letters /sine"
  expect listed("x (et) y", "x et (et) y") == "letters /et"
  expect listed("x # (et) y", "x non habet y") == "compatible #/non habet; abbreviation (et)/"
  expect said("(et)", "Petrus") == `reads nothing, reads "Petrus"; supplies "et", supplies nothing`
}

test "an expansion that lies in a gap doesn't take the word that both read beside it" {
  found = entries("#1 #2 de #2 #2", "(et) i(d est) de d(e)o i(d est)")
  expect found.all(each => each.kind is :damage_compatible)
}
