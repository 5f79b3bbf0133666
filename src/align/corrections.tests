import random
import ../classify/finding { Finding }
import ../samples { Slip }
import ../shorthand { Entry, entries, listed, said }

// With so few letters, a correction often has those beside it.
table Piece | text: Str {
  i         | "i"
  m         | "m"
  im        | "im"
  word      | " mi "
  space     | " "
  expansion | "(m)"
  gap       | `<gap n="2"/>`
}

table Tag | open: Str | close: Str {
  del     | "<del>"   | "</del>"
  add     | "<add>"   | "</add>"
}

// What the scholars have after a piece that both read. Only one of them records a correction there.
type Aside = nothing | only_in_a(Tag, Piece, Piece) | only_in_b(Tag, Piece, Piece) | line_in_a

type Page = List<(Piece, Aside)> where it.size <= 8

test "if the texts are the same but for corrections that one records, neither has misread" (
  page: Page,
) {
  var a = "", b = ""
  for (piece, aside) in page {
    // A written letter parts two corrections, which would otherwise be at the same place.
    a.add("i{piece.text}")
    b.add("i{piece.text}")
    match aside {
      :nothing => {}
      :only_in_a(tag, first, second) => a.add("{tag.open}{first.text}{second.text}{tag.close}")
      :only_in_b(tag, first, second) => b.add("{tag.open}{first.text}{second.text}{tag.close}")
      :line_in_a => a.add("\n")
    }
  }

  expect not (entries(a, b) + entries(b, a)).any(each => each.kind is :letters)
}

test "words that agree by chance among corrections don't make the rest a misreading" {
  (a, b) = each(
    ("i <add> mi #2</add>i mi", "i i mi <add> mi (m)</add>"),
    ("i mi <del> mi mi </del>i mi i(m)<del>i mi </del>", "i mi i mi <del>i mi </del>i(m)"),
    ("i mi im<del> mi mi </del>i mi", "i mi <del>(m) mi </del>imi mi <del>i mi </del>"),
  )
  expect not (entries(a, b) + entries(b, a)).any(each => each.kind is :letters)
}

test "a supplied word doesn't draw a written one away from its like" {
  found = entries("(a)-\n<del>-\n ab <add>a</add></del>", "(a)-\n<del>(a)\na</del>")
  expect found[0].kind is :correction
}

fn misreadings(a: Str, b: Str) -> Text {
  found = entries(a, b).filter(each => each.kind is not :correction)
  found.flat_map(each => each.findings).map(each => "{each.a}, {each.b}").join("; ")
}

test "a correction that one scholar records changes no misreading in the word beside or around it" {
  word = each("xii", "terram", "v")
  wrong = each(0..word.size)
  other = "{word[..wrong]}Z{word[wrong + 1..]}"
  corrected = "<del>{each("rum", "i", "#", "#1", "#3")}</del>"
  at = each(0..=word.size)
  own = if at == 0 {
    "{corrected} {word}"
  } else if at == word.size {
    "{word} {corrected}"
  } else {
    "{word[..at]}{corrected}{word[at..]}"
  }

  expect misreadings("q {own} y", "q {other} y") == said(word, other)
  expect misreadings("q {other} y", "q {own} y") == said(other, word)
}

test "a correction that we put at different places is two, and no omission" {
  added = "<add>in puram et perpetuam elemosinam habendas</add>"
  expect listed("q {added} et y", "q et {added} y") == "correction {added}/; correction /{added}"
}

test "a correction beside another is told apart by its tags" {
  expect listed("q <del>non</del> <del>est</del> y", "q <del>est</del> y")
    == "correction <del>non</del>/"
  expect misreadings("q <del>non</del> est y", "q <del>est</del> y") == ""
  expect misreadings("q <del>non</del> y", "q <add>anime</add> y") == ""
}

test "a correction that we both record is still compared" {
  (a, b) = each(
    ("<del>non</del>", "<del>est</del>"),
    ("<del>non est</del>", "<del>est</del>"),
    ("<del>non</del>\n<del>est</del>", "<del>est</del>"),
    ("<del>a</del> <del>b</del> <del>c</del>", "<del>a c</del>"),
    ("<del>uita</del>", "<add>vita</add>"),
    ("<del>u</del>ita", "vita"),
  )
  expect entries("q {a} y", "q {b} y").any(each => each.kind is :letters)
  expect said("<del>u</del>ita", "vita").starts_with(`reads "u", reads "v"`)
}

test "a word that we both read isn't broken up to explain a misreading beside it" {
  expect listed("et antecessorum", "mee <add>et</add> antecessorum")
    == "letters /mee; correction et/<add>et</add>"
  expect misreadings("ne <del>et</del>", "mn et") == misreadings("ne et", "mn et")
  expect misreadings("q ibidem y", "q <add>ibidem</add> ibadem y") == said("ibidem", "ibadem")
}

test "a supplied letter in a correction, or a supplied word between two, makes no misreading" {
  (a, b) = each(
    ("iim<del>iim</del>i i", "iimi <del> (m)</del>i <del>i </del>"),
    ("(acras) <add>xii antecessorum quod</add> y", "<del>et dedi sciant meorum</del> (acras) y"),
  )
  expect not entries(a, b).any(each => each.kind is :letters)
}

// These share many letters, but no slip makes one of them like another.
const vocabulary = """
  de anime duas acras terre filius Roberti xii ecclesie monachis cum salute uilla carta heredum
  Iohannes presenti quod libere tenendas omnibus sancte
  """.words()
  .list()

fn shuffled_words(edit rng: random.Rng) -> List<Text> {
  var words = vocabulary.map(word => "{word}")
  rng.shuffle(edit words)
  words
}

// The new letter is one that the word's neighbours may have.
fn slipped(word: Str, slip: Slip, edit rng: random.Rng) -> Text {
  at = 1 + rng.below(word.size - 1)
  slip.made_in(word, at, ["a", "e", "i", "s"][rng.below(4)])
}

fn Tag.around(self, text: Str) -> Text { "{@open}{text}{@close}" }

type OmittedWords = Int where 1 <= it <= 8

// What one scholar has beside the word, and the other lacks or has written out.
type Beside = nothing | words(OmittedWords) | expansion | correction(Tag)

// Returns what the two scholars have, with words that it takes from `unused`.
fn Beside.texts(self, is_swapped: Bool, edit unused: List<Text>) -> (Text, Text) {
  count = if self is :words(size) { size } else { 1 }
  words = unused.split_off(unused.size - count).join(" ")
  (own, other): (Text, Text) = match self {
    :nothing => ("", "")
    :words(_) => (words, "")
    :expansion => ("{words[..1]}({words[1..]})", words)
    :correction(tag) => (tag.around(words), "")
  }

  if is_swapped { (other, own) } else { (own, other) }
}

fn in_line(a: Str, b: Str) -> List<Entry> { entries("Sciant {a} Hiis", "Sciant {b} Hiis") }

fn expect_as_alone(parts: [(Text, Text)], but_for_corrections: Bool = false) {
  for all in [copy parts, parts.map(part => (part.1, part.0))] {
    var together = in_line(all.map(part => part.0).join(" "), all.map(part => part.1).join(" "))
    var alone = all.flat_map(part => in_line(part.0, part.1))
    if but_for_corrections {
      together.retain(each => each.kind is not :correction)
      alone.retain(each => each.kind is not :correction)
    }

    expect together == alone
  }
}

test "a correction that we both record is reported as it is alone, and so is what's beside it" (
  seed: u64,
  slip: Slip,
  tag: Tag,
  before: (Beside, Bool),
  after: (Beside, Bool),
) {
  var rng = random.new(seed), unused = shuffled_words(edit rng)
  word = unused.remove(0)
  both = (tag.around(word), tag.around(slipped(word, slip, edit rng)))
  expect not in_line(both.0, both.1).any(each => each.kind is :correction)
  expect_as_alone([
    before.0.texts(before.1, edit unused),
    both,
    after.0.texts(after.1, edit unused),
  ])
}

test "we agree on a correction between two omissions, though those share a word" (
  seed: u64,
  slip: Slip,
  tag: Tag,
  sizes: [OmittedWords; 2],
) {
  var rng = random.new(seed), unused = shuffled_words(edit rng)
  word = unused.remove(0)
  (a, b) = (tag.around(word), tag.around(slipped(word, slip, edit rng)))
  var omitted = List<Text>()
  for size in sizes {
    var words = unused.split_off(unused.size - size)
    words.insert(rng.below(size + 1), "et")
    omitted.push(words.join(" "))
  }

  expect not in_line("{omitted[0]} {a}", "{b} {omitted[1]}").any(each => each.kind is :correction)
}

test "a short, abbreviated or broken word isn't made up from its neighbour" {
  expect_as_alone([("s(ancte)", "sancte"), ("<del>d</del>e", "<del>d</del>")])
  expect_as_alone([("<del>d</del>e", "<del>d</del>"), ("ecclesie", "e(cclesie)")])
  expect_as_alone([("<del>d</del>uas", "d<add>(uas)</add>"), ("de", "")])
  expect_as_alone([("", "<add>Roberti</add>"), ("de", "d(e)"), ("<add>salute</add>", "")])
  expect_as_alone([("duas", "<del>d(uas)</del>"), ("<del>de</del>", "")])
  expect_as_alone([("d<add>e</add>", "<add>d</add>s"), ("salute", "")])
  expect_as_alone([("heredum", "h<del>ere\ndum</del>"), ("<del>cum</del>", "")])
  expect_as_alone([("dua", "<add>duas</add>"), ("<del>terre</del>", "<del>terra</del>")])
  expect_as_alone([("cum et", ""), ("<del>terre</del>", "<del>(terre)</del>"), ("", "et filius")])
  expect_as_alone(
    [("d<del>e</del>", "d<add>ee</add>"), ("<add>sancte</add>", "")],
    but_for_corrections: true,
  )
  expect_as_alone([("de omnibus", ""), ("duas", "<del>d</del>\nuas")])
  expect_as_alone([("<add>sancte</add>", ""), ("<add>de</add>", "d<add>\ne</add>")])
  expect_as_alone([("duas", ""), ("<add>sancte</add>", "s<add>ancate</add>"), ("cum", "")])
}

test "the one that's marked as mine is my word's partner, and then the one that's the same" {
  expect listed("duas", "<del>duos</del> duas") == "correction /<del>duos</del>"
  expect listed("duas", "<del>duas</del> duos") == "correction /<del>duas</del>; letters duas/duos"
  expect listed("<del>duas</del>", "duas <del>duos</del>")
    == "letters /duas; letters <del>duas</del>/<del>duos</del>"
  expect listed("duas", "<del>duos</del> <add>duas</add>")
    == "correction /<del>duos</del>; correction duas/<add>duas</add>"
}

test "a letter too many is misread, unless it's all that's corrected" {
  expect said("dua", "<del>duas</del>")
    == `reads nothing, reads "s"; marks no correction, marks a deletion`
  expect listed("dua", "dua<del>s</del> mee") == "correction dua/dua<del>s</del>; letters /mee"
}

test "a short word that I delete and you add is compared, but not inside longer corrections" {
  expect misreadings("q <del>et</del> y", "q <add>ut</add> y") == said("et", "ut")
  expect misreadings("q <del>non est de</del> y", "q <add>anime me mee</add> y") == ""
}

type Reach = nowhere | whole | start | rest

fn Tag.over(self, reach: Reach, word: Str) -> Text {
  match reach {
    :nowhere => "{word}"
    :start if word[0] != '(' => "{@around(word[..1])}{word[1..]}"
    :rest if word[0] != '(' => "{word[..1]}{@around(word[1..])}"
    else => @around(word)
  }
}

test "a word is reported as it is alone, whoever corrects it and whatever one of us has beside it" (
  seed: u64,
  slip: Slip,
  marks: [(Tag, Reach); 2],
  before: Beside,
  after: Beside,
  is_swapped: Bool,
) {
  var rng = random.new(seed), unused = shuffled_words(edit rng)
  word = unused.remove(0)

  // "quod" is one letter from "quo de" as well as from "quo", so either may be its partner.
  if slip is :dropped | :added { unused.retain(each => each != "de") }

  [(tag_a, reach_a), (tag_b, reach_b)] = marks
  both = (tag_a.over(reach_a, word), tag_b.over(reach_b, slipped(word, slip, edit rng)))
  parts = [before.texts(is_swapped, edit unused), both, after.texts(is_swapped, edit unused)]

  // A word may be said to have letters in a correction of which the other scholar has nothing, as
  // is said of a corrected neighbour. The report then needn't say it twice.
  says_so_twice = [before, after].any(each => each is :correction(_))
    and in_line(both.0, both.1).flat_map(each => each.findings).any(each => {
      each.kind is :correction and (each.a == "has nothing" or each.b == "has nothing")
    })

  expect_as_alone(parts, but_for_corrections: says_so_twice)
}

test "a corrected remnant and gap are judged against the word that they fit" (
  seed: u64,
  tag: Tag,
  before: Beside,
  after: Beside,
  is_swapped: Bool,
  is_stated: Bool,
) {
  var rng = random.new(seed), unused = shuffled_words(edit rng)
  word = unused.remove(0)
  left = 1 + rng.below(word.size - 1)
  remnant = if is_stated { "{word[..left]}#{word.size - left}" } else { "{word[..left]}#" }
  both = each(
    (tag.around(remnant), word),
    (remnant, tag.around(word)),
    (tag.around(remnant), tag.around(word)),
  )

  // Another word that begins alike may fit too, and a gap of unknown length would also hide the
  // other scholar's next word.
  unused.retain(each => each[0] != word[0])
  expect_as_alone([
    before.texts(is_swapped, edit unused),
    both,
    if is_swapped and not is_stated { ("", "") } else { after.texts(is_swapped, edit unused) },
  ])
}

fn misread_letters(a: Str, b: Str) -> List<Finding> {
  in_line(a, b).filter(each => each.kind is :letters).flat_map(each => each.findings)
}

test "marking all of a word as corrected doesn't change which letters are misread" (
  seed: u64,
  slip: Slip,
  tag: Tag,
  before: (Beside, Bool),
  after: (Beside, Bool),
) {
  var rng = random.new(seed), unused = shuffled_words(edit rng)
  word = unused.remove(0)
  other = slipped(word, slip, edit rng)
  (before_a, before_b) = before.0.texts(before.1, edit unused)
  (after_a, after_b) = after.0.texts(after.1, edit unused)
  a = "{before_a} {word} {after_a}"
  (plain, marked) = ("{before_b} {other} {after_b}", "{before_b} {tag.around(other)} {after_b}")
  expect misread_letters(a, marked) == misread_letters(a, plain)
  expect misread_letters(marked, a) == misread_letters(plain, a)
}

test "the correction of a supplied word is compared with its like among omitted words" {
  (before, after) = (each("", "ego", "ego (et)"), each("", "filius", "filius Roberti"))
  (tag, word) = (each(Tag.all), each("(non)", "(nun)"))
  whole = "{before} {tag.around(word)} {after}"
  for (own, is_disputed) in [(tag.around("(non)"), false), ("(non)", true)] {
    expect in_line(own, whole).any(each => each.kind is :correction) == is_disputed
    expect in_line(whole, own).any(each => each.kind is :correction) == is_disputed
  }
}
