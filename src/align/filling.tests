import ../shorthand { entries, listed }

// A word of a reading, and how many letters of a gap it may fill.
table Word    | text: Str     | least: Int | most: Int {
  written     | "de"          | 2          | 2
  abbreviated | "d(e)o"       | 2          | 2
  supplied    | "(et)"        | 0          | 1
  two_words   | "(et cetera)" | 0          | 2
  partly      | "i(d est)"    | 1          | 2
}

fn line_of(words: [Word]) -> Text { words.map(word => word.text).join(" ") }

type Words = List<Word> where 1 <= it.size <= 4

test "a gap faces its whole reading, and fits just if some count of the supplied words does" (
  words: Words,
) {
  reading = line_of(words)
  length = each(1..=6)
  (before, after) = each(("", ""), ("x ", " y"), ("x (et) ", " y"), ("x ", " (et) y"))
  fits = words.sum(word => word.least) <= length <= words.sum(word => word.most)
  expect listed("{before}#{length}{after}", "{before}{reading}{after}")
    == "{if fits { "compatible" } else { "conflict" }} #{length}/{reading}"
  expect listed("{before}#{after}", "{before}{reading}{after}") == "compatible #/{reading}"
}

test "a true copy has only compatible gaps, however many supplied words they hide" (
  line: List<(Word, Bool)>,
) {
  damaged = line.map(((word, is_lost)) => if is_lost { "#{word.most}" } else { "{word.text}" })
  found = entries(damaged.join(" "), line_of(line.map(each => each.0)))
  expect found.all(each => each.kind is :damage_compatible)
}

test "a word that both read between two gaps isn't taken for an expansion that they hide" {
  reading = "i(d est) (et cetera) i(d est) de (et) d(e)o (et) d(e)o"
  expect entries("#2 #2 #2 de #1 #2 #1 #2", reading).all(each => each.kind is :damage_compatible)
}

test "a supplied word goes to the gap that needs it" {
  expect listed("x #3 #4 y", "x abc (et) def y") == "compatible #3/abc; compatible #4/(et) def"
  expect listed("x #4 #3 y", "x abc (et) def y") == "compatible #4/abc (et); compatible #3/def"
  expect listed("#2 a #", "(et) (et) a xyz") == "compatible #2/(et) (et); compatible #/xyz"
}

test "a supplied word isn't in the gap if both have it, or both have the gap" {
  expect listed("x # (et) y", "x (et) y") == "conflict #/"
  expect listed("x et #9 y", "x (et) monachis y") == "abbreviation et/(et); conflict #9/monachis"
  expect listed("x hab(et) #9 y", "x hab(et) (et) monachis y") == "compatible #9/(et) monachis"
  gap = each("#", "#3")
  expect listed("x {gap} y", "x {gap} (et) y") == "abbreviation /(et)"
  expect listed("x {gap} (et) y", "x abc y") == "compatible {gap}/abc; abbreviation (et)/"
}

test "another supplied word in its place faces it, unless the gap needs it" {
  expect listed("x (ac) #8", "x (et) monachis") == "abbreviation (ac)/(et); compatible #8/monachis"
  expect listed("x (ac) #9", "x (et) monachis") == "abbreviation (ac)/; compatible #9/(et) monachis"
}

test "the correction of a supplied word is compared with its gap's" {
  expect entries("#3", "abc <del>(et)</del>").map(each => each.kind)
    == [:damage_compatible, :correction]
  expect entries("<del>#3</del>", "<del>abc (et)</del>").map(each => each.kind)
    == [:damage_compatible]
}

test "a word that comes again and again doesn't put two gaps out of step" {
  repeated = each("de ", "de d(e)o ").repeat(each(1, 9, 40))
  expect listed("#2 {repeated}#2", "(et cetera) {repeated}de")
    == "compatible #2/(et cetera); compatible #2/de"
}
